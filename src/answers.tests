fn keys_for(answers: [(Field, Str)]) -> List<Text?> {
  file = intake.take_in("acme.csv", "Code;Net price;Price;Price\nA1;4.50;6.00;7.00")
  to_choices(file, answers.map(((field, column)) => Answer { field, column }))
    .map(choice => choice.column)
}

test "a column is named by its heading or its number" {
  expect keys_for([(:cost, each("Net price", " NET  PRICE", "2")), (:pack, "none")])
    == ["net price", none]
}

test "a name that fits no column, or two, is refused" {
  expect keys_for([(:cost, each("Trade", "Price", "0", "5", ""))]) fails Refusal { .. }
}

test "a cost can't be left out, or share a column" {
  expect keys_for([(:cost, "none")]) fails Refusal { message: "every item needs its cost" }
  expect keys_for([(:cost, "2"), (:pack, "2")]) fails Refusal { .. }
}

table Title | text: Str {
  net       | "Net"
  shouted   | "NET"
  blank     | ""
  number    | "1"
  keyword   | "none"
  option    | "--net"
}

test "the name that's offered for a column finds that column" (titles: List<Title>) {
  all = titles.map(title => columns.describe(title.text, []))
  for at in 0..all.size {
    expect find_column(all, Answer { field: :pack, column: name_for(all, at) }) == at
  }
}
