test "a given name is split as a file's name is, and nothing is dropped" {
  (typed, name) = each<(Str, Text?)>(
    ("Tarn-Hill", "tarn hill"),
    ("J.Smith", "j smith"),
    (" TARN__hill. ", "tarn hill"),
    ("Mu\u{308}ller", "müller"),
    ("2027-01 Fisher Price v2", "2027 01 fisher price v2"),
    ("_", none),
    (" .-", none),
    ("", none),
  )
  expect given_name(typed) == name
}

test "a given name takes the files that start with its whole words" {
  (file_name, supplier) = each(
    ("Tarn Feb 2027 revised.csv", "tarn"),
    ("Tarn 04-2027.csv", "tarn"),
    ("TARN_offers.csv", "tarn"),
    ("2027-03 TARN_offers.csv", "tarn"),
    ("6th January 27 Tarn Hill offers.csv", "tarn hill"),
    ("Tarn-Hill.csv", "tarn hill"),
    ("Tarn Hillside.csv", "tarn"),
    ("Tarn.hill", "tarn"),
    ("Depot 6 Jan 2027.csv", "depot 6"),
    ("Fisher Price.csv", "fisher price"),
    ("Tarnside 2027.csv", "tarnside"),
    ("North Tarn.csv", "north tarn"),
    ("Depot 7 Jan 2027.csv", "depot"),
  )
  given = Set.of<Text>(["tarn", "tarn hill", "depot 6", "fisher price"])
  expect sender_of(file_name, given) == supplier
}

test "a date at the start is skipped, unless a given name goes on past it" {
  (file_name, supplier) = each(
    ("May 2027 Tarn.csv", "tarn"),
    ("May 21 Tarn.csv", "tarn"),
    ("May offers.csv", "may"),
    ("May 21 Foods offers.csv", "may 21 foods"),
    ("2027-01 May 21 Foods.csv", "may 21 foods"),
    ("May 21 Foods North East.csv", "foods north east"),
  )
  given = Set.of<Text>(["may", "may 21", "may 21 foods", "foods", "foods north east"])
  expect sender_of(file_name, given) == supplier
}

test "no given name takes a file that any supplier might have named" {
  file_name = each("Price list.csv", "May prices.csv", "2027-01 Price list (1).csv")
  expect sender_of(file_name, Set.of<Text>(["price list", "may"])) fails Unnamed {}
}

type Word = tarn | tarnside | hill | offers
type Words = List<Word> where 1 <= it.size <= 4

fn spelled(words: [Word], gap: Str) -> Text { words.map(word => word.name).join(gap) }

test "a file is from the longest name that it starts with, or else as before" (
  names: List<Words>,
  words: Words,
) {
  given = Set.of(names.filter_map(name => given_name(spelled(name, "-"))))
  longest = names.filter(name => words.starts_with(name)).max_by(name => name.size) else words
  for date in ["", "2027-01 ", "6 Jan 2027_", "Q1 2027 "] {
    file_name = "{date}{spelled(words, "_").upper_ascii()} prices v2.csv"
    expect sender_of(file_name, given) == spelled(longest, " ")
  }
}
