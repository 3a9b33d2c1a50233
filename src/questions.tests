import ./corrections
import ./repeats
import ./terms

fn asked_about(file: Str) -> List<Text> {
  read = intake.take_in("Bo's.csv", file)
  to_lines(gather("in/", [read], repeats.set_aside_repeats(read.entries), []))
}

test "a question shows each candidate's cells, and how to choose it" {
  expect asked_about("Code;List price;Net\nA1;6,00;4,50\nA2;7,00;5,00") == [
    "1. Bo's.csv: Which column is the cost? More than one could be.",
    `   "Net": 4,50 | 5,00`,
    `       pricelist correct 'in/Bo'\''s.csv' --cost Net`,
    `   "List price": 6,00 | 7,00`,
    `       pricelist correct 'in/Bo'\''s.csv' --cost 'List price'`,
  ]
}

test "the plainly headed price is listed first, and a retail price isn't listed" {
  file = "Code;Description;Net after 10%;Price;RRP\nB1;Tea;5,40;6,00;8,99\nB2;Rice;2,70;3,00;4,49"
  expect asked_about(file) == [
    "1. Bo's.csv: Which column is the cost? More than one could be.",
    `   "Price": 6,00 | 3,00`,
    `       pricelist correct 'in/Bo'\''s.csv' --cost Price`,
    `   "Net after 10%": 5,40 | 2,70`,
    `       pricelist correct 'in/Bo'\''s.csv' --cost 'Net after 10%'`,
  ]
}

test "with no candidate, every column is shown, and a retail price has a warning" {
  expect asked_about("Code;RRP\nA1;6,00").has(`   "RRP" (a retail price!): 6,00`)
  expect asked_about("Code;RRP less 30%\nA1;4,20").has(`   "RRP less 30%": 4,20`)
}

test "a field that may be absent can be answered with none" {
  expect asked_about("Code;Aisle;Cost\nA1;12;6,00").last()?.ends_with("--pack none") == true
}

test "many doubtful costs make one question" {
  lines = asked_about("Code;Cost\nA1;4,50\nA2;1,250\nA3;2,250")
  expect lines[0].contains("a point or a comma")
    and lines[1] == "   Line 3: A2;1,250"
    and lines.size == 6
}

test "trouble that she can only mend in the file is raised too" {
  (file, words) = each(
    ("Code;Cost;RRP\nA;1.00;2.00\nCode;RRP;Cost\nB;2.00;1.00", "second table"),
    ("Code;Cost\nA;1.00\nA;2.00", "two different costs"),
    ("Code,Cost\nA,1,50\nB,2,50", "No row came through"),
  )
  expect asked_about(file)[0].contains(words)
}

test "a few bad rows aren't a question" {
  expect asked_about("Code;Cost\nA;1.00\nB;POA") == ["There are no questions."]
}

test "a smaller table is asked about, though it comes first" {
  file = "Code;Cost\nA;4.00\nCode;Price\nA;6.00\nB;7.00"
  expect asked_about(file)[0].contains("second table")
}

test "any other question about the cost takes the place of the one about VAT" {
  (rest, cause) = each(
    ("Code;Cost\nA1;4.50", "A note in it says that prices include VAT."),
    ("Code;Cost;Price\nA1;4.50;6.00", "More than one could be."),
    ("Code;List price\nA1;4.50", "The heading doesn't make it clear."),
    ("Code;RRP\nA1;4.50", "None looks like it."),
    ("Retail list\nCode;Cost\nA1;4.50", "The file's name or a note in it speaks of retail prices."),
  )
  asked = asked_about("All prices include VAT\n{rest}").filter(line => not line.starts_with(" "))
  expect asked == ["1. Bo's.csv: Which column is the cost? {cause}"]
}

test "a file that waits for terms has no other question" {
  var memory = corrections.Memory.empty()
  kind = terms.Kind { cost: "net", has_pence_note: false, has_vat_note: false }
  memory.set_terms("bo", kind, terms.Terms {})
  file = "Code;Cost\nA;1.00\nA;2.00\nB;1,250\nCode;Price\nC;6.00"
  read = intake.take_in("Bo.csv", file, memory)
  expect to_lines(gather("in", [read], read.entries, []))
    == ["1. Bo.csv: What are your terms for this file? It has changed since you gave them."]
}
