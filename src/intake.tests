fn imported_codes(intake: Intake) -> List<Text> {
  intake.entries.filter_map(entry => if entry.fate is :imported(item) { item.code } else { none })
}

test "an entry says where its row came from" {
  intake = take_in("Acme 2027.csv", "Code,Name,Trade\n\nA1,\"Baked\nbeans\",4.50\n")
  expect imported_codes(intake) == ["A1"]
  expect intake.entries[1] is Entry {
    file: "Acme 2027.csv",
    supplier: "acme",
    cost_heading: "Trade",
    start: 2,
    end: 4,
    text: "A1,\"Baked\nbeans\",4.50",
    ..,
  }
}

test "a file with two possible costs is held" {
  intake = take_in("acme.csv", "Code,Price,Cost\nA1,6.00,4.50\n")
  expect intake.verdict is :in_doubt(_) and imported_codes(intake).is_empty()
}

test "a note about retail prices holds the file, wherever it is" {
  file = each(
    "Retail price list\nCode,Price\nA1,6.00\n",
    "Code,Price\nA1,6.00\nThese are RRP, of course, less 30%\n",
    "Code,Name,Retail\n,Goods,Price\nA1,Tea,6.00\n",
  )
  expect imported_codes(take_in("acme.csv", file)).is_empty()
}

test "a file's name counts as a note" {
  expect imported_codes(take_in("acme RRP.csv", "Code,Price\nA1,6.00\n")).is_empty()
}

test "a correction is used for its own supplier alone" {
  var memory = Memory {}
  memory.correct("acme", [], :comma)
  file = "Code;Cost\nA1;1,250\n"
  expect imported_codes(take_in("Acme March 2027.csv", file, memory)) == ["A1"]
  expect imported_codes(take_in("bolt.csv", file, memory)).is_empty()
}
