fn imported_codes(intake: Intake) -> List<Text> {
  intake.entries.filter_map(entry => if entry.fate is :imported(item) { item.code } else { none })
}

test "an entry says where its row came from" {
  intake = take_in("Acme 2027.csv", "Code,Name,Trade\n\nA1,\"Baked\nbeans\",4.50\n")
  expect imported_codes(intake) == ["A1"]
  expect intake.entries[1] is Entry {
    file: "Acme 2027.csv",
    supplier: "acme",
    cost_heading: "Trade",
    start: 2,
    end: 4,
    text: "A1,\"Baked\nbeans\",4.50",
    ..,
  }
}

test "a file with two possible costs is held" {
  intake = take_in("acme.csv", "Code,Price,Cost\nA1,6.00,4.50\n")
  expect intake.verdict is :in_doubt(_) and imported_codes(intake).is_empty()
}

test "a note about retail prices holds the file, wherever it is" {
  file = each(
    "Retail price list\nCode,Price\nA1,6.00\n",
    "Code,Price\nA1,6.00\nThese are RRP, of course, less 30%\n",
    "Code,Name,Retail\n,Goods,Price\nA1,Tea,6.00\n",
  )
  expect imported_codes(take_in("acme.csv", file)).is_empty()
}
