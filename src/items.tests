fn fates_of(file: Str, mapping: Mapping = Mapping { code: 0, cost: 1 }) -> List<Fate> {
  read = sheet.read(file)
  all = columns.describe_all(read.layout.headings, read.body())
  read_all(read, all, mapping, none, false, Terms {})
}

test "an item takes each field from its column" {
  mapping = Mapping { code: 0, cost: 1, description: 2, pack: 3, barcode: 4 }
  expect fates_of("Code;Cost;Name;Pack;EAN\n=\"007\";4,50 €; Baked  beans;12;50123452", mapping)[1]
    == :imported(Item {
      code: "007",
      description: "Baked beans",
      pack: "12",
      barcode: "50123452",
      quoted: 4.5,
      figures: Figures {},
      cost: 4.5,
      currency: "EUR",
    })
}

test "every other row has a reason" {
  file = "Acme\nCode;Cost;Name\n;1.00;x\n5,01E+12;1.00;x\nA;POA;x\nB;1;x;y\nTotal:;3.00;"
  reasons: List<Reason> = [
    :layout(:above_table),
    :layout(:heading),
    :no_code,
    :rounded_code,
    :cost(:unreadable),
    :layout(:misshapen),
    :total,
  ]
  expect fates_of(file) == reasons.map(reason => Fate.set_aside(reason))
}

test "a currency column has to agree with the cost" {
  file = "Code;Cost;Currency\nA;1.00;eur\nB;1.00;SEK\nC;£1.00;\nD;£1.00;EUR"
  fates = fates_of(file, Mapping { code: 0, cost: 1, currency: 2 })
  expect fates.filter_map(fate => if fate is :imported(item) { item.currency } else { none })
    == ["EUR", "SEK", "GBP"]
  expect fates[4] == :set_aside(:cost(:two_currencies))
}

test "a held sheet's items wait, and its other rows keep their reasons" {
  expect hold_all(sheet.read("Code;Cost\nA;1.00"), :waiting_for_columns)
    == [:set_aside(:layout(:heading)), :set_aside(:waiting_for_columns)]
}

test "a subtotal isn't an item" {
  expect fates_of("Code;Cost\nA;1.00\nSub-total;1.00")[2] == :set_aside(:total)
}

test "a total is set aside, however it's spelled and whatever it's said to be of" {
  word = each("Total", "TOTALS", "Sub-total", "Sub Total", "Grand total", "Summe", "Totaal")
  code = each("_", "_:", "*** _ ***", "_ cost", "Order _", "_ ex VAT (£)").replace("_", word)
  expect (code, fates_of("Code;Cost\nA;1.00\n{code};1.00")[2]) == (code, :set_aside(:total))
}

test "a code may have the word in it" {
  code = each("TOTAL-5W30", "TOTAL 2", "TOTAL-YOG", "COST")
  expect fates_of("Code;Cost\n{code};1.00")[1] is :imported(_)
}
