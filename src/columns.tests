test "what cells look like" {
  (cell, look) = each(
    ("4,50", Look.money),
    ("£4", Look.money),
    ("4.20/kg", Look.unit_price),
    ("£4 each", Look.unit_price),
    ("45p", Look.unit_price),
    ("12/case", Look.pack),
    ("12", Look.small_number),
    ("007", Look.number),
    ("5012345678900", Look.barcode),
    ("12 x 400g", Look.pack),
    ("6×0,75L", Look.pack),
    ("Case of 6", Look.pack),
    ("eur", Look.currency),
    ("X100", Look.code),
    ("M-12", Look.code),
    ("7 Up", Look.words),
    ("Box files", Look.words),
  )
  expect look_of(cell) == look
}

test "a heading and contents that agree score in full" {
  expect describe("SKU", ["A1", "", "A2"]).score(:code) == 100
  expect describe("Trade", ["4.50", "1,20"]).score(:cost) == 100
}

test "contents alone score less, and repeated codes less still" {
  expect describe("", ["A1", "A2"]).score(:code) == 40
  expect describe("", ["A1", "A1"]).score(:code) == 20
  expect describe("", []).score(:code) == 0
}

test "a heading for something else outweighs any contents" {
  expect describe(each("RRP", "Weight"), ["4.50", "1.20"]).score(:cost) == 0
}

test "a column keeps a few different cells, and its typical price" {
  column = describe("Cost", ["9.00", "9.00", "POA", "1.00", "2.00", "3.00", "500"])
  expect column.samples == ["9.00", "POA", "1.00"] and column.typical_price == Amount(3)
}
