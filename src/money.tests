fn read_text(cell: Str, known_mark: Mark? = none) -> Text? {
  format(try read_amount(cell, known_mark))
}

test "a price with one reading is read the same, whatever the supplier's mark" {
  (cell, expected) = each(
    ("12", "12.00"),
    ("12.5", "12.50"),
    ("12,50", "12.50"),
    ("0,45", "0.45"),
    (".45", "0.45"),
    ("0,875", "0.875"),
    ("1234,567", "1234.567"),
    ("1,2345", "1.2345"),
    ("£1,234.50", "1234.50"),
    ("1.234,50 €", "1234.50"),
    ("1\u{a0}234,50\u{a0}€", "1234.50"),
    ("CHF 1'234.50", "1234.50"),
    ("1 250", "1250.00"),
    ("1,234,567", "1234567.00"),
    ("1,234.567", "1234.567"),
    ("12,-", "12.00"),
    ("4.1666666667", "4.1667"),
    ("9.99999", "10.00"),
    ("99999999999999.99", "99999999999999.99"),
  )
  expect read_text(cell, each(none, Mark.point, Mark.comma)) == expected
}

test "three digits after a mark need the supplier's mark" {
  expect read_text("1,250") is none and read_text("1.250") is none
  expect read_text("1,250", :comma) == "1.25" and read_text("1,250", :point) == "1250.00"
  expect read_text("1.250", :point) == "1.25" and read_text("1.250", :comma) == "1250.00"
}

test "anything else isn't a price" {
  cell = each(
    "",
    "POA",
    "-4.50",
    "(4.50)",
    "4.50-",
    "45p",
    "20%",
    "4.50/kg",
    "2 for 5",
    "12 50",
    "1,23,45",
    "1,2.50",
    "1.234.56",
    "1,234 567",
    "12,,50",
    "1e3",
    "£4€",
    "4.",
    "12.03.2027",
    "5,-5",
    "100000000000000",
  )
  expect read_price(cell) is none
}

test "a currency may come before or after" {
  expect read_price("£4")?.currency == :pound and read_price("4,50 eur")?.currency == :euro
  expect read_price("4.50") is some(price) and price.currency is none
}

table Style | thousands: Str | decimal: Str {
  plain     | ""             | "."
  english   | ","            | "."
  bare      | ""             | ","
  german    | "."            | ","
  french    | " "            | ","
  swiss     | "'"            | "."
}

test "every way of writing a price reads back" (cents: u32, style: Style, known_mark: Mark?) {
  whole = (Int(cents) / 100).with_commas().replace(",", style.thousands)
  cell = "{whole}{style.decimal}{(Int(cents) % 100).zero_pad(2)}"
  expect read_amount(cell, known_mark) == Amount.units(Int(cents) * 100)
}

test "no cell causes a panic" (pieces: List<u8>) {
  alphabet = "019,. -£"
  _ = read_price(pieces.map(piece => alphabet[Int(piece) % alphabet.size]))
}
