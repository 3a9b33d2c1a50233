test "a per is a whole number from 1" {
  expect read_per("1") == 1 and read_per("0100") == 100
  expect read_per(each("", "0", "-1", "+1", "1.5", "12.0", "1,000", "1 000", "12 x 400g")) is none
  expect read_per("9223372036854775807") == Int.max_value()
  expect read_per(each("9223372036854775808", "99999999999999999999")) is none
}

test "a percentage is read with either mark, and with or without its sign" (percent: Percent) {
  spelled = each(percent.text(), percent.text().without_trailing_zeros())
  expect read_percent("{spelled.replace(".", each(".", ","))}{each("", "%", " %")}") == percent
}

test "anything else isn't a percentage" {
  text = each(
    "",
    "%",
    "100",
    "100%",
    "-1",
    "+1",
    "12.345",
    "12.500",
    "1,2.5",
    "1.2,5",
    "12.",
    ".5",
    "1e1",
    "5%%",
    "%5",
    "£5",
    "ask",
    "12.-5",
    "9223372036854775807",
  )
  expect read_percent(text) is none
}

// The figures of a row that has these cells, as they're shown.
fn shown(per: Str, discount: Str, vat: Str) -> Text {
  terms = Terms { per: :column("per"), discount: :column("off"), vat: :column("vat") }
  terms.figures_for(["vat", "per", "off"], [vat, per, discount]).describe()
}

test "each figure is from its own column, and a blank discount is 0" {
  expect shown("100", "12,50", "20.00") == "per 100, less 12.5%, less 20% VAT"
  expect shown("1", "", "0") == "per 1, less 0%, less 0% VAT"
  expect shown("", "5", "20") fails BadFigure {}
  expect shown("6", "5", "") fails BadFigure {}
}

test "a percentage cell between 0 and 1 needs its sign" {
  cell = each("0.01", "0,25", "0.99")
  expect shown("6", cell, "20") fails BadFigure {}
  expect shown("6", "5", cell) fails BadFigure {}
  expect shown("6", "0.25%", "0,5%") == "per 6, less 0.25%, less 0.5% VAT"
  expect shown("6", "1", "0.00") == "per 6, less 1%, less 0% VAT"
}

test "terms fit a file only if it has every column that they name" {
  terms = each(
    Terms { per: :column("b") },
    Terms { discount: :column("b"), per: :fixed(6) },
    Terms { vat: :column("b"), discount: :column("a") },
  )
  expect terms.fit(["a", "b"]) and not terms.fit(["a", "c"])
}

test "the terms are applied together, and shown in order" {
  figures = Figures { is_in_pence: true, per: 24, discount: 12.5, vat: 20 }
  expect figures.cost_of(1001) == 0.3041
  expect figures.describe() == "in pence, per 24, less 12.5%, less 20% VAT"
  expect Figures {}.cost_of(4.5) == 4.5 and Figures {}.describe() == ""
}

test "a cost is rounded just once, and half up" {
  expect Figures { discount: 2.5 }.cost_of(0.99) == 0.9653
  expect Figures { per: 2 }.cost_of(0.0001) == 0.0001 and Figures { per: 3 }.cost_of(0.0001) == 0

  // Rounding after each step would give 0.0003, and then 0.0002.
  expect Figures { per: 2, discount: 50 }.cost_of(0.0005) == 0.0001
}

test "the largest price and figures don't overflow" {
  largest: Amount = 100_000_000_000_000
  expect Figures { discount: 0, vat: 0 }.cost_of(largest) == largest
  expect Figures { is_in_pence: true, per: Int.max_value(), vat: 99.99 }.cost_of(largest) == 0
}
