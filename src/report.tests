// Each could push the cost into another column, or onto another row, if it were quoted wrongly.
table Awkward | text: Str {
  blank       | ""
  comma       | "Peas, 9.99"
  quote       | "12\" pizza"
  quoted      | "\",\""
  line_break  | "Tea\n9.99"
  formula     | "=1+1"
}

type Units = Int where 1 <= it <= 1_000_000_000_000_000_000

data Offer { cell: Awkward, units: Units }

fn Offer.entry(self) -> Entry {
  text = Text(@cell.text)
  cost = money.Amount.units(@units)
  item = Item {
    code: text,
    description: text,
    pack: text,
    barcode: text,
    quoted: cost,
    figures: Figures {},
    cost,
    currency: text,
  }

  Entry {
    file: text,
    supplier: text,
    cost_heading: text,
    start: 0,
    end: 1,
    text,
    fate: :imported(item),
  }
}

test "each cost reads back from the Cost column, whatever is in the other cells" (
  offers: List<Offer>,
) {
  var reader = csv.named_reader(files(offers.map(offer => offer.entry()), []).prices, ',')
  var written = List<Int?>()
  while reader.next() {
    written.push(money.Amount.read(reader.get("Cost") else "")?.units)
  }

  expect written == offers.map(offer => some(Int(offer.units)))
}

test "a price list is known as the program's own, even if it's from before there were terms" {
  earlier = "\u{feff}Supplier,Code,Description,Pack,Cost,Currency,Barcode,Cost heading,File,Line"
  now = files([], []).prices
  expect now.trim_end() == "{earlier},Quoted,Terms"
  expect is_own_table(now) and is_own_table(now.replace(",Quoted,Terms", ""))
  expect not is_own_table("{earlier},RRP\r\n")
}
