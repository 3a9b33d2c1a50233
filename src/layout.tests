fn layout_of(lines: [Str]) -> Layout? {
  var rows = List<Row>()
  for at, line in lines {
    rows.push(Row { start: at, end: at + 1, cells: line.split(';').map(cell => Text(cell)) })
  }

  find(rows)
}

fn roles_of(lines: [Str]) -> List<Text>? {
  (try layout_of(lines)).roles.map(role => if role is :left_out(stray) {
    Text(stray.name)
  } else {
    "body"
  })
}

test "notes above the table aren't its headings" {
  lines = ["Acme price list;;", "Account;12345;", "Ref;Date", "Code;Name;Cost", "A1;Beans;4.50"]
  expect layout_of(lines) == Layout {
    headings: ["Code", "Name", "Cost"],
    has_known_headings: true,
    roles: [
      :left_out(:above_table),
      :left_out(:above_table),
      :left_out(:above_table),
      :left_out(:heading),
      :body,
    ],
  }
}

test "titles, repeated headings and rows of the wrong width aren't items" {
  lines = [
    "Code;Name;Cost", "DAIRY;;", "A;Milk;1", ";;", "Code;Name;Cost;", "B;2", "C;x;y;3", "D;Tea;POA",
  ]
  expect roles_of(lines)
    == ["heading", "note", "body", "empty", "heading", "misshapen", "misshapen", "body"]
}

test "rows under other headings are kept out until the first ones return" {
  lines = ["Code;Cost;RRP", "A;1;2", "Code;RRP;Cost", "B;4;3", "Code;Cost;RRP", "C;5;6"]
  expect roles_of(lines) == ["heading", "body", "heading", "other_table", "heading", "body"]
}

test "an item with words from the headings is still an item" {
  expect roles_of(["Code;Pack;Currency;Cost", "A;case;GBP;12", "B;case;GBP;POA"])
    == ["heading", "body", "body"]
}

test "a separator at the end of the headings, or of every row, doesn't matter" {
  expect roles_of(["Code;Cost;", "A;1.5", "B;2.5", "C;3;5"])
    == ["heading", "body", "body", "misshapen"]
  expect roles_of(["Code;Cost", "A;1.5;", "B;2.5;"]) == ["heading", "body", "body"]
}

test "rows that are wider than the headings don't fit, however many there are" {
  expect roles_of(["Code;Cost", "A;1;50", "B;2;50", "C;3"])
    == ["heading", "misshapen", "misshapen", "body"]
  expect roles_of(["Code;Cost;Notes", "A;1.5;", "B;x;2.5;"]) == ["heading", "body", "misshapen"]
}

test "headings may be unknown or missing" {
  expect layout_of(["Hinnasto", "Koodi;Hinta", "A;1,50"])?.headings == ["Koodi", "Hinta"]
  expect layout_of(["Hinnasto", "A;1,50"]) == Layout {
    headings: ["", ""],
    has_known_headings: false,
    roles: [:left_out(:above_table), :body],
  }
}

test "a letter has no table" { expect layout_of(["Dear buyer;", "Code;Cost", "12"]) is none }

test "unknown headings are recognized when they come again in another order" {
  lines = ["Koodi;Hinta;Ovh", "A;1;2", "Koodi;Ovh;Hinta", "B;4;3", "Koodi;Hinta;Ovh", "C;5;6"]
  expect roles_of(lines) == ["heading", "body", "heading", "other_table", "heading", "body"]
}

test "any other price heading over a price column starts a second table" {
  lead = each(";", "Gift range;", ";Gifts", "Christmas 2027;", "Ref;Goods")
  prices = each("RRP;", "Selling price;", "Shelf price;Our offer", ";Cost", "List price;Net each")
  lines = ["Code;Name;Cost;RRP", "A1;Beans;4.00;6.00", "{lead};{prices}", "B1;Peas;6.00;4.00"]
  expect roles_of(lines.map(line => line[..])) == ["heading", "body", "heading", "other_table"]
}

test "words about a price don't end the table, in an item or under its headings" {
  item = each(
    "A2;;Call for price",
    "COD;Cod fillet;Market price",
    "DAIRY;;",
    "Frozen;;POA",
    "Summer;;Prices to follow",
    ";;New prices from March",
  )
  lines = ["Code;Name;Price", ";;ex VAT", "A1;Tea;4.00", item, "A3;Rice;2.00"]
  expect roles_of(lines[..] + lines)?.last_items(3) is ["body", "body" | "note", "body"]
}

type RowCount = Int where 1 <= it <= 4

test "of several tables, in any order, one is read and the others are second tables" (
  first: RowCount,
  second: RowCount,
  third: RowCount,
) {
  lines = ["Prices;January", "Account;40213"][..]
    + ["Code;Cost"]
    + List.filled(first, "A;1.00")
    + ["SKU;Name;Price"]
    + List.filled(second, "B;Tea;2.00")
    + ["Item;Trade;RRP"]
    + List.filled(third, "C;3.00;4.00")
  roles = roles_of(lines) else panic("there's a table")
  largest = max(first, max(second, third))
  expect roles[..2] == ["above_table", "above_table"]
  expect roles.count(role => role == "body") == largest
  expect roles.count(role => role == "other_table") == first + second + third - largest
}

test "an item with a code is an item, whatever headings its words could be" {
  words = ["", "Case", "Stock", "Price", "Trade", "PMP", "Retail pack", "Barcode", "Delivery"]
  cost = each("POA", "", "Call for price")
  for pack in words {
    for note in words {
      item = "A2;Peas;{pack};{cost};{note}"
      lines = ["Code;Name;Pack;Cost;Notes", "A1;Tea;Each;4.00;", item, "A3;Rice;Each;5.00;"]
      expect (item, roles_of(lines.map(line => line[..])))
        == (item, ["heading", "body", "body", "body"])
    }
  }
}

test "a row that heads the prices is still a heading, though it starts like an item" {
  lines = ["Code;Cost;RRP", "A;1.00;2.00", each("Q1;RRP;Cost", "EAN13;Shelf;Code"), "B;4.00;3.00"]
  expect roles_of(lines) == ["heading", "body", "heading", "other_table"]
}
