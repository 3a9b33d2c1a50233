import ./corrections { Choice }

// The first line has the headings.
fn columns_of(lines: [Str]) -> List<Column> {
  cells = lines.map(line => line.split(';').map(cell => Text(cell)))
  columns.describe_all(cells[0], cells[1..])
}

fn verdict_on(lines: [Str], warnings: Warnings = Warnings {}) -> Verdict {
  decide(columns_of(lines), warnings, Corrections {})
}

fn asks(field: Field, cause: Cause, take candidates: List<Size>) -> Verdict {
  :in_doubt([Doubt { field, cause, candidates }])
}

test "clear headings need no questions" {
  lines = ["RRP;EAN;Trade;Case;Name;SKU;Weight", "0.99;5012345678900;8.40;12;Beans;A1;4.8"]
  expect verdict_on(lines)
    == :settled(Mapping { code: 5, cost: 2, description: 4, pack: 3, barcode: 1 })
}

test "contents settle what the headings leave open" {
  expect verdict_on(["Item;Product;Koko;Price", "Baked beans;A1;12x400g;8.40"])
    == :settled(Mapping { code: 1, cost: 3, description: 0, pack: 2 })
}

test "any second price is asked about, unless it's plainly retail" {
  rival = each("Price", "List price", "Case cost", "Promo", "Inc VAT", "Case", "")
  expect verdict_on(["Code;{rival};Cost", "A1;6.00;4.50"]) is :in_doubt(doubts)
    and doubts.any(doubt => doubt.field is :cost and doubt.cause is :several)
}

test "a cost that can't be read doesn't leave the other price to win" {
  expect verdict_on(["Code;Price;Cost", "A1;6.00;{each("", "4.50/cs")}"]) is :in_doubt([doubt])
    and doubt.cause is :several
}

test "whole numbers are rivals only where prices are whole" {
  expect verdict_on(["Code;Cost;Bay", "A1;4.50;1200", "A2;3.00;1200"]) is :settled(_)
  expect verdict_on(["Code;Price;Yours", "A1;1500;1200", "A2;1600;1200"])
    == asks(:cost, :several, [1, 2])
}

test "whole numbers are rivals under a heading that's worded like a price" {
  rival = each("Trade -30%", "Less 30%", "Per Kg", "RRP less discount", "Net no discount")
  expect verdict_on(["Code;{rival};Price", "A1;7;10.00"]) == asks(:cost, :several, [2, 1])
}

test "one amount makes a rival, whatever the column's other cells hold" {
  (heading, amount, price) = each(
    ("Promo", "4.20", "6.00"),
    ("Case", "£4", "6.00"),
    ("Buying Group", "4.20/kg", "6.00"),
    ("Trade -30%", "7", "10.00"),
    ("Yours", "1200", "1500"),
  )
  filler = each("", "POA", "-", "n/a", "2 for 1", "10%")
  others = List.filled_by(20, at => "B{at};{price};{filler}")
  lines = ["Code;Price;{heading}", "A1;{price};{amount}"] + others
  expect verdict_on(lines.map(line => line[..])) is :in_doubt(doubts)
    and doubts.has(Doubt { field: :cost, cause: :several, candidates: [1, 2] })
}

test "a stray amount isn't a rival under a heading that names something else" {
  heading = each("Description", "Notes", "Weight", "RRP")
  expect verdict_on(["Code;Price;{heading}", "A1;6.00;4.20", "A2;6.00;see page two"])
    is :settled(Mapping { cost: 1, .. })
}

test "words, counts and codes aren't rivals for a word in their heading" {
  (heading, cell) = each(
    ("Buying Group", "Tier 2"),
    ("Trade name", "7 Up"),
    ("Purchase date", "06/01/2027"),
    ("Retail barcode", "5012345678900"),
    ("Trade pack", "12"),
    ("Delivery days", "3"),
  )
  expect verdict_on(["Code;{heading};Price", "A1;{cell};6.00"]) is :settled(Mapping { cost: 2, .. })
  expect verdict_on(["Item no;Case qty;Stock;Price", "1001;12;40;600"]) is :settled(_)
}

test "a plainly headed price is offered first, however it scores" {
  expect verdict_on(["Code;List price;Price", "A1;6.50;4"]) == asks(:cost, :several, [2, 1])
}

test "a lone price is asked about if it may not be hers" {
  expect verdict_on(["Code;{each("List price", "")}", "A1;4.50"]) == asks(:cost, :unclear, [1])
  expect verdict_on(["Code;RRP", "A1;4.50"]) == asks(:cost, :missing, [])
}

test "a note about retail prices is asked about, unless they and her cost are both so headed" {
  retail = Warnings { retail: Set.of(["Retail"]) }
  expect verdict_on(["Code;Price", "A1;4.50"], retail) == asks(:cost, :retail_note, [1])
  expect verdict_on(["Code;Cost", "A1;4.50"], retail) == asks(:cost, :retail_note, [1])
  expect verdict_on(["Code;Price;RRP", "A1;4.50;6.00"], retail) == asks(:cost, :retail_note, [1])
  expect verdict_on(["Code;{each("Cost", "Trade price")};RRP", "A1;4.50;6.00"], retail)
    is :settled(_)
  expect verdict_on(["Code;Price;Retail barcode", "A1;4.50;5012345678900"], retail)
    == asks(:cost, :retail_note, [1])
}

test "other fields are asked about when it's close" {
  expect verdict_on(["Ref;SKU;Cost", "A1;B1;4.50"]) == asks(:code, :several, [0, 1])
  expect verdict_on(["SKU;Aisle;Cost", "A1;12;4.50"]) == asks(:pack, :unclear, [1])
  expect verdict_on(["Name;Cost", "Beans;4.50"]) == asks(:code, :missing, [])
}

// Decides on `lines`, after she gave `field` the column `at` of a file that had `earlier`.
fn verdict_after(earlier: [Str], field: Field, at: Size?, lines: [Str]) -> Verdict {
  all = columns_of(earlier)
  choice = Choice {
    field,
    column: at.map(index => all[index].key),
    offer: offer(field, all, Warnings {}),
  }

  decide(columns_of(lines), Warnings {}, Corrections { choices: [choice] })
}

test "her choice of cost holds when the columns move, and not when they change" {
  first = ["Code;Price;Net", "A1;6.00;4.50"]
  expect verdict_after(first, :cost, 2, ["NET;Code;Price", "4.60;A1;6.00"])
    == :settled(Mapping { code: 1, cost: 0 })
  expect verdict_after(first, :cost, 2, ["Code;Price", "A1;6.00"]) == asks(:cost, :changed, [1])
  expect verdict_after(first, :cost, 2, ["Code;Net;Promo", "A1;4.50;4.00"])
    == asks(:cost, :changed, [1, 2])
}

test "her choice between prices with one heading lapses if they change places" {
  heading = each("Code;Price;Price", "Code;;")
  first = [heading, "A1;6.00;4.50"]
  expect verdict_after(first, :cost, 2, [heading, "A1;6.50;4.70"])
    == :settled(Mapping { code: 0, cost: 2 })
  expect verdict_after(first, :cost, 2, [heading, "A1;4.70;6.50"]) == asks(:cost, :changed, [1, 2])
}

test "she can overrule the scores, or say that a field isn't there" {
  lines = ["Name;Aisle;Cost", "Beans;12;4.50"]
  expect verdict_after(lines, :code, 0, lines) == asks(:pack, :unclear, [1])
  expect verdict_after(lines, :code, 1, lines)
    == :settled(Mapping { code: 1, cost: 2, description: 0 })
  expect verdict_after(lines, :pack, none, lines) == asks(:code, :missing, [])
}

test "her choice between whole prices with no headings lapses if they change places" {
  first = ["Code;;", "A1;4500;6000"]
  expect verdict_after(first, :cost, 1, ["Code;;", "A1;6000;4500"]) is :in_doubt(_)
}

// Whether the cost is asked about in `row`, after she chose the second column of `earlier`.
fn is_asked_again(heading: Str, earlier: Str, row: Str) -> Bool {
  verdict_after([heading, earlier], :cost, 1, [heading, row]) is :in_doubt(doubts)
    and doubts.any(doubt => doubt.field is :cost)
}

type Units = Int where 1000 <= it <= 99_999

test "a choice by place holds just while the prices rank as they did, however they're written" (
  cost: Units,
  margin: Units,
) {
  heading = each("Code;Price;Price", "Code;;")
  (cost_ending, retail_ending) = each(("", ""), (".50", ".50"), ("", ".50"), (" €", " €"))
  low = "{cost}{cost_ending}"
  high = "{cost + margin}{retail_ending}"
  expect not is_asked_again(heading, "A1;{low};{high}", "A1;{cost + 1}{cost_ending};{high}")
  expect is_asked_again(heading, "A1;{low};{high}", "A1;{high};{low}")
}
