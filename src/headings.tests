import ./columns
import ./corrections { Corrections }
import ./mapping
import ./notes

fn all_mean(meaning: Meaning, texts: [Str]) {
  for text in texts { expect (text, read(text).meaning) == (text, meaning) }
}

test "headings for the item" {
  all_mean(:code, ["SKU", "Item Code", "Art.-Nr.", "Réf.", "Stock code", "Part #", "P/N"])
  all_mean(:description, ["Description", "product_name", "Désignation", "Trade name"])
  all_mean(:item, ["Product", "Artikel"])
  all_mean(:pack, ["Pack size", "Case qty", "No. per case", "VPE"])
  all_mean(:barcode, ["EAN13", "Bar code", "Case barcode"])
  all_mean(:currency, ["Currency", "Währung"])
}

test "headings for the buyer's price" {
  all_mean(:cost, ["Cost", "Trade", "NetPrice(£)", "EK netto", "Cost ex VAT", "Prix d'achat HT"])
  all_mean(:price, ["Price", "Pack price", "Your price Jan 2027", "Ex VAT", "€"])
}

test "a price with any qualification is doubtful" {
  all_mean(:doubtful_price, ["List price", "Shop price", "Selling price", "Price per 100"])
  all_mean(:doubtful_price, ["Cost inc VAT", "VAT £", "Price/kg", "Old cost", "Trade/RRP"])
}

test "retail prices" {
  all_mean(:retail, ["RRP", "R.R.P. £", "Retail price ex VAT", "SuggestedPrice", "VK-Preis"])
  expect mentions_retail("All prices are RRP.") and not mentions_retail("Prices for retailers")
}

test "headings for other things" {
  all_mean(:other, ["Net weight", "VAT", "VAT code", "Margin %", "Brand name", "In stock"])
  all_mean(:unknown, ["", "Promo", "Inc VAT", "Each", "Aisle"])
}

test "a whole heading that plainly names something else rules out a cost" {
  text = each(
    "RRP inc VAT",
    "Recommended selling price (£)",
    "UVP inkl. MwSt",
    "Case RRP",
    "RRP/kg",
    "Retail price per unit",
    "RRP Jan 2027",
    "Weight",
    "Net Weight (kg)",
    "Weight per case",
    "VAT %",
    "MwSt %",
    "Margin %",
    "GP %",
    "Gross profit %",
    "ABV %",
    "Discount %",
    "Qty in stock",
    "Deposit",
    "Art.-Nr.",
    "Order code",
    "Bar code",
  )
  expect rules_out_cost(text)
}

test "known words that add up to something else don't" {
  text = each(
    "",
    "Kg",
    "/kg",
    "Net kg",
    "Group",
    "Per SKU",
    "Net of margin",
    "RRP - margin",
    "Discount 30%",
    "Trade %",
    "Net no VAT",
    "Inc delivery",
    "Qty 10+",
    "Price/retail unit",
    "Retail pack price",
  )
  expect not rules_out_cost(text)
}

test "a heading may give the unit of money" {
  expect read("Cost (€)").currency == :euro and read("Cost").currency is none
  expect read("Cost (p)").is_in_pence and read("Price in cents").is_in_pence
  expect not read("Price p/case").is_in_pence and not read("R.R.P").is_in_pence
}

test "no word is in the vocabulary twice" {
  expect vocabulary.size == Kind.all.sum(kind => kind.words.words().count())
}

// Whether the buyer is asked to choose between "Price" and a column with this heading and cell.
fn is_offered_as_cost(heading: Str, cell: Str, price: Str = "6.00") -> Bool {
  all = columns.describe_all(["Code", heading, "Price"], [["A1", cell, price]])
  :in_doubt(doubts) = mapping.decide(all, notes.Warnings {}, Corrections {}) else return false
  doubts.any(doubt => doubt.field is :cost and doubt.candidates.sorted() == [1, 2])
}

// Each is a way to word a cost, around any other word.
table Wording | before: Str   | after: Str {
  reduced     | ""            | " less 30%"
  discounted  | "Trade -30% " | ""
  including   | "Trade inc "  | ""
  net         | "Net after "  | ""
  rate        | "Per "        | ""
}

test "no word that's known can hide a cost" {
  wording = each(Wording.all)
  (cell, price) = each(("4.20", "6.00"), ("420", "600"), ("4.20/kg", "6.00"))
  for word, _ in vocabulary {
    heading = "{wording.before}{word}{wording.after}"
    expect (heading, is_offered_as_cost(heading, cell, price)) == (heading, true)
  }
}

type Cents = Int where 1 <= it <= 1_000_000

test "amounts are asked about if any word of their heading isn't understood" (
  known: List<u16>,
  stranger: u8,
  place: u8,
  cents: Cents,
) {
  all_words = vocabulary.keys()
  var words = known.map(at => all_words[Int(at) % all_words.size])
  words.insert(Int(place) % (words.size + 1), "deal{stranger}")
  heading = words.join(" ")
  cell = "{cents / 100}.{(cents % 100).zero_pad(2)}"
  expect (heading, is_offered_as_cost(heading, cell)) == (heading, true)
}

test "an amount is asked about, whatever is written beside it" (cents: Cents, has_comma: Bool) {
  amount = "{cents / 100}{if has_comma { "," } else { "." }}{(cents % 100).zero_pad(2)}"
  for before in ["", "*", "(", "-", "=\"", "US$", "kr ", "SEK", "from £", "10+ @ ", "Now "] {
    for after in ["", "*", "†", ")", "\"", " SEK", " zł", " net", "+VAT", " a case", " (10+)"] {
      cell = "{before}{amount}{after}"
      expect (cell, is_offered_as_cost("Yours", cell)) == (cell, true)
    }
  }
}

test "a whole amount is asked about, though it has a currency or a footnote" {
  cell = each("420 SEK", "kr 420", "¥420", "£420*", "420*", "1 420 Kč")
  expect is_offered_as_cost(each("Yours", "Less 30%"), cell, "600")
}

test "a measure, a date or a description isn't an amount" {
  cell = each(
    "0.75L",
    "6 x 0,75",
    "1.5 kg",
    "2.5 litres",
    "2.5 Kilos",
    "4.5%",
    "06.01.2027",
    "Chocolate bar PMP £1.00",
    "7 Up",
  )
  expect not is_offered_as_cost(each("Product", "Info"), cell)
}

test "a unit for pence or cents counts wherever it is in a heading" {
  unit = each("(p)", "[P]", "( p )", "in p", "pence", "in ct", "cents", "GBX", "¢")
  heading = each("Cost _", "Cost _ each", "_ Cost", "Trade price _ ex VAT").replace("_", unit)
  expect (heading, read(heading).is_in_pence) == (heading, true)
}

test "a letter that's short for something else isn't a unit" {
  expect not read(each("Price p/case", "Price p. unit", "Price/ct", "Cost inc P&P")).is_in_pence
}
