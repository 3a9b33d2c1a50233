fn all_mean(meaning: Meaning, texts: [Str]) {
  for text in texts { expect (text, read(text).meaning) == (text, meaning) }
}

test "headings for the item" {
  all_mean(:code, ["SKU", "Item Code", "Art.-Nr.", "Réf.", "Stock code", "Part #", "P/N"])
  all_mean(:description, ["Description", "product_name", "Désignation", "Trade name"])
  all_mean(:item, ["Product", "Artikel"])
  all_mean(:pack, ["Pack size", "Case qty", "No. per case", "VPE"])
  all_mean(:barcode, ["EAN13", "Bar code", "Case barcode"])
  all_mean(:currency, ["Currency", "Währung"])
}

test "headings for the buyer's price" {
  all_mean(:cost, ["Cost", "Trade", "NetPrice(£)", "EK netto", "Cost ex VAT", "Prix d'achat HT"])
  all_mean(:price, ["Price", "Pack price", "Your price Jan 2027", "Ex VAT", "€"])
}

test "a price with any qualification is doubtful" {
  all_mean(:doubtful_price, ["List price", "Shop price", "Selling price", "Price per 100"])
  all_mean(:doubtful_price, ["Cost inc VAT", "VAT £", "Price/kg", "Old cost", "Trade/RRP"])
}

test "retail prices" {
  all_mean(:retail, ["RRP", "R.R.P. £", "Retail price ex VAT", "SuggestedPrice", "VK-Preis"])
  expect mentions_retail("All prices are RRP.") and not mentions_retail("Prices for retailers")
}

test "headings for other things" {
  all_mean(:other, ["Net weight", "VAT", "VAT code", "Margin %", "Brand name", "In stock"])
  all_mean(:unknown, ["", "Promo", "Inc VAT", "Each", "Aisle"])
}

test "a heading may give the unit of money" {
  expect read("Cost (€)").currency == :euro and read("Cost").currency is none
  expect read("Cost (p)").is_in_pence and read("Price in cents").is_in_pence
  expect not read("Price p/case").is_in_pence and not read("R.R.P").is_in_pence
}

test "no word is in the vocabulary twice" {
  expect vocabulary.size == Kind.all.sum(kind => kind.words.words().count())
}
