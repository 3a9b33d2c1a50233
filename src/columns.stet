// Describes each column by its heading and contents, and scores it for each field.
import unicode
import ./amounts
import ./headings { Heading, Meaning }
import ./money { Amount }

pub table Field | label: Str    | is_required: Bool {
  code          | "item code"   | true
  description   | "description" | false
  pack          | "pack size"   | false
  cost          | "cost"        | true
  currency      | "currency"    | false
  barcode       | "barcode"     | false
}

// What a cell that isn't blank looks like.
pub type Look =
  | money
  | unit_price
  | small_number
  | number
  | barcode
  | pack
  | currency
  | code
  | words

pub data Column {
  title: Text,
  key: Text,  // What a correction knows it by.
  heading: Heading,
  rules_out_cost: Bool,  // Its whole heading plainly names something else.
  looks: List<Look>,     // There's one for each cell that isn't blank.
  distinct_count: Size,
  has_digits: Bool,
  has_amount: Bool,  // A cell has an amount of money in it, even if that can't be imported.
  samples: List<Text>,
  typical_price: Amount?,  // The median of the prices that have decimals.
  typical_whole: Amount?,  // The median of the whole numbers, and of prices such as 95.5p.
}

// Up to 60 points are for the heading, and up to 40 for the contents.
pub type Score = Int where 0 <= it <= 100

const sample_count = 3

const pack_words =
  "x g gm kg mg ml cl l lt ltr oz lb m cm mm pc pcs pk pack packs of case cs box each ea st stk doz"

// Whether a cell is a price, and not just digits, which could be a count or a code.
pub spec fn is_price(cell: Text) -> Bool {
  money.read_price(cell) is not none and any byte in cell.bytes { not '0' <= byte <= '9' }
}

pub fn describe(title: Str, cells: [Text]) -> Column {
  // No cell with a price in it goes unnoticed.
  claim every cell in cells {
    if is_price(cell) { result.has_amount and result.has_digits }
  }

  filled = cells.filter(cell => not cell.is_empty())
  distinct = Set.of(filled).keys()
  wholes = filled.filter_map(cell => whole_or_pence(cell)).sorted()
  looks = filled.map(cell => look_of(cell))
  Column {
    title,
    key: unicode.lower(title),
    heading: headings.read(title),
    rules_out_cost: headings.rules_out_cost(title),
    has_amount: looks.has(:money)
      or looks.has(:unit_price)
      or distinct.any(cell => amounts.is_in(cell)),
    looks,
    distinct_count: distinct.size,
    has_digits: filled.any(cell => has_digit(cell)),
    samples: distinct.first_items(sample_count),
    typical_price: median_price(filled),
    typical_whole: wholes.get(wholes.size / 2),
  }
}

pub fn describe_all(titles: [Text], body: [List<Text>]) -> List<Column> {
  claim result.size == titles.size
  claim every at, column in result {
    column.title == titles[at]
      and column.heading == headings.read(titles[at])
      and column.rules_out_cost == headings.rules_out_cost(titles[at])
      and every cells in body {
        at < cells.size and if is_price(cells[at]) { column.has_amount and column.has_digits }
      }
  }

  all = List.filled_by(titles.size, at => describe(titles[at], body.map(cells => cells[at])))
  List.filled_by(all.size, at => Column { ..all[at], key: unique_key(all, at) })
}

// A column with no heading of its own is known by its place. A price is also known by how many
// others are cheaper, so that a correction lapses if the cost and the retail price change places.
fn unique_key(all: [Column], at: Size) -> Text {
  key = all[at].key
  if not key.is_empty() and all.count(column => column.key == key) == 1 { return key }

  place = "{key}[Column {at + 1} of {all.size}]"
  if all[at].typical_price is some(price) {
    cheaper = all.count(column => column.typical_price is some(other) and other < price)
    return "{place}[{cheaper} cheaper]"
  }

  // Whole numbers may be the prices, if none of the columns that are headed alike has decimals.
  whole = all[at].typical_whole else return place
  if all.any(column => column.key == key and column.typical_price is not none) { return place }
  cheaper = all.count(column => {
    column.key == key and column.typical_whole is some(other) and other < whole
  })

  "{place}[{cheaper} cheaper]"
}

// How to name the column at index `at` to the buyer.
pub fn Column.label(self, at: Size) -> Text {
  if @title.is_empty() { "column {at + 1}" } else { "\"{@title}\"" }
}

// "RRP less 30%" and "Retail barcode" only mention retail.
pub fn Column.is_retail_price(self) -> Bool { @heading.meaning is :retail and @rules_out_cost }

// A column whose heading means something else scores nothing, whatever is in it.
pub fn Column.score(self, field: Field) -> Score {
  for_heading = heading_points(field, @heading.meaning) else return 0
  for_heading + @contents_points(field)
}

table heading_points(field: Field, meaning: Meaning) -> Int? {
  :code                 | :code           => 60
  :description          | :description    => 60
  :code or :description | :item           => 30
  :pack                 | :pack           => 60
  :cost                 | :cost           => 60
  :cost                 | :price          => 50
  :cost                 | :doubtful_price => 30
  :currency             | :currency       => 60
  :barcode              | :barcode        => 60
  _                     | :unknown        => 0
  _                     | _               => none
}

table look_points(field: Field, look: Look) -> Int {
  :code        | :code or :number          => 40
  :code        | :small_number or :barcode => 20
  :description | :words                    => 40
  :pack        | :pack                     => 40
  :pack        | :small_number             => 30
  :cost        | :money                    => 40
  :cost        | :small_number or :number  => 20
  :currency    | :currency                 => 40
  :barcode     | :barcode                  => 40
  _            | _                         => 0
}

// The average of its cells' points. Codes and descriptions earn less the more that they repeat.
fn Column.contents_points(self, field: Field) -> Int {
  if @looks.is_empty() { return 0 }
  average = @looks.sum(look => look_points(field, look)) / @looks.size
  if field is :code | :description { average * @distinct_count / @looks.size } else { average }
}

// Whether a cell is a price, a count or a pack size.
pub fn is_figure(cell: Str) -> Bool {
  look_of(cell) is :money | :unit_price | :small_number | :pack
}

fn look_of(cell: Str) -> Look {
  claim if is_price(cell) { result is :money }

  // A star marks a footnote.
  bare = cell.trim_suffix("*")
  if not bare.is_empty() and bare.bytes.all(byte => byte.is_digit()) {
    if bare.size is 8 | 12..=14 { return :barcode }
    return if bare.size <= 3 and not bare.starts_with("0") { :small_number } else { :number }
  }

  if money.read_price(cell) is not none { return :money }
  if is_unit_price(cell) { return :unit_price }
  if money.Currency.named(cell) is not none { return :currency }
  if is_pack(cell) { return :pack }
  if has_digit(cell) and not cell.has(' ') { :code } else { :words }
}

// Such as "4.20/kg", "£4 each" or "45p", which is an amount though it can't be imported. "12/case"
// and "6/400g" are packs.
fn is_unit_price(cell: Str) -> Bool {
  if cell.strip_suffix("p") is some(pence) and money.read_price(pence) is not none { return true }
  ["/", " per ", " ea"].any(unit => {
    cell.cut_text(unit) is (amount, some(_))
      and money.read_price(amount) is not none
      and amount.trim().to_u64() is none
  })
}

// Such as "12 x 400g", "case of 6" or "each". "X100" and "M-12" are codes.
fn is_pack(cell: Str) -> Bool {
  lower = cell.lower_ascii().replace("×", "x")
  words = unicode
    .split_where(lower, char => not unicode.is_letter(char))
    .filter(word => not word.is_empty())
  first = words.first() else return false
  (lower[0].is_digit() or first.size > 3) and words.all(word => pack_words.words().has(word))
}

fn has_digit(cell: Str) -> Bool { cell.bytes.any(byte => byte.is_digit()) }

// Only the prices that have decimals count.
pub fn median_price(cells: [Text], allows_p: Bool = false) -> Amount? {
  prices = cells.filter_map(cell => decimal_price(cell, allows_p)).sorted()
  prices.get(prices.size / 2)
}

fn decimal_price(cell: Str, allows_p: Bool) -> Amount? {
  match (try money.read_price(cell, allows_p)).reading {
    :decimal(amount, _) | :either(_, amount, _) => amount
    :whole(_) => none
  }
}

fn whole_or_pence(cell: Str) -> Amount? {
  price = try money.read_price(cell, allows_p: true)
  if price.has_p or price.reading is :whole(_) { price.reading.amount(:point) } else { none }
}
