// The buyer's terms with a supplier, which turn a quoted price into what she really pays.
import ./money { Amount }

pub type Per = Int where it >= 1

pub type Hundredths = Decimal(2)
pub type Percent = Hundredths where 0 <= it < 100

const hundred_percent = 10_000  // In a Percent's units.

// A figure is the same for every row, or each row has its own in the column with this key.
pub type Source<T> = fixed(T) | column(Text)

// A supplier's files of one kind share their terms. `cost` is the key of the cost's column.
pub data Kind { cost: Text, has_pence_note: Bool, has_vat_note: Bool }

// What she gave for one kind of file.
pub data Terms {
  is_in_pence: Bool = false,
  per: Source<Per>? = none,
  discount: Source<Percent>? = none,
  vat: Source<Percent>? = none,
}

// What the terms come to for one row.
pub data Figures {
  is_in_pence: Bool = false,
  per: Per? = none,
  discount: Percent? = none,
  vat: Percent? = none,
}

// A row's figure is blank or bad.
pub data BadFigure {}

// Only digits will do, since 1,000 and 1.000 can be read in two ways.
pub fn read_per(text: Str) -> Per? { Per.of(try text.parse_digits(10)) }

// Reads a percentage such as 25, 12.5 or 12,50%.
pub fn read_percent(text: Str) -> Percent? {
  number = text.strip_suffix(" %") else text.trim_suffix("%")
  (whole, fraction) = number.cut(if number.has(',') { ',' } else { '.' })
  decimals = fraction else "0"
  if decimals.size > 2 { return none }

  ones = try whole.parse_digits(10)
  hundredths = (try decimals.parse_digits(10)) * if decimals.size == 1 { 10 } else { 1 }
  if ones >= 100 { return none }
  Percent.of(Hundredths.units(Int(ones * 100 + hundredths)))
}

// A spreadsheet may write 25% as 0.25.
fn read_percent_cell(cell: Str) -> Percent? {
  percent = try read_percent(cell)
  if 0 < percent < 1 and not cell.ends_with("%") { none } else { percent }
}

fn read_discount_cell(cell: Str) -> Percent? {
  if cell.is_empty() { Percent(0) } else { read_percent_cell(cell) }
}

// Whether a file whose columns have these keys has each column that the terms name.
pub fn Terms.fit(self, keys: [Text]) -> Bool {
  (@per is not some(:column(per)) or keys.has(per))
    and (@discount is not some(:column(discount)) or keys.has(discount))
    and (@vat is not some(:column(vat)) or keys.has(vat))
}

// Whether a row has exactly these terms, with each figure as it was given or as its own cell says.
pub spec fn Terms.come_to(self, keys: [Text], cells: [Text], figures: Figures) -> Bool {
  has_per = match @per {
    none => figures.per is none
    some(:fixed(per)) => figures.per == per
    some(:column(key)) => figures.per is not none
      and cell_under(key, keys, cells) is some(cell)
      and figures.per == read_per(cell)
  }

  has_discount = match @discount {
    none => figures.discount is none
    some(:fixed(discount)) => figures.discount == discount
    some(:column(key)) => figures.discount is not none
      and cell_under(key, keys, cells) is some(cell)
      and figures.discount == read_discount_cell(cell)
  }

  has_vat = match @vat {
    none => figures.vat is none
    some(:fixed(vat)) => figures.vat == vat
    some(:column(key)) => figures.vat is not none
      and cell_under(key, keys, cells) is some(cell)
      and figures.vat == read_percent_cell(cell)
  }

  figures.is_in_pence == @is_in_pence and has_per and has_discount and has_vat
}

spec fn cell_under(key: Text, keys: [Text], cells: [Text]) -> Text? {
  cells.get(try keys.find(key))
}

// `cells` is a row of a file that the terms fit.
pub fn Terms.figures_for(self, keys: [Text], cells: [Text]) -> Figures fails BadFigure {
  claim if succeeds { @come_to(keys, cells, result) }

  Figures {
    is_in_pence: @is_in_pence,
    per: figure_from(@per, keys, cells, read_per),
    discount: figure_from(@discount, keys, cells, read_discount_cell),
    vat: figure_from(@vat, keys, cells, read_percent_cell),
  }
}

fn figure_from<T: Copy>(source: Source<T>?, keys: [Text], cells: [Text], read: fn(Str) -> T?) -> T?
    fails BadFigure {
  match try source {
    :fixed(figure) => figure
    :column(key) => {
      at = keys.find(key) else panic("the terms fit the file")
      some(read(cells[at]) else fail BadFigure {})
    }
  }
}

// Whether `cost` is the quoted price with each figure applied once, and then rounded half up.
pub spec fn Figures.work_out_to(self, quoted: Amount, cost: Amount) -> Bool {
  for_pence = if @is_in_pence { 100 } else { 1 }
  after_discount = if @discount is some(off) { 10_000 - off.units } else { 10_000 }
  with_vat = if @vat is some(rate) { 10_000 + rate.units } else { 10_000 }

  // The exact cost is `top / bottom`.
  top = quoted.units * after_discount
  bottom = for_pence * (@per else 1) * with_vat
  (2 * cost.units - 1) * bottom <= 2 * top < (2 * cost.units + 1) * bottom
}

// What she pays for an item that's quoted at this price. It's one fraction, so it's rounded once.
pub fn Figures.cost_of(self, quoted: Amount) -> Amount {
  require quoted >= 0
  claim @work_out_to(quoted, result)

  // **Without terms, a cost is as quoted,** and no terms make it dearer.
  claim if self == Figures {} { result == quoted }
  claim 0 <= result <= quoted

  // **Pence never come through as pounds,** whatever the other terms are.
  claim if @is_in_pence { result.units * 100 <= quoted.units + 50 }

  numerator = i128(quoted.units) * (hundred_percent - (@discount?.units else 0))
  denominator = i128(@per else 1) * (if @is_in_pence { 100 } else { 1 })
    * (hundred_percent + (@vat?.units else 0))
  Amount.units(Int((2 * numerator + denominator) / (2 * denominator)))
}

// Such as "in pence, per 100, less 12.5%, less 20% VAT". It's empty if there are no terms.
pub fn Figures.describe(self) -> Text {
  var parts = List<Text>()
  if @is_in_pence { parts.push("in pence") }
  if @per is some(per) { parts.push("per {per}") }
  if @discount is some(discount) {
    parts.push("less {discount.text().without_trailing_zeros()}%")
  }

  if @vat is some(vat) {
    parts.push("less {vat.text().without_trailing_zeros()}% VAT")
  }

  parts.join(", ")
}
