// Gives every row of a sheet its fate: it's an item, or it's set aside for a reason.
import unicode
import ./columns { Column }
import ./costs { Problem, Reader }
import ./headings
import ./layout { Stray }
import ./mapping { Mapping }
import ./money { Amount, Currency, Mark }
import ./sheet { Sheet }
import ./terms { Figures, Terms }

const total_words = "total totals subtotal subtotals summe gesamt gesamtsumme totaal totale"
const total_companions = "sub grand order page cost price value net gross ex inc vat ht ttc"

pub data Item {
  code: Text,
  description: Text,
  pack: Text,
  barcode: Text,
  quoted: Amount,
  figures: Figures,
  cost: Amount,
  currency: Text,
}

pub type Reason =
  | layout(Stray)
  | waiting_for_columns
  | waiting_for_terms
  | slipped
  | no_code
  | rounded_code
  | total
  | cost(Problem)
  | unusable_terms
  | repeat
  | two_costs

pub type Fate = imported(Item) | set_aside(Reason)

pub fn Reason.message(self) -> Text {
  match self {
    :layout(stray) => stray.message
    :waiting_for_columns => "waiting for your answer on which column is which"
    :waiting_for_terms => "waiting for your terms"
    :slipped => "it may be a short row, with a stray separator that moved its cells along"
    :no_code => "there's no item code"
    :rounded_code => "a spreadsheet has rounded the item code"
    :total => "it's a total"
    :cost(problem) => problem.message
    :unusable_terms => "your terms can't be applied to it"
    :repeat => "it repeats an item that was imported at the same cost"
    :two_costs => "the supplier gives this item two different costs"
  }
}

// Whether the row is sure not to be an item, so that the buyer needn't look at it.
pub fn Reason.is_harmless(self) -> Bool { self is :layout(:heading | :empty) }

// Whether each of the item's fields is from its own column, and its price is what that cell says.
pub spec fn is_read_from(item: Item, cells: [Text], mapping: Mapping, mark: Mark?) -> Bool {
  mapping.cost < cells.size
    and item.cost > 0
    and money.worth(cells[mapping.cost], mark) == item.quoted.units
    and not item.code.is_empty()
    and is_copied(item.code, cells, mapping.code)
    and is_copied(item.description, cells, mapping.description)
    and is_copied(item.pack, cells, mapping.pack)
    and is_copied(item.barcode, cells, mapping.barcode)
}

// Whether the item's cost is its price, with just these terms applied for its own row.
pub spec fn has_terms(item: Item, given: Terms, keys: [Text], cells: [Text]) -> Bool {
  given.come_to(keys, cells, item.figures) and item.figures.work_out_to(item.quoted, item.cost)
}

spec fn is_copied(field: Text, cells: [Text], column: Size?) -> Bool {
  at = column else return field.is_empty()
  at < cells.size and (cells[at] == field or cells[at] == "=\"" + field + "\"")
}

pub fn read_all(
  sheet: Sheet,
  all: [Column],
  mapping: Mapping,
  stated_mark: Mark?,
  has_pence_note: Bool,
  given: Terms,
) -> List<Fate> {
  // **Every row has a fate,** and an item's cost is from its own row, with any decimal comma kept.
  claim result.size == sheet.rows.size
  claim every at in 0..result.size {
    if result[at] is :imported(item) {
      sheet.layout.roles[at] is :body
        and item.cost > 0
        and mapping.cost < sheet.rows[at].cells.size
        and money.respects_decimal_comma(sheet.rows[at].cells[mapping.cost], item.quoted)
        and is_read_from(item, sheet.rows[at].cells, mapping, stated_mark)
    }
  }

  claim every at in 0..result.size {
    if result[at] is :imported(_)
        and sheet.dialect.separator == ","
        and costs.is_half_a_price(sheet.rows[at].cells, mapping.cost) {
      stated_mark == :point
    }
  }

  claim every at in 0..result.size {
    if result[at] is :imported(item) {
      item.figures.is_in_pence == given.is_in_pence
        and has_terms(item, given, all.map(column => column.key), sheet.rows[at].cells)
    }
  }

  claim if (has_pence_note or all[mapping.cost].heading.is_in_pence) and not given.is_in_pence {
    every fate in result { fate is :set_aside(_) }
  }

  separator = sheet.dialect.separator
  prices =
    List.filled_by(all.size, at => Size(at)).filter(at => all[at].heading.meaning.is_a_price())
  reader = Reader.new(
    sheet.body(),
    mapping.cost,
    all[mapping.cost],
    separator,
    stated_mark,
    prices,
    has_pence_note,
    given.is_in_pence,
  )
  keys = all.map(column => column.key)
  has_short_rows = sheet.has_short_rows(mapping.cost, given.is_in_pence)
  List.filled_by(sheet.rows.size, at => {
    cells = sheet.rows[at].cells
    match sheet.layout.roles[at] {
      :body if has_short_rows and may_have_slipped(cells, sheet, mapping.cost, given.is_in_pence) =>
        :set_aside(:slipped)
      :body => read_row(cells, mapping, reader, given, keys)
      :left_out(stray) => :set_aside(:layout(stray))
    }
  })
}

// A stray separator gives a short row the right width. Its last figure is then under a heading such
// as "Notes", or its cost is a whole number before a price: a pack size, or the 1 of 1,234.50.
fn may_have_slipped(cells: [Text], sheet: Sheet, cost: Size, allows_p: Bool) -> Bool {
  next = cells.get(cost + 1) else return false
  last = cells.size - 1
  precedes_price = money.read_price(cells[cost])?.reading is some(:whole(_))
    and money.read_price(next, allows_p) is some(price)
    and (price.has_p or price.reading is not :whole(_))
  precedes_price
    or (columns.is_figure(cells[last]) and headings.is_for_text(sheet.layout.headings[last]))
}

// The fates of a sheet that's waiting for her, for this reason.
pub fn hold_all(sheet: Sheet, reason: Reason) -> List<Fate> {
  claim result.size == sheet.rows.size
  claim every fate in result { fate is :set_aside(_) }

  sheet.layout.roles.map(role => {
    Fate.set_aside(if role is :left_out(stray) { :layout(stray) } else { reason })
  })
}

fn read_row(cells: [Text], mapping: Mapping, reader: Reader, given: Terms, keys: [Text]) -> Fate {
  claim if result is :imported(item) {
    item.cost > 0
      and reader.at < cells.size
      and money.respects_decimal_comma(cells[reader.at], item.quoted)
  }

  claim if result is :imported(item) and reader.at == mapping.cost {
    is_read_from(item, cells, mapping, reader.known_mark)
  }

  claim if result is :imported(item) { has_terms(item, given, keys, cells) }
  claim if (reader.has_pence_note or reader.column.heading.is_in_pence)
      and not reader.allows_pence {
    result is :set_aside(_)
  }

  code = cell_at(cells, mapping.code)
  if code.is_empty() { return :set_aside(:no_code) }
  if is_total(code) { return :set_aside(:total) }
  if is_rounded(code) { return :set_aside(:rounded_code) }

  price = reader.read(cells) catch problem { return :set_aside(:cost(problem)) }
  currency = currency_of(price.currency, cell_at(cells, mapping.currency))
    else return :set_aside(:cost(:two_currencies))

  if given.is_in_pence and price.has_currency_in_cell { return :set_aside(:unusable_terms) }
  figures = given.figures_for(keys, cells) catch _ { return :set_aside(:unusable_terms) }
  cost = figures.cost_of(price.amount)
  if cost == 0 { return :set_aside(:unusable_terms) }

  :imported(Item {
    code,
    description: cell_at(cells, mapping.description),
    pack: cell_at(cells, mapping.pack),
    barcode: cell_at(cells, mapping.barcode),
    quoted: price.amount,
    figures,
    cost,
    currency,
  })
}

// Exports write ="007" to keep a spreadsheet from dropping the zeros.
fn cell_at(cells: [Text], column: Size?) -> Str {
  cell = cells[column else return ""]
  if cell.strip_prefix("=\"") is some(rest) { rest.strip_suffix("\"") else cell } else { cell }
}

// Any other word or number makes it a code, as in "TOTAL-5W30".
fn is_total(code: Str) -> Bool {
  lower = code.lower_ascii()
  words = unicode
    .split_where(lower, char => not unicode.is_letter(char) and not char.is_digit())
    .filter(word => not word.is_empty())
  words.any(word => total_words.words().has(word))
    and words.all(word => total_words.words().has(word) or total_companions.words().has(word))
}

// Such as 5.01235E+12.
fn is_rounded(code: Str) -> Bool {
  code.contains("E+") and code.replace(",", ".").to_float() is not none
}

// Returns none if the cost's own currency isn't the one in the currency column.
fn currency_of(with_cost: Currency?, cell: Str) -> Text? {
  stated = Currency.named(cell)
  currency = with_cost else return stated?.code else cell
  if cell.is_empty() or stated?.symbol == currency.symbol { currency.code } else { none }
}
