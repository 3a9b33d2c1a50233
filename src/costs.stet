// Reads a row's cost, and holds it back if a comma or a point may have changed its size.
import ./columns { Column }
import ./money { Amount, Currency, Mark }

// A bare number this many times the typical cost may be 4,50 with its comma lost.
const suspicious_ratio = 20

pub table Problem | message: Str {
  blank           | "there's no cost"
  unreadable      | "the cost isn't a plain price"
  zero            | "the cost is zero"
  in_pence        | "the cost is headed as pence or cents, which aren't converted"
  noted_in_pence  | "a note says that prices are in pence or cents, which aren't converted"
  needs_mark      | "waiting for your answer on the decimal mark"
  mixed_marks     | "the cost can be read in two ways, and the file uses both decimal marks"
  split           | "the cost may be half of a number that was split at its decimal comma"
  lost_mark       | "the cost is a whole number far above the rest, and may have lost its decimal mark"
  two_currencies  | "the cost is given in two different currencies"
}

pub data Cost { amount: Amount, currency: Currency?, has_currency_in_cell: Bool }

// What a file shows about its costs as a whole.
pub type Reader {
  pub readonly at: Size,
  pub readonly column: Column,
  pub readonly is_comma_separated: Bool,
  pub readonly known_mark: Mark?,
  pub readonly has_pence_note: Bool,
  pub readonly allows_pence: Bool,
  typical_price: Amount?,
  has_mixed_marks: Bool,
  mostly_has_decimals: Bool,
}

// `stated_mark` is the buyer's word for this supplier. It's ignored if the file contradicts it.
// If no cost shows a mark, the columns that are headed as `prices` may. `allows_pence` is
// whether her terms say that the prices are in pence.
pub fn Reader.new(
  body: [List<Text>],
  at: Size,
  column: Column,
  separator: Str,
  stated_mark: Mark?,
  prices: [Size] = [],
  has_pence_note: Bool = false,
  allows_pence: Bool = false,
) -> Reader {
  claim result.at == at and result.is_comma_separated == (separator == ",")
  claim result.has_pence_note == has_pence_note and result.allows_pence == allows_pence
  claim result.column.heading == column.heading
  claim result.known_mark is none or result.known_mark == stated_mark

  var marks = marks_in(body, [at], allows_pence)
  mostly_has_decimals = marks.size * 2 > body.size
  if marks.is_empty() { marks = marks_in(body, prices, allows_pence) }

  Reader {
    at,
    column,
    is_comma_separated: separator == ",",
    known_mark: if marks.all(mark => mark == stated_mark) { stated_mark } else { none },
    has_pence_note,
    allows_pence,
    typical_price: if allows_pence {
      columns.median_price(body.map(cells => cells[at]), allows_p: true)
    } else {
      column.typical_price
    },
    has_mixed_marks: marks.has(:point) and marks.has(:comma),
    mostly_has_decimals,
  }
}

pub fn Reader.read(self, cells: [Text]) -> Cost fails Problem {
  claim if succeeds {
    @at < cells.size
      and result.amount > 0
      and money.respects_decimal_comma(cells[@at], result.amount)
      and money.worth(cells[@at], @known_mark) == result.amount.units
  }

  claim if succeeds and @is_comma_separated and is_half_a_price(cells, @at) {
    @known_mark == :point
  }

  claim if (@has_pence_note or @column.heading.is_in_pence) and not @allows_pence { fails }

  cell = cells[@at]
  if cell.is_empty() { fail Problem.blank }
  price = money.read_price(cell, @allows_pence) else fail Problem.unreadable
  if not @allows_pence {
    if @has_pence_note { fail Problem.noted_in_pence }
    if @column.heading.is_in_pence { fail Problem.in_pence }
  }

  amount = money.read_amount(cell, @known_mark, @allows_pence) else fail @unknown_mark()
  if @is_comma_separated and may_be_split(cells, @at, @allows_pence) and @known_mark != :point {
    fail if @known_mark is none { @unknown_mark() } else { Problem.split }
  }

  if amount <= 0 { fail Problem.zero }
  if @may_have_lost_mark(cell, amount) { fail Problem.lost_mark }
  Cost {
    amount,
    currency: agreed_currency(price.currency, @column.heading.currency),
    has_currency_in_cell: price.currency is not none,
  }
}

fn Reader.unknown_mark(self) -> Problem {
  if @has_mixed_marks { :mixed_marks } else { :needs_mark }
}

fn Reader.may_have_lost_mark(self, cell: Str, amount: Amount) -> Bool {
  typical = @typical_price else return false
  @mostly_has_decimals
    and amount >= 100
    and not cell.has('.')
    and not cell.has(',')
    and amount.div(suspicious_ratio, :down) >= typical
}

fn marks_in(body: [List<Text>], places: [Size], allows_p: Bool) -> List<Mark> {
  places.flat_map(at => body.filter_map(cells => shown_mark(cells[at], allows_p)))
}

// Each of 4,50 and 9,- and 1.000.000 shows that the decimal mark is a comma.
fn shown_mark(cell: Str, allows_p: Bool) -> Mark? {
  match (try money.read_price(cell, allows_p)).reading {
    :decimal(_, mark) => mark
    _ if cell.contains(",-") => :comma
    _ if cell.contains(".-") => :point
    :whole(_) if cell.has('.') => :comma
    :whole(_) if cell.has(',') => :point
    else => none
  }
}

// Whether cells[at] and a cell beside it are like the 0 and the 45 of an unquoted 0,45.
pub spec fn is_half_a_price(cells: [Text], at: Int) -> Bool {
  (1 <= at < cells.size and are_halves(cells[at - 1], cells[at]))
    or (0 <= at < cells.size - 1 and are_halves(cells[at], cells[at + 1]))
}

spec fn are_halves(left: [u8], right: [u8]) -> Bool {
  right.size == 2 and money.is_plain_price(left + "," + right)
}

// An unquoted 12,50 becomes the cells 12 and 50. The row is then usually too wide, but not if it
// also lacks a cell, or if the file has no headings to measure it by.
fn may_be_split(cells: [Text], at: Size, allows_p: Bool) -> Bool {
  (at > 0 and join_as_decimal(cells[at - 1], cells[at], allows_p))
    or (at + 1 < cells.size and join_as_decimal(cells[at], cells[at + 1], allows_p))
}

fn join_as_decimal(left: Str, right: Str, allows_p: Bool) -> Bool {
  claim if are_halves(left, right) { result }

  decimals = right.bytes.count(byte => byte.is_digit())
  not left.is_empty()
    and 1 <= decimals <= 4
    and not right.has('.')
    and money.read_price("{left},{right}", allows_p) is not none
}

fn agreed_currency(in_cell: Currency?, in_heading: Currency?) -> Currency? {
  if in_cell is some(first) and in_heading is some(second) and first.symbol != second.symbol {
    fail Problem.two_currencies
  }

  in_heading else in_cell
}
