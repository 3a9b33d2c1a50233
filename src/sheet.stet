// Reads a file as a table. Python's Sniffer proposes a dialect, and the shapes of the rows decide.
import ./headings
import ./layout { Layout }
import ./lines
import ./money
import ./notes { Note }
import ./python_csv { Dialect, PythonCsv }
import ./rows { Row }

// A comma is last so that it loses a tie, since it may be a decimal comma.
const separators = ["\t", ";", "|", "~", ":", ","]

pub data NoTable {}

pub type Sheet {
  pub readonly lines: List<Text>,
  pub readonly dialect: Dialect,
  pub readonly rows: List<Row>,
  pub readonly layout: Layout,
}
  // Each line that isn't blank is in exactly one row, and each row has a role.
  claim rows.covers(@rows, @lines)
  claim @layout.roles.size == @rows.size

pub fn read(file: [u8]) -> Sheet {
  claim if succeeds { result.lines == lines.decode(file) }

  all_lines = lines.decode(file)
  guess = sniff(all_lines)
  var best = if guess is some(dialect) { read_as(all_lines, dialect) } else { none }
  if best is some(sheet) and sheet.is_consistent() { return sheet }

  for dialect in alternatives(all_lines) {
    if dialect == guess { continue }
    sheet = read_as(all_lines, dialect) else continue
    if best is not some(leader) or sheet.quality() > leader.quality() { best = sheet }
  }

  best else fail NoTable {}
}

// The rows that are items, and have a cell for each column.
pub fn Sheet.body(self) -> List<List<Text>> {
  claim every at, row in @rows { @layout.roles[at] is not :body or result.has(row.cells) }

  var body = List<List<Text>>()
  for at, row in @rows {
    if @layout.roles[at] is :body { body.push(row.cells) }
  }

  body
}

// Whether a row has a price in this column and then stops short, as when blank cells are left off.
pub fn Sheet.has_short_rows(self, cost: Size, allows_p: Bool) -> Bool {
  for at, row in @rows {
    is_short = @layout.roles[at] is :left_out(:misshapen) and row.cells.size < @layout.headings.size
    if is_short
        and row.cells.get(cost) is some(cell)
        and money.read_price(cell, allows_p) is not none {
      return true
    }
  }

  false
}

// The rows that are neither the table's headings nor an item. A note may happen to split into as
// many cells as an item, or into none, so it's known by having no code, and either no price or
// a remark about prices. Such a remark may stand among the headings too.
pub fn Sheet.notes(self) -> List<Note> {
  var found = List<Note>()
  for at, row in @rows {
    is_note = match @layout.roles[at] {
      :body | :left_out(:other_table) => (row.cells.all(cell => money.read_price(cell) is none)
          or row.cells.any(cell => notes.is_about_prices(cell)))
        and not layout.is_item_under(row.cells, @layout.headings)
      :left_out(:heading) =>
        row.cells.any(cell => not cell.is_empty() and not @layout.headings.has(cell))
      :left_out(_) => true
    }

    if is_note {
      found.push(Note { text: @lines[row.start..row.end].join("\n"), cells: row.cells })
    }
  }

  for at, title in @layout.headings {
    if @is_remark(title, at) { found.push(Note { text: title, cells: [] }) }
  }

  found
}

// Whether a heading is about the whole table, and not just the column at `at`.
fn Sheet.is_remark(self, title: Str, at: Size) -> Bool {
  if not notes.is_about_prices(title) or headings.rules_out_cost(title) { return false }
  headings.words_of(title).has("all") or @body().all(cells => money.read_price(cells[at]) is none)
}

// A guess only saves work, so a Sniffer that runs out of time has just made none.
fn sniff(all_lines: [Text]) -> Dialect? {
  :ok(guess) = PythonCsv.sniff(all_lines, separators.join("")) else return none
  guess
}

fn read_as(all_lines: [Text], dialect: Dialect) -> Sheet? {
  split_rows = rows.split(all_lines, dialect)
  found = try layout.find(split_rows)
  Sheet { lines: all_lines, dialect, rows: split_rows, layout: found }
}

fn alternatives(all_lines: [Text]) -> List<Dialect> {
  var dialects = List<Dialect>()
  for separator in separators {
    if not all_lines.any(line => line.contains(separator)) { continue }
    dialects.push(Dialect { separator, quote: "\"" })
    if all_lines.any(line => line.starts_with("'") or line.contains("{separator}'")) {
      dialects.push(Dialect { separator, quote: "'" })
    }
  }

  dialects
}

// Equal widths aren't enough without known headings: every row of "A1;Beans;4,50" has one comma.
fn Sheet.is_consistent(self) -> Bool {
  @layout.has_known_headings
    and @layout.roles.has(:body)
    and not @layout.roles.any(role => role is :left_out(:misshapen | :broken_quotes | :note))
    and @still_quoted_count() == 0
}

// Known headings count most, and then the number of cells that are in well-shaped rows.
fn Sheet.quality(self) -> (Bool, Int, Int, Bool) {
  placed_cells = @layout.roles.count(role => role is :body) * @layout.headings.size
  (@layout.has_known_headings, placed_cells, -@still_quoted_count(), @dialect.separator != ",")
}

// The wrong quote mark may give the right shapes, but it leaves the real marks around the cells.
fn Sheet.still_quoted_count(self) -> Int {
  @rows.sum(row => row.cells.count(cell => is_quoted(cell)))
}

fn is_quoted(cell: Str) -> Bool {
  cell.size >= 2 and cell[0] is '"' | '\'' and cell[cell.size - 1] == cell[0]
}
