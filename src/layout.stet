// Finds the table among a file's rows: its headings, its width, and which rows belong to it.
import ./headings { Meaning }
import ./money
import ./rows { Row }

pub type Role = body | left_out(Stray)

pub table Stray | message: Str {
  heading       | "it's a row of headings"
  above_table   | "it's above the table"
  empty         | "every cell is empty"
  note          | "only one cell is filled, as in a note or a title"
  broken_quotes | "it has a stray quote mark, so its cells can't be told apart"
  misshapen     | "it has too many or too few cells, so they may be in the wrong columns"
  other_table   | "it's in a second table, with different headings"
}

pub data Layout {
  headings: List<Text>,  // There's one for each column, which is blank if the file gives none.
  has_known_headings: Bool,
  roles: List<Role>,
}

// Returns none if no row has a number beside something else.
pub fn find(rows: [Row]) -> Layout? {
  claim if result is some(layout) { layout.roles.size == rows.size }

  var is_heading = known_headings(rows)
  if main_heading(rows, is_heading) is some(top) {
    return Layout { ..below_heading(rows, is_heading, top), has_known_headings: true }
  }

  width = try usual_width(rows)
  first = try rows.find_where(row => row.cells.size == width and is_priced(row.cells))
  if first > 0 and could_be_heading(rows[first - 1].cells, width) {
    for at in first - 1..rows.size {
      if echoes(rows[at].cells, rows[first - 1].cells) { is_heading[at] = true }
    }

    return below_heading(rows, is_heading, first - 1)
  }

  roles = assign_roles(rows, is_heading, first, [], width)
  Layout { headings: List.filled(width, ""), has_known_headings: false, roles }
}

// Says which rows are headings in known words.
fn known_headings(rows: [Row]) -> List<Bool> {
  var is_heading = List<Bool>(), latest = List<Text>()
  for row in rows {
    found = looks_like_heading(row.cells) and not is_item_under(row.cells, latest)
    if found { latest = row.cells }
    is_heading.push(found)
  }

  is_heading
}

// Returns where the headings that have the most priced rows under them first appear. A letterhead
// loses a tie.
fn main_heading(rows: [Row], is_heading: [Bool]) -> Size? {
  var first_seen = Map<List<Text>, Size>(), priced_rows = Map<Size, Int>(), current: Size? = none
  for at, row in rows {
    if is_heading[at] {
      current = first_seen.get_or_insert(copy named_part(row.cells), at)
    } else if current is some(top) and is_priced(row.cells) {
      priced_rows.increment(top)
    }
  }

  priced_rows.entry_list()
    .min_by(entry => (-entry.value, not heads_items(rows[entry.key].cells)))?.key
}

fn below_heading(rows: [Row], is_heading: [Bool], top: Size) -> Layout {
  claim result.roles.size == rows.size

  names = named_part(rows[top].cells)
  any_width = assign_roles(rows, is_heading, top, names, none)
  body = range_of(rows).filter(at => any_width[at] is :body).map(at => rows[at])
  width = table_width(rows[top].cells, body)

  var padded = copy names
  padded.grow_to(width, "")
  roles = assign_roles(rows, is_heading, top, names, width)
  Layout { headings: padded, has_known_headings: false, roles }
}

fn range_of(rows: [Row]) -> List<Size> { List.filled_by(rows.size, at => at) }

// The headings set the width, unless they differ from the rows just by separators at the end.
fn table_width(heading: [Text], body: [Row]) -> Size {
  usual = usual_width(body) else return heading.size
  only_adds_blanks = usual <= heading.size
    or body.all(row => row.cells.size != usual or named_part(row.cells).size <= heading.size)
  if usual >= named_part(heading).size and only_adds_blanks { usual } else { heading.size }
}

// A tie goes to the narrower, since a stray separator is likelier than a lost one.
fn usual_width(rows: [Row]) -> Size? {
  var counts = Map<Size, Int>()
  for row in rows {
    if is_priced(row.cells) { counts.increment(row.cells.size) }
  }

  counts.entry_list().min_by(entry => (-entry.value, entry.key))?.key
}

fn assign_roles(
  rows: [Row],
  is_heading: [Bool],
  top: Size,
  names: [Text],
  width: Size?,
) -> List<Role> {
  require top <= rows.size
  claim result.size == rows.size

  var roles = roles_above(rows[..top], is_heading), is_in_table = true, follows_items = false
  for at in top..rows.size {
    row = rows[at]

    // Straight under the headings, a row such as ",,ex VAT" is just the rest of them.
    starts_table = is_heading[at] or (follows_items and renames_a_price(row.cells, names))
    if starts_table { is_in_table = named_part(row.cells) == names }
    follows_items = not starts_table and (follows_items or is_priced(row.cells))
    roles.push(
      if starts_table {
        :left_out(:heading)
      } else if not is_in_table {
        :left_out(:other_table)
      } else {
        role_in_table(row.cells, width)
      }
    )
  }

  roles
}

// A smaller table may come before the main one.
fn roles_above(rows: [Row], is_heading: [Bool]) -> List<Role> {
  claim result.size == rows.size

  var roles = List<Role>(), is_in_table = false
  for at, row in rows {
    if is_heading[at] { is_in_table = heads_items(row.cells) }
    is_item = is_in_table and not is_heading[at] and is_priced(row.cells)
    roles.push(:left_out(if is_item { :other_table } else { :above_table }))
  }

  roles
}

// Whether these are the headings of items and their prices, and not a letterhead's "Ref,Date".
fn heads_items(cells: [Text]) -> Bool {
  meanings = cells.map(cell => headings.read(cell).meaning)
  meanings.any(meaning => meaning.is_a_price()) and meanings.any(meaning => meaning.names_an_item())
}

fn role_in_table(cells: [Text], width: Size?) -> Role {
  if cells.is_empty() { return :left_out(:broken_quotes) }
  match filled_count(cells) {
    0 => :left_out(:empty)
    1 => :left_out(:note)
    else => if width is none or width == cells.size { :body } else { :left_out(:misshapen) }
  }
}

// A row of items may have a word such as "case" or "GBP" in it, so the more that a row looks like
// one, the more headings it needs.
fn looks_like_heading(cells: [Text]) -> Bool {
  readings = cells.filter_map(cell => money.read_price(cell)?.reading)
  if filled_count(cells) < 2 or readings.any(reading => reading is not :whole(_)) { return false }

  meanings = Set.of(cells.map(cell => plain_meaning(cell)).filter(meaning => meaning != :unknown))
  if not readings.is_empty() { return meanings.size >= 3 }
  meanings.size >= 2 or meanings.any(meaning => meaning is :cost | :price | :retail)
}

// Whether a row such as "A2,Peas,Case,POA,PMP" has a code where these headings say, and no heading
// where they have a price.
pub fn is_item_under(cells: [Text], heading: [Text]) -> Bool {
  if not heads_items(heading) { return false }

  var has_code = false
  for at, title in heading {
    cell = cells.get(at) else break
    meaning = headings.read(title).meaning
    is_known = plain_meaning(cell) != :unknown
    if meaning.is_a_price() and is_known { return false }
    if meaning is :code | :item and looks_like_code(cell) and not is_known { has_code = true }
  }

  has_code
}

// Whether a row such as "Gift range,,Selling price" puts a new heading over one of the prices. An
// item such as "COD,Cod fillet,Market price" has more than a title beside that.
fn renames_a_price(cells: [Text], names: [Text]) -> Bool {
  if cells.size < names.size or cells.any(cell => money.read_price(cell) is not none) {
    return false
  }

  var is_renamed = false, others = List<Text>()
  for at, cell in cells.first_items(names.size) {
    if cell.is_empty() { continue }
    if not headings.read(names[at]).meaning.is_a_price() {
      others.push(cell)
    } else if heads_a_price(cell) and cell != names[at] {
      is_renamed = true
    }
  }

  is_renamed
    and not others.any(cell => looks_like_code(cell))
    and (others.size <= 1 or others.any(cell => plain_meaning(cell).names_an_item()))
}

// "Selling price" and "Price to consumer" do, but "Prices to follow" is a remark.
fn heads_a_price(cell: Str) -> Bool {
  is_remark =
    cell.lower_ascii().words().any(word => word is "to" | "from" | "on" | "for" | "are" | "may")
  headings.mentions_retail(cell) or (headings.read(cell).meaning.is_a_price() and not is_remark)
}

fn looks_like_code(cell: Str) -> Bool {
  cell.bytes.any(byte => byte.is_digit()) and not cell.has(' ')
}

// What a cell means as a heading, if every word of it is known.
fn plain_meaning(cell: Str) -> Meaning {
  heading = headings.read(cell)
  if heading.is_plain and money.Currency.named(cell) is none { heading.meaning } else { :unknown }
}

// For headings in words that aren't known.
fn could_be_heading(cells: [Text], width: Size) -> Bool {
  cells.size == width and filled_count(cells) * 2 > width and not is_priced(cells)
}

// Whether a row has two or more of these headings, in any order.
fn echoes(cells: [Text], heading: [Text]) -> Bool {
  cells.count(cell => not cell.is_empty() and heading.has(cell)) >= 2
}

fn is_priced(cells: [Text]) -> Bool {
  filled_count(cells) >= 2 and cells.any(cell => money.read_price(cell, allows_p: true) is not none)
}

fn filled_count(cells: [Text]) -> Int { cells.count(cell => not cell.is_empty()) }

// Leaves out the blank cells at the end.
fn named_part(cells: [Text]) -> [Text] {
  last = cells.find_last_where(cell => not cell.is_empty()) else return []
  cells[..=last]
}
