// A file's rows. Nothing can be proved about the Python that splits them, so its answer is checked
// here against the file's lines.
import unicode
import ./money
import ./python_csv { Dialect, PythonCsv, Record }

// A row covers lines[start..end]. It has no cells if a stray quote leaves them in doubt.
pub data Row { start: Size, end: Size, cells: List<Text> }

// Python didn't answer in time, or its records don't add up to the file.
pub data NotSplit {}

// Whether each line that isn't blank is in exactly one row.
pub spec fn covers(rows: [Row], lines: [Text]) -> Bool {
  (every row in rows { row.start < row.end <= lines.size })
    and (every i in 1..rows.size { rows[i - 1].end <= rows[i].start })
    and every at in 0..lines.size {
      lines[at].is_blank() or any row in rows { row.start <= at < row.end }
    }
}

pub fn split(lines: [Text], dialect: Dialect) -> List<Row> {
  claim if succeeds { covers(result, lines) }

  :ok(records) = PythonCsv.split(lines, dialect) else fail NotSplit {}
  place(records, lines, dialect.separator) else fail NotSplit {}
}

fn place(records: [Record], lines: [Text], separator: Str) -> List<Row>? {
  claim if result is some(rows) { covers(rows, lines) }

  var rows = List<Row>(), start: Size = 0
  for record in records {
    invariant start <= lines.size and covers(rows, lines[..start])

    if not 1 <= record.line_count <= lines.size - start { return none }
    end = start + record.line_count
    if record.line_count > 1 or not lines[start].is_blank() {
      rows.push(Row { start, end, cells: trusted_cells(record, separator) })
    }

    start = end
  }

  if start < lines.size { none } else { rows }
}

// Two stray inch marks can quote everything between them, which would join one row's code to a
// later row's cost. The sign of that is a whole row's worth of separators inside the cells, or,
// since a row may be short, a price between them.
fn trusted_cells(record: Record, separator: Str) -> List<Text> {
  cells = record.cells else return []
  has_swallowed_row = record.line_count > 1
    and (cells.sum(cell => cell.count(separator)) >= cells.size - 1
      or cells.any(cell => has_swallowed_price(cell, separator)))
  if has_swallowed_row { [] } else { cells.map(cell => tidy(cell)) }
}

fn has_swallowed_price(cell: Str, separator: Str) -> Bool {
  (first_line, some(_)) = cell.cut('\n') else return false
  (_, some(later_cells)) = first_line.cut_text(separator) else return false
  later_cells.split_text(separator)
    .any(piece => money.read_price(piece, allows_p: true) is not none)
}

// Trims the text, and turns each run of white space in it into one space.
pub fn tidy(text: Str) -> Text { unicode.words(text).join(" ") }
