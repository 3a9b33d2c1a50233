// Writes the price list, the rows that were set aside, and the summary.
import csv
import ./columns { Field }
import ./intake { Entry, Intake }
import ./items { Item }
import ./money
import ./terms { Figures }

// Something in the folder that's set aside whole.
pub data Unread { file: Text, reason: Text, remedy: Remedy }

pub type Remedy = replace | rename

data Tables { prices: List<List<Text>>, set_aside: List<List<Text>> }

data Counts { imported: Int = 0, set_aside: Int = 0, first_item: Item? = none }

pub data Files { prices: Text, set_aside: Text }

const price_headings: List<Text> = [
  "Supplier", "Code", "Description", "Pack", "Cost", "Currency", "Barcode", "Cost heading", "File",
  "Line", "Quoted", "Terms",
]

// An earlier version's price list ended at "Line".
const earlier_heading_count = 10

const set_aside_headings: List<Text> = ["File", "Line", "Reason", "Row"]

pub fn files(entries: [Entry], unread: [Unread]) -> Files {
  // **The price list has each item once, in order, with exactly its cost under "Cost".**
  claim any to_csv(headings, rows) returned text {
    text == result.prices
      and headings.starts_with(["Supplier", "Code", "Description", "Pack", "Cost", "Currency"])
      and lists_items(rows, entries)
  }

  // **Every other row is in the other table with a reason,** as is each file that wasn't read.
  claim any to_csv(headings, rows) returned text {
    count = rows.size - unread.size
    text == result.set_aside
      and headings == ["File", "Line", "Reason", "Row"]
      and count >= 0
      and lists_set_aside(rows[..count], entries)
      and every at, each in unread { rows[count + at] == [each.file, "all", each.reason, ""] }
  }

  var tables = tabulate(entries)
  for each in unread { tables.set_aside.push([each.file, "all", each.reason, ""]) }
  Files {
    prices: to_csv(price_headings, tables.prices),
    set_aside: to_csv(set_aside_headings, tables.set_aside),
  }
}

// Whether this starts as one of the two tables does.
pub fn is_own_table(file: [u8]) -> Bool {
  file.starts_with(to_csv(price_headings, []))
    or file.starts_with(to_csv(price_headings[..earlier_heading_count], []))
    or file.starts_with(to_csv(set_aside_headings, []))
}

spec fn lists_items(rows: [List<Text>], entries: [Entry]) -> Bool {
  imported = entries.filter(entry => entry.fate is :imported(_))
  rows.size == imported.size and every at in 0..rows.size { shows_item(rows[at], imported[at]) }
}

spec fn shows_item(row: [Text], entry: Entry) -> Bool {
  :imported(item) = entry.fate else return false
  row.size == 12
    and row[0] == entry.supplier
    and row[1] == item.code
    and row[2] == item.description
    and row[3] == item.pack
    and (item.cost < 0 or money.spells(row[4], item.cost))
    and row[5] == item.currency
    and row[6] == item.barcode
    and row[7] == entry.cost_heading
    and row[8] == entry.file
    and (item.quoted < 0 or money.spells(row[10], item.quoted))
}

spec fn lists_set_aside(rows: [List<Text>], entries: [Entry]) -> Bool {
  held = entries.filter(entry => entry.fate is :set_aside(_))
  rows.size == held.size and every at in 0..rows.size { shows_reason(rows[at], held[at]) }
}

spec fn shows_reason(row: [Text], entry: Entry) -> Bool {
  :set_aside(reason) = entry.fate else return false
  row.size == 4
    and row[0] == entry.file
    and row[2] == reason.message()
    and not row[2].is_empty()
    and row[3] == entry.text
}

fn tabulate(entries: [Entry]) -> Tables {
  // Each entry makes one row, in the table for its fate.
  claim result.prices.size == entries.count(entry => entry.fate is :imported(_))
  claim result.prices.size + result.set_aside.size == entries.size
  claim lists_items(result.prices, entries) and lists_set_aside(result.set_aside, entries)

  var tables = Tables { prices: [], set_aside: [] }
  for entry in entries {
    match entry.fate {
      :imported(item) => tables.prices.push([
        entry.supplier,
        item.code,
        item.description,
        item.pack,
        money.format(item.cost),
        item.currency,
        item.barcode,
        entry.cost_heading,
        entry.file,
        line_numbers(entry),
        money.format(item.quoted),
        item.figures.describe(),
      ])
      :set_aside(reason) => {
        tables.set_aside.push([entry.file, line_numbers(entry), reason.message(), entry.text])
      }
    }
  }

  tables
}

fn line_numbers(entry: Entry) -> Text {
  if entry.end == entry.start + 1 { "{entry.end}" } else { "{entry.start + 1} to {entry.end}" }
}

// Excel needs the byte-order mark to show accents.
fn to_csv(headings: [Text], rows: [List<Text>]) -> Text {
  // The writer gets the headings, and then each row once.
  claim csv.Writer.write_row.calls.size == 1 + rows.size
  claim before csv.Writer.write_row(_, cells) {
    done = csv.Writer.write_row.calls.size
    if done == 0 { cells == headings } else { done <= rows.size and cells == rows[done - 1] }
  }

  var writer = csv.Writer.for_people(',')
  writer.write_row(headings)
  for row in rows { writer.write_row(row) }
  "\u{feff}{writer.take_text()}"
}

// Says what came of each file, and which columns and terms were used, so that the buyer can check
// them.
pub fn summary(intakes: [Intake], entries: [Entry], unread: [Unread]) -> List<Text> {
  var counts = Map.of(intakes, each => (each.file, Counts {}))
  for entry in entries {
    edit count = counts.get(entry.file) else panic("every entry is from an intake")
    match entry.fate {
      :imported(item) => {
        count.imported += 1
        if count.first_item is none { count.first_item = item }
      }
      :set_aside(reason) => if not reason.is_harmless() { count.set_aside += 1 }
    }
  }

  var lines = List<Text>()
  for each in intakes {
    Counts { imported, set_aside, first_item } = counts[each.file]
    lines.push("{each.file}: {imported} imported, {set_aside} set aside")
    :settled(chosen) = each.verdict else continue
    used = Field.all.filter_map(field => {
      at = try chosen.column_for(field)
      "{field.name} = {each.columns[at].label(at)}"
    })

    lines.push("  {used.join(", ")}")
    if first_item is some(item) and item.figures != Figures {} {
      quoted = money.format(item.quoted)
      cost = money.format(item.cost)
      lines.push("  terms: {item.code} at {quoted}, {item.figures.describe()}, costs {cost}")
    }
  }

  lines + unread.map(each => "{each.file}: not read, because {each.reason}")
}
