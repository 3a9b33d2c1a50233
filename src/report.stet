// Writes the price list, the rows that were set aside, and the summary.
import csv
import ./columns { Field }
import ./intake { Entry, Intake }
import ./money

// Something in the folder that's set aside whole.
pub data Unread { file: Text, reason: Text, remedy: Remedy }

pub type Remedy = replace | rename

data Tables { prices: List<List<Text>>, set_aside: List<List<Text>> }

data Counts { imported: Int = 0, set_aside: Int = 0 }

pub data Files { prices: Text, set_aside: Text }

const price_headings: List<Text> = [
  "Supplier", "Code", "Description", "Pack", "Cost", "Currency", "Barcode", "Cost heading", "File",
  "Line",
]

const set_aside_headings: List<Text> = ["File", "Line", "Reason", "Row"]

pub fn files(entries: [Entry], unread: [Unread]) -> Files {
  var tables = tabulate(entries)
  for each in unread { tables.set_aside.push([each.file, "all", each.reason, ""]) }
  Files {
    prices: to_csv(price_headings, tables.prices),
    set_aside: to_csv(set_aside_headings, tables.set_aside),
  }
}

fn tabulate(entries: [Entry]) -> Tables {
  // Each entry makes one row, in the table for its fate.
  claim result.prices.size == entries.count(entry => entry.fate is :imported(_))
  claim result.prices.size + result.set_aside.size == entries.size

  var tables = Tables { prices: [], set_aside: [] }
  for entry in entries {
    match entry.fate {
      :imported(item) => tables.prices.push([
        entry.supplier,
        item.code,
        item.description,
        item.pack,
        money.format(item.cost),
        item.currency,
        item.barcode,
        entry.cost_heading,
        entry.file,
        line_numbers(entry),
      ])
      :set_aside(reason) => {
        tables.set_aside.push([entry.file, line_numbers(entry), reason.message(), entry.text])
      }
    }
  }

  tables
}

fn line_numbers(entry: Entry) -> Text {
  if entry.end == entry.start + 1 { "{entry.end}" } else { "{entry.start + 1} to {entry.end}" }
}

// Excel needs the byte-order mark to show accents.
fn to_csv(headings: [Text], rows: [List<Text>]) -> Text {
  var writer = csv.Writer.for_people(',')
  writer.write_row(headings)
  for row in rows { writer.write_row(row) }
  "\u{feff}{writer.take_text()}"
}

// Says what came of each file, and which columns were used, so that the buyer can check them.
pub fn summary(intakes: [Intake], entries: [Entry], unread: [Unread]) -> List<Text> {
  var counts = Map.of(intakes, each => (each.file, Counts {}))
  for entry in entries {
    edit count = counts.get(entry.file) else panic("every entry is from an intake")
    match entry.fate {
      :imported(_) => count.imported += 1
      :set_aside(reason) => if not reason.is_harmless() { count.set_aside += 1 }
    }
  }

  var lines = List<Text>()
  for each in intakes {
    Counts { imported, set_aside } = counts[each.file]
    lines.push("{each.file}: {imported} imported, {set_aside} set aside")
    :settled(chosen) = each.verdict else continue
    used = Field.all.filter_map(field => {
      at = try chosen.column_for(field)
      "{field.name} = {each.columns[at].label(at)}"
    })

    lines.push("  {used.join(", ")}")
  }

  lines + unread.map(each => "{each.file}: not read, because {each.reason}")
}
