// Takes one supplier's file from its bytes to an entry for each row.
import ./columns { Column }
import ./corrections { Corrections, Memory }
import ./costs
import ./headings
import ./items { Fate }
import ./lines
import ./mapping { Verdict }
import ./notes { Warnings }
import ./sheet { Sheet }
import ./suppliers
import ./terms { Kind, Terms }

// One row of one file. It covers lines[start..end], which `text` repeats.
pub data Entry {
  file: Text,
  supplier: Text,
  cost_heading: Text,
  start: Size,
  end: Size,
  text: Text,
  fate: Fate,
}

pub data Intake {
  file: Text,
  supplier: Text,
  columns: List<Column>,
  warnings: Warnings,
  verdict: Verdict,
  kind: Kind?,  // It's none until the columns are settled.
  awaits_terms: Bool,
  entries: List<Entry>,
}

data Outcome {
  fates: List<Fate>,
  cost_heading: Text = "",
  kind: Kind? = none,
  awaits_terms: Bool = false,
}

pub fn take_in(file: Str, contents: [u8], memory: Memory = Memory.empty()) -> Intake {
  // **No row is lost or counted twice.** Each line that isn't blank is in exactly one entry.
  claim if succeeds { accounts_for(result.entries, lines.decode(contents)) }

  // **Nothing is imported from a file whose columns are in doubt.**
  claim if succeeds and result.verdict is :in_doubt(_) {
    every entry in result.entries { entry.fate is :set_aside(_) }
  }

  // **A name that gives no supplier imports nothing.**
  claim if succeeds {
    result.file == file and result.supplier == suppliers.sender_of(file, memory.names)
  }

  // **A file is read with its own supplier's corrections, and no other's.**
  claim before interpret(_, own_name, supplier, read, known) {
    supplier == suppliers.sender_of(file, memory.names)
      and own_name == suppliers.name_from(file)
      and known == (memory.suppliers.get(supplier) else Corrections {})
      and read.lines == lines.decode(contents)
  }

  claim if succeeds { last interpret returned intake and intake == result }

  // The contents come first, so that a file that can't be read is reported as that.
  read = sheet.read(contents)
  supplier = suppliers.sender_of(file, memory.names)
  interpret(file, suppliers.name_from(file), supplier, read, memory.about(supplier))
}

// This is given one supplier's corrections, and not the whole memory, so it can't use another's.
fn interpret(file: Str, own_name: Str, supplier: Str, read: Sheet, known: Corrections) -> Intake {
  claim accounts_for(result.entries, read.lines)

  // Each row has an entry, which says where it came from.
  claim result.file == file and result.supplier == supplier
  claim result.entries.size == read.rows.size
  claim every at, entry in result.entries {
    entry.file == file
      and entry.supplier == supplier
      and (entry.start, entry.end) == (read.rows[at].start, read.rows[at].end)
  }

  // **An item's price is what its own row says in the column that was settled,** and the heading
  // that's given beside it is that column's.
  claim every at, entry in result.entries {
    if entry.fate is :imported(item) {
      result.verdict is :settled(chosen)
        and read.layout.roles[at] is :body
        and items.is_read_from(item, read.rows[at].cells, chosen, known.decimal_mark)
        and read.layout.headings.get(chosen.cost) == entry.cost_heading
    }
  }

  // A file's kind is its cost column, and whether it has a note about pence and one about VAT.
  claim if result.verdict is :settled(chosen) and read.notes() returns found {
    result.kind is some(kind)
      and kind.cost == result.columns[chosen.cost].key
      and kind.has_pence_note == notes.has_pence_note(file, found, chosen.cost)
      and kind.has_vat_note == not result.warnings.vat.is_empty()
  }

  // **Its cost is that price with exactly the terms for its kind of file,** or with none if she
  // has given the supplier none. So nothing comes through from a kind that has no terms.
  claim every at, entry in result.entries {
    if entry.fate is :imported(item) {
      result.kind is some(kind)
        and (if known.terms.is_empty() { some(Terms {}) } else { known.terms.get(kind) })
          is some(given)
        and items.has_terms(
          item,
          given,
          result.columns.map(column => column.key),
          read.rows[at].cells,
        )
    }
  }

  // **A price that's headed as pence never comes through as pounds.**
  claim if result.verdict is :settled(chosen) and result.columns[chosen.cost].heading.is_in_pence {
    every entry in result.entries {
      entry.fate is not :imported(item) or item.figures.is_in_pence
    }
  }

  // **No cost comes through from a file whose name or note says that its prices are in pence,**
  // unless it's been converted from pence.
  claim if result.verdict is :settled(chosen) and read.notes() returns found {
    if notes.has_pence_note(file, found, chosen.cost) {
      every entry in result.entries {
        entry.fate is not :imported(item) or item.figures.is_in_pence
      }
    }
  }

  // **Half of an unquoted 0,45 is never a cost,** unless she said that the supplier uses points.
  claim if result.verdict is :settled(chosen) and read.dialect.separator == "," {
    every at, entry in result.entries {
      if entry.fate is :imported(_) and costs.is_half_a_price(read.rows[at].cells, chosen.cost) {
        known.decimal_mark == :point
      }
    }
  }

  // **The cost isn't settled while any row has a price in another column,** unless that column's
  // heading names something else, or she has chosen between the two.
  claim if result.verdict is :settled(chosen) {
    every row in 0..read.rows.size {
      every at, title in read.layout.headings {
        if read.layout.roles[row] is :body
            and at != chosen.cost
            and columns.is_price(read.rows[row].cells[at]) {
          headings.rules_out_cost(title)
            or mapping.preferred(known, result.columns[chosen.cost], result.columns[at])
        }
      }
    }
  }

  // **A column with a word for retail in its heading isn't the cost,** unless she chose it.
  claim if result.verdict is :settled(chosen)
      and headings.mentions_retail(read.layout.headings[chosen.cost]) {
    any choice in known.choices {
      choice.field == :cost and choice.column == result.columns[chosen.cost].key
    }
  }

  // The claims of `decide` hold for this file's columns.
  claim if columns.describe_all(read.layout.headings, read.body()) returns described {
    result.columns == described
  }

  claim if notes.warnings_in(file, own_name, read.notes()) returns found {
    result.warnings == found
  }

  claim if mapping.decide(result.columns, result.warnings, known) returns decided {
    result.verdict == decided
  }

  all = columns.describe_all(read.layout.headings, read.body())
  all_notes = read.notes()
  warnings = notes.warnings_in(file, own_name, all_notes)
  verdict = mapping.decide(all, warnings, known)
  Outcome { fates, cost_heading, kind, awaits_terms } = match verdict {
    :settled(chosen) => {
      cost = all[chosen.cost]
      has_pence_note = notes.has_pence_note(file, all_notes, chosen.cost)
      its_kind = Kind { cost: cost.key, has_pence_note, has_vat_note: not warnings.vat.is_empty() }
      its_terms = known.terms_for(its_kind, all.map(column => column.key))
      its_fates = if its_terms is some(given) {
        items.read_all(read, all, chosen, known.decimal_mark, has_pence_note, given)
      } else {
        items.hold_all(read, :waiting_for_terms)
      }

      Outcome {
        fates: its_fates,
        cost_heading: cost.title,
        kind: its_kind,
        awaits_terms: its_terms is none,
      }
    }
    :in_doubt(_) => Outcome { fates: items.hold_all(read, :waiting_for_columns) }
  }

  entries = List.filled_by(read.rows.size, at => {
    row = read.rows[at]
    text = read.lines[row.start..row.end].join("\n")
    Entry { file, supplier, cost_heading, start: row.start, end: row.end, text, fate: fates[at] }
  })

  Intake { file, supplier, columns: all, warnings, verdict, kind, awaits_terms, entries }
}

spec fn accounts_for(entries: [Entry], all_lines: [Text]) -> Bool {
  (every i in 1..entries.size {
    entries[i - 1].start < entries[i - 1].end <= entries[i].start
  })
    and every at in 0..all_lines.size {
      all_lines[at].is_blank() or any entry in entries { entry.start <= at < entry.end }
    }
}
