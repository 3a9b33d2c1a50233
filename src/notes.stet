// Reads what a file's notes say about its prices.
import ./headings

const pence_phrases = ["in pence", "in cents"]

const vat_phrases = [
  "inc vat", "incl vat", "include vat", "includes vat", "including vat", "inclusive of vat",
  "vat included", "vat inclusive",
]

// A row that's neither the table's headings nor an item. `text` is as it was written.
pub data Note { text: Text, cells: List<Text> }

// The notes that speak of retail prices, and those that say that prices include VAT.
pub data Warnings { retail: Set<Text> = Set(), vat: Set<Text> = Set() }

// A file's name counts as a note about retail prices.
pub fn warnings_in(file: Str, all: [Note]) -> Warnings {
  var found = Warnings {}
  if headings.speaks_of_retail(file) { found.retail.add(file) }
  for note in all {
    if headings.speaks_of_retail(note.text) {
      found.retail.add(note.text)
    } else if has_phrase(note.text, vat_phrases) and not has_phrase(note.text, ["not"]) {
      found.vat.add(note.text)
    }
  }

  found
}

// An item has one price, so the plural marks a remark such as "All prices in pence".
pub fn is_about_prices(cell: Str) -> Bool {
  lower = cell.lower_ascii()
  lower.contains("prices") or lower.contains("costs")
}

// Whether it says "in pence" or "in cents", or has just that unit in the column `cost`.
pub fn Note.says_pence(self, cost: Size) -> Bool {
  has_phrase(@text, pence_phrases) or (@cells.get(cost) is some(cell) and is_pence_unit(cell))
}

fn is_pence_unit(cell: Str) -> Bool {
  cell.lower_ascii().replace(" ", "") == "(p)" or headings.words_of(cell) is ["pence" | "cents"]
}

// A number may be run together with a word, as in "inc VAT20%".
fn has_phrase(text: Str, phrases: [Str]) -> Bool {
  words = headings.words_of(text).map(word => word.trim_chars(headings.digits))
  spaced = " {words.join(" ")} "
  phrases.any(phrase => spaced.contains(" {phrase} "))
}
