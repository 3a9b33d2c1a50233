// Reads what a file's notes say about its prices.
import ./headings

// A row that's neither the table's headings nor an item. `text` is as it was written.
pub data Note { text: Text, cells: List<Text> }

// An item has one price, so the plural marks a remark such as "All prices in pence".
pub fn is_about_prices(cell: Str) -> Bool {
  lower = cell.lower_ascii()
  lower.contains("prices") or lower.contains("costs")
}

// Whether it says "in pence" or "in cents", or has just that unit in the column `cost`.
pub fn Note.says_pence(self, cost: Size) -> Bool {
  words = headings.words_of(@text)
  has_phrase(words, "in pence")
    or has_phrase(words, "in cents")
    or (@cells.get(cost) is some(cell) and is_pence_unit(cell))
}

fn is_pence_unit(cell: Str) -> Bool {
  cell.lower_ascii().replace(" ", "") == "(p)" or headings.words_of(cell) is ["pence" | "cents"]
}

fn has_phrase(words: [Text], phrase: Str) -> Bool { " {words.join(" ")} ".contains(" {phrase} ") }
