// Reads what a file's notes say about its prices.
import text_search
import unicode
import ./headings

const pence_phrases = ["in pence", "in cents"]

const vat_phrases = [
  "inc vat", "incl vat", "include vat", "includes vat", "including vat", "inclusive of vat",
  "vat included", "vat inclusive",
]

// A row that's neither the table's headings nor an item. `text` is as it was written.
pub data Note { text: Text, cells: List<Text> }

// The wordings of the notes that speak of retail prices, and of those that say that VAT is
// included.
pub data Warnings { retail: Set<Text> = Set(), vat: Set<Text> = Set() }

// A file's name counts as a note. `own_name` is that name without its dates and versions. A name
// that the buyer gave wouldn't do, since it leaves out words that can make a warning new.
pub fn warnings_in(file: Str, own_name: Str, all: [Note]) -> Warnings {
  // No warning is left out.
  claim if headings.speaks_of_retail(file) {
    not result.retail.is_empty()
  } else {
    not says_vat_is_included(file) or not result.vat.is_empty()
  }

  claim every note in all {
    if headings.speaks_of_retail(note.text) {
      result.retail.has(wording(note.text))
    } else {
      not says_vat_is_included(note.text) or result.vat.has(wording(note.text))
    }
  }

  // Its own name stays the same from one month to the next.
  var found = Warnings {}
  if headings.speaks_of_retail(file) {
    found.retail.add(wording(if headings.speaks_of_retail(own_name) { own_name } else { file }))
  } else if says_vat_is_included(file) {
    found.vat.add(wording(if says_vat_is_included(own_name) { own_name } else { file }))
  }

  for note in all {
    if headings.speaks_of_retail(note.text) {
      found.retail.add(wording(note.text))
    } else if says_vat_is_included(note.text) {
      found.vat.add(wording(note.text))
    }
  }

  found
}

fn says_vat_is_included(text: Str) -> Bool {
  has_phrase(text, vat_phrases) and not has_phrase(text, ["not"])
}

// What an answer knows a note by: its letters, less any month's name or the "rd" of "3rd". Spaces
// go too, so that "R.R.P." is the same as "RRP".
fn wording(text: Str) -> Text {
  chars = text_search.fold(text).char_list()
  var letters = "", follows_digit = false
  for run in chars.chunks_by(char => unicode.is_letter(char)) {
    word = Text.from_chars(run)
    is_date = headings.is_month(word) or (follows_digit and headings.is_ordinal_ending(word))
    if unicode.is_letter(run[0]) and not is_date { letters.add(word) }
    follows_digit = run[run.size - 1].is_digit()
  }

  letters
}

// An item has one price, so the plural marks a remark such as "All prices in pence".
pub fn is_about_prices(cell: Str) -> Bool {
  lower = cell.lower_ascii()
  lower.contains("prices") or lower.contains("costs")
}

// Whether the file's name or one of its notes says that the prices in the column `cost` are in
// pence.
pub fn has_pence_note(file: Str, all: [Note], cost: Size) -> Bool {
  has_phrase(file, pence_phrases) or all.any(note => note.says_pence(cost))
}

// Whether it says "in pence" or "in cents", or has just that unit in the column `cost`.
fn Note.says_pence(self, cost: Size) -> Bool {
  has_phrase(@text, pence_phrases) or (@cells.get(cost) is some(cell) and is_pence_unit(cell))
}

fn is_pence_unit(cell: Str) -> Bool {
  cell.lower_ascii().replace(" ", "") == "(p)" or headings.words_of(cell) is ["pence" | "cents"]
}

// A number may be run together with a word, as in "inc VAT20%".
fn has_phrase(text: Str, phrases: [Str]) -> Bool {
  words = headings.words_of(text).map(word => word.trim_chars(headings.digits))
  spaced = " {words.join(" ")} "
  phrases.any(phrase => spaced.contains(" {phrase} "))
}
