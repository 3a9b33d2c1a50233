// Notices an amount of money in a cell that can't be imported, such as "4.20*" or "420 SEK".
//
// It errs towards yes. A wrong yes costs the buyer one question, but a wrong no may get the wrong
// column imported.
import unicode
import ./money { Currency }

type Sort = numeric | letter | space | other

// Currencies that can't be imported, in lower case.
const other_currencies = "sek nok dkk kr pln zł czk kč huf jpy cny aud cad nzd zar inr ¥ ₹"

const measures = """
  x × % g gm gr gram kg kilo mg ml cl l lt ltr litre liter pt pint gal oz fl lb
  m cm mm metre inch ft
  """

// Whether the cell has a number with a currency beside it, or with decimals and no measure. After
// two words, a number is part of a description.
pub fn is_in(cell: Str) -> Bool {
  if not cell.bytes.any(byte => byte.is_digit()) { return false }

  pieces = pieces_of(cell)
  var word_count = 0
  for at, piece in pieces {
    if money.read_price(piece.trim_suffix(".").trim_suffix(",")) is some(price) {
      before = pieces.get(at - 1) else ""
      after = pieces.get(at + 1) else ""
      is_measure = before is "x" | "×" or measures.words().has(after.trim_suffix("s"))
      if is_currency(before) or is_currency(after) { return true }
      if price.reading is not :whole(_) and not is_measure { return true }
    } else if piece.chars.any(char => unicode.is_letter(char)) and not is_currency(piece) {
      word_count += 1
      if word_count == 2 { return false }
    }
  }

  false
}

fn is_currency(piece: Str) -> Bool {
  Currency.named(piece) is not none or other_currencies.words().has(piece)
}

// "US$4.20 a case" is us, $, 4.20, a and case.
fn pieces_of(cell: Str) -> List<Text> {
  chars = unicode.lower(cell).char_list()
  chars.chunks_by(char => sort_of(char)).flat_map(run => match sort_of(run[0]) {
    :numeric | :letter => [Text.from_chars(run)]
    :other => run.map(char => "{char}")
    :space => List<Text>()
  })
}

fn sort_of(char: Char) -> Sort {
  if char.is_digit() or char is '.' | ',' { return :numeric }
  if unicode.is_letter(char) { :letter } else if char.is_space() { :space } else { :other }
}
