// Reads prices as suppliers write them, such as £1,234.50, 1.234,50 € and 12,-.
//
// A comma or a point is never just dropped. It separates thousands only where it's followed by
// exactly three digits, and if it could be a decimal mark there too, both readings are returned.

pub type Amount = Decimal(4)

const places = 4
const units_per_whole = 10_000
const max_whole = 99_999_999_999_999  // This is as many nines as an Amount can hold.

type Whole = Int where 0 <= it <= max_whole

pub table Mark | byte: u8 {
  point        | '.'
  comma        | ','
}

pub table Currency | code: Str | symbol: Str {
  pound            | "GBP"     | "£"
  euro             | "EUR"     | "€"
  dollar           | "$"       | "$"
  us_dollar        | "USD"     | "$"
  franc            | "CHF"     | "CHF"
}

pub type Reading =
  | whole(Amount)                                                 // 12 or 1 250
  | decimal(Amount, mark: Mark)                                   // 12,50 or 1,250.00
  | either(mark: Mark, if_decimal: Amount, if_thousands: Amount)  // 1,250

pub data Price { reading: Reading, currency: Currency?, has_p: Bool = false }

// The number that's spelled by the digits in `text`, whatever is between them.
pub spec fn digits_value(text: [u8]) -> Int {
  claim result >= 0

  last = text.last() else return 0
  before = digits_value(text[..text.size - 1])
  if '0' <= last <= '9' { before * 10 + Int(last) - 48 } else { before }
}

// Whether the last digits in `cell` are `count` digits that follow a comma at `at`.
pub spec fn ends_in_comma_and(cell: [u8], at: Int, count: Int) -> Bool {
  0 <= at
    and count >= 1
    and at + count < cell.size
    and cell[at] == ','
    and every i in at + 1..cell.size { ('0' <= cell[i] <= '9') == (i <= at + count) }
}

// Whether `amount` is right for a cell such as "€ 1.234,50", if it has such a decimal comma.
pub spec fn respects_decimal_comma(cell: [u8], amount: Amount) -> Bool {
  every at in 0..cell.size {
    (if ends_in_comma_and(cell, at, 1) {
      amount.units == digits_value(cell[..at]) * 10_000 + (Int(cell[at + 1]) - 48) * 1000
    })
      and (if ends_in_comma_and(cell, at, 2) {
        amount.units
          == digits_value(cell[..at]) * 10_000
            + (Int(cell[at + 1]) - 48) * 1000
            + (Int(cell[at + 2]) - 48) * 100
      })
  }
}

// What a price is worth in ten-thousandths, from a supplier whose decimal mark is `known_mark`.
// It's none if there are no digits, or if it takes that mark to tell.
pub spec fn worth(cell: [u8], known_mark: Mark?) -> Int? {
  end = (try cell.find_last_where(byte => '0' <= byte <= '9')) + 1
  as_whole = digits_value(cell[..end]) * 10_000
  at = cell[..end].find_last_where(byte => not '0' <= byte <= '9') else return as_whole
  if cell[at] is not '.' | ',' { return as_whole }

  as_decimal = digits_value(cell[..at]) * 10_000 + fraction_value(cell[at + 1..end])
  if end - (at + 1) != 3 { return as_decimal }
  if cell[..at].has(cell[at]) { return as_whole }

  start = try cell.find_where(byte => byte is '0'..='9' | '.' | ',')
  if not could_lead_thousands(cell[start..at]) { return as_decimal }
  if (try known_mark).byte == cell[at] { as_decimal } else { as_whole }
}

// The digits after a decimal mark, in ten-thousandths and rounded half up.
spec fn fraction_value(digits: [u8]) -> Int {
  (if digits.size > 0 { (Int(digits[0]) - 48) * 1000 } else { 0 })
    + (if digits.size > 1 { (Int(digits[1]) - 48) * 100 } else { 0 })
    + (if digits.size > 2 { (Int(digits[2]) - 48) * 10 } else { 0 })
    + (if digits.size > 3 { Int(digits[3]) - 48 } else { 0 })
    + (if digits.size > 4 and digits[4] >= '5' { 1 } else { 0 })
}

// Whether this is a number from 1 to 999, with no leading zero.
spec fn could_lead_thousands(text: [u8]) -> Bool {
  1 <= text.size <= 3 and text[0] != '0' and every byte in text { '0' <= byte <= '9' }
}

// Whether the cell is like 4.50 or 4,50: just a mark and digits, with two of them after it.
pub spec fn is_plain_price(cell: [u8]) -> Bool {
  at = cell.size - 3
  at >= 1
    and cell[at] is '.' | ','
    and digits_value(cell[..at]) < 100_000_000_000_000
    and every i in 0..cell.size { i == at or '0' <= cell[i] <= '9' }
}

// Returns none unless the whole cell is one unsigned price. With `allows_p` that may be as in 450p,
// which is read as 450.
pub fn read_price(cell: [u8], allows_p: Bool = false) -> Price? {
  claim if is_plain_price(cell) { result is not none }

  end = (try cell.find_last_where(byte => byte.is_digit())) + 1
  start = try cell.find_where(byte => byte.is_digit() or mark_of(byte) is not none)
  has_p = allows_p and trim_spaces(cell[end..]) is ['p']
  currency = try read_currency(cell[..start], if has_p { [] } else { cell[end..] })
  Price { reading: try read_number(cell, start, end), currency: currency.stated, has_p }
}

// The amount that a reading stands for, given the decimal mark that its supplier is known to use.
pub fn Reading.amount(self, known_mark: Mark?) -> Amount? {
  match self {
    :whole(amount) | :decimal(amount, _) => amount
    :either(mark, if_decimal, if_thousands) => {
      if mark == (try known_mark) { if_decimal } else { if_thousands }
    }
  }
}

// Returns the cell's price as an amount, or none if it has none or needs `known_mark` to tell.
pub fn read_amount(cell: [u8], known_mark: Mark?, allows_p: Bool = false) -> Amount? {
  // **An amount is exactly what its cell says,** with a point, a comma or neither.
  claim if result is some(amount) { worth(cell, known_mark) == amount.units }

  // A plain price is never refused, with either mark.
  claim if is_plain_price(cell) { result is not none }

  // **A decimal comma is always a decimal comma,** even from a supplier who's known to use points.
  claim if result is some(amount) { respects_decimal_comma(cell, amount) }

  // However many digits follow a comma, they add at most 1 to the number before it, unless there
  // are three, and either the supplier is known to use points or there's an earlier comma.
  claim if result is some(amount) {
    every at in 0..cell.size {
      every count in 1..cell.size {
        if ends_in_comma_and(cell, at, count)
            and amount.units > (digits_value(cell[..at]) + 1) * 10_000 {
          count == 3 and (known_mark == :point or cell[..at].has(','))
        }
      }
    }
  }

  (try read_price(cell, allows_p)).reading.amount(known_mark)
}

// Writes an amount with a decimal point, and with two places unless it needs more.
pub fn format(amount: Amount) -> Text {
  // **What's written is exactly the amount.**
  claim if amount >= 0 { spells(result, amount) }

  amount.text().trim_suffix("0").trim_suffix("0")
}

// Whether `text` is digits, a point and two to four more digits, and that number is `amount`.
pub spec fn spells(text: [u8], amount: Amount) -> Bool {
  any at in 1..text.size {
    text[at] == '.'
      and 2 <= text.size - (at + 1) <= 4
      and (every i in 0..text.size { i == at or '0' <= text[i] <= '9' })
      and amount.units == value_of_digits(text[..at], 10) * 10_000 + fraction_value(text[at + 1..])
  }
}

table mark_of(byte: u8) -> Mark? {
  '.'  => :point
  ','  => :comma
  else => none
}

// Reads cell[start..end], which ends in a digit.
fn read_number(cell: [u8], start: Size, end: Size) -> Reading? {
  at = cell[..end].find_last_where(byte => not byte.is_digit())
    else return :whole(amount_of(try read_digits(cell[..end]), []))

  mark = mark_of(cell[at]) else {
    if not is_whole_number(cell[start..end]) { return none }
    return :whole(amount_of(try read_digits(cell[..end]), []))
  }

  whole_part = cell[start..at]
  fraction = cell[at + 1..end]
  is_repeated = cell[..at].has(mark.byte)
  could_be_thousands = fraction.size == 3 and is_whole_number(cell[start..end])
  if is_repeated {
    if not could_be_thousands { return none }
    return :whole(amount_of(try read_digits(cell[..end]), []))
  }

  if not is_whole_number(whole_part) { return none }
  if_decimal = amount_of(try read_digits(cell[..at]), fraction)
  if not could_be_thousands { return :decimal(if_decimal, mark) }
  :either(mark, if_decimal, amount_of(try read_digits(cell[..end]), []))
}

// Whether this is bare digits, or digits in threes with the same separator between each.
fn is_whole_number(number: [u8]) -> Bool {
  claim if every byte in number { '0' <= byte <= '9' } { result }

  // With just one mark, and three digits after it, only 1 to 999 may come first.
  claim if number.size >= 4 and number[number.size - 4] is '.' | ',' {
    lead = number[..number.size - 4]
    if not lead.has(number[lead.size])
        and every byte in number[lead.size + 1..] { '0' <= byte <= '9' } {
      result == could_lead_thousands(lead)
    }
  }

  first_size = number.find_where(byte => not byte.is_digit()) else return true
  if not 1 <= first_size <= 3 or number[0] == '0' { return false }

  separators = [",", ".", " ", "'", "’", "\u{a0}", "\u{202f}"]
  separators.any(separator => is_in_threes(number[first_size..], separator))
}

// Whether this is groups of three digits, each with `separator` before it.
fn is_in_threes(text: [u8], separator: [u8]) -> Bool {
  claim if result and not text.is_empty() {
    text.size >= separator.size + 3
      and text.starts_with(separator)
      and text[..text.size - 3].ends_with(separator)
  }

  claim if text.size == separator.size + 3 and text.starts_with(separator) {
    result == every byte in text[separator.size..] { '0' <= byte <= '9' }
  }

  text.chunks(separator.size + 3).all(group => {
    group.strip_prefix(separator) is some(digits)
      and digits.size == 3
      and digits.all(byte => byte.is_digit())
  })
}

// Skips everything but digits, and returns none if their number is too large.
fn read_digits(text: [u8]) -> Whole? {
  claim if result is some(number) {
    number == digits_value(text)
  } else {
    digits_value(text) > max_whole
  }

  var number: Whole = 0
  for byte in text {
    if byte.is_digit() { number = try Whole.of(number * 10 + Int(byte - '0')) }
  }

  number
}

// Rounds half up, since spreadsheets export computed prices such as 4.1666666667.
fn amount_of(whole: Whole, fraction: [u8]) -> Amount {
  require fraction.all(byte => byte.is_digit())

  kept = digit_at(fraction, 0) * 1000
    + digit_at(fraction, 1) * 100
    + digit_at(fraction, 2) * 10
    + digit_at(fraction, 3)
  carry = if digit_at(fraction, places) >= 5 { 1 } else { 0 }
  Amount.units(whole * units_per_whole + kept + carry)
}

// A fraction goes on in zeros after its last digit.
fn digit_at(fraction: [u8], place: Size) -> Int {
  if place < fraction.size { Int(fraction[place]) - 48 } else { 0 }
}

data Label { stated: Currency? }

// Returns none if there's anything around the number but one currency, such as a sign or a unit.
fn read_currency(before: [u8], after: [u8]) -> Label? {
  prefix = trim_spaces(before)
  suffix = trim_spaces(after.strip_prefix(",-") else after.strip_prefix(".-") else after)
  if prefix.is_empty() and suffix.is_empty() { return Label { stated: none } }
  if not prefix.is_empty() and not suffix.is_empty() { return none }
  Label { stated: try Currency.named(if prefix.is_empty() { suffix } else { prefix }) }
}

fn trim_spaces(text: [u8]) -> [u8] {
  trimmed = text.trim()
  trimmed.strip_prefix("\u{a0}") else trimmed.strip_suffix("\u{a0}") else trimmed
}

pub fn Currency.named(name: [u8]) -> Currency? {
  Currency.all.first_where(currency => {
    name.equals_no_case_ascii(currency.code) or name.equals_no_case_ascii(currency.symbol)
  })
}
