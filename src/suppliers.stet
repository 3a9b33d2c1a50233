// Tells who sent a file from its name, so that next month's file has the same supplier.
import unicode
import ./headings

const max_date_words = 3
const date_punctuation = ascii_set("(),")

// A file's name has nothing in it but what any supplier might put there.
pub data Unnamed {}

// A supplier's name as the buyer typed it, with nothing dropped. It's none if there are no words.
pub fn given_name(typed: Str) -> Text? {
  words = split_words(typed)
  if words.is_empty() { none } else { words.join(" ") }
}

// The longest of the `given` names that the file's name starts with, or else the one in it.
pub fn sender_of(file_name: Str, given: Set<Text>) -> Text {
  // **No given name takes a file whose own name gives no supplier,** or stops any other.
  claim succeeds == (name_from(file_name) succeeds)

  // **Until she gives a name, a file has the supplier that's in its own.**
  claim if succeeds and given.is_empty() { result == name_from(file_name) }

  // **A file is from the longest given name that it starts with,** or from its own if there's none.
  claim if succeeds
      and words_in(file_name) returns words
      and leading_date_size(words, file_name) returns skipped {
    if any size in 1..=words.size { starts_with_given(words, skipped, size, given) } {
      given.has(result) and any size in 1..=words.size {
        starts_with_name(words, skipped, size, result) and every more in size + 1..=words.size {
          not starts_with_given(words, skipped, more, given)
        }
      }
    } else {
      result == name_from(file_name)
    }
  }

  // **A file never goes to a name that isn't in its own,** with nothing but a date before it.
  claim if succeeds and words_in(file_name) returns words {
    result == name_from(file_name) or any start in 0..=words.size {
      (every word in words[..start] { may_be_dropped(word) })
        and any end in start..=words.size { result == words[start..end].join(" ") }
    }
  }

  own_name = name_from(file_name)
  words = words_in(file_name)
  date_size = leading_date_size(words, file_name)
  for size in reverse 1..=words.size {
    invariant every more in size + 1..=words.size {
      not starts_with_given(words, date_size, more, given)
    }

    if given_at_start(words, date_size, size, given) is some(name) { return name }
  }

  own_name
}

// The given name of `size` words that these start with. What looks like a date is skipped, unless
// it's just a part of the name, as in "May 21 Foods".
fn given_at_start(words: [Text], date_size: Size, size: Size, given: Set<Text>) -> Text? {
  require 0 < size <= words.size
  claim if result is some(name) {
    given.has(name) and starts_with_name(words, date_size, size, name)
  } else {
    not starts_with_given(words, date_size, size, given)
  }

  if date_size + size <= words.size {
    name = words[date_size..date_size + size].join(" ")
    if given.has(name) { return name }
  }

  name = words[..size].join(" ")
  if size > date_size and given.has(name) { name } else { none }
}

// Whether `name` is the `size` words after the date, or the first `size` if those go on past it.
spec fn starts_with_name(words: [Text], date_size: Size, size: Int, name: Text) -> Bool {
  (0 < size <= words.size - date_size and name == words[date_size..date_size + size].join(" "))
    or (date_size < size <= words.size and name == words[..size].join(" "))
}

spec fn starts_with_given(words: [Text], date_size: Size, size: Int, given: Set<Text>) -> Bool {
  any name in given { starts_with_name(words, date_size, size, name) }
}

// Drops the extension, a date at the start, and dates and words such as "prices" at the end. It
// keeps anything else, since mixing up two suppliers is worse than asking a question twice.
pub fn name_from(file_name: Str) -> Text {
  // **A name with only words such as "prices", "jan", "2027" and "v2" gives no supplier.**
  claim if words_in(file_name) returns words and words.all(word => is_noise(word)) { fails }

  // **Only such words and the parts of a date are dropped,** so any other tells suppliers apart.
  claim if succeeds and words_in(file_name) returns words {
    any start in 0..=words.size {
      any end in start..=words.size {
        result == words[start..end].join(" ")
          and every at, word in words { start <= at < end or may_be_dropped(word) }
      }
    }
  }

  words = words_in(file_name)
  if names_nobody(words) { fail Unnamed {} }

  start = leading_date_size(words, file_name)
  var end = words.size
  loop {
    invariant every at, word in words { start <= at < end or may_be_dropped(word) }

    dropped = trailing_noise_size(words[start..end], file_name)
    if dropped == 0 or dropped >= end - start { return words[start..end].join(" ") }
    end -= dropped
  }
}

// Without the extension.
fn words_in(file_name: Str) -> List<Text> {
  split_words(if file_name.cut_last('.') is (before, some(_)) { before } else { file_name })
}

// In lower case.
fn split_words(text: Str) -> List<Text> {
  unicode
    .split_where(unicode.lower(unicode.nfc(text)), char => char is ' ' | '-' | '_' | '.')
    .filter(word => not word.is_empty())
    .map(word => Text(word))
}

// Whether there are only dates, versions, copy numbers and words for a price list. This knows more
// ways to write them than `name_from` drops, since refusing a file can't mix up two suppliers.
fn names_nobody(words: [Text]) -> Bool {
  claim if every word in words { is_noise(word) } { result }

  pieces = words.flat_map(word => pieces_of(word))
  prove if every word in words { is_noise(word) } {
    every piece in pieces { is_noise(piece) }
  }

  // A small number is a day, a version or a copy, unless the name starts with it, as "7-11" does.
  if words.first() is some(first)
      and first[0].is_digit()
      and not is_noise(first)
      and is_small_number(pieces[0]) {
    if not starts_with_date(pieces) { return false }
  }

  for at, piece in pieces {
    is_filler = is_noise(piece)
      or is_small_number(piece)
      or is_run_together_date(piece)
      or (headings.is_ordinal_ending(piece) and at > 0 and is_small_number(pieces[at - 1]))
      or (piece is "v" | "ver" | "version" | "rev" and pieces.get(at + 1)?.to_u64() is not none)
      or (piece == "q" and is_dated_quarter(pieces, at))
    if not is_filler { return false }
  }

  true
}

// "list(1)" is list and 1, and "jan2027," is jan and 2027.
fn pieces_of(word: Str) -> List<Text> {
  claim if is_noise(word) { result == [word] }

  if is_noise(word) { return [word] }
  unicode
    .split_where(
      word,
      char => char.is_space() or char is '(' | ')' | '[' | ']' | ',' | '+' | '–' | '—',
    )
    .flat_map(part => runs_in(part))
}

// For pieces that start with a small number: "6 Jan", "6th Jan", "6-1-27", "01-2027" or "06.01".
fn starts_with_date(pieces: [Text]) -> Bool {
  match pieces {
    [day, month, ..] if starts_with_month(month) => is_day(day)
    [_, ending, month, ..] if headings.is_ordinal_ending(ending) => starts_with_month(month)
    [_, month, year, ..] if is_small_number(month) and is_any_year(year) => true
    [month, year, ..] if headings.is_year(year) => is_month_number(month)
    [day, month, ..] => is_two_digits(day) and is_month_number(month)
    else => false
  }
}

// A number before a bracket isn't the day, as in "12 (Jan 2027)".
fn starts_with_month(piece: Str) -> Bool {
  not piece.starts_with("(") and date_parts(piece).first() is some(part) and headings.is_month(part)
}

// Whether the "q" at `at` is in "Q1 2027" or "2027 Q1". Without a year, Q1 may be a supplier.
fn is_dated_quarter(pieces: [Text], at: Size) -> Bool {
  before = (pieces.get(at - 1) else "").trim_chars(date_punctuation)
  after = (pieces.get(at + 2) else "").trim_chars(date_punctuation)
  is_quarter(pieces.get(at + 1) else "") and (headings.is_year(before) or is_any_year(after))
}

// Such as 202701, 060127 or 06012027.
fn is_run_together_date(word: Str) -> Bool {
  if word.to_u64() is none { return false }
  match word.size {
    6 => (headings.is_year(word[..4]) and is_month_number(word[4..]))
      or (is_day(word[..2]) and is_month_number(word[2..4]))
    8 => headings.is_year(word[4..])
    else => false
  }
}

// Counts the words of the longest date that these start with.
fn leading_date_size(words: [Text], file_name: Str) -> Size {
  claim result <= words.size and every word in words[..result] { may_be_dropped(word) }

  for size in reverse 1..=min(words.size, max_date_words) {
    if is_date(words[..size], file_name) { return size }
  }

  0
}

fn trailing_noise_size(words: [Text], file_name: Str) -> Size {
  claim result <= words.size
  claim every word in words[words.size - result..] { may_be_dropped(word) }

  for size in reverse 1..=min(words.size, max_date_words) {
    if is_date(words[words.size - size..], file_name) { return size }
  }

  if words.last() is some(word) and is_noise(word) { 1 } else { 0 }
}

fn is_date(words: [Text], file_name: Str) -> Bool {
  claim if result {
    every word in words { may_be_dropped(word) }
  }

  // A bracket keeps the 1 of "Depot 1 (Jan 2027)" out of the date.
  if words.is_empty() or words[1..].any(word => word.starts_with("(")) { return false }
  is_padded_date(words)
    or is_other_date(words.flat_map(word => date_parts(word)), words.size, file_name)
}

// Such as "2027-01", "2027-01-06", "06.01.2027" or "20270106".
fn is_padded_date(words: [Text]) -> Bool {
  match words {
    [year, month, day] if headings.is_year(year) => is_two_digits(month) and is_two_digits(day)
    [day, month, year] => is_two_digits(day) and is_two_digits(month) and headings.is_year(year)
    [year, month] => headings.is_year(year) and is_two_digits(month)
    [date] => is_compact_date(date)
    else => false
  }
}

// Such as "6-1-27", "6th January 27", "January 6 2027", "Jan27" or "Q1 2027".
fn is_other_date(parts: [Text], word_count: Size, file_name: Str) -> Bool {
  match parts {
    [month, year] => headings.is_month(month) and is_any_year(year)
    [day, month, year] if is_day(day) and headings.is_month(month) => is_any_year(year)
    // The 21 of "Jan27 21 Club" isn't a year.
    [month, day, year] if headings.is_month(month) and is_day(day) =>
      headings.is_year(year) or (is_two_digits(year) and word_count == 3)
    [day, ending, month, year] if is_day(day) and headings.is_ordinal_ending(ending) =>
      headings.is_month(month) and is_any_year(year)
    [month, day, ending, year] => headings.is_month(month)
      and is_day(day)
      and headings.is_ordinal_ending(ending)
      and is_any_year(year)
    ["q", quarter, year] => is_quarter(quarter) and is_any_year(year)
    [year, "q", quarter] => headings.is_year(year) and is_quarter(quarter)
    // The gaps have to be alike, since the 1 of "Depot 1 01-2027" isn't a day.
    [day, month, year] => is_day(day)
      and is_small_number(month)
      and month.to_u64() is some(1..=12)
      and is_any_year(year)
      and [" ", "-", "_", ".", " - "].any(gap => file_name.contains(parts.join(gap)))
    else => false
  }
}

// "(6th" is 6 and th, and "jan27," is jan and 27.
fn date_parts(word: Str) -> List<Text> { runs_in(word.trim_chars(date_punctuation)) }

fn runs_in(text: Str) -> List<Text> {
  chars = text.char_list()
  chars.chunks_by(char => char.is_digit()).map(run => Text.from_chars(run))
}

// Whether a word is noise, or has nothing in it but the parts of a date.
spec fn may_be_dropped(word: Text) -> Bool {
  is_noise(word) or is_two_digits(word) or every part in date_parts(word) {
    is_small_number(part)
      or headings.is_year(part)
      or headings.is_month(part)
      or headings.is_ordinal_ending(part)
      or part == "q"
  }
}

fn is_noise(word: Str) -> Bool {
  is_bracketed_date = is_date_word(word.trim_prefix("(").trim_suffix(")"))
  is_version = word.strip_prefix("v")?.to_u64() is not none
  is_download_copy = word.strip_prefix("(")?.strip_suffix(")")?.to_u64() is not none
  word is "price" | "prices" | "list" | "pricelist" | "copy" | "final"
    or is_date_word(word)
    or is_bracketed_date
    or is_version
    or is_download_copy
}

fn is_date_word(word: Str) -> Bool {
  headings.is_year(word)
    or headings.is_month(word)
    or is_month_and_year(word)
    or is_compact_date(word)
}

fn is_small_number(word: Str) -> Bool { word.size <= 2 and word.to_u64() is not none }

fn is_any_year(word: Str) -> Bool { headings.is_year(word) or is_two_digits(word) }

fn is_quarter(word: Str) -> Bool { word.size == 1 and word.to_u64() is some(1..=4) }

fn is_day(word: Str) -> Bool { is_small_number(word) and word.to_u64() is some(1..=31) }

fn is_month_number(word: Str) -> Bool { word.size == 2 and word.to_u64() is some(1..=12) }

fn is_two_digits(word: Str) -> Bool { word.size == 2 and word.to_u64() is not none }

fn is_compact_date(word: Str) -> Bool {
  word.size == 8
    and word.to_u64() is not none
    and headings.is_year(word[..4])
    and is_month_number(word[4..6])
    and is_day(word[6..])
}

// Such as "jan2027".
fn is_month_and_year(word: Str) -> Bool {
  year = word.last_bytes(4)
  headings.is_year(year) and headings.is_month(word.trim_suffix(year))
}

test "dates, versions and words for a price list don't change the supplier" {
  file_name = each(
    "Acme Foods.csv",
    "acme_foods-2027-01.txt",
    "Acme-Foods 06.01.2027.csv",
    "20270106 acme foods.tsv",
    "2027-01-06_Acme_Foods.csv",
    "ACME FOODS price list Jan 2027 v2 (1).csv",
    "acme foods",
  )
  expect name_from(file_name) == "acme foods"
}

test "other words and numbers tell suppliers apart" {
  expect name_from("Depot 1 2027-01.csv") == "depot 1"
  expect name_from("March Foods.csv") == "march foods"
  expect name_from("Müller.csv") == "müller"
}

test "a name that's nothing else gives no supplier" {
  file_name = each(
    "prices.csv",
    "2027-01.csv",
    "prices Jan 2027 v2.csv",
    "Price list 2.csv",
    "060127.csv",
    "_.csv",
  )
  expect name_from(file_name) fails Unnamed {}
}

test "a supplier may be named by a number, or by a word that's like filler" {
  (file_name, supplier) = each(
    ("Price Brothers.csv", "price brothers"),
    ("3663 prices.csv", "3663"),
    ("Prices 40213.csv", "prices 40213"),
    ("7-11.csv", "7 11"),
    ("24 2027-01.csv", "24"),
    ("42 Jan 2027.csv", "42"),
    ("12 (Jan 2027).csv", "12"),
    ("1st prices.csv", "1st"),
    ("TH prices.csv", "th"),
    ("V prices.csv", "v"),
    ("Acme(1).csv", "acme(1)"),
  )
  expect name_from(file_name) == supplier
}
