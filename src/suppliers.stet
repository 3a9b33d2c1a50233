// Tells who sent a file from its name, so that next month's file has the same supplier.
import unicode
import ./headings

// Drops the extension, a date at the start, and dates and words such as "prices" at the end. It
// keeps anything else, since mixing up two suppliers is worse than asking a question twice.
pub fn name_from(file_name: Str) -> Text {
  stem = if file_name.cut_last('.') is (before, some(_)) { before } else { file_name }
  lower = unicode.lower(unicode.nfc(stem))
  all_words = unicode
    .split_where(lower, char => char is ' ' | '-' | '_' | '.')
    .filter(word => not word.is_empty())

  var words = all_words[leading_date_size(all_words)..]
  if words.is_empty() { return all_words.join(" ") }
  loop {
    dropped = trailing_noise_size(words)
    if dropped == 0 or dropped >= words.size { return words.join(" ") }
    words = words[..words.size - dropped]
  }
}

// Counts the words of a date that starts with its year.
fn leading_date_size(words: [Str]) -> Size {
  match words {
    [year, month, day, ..]
      if headings.is_year(year) and is_two_digits(month) and is_two_digits(day) => 3
    [year, month, ..] if headings.is_year(year) and is_two_digits(month) => 2
    [date, ..] if is_compact_date(date) => 1
    else => 0
  }
}

fn trailing_noise_size(words: [Str]) -> Size {
  if leading_date_size(words.last_items(3)) == 3 { return 3 }
  if leading_date_size(words.last_items(2)) == 2 { return 2 }
  if words.last_items(3) is [day, month, year]
      and is_two_digits(day)
      and is_two_digits(month)
      and headings.is_year(year) {
    return 3
  }

  if words.last() is some(word) and is_noise(word) { 1 } else { 0 }
}

fn is_noise(word: Str) -> Bool {
  is_version = word.strip_prefix("v")?.to_u64() is not none
  is_download_copy = word.strip_prefix("(")?.strip_suffix(")")?.to_u64() is not none
  word is "price" | "prices" | "list" | "pricelist" | "copy" | "final"
    or headings.is_year(word)
    or headings.is_month(word)
    or is_compact_date(word)
    or is_version
    or is_download_copy
}

fn is_two_digits(word: Str) -> Bool { word.size == 2 and word.to_u64() is not none }

fn is_compact_date(word: Str) -> Bool {
  word.size == 8 and word.to_u64() is not none and headings.is_year(word.first_bytes(4))
}

test "dates, versions and words for a price list don't change the supplier" {
  file_name = each(
    "Acme Foods.csv",
    "acme_foods-2027-01.txt",
    "Acme-Foods 06.01.2027.csv",
    "20270106 acme foods.tsv",
    "2027-01-06_Acme_Foods.csv",
    "ACME FOODS price list Jan 2027 v2 (1).csv",
    "acme foods",
  )
  expect name_from(file_name) == "acme foods"
}

test "other words and numbers tell suppliers apart" {
  expect name_from("Depot 1 2027-01.csv") == "depot 1"
  expect name_from("March Foods.csv") == "march foods"
  expect name_from("Müller.csv") == "müller"
}

test "a name that's nothing else is kept" {
  expect name_from("prices.csv") == "prices" and name_from("2027-01.csv") == "2027 01"
}
