// Turns what the buyer typed about a file into choices and terms that can be remembered.
import unicode
import ./columns { Column, Field }
import ./corrections { Choice }
import ./intake { Intake }
import ./mapping
import ./rows
import ./terms { Kind, Source, Terms }

// `column` is a heading, a number from 1, or the word "none".
pub data Answer { field: Field, column: Text }

// Each text is a figure, or else the heading of a column.
pub data TypedTerms { is_in_pence: Bool, per: Text?, discount: Text?, vat: Text? }

pub data Refusal { message: Text }

const no_column = "none"
const a_per = "a whole number from 1"
const a_percentage = "a percentage from 0 to under 100, with at most two decimals"

pub fn to_choices(file: Intake, answers: [Answer]) -> List<Choice> {
  // **A choice records the candidates of the file that she answered about,** and no others.
  claim if succeeds {
    result.size == answers.size and every at, choice in result {
      choice.field == answers[at].field
        and choice.offer == mapping.offer(choice.field, file.columns, file.warnings)
    }
  }

  // **An answer about the cost records that file's warnings,** and no others.
  claim if succeeds {
    every choice in result {
      choice.field != :cost or choice.offer.warnings == file.warnings
    }
  }

  var choices = List<Choice>()
  for answer in answers {
    key = find_column(file.columns, answer).map(at => file.columns[at].key)
    if key is not none and choices.any(choice => choice.column == key) {
      fail Refusal { message: "one column can't be two fields" }
    }

    offer = mapping.offer(answer.field, file.columns, file.warnings)
    choices.push(Choice { field: answer.field, column: key, offer })
  }

  choices
}

// Returns the file's kind, and the terms for it.
pub fn to_terms(file: Intake, typed: TypedTerms) -> (Kind, Terms) {
  kind = file.kind else fail Refusal {
    message: "{file.file} has a question about its columns, so answer that first",
  }

  given = Terms {
    is_in_pence: typed.is_in_pence,
    per: find_source(file.columns, kind, typed.per, terms.read_per, a_per),
    discount: find_source(file.columns, kind, typed.discount, terms.read_percent, a_percentage),
    vat: find_source(file.columns, kind, typed.vat, terms.read_percent, a_percentage),
  }

  (kind, given)
}

fn find_source<T>(
  all: [Column],
  kind: Kind,
  typed: Text?,
  read: fn(Str) -> T?,
  wanted: Str,
) -> Source<T>? {
  text = try typed
  if read(text) is some(figure) { return :fixed(figure) }

  at = only_column_headed(all, text)
    else fail Refusal { message: "\"{text}\" isn't {wanted}, or the heading of just one column" }
  if all[at].key == kind.cost {
    fail Refusal { message: "\"{text}\" is the cost's own column" }
  }

  :column(all[at].key)
}

fn find_column(all: [Column], answer: Answer) -> Size? {
  if answer.column == no_column {
    if answer.field.is_required {
      fail Refusal { message: "every item needs its {answer.field.label}" }
    }

    return none
  }

  if answer.column.to_int() is some(number) and 1 <= number <= all.size { return number - 1 }
  if only_column_headed(all, answer.column) is some(at) { return at }

  listing = List.filled_by(all.size, at => "{at + 1} \"{all[at].title}\"").join(", ")
  fail Refusal { message: "\"{answer.column}\" doesn't name just one of the columns: {listing}" }
}

fn only_column_headed(all: [Column], title: Str) -> Size? {
  wanted = rows.tidy(title)
  first = all.find_where(column => unicode.equals_no_case(column.title, wanted))
  last = all.find_last_where(column => unicode.equals_no_case(column.title, wanted))
  if first == last and not wanted.is_empty() { first } else { none }
}

// How to name a column in a command: by its heading, unless that might be taken for something else.
pub fn name_for(all: [Column], at: Size) -> Text {
  title = all[at].title
  is_safe = only_column_headed(all, title) == at
    and title != no_column
    and title.to_int() is none
    and not title.starts_with("-")
    and not title.chars.any(char => char.is_unsafe_to_print())
  if is_safe { title } else { "{at + 1}" }
}
