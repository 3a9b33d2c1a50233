// Words the questions for the buyer, each with the commands that would answer it.
import shlex
import ./answers
import ./columns { Column, Field }
import ./intake { Entry, Intake }
import ./items { Reason }
import ./mapping { Doubt }
import ./report { Remedy, Unread }

// `details` are the lines below the question.
pub data Question { file: Text, text: Text, details: List<Text> = [] }

const no_questions = "There are no questions."
const terms_question = "What are your terms for this file? It has changed since you gave them."

// `folder` is as the buyer typed it, so that the commands can be pasted.
pub fn gather(
  folder: Str,
  intakes: [Intake],
  entries: [Entry],
  unread: [Unread],
) -> List<Question> {
  // **She's asked about each file whose columns are in doubt,** and each that wasn't read.
  claim every each in intakes {
    if each.verdict is :in_doubt(doubts) and not doubts.is_empty() {
      any question in result { question.file == each.file }
    }
  }

  claim every each in unread {
    any question in result { question.file == each.file }
  }

  var reasons = Map<Text, Map<Reason, Entry>>(), has_items = Set<Text>()
  for entry in entries {
    match entry.fate {
      :imported(_) => has_items.add(entry.file)
      :set_aside(reason) => {
        edit examples = reasons.get_or_insert(entry.file, Map())
        if not examples.has(reason) { examples[reason] = entry }
      }
    }
  }

  var all = List<Question>()
  for each in intakes {
    command = "pricelist correct {shlex.quote("{folder.trim_suffix("/")}/{each.file}")}"
    var asked = match each.verdict {
      :in_doubt(doubts) => doubts.map(doubt => about_column(each, doubt, command))
      :settled(_) if each.awaits_terms => [Question { file: each.file, text: terms_question }]
      :settled(_) => about_rows(each.file, reasons.get(each.file) else Map(), command)
    }

    if asked.is_empty() and not has_items.has(each.file) {
      asked.push(Question {
        file: each.file,
        text: "No row came through. Can you see why in set-aside.csv?",
      })
    }

    all.append(asked)
  }

  all + unread.map(each => Question {
    file: each.file,
    text: "This wasn't read, because {each.reason}. {request_for(each.remedy)}",
  })
}

table request_for(remedy: Remedy) -> Str {
  :replace => "Can you replace it, or move it away?"
  :rename  => "Can you put the supplier's name in it?"
}

fn about_column(file: Intake, doubt: Doubt, command: Str) -> Question {
  claim result.file == file.file

  field = doubt.field
  cause = match doubt.cause {
    :several => "More than one could be."
    :unclear => "The heading doesn't make it clear."
    :missing => "None looks like it."
    :retail_note => "The file's name or a note in it speaks of retail prices."
    :vat_note => "A note in it says that prices include VAT."
    :changed => "The file has changed since you last said."
  }

  // The right column may be one that wasn't thought likely.
  shown = if doubt.candidates.is_empty() {
    List.filled_by(file.columns.size, at => Size(at))
  } else {
    doubt.candidates
  }

  var details = List<Text>()
  for at in shown {
    column = file.columns[at]
    warning = if field is :cost and column.is_retail_price() { " (a retail price!)" } else { "" }

    details.push("{column.label(at)}{warning}: {samples_of(column)}")
    details.push("    {command} --{field.name} {shlex.quote(answers.name_for(file.columns, at))}")
  }

  if not field.is_required {
    details += ["None of them:", "    {command} --{field.name} none"]
  }

  Question { file: file.file, text: "Which column is the {field.label}? {cause}", details }
}

fn samples_of(column: Column) -> Text {
  if column.samples.is_empty() { "(empty)" } else { column.samples.join(" | ") }
}

// `examples` has the first row that was set aside for each reason.
fn about_rows(file: Str, examples: Map<Reason, Entry>, command: Str) -> List<Question> {
  var asked = List<Question>()
  if examples.get(:cost(:needs_mark)) is some(entry) {
    asked.push(Question {
      file,
      text: "Does this supplier write decimals with a point or a comma? Some costs depend on it.",
      details: [
        quote(entry),
        "A point, so 1,250 is over a thousand, and 6,12 is two cells:",
        "    {command} --decimal point",
        "A comma, so 1,250 is one and a quarter:",
        "    {command} --decimal comma",
      ],
    })
  }

  if examples.get(:layout(:other_table)) is some(entry) {
    text = "There's a second table, with different headings. Can you save it as a file of its own?"
    asked.push(Question { file, text, details: [quote(entry)] })
  }

  if examples.get(:two_costs) is some(entry) {
    text = "An item has two different costs. Is a row wrong, or is an old file still in the folder?"
    asked.push(Question { file, text, details: [quote(entry)] })
  }

  asked
}

fn quote(entry: Entry) -> Text { "Line {entry.start + 1}: {entry.text}" }

pub fn to_lines(all: [Question]) -> List<Text> {
  if all.is_empty() { return [no_questions] }

  var lines = List<Text>()
  for index, question in all {
    if index > 0 { lines.push("") }
    lines.push("{index + 1}. {question.file}: {question.text}")
    for detail in question.details { lines.push("   {detail}") }
  }

  lines
}

// Whether this starts as a page from `to_lines` does.
pub fn is_own_page(file: [u8]) -> Bool { file.starts_with(no_questions) or file.starts_with("1. ") }
