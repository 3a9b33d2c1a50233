// The pricelist command. This is the only module that reads or writes files.
import cli
import error
import io
import json
import printf
import settings
import system
import unicode
import ./answers { Answer, TypedTerms }
import ./columns { Field }
import ./corrections { Memory }
import ./intake { Intake }
import ./lines
import ./money { Mark }
import ./questions
import ./repeats
import ./report { Unread }
import ./rows
import ./sheet
import ./suppliers

// Turns a folder of suppliers' price files into one price list.
type Command =
  // write prices, set-aside rows and questions into OUT
  | import_folder(folder: cli.File, out: cli.File)
  | correct(file: cli.File, Correction)  // say how to read FILE, and its supplier's later files
  | give_terms(file: cli.File, TermOptions)  // say what you really pay for this kind of file
  | name_supplier(name: Text)  // say that files whose names start with NAME are from NAME
  | forget(supplier: Text)  // drop a supplier's name, corrections and terms, named as in prices.csv

data Correction {
  code: Text?,  // a COLUMN is a heading, or a number from 1
  cost: Text?,
  description: Text?,  // this and the next three may be "none"
  pack: Text?,
  currency: Text?,
  barcode: Text?,
  decimal: Mark?,  // the supplier's decimal mark
}

data TermOptions {
  pence: Bool,      // prices are in pence or cents
  per: Text?,       // a price is for X items, where X is a figure or a column's heading
  discount: Text?,  // you get X percent off
  vat: Text?,       // prices include VAT at X percent
}

Command is cli.Cli {
  import_folder as "import", give_terms as "terms", name_supplier as "supplier"
}

TermOptions is cli.Cli {
  per as "--per X", discount as "--discount X", vat as "--vat X"
}

Correction is cli.Cli {
  code as "--code COLUMN"
  cost as "--cost COLUMN"
  description as "--description COLUMN"
  pack as "--pack COLUMN"
  currency as "--currency COLUMN"
  barcode as "--barcode COLUMN"
  decimal as "--decimal"
}

data Taken { intakes: List<Intake>, unread: List<Unread> }

const all_done: u8 = 0
const has_questions: u8 = 1
const failed: u8 = 2

// Only these commands change what's remembered.
claim never uses change_memory except [correct, give_terms, name_supplier, forget]
claim never uses Memory.add_name except [name_supplier]

// Nothing else writes to a file.
claim never uses files except [files.read, save_results, change_memory]
claim never uses save_results except [import_folder]

fn main() -> u8 {
  command = cli.read<Command>("pricelist") catch e { return cli.report(e) }
  run(command) catch e { io.report(failed, "pricelist: {e}") }
}

fn run(command: Command) -> u8 {
  match command {
    :import_folder(folder, out) => import_folder(folder, out.path())
    :correct(file, correction) => correct(file, correction)
    :give_terms(file, options) => give_terms(file, options)
    :name_supplier(name) => name_supplier(name)
    :forget(supplier) => forget(supplier)
  }
}

fn import_folder(named_folder: cli.File, out: Path) -> u8 {
  // Each file is read under its own name, with the corrections that were saved.
  claim before intake.take_in(name, contents, memory) {
    (last load_memory returned saved and identical(saved, memory))
      and last io.read(path, _) returned bytes
      and bytes == contents
      and path == path_in(named_folder.path(), name)
  }

  // Every file in the folder is taken, unless it's hidden.
  claim before take_in_all(folder, names, _) {
    folder == named_folder.path()
      and last io.list_names(path) returned listed
      and path == folder
      and names == listed.filter(name => not name.starts_with("."))
  }

  // **What's saved is made from every row of every file,** once repeats are set aside.
  claim before repeats.set_aside_repeats(all) {
    last take_in_all returned taken and all == taken.intakes.flat_map(each => each.entries)
  }

  claim before report.files(entries, unread) {
    (last repeats.set_aside_repeats returned sifted and entries == sifted)
      and last take_in_all returned taken
      and unread == taken.unread
  }

  claim before save_results(_, files, _) { last report.files returned made and files == made }
  claim if succeeds { save_results(out: out) returned _ }

  // **It ends with 0 only if every file was read, and its columns were settled.**
  claim if succeeds and result == 0 {
    last take_in_all returned taken
      and taken.unread.is_empty()
      and every each in taken.intakes { each.verdict is not :in_doubt([_, ..]) }
  }

  // **Nothing is written among the suppliers' files.**
  claim before save_results(into, _, _) {
    last io.is_within(path, folder) returned false
      and path == into
      and folder == named_folder.path()
  }

  folder = named_folder.path()
  names = io.list_names(folder).filter(name => not name.starts_with("."))
  if names.is_empty() { refuse("there are no files in that folder") }
  if io.is_within(out, folder) { refuse("OUT has to be outside the suppliers' folder") }
  if has_link_out(folder, names) and not holds_only_results(out) {
    refuse("a link in the suppliers' folder may lead to a file in OUT that would be replaced")
  }

  Taken { intakes, unread } = take_in_all(folder, names, load_memory())
  entries = repeats.set_aside_repeats(intakes.flat_map(each => each.entries))
  files = report.files(entries, unread)
  asked = questions.gather(named_folder.text(), intakes, entries, unread)
  question_page = printable(questions.to_lines(asked))

  save_results(out, files, question_page)

  Console.print("{printable(report.summary(intakes, entries, unread))}\n\n{question_page}")
  if asked.is_empty() { all_done } else { has_questions }
}

// The program's limits don't let it follow such a link, even to see where it leads.
fn has_link_out(folder: Path, names: [Text]) -> Bool {
  names.any(name => {
    _ = io.stat(path_in(folder, name)) catch e { return e.reason is :denied }
    false
  })
}

// Whether each file that an import would replace is missing, or is from an earlier import.
fn holds_only_results(out: Path) -> Bool {
  ["prices.csv", "set-aside.csv", "questions.txt"].all(name => {
    contents = read_regular_file(path_in(out, name)) catch io.Error { reason: :missing, .. } {
      return true
    }

    report.is_own_table(contents) or questions.is_own_page(contents)
  })
}

fn take_in_all(folder: Path, names: [Text], memory: Memory) -> Taken {
  // **Each file is either taken in or reported.**
  claim result.intakes.size + result.unread.size == names.size
  claim every name in names {
    result.intakes.any(each => each.file == name) or result.unread.any(each => each.file == name)
  }

  claim every each in result.intakes {
    any intake.take_in returned taken { taken == each }
  }

  var intakes = List<Intake>(), unread = List<Unread>()
  for name in names {
    intakes.push(take_in_file(path_in(folder, name), name, memory) catch problem {
      unread.push(problem)
      continue
    })
  }

  Taken { intakes, unread }
}

fn save_results(out: Path, files: report.Files, question_page: Str) {
  // Each table is saved under its own name, and nothing is saved but those and the questions.
  claim before io.save(path, bytes) {
    path == path_in(out, "questions.txt")
      or (path == path_in(out, "set-aside.csv") and bytes == files.set_aside)
      or (path == path_in(out, "prices.csv") and bytes == files.prices)
  }

  claim if succeeds {
    (any io.save(_, bytes) returned _ { bytes == files.prices })
      and any io.save(_, bytes) returned _ { bytes == files.set_aside }
  }

  claim never uses files except [io.make_folders, io.lock, io.save]

  // The lock keeps two imports from leaving a mixture of their files.
  io.make_folders(out)
  _lock = io.lock("{out}/")
  io.save(path_in(out, "questions.txt"), "{question_page}\n")
  io.save(path_in(out, "set-aside.csv"), files.set_aside)
  io.save(path_in(out, "prices.csv"), files.prices)
}

fn correct(file: cli.File, correction: Correction) -> u8 {
  // **A correction is saved under the supplier that the file's name gives,** so a name that gives
  // none saves nothing.
  claim before change_memory(_) { suppliers.name_from(base_name(file.text())) succeeds }
  claim before Memory.correct(memory, supplier, _, mark) {
    supplier == suppliers.sender_of(base_name(file.text()), memory.names)
      and mark == correction.decimal
  }

  claim Memory.forget never called and Memory.set_terms never called

  given = correction.answers()
  if given.is_empty() and correction.decimal is none {
    refuse("say what to correct, as in --cost COLUMN or --decimal comma")
  }

  read = take_in_named(file, Memory.empty())
  choices = answers.to_choices(read, given) catch refusal { refuse(refusal.message) }

  // The supplier depends on her names, so they mustn't change between finding it and saving.
  confirm(change_memory((edit memory) => {
    sender = suppliers.sender_of(read.file, memory.names) catch _ { panic("the file was taken in") }
    memory.correct(sender, choices, correction.decimal)
    sender
  }))
}

fn give_terms(file: cli.File, options: TermOptions) -> u8 {
  // **Terms are saved under the supplier that the file's name gives.**
  claim before Memory.set_terms(memory, supplier, _, _) {
    supplier == suppliers.sender_of(base_name(file.text()), memory.names)
  }

  typed = TypedTerms {
    is_in_pence: options.pence,
    per: options.per,
    discount: options.discount,
    vat: options.vat,
  }

  // The file's kind depends on her corrections, so they mustn't change between reading and saving.
  confirm(change_memory((edit memory) => {
    read = take_in_named(file, memory)
    (kind, given) = answers.to_terms(read, typed) catch refusal { refuse(refusal.message) }
    memory.set_terms(read.supplier, kind, given)
    read.supplier
  }))
}

fn name_supplier(typed: Str) -> u8 {
  // **What's saved is the name that she typed,** so one with no words saves nothing.
  claim before change_memory(_) { suppliers.given_name(typed) is not none }
  claim before Memory.add_name(_, name) { suppliers.given_name(typed) == name }

  // It changes nobody's corrections or terms.
  claim Memory.correct never called and Memory.set_terms never called and Memory.forget never called

  name = suppliers.given_name(typed) else refuse("a supplier's name needs at least one word")
  change_memory((edit memory) => memory.add_name(name))
  confirm(name)
}

fn take_in_named(file: cli.File, memory: Memory) -> Intake {
  take_in_file(file.path(), base_name(file.text()), memory) catch unread {
    refuse("{unread.file} wasn't read, because {unread.reason}")
  }
}

fn confirm(supplier: Str) -> u8 {
  Console.print(printable(["Remembered for {supplier}. Run the import again to use it."]))
  all_done
}

// Since `name` is data, a save refuses a link there, which could lead to a supplier's file.
fn path_in(folder: Path, name: Str) -> Path { "{folder}/{name}" }

fn base_name(path: Str) -> Str {
  (before, after) = path.cut_last('/')
  after else before
}

fn Correction.answers(self) -> List<Answer> {
  Field.all.filter_map(field => {
    column = match field {
      :code => @code
      :description => @description
      :pack => @pack
      :cost => @cost
      :currency => @currency
      :barcode => @barcode
    }

    Answer { field, column: try column }
  })
}

fn forget(supplier: Str) -> u8 {
  change_memory((edit memory) => {
    name = if suppliers.given_name(supplier) is some(given) and memory.names.has(given) {
      given
    } else {
      unicode.lower(supplier)
    }

    if not memory.forget(name) { refuse("nothing is remembered for \"{supplier}\"") }
  })

  Console.print("Forgot the corrections for {supplier}.")
  all_done
}

// Corrections are kept with the user, so that they outlive any one folder of files or results.
fn memory_folder() -> Path {
  settings.path("XDG_DATA_HOME/pricelist")
    else settings.path("HOME/.local/share/pricelist")
    else fail settings.invalid("HOME", "it isn't set")
}

fn load_memory() -> Memory {
  saved = io.read("{memory_folder()}/corrections.json") catch io.Error { reason: :missing, .. } {
    return Memory.empty()
  }

  decode_memory(saved)
}

// Returns what `change` does, once the change is saved.
fn change_memory<T, E>(change: readonly fn(edit Memory) -> T fails E) -> T {
  folder = memory_folder()
  io.make_folders(folder)
  var outcome: T? = none
  io.update("{folder}/corrections.json", saved => {
    var memory = if saved is some(contents) { decode_memory(contents) } else { Memory.empty() }
    outcome = change(edit memory)
    json.pretty(json.encode(memory)).into_bytes()
  })

  outcome else panic("an update that succeeds has made the change")
}

fn decode_memory(saved: [u8]) -> Memory {
  json.decode_saved<Memory>(saved) catch e { refuse("corrections.json is damaged: {e}") }
}

fn refuse(message: Str) -> never { fail error.other("{system.unquoted_line(message)}") }

fn take_in_file(path: Path, name: Str, memory: Memory) -> Intake fails Unread {
  claim if succeeds {
    result.file == name and result.supplier == suppliers.sender_of(name, memory.names)
  }

  claim if fails unread { unread.file == name }

  intake.take_in(name, read_regular_file(path), memory) catch e {
    reason = match e {
      io.Error(cause) => "it couldn't be opened: {cause.reason}"
      lines.NotText(_) => "it isn't a text file (save a workbook as CSV first)"
      rows.NotSplit(_) => "Python couldn't split it into rows"
      sheet.NoTable(_) => "no table of prices was found in it"
      suppliers.Unnamed(_) => "its name doesn't say who sent it"
    }

    fail Unread {
      file: name,
      reason,
      remedy: if e is suppliers.Unnamed(_) { :rename } else { :replace },
    }
  }
}

// Reading a named pipe would wait forever.
fn read_regular_file(path: Path) -> List<u8> {
  if io.stat(path) is some(stat) and stat.kind is not :file | :folder {
    fail io.error(path, :not_file)
  }

  io.read(path)
}

// Headings and file names come from suppliers, so they mustn't be able to control the terminal.
fn printable(text: [Text]) -> Text {
  text.map(line => printf.replace_control_chars(line.replace("\t", " "))).join("\n")
}
