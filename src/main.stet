// The pricelist command. This is the only module that reads or writes files.
import cli
import error
import io
import printf
import system
import ./intake { Intake }
import ./lines
import ./repeats
import ./report { Unread }
import ./rows
import ./sheet

// Turns a folder of suppliers' price files into one price list.
type Command =
  | import_folder(folder: cli.File, out: cli.File)  // write prices.csv and set-aside.csv into OUT

Command is cli.Cli { import_folder as "import" }

const all_done: u8 = 0
const has_questions: u8 = 1
const failed: u8 = 2

fn main() -> u8 {
  command = cli.read<Command>("pricelist") catch e { return cli.report(e) }
  run(command) catch e { io.report(failed, "pricelist: {e}") }
}

fn run(command: Command) -> u8 {
  match command {
    :import_folder(folder, out) => import_folder(folder.path(), out.path())
  }
}

fn import_folder(folder: Path, out: Path) -> u8 {
  names = io.list_names(folder).filter(name => not name.starts_with("."))
  if names.is_empty() { fail error.other("there are no files in that folder") }
  if io.is_within(out, folder) {
    fail error.other("OUT has to be outside the suppliers' folder")
  }

  var intakes = List<Intake>(), unread = List<Unread>()
  for name in names {
    intakes.push(take_in_file("{folder}/{name}", name) catch problem {
      unread.push(problem)
      continue
    })
  }

  entries = repeats.set_aside_repeats(intakes.flat_map(each => each.entries))
  files = report.files(entries, unread)

  // The lock keeps two imports from leaving a mixture of their files.
  io.make_folders(out)
  _lock = io.lock("{out}/")
  io.save("{out}/set-aside.csv", files.set_aside)
  io.save("{out}/prices.csv", files.prices)

  for line in report.summary(intakes, entries, unread) { print(line) }
  is_settled = unread.is_empty() and intakes.all(each => each.verdict is :settled(_))
  if is_settled { all_done } else { has_questions }
}

fn take_in_file(path: Path, name: Str) -> Intake fails Unread {
  intake.take_in(name, read_regular_file(path)) catch e {
    reason = match e {
      io.Error(cause) => "it couldn't be opened: {cause.reason}"
      lines.NotText(_) => "it isn't a text file (save a workbook as CSV first)"
      rows.NotSplit(_) => "Python couldn't split it into rows"
      sheet.NoTable(_) => "no table of prices was found in it"
    }

    fail Unread { file: name, reason }
  }
}

// Reading a named pipe would wait forever.
fn read_regular_file(path: Path) -> List<u8> {
  if io.stat(path) is some(stat) and stat.kind is not :file | :folder {
    fail io.error(path, :not_file)
  }

  io.read(path)
}

// Headings and file names come from suppliers, so they mustn't be able to control the terminal.
fn print(line: Str) { Console.print(printf.replace_control_chars(line)) }
