import ./answers
import ./money
import ./rows
import ./terms { Terms }

fn imported_codes(intake: Intake) -> List<Text> {
  intake.entries.filter_map(entry => if entry.fate is :imported(item) { item.code } else { none })
}

test "an entry says where its row came from" {
  intake = take_in("Acme 2027.csv", "Code,Name,Trade\n\nA1,\"Baked\nbeans\",4.50\n")
  expect imported_codes(intake) == ["A1"]
  expect intake.entries[1] is Entry {
    file: "Acme 2027.csv",
    supplier: "acme",
    cost_heading: "Trade",
    start: 2,
    end: 4,
    text: "A1,\"Baked\nbeans\",4.50",
    ..,
  }
}

test "a file with two possible costs is held" {
  intake = take_in("acme.csv", "Code,Price,Cost\nA1,6.00,4.50\n")
  expect intake.verdict is :in_doubt(_) and imported_codes(intake).is_empty()
}

test "a note about retail prices holds the file, wherever it is" {
  file = each(
    "Retail price list\nCode,Price\nA1,6.00\n",
    "Code,Price\nA1,6.00\nThese are RRP, of course, less 30%\n",
    "Code,Name,Retail\n,Goods,Price\nA1,Tea,6.00\n",
  )
  expect imported_codes(take_in("acme.csv", file)).is_empty()
}

test "a file's name counts as a note" {
  expect imported_codes(take_in("acme RRP.csv", "Code,Price\nA1,6.00\n")).is_empty()
}

test "a correction is used for its own supplier alone" {
  var memory = Memory.empty()
  memory.correct("acme", [], :comma)
  file = "Code;Cost\nA1;1,250\n"
  expect imported_codes(take_in("Acme March 2027.csv", file, memory)) == ["A1"]
  expect imported_codes(take_in("bolt.csv", file, memory)).is_empty()
}

// The parts of a made-up price file, from which the right answer is known without reading it.
table Separator | text: Str {
  comma         | ","
  semicolon     | ";"
  tab           | "\t"
  pipe          | "|"
}

table Name         | text: Str {
  plain            | "Baked beans"
  with_comma       | "Peas, mushy"
  with_semicolon   | "Tea; loose"
  with_inches      | "12\" pizza"
  with_apostrophes | "Rock 'n' roll"
}

table Note | text: Str {
  title    | "Acme Ltd: price list"
  prose    | "Dear buyer, prices rise; sorry, again"
  account  | "Account,40213"
  blank    | ""
}

type Cents = Int where 1 <= it <= 1_000_000
type Turn = Int where 0 <= it <= 3

data Line { name: Name, cents: Cents, has_stray_cell: Bool }
data Style { separator: Separator, mark: money.Mark, turn: Turn, quotes_all: Bool }

// Writes cells that are in the order code, name, cost, retail, starting from the `turn`th.
fn Style.line(self, cells: [Text]) -> Text {
  (cells[@turn..] + cells[..@turn])
    .map(cell => {
      needs_quotes = @quotes_all or cell.contains(@separator.text) or cell.has('"')
      if needs_quotes { "\"{cell.replace("\"", "\"\"")}\"" } else { cell }
    })
    .join(@separator.text)
}

fn Style.price(self, cents: Int) -> Text {
  "{cents / 100}{Char(@mark.byte)}{(cents % 100).zero_pad(2)}"
}

test "every sound row of a made-up file comes through at its cost, and no other does" (
  style: Style,
  notes: List<Note>,
  items: List<Line>,
) {
  set_time_limit(120s)
  var file = notes.map(note => Text(note.text)), expected = List<(Text, Text, Int)>()
  file.push(style.line(["Code", "Description", "Cost", "RRP"]))
  for at, line in [Line { name: :plain, cents: 450, has_stray_cell: false }] + items {
    var cells: List<Text> = [
      "A{at}",
      line.name.text,
      style.price(line.cents),
      style.price(line.cents * 2),
    ]
    if line.has_stray_cell {
      cells.insert(2, style.price(999))
    } else {
      expected.push(("A{at}", line.name.text, line.cents * 100))
    }

    file.push(style.line(cells))
  }

  entries = take_in("acme.csv", file.join("\r\n")).entries
  expect entries.map(entry => entry.text) == file.filter(line => not line.is_empty())
  expect entries.filter_map(entry => {
    :imported(item) = entry.fate else return none
    (item.code, item.description, item.cost.units)
  }) == expected
}

test "a damaged file is read or refused, with no panic" (position: u16, new_byte: u8?) {
  set_time_limit(120s)
  var file =
    copy "Note\nCode;Name;Pack;Cost;RRP\nA1;\"a;b\";6x1l;1.234,50 €;2\nA2;c;6;3;4,5\n".bytes
  at = Int(position) % file.size
  if new_byte is some(byte) { file[at] = byte } else { file.truncate(at) }
  _ = take_in("acme.csv", file) catch e { expect e is not rows.NotSplit(_) }
}

// What any supplier might put in a file's name.
table Filler        | text: Str {
  price             | "Price"
  prices            | "PRICES"
  list              | "list"
  pricelist         | "PriceList"
  duplicate         | "Copy"
  last              | "(final)"
  year              | "2027"
  month             | "March"
  year_first        | "2027-01"
  iso_date          | "2027-01-06"
  compact_date      | "20270106"
  compact_month     | "202701"
  day_first         | "06.01.2027"
  compact_day_first | "06012027"
  short_date        | "6-1-27"
  month_first       | "01-2027"
  spelled_date      | "6 Jan 2027"
  ordinal_date      | "21st January"
  joined_date       | "Jan2027"
  quarter           | "Q1 2027"
  version           | "v2"
  minor_version     | "V1.2"
  spelled_version   | "version 3"
  download_copy     | "(1)"
  joined_copy       | "list(1)"
  bare_copy         | "copy 2"
}

table Gap    | text: Str {
  space      | " "
  dash       | " - "
  underscore | "_"
  comma      | ", "
}

test "a file is read only if a word of its name could be the supplier's" (
  first: Filler,
  rest: List<Filler>,
  gap: Gap,
  place: u8,
) {
  set_time_limit(120s)
  file = "Code,Cost\nA1,4.50\n"
  var words = ([first] + rest).map(filler => Text(filler.text))
  supplier = take_in("{words.join(gap.text)}.csv", file).supplier catch _ { "nobody" }
  expect supplier == "nobody"

  words.insert(Int(place) % (words.size + 1), "Acme")
  expect take_in("{words.join(gap.text)}.csv", file).supplier.contains("acme")
}

test "a second price holds the file, though something is written beside it" {
  cell = each("4.20*", "4.20 SEK", "£4.20+VAT")
  expect take_in("acme.csv", "Code,Name,Price,Yours\nA1,Beans,6.00,{cell}\n").verdict
    is :in_doubt(_)
}

test "a note about retail prices holds the file, though it splits into as many cells as an item" {
  file = "Code,Name,Price\nA1,Beans,6.00\nPlease note, prices are RRP, less 30%\n"
  expect imported_codes(take_in("acme.csv", file)).is_empty()
}

test "a note about retail prices raises the question, whatever its shape and place" {
  separator = each(Separator.all).text
  (before, after) = each(
    ("All prices are ", ""),
    ("Note_prices are ", "_less 30%"),
    ("Please note_prices are ", "_see terms_thanks"),
    ("All prices are_", ""),
    ("\"Trade\" customers: prices are ", ""),
    ("\"Note: prices are ", ""),
  )
  note = "{before}RRP{after}".replace("_", separator)
  lines =
    ["Code_Name_Price", "A1_Beans_6.00", "A2_Peas_5.00"].map(line => line.replace("_", separator))
  for at in 0..=lines.size {
    file = (lines[..at] + [note] + lines[at..]).join("\n")
    expect (file, imported_codes(take_in("acme.csv", file))) == (file, [])
  }
}

test "a word for retail counts in the plural, or when it's run together with another" {
  words = each("RRPs", "RRP2027", "2027rrp", "retailprices", "Verkaufspreise")
  table_alone = "Code,Price\nA1,6.00\n"
  expect imported_codes(take_in("acme.csv", "{words}\n{table_alone}")).is_empty()
  expect imported_codes(take_in("acme {words}.csv", table_alone)).is_empty()
}

test "a word for retail in an item, or in the table's own headings, isn't a note" {
  file = each(
    "Code,Name,Price\nA1,PVC tape (retail pack),6.00\n",
    "Code,Retail barcode,Price\nA1,5012345678900,6.00\nCode,Retail barcode,Price\n",
    "Prices for retailers\nCode,Price\nA1,6.00\n",
  )
  expect imported_codes(take_in("acme.csv", file)) == ["A1"]
}

test "rows under a section's own price heading aren't imported as costs" {
  file = "Code,Name,Cost\nA1,Beans,4.00\nGift range,,Selling price\nB1,Hamper,60.00\n"
  expect imported_codes(take_in("acme.csv", file)) == ["A1"]
}

test "an item with no price doesn't keep the others from coming through" {
  file = """
    Code,Name,Pack,Cost,Notes
    A1,Beans,Each,4.00,
    A2,Peas,Each,POA,PMP
    A3,Rice,Case,5.00,
    A4,Tea,Case,6.00,
    """
  expect imported_codes(take_in("acme.csv", file)) == ["A1", "A3", "A4"]
}

test "a stray comma isn't hidden by a blank cell that was left off the end" {
  file = """
    Code,Name,RRP,Cost,Notes
    A1,Beans,6.00,4.00
    A2,Peas, garden,6.00,4.00
    A3,Tea,6.00,4.00,New
    """
  expect imported_codes(take_in("acme.csv", file)) == ["A3"]
}

// What a hand-written row may have wrong with it.
type Slip = sound | stray_comma | thousands_comma | stray_quotes
data LooseLine { slip: Slip, has_last_cell: Bool }

// `written` has the columns after the name, and only the last of them may be left off.
table Tail    | headings: Str           | written: Str    | last: Str {
  notes       | "RRP,Cost,Notes"        | "9.00,COST"     | "New"
  pack_notes  | "RRP,Cost,Pack,Notes"   | "9.00,COST,6"   | "New"
  tax_notes   | "RRP,Cost,VAT,Comments" | "9.00,COST,20"  | "New"
  barcode     | "RRP,Cost,Barcode"      | "9.00,COST"     | "5012345678900"
  retail_last | "Pack,Cost,RRP"         | "6 x 400g,COST" | "9.00"
  count_first | "Pack,Cost,RRP"         | "6,COST"        | "9.00"
}

test "in a file that leaves off blank cells, no item gets another cell's cost" (
  tail: Tail,
  lines: List<LooseLine>,
) {
  set_time_limit(120s)
  var file: List<Text> = ["Code,Name,{tail.headings}"], costs = Map<Text, Text>()
  var sound = List<Text>()
  always = [
    LooseLine { slip: :sound, has_last_cell: true },
    LooseLine { slip: :sound, has_last_cell: false },
  ]
  for at, line in always[..] + lines {
    cost = if line.slip is :thousands_comma { "1,234.50" } else { "{at + 1}.25" }
    cells = tail.written.replace("COST", cost)
    ending = if line.has_last_cell { ",{tail.last}" } else { "" }
    match line.slip {
      :sound | :thousands_comma => file.push("A{at},Peas,{cells}{ending}")
      :stray_comma => file.push("A{at},Peas, garden,{cells}{ending}")
      :stray_quotes => {
        file.push("A{at},\"Pizza,{cells}{ending}")
        file.push("B{at},Tray 10\",{tail.written.replace("COST", "77.00")},{tail.last}")
      }
    }

    costs["A{at}"] = cost.replace(",", "")
    if line.slip is :sound and line.has_last_cell { sound.push("A{at}") }
  }

  // She answers any question about the cost rightly.
  contents = file.join("\n")
  var memory = Memory.empty()
  given = [answers.Answer { field: :cost, column: "Cost" }]
  memory.correct("acme", answers.to_choices(take_in("acme.csv", contents), given), :point)

  intake = take_in("acme.csv", contents, memory)
  expect imported_codes(intake) == sound
  for entry in intake.entries {
    if entry.fate is :imported(item) { expect money.format(item.cost) == costs[item.code] }
  }
}

test "a file whose items are all whole isn't suspected of a stray comma" {
  file = "Code,Name,Cost,RRP,Notes\nA1,Oven,120,199.99,\nA2,Tea,4.00,6.00,2.50\nMinimum order,250\n"
  expect imported_codes(take_in("acme.csv", file)) == ["A1", "A2"]
}

fn imported_costs(file: Str, mark: money.Mark) -> List<Text> {
  var memory = Memory.empty()
  memory.correct("acme", [], mark)
  take_in("acme.csv", file, memory).entries.filter_map(entry => {
    if entry.fate is :imported(item) { money.format(item.cost) } else { none }
  })
}

test "a remembered point isn't used for a file whose retail prices have commas" {
  expect imported_costs("Code;Cost;RRP\nA1;1,250;1,99\nA2;2,125;2,99\n", :point).is_empty()
}

test "a cost with two readings follows the remembered mark only if no price shows the other" {
  heading = each("RRP", "Retail price inc VAT")

  // These are written with a decimal comma, and are turned around for a point.
  with_comma = each(
    "A1;1,250;1,99",
    "A1;1,250;1.999,00 €",
    "A1;1,250;2,-",
    "A1;1,250;\nA2;POA;0,999",
    "A1;1,250;\nA2;POA;1.000.000",
  )
  with_point = with_comma.replace(",", "_").replace(".", ",").replace("_", ".")
  for (rows, shown, other) in [
    (with_comma, money.Mark.comma, money.Mark.point),
    (with_point, money.Mark.point, money.Mark.comma),
  ] {
    file = "Code;Cost;{heading}\n{rows}\n"
    expect (file, imported_costs(file, other)) == (file, [])
    expect (file, imported_costs(file, shown)) == (file, ["1.25"])
  }
}

test "a code or a weight doesn't contradict the remembered mark, nor does RRP if the costs agree" {
  expect imported_costs("Code;Cost;Weight\n10.25;1,250;0.75\n", :comma) == ["1.25"]
  expect imported_costs("Code;Cost;RRP\nA1;1,250;1.99\nA2;4,50;6.99\n", :comma) == ["1.25", "4.50"]
}

test "a dash after a cost shows its own decimal mark" {
  expect imported_costs("Code;Cost\nA1;1.250,-\n", :point).is_empty()
  expect imported_costs("Code;Cost\nA1;1.250,-\n", :comma) == ["1250.00"]
}

test "two account numbers are two suppliers, and two months are one" {
  supplier_of = [
    "Account 20123456.csv",
    "Account 20654321.csv",
    "Acme Jan2027.csv",
    "Acme Feb2027.csv",
  ].map(name => take_in(name, "Code,Cost\nA1,4.50\n").supplier)
  expect supplier_of == ["account 20123456", "account 20654321", "acme", "acme"]
}

type Day = Int where 1 <= it <= 31
type Month = Int where 1 <= it <= 12

const month_names = [
  "Jan", "Feb", "March", "Apr", "May", "June", "Jul", "Aug", "Sept", "Oct", "Nov", "Dec",
]

table ordinal_ending(day: Day) -> Str {
  1 or 21 or 31 => "st"
  2 or 22       => "nd"
  3 or 23       => "rd"
  else          => "th"
}

test "a date that can't be part of a name is dropped, at either end" (day: Day, month: Month) {
  (dd, mm, name) = (day.zero_pad(2), month.zero_pad(2), month_names[month - 1])
  dates = [
    "2027-{mm}",
    "2027-{mm}-{dd}",
    "2027{mm}{dd}",
    "{dd}.{mm}.2027",
    "{day}-{month}-27",
    "{dd}.{mm}.27",
    "{day}.{month}.2027",
    "{day} {name} 2027",
    "{dd}-{name}-27",
    "{day}{ordinal_ending(day)} {name} 27",
    "{day} {name}27",
    "{dd}{name}2027",
    "({day} {name} 2027)",
    "{name} {day} 2027",
    "{name} {day} 27",
    "{name} {day}{ordinal_ending(day)}, 2027",
    "Q{(month + 2) / 3} 2027",
    "Q{(month + 2) / 3}-27",
    "2027 Q{(month + 2) / 3}",
  ]
  for date in dates {
    for file in ["Depot 1 {date}.csv", "{date} Depot 1.csv", "Depot 1 prices {date} v2.csv"] {
      expect (file, suppliers.name_from(file)) == (file, "depot 1")
    }

    expect suppliers.name_from("{date}.csv") fails suppliers.Unnamed {}
  }

  expect suppliers.name_from("Depot 1 ({name} 2027).csv") == "depot 1"
}

type Depot = Int where 0 <= it <= 99

test "a number just before a month and a year is the day, if it can be" (
  depot: Depot,
  month: Month,
) {
  name = month_names[month - 1]
  supplier = if 1 <= depot <= 31 { "depot" } else { "depot {depot}" }
  for date in ["{name} 2027", "{name}2027", "{name} 27", "{name}27"] {
    expect (date, suppliers.name_from("Depot {depot} {date}.csv")) == (date, supplier)
    expect (date, suppliers.name_from("{date} Depot {depot}.csv")) == (date, "depot {depot}")
    expect (date, suppliers.name_from("Acme {date}.csv")) == (date, "acme")
  }
}

test "numbers that are only like a date still tell suppliers apart" {
  (file, supplier) = each(
    ("Depot 6 2027-01.csv", "depot 6"),
    ("Depot 6 Jan.csv", "depot 6"),
    ("Depot 1 01-2027.csv", "depot 1 01"),
    ("Store 7-11 2027.csv", "store 7 11"),
    ("Account 20-45-67.csv", "account 20 45 67"),
    ("Jan27 21 Club.csv", "21 club"),
    ("Q8 2027.csv", "q8"),
    ("Q1 prices.csv", "q1"),
  )
  expect suppliers.name_from(file) == supplier
}

type SixDigits = Int where 0 <= it <= 999_999

test "a number that isn't a date tells suppliers apart" (rest: SixDigits) {
  number = "20{rest.zero_pad(6)}"
  is_date = 1 <= rest / 100 % 100 <= 12 and 1 <= rest % 100 <= 31
  expect suppliers.name_from("Account {number}.csv").contains(number) == not is_date
}

// The same table with the note before, between and after its lines. A `_` stands for a separator.
fn files_with(note: Str, separator: Separator) -> List<Text> {
  lines: List<Text> = ["Code_Name_Price_Weight", "A1_Beans_450_400g", "A2_Peas_95.5_300g"]
  List.filled_by(lines.size + 1, at => {
    (lines[..at] + [Text(note)] + lines[at..]).join("\n").replace("_", separator.text)
  })
}

// What's remembered once she has said which column is which in each of these files. She gives
// their numbers, since a note may have been taken for the headings.
fn after_choosing_price(files: [Text]) -> Memory {
  var memory = Memory.empty()
  given = [
    answers.Answer { field: :code, column: "1" },
    answers.Answer { field: :description, column: "2" },
    answers.Answer { field: :cost, column: "3" },
    answers.Answer { field: :pack, column: "none" },
  ]
  for file in files {
    memory.correct("acme", answers.to_choices(take_in("acme.csv", file), given), :point)
  }

  memory
}

test "no cost comes through under a note in pence, wherever it is and whatever she answered" {
  set_time_limit(120s)
  note = each(
    "All prices in pence",
    "PRICES ARE IN CENTS.___",
    "Please note_prices (in pence)_ex VAT_thanks",
    "\"Note: prices are in pence",
    "\"All prices are in\npence\"",
    "All prices in pence_valid until January 31_2027_thanks",
    "__(p)_",
    "_each_(P)_g",
    "__Pence",
    "__(cents)_",
  )
  for file in files_with(note, each(Separator.comma, Separator.tab)) {
    for memory in [Memory.empty(), after_choosing_price([file])] {
      expect (file, imported_codes(take_in("acme.csv", file, memory))) == (file, [])
    }
  }
}

test "a note in pence counts among the headings, but another column's own heading doesn't" {
  (heading, cell, codes) = each<(Str, Str, List<Text>)>(
    ("Prices in pence", "", []),
    ("All prices in pence", "12", []),
    ("Retail prices in pence", "", ["A1"]),
    ("Deposit in pence", "20", ["A1"]),
    ("List prices in pence", "600", ["A1"]),
  )
  file = "Code;Name;Price;{heading}\nA1;Beans;4.50;{cell}\n"
  expect imported_codes(take_in("acme.csv", file, after_choosing_price([file]))) == codes
}

test "a note that only mentions pence, or gives another column's unit, changes nothing" {
  note = each("Deposit 20 pence per bottle", "__20 pence_", "___(p)", "Made in Spence Street")
  for file in files_with(note, :comma) {
    expect (file, imported_codes(take_in("acme.csv", file))) == (file, ["A1", "A2"])
  }
}

test "an item's own words aren't a note about pence" {
  file = "Code,Name,Price\nA1,Counting in pence (game),4.50\n"
  expect imported_codes(take_in("acme.csv", file)) == ["A1"]
}

test "a note that prices include VAT holds the file until she answers, wherever it is" {
  set_time_limit(120s)
  phrase = each(
    "inc VAT",
    "Incl. V.A.T.",
    "include vat",
    "INCLUDES VAT20%",
    "including VAT",
    "inclusive of VAT",
    "VAT included",
    "(VAT-inclusive)",
  )
  note = each("All prices #", "__#_", "Note_prices #_until January 31_2027").replace("#", phrase)
  for file in files_with(note, :semicolon) {
    expect (file, imported_codes(take_in("acme.csv", file))) == (file, [])
    expect imported_codes(take_in("acme.csv", file, after_choosing_price([file]))) == ["A1", "A2"]
  }
}

test "any other mention of VAT changes nothing" {
  note = each(
    "Prices do not include VAT",
    "VAT NOT included",
    "Prices exclude VAT",
    "Prices include delivery. VAT is extra",
    "Zinc vat lids to follow",
  )
  for file in files_with(note, :comma) {
    expect (file, imported_codes(take_in("acme.csv", file))) == (file, ["A1", "A2"])
  }
}

test "an item's own words aren't a note about VAT" {
  for file in files_with("A3_Carriage inc VAT_POA_", :comma)[1..] {
    expect (file, imported_codes(take_in("acme.csv", file))) == (file, ["A1", "A2"])
  }
}

// `again` is the same note, but for its capitals, punctuation, numbers and months.
table Remark | text: Str                               | again: Str                                | is_warning: Bool {
  welcome    | "Retail orders welcome from 6 Jan 2027" | "retail ORDERS welcome, from 3rd May 27!" | true
  title      | "RetailPrice list (R.R.P.)"             | "RETAIL PRICE-LIST RRP Jan2027"           | true
  taxed      | "We're pricing inc VAT at 20%"          | "Were pricing inc. V.A.T. at 17.5"        | true
  all_taxed  | "All prices include VAT"                | "All prices include VAT;;"                | true
  closed     | "Closed on Monday"                      | "CLOSED on Monday"                        | false
}

type Remarks = List<Remark> where it.size <= 3
type Answered = List<Remarks> where it.size <= 3

test "a file comes through just if she has answered for each of its warnings" (
  answered: Answered,
  now: Remarks,
) {
  set_time_limit(120s)
  table_alone = "\nCode;Name;Price\nA1;Beans;4.50\n"
  memory = after_choosing_price(
    answered.map(remarks => "{remarks.map(remark => remark.text).join("\n")}{table_alone}")
  )
  file = "{now.map(remark => remark.again).join("\n")}{table_alone}"
  is_covered = now.all(remark => not remark.is_warning or answered.any(seen => seen.has(remark)))
  expect (imported_codes(take_in("acme.csv", file, memory)) == ["A1"]) == is_covered
}

// What's remembered once she has chosen a cost in each of these files.
fn after_choosing(name: Str, choices: [(Str, Str)]) -> Memory {
  var memory = Memory.empty()
  for (file, column) in choices {
    read = take_in(name, file)
    given = [answers.Answer { field: :cost, column }]
    memory.correct(read.supplier, answers.to_choices(read, given), none)
  }

  memory
}

test "an answer for a retail name covers next month's name, but no note" {
  file = "Code,Price\nA1,4.50\n"
  memory = after_choosing("Acme RRP 6 Jan 2027.csv", [(file, "Price")])
  expect imported_codes(take_in("Acme RRP prices Q2 2027 v2.txt", file, memory)) == ["A1"]
  expect imported_codes(take_in("Acme RRP.csv", "Retail price list\n{file}", memory)).is_empty()
}

test "a new retail note is excused only for a chosen column that says she pays it" {
  table_alone = "Code,Cost,Price,RRP\nA1,4.00,5.00,6.00\n"
  (column, note, is_settled) = each(
    ("Cost", "Trade and retail prices", true),
    ("Price", "Trade and retail prices", false),
    ("Cost", "All prices include VAT", false),
  )
  memory = after_choosing("acme.csv", [("Retail orders welcome\n{table_alone}", column)])
  expect (take_in("acme.csv", "{note}\n{table_alone}", memory).verdict is :settled(_)) == is_settled
}

test "an answer for a warning covers only the column that she chose then" {
  table_alone = "Code,Net,Price\nA1,4.00,5.00\n"
  (retail, taxed) = ("Retail list\n{table_alone}", "Inc VAT\n{table_alone}")
  memory = after_choosing("acme.csv", [(retail, "Net"), (taxed, "Price")])
  expect take_in("acme.csv", retail, memory).entries[0].cost_heading == "Net"
  expect take_in("acme.csv", taxed, memory).entries[0].cost_heading == "Price"
  expect take_in("acme.csv", "Inc VAT\n{retail}", memory).verdict is :in_doubt(_)
}

test "a file's name warns of pence or VAT just as a note in the same words does" {
  (words, fate) = each<(Str, items.Reason?)>(
    ("in pence", :cost(:noted_in_pence)),
    ("(In_Cents)", :cost(:noted_in_pence)),
    ("inc VAT", :waiting_for_columns),
    ("VAT-inclusive", :waiting_for_columns),
    ("ex VAT", none),
    ("not inc VAT", none),
    ("in Spence", none),
  )
  table_alone = "Code,Price\nA1,450\n"
  (name, file) =
    each(("Acme {words} 2027.csv", "{table_alone}"), ("Acme.csv", "{table_alone}{words}\n"))
  found = take_in(name, file).entries[1].fate
  expect (if found is :set_aside(reason) { reason } else { none }) == fate
}

test "an answer for a name with VAT covers next month's name, but no note" {
  file = "Code,Price\nA1,4.50\n"
  memory = after_choosing("Acme inc VAT 6 Jan 2027.csv", [(file, "Price")])
  expect imported_codes(take_in("Acme inc VAT prices Q2 2027 v2.txt", file, memory)) == ["A1"]
  expect imported_codes(take_in("Acme inc VAT.csv", "VAT included\n{file}", memory)).is_empty()
}

const plain_kind = Kind { cost: "price", has_pence_note: false, has_vat_note: false }
const unusable = "your terms can't be applied to it"

// Each row under the headings gives its cost, or the reason that it's set aside.
fn outcomes(file: Str, memory: Memory) -> List<Text> {
  take_in("acme.csv", file, memory).entries.filter_map(entry => match entry.fate {
    :imported(item) => money.format(item.cost)
    :set_aside(:layout(:heading | :above_table)) => none
    :set_aside(reason) => reason.message()
  })
}

fn with_terms(given: Terms, kind: Kind = plain_kind) -> Memory {
  var memory = Memory.empty()
  memory.set_terms("acme", kind, given)
  memory
}

test "each row's cost has its own figures, or the row is set aside" {
  file = """
    Code;Discount %;Price;Pack
    A1;25;12.00;1
    A2;;6.00;4
    A3;0.25;8.00;1
    A4;10;8.00;
    A5;ask;POA;1
    A6;;0.01;201
    A7;;0.01;200
    """
  expect outcomes(file, with_terms(Terms { per: :column("pack"), discount: :column("discount %") }))
    == ["9.00", "1.50", unusable, unusable, "the cost isn't a plain price", unusable, "0.0001"]
}

test "a file waits if it's of another kind, or doesn't have just one column that the terms name" {
  file = each(
    "Code,Net price,Pack\nA1,6.00,6",
    "In pence\nCode,Price,Pack\nA1,6.00,6",
    "Code,Price\nA1,6.00",
    "Code,Price,Pack,Pack\nA1,6.00,6,",
  )
  expect outcomes(file, with_terms(Terms { per: :column("pack") })) == ["waiting for your terms"]
}

test "terms follow their columns, and outlast any other note" {
  file = "Closed on Monday\nPACK;PRICE;Code\n6;6,00;A1"
  expect outcomes(file, with_terms(Terms { per: :column("pack") })) == ["1.00"]
}

test "terms without pence don't release a file in pence" {
  memory = with_terms(Terms { discount: :fixed(10) }, Kind { ..plain_kind, has_pence_note: true })
  expect outcomes("In pence\nCode,Price\nA1,450", memory) == [costs.Problem.noted_in_pence.message]
}

// What's remembered once she has said that the prices in this file are in pence.
fn after_saying_pence(file: Str, take memory: Memory = Memory.empty()) -> Memory {
  kind = take_in("acme.csv", file, memory).kind else panic("its columns are settled")
  memory.set_terms("acme", kind, Terms { is_in_pence: true })
  memory
}

test "only terms in pence release a heading, a note or a price in pence" {
  file = each(
    "Code,Price (p)\nA1,450",
    "All prices in cents\nCode,Price\nA1,450",
    "Code,Price\n,(p)\nA1,450",
    "Code,Price\nA1,450p",
    "Account,40213\nCode,Name,Price\nA1,Beans,450 p,",
  )
  var memory = after_choosing("acme.csv", [(file, if file.contains("Name") { "3" } else { "2" })])
  before = take_in("acme.csv", file, memory)
  expect imported_codes(before).is_empty()

  kind = before.kind else panic("its columns are settled")
  memory.set_terms("acme", kind, Terms { per: :fixed(100) })
  expect imported_codes(take_in("acme.csv", file, memory)).is_empty()
  expect outcomes(file, after_saying_pence(file, memory)).last() == "4.50"
}

test "in pence, a price can't have a currency beside it" {
  file = "Code;Price\nA1;95,5p\nA2;{each("£4.50", "£4.50p", "450 GBP", "450gbp", "4,50 €")}"
  expect outcomes(file, after_saying_pence(file)) == ["0.955", unusable]
}

test "a price with a p gets every check that it would without one" {
  plain = each(
    "Code;Price\nA1;1,250#\nA2;0#\nA3;-5#\nA4;45#",
    "Code;Price\nA1;1,250#\nA2;4,5#\nA3;4.5#",
    "Code;Price\nA1;4,5#\nA2;3,2#\nA3;450#",
    "Code,Name,Price\nA1,Beans,95#\nA2,0,45#",
    "Code,Name,RRP,Price,Notes\nA1,Beans,600#,400#\nA2,Peas, garden,600#,400#\nA3,Tea,60#,40.5#,New",
    "Code,Name,Pack,Price,RRP\nA1,Beans,6,40.5#\nA2,Peas, garden,6,40.5#\nA3,Tea,6,40.5#,60#",
    "Code,Name,Price,Notes\nA1,\"Pizza,450#\nA2,Tray 10\",700#,New\nA3,Tea,95#,New",
    "Code,Name,Price\nA1,Beans,400#\nGift range,,Selling price\nB1,Hamper,6000#",
  )
  [without_p, with_p] = ["", "p"].map(unit => {
    file = plain.replace("#", unit)
    outcomes(file, after_saying_pence(file, after_choosing("acme.csv", [(file, "Price")])))
  }) else panic("there are two")

  expect with_p == without_p
}

test "a choice between prices in pence that have no headings lapses if they change places" {
  (low, high) = each(("450p", "600p"), ("45.5p", "59.9p"))
  file = "A1;Baked beans;{low};{high}\nA2;Mushy peas;{low};{high}"
  memory = after_saying_pence(file, after_choosing("acme.csv", [(file, "3")]))
  expect imported_codes(take_in("acme.csv", file, memory)) == ["A1", "A2"]

  swapped = file.replace("{low};{high}", "{high};{low}")
  expect take_in("acme.csv", swapped, memory).verdict is :in_doubt(_)
}

test "a given name brings that supplier's corrections and terms to a file" {
  var memory = with_terms(Terms { discount: :fixed(20) })
  memory.correct("acme", [], :comma)
  file = "Code;Price\nA1;1,250\n"
  expect imported_codes(take_in("Acme offers.csv", file, memory)).is_empty()

  memory.add_name("acme")
  entry = take_in("Acme offers.csv", file, memory).entries[1]
  expect entry.supplier == "acme"
  expect entry.fate is :imported(item) and money.format(item.cost) == "1.00"
  expect imported_codes(take_in("North Acme.csv", file, memory)).is_empty()
}

test "a given name doesn't change which warnings in a file's name an answer covers" {
  warning = each("rrp", "inc vat")
  name = each<Text>("acme", "acme {warning}")
  file = "Code,Price\nA1,4.50\n"
  var memory = Memory.empty()
  memory.add_name(name)
  read = take_in("Acme {warning} Jan 2027.csv", file, memory)
  given = [answers.Answer { field: :cost, column: "Price" }]
  memory.correct(name, answers.to_choices(read, given), none)

  expect imported_codes(take_in("Acme {warning} Q2 2027 v2.txt", file, memory)) == ["A1"]
  expect take_in("Acme {warning} from today.csv", file, memory).verdict is :in_doubt(_)
}
