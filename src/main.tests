// These tests run the real main, and the real Python, on a simulated machine.
import csv
import server/scenarios {
  CommandResult, check_all_or_nothing, check_concurrent, read_file, run_command, write_file,
}

const acme = "Acme Ltd\nSKU;Name;Pack;Trade;RRP\nA1;Beans;12;8,40 €;0,99\nA2;Peas;6;POA;0,89\n"

fn with_tool(scene: fn()) {
  scenarios.run(
    main,
    autostart: false,
    settings: ["HOME=home"],
    files: [("in/acme.csv", acme)],
    scene,
  )
}

// The rows of one of the tables, without its headings, and with a comma between cells.
fn rows_in(name: Str) -> List<Text> {
  text = read_file("out/{name}") else panic("the import wrote {name}")
  (csv.rows(text, ',') catch _ { panic("{name} is valid CSV") })[1..].map(cells => cells.join(","))
}

test "a folder becomes a price list, and rows that are set aside" with scenarios {
  with_tool(() => {
    write_file("in/bolt 2027-01.txt", "Cost\tCode\n1.5\tB1\n")
    write_file("in/.DS_Store", [0])
    result = run_command("import in out")
    expect result.exit_code == 0
    expect result.stdout.lines()[..4] == [
      "acme.csv: 1 imported, 2 set aside",
      `  code = "SKU", description = "Name", pack = "Pack", cost = "Trade"`,
      "bolt 2027-01.txt: 1 imported, 0 set aside",
      `  code = "Code", cost = "Cost"`,
    ]
    expect rows_in("prices.csv") == [
      "acme,A1,Beans,12,8.40,EUR,,Trade,acme.csv,3,8.40,",
      "bolt,B1,,,1.50,,,Cost,bolt 2027-01.txt,2,1.50,",
    ]
    expect rows_in("set-aside.csv") == [
      "acme.csv,1,it's above the table,Acme Ltd",
      "acme.csv,2,it's a row of headings,SKU;Name;Pack;Trade;RRP",
      "acme.csv,4,the cost isn't a plain price,A2;Peas;6;POA;0,89",
      "bolt 2027-01.txt,1,it's a row of headings,Cost\tCode",
    ]
  })
}

test "a file that can't be read is reported, and doesn't stop the rest" with scenarios {
  with_tool(() => {
    write_file("in/book.xlsx", ['P', 'K', 0])
    write_file("in/letter.txt", "Dear buyer")
    write_file("in/old/acme.csv", acme)
    expect run_command("import in out").exit_code == 1
    expect rows_in("prices.csv").size == 1
    expect rows_in("set-aside.csv")[3..] == [
      "book.xlsx,all,it isn't a text file (save a workbook as CSV first),",
      "letter.txt,all,no table of prices was found in it,",
      "old,all,it couldn't be opened: it's a folder,",
    ]
  })
}

test "a supplier's cell can't run as a formula" with scenarios {
  with_tool(() => {
    write_file("in/acme.csv", "Code,Name,Cost\nA1,=1+1,4.50\n")
    _ = run_command("import in out")
    expect rows_in("prices.csv")[0].contains("'=1+1")
  })
}

test "nothing is written among the suppliers' files, or for a wrong folder" with scenarios {
  with_tool(() => {
    expect run_command("import in {each("in", "in/out")}") == CommandResult {
      exit_code: 2,
      stderr: "pricelist: OUT has to be outside the suppliers' folder\n",
    }

    expect run_command("import nowhere out")
      == CommandResult { exit_code: 2, stderr: "pricelist: \"nowhere\": no such file or folder\n" }
    expect read_file("in/prices.csv") is none and read_file("out/prices.csv") is none
  })
}

test "last month's file left in the folder doesn't give an item two costs" with scenarios {
  with_tool(() => {
    write_file("in/acme 2026-12.csv", acme.replace("8,40", "8,10"))
    expect run_command("import in out").stdout.contains("acme.csv: 0 imported, 3 set aside")
    expect rows_in("prices.csv").is_empty()
  })
}

const two_prices = "Code;Price;Net\nB1;6,00;4,50\nB2;2,000;1,250\n"
const memory_file = "home/.local/share/pricelist/corrections.json"

fn costs_from(supplier: Str) -> List<Text> {
  rows_in("prices.csv")
    .filter(row => row.starts_with("{supplier},"))
    .map(row => Text(row.split(',').list()[4]))
}

test "corrections are remembered for next month, until they're forgotten" with scenarios {
  with_tool(() => {
    write_file("in/bolt-2027-01.csv", two_prices)
    expect run_command("import in out").exit_code == 1 and costs_from("bolt").is_empty()
    expect run_command("correct in/bolt-2027-01.csv --cost net --decimal comma")
      == CommandResult { stdout: "Remembered for bolt. Run the import again to use it.\n" }
    expect run_command("import in out").exit_code == 0 and costs_from("bolt") == ["4.50", "1.25"]

    write_file("next/Bolt Feb 2027.txt", "Net\tCode\tPrice\n4,60\tB1\t6,00\n")
    write_file("next/cog.csv", two_prices)
    expect run_command("import next out").exit_code == 1
    expect costs_from("bolt") == ["4.60"] and costs_from("cog").is_empty()

    expect run_command("forget Bolt").exit_code == 0
    expect run_command("import next out").exit_code == 1 and costs_from("bolt").is_empty()
  })
}

test "a correction that makes no sense is refused whole" with scenarios {
  (command, message) = each(
    ("correct in/acme.csv", "say what to correct, as in --cost COLUMN or --decimal comma"),
    ("correct in/acme.csv --decimal comma --code none", "every item needs its item code"),
    (
      "correct in/x.csv --cost 1",
      "x.csv wasn't read, because it couldn't be opened: no such file or folder",
    ),
    ("forget acme", `nothing is remembered for "acme"`),
    ("supplier _", "a supplier's name needs at least one word"),
  )
  with_tool(() => {
    expect run_command(command) == CommandResult { exit_code: 2, stderr: "pricelist: {message}\n" }
    expect read_file(memory_file) is none
  })
}

test "damaged corrections are neither ignored nor overwritten" with scenarios {
  with_tool(() => {
    write_file(memory_file, "oops")
    result = run_command(
      each(
        "import in out",
        "correct in/acme.csv --decimal comma",
        "terms in/acme.csv",
        "supplier acme",
      )
    )
    expect result.exit_code == 2 and result.stderr.contains("corrections.json is damaged")
    expect read_file(memory_file) == "oops" and read_file("out/prices.csv") is none
  })
}

test "two commands at once act as if one ran after the other" with scenarios {
  set_time_limit(120s)
  (first, second) = each(
    ("correct in/acme.csv --decimal comma", "correct in/acme.csv --pack none"),
    ("import in out", "correct in/acme.csv --pack none"),
    ("import in out", "import other out"),
    ("terms in/acme.csv --per Pack", "correct in/acme.csv --cost RRP"),
  )
  with_tool(() => {
    write_file("other/bolt.csv", "Code,Cost\nB1,1.50\n")
    check_concurrent(first, second)
  })
}

test "whatever fails, a correction is saved whole or not at all" with scenarios {
  set_time_limit(120s)
  with_tool(() => {
    expect run_command("correct in/acme.csv --decimal comma").exit_code == 0
    check_all_or_nothing("correct in/acme.csv --pack none --cost Trade")
  })
}

test "questions are printed and saved, and can't control the terminal" with scenarios {
  with_tool(() => {
    write_file("in/bolt.csv", two_prices.replace("Net", "Net\u{1b}[2J"))
    printed = run_command("import in out").stdout
    expect printed.contains("pricelist correct in/bolt.csv --cost 3") and not printed.has(0x1b)
    expect read_file("out/questions.txt") is some(saved) and printed.ends_with(saved)

    _ = run_command("correct in/bolt.csv --cost 3 --decimal comma")
    _ = run_command("import in out")
    expect read_file("out/questions.txt") == "There are no questions.\n"
  })
}

test "a second price is asked about, whatever its heading mentions" with scenarios {
  rival = each(
    "Trade -30%",
    "Net after 10%",
    "Less 30%",
    "Trade inc delivery",
    "Trade per kg",
    "Per Kg",
    "Buying Group",
  )
  with_tool(() => {
    write_file("in/acme.csv", "Code,Description,Price,{rival}\nA1,Beans,6.00,4.20\n")
    result = run_command("import in out")
    expect result.exit_code == 1 and rows_in("prices.csv").is_empty()
    expect result.stdout.lines() == [
      "acme.csv: 0 imported, 1 set aside",
      "",
      "1. acme.csv: Which column is the cost? More than one could be.",
      `   "Price": 6.00`,
      "       pricelist correct in/acme.csv --cost Price",
      "   \"{rival}\": 4.20",
      "       pricelist correct in/acme.csv --cost '{rival}'",
    ]
  })
}

test "an answer settles a second price only if she was shown it" with scenarios {
  with_tool(() => {
    write_file("in/acme.csv", "Code,Price\nA1,6.00\n")
    expect run_command("correct in/acme.csv --cost Price").exit_code == 0

    write_file("in/acme.csv", "Code,Price,Trade -30%\nA1,6.00,4.20\n")
    expect run_command("import in out").exit_code == 1 and costs_from("acme").is_empty()
    expect run_command("correct in/acme.csv --cost 3").exit_code == 0
    expect run_command("import in out").exit_code == 0 and costs_from("acme") == ["4.20"]
  })
}

test "columns that plainly aren't costs raise no question" with scenarios {
  file = """
    Code,Description,Cost,RRP,Net Weight (kg),VAT %,Margin %,ABV %,Discount %,Buying Group
    G1,Pale ale,21.60,32.40,8.40,20.0,33.3,4.5,2.5,North
    G2,Stout,24.00,36.00,8.60,20.0,33.3,5.2,2.5,South
    """
  with_tool(() => {
    write_file("in/acme.csv", file)
    result = run_command("import in out")
    expect result.exit_code == 0
      and result.stdout.lines() == [
        "acme.csv: 2 imported, 0 set aside",
        `  code = "Code", description = "Description", cost = "Cost"`,
        "",
        "There are no questions.",
      ]
  })
}

const net_and_list = "Code,Net Price,Price\nA1,4.00,6.00\n"
const no_sender = "its name doesn't say who sent it"

test "files whose names don't say who sent them are set aside, and asked about" with scenarios {
  with_tool(() => {
    write_file("new/Acme price list Jan 2027.csv", "Code,Description,Cost\nA1,Beans,4.50\n")
    write_file("new/Price list (1).csv", "Code,Net Price,Price\nB1,7.00,9.00\n")
    write_file("new/Price list.csv", net_and_list)
    result = run_command("import new out")
    request = "Can you put the supplier's name in it?"
    expect result.exit_code == 1
      and result.stdout.lines() == [
        "Acme price list Jan 2027.csv: 1 imported, 0 set aside",
        `  code = "Code", description = "Description", cost = "Cost"`,
        "Price list (1).csv: not read, because {no_sender}",
        "Price list.csv: not read, because {no_sender}",
        "",
        "1. Price list (1).csv: This wasn't read, because {no_sender}. {request}",
        "",
        "2. Price list.csv: This wasn't read, because {no_sender}. {request}",
      ]
    expect rows_in("set-aside.csv")[1..]
      == ["Price list (1).csv,all,{no_sender},", "Price list.csv,all,{no_sender},"]
  })
}

test "nothing is remembered for a file whose name doesn't say who sent it" with scenarios {
  with_tool(() => {
    write_file("in/prices.csv", net_and_list)
    expect run_command("correct in/prices.csv {each("--cost Price", "--decimal comma")}")
      == CommandResult {
        exit_code: 2,
        stderr: "pricelist: prices.csv wasn't read, because {no_sender}\n",
      }

    expect read_file(memory_file) is none
  })
}

test "what's remembered under such a name isn't used, and can be forgotten" with scenarios {
  with_tool(() => {
    write_file("in/acme.csv", net_and_list)
    expect run_command("correct in/acme.csv --cost Price").exit_code == 0
    saved = read_file(memory_file) else panic("the correction was saved")
    write_file(memory_file, saved.replace("acme", "price"))

    write_file("new/Price list (1).csv", net_and_list)
    expect run_command("import new out").exit_code == 1 and rows_in("prices.csv").is_empty()
    expect run_command("forget price").exit_code == 0
  })
}

test "a file that can't be read anyway keeps that reason, whatever its name" with scenarios {
  (contents, reason) = each(
    ("PK\u{0}", "it isn't a text file (save a workbook as CSV first)"),
    ("Dear buyer", "no table of prices was found in it"),
  )
  with_tool(() => {
    write_file("in/prices.csv", contents)
    expect run_command("import in out").stdout.lines().last()
      == "1. prices.csv: This wasn't read, because {reason}. Can you replace it, or move it away?"
  })
}

test "a second price is asked about, however few rows have one" with scenarios {
  (rival, filler) = each(("Trade -30%", "POA"), ("Promo", "-"), ("Promo", ""))
  offers = ["4.20", "4.30"] + List.filled(10, filler)
  lines = List.filled_by(offers.size, at => "A{at},6.00,{offers[at]}\n")
  with_tool(() => {
    write_file("in/acme.csv", "Code,Price,{rival}\n{lines.join("")}")
    result = run_command("import in out")
    expect result.exit_code == 1 and rows_in("prices.csv").is_empty()
    expect result.stdout.contains("Which column is the cost? More than one could be.")

    expect run_command("correct in/acme.csv --cost Price").exit_code == 0
    expect run_command("import in out").exit_code == 0
    expect costs_from("acme") == List.filled(12, "6.00")
  })
}

test "corrections that an earlier version saved are still used" with scenarios {
  saved = concat([
    `{"suppliers": {"bolt": {"decimal_mark": "comma", "choices": [{"field": "cost", `,
    `"column": "net", "offer": {"candidates": ["price", "net"], "has_retail_note": false}}]}}}`,
  ])
  with_tool(() => {
    write_file("in/bolt.csv", two_prices)
    write_file(memory_file, saved)
    expect run_command("import in out").exit_code == 0 and costs_from("bolt") == ["4.50", "1.25"]
  })
}

// The first two names are alike, and the last gives no supplier.
table Sender | file: Str          | supplier: Str {
  bolt       | "bolt-2027-01.csv" | "bolt"
  bolt_north | "bolt-north.csv"   | "bolt north"
  nobody     | "price-list.csv"   | "price"
}

type Step = choose(Sender, is_net: Bool) | mark(Sender, Mark) | forget(Sender)
type Steps = List<Step> where it.size <= 5

data Said { is_net: Bool? = none, mark: Mark? = none }

// The costs in `two_prices` for a buyer who has said this. The file contradicts a point.
fn Said.costs(self) -> List<Text> {
  is_net = @is_net else return []
  (plain, with_two_readings) = if is_net { ("4.50", "1.25") } else { ("6.00", "2.00") }
  if @mark == :comma { [plain, with_two_readings] } else { [plain] }
}

test "each supplier's costs follow its own corrections alone" (steps: Steps) with scenarios {
  set_time_limit(120s)
  with_tool(() => {
    for sender in Sender.all { write_file("new/{sender.file}", two_prices) }
    var said = Sender.all.map(_ => Said {})
    for step in steps {
      (sender, command) = match step {
        :choose(who, is_net) =>
          (who, "correct new/{who.file} --cost {if is_net { "Net" } else { "Price" }}")
        :mark(who, mark) => (who, "correct new/{who.file} --decimal {mark.name}")
        :forget(who) => (who, "forget '{who.supplier}'")
      }

      edit own = said[Int(sender)]
      is_refused = sender is :nobody or (step is :forget(_) and own == Said {})
      expect run_command(command).exit_code == if is_refused { 2 } else { 0 }
      if is_refused { continue }
      match step {
        :choose(_, is_net) => own.is_net = is_net
        :mark(_, mark) => own.mark = mark
        :forget(_) => own = Said {}
      }
    }

    expect run_command("import new out").exit_code == 1
    for sender in Sender.all {
      expect costs_from(sender.supplier) == said[Int(sender)].costs()
    }
  })
}

const usual_columns = `  code = "Code", description = "Description", cost = "Price"`

test "costs that a note says are in pence aren't imported as pounds" with scenarios {
  with_tool(() => {
    write_file(
      "in/acme.csv",
      "All prices in pence\nCode,Description,Price\nA1,Beans,450\nA2,Peas,95.5\n",
    )
    write_file("in/bolt.csv", "Code,Description,Price\n,,(p)\nB1,Tea,450\nB2,Rice,210\n")
    write_file(
      "in/cole.csv",
      "Code,Description,Price\nC1,Milk,4.50\nC2,Cream,2.10\nDeposit 20 pence per bottle\n",
    )
    result = run_command("import in out")
    expect result.exit_code == 1
    expect result.stdout.lines() == [
      "acme.csv: 0 imported, 3 set aside",
      usual_columns,
      "bolt.csv: 0 imported, 3 set aside",
      usual_columns,
      "cole.csv: 2 imported, 1 set aside",
      usual_columns,
      "",
      "1. acme.csv: No row came through. Can you see why in set-aside.csv?",
      "",
      "2. bolt.csv: No row came through. Can you see why in set-aside.csv?",
    ]

    reason = "a note says that prices are in pence or cents, which aren't converted"
    expect rows_in("set-aside.csv")[2] == "acme.csv,3,{reason},A1,Beans,450"
  })
}

test "prices that a note says include VAT are asked about" with scenarios {
  with_tool(() => {
    write_file("in/acme.csv", "All prices include VAT\nCode,Description,Price\nA1,Beans,4.50\n")
    write_file("in/bolt.csv", "Code,Description,Price\n,,incl. VAT\nB1,Tea,5.40\n")
    write_file("in/cole.csv", "Prices do not include VAT\nCode,Description,Price\nC1,Milk,4.50\n")
    write_file("in/dale.csv", "RRPs include VAT\nCode,Description,Cost,RRP\nD1,Oats,4.50,6.99\n")
    result = run_command("import in out")
    question = "Which column is the cost? A note in it says that prices include VAT."
    expect result.exit_code == 1
    expect result.stdout.lines() == [
      "acme.csv: 0 imported, 2 set aside",
      "bolt.csv: 0 imported, 2 set aside",
      "cole.csv: 1 imported, 1 set aside",
      usual_columns,
      "dale.csv: 1 imported, 1 set aside",
      `  code = "Code", description = "Description", cost = "Cost"`,
      "",
      "1. acme.csv: {question}",
      `   "Price": 4.50`,
      "       pricelist correct in/acme.csv --cost Price",
      "",
      "2. bolt.csv: {question}",
      `   "Price": 5.40`,
      "       pricelist correct in/bolt.csv --cost Price",
    ]

    expect run_command("correct in/acme.csv --cost Price").exit_code == 0
    expect run_command("import in out").exit_code == 1 and costs_from("acme") == ["4.50"]
  })
}

test "an RRP column doesn't excuse a retail note over a plain price" with scenarios {
  with_tool(() => {
    write_file("in/acme.csv", "Retail price list\nCode,Description,Price,RRP\nA1,Beans,4.50,\n")
    write_file("in/bolt.csv", ",,Retail,\nCode,Description,Price,RRP\nB1,Tea,4.50,4.99\n")
    write_file(
      "in/cole.csv",
      "Trade and retail prices\nCode,Description,Trade price,RRP\nC1,Milk,4.50,6.99\n",
    )
    result = run_command("import in out")
    question = "Which column is the cost? The file's name or a note in it speaks of retail prices."
    expect result.exit_code == 1
    expect result.stdout.lines() == [
      "acme.csv: 0 imported, 2 set aside",
      "bolt.csv: 0 imported, 2 set aside",
      "cole.csv: 1 imported, 1 set aside",
      `  code = "Code", description = "Description", cost = "Trade price"`,
      "",
      "1. acme.csv: {question}",
      `   "Price": 4.50`,
      "       pricelist correct in/acme.csv --cost Price",
      "",
      "2. bolt.csv: {question}",
      `   "Price": 4.50`,
      "       pricelist correct in/bolt.csv --cost Price",
    ]
  })
}

test "a day or a quarter in a file's name doesn't make a new supplier" with scenarios {
  with_tool(() => {
    write_file("new/Depot 1 6-1-27.csv", "Code,Description,Price\nA1,Beans,4.50\n")
    write_file("new/Depot 2 6-1-27.csv", "Code,Description,Price\nA1,Beans,4.60\n")
    write_file("new/Ivor Feb27.csv", "Code,Description,Price\nA1,Beans,4.60\n")
    write_file("new/Q1 2027 Ivor.csv", "Code,Description,Price\nA1,Beans,4.50\n")
    result = run_command("import new out")
    question =
      "An item has two different costs. Is a row wrong, or is an old file still in the folder?"
    expect result.exit_code == 1
    expect result.stdout.lines() == [
      "Depot 1 6-1-27.csv: 1 imported, 0 set aside",
      usual_columns,
      "Depot 2 6-1-27.csv: 1 imported, 0 set aside",
      usual_columns,
      "Ivor Feb27.csv: 0 imported, 1 set aside",
      usual_columns,
      "Q1 2027 Ivor.csv: 0 imported, 1 set aside",
      usual_columns,
      "",
      "1. Ivor Feb27.csv: {question}",
      "   Line 2: A1,Beans,4.60",
      "",
      "2. Q1 2027 Ivor.csv: {question}",
      "   Line 2: A1,Beans,4.50",
    ]
  })
}

test "an answer outlasts the day in a name, and an old name can be forgotten" with scenarios {
  with_tool(() => {
    write_file(memory_file, `{"suppliers": {"acme 6": {"decimal_mark": "comma", "choices": []}}}`)
    write_file("jan/Acme 6 Jan 2027.csv", net_and_list)
    write_file("feb/Acme 3 Feb 2027.csv", net_and_list)
    expect run_command("correct 'jan/Acme 6 Jan 2027.csv' --cost 2").exit_code == 0
    expect run_command("forget 'acme 6'").exit_code == 0
    expect run_command("import feb out").exit_code == 0 and costs_from("acme") == ["4.00"]
  })
}

test "an answer for one retail note doesn't cover another" with scenarios {
  table_alone = "Code,Description,Price\nH1,Beans,6.50\n"
  with_tool(() => {
    write_file("jan/Hart 6 Jan 2027.csv", "Retail orders welcome from 6 Jan 2027\n{table_alone}")
    expect run_command("correct 'jan/Hart 6 Jan 2027.csv' --cost Price")
      == CommandResult { stdout: "Remembered for hart. Run the import again to use it.\n" }

    write_file(
      "feb/Hart 3rd February 2027.csv",
      "RETAIL orders welcome from 3 February 2027!\n{table_alone}",
    )
    expect run_command("import feb out").exit_code == 0 and costs_from("hart") == ["6.50"]

    write_file("mar/Hart 2-3-27.csv", "Retail price list\n{table_alone}")
    result = run_command("import mar out")
    expect result.exit_code == 1
    expect result.stdout.lines() == [
      "Hart 2-3-27.csv: 0 imported, 2 set aside",
      "",
      "1. Hart 2-3-27.csv: Which column is the cost? The file has changed since you last said.",
      `   "Price": 6.50`,
      "       pricelist correct 'mar/Hart 2-3-27.csv' --cost Price",
    ]
  })
}

test "an answer that an earlier version saved doesn't cover a warning" with scenarios {
  saved = concat([
    `{"suppliers": {"acme": {"choices": [{"field": "cost", "column": "price", `,
    `"offer": {"candidates": ["price"], "has_retail_note": true}}]}}}`,
  ])
  with_tool(() => {
    write_file(memory_file, saved)
    write_file("in/acme.csv", "{each("Retail orders welcome", "Inc VAT")}\nCode,Price\nA1,4.50\n")
    expect run_command("import in out").stdout.contains("The file has changed since you last said.")
    expect run_command("correct in/acme.csv --cost Price").exit_code == 0
    expect run_command("import in out").exit_code == 0 and costs_from("acme") == ["4.50"]
  })
}

test "a file's name counts as a note about pence or VAT" with scenarios {
  with_tool(() => {
    write_file("new/Quay inc VAT.csv", "Code,Description,Price\nQ1,Beans,5.40\n")
    write_file("new/Reed in pence.csv", "Code,Description,Price\nR1,Beans,450\n")
    write_file("new/Shaw ex VAT.csv", "Code,Description,Price\nS1,Beans,4.50\n")
    result = run_command("import new out")
    expect result.exit_code == 1
    expect result.stdout.lines() == [
      "Quay inc VAT.csv: 0 imported, 1 set aside",
      "Reed in pence.csv: 0 imported, 1 set aside",
      usual_columns,
      "Shaw ex VAT.csv: 1 imported, 0 set aside",
      usual_columns,
      "",
      "1. Quay inc VAT.csv: Which column is the cost? A note in it says that prices include VAT.",
      `   "Price": 5.40`,
      "       pricelist correct 'new/Quay inc VAT.csv' --cost Price",
      "",
      "2. Reed in pence.csv: No row came through. Can you see why in set-aside.csv?",
    ]
  })
}

test "terms that make no sense are refused, and nothing is saved" with scenarios {
  a_per = "a whole number from 1, or the heading of just one column"
  a_percentage =
    "a percentage from 0 to under 100, with at most two decimals, or the heading of just one column"
  (command, message) = each(
    ("Pike.csv --discount 100", "\"100\" isn't {a_percentage}"),
    ("Pike.csv --discount 5 --vat 17.555", "\"17.555\" isn't {a_percentage}"),
    ("Pike.csv --per 0", "\"0\" isn't {a_per}"),
    ("Pike.csv --per Pack", "\"Pack\" isn't {a_per}"),
    ("Pike.csv --vat price", "\"price\" is the cost's own column"),
    ("Oake.csv --discount 25", "Oake.csv has a question about its columns, so answer that first"),
    ("prices.csv", "prices.csv wasn't read, because {no_sender}"),
  )
  with_tool(() => {
    write_file("Oake.csv", "Code,Description,List price,Net price\nK1,Beans,12.00,9.00\n")
    write_file("Pike.csv", "Code,Description,Price\nP1,Beans,4.50\n")
    write_file("prices.csv", "Code,Description,Price\nP1,Beans,4.50\n")
    expect run_command("terms {command}")
      == CommandResult { exit_code: 2, stderr: "pricelist: {message}\n" }
    expect read_file(memory_file) is none
  })
}

test "whatever fails, terms are saved whole or not at all" with scenarios {
  set_time_limit(120s)
  with_tool(() => {
    expect run_command("terms in/acme.csv --vat 20").exit_code == 0
    check_all_or_nothing("terms in/acme.csv --per Pack --discount 5")
  })
}

test "terms for prices with VAT don't reach a file without that note" with scenarios {
  with_tool(() => {
    write_file("new/acme jan.csv", "All prices include VAT\nCode,Price\nA1,6.00\n")
    expect run_command("terms 'new/acme jan.csv' --vat 20").exit_code == 2
    expect run_command("correct 'new/acme jan.csv' --cost Price").exit_code == 0
    expect run_command("terms 'new/acme jan.csv' --vat 20")
      == CommandResult { stdout: "Remembered for acme. Run the import again to use it.\n" }

    write_file("new/acme feb.csv", "Code,Price\nA2,7.00\n")
    expect run_command("import new out").exit_code == 1 and costs_from("acme") == ["5.00"]
    expect run_command("terms 'new/acme feb.csv'").exit_code == 0
    expect run_command("import new out").exit_code == 0 and costs_from("acme") == ["7.00", "5.00"]
  })
}

// `in_list` and `in_net` are what a list price of 6.00 and a net price of 4.80 come to.
table Deal  | options: Str        | in_list: Str | in_net: Str {
  as_quoted | ""                  | "6.00"       | "4.80"
  discount  | "--discount 25"     | "4.50"       | "3.60"
  by_column | "--per pack"        | "1.00"       | "0.80"
  combined  | "--vat 20% --per 4" | "1.25"       | "1.00"
}

type Move = give(Deal) | choose(is_net: Bool) | forget
type Moves = List<(Bool, Move)> where it.size <= 6

// What she has said to one supplier: which price is her cost, and her terms for each.
data Agreed { is_net: Bool? = none, on_list: Deal? = none, on_net: Deal? = none }

fn Agreed.costs(self) -> List<Text> {
  is_net = @is_net else return []
  has_terms = @on_list is not none or @on_net is not none
  deal = (if not has_terms { some(Deal.as_quoted) } else if is_net { @on_net } else { @on_list })
    else return []
  [if is_net { deal.in_net } else { deal.in_list }]
}

test "a cost has the latest terms for its own supplier and cost column" (moves: Moves)
    with scenarios {
  set_time_limit(120s)
  names = ["bolt", "cog"]
  with_tool(() => {
    var agreed = names.map(_ => Agreed { is_net: false })
    for name in names {
      write_file("new/{name}.csv", "Code;Pack;Price;Net\nB1;6;6.00;4.80\n")
      expect run_command("correct new/{name}.csv --cost Price").exit_code == 0
    }

    for (is_cog, move) in moves {
      name = names[if is_cog { 1 } else { 0 }]
      edit own = agreed[if is_cog { 1 } else { 0 }]
      command = match move {
        :give(deal) => "terms new/{name}.csv {deal.options}"
        :choose(is_net) => "correct new/{name}.csv --cost {if is_net { "Net" } else { "Price" }}"
        :forget => "forget {name}"
      }

      is_refused = own.is_net is none and move is not :choose(_)
      expect run_command(command).exit_code == if is_refused { 2 } else { 0 }
      if is_refused { continue }
      match move {
        :give(deal) => if own.is_net == true { own.on_net = deal } else { own.on_list = deal }
        :choose(is_net) => own.is_net = is_net
        :forget => own = Agreed {}
      }
    }

    has_question = agreed.any(own => own.costs().is_empty())
    expect run_command("import new out").exit_code == if has_question { 1 } else { 0 }
    for at, name in names { expect costs_from(name) == agreed[at].costs() }
  })
}

const terms_question = "What are your terms for this file? It has changed since you gave them."

test "terms are shown, and next month's files use them or wait" with scenarios {
  with_tool(() => {
    write_file(
      "new/Lark Jan 2027.csv",
      """
        Code,Description,Price,Discount %
        L1,Beans,12.00,25
        L2,Peas,6.00,
        L3,Corn,8.00,0.25
        L4,Rice,9.00,ask
        L5,Oats,4.00,12.5%
        """,
    )
    expect run_command("terms 'new/Lark Jan 2027.csv' --discount 'Discount %'")
      == CommandResult { stdout: "Remembered for lark. Run the import again to use it.\n" }

    write_file("new/Moss.csv", "Code,Description,Price,Discount %\nL1,Beans,12.00,25\n")
    january = run_command("import new out")
    expect january.exit_code == 0
    expect january.stdout.lines() == [
      "Lark Jan 2027.csv: 3 imported, 2 set aside",
      usual_columns,
      "  terms: L1 at 12.00, less 25%, costs 9.00",
      "Moss.csv: 1 imported, 0 set aside",
      usual_columns,
      "",
      "There are no questions.",
    ]
    expect rows_in("prices.csv") == [
      "lark,L1,Beans,,9.00,,,Price,Lark Jan 2027.csv,2,12.00,less 25%",
      "lark,L2,Peas,,6.00,,,Price,Lark Jan 2027.csv,3,6.00,less 0%",
      "lark,L5,Oats,,3.50,,,Price,Lark Jan 2027.csv,6,4.00,less 12.5%",
      "moss,L1,Beans,,12.00,,,Price,Moss.csv,2,12.00,",
    ]
    expect rows_in("set-aside.csv")[1]
      == "Lark Jan 2027.csv,4,your terms can't be applied to it,L3,Corn,8.00,0.25"

    write_file(
      "new/Lark Apr 2027.csv",
      "Code;Description;Discount %;Price\nL8;Salt;2,50;0,99\nL1;Beans;10;10,00\n",
    )
    write_file("new/Lark Feb 2027.csv", "Code,Description,Net price,Discount %\nL6,Tea,9.00,25\n")
    write_file("new/Lark Mar 2027.csv", "Code,Description,Price\nL7,Jam,9.00\n")
    april = run_command("import new out")
    expect april.exit_code == 1
    expect april.stdout.lines() == [
      "Lark Apr 2027.csv: 2 imported, 0 set aside",
      usual_columns,
      "  terms: L8 at 0.99, less 2.5%, costs 0.9653",
      "Lark Feb 2027.csv: 0 imported, 1 set aside",
      `  code = "Code", description = "Description", cost = "Net price"`,
      "Lark Jan 2027.csv: 2 imported, 3 set aside",
      usual_columns,
      "  terms: L2 at 6.00, less 0%, costs 6.00",
      "Lark Mar 2027.csv: 0 imported, 1 set aside",
      usual_columns,
      "Moss.csv: 1 imported, 0 set aside",
      usual_columns,
      "",
      "1. Lark Feb 2027.csv: {terms_question}",
      "",
      "2. Lark Mar 2027.csv: {terms_question}",
    ]
  })
}

test "terms in pence release a file, and don't reach one that has lost its note" with scenarios {
  with_tool(() => {
    write_file(
      "new/Nash Jan 2027.csv",
      """
        All prices in pence
        Code;Description;Pack;Price
        N1;Beans;24;1001
        N2;Peas;12;650p
        N3;Corn;12;£6.50
        N4;Rice;;700
        N5;Jam;6;900
        N6;Tea;6;1250
        """,
    )
    expect run_command("terms 'new/Nash Jan 2027.csv' --vat 20 --discount 12,5% --per Pack --pence")
      == CommandResult { stdout: "Remembered for nash. Run the import again to use it.\n" }

    write_file("new/Nash Feb 2027.csv", "Code;Description;Pack;Price\nN7;Oats;12;6.50\n")
    result = run_command("import new out")
    used = `  code = "Code", description = "Description", pack = "Pack", cost = "Price"`
    expect result.exit_code == 1
    expect result.stdout.lines() == [
      "Nash Feb 2027.csv: 0 imported, 1 set aside",
      used,
      "Nash Jan 2027.csv: 4 imported, 3 set aside",
      used,
      "  terms: N1 at 1001.00, in pence, per 24, less 12.5%, less 20% VAT, costs 0.3041",
      "",
      "1. Nash Feb 2027.csv: {terms_question}",
    ]
    expect costs_from("nash") == ["0.3041", "0.395", "1.0938", "1.5191"]
  })
}

fn remembered(supplier: Str) -> CommandResult {
  CommandResult { stdout: "Remembered for {supplier}. Run the import again to use it.\n" }
}

fn write_items(path: Str, items: Str) { write_file(path, "Code,Description,Price\n{items}\n") }

test "a given name keeps a supplier's files together, until it's forgotten" with scenarios {
  with_tool(() => {
    write_items("new/Tarn Jan 2027.csv", "T1,Beans,4.50\nT7,Salt,1.00")
    expect run_command("terms 'new/Tarn Jan 2027.csv' --discount 10") == remembered("tarn")
    expect run_command("supplier Tarn") == remembered("tarn")

    write_items("new/2027-03 TARN_offers.csv", "T3,Corn,2.00")
    write_items("new/North Tarn.csv", "T1,Beans,5.00")
    write_items("new/Tarn 04-2027.csv", "T1,Beans,4.50")
    write_items("new/Tarn Feb 2027 revised.csv", "T2,Peas,3.00")
    write_items("new/Tarnside.csv", "T1,Beans,6.00")
    result = run_command("import new out")
    expect result.exit_code == 0
    expect result.stdout.lines() == [
      "2027-03 TARN_offers.csv: 1 imported, 0 set aside",
      usual_columns,
      "  terms: T3 at 2.00, less 10%, costs 1.80",
      "North Tarn.csv: 1 imported, 0 set aside",
      usual_columns,
      "Tarn 04-2027.csv: 1 imported, 0 set aside",
      usual_columns,
      "  terms: T1 at 4.50, less 10%, costs 4.05",
      "Tarn Feb 2027 revised.csv: 1 imported, 0 set aside",
      usual_columns,
      "  terms: T2 at 3.00, less 10%, costs 2.70",
      "Tarn Jan 2027.csv: 1 imported, 1 set aside",
      usual_columns,
      "  terms: T7 at 1.00, less 10%, costs 0.90",
      "Tarnside.csv: 1 imported, 0 set aside",
      usual_columns,
      "",
      "There are no questions.",
    ]
    expect costs_from("tarn") == ["1.80", "4.05", "2.70", "0.90"]

    expect run_command("supplier Tarn-Hill") == remembered("tarn hill")
    write_items("new/Tarn Hill offers.csv", "H1,Rice,7.25")
    expect run_command("correct 'new/Tarn Hill offers.csv' --decimal point")
      == remembered("tarn hill")

    expect run_command("forget tarn")
      == CommandResult { stdout: "Forgot the corrections for tarn.\n" }
    expect run_command("terms 'new/Tarn Feb 2027 revised.csv' --discount 5")
      == remembered("tarn feb 2027 revised")
    expect run_command("import new out").exit_code == 0
    expect costs_from("tarn") == ["4.50", "1.00"] and costs_from("tarn hill") == ["7.25"]
  })
}

test "a name can be given twice, and forgotten when it's all there is" with scenarios {
  forget = "forget {each("J.Smith", "'j smith'")}"
  with_tool(() => {
    for _ in 0..2 {
      expect run_command("supplier J.Smith") == remembered("j smith")
    }

    expect run_command(forget).exit_code == 0
    expect run_command(forget).exit_code == 2
  })
}

test "a file that a name takes still waits if it warns of VAT" with scenarios {
  with_tool(() => {
    write_items("new/Quay.csv", "Q1,Beans,5.00")
    write_items("new/Quay inc VAT.csv", "Q2,Peas,6.00")
    expect run_command("supplier Quay") == remembered("quay")
    expect run_command("correct new/Quay.csv --cost Price") == remembered("quay")
    expect run_command("terms new/Quay.csv --discount 10") == remembered("quay")
    expect run_command("import new out").stdout.contains("VAT.csv: Which column is the cost?")

    expect run_command("correct 'new/Quay inc VAT.csv' --cost Price") == remembered("quay")
    expect run_command("import new out").stdout.contains("VAT.csv: {terms_question}")

    expect run_command("terms 'new/Quay inc VAT.csv' --vat 20") == remembered("quay")
    expect run_command("import new out").exit_code == 0 and costs_from("quay") == ["5.00", "4.50"]
  })
}

test "what a name hides is back once the name is forgotten" with scenarios {
  with_tool(() => {
    write_items("new/Tarn offers.csv", "T1,Beans,5.00")
    expect run_command("terms 'new/Tarn offers.csv' --discount 10") == remembered("tarn offers")
    expect run_command("supplier Tarn") == remembered("tarn")
    expect run_command("import new out").exit_code == 0 and costs_from("tarn") == ["5.00"]
    expect run_command("forget Tarn").exit_code == 0
    expect run_command("import new out").exit_code == 0 and costs_from("tarn offers") == ["4.50"]
  })
}

test "a name that comes or goes during a command can't split its supplier" with scenarios {
  set_time_limit(120s)
  (first, second) = each(
    ("correct acme-hill-offers.csv --decimal point", "supplier acme-hill"),
    ("terms acme-hill-offers.csv --discount 5", "forget acme"),
  )
  with_tool(() => {
    write_items("acme-hill-offers.csv", "A1,Beans,4.50")
    expect run_command("supplier acme").exit_code == 0
    check_concurrent(first, second)
  })
}
