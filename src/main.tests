// These tests run the real main, and the real Python, on a simulated machine.
import csv
import server/scenarios { CommandResult, read_file, run_command, write_file }

const acme = "Acme Ltd\nSKU;Name;Pack;Trade;RRP\nA1;Beans;12;8,40 €;0,99\nA2;Peas;6;POA;0,89\n"

fn with_tool(scene: fn()) {
  scenarios.run(main, autostart: false, files: [("in/acme.csv", acme)], scene)
}

// The rows of one of the tables, without its headings, and with a comma between cells.
fn rows_in(name: Str) -> List<Text> {
  text = read_file("out/{name}") else panic("the import wrote {name}")
  (csv.rows(text, ',') catch _ { panic("{name} is valid CSV") })[1..].map(cells => cells.join(","))
}

test "a folder becomes a price list, and rows that are set aside" with scenarios {
  with_tool(() => {
    write_file("in/bolt 2027-01.txt", "Cost\tCode\n1.5\tB1\n")
    write_file("in/.DS_Store", [0])
    result = run_command("import in out")
    expect result.exit_code == 0
    expect result.stdout.lines()[..4] == [
      "acme.csv: 1 imported, 2 set aside",
      `  code = "SKU", description = "Name", pack = "Pack", cost = "Trade"`,
      "bolt 2027-01.txt: 1 imported, 0 set aside",
      `  code = "Code", cost = "Cost"`,
    ]
    expect rows_in("prices.csv")
      == ["acme,A1,Beans,12,8.40,EUR,,Trade,acme.csv,3", "bolt,B1,,,1.50,,,Cost,bolt 2027-01.txt,2"]
    expect rows_in("set-aside.csv") == [
      "acme.csv,1,it's above the table,Acme Ltd",
      "acme.csv,2,it's a row of headings,SKU;Name;Pack;Trade;RRP",
      "acme.csv,4,the cost isn't a plain price,A2;Peas;6;POA;0,89",
      "bolt 2027-01.txt,1,it's a row of headings,Cost\tCode",
    ]
  })
}

test "a file that can't be read is reported, and doesn't stop the rest" with scenarios {
  with_tool(() => {
    write_file("in/book.xlsx", ['P', 'K', 0])
    write_file("in/letter.txt", "Dear buyer")
    write_file("in/old/acme.csv", acme)
    expect run_command("import in out").exit_code == 1
    expect rows_in("prices.csv").size == 1
    expect rows_in("set-aside.csv")[3..] == [
      "book.xlsx,all,it isn't a text file (save a workbook as CSV first),",
      "letter.txt,all,no table of prices was found in it,",
      "old,all,it couldn't be opened: it's a folder,",
    ]
  })
}

test "a supplier's cell can't run as a formula" with scenarios {
  with_tool(() => {
    write_file("in/acme.csv", "Code,Name,Cost\nA1,=1+1,4.50\n")
    _ = run_command("import in out")
    expect rows_in("prices.csv")[0].contains("'=1+1")
  })
}

test "nothing is written among the suppliers' files, or for a wrong folder" with scenarios {
  with_tool(() => {
    expect run_command("import in {each("in", "in/out")}") == CommandResult {
      exit_code: 2,
      stderr: "pricelist: OUT has to be outside the suppliers' folder\n",
    }

    expect run_command("import nowhere out")
      == CommandResult { exit_code: 2, stderr: "pricelist: \"nowhere\": no such file or folder\n" }
    expect read_file("in/prices.csv") is none and read_file("out/prices.csv") is none
  })
}

test "last month's file left in the folder doesn't give an item two costs" with scenarios {
  with_tool(() => {
    write_file("in/acme 2026-12.csv", acme.replace("8,40", "8,10"))
    expect run_command("import in out").stdout.contains("acme.csv: 0 imported, 3 set aside")
    expect rows_in("prices.csv").is_empty()
  })
}
