fn guess(separator: Str, quote: Str = "\"") {
  PythonCsv.sniff.answer_next(:ok(Dialect { separator, quote }))
}

test "Sniffer's guess is kept when the rows agree with it" {
  separator = each(",", ";", "\t", "|", "~", ":")
  sheet = read("Code_Name_Cost\nA1_Beans_4.50\nA2_Peas_3.20\n".replace("_", separator))
  expect sheet.body() == [["A1", "Beans", "4.50"], ["A2", "Peas", "3.20"]]
  expect PythonCsv.split.calls.size == 1
}

test "a wrong guess is put right" {
  guess(each(",", "\t", ":"))
  sheet = read("Dear buyer, note: new prices\nCode;Name;Cost\nA1;Beans, baked;4,50\nA2;Peas;3,20")
  expect sheet.body() == [["A1", "Beans, baked", "4,50"], ["A2", "Peas", "3,20"]]
}

test "decimal commas aren't taken for separators, though they give equal widths" {
  guess(",")
  expect read("A1;1,5;12,50\nA2;2,5;13,00").body()
    == [["A1", "1,5", "12,50"], ["A2", "2,5", "13,00"]]
}

test "apostrophes aren't taken for quotes" {
  guess(",", "'")
  sheet = read("Code,Name,Cost\nA1,'Tis tea,4.50\nA2,\"Peas, mushy\",3.20")
  expect sheet.body() == [["A1", "'Tis tea", "4.50"], ["A2", "Peas, mushy", "3.20"]]
}

test "a file is read even if Sniffer has no guess" {
  PythonCsv.sniff.answer_next(each(:ok(none), :timed_out))
  expect read("Code,Name,Cost\nA1,'Peas, mushy',3.20").body() == [["A1", "Peas, mushy", "3.20"]]
}

test "a file with no table is refused" {
  expect read(each("", "\n\n", "Dear buyer, our list will follow.")) fails NoTable {}
}

test "the wrong quote mark is put right even when the shapes agree" {
  guess("\t", "'")
  expect read("Code\tName\tCost\nA1\tRock 'n' roll\t1\nA2\t\"12\"\" pizza\"\t2").body()
    == [["A1", "Rock 'n' roll", "1"], ["A2", "12\" pizza", "2"]]
  guess(",")
  expect read("Code,Name,Cost\n'A1','Tea',1").body() == [["A1", "Tea", "1"]]
}
