const commas = Dialect { separator: ",", quote: "\"" }

fn cells_of(lines: [Text]) -> List<List<Text>> { split(lines, commas).map(row => row.cells) }

test "cells are unquoted and tidied" {
  expect cells_of([`a, "b, ""c""",  d `, "e\u{a0} f,12\" pizza"])
    == [["a", `b, "c"`, "d"], ["e f", `12" pizza`]]
}

test "a row knows its lines, and blank ones are skipped" {
  expect split(["", `a,"two`, `lines",1`, " ", "b,c,2"], commas) == [
    Row { start: 1, end: 3, cells: ["a", "two lines", "1"] },
    Row { start: 4, end: 5, cells: ["b", "c", "2"] },
  ]
}

test "a quote that's never closed spoils only its own line" {
  expect cells_of([`a,"open,1`, `b,"x",2`, `c,"open,3`, "d,y,4"])
    == [[], ["b", "x", "2"], [], ["d", "y", "4"]]
}

test "two stray quotes don't give one item another's cost" {
  expect split([`a,"Pizza,1.00`, `b,Tray 10",9.00`], commas)
    == [Row { start: 0, end: 2, cells: [] }]
}

test "an answer that drops or invents a line is refused" {
  PythonCsv.split.answer_next(:ok([Record { line_count: each(0, 1, 3), cells: ["a"] }]))
  expect split(["a", "b"], commas) fails NotSplit {}
}

table Piece | text: Str {
  word      | "a"
  comma     | ","
  quote     | "\""
  space     | " "
}

test "Python accounts for every line of any text" (pieces: List<List<Piece>>) {
  _ = split(pieces.map(line => line.map(piece => piece.text).join("")), commas)
}
