// Reads the second cell of each line, and gives its amount or the name of its problem.
fn read_all(
  lines: [Str],
  separator: Str = ";",
  stated_mark: Mark? = none,
  title: Str = "Cost",
) -> List<Text> {
  body = lines.map(line => line.split_text(separator).map(cell => Text(cell)))
  column = columns.describe(title, body.map(cells => cells[1]))
  reader = Reader.new(body, 1, column, separator, stated_mark)
  body.map(cells => money.format(reader.read(cells).amount) catch problem { Text(problem.name) })
}

test "a cost has to be a price above zero" {
  expect read_all(["a;4,50", "b;", "c;POA", "d;0,00", "e;-1,00"])
    == ["4.50", "blank", "unreadable", "zero", "unreadable"]
}

test "a cost with two readings waits for the buyer, whatever the other rows show" {
  expect read_all(["a;4.50", "b;1,250"]) == ["4.50", "needs_mark"]
  expect read_all(["a;4.50", "b;1,250"], stated_mark: :point) == ["4.50", "1250.00"]
  expect read_all(["a;4,50", "b;1,250"], stated_mark: :comma) == ["4.50", "1.25"]
}

test "a supplier who changes to commas is asked about again" {
  expect read_all(["a;4,50", "b;1,250"], stated_mark: :point) == ["4.50", "needs_mark"]
}

test "no answer helps a file that uses both marks" {
  expect read_all(["a;4,50", "b;4.50", "c;1,250"], stated_mark: each(none, Mark.point, Mark.comma))
    == ["4.50", "4.50", "mixed_marks"]
}

test "either half of a split number is held, unless the supplier uses points" {
  lines = ["a,12,50", "0,45,x", "c,12,5012345678900", "d,12,13.50", "e,12,"]
  expect read_all(lines, ",") == ["needs_mark", "needs_mark", "12.00", "12.00", "12.00"]
  expect read_all(lines, ",", :comma) == ["split", "split", "12.00", "12.00", "12.00"]
  expect read_all(lines, ",", :point) == ["12.00", "45.00", "12.00", "12.00", "12.00"]
}

test "a cost that seems to have lost its comma is held" {
  expect read_all(["a;4,50", "b;3,20", "c;450", "d;450,00", "e;45"])
    == ["4.50", "3.20", "lost_mark", "450.00", "45.00"]
  expect read_all(["a;4,50", "b;450", "c;500"]) == ["4.50", "450.00", "500.00"]
}

test "the heading's unit of money counts" {
  expect read_all(["a;45"], title: "Cost (pence)") == ["in_pence"]
  expect read_all(["a;£4.50", "b;€4.50"], title: "Cost GBP") == ["4.50", "two_currencies"]
  expect read_all(["a;$4.50"], title: "Cost USD") == ["4.50"]
}

test "a cost that's headed as pence is held, though a word follows" {
  expect read_all(["a;450"], title: "Cost (p) each") == ["in_pence"]
}
