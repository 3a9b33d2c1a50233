fn offer_of(keys: [Text]) -> Offer { Offer { candidates: keys, has_retail_note: false } }

fn cost_is(key: Str, among: [Text]) -> Choice {
  Choice { field: :cost, column: key, offer: offer_of(among) }
}

fn after(choices: [Choice]) -> Corrections {
  var memory = Memory.empty()
  for choice in choices { memory.correct("acme", [choice], none) }
  memory.about("acme")
}

fn Corrections.cost_among(self, keys: [Text]) -> Recall { @recall(:cost, keys, offer_of(keys)) }

test "a choice follows its column when it moves, or when a rival goes" {
  known = after([cost_is("net", ["list", "net"])])
  expect known.cost_among(["net", "list"]) == :chosen(0) and known.cost_among(["net"]) == :chosen(0)
  expect known.recall(:code, ["net"], offer_of([])) == :never_asked
}

test "a choice is outdated by a new rival, a new retail note, or the loss of its column" {
  known = after([cost_is("net", ["list", "net"])])
  expect known.cost_among(["list", "net", "new net"]) == :outdated
  expect known.cost_among(["list"]) == :outdated
  expect known.recall(:cost, ["net"], Offer { candidates: ["net"], has_retail_note: true })
    == :outdated
}

test "she can change her mind" {
  known = after([cost_is("list", ["list", "net"]), cost_is("net", ["net", "list"])])
  expect known.cost_among(["list", "net"]) == :chosen(1) and known.choices.size == 1
}

test "two kinds of file keep their own choices" {
  known = after([cost_is("a", ["a", "b", "c"]), cost_is("b", ["a", "b"])])
  expect known.cost_among(["a", "b", "c"]) == :chosen(0)
    and known.cost_among(["a", "b"]) == :chosen(1)
}

test "a column is taken from the field that had it" {
  known = after([cost_is("a", ["a"]), Choice { field: :pack, column: "a", offer: offer_of([]) }])
  expect known.cost_among(["a"]) == :never_asked
}

test "a decimal mark is kept until she gives another" {
  var memory = Memory.empty()
  memory.correct("acme", [], :comma)
  memory.correct("acme", [cost_is("a", ["a"])], none)
  expect memory.about("acme").decimal_mark == :comma and memory.about("bolt") == Corrections {}
}
