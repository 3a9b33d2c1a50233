fn fates_of(files: [(Str, Str)]) -> List<Text> {
  entries = files.flat_map(((name, rows)) => {
    copy intake.take_in(name, "Code;Pack;Cost\n{rows}").entries[1..]
  })

  set_aside_repeats(entries).map(entry => name_of(entry.fate))
}

fn name_of(fate: Fate) -> Text {
  if fate is :set_aside(reason) { "{reason}" } else { "imported" }
}

test "an item that's repeated at the same cost comes through once" {
  expect fates_of([("a.csv", "A;6;1.50\nA;6;1,5")]) == ["imported", "repeat"]
}

test "an item with two costs doesn't come through" {
  expect fates_of([
    ("a jan.csv", "A;6;1.50\nA;6;1.50"),
    ("a feb.csv", "A;6;{each("1.60", "€1.50")}"),
  ]) == ["two_costs", "two_costs", "two_costs"]
}

test "another pack size or another supplier is another item" {
  expect fates_of([("a.csv", "A;6;1.50\nA;12;2.80"), ("b.csv", "A;6;1.60")])
    == ["imported", "imported", "imported"]
}
