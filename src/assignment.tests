test "a field gives up its favorite column if that's better overall" {
  expect solve([[60, 50], [55, 0]]) == [Pick { column: 1, lead: 45 }, Pick { column: 0, lead: 45 }]
}

test "a tie has no lead, and a field with no gain has no column" {
  expect solve([[40, 40, 0], [0, 0, 0]]) is [some(Pick { lead: 0, .. }), none]
}

// Tries every assignment.
fn best_total_slowly(gains: [List<Gain>], taken: [Int]) -> Int {
  row = gains.first() else return 0
  var best = best_total_slowly(gains[1..], taken)
  for column, gain in row {
    if not taken.has(column) {
      best = max(best, gain + best_total_slowly(gains[1..], taken + [column]))
    }
  }

  best
}

type Width = Int where 1 <= it <= 5

test "it matches trying every assignment" (table_of_gains: [[Gain; 5]; 4], width: Width) {
  gains = table_of_gains.map(row => copy row[..width])
  best = best_total_slowly(gains, [])
  var sum = 0, taken = Set<Int>()
  for field, picked in solve(gains) {
    pick = picked else continue
    expect not taken.has(pick.column)
    taken.add(pick.column)
    sum += gains[field][pick.column]

    var without = copy gains
    without[field][pick.column] = 0
    expect pick.lead == best - best_total_slowly(without, [])
  }

  expect sum == best
}
