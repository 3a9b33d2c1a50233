// Gives each field its own column so that the total gain is greatest, and says how clear that is.
import graph

// What a field gains by having a column. It never gets one that gains it nothing.
pub type Gain = Int where 0 <= it <= 100

pub data Pick {
  column: Size,
  lead: Int,  // How much worse the best assignment would be without this pairing.
}

// gains[field][column] is that pairing's gain. The result has an entry for each field.
pub fn solve(gains: [List<Gain>]) -> List<Pick?> {
  claim result.size == gains.size

  columns = best_columns(gains)
  best_total = total(gains, columns)
  List.filled_by(gains.size, field => {
    column = try columns[field]
    var without = copy gains
    without[field][column] = 0
    Pick { column, lead: best_total - total(without, best_columns(without)) }
  })
}

fn best_columns(gains: [List<Gain>]) -> List<Size?> {
  width = gains.first()?.size else return []
  costs = gains.flat_map(row => row.map(gain => u32(100 - gain)))
  chosen = graph.min_cost_assignment(gains.size, width, costs)
  List.filled_by(gains.size, field => {
    column = Int(try chosen[field])
    if gains[field][column] > 0 { column } else { none }
  })
}

fn total(gains: [List<Gain>], columns: [Size?]) -> Int {
  var sum = 0
  for field, column in columns {
    if column is some(at) { sum += gains[field][at] }
  }

  sum
}
