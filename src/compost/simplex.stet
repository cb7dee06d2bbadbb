// A linear program with five limits and any number of bounded amounts, solved by the revised
// simplex method. It works in floats, so its answer is only a suggestion, for the caller to check.
import random

pub const limit_count = 5

pub type PerLimit = [F64; limit_count]

// An amount from 0 to `most`, each unit of which uses up some of every limit, or gives some back.
pub data Column { uses: PerLimit, most: F64 }

const tolerance = 1e-9

// A pass visits every column, and a few dozen are usual. This only ends a cycle.
const max_passes = 1_000

// If the columns that use a limit all come before those that give it back, a pass only fills one or
// two. So after this many, they're visited in a shuffled order, which is the same every time.
const passes_in_order = 100

// The columns are the caller's, and then one for the unused room in each limit. Those in the basis
// may have any amount, and each of the rest is at one of its bounds.
type Solver {
  columns: List<Column>,
  amounts: List<F64>,
  is_settled: List<Bool>,
  basis: [Size; limit_count],
  inverse: [PerLimit; limit_count],
}

fn dot(a: PerLimit, b: PerLimit) -> F64 {
  var total = 0.0
  for limit in 0..limit_count { total += a[limit] * b[limit] }
  total
}

fn Solver.new(columns: [Column], room: PerLimit) -> Solver {
  var solver = Solver {
    columns: copy columns,
    amounts: List.filled(columns.size, 0.0),
    is_settled: columns.map(column => column.most == 0.0) + List.filled(limit_count, false),
    basis: [0; limit_count],
    inverse: [[0.0; limit_count]; limit_count],
  }

  for limit in 0..limit_count {
    solver.inverse[limit][limit] = 1.0
    solver.basis[limit] = solver.columns.size
    solver.columns.push(Column { uses: solver.inverse[limit], most: F64.infinity() })

    // A slightly different extra for each limit breaks ties, on which the method could cycle.
    solver.amounts.push(room[limit] + 1e-8 * F64(limit + 2).sqrt())
  }

  solver
}

// Returns what a unit of each limit is worth to the goal.
fn Solver.prices(self, goal: [F64]) -> PerLimit {
  var prices = [0.0; limit_count]
  for slot, column in @basis {
    for limit in 0..limit_count { prices[limit] += goal[column] * @inverse[slot][limit] }
  }

  prices
}

// Moves a column off its bound, until it reaches its other one or one in the basis reaches a bound.
// Returns whether it could.
fn Solver.move(edit self, column: Size, direction: F64) -> Bool {
  var effects = [0.0; limit_count]
  for slot, row in @inverse { effects[slot] = dot(row, @columns[column].uses) }

  var distance = @columns[column].most
  var blocker: (Size, F64)? = none
  for slot, basic in @basis {
    if effects[slot].abs() <= tolerance { continue }
    rate = -direction * effects[slot]
    bound = if rate > 0.0 { @columns[basic].most } else { 0.0 }
    reach = max((bound - @amounts[basic]) / rate, 0.0)
    if reach < distance {
      distance = reach
      blocker = (slot, bound)
    }
  }

  if distance == F64.infinity() { return false }
  @amounts[column] += direction * distance
  for slot in 0..limit_count {
    @amounts[@basis[slot]] -= direction * effects[slot] * distance
  }

  if blocker is some((slot, bound)) {
    @amounts[@basis[slot]] = bound
    @pivot(slot, column, effects)
  }

  true
}

fn Solver.pivot(edit self, slot: Size, column: Size, effects: PerLimit) {
  @basis[slot] = column
  var row = @inverse[slot]
  for edit entry in row { entry /= effects[slot] }
  for other in 0..limit_count {
    for limit in 0..limit_count { @inverse[other][limit] -= effects[other] * row[limit] }
  }

  @inverse[slot] = row
}

fn Solver.pursue(edit self, goal: [F64]) {
  var prices = @prices(goal), order = List.filled_by(@columns.size, column => column)
  for pass in 0..max_passes {
    if pass == passes_in_order {
      var rng = random.new(0)
      rng.shuffle(edit order)
    }

    var has_moved = false
    for column in order {
      if @is_settled[column] or @basis.has(column) { continue }
      direction = if @amounts[column] == 0.0 { 1.0 } else { -1.0 }
      gain = goal[column] - dot(prices, @columns[column].uses)
      if gain * direction > tolerance and @move(column, direction) {
        has_moved = true
        prices = @prices(goal)
      }
    }

    if not has_moved { break }
  }

  // A later goal may only move the columns that make no difference to this one.
  for column in 0..@columns.size {
    gain = goal[column] - dot(prices, @columns[column].uses)
    if gain.abs() > tolerance { @is_settled[column] = true }
  }
}

// Returns the amounts that do best by the first goal, with ties decided by the next, and so on. A
// goal gives the worth of a unit of each column. At most five amounts are between their bounds.
pub fn maximize(columns: [Column], room: PerLimit, goals: [List<F64>]) -> List<F64> {
  require room.all(left => left >= 0.0), goals.all(goal => goal.size == columns.size)

  var solver = Solver(columns, room)
  for goal in goals { solver.pursue(goal + List.filled(limit_count, 0.0)) }
  copy solver.amounts[..columns.size]
}
