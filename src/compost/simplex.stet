// A linear program with five limits and any number of bounded amounts, solved by the revised
// simplex method. It works in floats, so its answer is only a suggestion, for the caller to check.
// pivoting.stet has what it shares with allot.stet, and says where they differ.
import ./pivoting { Basis, PerLimit, dot, extra_room, only, sweep, tolerance }

pub const limit_count = 5

// An amount from 0 to `most`, each unit of which uses up some of every limit, or gives some back.
pub data Column { uses: PerLimit<limit_count>, most: F64 }

// The columns are the caller's, and then one for the unused room in each limit. Those in the basis
// may have any amount, and each of the rest is at one of its bounds.
type Solver {
  columns: List<Column>,
  amounts: List<F64>,
  is_settled: List<Bool>,
  basis: Basis<limit_count>,
}

fn Solver.new(columns: [Column], room: PerLimit<limit_count>) -> Solver {
  var solver = Solver {
    columns: copy columns,
    amounts: List.filled(columns.size, 0.0),
    is_settled: columns.map(column => column.most == 0.0) + List.filled(limit_count, false),
    basis: Basis.new(first_room: columns.size),
  }

  for limit in 0..limit_count {
    solver.columns.push(Column { uses: only(limit), most: F64.infinity() })
    solver.amounts.push(room[limit] + extra_room(limit))
  }

  solver
}

fn Solver.prices(self, goal: [F64]) -> PerLimit<limit_count> {
  @basis.prices(column => goal[column])
}

// Returns what it's worth to add a unit to a column.
fn Solver.gain(self, column: Size, goal: [F64], prices: PerLimit<limit_count>) -> F64 {
  goal[column] - dot(prices, @columns[column].uses)
}

// Moves a column off its bound, until it reaches its other one or one in the basis reaches a bound.
// Returns whether it could.
fn Solver.move(edit self, column: Size, direction: F64) -> Bool {
  effects = @basis.effects(@columns[column].uses)
  var distance = @columns[column].most
  var blocker: (Size, F64)? = none
  for slot, basic in @basis.columns {
    if effects[slot].abs() <= tolerance { continue }
    rate = -direction * effects[slot]
    bound = if rate > 0.0 { @columns[basic].most } else { 0.0 }
    reach = max((bound - @amounts[basic]) / rate, 0.0)
    if reach < distance {
      distance = reach
      blocker = (slot, bound)
    }
  }

  if distance == F64.infinity() { return false }
  @amounts[column] += direction * distance
  for slot in 0..limit_count {
    @amounts[@basis.columns[slot]] -= direction * effects[slot] * distance
  }

  if blocker is some((slot, bound)) {
    @amounts[@basis.columns[slot]] = bound
    @basis.pivot(slot, column, effects)
  }

  true
}

fn Solver.pursue(edit self, goal: [F64]) {
  var prices = @prices(goal)
  sweep(@columns.size, passes_in_order: 100, column => {
    if @is_settled[column] or @basis.columns.has(column) { return false }
    direction = if @amounts[column] == 0.0 { 1.0 } else { -1.0 }
    has_moved = @gain(column, goal, prices) * direction > tolerance and @move(column, direction)
    if has_moved { prices = @prices(goal) }
    has_moved
  })

  // A later goal may only move the columns that make no difference to this one.
  for column in 0..@columns.size {
    if @gain(column, goal, prices).abs() > tolerance { @is_settled[column] = true }
  }
}

// Returns the amounts that do best by the first goal, with ties decided by the next, and so on. A
// goal gives the worth of a unit of each column. At most five amounts are between their bounds.
pub fn maximize(columns: [Column], room: PerLimit<limit_count>, goals: [List<F64>]) -> List<F64> {
  require room.all(left => left >= 0.0), goals.all(goal => goal.size == columns.size)

  var solver = Solver(columns, room)
  for goal in goals { solver.pursue(goal + List.filled(limit_count, 0.0)) }
  copy solver.amounts[..columns.size]
}
