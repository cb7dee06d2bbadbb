// A linear program for lots that can each be shared among several uses. It has the limits of two
// mixes, each of which starts with no room. It works in floats, so its answer is only a suggestion.
// pivoting.stet has what it shares with simplex.stet, and says where they differ.
import ./pivoting { Basis, PerLimit, dot, extra_room, only, sweep, tolerance }

pub const limit_count = 8

// One thing to do with a lot, each unit of which uses up some of every limit, or gives some back.
pub data Allotment { lot: Size, uses: PerLimit<limit_count> }

// The columns are the caller's allotments, one for what's unused of each lot, and one for the
// unused room in each limit, which comes from a last lot that has no end. Each lot has a key, which
// is the column that has the rest of it. The others have nothing, unless they're in the basis.
type Solver {
  columns: List<Allotment>,
  amounts: List<F64>,
  is_settled: List<Bool>,
  keys: List<Size>,
  basis: Basis<limit_count>,
}

fn Solver.new(lots: [F64], allotments: [Allotment]) -> Solver {
  var columns = copy allotments, amounts = List.filled(allotments.size, 0.0), keys = List<Size>()
  for lot, size in lots + [F64.infinity()] {
    keys.push(columns.size)
    columns.push(Allotment { lot, uses: [0.0; limit_count] })
    amounts.push(size)
  }

  basis: Basis<limit_count> = Basis.new(first_room: columns.size)
  for limit in 0..limit_count {
    columns.push(Allotment { lot: lots.size, uses: only(limit) })
    amounts.push(extra_room(limit))
  }

  is_settled = List.filled(columns.size, false)
  Solver { columns, amounts, is_settled, keys, basis }
}

fn Solver.key_of(self, column: Size) -> Size { @keys[@columns[column].lot] }

fn Solver.prices(self, goal: [F64]) -> PerLimit<limit_count> {
  @basis.prices(column => goal[column] - goal[@key_of(column)])
}

// Returns what it's worth to move a unit into a column from its key.
fn Solver.gain(self, column: Size, goal: [F64], prices: PerLimit<limit_count>) -> F64 {
  key = @key_of(column)
  goal[column] - dot(prices, @columns[column].uses) - (goal[key] - dot(prices, @columns[key].uses))
}

// Returns how much that move takes from each column in the basis.
fn Solver.effects(self, column: Size) -> PerLimit<limit_count> {
  var effects = @basis.effects(@columns[column].uses)
  for slot, freed in @basis.effects(@columns[@key_of(column)].uses) { effects[slot] -= freed }
  effects
}

// Moves as much into a column as can be, which is until another has nothing. Returns whether it
// could.
fn Solver.move(edit self, column: Size) -> Bool {
  var rates = Map.of_pairs([(column, 1.0), (@key_of(column), -1.0)])
  for slot, effect in @effects(column) {
    rates.get_or_insert(@basis.columns[slot], 0.0) -= effect
    rates.get_or_insert(@key_of(@basis.columns[slot]), 0.0) += effect
  }

  var distance = F64.infinity(), emptied = column
  for other, rate in rates {
    reach = max(@amounts[other], 0.0) / -rate
    if rate < -tolerance and reach < distance { (distance, emptied) = (reach, other) }
  }

  if emptied == column { return false }
  for other, rate in rates { @amounts[other] += rate * distance }
  @amounts[emptied] = 0.0

  lot = @columns[emptied].lot
  if @keys[lot] == emptied {
    slot = @basis.columns.find_where(basic => @columns[basic].lot == lot) else {
      @keys[lot] = column
      return true
    }

    @swap_with_key(slot)
  }

  slot = @basis.columns.find(emptied) else panic("it's in the basis by now")
  @basis.pivot(slot, column, @effects(column))
  true
}

// The key has whatever the lot's other columns don't, so its row is their sum with the sign
// changed.
fn Solver.swap_with_key(edit self, slot: Size) {
  lot = @columns[@basis.columns[slot]].lot
  var row = [0.0; limit_count]
  for other, basic in @basis.columns {
    if @columns[basic].lot != lot { continue }
    for limit in 0..limit_count { row[limit] -= @basis.inverse[other][limit] }
  }

  @basis.inverse[slot] = row
  swap(edit @basis.columns[slot], edit @keys[lot])
}

fn Solver.pursue(edit self, goal: [F64]) {
  var prices = @prices(goal)
  sweep(@columns.size, passes_in_order: 0, column => {
    if @is_settled[column] or @basis.columns.has(column) { return false }
    has_moved = @gain(column, goal, prices) > tolerance and @move(column)
    if has_moved { prices = @prices(goal) }
    has_moved
  })

  // A later goal may only fill the columns that make no difference to this one.
  for column in 0..@columns.size {
    if @gain(column, goal, prices) < -tolerance { @is_settled[column] = true }
  }
}

// Returns the amounts that do best by the first goal, with ties decided by the next, and so on. A
// goal gives the worth of a unit of each of the first allotments, and the rest are worth nothing.
// No more lots are divided than there are limits that hold the answer back.
pub fn maximize(lots: [F64], allotments: [Allotment], goals: [List<F64>]) -> List<F64> {
  require allotments.all(allotment => allotment.lot < lots.size)
  require goals.all(goal => goal.size <= allotments.size)

  var solver = Solver(lots, allotments)
  for goal in goals {
    solver.pursue(goal + List.filled(solver.columns.size - goal.size, 0.0))
  }

  // A lot that was divided on the way has to come out exactly whole.
  for lot, size in lots { solver.amounts[solver.keys[lot]] = size }
  for column in solver.basis.columns {
    solver.amounts[solver.key_of(column)] -= solver.amounts[column]
  }

  copy solver.amounts[..allotments.size]
}
