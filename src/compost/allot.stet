// A linear program like simplex.stet's, for lots that can each be shared among several uses. It has
// the limits of two mixes, each of which starts with no room. Its answer is only a suggestion too.
import random

pub const limit_count = 8

pub type PerLimit = [F64; limit_count]

// One thing to do with a lot, each unit of which uses up some of every limit, or gives some back.
pub data Column { lot: Size, uses: PerLimit }

const tolerance = 1e-9

// A pass visits every column, and a few dozen are usual. This only ends a cycle.
const max_passes = 1_000

// The columns are the caller's, one for what's unused of each lot, and one for the unused room in
// each limit, which comes from a last lot that has no end. Each lot has a key, which is the column
// that has the rest of it. The others have nothing, unless they're in the basis.
type Solver {
  columns: List<Column>,
  amounts: List<F64>,
  is_settled: List<Bool> = [],
  keys: List<Size> = [],
  basis: [Size; limit_count] = [0; limit_count],
  inverse: [PerLimit; limit_count] = [[0.0; limit_count]; limit_count],
}

fn dot(a: PerLimit, b: PerLimit) -> F64 {
  var total = 0.0
  for limit in 0..limit_count { total += a[limit] * b[limit] }
  total
}

fn Solver.add(edit self, column: Column, amount: F64) -> Size {
  @columns.push(column)
  @amounts.push(amount)
  @columns.size - 1
}

fn Solver.new(lots: [F64], columns: [Column]) -> Solver {
  var solver = Solver { columns: copy columns, amounts: List.filled(columns.size, 0.0) }
  for lot, size in lots + [F64.infinity()] {
    key = solver.add(Column { lot, uses: [0.0; limit_count] }, size)
    solver.keys.push(key)
  }

  // A slightly different extra for each limit breaks ties, on which the method could cycle.
  for limit in 0..limit_count {
    solver.inverse[limit][limit] = 1.0
    room = Column { lot: lots.size, uses: solver.inverse[limit] }
    solver.basis[limit] = solver.add(room, 1e-8 * F64(limit + 2).sqrt())
  }

  solver.is_settled = List.filled(solver.columns.size, false)
  solver
}

fn Solver.key_of(self, column: Size) -> Size { @keys[@columns[column].lot] }

// Returns what a unit of each limit is worth to the goal.
fn Solver.prices(self, goal: [F64]) -> PerLimit {
  var prices = [0.0; limit_count]
  for slot, column in @basis {
    worth = goal[column] - goal[@key_of(column)]
    for limit in 0..limit_count { prices[limit] += worth * @inverse[slot][limit] }
  }

  prices
}

// Returns what it's worth to move a unit into a column from its key.
fn Solver.gain(self, column: Size, goal: [F64], prices: PerLimit) -> F64 {
  key = @key_of(column)
  goal[column] - dot(prices, @columns[column].uses) - (goal[key] - dot(prices, @columns[key].uses))
}

// Returns how much that move takes from each column in the basis.
fn Solver.effects(self, column: Size) -> PerLimit {
  (own, key) = (@columns[column].uses, @columns[@key_of(column)].uses)
  var effects = [0.0; limit_count]
  for slot, row in @inverse { effects[slot] = dot(row, own) - dot(row, key) }
  effects
}

// Moves as much into a column as can be, which is until another has nothing. Returns whether it
// could.
fn Solver.move(edit self, column: Size) -> Bool {
  var rates = Map.of_pairs([(column, 1.0), (@key_of(column), -1.0)])
  for slot, effect in @effects(column) {
    rates.get_or_insert(@basis[slot], 0.0) -= effect
    rates.get_or_insert(@key_of(@basis[slot]), 0.0) += effect
  }

  var distance = F64.infinity(), emptied = column
  for other, rate in rates {
    reach = max(@amounts[other], 0.0) / -rate
    if rate < -tolerance and reach < distance { (distance, emptied) = (reach, other) }
  }

  if emptied == column { return false }
  for other, rate in rates { @amounts[other] += rate * distance }
  @amounts[emptied] = 0.0

  lot = @columns[emptied].lot
  if @keys[lot] == emptied {
    slot = @basis.find_where(basic => @columns[basic].lot == lot) else {
      @keys[lot] = column
      return true
    }

    @swap_with_key(slot)
  }

  @pivot(@basis.find(emptied) else panic("it's in the basis by now"), column)
  true
}

// The key has whatever the lot's other columns don't, so its row is their sum with the sign
// changed.
fn Solver.swap_with_key(edit self, slot: Size) {
  lot = @columns[@basis[slot]].lot
  var row = [0.0; limit_count]
  for other, basic in @basis {
    if @columns[basic].lot != lot { continue }
    for limit in 0..limit_count { row[limit] -= @inverse[other][limit] }
  }

  @inverse[slot] = row
  swap(edit @basis[slot], edit @keys[lot])
}

fn Solver.pivot(edit self, slot: Size, column: Size) {
  effects = @effects(column)
  var row = @inverse[slot]
  for edit entry in row { entry /= effects[slot] }
  for other in 0..limit_count {
    for limit in 0..limit_count { @inverse[other][limit] -= effects[other] * row[limit] }
  }

  @inverse[slot] = row
  @basis[slot] = column
}

// The columns are visited in a shuffled order, which is the same every time. In their own order, a
// pass might only fill one or two.
fn Solver.pursue(edit self, goal: [F64]) {
  var prices = @prices(goal), order = List.filled_by(@columns.size, column => column)
  var rng = random.new(0)
  rng.shuffle(edit order)
  for _ in 0..max_passes {
    var has_moved = false
    for column in order {
      if @is_settled[column] or @basis.has(column) { continue }
      if @gain(column, goal, prices) > tolerance and @move(column) {
        has_moved = true
        prices = @prices(goal)
      }
    }

    if not has_moved { break }
  }

  // A later goal may only fill the columns that make no difference to this one.
  for column in order {
    if @gain(column, goal, prices) < -tolerance { @is_settled[column] = true }
  }
}

// Returns the amounts that do best by the first goal, with ties decided by the next, and so on. A
// goal gives the worth of a unit of each of the first columns, and the rest are worth nothing. No
// more lots are divided than there are limits that hold the answer back.
pub fn maximize(lots: [F64], columns: [Column], goals: [List<F64>]) -> List<F64> {
  require columns.all(column => column.lot < lots.size)
  require goals.all(goal => goal.size <= columns.size)

  var solver = Solver(lots, columns)
  for goal in goals {
    solver.pursue(goal + List.filled(solver.columns.size - goal.size, 0.0))
  }

  // A lot that was divided on the way has to come out exactly whole.
  for lot, size in lots { solver.amounts[solver.keys[lot]] = size }
  for column in solver.basis {
    solver.amounts[solver.key_of(column)] -= solver.amounts[column]
  }

  copy solver.amounts[..columns.size]
}
