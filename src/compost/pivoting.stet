// The parts of the revised simplex method that simplex.stet and allot.stet share. Each of those
// solves a linear program with a few limits and many columns. They differ in these ways:
//
// - In simplex.stet, each column has a bound of its own, so one outside the basis is empty or full,
//   and can move either way. In allot.stet, several columns share a lot, so one only grows at the
//   cost of its lot's key. That's why each has its own `gain`, `move` and rule for settling.
// - simplex.stet first visits the columns in their own order, and allot.stet shuffles them at once.
//   The order decides which of two equally good answers is found, so a change to it, or using one
//   solver for the other's job, would change proposals.
import random

// A number for each of n limits.
pub type PerLimit<n> = [F64; n]

internal const tolerance = 1e-9

// A pass visits every column, and a few dozen are usual. This only ends a cycle.
const max_passes = 1_000

internal fn dot<n>(a: PerLimit<n>, b: PerLimit<n>) -> F64 {
  var total = 0.0
  for limit in 0..n { total += a[limit] * b[limit] }
  total
}

// A slightly different extra for each limit breaks ties, on which the method could cycle.
internal fn extra_room(limit: Size) -> F64 { 1e-8 * F64(limit + 2).sqrt() }

// What's used by the column that stands for the unused room in a limit.
internal fn only<n>(limit: Size) -> PerLimit<n> {
  var uses = [0.0; n]
  uses[limit] = 1.0
  uses
}

// The columns that may have any amount, with a slot for each limit, and the inverse of their uses.
internal data Basis<n> { columns: [Size; n], inverse: [PerLimit<n>; n] }

// It starts with the columns for each limit's unused room, which run from this one.
internal fn Basis.new(first_room: Size) -> Basis<n> {
  var basis = Basis { columns: [0; n], inverse: [[0.0; n]; n] }
  for limit in 0..n {
    basis.columns[limit] = first_room + limit
    basis.inverse[limit] = only<n>(limit)
  }

  basis
}

// Returns what a unit of each limit is worth, given the worth of a unit of each column.
internal fn Basis.prices(self, worth_of: fn(Size) -> F64) -> PerLimit<n> {
  var prices = [0.0; n]
  for slot, column in @columns {
    worth = worth_of(column)
    for limit in 0..n { prices[limit] += worth * @inverse[slot][limit] }
  }

  prices
}

// Returns how much a unit with these uses takes from the column in each slot.
internal fn Basis.effects(self, uses: PerLimit<n>) -> PerLimit<n> {
  var effects = [0.0; n]
  for slot, row in @inverse { effects[slot] = dot(row, uses) }
  effects
}

// Puts a column that has these effects in place of the one in the slot.
internal fn Basis.pivot(edit self, slot: Size, column: Size, effects: PerLimit<n>) {
  @columns[slot] = column
  var row = @inverse[slot]
  for edit entry in row { entry /= effects[slot] }
  for other in 0..n {
    for limit in 0..n { @inverse[other][limit] -= effects[other] * row[limit] }
  }

  @inverse[slot] = row
}

// Tries to move each column in turn, until a whole pass moves none. If the columns that use a limit
// all come before those that give it back, a pass only fills one or two. So after
// `passes_in_order`, they're visited in a shuffled order, which is the same every time.
internal fn sweep(column_count: Size, passes_in_order: Size, try_move: fn(Size) -> Bool) {
  var order: List<Size> = List.filled_by(column_count, column => column)
  for pass in 0..max_passes {
    if pass == passes_in_order {
      var rng = random.new(0)
      rng.shuffle(edit order)
    }

    var has_moved = false
    for column in order {
      if try_move(column) { has_moved = true }
    }

    if not has_moved { break }
  }
}
