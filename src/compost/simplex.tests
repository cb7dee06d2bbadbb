import ./sums { total }

fn column(first: F64, second: F64, most: F64) -> Column {
  Column { uses: [first, second, 0.0, 0.0, 0.0], most }
}

fn solved(columns: [Column], room: (F64, F64), goals: [List<F64>]) -> List<Text> {
  maximize(columns, [room.0, room.1, 0.0, 0.0, 0.0], goals).map(amount => amount.to_fixed(3))
}

test "the best point is where two limits meet, unless a bound comes first" {
  goals: List<List<F64>> = [[3.0, 2.0]]
  expect solved([column(1, 2, 99), column(1, 1, 99)], (4, 6), goals) == ["2.000", "2.000"]
  expect solved([column(1, 2, 1), column(1, 1, 99)], (4, 6), goals) == ["1.000", "3.000"]
}

test "a later goal only decides ties" {
  columns = [column(1, 0, 10), column(-1, 0, 8), column(-1, 0, 8)]
  goals: List<List<F64>> = [[1.0, 0.0, 0.0], [-9.0, -2.0, -1.0]]
  expect solved(columns, (0, 0), goals) == ["10.000", "2.000", "8.000"]
}

type Small = Int where -3 <= it <= 3
data Drawn { uses: [Small; limit_count], worth: Small }

fn per_limit(numbers: [Small; limit_count], change: fn(Int) -> Int) -> PerLimit<limit_count> {
  var floats = [0.0; limit_count]
  for limit, number in numbers { floats[limit] = F64(change(number)) }
  floats
}

test "the answer is within the limits, and no whole amounts do better" (
  drawn: [Drawn; 4],
  room: [Small; limit_count],
) {
  columns = drawn.map(each => Column { uses: per_limit(each.uses, used => used), most: 3.0 })
  left = per_limit(room, amount => amount.abs())
  worth = drawn.map(each => F64(each.worth))
  best = maximize(columns, left, [copy worth])
  expect best.all(amount => -1e-6 <= amount <= 3.0 + 1e-6) and fits(columns, left, best)

  for digits in 0..256 {
    other = [0, 2, 4, 6].map(shift => F64((digits >> shift) & 3))
    if fits(columns, left, other) { expect total(worth, other) <= total(worth, best) + 1e-6 }
  }
}

fn fits(columns: [Column], room: PerLimit<limit_count>, amounts: [F64]) -> Bool {
  for limit, left in room {
    if total(columns.map(each => each.uses[limit]), amounts) > left + 1e-6 { return false }
  }

  true
}
