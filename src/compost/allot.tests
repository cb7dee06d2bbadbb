import random
import ./sums { total }

fn column(lot: Size, first: F64, second: F64) -> Allotment {
  Allotment { lot, uses: [first, second, 0.0, 0.0, 0.0, 0.0, 0.0, 0.0] }
}

// Lots 0 and 1 each use a limit of their own, and lot 2 can give either of them back.
test "a lot goes to its best use first, and a later goal only decides ties" {
  columns = [column(0, 1, 0), column(1, 0, 1), column(2, -1, 0), column(2, 0, -2)]
  goals: List<List<F64>> = [[1.0, 1.0], [0.0, 0.0, -1.0, -1.0]]
  scarce = maximize([10.0, 10.0, 8.0], columns, goals).map(amount => amount.to_fixed(3))
  expect scarce == ["3.000", "10.000", "3.000", "5.000"]
  plenty = maximize([10.0, 10.0, 99.0], columns, goals).map(amount => amount.to_fixed(3))
  expect plenty == ["10.000", "10.000", "10.000", "5.000"]
}

fn fits(lots: [F64], columns: [Allotment], amounts: [F64]) -> Bool {
  for limit in 0..limit_count {
    if total(columns.map(each => each.uses[limit]), amounts) > 1e-6 { return false }
  }

  for lot, size in lots {
    used = total(columns.map(each => if each.lot == lot { 1.0 } else { 0.0 }), amounts)
    if used > size + 1e-6 { return false }
  }

  amounts.all(amount => amount >= -1e-6)
}

// Most limits are given back, or else hardly any amounts would be within all eight.
fn draw_column(edit rng: random.Rng, lot: Size) -> Allotment {
  var uses = [0.0; limit_count]
  for edit used in uses { used = F64(rng.between(-4, 2)) }
  Allotment { lot, uses }
}

type Seed = u16

test "the answer is within the lots and the limits, and no whole amounts do better" (seed: Seed) {
  var rng = random.new(seed)
  lots = List.filled_by(3, _ => F64(rng.below(4)))
  columns = List.filled_by(6, at => draw_column(edit rng, at / 2))
  worth = List.filled_by(6, _ => F64(rng.between(-1, 3)))
  best = maximize(lots, columns, [copy worth])
  expect fits(lots, columns, best)

  for digits in 0..4_096 {
    other = List.filled_by(6, at => F64((digits >> (2 * at)) & 3))
    if total(worth, other) > total(worth, best) + 1e-6 { expect not fits(lots, columns, other) }
  }
}

// Each amount that isn't whole doubles the roundings that the mixer tries.
test "of thousands of lots, all but eight are exactly whole" {
  var rng = random.new(1)
  lots = List.filled(2_000, 7.0)
  var columns = List.filled_by(4_000, at => draw_column(edit rng, at / 2))
  for edit each in columns {
    for edit used in each.uses { used += 1.0 + rng.float() }
  }

  best = maximize(lots, columns, [List.filled_by(4_000, _ => rng.float())])
  divided = best.chunks(2).filter(pair => pair.any(amount => amount != 0.0 and amount != 7.0))
  expect 1 <= divided.size <= 8
}
