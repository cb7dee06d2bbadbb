// What the solvers' tests share. It's kept apart from the sums in the code that they check.

pub fn total(each_unit: [F64], amounts: [F64]) -> F64 {
  var sum = 0.0
  for at, amount in amounts { sum += each_unit[at] * amount }
  sum
}
