// Searches for the one mix, in whole kilograms, that does best by some goals.
import ./blend { Analysis, Part, Ranges }
import ./offers { Offer, Source, is_sound, passes_check }
import ./pivoting { PerLimit }
import ./pools { pooled, unpooled }
import ./simplex { Column, limit_count }
import ./weights { Kg, Weight }

// The moisture and the carbon ratio each have a minimum and a maximum.
internal const range_limit_count = 4

// Returns what a kilogram uses of each of those limits, with the ranges narrowed at both ends by
// `inset` of their width. The divisions bring the numbers near 1, which the solvers' tolerance
// suits.
internal fn range_uses(
  material: Analysis,
  ranges: Ranges,
  inset: F64,
) -> PerLimit<range_limit_count> {
  margins = ranges.margins(material)
  (too_dry, too_wet) = (F64(margins[0]) / 1e4, F64(margins[1]) / 1e4)
  (too_rich, too_poor) = (F64(margins[2]) / 1e7, F64(margins[3]) / 1e7)
  (moisture, carbon) = (inset * (too_dry + too_wet), inset * (too_rich + too_poor))
  [moisture - too_dry, moisture - too_wet, carbon - too_rich, carbon - too_poor]
}

// One mix has the limits of the ranges, and then one on its weight.
internal fn uses_of(material: Analysis, ranges: Ranges, inset: F64) -> PerLimit<limit_count> {
  [too_dry, too_wet, too_rich, too_poor] = range_uses(material, ranges, inset)
  [too_dry, too_wet, too_rich, too_poor, 1.0]
}

// A mix has no room in the ranges' limits, but for what its own parts give back.
internal fn room_in_mix(max_kg: F64) -> PerLimit<limit_count> { [0.0, 0.0, 0.0, 0.0, max_kg] }

// Returns every way of rounding the amounts to whole kilograms, of which there are at most 32.
internal fn roundings(amounts: [F64], offers: [Offer]) -> List<List<Part>> {
  var rounded_down = List<Part>()
  for at, offer in offers {
    kg = amounts[at].floor().to_int_clamped(0, offer.on_hand.kg)
    rounded_down.push(Part { ..offer.on_hand, kg })
  }

  var mixes: List<List<Part>> = [copy rounded_down]
  for at, part in rounded_down {
    if amounts[at] <= F64(part.kg) or part.kg == offers[at].on_hand.kg { continue }
    var rounded_up = copy mixes
    for edit mix in rounded_up { mix[at].kg += 1 }
    mixes.append(rounded_up)
  }

  mixes
}

internal fn worth(goal: [F64], amounts: [F64]) -> F64 {
  var total = 0.0
  for at, amount in amounts { total += goal[at] * amount }
  total
}

// Each goal gives the worth of a kilogram of each offer. A later one only decides ties.
type Search {
  offers: List<Offer>,
  ranges: Ranges,
  max_kg: Kg,
  goals: List<List<F64>>,
  best: List<Part>? = none,
  best_scores: List<F64> = [],
}

// An amount that's this near to a whole number of kilograms is taken to be one.
internal const crumb = 1e-4

// The time that a solve takes goes by its number of pools. A search that repeats one stops at about
// this many pools in all, which takes a few hundredths of a second.
internal const max_pools_solved = 20_000

data Bounds { least: F64, most: F64 }

// Returns the best amounts within the bounds, in fractions of a kilogram. The solver starts from
// zero, so each least amount is a column of its own, which has to be filled before anything else.
fn Search.solve(self, bounds: [Bounds], inset: F64) -> List<F64>? {
  size = @offers.size
  uses = @offers.map(offer => uses_of(offer.on_hand.analysis, @ranges, inset))
  forced = List.filled_by(size, at => Column { uses: uses[at], most: bounds[at].least })
  free =
    List.filled_by(size, at => Column { uses: uses[at], most: bounds[at].most - bounds[at].least })
  var goals = @goals.map(goal => goal + goal)
  goals.insert(0, List.filled(size, 1.0) + List.filled(size, 0.0))

  amounts = simplex.maximize(forced + free, room_in_mix(F64(@max_kg)), goals)
  for at, bound in bounds {
    if amounts[at] < bound.least - crumb { return none }
  }

  List.filled_by(size, at => bounds[at].least + amounts[size + at])
}

// Keeps a rounding of the amounts, if it passes the check and is the best so far.
fn Search.consider(edit self, amounts: [F64]) {
  for mix in roundings(amounts, @offers) {
    if not passes_check(mix, @offers, @ranges, @max_kg) { continue }
    scores = @goals.map(goal => worth(goal, mix.map(part => F64(part.kg))))
    if @best is none or scores > @best_scores {
      @best = mix
      @best_scores = scores
    }
  }
}

// A search goes on while it could gain by one of its first two goals, which are these.
type Rank = main_goal | tie_break

// Returns how much better the amounts are than the best mix, by one of those goals.
fn Search.gain(self, rank: Rank, amounts: [F64]) -> F64 {
  if @best is none { return F64.infinity() }
  worth(@goals[Int(rank)], amounts) - @best_scores[Int(rank)]
}

// The solver may give up a lot of the second goal for a crumb of the first, so the second is only
// judged at a tie. It counts whole kilograms, so a smaller gain can't be had.
fn Search.could_gain(self, amounts: [F64]) -> Bool {
  main_gain = @gain(:main_goal, amounts)
  main_gain > 0.0 or (main_gain > -crumb and @gain(:tie_break, amounts) > 1.0 - crumb)
}

// The best amounts are at the edge of a range, where rounding can push them out. So this aims
// further and further inside, which soon works if the weights are large.
fn Search.aim_inside(edit self, bounds: [Bounds]) {
  for inset in [0.0, 0.0001, 0.0003, 0.001, 0.003, 0.01, 0.03, 0.1, 0.25, 0.5] {
    amounts = @solve(bounds, inset) else panic("zero is within these bounds")
    @consider(amounts)
    if @gain(:main_goal, amounts) < 1.0 - crumb { return }
  }
}

// If there's just one food, and one lot has all that it needs, that mix must never be missed.
fn Search.try_one_lot(edit self) {
  [food] = @offers.filter(offer => offer.source == :food) else return
  wet_kg = Weight.of(food.on_hand.kg) else return
  for at in 0..@offers.size {
    Part { analysis, kg } = @offers[at].on_hand
    needed = @ranges.kg_needed(food.on_hand.analysis, wet_kg, analysis) else continue
    if @offers[at].source == :food or needed > kg or wet_kg + needed > @max_kg { continue }

    var amounts = @offers.map(offer => if offer.source == :food { F64(wet_kg) } else { 0.0 })
    amounts[at] = F64(needed)
    return @consider(amounts)
  }
}

// Returns the amount whose rounding would move the mix furthest, or none if they're all whole. Even
// a few grams can matter, of a material that's far outside the ranges.
fn Search.worst_fraction(self, amounts: [F64], bounds: [Bounds]) -> Size? {
  effects = List.filled_by(amounts.size, at => {
    amount = amounts[at].clamp(bounds[at].least, bounds[at].most)
    uses = range_uses(@offers[at].on_hand.analysis, @ranges, 0.0)
    (amount - amount.round()).abs()
      * (uses[0].abs() + uses[1].abs() + uses[2].abs() + uses[3].abs())
  })

  at = try effects.find_max_by(effect => effect)
  if effects[at] > 0.0 { at } else { none }
}

// For small weights, a kilogram is a large step. This is branch and bound, which would find the
// best whole amounts in the end, but is only given so many steps.
fn Search.branch(edit self, take bounds: List<Bounds>) {
  var untried: List<List<Bounds>> = [bounds]
  for _ in 0..max_pools_solved / (@offers.size + 10) {
    var below = untried.pop() else return
    amounts = @solve(below, 0.0) else continue
    @consider(amounts)
    if not @could_gain(amounts) { continue }

    at = @worst_fraction(amounts, below) else continue
    var above = copy below
    below[at].most = amounts[at].floor()
    above[at].least = amounts[at].ceil()
    untried.push(below)
    untried.push(above)
  }
}

// Each goal is to have as much, or as little, from one source as can be.
internal type Goal = most(Source) | least(Source)

internal fn Goal.worth_of(self, offered: Source) -> F64 {
  match self {
    :most(source) => if offered == source { 1.0 } else { 0.0 }
    :least(source) => if offered == source { -1.0 } else { 0.0 }
  }
}

internal fn best_mix(offers: [Offer], ranges: Ranges, max_kg: Kg, goals: [Goal]) -> List<Part>? {
  claim if result is some(mix) { is_sound(mix, offers, ranges, max_kg) }

  pools = pooled(offers)
  var search = Search {
    offers: copy pools,
    ranges,
    max_kg,
    goals: goals.map(goal => pools.map(pool => goal.worth_of(pool.source))),
  }

  bounds = pools.map(pool => Bounds { least: 0.0, most: F64(pool.on_hand.kg) })
  search.aim_inside(bounds)
  search.try_one_lot()
  search.branch(bounds)

  mix = unpooled(try search.best, pools, offers)
  if not passes_check(mix, offers, ranges, max_kg) { panic("the pools' mix passed this check") }
  mix
}

// Returns the mix with the most food. It spares the woody material by using coarse leftovers.
internal fn most_food(offers: [Offer], ranges: Ranges, max_kg: Kg) -> List<Part>? {
  best_mix(offers, ranges, max_kg, [:most(:food), :least(:woody), :least(:coarse)])
}
