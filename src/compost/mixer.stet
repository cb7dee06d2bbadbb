// Chooses mixes. The solver suggests amounts, and an exact check decides whether they'll do.
import ./allot
import ./blend { Analysis, Part, Ranges }
import ./simplex { Column, PerLimit }
import ./weights { Kg, Weight }

// What a mix may draw on: a lot, or food that hasn't come yet.
pub type Source = food | woody | coarse | expected
pub data Offer { source: Source, on_hand: Part }

// A mix has one part for each offer, which may weigh nothing.
pub spec fn is_sound(mix: [Part], offers: [Offer], ranges: Ranges, max_kg: Int) -> Bool {
  blend.mix_fits(ranges, mix)
    and mix.sum(part => part.kg) <= max_kg
    and mix.size == offers.size
    and every at, part in mix {
      part.analysis == offers[at].on_hand.analysis and part.kg <= offers[at].on_hand.kg
    }
}

fn passes_check(mix: [Part], offers: [Offer], ranges: Ranges, max_kg: Kg) -> Bool {
  claim result == is_sound(mix, offers, ranges, max_kg)

  if mix.size != offers.size { return false }
  for at, part in mix {
    on_hand = offers[at].on_hand
    if part.analysis != on_hand.analysis or part.kg > on_hand.kg { return false }
  }

  ranges.allow(mix) and mix.sum(part => part.kg) <= max_kg
}

// The first four limits are the ranges, each narrowed at both ends by `inset` of its width. The
// last is the weight. The divisions bring the numbers near 1, which the solver's tolerance suits.
fn uses_of(material: Analysis, ranges: Ranges, inset: F64) -> PerLimit {
  margins = ranges.margins(material)
  (too_dry, too_wet) = (F64(margins[0]) / 1e4, F64(margins[1]) / 1e4)
  (too_rich, too_poor) = (F64(margins[2]) / 1e7, F64(margins[3]) / 1e7)
  (moisture, carbon) = (inset * (too_dry + too_wet), inset * (too_rich + too_poor))
  [moisture - too_dry, moisture - too_wet, carbon - too_rich, carbon - too_poor, 1.0]
}

// Returns every way of rounding the amounts to whole kilograms, of which there are at most 32.
fn roundings(amounts: [F64], offers: [Offer]) -> List<List<Part>> {
  var rounded_down = List<Part>()
  for at, offer in offers {
    kg = amounts[at].floor().to_int_clamped(0, offer.on_hand.kg)
    rounded_down.push(Part { ..offer.on_hand, kg })
  }

  var mixes: List<List<Part>> = [copy rounded_down]
  for at, part in rounded_down {
    if amounts[at] <= F64(part.kg) or part.kg == offers[at].on_hand.kg { continue }
    var rounded_up = copy mixes
    for edit mix in rounded_up { mix[at].kg += 1 }
    mixes.append(rounded_up)
  }

  mixes
}

fn worth(goal: [F64], amounts: [F64]) -> F64 {
  var total = 0.0
  for at, amount in amounts { total += goal[at] * amount }
  total
}

// Each goal gives the worth of a kilogram of each offer. A later one only decides ties.
type Search {
  offers: List<Offer>,
  ranges: Ranges,
  max_kg: Kg,
  goals: List<List<F64>>,
  best: List<Part>? = none,
  best_scores: List<F64> = [],
}

// An amount that's this near to a whole number of kilograms is taken to be one.
const crumb = 1e-4

data Bounds { least: F64, most: F64 }

// Returns the best amounts within the bounds, in fractions of a kilogram. The solver starts from
// zero, so each least amount is a column of its own, which has to be filled before anything else.
fn Search.solve(self, bounds: [Bounds], inset: F64) -> List<F64>? {
  size = @offers.size
  uses = @offers.map(offer => uses_of(offer.on_hand.analysis, @ranges, inset))
  forced = List.filled_by(size, at => Column { uses: uses[at], most: bounds[at].least })
  free =
    List.filled_by(size, at => Column { uses: uses[at], most: bounds[at].most - bounds[at].least })
  var goals = @goals.map(goal => goal + goal)
  goals.insert(0, List.filled(size, 1.0) + List.filled(size, 0.0))

  amounts = simplex.maximize(forced + free, [0.0, 0.0, 0.0, 0.0, F64(@max_kg)], goals)
  for at, bound in bounds {
    if amounts[at] < bound.least - crumb { return none }
  }

  List.filled_by(size, at => bounds[at].least + amounts[size + at])
}

// Keeps a rounding of the amounts, if it passes the check and is the best so far.
fn Search.consider(edit self, amounts: [F64]) {
  for mix in roundings(amounts, @offers) {
    if not passes_check(mix, @offers, @ranges, @max_kg) { continue }
    scores = @goals.map(goal => worth(goal, mix.map(part => F64(part.kg))))
    if @best is none or scores > @best_scores {
      @best = mix
      @best_scores = scores
    }
  }
}

// Returns how much better the amounts are than the best mix, by one of the goals.
fn Search.gain(self, goal: Size, amounts: [F64]) -> F64 {
  if @best is none { F64.infinity() } else { worth(@goals[goal], amounts) - @best_scores[goal] }
}

// The solver may give up a lot of the second goal for a crumb of the first, so the second is only
// judged at a tie. It counts whole kilograms, so a smaller gain can't be had.
fn Search.could_gain(self, amounts: [F64]) -> Bool {
  first = @gain(0, amounts)
  first > 0.0 or (first > -crumb and @gain(1, amounts) > 1.0 - crumb)
}

// The best amounts are at the edge of a range, where rounding can push them out. So this aims
// further and further inside, which soon works if the weights are large.
fn Search.aim_inside(edit self, bounds: [Bounds]) {
  for inset in [0.0, 0.0001, 0.0003, 0.001, 0.003, 0.01, 0.03, 0.1, 0.25, 0.5] {
    amounts = @solve(bounds, inset) else panic("zero is within these bounds")
    @consider(amounts)
    if @gain(0, amounts) < 1.0 - crumb { return }
  }
}

// If there's just one food, and one lot has all that it needs, that mix must never be missed.
fn Search.try_one_lot(edit self) {
  [food] = @offers.filter(offer => offer.source == :food) else return
  wet_kg = Weight.of(food.on_hand.kg) else return
  for at in 0..@offers.size {
    Part { analysis, kg } = @offers[at].on_hand
    needed = @ranges.kg_needed(food.on_hand.analysis, wet_kg, analysis) else continue
    if @offers[at].source == :food or needed > kg or wet_kg + needed > @max_kg { continue }

    var amounts = @offers.map(offer => if offer.source == :food { F64(wet_kg) } else { 0.0 })
    amounts[at] = F64(needed)
    return @consider(amounts)
  }
}

// Returns the amount whose rounding would move the mix furthest, or none if they're all whole. Even
// a few grams can matter, of a material that's far outside the ranges.
fn Search.worst_fraction(self, amounts: [F64], bounds: [Bounds]) -> Size? {
  effects = List.filled_by(amounts.size, at => {
    amount = amounts[at].clamp(bounds[at].least, bounds[at].most)
    uses = uses_of(@offers[at].on_hand.analysis, @ranges, 0.0)
    (amount - amount.round()).abs()
      * (uses[0].abs() + uses[1].abs() + uses[2].abs() + uses[3].abs())
  })

  at = try effects.find_max_by(effect => effect)
  if effects[at] > 0.0 { at } else { none }
}

// For small weights, a kilogram is a large step. This is branch and bound, which would find the
// best whole amounts in the end, but is only given a few hundredths of a second.
fn Search.branch(edit self, take bounds: List<Bounds>) {
  var untried: List<List<Bounds>> = [bounds]
  for _ in 0..20_000 / (@offers.size + 10) {
    var below = untried.pop() else return
    amounts = @solve(below, 0.0) else continue
    @consider(amounts)
    if not @could_gain(amounts) { continue }

    at = @worst_fraction(amounts, below) else continue
    var above = copy below
    below[at].most = amounts[at].floor()
    above[at].least = amounts[at].ceil()
    untried.push(below)
    untried.push(above)
  }
}

// Lots that are alike are searched as one, since the choice between them makes no difference.
fn pooled(offers: [Offer]) -> List<Offer> {
  var pools = Map<(Source, Analysis), Kg>()
  for offer in offers {
    pools.get_or_insert((offer.source, offer.on_hand.analysis), 0) += offer.on_hand.kg
  }

  pools.map((key, kg) => Offer { source: key.0, on_hand: Part { analysis: key.1, kg } })
}

// Draws each pool's part of a mix from its lots, in order.
fn unpooled(parts: [Part], pools: [Offer], offers: [Offer]) -> List<Part> {
  var to_draw = Map<(Source, Analysis), Kg>()
  for at, part in parts { to_draw[(pools[at].source, part.analysis)] = part.kg }

  var mix = List<Part>()
  for offer in offers {
    edit wanted =
      to_draw.get((offer.source, offer.on_hand.analysis)) else panic("each lot is in a pool")
    kg = min(wanted, offer.on_hand.kg)
    wanted -= kg
    mix.push(Part { ..offer.on_hand, kg })
  }

  mix
}

// Each goal is to have as much, or as little, from one source as can be.
type Goal = most(Source) | least(Source)

fn Goal.worth_of(self, offered: Source) -> F64 {
  match self {
    :most(source) => if offered == source { 1.0 } else { 0.0 }
    :least(source) => if offered == source { -1.0 } else { 0.0 }
  }
}

fn best_mix(offers: [Offer], ranges: Ranges, max_kg: Kg, goals: [Goal]) -> List<Part>? {
  claim if result is some(mix) { is_sound(mix, offers, ranges, max_kg) }

  pools = pooled(offers)
  var search = Search {
    offers: copy pools,
    ranges,
    max_kg,
    goals: goals.map(goal => pools.map(pool => goal.worth_of(pool.source))),
  }

  bounds = pools.map(pool => Bounds { least: 0.0, most: F64(pool.on_hand.kg) })
  search.aim_inside(bounds)
  search.try_one_lot()
  search.branch(bounds)

  mix = unpooled(try search.best, pools, offers)
  if not passes_check(mix, offers, ranges, max_kg) { panic("the pools' mix passed this check") }
  mix
}

// Returns the mix with the most food. It spares the woody material by using coarse leftovers.
fn most_food(offers: [Offer], ranges: Ranges, max_kg: Kg) -> List<Part>? {
  best_mix(offers, ranges, max_kg, [:most(:food), :least(:woody), :least(:coarse)])
}

fn food_in(mix: [Part], offers: [Offer]) -> Int {
  var kg = 0
  for at, part in mix {
    if offers[at].source == :food { kg += part.kg }
  }

  kg
}

// ## Food that needs several rows
// The most food that fits in a row is the driest, which the wetter loads may need. So one mix is
// planned as if a row had no limit, and the row takes a share with the same makeup. What's left of
// the plan is then in range too, for the next proposal to find. A plan is a list of pools.

// A kilogram's water, carbon, nitrogen and weight, each scaled to be near 1.
fn makeup_of(material: Analysis) -> PerLimit {
  water = F64(material.moisture_percent.units) / 1e4
  carbon = (1.0 - water) * F64(material.carbon_percent.units) / 1e3
  nitrogen = (1.0 - water) * F64(material.nitrogen_percent.units) / 1e2
  [water, carbon, nitrogen, 1.0, 0.0]
}

// Returns amounts that weigh `kg` and have the plan's makeup, of which at most five aren't whole.
// Each large pool gives its share. The small ones mostly give all or nothing, so that a hand isn't
// sent to hundreds of lots for a few kilograms of each.
fn share_of(plan: [Offer], kg: Int) -> List<F64> {
  plan_kg = F64(plan.sum(pool => pool.on_hand.kg))
  var least = List<F64>(), columns = List<Column>(), room = [0.0; simplex.limit_count]
  for pool in plan {
    held = F64(pool.on_hand.kg)
    share = held * F64(kg) / plan_kg
    (low, high) = if held < plan_kg / 100.0 { (0.0, held) } else { (share.floor(), share.ceil()) }
    uses = makeup_of(pool.on_hand.analysis)
    for limit, used in uses { room[limit] += (share - low) * used }
    least.push(low)
    columns.push(Column { uses, most: high - low })
  }

  // The exact shares would fill every limit, so the amounts that use the most of them do too.
  more = simplex.maximize(columns, room, [columns.map(column => column.uses.sum())])
  List.filled_by(plan.size, at => least[at] + more[at])
}

// Returns how much of the plan's food would have no mix, once this one was taken out of it.
fn stranded_by(mix: [Part], plan: [Offer], ranges: Ranges) -> F64 {
  rest = List.filled_by(plan.size, at => F64(plan[at].on_hand.kg - mix[at].kg))
  columns = List.filled_by(plan.size, at => {
    Column { uses: uses_of(mix[at].analysis, ranges, 0.0), most: rest[at] }
  })

  food = plan.map(pool => Goal.most(:food).worth_of(pool.source))
  mixed = simplex.maximize(columns, [0.0, 0.0, 0.0, 0.0, rest.sum()], [copy food])
  worth(food, rest) - worth(food, mixed)
}

// The search for a row's share in whole kilograms.
type Split {
  plan: List<Offer>,
  ranges: Ranges,
  max_kg: Kg,
  best: List<Part>? = none,
  best_cost: F64 = F64.infinity(),
}

// Returns how far short of full the row may be. That's an eighth of it over the rows still to
// build, and at most 64 kg, which over any number of rows comes to less than one.
fn Split.leeway_kg(self) -> F64 {
  rows = F64(@plan.sum(pool => pool.on_hand.kg)) / F64(@max_kg)
  min(F64(@max_kg) / 8.0 / rows, 64.0)
}

// A share costs the food that it strands, and a kilogram more for each leeway past the first.
fn Split.consider(edit self, take mix: List<Part>) {
  if food_in(mix, @plan) == 0 or not passes_check(mix, @plan, @ranges, @max_kg) { return }
  unfilled = F64(@max_kg - mix.sum(part => part.kg)) / @leeway_kg()
  cost = stranded_by(mix, @plan, @ranges) + max(unfilled - 1.0, 0.0)
  if cost < @best_cost - crumb {
    @best = mix
    @best_cost = cost
  }
}

// A plan is at the edge of a range, so a share that's rounded inward leaves the rest a little
// outside. Some weights round much better than others, so this tries those just under a full row.
fn Split.try_weights(edit self) {
  tries = min(@leeway_kg().to_int_clamped(0, 64), 20_000 / @plan.size) + 4
  for short in 0..min(tries, @max_kg) {
    for mix in roundings(share_of(@plan, @max_kg - short), @plan) { @consider(mix) }
    if @best_cost < 0.01 { return }
  }
}

// At the edges of two ranges at once, there may be no good rounding. So this searches for the most
// food within a full row's share.
fn Split.search_within_share(edit self) {
  var within = copy @plan
  for at, amount in share_of(@plan, @max_kg) {
    within[at].on_hand.kg = amount.ceil().to_int_clamped(0, @plan[at].on_hand.kg)
  }

  if most_food(within, @ranges, @max_kg) is some(mix) { @consider(mix) }
}

// Returns one row's share of a mix that's too heavy for it, or none if it found none with any food.
fn split(whole: [Part], offers: [Offer], ranges: Ranges, max_kg: Kg) -> List<Part>? {
  claim if result is some(mix) { is_sound(mix, offers, ranges, max_kg) }

  plan = pooled(List.filled_by(offers.size, at => Offer { ..offers[at], on_hand: whole[at] }))
  var search = Split { plan, ranges, max_kg }
  search.try_weights()
  if search.best_cost > 1.0 { search.search_within_share() }

  mix = unpooled(try search.best, search.plan, offers)
  if not passes_check(mix, offers, ranges, max_kg) { panic("the plan's share passed this check") }
  mix
}

// A row only takes a share if its limit would keep some food out of the mix.
fn next_row(offers: [Offer], ranges: Ranges, max_kg: Kg) -> List<Part>? {
  claim if result is some(mix) { is_sound(mix, offers, ranges, max_kg) }

  fullest = most_food(offers, ranges, max_kg)
  fitted_kg = if fullest is some(mix) { food_in(mix, offers) } else { 0 }
  if fitted_kg == food_in(offers.map(offer => offer.on_hand), offers) { return fullest }

  whole = most_food(offers, ranges, offers.sum(offer => offer.on_hand.kg)) else return fullest
  if whole.sum(part => part.kg) <= max_kg or food_in(whole, offers) <= fitted_kg { return fullest }
  split(whole, offers, ranges, max_kg) else fullest
}

// ## Sparing what the capacity needs
// The least wood is the driest, which food that's still to come may need. So a row that would lower
// the capacity is planned again, along with a later mix of as much new food as can be.

// What else the capacity goes by: the food that it's for, the yard's free space, and any waiting
// food that the proposal isn't for.
pub data Outlook { food: Analysis, free_space_kg: Kg, other_food: List<Offer> = [] }

// Whole kilograms can cost any mix this much capacity, so none is changed for so little.
const rounding_kg = 3

fn left_after(mix: [Part], offers: [Offer]) -> List<Offer> {
  var left = copy offers
  for at, part in mix { left[at].on_hand.kg -= part.kg }
  left.filter(offer => offer.on_hand.kg > 0)
}

fn Outlook.capacity(self, stock: [Offer], ranges: Ranges) -> Kg {
  room_for(@food, @free_space_kg, stock + @other_food, ranges)
}

// Returns how much of each pool to mix now, in fractions of a kilogram, and the capacity that's
// left. The later mix has the other food and the new food, and may draw on any dry pool.
fn Outlook.solve(self, pools: [Offer], ranges: Ranges, inset: F64) -> (List<F64>, F64) {
  expected = Offer { source: :expected, on_hand: Part { analysis: @food, kg: @free_space_kg } }
  lots = pools + @other_food + [expected]
  var columns = List<allot.Column>()
  for lot, pool in pools {
    [a, b, c, d, _] = uses_of(pool.on_hand.analysis, ranges, inset)
    columns.push(allot.Column { lot, uses: [a, b, c, d, 0.0, 0.0, 0.0, 0.0] })
  }

  for lot, offer in lots {
    if lot < pools.size and offer.source == :food { continue }
    [a, b, c, d, _] = uses_of(offer.on_hand.analysis, ranges, inset)
    columns.push(allot.Column { lot, uses: [0.0, 0.0, 0.0, 0.0, a, b, c, d] })
  }

  amounts = allot.maximize(lots.map(lot => F64(lot.on_hand.kg)), columns, [
    columns.map(column => Goal.most(:food).worth_of(lots[column.lot].source)),
    columns.map(column => Goal.most(:expected).worth_of(lots[column.lot].source)),
    pools.map(pool => Goal.least(:woody).worth_of(pool.source)),
    pools.map(pool => Goal.least(:coarse).worth_of(pool.source)),
  ])

  (copy amounts[..pools.size], amounts[amounts.size - 1])
}

// Returns the same food as `whole` has, with the dry material that leaves the most capacity.
fn Outlook.spare(self, whole: [Part], offers: [Offer], ranges: Ranges) -> List<Part>? {
  var usable = copy offers
  for at, edit offer in usable {
    if offer.source == :food { offer.on_hand = whole[at] }
  }

  unmixed = left_after(whole, offers).filter(offer => offer.source == :food)
  (pools, later) = (pooled(usable), Outlook { ..self, other_food: pooled(unmixed + @other_food) })
  (food_kg, max_kg) = (food_in(whole, offers), offers.sum(offer => offer.on_hand.kg))

  // A kilogram of leaves can be worth tens of capacity, so this aims inside by small steps, which
  // start at a few grams of water. It stops once aiming further in would leave no more.
  var best: List<Part>? = none, best_kg = 0, inset = 0.0
  while inset < 0.5 {
    (amounts, most_kg) = later.solve(pools, ranges, inset)
    for mix in roundings(amounts, pools) {
      if food_in(mix, pools) < food_kg or not passes_check(mix, pools, ranges, max_kg) { continue }
      kg = later.capacity(left_after(mix, pools), ranges)
      if kg > best_kg { (best, best_kg) = (mix, kg) }
    }

    if most_kg < F64(best_kg + 1) { break }
    inset = max(2.0 * inset, 0.2 / F64(food_kg))
  }

  unpooled(try best, pools, usable)
}

// Returns a row to build in place of this one, if it found one that leaves more capacity.
fn Outlook.improve_on(
  self,
  row: [Part],
  offers: [Offer],
  ranges: Ranges,
  max_kg: Kg,
) -> List<Part>? {
  claim if result is some(mix) { is_sound(mix, offers, ranges, max_kg) }

  to_beat_kg = @capacity(left_after(row, offers), ranges) + rounding_kg
  if @capacity(offers, ranges) <= to_beat_kg { return none }

  whole = try most_food(offers, ranges, offers.sum(offer => offer.on_hand.kg))
  if food_in(whole, offers) < food_in(row, offers) { return none }
  var mix = try @spare(whole, offers, ranges)
  if mix.sum(part => part.kg) > max_kg { mix = try split(mix, offers, ranges, max_kg) }
  if not passes_check(mix, offers, ranges, max_kg) { panic("the pools' mix passed this check") }
  if @capacity(left_after(mix, offers), ranges) > to_beat_kg { mix } else { none }
}

// ## Proposals and capacity

// Returns the next of the mixes that together have as much of the food as can be mixed, or none if
// it found none with any. It then keeps what it can of the capacity, and then spares the wood. Of
// two lots that are alike, it uses the first.
pub fn propose(offers: [Offer], ranges: Ranges, max_kg: Kg, outlook: Outlook) -> List<Part>? {
  claim if result is some(mix) { is_sound(mix, offers, ranges, max_kg) }
  claim if result is some(mix) {
    any at, part in mix { offers[at].source == :food and part.kg > 0 }
  }

  lightest = try next_row(offers, ranges, max_kg)
  mix = outlook.improve_on(lightest, offers, ranges, max_kg) else lightest
  for at, part in mix {
    if offers[at].source == :food and part.kg > 0 { return mix }
  }

  none
}

// Says that a mix is in range, and is made of all the waiting food, dry material that's on hand,
// and lastly the new food.
spec fn makes_room(mix: [Part], food: Analysis, kg: Int, stock: [Offer], ranges: Ranges) -> Bool {
  blend.mix_fits(ranges, mix)
    and mix.size == stock.size + 1
    and mix[stock.size].analysis == food
    and mix[stock.size].kg == kg
    and every at, lot in stock {
      mix[at].analysis == lot.on_hand.analysis
        and mix[at].kg <= lot.on_hand.kg
        and (lot.source != :food or mix[at].kg == lot.on_hand.kg)
    }
}

// Returns how much more of one food could be mixed, up to `at_most`, along with all of the food
// that's waiting. That may take several rows, so their size doesn't come into it.
pub fn room_for(food: Analysis, at_most: Kg, stock: [Offer], ranges: Ranges) -> Kg {
  claim result <= at_most

  // The yard is never told to accept food that it couldn't mix.
  claim result == 0 or any mix: List<Part> { makes_room(mix, food, result, stock, ranges) }

  var offers = copy stock
  offers.push(Offer { source: :expected, on_hand: Part { analysis: food, kg: at_most } })
  max_kg = offers.sum(offer => offer.on_hand.kg)
  mix = best_mix(offers, ranges, max_kg, [:most(:food), :most(:expected)]) else return 0
  for at, lot in stock {
    if lot.source == :food and mix[at].kg < lot.on_hand.kg { return 0 }
  }

  mix[stock.size].kg
}
