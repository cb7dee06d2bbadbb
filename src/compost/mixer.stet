// Chooses mixes. The solver suggests amounts, and an exact check decides whether they'll do.
import ./allot
import ./blend { Analysis, Part, Ranges }
import ./offers { Offer, food_in, is_sound, left_after, passes_check }
import ./pools { pooled, unpooled }
import ./search { Goal, best_mix, crumb, most_food, roundings, uses_of, worth }
import ./simplex { Column, PerLimit }
import ./weights { Kg }

// ## Food that needs several rows
// The most food that fits in a row is the driest, which the wetter loads may need. So one mix is
// planned as if a row had no limit, and the row takes a share with the same makeup. What's left of
// the plan is then in range too, for the next proposal to find. A plan is a list of pools.

// A kilogram's water, carbon, nitrogen and weight, each scaled to be near 1.
fn makeup_of(material: Analysis) -> PerLimit {
  water = F64(material.moisture_percent.units) / 1e4
  carbon = (1.0 - water) * F64(material.carbon_percent.units) / 1e3
  nitrogen = (1.0 - water) * F64(material.nitrogen_percent.units) / 1e2
  [water, carbon, nitrogen, 1.0, 0.0]
}

// Returns amounts that weigh `kg` and have the plan's makeup, of which at most five aren't whole.
// Each large pool gives its share. The small ones mostly give all or nothing, so that a hand isn't
// sent to hundreds of lots for a few kilograms of each.
fn share_of(plan: [Offer], kg: Int) -> List<F64> {
  plan_kg = F64(plan.sum(pool => pool.on_hand.kg))
  var least = List<F64>(), columns = List<Column>(), room = [0.0; simplex.limit_count]
  for pool in plan {
    held = F64(pool.on_hand.kg)
    share = held * F64(kg) / plan_kg
    (low, high) = if held < plan_kg / 100.0 { (0.0, held) } else { (share.floor(), share.ceil()) }
    uses = makeup_of(pool.on_hand.analysis)
    for limit, used in uses { room[limit] += (share - low) * used }
    least.push(low)
    columns.push(Column { uses, most: high - low })
  }

  // The exact shares would fill every limit, so the amounts that use the most of them do too.
  more = simplex.maximize(columns, room, [columns.map(column => column.uses.sum())])
  List.filled_by(plan.size, at => least[at] + more[at])
}

// Returns how much of the plan's food would have no mix, once this one was taken out of it.
fn stranded_by(mix: [Part], plan: [Offer], ranges: Ranges) -> F64 {
  rest = List.filled_by(plan.size, at => F64(plan[at].on_hand.kg - mix[at].kg))
  columns = List.filled_by(plan.size, at => {
    Column { uses: uses_of(mix[at].analysis, ranges, 0.0), most: rest[at] }
  })

  food = plan.map(pool => Goal.most(:food).worth_of(pool.source))
  mixed = simplex.maximize(columns, [0.0, 0.0, 0.0, 0.0, rest.sum()], [copy food])
  worth(food, rest) - worth(food, mixed)
}

// The search for a row's share in whole kilograms.
type Split {
  plan: List<Offer>,
  ranges: Ranges,
  max_kg: Kg,
  best: List<Part>? = none,
  best_cost: F64 = F64.infinity(),
}

// Returns how far short of full the row may be. That's an eighth of it over the rows still to
// build, and at most 64 kg, which over any number of rows comes to less than one.
fn Split.leeway_kg(self) -> F64 {
  rows = F64(@plan.sum(pool => pool.on_hand.kg)) / F64(@max_kg)
  min(F64(@max_kg) / 8.0 / rows, 64.0)
}

// A share costs the food that it strands, and a kilogram more for each leeway past the first.
fn Split.consider(edit self, take mix: List<Part>) {
  if food_in(mix, @plan) == 0 or not passes_check(mix, @plan, @ranges, @max_kg) { return }
  unfilled = F64(@max_kg - mix.sum(part => part.kg)) / @leeway_kg()
  cost = stranded_by(mix, @plan, @ranges) + max(unfilled - 1.0, 0.0)
  if cost < @best_cost - crumb {
    @best = mix
    @best_cost = cost
  }
}

// A plan is at the edge of a range, so a share that's rounded inward leaves the rest a little
// outside. Some weights round much better than others, so this tries those just under a full row.
fn Split.try_weights(edit self) {
  tries = min(@leeway_kg().to_int_clamped(0, 64), 20_000 / @plan.size) + 4
  for short in 0..min(tries, @max_kg) {
    for mix in roundings(share_of(@plan, @max_kg - short), @plan) { @consider(mix) }
    if @best_cost < 0.01 { return }
  }
}

// At the edges of two ranges at once, there may be no good rounding. So this searches for the most
// food within a full row's share.
fn Split.search_within_share(edit self) {
  var within = copy @plan
  for at, amount in share_of(@plan, @max_kg) {
    within[at].on_hand.kg = amount.ceil().to_int_clamped(0, @plan[at].on_hand.kg)
  }

  if most_food(within, @ranges, @max_kg) is some(mix) { @consider(mix) }
}

// Returns one row's share of a mix that's too heavy for it, or none if it found none with any food.
fn split(whole: [Part], offers: [Offer], ranges: Ranges, max_kg: Kg) -> List<Part>? {
  claim if result is some(mix) { is_sound(mix, offers, ranges, max_kg) }

  plan = pooled(List.filled_by(offers.size, at => Offer { ..offers[at], on_hand: whole[at] }))
  var search = Split { plan, ranges, max_kg }
  search.try_weights()
  if search.best_cost > 1.0 { search.search_within_share() }

  mix = unpooled(try search.best, search.plan, offers)
  if not passes_check(mix, offers, ranges, max_kg) { panic("the plan's share passed this check") }
  mix
}

// A row only takes a share if its limit would keep some food out of the mix.
fn next_row(offers: [Offer], ranges: Ranges, max_kg: Kg) -> List<Part>? {
  claim if result is some(mix) { is_sound(mix, offers, ranges, max_kg) }

  fullest = most_food(offers, ranges, max_kg)
  fitted_kg = if fullest is some(mix) { food_in(mix, offers) } else { 0 }
  if fitted_kg == food_in(offers.map(offer => offer.on_hand), offers) { return fullest }

  whole = most_food(offers, ranges, offers.sum(offer => offer.on_hand.kg)) else return fullest
  if whole.sum(part => part.kg) <= max_kg or food_in(whole, offers) <= fitted_kg { return fullest }
  split(whole, offers, ranges, max_kg) else fullest
}

// ## Sparing what the capacity needs
// The least wood is the driest, which food that's still to come may need. So a row that would lower
// the capacity is planned again, along with a later mix of as much new food as can be.

// What else the capacity goes by: the food that it's for, the yard's free space, and any waiting
// food that the proposal isn't for.
pub data Outlook { food: Analysis, free_space_kg: Kg, other_food: List<Offer> = [] }

// Whole kilograms can cost any mix this much capacity, so none is changed for so little.
const rounding_kg = 3

fn Outlook.capacity(self, stock: [Offer], ranges: Ranges) -> Kg {
  room_for(@food, @free_space_kg, stock + @other_food, ranges)
}

// Returns how much of each pool to mix now, in fractions of a kilogram, and the capacity that's
// left. The later mix has the other food and the new food, and may draw on any dry pool.
fn Outlook.solve(self, pools: [Offer], ranges: Ranges, inset: F64) -> (List<F64>, F64) {
  expected = Offer { source: :expected, on_hand: Part { analysis: @food, kg: @free_space_kg } }
  lots = pools + @other_food + [expected]
  var columns = List<allot.Column>()
  for lot, pool in pools {
    [a, b, c, d, _] = uses_of(pool.on_hand.analysis, ranges, inset)
    columns.push(allot.Column { lot, uses: [a, b, c, d, 0.0, 0.0, 0.0, 0.0] })
  }

  for lot, offer in lots {
    if lot < pools.size and offer.source == :food { continue }
    [a, b, c, d, _] = uses_of(offer.on_hand.analysis, ranges, inset)
    columns.push(allot.Column { lot, uses: [0.0, 0.0, 0.0, 0.0, a, b, c, d] })
  }

  amounts = allot.maximize(lots.map(lot => F64(lot.on_hand.kg)), columns, [
    columns.map(column => Goal.most(:food).worth_of(lots[column.lot].source)),
    columns.map(column => Goal.most(:expected).worth_of(lots[column.lot].source)),
    pools.map(pool => Goal.least(:woody).worth_of(pool.source)),
    pools.map(pool => Goal.least(:coarse).worth_of(pool.source)),
  ])

  (copy amounts[..pools.size], amounts[amounts.size - 1])
}

// Returns the same food as `whole` has, with the dry material that leaves the most capacity.
fn Outlook.spare(self, whole: [Part], offers: [Offer], ranges: Ranges) -> List<Part>? {
  var usable = copy offers
  for at, edit offer in usable {
    if offer.source == :food { offer.on_hand = whole[at] }
  }

  unmixed = left_after(whole, offers).filter(offer => offer.source == :food)
  (pools, later) = (pooled(usable), Outlook { ..self, other_food: pooled(unmixed + @other_food) })
  (food_kg, max_kg) = (food_in(whole, offers), offers.sum(offer => offer.on_hand.kg))

  // A kilogram of leaves can be worth tens of capacity, so this aims inside by small steps, which
  // start at a few grams of water. It stops once aiming further in would leave no more.
  var best: List<Part>? = none, best_kg = 0, inset = 0.0
  while inset < 0.5 {
    (amounts, most_kg) = later.solve(pools, ranges, inset)
    for mix in roundings(amounts, pools) {
      if food_in(mix, pools) < food_kg or not passes_check(mix, pools, ranges, max_kg) { continue }
      kg = later.capacity(left_after(mix, pools), ranges)
      if kg > best_kg { (best, best_kg) = (mix, kg) }
    }

    if most_kg < F64(best_kg + 1) { break }
    inset = max(2.0 * inset, 0.2 / F64(food_kg))
  }

  unpooled(try best, pools, usable)
}

// Returns a row to build in place of this one, if it found one that leaves more capacity.
fn Outlook.improve_on(
  self,
  row: [Part],
  offers: [Offer],
  ranges: Ranges,
  max_kg: Kg,
) -> List<Part>? {
  claim if result is some(mix) { is_sound(mix, offers, ranges, max_kg) }

  to_beat_kg = @capacity(left_after(row, offers), ranges) + rounding_kg
  if @capacity(offers, ranges) <= to_beat_kg { return none }

  whole = try most_food(offers, ranges, offers.sum(offer => offer.on_hand.kg))
  if food_in(whole, offers) < food_in(row, offers) { return none }
  var mix = try @spare(whole, offers, ranges)
  if mix.sum(part => part.kg) > max_kg { mix = try split(mix, offers, ranges, max_kg) }
  if not passes_check(mix, offers, ranges, max_kg) { panic("the pools' mix passed this check") }
  if @capacity(left_after(mix, offers), ranges) > to_beat_kg { mix } else { none }
}

// ## Proposals and capacity

// Returns the next of the mixes that together have as much of the food as can be mixed, or none if
// it found none with any. It then keeps what it can of the capacity, and then spares the wood. Of
// two lots that are alike, it uses the first.
pub fn propose(offers: [Offer], ranges: Ranges, max_kg: Kg, outlook: Outlook) -> List<Part>? {
  claim if result is some(mix) { is_sound(mix, offers, ranges, max_kg) }
  claim if result is some(mix) {
    any at, part in mix { offers[at].source == :food and part.kg > 0 }
  }

  lightest = try next_row(offers, ranges, max_kg)
  mix = outlook.improve_on(lightest, offers, ranges, max_kg) else lightest
  for at, part in mix {
    if offers[at].source == :food and part.kg > 0 { return mix }
  }

  none
}

// Says that a mix is in range, and is made of all the waiting food, dry material that's on hand,
// and lastly the new food.
spec fn makes_room(mix: [Part], food: Analysis, kg: Int, stock: [Offer], ranges: Ranges) -> Bool {
  blend.mix_fits(ranges, mix)
    and mix.size == stock.size + 1
    and mix[stock.size].analysis == food
    and mix[stock.size].kg == kg
    and every at, lot in stock {
      mix[at].analysis == lot.on_hand.analysis
        and mix[at].kg <= lot.on_hand.kg
        and (lot.source != :food or mix[at].kg == lot.on_hand.kg)
    }
}

// Returns how much more of one food could be mixed, up to `at_most`, along with all of the food
// that's waiting. That may take several rows, so their size doesn't come into it.
pub fn room_for(food: Analysis, at_most: Kg, stock: [Offer], ranges: Ranges) -> Kg {
  claim result <= at_most

  // The yard is never told to accept food that it couldn't mix.
  claim result == 0 or any mix: List<Part> { makes_room(mix, food, result, stock, ranges) }

  var offers = copy stock
  offers.push(Offer { source: :expected, on_hand: Part { analysis: food, kg: at_most } })
  max_kg = offers.sum(offer => offer.on_hand.kg)
  mix = best_mix(offers, ranges, max_kg, [:most(:food), :most(:expected)]) else return 0
  for at, lot in stock {
    if lot.source == :food and mix[at].kg < lot.on_hand.kg { return 0 }
  }

  mix[stock.size].kg
}
