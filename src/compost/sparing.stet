// Spares the dry material that the capacity needs.
//
// The least wood is the driest, which food that's still to come may need. So a row that would lower
// the capacity is planned again, along with a later mix of as much new food as can be.
import ./allot { Allotment }
import ./blend { Analysis, Part, Ranges }
import ./capacity { room_for }
import ./offers { Offer, food_in, is_sound, left_after, passes_check }
import ./pivoting { PerLimit }
import ./pools { pooled, unpooled }
import ./search { Goal, most_food, range_limit_count, range_uses, roundings }
import ./splitting { split }
import ./weights { Kg }

// What else the capacity goes by: the food that it's for, the yard's free space, and any waiting
// food that the proposal isn't for.
pub data Outlook { food: Analysis, free_space_kg: Kg, other_food: List<Offer> = [] }

// Whole kilograms can cost any mix this much capacity, so none is changed for so little.
const rounding_kg = 3

fn Outlook.capacity(self, stock: [Offer], ranges: Ranges) -> Kg {
  room_for(@food, @free_space_kg, stock + @other_food, ranges)
}

// The two mixes that are planned together. Each has its own limits, in this order.
type Planned = now | later

fn Planned.uses_of(self, offer: Offer, ranges: Ranges, inset: F64) -> PerLimit<allot.limit_count> {
  var uses = [0.0; allot.limit_count]
  for limit, used in range_uses(offer.on_hand.analysis, ranges, inset) {
    uses[Int(self) * range_limit_count + limit] = used
  }

  uses
}

// Returns how much of each pool to mix now, in fractions of a kilogram, and the capacity that's
// left. The later mix has the other food and the new food, and may draw on any dry pool.
fn Outlook.solve(self, pools: [Offer], ranges: Ranges, inset: F64) -> (List<F64>, F64) {
  expected = Offer { source: :expected, on_hand: Part { analysis: @food, kg: @free_space_kg } }
  lots = pools + @other_food + [expected]
  var allotments = List<Allotment>()
  for lot, pool in pools {
    allotments.push(Allotment { lot, uses: Planned.now.uses_of(pool, ranges, inset) })
  }

  for lot, offer in lots {
    if lot < pools.size and offer.source == :food { continue }
    allotments.push(Allotment { lot, uses: Planned.later.uses_of(offer, ranges, inset) })
  }

  amounts = allot.maximize(lots.map(lot => F64(lot.on_hand.kg)), allotments, [
    allotments.map(each => Goal.most(:food).worth_of(lots[each.lot].source)),
    allotments.map(each => Goal.most(:expected).worth_of(lots[each.lot].source)),
    pools.map(pool => Goal.least(:woody).worth_of(pool.source)),
    pools.map(pool => Goal.least(:coarse).worth_of(pool.source)),
  ])

  (copy amounts[..pools.size], amounts[amounts.size - 1])
}

// Returns the same food as `whole` has, with the dry material that leaves the most capacity.
fn Outlook.spare(self, whole: [Part], offers: [Offer], ranges: Ranges) -> List<Part>? {
  var usable = copy offers
  for at, edit offer in usable {
    if offer.source == :food { offer.on_hand = whole[at] }
  }

  unmixed = left_after(whole, offers).filter(offer => offer.source == :food)
  (pools, later) = (pooled(usable), Outlook { ..self, other_food: pooled(unmixed + @other_food) })
  (food_kg, max_kg) = (food_in(whole, offers), offers.sum(offer => offer.on_hand.kg))

  // A kilogram of leaves can be worth tens of capacity, so this aims inside by small steps, which
  // start at a few grams of water. It stops once aiming further in would leave no more.
  var best: List<Part>? = none, best_kg = 0, inset = 0.0
  while inset < 0.5 {
    (amounts, most_kg) = later.solve(pools, ranges, inset)
    for mix in roundings(amounts, pools) {
      if food_in(mix, pools) < food_kg or not passes_check(mix, pools, ranges, max_kg) { continue }
      kg = later.capacity(left_after(mix, pools), ranges)
      if kg > best_kg { (best, best_kg) = (mix, kg) }
    }

    if most_kg < F64(best_kg + 1) { break }
    inset = max(2.0 * inset, 0.2 / F64(food_kg))
  }

  unpooled(try best, pools, usable)
}

// Returns a row to build in place of this one, if it found one that leaves more capacity.
internal fn Outlook.improve_on(
  self,
  row: [Part],
  offers: [Offer],
  ranges: Ranges,
  max_kg: Kg,
) -> List<Part>? {
  claim if result is some(mix) { is_sound(mix, offers, ranges, max_kg) }

  to_beat_kg = @capacity(left_after(row, offers), ranges) + rounding_kg
  if @capacity(offers, ranges) <= to_beat_kg { return none }

  whole = try most_food(offers, ranges, offers.sum(offer => offer.on_hand.kg))
  if food_in(whole, offers) < food_in(row, offers) { return none }
  var mix = try @spare(whole, offers, ranges)
  if mix.sum(part => part.kg) > max_kg { mix = try split(mix, offers, ranges, max_kg) }
  if not passes_check(mix, offers, ranges, max_kg) { panic("the pools' mix passed this check") }
  if @capacity(left_after(mix, offers), ranges) > to_beat_kg { mix } else { none }
}
