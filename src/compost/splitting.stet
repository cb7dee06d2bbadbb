// Shares out food that needs several rows.
//
// The most food that fits in a row is the driest, which the wetter loads may need. So one mix is
// planned as if a row had no limit, and the row takes a share with the same makeup. What's left of
// the plan is then in range too, for the next proposal to find. A plan is a list of pools.
import ./blend { Analysis, Part, Ranges }
import ./offers { Offer, food_in, is_sound, passes_check }
import ./pivoting { PerLimit }
import ./pools { pooled, unpooled }
import ./search { Goal, crumb, max_pools_solved, most_food, room_in_mix, roundings, uses_of, worth }
import ./simplex { Column, limit_count }
import ./weights { Kg }

// A kilogram's water, carbon, nitrogen and weight, each scaled to be near 1.
fn makeup_of(material: Analysis) -> PerLimit<limit_count> {
  water = F64(material.moisture_percent.units) / 1e4
  carbon = (1.0 - water) * F64(material.carbon_percent.units) / 1e3
  nitrogen = (1.0 - water) * F64(material.nitrogen_percent.units) / 1e2
  [water, carbon, nitrogen, 1.0, 0.0]
}

// Returns amounts that weigh `kg` and have the plan's makeup, of which at most five aren't whole.
// Each large pool gives its share. The small ones mostly give all or nothing, so that a hand isn't
// sent to hundreds of lots for a few kilograms of each.
fn share_of(plan: [Offer], kg: Int) -> List<F64> {
  plan_kg = F64(plan.sum(pool => pool.on_hand.kg))
  var least = List<F64>(), columns = List<Column>(), room = [0.0; limit_count]
  for pool in plan {
    held = F64(pool.on_hand.kg)
    share = held * F64(kg) / plan_kg
    (low, high) = if held < plan_kg / 100.0 { (0.0, held) } else { (share.floor(), share.ceil()) }
    uses = makeup_of(pool.on_hand.analysis)
    for limit, used in uses { room[limit] += (share - low) * used }
    least.push(low)
    columns.push(Column { uses, most: high - low })
  }

  // The exact shares would fill every limit, so the amounts that use the most of them do too.
  more = simplex.maximize(columns, room, [columns.map(column => column.uses.sum())])
  List.filled_by(plan.size, at => least[at] + more[at])
}

// Returns how much of the plan's food would have no mix, once this one was taken out of it.
fn stranded_by(mix: [Part], plan: [Offer], ranges: Ranges) -> F64 {
  rest = List.filled_by(plan.size, at => F64(plan[at].on_hand.kg - mix[at].kg))
  columns = List.filled_by(plan.size, at => {
    Column { uses: uses_of(mix[at].analysis, ranges, 0.0), most: rest[at] }
  })

  food = plan.map(pool => Goal.most(:food).worth_of(pool.source))
  mixed = simplex.maximize(columns, room_in_mix(rest.sum()), [copy food])
  worth(food, rest) - worth(food, mixed)
}

// The search for a row's share in whole kilograms.
type Split {
  plan: List<Offer>,
  ranges: Ranges,
  max_kg: Kg,
  best: List<Part>? = none,
  best_cost: F64 = F64.infinity(),
}

// Returns how far short of full the row may be. That's an eighth of it over the rows still to
// build, and at most 64 kg, which over any number of rows comes to less than one.
fn Split.leeway_kg(self) -> F64 {
  rows = F64(@plan.sum(pool => pool.on_hand.kg)) / F64(@max_kg)
  min(F64(@max_kg) / 8.0 / rows, 64.0)
}

// A share costs the food that it strands, and a kilogram more for each leeway past the first.
fn Split.consider(edit self, take mix: List<Part>) {
  if food_in(mix, @plan) == 0 or not passes_check(mix, @plan, @ranges, @max_kg) { return }
  unfilled = F64(@max_kg - mix.sum(part => part.kg)) / @leeway_kg()
  cost = stranded_by(mix, @plan, @ranges) + max(unfilled - 1.0, 0.0)
  if cost < @best_cost - crumb {
    @best = mix
    @best_cost = cost
  }
}

// A plan is at the edge of a range, so a share that's rounded inward leaves the rest a little
// outside. Some weights round much better than others, so this tries those just under a full row.
fn Split.try_weights(edit self) {
  tries = min(@leeway_kg().to_int_clamped(0, 64), max_pools_solved / @plan.size) + 4
  for short in 0..min(tries, @max_kg) {
    for mix in roundings(share_of(@plan, @max_kg - short), @plan) { @consider(mix) }
    if @best_cost < 0.01 { return }
  }
}

// At the edges of two ranges at once, there may be no good rounding. So this searches for the most
// food within a full row's share.
fn Split.search_within_share(edit self) {
  var within = copy @plan
  for at, amount in share_of(@plan, @max_kg) {
    within[at].on_hand.kg = amount.ceil().to_int_clamped(0, @plan[at].on_hand.kg)
  }

  if most_food(within, @ranges, @max_kg) is some(mix) { @consider(mix) }
}

// Returns one row's share of a mix that's too heavy for it, or none if it found none with any food.
internal fn split(whole: [Part], offers: [Offer], ranges: Ranges, max_kg: Kg) -> List<Part>? {
  claim if result is some(mix) { is_sound(mix, offers, ranges, max_kg) }

  plan = pooled(List.filled_by(offers.size, at => Offer { ..offers[at], on_hand: whole[at] }))
  var search = Split { plan, ranges, max_kg }
  search.try_weights()
  if search.best_cost > 1.0 { search.search_within_share() }

  mix = unpooled(try search.best, search.plan, offers)
  if not passes_check(mix, offers, ranges, max_kg) { panic("the plan's share passed this check") }
  mix
}

// A row only takes a share if its limit would keep some food out of the mix.
internal fn next_row(offers: [Offer], ranges: Ranges, max_kg: Kg) -> List<Part>? {
  claim if result is some(mix) { is_sound(mix, offers, ranges, max_kg) }

  fullest = most_food(offers, ranges, max_kg)
  fitted_kg = if fullest is some(mix) { food_in(mix, offers) } else { 0 }
  if fitted_kg == food_in(offers.map(offer => offer.on_hand), offers) { return fullest }

  whole = most_food(offers, ranges, offers.sum(offer => offer.on_hand.kg)) else return fullest
  if whole.sum(part => part.kg) <= max_kg or food_in(whole, offers) <= fitted_kg { return fullest }
  split(whole, offers, ranges, max_kg) else fullest
}
