// Tests the mixer's stages together, by way of `propose` and the capacity's `room_for`.
import random
import ./blend { Analysis, Moisture, Share }
import ./capacity { room_for }
import ./offers { Source }
import ./samples { offer, usual }

fn scraps(kg: Kg) -> Offer { offer(:food, 75, 48, 3, kg) }
fn chips(kg: Kg) -> Offer { offer(:woody, 30, 50, 0.5, kg) }
fn leaves(kg: Kg) -> Offer { offer(:woody, 35, 48, 0.9, kg) }
fn coarse(kg: Kg) -> Offer { offer(:coarse, 40, 45, 1, kg) }

fn outlook(free_space_kg: Kg) -> Outlook {
  Outlook { food: scraps(0).on_hand.analysis, free_space_kg }
}

// With no free space, there's no capacity to keep.
fn proposed(
  offers: [Offer],
  max_kg: Kg = 50_000,
  ranges: Ranges = usual,
  free_space_kg: Kg = 0,
) -> List<Int> {
  (propose(offers, ranges, max_kg, outlook(free_space_kg)) else []).map(part => Int(part.kg))
}

test "a load gets the least woody material, from the oldest lots" {
  expect proposed([chips(300), scraps(1_000), chips(300), chips(300)]) == [300, 1_000, 200, 0]
}

test "coarse leftovers are used before fresh chips, but only as far as they're needed" {
  expect proposed([scraps(1_000), chips(900), coarse(300)]) == [1_000, 300, 300]
  expect proposed([scraps(1_000), chips(900), coarse(9_000)]) == [1_000, 0, 750]
}

test "when the stock or the row is too small, part of the food is mixed" {
  expect proposed([scraps(1_000), scraps(1_000), chips(600)]) == [1_000, 200, 600]
  expect proposed([scraps(1_000), chips(600)], max_kg: 900) == [600, 300]
}

test "two materials are combined when neither would do alone" {
  narrow = Ranges { ..usual, min_carbon_ratio: 29, max_carbon_ratio: 30, min_moisture_percent: 59 }
  expect proposed([scraps(1_000), chips(5_000)], ranges: narrow) == []
  expect proposed([scraps(1_000), leaves(5_000)], ranges: narrow) == []
  expect proposed([scraps(1_000), chips(5_000), leaves(5_000)], ranges: narrow)[0] == 1_000
}

// Rounding finds neither of these.
test "a small bin gets a mix, even when there's hardly a choice" {
  wood = [offer(:woody, 8, 50, 0.3, 4), offer(:woody, 40, 48, 1.1, 10)]
  expect proposed([offer(:food, 62, 48, 3, 12)] + wood) == [12, 3, 1]

  crumbs = List.filled(93, offer(:woody, 5, 50, 0.3, 1))
  expect proposed([offer(:food, 65, 48, 3, 1), leaves(1)] + crumbs).first_items(2) == [1, 1]
}

test "a small bin gets its mix among many different crumbs" {
  crumbs = List.filled_by(28, at => offer(:woody, Moisture.units(500 + at * 100), 50, 0.3, 1))
  expect proposed([offer(:food, 81, 48, 3, 11), leaves(10)] + crumbs)[0] == 11
}

// The solver asks for a tenth of a gram of the first wood, which was once taken for none.
test "a mix is found when it hangs on a few grams of one material" {
  narrow = Ranges { ..usual, min_carbon_ratio: 249, max_carbon_ratio: 250 }
  wood = [offer(:woody, 50, 30.01, 0.93, 1), offer(:woody, 50, 30.01, 0.12, 1_549)]
  expect proposed([offer(:food, 50, 30.01, 0.12, 2)] + wood, ranges: narrow) == [2, 1, 1_549]
}

// Branching on the two large amounts first used up the search's steps.
test "there's room for a bin whose mix needs just one kilogram of a rich material" {
  narrow = Ranges {
    min_moisture_percent: 35.61,
    max_moisture_percent: 36.11,
    min_carbon_ratio: 278,
    max_carbon_ratio: 279,
  }

  stock = [
    offer(:food, 74.33, 30.01, 0.11, 1),
    offer(:woody, 0, 30.96, 0.11, 695),
    offer(:woody, 72.01, 30.01, 0.11, 681),
    offer(:woody, 0, 30.01, 0.66, 1),
  ]
  expect room_for(offer(:food, 0, 30.01, 0.11, 0).on_hand.analysis, 1, stock, narrow) == 1
}

test "wood isn't spent on a few more grams of food" {
  offers = [
    offer(:food, 99.98, 30.01, 0.11, 4),
    offer(:food, 0, 30.01, 0.11, 1),
    offer(:woody, 99.99, 30.01, 0.14, 2),
    offer(:coarse, 9.41, 14.23, 0.03, 3),
  ]
  exact = Leeway { drier: 0, wetter: 0, richer: 0, poorer: 0 }
  expect proposed(offers, 9, contents_of(offers, [4, 0, 0, 2]).ranges_around(exact)) == [4, 0, 0, 2]
}

test "there's no mix without food, dry material or room" {
  expect proposed([]) == [] and proposed([scraps(1_000)]) == [] and proposed([chips(50)]) == []
  expect proposed([scraps(0), chips(50)]) == [] and proposed([scraps(9), chips(9)], max_kg: 0) == []
}

type Few = Int where 0 <= it <= 30
type Wetness = Int where 62 <= it <= 92
type Dryness = Int where 5 <= it <= 48

// A plain version, from the spec's words, which tries every amount of food and of two dry lots.
fn most_food_by_search(offers: [Offer]) -> Int {
  for food in reverse 1..=offers[0].on_hand.kg {
    for first in 0..=offers[1].on_hand.kg {
      for second in 0..=offers[2].on_hand.kg {
        if is_in_usual_ranges(offers, [food, first, second]) { return food }
      }
    }
  }

  0
}

fn is_in_usual_ranges(offers: [Offer], amounts: [Int]) -> Bool {
  var water = 0.0, carbon = 0.0, nitrogen = 0.0
  for at, kg in amounts {
    analysis = offers[at].on_hand.analysis
    wet = F64(kg * analysis.moisture_percent.units) / 1e4
    water += wet
    carbon += (F64(kg) - wet) * F64(analysis.carbon_percent.units)
    nitrogen += (F64(kg) - wet) * F64(analysis.nitrogen_percent.units)
  }

  slack = 1e-9
  0.5 - slack <= water / F64(amounts.sum()) <= 0.6 + slack
    and 25.0 - slack <= carbon / nitrogen <= 35.0 + slack
}

test "a proposal is in range, and has as much food as a plain search finds" (
  kg: [Few; 3],
  wetness: Wetness,
  dryness: [Dryness; 2],
) {
  offers = [
    offer(:food, Moisture.units(wetness * 100), 48, 3, kg[0]),
    offer(:woody, Moisture.units(dryness[0] * 100), 50, 0.3, kg[1]),
    offer(:woody, Moisture.units(dryness[1] * 100), 48, 1.1, kg[2]),
  ]
  amounts = proposed(offers)
  expect (amounts.first() else 0) == most_food_by_search(offers)
  if not amounts.is_empty() { expect is_in_usual_ranges(offers, amounts) }
}

type Many = Int where 0 <= it <= 20_000

test "a load is mixed whole if one lot has what it needs" (
  kg: Many,
  wetness: Wetness,
  others: List<(Dryness, Many)>,
) {
  food = offer(:food, Moisture.units(wetness * 100), 48, 3, kg + 1)
  needed = usual.kg_needed(food.on_hand.analysis, kg + 1, leaves(0).on_hand.analysis) else return
  rest =
    others.map(((dryness, held)) => offer(:woody, Moisture.units(dryness * 100), 50, 0.3, held))
  expect proposed([food, leaves(needed)] + rest, max_kg: 1_000_000)[0] == kg + 1
}

// No lot or yard can hold more than a u32.
test "odd materials and ranges cause no panic" (
  lots: List<(Source, Analysis, u32)>,
  ranges: Ranges,
  max_kg: u32,
  food: Analysis,
  free_space_kg: u32,
) {
  offers = lots.map(((source, analysis, kg)) => Offer { source, on_hand: Part { analysis, kg } })
  _ = propose(offers, ranges, max_kg, Outlook { food, free_space_kg })
}

fn room(stock: [Offer], at_most: Kg = 1_000_000_000) -> Int {
  room_for(scraps(0).on_hand.analysis, at_most, stock, usual)
}

test "the food that's waiting has first call on the dry material" {
  expect room([]) == 0 and room([chips(500), coarse(750)]) == 2_000
  expect room([chips(500), scraps(400)]) == 600 and room([chips(500), scraps(400)], 50) == 50
  expect room([chips(500), scraps(1_000)]) == 0 and room([chips(500), scraps(1_001)]) == 0
}

// Two kilograms of scraps take one of chips, and five take three of leaves.
test "all the room that there is, is found" (waiting: Many, chips_kg: Many, leaves_kg: Many) {
  most = (30 * chips_kg + 25 * leaves_kg) / 15
  expect room([scraps(waiting), chips(chips_kg), leaves(leaves_kg)]) == max(most - waiting, 0)
}

// ## Any materials and any ranges
// Ranges that are drawn by themselves would seldom allow a mix. So a mix is drawn first, and the
// ranges are put around it, as tightly as a hundredth of a percent.

data Contents { kg: Int, water: Int, carbon: Int, nitrogen: Int }

// A percent is in hundredths, so the sums are exact.
fn contents_of(offers: [Offer], amounts: [Int]) -> Contents {
  var sum = Contents { kg: 0, water: 0, carbon: 0, nitrogen: 0 }
  for at, kg in amounts {
    analysis = offers[at].on_hand.analysis
    water = kg * analysis.moisture_percent.units
    sum.kg += kg
    sum.water += water
    sum.carbon += (kg * 10_000 - water) * analysis.carbon_percent.units
    sum.nitrogen += (kg * 10_000 - water) * analysis.nitrogen_percent.units
  }

  sum
}

fn Contents.is_within(self, ranges: Ranges) -> Bool {
  ranges.min_moisture_percent.units * @kg <= @water <= ranges.max_moisture_percent.units * @kg
    and ranges.min_carbon_ratio * @nitrogen <= @carbon <= ranges.max_carbon_ratio * @nitrogen
}

type Moister = Int where 0 <= it <= 1_500
type Richer = Int where 0 <= it <= 15
data Leeway { drier: Moister, wetter: Moister, richer: Richer, poorer: Richer }

// A mix with a carbon ratio that no yard can ask for is left outside of them.
fn Contents.ranges_around(self, leeway: Leeway) -> Ranges {
  (moisture, ratio) = (@water / @kg, @carbon / @nitrogen)
  Ranges {
    min_moisture_percent: Moisture.units((moisture - leeway.drier).clamp(0, 9_998)),
    max_moisture_percent: Moisture.units(min(moisture + 1 + leeway.wetter, 9_999)),
    min_carbon_ratio: (ratio - leeway.richer).clamp(1, 999),
    max_carbon_ratio: (ratio + 1 + leeway.poorer).clamp(2, 1_000),
  }
}

// These are any that a manager can enter, but nine in ten have a likely share of nitrogen.
type Tenth = Int where 0 <= it <= 9
data Material { analysis: Analysis, oddness: Tenth }

fn Material.offer(self, source: Source, kg: Kg) -> Offer {
  var analysis = @analysis
  if @oddness < 9 {
    analysis.carbon_percent = Share.units(3_000 + analysis.carbon_percent.units % 3_000)
    analysis.nitrogen_percent = Share.units(10 + analysis.nitrogen_percent.units % 600)
  }

  Offer { source, on_hand: Part { analysis, kg } }
}

type Handful = Int where 0 <= it <= 5
data SmallLot { material: Material, used_kg: Handful, spare_kg: Handful }

// The first lot has at least a kilogram in the drawn mix.
fn small_yard(lots: [SmallLot], sources: [Source], leeway: Leeway) -> (List<Offer>, Ranges) {
  var used = lots.map(lot => Int(lot.used_kg))
  used[0] += 1
  offers = List.filled_by(lots.size, at => {
    lots[at].material.offer(sources[at], used[at] + lots[at].spare_kg)
  })

  (offers, contents_of(offers, used).ranges_around(leeway))
}

// Tries every amount of every offer, and returns the mixes that are in range.
fn every_mix(offers: [Offer], ranges: Ranges) -> List<List<Int>> {
  var mixes: List<List<Int>> = [[]]
  for offer in offers {
    mixes = mixes.flat_map(mix => List.filled_by(offer.on_hand.kg + 1, kg => mix + [kg]))
  }

  mixes.filter(mix => contents_of(offers, mix).is_within(ranges))
}

type RowLimit = Int where 1 <= it <= 45

test "for any materials and ranges, one row has the most food and then the least wood" (
  lots: [SmallLot; 4],
  leeway: Leeway,
  max_kg: RowLimit,
) {
  (offers, ranges) = small_yard(lots, [:food, :food, :woody, :coarse], leeway)
  of_any_weight = every_mix(offers, ranges).filter(mix => mix[0] + mix[1] > 0)
  possible = of_any_weight.filter(mix => mix.sum() <= max_kg)
  amounts = proposed(offers, max_kg, ranges)
  if possible.max_by(mix => (mix[0] + mix[1], -mix[2])) is some(best) {
    expect possible.has(amounts)

    // If the food needs several rows, this is a share of it, which proposal.tests judges.
    if of_any_weight.any(mix => mix[0] + mix[1] > best[0] + best[1]) { return }
    expect amounts[0] + amounts[1] == best[0] + best[1] and amounts[2] == best[2]
  } else {
    expect amounts == []
  }
}

test "for any materials and ranges, the capacity is the most that a plain search finds" (
  lots: [SmallLot; 4],
  leeway: Leeway,
) {
  (offers, ranges) = small_yard(lots, [:expected, :food, :woody, :coarse], leeway)
  Part { analysis, kg } = offers[0].on_hand
  possible = every_mix(offers, ranges).filter(mix => mix[1] == offers[1].on_hand.kg)
  expect room_for(analysis, kg, offers[1..], ranges) == (possible.map(mix => mix[0]).max() else 0)
}

data LargeLot { material: Material, used_kg: Many, spare_kg: Many }

// Too many mixes to try, but the one that was drawn is known to be possible.
test "for any materials and ranges, tonnes of food are all mixed if they can be" (
  foods: [LargeLot; 2],
  dry: [LargeLot; 3],
  leeway: Leeway,
) {
  offers = foods.map(lot => lot.material.offer(:food, lot.used_kg + 1))
    + dry.map(lot => lot.material.offer(:woody, lot.used_kg + lot.spare_kg))
  drawn = contents_of(offers, foods.map(lot => lot.used_kg + 1) + dry.map(lot => Int(lot.used_kg)))
  ranges = drawn.ranges_around(leeway)
  if not drawn.is_within(ranges) { return }

  amounts = proposed(offers, 1_000_000, ranges)
  expect contents_of(offers, amounts).is_within(ranges)

  // As README.md says, the search can run out of steps if the range is a hair wide.
  if ranges.max_moisture_percent - ranges.min_moisture_percent < 0.5 { return }
  expect amounts.first_items(2) == offers[..2].map(food => Int(food.on_hand.kg))
  Part { analysis, kg } = offers[0].on_hand
  expect room_for(analysis, kg, offers[1..], ranges) == kg
}

// With one dry lot, `kg_needed` is proved to say whether a weight of food can be mixed.
test "for any two materials and ranges, the capacity is the most that the dry one will do for" (
  food: LargeLot,
  dry: LargeLot,
  leeway: Leeway,
) {
  (at_most, dry_kg) = (food.used_kg + 1 + food.spare_kg, dry.used_kg + dry.spare_kg)
  offers = [food.material.offer(:expected, at_most), dry.material.offer(:woody, dry_kg)]
  ranges = contents_of(offers, [food.used_kg + 1, dry.used_kg]).ranges_around(leeway)
  (wet, wood) = (offers[0].on_hand.analysis, offers[1].on_hand.analysis)

  var most = at_most
  while most > 0 and not (ranges.kg_needed(wet, most, wood) is some(kg) and kg <= dry_kg) {
    most -= 1
  }

  expect room_for(wet, at_most, offers[1..], ranges) == most
}

// ## Thousands of lots

fn unlike_scraps(count: Size) -> List<Offer> {
  List.filled_by(count, at => offer(:food, Moisture.units(6_500 + at * 7 % 1_999), 48, 3, 100))
}

fn unlike_chips(count: Size) -> List<Offer> {
  List.filled_by(count, at => offer(:woody, Moisture.units(1_500 + at * 7 % 1_999), 50, 0.5, 60))
}

test "all of the food is mixed when thousands of loads came before any chips" {
  expect proposed(unlike_scraps(1_900) + unlike_chips(1_900), 1_000_000)[..1_900].sum() == 190_000
}

type Order = food_first | chips_first | driest_first | wettest_first

// There are too few chips, so the search also has to choose among the loads.
test "the order that lots came in doesn't decide how much is mixed, or the capacity" {
  set_time_limit(120s)
  (food, dry) = (unlike_scraps(1_900), unlike_chips(1_300))
  ordered = match each(Order.all) {
    :food_first => food + dry
    :chips_first => dry + food
    :driest_first => (food + dry).sorted_by(lot => lot.on_hand.analysis.moisture_percent)
    :wettest_first => (food + dry).sorted_by(lot => -lot.on_hand.analysis.moisture_percent)
  }

  var shuffled = copy ordered, rng = random.new(7)
  rng.shuffle(edit shuffled)
  (most, kg) = (food_mixed(shuffled), food_mixed(ordered))
  expect most > 150_000 and (most - kg).abs() <= 1

  more_chips = [chips(40_000)]
  expect room(shuffled + more_chips) > 0
  expect (room(shuffled + more_chips) - room(ordered + more_chips)).abs() <= 1
}

fn food_mixed(offers: [Offer]) -> Int {
  amounts = proposed(offers, 1_000_000)
  List.filled_by(amounts.size, at => if offers[at].source == :food { amounts[at] } else { 0 }).sum()
}
