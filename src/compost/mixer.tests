import ./blend { Analysis, Moisture, Share }

const usual = Ranges {
  min_moisture_percent: 50,
  max_moisture_percent: 60,
  min_carbon_ratio: 25,
  max_carbon_ratio: 35,
}

fn offer(source: Source, moisture: Moisture, carbon: Share, nitrogen: Share, kg: Kg) -> Offer {
  analysis = Analysis {
    moisture_percent: moisture,
    carbon_percent: carbon,
    nitrogen_percent: nitrogen,
  }

  Offer { source, on_hand: Part { analysis, kg } }
}

fn scraps(kg: Kg) -> Offer { offer(:food, 75, 48, 3, kg) }
fn chips(kg: Kg) -> Offer { offer(:woody, 30, 50, 0.5, kg) }
fn leaves(kg: Kg) -> Offer { offer(:woody, 35, 48, 0.9, kg) }
fn coarse(kg: Kg) -> Offer { offer(:coarse, 40, 45, 1, kg) }

fn proposed(offers: [Offer], max_kg: Kg = 50_000, ranges: Ranges = usual) -> List<Int> {
  (propose(offers, ranges, max_kg) else []).map(part => Int(part.kg))
}

test "a load gets the least woody material, from the oldest lots" {
  expect proposed([chips(300), scraps(1_000), chips(300), chips(300)]) == [300, 1_000, 200, 0]
}

test "coarse leftovers are used before fresh chips, but only as far as they're needed" {
  expect proposed([scraps(1_000), chips(900), coarse(300)]) == [1_000, 300, 300]
  expect proposed([scraps(1_000), chips(900), coarse(9_000)]) == [1_000, 0, 750]
}

test "when the stock or the row is too small, part of the food is mixed" {
  expect proposed([scraps(1_000), scraps(1_000), chips(600)]) == [1_000, 200, 600]
  expect proposed([scraps(1_000), chips(600)], max_kg: 900) == [600, 300]
}

test "two materials are combined when neither would do alone" {
  narrow = Ranges { ..usual, min_carbon_ratio: 29, max_carbon_ratio: 30, min_moisture_percent: 59 }
  expect proposed([scraps(1_000), chips(5_000)], ranges: narrow) == []
  expect proposed([scraps(1_000), leaves(5_000)], ranges: narrow) == []
  expect proposed([scraps(1_000), chips(5_000), leaves(5_000)], ranges: narrow)[0] == 1_000
}

// Rounding finds neither of these.
test "a small bin gets a mix, even when there's hardly a choice" {
  wood = [offer(:woody, 8, 50, 0.3, 4), offer(:woody, 40, 48, 1.1, 10)]
  expect proposed([offer(:food, 62, 48, 3, 12)] + wood) == [12, 3, 1]

  crumbs = List.filled(93, offer(:woody, 5, 50, 0.3, 1))
  expect proposed([offer(:food, 65, 48, 3, 1), leaves(1)] + crumbs).first_items(2) == [1, 1]
}

test "a small bin gets its mix among many different crumbs" {
  crumbs = List.filled_by(28, at => offer(:woody, Moisture.units(500 + at * 100), 50, 0.3, 1))
  expect proposed([offer(:food, 81, 48, 3, 11), leaves(10)] + crumbs)[0] == 11
}

test "there's no mix without food, dry material or room" {
  expect proposed([]) == [] and proposed([scraps(1_000)]) == [] and proposed([chips(50)]) == []
  expect proposed([scraps(0), chips(50)]) == [] and proposed([scraps(9), chips(9)], max_kg: 0) == []
}

type Few = Int where 0 <= it <= 30
type Wetness = Int where 62 <= it <= 92
type Dryness = Int where 5 <= it <= 48

// A plain version, from the spec's words, which tries every amount of food and of two dry lots.
fn most_food_by_search(offers: [Offer]) -> Int {
  for food in reverse 1..=offers[0].on_hand.kg {
    for first in 0..=offers[1].on_hand.kg {
      for second in 0..=offers[2].on_hand.kg {
        if is_in_usual_ranges(offers, [food, first, second]) { return food }
      }
    }
  }

  0
}

fn is_in_usual_ranges(offers: [Offer], amounts: [Int]) -> Bool {
  var water = 0.0, carbon = 0.0, nitrogen = 0.0
  for at, kg in amounts {
    analysis = offers[at].on_hand.analysis
    wet = F64(kg * analysis.moisture_percent.units) / 1e4
    water += wet
    carbon += (F64(kg) - wet) * F64(analysis.carbon_percent.units)
    nitrogen += (F64(kg) - wet) * F64(analysis.nitrogen_percent.units)
  }

  slack = 1e-9
  0.5 - slack <= water / F64(amounts.sum()) <= 0.6 + slack
    and 25.0 - slack <= carbon / nitrogen <= 35.0 + slack
}

test "a proposal is in range, and has as much food as a plain search finds" (
  kg: [Few; 3],
  wetness: Wetness,
  dryness: [Dryness; 2],
) {
  offers = [
    offer(:food, Moisture.units(wetness * 100), 48, 3, kg[0]),
    offer(:woody, Moisture.units(dryness[0] * 100), 50, 0.3, kg[1]),
    offer(:woody, Moisture.units(dryness[1] * 100), 48, 1.1, kg[2]),
  ]
  amounts = proposed(offers)
  expect (amounts.first() else 0) == most_food_by_search(offers)
  if not amounts.is_empty() { expect is_in_usual_ranges(offers, amounts) }
}

type Many = Int where 0 <= it <= 20_000

test "a load is mixed whole if one lot has what it needs" (
  kg: Many,
  wetness: Wetness,
  others: List<(Dryness, Many)>,
) {
  food = offer(:food, Moisture.units(wetness * 100), 48, 3, kg + 1)
  needed = usual.kg_needed(food.on_hand.analysis, kg + 1, leaves(0).on_hand.analysis) else return
  rest =
    others.map(((dryness, held)) => offer(:woody, Moisture.units(dryness * 100), 50, 0.3, held))
  expect proposed([food, leaves(needed)] + rest, max_kg: 1_000_000)[0] == kg + 1
}

// No lot or yard can hold more than a u32.
test "odd materials and ranges cause no panic" (
  lots: List<(Source, Analysis, u32)>,
  ranges: Ranges,
  max_kg: u32,
) {
  offers = lots.map(((source, analysis, kg)) => Offer { source, on_hand: Part { analysis, kg } })
  _ = propose(offers, ranges, max_kg)
}

fn room(stock: [Offer], at_most: Kg = 1_000_000_000) -> Int {
  room_for(scraps(0).on_hand.analysis, at_most, stock, usual)
}

test "the food that's waiting has first call on the dry material" {
  expect room([]) == 0 and room([chips(500), coarse(750)]) == 2_000
  expect room([chips(500), scraps(400)]) == 600 and room([chips(500), scraps(400)], 50) == 50
  expect room([chips(500), scraps(1_000)]) == 0 and room([chips(500), scraps(1_001)]) == 0
}

// Two kilograms of scraps take one of chips, and five take three of leaves.
test "all the room that there is, is found" (waiting: Many, chips_kg: Many, leaves_kg: Many) {
  most = (30 * chips_kg + 25 * leaves_kg) / 15
  expect room([scraps(waiting), chips(chips_kg), leaves(leaves_kg)]) == max(most - waiting, 0)
}
