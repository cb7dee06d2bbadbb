// Builds each proposal in turn, and compares the outcome with one mix in a row that has no limit.
// mixer.tests checks that such a mix has the most food.
import random
import ./blend { Moisture, Share }
import ./capacity { room_for }
import ./offers { Source }
import ./samples { offer, usual }

// The moisture is in hundredths of a percent.
fn Choices.deliver(
  edit self,
  source: Source,
  carbon: Share,
  nitrogen: Share,
  moisture: Int,
  kg: Int,
) {
  id = @lots.size + 1
  @lots[id] = offer(source, Moisture.units(moisture), carbon, nitrogen, kg)
}

fn Choices.scraps(edit self, moisture: Int, kg: Int) { @deliver(:food, 48, 3, moisture, kg) }
fn Choices.chips(edit self, kg: Int) { @deliver(:woody, 50, 0.5, 3_000, kg) }

fn empty_yard(max_kg: Weight) -> Choices {
  usual_food = Analysis { moisture_percent: 75, carbon_percent: 48, nitrogen_percent: 3 }
  Choices {
    lots: Map(),
    food_ids: [],
    row_id: none,
    ranges: usual,
    max_kg,
    usual_food,
    free_space_kg: 1_000_000,
  }
}

data Built {
  proposals: Int = 0,
  new_rows: Int = 0,
  kg: Int = 0,
  food_kg: Int = 0,
  capacity_kg: Int = 0,
}

fn Choices.capacity(self) -> Int {
  stock = @lots.values().filter(lot => lot.on_hand.kg > 0)
  room_for(@usual_food, @free_space_kg, stock, @ranges)
}

// Takes the next proposal out of the stock, and returns its weight.
fn Choices.build(edit self, edit built: Built) -> Int? {
  proposal = try @propose()
  for Ingredient { lot_id, kg } in proposal.mix.ingredients {
    edit lot = @lots.get(lot_id) else panic("a proposal is on hand")
    lot.on_hand.kg -= kg
    if lot.source == :food { built.food_kg += kg }
  }

  // Of lots that are alike, and were asked for, the oldest goes first.
  for Ingredient { lot_id, .. } in proposal.mix.ingredients {
    used = @lots[lot_id]
    for id, lot in @lots {
      is_usable = lot.source != :food or @food_ids.is_empty() or @food_ids.has(id)
      if id < lot_id and is_usable and lot.on_hand.analysis == used.on_hand.analysis {
        expect lot.on_hand.kg == 0
      }
    }
  }

  built.proposals += 1
  built.kg += proposal.blend.kg
  proposal.blend.kg
}

fn Choices.one_mix(self, ranges: Ranges) -> Built {
  var yard = Choices { ..self, ranges, max_kg: 1_000_000 }, built = Built {}
  _ = yard.build(edit built)
  built
}

// Tops up a row that has this much room, and then builds new rows.
fn Choices.follow(self, room_kg: Weight = 0) -> Built {
  var yard = Choices { ..self, row_id: 1, max_kg: room_kg }, built = Built {}
  while yard.build(edit built) is some(kg) { yard.max_kg -= kg }

  yard.row_id = none
  yard.max_kg = @max_kg
  while yard.build(edit built) is not none { built.new_rows += 1 }
  built.capacity_kg = yard.capacity()
  built
}

test "with a wet load, a drier one and chips, at most 3 kg is left over for each row" {
  var rng = random.new(1)
  for _ in 0..100 {
    var yard = empty_yard(rng.between(2_000, 6_000))
    yard.scraps(rng.between(8_000, 9_000), rng.between(500, 3_000))
    yard.scraps(rng.between(6_500, 7_200), rng.between(3_000, 9_000))
    yard.chips(rng.between(1_500, 6_000))

    (whole, built) = (yard.one_mix(usual), yard.follow())
    expect built.food_kg >= whole.food_kg - 3 * built.proposals
    expect built.new_rows <= whole.kg.ceil_div(yard.max_kg) + 1
  }
}

// Has from one load to hundreds, some of them alike, and up to three kinds of dry material.
fn any_yard(edit rng: random.Rng) -> Choices {
  var yard = empty_yard(rng.between(500, 8_000))
  loads = [1, 2, 3, 3, 5, 8, 20, 200][rng.below(8)]
  for _ in 0..loads {
    moisture = if rng.chance(0.2) { 7_500 } else { rng.between(6_200, 9_200) }
    yard.scraps(moisture, rng.between(1, 25_000 / loads))
  }

  if rng.chance(0.3) {
    yard.food_ids = yard.lots.keys().filter(_ => rng.chance(0.7))
  }

  for _ in 0..2 { yard.chips(rng.between(1, 4_000)) }
  if rng.chance(0.4) {
    yard.deliver(:woody, 48, 0.9, rng.between(1_500, 4_500), rng.between(1, 4_000))
  }

  if rng.chance(0.3) { yard.deliver(:coarse, 45, 1, 4_000, rng.between(1, 4_000)) }
  if rng.chance(0.3) {
    yard.ranges.max_moisture_percent = Moisture.units(rng.between(5_300, 6_500))
    yard.ranges.max_carbon_ratio = rng.between(27, 45)
  }

  yard
}

// This is 3 kg for each proposal, unless half a kilogram of water in a row decides more. README.md
// only promises the sum of the two.
fn Choices.most_left_over(self, proposals: Int) -> Int {
  water = Moisture.units(5_000.ceil_div(@max_kg))
  var narrower = @ranges
  narrower.min_moisture_percent += water
  narrower.max_moisture_percent -= water
  max(3 * proposals, @one_mix(@ranges).food_kg - @one_mix(narrower).food_kg)
}

type Seed = u8

test "the size of the rows doesn't decide how much food is mixed" (seed: Seed) {
  var rng = random.new(seed)
  yard = any_yard(edit rng)
  room_kg = if rng.chance(0.3) { rng.between(1, yard.max_kg) } else { 0 }
  (whole, built) = (yard.one_mix(yard.ranges), yard.follow(room_kg))
  expect built.food_kg >= whole.food_kg - yard.most_left_over(built.proposals)
  expect built.new_rows <= whole.kg.ceil_div(yard.max_kg) + 1
}

// ## Keeping the capacity

// Damp chips need some leaves for their nitrogen, and there are few, so which are used matters.
fn damp_yard(edit rng: random.Rng, is_food_usual: Bool) -> Choices {
  var yard = empty_yard(if rng.chance(0.5) { 50_000 } else { rng.between(500, 5_000) })
  for _ in 0..rng.between(1, 3) {
    moisture = if is_food_usual { 7_500 } else { rng.between(6_200, 8_800) }
    yard.scraps(moisture, rng.between(100, 2_000))
  }

  for _ in 0..rng.between(1, 2) {
    yard.deliver(:woody, 50, 0.5, rng.between(3_000, 4_800), rng.between(500, 4_000))
    yard.deliver(:woody, 48, 0.9, rng.between(1_500, 5_000), rng.between(50, 800))
  }

  if rng.chance(0.3) { yard.deliver(:coarse, 45, 1, 4_000, rng.between(1, 1_000)) }
  if rng.chance(0.3) { yard.food_ids = [1] }
  if rng.chance(0.2) { yard.free_space_kg = rng.between(100, 3_000) }
  if rng.chance(0.3) {
    yard.ranges.max_moisture_percent = Moisture.units(rng.between(5_300, 6_500))
    yard.ranges.max_carbon_ratio = rng.between(27, 45)
  }

  yard
}

// For each proposal, rounding may cost 3 kg, and what 5 kg of each dry lot is worth.
fn Choices.least_capacity_after(self, proposals: Int) -> Int {
  var poorer = copy self
  for _, edit lot in poorer.lots {
    if lot.source != :food { lot.on_hand.kg = max(lot.on_hand.kg - 5 * proposals, 0) }
  }

  poorer.capacity() - 3 * proposals
}

test "if only usual scraps are waiting, following the proposals keeps the capacity" (seed: Seed) {
  var rng = random.new(seed)
  yard = damp_yard(edit rng, is_food_usual: true)
  built = yard.follow(if rng.chance(0.3) { rng.between(1, yard.max_kg) } else { 0 })
  expect built.capacity_kg >= yard.least_capacity_after(built.proposals)
}

fn Choices.after(self, ingredients: [Ingredient]) -> Choices {
  var yard = copy self
  for Ingredient { lot_id, kg } in ingredients { yard.lots[lot_id].on_hand.kg -= kg }
  yard
}

// With no free space there's no capacity to keep, so this has the least wood.
fn Choices.lightest(self) -> Choices { Choices { ..self, free_space_kg: 0 } }

fn Choices.ingredients(self) -> List<Ingredient> { @propose()?.mix.ingredients else [] }

test "for any food, a proposal only takes more wood for more capacity, and mixes as much" (
  seed: Seed,
) {
  var rng = random.new(seed)
  is_food_usual = rng.chance(0.3)
  yard = damp_yard(edit rng, is_food_usual)
  (chosen, lightest) = (yard.ingredients(), yard.lightest().ingredients())
  expect chosen == lightest or yard.after(chosen).capacity() > yard.after(lightest).capacity() + 3

  (whole, built) = (yard.one_mix(yard.ranges), yard.follow())
  expect whole.food_kg == yard.lightest().one_mix(yard.ranges).food_kg
  expect built.food_kg >= whole.food_kg - yard.most_left_over(built.proposals)
  expect built.new_rows <= whole.kg.ceil_div(yard.max_kg) + 1
}

// A plain search of a yard that has one lot each of food, chips and leaves. It tries each weight of
// leaves, with the fewest chips that dry the food enough.
fn Choices.expect_no_better_mix(self) {
  chosen = @ingredients()
  (kept_kg, weight) = (@after(chosen).capacity(), chosen.sum(each => each.kg))
  lots = @lots.values().map(lot => lot.on_hand)
  too_wet_by = lots.map(lot => lot.analysis.moisture_percent.units - 6_000)
  for leaves in 0..=lots[2].kg {
    water = lots[0].kg * too_wet_by[0] + leaves * too_wet_by[2]
    amounts = [lots[0].kg, max(water, 0).ceil_div(-too_wet_by[1]), leaves]
    parts = List.filled_by(3, at => Part { ..lots[at], kg: amounts[at] })
    if not usual.allow(parts) { continue }

    var other = copy self
    for at, kg in amounts { other.lots[at + 1].on_hand.kg -= kg }
    expect chosen[0].kg == lots[0].kg and other.capacity() <= kept_kg + 6
    if other.capacity() >= kept_kg { expect weight <= amounts.sum() + 6 }
  }
}

test "no mix of the same food leaves much more capacity, or as much with much less wood" (
  seed: Seed,
) {
  var rng = random.new(seed), yard = empty_yard(50_000)
  yard.scraps(rng.between(7_200, 7_800), rng.between(100, 2_000))
  yard.deliver(:woody, 50, 0.5, rng.between(3_800, 4_600), 4_000)
  yard.deliver(:woody, 48, 0.9, 3_500, rng.between(100, 400))
  yard.expect_no_better_mix()
}

// This is past `least_capacity_after`, as about 1 drawn stock in 6,000 is.
test "if the stock only just has a mix, every mix in whole kilograms can cost much capacity" {
  var yard = empty_yard(50_000)
  yard.scraps(7_500, 662)
  yard.deliver(:woody, 50, 0.5, 3_937, 2_158)
  yard.deliver(:woody, 48, 0.9, 4_914, 59)
  expect yard.capacity() == 833 and yard.follow().capacity_kg == 670
  yard.expect_no_better_mix()
}
