// Mixes, which move material from the stock into a row.
import error
import json { Json }
import sql { Row }
import server/db { Tx }
import server/http { Created, SignedIn }
import server/verbs { Verbs }
import ./access { Badge, Hand }
import ./compost/blend { Part, Summary }
import ./compost/progress
import ./compost/proposal { Choices, Ingredient, Mix, Proposal }
import ./compost/refusals { Refusal }
import ./compost/weights { Weight }
import ./compost/windrow { Windrow }
import ./holdings
import ./journal { Entry }
import ./lots
import ./materials
import ./rows
import ./yard

// A proposal can draw on thousands of lots.
pub const max_body = 1_000_000

pub fn add_routes(edit router: http.Router<Badge>) {
  router.read("GET /proposal", propose)
  router.with(http.Options { max_body }, group => group.change("POST /mixes", record_mix))
}

// With no lots named, it's for all of the food that's waiting.
data Wanted is http.Query { lot_id: List<Int> = [], row_id: Int? = none }

fn choices_for(edit tx: Tx, wanted: Wanted) -> Choices {
  for id in wanted.lot_id {
    if lots.find(edit tx, id).kind != :food { fail Refusal.not_food.error() }
  }

  limits = yard.limits(edit tx)
  var max_kg: Weight = limits.max_row_kg
  if wanted.row_id is some(id) {
    row = rows.find(edit tx, id).row
    max_kg = row.room_kg(limits.max_row_kg) catch refusal { fail refusal.error() }
  }

  held = holdings.current(edit tx, limits)
  Choices {
    lots: Map.of(held.stock, lot => (lot.id.value, lot.offer())),
    food_ids: wanted.lot_id,
    row_id: wanted.row_id,
    ranges: limits.ranges,
    max_kg,
    usual_food: materials.find(edit tx, materials.usual_food_id).analysis,
    free_space_kg: held.free_space_kg,
  }
}

fn propose(_: SignedIn<Badge>, request: http.Request, wanted: Wanted) -> Proposal {
  choices = db.snapshot(tx => choices_for(edit tx, wanted))
  request.compute(() => choices.propose()) else fail Refusal.no_mix.error()
}

data Mixed is Json { row: rows.View, blend: Summary }
data InRow is Row { row_id: Int, ingredient: Ingredient }

pub fn check_mix(mix: Mix) {
  error.check(not mix.ingredients.is_empty(), "A mix needs an ingredient.")
  lot_ids = Set.of(mix.ingredients.map(ingredient => ingredient.lot_id))
  error.check(lot_ids.size == mix.ingredients.size, "A lot is listed twice.")
}

pub fn mix_entries(mix: Mix, row_id: Int?) -> List<Entry> {
  mix.ingredients.map(each => Entry { action: :mixed, row_id, lot_id: each.lot_id, kg: each.kg })
}

// The hands record what they really mixed, so one that's out of range is reported and not refused.
fn record_mix(hand: Hand, edit tx: Tx, mix: Mix) -> Created<Mixed> {
  check_mix(mix)
  var parts = List<Part>()
  for ingredient in mix.ingredients {
    lot = lots.update(edit tx, hand.worker, ingredient.lot_id, stock => stock.mix(ingredient.kg))
    parts.push(Part { analysis: lot.analysis, kg: ingredient.kg })
  }

  (limits, today) = (yard.limits(edit tx), progress.today())
  kg = parts.sum(part => part.kg)
  row = if mix.row_id is some(id) {
    rows.update(edit tx, hand.worker, id, row => row.feed(kg, limits.max_row_kg, today))
  } else {
    new = Windrow(kg, limits.max_row_kg, today) catch refusal { fail refusal.error() }
    rows.add(edit tx, hand.worker, new)
  }

  in_row = mix.ingredients.map(ingredient => InRow { row_id: row.id, ingredient })
  _ = tx.insert_all(access.ingredients_to_change(hand.worker), in_row)
  journal.add_all(edit tx, hand.worker, today, mix_entries(mix, row.id))
  Created(Mixed { row: row.view(today), blend: limits.ranges.summarize(parts) })
}
