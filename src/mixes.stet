// Mixes, which move material from the stock into a row.
import error
import json { Json }
import sql { Row }
import server/db { Tx }
import server/http { Created }
import server/verbs { Verbs }
import ./access { Hand }
import ./compost/blend { Part, Summary }
import ./compost/progress
import ./compost/weights { Portion }
import ./compost/windrow { Windrow }
import ./journal { Entry }
import ./lots
import ./rows
import ./yard

pub fn add_routes(edit router: http.Router<Text>) { router.change("POST /mixes", record_mix) }

data Ingredient is Json, Row { lot_id: Int, kg: Portion }

// With no row, the mix starts a new one.
data Mix is Json { row_id: Int? = none, ingredients: List<Ingredient> }
data Mixed is Json { row: rows.View, blend: Summary }
data InRow is Row { row_id: Int, ingredient: Ingredient }

// The hands record what they really mixed, so one that's out of range is reported and not refused.
fn record_mix(hand: Hand, edit tx: Tx, mix: Mix) -> Created<Mixed> {
  error.check(not mix.ingredients.is_empty(), "A mix needs an ingredient.")
  lot_ids = Set.of(mix.ingredients.map(ingredient => ingredient.lot_id))
  error.check(lot_ids.size == mix.ingredients.size, "A lot is listed twice.")

  var parts = List<Part>()
  for ingredient in mix.ingredients {
    lot = lots.update(edit tx, hand.worker, ingredient.lot_id, stock => stock.mix(ingredient.kg))
    parts.push(Part { analysis: lot.analysis, kg: ingredient.kg })
  }

  (limits, today) = (yard.limits(edit tx), progress.today())
  kg = parts.sum(part => part.kg)
  row = if mix.row_id is some(id) {
    rows.update(edit tx, hand.worker, id, row => row.feed(kg, limits.max_row_kg, today))
  } else {
    new = Windrow(kg, limits.max_row_kg, today) catch refusal { fail refusal.error() }
    rows.add(edit tx, hand.worker, new)
  }

  in_row = mix.ingredients.map(ingredient => InRow { row_id: row.id, ingredient })
  _ = tx.insert_all(access.ingredients_to_change(hand.worker), in_row)
  journal.add_all(edit tx, hand.worker, mix.ingredients.map(ingredient => {
    Entry { action: :mixed, row_id: row.id, lot_id: ingredient.lot_id, kg: ingredient.kg }
  }))

  Created(Mixed { row: row.view(today), blend: limits.ranges.summarize(parts) })
}
