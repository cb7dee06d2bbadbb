// Rows shrink, so the hands push two into one.
import error
import json { Json }
import time { Date }
import server/db { Tx }
import server/http { SignedIn }
import server/verbs { Verbs }
import ./access { Badge, Hand }
import ./compost/progress
import ./journal { Entry }
import ./rows
import ./yard

pub fn add_routes(edit router: http.Router<Badge>) {
  router.query("GET /rows/:id/merges", list_options)
  router.change("POST /rows/:id/merges", merge)
}

// The weight and the date are the merged row's. The more mature part would wait `delay_days`
// longer.
data MergeOption { row_id: Int, kg: Int, ready_on: Date, delay_days: Int }
data MergeOptions is Json { items: List<MergeOption> }

// Lists the rows that this one can be merged with, starting with the least delay.
fn list_options(_: SignedIn<Badge>, edit tx: Tx, id: Int) -> MergeOptions {
  row = rows.find(edit tx, id).row
  (max_kg, today) = (yard.limits(edit tx).max_row_kg, progress.today())
  var items = List<MergeOption>()
  for other in rows.on_hand(edit tx) {
    if other.id == id or row.merge_refusal(other.row, max_kg) is not none { continue }
    ready_on = progress.least_mature(row.progress, other.row.progress).ready_on(today)
    earlier = min(row.progress.ready_on(today), other.row.progress.ready_on(today))
    items.push(MergeOption {
      row_id: other.id,
      kg: row.kg + other.row.kg,
      ready_on: Date.from_day_number(ready_on),
      delay_days: max(ready_on, today) - max(earlier, today),
    })
  }

  items.sort_by(option => option.delay_days)
  MergeOptions { items }
}

// The row that's named here goes into the one in the path.
pub data Merge { row_id: Int }
pub Merge is Json

fn merge(hand: Hand, edit tx: Tx, id: Int, wanted: Merge) -> rows.View {
  error.check(wanted.row_id != id, "A row can't be merged with itself.")
  (max_kg, today) = (yard.limits(edit tx).max_row_kg, progress.today())
  before = rows.find(edit tx, wanted.row_id)
  var part = rows.Stored { ..before, merged_into: id }
  merged = rows.update(edit tx, hand.worker, id, row => row.absorb(edit part.row, max_kg))
  tx.save(access.rows_to_change(hand.worker), before, part)
  tx.execute(
    "update {access.ingredients_to_change(hand.worker)} set row_id = {id} where row_id = {part.id}"
  )

  entry = Entry { action: :merged, row_id: id, from_row_id: part.id, kg: before.row.kg }
  journal.add(edit tx, hand.worker, today, entry)
  merged.view(today)
}
