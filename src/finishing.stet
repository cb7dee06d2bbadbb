// The end of a row: it's screened, its coarse leftovers go back into stock, and the rest is sold.
import error
import json { Json }
import server/db { Tx }
import server/http
import server/verbs { Verbs }
import ./access { Badge, Clerk, Hand }
import ./accounts { Name }
import ./compost/progress
import ./compost/weights { Portion }
import ./compost/windrow { Screening }
import ./journal { Entry }
import ./lots { Lot }
import ./rows

pub fn add_routes(edit router: http.Router<Badge>) {
  router.change("POST /rows/:id/screening", screen)
  router.change("POST /rows/:id/sales", sell)
}

data Screened is Json { row: rows.View, leftovers: Lot? }

pub fn check_screening(screening: Screening) {
  Screening { fine_kg, coarse_kg, trash_kg } = screening
  error.check(fine_kg + coarse_kg + trash_kg > 0, "Something has to come off the screen.")
}

// The lot is that of the coarse leftovers.
pub fn screening_entries(screening: Screening, row_id: Int?, lot_id: Int?) -> List<Entry> {
  Screening { fine_kg, coarse_kg, trash_kg } = screening
  var entries: List<Entry> = [Entry { action: :screened, row_id, kg: fine_kg }]
  if trash_kg > 0 { entries.push(journal.discard(trash_kg, row_id: row_id)) }
  if coarse_kg > 0 {
    entries.push(Entry { action: :stocked, lot_id, row_id, kg: coarse_kg })
  }

  entries
}

fn screen(hand: Hand, edit tx: Tx, id: Int, screening: Screening) -> Screened {
  check_screening(screening)
  today = progress.today()
  after = rows.update(edit tx, hand.worker, id, row => row.screen(screening, today))
  var leftovers: Lot? = none
  if screening.coarse_kg > 0 {
    leftovers = lots.add_leftovers(edit tx, hand.worker, id, screening.coarse_kg)
  }

  for entry in screening_entries(screening, id, leftovers?.id.value) {
    journal.add(edit tx, hand.worker, today, entry)
  }

  Screened { row: after.view(today), leftovers }
}

pub data Sale { customer: Name, kg: Portion }
pub Sale is Json

pub fn Sale.entry(self) -> Entry { Entry { action: :sold, kg: @kg, note: @customer } }

fn sell(clerk: Clerk, edit tx: Tx, id: Int, sale: Sale) -> rows.View {
  rows.work_on(edit tx, clerk.worker, id, sale.entry(), (row, _) => row.sell(sale.kg))
}
