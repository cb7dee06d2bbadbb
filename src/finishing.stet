// The end of a row: it's screened, its coarse leftovers go back into stock, and the rest is sold.
import error
import json { Json }
import server/db { Tx }
import server/http
import server/verbs { Verbs }
import ./access { Badge, Clerk, Hand }
import ./accounts { Name }
import ./compost/progress
import ./compost/weights { Portion }
import ./compost/windrow { Screening }
import ./journal { Entry }
import ./lots { Lot }
import ./rows

pub fn add_routes(edit router: http.Router<Badge>) {
  router.change("POST /rows/:id/screening", screen)
  router.change("POST /rows/:id/sales", sell)
}

data Screened is Json { row: rows.View, leftovers: Lot? }

fn screen(hand: Hand, edit tx: Tx, id: Int, screening: Screening) -> Screened {
  Screening { fine_kg, coarse_kg, trash_kg } = screening
  error.check(fine_kg + coarse_kg + trash_kg > 0, "Something has to come off the screen.")
  entry = Entry { action: :screened, kg: fine_kg }
  row = rows.work_on(edit tx, hand.worker, id, entry, (row, today) => row.screen(screening, today))

  // With a note, the database would take the trash off the fine part's weight.
  if trash_kg > 0 {
    trash = Entry { action: :rejected, row_id: id, kg: trash_kg }
    journal.add(edit tx, hand.worker, progress.today(), trash)
  }

  if coarse_kg == 0 { return Screened { row, leftovers: none } }
  Screened { row, leftovers: lots.add_leftovers(edit tx, hand.worker, id, coarse_kg) }
}

pub data Sale { customer: Name, kg: Portion }
pub Sale is Json

pub fn Sale.entry(self) -> Entry { Entry { action: :sold, kg: @kg, note: @customer } }

fn sell(clerk: Clerk, edit tx: Tx, id: Int, sale: Sale) -> rows.View {
  rows.work_on(edit tx, clerk.worker, id, sale.entry(), (row, _) => row.sell(sale.kg))
}
