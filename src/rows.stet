// The rows, and the hands' work on them. A row is made by a mix, in mixes.stet.
import error
import json { Json }
import sql { Row }
import time { Date }
import server/db { Page, Tx }
import server/http { SignedIn }
import server/owned
import server/row
import server/verbs { Verbs }
import ./access { Worker }
import ./compost/progress { Day }
import ./compost/refusals { Refusal }
import ./compost/windrow { Stage, Windrow }

pub fn add_routes(edit router: http.Router<Text>) {
  router.read("GET /rows", list_rows)
  router.query("GET /rows/:id", show_row)
}

pub data Stored { id: Int, row: Windrow }
pub Stored is Row

pub data View {
  id: Int,
  stage: Stage,
  started_on: Date,
  hot_days: Int,
  turns: Int,
  ready_on: Date,
  mixed_kg: Int,
  kg: Int,
}

pub View is Json

pub fn Stored.view(self, today: Day) -> View {
  View {
    id: @id,
    stage: @row.stage(today),
    started_on: Date.from_day_number(@row.progress.started_on),
    hot_days: @row.progress.hot_days,
    turns: @row.progress.turns,
    ready_on: Date.from_day_number(@row.progress.ready_on(today)),
    mixed_kg: @row.mixed_kg,
    kg: @row.kg,
  }
}

pub fn find(edit tx: Tx, id: Int) -> Stored { error.found(tx.find<Stored>(access.rows(), id)) }

pub fn add(edit tx: Tx, worker: Worker, new: Windrow) -> Stored {
  id = row.required(tx.execute_one<Int>("select nextval('windrow_id_seq')"))
  added = Stored { id, row: new }
  tx.insert(access.rows_to_change(worker), added)
  added
}

// Applies a change to a row, and saves it.
pub fn update(
  edit tx: Tx,
  worker: Worker,
  id: Int,
  change: fn(edit Windrow) fails Refusal,
) -> Stored {
  before = find(edit tx, id)
  var after = before
  change(edit after.row) catch refusal { fail refusal.error() }
  tx.save(access.rows_to_change(worker), before, after)
  after
}

fn list_rows(_: SignedIn<Text>, paging: owned.Wanted<100>) -> Page<View> {
  page = db.page<Stored>(access.rows(), "id", paging.page())
  today = progress.today()
  Page { items: page.items.map(stored => stored.view(today)), next: page.next }
}

fn show_row(_: SignedIn<Text>, edit tx: Tx, id: Int) -> View {
  find(edit tx, id).view(progress.today())
}
