// Who did what, and when. An entry is saved with the change that it describes, and never edited.
// The rules in database.stet add up the entries, and refuse a change whose kilograms don't match.
import format { Flat }
import json { Json }
import sql { Row }
import server/db { Page, Tx }
import server/http { SignedIn }
import server/owned
import server/row
import server/verbs { Verbs }
import ./access { Badge, Worker }
import ./compost/progress { Celsius, Day }
import ./compost/windrow { FinePart }

pub fn add_routes(edit router: http.Router<Badge>) { router.read("GET /journal", list_entries) }

pub type Action =
  | received
  | rejected
  | mixed
  | turned
  | probed
  | weighed
  | merged
  | screened
  | stocked
  | sold

pub Action is Json
pub Action is Row

pub type Reason = Text where 1 <= it.char_count() <= 500, not it.is_blank(), "can't be blank"

pub data Entry {
  action: Action,
  lot_id: Int? = none,
  row_id: Int? = none,
  from_row_id: Int? = none,
  kg: Int? = none,
  celsius: Celsius? = none,
  note: Text? = none,
}

pub Entry is Json
pub Entry is Row

data Signed is Row { account_id: Int, day: Day, entry: Entry }

// Pass the same day that the job's rules were given, since a correction will give them this one.
pub fn add(edit tx: Tx, worker: Worker, day: Day, take entry: Entry) {
  tx.insert(access.journal_to_change(worker), Signed { account_id: worker.id, day, entry })
}

pub fn add_all(edit tx: Tx, worker: Worker, day: Day, entries: [Entry]) {
  signed = entries.map(entry => Signed { account_id: worker.id, day, entry })
  _ = tx.insert_all(access.journal_to_change(worker), signed)
}

// Both weights are zero until the row is screened. The screening's own trash is the one rejection
// with no note, and was never in the fine part.
pub fn fine_part(edit tx: Tx, row_id: Int) -> FinePart {
  row.required(tx.one<FinePart>("""
    select
      coalesce(sum(kg) filter (where action = 'screened'), 0)::bigint as fine_kg,
      coalesce(sum(kg) filter (where action = 'rejected' and note is not null), 0)::bigint
        as rejected_kg
    from {access.journal()} where row_id = {row_id} and id >= (
      select id from {access.journal()} where row_id = {row_id} and action = 'screened')
    """))
}

data Saved is Json, Row { id: Int, at: Moment, account_id: Int, entry: Flat<Entry> }
data Filter is http.Query { lot_id: Int? = none, row_id: Int? = none }

fn list_entries(_: SignedIn<Badge>, filter: Filter, paging: owned.Wanted<100>) -> Page<Saved> {
  var entries = access.journal()
  if filter.lot_id is some(id) { entries = entries.where("lot_id = {id}") }
  if filter.row_id is some(id) {
    entries = entries.where_any(["row_id = {id}", "from_row_id = {id}"])
  }

  db.page<Saved>(entries, "id", paging.page())
}
