// Who did what, and when. An entry is saved with the change that it describes, and never edited.
// The rules in database.stet add up the entries, and refuse a change whose kilograms don't match.
import format { Flat }
import json { Json }
import sql { Row }
import server/db { Page, Tx }
import server/http { SignedIn }
import server/owned
import server/row
import server/verbs { Verbs }
import ./access { Badge, Worker }
import ./compost/progress { Celsius, Day }
import ./compost/weights { Portion, Weight }
import ./compost/windrow { FinePart }

pub fn add_routes(edit router: http.Router<Badge>) { router.read("GET /journal", list_entries) }

pub type Action =
  | received
  | rejected
  | mixed
  | turned
  | probed
  | weighed
  | merged
  | screened
  | stocked
  | sold

pub Action is Json
pub Action is Row

pub type Reason = Text where 1 <= it.char_count() <= 500, not it.is_blank(), "can't be blank"

pub data Entry {
  action: Action,
  lot_id: Int? = none,
  row_id: Int? = none,
  from_row_id: Int? = none,
  kg: Int? = none,
  celsius: Celsius? = none,
  note: Text? = none,
}

pub Entry is Json
pub Entry is Row

pub fn Entry.weight(self) -> Weight { Weight(@kg else panic("this kind of entry has a weight")) }
pub fn Entry.portion(self) -> Portion { Portion(@weight()) }

data Signed is Row { account_id: Int, day: Day, entry: Entry }

// Pass the same day that the job's rules were given, since a correction will give them this one.
pub fn add(edit tx: Tx, worker: Worker, day: Day, take entry: Entry) {
  tx.insert(access.journal_to_change(worker), Signed { account_id: worker.id, day, entry })
}

pub fn add_all(edit tx: Tx, worker: Worker, day: Day, entries: [Entry]) {
  signed = entries.map(entry => Signed { account_id: worker.id, day, entry })
  _ = tx.insert_all(access.journal_to_change(worker), signed)
}

// An entry of the journal as it's corrected. One that a correction added has the id of its job's
// first entry, and so its place in the order. `is_by_hand` is only set for a hand's weighing that
// hasn't been corrected.
pub data Counted { entry_id: Int, amendment_id: Int = 0, day: Day, is_by_hand: Bool, entry: Entry }
pub Counted is Row

// Older entries have no day, and go by their time.
fn counted_entries() -> sql.Rows<Counted> {
  """
    select id as entry_id, 0::bigint as amendment_id,
      coalesce(day, floor(extract(epoch from at) / 86400)::bigint) as day,
      action = 'weighed' and account_id in (select id from {access.hands()}) as is_by_hand,
      action, lot_id, row_id, from_row_id, kg, celsius, note
    from {access.journal()}
    where not exists (select 1 from {access.amendments()} where entry_id = entry.id)
    union all
    select entry_id, id, day, false, action, lot_id, row_id, from_row_id, kg, celsius, note
    from {access.amendments()}
    where sign = 1 and not exists (
      select 1 from {access.corrections()}
      where job_id = amendment.job_id and id > amendment.correction_id)
    """
}

// In the order of the work.
pub fn counted(edit tx: Tx, condition: sql.Where<Counted>) -> List<Counted> {
  tx.all<Counted>(
    "select * from {counted_entries().where(condition)} order by entry_id, amendment_id"
  )
}

// Both weights are zero until the row is screened. The screening's own trash is the one rejection
// with no note, and was never in the fine part.
pub fn fine_part(edit tx: Tx, row_id: Int) -> FinePart {
  row.required(tx.one<FinePart>("""
    select
      coalesce(sum(kg) filter (where action = 'screened'), 0)::bigint as fine_kg,
      coalesce(sum(kg) filter (where action = 'rejected' and note is not null), 0)::bigint
        as rejected_kg
    from {counted_entries()} where row_id = {row_id} and entry_id >= (
      select entry_id from {counted_entries()} where row_id = {row_id} and action = 'screened')
    """))
}

data Saved is Json, Row { id: Int, at: Moment, account_id: Int, entry: Flat<Entry> }
data Filter is http.Query { lot_id: Int? = none, row_id: Int? = none }

fn list_entries(_: SignedIn<Badge>, filter: Filter, paging: owned.Wanted<100>) -> Page<Saved> {
  var entries = access.journal()
  if filter.lot_id is some(id) { entries = entries.where("lot_id = {id}") }
  if filter.row_id is some(id) {
    entries = entries.where_any(["row_id = {id}", "from_row_id = {id}"])
  }

  db.page<Saved>(entries, "id", paging.page())
}
