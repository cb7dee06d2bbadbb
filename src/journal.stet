// Who did what, and when. An entry is saved with the change that it describes, and never edited.
// A correction is kept beside the entries, with amendments that count in their place. The rules in
// database.stet add those up, and refuse a change whose kilograms don't match.
import format { Flat }
import json { Json, RawJson }
import sql { Row }
import time { Date }
import server/db { Page, Tx }
import server/http { SignedIn }
import server/owned
import server/row
import server/verbs { Verbs }
import ./access { Badge, Worker }
import ./compost/blend { Analysis }
import ./compost/probe { AbsorbedRow }
import ./compost/progress { Celsius, Day }
import ./compost/weights { Portion, Weight }
import ./compost/windrow { FinePart }

pub fn add_routes(edit router: http.Router<Badge>) { router.read("GET /journal", list_entries) }

pub type Action =
  | received
  | rejected
  | mixed
  | turned
  | probed
  | weighed
  | merged
  | screened
  | stocked
  | sold
  | corrected

pub Action is Json
pub Action is Row

pub type Reason = Text where 1 <= it.char_count() <= 500, not it.is_blank(), "can't be blank"

pub data Entry {
  action: Action,
  lot_id: Int? = none,
  row_id: Int? = none,
  from_row_id: Int? = none,
  kg: Int? = none,
  celsius: Celsius? = none,
  taken_on: Date? = none,
  note: Text? = none,
}

pub Entry is Json
pub Entry is Row

pub fn Entry.weight(self) -> Weight { Weight(@kg else panic("this kind of entry has a weight")) }
pub fn Entry.portion(self) -> Portion { Portion(@weight()) }

// A discard is what's turned away from a load at the gate, or a screening's trash. It's part of
// that job, whereas any other rejection is a job of its own and has a reason. So a discard is
// stored as a rejection with no note, and `weight_matches_journal` in database.stet goes by that
// too.
pub fn discard(kg: Weight, lot_id: Int? = none, row_id: Int? = none) -> Entry {
  Entry { action: :rejected, lot_id, row_id, kg }
}

pub fn Entry.is_discard(self) -> Bool { @action == :rejected and @note is none }

fn is_discard_in_sql() -> sql.Fragment<Entry> { "action = 'rejected' and note is null" }

data Signed is Row { account_id: Int, day: Day, has_old_merge_rule: Bool = false, entry: Entry }

// Pass the same day that the job's rules were given, since a correction will give them this one.
pub fn add(edit tx: Tx, worker: Worker, day: Day, take entry: Entry) {
  tx.insert(access.journal_to_change(worker), Signed { account_id: worker.id, day, entry })
}

pub fn add_all(edit tx: Tx, worker: Worker, day: Day, entries: [Entry]) {
  signed = entries.map(entry => Signed { account_id: worker.id, day, entry })
  _ = tx.insert_all(access.journal_to_change(worker), signed)
}

// A correction's id and time. The database lets a row or an ingredient that has them skip the rules
// about its clock, in that correction's own transaction.
pub data Stamp { id: Int, at: Moment }
pub Stamp is Row

// An entry of the journal as it's corrected. One that a correction added has the id of its job's
// first entry, and so its place in the order. `is_by_hand` is only set for a hand's weighing that
// hasn't been corrected. A job keeps the rule for merges that it was first recorded under.
pub data Counted {
  entry_id: Int,
  amendment_id: Int = 0,
  day: Day,
  is_by_hand: Bool,
  has_old_merge_rule: Bool,
  entry: Entry,
}

pub Counted is Row

// Older entries have no day, and go by their time.
fn counted_entries() -> sql.Rows<Counted> {
  """
    select id as entry_id, 0::bigint as amendment_id,
      coalesce(day, floor(extract(epoch from at) / 86400)::bigint) as day,
      action = 'weighed' and account_id in (select id from {access.hands()}) as is_by_hand,
      has_old_merge_rule,
      action, lot_id, row_id, from_row_id, kg, celsius, taken_on, note
    from {access.journal()}
    where not exists (select 1 from {access.amendments()} where entry_id = entry.id)
    union all
    select entry_id, id, day, false,
      (select has_old_merge_rule from {access.journal()} where entry.id = amendment.entry_id),
      action, lot_id, row_id, from_row_id, kg, celsius, taken_on, note
    from {access.amendments()}
    where sign = 1 and correction_id = (
      select max(latest.correction_id) from (select * from {access.amendments()}) latest
      where latest.entry_id = amendment.entry_id)
    """
}

// In the order of the work.
pub fn counted(edit tx: Tx, condition: sql.Where<Counted>) -> List<Counted> {
  tx.all<Counted>(
    "select * from {counted_entries().where(condition)} order by entry_id, amendment_id"
  )
}

// Returns the entry that each of these rows was built by.
pub fn first_entries(edit tx: Tx, row_ids: [Int]) -> Set<Int> {
  Set.of(tx.all<Int>("""
    select first.id from {access.rows()}, lateral (
      select id from {access.journal()} where row_id = windrow.id order by id limit 1) first
    where windrow.id = any({row_ids})
    """))
}

// Both weights are zero until the row is screened. Its discard was never in the fine part.
pub fn fine_part(edit tx: Tx, row_id: Int) -> FinePart {
  row.required(tx.one<FinePart>("""
    select
      coalesce(sum(kg) filter (where action = 'screened'), 0)::bigint as fine_kg,
      coalesce(sum(kg) filter (where action = 'rejected' and not ({is_discard_in_sql()})), 0)
        ::bigint as rejected_kg
    from {counted_entries()} where row_id = {row_id} and entry_id >= (
      select entry_id from {counted_entries()} where row_id = {row_id} and action = 'screened')
    """))
}

// Returns the rows that went into this one on this day or later. Each has kept the progress that it
// had then.
pub fn absorbed_since(edit tx: Tx, row_id: Int, day: Day) -> List<AbsorbedRow> {
  tx.all<AbsorbedRow>("""
    select day as merged_on, hot_days
    from {counted_entries()} join {access.rows()} on windrow.id = from_row_id
    where row_id = {row_id} and action = 'merged' and day >= {day}
    """)
}

// What a load's entries don't say of it.
pub data LoadDetails { supplier: Text?, material_id: Int, analysis: Analysis }
pub LoadDetails is Json { is_saved = true }

// An entry as it was first recorded, or a correction, whose reason is its note.
data Listed is Json, Row {
  id: Int,
  at: Moment,
  account_id: Int,
  entry: Flat<Entry>,
  corrected_by: Int?,
  corrects: Int?,
  void: Bool?,
  was: json.AsText<LoadDetails>?,
}

data Saved is Row { listed: Listed, instead: Text? }
data View is Json { listed: Flat<Listed>, instead: RawJson? }

fn Saved.view(self) -> View {
  instead = @instead.map(text => RawJson.read_json(text) else panic("it was sent as JSON"))
  View { listed: Flat(@listed), instead }
}

// Unless each half has its own order, Postgres sorts the whole journal for every page.
fn saved() -> sql.Rows<Saved> {
  """
    select listed.*, (
        select max(id) from {access.corrections()} where job_id = (
          select job_id from {access.amendments()} where entry_id = listed.id limit 1)
      ) as corrected_by
    from (
      (select id, at, account_id, action, lot_id, row_id, from_row_id, kg, celsius, taken_on, note,
        null::bigint as corrects, null::boolean as void, null as instead, null as was
      from {access.journal()} order by id)
      union all
      (select id, at, account_id, 'corrected', null::bigint, null::bigint, null::bigint, null::bigint,
        null::numeric, null::date, reason,
        job_id, nullif(instead is null, false), instead, was
      from {access.corrections()} order by id)) listed
    """
}

// Picks out each correction whose job had by then named what these amendments do.
fn is_correction_of(amendments: sql.Rows<access.Amendments>) -> sql.Where<Saved> {
  """
    id = any(array(
      select correction.id from {access.corrections()} join {amendments} using (job_id)
      where correction.id >= amendment.correction_id))
    """
}

data Filter is http.Query { lot_id: Int? = none, row_id: Int? = none }

fn list_entries(_: SignedIn<Badge>, filter: Filter, paging: owned.Wanted<100>) -> Page<View> {
  var entries = saved()
  if filter.lot_id is some(id) {
    amendments = access.amendments().where("lot_id = {id}")
    entries = entries.where_any(["lot_id = {id}", is_correction_of(amendments)])
  }

  if filter.row_id is some(id) {
    amendments = access.amendments().where("row_id = {id} or from_row_id = {id}")
    entries =
      entries.where_any(["row_id = {id}", "from_row_id = {id}", is_correction_of(amendments)])
  }

  page = db.page<Saved>(entries, "id", paging.page())
  Page { items: page.items.map(item => item.view()), next: page.next }
}
