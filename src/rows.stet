// The rows, and the hands' work on them. A row is made by a mix, in mixes.stet.
import error
import json { Json }
import sql { Row }
import time { Date }
import server/db { Page, Tx }
import server/http { SignedIn }
import server/owned
import server/row
import server/verbs { Verbs }
import ./access { Badge, Hand, Worker }
import ./compost/probe { Probe }
import ./compost/progress { Celsius, Day }
import ./compost/refusals { Refusal }
import ./compost/weights { Portion }
import ./compost/windrow { Stage, Weigher, Windrow }
import ./journal { Entry }
import ./lots { Rejection }

pub fn add_routes(edit router: http.Router<Badge>) {
  router.read("GET /rows", list_rows)
  router.query("GET /rows/:id", show_row)
  router.query("GET /rows/:id/ingredients", list_ingredients)
  router.change("POST /rows/:id/temperatures", record_temperature)
  router.change("POST /rows/:id/turns", record_turn)
  router.change("POST /rows/:id/weighings", record_weight)
  router.change("POST /rows/:id/rejections", reject)
}

pub data Stored { id: Int, row: Windrow, merged_into: Int? = none }
pub Stored is Row

pub data View {
  id: Int,
  stage: Stage,
  started_on: Date,
  hot_days: Int,
  turns: Int,
  ready_on: Date,
  mixed_kg: Int,
  kg: Int,
  lost_kg: Int,
  rejected_kg: Int,
  coarse_kg: Int,
  sold_kg: Int,
  merged_into: Int?,
}

pub View is Json

pub fn Stored.view(self, today: Day) -> View {
  View {
    id: @id,
    stage: @row.stage(today),
    started_on: Date.from_day_number(@row.progress.started_on),
    hot_days: @row.progress.hot_days,
    turns: @row.progress.turns,
    ready_on: Date.from_day_number(@row.progress.ready_on(today)),
    mixed_kg: @row.mixed_kg,
    kg: @row.kg,
    lost_kg: @row.lost_kg,
    rejected_kg: @row.rejected_kg,
    coarse_kg: @row.coarse_kg,
    sold_kg: @row.sold_kg,
    merged_into: @merged_into,
  }
}

pub fn find(edit tx: Tx, id: Int) -> Stored { error.found(tx.find<Stored>(access.rows(), id)) }

pub fn on_hand(edit tx: Tx) -> List<Stored> {
  tx.all<Stored>("select * from {access.rows()} where kg > 0 order by id")
}

pub fn add(edit tx: Tx, worker: Worker, new: Windrow) -> Stored {
  id = row.required(tx.execute_one<Int>("select nextval('windrow_id_seq')"))
  added = Stored { id, row: new }
  tx.insert(access.rows_to_change(worker), added)
  added
}

// Applies a change to a row, and saves it.
pub fn update(
  edit tx: Tx,
  worker: Worker,
  id: Int,
  change: fn(edit Windrow) fails Refusal,
) -> Stored {
  before = find(edit tx, id)
  var after = before
  change(edit after.row) catch refusal { fail refusal.error() }
  tx.save(access.rows_to_change(worker), before, after)
  after
}

data Filter is http.Query { include_empty: Bool = false }

fn list_rows(_: SignedIn<Badge>, filter: Filter, paging: owned.Wanted<100>) -> Page<View> {
  var rows = access.rows()
  if not filter.include_empty { rows = rows.where("kg > 0") }
  page = db.page<Stored>(rows, "id", paging.page())
  today = progress.today()
  Page { items: page.items.map(stored => stored.view(today)), next: page.next }
}

fn show_row(_: SignedIn<Badge>, edit tx: Tx, id: Int) -> View {
  find(edit tx, id).view(progress.today())
}

// Coarse leftovers have the row that they were screened from, whose ingredients go further back.
data TracedIngredient is Row {
  id: Int,
  lot_id: Int,
  kg: Int,
  material_id: Int,
  supplier: Text?,
  from_row_id: Int?,
  first_id: Int = 0,
  place: Int = 0,
}

// These two only give the order.
TracedIngredient is Json {
  skip first_id
  skip place
}

fn list_ingredients(
  _: SignedIn<Badge>,
  edit tx: Tx,
  id: Int,
  paging: owned.Wanted<100>,
) -> Page<TracedIngredient> {
  stored = find(edit tx, id)
  traced: sql.Rows<TracedIngredient> = """
    select ingredient.id, lot_id, ingredient.kg, material_id, supplier, from_row_id,
      coalesce(first_id, ingredient.id) as first_id, place
    from {access.ingredients()} join {access.lots()} on lot.id = lot_id
    where row_id = {stored.id} and ingredient.kg > 0
    """
  tx.page<TracedIngredient>(traced, "first_id, place", paging.page())
}

// Does one job on a row, and puts it in the journal.
pub fn work_on(
  edit tx: Tx,
  worker: Worker,
  id: Int,
  entry: Entry,
  job: fn(edit Windrow, Day) fails Refusal,
) -> View {
  today = progress.today()
  after = update(edit tx, worker, id, row => job(edit row, today))
  journal.add(edit tx, worker, today, Entry { ..entry, row_id: id })
  after.view(today)
}

// This also catches most readings of a hot row that are in Fahrenheit.
pub type Temperature = Celsius where -60 <= it <= 100
pub data Reading { celsius: Temperature, taken_on: Date? = none }
pub Reading is Json

pub fn Reading.entry(self) -> Entry {
  Entry { action: :probed, celsius: @celsius, taken_on: @taken_on }
}

// Returns the day that the reading counts for, or refuses its date as this field of the request.
pub fn Reading.day(self, entered_on: Day, field: Str) -> Day {
  // No day counts before it has come.
  claim if succeeds { entered_on - 7 <= result <= entered_on }

  day = @taken_on?.day_number() else entered_on
  if not progress.may_enter(day, entered_on) {
    why = error.bad_request("has to be the day that the reading is entered, or up to 7 days before")
    fail error.with_field(why, field)
  }

  day
}

fn record_temperature(hand: Hand, edit tx: Tx, id: Int, reading: Reading) -> View {
  today = progress.today()
  probe = Probe { celsius: reading.celsius, taken_on: reading.day(today, "taken_on") }
  absorbed = if probe.later_merges_from(today) is some(day) {
    journal.absorbed_since(edit tx, id, day)
  } else {
    []
  }

  after = update(edit tx, hand.worker, id, row => row.record_temperature(probe, today, absorbed))
  journal.add(edit tx, hand.worker, today, Entry { ..reading.entry(), row_id: id })
  after.view(today)
}

// A turning has nothing to say, not even its date.
pub data Turning {}
pub Turning is Json

fn record_turn(
  hand: Hand,
  edit tx: Tx,
  id: Int,
  body: http.Body,
  turning: http.Later<Turning>,
) -> View {
  if not body.bytes.is_empty() { _ = turning.read() }
  entry = Entry { action: :turned }
  work_on(edit tx, hand.worker, id, entry, (row, today) => row.record_turn(today))
}

pub data Weighing { kg: Portion }
pub Weighing is Json

pub fn Weighing.entry(self) -> Entry { Entry { action: :weighed, kg: @kg } }

fn record_weight(hand: Hand, edit tx: Tx, id: Int, weighing: Weighing) -> View {
  by: Weigher = if hand.is_manager { :manager } else { :hand(journal.fine_part(edit tx, id)) }
  work_on(edit tx, hand.worker, id, weighing.entry(), (row, _) => row.weigh(weighing.kg, by))
}

fn reject(hand: Hand, edit tx: Tx, id: Int, rejection: Rejection) -> View {
  work_on(edit tx, hand.worker, id, rejection.entry(), (row, _) => row.reject(rejection.kg))
}
