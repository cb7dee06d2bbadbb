// The gate, and the stock behind it. Each load is kept as a lot until it has all been used.
import error
import format { Flat }
import json { Json }
import sql { Row }
import server/db { Page, Tx }
import server/http { Created, SignedIn }
import server/owned
import server/row
import server/row_ids { Id }
import server/verbs { Verbs }
import ./access { Badge, Clerk, Lots, Worker }
import ./accounts { Name }
import ./compost/blend { Analysis, Kind, Moisture, Part }
import ./compost/offers { Offer, Source }
import ./compost/progress
import ./compost/refusals { Refusal }
import ./compost/stock { Stock }
import ./compost/weights { Portion, Weight }
import ./journal { Entry, LoadDetails, Reason }
import ./materials { Material }
import ./yard

pub fn add_routes(edit router: http.Router<Badge>) {
  router.change("POST /loads", weigh_load)
  router.read("GET /lots", list_lots)
  router.query("GET /lots/:id", show_lot)
  router.query("GET /lots/:id/needs", show_needs)
  router.change("POST /lots/:id/rejections", reject)
}

pub data Lot {
  id: Id<Lots>,
  material_id: Int,
  kind: Kind,
  supplier: Text?,
  from_row_id: Int?,
  stock: Flat<Stock>,
  analysis: Analysis,
  arrived_at: Moment,
}

pub Lot is Json
pub Lot is Row

pub fn find(edit tx: Tx, id: Int) -> Lot { error.found(tx.find<Lot>(access.lots(), id)) }

// Oldest first.
pub fn on_hand(edit tx: Tx) -> List<Lot> {
  tx.all<Lot>("select * from {access.lots()} where kg > 0 order by id")
}

pub fn Lot.offer(self) -> Offer {
  source: Source = match @kind {
    :food => :food
    :woody => :woody
    :coarse => :coarse
  }

  Offer { source, on_hand: Part { analysis: @analysis, kg: @stock.value.kg } }
}

pub fn Lot.details(self) -> LoadDetails {
  LoadDetails { supplier: @supplier, material_id: @material_id, analysis: @analysis }
}

// A lot comes from either a supplier or a row.
fn add(
  edit tx: Tx,
  worker: Worker,
  material: Material,
  stock: Stock,
  supplier: Str? = none,
  from_row_id: Int? = none,
  arrived_at: Moment? = none,
) -> Lot {
  Analysis { moisture_percent, carbon_percent, nitrogen_percent } = material.analysis
  row.required(tx.execute_one<Lot>("""
    insert into {access.lots_to_change(worker)} (
      material_id, kind, supplier, from_row_id, arrived_kg, kg, rejected_kg,
      moisture_percent, carbon_percent, nitrogen_percent, arrived_at)
    values (
      {material.id}, {material.kind}, {supplier}, {from_row_id}, {stock.arrived_kg}, {stock.kg},
      {stock.rejected_kg}, {moisture_percent}, {carbon_percent}, {nitrogen_percent},
      coalesce({arrived_at}, now()))
    returning *
    """))
}

// They arrive now, unless a correction gives the time of their screening.
pub fn add_leftovers(
  edit tx: Tx,
  worker: Worker,
  row_id: Int,
  kg: Weight,
  at: Moment? = none,
) -> Lot {
  coarse =
    row.required(tx.one<Material>("select * from {access.materials()} where kind = 'coarse'"))
  add(edit tx, worker, coarse, Stock(kg), from_row_id: row_id, arrived_at: at)
}

// Applies a change to a lot's account, and saves it.
pub fn update(edit tx: Tx, worker: Worker, id: Int, change: fn(edit Stock) fails Refusal) -> Lot {
  before = find(edit tx, id)
  var stock = before.stock.value
  change(edit stock) catch refusal { fail refusal.error() }
  after = Lot { ..copy before, stock: Flat(stock) }
  tx.save(access.lots_to_change(worker), before, after)
  after
}

// The gross weight is the full truck's, and the tare is the empty one's. The moisture is only given
// if it was measured.
pub data NewLoad {
  supplier: Name,
  material_id: Int,
  gross_kg: Portion,
  tare_kg: Weight,
  rejected_kg: Weight = 0,
  moisture_percent: Moisture? = none,
}

pub NewLoad is Json

// Returns what the load is made of and its account, or else refuses it.
pub fn NewLoad.check(self, edit tx: Tx) -> (Material, Stock) {
  error.check(@gross_kg > @tare_kg, "The gross weight has to be more than the tare.")
  var stock = Stock(@gross_kg - @tare_kg)
  stock.reject(@rejected_kg) catch _ { fail error.bad_request("More is rejected than came.") }

  var material = materials.find(edit tx, @material_id)
  error.check(material.kind != :coarse, "Coarse leftovers only come from screening.")
  if @moisture_percent is some(measured) { material.analysis.moisture_percent = measured }
  (material, stock)
}

pub fn NewLoad.entries(self, lot_id: Int?) -> List<Entry> {
  var entries: List<Entry> = [Entry { action: :received, lot_id, kg: @gross_kg - @tare_kg }]
  if @rejected_kg > 0 { entries.push(journal.discard(@rejected_kg, lot_id: lot_id)) }

  entries
}

fn weigh_load(clerk: Clerk, edit tx: Tx, load: NewLoad) -> Created<Lot> {
  (material, stock) = load.check(edit tx)
  lot = add(edit tx, clerk.worker, material, stock, supplier: load.supplier)
  today = progress.today()
  for entry in load.entries(lot.id.value) { journal.add(edit tx, clerk.worker, today, entry) }
  Created(lot)
}

data Filter is http.Query { kind: Kind? = none, include_empty: Bool = false }

fn list_lots(_: SignedIn<Badge>, filter: Filter, paging: owned.Wanted<100>) -> Page<Lot> {
  var lots = access.lots()
  if not filter.include_empty { lots = lots.where("kg > 0") }
  if filter.kind is some(kind) { lots = lots.where("kind = {kind}") }
  db.page<Lot>(lots, "id", paging.page())
}

fn show_lot(_: SignedIn<Badge>, edit tx: Tx, id: Int) -> Lot { find(edit tx, id) }

// `kg` is null if no weight of this material would do by itself.
data Need { material_id: Int, name: Text, kg: Int? }
Need is Json { writes_null = true }
data Needs is Json { lot_id: Int, kg: Int, any_one_of: List<Need> }

// This doesn't depend on what's on hand, so it also says what to order.
fn show_needs(_: SignedIn<Badge>, edit tx: Tx, id: Int) -> Needs {
  lot = find(edit tx, id)
  if lot.kind != :food { fail Refusal.not_food.error() }
  ranges = yard.limits(edit tx).ranges
  kg = lot.stock.value.kg
  dry = tx.all<Material>("select * from {access.materials()} where kind <> 'food' order by id")
  any_one_of = dry.map(material => Need {
    material_id: material.id.value,
    name: material.name,
    kg: ranges.kg_needed(lot.analysis, kg, material.analysis),
  })

  Needs { lot_id: id, kg, any_one_of }
}

pub data Rejection { kg: Portion, reason: Reason }
pub Rejection is Json

pub fn Rejection.entry(self) -> Entry { Entry { action: :rejected, kg: @kg, note: @reason } }

fn reject(worker: Worker, edit tx: Tx, id: Int, rejection: Rejection) -> Lot {
  lot = update(edit tx, worker, id, stock => stock.reject(rejection.kg))
  journal.add(edit tx, worker, progress.today(), Entry { ..rejection.entry(), lot_id: id })
  lot
}
