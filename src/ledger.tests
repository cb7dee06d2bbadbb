// A plain ledger of a yard, written from README.md and NOTES.md, for seasons.tests to compare the
// server with. It mustn't use the server's code. Days count from the scene's first.
//
// Each job returns "ok", or else the code that the server has to refuse it with.
import ./scene { scraps }

// What was mixed together on one day. A merged row keeps each of its batches' diaries, and
// `moved_on` is when this one last went into another row.
data Batch {
  started_on: Int,
  moved_on: Int? = none,
  hot_on: List<Int> = [],
  turned_on: List<Int> = [],
}

fn Batch.last_hot_on(self) -> Int { @hot_on.max() else @started_on }
fn Batch.came_since(self, day: Int) -> Bool { @moved_on is some(moved_on) and moved_on >= day }

// A day is noted once, unless it's the batch's first or there are enough already.
fn note(edit days: List<Int>, day: Int, started_on: Int, needed: Int) {
  if day != started_on and not days.has(day) and days.size < needed { days.push(day) }
}

pub data Row {
  batches: List<Batch>,
  is_screened: Bool = false,
  fine_kg: Int = 0,
  gone_since_screening_kg: Int = 0,
  mixed_kg: Int = 0,
  kg: Int = 0,
  lost_kg: Int = 0,
  rejected_kg: Int = 0,
  coarse_kg: Int = 0,
  sold_kg: Int = 0,
  merged_into: Int? = none,
}

pub fn empty_row(day: Int) -> Row { Row { batches: [Batch { started_on: day }] } }

pub fn Row.started_on(self) -> Int { @batches.map(batch => batch.started_on).max() else 0 }
pub fn Row.hot_days(self) -> Int { @batches.map(batch => Int(batch.hot_on.size)).min() else 0 }

pub fn Row.turns(self) -> Int {
  @batches.map(batch => Int(batch.turned_on.size)).min() else 0
}

fn Row.is_heating(self) -> Bool { @hot_days() < 15 or @turns() < 5 }

fn Row.heat(edit self, day: Int) {
  for edit batch in @batches { note(edit batch.hot_on, day, batch.started_on, 15) }
}

// A batch that's ahead of the row is wound back by a day for each that it loses.
fn Row.last_hot_on(self) -> Int {
  @batches.map(batch => batch.last_hot_on() - (batch.hot_on.size - @hot_days())).max() else 0
}

// A late reading is only of the batches that were in the row before its day began.
fn Row.heat_late(edit self, day: Int) {
  if day <= @last_hot_on() { return }
  if @batches.any(batch => batch.came_since(day) and batch.hot_on.size == @hot_days()) { return }
  for edit batch in @batches {
    if not batch.came_since(day) and day > batch.last_hot_on() {
      note(edit batch.hot_on, day, batch.started_on, 15)
    }
  }
}

fn Row.turn(edit self, day: Int) {
  if @hot_days() == 0 { return }
  for edit batch in @batches { note(edit batch.turned_on, day, batch.started_on, 5) }
}

// Tends a copy of the row on every day from today, and then lets it cure.
pub fn Row.ready_on(self, today: Int) -> Int {
  var row = copy self, day = today
  while row.is_heating() {
    row.heat(day)
    row.turn(day)
    day += 1
  }

  (row.batches.flat_map(batch => batch.hot_on + batch.turned_on).max() else 0) + 30
}

pub fn Row.stage(self, today: Int) -> Text {
  if @kg == 0 { return "gone" }
  if @is_screened { return "for_sale" }
  if @is_heating() { return "heating" }
  if today < @ready_on(today) { "curing" } else { "ready" }
}

// The moisture is a whole percent.
pub data Lot {
  material_id: Int,
  moisture: Int,
  arrived_kg: Int,
  kg: Int,
  mixed_kg: Int = 0,
  rejected_kg: Int = 0,
}

// Those of the four materials that a yard starts with, in hundredths of a percent.
const carbon = [4_800, 5_000, 4_800, 4_500]
const nitrogen = [300, 50, 90, 100]

// A lot or a row is at its id less one. The totals are kept as they happen, apart from the rows.
pub data Ledger {
  today: Int = 0,
  max_row_kg: Int = 50_000,
  max_moisture: Int = 60,
  max_carbon_ratio: Int = 35,
  lots: List<Lot> = [],
  rows: List<Row> = [],
  received_kg: Int = 0,
  sold_kg: Int = 0,
  rejected_kg: Int = 0,
  lost_kg: Int = 0,
}

pub fn Ledger.held_kg(self) -> Int { @lots.sum(lot => lot.kg) + @rows.sum(row => row.kg) }

pub data Contents { kg: Int, water: Int, carbon: Int, nitrogen: Int }

// Each ingredient is a lot's id and a weight.
pub fn Ledger.contents_of(self, ingredients: [(Int, Int)]) -> Contents {
  var sum = Contents { kg: 0, water: 0, carbon: 0, nitrogen: 0 }
  for (id, kg) in ingredients {
    lot = @lots[id - 1]
    sum.kg += kg
    sum.water += kg * lot.moisture
    sum.carbon += kg * (100 - lot.moisture) * carbon[lot.material_id - 1]
    sum.nitrogen += kg * (100 - lot.moisture) * nitrogen[lot.material_id - 1]
  }

  sum
}

pub fn Ledger.is_in_range(self, ingredients: [(Int, Int)]) -> Bool {
  mix = @contents_of(ingredients)
  50 * mix.kg <= mix.water <= @max_moisture * mix.kg
    and 25 * mix.nitrogen <= mix.carbon <= @max_carbon_ratio * mix.nitrogen
}

// Returns the most of one lot of food that any one dry lot will do for, within a weight.
pub fn Ledger.most_with_one_lot(self, food_id: Int, max_kg: Int) -> Int {
  food = @lots[food_id - 1]
  for food_kg in reverse 1..=min(food.kg, max_kg) {
    for at, dry in @lots {
      if dry.material_id == scraps { continue }

      // This is the least that makes it dry enough.
      kg = (food_kg * (food.moisture - @max_moisture)).ceil_div(@max_moisture - dry.moisture)
      if kg <= min(dry.kg, max_kg - food_kg) and @is_in_range([(food_id, food_kg), (at + 1, kg)]) {
        return food_kg
      }
    }
  }

  0
}

pub fn Ledger.receive(
  edit self,
  material_id: Int,
  moisture: Int,
  kg: Int,
  turned_away_kg: Int,
) -> Text {
  @lots.push(Lot { material_id, moisture, arrived_kg: kg, kg })
  @received_kg += kg
  @reject_from_lot(@lots.size, turned_away_kg)
}

pub fn Ledger.reject_from_lot(edit self, id: Int, kg: Int) -> Text {
  edit lot = @lots[id - 1]
  if kg > lot.kg { return "not_on_hand" }
  lot.kg -= kg
  lot.rejected_kg += kg
  @rejected_kg += kg
  "ok"
}

pub fn Ledger.mix(edit self, ingredients: [(Int, Int)], row_id: Int?) -> Text {
  if ingredients.any(((id, kg)) => kg > @lots[id - 1].kg) { return "not_on_hand" }
  var row = Row { batches: [] }
  if row_id is some(id) {
    row = @rows[id - 1]
    if row.kg == 0 { return "row_gone" }
    if row.is_screened { return "already_screened" }
  }

  added_kg = ingredients.sum(((_, kg)) => kg)
  if row.kg + added_kg > @max_row_kg { return "row_too_large" }
  for (id, kg) in ingredients {
    @lots[id - 1].kg -= kg
    @lots[id - 1].mixed_kg += kg
  }

  row.kg += added_kg
  row.mixed_kg += added_kg
  row.batches = [Batch { started_on: @today }]
  if row_id is some(id) { @rows[id - 1] = row } else { @rows.push(row) }
  "ok"
}

pub fn Ledger.probe(edit self, id: Int, is_hot: Bool, taken_on: Int?) -> Text {
  day = taken_on else @today
  if day > @today or day < @today - 7 { return "bad_request" }
  if @rows[id - 1].kg == 0 { return "row_gone" }
  if is_hot and day == @today { @rows[id - 1].heat(day) }
  if is_hot and day < @today { @rows[id - 1].heat_late(day) }
  "ok"
}

pub fn Ledger.turn(edit self, id: Int) -> Text {
  if @rows[id - 1].kg == 0 { return "row_gone" }
  @rows[id - 1].turn(@today)
  "ok"
}

pub fn Ledger.weigh(edit self, id: Int, kg: Int, is_by_hand: Bool = false) -> Text {
  edit row = @rows[id - 1]
  if row.kg == 0 { return "row_gone" }
  lost_kg = row.kg - kg
  if row.lost_kg + lost_kg < 0 { return "heavier_than_its_mix" }
  if is_by_hand
      and row.is_screened
      and kg > row.kg
      and kg > row.fine_kg - row.gone_since_screening_kg {
    return "heavier_than_screened"
  }

  row.kg = kg
  row.lost_kg += lost_kg
  @lost_kg += lost_kg
  "ok"
}

pub fn Ledger.reject_from_row(edit self, id: Int, kg: Int) -> Text {
  edit row = @rows[id - 1]
  if kg > row.kg { return "not_on_hand" }
  row.kg -= kg
  row.rejected_kg += kg
  if row.is_screened { row.gone_since_screening_kg += kg }
  @rejected_kg += kg
  "ok"
}

pub fn Ledger.merge(edit self, id: Int, part_id: Int) -> Text {
  part = copy @rows[part_id - 1]
  edit row = @rows[id - 1]
  if row.kg == 0 or part.kg == 0 { return "row_gone" }
  if row.is_screened or part.is_screened { return "already_screened" }
  if row.kg + part.kg > @max_row_kg { return "row_too_large" }
  row.batches.extend(part.batches.map(batch => Batch { ..batch, moved_on: @today }))
  row.kg += part.kg
  row.mixed_kg += part.mixed_kg
  row.lost_kg += part.lost_kg
  row.rejected_kg += part.rejected_kg
  @rows[part_id - 1] = Row { batches: part.batches, merged_into: id }
  "ok"
}

pub fn Ledger.screen(edit self, id: Int, fine_kg: Int, coarse_kg: Int, trash_kg: Int) -> Text {
  match @rows[id - 1].stage(@today) {
    "gone" => return "row_gone"
    "for_sale" => return "already_screened"
    "ready" => {}
    else => return "not_ready"
  }

  weighed = @weigh(id, fine_kg + coarse_kg + trash_kg)
  if weighed != "ok" { return weighed }
  _ = @reject_from_row(id, trash_kg)
  edit row = @rows[id - 1]
  row.is_screened = true
  row.fine_kg = fine_kg
  row.kg -= coarse_kg
  row.coarse_kg = coarse_kg
  if coarse_kg > 0 {
    @lots.push(Lot { material_id: 4, moisture: 40, arrived_kg: coarse_kg, kg: coarse_kg })
  }

  "ok"
}

pub fn Ledger.sell(edit self, id: Int, kg: Int) -> Text {
  edit row = @rows[id - 1]
  if not row.is_screened { return "not_screened" }
  if kg > row.kg { return "not_on_hand" }
  row.kg -= kg
  row.sold_kg += kg
  row.gone_since_screening_kg += kg
  @sold_kg += kg
  "ok"
}
