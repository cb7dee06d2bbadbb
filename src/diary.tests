// Corrections for the plain ledger, as README.md and NOTES.md describe them. Every job is kept, and
// a correction does them all again in an empty ledger. It mustn't use the server's code.
import ./ledger { Ledger, Lot, empty_row }

pub data Load { material_id: Int, moisture: Int, kg: Int, turned_away_kg: Int }

// The first number is the lot's or the row's id, except in a load or a mix.
pub type Work =
  | receive(Load)
  | reject_from_lot(Int, Int)
  | mix(List<(Int, Int)>, Int?)
  | probe(Int, Bool, Int?)
  | turn(Int)
  | weigh(Int, Int)
  | weigh_by_hand(Int, Int)
  | reject_from_row(Int, Int)
  | merge(Int, Int)
  | screen(Int, Int, Int, Int)
  | sell(Int, Int)

fn Work.apply(self, edit ledger: Ledger) -> Text {
  match self {
    :receive(load) => ledger.receive(load.material_id, load.moisture, load.kg, load.turned_away_kg)
    :reject_from_lot(id, kg) => ledger.reject_from_lot(id, kg)
    :mix(ingredients, row_id) => ledger.mix(ingredients, row_id)
    :probe(id, is_hot, taken_on) => ledger.probe(id, is_hot, taken_on)
    :turn(id) => ledger.turn(id)
    :weigh(id, kg) => ledger.weigh(id, kg)
    :weigh_by_hand(id, kg) => ledger.weigh(id, kg, is_by_hand: true)
    :reject_from_row(id, kg) => ledger.reject_from_row(id, kg)
    :merge(id, part_id) => ledger.merge(id, part_id)
    :screen(id, fine_kg, coarse_kg, trash_kg) => ledger.screen(id, fine_kg, coarse_kg, trash_kg)
    :sell(id, kg) => ledger.sell(id, kg)
  }
}

fn Work.entry_count(self) -> Int {
  match self {
    :receive(load) => 1 + min(load.turned_away_kg, 1)
    :mix(ingredients, _) => ingredients.size
    :screen(_, _, coarse_kg, trash_kg) => 1 + min(coarse_kg, 1) + min(trash_kg, 1)
    else => 1
  }
}

// The lot and the row are those that it made, in any of its versions.
pub data Job {
  entry_id: Int,
  entry_count: Int,
  day: Int,
  work: Work,
  is_void: Bool = false,
  lot_id: Int? = none,
  row_id: Int? = none,
}

pub data Diary { jobs: List<Job> = [], next_id: Int = 1 }

// Returns "ok", or else the code that the server has to refuse it with.
pub fn Diary.record(edit self, edit ledger: Ledger, work: Work) -> Text {
  (lot_count, row_count) = (ledger.lots.size, ledger.rows.size)
  outcome = work.apply(edit ledger)
  if outcome != "ok" { return outcome }

  var job = Job { entry_id: @next_id, entry_count: work.entry_count(), day: ledger.today, work }
  if ledger.lots.size > lot_count { job.lot_id = ledger.lots.size }
  if ledger.rows.size > row_count { job.row_id = ledger.rows.size }
  @next_id += job.entry_count
  @jobs.push(job)
  "ok"
}

// Voids the job at this position if there's no work instead. Returns "ok" and the correction's id,
// or else the code and the first entry of the job that's refused.
pub fn Diary.correct(edit self, edit ledger: Ledger, at: Int, instead: Work?) -> (Text, Int) {
  var jobs = copy @jobs
  jobs[at].is_void = instead is none
  if instead is some(work) { jobs[at].work = work }

  // Each lot and row is empty until its job comes, and is then moved to the id that it had.
  var afresh = Ledger { max_row_kg: 1_000_000 }
  afresh.lots =
    ledger.lots.map(lot => Lot { ..lot, arrived_kg: 0, kg: 0, mixed_kg: 0, rejected_kg: 0 })
  afresh.rows = jobs.filter(job => job.row_id is not none).map(job => empty_row(job.day))
  for position, edit job in jobs {
    if job.is_void { continue }
    afresh.today = job.day
    (lot_count, row_count) = (afresh.lots.size, afresh.rows.size)
    outcome = job.work.apply(edit afresh)
    if outcome != "ok" {
      return (if position == at { outcome } else { "later_work" }, job.entry_id)
    }

    if afresh.rows.size > row_count {
      afresh.rows[(job.row_id else 0) - 1] = afresh.rows.remove(row_count)
    }

    if afresh.lots.size > lot_count {
      if job.lot_id is some(id) {
        afresh.lots[id - 1] = afresh.lots.remove(lot_count)
      } else {
        job.lot_id = afresh.lots.size
      }
    }
  }

  ledger = Ledger {
    ..afresh,
    today: ledger.today,
    max_row_kg: ledger.max_row_kg,
    max_moisture: ledger.max_moisture,
    max_carbon_ratio: ledger.max_carbon_ratio,
  }

  @jobs = jobs
  @next_id += 1
  ("ok", @next_id - 1)
}

// Returns the lots and the weights that are in a row, in the order that they were mixed.
pub fn Diary.ingredients_of(self, ledger: Ledger, id: Int) -> List<(Int, Int)> {
  var found = List<(Int, Int)>()
  for job in @jobs {
    if job.is_void { continue }
    :mix(ingredients, named) = job.work else continue
    var holder = named else job.row_id else 0
    while ledger.rows[holder - 1].merged_into is some(into) { holder = into }
    if holder == id { found.extend(ingredients) }
  }

  found
}
