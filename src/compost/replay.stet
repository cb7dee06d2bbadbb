// Works out a lot or some rows afresh, by giving the usual rules each of their jobs again. A job is
// known by the id of one of its entries in the journal, and those are in the order of the work.
import ./probe { AbsorbedRow, Probe }
import ./progress { Day }
import ./refusals { Refusal }
import ./stock { Stock }
import ./weights { Portion, Weight }
import ./windrow { FinePart, Screening, Weigher, Windrow }

// The first job that the rules wouldn't have taken.
pub data Refused { entry_id: Int, refusal: Refusal }

// ## A lot

// A lot whose load is void has an arrival of nothing.
pub data Arrival { entry_id: Int, kg: Weight }

// Some of a lot, which was mixed or else rejected.
pub data Use { entry_id: Int, kg: Weight, is_mixed: Bool }

spec fn are_covered(uses: [Use], arrival: Arrival) -> Bool {
  uses.all(use => use.entry_id >= arrival.entry_id) and uses.sum(use => use.kg) <= arrival.kg
}

spec fn mixed_in(uses: [Use]) -> Int {
  uses.sum(use => if use.is_mixed { use.kg } else { 0 })
}

pub fn lot(arrival: Arrival, uses: [Use]) -> Stock {
  // Nothing is used before it came, or twice, and nothing else is refused.
  claim succeeds == are_covered(uses, arrival)
  claim if succeeds {
    result.arrived_kg == arrival.kg
      and result.kg == arrival.kg - uses.sum(use => use.kg)
      and result.mixed_kg == mixed_in(uses)
  }

  var stock = Stock(arrival.kg)
  for use in uses {
    entry_id = use.entry_id
    if entry_id < arrival.entry_id { fail Refused { entry_id, refusal: :not_on_hand } }
    {
      if use.is_mixed { stock.mix(use.kg) } else { stock.reject(use.kg) }
    } catch refusal {
      fail Refused { entry_id, refusal }
    }
  }

  stock
}

// ## Rows

// The yard's own limit may have changed since the work was done.
const max_row_kg = 1_000_000

// A mix may be given in several steps, of which only a new row's first is a `build`. A merge names
// the row that goes into this one.
pub type Work =
  | build(Portion)
  | feed(Portion)
  | probe(Probe)
  | turn
  | weigh_as_manager(Portion)
  | weigh_as_hand(Portion)
  | reject(Portion)
  | merge(Int)
  | screen(Screening)
  | sell(Portion)

pub data Step { entry_id: Int, day: Day, row_id: Int, work: Work }

// `merged_kg` is what the row weighed when it went into another.
pub data Outcome {
  row: Windrow,
  merged_into: Int? = none,
  merged_kg: Weight = 0,
  fine_part: FinePart,
}

// Every weight is zero, so the rules refuse any work on it but the mix that builds it.
fn unbuilt(day: Day) -> Outcome {
  row = Windrow(0, max_row_kg, day) catch _ { panic("nothing isn't over the limit") }
  Outcome { row, fine_part: FinePart { fine_kg: 0, rejected_kg: 0 } }
}

spec fn mixed_by(step: Step) -> Int {
  if step.work is :build(kg) | :feed(kg) { kg } else { 0 }
}

spec fn sold_by(step: Step) -> Int {
  if step.work is :sell(kg) { kg } else { 0 }
}

spec fn accounted_for(outcomes: Map<Int, Outcome>) -> Int {
  outcomes.values().sum(
    each => each.row.kg
      + each.row.lost_kg
      + each.row.rejected_kg
      + each.row.coarse_kg
      + each.row.sold_kg
  )
}

spec fn sold_from(outcomes: Map<Int, Outcome>) -> Int {
  outcomes.values().sum(each => each.row.sold_kg)
}

// `absorbed` has the rows that have gone into each row.
fn apply(edit outcomes: Map<Int, Outcome>, edit absorbed: Map<Int, List<AbsorbedRow>>, step: Step) {
  claim if succeeds {
    accounted_for(outcomes) == accounted_for(old outcomes) + mixed_by(step)
  }

  claim if succeeds {
    sold_from(outcomes) == sold_from(old outcomes) + sold_by(step)
  }

  // Nothing is screened before it's ready, or sold before it's screened.
  claim if succeeds and step.work is :screen(_) {
    (old outcomes).get(step.row_id) is some(own) and own.row.progress.is_ready(step.day)
  }

  claim if succeeds and step.work is :sell(_) {
    (old outcomes).get(step.row_id) is some(own)
      and own.row.screened_on is some(day)
      and own.row.progress.is_ready(day)
  }

  var own = outcomes.get(step.row_id) else panic("every row that's named is replayed")
  match step.work {
    :build(kg) => {
      if own.row.mixed_kg > 0 { panic("a row is only built once") }
      own.row = Windrow(kg, max_row_kg, step.day)
    }
    :feed(kg) => own.row.feed(kg, max_row_kg, step.day)
    :probe(probe) =>
      own.row.record_temperature(probe, step.day, absorbed.get_or_insert(step.row_id, []))
    :turn => own.row.record_turn(step.day)
    :weigh_as_manager(kg) => own.row.weigh(kg, :manager)
    :weigh_as_hand(kg) => own.row.weigh(kg, Weigher.hand(own.fine_part))
    :reject(kg) => {
      own.row.reject(kg)
      own.fine_part.rejected_kg += kg
    }
    :merge(part_id) => {
      if part_id == step.row_id { panic("a row isn't merged with itself") }
      var part = outcomes.get(part_id) else panic("every row that's named is replayed")
      part.merged_kg = part.row.kg
      own.row.absorb(edit part.row, max_row_kg)
      merged = AbsorbedRow { merged_on: step.day, hot_days: part.row.progress.hot_days }
      absorbed.get_or_insert(step.row_id, []).push(merged)
      part.merged_into = step.row_id
      outcomes[part_id] = part
    }
    :screen(screening) => {
      own.row.screen(screening, step.day)
      own.fine_part = FinePart { fine_kg: screening.fine_kg, rejected_kg: 0 }
    }
    :sell(kg) => own.row.sell(kg)
  }

  outcomes[step.row_id] = own
}

// `days` has each row that the steps name, with the day to show if none of them builds it.
pub fn rows(days: Map<Int, Day>, steps: [Step]) -> Map<Int, Outcome> {
  // Every kilogram that was mixed is in just one row's account, and every sale is booked once.
  claim if succeeds { accounted_for(result) == steps.sum(step => mixed_by(step)) }
  claim if succeeds { sold_from(result) == steps.sum(step => sold_by(step)) }

  var outcomes = Map<Int, Outcome>(), absorbed = Map<Int, List<AbsorbedRow>>()
  for id, day in days { outcomes[id] = unbuilt(day) }
  for step in steps {
    apply(edit outcomes, edit absorbed, step) catch refusal {
      fail Refused { entry_id: step.entry_id, refusal }
    }
  }

  outcomes
}
