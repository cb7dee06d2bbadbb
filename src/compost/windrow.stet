// One row of compost: where its kilograms have gone, and what may be done to it.
import json { Json }
import sql { Row }
import ./progress { Day, Progress }
import ./refusals { Refusal }
import ./weights { Kg, Portion, Weight }

pub type Windrow {
  pub readonly progress: Progress,
  pub readonly mixed_kg: Kg,
  pub readonly kg: Weight,
}
  // All that was mixed into the row is accounted for.
  claim @mixed_kg == @kg

pub Windrow is Row

pub type Stage = heating | curing | ready
pub Stage is Json

pub fn Windrow.stage(self, today: Day) -> Stage {
  if @progress.is_ready(today) {
    :ready
  } else if @progress.is_curing() {
    :curing
  } else {
    :heating
  }
}

pub fn Windrow.new(kg: Kg, max_kg: Portion, today: Day) -> Windrow {
  claim fails == (kg > max_kg)
  claim if succeeds { result.mixed_kg == kg and result.kg == kg }
  claim if succeeds { result.progress == Progress(today) }

  if kg > max_kg { fail Refusal.row_too_large }
  Windrow { progress: Progress(today), mixed_kg: kg, kg }
}

// Whatever is added, the row starts again.
pub fn Windrow.feed(edit self, kg: Kg, max_kg: Portion, today: Day) {
  claim fails == (old @kg + kg > max_kg)
  claim if succeeds { @mixed_kg == old @mixed_kg + kg and @kg == old @kg + kg }
  claim if succeeds { @progress == Progress(today) }

  if @kg + kg > max_kg { fail Refusal.row_too_large }
  @mixed_kg += kg
  @kg += kg
  @progress = Progress(today)
}
