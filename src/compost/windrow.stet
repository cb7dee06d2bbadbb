// One row of compost: where its kilograms have gone, and what may be done to it.
import json { Json }
import sql { Row }
import ./probe { AbsorbedRow, Probe, came_after }
import ./progress { Day, Progress }
import ./refusals { Refusal }
import ./weights { Kg, Portion, Weight }

pub type Windrow {
  pub readonly progress: Progress,
  pub readonly screened_on: Day? = none,
  pub readonly mixed_kg: Kg,
  pub readonly kg: Weight,
  pub readonly lost_kg: Kg = 0,
  pub readonly rejected_kg: Kg = 0,
  pub readonly coarse_kg: Kg = 0,
  pub readonly sold_kg: Kg = 0,
}
  // All that was mixed into the row is accounted for.
  claim @mixed_kg == @kg + @lost_kg + @rejected_kg + @coarse_kg + @sold_kg

  // Only a screened row has been sold from, and only a finished one has been screened.
  claim if @screened_on is some(day) {
    @progress.is_ready(day)
  } else {
    @sold_kg == 0 and @coarse_kg == 0
  }

  // These also bind any method that's added later. A refusal changes nothing.
  claim every method {
    if fails { self == old self }
  }

  // Whatever gets more into a row, other than a merge, starts it from nothing.
  claim every method except [absorb] {
    if @mixed_kg > old @mixed_kg { @progress.hot_days == 0 and @progress.turns == 0 }
  }

  // Nothing else touches its progress.
  claim every method except [feed, absorb, record_temperature, record_turn] {
    @progress == old @progress
  }

  // Once it's screened, only a weighing can put more on sale, or bring back what has gone.
  claim every method except [weigh] {
    if old @screened_on is not none {
      @kg <= old @kg and @kg + @sold_kg + @rejected_kg == old @kg + old @sold_kg + old @rejected_kg
    }
  }

pub Windrow is Row

pub type Stage = heating | curing | ready | for_sale | gone
pub Stage is Json

pub fn Windrow.stage(self, today: Day) -> Stage {
  claim (result == :gone) == (@kg == 0)
  claim (result == :for_sale) == (@kg > 0 and @screened_on is not none)
  claim (result == :ready) == (@kg > 0 and @screened_on is none and @progress.is_ready(today))
  claim (result == :heating) == (@kg > 0 and not @progress.is_curing())

  if @kg == 0 { return :gone }
  if @screened_on is not none { return :for_sale }
  if @progress.is_ready(today) { return :ready }
  if @progress.is_curing() { :curing } else { :heating }
}

// Says that two rows differ in nothing but their progress.
spec fn same_but_progress(a: Windrow, b: Windrow) -> Bool {
  a.screened_on == b.screened_on
    and a.kg == b.kg
    and a.lost_kg == b.lost_kg
    and a.rejected_kg == b.rejected_kg
    and a.coarse_kg == b.coarse_kg
    and a.sold_kg == b.sold_kg
}

fn Windrow.must_be_there(self) {
  if @kg == 0 { fail Refusal.row_gone }
}

pub fn Windrow.new(kg: Kg, max_kg: Portion, today: Day) -> Windrow {
  claim fails == (kg > max_kg)
  claim if succeeds { result.mixed_kg == kg and result.kg == kg }
  claim if succeeds {
    result.progress == Progress(today) and result.screened_on is none
  }

  if kg > max_kg { fail Refusal.row_too_large }
  Windrow { progress: Progress(today), mixed_kg: kg, kg }
}

// Returns how much may be added. A row can be over the limit, if that was lowered.
pub fn Windrow.room_kg(self, max_kg: Portion) -> Weight {
  claim fails == (@kg == 0 or @screened_on is not none)
  claim if succeeds { result == max(max_kg - @kg, 0) }

  @must_be_there()
  if @screened_on is not none { fail Refusal.already_screened }
  max(max_kg - @kg, 0)
}

// Whatever is added, the row starts again.
pub fn Windrow.feed(edit self, kg: Kg, max_kg: Portion, today: Day) {
  require kg > 0
  claim fails == (old @kg == 0 or old @screened_on is not none or old @kg + kg > max_kg)
  claim if succeeds { @mixed_kg == old @mixed_kg + kg and @kg == old @kg + kg }
  claim if succeeds { @progress == Progress(today) }
  claim @lost_kg == old @lost_kg and @rejected_kg == old @rejected_kg

  if kg > @room_kg(max_kg) { fail Refusal.row_too_large }
  @mixed_kg += kg
  @kg += kg
  @progress = Progress(today)
}

// `absorbed` has the rows that have gone into this one.
pub fn Windrow.record_temperature(edit self, probe: Probe, today: Day, absorbed: [AbsorbedRow]) {
  spec is_held_back = not every part in absorbed {
    not came_after(part.merged_on, probe, today) or part.hot_days > old @progress.hot_days
  }

  claim fails == (old @kg == 0)
  claim if is_held_back {
    @progress == old @progress
  } else if succeeds {
    @progress == (old @progress).with_temperature(probe.celsius, probe.taken_on)
  }

  claim same_but_progress(self, old self)

  // Typing a sheet after a merge is no way to get a part a hot day that it may not have had.
  claim every part in absorbed {
    if came_after(part.merged_on, probe, today) and old @progress.hot_days <= part.hot_days {
      @progress.hot_days <= part.hot_days
    }
  }

  @must_be_there()
  if probe.is_held_back(today, @progress.hot_days, absorbed) { return }
  @progress.record_temperature(probe.celsius, probe.taken_on)
}

pub fn Windrow.record_turn(edit self, today: Day) {
  claim fails == (old @kg == 0)
  claim if succeeds { @progress == (old @progress).with_turn(today) }
  claim same_but_progress(self, old self)

  @must_be_there()
  @progress.record_turn(today)
}

// What came off the screen for sale, and how much of the row has been rejected since then.
pub data FinePart { fine_kg: Kg, rejected_kg: Kg }
pub FinePart is Row

// A hand is held to the row's screening. A manager isn't, so as to allow for rain or a typo in it.
pub type Weigher = manager | hand(FinePart)

// The difference is what composting took. A row that's heavier than it was, as after rain or a
// mistyped weight, takes back some of that loss.
pub fn Windrow.weigh(edit self, kg: Portion, by: Weigher) {
  spec is_over_screening = by is :hand(part)
    and old @screened_on is not none
    and kg > old @kg
    and kg > part.fine_kg - old @sold_kg - part.rejected_kg
  claim fails == (old @kg == 0 or kg > old @kg + old @lost_kg or is_over_screening)
  claim if succeeds { @kg == kg and @lost_kg == old @lost_kg + old @kg - kg }
  claim self == Windrow { ..old self, kg: @kg, lost_kg: @lost_kg }

  // If a hand puts more on sale, then with all that has left the row, it came off the screen.
  claim if by is :hand(part) and @screened_on is not none and @kg > old @kg {
    @kg + @sold_kg + part.rejected_kg <= part.fine_kg
  }

  @must_be_there()
  if kg > @kg + @lost_kg { fail Refusal.heavier_than_its_mix }
  if by is :hand(part) and @screened_on is not none {
    left_kg = part.fine_kg - @sold_kg - part.rejected_kg
    if kg > max(@kg, left_kg) { fail Refusal.heavier_than_screened }
  }

  @lost_kg = @lost_kg + @kg - kg
  @kg = kg
}

pub fn Windrow.reject(edit self, kg: Portion) {
  claim fails == (kg > old @kg)
  claim if succeeds {
    @kg == old @kg - kg and @rejected_kg == old @rejected_kg + kg
  }

  claim self == Windrow { ..old self, kg: @kg, rejected_kg: @rejected_kg }

  if kg > @kg { fail Refusal.not_on_hand }
  @kg -= kg
  @rejected_kg += kg
}

pub fn Windrow.merge_refusal(self, other: Windrow, max_kg: Portion) -> Refusal? {
  if @kg == 0 or other.kg == 0 { return :row_gone }
  if @screened_on is not none or other.screened_on is not none { return :already_screened }
  if @kg + other.kg > max_kg { return :row_too_large }
  none
}

// The other row's whole account moves here, and leaves it empty.
pub fn Windrow.absorb(edit self, edit other: Windrow, max_kg: Portion) {
  claim succeeds
    == (old @kg > 0
      and old other.kg > 0
      and old @screened_on is none
      and old other.screened_on is none
      and old @kg + old other.kg <= max_kg)
  claim if succeeds {
    @progress == progress.least_mature(old @progress, old other.progress)
  }

  claim if succeeds {
    other.mixed_kg == 0
      and @mixed_kg == old @mixed_kg + old other.mixed_kg
      and @kg == old @kg + old other.kg
      and @lost_kg == old @lost_kg + old other.lost_kg
  }

  claim @screened_on == old @screened_on and other.progress == old other.progress

  // Merging is no way to get raw waste ready sooner.
  claim every day: Day {
    if succeeds and @progress.is_ready(day) {
      (old @progress).is_ready(day) and (old other.progress).is_ready(day)
    }
  }

  if @merge_refusal(other, max_kg) is some(refusal) { fail refusal }
  @progress = progress.least_mature(@progress, other.progress)
  @mixed_kg += other.mixed_kg
  @kg += other.kg
  @lost_kg += other.lost_kg
  @rejected_kg += other.rejected_kg
  other = Windrow { progress: other.progress, mixed_kg: 0, kg: 0 }
}

// What came off the screen: compost, woody pieces to use again, and plastic or glass.
pub data Screening { fine_kg: Weight, coarse_kg: Weight, trash_kg: Weight = 0 }
pub Screening is Json

// The fine part stays in the row, to be sold. The total counts as a weighing.
pub fn Windrow.screen(edit self, screening: Screening, today: Day) {
  spec total = screening.fine_kg + screening.coarse_kg + screening.trash_kg
  claim succeeds == ((old self).stage(today) == :ready and total <= old @kg + old @lost_kg)
  claim if succeeds {
    @screened_on == today
      and @kg == screening.fine_kg
      and @coarse_kg == screening.coarse_kg
      and @rejected_kg == old @rejected_kg + screening.trash_kg
  }

  claim @progress == old @progress and @mixed_kg == old @mixed_kg and @sold_kg == old @sold_kg

  @must_be_there()
  if @screened_on is not none { fail Refusal.already_screened }
  if not @progress.is_ready(today) { fail Refusal.not_ready }

  Screening { fine_kg, coarse_kg, trash_kg } = screening
  lost_kg = @lost_kg + @kg - (fine_kg + coarse_kg + trash_kg)
  if lost_kg < 0 { fail Refusal.heavier_than_its_mix }
  @screened_on = today
  @kg = fine_kg
  @coarse_kg = coarse_kg
  @rejected_kg += trash_kg
  @lost_kg = lost_kg
}

pub fn Windrow.sell(edit self, kg: Portion) {
  claim succeeds == (old @screened_on is not none and kg <= old @kg)
  claim if succeeds { @kg == old @kg - kg and @sold_kg == old @sold_kg + kg }
  claim self == Windrow { ..old self, kg: @kg, sold_kg: @sold_kg }

  if @screened_on is none { fail Refusal.not_screened }
  if kg > @kg { fail Refusal.not_on_hand }
  @kg -= kg
  @sold_kg += kg
}
