// How far a row is on its way to compost. It has to be hot on enough days, and turned on enough
// days, to kill what was in the waste. Then it cures.
import sql { Row }
import time

pub type Day = time.DayNumber
pub type Celsius = Decimal(1)

pub fn today() -> Day { time.date(Clock.now()).day_number() }

// A stored row is tested against these as it's read, and by the constraints in database.stet, so a
// change to them needs a migration.
const hot: Celsius = 55
const hot_days_needed = 15
const turns_needed = 5
const curing_days = 30

type HotDays = Int where 0 <= it <= hot_days_needed
type Turns = Int where 0 <= it <= turns_needed

// Each count has the first day on which it can go up again. Once it's full, that day stays as it
// is.
pub type Progress {
  pub readonly started_on: Day,
  pub readonly hot_days: HotDays,
  next_hot_on: Day,
  pub readonly turns: Turns,
  next_turn_on: Day,
}
  claim @next_hot_on > @started_on + @hot_days

pub Progress is Row

// Nothing counts on the first day, since any heat then is from before the waste was added.
pub fn Progress.new(today: Day) -> Progress {
  claim result.started_on == today and result.hot_days == 0 and result.turns == 0
  claim result.next_hot_on == today + 1 and result.next_turn_on == today + 1
  claim result.ready_on(today) == today + 45

  tomorrow = today + 1
  Progress {
    started_on: today,
    hot_days: 0,
    next_hot_on: tomorrow,
    turns: 0,
    next_turn_on: tomorrow,
  }
}

// A reading may wait on a clipboard for this long. database.stet has the same number.
const max_days_late = 7

pub fn may_enter(taken_on: Day, today: Day) -> Bool {
  claim result == (0 <= today - taken_on <= 7)

  today - max_days_late <= taken_on <= today
}

pub fn Progress.record_temperature(edit self, celsius: Celsius, taken_on: Day) {
  claim if celsius >= 55 and taken_on >= old @next_hot_on and old @hot_days < 15 {
    @hot_days == old @hot_days + 1 and @next_hot_on == taken_on + 1
  } else {
    self == old self
  }

  claim @started_on == old @started_on and @turns == old @turns
  claim @next_turn_on == old @next_turn_on

  // No number of readings gets a row ready before that day's forecast, or puts that off.
  claim @ready_on(taken_on) == (old self).ready_on(taken_on)

  // So one that's entered late can only win back what the forecast has slipped since.
  claim every today: Day {
    if today >= taken_on {
      (old self).ready_on(taken_on) <= @ready_on(today) <= (old self).ready_on(today)
    }
  }

  // No day counts twice. One that counts is closed from then on, with all that came before it.
  claim if @hot_days != old @hot_days { old @next_hot_on <= taken_on < @next_hot_on }
  claim @next_hot_on >= old @next_hot_on

  if celsius < hot or taken_on < @next_hot_on or @hot_days == hot_days_needed { return }
  @hot_days += 1
  @next_hot_on = taken_on + 1
}

// Turning is to bring the outside into the heat, so it only counts once there has been some.
pub fn Progress.record_turn(edit self, today: Day) {
  claim if old @hot_days > 0 and today >= old @next_turn_on and old @turns < 5 {
    @turns == old @turns + 1 and @next_turn_on == today + 1
  } else {
    self == old self
  }

  claim @started_on == old @started_on and @hot_days == old @hot_days
  claim @next_hot_on == old @next_hot_on
  claim @ready_on(today) == (old self).ready_on(today)

  if @hot_days == 0 or today < @next_turn_on or @turns == turns_needed { return }
  @turns += 1
  @next_turn_on = today + 1
}

// A claim can't call a method that edits, so these are the two above for claims to name.
pub spec fn Progress.with_temperature(self, celsius: Celsius, taken_on: Day) -> Progress {
  var after = self
  after.record_temperature(celsius, taken_on)
  after
}

pub spec fn Progress.with_turn(self, today: Day) -> Progress {
  var after = self
  after.record_turn(today)
  after
}

pub fn Progress.is_curing(self) -> Bool {
  claim result == (@hot_days == 15 and @turns == 5)

  @hot_days == hot_days_needed and @turns == turns_needed
}

// Returns the day on which a count was filled, or else the earliest on which it can be.
fn filled_on(missing: Int, next_on: Day, today: Day) -> Int {
  if missing == 0 { next_on - 1 } else { max(today, next_on) + missing - 1 }
}

// Until the row is curing, this supposes that no day will be missed.
pub fn Progress.ready_on(self, today: Day) -> Int {
  heated_on = filled_on(hot_days_needed - @hot_days, @next_hot_on, today)
  turned_on = filled_on(turns_needed - @turns, @next_turn_on, today)
  max(heated_on, turned_on) + curing_days
}

pub fn Progress.is_ready(self, today: Day) -> Bool {
  claim if result {
    @hot_days == 15 and @turns == 5 and today >= @started_on + 45
  }

  claim if @is_curing() {
    result == (today - (max(@next_hot_on, @next_turn_on) - 1) >= 30)
  }

  @ready_on(today) <= today
}

// As days pass, a row's date can slip, but never comes sooner. Once it's curing, the date stays.
pub proof fn waiting_gains_nothing(row: Progress, today: Day, later: Day) {
  require today <= later

  claim row.ready_on(later) >= row.ready_on(today)
  claim if row.is_curing() { row.ready_on(later) == row.ready_on(today) }
}

// One row may be behind in heat and the other in turns, so each count is taken by itself. The count
// that's ahead is wound back to the other, by a day for each that it loses.
pub fn least_mature(a: Progress, b: Progress) -> Progress {
  claim result.hot_days == min(a.hot_days, b.hot_days) and result.turns == min(a.turns, b.turns)
  claim result.started_on == max(a.started_on, b.started_on)
  claim every day: Day {
    result.ready_on(day) == max(a.ready_on(day), b.ready_on(day))
  }

  (hot_days, turns) = (min(a.hot_days, b.hot_days), min(a.turns, b.turns))
  Progress {
    started_on: max(a.started_on, b.started_on),
    hot_days,
    next_hot_on: max(a.next_hot_on - a.hot_days, b.next_hot_on - b.hot_days) + hot_days,
    turns,
    next_turn_on: max(a.next_turn_on - a.turns, b.next_turn_on - b.turns) + turns,
  }
}
