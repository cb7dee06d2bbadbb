fn mixed(entry_id: Int, kg: Weight) -> Use { Use { entry_id, kg, is_mixed: true } }
fn rejected(entry_id: Int, kg: Weight) -> Use { Use { entry_id, kg, is_mixed: false } }

test "a lot refuses the first use that came too early or took too much" {
  arrival = Arrival { entry_id: 5, kg: 100 }
  stock = lot(arrival, [rejected(5, 10), mixed(8, 60), mixed(9, 30)])
  expect stock.kg == 0 and stock.mixed_kg == 90 and stock.rejected_kg == 10

  expect lot(arrival, [mixed(4, 1)]) fails Refused { entry_id: 4, refusal: :not_on_hand }
  expect lot(arrival, [mixed(6, 60), rejected(7, 41), mixed(8, 50)]) fails Refused {
    entry_id: 7,
    ..,
  }
}

// Each job is a day, a row and its work. Their entries count from 1, and there are two rows.
fn replayed(jobs: [(Day, Int, Work)]) -> List<Outcome> {
  var steps = List<Step>()
  for at, (day, row_id, work) in jobs { steps.push(Step { entry_id: at + 1, day, row_id, work }) }
  rows(Map.of_pairs([(1, 0), (2, 0)]), steps).values()
}

fn hot(taken_on: Day, has_old_merge_rule: Bool = false) -> Work {
  :probe(Probe { celsius: 60, taken_on, has_old_merge_rule })
}

// Row 1 is ready on day 45, after these 31 jobs.
fn heated() -> List<(Day, Int, Work)> {
  var jobs: List<(Day, Int, Work)> = [(0, 1, :build(1_500))]
  for day in 1..=15 { jobs.extend([(day, 1, hot(day)), (day, 1, :turn)]) }
  jobs
}

test "a row that isn't built has nothing, and takes no work" {
  expect replayed([])[0].row.stage(0) == :gone
  work = each<Work>(:feed(5), hot(0), :turn, :weigh_as_manager(5), :reject(5), :merge(1), :sell(5))
  expect replayed([(0, 1, :build(5)), (0, 2, work)]) fails Refused { entry_id: 2, .. }
}

test "a row's limit is a thousand tonnes" {
  expect replayed([(0, 1, :build(999_999)), (0, 1, :feed(1))])[0].row.kg == 1_000_000
  expect replayed([(0, 1, :build(999_999)), (0, 1, :feed(2))]) fails Refused {
    entry_id: 2,
    refusal: :row_too_large,
  }
}

test "a merge takes the progress that its parts had on the day" {
  outcomes = replayed(heated() + [(15, 2, :build(500)), (16, 2, hot(16)), (16, 1, :merge(2))])
  expect outcomes[0].row.kg == 2_000 and outcomes[0].row.progress.hot_days == 1
  expect outcomes[1].row.mixed_kg == 0
    and outcomes[1].merged_into == 1
    and outcomes[1].merged_kg == 500
}

test "an old reading is of the whole row on the day of a merge, but not before it" {
  merged: List<(Day, Int, Work)> = [(0, 1, :build(5)), (0, 2, :build(5)), (2, 1, :merge(2))]
  readings: List<Work> = [
    hot(1, has_old_merge_rule: true),
    hot(2, has_old_merge_rule: true),
    hot(2),
  ]
  expect readings.map(work => replayed(merged + [(3, 1, work)])[0].row.progress.hot_days)
    == [0, 1, 0]
}

test "a screening waits for the row, and a hand is held to it" {
  screen = Work.screen(Screening { fine_kg: 600, coarse_kg: 200, trash_kg: 10 })
  expect replayed(heated() + [(44, 1, screen)]) fails Refused { entry_id: 32, refusal: :not_ready }

  jobs = heated() + [
    (45, 1, :reject(7)),
    (45, 1, screen),
    (45, 1, :sell(100)),
    (45, 1, :reject(20)),
    (45, 1, :weigh_as_hand(50)),
  ]
  expect replayed(jobs + [(46, 1, :weigh_as_hand(480))])[0].row.kg == 480
  expect replayed(jobs + [(46, 1, :weigh_as_manager(481))])[0].row.kg == 481
  expect replayed(jobs + [(46, 1, :weigh_as_hand(481))]) fails Refused {
    entry_id: 37,
    refusal: :heavier_than_screened,
  }
}

// The days on which one batch of waste was surely read as hot, and when it came into its row.
data Batch { came_on: Day, started_on: Day, hot_on: Set<Day> = Set() }

type DaysLate = Int where 0 <= it <= 7
type Event = wait(DaysLate) | sheet(DaysLate, DaysLate) | merge_other_in | feed

// A sheet runs from so many days ago to so many, and each reading has a turning after it.
test "however late readings come, a row has no hot day that one of its batches didn't" (
  events: List<(Bool, Event)>,
) {
  var today: Day = 0, ids = [1, 2], days = Map.of_pairs([(1, today), (2, today)])
  var batches = List.filled(2, List.filled(1, Batch { came_on: 0, started_on: 0 }))
  var jobs: List<(Day, Int, Work)> = [(0, 1, :build(1)), (0, 2, :build(1))]
  for (is_first, event) in events {
    (at, other) = if is_first { (0, 1) } else { (1, 0) }
    fresh = Batch { came_on: today, started_on: today }
    match event {
      :wait(count) => today += count
      :sheet(a, b) => for taken_on in today - max(a, b)..=today - min(a, b) {
        jobs.extend([(today, ids[at], hot(taken_on)), (today, ids[at], :turn)])
        for edit batch in batches[at] {
          was_surely_there = taken_on > batch.came_on or taken_on == today
          if was_surely_there and taken_on > batch.started_on { batch.hot_on.add(taken_on) }
        }
      }
      :merge_other_in => {
        jobs.extend([(today, ids[at], :merge(ids[other])), (today, days.size + 1, :build(1))])
        batches[at].extend(batches[other].map(batch => Batch { ..batch, came_on: today }))
        batches[other] = [fresh]
        ids[other] = days.size + 1
        days[ids[other]] = today
      }
      :feed => {
        jobs.push((today, ids[at], :feed(1)))
        batches[at] = [fresh]
      }
    }

    outcomes =
      rows(days, jobs.map(((day, row_id, work)) => Step { entry_id: 0, day, row_id, work }))
    row = (outcomes.get(ids[at]) else panic("it was replayed")).row.progress
    for batch in batches[at] {
      expect row.hot_days <= batch.hot_on.size
      if row.is_curing() {
        expect batch.hot_on.count(day => day <= row.ready_on(today) - 30) >= 15
      }
    }
  }
}
