// Follows README.md's steps for putting readings right, as a manager would. Keep the two in step.
import json { Json }
import keys
import random
import time { Date }
import server/scenarios
import ./compost/progress { Celsius }
import ./scene {
  balance, build_row, correct, deliver, heat, manager, merge_into, mix, pass_days, probe,
  reading_of, rejection_of, scraps, shows, tend, test_keys, turn, void, weigh, with_server,
}

with scenarios
with Keys, keys.KeyChecks = test_keys()

data Entry {
  id: Int,
  at: Moment,
  action: Text,
  from_row_id: Int?,
  celsius: Celsius?,
  taken_on: Date?,
}

data Journal is Json { items: List<Entry> }

fn day_of(date: Date) -> Int { date.day_number() - scene.first_day }
fn Entry.day(self) -> Int { day_of(@taken_on else time.date(@at)) }
fn Entry.is_hot(self) -> Bool { @celsius is some(celsius) and celsius >= 55 }

fn journal_of(row_id: Int) -> List<Entry> {
  json.decode<Journal>(manager().get("/journal?row_id={row_id}").body).items
}

// ## What no steps may do

data Row { id: Int, kg: Int, lost_kg: Int, hot_days: Int, turns: Int, ready_on: Date }
data Rows is Json { items: List<Row> }

fn rows_on_hand() -> List<Row> { json.decode<Rows>(manager().get("/rows").body).items }

fn expect_no_harm(steps: fn()) {
  (before, books) = (rows_on_hand(), balance())
  steps()
  after = rows_on_hand()
  expect after.map(row => (row.id, row.kg, row.lost_kg))
    == before.map(row => (row.id, row.kg, row.lost_kg))
  expect balance() == books
  for at, row in after {
    expect row.hot_days >= before[at].hot_days and row.turns >= before[at].turns
    expect row.ready_on <= before[at].ready_on
  }
}

// Each job is done this often, compared with the others.
table Job    | weight: F64 {
  wait       | 3.0
  probe      | 6.0
  turn       | 2.0
  weigh      | 0.5
  reject     | 0.5
  feed       | 0.3
  merge_in   | 1.0
  limit_rows | 0.3
}

data Yard { rng: random.Rng, today: Int }

// A job that the row refuses is just left undone.
fn Yard.work_on(edit self, id: Int, job_count: Int) {
  for _ in 0..job_count {
    match Job.all[@rng.weighted(Job.all.map(job => job.weight)) else 0] {
      :wait => {
        pass_days(1)
        @today += 1
      }
      :probe => {
        taken_on = if @rng.chance(0.2) { none } else { some(@today - @rng.below(5)) }
        _ = probe(id, taken_on, if @rng.chance(0.8) { "60" } else { "40" })
      }
      :turn => _ = turn(id)
      :weigh => _ = weigh(id, @rng.between(700, 1_400))
      :reject => _ = manager().post("/rows/{id}/rejections", rejection_of(10))
      :feed => _ = mix([(deliver(scraps, 10), 10)], id)
      :merge_in => _ = merge_into(id, @rng.between(1, 4))
      :limit_rows => _ = manager().patch("/yard", `{"max_row_kg":2000}`)
    }
  }
}

type Seed = u8

// There are four rows, each with its own number of hot days.
fn Yard.new(seed: Seed) -> Yard {
  var yard = Yard { rng: random.new(seed), today: 5 }
  ids = List.filled_by(4, _ => build_row())
  for _ in 0..3 { heat(ids.filter(_ => yard.rng.chance(0.6)), 1) }
  pass_days(2)
  yard
}

// ## A merge that came before the sheets

// Both rows were hot on these days, whether apart or merged.
fn type_sheets_after_merge(id: Int, part: Int, days: [Int]) {
  entries = journal_of(id)
  at = entries.find_where(entry => entry.from_row_id == part) else panic("it was merged")
  merge = entries[at]
  if not entries[at + 1..].all(entry => entry.action == "probed" and entry.day() < merge.day())
      or manager().get("/rows/{id}").int_at("kg") > manager().get("/yard").int_at("max_row_kg") {
    return
  }

  expect void(merge.id).status() == 201
  for row in [id, part] {
    for day in days { expect probe(row, day).status() == 200 }
  }

  expect merge_into(id, part).status() == 200
}

// Returns two rows on day 7, which have had no reading since day 4.
fn rows_after_weekend() -> (Int, Int) {
  (id, part) = (build_row(), build_row())
  heat([id, part], 4)
  pass_days(3)
  (id, part)
}

test "with nothing recorded since the merge, both sheets count" {
  with_server(() => {
    (id, part) = rows_after_weekend()
    _ = merge_into(id, part)
    type_sheets_after_merge(id, part, [5, 6])
    expect shows(manager().get("/rows/{id}"), 6, 45)
  })
}

test "both sheets count though one was typed after the merge, and days have passed" {
  with_server(() => {
    (id, part) = rows_after_weekend()
    _ = merge_into(id, part)
    expect probe(id, 5).int_at("hot_days") == 4
    pass_days(2)
    type_sheets_after_merge(id, part, [5, 6, 8])
    expect shows(manager().get("/rows/{id}"), 7, 46)
  })
}

test "a merged row that has been weighed keeps that weight" {
  with_server(() => {
    (id, part) = rows_after_weekend()
    for row in [id, part] { _ = weigh(row, 700) }
    _ = merge_into(id, part)
    _ = weigh(id, 1_380)
    type_sheets_after_merge(id, part, [5, 6])

    row = manager().get("/rows/{id}")
    expect row.int_at("kg") == 1_380 and row.int_at("lost_kg") == 1_620
    expect balance() == [1_380, 0, 0, 1_620] and row.int_at("hot_days") == 4
  })
}

test "a merged row that has been tended keeps its hot days and turnings" {
  with_server(() => {
    (id, part) = rows_after_weekend()
    _ = merge_into(id, part)
    _ = probe(id, none)
    _ = turn(id)
    tend([id], 2)
    type_sheets_after_merge(id, part, [5, 6])

    row = manager().get("/rows/{id}")
    expect row.int_at("hot_days") == 7 and row.int_at("turns") == 3
  })
}

test "whatever was done around a merge, the steps change no weight and set no row back" (
  seed: Seed,
) {
  set_time_limit(5m)
  with_server(() => {
    var yard = Yard(seed)
    for id in [1, 2] { yard.work_on(id, yard.rng.below(5)) }
    merged_on = yard.today
    if merge_into(1, 2).status() != 200 { return }
    yard.work_on(1, yard.rng.below(4))
    if yard.rng.chance(0.1) { _ = merge_into(3, 1) }
    expect_no_harm(() => type_sheets_after_merge(1, 2, [merged_on - 2, merged_on - 1]))
  })
}

// ## A sheet that was typed out of order

fn correct_into_order(id: Int) {
  entries = journal_of(id)
  joins = entries.filter(entry => entry.action == "mixed" or entry.action == "merged")
  readings = entries.filter(entry => {
    entry.is_hot() and joins.all(join => join.id > entry.id or join.day() < entry.day())
  })

  for at, wanted in readings.sorted_by(entry => entry.day()) {
    instead = reading_of(wanted.day(), "{wanted.celsius else panic("it's a reading")}")
    if wanted != readings[at] { expect correct(readings[at].id, instead).status() == 201 }
  }
}

test "a sheet is put right, whichever order it was typed in" {
  days = each([5, 6, 7], [5, 7, 6], [6, 5, 7], [6, 7, 5], [7, 5, 6], [7, 6, 5])
  with_server(() => {
    (id, _) = rows_after_weekend()
    for day in days { _ = probe(id, day) }
    correct_into_order(id)
    expect shows(manager().get("/rows/{id}"), 7, 45)
  })
}

// The most hot days that the readings, as first recorded, show for every part of a row.
fn hot_days_shown(id: Int) -> Int {
  started_on = json.decode<Date>(manager().get("/rows/{id}").json_at("started_on"))
  entries = journal_of(id)
  hot = entries.filter(entry => entry.is_hot())
  var days = Set.of(hot.map(entry => entry.day())).count(day => day > day_of(started_on))
  for merge in entries {
    part = manager().get("/rows/{merge.from_row_id else continue}")
    since = hot.filter(entry => {
      entry.id > merge.id
        and (entry.day() > merge.day() or entry.day() == day_of(time.date(entry.at)))
    })

    days = min(days, part.int_at("hot_days") + Set.of(since.map(entry => entry.day())).size)
  }

  min(days, 15)
}

test "however readings were typed among other work, the steps count each day and do no harm" (
  seed: Seed,
) {
  set_time_limit(5m)
  with_server(() => {
    var yard = Yard(seed)
    id = if yard.rng.chance(0.5) { 1 } else { build_row() }
    yard.work_on(id, 14)
    expect_no_harm(() => correct_into_order(id))

    // A merge can cost a day, but mustn't give one.
    hot_days = manager().get("/rows/{id}").int_at("hot_days")
    if journal_of(id).any(entry => entry.action == "merged") {
      expect hot_days <= hot_days_shown(id)
    } else {
      expect hot_days == hot_days_shown(id)
    }
  })
}
