// Returns a row that was heated and turned on every day after the one that it started on.
fn tended(started_on: Day, days: Int) -> Progress {
  var row = Progress(started_on)
  for day in started_on + 1..=started_on + days {
    row.record_temperature(60, day)
    row.record_turn(day)
  }

  row
}

test "a row that misses no day is ready after 45" {
  expect Progress(100).ready_on(100) == 145
  row = tended(100, each(15, 40))
  expect row.is_curing() and row.ready_on(200) == 145
  expect not row.is_ready(144) and row.is_ready(145)
}

test "a day counts once, and only if it's hot and isn't the first" {
  var row = Progress(0)
  row.record_temperature(70, 0)
  row.record_temperature(54.9, 1)
  row.record_turn(1)
  expect row.hot_days == 0 and row.turns == 0

  for _ in 0..3 {
    row.record_temperature(55, 1)
    row.record_turn(1)
  }

  expect row.hot_days == 1 and row.turns == 1
}

test "a neglected row's date slips" {
  row = tended(0, 10)
  expect row.ready_on(11) == 45 and row.ready_on(12) == 46 and row.ready_on(1_000) == 1_034
}

test "a merged row is like the younger one" {
  (older, younger) = (tended(0, each(12, 15)), tended(20, 3))
  expect least_mature(older, younger) == younger and least_mature(younger, older) == younger
}

// The days on which one batch of waste was hot or turned, whichever rows it has been in.
data Diary { hot_on: Set<Int> = Set(), turned_on: Set<Int> = Set() }

fn Diary.is_safe(self, today: Int) -> Bool {
  @hot_on.count(day => day <= today - 30) >= 15 and @turned_on.count(day => day <= today - 30) >= 5
}

type Days = Int where 1 <= it <= 20
data Spell { row: Bool, days: Days, is_hot: Bool, is_turned: Bool, then_merge: Bool }

test "however rows are tended and merged, no batch in a ready row has missed anything" (
  spells: List<Spell>,
) {
  var rows = [Progress(0), Progress(0)], today = 0
  var batches: List<List<Diary>> = [[Diary {}], [Diary {}]]
  for spell in spells {
    at = if spell.row { 1 } else { 0 }

    // A spell begins on the day that the last one ended.
    for day in today..=today + spell.days {
      rows[at].record_temperature(if spell.is_hot { 60 } else { 40 }, day)
      if spell.is_turned { rows[at].record_turn(day) }
      for edit diary in batches[at] {
        if spell.is_hot { diary.hot_on.add(day) }
        if spell.is_turned { diary.turned_on.add(day) }
      }
    }

    today += spell.days
    if spell.then_merge {
      rows = [least_mature(rows[0], rows[1]), Progress(today)]
      batches = [batches[0] + batches[1], [Diary {}]]
    }

    for which, row in rows {
      if row.is_curing() {
        expect batches[which].all(diary => diary.is_safe(row.ready_on(today)))
      }
    }
  }
}
