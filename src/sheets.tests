// Follows README.md's steps for putting readings right, as a manager would. Keep the two in step.
import json { Json }
import keys
import server/scenarios
import ./scene {
  balance, build_row, heat, manager, merge_into, pass_days, probe, shows, tend, test_keys, void,
  weigh, with_server,
}

with scenarios
with Keys, keys.KeyChecks = test_keys()

data Entry { id: Int, action: Text, from_row_id: Int? }
data Journal is Json { items: List<Entry> }

fn journal_of(row_id: Int) -> List<Entry> {
  json.decode<Journal>(manager().get("/journal?row_id={row_id}").body).items
}

// ## A merge that came before the sheets

// Both rows were hot on these days.
fn type_sheets_after_merge(id: Int, part: Int, days: [Int]) {
  merge = journal_of(id).first_where(entry => entry.from_row_id == part) else panic("it's merged")
  expect void(merge.id).status() == 201
  for row in [id, part] {
    for day in days { expect probe(row, day).status() == 200 }
  }

  expect merge_into(id, part).status() == 200
}

// Returns two rows on day 7, which have had no reading since day 4.
fn rows_after_weekend() -> (Int, Int) {
  (id, part) = (build_row(), build_row())
  heat([id, part], 4)
  pass_days(3)
  (id, part)
}

test "with nothing recorded since the merge, both sheets count" {
  with_server(() => {
    (id, part) = rows_after_weekend()
    _ = merge_into(id, part)
    type_sheets_after_merge(id, part, [5, 6])
    expect shows(manager().get("/rows/{id}"), 6, 45)
  })
}

test "a merged row that has been weighed keeps that weight" {
  with_server(() => {
    (id, part) = rows_after_weekend()
    for row in [id, part] { _ = weigh(row, 700) }
    _ = merge_into(id, part)
    _ = weigh(id, 1_380)
    type_sheets_after_merge(id, part, [5, 6])

    row = manager().get("/rows/{id}")
    expect row.int_at("kg") == 1_380 and row.int_at("lost_kg") == 1_620
    expect balance() == [1_380, 0, 0, 1_620] and row.int_at("hot_days") == 4
  })
}

test "a merged row that has been tended keeps its hot days and turnings" {
  with_server(() => {
    (id, part) = rows_after_weekend()
    _ = merge_into(id, part)
    _ = probe(id, none)
    _ = manager().post("/rows/{id}/turns", "")
    tend([id], 2)
    type_sheets_after_merge(id, part, [5, 6])

    row = manager().get("/rows/{id}")
    expect row.int_at("hot_days") == 7 and row.int_at("turns") == 3
  })
}
