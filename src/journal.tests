import json
import keys
import server/scenarios
import server/test_db
import ./scene {
  build_row, correct, correct_as, first_day, hire, manager, pass_days, tend, test_keys, void, weigh,
  with_server,
}

with scenarios
with Keys, keys.KeyChecks = test_keys()

test "an entry keeps the day that its job counted for" {
  with_server(() => {
    tend([build_row()], 1)
    days = test_db.rows("select day::text from entry order by id").map(row => row[0] else "none")
    expect days.map(day => day.to_int()) == [0, 0, 0, 0, 1, 1].map(day => some(first_day + day))
  })
}

// A correction finds the rest of a job's entries by this.
test "the entries of one job have the same time, and those of two jobs don't" {
  with_server(() => {
    tend([build_row()], 1)
    jobs = test_db.rows(
      "select string_agg(id::text, ' ' order by id) from entry group by at order by at"
    )
    expect jobs.map(row => row[0] else "none").join(", ") == "1, 2, 3 4, 5, 6"
  })
}

fn ids_in(query: Str) -> List<Int> {
  json.parse(manager().get("/journal?{query}").body)
    .at("items")
    .items()
    .map(item => item.at("id").int())
}

test "the journal keeps what was first recorded, and says who changed it, when and why" {
  with_server(() => {
    (id, _, meg) = (build_row(), build_row(), hire("meg", "manager"))
    _ = weigh(id, 120)
    first = manager().get("/journal").json_at("items.8")
    pass_days(2)
    expect void(9).int_at("id") == 10 and correct_as(meg, 9, `{"kg": 1200}`).int_at("id") == 11

    journal = manager().get("/journal")
    expect journal.json_at("items.8") == first.replace("}", `,"corrected_by":11}`)
    expect journal.body.count("corrected_by") == 1
    expect journal.text_at("items.9.at").starts_with("2027-03-03")
    expect journal.json_at("items.9")
      .ends_with(`"account_id":1,"action":"corrected","note":"a slip","corrects":9,"void":true}`)
    expect journal.json_at("items.10").ends_with(
      `"account_id":2,"action":"corrected","note":"a slip","corrects":9,"instead":{"kg":1200}}`
    )
  })
}

test "a correction is listed in its turn, under its job's row" {
  with_server(() => {
    (id, _) = (build_row(), build_row())
    _ = weigh(id, 120)
    _ = correct(9, `{"kg":1200}`)
    _ = weigh(id, 1_100)
    expect ids_in("row_id=1") == [3, 4, 9, 10, 11] and ids_in("row_id=2") == [7, 8]
    expect ids_in("lot_id=1") == [1, 3] and ids_in("lot_id=1&row_id=1") == [3]

    next = manager().get("/journal?row_id=1&limit=3").text_at("next")
    expect ids_in("row_id=1&limit=1&after={next}") == [10]
  })
}
