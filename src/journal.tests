import keys
import server/scenarios
import server/test_db
import ./scene { build_row, first_day, tend, test_keys, with_server }

with scenarios
with Keys, keys.KeyChecks = test_keys()

test "an entry keeps the day that its job counted for" {
  with_server(() => {
    tend([build_row()], 1)
    days = test_db.rows("select day::text from entry order by id").map(row => row[0] else "none")
    expect days.map(day => day.to_int()) == [0, 0, 0, 0, 1, 1].map(day => some(first_day + day))
  })
}

// A correction finds the rest of a job's entries by this.
test "the entries of one job have the same time, and those of two jobs don't" {
  with_server(() => {
    tend([build_row()], 1)
    jobs = test_db.rows(
      "select string_agg(id::text, ' ' order by id) from entry group by at order by at"
    )
    expect jobs.map(row => row[0] else "none").join(", ") == "1, 2, 3 4, 5, 6"
  })
}
