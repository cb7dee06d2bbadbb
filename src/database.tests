import keys
import sql
import server/scenarios { becomes_true }
import server/test_db
import ./scene { balance, build_row, chips, deliver, manager, scraps, test_keys, with_server }

with scenarios
with Keys, keys.KeyChecks = test_keys()

fn is_refused(statement: sql.Statement) -> Bool {
  with db.Pool = db.new_pool(), db.Db = test_db.of_scene() {
    _ = db.execute(statement) catch _ { return true }
  }

  false
}

test "the database refuses a write that would unbalance the books" {
  with_server(() => {
    _ = build_row()
    expect not is_refused("update windrow set kg = kg - 1, lost_kg = 1")

    expect is_refused("update lot set kg = kg + 1")
    expect is_refused("update lot set kg = 1, mixed_kg = mixed_kg - 1")
    expect is_refused("update windrow set kg = kg - 1")
    expect is_refused("update windrow set kg = kg + 1, mixed_kg = mixed_kg + 1")
    expect is_refused("update windrow set kg = kg - 1, coarse_kg = 1")
    expect is_refused("update windrow set kg = kg - 1, sold_kg = 1")
    expect is_refused("delete from ingredient")
    expect is_refused("update entry set kg = 0")
    expect balance() == [1_499, 0, 0, 1]
  })
}

test "a mix is saved whole and once, whatever fails" {
  set_time_limit(120s)
  with_server(() => {
    (_, wood) = (deliver(scraps, 1_000), deliver(chips, 1_000))
    hand = manager().with_header("idempotency-key", "first mix")
    body = `{"ingredients":[{"lot_id":1,"kg":400},{"lot_id":2,"kg":200}]}`
    _ = simulate(() => hand.post("/mixes", body))
    expect becomes_true(5m, () => hand.post("/mixes", body).end is :status(201))

    expect manager().get("/rows").int_at("items.size") == 1
    expect manager().get("/lots/{wood}").int_at("kg") == 800 and balance() == [2_000, 0, 0, 0]
  })
}
