import keys
import server/scenarios
import ./scene {
  build_row, chips, deliver, finish, leaves, manager, scraps, screen_row, test_keys, weigh,
  with_server,
}

with scenarios
with Keys, keys.KeyChecks = test_keys()

fn capacity() -> (Int, Text) {
  reply = manager().get("/capacity")
  (reply.int_at("can_accept_kg"), reply.text_at("limited_by"))
}

test "the yard can accept what its dry material and its space both allow" {
  with_server(() => {
    expect capacity() == (0, "dry_material")
    (row, _, _) = (build_row(), deliver(chips, 2_000), deliver(scraps, 1_000))
    expect capacity() == (3_000, "dry_material")
    expect manager().get("/capacity").int_at("food_waiting_kg") == 1_000

    _ = manager().patch("/yard", `{"capacity_kg":5000}`)
    expect capacity() == (500, "space")
    _ = weigh(row, 900)
    expect capacity() == (1_100, "space")
    _ = deliver(leaves, 2_000)
    expect capacity() == (0, "space")
    expect manager().get("/capacity?material_id={chips}").status() == 400
  })
}

// Cake is short of carbon, and not too wet. To reach a ratio of 25, each 100 kg takes 36 of chips,
// and to reach 28 it takes 50.
test "the capacity goes by the material that's asked about, and the yard's own ranges" {
  with_server(() => {
    analysis = `{"moisture_percent":65,"carbon_percent":48,"nitrogen_percent":3}`
    cake = manager().post("/materials", `{"name":"cake","kind":"food","analysis":` + analysis + "}")
    path = "/capacity?material_id={cake.int_at("id")}"
    _ = deliver(chips, 900)
    expect manager().get(path).int_at("can_accept_kg") == 2_500

    _ = manager().patch("/yard", `{"ranges":{"min_carbon_ratio":28}}`)
    expect manager().get(path).int_at("can_accept_kg") == 1_800
    _ = deliver(cake.int_at("id"), 500)
    expect manager().get(path).int_at("can_accept_kg") == 1_300
  })
}

test "the forecast has what's for sale, and the other rows by their dates" {
  with_server(() => {
    (idle, screened, ready) = (build_row(), build_row(), build_row())
    finish([screened, ready])
    _ = screen_row(screened, 700, 100)

    forecast = manager().get("/forecast")
    expect forecast.int_at("for_sale_kg") == 700 and forecast.int_at("coming.size") == 2
    expect forecast.json_at("coming.0")
      == `{"row_id":3,"stage":"ready","ready_on":"2027-04-15","kg":1500}`
    expect forecast.int_at("coming.1.row_id") == idle
    expect forecast.text_at("coming.1.ready_on") == "2027-05-29"
  })
}
