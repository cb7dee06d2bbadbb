import json
import keys
import tasks
import server/scenarios
import ./scene {
  build_row, chips, deliver, leaves, manager, mix, refusal, scraps, test_keys, with_server,
}

with scenarios
with Keys, keys.KeyChecks = test_keys()

test "a mix moves material from its lots into a new row" {
  with_server(() => {
    (food, wood) = (deliver(scraps, 1_000), deliver(chips, 800))
    mixed = mix([(food, 1_000), (wood, 500)])
    expect mixed.json_at("blend")
      == `{"kg":1500,"moisture_percent":60.00,"carbon_ratio":31.89,"is_in_range":true}`
    expect mixed.text_at("row.stage") == "heating" and mixed.text_at("row.ready_on") == "2027-04-15"
    expect manager().get("/rows").int_at("items.0.kg") == 1_500
    expect manager().get("/lots/{wood}").int_at("kg") == 300
    expect manager().get("/journal?row_id={mixed.int_at("row.id")}").int_at("items.size") == 2
  })
}

test "a mix that's a kilogram short of chips is recorded, and reported as out of range" {
  with_server(() => {
    mixed = mix([(deliver(scraps, 1_000), 1_000), (deliver(chips, 800), 499)])
    expect mixed.status() == 201 and mixed.json_at("blend.is_in_range") == "false"
  })
}

test "a mix that's refused takes nothing" {
  with_server(() => {
    (row, food, wood) = (build_row(), deliver(scraps, 2_000), deliver(chips, 100))
    _ = manager().patch("/yard", `{"max_row_kg":1999}`)
    before = manager().get("/lots").body

    expect refusal(mix([(food, 100), (wood, 101)])) == "not_on_hand"
    expect refusal(mix([(food, 2_000)])) == "row_too_large"
    expect refusal(mix([(food, 500)], row)) == "row_too_large"
    expect mix([(food, 100), (99, 1)]).status() == 404 and mix([(food, 1)], 99).status() == 404
    expect mix([(wood, 60), (wood, 60)]).status() == 400
    expect mix([]).status() == 400 and mix([(food, 0)]).status() == 400
    expect manager().get("/lots").body == before
    expect mix([(food, 499)], row).int_at("row.kg") == 1_999
  })
}

test "when several hands reach for the same chips, only one gets them" {
  with_server(() => {
    wood = deliver(chips, 500)
    loads = [deliver(scraps, 1_000), deliver(scraps, 1_000), deliver(scraps, 1_000)]
    statuses = tasks.map_index(3, at => mix([(loads[at], 1_000), (wood, 500)]).status())
    expect statuses.sorted() == [201, 409, 409]
    expect manager().get("/lots").int_at("items.size") == 2
  })
}

test "the proposal for a new load can be posted as it is" {
  with_server(() => {
    (_, _, _) = (deliver(chips, 300), deliver(scraps, 5_000), deliver(chips, 900))
    proposal = manager().get("/proposal?lot_id={deliver(scraps, 1_000)}")
    expect proposal.json_at("mix")
      == `{"ingredients":[{"lot_id":1,"kg":300},{"lot_id":3,"kg":200},{"lot_id":4,"kg":1000}]}`
    expect proposal.int_at("food_left_kg") == 0
    expect manager().post("/mixes", proposal.json_at("mix")).json_at("blend")
      == proposal.json_at("blend")

    // The 700 kg of chips that are left only do for part of the other load.
    rest = manager().get("/proposal")
    expect rest.int_at("blend.kg") == 2_100 and rest.int_at("food_left_kg") == 3_600
    expect manager().post("/mixes", rest.json_at("mix")).status() == 201
    expect refusal(manager().get("/proposal")) == "no_mix"
  })
}

test "a proposal follows the yard's ranges, a measured moisture and the room in a row" {
  with_server(() => {
    (row, wood) = (build_row(), deliver(leaves, 9_000))
    _ = deliver_scraps(1_000, 85)

    // It takes a tonne of leaves to dry that load, and they bring its carbon ratio to 37.
    expect refusal(manager().get("/proposal")) == "no_mix"
    _ = manager().patch("/yard", `{"ranges":{"max_carbon_ratio":45}}`)
    expect manager().get("/proposal").int_at("mix.ingredients.0.kg") == 1_000
    _ = manager().patch("/yard", `{"ranges":{"max_moisture_percent":55},"max_row_kg":2000}`)

    proposal = manager().get("/proposal?row_id={row}")
    expect proposal.json_at("mix")
      == `{"row_id":1,"ingredients":[{"lot_id":3,"kg":300},{"lot_id":4,"kg":200}]}`
    expect manager().post("/mixes", proposal.json_at("mix")).int_at("row.kg") == 2_000
    expect refusal(manager().get("/proposal?row_id={row}")) == "no_mix"
    expect refusal(manager().get("/proposal?lot_id={wood}")) == "not_food"
    expect manager().get("/proposal?lot_id=99").status() == 404
  })
}

fn deliver_scraps(kg: Int, moisture_percent: Int) -> Int { deliver(scraps, kg, moisture_percent) }

fn limit_rows(kg: Int) {
  expect manager().patch("/yard", json.object().put("max_row_kg", kg).finish()).status() == 200
}

// Posts each proposal until there's none, and returns how many there were.
fn follow(query: Str = "") -> Int {
  var built = 0
  loop {
    proposal = manager().get("/proposal?{query}")
    if proposal.status() != 200 {
      expect refusal(proposal) == "no_mix"
      return built
    }

    expect manager().post("/mixes", proposal.json_at("mix")).json_at("blend.is_in_range") == "true"
    built += 1
  }
}

fn food_waiting() -> Int { manager().get("/capacity").int_at("food_waiting_kg") }

fn deliver_two_loads() -> List<Int> {
  [deliver_scraps(1_000, 85), deliver_scraps(7_200, 70), deliver(chips, 4_000)]
}

fn deliver_three_loads(chips_kg: Int) {
  for (kg, moisture) in [(2_000, 88), (4_000, 65), (1_500, 80)] { _ = deliver_scraps(kg, moisture) }
  _ = deliver(chips, chips_kg)
}

test "following the proposals mixes a wet load along with the drier one that it needs" {
  with_server(() => {
    limit_rows(5_000)
    _ = deliver_two_loads()
    expect follow() <= 4 and food_waiting() == 0
  })
}

test "following the proposals leaves no food when there are chips for it all" {
  with_server(() => {
    limit_rows(3_000)
    deliver_three_loads(4_500)
    expect follow() <= 5 and food_waiting() == 0
  })
}

test "when the chips run short, following the proposals mixes what one large row would" {
  with_server(() => {
    deliver_three_loads(2_000)
    whole = manager().get("/proposal")
    expect [0, 1, 2, 3].map(at => whole.int_at("mix.ingredients.{at}.kg"))
      == [357, 4_000, 1_500, 2_000]
    expect whole.int_at("food_left_kg") == 1_643

    limit_rows(3_000)
    expect follow() <= 4 and 5_845 <= 7_500 - food_waiting() <= 5_857
  })
}

test "topping up a row from some of the loads leaves a mix for the rest of them" {
  with_server(() => {
    (row, _) = (build_row(), deliver_scraps(900, 66))
    limit_rows(10_500)
    ids = deliver_two_loads()
    wanted = "lot_id={ids[0]}&lot_id={ids[1]}"
    expect follow("{wanted}&row_id={row}") >= 1
    expect manager().get("/rows/{row}").int_at("kg") > 10_400
    expect follow(wanted) == 1 and food_waiting() == 900
  })
}

// ## Keeping the capacity

fn capacity() -> Int { manager().get("/capacity").int_at("can_accept_kg") }

// These chips are too poor in nitrogen to do without some leaves, which are also drier.
fn deliver_damp_stock() {
  _ = [deliver(scraps, 2_000), deliver(chips, 2_500, moisture_percent: 40), deliver(leaves, 500)]
}

test "building the proposals leaves what the capacity needs, in one row or several" {
  (max_row_kg, rows) = each((50_000, 1), (2_000, 2))
  with_server(() => {
    limit_rows(max_row_kg)
    deliver_damp_stock()
    expect capacity() == 2_166
    expect follow() == rows and food_waiting() == 0 and capacity() >= 2_150

    // That much then comes, and has a mix.
    _ = deliver(scraps, capacity())
    expect follow() >= 1 and food_waiting() == 0
  })
}

test "a proposal that keeps the capacity has the least wood" {
  with_server(() => {
    _ = [deliver(scraps, 1_000), deliver(chips, 800)]
    expect capacity() == 600
    expect manager().get("/proposal").json_at("mix.ingredients")
      == `[{"lot_id":1,"kg":1000},{"lot_id":2,"kg":500}]`
    expect follow() == 1 and capacity() == 600
  })
}

fn proposed_leaves() -> Int { manager().get("/proposal").int_at("mix.ingredients.2.kg") }

test "only as many leaves are spared as the free space and the usual scraps call for" {
  with_server(() => {
    _ = build_row()
    deliver_damp_stock()
    expect proposed_leaves() == 440

    // The row and the stock take up 6,500 kg.
    _ = manager().patch("/yard", `{"capacity_kg":7500}`)
    expect capacity() == 1_000 and proposed_leaves() == 472
    _ = manager().patch("/yard", `{"capacity_kg":6500}`)
    expect proposed_leaves() == 500

    // Richer scraps will need no leaves, though those that are waiting keep their analysis.
    _ = manager().patch("/yard", `{"capacity_kg":1000000}`)
    _ = manager().patch("/materials/{scraps}", `{"analysis":{"nitrogen_percent":3.5}}`)
    expect proposed_leaves() == 500
  })
}

test "a proposal for one load leaves what the other waiting food needs too" {
  with_server(() => {
    deliver_damp_stock()
    _ = deliver(scraps, 1_500)
    expect capacity() == 666
    expect follow("lot_id=1") == 1 and food_waiting() == 1_500 and capacity() >= 663
  })
}

test "the capacity can count on new scraps to give a wet load its mix" {
  with_server(() => {
    _ = [deliver_scraps(1_000, 85), deliver(chips, 3_000)]
    expect capacity() == 4_333
    expect manager().get("/capacity").text_at("limited_by") == "dry_material"
    expect refusal(manager().get("/proposal")) == "no_mix"

    _ = deliver(scraps, 4_333)
    proposal = manager().get("/proposal")
    expect proposal.json_at("mix.ingredients")
      == `[{"lot_id":1,"kg":1000},{"lot_id":2,"kg":3000},{"lot_id":3,"kg":4333}]`
    expect proposal.int_at("food_left_kg") == 0
  })
}
