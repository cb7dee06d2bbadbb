import keys
import tasks
import server/scenarios
import ./scene {
  build_row, chips, deliver, leaves, load_of, manager, mix, refusal, scraps, test_keys, with_server,
}

with scenarios
with Keys, keys.KeyChecks = test_keys()

test "a mix moves material from its lots into a new row" {
  with_server(() => {
    (food, wood) = (deliver(scraps, 1_000), deliver(chips, 800))
    mixed = mix([(food, 1_000), (wood, 500)])
    expect mixed.json_at("blend")
      == `{"kg":1500,"moisture_percent":60.00,"carbon_ratio":31.89,"is_in_range":true}`
    expect mixed.text_at("row.stage") == "heating" and mixed.text_at("row.ready_on") == "2027-04-15"
    expect manager().get("/rows").int_at("items.0.kg") == 1_500
    expect manager().get("/lots/{wood}").int_at("kg") == 300
    expect manager().get("/journal?row_id={mixed.int_at("row.id")}").int_at("items.size") == 2
  })
}

test "a mix that's a kilogram short of chips is recorded, and reported as out of range" {
  with_server(() => {
    mixed = mix([(deliver(scraps, 1_000), 1_000), (deliver(chips, 800), 499)])
    expect mixed.status() == 201 and mixed.json_at("blend.is_in_range") == "false"
  })
}

test "a mix that's refused takes nothing" {
  with_server(() => {
    (row, food, wood) = (build_row(), deliver(scraps, 2_000), deliver(chips, 100))
    _ = manager().patch("/yard", `{"max_row_kg":1999}`)
    before = manager().get("/lots").body

    expect refusal(mix([(food, 100), (wood, 101)])) == "not_on_hand"
    expect refusal(mix([(food, 2_000)])) == "row_too_large"
    expect refusal(mix([(food, 500)], row)) == "row_too_large"
    expect mix([(food, 100), (99, 1)]).status() == 404 and mix([(food, 1)], 99).status() == 404
    expect mix([(wood, 60), (wood, 60)]).status() == 400
    expect mix([]).status() == 400 and mix([(food, 0)]).status() == 400
    expect manager().get("/lots").body == before
    expect mix([(food, 499)], row).int_at("row.kg") == 1_999
  })
}

test "when several hands reach for the same chips, only one gets them" {
  with_server(() => {
    wood = deliver(chips, 500)
    loads = [deliver(scraps, 1_000), deliver(scraps, 1_000), deliver(scraps, 1_000)]
    statuses = tasks.map_index(3, at => mix([(loads[at], 1_000), (wood, 500)]).status())
    expect statuses.sorted() == [201, 409, 409]
    expect manager().get("/lots").int_at("items.size") == 2
  })
}

test "the proposal for a new load can be posted as it is" {
  with_server(() => {
    (_, _, _) = (deliver(chips, 300), deliver(scraps, 5_000), deliver(chips, 900))
    proposal = manager().get("/proposal?lot_id={deliver(scraps, 1_000)}")
    expect proposal.json_at("mix")
      == `{"ingredients":[{"lot_id":1,"kg":300},{"lot_id":3,"kg":200},{"lot_id":4,"kg":1000}]}`
    expect proposal.int_at("food_left_kg") == 0
    expect manager().post("/mixes", proposal.json_at("mix")).json_at("blend")
      == proposal.json_at("blend")

    // The 700 kg of chips that are left only do for part of the other load.
    rest = manager().get("/proposal")
    expect rest.int_at("blend.kg") == 2_100 and rest.int_at("food_left_kg") == 3_600
    expect manager().post("/mixes", rest.json_at("mix")).status() == 201
    expect refusal(manager().get("/proposal")) == "no_mix"
  })
}

test "a proposal follows the yard's ranges, a measured moisture and the room in a row" {
  with_server(() => {
    (row, wood) = (build_row(), deliver(leaves, 9_000))
    _ = manager().post("/loads", load_of(scraps, 1_000).replace("}", `,"moisture_percent":85}`))

    // It takes a tonne of leaves to dry that load, and they bring its carbon ratio to 37.
    expect refusal(manager().get("/proposal")) == "no_mix"
    _ = manager().patch("/yard", `{"ranges":{"max_carbon_ratio":45}}`)
    expect manager().get("/proposal").int_at("mix.ingredients.0.kg") == 1_000
    _ = manager().patch("/yard", `{"ranges":{"max_moisture_percent":55},"max_row_kg":2000}`)

    proposal = manager().get("/proposal?row_id={row}")
    expect proposal.json_at("mix")
      == `{"row_id":1,"ingredients":[{"lot_id":3,"kg":300},{"lot_id":4,"kg":200}]}`
    expect manager().post("/mixes", proposal.json_at("mix")).int_at("row.kg") == 2_000
    expect refusal(manager().get("/proposal?row_id={row}")) == "no_mix"
    expect refusal(manager().get("/proposal?lot_id={wood}")) == "not_food"
    expect manager().get("/proposal?lot_id=99").status() == 404
  })
}
