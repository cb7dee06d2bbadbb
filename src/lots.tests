import keys
import server/scenarios
import ./scene {
  balance, chips, deliver, hire, load_of, manager, refusal, rejection_of, scraps, test_keys,
  with_server,
}

with scenarios
with Keys, keys.KeyChecks = test_keys()

test "the clerk weighs a load, and what's turned away never reaches the stock" {
  with_server(() => {
    lot = hire("cal", "clerk").post(
      "/loads",
      """
        \{"supplier": "Rose Hall", "material_id": 1, "gross_kg": 4200, "tare_kg": 3000,
          "rejected_kg": 50, "moisture_percent": 82.5}
        """,
    )
    expect lot.status() == 201 and lot.text_at("kind") == "food"
    expect lot.int_at("arrived_kg") == 1_200 and lot.int_at("kg") == 1_150
    expect lot.json_at("analysis.moisture_percent") == "82.50"

    journal = manager().get("/journal?lot_id={lot.int_at("id")}")
    expect journal.text_at("items.0.action") == "received" and journal.int_at("items.0.kg") == 1_200
    expect journal.text_at("items.1.action") == "rejected" and journal.int_at("items.1.kg") == 50
    expect journal.int_at("items.1.account_id") == 2
  })
}

test "a load that's all turned away is in the books, but needs nothing and takes no capacity" {
  with_server(() => {
    lot = manager().post("/loads", load_of(scraps, 800, rejected_kg: 800))
    expect lot.status() == 201 and lot.int_at("arrived_kg") == 800 and lot.int_at("kg") == 0
    expect manager().get("/lots").json_at("items") == "[]" and balance() == [0, 0, 800, 0]
    needs = manager().get("/lots/1/needs")
    expect [0, 1, 2].map(at => needs.int_at("any_one_of.{at}.kg")) == [0, 0, 0]

    _ = deliver(chips, 500)
    expect refusal(manager().get("/proposal?lot_id=1")) == "no_mix"
    expect manager().get("/capacity").int_at("can_accept_kg") == 1_000
  })
}

test "a load that makes no sense is refused" {
  with_server(() => {
    too_much_rejected = load_of(scraps, 10, rejected_kg: 11)
    for body in [load_of(scraps, 0), load_of(scraps, -5), load_of(4, 10), too_much_rejected] {
      expect manager().post("/loads", body).status() == 400
    }

    expect manager().post("/loads", load_of(99, 10)).status() == 404
    expect manager().get("/lots?include_empty=true").int_at("items.size") == 0
  })
}

test "a lot can be thrown out, down to its last kilogram" {
  with_server(() => {
    (id, _) = (deliver(scraps, 100), deliver(chips, 100))
    expect manager().post("/lots/{id}/rejections", rejection_of(30)).int_at("kg") == 70
    expect refusal(manager().post("/lots/{id}/rejections", rejection_of(71))) == "not_on_hand"
    expect manager().post("/lots/{id}/rejections", rejection_of(70)).int_at("rejected_kg") == 100
    expect manager().get("/lots").int_at("items.size") == 1
    expect manager().get("/lots?kind=food&include_empty=true").int_at("items.size") == 1
  })
}

test "a lot keeps the analysis that it came with" {
  with_server(() => {
    id = deliver(chips, 100)
    _ = manager().patch("/materials/{chips}", `{"analysis":{"moisture_percent":10}}`)
    expect manager().get("/lots/{id}").json_at("analysis.moisture_percent") == "30.00"
  })
}

test "a retry doesn't count a load twice, even if a reply is lost" {
  with_server(() => {
    clerk = hire("cal", "clerk").with_header("idempotency-key", "ticket 17")
    _ = simulate(only: [:lost_reply], () => clerk.post("/loads", load_of(scraps, 100)))
    expect clerk.post("/loads", load_of(scraps, 100)).status() == 201
    expect clerk.get("/lots").int_at("items.size") == 1
  })
}

// A tonne of scraps has 750 kg of water. With 500 kg of chips, that's 900 in 1,500, or 60%.
test "a wet load is told how much of each dry material it needs" {
  with_server(() => {
    id = deliver(scraps, 1_000)
    needs = manager().get("/lots/{id}/needs")
    expect [0, 1, 2].map(at => needs.int_at("any_one_of.{at}.kg")) == [500, 600, 750]

    // That many chips make a ratio of 31.9.
    _ = manager().patch("/yard", `{"ranges":{"max_carbon_ratio":31}}`)
    expect manager().get("/lots/{id}/needs").json_at("any_one_of.0")
      == `{"material_id":2,"name":"wood chips","kg":null}`
    expect refusal(manager().get("/lots/{deliver(chips, 10)}/needs")) == "not_food"
  })
}
