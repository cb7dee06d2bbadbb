import keys
import server/scenarios
import ./scene {
  balance, build_row, deliver, leaves, manager, mix, pass_days, refusal, rejection_of, scraps, tend,
  test_keys, weigh, with_server,
}

with scenarios
with Keys, keys.KeyChecks = test_keys()

test "a tended row heats, cures and is ready on the day that was forecast" {
  with_server(() => {
    id = build_row()
    tend([id], 14)
    expect manager().get("/rows/{id}").text_at("stage") == "heating"
    tend([id], 1)
    pass_days(29)
    expect manager().get("/rows/{id}").text_at("stage") == "curing"
    pass_days(1)
    row = manager().get("/rows/{id}")
    expect row.text_at("stage") == "ready" and row.text_at("ready_on") == "2027-04-15"
  })
}

test "fresh waste restarts a row's clock" {
  with_server(() => {
    id = build_row()
    tend([id], 3)
    expect manager().get("/rows/{id}").int_at("hot_days") == 3
    fed = mix([(deliver(scraps, 1), 1)], id)
    expect fed.int_at("row.hot_days") == 0 and fed.int_at("row.turns") == 0
    expect fed.text_at("row.started_on") == "2027-03-04"
    expect fed.text_at("row.ready_on") == "2027-04-18"
  })
}

test "every reading is kept, even one that doesn't count" {
  with_server(() => {
    id = build_row()
    expect manager().post("/rows/{id}/temperatures", `{"celsius":140}`).status() == 400
    expect manager().post("/rows/{id}/temperatures", `{"celsius":38.5}`).int_at("hot_days") == 0
    expect manager().get("/journal?row_id={id}").json_at("items.2.celsius") == "38.5"
  })
}

test "what a row loses is in the balance, and rain can only take that back" {
  with_server(() => {
    expect balance() == [0, 0, 0, 0]
    id = build_row()
    _ = manager().post("/lots/{deliver(leaves, 70)}/rejections", rejection_of(20))
    expect weigh(id, 1_100).int_at("lost_kg") == 400 and balance() == [1_150, 0, 20, 400]
    expect manager().post("/rows/{id}/rejections", rejection_of(100)).int_at("kg") == 1_000
    expect refusal(weigh(id, 1_401)) == "heavier_than_its_mix"
    expect weigh(id, 1_400).status() == 200 and balance() == [1_450, 0, 120, 0]
  })
}

test "a row that's thrown out can't be worked on" {
  with_server(() => {
    id = build_row()
    _ = weigh(id, 900)
    expect refusal(manager().post("/rows/{id}/rejections", rejection_of(901))) == "not_on_hand"
    expect manager().post("/rows/{id}/rejections", rejection_of(900)).text_at("stage") == "gone"
    expect refusal(weigh(id, 1)) == "row_gone"
    expect refusal(mix([(deliver(scraps, 1), 1)], id)) == "row_gone"
    expect refusal(manager().post("/rows/{id}/turns", "")) == "row_gone"
    expect manager().get("/rows").int_at("items.size") == 0
    expect manager().get("/rows?include_empty=true").int_at("items.size") == 1
  })
}
