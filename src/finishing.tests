import keys
import tasks
import server/scenarios
import ./scene {
  balance, build_row, deliver, finish, hire, leaves, manager, merge_into, mix, pass_days, refusal,
  rejection_of, sale_of, scraps, screen_row, tend, test_keys, weigh, weigh_as, with_server,
}

with scenarios
with Keys, keys.KeyChecks = test_keys()

test "a row is only screened once it's ready, and only sold once it's screened" {
  with_server(() => {
    id = build_row()
    expect refusal(screen_row(id, 600, 200)) == "not_ready"
    tend([id], 15)
    pass_days(29)
    expect refusal(screen_row(id, 600, 200)) == "not_ready"
    pass_days(1)
    expect refusal(manager().post("/rows/{id}/sales", sale_of(1))) == "not_screened"
    expect refusal(screen_row(id, 1_301, 200)) == "heavier_than_its_mix"
    expect screen_row(id, 0, 0).status() == 400

    expect screen_row(id, 600, 200, 15).text_at("row.stage") == "for_sale"
    expect balance() == [800, 0, 15, 685]
    expect manager().post("/rows/{id}/sales", sale_of(250)).int_at("kg") == 350
    expect refusal(manager().post("/rows/{id}/sales", sale_of(351))) == "not_on_hand"
    expect manager().post("/rows/{id}/sales", sale_of(350)).text_at("stage") == "gone"
    expect balance() == [200, 600, 15, 685]
  })
}

test "nothing fresh gets into a screened row, and a fed row can't be screened" {
  with_server(() => {
    (id, fed) = (build_row(), build_row())
    finish([id, fed])
    _ = mix([(deliver(leaves, 5), 5)], fed)
    expect refusal(screen_row(fed, 600, 0)) == "not_ready"

    expect not screen_row(id, 600, 0).contains("leftovers")
    expect refusal(screen_row(id, 600, 0)) == "already_screened"
    expect refusal(mix([(deliver(scraps, 5), 5)], id)) == "already_screened"
    expect refusal(merge_into(id, fed)) == "already_screened"
    expect refusal(merge_into(fed, id)) == "already_screened"
    expect manager().get("/rows/{fed}/merges").int_at("items.size") == 0
  })
}

test "a row with no fine part is gone, and nothing is proposed for a row once it's screened" {
  with_server(() => {
    (emptied, other) = (build_row(), build_row())
    finish([emptied, other])
    screened = screen_row(emptied, 0, 300, 50)
    expect screened.text_at("row.stage") == "gone" and screened.int_at("leftovers.kg") == 300
    expect balance() == [1_800, 0, 50, 1_150]
    expect refusal(manager().post("/rows/{emptied}/sales", sale_of(1))) == "not_on_hand"

    expect screen_row(other, 600, 0).status() == 200
    _ = deliver(scraps, 100)
    expect refusal(manager().get("/proposal?row_id={emptied}")) == "row_gone"
    expect refusal(manager().get("/proposal?row_id={other}")) == "already_screened"
    expect manager().get("/proposal?row_id=3").status() == 404
  })
}

test "coarse leftovers are followed into a new row and through a merge, and counted once" {
  with_server(() => {
    first = build_row()
    finish([first])
    leftovers = screen_row(first, 600, 300).int_at("leftovers.id")
    second = mix([(deliver(scraps, 400), 400), (leftovers, 300)]).int_at("row.id")
    third = build_row()
    _ = merge_into(third, second)

    sources = manager().get("/rows/{third}/ingredients")
    expect sources.int_at("items.size") == 4 and sources.text_at("items.0.supplier") == "Rose Hall"
    expect sources.int_at("items.1.from_row_id") == first and sources.int_at("items.1.kg") == 300
    expect manager().get("/journal?lot_id={leftovers}").int_at("items.1.row_id") == second
    expect balance() == [2_800, 0, 0, 600]
  })
}

test "when clerks sell from one row at once, it isn't oversold" {
  with_server(() => {
    id = build_row()
    finish([id])
    _ = screen_row(id, 600, 0)
    statuses = tasks.map_index(4, _ => manager().post("/rows/{id}/sales", sale_of(250)).status())
    expect statuses.sorted() == [200, 200, 409, 409] and balance() == [100, 500, 0, 900]
  })
}

test "a hand can't weigh a row above what came off the screen, but a manager can" {
  with_server(() => {
    (id, hand) = (build_row(), hire("hal", "hand"))
    finish([id])
    _ = screen_row(id, 300, 100)
    journal = manager().get("/journal").body
    expect refusal(weigh_as(hand, id, 1_400)) == "heavier_than_screened"
    expect refusal(weigh_as(hand, id, 301)) == "heavier_than_screened"
    expect refusal(weigh_as(hand, id, 1_401)) == "heavier_than_its_mix"
    expect manager().get("/journal").body == journal and balance() == [400, 0, 0, 1_100]

    expect weigh_as(hand, id, 250).status() == 200
    expect manager().post("/rows/{id}/sales", sale_of(100)).status() == 200
    expect refusal(weigh_as(hand, id, 201)) == "heavier_than_screened"
    expect weigh_as(hand, id, 200).status() == 200 and balance() == [300, 100, 0, 1_100]

    expect refusal(weigh(id, 1_301)) == "heavier_than_its_mix"
    expect weigh_as(hire("meg", "manager"), id, 240).status() == 200
    expect weigh_as(hand, id, 240).status() == 200 and weigh_as(hand, id, 230).status() == 200
    expect refusal(weigh_as(hand, id, 231)) == "heavier_than_screened"
  })
}

test "only what's rejected after the screening comes off a hand's limit" {
  with_server(() => {
    (id, part, hand) = (build_row(), build_row(), hire("hal", "hand"))
    for row in [id, part] { _ = hand.post("/rows/{row}/rejections", rejection_of(40)) }
    _ = merge_into(id, part)
    finish([id])
    _ = screen_row(id, 300, 100, 25)
    _ = hand.post("/rows/{id}/rejections", rejection_of(10))
    _ = weigh_as(hand, id, 100)
    expect refusal(weigh_as(hand, id, 291)) == "heavier_than_screened"
    expect weigh_as(hand, id, 290).status() == 200
  })
}

test "a weighing doesn't put back on sale what's sold at the same time" {
  with_server(() => {
    (id, hand) = (build_row(), hire("hal", "hand"))
    finish([id])
    _ = screen_row(id, 300, 0)
    _ = weigh_as(hand, id, 250)
    statuses = simulate(only: [], () => tasks.map_index(3, at => {
      if at == 0 { return weigh_as(hand, id, 300).status() }
      manager().post("/rows/{id}/sales", sale_of(50)).status()
    }))

    expect statuses == [200, 200, 200] and balance() == [200, 100, 0, 1_200]
      or statuses == [409, 200, 200] and balance() == [150, 100, 0, 1_250]
  })
}
