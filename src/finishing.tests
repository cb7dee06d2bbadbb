import keys
import tasks
import server/scenarios
import ./scene {
  balance, build_row, deliver, finish, leaves, manager, merge_into, mix, pass_days, refusal,
  sale_of, scraps, screen_row, tend, test_keys, with_server,
}

with scenarios
with Keys, keys.KeyChecks = test_keys()

test "a row is only screened once it's ready, and only sold once it's screened" {
  with_server(() => {
    id = build_row()
    expect refusal(screen_row(id, 600, 200)) == "not_ready"
    tend([id], 15)
    pass_days(29)
    expect refusal(screen_row(id, 600, 200)) == "not_ready"
    pass_days(1)
    expect refusal(manager().post("/rows/{id}/sales", sale_of(1))) == "not_screened"
    expect refusal(screen_row(id, 1_301, 200)) == "heavier_than_its_mix"
    expect screen_row(id, 0, 0).status() == 400

    expect screen_row(id, 600, 200, 15).text_at("row.stage") == "for_sale"
    expect balance() == [800, 0, 15, 685]
    expect manager().post("/rows/{id}/sales", sale_of(250)).int_at("kg") == 350
    expect refusal(manager().post("/rows/{id}/sales", sale_of(351))) == "not_on_hand"
    expect manager().post("/rows/{id}/sales", sale_of(350)).text_at("stage") == "gone"
    expect balance() == [200, 600, 15, 685]
  })
}

test "nothing fresh gets into a screened row, and a fed row can't be screened" {
  with_server(() => {
    (id, fed) = (build_row(), build_row())
    finish([id, fed])
    _ = mix([(deliver(leaves, 5), 5)], fed)
    expect refusal(screen_row(fed, 600, 0)) == "not_ready"

    expect not screen_row(id, 600, 0).contains("leftovers")
    expect refusal(screen_row(id, 600, 0)) == "already_screened"
    expect refusal(mix([(deliver(scraps, 5), 5)], id)) == "already_screened"
    expect refusal(merge_into(id, fed)) == "already_screened"
    expect refusal(merge_into(fed, id)) == "already_screened"
    expect manager().get("/rows/{fed}/merges").int_at("items.size") == 0
  })
}

test "coarse leftovers are followed into a new row and through a merge, and counted once" {
  with_server(() => {
    first = build_row()
    finish([first])
    leftovers = screen_row(first, 600, 300).int_at("leftovers.id")
    second = mix([(deliver(scraps, 400), 400), (leftovers, 300)]).int_at("row.id")
    third = build_row()
    _ = merge_into(third, second)

    sources = manager().get("/rows/{third}/ingredients")
    expect sources.int_at("items.size") == 4 and sources.text_at("items.0.supplier") == "Rose Hall"
    expect sources.int_at("items.1.from_row_id") == first and sources.int_at("items.1.kg") == 300
    expect manager().get("/journal?lot_id={leftovers}").int_at("items.1.row_id") == second
    expect balance() == [2_800, 0, 0, 600]
  })
}

test "when clerks sell from one row at once, it isn't oversold" {
  with_server(() => {
    id = build_row()
    finish([id])
    _ = screen_row(id, 600, 0)
    statuses = tasks.map_index(4, _ => manager().post("/rows/{id}/sales", sale_of(250)).status())
    expect statuses.sorted() == [200, 200, 409, 409] and balance() == [100, 500, 0, 900]
  })
}
