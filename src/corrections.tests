import json
import keys
import tasks
import server/scenarios { Reply, becomes_true, move_clock }
import server/test_db
import ./database
import ./main
import ./scene {
  balance, build_row, chips, correct, correct_as, date_of, deliver, finish, hire, last_entry,
  leaves, load_of, manager, merge_into, mix, mix_of, pass_days, probe, reading_of, refusal,
  rejection_of, sale_of, scraps, screen_row, screening_of, test_keys, turn, void, void_as, weigh,
  weigh_as, with_server,
}

with scenarios
with Keys, keys.KeyChecks = test_keys()

// Passes each of these days of the scene. Each has a hot reading, and every third has a turning.
// Returns the readings' entries.
fn work_days(row_ids: [Int], first: Int, last: Int) -> List<Int> {
  var readings = List<Int>()
  for day in first..=last {
    pass_days(1)
    for id in row_ids {
      expect probe(id, none).status() == 200
      readings.push(last_entry())
      if day % 3 == 0 { expect turn(id).status() == 200 }
    }
  }

  readings
}

// Returns the entry that the refusal names.
fn later_work(reply: Reply) -> Int {
  expect refusal(reply) == "later_work"
  reply.int_at("entry_id")
}

// All that a refusal mustn't change.
fn books() -> List<Text> {
  paths = [
    "/lots?include_empty=true", "/rows?include_empty=true", "/rows/1/ingredients", "/journal",
  ]
  paths.map(path => manager().get(path).body)
}

test "a corrected reading is counted afresh, unless the row would have been screened too soon" {
  with_server(() => {
    id = build_row()
    reading = work_days([id], 1, 16)[3]
    pass_days(4)
    voided = void(reading)
    expect voided.status() == 201 and voided.json_at("lots") == "[]"
    expect voided.json_at("rows.0") == manager().get("/rows/{id}").body
    expect voided.int_at("rows.0.hot_days") == 15
      and voided.text_at("rows.0.ready_on") == date_of(46)
    expect correct(reading, `{"celsius":60}`).text_at("rows.0.ready_on") == date_of(45)

    day = each(45, 46)
    pass_days(day - 20)
    expect screen_row(id, 600, 0).status() == 200
    before = books()
    cooler = correct(reading, `{"celsius":54.9}`)
    if day == 45 {
      expect later_work(cooler) == last_entry() and books() == before
    } else {
      expect cooler.status() == 201 and cooler.text_at("rows.0.ready_on") == date_of(46)
    }
  })
}

test "a turning only counts if there's still a hot day before it, and can be brought back" {
  with_server(() => {
    id = build_row()
    readings = work_days([id], 1, 3)
    turning = last_entry()
    expect void(turning).int_at("rows.0.turns") == 0
    expect void(turning).json_at("rows") == "[]"
    expect correct(turning, "\{}").int_at("rows.0.turns") == 1
    expect readings.map(reading => void(reading).int_at("rows.0.turns")) == [1, 1, 0]
  })
}

test "a corrected job gets its own refusal, before any of later work" {
  with_server(() => {
    id = build_row()
    _ = manager().post("/rows/{id}/rejections", rejection_of(100))
    _ = weigh(id, 1_000)
    _ = manager().post("/rows/{id}/rejections", rejection_of(900))
    _ = weigh(id, 400)

    before = books()
    expect refusal(correct(5, rejection_of(1_501))) == "not_on_hand"
    expect refusal(correct(6, `{"kg":1401}`)) == "heavier_than_its_mix"
    expect later_work(correct(5, rejection_of(501))) == 6
    expect later_work(correct(5, rejection_of(500))) == 8
    expect later_work(correct(6, `{"kg":899}`)) == 7
    expect books() == before
    expect correct(5, rejection_of(10)).status() == 201 and balance() == [400, 0, 910, 190]
  })
}

test "a corrected weighing is a manager's, and a hand's is held to the corrected journal" {
  with_server(() => {
    (id, hand) = (build_row(), hire("hal", "hand"))
    finish([id])
    _ = screen_row(id, 600, 0)
    _ = hand.post("/rows/{id}/rejections", rejection_of(50))
    rejection = last_entry()
    _ = weigh_as(hand, id, 550)
    weighing = last_entry()

    expect later_work(correct(rejection, rejection_of(51))) == weighing
    expect correct(weighing, `{"kg":700}`).int_at("rows.0.kg") == 700
    expect correct(rejection, rejection_of(51)).status() == 201
    expect weigh_as(hand, id, 100).status() == 200
    expect refusal(weigh_as(hand, id, 550)) == "heavier_than_screened"
    expect weigh_as(hand, id, 549).status() == 200

    _ = manager().post("/rows/{id}/sales", sale_of(500))
    expect correct(last_entry(), sale_of(49)).status() == 201 and balance() == [500, 49, 51, 900]
  })
}

test "a weight may be written as 3.0, as on its own route" {
  with_server(() => {
    id = build_row()
    expect manager().post("/rows/{id}/weighings", `{"kg":4.0}`).int_at("kg") == 4
    expect correct(last_entry(), `{"kg":3.0}`).int_at("rows.0.kg") == 3
    expect correct(last_entry(), `{"kg":3.5}`).status() == 400
    expect correct(last_entry(), `{"kg":"3"}`).status() == 400
    expect manager().post("/rows/{id}/weighings", `{"kg":"3"}`).status() == 400
  })
}

test "a void that's false and an instead that's null count as left out" {
  with_server(() => {
    _ = weigh(build_row(), 1_200)
    path = "/journal/{last_entry()}/corrections"
    lighter = manager().post(path, `{"reason":"a slip","void":false,"instead":{"kg":1100}}`)
    expect lighter.status() == 201 and balance() == [1_100, 0, 0, 400]
    voided = manager().post(path, `{"reason":"a slip","void":true,"instead":null}`)
    expect voided.status() == 201 and balance() == [1_500, 0, 0, 0]
  })
}

test "a correction that makes no sense is refused" {
  with_server(() => {
    reading = work_days([build_row()], 1, 3)[0]
    turning = last_entry()
    before = books()
    for body in [
      `{"reason":"a slip"}`,
      `{"reason":"a slip","void":false}`,
      `{"reason":"a slip","instead":null}`,
      `{"reason":"a slip","void":true,"instead":{"celsius":60}}`,
      `{"void":true}`,
      `{"reason":" ","void":true}`,
      `{"void":true,"reason":"` + "a".repeat(501) + `"}`,
    ] {
      expect manager().post("/journal/{reading}/corrections", body).status() == 400
    }

    for instead in ["\{}", "[]", "60", `{"kg":5}`, `{"celsius":60,"row_id":1}`] {
      expect correct(reading, instead).status() == 400
    }

    expect correct(reading, `{"celsius":100.1}`).text_at("field") == "instead.celsius"
    expect correct(turning, `{"celsius":60}`).status() == 400
    expect void(turning + 1).status() == 404 and void(0).status() == 404
    expect books() == before
    expect void(reading).int_at("id") == turning + 1 and void(turning + 1).status() == 400
  })
}

test "a load that was entered too heavy is corrected, but not to less than was mixed" {
  with_server(() => {
    _ = mix([(deliver(scraps, 10_000), 1_000), (deliver(chips, 500), 500)])
    corrected = correct(1, load_of(scraps, 1_000))
    expect corrected.status() == 201 and corrected.json_at("rows") == "[]"
    expect corrected.json_at("lots") == "[{manager().get("/lots/1").body}]"
    expect corrected.int_at("lots.0.arrived_kg") == 1_000 and corrected.int_at("lots.0.kg") == 0
    expect balance() == [1_500, 0, 0, 0]

    before = books()
    expect later_work(correct(1, load_of(scraps, 999))) == 3 and later_work(void(1)) == 3
    expect later_work(void(2)) == 3 and books() == before

    journal = manager().get("/journal?lot_id=1")
    expect journal.int_at("items.size") == 3 and journal.int_at("items.0.kg") == 10_000
    expect journal.int_at("items.0.corrected_by") == corrected.int_at("id")
    expect journal.text_at("items.2.note") == "a slip" and journal.int_at("items.2.corrects") == 1
  })
}

test "a corrected load takes its material's present analysis, and what it replaced is shown" {
  with_server(() => {
    first = manager().post("/loads", load_of(scraps, 100, rejected_kg: 10, moisture_percent: 80))
    _ = manager().patch("/materials/{leaves}", `{"analysis":{"carbon_percent":44}}`)
    pass_days(1)
    expect correct(2, load_of(leaves, 100, supplier: "Oak & Sons")).status() == 201

    lot = manager().get("/lots/1")
    expect lot.text_at("kind") == "woody" and lot.int_at("material_id") == leaves
    expect lot.text_at("supplier") == "Oak & Sons" and balance() == [100, 0, 0, 0]
    expect lot.json_at("analysis") == manager().get("/materials").json_at("items.2.analysis")
    expect lot.text_at("arrived_at") == first.text_at("arrived_at")

    journal = manager().get("/journal")
    expect [0, 1].all(at => journal.int_at("items.{at}.corrected_by") == 3)
    expect journal.int_at("items.2.corrects") == 1
    expect journal.text_at("items.2.was.supplier") == "Rose Hall"
    expect journal.int_at("items.2.was.material_id") == scraps
    expect journal.json_at("items.2.was.analysis") == first.json_at("analysis")

    measured = correct(1, load_of(chips, 100, rejected_kg: 5, moisture_percent: 20))
    expect measured.json_at("lots.0.analysis.moisture_percent") == "20.00"
    expect balance() == [95, 0, 5, 0]
  })
}

test "a corrected load is refused as a new one is" {
  with_server(() => {
    _ = deliver(scraps, 100)
    too_much_rejected = load_of(scraps, 10, rejected_kg: 11)
    blank = load_of(scraps, 10, supplier: " ")
    for body in [load_of(scraps, 0), load_of(4, 10), too_much_rejected, blank] {
      expect correct(1, body).status() == 400
    }

    expect correct(1, load_of(99, 10)).status() == 404 and balance() == [100, 0, 0, 0]
  })
}

test "a lot's rejection is corrected, and a void lot has nothing to reject" {
  with_server(() => {
    id = deliver(scraps, 100)
    for kg in [30, 60] {
      _ = manager().post("/lots/{id}/rejections", rejection_of(kg))
    }

    expect refusal(correct(2, rejection_of(101))) == "not_on_hand"
    expect later_work(correct(2, rejection_of(41))) == 3
    expect correct(2, rejection_of(40)).int_at("lots.0.kg") == 0

    expect later_work(void(1)) == 2
    expect [2, 3, 1].all(entry => void(entry).status() == 201) and balance() == [0, 0, 0, 0]
    expect refusal(correct(3, rejection_of(1))) == "not_on_hand"
    expect deliver(scraps, 100) == id + 1
  })
}

test "a screening can be corrected to no less than has been sold and mixed" {
  with_server(() => {
    (id, clerk, hand) = (build_row(), hire("cal", "clerk"), hire("hal", "hand"))
    _ = work_days([id], 1, 15)
    pass_days(30)
    screening = last_entry() + 1
    leftovers = screen_row(id, 600, 200, 10).int_at("leftovers.id")
    _ = clerk.post("/rows/{id}/sales", sale_of(500))
    sale = last_entry()
    _ = mix([(leftovers, 150)])

    expect later_work(correct(screening, screening_of(499, 200))) == sale
    expect later_work(correct(screening + 1, screening_of(600, 149))) == sale + 1
    expect later_work(correct(screening + 2, screening_of(499, 149))) == sale
    expect refusal(correct(screening, screening_of(1_500, 1))) == "heavier_than_its_mix"
    expect correct(screening, screening_of(0, 0)).status() == 400
    expect correct(screening, screening_of(550, 150)).status() == 201
    expect balance() == [200, 500, 0, 800]

    expect void_as(clerk, sale).status() == 201
    expect manager().get("/forecast").int_at("for_sale_kg") == 550
    expect refusal(weigh_as(hand, id, 551)) == "heavier_than_screened"
  })
}

test "a screening that first gains leftovers makes a lot, and keeps it from then on" {
  with_server(() => {
    id = build_row()
    finish([id])
    _ = screen_row(id, 600, 0)
    screening = last_entry()
    pass_days(3)
    expect refusal(correct(screening, screening_of(1_400, 101))) == "heavier_than_its_mix"

    gained = correct(screening, screening_of(600, 100))
    expect gained.int_at("lots.0.id") == 3 and gained.int_at("lots.0.from_row_id") == id
    expect gained.text_at("lots.0.arrived_at").starts_with(date_of(45))
    expect manager().get("/journal?lot_id=3").int_at("items.0.corrects") == screening
    expect correct(screening, screening_of(600, 0)).int_at("lots.0.arrived_kg") == 0
    expect correct(screening, screening_of(600, 70)).int_at("lots.0.id") == 3
    expect mix([(3, 70)]).status() == 201 and balance() == [670, 0, 0, 830]
  })
}

test "a row whose screening is void can be screened again, into another lot" {
  with_server(() => {
    (id, hand) = (build_row(), hire("hal", "hand"))
    finish([id])
    first = last_entry() + 1
    _ = screen_row(id, 600, 200, 10)
    expect void(first).text_at("rows.0.stage") == "ready" and balance() == [1_500, 0, 0, 0]

    second = last_entry() + 2
    expect screen_row(id, 500, 100).int_at("leftovers.id") == 4
    expect refusal(weigh_as(hand, id, 501)) == "heavier_than_screened"
    expect later_work(correct(first, screening_of(600, 200))) == second
    expect void(second).int_at("lots.0.id") == 4
    expect correct(first, screening_of(600, 200)).int_at("lots.0.id") == 3
    expect refusal(correct(second, screening_of(500, 100))) == "already_screened"
    expect balance() == [800, 0, 0, 700]
  })
}

// Returns the row's start, hot days, turnings, date and weight.
fn summary(id: Int) -> (Text, Int, Int, Text, Int) {
  row = manager().get("/rows/{id}")
  (
    row.text_at("started_on"),
    row.int_at("hot_days"),
    row.int_at("turns"),
    row.text_at("ready_on"),
    row.int_at("kg"),
  )
}

// Each has its id, its lot and its weight.
fn ingredients_of(id: Int) -> List<(Int, Int, Int)> {
  json.parse(manager().get("/rows/{id}/ingredients").body)
    .at("items")
    .items()
    .map(item => (item.at("id").int(), item.at("lot_id").int(), item.at("kg").int()))
}

test "voiding a mix into the wrong row gives the row its progress back" {
  with_server(() => {
    (id, hand) = (build_row(), hire("hal", "hand"))
    _ = work_days([id], 1, 15)
    pass_days(25)
    lot_id = deliver(scraps, 200)
    _ = hand.post("/mixes", mix_of([(lot_id, 200)], id))
    expect void_as(hand, last_entry()).status() == 403

    pass_days(2)
    expect void(last_entry()).text_at("rows.0.stage") == "curing"
    expect summary(id) == (date_of(0), 15, 5, date_of(45), 1_500)
    expect ingredients_of(id) == [(1, 1, 1_000), (2, 2, 500)]
    expect manager().get("/lots/{lot_id}").int_at("kg") == 200
  })
}

test "a corrected mix keeps its row's later work, if that still fits" {
  with_server(() => {
    id = build_row()
    _ = work_days([id], 1, 8)
    _ = weigh(id, 1_200)
    weighing = last_entry()
    _ = work_days([id], 9, 10)

    corrected = correct(3, mix_of([(1, 1_000), (2, 400)]))
    expect corrected.int_at("rows.0.mixed_kg") == 1_400
      and corrected.int_at("rows.0.lost_kg") == 200
    expect summary(id) == (date_of(0), 10, 3, date_of(45), 1_200)
    expect corrected.int_at("lots.size") == 1 and corrected.int_at("lots.0.kg") == 100

    before = books()
    expect later_work(correct(4, mix_of([(1, 1_000), (2, 199)]))) == weighing
    expect refusal(correct(3, mix_of([(1, 1_000), (2, 501)]))) == "not_on_hand"
    expect correct(3, mix_of([(1, 1_000), (2, 400)], id)).status() == 400
    expect later_work(void(3)) == 5 and books() == before
  })
}

test "a mix can only be corrected to lots that were there, in the row that it named" {
  with_server(() => {
    (id, other, spare) = (build_row(), build_row(), deliver(leaves, 50))
    _ = mix([(spare, 10)], id)
    (feed, late) = (last_entry(), deliver(leaves, 50))
    _ = mix([(spare, 30)], other)

    for body in [
      mix_of([(spare, 5)]),
      mix_of([(spare, 5)], other),
      mix_of([], id),
      mix_of([(spare, 1), (spare, 1)], id),
    ] {
      expect correct(feed, body).status() == 400
    }

    expect later_work(correct(feed, mix_of([(spare, 21)], id))) == last_entry()
    expect refusal(correct(feed, mix_of([(spare, 21), (late, 1)], id))) == "not_on_hand"
    expect refusal(correct(feed, mix_of([(late, 1), (99, 1)], id))) == "not_on_hand"
    expect correct(feed, mix_of([(99, 1), (late, 1)], id)).status() == 404

    _ = manager().patch("/yard", `{"max_row_kg":100}`)
    expect correct(feed, mix_of([(spare, 20)], id)).int_at("rows.0.kg") == 1_520
  })
}

test "a corrected mix keeps its place among the ingredients, and they keep their ids" {
  with_server(() => {
    for material in [scraps, chips, leaves] { _ = deliver(material, 100) }
    id = mix([(1, 10), (2, 20)]).int_at("row.id")
    _ = mix([(2, 5), (1, 6)], id)

    gained = correct(4, mix_of([(3, 30), (2, 21)])).int_at("id")
    expect ingredients_of(id) == [(5, 3, 30), (2, 2, 21), (3, 2, 5), (4, 1, 6)]
    _ = correct(4, mix_of([(2, 20), (1, 10)]))
    expect ingredients_of(id) == [(2, 2, 20), (1, 1, 10), (3, 2, 5), (4, 1, 6)]
    expect void(7).status() == 201 and ingredients_of(id) == [(2, 2, 20), (1, 1, 10)]

    journal = manager().get("/journal?lot_id=3")
    expect journal.int_at("items.size") == 3 and journal.int_at("items.1.id") == gained

    expect void(4).text_at("rows.0.stage") == "gone" and ingredients_of(id) == []
    expect refusal(correct(6, mix_of([(2, 5)], id))) == "row_gone"
    expect mix([(1, 1)]).int_at("row.id") == id + 1
    _ = correct(4, mix_of([(1, 10), (3, 30)]))
    expect ingredients_of(id) == [(1, 1, 10), (5, 3, 30)]
    expect manager().get("/journal?lot_id=2").int_at("items.size") == 8
  })
}

test "voiding a merge parts the rows, and later work stays with the row that it named" {
  with_server(() => {
    first = build_row()
    _ = work_days([first], 1, 8)
    second = build_row()
    reading = work_days([first, second], 9, 10)[1]
    _ = merge_into(first, second)
    merge = last_entry()
    _ = work_days([first], 11, 12)
    merged = books()[..3].join("")

    expect void(merge).int_at("rows.size") == 2
    expect summary(first) == (date_of(0), 12, 4, date_of(45), 1_500)
    expect summary(second) == (date_of(8), 2, 1, date_of(54), 1_500)
    expect not manager().get("/rows/{second}").contains("merged_into")
    expect ingredients_of(first) == [(1, 1, 1_000), (2, 2, 500)]
    expect ingredients_of(second) == [(3, 3, 1_000), (4, 4, 500)]
    expect manager().get("/journal?row_id={second}").int_at("items.6.corrects") == merge

    expect correct(merge, `{"row_id":1}`).status() == 400
    expect correct(merge, `{"row_id":2}`).status() == 201 and books()[..3].join("") == merged

    // The part's readings count again through the merge.
    _ = void(reading)
    expect summary(first) == (date_of(8), 3, 1, date_of(54), 3_000)

    _ = void(merge)
    _ = merge_into(second, first)
    expect later_work(correct(merge, `{"row_id":2}`)) == last_entry()
  })
}

test "a clerk corrects their own loads, on the day, until a manager has" {
  with_server(() => {
    (clerk, other) = (hire("cal", "clerk"), hire("cat", "clerk"))
    for _ in 0..3 { _ = clerk.post("/loads", load_of(scraps, 100)) }
    expect void_as(clerk, 1).status() == 201 and balance() == [200, 0, 0, 0]
    expect manager().get("/lots").int_at("items.0.id") == 2
    expect manager().get("/lots?include_empty=true").int_at("items.0.id") == 1
    expect void_as(clerk, 1).status() == 201

    expect void_as(other, 2).status() == 403
    expect correct(2, load_of(scraps, 90)).status() == 201 and void_as(clerk, 2).status() == 403

    // The scene begins just after 09:00.
    move_clock(14h + 50m)
    expect correct_as(clerk, 3, load_of(scraps, 100)).status() == 201
    move_clock(10m)
    expect void_as(clerk, 3).status() == 403
    expect correct(1, load_of(scraps, 100)).status() == 201 and balance() == [290, 0, 0, 0]
  })
}

test "of their own jobs, a clerk only corrects loads and sales, and a hand readings and turnings" {
  with_server(() => {
    (clerk, hand) = (hire("cal", "clerk"), hire("hal", "hand"))
    (id, part) = (build_row(), build_row())
    finish([id, part])
    for (worker, path, body, status) in [
      (clerk, "/loads", load_of(scraps, 100), 201),
      (clerk, "/lots/5/rejections", rejection_of(1), 403),
      (hand, "/lots/5/rejections", rejection_of(1), 403),
      (hand, "/mixes", mix_of([(5, 1)]), 403),
      (hand, "/rows/1/temperatures", `{"celsius":60}`, 201),
      (hand, "/rows/1/turns", "\{}", 201),
      (hand, "/rows/1/weighings", `{"kg":900}`, 403),
      (hand, "/rows/1/rejections", rejection_of(1), 403),
      (hand, "/rows/1/merges", `{"row_id":2}`, 403),
      (hand, "/rows/1/screening", screening_of(600, 200), 403),
      (clerk, "/rows/1/sales", sale_of(5), 201),
    ] {
      expect worker.post(path, body).status() < 300
      expect void_as(worker, last_entry()).status() == status
      expect correct_as(worker, last_entry(), body).status() == status
      expect correct(last_entry(), body).status() == 201
      expect [clerk, hand].all(anyone => void_as(anyone, last_entry()).status() == 403)
    }
  })
}

test "a part's corrected weight is carried through its merges, which aren't marked as corrected" {
  with_server(() => {
    (part, middle, last) = (build_row(), build_row(), build_row())
    _ = weigh(part, 1_000)
    _ = merge_into(middle, part)
    _ = merge_into(last, middle)
    (weighing, first_merge, second_merge) = (13, 14, 15)
    journal = manager().get("/journal?row_id={middle}").body

    expect correct(weighing, `{"kg":900}`).int_at("rows.0.kg") == 3_900
    expect void(weighing).int_at("rows.0.kg") == 4_500
    expect manager().get("/journal?row_id={middle}").body == journal

    expect void(first_merge).int_at("rows.1.kg") == 3_000
    expect correct(weighing, `{"kg":700}`).int_at("rows.0.kg") == 700
    expect correct(first_merge, `{"row_id":1}`).int_at("rows.1.kg") == 3_700
    expect void(second_merge).int_at("rows.0.kg") == 2_200 and balance() == [3_700, 0, 0, 800]
  })
}

// ## Races and retries

test "a load isn't both voided and mixed" {
  with_server(() => {
    (id, hand) = (deliver(scraps, 500), hire("hal", "hand"))
    statuses = simulate(only: [], () => tasks.map_index(2, at => {
      reply = if at == 0 { void(1) } else { hand.post("/mixes", mix_of([(id, 500)])) }
      reply.status()
    }))

    expect statuses == [201, 409] and balance() == [0, 0, 0, 0]
      or statuses == [409, 201] and balance() == [500, 0, 0, 0]
  })
}

// A cold reading changes nothing in its row, so the row itself shows no conflict.
test "a row's mix isn't voided while its temperature is taken" {
  with_server(() => {
    id = build_row()
    statuses = simulate(only: [], () => tasks.map_index(2, at => {
      if at == 0 { return void(3).status() }
      manager().post("/rows/{id}/temperatures", `{"celsius":20}`).status()
    }))

    expect statuses == [201, 409] or statuses == [409, 200]
  })
}

test "corrections at the same time each see the others, and the latest counts" {
  with_server(() => {
    id = build_row()
    readings = work_days([id], 1, 2)
    _ = weigh(id, 1_000)
    weighing = last_entry()
    replies = simulate(only: [], () => tasks.map_index(4, at => {
      if at < 2 { void(readings[at]) } else { correct(weighing, "\{\"kg\":{at}}") }
    }))

    expect replies.all(reply => reply.status() == 201)
    kg = if replies[2].int_at("id") > replies[3].int_at("id") { 2 } else { 3 }
    expect summary(id) == (date_of(0), 0, 0, date_of(46), kg)
  })
}

test "a correction is saved whole and once, whatever fails" {
  set_time_limit(120s)
  with_server(() => {
    id = build_row()
    keyed = manager().with_header("idempotency-key", "less chips")
    instead = mix_of([(1, 1_000), (2, 400)])
    _ = simulate(() => correct_as(keyed, 3, instead))
    expect becomes_true(5m, () => correct_as(keyed, 3, instead).end is :status(201))
    expect correct_as(keyed, 3, instead).int_at("rows.0.kg") == 1_400

    expect manager().get("/journal").int_at("items.size") == 5
    expect ingredients_of(id) == [(1, 1, 1_000), (2, 2, 400)] and balance() == [1_500, 0, 0, 0]
  })
}

// ## Older records

// How many of database.stet's steps two earlier releases had. The first ended just before
// `add_entry_day`, and the second just before `add_old_merge_rule`.
const steps_before_corrections = 25
const steps_before_merge_rule = 53

// Starts the server on a database that had run so many steps, and then been given these records.
fn after_upgrade(step_count: Size, records: Sql, scene: fn()) {
  test_db.run(main.main, database.Migrations.steps[..step_count], inserts: [records], scene)
}

// As the release before corrections left them. Rows 1 and 2 were mixed at once, 50 days before the
// scene, so their entries alternate. Row 1 was then fed twice, tended and screened, and a hand
// weighed it above its screening, as hands once could. The rules are off while these go in.
const old_records: Sql = """
  alter table lot disable trigger user;
  alter table windrow disable trigger user;
  alter table ingredient disable trigger user;
  alter table entry disable trigger user;
  insert into account (name, role) values ('hal', 'hand');
  insert into windrow (started_on, hot_days, next_hot_on, turns, next_turn_on,
      mixed_kg, kg, lost_kg, rejected_kg, coarse_kg, sold_kg, screened_on)
    values (20828, 15, 20844, 5, 20834, 630, 350, 280, 0, 0, 0, 20873),
      (20828, 0, 20829, 0, 20829, 300, 300, 0, 0, 0, 0, null);
  insert into lot (material_id, kind, supplier, arrived_kg, kg, mixed_kg, rejected_kg,
      moisture_percent, carbon_percent, nitrogen_percent)
    values (1, 'food', 'Rose Hall', 1000, 360, 630, 10, 75, 48, 3),
      (2, 'woody', ' ', 500, 200, 300, 0, 30, 50, 0.5);
  insert into ingredient (row_id, lot_id, kg)
    values (1, 1, 400), (2, 2, 100), (1, 2, 200), (2, 1, 200), (1, 1, 10), (1, 1, 20);
  insert into entry (at, account_id, action, lot_id, row_id, kg) values
    ('2027-01-10 08:00:01Z', 1, 'received', 1, null, 1000),
    ('2027-01-10 08:00:02Z', 1, 'received', 2, null, 500),
    ('2027-01-10 08:00:01Z', 1, 'rejected', 1, null, 10),
    ('2027-01-10 09:00:00Z', 2, 'mixed', 1, 1, 400),
    ('2027-01-10 09:00:00Z', 2, 'mixed', 2, 2, 100),
    ('2027-01-10 09:00:00Z', 2, 'mixed', 2, 1, 200),
    ('2027-01-10 09:00:00Z', 2, 'mixed', 1, 2, 200),
    ('2027-01-10 23:59:58Z', 2, 'mixed', 1, 1, 10),
    ('2027-01-10 23:59:59Z', 2, 'mixed', 1, 1, 20);
  insert into entry (at, account_id, action, row_id, celsius)
    select timestamptz '2027-01-10 00:00:01Z' + day * interval '24 hours', 2, action, 1, celsius
    from generate_series(1, 15) day, (values ('probed', 60), ('turned', null)) job (action, celsius)
    order by day, action;
  insert into entry (at, account_id, action, row_id, kg) values
    ('2027-02-24 10:00:00Z', 2, 'screened', 1, 300),
    ('2027-02-25 10:00:00Z', 2, 'weighed', 1, 350);
  alter table lot enable trigger user;
  alter table windrow enable trigger user;
  alter table ingredient enable trigger user;
  alter table entry enable trigger user
  """

test "jobs that were recorded before there were corrections can be corrected" {
  after_upgrade(steps_before_corrections, old_records, () => {
    (reading, screening, weighing) = (10, 40, 41)
    expect later_work(correct(3, load_of(scraps, 609))) == 8
    expect later_work(correct(3, load_of(scraps, 599))) == 5
    expect correct(3, load_of(scraps, 630)).int_at("lots.0.kg") == 0
    expect later_work(void(2)) == 5
    expect void(7).int_at("lots.size") == 2 and ingredients_of(2) == []

    // The weighing stands until earlier work is corrected, and then a manager has to confirm it.
    _ = manager().post("/rows/1/sales", sale_of(5))
    expect void(last_entry()).int_at("rows.0.kg") == 350
    expect later_work(void(8)) == weighing
    expect correct(weighing, `{"kg":350}`).json_at("rows") == "[]"

    expect void(8).int_at("rows.0.mixed_kg") == 620
    expect summary(1) == (date_of(-50), 15, 5, date_of(-5), 350)
    expect ingredients_of(1) == [(1, 1, 400), (3, 2, 200), (6, 1, 20)]
    expect later_work(void(reading)) == screening
  })
}

// As the release before the present rule for merges left them, on day 45 of two usual rows. On day
// 15, row 2 read 30 °C and went into row 1, whose reading for that day was entered on day 17.
const old_merge: Sql = """
  alter table lot disable trigger user;
  alter table windrow disable trigger user;
  alter table ingredient disable trigger user;
  alter table entry disable trigger user;
  insert into windrow (started_on, hot_days, next_hot_on, turns, next_turn_on,
      mixed_kg, kg, lost_kg, rejected_kg, coarse_kg, sold_kg, merged_into)
    values (20833, 15, 20849, 5, 20839, 3000, 3000, 0, 0, 0, 0, null),
      (20833, 14, 20848, 5, 20839, 0, 0, 0, 0, 0, 0, 1);
  insert into lot (material_id, kind, supplier, arrived_kg, kg, mixed_kg, rejected_kg,
      moisture_percent, carbon_percent, nitrogen_percent)
    values (1, 'food', 'Rose Hall', 2000, 0, 2000, 0, 75, 48, 3),
      (2, 'woody', 'Oak & Sons', 1000, 0, 1000, 0, 30, 50, 0.5);
  insert into ingredient (row_id, lot_id, kg)
    values (1, 1, 1000), (1, 2, 500), (1, 1, 1000), (1, 2, 500);
  insert into entry (account_id, day, action, lot_id, row_id, kg) values
    (1, 20833, 'received', 1, null, 2000), (1, 20833, 'received', 2, null, 1000),
    (1, 20833, 'mixed', 1, 1, 1000), (1, 20833, 'mixed', 2, 1, 500),
    (1, 20833, 'mixed', 1, 2, 1000), (1, 20833, 'mixed', 2, 2, 500);
  insert into entry (account_id, day, action, row_id, celsius)
    select 1, 20833 + day, action, row_id, celsius
    from generate_series(1, 14) day, generate_series(1, 2) row_id,
      (values ('probed', 60), ('turned', null)) job (action, celsius)
    where action = 'probed' or day <= 5 order by day, action;
  insert into entry (account_id, day, action, row_id, from_row_id, kg, celsius, taken_on) values
    (1, 20848, 'probed', 2, null, null, 30, null),
    (1, 20848, 'merged', 1, 2, 1500, null, null),
    (1, 20850, 'probed', 1, null, null, 60, '2027-01-30');
  alter table lot enable trigger user;
  alter table windrow enable trigger user;
  alter table ingredient enable trigger user;
  alter table entry enable trigger user
  """

test "a reading that was recorded under the old rule for merges keeps it in corrections" {
  after_upgrade(steps_before_merge_rule, old_merge, () => {
    reading = last_entry()
    expect screen_row(1, 600, 0).status() == 200
    expect manager().post("/rows/1/sales", sale_of(5)).status() == 200
    sale = last_entry()
    expect correct(sale, `{"customer":"Ash Farm","kg":5}`).json_at("rows") == "[]"

    // That's so even once the reading itself has been corrected.
    expect correct(reading, reading_of(-30, "61")).json_at("rows") == "[]"
    expect correct(sale, sale_of(5)).json_at("rows") == "[]"
    expect summary(1) == (date_of(-45), 15, 5, date_of(0), 595)
  })
}
