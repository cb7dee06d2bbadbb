import keys
import tasks
import server/scenarios { Reply, move_clock }
import ./scene {
  balance, build_row, correct, correct_as, date_of, deliver, heat, hire, last_entry, leaves,
  manager, merge_into, mix, pass_days, probe, reading_of, refusal, rejection_of, scraps, screen_row,
  shows, tend, test_keys, turn, void, weigh, with_server,
}

with scenarios
with Keys, keys.KeyChecks = test_keys()

test "a tended row heats, cures and is ready on the day that was forecast" {
  with_server(() => {
    id = build_row()
    tend([id], 14)
    expect manager().get("/rows/{id}").text_at("stage") == "heating"
    tend([id], 1)
    pass_days(29)
    expect manager().get("/rows/{id}").text_at("stage") == "curing"
    pass_days(1)
    row = manager().get("/rows/{id}")
    expect row.text_at("stage") == "ready" and row.text_at("ready_on") == "2027-04-15"
  })
}

test "fresh waste restarts a row's clock" {
  with_server(() => {
    id = build_row()
    tend([id], 3)
    expect manager().get("/rows/{id}").int_at("hot_days") == 3
    fed = mix([(deliver(scraps, 1), 1)], id)
    expect fed.int_at("row.hot_days") == 0 and fed.int_at("row.turns") == 0
    expect fed.text_at("row.started_on") == "2027-03-04"
    expect fed.text_at("row.ready_on") == "2027-04-18"
  })
}

test "every reading is kept, even one that doesn't count" {
  with_server(() => {
    id = build_row()
    expect manager().post("/rows/{id}/temperatures", `{"celsius":140}`).status() == 400
    expect manager().post("/rows/{id}/temperatures", `{"celsius":38.5}`).int_at("hot_days") == 0
    expect manager().get("/journal?row_id={id}").json_at("items.2.celsius") == "38.5"
  })
}

test "a temperature is from -60 to 100 °C, and a weighing is of at least a kilogram" {
  with_server(() => {
    id = build_row()
    pass_days(1)
    expect probe(id, none, "-60.1").status() == 400 and probe(id, none, "100.1").status() == 400
    coldest = probe(id, none, "-60")
    expect coldest.status() == 200 and coldest.int_at("hot_days") == 0
    expect probe(id, none, "100").int_at("hot_days") == 1
    expect weigh(id, 0).status() == 400 and manager().get("/rows/{id}").int_at("kg") == 1_500
  })
}

test "what a row loses is in the balance, and rain can only take that back" {
  with_server(() => {
    expect balance() == [0, 0, 0, 0]
    id = build_row()
    _ = manager().post("/lots/{deliver(leaves, 70)}/rejections", rejection_of(20))
    expect weigh(id, 1_100).int_at("lost_kg") == 400 and balance() == [1_150, 0, 20, 400]
    expect manager().post("/rows/{id}/rejections", rejection_of(100)).int_at("kg") == 1_000
    expect refusal(weigh(id, 1_401)) == "heavier_than_its_mix"
    expect weigh(id, 1_400).status() == 200 and balance() == [1_450, 0, 120, 0]
  })
}

test "a row that's thrown out can't be worked on" {
  with_server(() => {
    id = build_row()
    _ = weigh(id, 900)
    expect refusal(manager().post("/rows/{id}/rejections", rejection_of(901))) == "not_on_hand"
    expect manager().post("/rows/{id}/rejections", rejection_of(900)).text_at("stage") == "gone"
    expect refusal(weigh(id, 1)) == "row_gone"
    expect refusal(mix([(deliver(scraps, 1), 1)], id)) == "row_gone"
    expect refusal(turn(id)) == "row_gone"
    expect manager().get("/rows").int_at("items.size") == 0
    expect manager().get("/rows?include_empty=true").int_at("items.size") == 1
  })
}

test "a turning is for now, and is refused if its body says anything" {
  with_server(() => {
    id = build_row()
    heat([id], 4)
    pass_days(3)
    before = manager().get("/journal").body
    dated = [5, 7].map(day => "\{\"taken_on\":\"{date_of(day)}\"}")
    for body in dated
        + [`{"celsius": 60}`, `{"taken_on":null}`, "null", "[]", " ", "\{", "\{}\{}"] {
      expect turn(id, body).status() == 400
    }

    expect manager().post("/rows/{id}/turns", "taken_on={date_of(5)}", :form).status() == 400
    expect manager().get("/journal").body == before
    expect manager().get("/rows/{id}").int_at("turns") == 0

    expect turn(id).int_at("turns") == 1
    pass_days(1)
    expect turn(id, "\{}").int_at("turns") == 2
    pass_days(1)
    expect manager().post("/rows/{id}/turns", "\{ }\n", :form).int_at("turns") == 3
  })
}

// ## Readings that are entered late
// These test the rules. sheets.tests follows README.md's steps for putting readings right.

test "a weekend's readings count for their own days, and the journal has both dates" {
  with_server(() => {
    id = build_row()
    heat([id], 4)
    pass_days(3)
    expect shows(manager().get("/rows/{id}"), 4, 47)
    expect shows(probe(id, 5), 5, 46) and shows(probe(id, 6), 6, 45)
    expect shows(probe(id, none), 7, 45)

    journal = manager().get("/journal?row_id={id}")
    expect [6, 7, 8].all(at => journal.text_at("items.{at}.at").starts_with(date_of(7)))
    expect [6, 7].map(at => journal.text_at("items.{at}.taken_on")) == [date_of(5), date_of(6)]
    expect journal.body.count("taken_on") == 2
  })
}

test "voiding today's reading lets one for an earlier day count, though it was entered later" {
  with_server(() => {
    id = build_row()
    heat([id], 4)
    pass_days(3)
    expect shows(probe(id, none), 5, 47)
    too_soon = last_entry()
    expect shows(probe(id, 5), 5, 47)
    expect void(too_soon).status() == 201 and shows(manager().get("/rows/{id}"), 5, 46)
    expect shows(probe(id, 6), 6, 45) and shows(probe(id, 7), 7, 45)
    expect manager().get("/journal").body.contains("\"taken_on\":\"{date_of(7)}\"")
  })
}

test "readings that are given other dates weeks later count in the order of their entries" {
  with_server(() => {
    id = build_row()
    pass_days(3)
    for day in [3, 1, 2] { expect probe(id, day).int_at("hot_days") == 1 }
    expect turn(id).int_at("turns") == 1
    pass_days(20)
    for day in 1..=3 { expect correct(4 + day, reading_of(day)).status() == 201 }
    row = manager().get("/rows/{id}")
    expect row.int_at("hot_days") == 3 and row.int_at("turns") == 1
  })
}

test "a row has been curing since its fifteenth hot day, whenever that was entered" {
  with_server(() => {
    id = build_row()
    tend([id], 5)
    heat([id], 9)
    pass_days(4)
    row = manager().get("/rows/{id}")
    expect shows(row, 14, 48) and row.text_at("stage") == "heating"
    cured = probe(id, 15)
    expect shows(cured, 15, 45) and cured.text_at("stage") == "curing"

    pass_days(26)
    expect refusal(screen_row(id, 600, 0)) == "not_ready"
    pass_days(1)
    expect screen_row(id, 600, 0).status() == 200
  })
}

test "a reading's date is today or in the week before, and counts once" {
  with_server(() => {
    id = build_row()
    pass_days(10)
    before = manager().get("/journal").body
    for date in [
      `"2027-03-12"`,
      `"2027-03-03"`,
      `"2027-02-30"`,
      `"Sunday"`,
      `""`,
      `"2027-3-10"`,
      "20887",
      `"2027-03-10T09:00:00Z"`,
      `"9999-12-31"`,
      `"0001-01-01"`,
      "true",
    ] {
      reply = manager().post("/rows/{id}/temperatures", `{"celsius":60,"taken_on":` + date + "}")
      expect reply.status() == 400 and reply.text_at("field") == "taken_on"
    }

    expect probe(id, 11).status() == 400 and probe(id, 2).status() == 400
    expect probe(id + 1, 11).status() == 400 and probe(id + 1, 10).status() == 404
    expect manager().get("/journal").body == before

    expect shows(probe(id, 3), 1, 53) and shows(probe(id, 3), 1, 53)
    expect shows(probe(id, 4, "54.9"), 1, 53)
    undated = manager().post("/rows/{id}/temperatures", `{"celsius":60,"taken_on":null}`)
    expect shows(undated, 2, 53) and shows(probe(id, 10), 2, 53)
    expect manager().get("/journal").body.count("taken_on") == 4
  })
}

test "the week moves on at midnight" {
  with_server(() => {
    id = build_row()
    pass_days(8)

    // The scene begins just after 09:00.
    move_clock(14h + 50m)
    expect probe(id, 9).status() == 400 and probe(id, 1).status() == 200
    move_clock(10m)
    expect probe(id, 1).status() == 400 and probe(id, 9).status() == 200
  })
}

test "a late reading doesn't count for the clock's first day, or bring in an earlier turning" {
  with_server(() => {
    id = build_row()
    pass_days(2)
    _ = turn(id)
    pass_days(1)
    expect probe(id, 0).int_at("hot_days") == 0
    late = probe(id, 1)
    expect late.int_at("hot_days") == 1 and late.int_at("turns") == 0

    // Nor does working the row out again.
    expect correct(last_entry(), reading_of(1)).json_at("rows") == "[]"
  })
}

test "a reading from before fresh waste went in doesn't count" {
  with_server(() => {
    id = build_row()
    pass_days(3)
    _ = mix([(deliver(scraps, 1), 1)], id)
    pass_days(2)
    expect [2, 3, 4].map(day => probe(id, day).int_at("hot_days")) == [0, 0, 1]
  })
}

test "a correction's date goes by the day that the reading was first entered" {
  with_server(() => {
    (id, hand) = (build_row(), hire("hal", "hand"))
    heat([id], 4)
    pass_days(3)
    _ = hand.post("/rows/{id}/temperatures", reading_of(6))
    first = last_entry()
    expect correct_as(hand, first, reading_of(5)).status() == 201
    expect hand.post("/rows/{id}/temperatures", reading_of(6)).int_at("hot_days") == 6
    second = last_entry()

    pass_days(1)
    expect [first, second].all(entry => correct_as(hand, entry, reading_of(6)).status() == 403)

    pass_days(12)
    for day in [8, -1, 20] {
      reply = correct(first, reading_of(day))
      expect reply.status() == 400 and reply.text_at("field") == "instead.taken_on"
    }

    expect correct(first, reading_of(5, "54.9")).int_at("rows.0.hot_days") == 5
    journal = manager().get("/journal?row_id={id}")
    expect journal.int_at("items.6.id") == first
    expect journal.text_at("items.6.taken_on") == date_of(6)
    expect journal.text_at("items.9.instead.taken_on") == date_of(5)

    // With no date it's for day 7, and so the one for day 6 comes too late.
    expect correct(first, reading_of(5)).int_at("rows.0.hot_days") == 6
    expect correct(first, reading_of(none)).int_at("rows.0.hot_days") == 5
    expect correct(first, reading_of(0)).status() == 201
  })
}

// Has the row worked out again from the journal, and says whether that left it as it was.
fn recounts_the_same(row_id: Int) -> Bool {
  reading = probe(row_id, none, "20")
  void(last_entry()).status() == 201 and manager().get("/rows/{row_id}").body == reading.body
}

test "a reading from before a merge doesn't count for the part that came in" {
  with_server(() => {
    (id, part) = (build_row(), build_row())
    heat([id, part], 4)

    // If the row had already counted days 5 and 6, they mustn't count again.
    if each(false, true) { heat([id], 2) } else { pass_days(2) }
    pass_days(1)
    expect shows(merge_into(id, part), 4, 47)
    expect shows(probe(id, 5), 4, 47) and shows(probe(id, 6), 4, 47)
    expect refusal(probe(part, 5)) == "row_gone" and recounts_the_same(id)

    pass_days(2)
    expect shows(probe(id, 7), 4, 49) and shows(probe(id, 8), 5, 48) and recounts_the_same(id)
  })
}

test "a reading from before a merge counts until the row has caught up with each later part" {
  with_server(() => {
    (id, early, first, second) = (build_row(), build_row(), build_row(), build_row())
    heat([id, early, first, second], 1)
    _ = merge_into(id, early)
    heat([first, second], 2)
    heat([first], 1)
    pass_days(1)
    expect [first, second].map(part => merge_into(id, part).int_at("hot_days")) == [1, 1]
    expect [2, 3, 4, 5].map(day => probe(id, day).int_at("hot_days")) == [2, 3, 3, 4]
    expect recounts_the_same(id)
  })
}

// Returns a row that has 14 hot days and its turnings. On day 15, another like it has had this
// reading, and then gone into it.
fn merged_on_day_15(part_celsius: Str) -> Int {
  (id, part) = (build_row(), build_row())
  tend([id, part], 5)
  heat([id, part], 9)
  pass_days(1)
  _ = probe(part, none, part_celsius)
  expect merge_into(id, part).int_at("hot_days") == 14
  id
}

test "a reading for the day of a merge that's entered on a later day is from before it" {
  with_server(() => {
    id = merged_on_day_15("30")
    pass_days(2)
    held_back = probe(id, 15)
    expect shows(held_back, 14, 47) and held_back.text_at("stage") == "heating"
    expect correct(last_entry(), reading_of(15, "61")).json_at("rows") == "[]"
    expect recounts_the_same(id)

    cured = probe(id, 16)
    expect shows(cured, 15, 46) and cured.text_at("stage") == "curing"
    pass_days(28)
    expect refusal(screen_row(id, 600, 0)) == "not_ready"
  })
}

test "a reading for the day of a merge counts if the part was ahead, or it's entered that day" {
  (part_celsius, days_late) = each(("60", 2), ("30", 0))
  with_server(() => {
    id = merged_on_day_15(part_celsius)
    pass_days(days_late)
    cured = probe(id, 15)
    expect shows(cured, 15, 45) and cured.text_at("stage") == "curing" and recounts_the_same(id)
  })
}

test "a reading that was entered on a merge's day is only late if it's corrected to an earlier one" {
  with_server(() => {
    (id, part) = (build_row(), build_row())
    heat([id, part], 4)
    pass_days(3)
    _ = merge_into(id, part)
    expect probe(id, 7).int_at("hot_days") == 5
    reading = last_entry()

    pass_days(3)
    for (instead, hot_days) in [
      (reading_of(7, "61"), 5),
      (reading_of(6), 4),
      (reading_of(none), 5),
    ] {
      expect correct(reading, instead).status() == 201
      expect manager().get("/rows/{id}").int_at("hot_days") == hot_days
    }
  })
}

test "a void merge no longer holds a reading back, and its rows can be merged again" {
  with_server(() => {
    (id, part) = (build_row(), build_row())
    pass_days(3)
    _ = merge_into(id, part)
    merge = last_entry()
    expect probe(id, 1).int_at("hot_days") == 0
    expect void(merge).int_at("rows.0.hot_days") == 1
    for (row, day) in [(id, 2), (part, 1), (part, 2)] { expect probe(row, day).status() == 200 }
    expect shows(merge_into(id, part), 2, 45) and recounts_the_same(id)
  })
}

test "late readings and a merge at the same time count as the journal has them" {
  with_server(() => {
    (id, part) = (build_row(), build_row())
    heat([part], 1)
    pass_days(3)
    statuses = simulate(only: [], () => tasks.map_index(4, at => {
      reply = if at == 3 { merge_into(id, part) } else { probe(id, [1, 1, 2][at]) }
      reply.status()
    }))

    expect statuses == [200, 200, 200, 200]
    expect manager().get("/rows/{id}").int_at("hot_days") == 1 and recounts_the_same(id)
  })
}
