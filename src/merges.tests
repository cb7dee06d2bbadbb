import keys
import tasks
import server/scenarios
import ./scene {
  balance, build_row, manager, merge_into, refusal, tend, test_keys, weigh, with_server,
}

with scenarios
with Keys, keys.KeyChecks = test_keys()

test "a merged row takes the progress of its least mature part, whichever goes into which" {
  is_into_older = each(true, false)
  with_server(() => {
    older = build_row()
    tend([older], 3)
    younger = build_row()
    tend([older, younger], 2)
    _ = weigh(older, 900)

    (kept, part) = if is_into_older { (older, younger) } else { (younger, older) }
    merged = merge_into(kept, part)
    expect merged.int_at("hot_days") == 2 and merged.int_at("turns") == 2
    expect merged.text_at("ready_on") == "2027-04-18" and merged.int_at("kg") == 2_400
    expect balance() == [2_400, 0, 0, 600]

    gone = manager().get("/rows/{part}")
    expect gone.text_at("stage") == "gone" and gone.int_at("merged_into") == kept
    expect manager().get("/journal?row_id={part}").contains("merged")
    expect refusal(merge_into(kept, part)) == "row_gone"
    expect refusal(merge_into(part, kept)) == "row_gone"
  })
}

test "the rows that fit are offered, starting with the nearest in maturity" {
  with_server(() => {
    (idle, row, twin, heavy) = (build_row(), build_row(), build_row(), build_row())
    tend([row, twin, heavy], 3)
    for id in [idle, row, twin] { _ = weigh(id, 1_000) }
    _ = manager().patch("/yard", `{"max_row_kg":2000}`)

    options = manager().get("/rows/{row}/merges")
    expect options.int_at("items.size") == 2
    expect options.json_at("items.0")
      == `{"row_id":3,"kg":2000,"ready_on":"2027-04-15","delay_days":0}`
    expect options.json_at("items.1")
      == `{"row_id":1,"kg":2000,"ready_on":"2027-04-17","delay_days":2}`
    expect refusal(merge_into(row, heavy)) == "row_too_large"
    expect merge_into(row, row).status() == 400 and merge_into(row, 99).status() == 404
    expect merge_into(row, twin).status() == 200
  })
}

test "when two rows are pushed into each other at once, nothing is lost" {
  with_server(() => {
    ids = [build_row(), build_row()]
    statuses = tasks.map_index(2, at => merge_into(ids[at], ids[1 - at]).status())
    expect statuses.sorted() == [200, 409] and balance() == [3_000, 0, 0, 0]
  })
}
