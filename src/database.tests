import keys
import sql
import tasks
import server/scenarios { becomes_true, move_clock }
import server/test_db
import ./scene {
  balance, build_row, chips, deliver, finish, first_day, last_entry, manager, merge_into, pass_days,
  rejection_of, sale_of, scraps, screen_row, tend, test_keys, turn, void, weigh, with_server,
}

with scenarios
with Keys, keys.KeyChecks = test_keys()

// Sends the statements as one transaction, as a faulty route might. Returns "saved", or else the
// name of the rule that refused them, so that one rule can't hide the loss of another.
fn outcome(statements: [sql.Statement]) -> Text {
  with db.Pool = db.new_pool(), db.Db = test_db.of_scene() {
    db.transaction(tx => {
      for statement in statements { tx.execute(statement) }
    }) catch e {
      // It ends with "(violates NAME)" or "broke the rule NAME".
      detail = "{e.detail()}"
      return copy (detail.words().last() else "").trim_suffix(")")
    }
  }

  "saved"
}

fn entry(
  action: Str,
  kg: Int?,
  lot_id: Int? = none,
  row_id: Int? = none,
  from_row_id: Int? = none,
  note: Str? = none,
) -> sql.Statement {
  """
    insert into entry (account_id, action, kg, lot_id, row_id, from_row_id, note)
    values (1, {action}, {kg}, {lot_id}, {row_id}, {from_row_id}, {note})
    """
}

test "the database refuses a write that would unbalance the books" {
  with_server(() => {
    row_id = build_row()
    shrink: sql.Statement = "update windrow set kg = kg - 1, lost_kg = 1"
    expect outcome([shrink, entry("weighed", 1_499, row_id: row_id)]) == "saved"

    expect outcome(["update lot set kg = kg + 1"]) == "lot_adds_up"
    expect outcome(["update lot set kg = 1, mixed_kg = mixed_kg - 1"]) == "mixed_from_lot"
    expect outcome(["update windrow set kg = kg - 1"]) == "row_adds_up"
    expect outcome(["update windrow set kg = kg + 1, mixed_kg = mixed_kg + 1"]) == "mixed_into_row"
    expect outcome(["update windrow set kg = kg - 1, coarse_kg = 1"]) == "leftovers_are_stocked"
    expect outcome(["update windrow set kg = kg - 1, sold_kg = 1"]) == "windrow_check"
    expect outcome(["delete from ingredient"]) == "mixed_from_lot"
    expect balance() == [1_499, 0, 0, 1]
  })
}

test "nothing in the journal can be edited or deleted, or be added without its details" {
  with_server(() => {
    row_id = build_row()
    _ = turn(row_id)
    before = manager().get("/journal").body

    expect outcome(["update entry set kg = 0 where kg > 0"]) == "entry_is_final"
    expect outcome(["update entry set note = 'someone else'"]) == "entry_is_final"
    expect outcome(["delete from entry where action = 'turned'"]) == "entry_is_kept"
    expect outcome(["truncate entry"]) != "saved"
    for incomplete in [
      entry("sold", 5, row_id: row_id),
      entry("sold", 5, note: "Elm Farm"),
      entry("sold", none, row_id: row_id, note: "Elm Farm"),
      entry("sold", -5, row_id: row_id, note: "Elm Farm"),
      entry("received", 5),
      entry("rejected", 5),
      entry("mixed", 5, lot_id: 1),
      entry("merged", 5, row_id: row_id),
    ] {
      expect outcome([incomplete]) == "entry_is_complete"
    }

    expect manager().get("/journal").body == before
  })
}

test "a lot's kilograms can't move without the journal, nor the journal's without the lot" {
  with_server(() => {
    lot_id = deliver(scraps, 100)
    reject: sql.Statement = "update lot set kg = kg - 5, rejected_kg = 5"
    expect outcome([reject]) == "lot_matches_journal"
    expect outcome([reject, entry("rejected", 4, lot_id)]) == "lot_matches_journal"
    expect outcome([entry("rejected", 5, lot_id)]) == "lot_matches_journal"
    expect outcome([entry("received", 5, lot_id)]) == "lot_matches_journal"
    expect outcome(["update lot set kg = kg + 5, arrived_kg = 105"]) == "lot_matches_journal"
    expect outcome([reject, entry("rejected", 5, lot_id)]) == "saved"
    expect outcome([entry("mixed", 5, lot_id, build_row())]) == "lot_matches_journal"
  })
}

test "a sale can't be saved without its customer, nor a customer without the sale" {
  with_server(() => {
    row_id = build_row()
    finish([row_id])
    _ = screen_row(row_id, 600, 200, 15)

    sell: sql.Statement = "update windrow set kg = kg - 5, sold_kg = sold_kg + 5"
    sale = entry("sold", 5, row_id: row_id, note: "Elm Farm")
    expect outcome([sell]) == "sales_match_journal" and outcome([sale]) == "sales_match_journal"
    expect outcome([sell, sale, sale]) == "sales_match_journal"
    expect outcome([sell, sale]) == "saved" and balance() == [795, 5, 15, 685]
  })
}

fn leftovers(row_id: Int, kg: Int) -> sql.Statement {
  """
    insert into lot (material_id, kind, from_row_id, arrived_kg, kg, rejected_kg,
      moisture_percent, carbon_percent, nitrogen_percent)
    values (4, 'coarse', {row_id}, {kg}, {kg}, 0, 40, 45, 1)
    """
}

test "a row can't be given a second lot of leftovers" {
  with_server(() => {
    row_id = build_row()
    finish([row_id])
    _ = screen_row(row_id, 600, 200)
    screening = last_entry()
    expect outcome([leftovers(row_id, 5)]) == "lot_from_row_id_key"
    expect outcome([leftovers(row_id, 0)]) == "leftovers_are_not_empty"

    expect void(screening).status() == 201
    expect outcome(["update lot set from_row_id = {build_row()} where id = 3"])
      == "leftovers_keep_their_row"
  })
}

test "a row's weight, rejections and merges have to be those in the journal" {
  with_server(() => {
    (row_id, other) = (build_row(), build_row())
    lose: sql.Statement = "update windrow set kg = kg - 5, lost_kg = 5 where id = 1"
    weighing = entry("weighed", 1_495, row_id: row_id)
    rejection = entry("rejected", 5, row_id: row_id, note: "glass")
    expect outcome([lose]) == "weight_matches_journal"
    expect outcome([weighing]) == "weight_matches_journal"
    expect outcome([lose, rejection]) == "rejections_match_journal"
    expect outcome(["update windrow set kg = kg - 5, rejected_kg = 5 where id = 1", weighing])
      == "rejections_match_journal"

    hide: sql.Statement = "update windrow set merged_into = 1 where id = 2"
    expect outcome([hide]) == "merge_matches_journal"
    expect outcome([hide, entry("merged", 0, row_id: row_id, from_row_id: other)])
      == "merge_matches_journal"

    _ = merge_into(row_id, other)
    expect outcome([lose, rejection]) == "rejections_match_journal"
  })
}

fn correction(job_id: Int) -> sql.Statement {
  "insert into correction (account_id, job_id, reason) values (1, {job_id}, 'a slip')"
}

// Has the latest correction reverse one of the journal's entries, or add it again.
fn amendment(entry_id: Int, sign: Int) -> sql.Statement {
  """
    insert into amendment
      (correction_id, job_id, entry_id, sign, day, action, lot_id, row_id, from_row_id, kg, note)
    select (select max(id) from correction), id, id, {sign}, day, action, lot_id, row_id, from_row_id,
      kg, note
    from entry where id = {entry_id}
    """
}

test "only a correction can amend the journal, and neither can be edited or deleted" {
  with_server(() => {
    _ = deliver(scraps, 100)
    empty: sql.Statement = "update lot set arrived_kg = 0, kg = 0"
    expect outcome([correction(1), empty]) == "lot_matches_journal"
    expect outcome([correction(1), amendment(1, -1)]) == "lot_matches_journal"
    expect outcome([correction(1), amendment(1, -1), empty]) == "saved"

    refill: sql.Statement = "update lot set arrived_kg = 100, kg = 100"
    expect outcome([amendment(1, 1), refill]) == "amended_by_a_correction"
    expect outcome(["update correction set reason = 'none'"]) == "correction_is_final"
    expect outcome(["update amendment set day = 0"]) == "amendment_is_final"
    expect outcome(["delete from amendment", refill]) == "amendment_is_kept"
    expect outcome([correction(1)]) == "saved"
    expect outcome(["delete from correction where id = (select max(id) from correction)"])
      == "correction_is_kept"
  })
}

test "a row's weight, sales and rejections have to follow a correction" {
  with_server(() => {
    row_id = build_row()
    finish([row_id])
    _ = screen_row(row_id, 600, 0)
    _ = manager().post("/rows/{row_id}/sales", sale_of(5))
    _ = manager().post("/rows/{row_id}/rejections", rejection_of(7))
    _ = weigh(row_id, 500)

    (sale, rejection, weighing) = (36, 37, 38)
    expect outcome([correction(sale), amendment(sale, -1)]) == "sales_match_journal"
    expect outcome([correction(rejection), amendment(rejection, -1)]) == "rejections_match_journal"
    expect outcome([correction(weighing), amendment(weighing, -1)]) == "weight_matches_journal"

    unweigh: sql.Statement = "update windrow set kg = 588, lost_kg = 900"
    expect outcome([correction(weighing), amendment(weighing, -1), unweigh]) == "saved"
    expect outcome([correction(weighing), amendment(weighing, 1)]) == "weight_matches_journal"
  })
}

// Puts a kilogram of lot 3 into row 1, with the books and the journal in order.
fn feeding() -> List<sql.Statement> {
  [
    "update lot set kg = kg - 1, mixed_kg = mixed_kg + 1 where id = 3",
    "update windrow set kg = kg + 1, mixed_kg = mixed_kg + 1",
    "insert into ingredient (row_id, lot_id, kg) values (1, 3, 1)",
    entry("mixed", 1, lot_id: 3, row_id: 1),
  ]
}

// A row's progress. Its days are counted from the scene's first.
data Progress { started_on: Int, hot_days: Int, next_hot_on: Int, turns: Int, next_turn_on: Int }

fn fresh(day: Int) -> Progress {
  Progress { started_on: day, hot_days: 0, next_hot_on: day + 1, turns: 0, next_turn_on: day + 1 }
}

fn Progress.columns(self) -> sql.Fragment<Progress> {
  """
    started_on = {first_day + @started_on},
    hot_days = {@hot_days}, next_hot_on = {first_day + @next_hot_on},
    turns = {@turns}, next_turn_on = {first_day + @next_turn_on}
    """
}

fn set_progress(id: Int, progress: Progress) -> sql.Statement {
  "update windrow set {progress.columns()} where id = {id}"
}

test "nothing can be added to a row without restarting its clock" {
  with_server(() => {
    (id, _) = (build_row(), deliver(scraps, 100))
    pass_days(1)
    expect outcome(feeding()) == "mixing_restarts_clock_or_corrects"
    tend([id], 3)
    expect outcome(feeding()) == "mixing_restarts_clock_or_corrects"

    for partly in [
      Progress { ..fresh(4), hot_days: 1, next_hot_on: 6 },
      Progress { ..fresh(4), turns: 1, next_turn_on: 6 },
      fresh(3),
    ] {
      expect outcome(feeding() + [set_progress(id, partly)]) == "mixing_restarts_clock_or_corrects"
    }

    expect outcome([set_progress(id, Progress { ..fresh(4), next_hot_on: 4 })])
      == "counts_fit_the_days"
    expect outcome(feeding() + [set_progress(id, fresh(4))]) == "saved"

    var topping_up = feeding()
    topping_up[2] = "update ingredient set kg = kg + 1 where lot_id = 3"
    expect outcome(topping_up) == "ingredient_is_final"
  })
}

test "an earlier correction's stamp doesn't let an ingredient in" {
  with_server(() => {
    (id, _) = (build_row(), deliver(scraps, 100))
    empty: sql.Statement = "insert into ingredient (row_id, lot_id, kg) values (1, 3, 0)"
    expect outcome([empty]) == "ingredient_kg_check"

    tend([id], 3)
    var stamped = feeding()
    stamped[2] = """
      insert into ingredient (row_id, lot_id, kg, correction_id, corrected_at)
      select 1, 3, 1, id, at from correction
      """
    expect outcome([correction(3)] + stamped) == "saved"
    expect outcome(stamped) == "mixing_restarts_clock_or_corrects"
  })
}

test "a server whose clock is a little behind can still mix just after midnight" {
  with_server(() => {
    (id, _) = (build_row(), deliver(scraps, 100))
    move_clock(15h + 10m)
    expect outcome(feeding() + [set_progress(id, fresh(0))]) == "saved"
    move_clock(1h)
    expect outcome(feeding() + [set_progress(id, fresh(0))]) == "mixing_restarts_clock_or_corrects"
  })
}

// Merges two rows of 1,500 kg, with the books and the journal in order.
fn merging(kept: Int, part: Int, progress: Progress) -> List<sql.Statement> {
  [
    "update windrow set kg = 3000, mixed_kg = 3000, {progress.columns()} where id = {kept}",
    "update windrow set kg = 0, mixed_kg = 0, merged_into = {kept} where id = {part}",
    "update ingredient set row_id = {kept} where row_id = {part}",
    entry("merged", 1_500, row_id: kept, from_row_id: part),
  ]
}

test "a merged row can't be ahead of its least mature part in any way" {
  with_server(() => {
    older = build_row()
    tend([older], 3)
    younger = build_row()
    pass_days(1)
    tend([older, younger], 2)

    least = Progress { started_on: 3, hot_days: 2, next_hot_on: 7, turns: 2, next_turn_on: 7 }
    for ahead in [
      Progress { started_on: 0, hot_days: 5, next_hot_on: 7, turns: 5, next_turn_on: 7 },
      Progress { ..least, started_on: 2 },
      Progress { ..least, hot_days: 3, next_hot_on: 8 },
      Progress { ..least, next_hot_on: 6 },
      Progress { ..least, turns: 3, next_turn_on: 8 },
      Progress { ..least, next_turn_on: 6 },
    ] {
      expect outcome(merging(older, younger, ahead)) == "merge_is_least_mature"
      expect outcome(merging(younger, older, ahead)) == "progress_is_earned_or_corrected"
    }

    expect outcome(merging(older, younger, least)) == "saved"
  })
}

test "a row can't skip its heating or its curing" {
  with_server(() => {
    id = build_row()
    screen: sql.Statement = "update windrow set screened_on = {first_day + 45}"
    expect outcome([screen]) == "screened_when_ready"
    expect outcome([set_progress(id, fresh(-45))]) == "progress_is_earned_or_corrected"
    expect outcome([set_progress(id, Progress { ..fresh(0), hot_days: 2, next_hot_on: 3 })])
      == "progress_is_earned_or_corrected"

    finish([id])
    expect outcome(["update windrow set screened_on = {first_day + 44}"]) == "screened_when_ready"
    expect outcome([screen]) == "saved"
  })
}

test "a row's progress can only jump in the correction that it's stamped with" {
  with_server(() => {
    id = build_row()
    stamp: sql.Statement =
      "update windrow set (correction_id, corrected_at) = (select id, at from correction)"
    expect outcome([correction(3), stamp, set_progress(id, fresh(-1))]) == "saved"

    earlier = set_progress(id, fresh(-2))
    expect outcome([earlier]) == "progress_is_earned_or_corrected"
    expect outcome([stamp, earlier]) == "progress_is_earned_or_corrected"
    expect outcome(["update windrow set corrected_at = now()", earlier])
      == "windrow_correction_id_corrected_at_fkey"
  })
}

fn dated_entry(action: Str, day: Int?, taken_on: Str) -> sql.Statement {
  """
    insert into entry (account_id, action, row_id, day, taken_on)
    values (1, {action}, 1, {day}, {taken_on}::text::date)
    """
}

fn dated_amendment(taken_on: Str) -> sql.Statement {
  """
    insert into amendment (correction_id, job_id, entry_id, sign, day, action, row_id, taken_on)
    select max(id), 5, 5, 1, {first_day}, 'probed', 1, {taken_on}::text::date from correction
    """
}

test "only a reading has a date of its own, which is in the week up to its entry" {
  with_server(() => {
    _ = build_row()
    for taken_on in ["2027-02-22", "2027-03-01"] {
      expect outcome([dated_entry("probed", first_day, taken_on)]) == "saved"
      expect outcome([correction(5), dated_amendment(taken_on)]) == "saved"
    }

    for taken_on in ["2027-02-21", "2027-03-02"] {
      expect outcome([dated_entry("probed", first_day, taken_on)]) == "entry_is_in_time"
      expect outcome([correction(5), dated_amendment(taken_on)]) == "amendment_is_in_time"
    }

    expect outcome([dated_entry("turned", first_day, "2027-03-01")]) == "entry_is_in_time"
    expect outcome([dated_entry("probed", none, "2027-03-01")]) == "entry_is_in_time"
  })
}

// A weighing that finds no change writes only to the journal, so the row itself shows no conflict.
test "jobs that are done on one row at once are all saved, in the order of the journal" {
  with_server(() => {
    id = build_row()
    _ = weigh(id, 1_000)
    statuses = simulate(only: [], () => tasks.map_index(3, at => {
      if at == 0 {
        return manager().post("/rows/{id}/rejections", rejection_of(100)).status()
      }

      weigh(id, 1_000).status()
    }))

    expect statuses == [200, 200, 200]
    is_weighed_last = manager().get("/journal?row_id={id}").text_at("items.5.action") == "weighed"
    expect balance() == if is_weighed_last { [1_000, 0, 100, 400] } else { [900, 0, 100, 500] }
  })
}

test "a mix is saved whole and once, whatever fails" {
  set_time_limit(120s)
  with_server(() => {
    (_, wood) = (deliver(scraps, 1_000), deliver(chips, 1_000))
    hand = manager().with_header("idempotency-key", "first mix")
    body = `{"ingredients":[{"lot_id":1,"kg":400},{"lot_id":2,"kg":200}]}`
    _ = simulate(() => hand.post("/mixes", body))
    expect becomes_true(5m, () => hand.post("/mixes", body).end is :status(201))

    expect manager().get("/rows").int_at("items.size") == 1
    expect manager().get("/lots/{wood}").int_at("kg") == 800 and balance() == [2_000, 0, 0, 0]
  })
}
