import json
import keys
import tasks
import server/access_test { Customer }
import server/db
import server/request_search
import server/scenarios { Call, anonymous, served_routes, wait }
import server/test_db
import ./scene {
  balance, build_row, chips, correct_as, deliver, hire, last_entry, load_of, manager, rejection_of,
  sale_of, scraps, screen_row, screening_of, test_keys, void, with_new_token, with_server,
  with_token,
}

with scenarios
with Keys, keys.KeyChecks = test_keys()

test "only the manager hands out tokens, and a new token ends the last one" {
  with_server(() => {
    ann = hire("ann", "hand")
    expect ann.get("/materials").status() == 200 and anonymous().get("/materials").status() == 401
    expect ann.post("/accounts/2/token", "").status() == 403
    expect manager().post("/accounts/2/token", "").status() == 201
    expect ann.get("/materials").status() == 401
  })
}

test "someone who has left is shut out, but stays on the list" {
  with_server(() => {
    ann = hire("ann", "hand")
    expect manager().delete("/accounts/2/token").status() == 204
    expect ann.get("/rows").status() == 401
    expect manager().get("/accounts").json_at("items.1") == `{"id":2,"name":"ann","role":"hand"}`
  })
}

test "ADMIN_TOKEN is still account 1 once that account's stored token is ended" {
  with_server(() => {
    stored = with_new_token("owner", 1)
    expect stored.get("/accounts").status() == 200
    expect manager().delete("/accounts/1/token").status() == 204
    expect stored.get("/accounts").status() == 401
    expect manager().post("/loads", load_of(scraps, 100)).status() == 201
    expect manager().get("/journal").int_at("items.0.account_id") == 1
  })
}

test "a manager can't let anyone in as a manager, but can let in others and shut anyone out" {
  with_server(() => {
    (ann, bob) = (hire("ann", "manager"), hire("bob", "manager"))
    expect ann.post("/accounts/1/token", "").status() == 403
    expect ann.post("/accounts/3/token", "").status() == 403 and bob.get("/yard").status() == 200
    expect ann.post("/accounts", `{"name":"eve","role":"manager"}`).status() == 403
    expect ann.post("/accounts/9/token", "").status() == 404

    renewed = with_token("ann", ann.post("/accounts/2/token", "").text_at("token"))
    expect renewed.post("/accounts", `{"name":"hal","role":"hand"}`).int_at("id") == 4
    hal = with_token("hal", renewed.post("/accounts/4/token", "").text_at("token"))
    expect hal.get("/yard").status() == 200
    expect renewed.delete("/accounts/3/token").status() == 204 and bob.get("/yard").status() == 401
  })
}

fn writing_routes() -> List<(Text, Text)> {
  served_routes().filter(((method, _)) => method != "GET" and method != "HEAD")
}

// Returns each manager's account but the caller's, with its token's hash if it has one.
fn other_managers(caller_id: Int) -> List<List<Text?>> {
  test_db.rows("select id::text, token_hash::text from account where role = 'manager' order by id")
    .filter(account => account[0] != "{caller_id}")
}

// This finds each route by itself, including any that's added later, and aims it at every account.
// Returns those that added a manager, or gave another manager's account a token.
fn routes_that_let_managers_in(caller_id: Int) -> List<Text> {
  for role in ["manager", "manager", "clerk", "hand"] { _ = hire(role, role) }
  var found = List<Text>()
  for (method, pattern) in writing_routes() {
    for id in 1..=5 {
      for body in ["", `{"role":"manager"}`, `{"name":"eve","role":"manager"}`] {
        caller = with_new_token("caller", caller_id)
        before = other_managers(caller_id)
        _ = caller.call(method, pattern.replace(":id", "{id}"), body)
        after = other_managers(caller_id)
        if after.size > before.size
            or after.any(each => each[1] is not none and not before.has(each)) {
          found.push_unique("{method} {pattern}")
        }
      }
    }
  }

  found
}

test "only account 1 can let another person in as a manager, by any route" {
  with_server(() => expect routes_that_let_managers_in(2) == [])
  with_server(() => {
    expect routes_that_let_managers_in(1) == ["POST /accounts", "POST /accounts/:id/token"]
  })
}

// Ends account 2's token while the call's body is still on its way, and returns the call's status.
fn status_if_ended_during(call: Call, ending: Str) -> Int {
  (reply, ended) = tasks.all(
    () => call.send(),
    () => {
      wait(300ms)
      manager().call(ending, "/accounts/2/token", "")
    },
  )
  expect ended.status() < 300
  reply.status()
}

test "a manager who is shut out can't get a new token by a request that was under way" {
  with_server(() => {
    ann = hire("ann", "manager").with_slow_body(1s)
    renewal = ann.new_request("POST", "/accounts/2/token", "    ")
    expect status_if_ended_during(renewal, "DELETE") == 401
  })
}

// This finds each route by itself, including any that's added later. A manager may call them all.
test "no route writes for a token that was removed or replaced after the request began" {
  with_server(() => {
    _ = hire("ann", "manager")
    writes = writing_routes()
    expect not writes.is_empty()

    var let_in = List<Text>()
    for (method, pattern) in writes {
      for ending in ["DELETE", "POST"] {
        ann = with_new_token("ann", 2).with_slow_body(1s)
        call = ann.new_request(method, pattern.replace(":id", "2"), `{    }`)
        if status_if_ended_during(call, ending) != 401 { let_in.push_unique("{method} {pattern}") }
      }
    }

    expect let_in == []
  })
}

// This finds each route by itself, including any that's added later. A token's routes record no
// job, and don't read their bodies.
test "no route records a job or a setting while dropping a field that it doesn't know" {
  with_server(() => {
    _ = build_row()
    var dropped_by = List<Text>()
    for (method, pattern) in writing_routes() {
      if pattern == "/accounts/:id/token" { continue }
      reply = manager().call(method, pattern.replace(":id", "1"), `{"done_on":"2027-03-01"}`)
      if reply.status() != 400 or not reply.contains("done_on") {
        dropped_by.push("{method} {pattern}")
      }
    }

    expect dropped_by == []
  })
}

// The set-up runs hundreds of times, so it skips the 45 days that these rows would take. The
// database's rules forbid that, so they're off for this one statement.
fn backdate(row_ids: [Int]) {
  with db.Pool = db.new_pool(), db.Db = test_db.of_scene() {
    db.transaction(tx => {
      tx.execute("alter table windrow disable trigger user")
      tx.execute("""
        update windrow set hot_days = 15, turns = 5, started_on = started_on - 45,
          next_hot_on = next_hot_on - 30, next_turn_on = next_turn_on - 40
        where id = any({row_ids})
        """)
      tx.execute("alter table windrow enable trigger user")
    }) catch e {
      panic("couldn't backdate: {e}")
    }
  }
}

// Leaves a row at each stage, and stock of each kind.
fn set_up_yard(name: Str) -> Customer {
  (clerk, hand) = (hire("{name} the clerk", "clerk"), hire("{name} the hand", "hand"))
  (for_sale, ready) = (build_row(), build_row())
  backdate([for_sale, ready])
  _ = hand.post("/rows/{for_sale}/screening", screening_of(600, 200))
  _ = clerk.post("/rows/{for_sale}/sales", sale_of(5))
  (kept, part) = (build_row(), build_row())
  _ = hand.post("/rows/{kept}/merges", "\{\"row_id\":{part}}")
  lot = clerk.post("/loads", load_of(scraps, 100)).int_at("id")
  _ = correct_as(clerk, last_entry(), load_of(scraps, 90))
  _ = clerk.post("/lots/{lot}/rejections", rejection_of(1))
  _ = void(last_entry())
  _ = hand.post("/mixes", `{"ingredients":[{"kg":1,"lot_id":` + "{deliver(chips, 100)}}]}")

  boss = hire(name, "manager")
  _ = boss.post("/accounts", `{"name":"new hand","role":"hand"}`)
  _ = boss.patch(
    "/yard",
    `{"ranges":{"max_carbon_ratio":40},"max_row_kg":9000,"capacity_kg":90000}`,
  )

  manager_only = "POST PATCH DELETE /materials/* /yard"
  Customer {
    people: [boss, clerk, hand],
    refused: [
      (clerk, "/accounts/*"),
      (clerk, "POST PATCH DELETE /* except /loads /lots/:id/rejections /rows/:id/sales /journal/*"),
      (hand, "/accounts/*"),
      (hand, "{manager_only} /loads /rows/:id/sales"),
    ],
  }
}

// This finds each route by itself, including any that's added later.
test "each role is kept to its own work, and strangers to none" {
  set_time_limit(5m)
  access_test.run(with_server, set_up_yard, [:shared("/*")])
}

fn with_books_checked(scene: fn()) {
  with_server(() => {
    scene()
    _ = balance()
  })
}

test "no run of requests breaks a rule, gets a 500 or leaves a balance that doesn't add up" (
  seed: request_search.Seed,
) {
  set_time_limit(5m)
  request_search.run(with_books_checked, seed, set_up_yard, requests: 300)
}

// Each route that takes a name or a reason, with that field and the rest of a good body.
const named: [(Str, Str, Str)] = [
  ("/loads", "supplier", `"material_id":1,"gross_kg":10,"tare_kg":0`),
  ("/rows/1/sales", "customer", `"kg":1`),
  ("/rows/1/rejections", "reason", `"kg":1`),
  ("/lots/3/rejections", "reason", `"kg":1`),
  ("/accounts", "name", `"role":"hand"`),
  (
    "/materials",
    "name",
    `"kind":"woody","analysis":{"moisture_percent":9,"carbon_percent":44,"nitrogen_percent":1}`,
  ),
]

test "a name or a reason that's only white space is refused, as an empty one is" {
  with_server(() => {
    backdate([build_row()])
    _ = screen_row(1, 600, 200)
    before = balance()
    for (path, field, rest) in named {
      for blank in ["", " ", " \t", "\r\n", "\u{a0}", "\u{3000}\u{200b}"] {
        reply = manager().post(path, "\{\"{field}\":{json.quote(blank)},{rest}}")
        expect reply.status() == 400 and reply.text_at("field") == field
      }
    }

    expect balance() == before
    for (path, field, rest) in named {
      expect manager().post(path, "\{\"{field}\":\" Rose Hall\",{rest}}").status() < 300
    }

    expect manager().get("/lots/4").text_at("supplier") == " Rose Hall"
  })
}

test "records that already have a blank name can be read and worked with" {
  with_server(() => {
    (food, _) = (deliver(scraps, 100), hire("ann", "hand"))
    with db.Pool = db.new_pool(), db.Db = test_db.of_scene() {
      db.transaction(tx => {
        tx.execute("update lot set supplier = ' '")
        tx.execute("update account set name = ' '")
        tx.execute("update material set name = ' ' where id = {chips}")
        tx.execute("update lot set kg = kg - 1, rejected_kg = 1")
        tx.execute("""
          insert into entry (account_id, action, lot_id, kg, note)
          values (2, 'rejected', {food}, 1, ' ')
          """)
      }) catch e {
        panic("couldn't blank the names: {e}")
      }
    }

    expect manager().get("/accounts").text_at("items.1.name") == " "
    expect manager().get("/journal").text_at("items.1.note") == " "
    expect manager().get("/lots/{food}/needs").text_at("any_one_of.0.name") == " "
    expect manager().patch("/materials/{chips}", `{"analysis":{"moisture_percent":20}}`).status()
      == 200

    _ = deliver(chips, 100)
    mix = manager().get("/proposal").json_at("mix")
    expect with_new_token("ann", 2).post("/mixes", mix).status() == 201
    expect manager().get("/rows/1/ingredients").text_at("items.0.supplier") == " "
  })
}
