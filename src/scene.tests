// What the scenes share. They run the real server beside an empty database, on a simulated network
// and a clock that starts on 2027-03-01.
import json
import keys { FakeKeys }
import time { Date }
import server/db { Schema }
import server/scenarios { Reply, TestClient, as_user, day, move_clock }
import server/test_db
import ./database
import ./main

const admin_token: Str = "the admin's token for tests"

// The test database accepts any client, so its password is empty.
pub fn test_keys() -> FakeKeys {
  FakeKeys.with_keys([("DATABASE_URL", "".bytes), ("ADMIN_TOKEN", admin_token.bytes)])
}

pub fn with_server(scene: fn()) { test_db.run(main.main, database.Migrations.steps, scene) }

pub fn with_token(name: Str, token: Str) -> TestClient {
  as_user(name).with_header("authorization", "Bearer {token}")
}

pub fn manager() -> TestClient { with_token("admin", admin_token) }

pub fn with_new_token(name: Str, account_id: Int) -> TestClient {
  with_token(name, manager().post("/accounts/{account_id}/token", "").text_at("token"))
}

pub fn hire(name: Str, role: Str) -> TestClient {
  body = json.object().put("name", name).put("role", role).finish()
  with_new_token(name, manager().post("/accounts", body).int_at("id"))
}

// The materials that a new yard has.
pub const scraps = 1
pub const chips = 2
pub const leaves = 3

data Load is json.Json {
  supplier: Text,
  material_id: Int,
  gross_kg: Int,
  tare_kg: Int,
  rejected_kg: Int?,
  moisture_percent: Int?,
}

// In this body and those below, a field that's none is left out.
pub fn load_of(
  material_id: Int,
  kg: Int,
  rejected_kg: Int? = none,
  moisture_percent: Int? = none,
  supplier: Str = "Rose Hall",
) -> Text {
  (gross_kg, tare_kg) = (kg + 3_000, 3_000)
  json.encode(Load { supplier, material_id, gross_kg, tare_kg, rejected_kg, moisture_percent })
}

// Returns the lot's id.
pub fn deliver(material_id: Int, kg: Int, moisture_percent: Int? = none) -> Int {
  manager()
    .post("/loads", load_of(material_id, kg, moisture_percent: moisture_percent))
    .int_at("id")
}

pub fn rejection_of(kg: Int) -> Text { json.object().put("kg", kg).put("reason", "glass").finish() }

// Returns the code of a 409.
pub fn refusal(reply: Reply) -> Text {
  expect reply.status() == 409
  reply.text_at("code")
}

data Ingredient is json.Json { lot_id: Int, kg: Int }
data Mix is json.Json { row_id: Int?, ingredients: List<Ingredient> }

// Each ingredient is a lot's id and a weight.
pub fn mix_of(ingredients: [(Int, Int)], row_id: Int? = none) -> Text {
  listed = ingredients.map(((lot_id, kg)) => Ingredient { lot_id, kg })
  json.encode(Mix { row_id, ingredients: listed })
}

pub fn mix(ingredients: [(Int, Int)], row_id: Int? = none) -> Reply {
  manager().post("/mixes", mix_of(ingredients, row_id))
}

// Returns the id of a new row, of 1,000 kg of scraps and 500 kg of chips.
pub fn build_row() -> Int {
  mix([(deliver(scraps, 1_000), 1_000), (deliver(chips, 500), 500)]).int_at("row.id")
}

// The number of 2027-03-01, counting from 1970-01-01.
pub const first_day = 20_878

pub fn date_of(days: Int) -> Text { "{Date.from_day_number(first_day + days)}" }

pub fn pass_days(days: Int) { move_clock(day * days) }

pub fn turn(row_id: Int, body: Str = "") -> Reply { manager().post("/rows/{row_id}/turns", body) }

// Each of the next days has a hot reading and a turning.
pub fn tend(row_ids: [Int], days: Int) {
  for _ in 0..days {
    pass_days(1)
    for id in row_ids {
      expect probe(id, none, "61.5").status() == 200
      expect turn(id).status() == 200
    }
  }
}

// The body of a reading that was taken on this day of the scene, or that has no date.
pub fn reading_of(taken_on: Int?, celsius: Str = "60") -> Text {
  date = if taken_on is some(n) { ",\"taken_on\":\"{date_of(n)}\"" } else { "" }
  "\{\"celsius\":{celsius}{date}}"
}

pub fn probe(row_id: Int, taken_on: Int?, celsius: Str = "60") -> Reply {
  manager().post("/rows/{row_id}/temperatures", reading_of(taken_on, celsius))
}

// Each of the next days has a hot reading, with no date.
pub fn heat(row_ids: [Int], days: Int) {
  for _ in 0..days {
    pass_days(1)
    for id in row_ids { expect probe(id, none).status() == 200 }
  }
}

// Says whether the reply is a row that has this many hot days, and is to be ready on this day.
pub fn shows(reply: Reply, hot_days: Int, ready_on: Int) -> Bool {
  reply.status() == 200
    and reply.int_at("hot_days") == hot_days
    and reply.text_at("ready_on") == date_of(ready_on)
}

pub fn weigh(row_id: Int, kg: Int) -> Reply { weigh_as(manager(), row_id, kg) }

pub fn weigh_as(worker: TestClient, row_id: Int, kg: Int) -> Reply {
  worker.post("/rows/{row_id}/weighings", json.object().put("kg", kg).finish())
}

pub fn merge_into(row_id: Int, part_id: Int) -> Reply {
  manager().post("/rows/{row_id}/merges", json.object().put("row_id", part_id).finish())
}

pub fn finish(row_ids: [Int]) {
  tend(row_ids, 15)
  pass_days(30)
}

data Screening is json.Json { fine_kg: Int, coarse_kg: Int, trash_kg: Int? }

pub fn screening_of(fine_kg: Int, coarse_kg: Int, trash_kg: Int? = none) -> Text {
  json.encode(Screening { fine_kg, coarse_kg, trash_kg })
}

pub fn screen_row(row_id: Int, fine_kg: Int, coarse_kg: Int, trash_kg: Int = 0) -> Reply {
  manager().post("/rows/{row_id}/screening", screening_of(fine_kg, coarse_kg, trash_kg))
}

pub fn sale_of(kg: Int) -> Text {
  json.object().put("customer", "Elm Farm").put("kg", kg).finish()
}

// Returns the kilograms that are held, sold, rejected and lost, which have to add up to those
// received.
pub fn balance() -> List<Int> {
  reply = manager().get("/balance")
  parts = ["held", "sold", "rejected", "lost"].map(name => reply.int_at("{name}_kg"))
  expect parts.sum() == reply.int_at("received_kg")
  parts
}

pub fn correct(entry_id: Int, instead: Str) -> Reply { correct_as(manager(), entry_id, instead) }

pub fn correct_as(worker: TestClient, entry_id: Int, instead: Str) -> Reply {
  worker.post("/journal/{entry_id}/corrections", `{"reason":"a slip","instead":` + instead + "}")
}

pub fn void(entry_id: Int) -> Reply { void_as(manager(), entry_id) }

pub fn void_as(worker: TestClient, entry_id: Int) -> Reply {
  worker.post("/journal/{entry_id}/corrections", `{"reason":"a slip","void":true}`)
}

// Returns the id of the last entry that a job made.
pub fn last_entry() -> Int {
  id = test_db.rows("select max(id) from entry")[0][0] else panic("the journal is empty")
  id.to_int() else panic("an id is a number")
}
