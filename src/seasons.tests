// Takes a yard through some months of random work, by its routes, and compares what it reports with
// a plain ledger after every job.
import json { Json }
import keys
import random
import time { Date }
import server/scenarios { Reply, TestClient }
import ./diary { Diary, Load, Work }
import ./ledger { Ledger, Lot, Row }
import ./scene {
  balance, chips, correct, hire, leaves, load_of, manager, merge_into, mix, mix_of, pass_days,
  probe, reading_of, refusal, rejection_of, sale_of, scraps, screen_row, screening_of, test_keys,
  turn, void, weigh, weigh_as, with_server,
}

with scenarios
with Keys, keys.KeyChecks = test_keys()

// ## What the server has to report

type Figure = Decimal(2)

data Listed<T> { items: List<T> }
Listed<T: Json> is Json

data ShownRow is Json {
  id: Int,
  stage: Text,
  started_on: Date,
  hot_days: Int,
  turns: Int,
  ready_on: Date,
  mixed_kg: Int,
  kg: Int,
  lost_kg: Int,
  rejected_kg: Int,
  coarse_kg: Int,
  sold_kg: Int,
  merged_into: Int?,
}

data ShownAnalysis { moisture_percent: Figure }

data ShownLot is Json {
  material_id: Int,
  analysis: ShownAnalysis,
  arrived_kg: Int,
  kg: Int,
  mixed_kg: Int,
  rejected_kg: Int,
}

data Coming { row_id: Int, stage: Text, ready_on: Date, kg: Int }
data Forecast is Json { for_sale_kg: Int, coming: List<Coming> }

fn date_of(day: Int) -> Date { Date.from_day_number(scene.first_day + day) }

fn shown(id: Int, row: Row, today: Int) -> ShownRow {
  ShownRow {
    id,
    stage: row.stage(today),
    started_on: date_of(row.started_on()),
    hot_days: row.hot_days(),
    turns: row.turns(),
    ready_on: date_of(row.ready_on(today)),
    mixed_kg: row.mixed_kg,
    kg: row.kg,
    lost_kg: row.lost_kg,
    rejected_kg: row.rejected_kg,
    coarse_kg: row.coarse_kg,
    sold_kg: row.sold_kg,
    merged_into: row.merged_into,
  }
}

fn compare_reports(ledger: Ledger) {
  rows = List.filled_by(ledger.rows.size, at => shown(at + 1, ledger.rows[at], ledger.today))
  expect json.decode<Listed<ShownRow>>(manager().get("/rows?include_empty=true").body).items == rows

  lots = json.decode<Listed<ShownLot>>(manager().get("/lots?include_empty=true").body).items
  expect lots.map(lot => Lot {
    material_id: lot.material_id,
    moisture: lot.analysis.moisture_percent.units / 100,
    arrived_kg: lot.arrived_kg,
    kg: lot.kg,
    mixed_kg: lot.mixed_kg,
    rejected_kg: lot.rejected_kg,
  }) == ledger.lots

  totals = [ledger.held_kg(), ledger.sold_kg, ledger.rejected_kg, ledger.lost_kg]
  expect balance() == totals and totals.sum() == ledger.received_kg

  coming = rows
    .filter(row => row.stage != "gone" and row.stage != "for_sale")
    .map(row => Coming { row_id: row.id, stage: row.stage, ready_on: row.ready_on, kg: row.kg })
  expect json.decode<Forecast>(manager().get("/forecast").body) == Forecast {
    for_sale_kg: rows.filter(row => row.stage == "for_sale").sum(row => row.kg),
    coming: coming.sorted_by(row => row.ready_on),
  }
}

data MergeOption { row_id: Int, kg: Int, ready_on: Date, delay_days: Int }
MergeOption is Json

// Tries each merge on a copy of the ledger.
fn compare_merge_options(ledger: Ledger, id: Int) {
  today = ledger.today
  var options = List<MergeOption>()
  for at, part in ledger.rows {
    var after = copy ledger
    if at + 1 == id or after.merge(id, at + 1) != "ok" { continue }
    merged = after.rows[id - 1]
    waits = [merged, ledger.rows[id - 1], part].map(row => max(row.ready_on(today) - today, 0))
    options.push(MergeOption {
      row_id: at + 1,
      kg: merged.kg,
      ready_on: date_of(merged.ready_on(today)),
      delay_days: waits[0] - min(waits[1], waits[2]),
    })
  }

  expect json.decode<Listed<MergeOption>>(manager().get("/rows/{id}/merges").body).items
    == options.sorted_by(option => option.delay_days)
}

data Blend { kg: Int, moisture_percent: Figure, carbon_ratio: Figure, is_in_range: Bool }
Blend is Json

fn compare_blend(ledger: Ledger, ingredients: [(Int, Int)], reply: Reply) {
  (blend, mix) = (json.decode<Blend>(reply.json_at("blend")), ledger.contents_of(ingredients))
  expect blend.kg == mix.kg and blend.is_in_range == ledger.is_in_range(ingredients)

  // Each figure is to the nearest hundredth.
  expect 2 * (blend.moisture_percent.units * mix.kg - 100 * mix.water).abs() <= mix.kg
  expect 2 * (blend.carbon_ratio.units * mix.nitrogen - 100 * mix.carbon).abs() <= mix.nitrogen
}

// ## The work

fn body_of(work: Work) -> Text {
  match work {
    :receive(load) => load_of(load.material_id, load.kg, load.turned_away_kg, load.moisture)
    :reject_from_lot(_, kg) | :reject_from_row(_, kg) => rejection_of(kg)
    :mix(ingredients, row_id) => mix_of(ingredients, row_id)
    :probe(_, is_hot, taken_on) => reading_of(taken_on, if is_hot { "55" } else { "54.9" })
    :turn(_) => "\{}"
    :weigh(_, kg) | :weigh_by_hand(_, kg) => json.object().put("kg", kg).finish()
    :merge(_, part_id) => json.object().put("row_id", part_id).finish()
    :screen(_, fine_kg, coarse_kg, trash_kg) => screening_of(fine_kg, coarse_kg, trash_kg)
    :sell(_, kg) => sale_of(kg)
  }
}

type Season {
  ledger: Ledger = Ledger {},
  diary: Diary = Diary {},
  rng: random.Rng,
  hand: TestClient,
}

fn outcome(reply: Reply) -> Text {
  if reply.status() == 400 { return "bad_request" }
  if reply.status() < 300 { "ok" } else { refusal(reply) }
}

fn Season.record(edit self, work: Work) -> Text { @diary.record(edit @ledger, work) }

fn Season.one_of<T: Copy>(edit self, choices: [T]) -> T { choices[@rng.below(choices.size)] }

// Mostly some of it, but sometimes all of it, or a kilogram too much.
fn Season.share_of(edit self, kg: Int) -> Int {
  match @rng.below(8) {
    0 => kg + 1
    1 => max(kg, 1)
    else => 1 + @rng.below(max(kg, 1))
  }
}

fn Season.row_ids(self, stages: [Str]) -> List<Int> {
  ids = List.filled_by(@ledger.rows.size, at => at + 1)
  ids.filter(id => stages.has(@ledger.rows[id - 1].stage(@ledger.today)))
}

const unscreened: [Str] = ["heating", "curing", "ready"]

// Mostly a row that the job suits, but sometimes any.
fn Season.pick_row(edit self, stages: [Str]) -> Int {
  suited = @row_ids(stages)
  if suited.is_empty() or @rng.chance(0.2) { return 1 + @rng.below(@ledger.rows.size) }
  @one_of(suited)
}

// Mostly one of the last few, which are likelier to have something left.
fn Season.pick_lot(edit self) -> Int { @ledger.lots.size - @rng.below(min(@ledger.lots.size, 5)) }

fn Season.draw_load(edit self, material_id: Int) -> Load {
  kg = @rng.between(1, 2_000)
  turned_away_kg = if @rng.chance(0.3) { @rng.between(0, kg - 1) } else { 0 }
  moisture = if material_id == scraps { @rng.between(66, 82) } else { @rng.between(15, 45) }
  Load { material_id, moisture, kg, turned_away_kg }
}

fn Season.receive(edit self, material_id: Int) {
  work = Work.receive(@draw_load(material_id))
  expect outcome(manager().post("/loads", body_of(work))) == @record(work)
}

fn Season.mix(edit self, row_id: Int?) {
  var ingredients = List<(Int, Int)>()
  for id in Set.of([@pick_lot(), @pick_lot()]) {
    ingredients.push((id, @share_of(@ledger.lots[id - 1].kg)))
  }

  reply = mix(ingredients, row_id)
  expect outcome(reply) == @record(:mix(ingredients, row_id))
  if reply.status() == 201 { compare_blend(@ledger, ingredients, reply) }
}

data Ingredient is Json { lot_id: Int, kg: Int }

// Asks for a mix of all the food or some of it, judges that by the ledger, and posts it as it is.
fn Season.follow_proposal(edit self, row_id: Int?) {
  ids = List.filled_by(@ledger.lots.size, at => at + 1)
  food_ids = ids.filter(id => @ledger.lots[id - 1].material_id == scraps)
  named = food_ids.filter(_ => @rng.chance(0.2))
  wanted = if named.is_empty() { food_ids } else { named }
  var query = named.map(id => "lot_id={id}"), room_kg = @ledger.max_row_kg
  if row_id is some(id) {
    query.push("row_id={id}")
    room_kg -= @ledger.rows[id - 1].kg
  }

  reply = manager().get("/proposal?{query.join("&")}")
  least_food_kg = wanted.map(id => @ledger.most_with_one_lot(id, room_kg)).max() else 0
  if reply.status() != 200 {
    expect refusal(reply) == "no_mix" and least_food_kg == 0
    return
  }

  ingredients = json.decode<List<Ingredient>>(reply.json_at("mix.ingredients"))
    .map(each => (each.lot_id, each.kg))
  food = ingredients.filter(((id, _)) => food_ids.has(id))
  food_kg = food.sum(((_, kg)) => kg)
  expect food.all(((id, _)) => wanted.has(id)) and food_kg >= 1

  // A row may hold less if the food needs several, which it can't if the whole stock would fit.
  usable = ids.filter(id => wanted.has(id) or not food_ids.has(id))
  if usable.sum(id => @ledger.lots[id - 1].kg) <= room_kg { expect food_kg >= least_food_kg }

  expect reply.int_at("food_left_kg") == wanted.sum(id => @ledger.lots[id - 1].kg) - food_kg
  expect @ledger.is_in_range(ingredients)
  compare_blend(@ledger, ingredients, reply)

  expect outcome(manager().post("/mixes", reply.json_at("mix"))) == "ok"
  expect @record(:mix(ingredients, row_id)) == "ok"
}

fn Season.probe(edit self, id: Int, is_hot: Bool, taken_on: Int? = none) {
  celsius = if is_hot { @one_of(["55", "71.5"]) } else { @one_of(["54.9", "-3"]) }
  expect outcome(probe(id, taken_on, celsius)) == @record(:probe(id, is_hot, taken_on))
}

// Mostly a day that a reading may have, but sometimes one just outside those, or none.
fn Season.draw_date(edit self, entered_on: Int) -> Int? {
  if @rng.chance(0.2) { none } else { some(entered_on - @rng.between(-1, 8)) }
}

fn Season.turn(edit self, id: Int) { expect outcome(turn(id)) == @record(:turn(id)) }

fn Season.wait(edit self, days: Int) {
  pass_days(days)
  @ledger.today += days
}

// Each spell has its own habits, so that a row can fall behind in heat or in turnings.
fn Season.tend(edit self) {
  ids = @rng.sample(@row_ids(["heating"]), min(@row_ids(["heating"]).size, 2))
  turning = @one_of([0.1, 0.6, 0.6])
  for _ in 0..@one_of([1, 3, 10, 17]) {
    @wait(1)
    for id in ids {
      @probe(id, @rng.chance(0.9))
      if @rng.chance(turning) { @turn(id) }
    }
  }
}

// Some days go on a clipboard, and one may have a merge. The sheet is mostly typed in order.
fn Season.type_sheet(edit self) {
  (id, count) = (@pick_row(["heating"]), @one_of([2, 3, 7]))
  days_since_merge = @one_of([0, 1, count])
  @wait(count - days_since_merge)
  if @rng.chance(0.5) { @merge(id) }
  @wait(days_since_merge)
  var days = List.filled_by(count + 1, at => @ledger.today - count + at)
  if @rng.chance(0.2) { @rng.shuffle(edit days) }
  for day in days {
    @probe(id, @rng.chance(0.9), day)
    compare_reports(@ledger)
  }
}

// Waits until a row is ready, or until the day before.
fn Season.cure(edit self) {
  row = @ledger.rows[@pick_row(["curing"]) - 1]
  @wait(max(row.ready_on(@ledger.today) - @ledger.today - @one_of([0, 0, 1]), 1))
}

fn Season.merge(edit self, id: Int) {
  part_id = @pick_row(unscreened)
  compare_merge_options(@ledger, id)
  if id != part_id {
    expect outcome(merge_into(id, part_id)) == @record(:merge(id, part_id))
  }
}

fn Season.screen(edit self) {
  id = @pick_row(["ready"])
  row = @ledger.rows[id - 1]
  total = @share_of(row.kg + row.lost_kg)
  (coarse_kg, trash_kg) = (total / 4 * @one_of([0, 1, 1]), total / 9 * @one_of([0, 1]))
  fine_kg = total - coarse_kg - trash_kg
  expect outcome(screen_row(id, fine_kg, coarse_kg, trash_kg))
    == @record(:screen(id, fine_kg, coarse_kg, trash_kg))
}

fn Season.reject_from_row(edit self, id: Int, kg: Int) {
  expect outcome(manager().post("/rows/{id}/rejections", rejection_of(kg)))
    == @record(:reject_from_row(id, kg))
}

fn Season.sell(edit self, id: Int, kg: Int) {
  expect outcome(manager().post("/rows/{id}/sales", sale_of(kg))) == @record(:sell(id, kg))
}

// A hand mostly tries a weight near the row's own, or near the most that they may give it.
fn Season.weigh_by_hand(edit self, id: Int) {
  row = @ledger.rows[id - 1]
  near = @one_of([row.kg, row.fine_kg - row.gone_since_screening_kg, row.kg + row.lost_kg])
  kg = if @rng.chance(0.6) { max(near + @rng.between(-1, 1), 1) } else { @share_of(max(near, 0)) }
  expect outcome(weigh_as(@hand, id, kg)) == @record(:weigh_by_hand(id, kg))
}

fn Season.set_limits(edit self) {
  @ledger.max_row_kg = @one_of([600, 1_500, 50_000, 50_000])
  @ledger.max_moisture = @rng.between(52, 65)
  @ledger.max_carbon_ratio = @rng.between(28, 45)
  ranges = json.object()
    .put("max_moisture_percent", @ledger.max_moisture)
    .put("max_carbon_ratio", @ledger.max_carbon_ratio)
  limits = json.object().put("max_row_kg", @ledger.max_row_kg).object("ranges", ranges)
  expect manager().patch("/yard", limits.finish()).status() == 200
}

// ## Corrections

fn Season.near(edit self, kg: Int) -> Int {
  max(@one_of([kg, kg - 1, kg + 1, kg / 2, kg + kg / 3]), 1)
}

// Returns the same job with other figures. A corrected weighing is a manager's.
fn Season.vary(edit self, work: Work, day: Int) -> Work {
  match work {
    :receive(load) => {
      other = @draw_load(@one_of([scraps, chips, leaves]))
      if @rng.chance(0.5) { return :receive(other) }
      :receive(Load { ..other, kg: @near(load.kg), turned_away_kg: 0 })
    }
    :reject_from_lot(id, kg) => :reject_from_lot(id, @near(kg))
    :mix(ingredients, row_id) => {
      var lots = Map<Int, Int>()
      if @rng.chance(0.5) {
        lots[1 + @rng.below(@ledger.lots.size)] = @rng.between(1, 30)
      }

      for (id, kg) in ingredients {
        if lots.is_empty() or @rng.chance(0.8) { lots[id] = @near(kg) }
      }

      :mix(lots.map((id, kg) => (id, kg)), row_id)
    }
    :probe(id, _, _) => :probe(id, @rng.chance(0.5), @draw_date(day))
    :turn(_) | :merge(_, _) => work
    :weigh(id, kg) | :weigh_by_hand(id, kg) => :weigh(id, @near(kg))
    :reject_from_row(id, kg) => :reject_from_row(id, @near(kg))
    :screen(id, fine_kg, coarse_kg, trash_kg) =>
      :screen(id, @near(fine_kg), @near(coarse_kg) * @rng.below(2), @near(trash_kg) * @rng.below(2))
    :sell(id, kg) => :sell(id, @near(kg))
  }
}

// Each kind of job is as likely as another, and the last of its kind likelier, since less rests on
// it.
fn Season.pick_job(edit self) -> Int {
  positions = List.filled_by(@diary.jobs.size, at => at)
  of_kind = @one_of(positions.group_by(at => Text("{@diary.jobs[at].work}".cut('(').0)).values())
  if @rng.chance(0.4) { of_kind[of_kind.size - 1] } else { @one_of(of_kind) }
}

data Named is Json { id: Int }
data Corrected is Json { id: Int, lots: List<Named>, rows: List<ShownRow> }

fn compare_correction(corrected: Corrected, before: Ledger, after: Ledger) {
  lot_ids = List.filled_by(after.lots.size, at => at + 1)
  expect corrected.lots.map(lot => lot.id)
    == lot_ids.filter(id => id > before.lots.size or before.lots[id - 1] != after.lots[id - 1])

  rows = List.filled_by(after.rows.size, at => shown(at + 1, after.rows[at], after.today))
  expect corrected.rows
    == rows.filter(row => row != shown(row.id, before.rows[row.id - 1], after.today))
}

fn Season.correct(edit self) {
  at = @pick_job()
  (job, before) = (copy @diary.jobs[at], copy @ledger)
  entry_id = job.entry_id + @rng.below(job.entry_count)
  instead = if not job.is_void and @rng.chance(0.4) { none } else { some(@vary(job.work, job.day)) }
  reply = if instead is some(work) { correct(entry_id, body_of(work)) } else { void(entry_id) }

  (expected, id) = @diary.correct(edit @ledger, at, instead)
  expect outcome(reply) == expected
  if expected == "later_work" { expect reply.int_at("entry_id") == id }
  if expected != "ok" { return }
  expect reply.int_at("id") == id
  compare_correction(json.decode<Corrected>(reply.body), before, @ledger)
  if job.work is :mix(_, _) | :merge(_, _) { @compare_ingredients() }
}

fn Season.compare_ingredients(self) {
  for id in 1..=@ledger.rows.size {
    listed = json.decode<Listed<Ingredient>>(manager().get("/rows/{id}/ingredients").body).items
    expect listed.map(each => (each.lot_id, each.kg)) == @diary.ingredients_of(@ledger, id)
  }
}

// ## The seasons

// Each job is done this often, compared with the others.
table Job         | weight: F64 {
  receive         | 4.0
  reject_from_lot | 1.0
  start_row       | 1.5
  propose_row     | 1.5
  propose_feed    | 0.7
  feed_row        | 1.0
  probe           | 1.0
  turn            | 1.0
  tend            | 4.0
  type_sheet      | 1.5
  cure            | 2.0
  weigh           | 2.0
  weigh_by_hand   | 1.5
  reject_from_row | 1.5
  merge           | 2.0
  screen          | 3.0
  sell            | 3.0
  set_limits      | 1.0
}

fn Season.work(edit self, job: Job) {
  match job {
    :receive => @receive(@one_of([scraps, scraps, chips, leaves]))
    :reject_from_lot => {
      id = @pick_lot()
      kg = @share_of(@ledger.lots[id - 1].kg)
      expect outcome(manager().post("/lots/{id}/rejections", rejection_of(kg)))
        == @record(:reject_from_lot(id, kg))
    }
    :start_row => @mix(none)
    :feed_row => @mix(@pick_row(unscreened))
    :propose_row => @follow_proposal(none)
    :propose_feed => if @rng.choice(@row_ids(unscreened)) is some(id) { @follow_proposal(id) }
    :probe => @probe(@pick_row(["heating"]), @rng.chance(0.7), @draw_date(@ledger.today))
    :turn => @turn(@pick_row(["heating"]))
    :tend => @tend()
    :type_sheet => @type_sheet()
    :cure => @cure()
    :weigh => {
      id = @pick_row(unscreened)
      kg = @share_of(@ledger.rows[id - 1].kg + @ledger.rows[id - 1].lost_kg)
      expect outcome(weigh(id, kg)) == @record(:weigh(id, kg))
    }
    :weigh_by_hand => @weigh_by_hand(@pick_row(["curing", "for_sale"]))
    :reject_from_row => {
      id = @pick_row(unscreened)
      @reject_from_row(id, @share_of(@ledger.rows[id - 1].kg))
    }
    :merge => @merge(@pick_row(unscreened))
    :screen => @screen()
    :sell => {
      id = @pick_row(["for_sale"])
      @sell(id, @share_of(@ledger.rows[id - 1].kg))
    }
    :set_limits => @set_limits()
  }
}

type Seed = u8 where it < 32

fn Season.new(seed: Seed, rows: Int) -> Season {
  var season = Season { rng: random.new(seed), hand: hire("hal", "hand") }
  while season.ledger.rows.size < rows {
    season.work(:receive)
    season.work(:start_row)
  }

  season
}

fn Season.work_at_random(edit self) {
  @work(Job.all[@rng.weighted(Job.all.map(job => job.weight)) else 0])
}

// A run goes on until it has sold something, so that none passes without reaching a row's end.
test "a yard's rows, lots, balance and forecast follow a plain ledger for months" (seed: Seed) {
  set_time_limit(5m)
  with_server(() => {
    var season = Season(seed, rows: 3)
    for done in 0..300 {
      if done >= 70 and season.ledger.sold_kg > 0 { break }
      season.work_at_random()
      compare_reports(season.ledger)
    }

    expect season.ledger.sold_kg > 0
  })
}

test "after any corrections, the yard is as if the right jobs had been recorded" (seed: Seed) {
  set_time_limit(5m)
  with_server(() => {
    var season = Season(seed, rows: 3)
    while season.ledger.sold_kg == 0 { season.work_at_random() }
    for _ in 0..80 {
      if season.rng.chance(0.7) { season.correct() } else { season.work_at_random() }
      compare_reports(season.ledger)
    }

    season.compare_ingredients()
  })
}

// A manager only weighs it in the second half.
test "whatever a hand does to a screened row, no more is on sale than came off the screen" (
  seed: Seed,
) {
  with_server(() => {
    var season = Season(seed, rows: 1)
    while season.ledger.rows[0].stage(season.ledger.today) != "ready" {
      season.tend()
      season.cure()
    }

    while not season.ledger.rows[0].is_screened { season.screen() }
    screened = manager().get("/rows/1")
    for done in 0..30 {
      kg = season.share_of(season.ledger.rows[0].kg / 4)
      match season.rng.below(4) {
        0 => season.sell(1, kg)
        1 => season.reject_from_row(1, kg)
        else => season.weigh_by_hand(1)
      }

      row = manager().get("/rows/1")
      if done < 15 {
        expect row.int_at("kg") + row.int_at("sold_kg") + row.int_at("rejected_kg")
          <= screened.int_at("kg") + screened.int_at("rejected_kg")
      } else if done % 3 == 0 {
        season.work(:weigh)
      }
    }

    compare_reports(season.ledger)
  })
}
