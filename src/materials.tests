import keys
import server/scenarios
import ./scene { manager, test_keys, with_server }

with scenarios
with Keys, keys.KeyChecks = test_keys()

test "a new yard knows the usual materials" {
  with_server(() => {
    listed = manager().get("/materials")
    expect listed.int_at("items.size") == 4 and listed.text_at("items.1.name") == "wood chips"
    expect listed.json_at("items.1.analysis")
      == `{"moisture_percent":30.00,"carbon_percent":50.00,"nitrogen_percent":0.50}`
  })
}

fn new_material(name: Str, kind: Str, moisture: Str = "12") -> Text {
  analysis = `{"carbon_percent":44,"nitrogen_percent":0.55,"moisture_percent":` + moisture + "}"
  "\{\"name\":\"{name}\",\"kind\":\"{kind}\",\"analysis\":{analysis}}"
}

test "the manager adds a material, and corrects its analysis" {
  with_server(() => {
    id = manager().post("/materials", new_material("straw", "woody")).int_at("id")
    expect manager().patch("/materials/{id}", `{"analysis":{"moisture_percent":15.5}}`).status()
      == 200
    expect manager().get("/materials").json_at("items.4.analysis")
      == `{"moisture_percent":15.50,"carbon_percent":44.00,"nitrogen_percent":0.55}`

    expect manager().post("/materials", new_material("straw", "woody")).status() == 409
    expect manager().post("/materials", new_material("sticks", "coarse")).status() == 400
    expect manager().post("/materials", new_material("water", "food", "100")).status() == 400
  })
}
