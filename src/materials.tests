import keys
import server/scenarios
import ./scene { manager, test_keys, with_server }

with scenarios
with Keys, keys.KeyChecks = test_keys()

test "a new yard knows the usual materials" {
  with_server(() => {
    listed = manager().get("/materials")
    expect listed.int_at("items.size") == 4 and listed.text_at("items.1.name") == "wood chips"
    expect listed.json_at("items.1.analysis")
      == `{"moisture_percent":30.00,"carbon_percent":50.00,"nitrogen_percent":0.50}`
  })
}
