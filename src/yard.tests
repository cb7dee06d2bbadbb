import keys
import server/scenarios
import ./scene { manager, test_keys, with_server }

with scenarios
with Keys, keys.KeyChecks = test_keys()

test "the manager changes the yard's limits, but can't turn a range around" {
  with_server(() => {
    changed = manager().patch("/yard", `{"ranges":{"max_carbon_ratio":40},"max_row_kg":900}`)
    expect changed.int_at("ranges.max_carbon_ratio") == 40 and changed.int_at("max_row_kg") == 900

    expect manager().patch("/yard", `{"ranges":{"min_carbon_ratio":40}}`).status() == 400
    expect manager().patch("/yard", `{"ranges":{"max_moisture_percent":49}}`).status() == 400
    expect manager().get("/yard").body == changed.body
  })
}
