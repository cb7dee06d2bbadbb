import keys
import server/scenarios { anonymous }
import ./scene { hire, manager, test_keys, with_server }

with scenarios
with Keys, keys.KeyChecks = test_keys()

test "only the manager hands out tokens, and a new token ends the last one" {
  with_server(() => {
    ann = hire("ann", "hand")
    expect ann.get("/materials").status() == 200 and anonymous().get("/materials").status() == 401
    expect ann.post("/accounts/2/token", "").status() == 403
    expect manager().post("/accounts/2/token", "").status() == 201
    expect ann.get("/materials").status() == 401
  })
}
