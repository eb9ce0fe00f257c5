import keys
import server/scenarios
import ./scenes { hire, office, test_keys, with_server }

with scenarios, Keys, keys.KeyChecks = test_keys()

test "only the office sets the threshold, and there's none until it does" {
  with_server(() => {
    ada = hire("ada", :analyst).client
    expect ada.get("/threshold").status() == 404
    expect ada.put("/threshold", `{"threshold":1}`).status() == 403
    expect office().put("/threshold", `{"threshold":0}`).status() == 400
    expect office().put("/threshold", `{"threshold":10}`).status() == 204
    expect office().put("/threshold", `{"threshold":5}`).status() == 204
    expect ada.get("/threshold").int_at("threshold") == 5
  })
}

test "the threshold is at most 100" {
  with_server(() => {
    expect office().put("/threshold", `{"threshold":100}`).status() == 204
    expect office().put("/threshold", `{"threshold":101}`).status() == 400
    expect office().get("/threshold").int_at("threshold") == 100
  })
}
