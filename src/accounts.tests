import keys
import server/scenarios { anonymous }
import ./scenes { office, test_keys, with_server, with_token }

with scenarios, Keys, keys.KeyChecks = test_keys()

test "the office adds an account, and a stranger can't" {
  with_server(() => {
    body = `{"name":"Ann","role":"enumerator"}`
    expect anonymous().post("/accounts", body).status() == 401
    expect with_token("guesser", "not the office's token").post("/accounts", body).status() == 401
    expect office().post("/accounts", body).int_at("id") == 2
    expect office().post("/accounts", `{"name":"Ann","role":"queen"}`).status() == 400
    expect office().post("/accounts", `{"name":" ","role":"analyst"}`).status() == 400
  })
}
