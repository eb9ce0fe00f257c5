import keys
import tasks
import server/scenarios { anonymous, wait }
import ./scenes { hire, office, refusal, test_keys, with_server, with_token }

with scenarios, Keys, keys.KeyChecks = test_keys()

test "the office adds an account, and a stranger can't" {
  with_server(() => {
    body = `{"name":"Ann","role":"enumerator"}`
    expect anonymous().post("/accounts", body).status() == 401
    expect with_token("guesser", "not the office's token").post("/accounts", body).status() == 401
    expect office().post("/accounts", body).int_at("id") == 2
    expect office().post("/accounts", `{"name":"Ann","role":"queen"}`).status() == 400
    expect office().post("/accounts", `{"name":" ","role":"analyst"}`).status() == 400
  })
}

test "only the office hands out tokens, and a new token ends the last one" {
  with_server(() => {
    sue = hire("sue", :supervisor)
    expect sue.client.post("/accounts/{sue.id}/token", "").status() == 403
    expect sue.client.post("/accounts", `{"name":"Me","role":"office"}`).status() == 403

    token = office().post("/accounts/{sue.id}/token", "").text_at("token")
    expect sue.client.get("/accounts").status() == 401
    expect with_token("sue", token).get("/accounts").status() == 200
    expect office().post("/accounts/99/token", "").status() == 404
  })
}

test "a repeated request for a token gets a new one, and the first account gets none" {
  with_server(() => {
    path = "/accounts/{hire("ann", :enumerator).id}/token"
    keyed = office().with_header("idempotency-key", "k")
    (first, second) = (keyed.post(path, ""), keyed.post(path, ""))
    expect first.status() == 201 and second.status() == 201
    expect with_token("ann", first.text_at("token")).get("/my/addresses").status() == 401
    expect with_token("ann", second.text_at("token")).get("/my/addresses").status() == 200
    expect refusal(keyed.post("/accounts/1/token", "")) == "409 first_account"
  })
}

test "someone who is dismissed can't sign in again" {
  with_server(() => {
    sue = hire("sue", :supervisor)
    expect office().post("/accounts/{sue.id}/dismiss", "").status() == 204
    expect sue.client.get("/accounts").status() == 401
    expect refusal(office().post("/accounts/{sue.id}/token", "")) == "409 dismissed"
    expect refusal(office().post("/accounts/1/dismiss", "")) == "409 first_account"
  })
}

test "someone who is dismissed can't finish a request for another account's token" {
  with_server(() => {
    (mal, olga) = (hire("mal", :office), hire("olga", :office))
    statuses = tasks.map_index(2, i => {
      if i == 0 {
        return mal.client.with_slow_body(2s).post("/accounts/{olga.id}/token", "\{    }").status()
      }

      wait(1s)
      office().post("/accounts/{mal.id}/dismiss", "").status()
    })

    expect statuses == [401, 204]
    expect olga.client.get("/accounts").status() == 200
  })
}

test "a dismissal that's under way stops that account's own writes, and a new token for it" {
  with_server(() => {
    (mal, olga, ann) = (hire("mal", :office), hire("olga", :office), hire("ann", :enumerator))
    (dismissal, revenge) = scenes.overlap(
      "lock table account in share mode",
      () => olga.client.post("/accounts/{mal.id}/dismiss", ""),
      () => mal.client.post("/accounts/{olga.id}/dismiss", ""),
    )

    expect dismissal.status() == 204 and revenge.status() == 401
    (_, token) = scenes.overlap(
      "lock table account in share mode",
      () => office().post("/accounts/{ann.id}/dismiss", ""),
      () => office().post("/accounts/{ann.id}/token", ""),
    )

    expect refusal(token) == "409 dismissed"
  })
}

test "the office sees every account, and a supervisor only the enumerators" {
  with_server(() => {
    (sue, ann) = (hire("sue", :supervisor), hire("ann", :enumerator))
    expect office().get("/accounts").int_at("items.size") == 3
    expect sue.client.get("/accounts").json_at("items")
      == `[{"id":3,"name":"ann","role":"enumerator","is_dismissed":false}]`
    expect ann.client.get("/accounts").status() == 403
  })
}
