import keys
import server/scenarios { Reply, anonymous }
import ./scenes { hire, office, test_keys, with_server }

with scenarios, Keys, keys.KeyChecks = test_keys()

// Returns the parameter that a 400 names.
fn refused_name(reply: Reply) -> Text? {
  if reply.status() == 400 { reply.text_at("field") } else { none }
}

test "a misspelt filter is refused, once the caller has been let in" {
  with_server(() => {
    (sue, ada) = (hire("sue", :supervisor).client, hire("ada", :analyst).client)
    expect refused_name(sue.get("/outstanding?district=2")) == "district"
    expect refused_name(sue.get("/districts?region=1")) == "region"
    expect refused_name(sue.get("/addresses?district_id=1&staus=returned")) == "staus"
    expect anonymous().get("/outstanding?district=2").status() == 401
    expect ada.get("/outstanding?district=2").status() == 403
    expect sue.get("/outstanding?district_id=2&limit=5").status() == 200
  })
}

test "a write with a parameter that it doesn't take does nothing" {
  with_server(() => {
    expect refused_name(office().post("/districts?dry_run=true", `{"name":"North"}`)) == "dry_run"
    expect office().get("/districts").int_at("items.size") == 0
  })
}
