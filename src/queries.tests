import keys
import server/scenarios { anonymous }
import ./access { Role, who_may_call }
import ./scenes { hire, office, refused_field, test_keys, with_server }

with scenarios, Keys, keys.KeyChecks = test_keys()

test "a misspelt filter is refused, once the caller has been let in" {
  with_server(() => {
    (sue, ada) = (hire("sue", :supervisor).client, hire("ada", :analyst).client)
    expect refused_field(sue.get("/outstanding?district=2")) == "district"
    expect refused_field(sue.get("/districts?region=1")) == "region"
    expect refused_field(sue.get("/addresses?district_id=1&staus=returned")) == "staus"
    expect anonymous().get("/outstanding?district=2").status() == 401
    expect ada.get("/outstanding?district=2").status() == 403
    expect sue.get("/outstanding?district_id=2&limit=5").status() == 200
    expect sue.call("HEAD", "/outstanding?district_id=2&limit=5", "").status() == 200
    expect sue.get("/outstanding?district%5Fid=2&").status() == 200
  })
}

test "a write with a parameter that it doesn't take does nothing" {
  with_server(() => {
    expect refused_field(office().post("/districts?dry_run=true", `{"name":"North"}`)) == "dry_run"
    expect office().get("/districts").int_at("items.size") == 0
  })
}

const lists: List<Text> = [
  "GET /accounts",
  "GET /districts",
  "GET /regions",
  "GET /addresses",
  "GET /my/addresses",
  "GET /addresses/99/assignments",
  "GET /outstanding",
  "GET /addresses/99/visits",
  "GET /tables",
]

// A name, a good value for it, and the routes that take it, as README.md has them.
const parameters: List<(Text, Text, List<Text>)> = [
  ("limit", "5", lists),
  ("after", "", lists),
  ("district_id", "1", ["GET /addresses", "GET /my/addresses", "GET /outstanding"]),
  ("enumerator_id", "1", ["GET /addresses", "GET /my/addresses", "GET /outstanding"]),
  ("status", "returned", ["GET /addresses", "GET /my/addresses"]),
  ("region_id", "1", ["GET /districts", "GET /outstanding"]),
  ("despite_missing_returns", "true", ["POST /districts/99/close"]),
  ("despite_no_addresses", "true", ["POST /districts/99/close"]),
  ("despite_open_regions", "true", []),
  ("id", "", []),
  ("Limit", "5", []),
]

test "each route takes its own parameters and no others, and refuses a wrong caller first" {
  with_server(() => {
    workers = Role.all.map(role => (role, hire(role.name, role).client))
    for (method, path, allowed) in who_may_call {
      expect anonymous().call(method, "{path}?typo", "").status() == 401
      for (role, client) in workers {
        reply = client.call(method, "{path}?typo", "")
        expect if allowed.has(role) {
          refused_field(reply) == "typo"
        } else {
          reply.status() == 403
        }
      }

      (_, client) = workers[Int(allowed[0])]
      plain = client.call(method, path, "")
      for (name, value, routes) in parameters {
        reply = client.call(method, "{path}?{name}={value}", "")
        if routes.has("{method} {path}") {
          expect (path, name, reply.status()) == (path, name, plain.status())
        } else {
          expect (path, refused_field(reply)) == (path, some(name))
        }
      }
    }
  })
}
