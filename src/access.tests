import keys
import tasks
import server/access_test { Customer }
import server/scenarios { anonymous, wait }
import server/test_db
import ./scenes {
  add_district, add_homes, close_district, hire, office, set_threshold, test_keys, with_server,
}

with scenarios, Keys, keys.KeyChecks = test_keys()

const everyone: List<Role> = [:enumerator, :supervisor, :analyst, :office]

pub const who_may_call: List<(Text, Text, List<Role>)> = [
  ("GET", "/accounts", [:supervisor, :office]),
  ("POST", "/accounts", [:office]),
  ("POST", "/accounts/99/token", [:office]),
  ("POST", "/accounts/99/dismiss", [:office]),
  ("GET", "/districts", everyone),
  ("POST", "/districts", [:office]),
  ("POST", "/districts/99/addresses", [:office]),
  ("POST", "/districts/99/close", [:office]),
  ("PUT", "/districts/99/region", [:office]),
  ("GET", "/regions", everyone),
  ("POST", "/regions", [:office]),
  ("GET", "/addresses", [:supervisor, :office]),
  ("GET", "/my/addresses", [:enumerator]),
  ("POST", "/addresses/99/strike-off", [:office]),
  ("POST", "/assignments", [:supervisor]),
  ("GET", "/addresses/99/assignments", [:supervisor, :office]),
  ("GET", "/outstanding", [:supervisor, :office]),
  ("POST", "/addresses/99/visits", [:enumerator]),
  ("GET", "/addresses/99/visits", [:supervisor, :office]),
  ("POST", "/addresses/99/return", [:enumerator]),
  ("GET", "/addresses/99/return", [:enumerator]),
  ("GET", "/threshold", everyone),
  ("PUT", "/threshold", [:office]),
  ("POST", "/tables", [:analyst]),
  ("GET", "/tables", everyone),
  ("GET", "/tables/99", everyone),
]

test "each route lets in its own roles, and nobody else" {
  with_server(() => {
    workers = everyone.map(role => (role, hire(role.name, role).client))
    for (method, path, allowed) in who_may_call {
      expect anonymous().call(method, path, "").status() == 401
      let_in = workers.filter(((_, client)) => client.call(method, path, "").status() != 403)
      expect (path, let_in.map(((role, _)) => role)) == (path, allowed)
    }
  })
}

test "no route lets in a write whose token ended while its body was on the way" {
  ending = each("dismiss", "token")
  with_server(() => {
    for (method, path, allowed) in who_may_call.filter(((method, _, _)) => method != "GET") {
      caller = hire("caller", allowed[0])
      statuses = tasks.map_index(2, i => {
        if i == 0 {
          return caller.client.with_slow_body(2s).call(method, path, "\{    }").status()
        }

        wait(1s)
        office().post("/accounts/{caller.id}/{ending}", "").status()
      })

      expect (path, statuses[0]) == (path, 401) and statuses[1] < 300
    }
  })
}

fn set_up_team(name: Str) -> Customer {
  (district, closed) = (add_district("{name} open"), add_district("{name} closed"))
  team = scenes.Team {
    sue: hire("{name} sue", :supervisor),
    ann: hire("{name} ann", :enumerator),
    bob: hire("{name} bob", :enumerator),
    district,
    homes: add_homes(district, ["1 {name} St", "2 {name} St", "3 {name} St"]),
  }

  _ = team.assign(team.ann, team.homes)
  _ = team.ann.visit(team.homes[0])
  _ = team.ann.submit(team.homes[0], [(30, :female)])
  _ = close_district(closed)
  set_threshold(5)

  ada = hire("{name} ada", :analyst).client
  wanted = json.object().put("by", ["district", "sex"]).put("district_ids", [closed, closed])
  region = scenes.post_region(name, [closed]).int_at("id")
  _ = ada.post("/tables", wanted.put("despite_open_regions", true).finish())
  _ = ada.post(
    "/tables",
    json.object()
      .put("by", ["region"])
      .put("region_ids", [region])
      .put("despite_open_regions", false)
      .finish(),
  )

  others = [office(), team.sue.client, ada]
  Customer {
    people: others + [team.ann.client],
    never_sees: [(copy others, "select name from occupant"), ([ada], "select line from address")],
    never_changes: [(copy others, "select * from occupant")],
  }
}

// This finds each route by itself, including any that's added later.
test "no route shows or changes who lives at a home, except for its enumerator" {
  set_time_limit(10m)
  access_test.run(with_server, set_up_team, [:shared("/*")], read_rows: test_db.rows)
}
