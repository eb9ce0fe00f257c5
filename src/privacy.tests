// Plays each scene twice, with different people at Ann's home. Everyone else then calls every
// route, including any that's added later, and has to be sent the same bytes both times.
import keys
import server/scenarios { TestClient, anonymous }
import server/two_worlds
import ./scenes {
  Person, Worker, close_district, hire, office, set_threshold, start_count, test_keys, with_server,
}

with scenarios, Keys, keys.KeyChecks = test_keys()

const ida = Person { name: "Ida", age: 34, sex: :female }
const tom = Person { name: "Tom", age: 85, sex: :male }

fn outsiders(team: scenes.Team, ada: Worker) -> List<TestClient> {
  [team.bob.client, team.sue.client, ada.client, office(), anonymous()]
}

// The library can't make up arguments for these two. Only the office's striking off succeeds.
fn visit_and_strike_off(clients: [TestClient], home: Int) {
  for client in clients {
    _ = client.post("/addresses/{home}/visits", `{"outcome":"answered"}`)
    _ = client.post("/addresses/{home}/strike-off", "")
  }
}

// A published table is meant to depend on the counts, so this scene has none.
fn compare_households(is_closed: Bool) {
  two_worlds.run(with_server, worlds => {
    (team, ada) = (start_count(), hire("ada", :analyst))
    (home, next_door, duplicate) = (team.homes[0], team.homes[1], team.homes[2])

    // Bob once had the home, and now has the one next door.
    _ = team.assign(team.bob, [home, next_door])
    _ = team.assign(team.ann, [home])
    _ = team.bob.send_return(next_door, [ida])
    _ = worlds.secretly_either(
      owner: team.ann.client,
      outsiders: outsiders(team, ada),
      () => {
        _ = team.ann.send_return(duplicate, [tom])
        team.ann.send_return(home, [ida, tom])
      },
      () => {
        _ = team.ann.send_return(duplicate, [ida, ida])
        team.ann.send_return(home, [])
      },
    )

    // These guess the household, which no made-up request would do.
    _ = team.bob.send_return(home, [ida, tom])
    _ = team.bob.send_return(home, [ida, tom], replaces: 1)
    _ = team.bob.send_return(next_door, [ida, tom], replaces: 1)
    visit_and_strike_off(outsiders(team, ada), duplicate)
    if is_closed { expect close_district(team.district).status() == 204 }
    worlds.also_get(["/addresses?status=returned", "/outstanding?district_id={team.district}"])
  })
}

test "nobody else can tell who lives at a home, or whether anyone does" {
  set_time_limit(10m)
  compare_households(is_closed: false)
}

test "nobody else can tell once the district is closed and tallied" {
  set_time_limit(10m)
  compare_households(is_closed: true)
}

test "a table tells nothing of names, exact ages, or which home has whom" {
  set_time_limit(10m)
  two_worlds.run(with_server, worlds => {
    (team, ada) = (start_count(), hire("ada", :analyst))
    eve = Person { name: "Eve", age: 39, sex: :female }
    _ = worlds.secretly_either(
      owner: team.ann.client,
      outsiders: outsiders(team, ada),
      () => {
        _ = team.ann.send_return(team.homes[0], [ida, ida, tom])
        team.ann.send_return(team.homes[1], [])
      },
      () => {
        _ = team.ann.send_return(team.homes[0], [tom, eve])
        team.ann.send_return(team.homes[1], [eve])
      },
    )

    expect close_district(team.district).status() == 204
    set_threshold(1)
    expect ada.client.post("/tables", `{"by":["age_group","sex"]}`).status() == 201
    visit_and_strike_off(outsiders(team, ada), team.homes[0])
  })
}
