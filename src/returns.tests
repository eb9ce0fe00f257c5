import keys
import tasks
import server/scenarios
import server/test_db
import ./scenes { office, refusal, refused_field, start_count, test_keys, with_server }

with scenarios, Keys, keys.KeyChecks = test_keys()

test "a return is saved, and only the home's enumerator can read it" {
  with_server(() => {
    team = start_count()
    path = "/addresses/{team.homes[0]}/return"
    expect team.ann.client.get(path).status() == 404

    people = `[{"name":"Ida","age":34,"sex":"female"},{"name":"Tom","age":0,"sex":"male"}]`
    expect team.ann.client.post(path, "\{\"headcount\":2,\"occupants\":{people}}").status() == 201
    expect team.ann.client.get(path).json_at("occupants") == people
    expect team.bob.client.get(path).status() == 404
    expect team.sue.client.get(path).status() == 403 and office().get(path).status() == 403

    expect office().get("/addresses?status=returned").int_at("items.size") == 1
    expect refusal(team.assign(team.bob, [team.homes[0]])) == "409 already_visited"
  })
}

test "a return is accepted only from the current enumerator" {
  with_server(() => {
    team = start_count()
    home = team.homes[0]
    expect refusal(team.bob.submit(home, [(30, :male)])) == "403 not_your_address"
    _ = team.assign(team.bob, [home])
    expect refusal(team.ann.submit(home, [(30, :male)])) == "403 not_your_address"
    expect team.bob.submit(home, [(30, :male)]).status() == 201
  })
}

test "the headcount has to match the people listed, and an empty home has none" {
  with_server(() => {
    team = start_count()
    (ann, path) = (team.ann.client, "/addresses/{team.homes[0]}/return")
    for headcount in [-1, 0, 2] {
      body = `{"headcount":N,"occupants":[{"name":"Ida","age":34,"sex":"female"}]}`
      expect refusal(ann.post(path, body.replace("N", "{headcount}"))) == "422 wrong_headcount"
    }

    expect team.ann.submit(team.homes[0], [(131, :male)]).status() == 400
    expect ann.get("/my/addresses?status=unvisited").int_at("items.size") == 3
    expect team.ann.submit(team.homes[0], []).int_at("headcount") == 0
  })
}

test "a return of more than 2,000 people is refused" {
  with_server(() => {
    team = start_count()
    expect refused_field(team.ann.submit(team.homes[0], List.filled(2001, (30, Sex.male))))
      == "occupants"
  })
}

test "of several returns sent at once for one home, one is saved" {
  with_server(() => {
    team = start_count()
    replies = tasks.map_index(3, i => team.ann.submit(team.homes[0], [(30 + i, :male)]))
    expect replies.map(reply => reply.status()).sorted() == [201, 409, 409]
    expect test_db.rows("select 1 from occupant").size == 1
  })
}

test "when a return and a reassignment race, only one of them is saved" {
  with_server(() => {
    team = start_count()
    home = team.homes[0]
    statuses = tasks.map_index(2, i => {
      if i == 0 { return team.ann.submit(home, [(30, :male)]).status() }
      team.assign(team.bob, [home]).status()
    })

    expect statuses == [201, 409] or statuses == [403, 204]
  })
}

test "a return isn't saved if its enumerator is dismissed while it waits for its district" {
  with_server(() => {
    team = start_count()
    (sent, dismissal) = scenes.overlap(
      "select from district for update",
      () => team.ann.submit(team.homes[0], [(30, :male)]),
      () => scenes.office().post("/accounts/{team.ann.id}/dismiss", ""),
    )

    expect sent.status() == 401 and dismissal.status() == 204
  })
}

test "a retry after a lost reply gets its receipt, and isn't counted again" {
  with_server(() => {
    team = start_count()
    var ann = copy team.ann
    ann.client = ann.client.with_header("idempotency-key", "k")
    _ = simulate(only: [:lost_reply], () => ann.submit(team.homes[0], [(30, :male)]))
    expect ann.submit(team.homes[0], [(30, :male)]).status() == 201
    expect test_db.rows("select 1 from occupant").size == 1
  })
}

test "a correction replaces the latest revision, and the old one is kept" {
  with_server(() => {
    team = start_count()
    (ann, home) = (team.ann, team.homes[0])
    expect refusal(ann.submit(home, [], replaces: 0)) == "409 not_latest"
    _ = ann.submit(home, [(30, :male), (31, :female)])
    expect refusal(ann.submit(home, [(40, :male)])) == "409 already_returned"
    expect refusal(team.bob.submit(home, [], replaces: 1)) == "403 not_your_address"

    expect ann.submit(home, [(40, :male)], replaces: 1).int_at("revision") == 2
    expect refusal(ann.submit(home, [], replaces: 1)) == "409 not_latest"

    latest = ann.client.get("/addresses/{home}/return")
    expect latest.int_at("headcount") == 1 and latest.int_at("occupants.0.age") == 40
    expect test_db.rows("select 1 from household_return").size == 2
  })
}

test "of two corrections to one revision, one is saved" {
  with_server(() => {
    team = start_count()
    _ = team.ann.submit(team.homes[0], [])
    replies = tasks.map_index(2, i => team.ann.submit(team.homes[0], [(i, :male)], replaces: 1))
    expect replies.map(reply => reply.status()).sorted() == [201, 409]
  })
}
