import keys
import tasks
import server/scenarios
import ./scenes { office, refusal, refused_field, start_count, test_keys, with_server }

with scenarios, Keys, keys.KeyChecks = test_keys()

test "only a home's enumerator records a visit to it" {
  with_server(() => {
    team = start_count()
    home = team.homes[0]
    expect refusal(team.bob.visit(home)) == "403 not_your_address"
    expect team.ann.visit(99).status() == 404
    expect team.ann.visit(home).status() == 201

    visits = team.sue.client.get("/addresses/{home}/visits")
    expect visits.int_at("items.size") == 1 and visits.text_at("items.0.outcome") == "no_answer"
    expect team.ann.client.get("/my/addresses?status=unvisited").int_at("items.size") == 2
  })
}

test "a home's visits are kept in order, with one for its first return and none for a correction" {
  with_server(() => {
    team = start_count()
    (ann, home) = (team.ann, team.homes[0])
    path = "/addresses/{home}/visits"
    replies = [
      ann.client.post(path, `{"outcome":"refused"}`),
      ann.client.post(path, `{"outcome":"not_found"}`),
      ann.submit(home, [(30, :male)]),
      ann.submit(home, [(31, :male)], replaces: 1),
      ann.client.post(path, `{"outcome":"no_answer"}`),
    ]

    expect replies.all(reply => reply.status() == 201)
    expect json.decode<List<Visit>>(office().get(path).json_at("items")).map(one => one.outcome)
      == [:refused, :not_found, :answered, :no_answer]
    expect office().get("/addresses").text_at("items.0.status") == "returned"
    expect refused_field(ann.client.post(path, `{"outcome":"away"}`)) == "outcome"
  })
}

test "a visited home stays with its enumerator until they're dismissed" {
  with_server(() => {
    team = start_count()
    _ = team.ann.visit(team.homes[2])
    expect refusal(team.assign(team.bob, team.homes)) == "409 already_visited"
    expect team.bob.client.get("/my/addresses").int_at("items.size") == 0
    expect team.assign(team.ann, team.homes).status() == 204

    _ = office().post("/accounts/{team.ann.id}/dismiss", "")
    expect team.assign(team.bob, team.homes).status() == 204
    expect team.bob.visit(team.homes[2]).status() == 201
  })
}

test "when a visit and a reassignment race, only one of them is saved" {
  with_server(() => {
    team = start_count()
    home = team.homes[0]
    statuses = tasks.map_index(2, i => {
      if i == 0 { team.ann.visit(home).status() } else { team.assign(team.bob, [home]).status() }
    })

    expect statuses == [201, 409] or statuses == [403, 204]
  })
}
