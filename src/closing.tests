import keys
import tasks
import server/scenarios
import ./scenes {
  add_district, add_homes, close_district, office, post_homes, refusal, start_count, stored_tallies,
  test_keys, with_server,
}

with scenarios, Keys, keys.KeyChecks = test_keys()

test "closing counts each household once, by its latest return, unless it's struck off" {
  with_server(() => {
    team = start_count()
    _ = team.ann.submit(team.homes[0], [(50, :male), (51, :male)])
    _ = team.ann.submit(team.homes[0], [(9, :male), (10, :male), (130, :female)], replaces: 1)
    _ = team.ann.submit(team.homes[1], [(0, :male), (80, :female)])
    _ = team.ann.submit(team.homes[2], [(0, :male), (80, :female)])
    _ = office().post("/addresses/{team.homes[2]}/strike-off", "")

    expect office().post("/districts/{team.district}/close", "").status() == 204
    expect stored_tallies()
      == ["1 from_0_to_9 male 2", "1 from_10_to_19 male 1", "1 from_80 female 2"]
  })
}

test "a district with missing returns only closes if the office insists, and then nothing changes" {
  with_server(() => {
    team = start_count()
    _ = team.ann.submit(team.homes[0], [(30, :male)])
    expect refusal(office().post("/districts/{team.district}/close", "")) == "409 missing_returns"
    expect close_district(team.district).status() == 204

    attempts = [
      close_district(team.district),
      post_homes(team.district, ["4 High St"]),
      office().post("/addresses/{team.homes[0]}/strike-off", ""),
      team.assign(team.bob, [team.homes[1]]),
      team.ann.visit(team.homes[1]),
      team.ann.submit(team.homes[1], []),
      team.ann.submit(team.homes[0], [], replaces: 1),
    ]

    for reply in attempts { expect refusal(reply) == "409 district_closed" }
    expect office().get("/outstanding").int_at("items.size") == 0
  })
}

test "a district with no addresses only closes if the office insists on that" {
  with_server(() => {
    north = add_district("North")
    path = "/districts/{north}/close"
    for query in ["", "?despite_missing_returns=true"] {
      expect refusal(office().post(path + query, "")) == "409 no_addresses"
    }

    home = add_homes(north, ["1 High St"])[0]
    for query in ["", "?despite_no_addresses=true"] {
      expect refusal(office().post(path + query, "")) == "409 missing_returns"
    }

    expect office().post("/addresses/{home}/strike-off", "").status() == 204
    expect refusal(office().post(path, "")) == "409 no_addresses"
    expect office().post("{path}?despite_no_addresses=true", "").status() == 204
    expect refusal(office().post(path, "")) == "409 district_closed"
    expect office().post("/districts/99/close", "").status() == 404
  })
}

test "a return that races with the closing is either counted or refused" {
  with_server(() => {
    team = start_count()
    statuses = tasks.map_index(2, i => {
      if i == 0 {
        return team.ann.submit(team.homes[0], [(30, :male)]).status()
      }

      close_district(team.district).status()
    })

    expect (statuses == [201, 204] and stored_tallies() == ["1 from_30_to_39 male 1"])
      or (statuses == [409, 204] and stored_tallies().is_empty())
  })
}
