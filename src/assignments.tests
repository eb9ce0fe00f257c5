import json
import keys
import server/scenarios
import ./scenes {
  add_district, add_homes, hire, office, refusal, refused_field, start_count, test_keys,
  with_server,
}

with scenarios, Keys, keys.KeyChecks = test_keys()

test "a supervisor moves a home from one enumerator to another, and the history has both" {
  with_server(() => {
    team = start_count()
    home = team.homes[0]
    expect team.ann.client.get("/my/addresses").int_at("items.size") == 3
    expect team.assign(team.bob, [home, home]).status() == 204
    expect team.assign(team.bob, [home]).status() == 204

    expect team.ann.client.get("/my/addresses").int_at("items.size") == 2
    expect team.bob.client.get("/my/addresses").int_at("items.0.id") == home
    expect office().get("/addresses?enumerator_id={team.bob.id}").int_at("items.size") == 1

    history = team.sue.client.get("/addresses/{home}/assignments")
    expect history.int_at("items.size") == 2
    expect history.int_at("items.0.enumerator_id") == team.ann.id
    expect history.int_at("items.1.enumerator_id") == team.bob.id
  })
}

test "homes only go to a working enumerator, and only if all of them exist" {
  with_server(() => {
    team = start_count()
    cy = hire("cy", :enumerator)
    _ = office().post("/accounts/{cy.id}/dismiss", "")
    expect refusal(team.assign(cy, team.homes)) == "409 not_an_enumerator"
    expect refusal(team.assign(team.sue, team.homes)) == "409 not_an_enumerator"
    expect team.assign(team.bob, [team.homes[0], 99]).status() == 404
    expect team.bob.client.get("/my/addresses").int_at("items.size") == 0
  })
}

test "an assignment has 1 to 1,000 ids, counting repeats" {
  with_server(() => {
    team = start_count()
    for count in [0, 1001] {
      expect refused_field(team.assign(team.bob, List.filled(count, team.homes[0])))
        == "address_ids"
    }

    expect team.assign(team.bob, List.filled(1000, team.homes[0])).status() == 204
  })
}

// Each line is a district, an enumerator, their homes there and how many are outstanding.
fn workloads(reply: scenarios.Reply) -> List<(Int, Int, Int, Int)> {
  json.decode<List<Workload>>(reply.json_at("items")).map(line => {
    (line.district_id, line.enumerator_id, line.assigned, line.outstanding)
  })
}

test "a supervisor sees what each enumerator has outstanding in each district" {
  with_server(() => {
    team = start_count()
    (sue, ann, bob) = (team.sue.client, team.ann.id, team.bob.id)
    (north, south) = (team.district, add_district("South"))
    homes = add_homes(south, ["1 Low Rd", "2 Low Rd", "3 Low Rd", "4 Low Rd"])
    _ = team.assign(team.ann, [homes[0]])
    _ = team.assign(team.bob, [homes[1], homes[2]])
    _ = team.ann.visit(team.homes[0])
    _ = team.ann.submit(team.homes[1], [])
    _ = team.ann.submit(team.homes[1], [(30, :male)], replaces: 1)
    _ = team.ann.submit(homes[0], [])
    _ = office().post("/addresses/{homes[2]}/strike-off", "")

    all = [(north, ann, 3, 2), (south, ann, 1, 0), (south, bob, 1, 1)]
    expect workloads(sue.get("/outstanding")) == all
    expect workloads(sue.get("/outstanding?district_id={south}")) == all[1..]
    expect workloads(sue.get("/outstanding?enumerator_id={ann}")) == all[..2]

    next = sue.get("/outstanding?limit=2").text_at("next")
    expect workloads(sue.get("/outstanding?after={next}")) == all[2..]
  })
}
