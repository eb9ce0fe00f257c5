import keys
import server/scenarios
import ./scenes { hire, office, refusal, start_count, test_keys, with_server }

with scenarios, Keys, keys.KeyChecks = test_keys()

test "a supervisor moves a home from one enumerator to another, and the history has both" {
  with_server(() => {
    team = start_count()
    home = team.homes[0]
    expect team.ann.client.get("/my/addresses").int_at("items.size") == 3
    expect team.assign(team.bob, [home, home]).status() == 204
    expect team.assign(team.bob, [home]).status() == 204

    expect team.ann.client.get("/my/addresses").int_at("items.size") == 2
    expect team.bob.client.get("/my/addresses").int_at("items.0.id") == home
    expect office().get("/addresses?enumerator_id={team.bob.id}").int_at("items.size") == 1

    history = team.sue.client.get("/addresses/{home}/assignments")
    expect history.int_at("items.size") == 2
    expect history.int_at("items.0.enumerator_id") == team.ann.id
    expect history.int_at("items.1.enumerator_id") == team.bob.id
  })
}

test "homes only go to a working enumerator, and only if all of them exist" {
  with_server(() => {
    team = start_count()
    cy = hire("cy", :enumerator)
    _ = office().post("/accounts/{cy.id}/dismiss", "")
    expect refusal(team.assign(cy, team.homes)) == "409 not_an_enumerator"
    expect refusal(team.assign(team.sue, team.homes)) == "409 not_an_enumerator"
    expect team.assign(team.bob, [team.homes[0], 99]).status() == 404
    expect team.bob.client.get("/my/addresses").int_at("items.size") == 0
  })
}
