import keys
import tasks
import server/scenarios
import ./scenes {
  add_district, add_homes, office, post_homes, refusal, start_count, test_keys, with_server,
}

with scenarios, Keys, keys.KeyChecks = test_keys()

expect address_key(" 12  HIGH St.,\tÉly ") == "12 high st ély"
expect address_key("Flat 1,23 High St") != address_key("Flat 12,3 High St")

test "the office lists each district's addresses" {
  with_server(() => {
    (north, south) = (add_district("North"), add_district("South"))
    expect refusal(office().post("/districts", `{"name":"North"}`)) == "409 name_taken"
    expect office().get("/districts").text_at("items.1.name") == "South"

    _ = add_homes(north, ["1 High St", "2 High St"])
    ids = add_homes(south, ["1 Low Rd"])
    expect office().get("/addresses").int_at("items.size") == 3

    in_south = office().get("/addresses?district_id={south}")
    expect in_south.int_at("items.size") == 1 and in_south.int_at("items.0.id") == ids[0]
    expect post_homes(99, ["3 High St"]).status() == 404
    expect post_homes(north, [" , "]).status() == 400
  })
}

test "a home can't be listed twice, even in another district or spelling" {
  with_server(() => {
    (north, south) = (add_district("North"), add_district("South"))
    _ = add_homes(north, ["1 High St, Ely"])
    expect refusal(post_homes(south, ["5 Low Rd", "1 HIGH ST. ELY"])) == "409 duplicate_address"
    expect refusal(post_homes(south, ["6 Low Rd", "6 low rd"])) == "409 duplicate_address"
    expect office().get("/addresses").int_at("items.size") == 1

    districts = [north, south]
    statuses = tasks.map_index(2, i => post_homes(districts[i], ["7 Low Rd"]).status())
    expect statuses.sorted() == [201, 409]
  })
}

test "an address that's struck off takes no more work, and can be listed afresh" {
  with_server(() => {
    team = start_count()
    home = team.homes[0]
    expect office().post("/addresses/{home}/strike-off", "").status() == 204
    expect refusal(team.ann.submit(home, [])) == "409 struck_off"
    expect refusal(team.ann.visit(home)) == "409 struck_off"
    expect refusal(team.assign(team.bob, [home])) == "409 struck_off"
    expect office().get("/addresses?status=struck_off").int_at("items.0.id") == home
    expect post_homes(team.district, ["1 High St"]).status() == 201
  })
}
