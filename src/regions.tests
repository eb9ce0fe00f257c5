import keys
import tasks
import server/scenarios
import ./scenes {
  add_district, add_districts, add_homes, close_district, hire, listed, make_region, office,
  post_region, refusal, start_count, test_keys, with_server,
}

with scenarios, Keys, keys.KeyChecks = test_keys()

test "the office makes regions of districts that are in no other, and a refusal changes nothing" {
  with_server(() => {
    add_districts(5)
    expect post_region("North", [3, 1, 3]).status() == 201
    expect refusal(post_region("South", [2, 3])) == "409 district_in_region"
    expect post_region("South", [2, 99]).status() == 404
    expect post_region("South", []).status() == 400 and post_region(" ", [2]).status() == 400
    expect refusal(post_region("North", [2])) == "409 name_taken"

    south = `{"name":"South","district_ids":[2,4]}`
    expect hire("ada", :analyst).client.post("/regions", south).status() == 403
    expect hire("ann", :enumerator).client.get("/regions").json_at("items")
      == `[{"id":1,"name":"North","district_ids":[1,3],"is_closed":false}]`

    made = office().post("/regions", south)
    expect made.status() == 201 and made.int_at("id") == 2
    expect post_region("District 5", [5]).status() == 201
  })
}

test "a new region is refused for an unknown district, then for its name, then for a taken district" {
  with_server(() => {
    add_districts(1)
    make_region("North", [1])
    expect post_region("North", [1, 99]).status() == 404
    expect refusal(post_region("North", [1])) == "409 name_taken"
    expect refusal(post_region("South", [1])) == "409 district_in_region"
  })
}

test "a region is closed once all of its districts are, and regions come in pages" {
  with_server(() => {
    add_districts(3)
    for id in [1, 2] { _ = close_district(id) }
    make_region("North", [1, 3])
    make_region("South", [2])

    first = office().get("/regions?limit=1")
    expect first.int_at("items.size") == 1 and first.json_at("items.0.is_closed") == "false"
    expect office().get("/regions?after={first.text_at("next")}").json_at("items")
      == `[{"id":2,"name":"South","district_ids":[2],"is_closed":true}]`

    _ = close_district(3)
    expect office().get("/regions").json_at("items.0.is_closed") == "true"
  })
}

test "districts and outstanding addresses can be listed for one region" {
  with_server(() => {
    team = start_count()
    for id in 2..=5 {
      _ = team.assign(team.ann, add_homes(add_district("District {id}"), ["{id} Long Lane"]))
    }

    make_region("North", [1, 3])
    make_region("South", [2, 4])
    expect listed("/districts?region_id=1", ["id"]) == ["1", "3"]
    expect listed("/districts?region_id=2", ["region_id"]) == ["2", "2"]
    expect listed("/districts?region_id=3", ["id"]).is_empty()
    expect office().get("/districts").json_at("items.4")
      == `{"id":5,"name":"District 5","is_closed":false}`

    expect listed("/outstanding", ["district_id"]) == ["1", "2", "3", "4", "5"]
    expect listed("/outstanding?region_id=1", ["district_id"]) == ["1", "3"]
    expect listed("/outstanding?region_id=1&district_id=2", ["district_id"]).is_empty()
  })
}

test "of regions that are made at once, only one gets a district or a name" {
  with_server(() => {
    add_districts(7)
    expect tasks.map_index(3, i => post_region("R{i}", [i + 2, 1]).status()).sorted()
      == [201, 409, 409]
    expect tasks.map_index(3, i => post_region("North", [i + 5]).status()).sorted()
      == [201, 409, 409]
    made = json.decode<List<Region>>(office().get("/regions").json_at("items"))
    expect made.map(region => region.district_ids.size) == [2, 1]
  })
}

const room_for_one_more: List<Sql> = [
  "insert into district (name) select 'D' || n from generate_series(1, 1001) n",
  "insert into region (name) select 'R' || n from generate_series(1, 999) n",
  "insert into region_member select id, id from region",
]

test "there may be 1,000 regions, even if two ask for the last place at once" {
  scenes.with_server_and_rows(room_for_one_more, () => {
    replies = tasks.map_index(2, i => post_region("Last {i}", [1000 + i]))
    expect replies.filter(reply => reply.status() != 201).map(refusal) == ["409 too_many_regions"]
  })
}
