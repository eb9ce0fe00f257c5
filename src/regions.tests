import keys
import tasks
import server/scenarios { kill, start }
import server/test_db
import ./scenes {
  add_district, add_homes, make_region, close_district, hire, listed, office, post_region, refusal,
  boundaries, make_north_and_south, ask_to_move, start_count, test_keys, with_server,
}

with scenarios, Keys, keys.KeyChecks = test_keys()

fn add_districts(count: Int) {
  for id in 1..=count { expect add_district("District {id}") == id }
}

test "the office makes regions of districts that are in no other, and a refusal changes nothing" {
  with_server(() => {
    add_districts(5)
    expect post_region("North", [3, 1, 3]).status() == 201
    expect refusal(post_region("South", [2, 3])) == "409 district_in_region"
    expect post_region("South", [2, 99]).status() == 404
    expect post_region("South", []).status() == 400 and post_region(" ", [2]).status() == 400
    expect refusal(post_region("North", [2])) == "409 name_taken"

    south = `{"name":"South","district_ids":[2,4]}`
    expect hire("ada", :analyst).client.post("/regions", south).status() == 403
    expect hire("ann", :enumerator).client.get("/regions").json_at("items")
      == `[{"id":1,"name":"North","district_ids":[1,3],"is_closed":false}]`

    made = office().post("/regions", south)
    expect made.status() == 201 and made.int_at("id") == 2
    expect post_region("District 5", [5]).status() == 201
  })
}

test "a new region is refused for an unknown district, then for its name, then for a taken district" {
  with_server(() => {
    add_districts(1)
    make_region("North", [1])
    expect post_region("North", [1, 99]).status() == 404
    expect refusal(post_region("North", [1])) == "409 name_taken"
    expect refusal(post_region("South", [1])) == "409 district_in_region"
  })
}

test "a region is closed once all of its districts are, and regions come in pages" {
  with_server(() => {
    add_districts(3)
    for id in [1, 2] { _ = close_district(id) }
    make_region("North", [1, 3])
    make_region("South", [2])

    first = office().get("/regions?limit=1")
    expect first.int_at("items.size") == 1 and first.json_at("items.0.is_closed") == "false"
    expect office().get("/regions?after={first.text_at("next")}").json_at("items")
      == `[{"id":2,"name":"South","district_ids":[2],"is_closed":true}]`

    _ = close_district(3)
    expect office().get("/regions").json_at("items.0.is_closed") == "true"
  })
}

test "districts and outstanding addresses can be listed for one region" {
  with_server(() => {
    team = start_count()
    for id in 2..=5 {
      _ = team.assign(team.ann, add_homes(add_district("District {id}"), ["{id} Long Lane"]))
    }

    make_region("North", [1, 3])
    make_region("South", [2, 4])
    expect listed("/districts?region_id=1", ["id"]) == ["1", "3"]
    expect listed("/districts?region_id=2", ["region_id"]) == ["2", "2"]
    expect listed("/districts?region_id=3", ["id"]).is_empty()
    expect office().get("/districts").json_at("items.4")
      == `{"id":5,"name":"District 5","is_closed":false}`

    expect listed("/outstanding", ["district_id"]) == ["1", "2", "3", "4", "5"]
    expect listed("/outstanding?region_id=1", ["district_id"]) == ["1", "3"]
    expect listed("/outstanding?region_id=1&district_id=2", ["district_id"]).is_empty()
  })
}

test "of regions that are made at once, only one gets a district or a name" {
  with_server(() => {
    add_districts(7)
    expect tasks.map_index(3, i => post_region("R{i}", [i + 2, 1]).status()).sorted()
      == [201, 409, 409]
    expect tasks.map_index(3, i => post_region("North", [i + 5]).status()).sorted()
      == [201, 409, 409]
    made = json.decode<List<Region>>(office().get("/regions").json_at("items"))
    expect made.map(region => region.district_ids.size) == [2, 1]
  })
}

const room_for_one_more: List<Sql> = [
  "insert into district (name) select 'D' || n from generate_series(1, 1001) n",
  "insert into region (name) select 'R' || n from generate_series(1, 999) n",
  "insert into region_member select id, id from region",
]

test "there may be 1,000 regions, even if two ask for the last place at once" {
  scenes.with_server_and_rows(room_for_one_more, () => {
    replies = tasks.map_index(2, i => post_region("Last {i}", [1000 + i]))
    expect replies.filter(reply => reply.status() != 201).map(refusal) == ["409 too_many_regions"]
  })
}

test "there may be 10,000 districts, even if two ask for the last place at once" {
  rows: [Sql] = ["insert into district (name) select 'D' || n from generate_series(1, 9999) n"]
  scenes.with_server_and_rows(rows, () => {
    (first, second) = scenes.overlap(
      "lock table district in share mode",
      () => office().post("/districts", `{"name":"North"}`),
      () => office().post("/districts", `{"name":"South"}`),
    )

    expect first.status() == 201 and refusal(second) == "409 too_many_districts"
  })
}

// ## Moves

// North has districts 1 and 3, South has 2 and 4, and district 5 is in neither.
fn with_north_and_south(scene: fn()) {
  with_server(() => {
    add_districts(5)
    make_north_and_south()
    scene()
  })
}

const regions_before_moves: List<Sql> = [
  "insert into district (name) select 'D' || n from generate_series(1, 5) n",
  "insert into region (name) values ('North'), ('South')",
  "insert into region_member values (1, 1), (3, 1), (2, 2), (4, 2)",
]

fn move_two_and_restart() {
  for _ in 0..2 { expect ask_to_move(3, to: 2) == "204" }
  expect ask_to_move(5, to: 1) == "204"
  for is_restarted in [false, true] {
    if is_restarted {
      kill()
      start([])
    }

    expect boundaries() == "[1,5] [2,3,4]"
    expect listed("/districts", ["region_id"]) == ["1", "2", "2", "2", "1"]
  }
}

test "a district leaves its region, if it has one, and joins another" {
  with_north_and_south(() => move_two_and_restart())
}

test "the regions that an earlier build made can be changed too" {
  scenes.with_server_upgraded(:before_moves, regions_before_moves, () => move_two_and_restart())
}

test "a move needs the office, a district and a region, and can't empty a region" {
  with_north_and_south(() => {
    for worker in [hire("sue", :supervisor), hire("ada", :analyst), hire("ann", :enumerator)] {
      expect worker.client.put("/districts/3/region", `{"region_id":2}`).status() == 403
    }

    expect ask_to_move(99, to: 2) == "404" and ask_to_move(3, to: 99) == "404"
    for body in [`{}`, `{"region_id":null}`] {
      expect office().put("/districts/3/region", body).status() == 400
    }

    expect boundaries() == "[1,3] [2,4]"
    expect ask_to_move(3, to: 2) == "204"
    expect ask_to_move(1, to: 2) == "409 last_district" and ask_to_move(1, to: 99) == "404"
    expect ask_to_move(1, to: 1) == "204" and boundaries() == "[1] [2,3,4]"
  })
}

fn stored_fieldwork() -> List<List<Text?>> {
  test_db.rows("""
    select address::text from address union all select assignment::text from assignment
    union all select visit::text from visit
    union all select household_return::text from household_return
    union all select occupant::text from occupant order by 1
    """)
}

test "outstanding homes follow their district, and its fieldwork is left as it was" {
  with_north_and_south(() => {
    (sue, ann) = (hire("sue", :supervisor), hire("ann", :enumerator))
    homes = List.filled_by(5, at => add_homes(at + 1, ["{at} Long Lane"])[0])
    team = scenes.Team { sue, ann, bob: ann, district: 3, homes }
    expect team.assign(ann, homes).status() == 204 and ann.visit(homes[2]).status() == 201

    expect ask_to_move(3, to: 2) == "204"
    expect listed("/outstanding?region_id=1", ["district_id"]) == ["1"]
    expect listed("/outstanding?region_id=2", ["district_id"]) == ["2", "3", "4"]
    expect listed("/outstanding?region_id=2", ["outstanding"]) == ["1", "1", "1"]
    expect ann.submit(homes[2], [(30, :male)]).status() == 201

    before = stored_fieldwork()
    expect ask_to_move(3, to: 1) == "204" and stored_fieldwork() == before
  })
}

test "of a region's two districts that are moved at once, one stays" {
  with_north_and_south(() => {
    replies = tasks.map_index(2, i => ask_to_move(1 + 2 * i, to: 2))
    expect (replies.join(", "), boundaries()) is ("204, 409 last_district", "[3] [1,2,4]")
      | ("409 last_district, 204", "[1] [2,3,4]")
  })
}

test "a district that's moved to several regions at once, and put in a new one, ends up in one" {
  with_north_and_south(() => {
    replies = tasks.map_index(3, i => {
      if i < 2 { ask_to_move(5, to: i + 1) } else { "{post_region("Isle", [5]).status()}" }
    })

    expect (replies.join(" "), boundaries()) is ("204 204 409", "[1,3,5] [2,4]" | "[1,3] [2,4,5]")
      | ("409 last_district 409 last_district 201", "[1,3] [2,4] [5]")
  })
}
