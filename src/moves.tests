// Moving a district to another region. pins.tests has the moves that a table stops, and
// publishing.tests those that race with one.
import keys
import sql
import tasks
import server/scenarios { TestClient, kill, start }
import server/test_db
import ./examples { drawn }
import ./layout { Row }
import ./published { by_region, old_women, publish, read_table }
import ./scenes {
  add_districts, add_homes, ask_for, ask_to_move, boundaries, hire, listed, make_north_and_south,
  office, post_region, test_keys, old_women_by_district, with_districts, with_server,
}

with scenarios, Keys, keys.KeyChecks = test_keys()

// North has districts 1 and 3, South has 2 and 4, and district 5 is in neither.
fn with_north_and_south(scene: fn()) {
  with_server(() => {
    add_districts(5)
    make_north_and_south()
    scene()
  })
}

const regions_before_moves: List<Sql> = [
  "insert into district (name) select 'D' || n from generate_series(1, 5) n",
  "insert into region (name) values ('North'), ('South')",
  "insert into region_member values (1, 1), (3, 1), (2, 2), (4, 2)",
]

fn move_two_and_restart() {
  for _ in 0..2 { expect ask_to_move(3, to: 2) == "204" }
  expect ask_to_move(5, to: 1) == "204"
  for is_restarted in [false, true] {
    if is_restarted {
      kill()
      start([])
    }

    expect boundaries() == "[1,5] [2,3,4]"
    expect listed("/districts", ["region_id"]) == ["1", "2", "2", "2", "1"]
  }
}

test "a district leaves its region, if it has one, and joins another" {
  with_north_and_south(() => move_two_and_restart())
}

test "the regions that an earlier build made can be changed too" {
  scenes.with_server_upgraded(:before_moves, regions_before_moves, () => move_two_and_restart())
}

test "a move needs the office, a district and a region, and can't empty a region" {
  with_north_and_south(() => {
    for worker in [hire("sue", :supervisor), hire("ada", :analyst), hire("ann", :enumerator)] {
      expect worker.client.put("/districts/3/region", `{"region_id":2}`).status() == 403
    }

    expect ask_to_move(99, to: 2) == "404" and ask_to_move(3, to: 99) == "404"
    for body in [`{}`, `{"region_id":null}`] {
      expect office().put("/districts/3/region", body).status() == 400
    }

    expect boundaries() == "[1,3] [2,4]"
    expect ask_to_move(3, to: 2) == "204"
    expect ask_to_move(1, to: 2) == "409 last_district" and ask_to_move(1, to: 99) == "404"
    expect ask_to_move(1, to: 1) == "204" and boundaries() == "[1] [2,3,4]"
  })
}

fn stored_fieldwork() -> List<List<Text?>> {
  test_db.rows("""
    select address::text from address union all select assignment::text from assignment
    union all select visit::text from visit
    union all select household_return::text from household_return
    union all select occupant::text from occupant order by 1
    """)
}

test "outstanding homes follow their district, and its fieldwork is left as it was" {
  with_north_and_south(() => {
    (sue, ann) = (hire("sue", :supervisor), hire("ann", :enumerator))
    homes = List.filled_by(5, at => add_homes(at + 1, ["{at} Long Lane"])[0])
    team = scenes.Team { sue, ann, bob: ann, district: 3, homes }
    expect team.assign(ann, homes).status() == 204 and ann.visit(homes[2]).status() == 201

    expect ask_to_move(3, to: 2) == "204"
    expect listed("/outstanding?region_id=1", ["district_id"]) == ["1"]
    expect listed("/outstanding?region_id=2", ["district_id"]) == ["2", "3", "4"]
    expect listed("/outstanding?region_id=2", ["outstanding"]) == ["1", "1", "1"]
    expect ann.submit(homes[2], [(30, :male)]).status() == 201

    before = stored_fieldwork()
    expect ask_to_move(3, to: 1) == "204" and stored_fieldwork() == before
  })
}

test "of a region's two districts that are moved at once, one stays" {
  with_north_and_south(() => {
    replies = tasks.map_index(2, i => ask_to_move(1 + 2 * i, to: 2))
    expect (replies.join(", "), boundaries()) is ("204, 409 last_district", "[3] [1,2,4]")
      | ("409 last_district, 204", "[1] [2,3,4]")
  })
}

test "a district that's moved to several regions at once, and put in a new one, ends up in one" {
  with_north_and_south(() => {
    replies = tasks.map_index(3, i => {
      if i < 2 { ask_to_move(5, to: i + 1) } else { "{post_region("Isle", [5]).status()}" }
    })

    expect (replies.join(" "), boundaries()) is ("204 204 409", "[1,3,5] [2,4]" | "[1,3] [2,4,5]")
      | ("409 last_district 409 last_district 201", "[1,3] [2,4] [5]")
  })
}

// ## Tables after a move

// Districts 1 to 4 have 10, 20, 30 and 40 people in each group, unless they're open. District 5 is
// open, and in no region.
fn with_growing_districts(open: [Int], scene: fn(TestClient)) {
  rows = scenes.fake_districts(5, open + [5], group => 10 * group.district)
  scenes.with_server_and_rows(rows, () => {
    make_north_and_south()
    scene(hire("ada", :analyst).client)
  })
}

fn districts_in(rows: [Row]) -> List<List<Int>> { rows.map(row => row.districts.keys()) }

test "moving an open district closes the region that it leaves, and opens the one that it joins" {
  with_growing_districts(open: [3], ada => {
    for closed in ["false true", "true false"] {
      listed = ada.get("/regions")
      expect "{listed.json_at("items.0.is_closed")} {listed.json_at("items.1.is_closed")}" == closed
      expect ask_to_move(3, to: 2) == "204"
    }

    expect ask_for(ada, `{"by":["sex"],"region_ids":[2]}`) == "409 region_not_closed"
    rows = publish(ada, `{"by":["region"]}`)
    expect districts_in(rows) == [[1], [1]] and drawn(rows) == ["180", "180"]
  })
}

test "a table by region goes by the new boundaries" {
  with_growing_districts(open: [], ada => {
    expect ask_to_move(3, to: 2) == "204"
    rows = publish(ada, `{"by":["region","sex"]}`)
    expect districts_in(rows) == [[1], [2, 3, 4], [1, 2, 3, 4]]
    expect drawn(rows) == ["90 90 180", "810 810 1620", "900 900 1800"]
  })
}

test "after a move, a table by region is only the same as an earlier one if its regions are" {
  body = each(`{"by":["region"]}`, `{"by":["region","district"]}`)
  with_districts(old_women_by_district, ada => {
    expect ask_for(ada, `{"by":["sex"]}`) == "201 1"  // So the regions won't be pinned.
    make_north_and_south()
    expect ask_for(ada, body) == "201 2"
    first = ada.get("/tables/2").json_at("rows")

    expect ask_to_move(3, to: 2) == "204"
    expect ask_for(ada, body) == "201 3" and ask_for(ada, body) == "200 3"
    expect districts_in(read_table(ada, 3)).has([2, 3, 4])
    expect ask_for(ada, `{"by":["sex"]}`) == "200 1"
    expect ada.get("/tables/2").json_at("rows") == first

    // Now North and South have each other's first districts.
    for (district, region) in [(2, 1), (4, 1), (1, 2)] {
      expect ask_to_move(district, to: region) == "204"
    }

    expect ask_for(ada, body) == "201 4"
    for (district, region) in [(1, 1), (2, 2), (4, 2), (3, 1)] {
      expect ask_to_move(district, to: region) == "204"
    }

    expect ask_for(ada, body) == "200 2"
  })
}

test "a region's figures before and after a move don't give away the district that moved" {
  with_districts([10, 10, 2, 10], ada => {
    _ = publish(ada, `{"by":["district"]}`)
    make_north_and_south()
    expect old_women(publish(ada, by_region)) == [12, 20, 32]
    expect ask_to_move(3, to: 2) == "204"
    expect old_women(publish(ada, by_region)) == [none, none, 32]
  })
}
