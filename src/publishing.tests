import keys
import sql
import tasks
import server/db { Db }
import server/scenarios { Reply, TestClient, kill, start }
import server/test_db
import ./scenes {
  ask_for, ask_to_move, make_north_and_south, make_region, old_women_by_district, with_districts,
  hire, hold_up, office, refusal, set_threshold, start_count, start_publishing, test_keys,
  with_server,
}

with scenarios, Keys, keys.KeyChecks = test_keys()

// Every stored row, table after table.
fn stored_rows() -> List<Text> {
  scenes.stored(
    "select array_to_string(counts, ' ', 'x') from publication_row order by publication_id, position"
  )
}

test "a table needs an analyst, a threshold and closed districts" {
  with_server(() => {
    (team, ada) = (start_count(), hire("ada", :analyst).client)
    body = `{"by":["sex"]}`
    expect office().post("/tables", body).status() == 403
    expect refusal(ada.post("/tables", body)) == "409 no_threshold"
    set_threshold(5)
    expect refusal(ada.post("/tables", body)) == "409 district_not_closed"
    expect refusal(ada.post("/tables", `{"by":["sex"],"district_ids":[1]}`))
      == "409 district_not_closed"
    expect ada.post("/tables", `{"by":[]}`).status() == 400
    expect ada.post("/tables", `{"by":["sex"],"threshold":1}`).status() == 400

    _ = scenes.close_district(team.district)
    expect ada.post("/tables", body).status() == 201
    expect stored_rows() == ["x x x"]
  })
}

test "asking for a table again, in any order, gets the same one" {
  with_server(() => {
    ada = start_publishing([(2, 20), (10, 10)])
    expect ada.post("/tables", `{"by":["district","sex"]}`).status() == 201
    again = ada.post("/tables", `{"by":["sex","district"],"district_ids":[2,1,2]}`)
    expect again.status() == 200 and again.int_at("id") == 1
    expect stored_rows() == ["x x 22", "x x 20", "12 30 42"]
  })
}

test "a table is checked against those from before a restart" {
  with_server(() => {
    ada = start_publishing([(2, 20), (10, 10)])
    _ = ada.post("/tables", `{"by":["sex"]}`)
    kill()
    start([])
    _ = ada.post("/tables", `{"by":["sex"],"district_ids":[2]}`)
    expect stored_rows() == ["12 30 42", "x x 20"]
  })
}

test "of two tables published at once, the second is checked against the first" {
  with_server(() => {
    ada = start_publishing([(2, 20), (10, 10)])
    bodies = [`{"by":["sex"]}`, `{"by":["sex"],"district_ids":[2]}`]
    expect tasks.map_index(2, i => ada.post("/tables", bodies[i]).status()) == [201, 201]
    expect stored_rows() == ["12 30 42", "x x 20"] or stored_rows() == ["10 10 20", "x x 42"]
  })
}

// Adds a table of the second district, as another copy of the server would.
fn publish_elsewhere() {
  with db.Pool = db.new_pool(), Db = test_db.of_scene() {
    db.transaction(tx => {
      tx.execute(
        db.unchecked(
          "insert into publication values (1, array[2], array['sex'], 5, 1, now(), array[]::int8[])"
        )
      )
      tx.execute(
        db.unchecked("insert into publication_row values (1, 0, array[2], array[10, 10, 20])")
      )
    })
  }
}

// Asks for a table, and runs `meanwhile` once the request has seen which tables are published.
fn publish_during(analyst: TestClient, body: Str = `{"by":["sex"]}`, meanwhile: fn()) -> Reply {
  hold_up("lock table alternative", () => analyst.post("/tables", body), meanwhile)
}

test "a table is checked again if another copy publishes while it's being worked out" {
  with_server(() => {
    ada = start_publishing([(2, 20), (10, 10)])
    expect publish_during(ada, () => publish_elsewhere()).int_at("id") == 2
    expect stored_rows() == ["10 10 20", "x x 42"]
  })
}

test "a table isn't saved if its analyst was dismissed while it was being worked out" {
  with_server(() => {
    _ = start_publishing([(2, 20)])
    eve = hire("eve", :analyst)
    reply = publish_during(eve.client, () => {
      expect office().post("/accounts/{eve.id}/dismiss", "").status() == 204
    })

    expect reply.status() == 401 and stored_rows().is_empty()
  })
}

test "a table has the threshold that's set while it's being worked out" {
  with_server(() => {
    ada = start_publishing([(7, 20)])
    expect publish_during(ada, () => set_threshold(10)).status() == 201
    expect ada.get("/tables").int_at("items.size") == 1
    expect ada.get("/tables/1").int_at("threshold") == 10
    expect ada.get("/tables/1").json_at("rows.0.counts") == "[null,null,27]"
  })
}

test "a table is refused if a raised threshold covers a count that's already out" {
  with_server(() => {
    ada = start_publishing([(7, 20)])
    _ = ada.post("/tables", `{"by":["sex"]}`)
    set_threshold(10)
    expect refusal(ada.post("/tables", `{"by":["age_group"]}`)) == "409 would_disclose"
    expect stored_rows() == ["7 20 27"]
  })
}

test "a raised threshold covers a count that's left by subtracting from an earlier table" {
  with_server(() => {
    ada = start_publishing([(1, 20), (10, 10)])
    set_threshold(1)
    _ = ada.post("/tables", `{"by":["sex"]}`)
    set_threshold(10)
    _ = ada.post("/tables", `{"by":["sex"],"district_ids":[2]}`)
    expect stored_rows() == ["11 30 41", "x x 20"]

    // Lowering it again doesn't show what that table protected.
    set_threshold(1)
    _ = ada.post("/tables", `{"by":["sex"],"district_ids":[2]}`)
    expect stored_rows() == ["11 30 41", "x x 20", "x x 20"]
  })
}

// This runs once for each fault, so it starts from counts that are already closed.
test "whatever fails, a table is saved whole and once, and protects the next" {
  set_time_limit(10m)
  rows = scenes.fake_districts(2, open: [], group => {
    if group.age != :from_80 { return 0 }
    if group.district == 2 { 10 } else if group.sex == :female { 2 } else { 20 }
  })

  scenes.with_server_and_rows(rows, () => {
    ada = hire("ada", :analyst).client
    _ = simulate(() => ada.post("/tables", `{"by":["sex"]}`))
    expect ada.post("/tables", `{"by":["sex"]}`).int_at("id") == 1
    expect ada.post("/tables", `{"by":["sex"],"district_ids":[2]}`).int_at("id") == 2
    expect stored_rows() == ["12 30 42", "x x 20"]
  })
}

// ## Regions

test "region_ids stands for those regions' districts" {
  with_districts(old_women_by_district, ada => {
    make_north_and_south()
    expect ask_for(ada, `{"by":["sex"],"region_ids":[1,1]}`) == "201 1"
    expect stored_rows() == ["172 180 352"]
    expect ask_for(ada, `{"by":["sex"],"district_ids":[3,1]}`) == "200 1"
    expect ask_for(ada, `{"by":["sex"],"region_ids":[1,3]}`) == "409 region_not_closed"
    expect ada.post("/tables", `{"by":["sex"],"region_ids":[]}`).status() == 400
    expect ada.post("/tables", `{"by":["sex"],"region_ids":[1],"district_ids":[1,3]}`).status()
      == 400
  })
}

test "a new table of part of an open region needs the flag, which lifts no other refusal" {
  with_districts(old_women_by_district, open: [3], ada => {
    make_north_and_south()
    for body in [
      `{"by":["sex"],"region_ids":[1]}`,
      `{"by":["sex"],"region_ids":[1],"despite_open_regions":true}`,
      `{"by":["sex"],"district_ids":[1]}`,
      `{"by":["sex"]}`,
    ] {
      expect ask_for(ada, body) == "409 region_not_closed"
    }

    expect ask_for(ada, `{"by":["sex"],"district_ids":[1,3],"despite_open_regions":true}`)
      == "409 district_not_closed"
    expect ask_for(ada, `{"by":["sex"],"district_ids":[1],"despite_open_regions":true}`) == "201 1"
    expect ask_for(ada, `{"by":["sex"],"district_ids":[1]}`) == "200 1"
    expect ask_for(ada, `{"by":["sex"],"district_ids":[2]}`) == "201 2"
  })
}

test "a table is refused if an open region is made of its district while it's being worked out" {
  with_districts(old_women_by_district, open: [3], ada => {
    expect refusal(publish_during(ada, () => make_north_and_south())) == "409 region_not_closed"
  })
}

test "a table that's being saved can't appear after a region that it didn't know of" {
  with_districts(old_women_by_district, open: [3], ada => {
    reply = hold_up(
      each("lock table publication in share mode", "lock table alternative in share mode"),
      () => ask_for(ada, `{"by":["sex"]}`),
      () => make_region("North", [1, 3]),
    )

    expect reply == "409 region_not_closed"
  })
}

test "a table safeguards a region that's made, or closed, while it's being worked out" {
  is_made_late = each(true, false)
  with_districts(old_women_by_district + [0], open: [5], ada => {
    if not is_made_late { make_region("North", [1, 3, 5]) }
    third = `{"by":["age_group","sex"],"district_ids":[3],"despite_open_regions":true}`
    reply = publish_during(ada, third, () => {
      expect scenes.close_district(5).status() == 204
      if is_made_late { make_region("North", [1, 3, 5]) }
    })

    expect reply.status() == 201
    expect ask_for(ada, `{"by":["age_group","sex"],"region_ids":[1]}`) == "201 2"
    expect stored_rows().map(row => row.contains("x")) == [true, false]
  })
}

test "whatever fails, a table is saved together with its promise and its pin" {
  set_time_limit(10m)
  with_districts(old_women_by_district, ada => {
    make_region("North", [1, 3])
    first = `{"by":["sex"],"district_ids":[3]}`
    _ = simulate(only: [:crash], () => ada.post("/tables", first))
    expect ada.post("/tables", first).int_at("id") == 1
    expect test_db.rows("select region_id, threshold from promise") == [[some("1"), some("5")]]
    expect test_db.rows("select region_id, threshold from pin") == [[some("1"), some("5")]]
  })
}

// ## Moves

test "a table goes by a move that's made while it's being worked out" {
  with_districts(old_women_by_district, ada => {
    make_north_and_south()
    reply =
      publish_during(ada, `{"by":["region"]}`, () => { expect ask_to_move(3, to: 2) == "204" })

    expect reply.status() == 201 and stored_rows() == ["172", "533", "705"]
    expect ask_to_move(3, to: 1) == "409 region_pinned"
  })
}

test "a table that's being saved can't appear after a move that it didn't know of" {
  will_pin = each(true, false)
  with_districts(old_women_by_district, ada => {
    if not will_pin { _ = ask_for(ada, `{"by":["district"]}`) }
    make_north_and_south()
    reply = hold_up(
      each("lock table publication in share mode", "lock table pin in share mode"),
      () => ada.post("/tables", `{"by":["region"]}`),
      () => { expect ask_to_move(3, to: 2) == "204" },
    )

    expect reply.status() == 201 and stored_rows().last_items(3) == ["172", "533", "705"]
  })
}

test "a move that's being saved is refused if a table pins its region first" {
  with_districts(old_women_by_district, ada => {
    make_north_and_south()
    moved = hold_up(
      "lock table region_member in share mode",
      () => ask_to_move(3, to: 2),
      () => { expect ask_for(ada, `{"by":["region"]}`) == "201 1" },
    )

    expect moved == "409 region_pinned" and stored_rows() == ["352", "353", "705"]
  })
}

// This holds a table up after its last look at the regions.
const slow_commit: List<Sql> = [
  """
    create function wait_for_test() returns trigger language plpgsql as $$
    begin perform pg_advisory_xact_lock_shared(1); return null; end $$
    """,
  """
    create constraint trigger held after insert on publication initially deferred
    for each row execute function wait_for_test()
    """,
]

test "a move that comes as a table commits waits for it, and is refused by its pins" {
  scenes.with_server_and_rows(scenes.counted_districts(old_women_by_district) + slow_commit, () => {
    ada = hire("ada", :analyst).client
    make_north_and_south()
    (table, moved) = scenes.overlap(
      "select pg_advisory_xact_lock(1)",
      () => ask_for(ada, `{"by":["region"]}`),
      () => ask_to_move(3, to: 2),
    )

    expect table == "201 1" and moved == "409 region_pinned"
  })
}

test "of a move and a region's first table at once, the second goes by the first" {
  with_districts(old_women_by_district, ada => {
    make_north_and_south()
    (moved, table) = tasks.all(() => ask_to_move(3, to: 2), () => ask_for(ada, `{"by":["region"]}`))
    expect table == "201 1"
    expect (moved, scenes.boundaries(), stored_rows().join(" ")) is (
      "204",
      "[1] [2,3,4]",
      "172 533 705",
    ) | ("409 region_pinned", "[1,3] [2,4]", "352 353 705")
  })
}

// ## Regions that aren't in the table

// A sequence isn't rolled back, so this counts each try at saving a table.
const counting_saves: List<Sql> = [
  "create sequence saves",
  """
    create function count_save() returns trigger language plpgsql as $$
    begin perform nextval('saves'); return null; end $$
    """,
  "create trigger counted before insert on publication execute function count_save()",
]

type RegionChange = make | move | join | close

test "a table is saved at its first try, whenever and however another region is changed" {
  (change, has_own_region) = (each(RegionChange.all), each(true, false))
  lock: Sql = each(
    "lock table alternative",
    "lock table publication in share mode",
    "lock table publication_row in share mode",
    "lock table pin in share mode",
  )

  rows = scenes.counted_districts([2, 10, 0, 0, 0, 0], open: [3, 4, 5, 6]) + counting_saves
  scenes.with_server_and_rows(rows, () => {
    ada = hire("ada", :analyst).client
    make_region("West", [3, 4])
    make_region("East", [5])
    if has_own_region { make_region("North", [1, 2]) }
    reply = hold_up(
      lock,
      () => ask_for(ada, `{"by":["district","sex"]}`),
      () => match change {
        :make => make_region("Isle", [6])
        :move => { expect ask_to_move(4, to: 2) == "204" }
        :join => { expect ask_to_move(6, to: 2) == "204" }
        :close => { expect scenes.close_district(5).status() == 204 }
      },
    )

    expect reply == "201 1" and test_db.rows("select last_value from saves") == [[some("1")]]
  })
}
