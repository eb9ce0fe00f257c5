import keys
import sql
import server/scenarios
import ./scenes {
  ask_for, boundaries, ask_to_move, make_north_and_south, make_region, set_threshold, test_keys,
  old_women_by_district, with_districts,
}

with scenarios, Keys, keys.KeyChecks = test_keys()

// Each is a region and a threshold, as in "1 at 5".
fn stored_pins() -> List<Text> {
  scenes.stored("select region_id || ' at ' || threshold from pin order by region_id")
}

test "a table pins a closed region, whatever its counts, until there's one at a higher threshold" {
  with_districts([2, 20, each(1, 10), 20], ada => {
    make_north_and_south()
    for (threshold, body, pins) in [
      (5, `{"by":["sex"],"district_ids":[3]}`, "1 at 5"),
      (3, `{"by":["sex"]}`, "1 at 5, 2 at 3"),
      (5, `{"by":["district"]}`, "1 at 5"),
    ] {
      set_threshold(Int(threshold))
      expect ada.post("/tables", body).status() == 201 and stored_pins().join(", ") == pins
    }
  })
}

test "a region isn't pinned if it was open at its first table, or was made after it" {
  with_districts(old_women_by_district, open: [3], ada => {
    make_region("North", [1, 3])
    expect ask_for(ada, `{"by":["sex"],"despite_open_regions":true}`) == "201 1"
    _ = scenes.close_district(3)
    make_region("South", [2, 4])
    expect ask_for(ada, `{"by":["region"]}`) == "201 2" and stored_pins().is_empty()
  })
}

test "an upgrade pins each region that an earlier build could have safeguarded" {
  // Each region has the district with its own id, and region 4 also has the open district 7.
  published: List<Sql> = [
    """
      insert into publication values (1, array[1], array['sex'], 6, 1, now(), array[]::int8[], false)
      """,
    """
      with made as (insert into region (name) select 'R' || n from generate_series(1, 6) n)
      insert into region_member values (1, 1), (2, 2), (3, 3), (4, 4), (5, 5), (6, 6), (7, 4)
      """,
    """
      insert into publication
      select id, districts, array['sex'], threshold, 1, now(), array[]::int8[], true
      from (values (2, array[2], 4), (3, array[1, 3, 4], 5), (4, array[2, 3, 5], 3), (5, array[3], 3))
        tables (id, districts, threshold)
      """,
  ]

  rows = scenes.counted_districts([10, 10, 10, 10, 2, 10, 0], open: [7]) + published
  scenes.with_server_upgraded(:before_moves, rows, () => {
    expect stored_pins() == ["3 at 5", "5 at 3"]
  })
}

// North is only safeguarded with 10 women of 80+ in district 3, and the replies mustn't tell.
test "no district leaves or joins a pinned region, until a table at a higher threshold" {
  with_districts([2, 10, each(1, 10), 10, 10], ada => {
    make_north_and_south()
    expect ask_for(ada, `{"by":["sex"],"district_ids":[1]}`) == "201 1"
    for (district, region) in [(1, 2), (3, 2), (2, 1), (5, 1)] {
      expect ask_to_move(district, to: region) == "409 region_pinned"
    }

    expect ask_to_move(3, to: 1) == "204" and boundaries() == "[1,3] [2,4]"
    expect ask_to_move(5, to: 2) == "204"

    set_threshold(6)
    expect ask_to_move(3, to: 2) == "409 region_pinned"
    expect ask_for(ada, `{"by":["sex"],"district_ids":[1]}`) == "201 2"
    expect ask_to_move(3, to: 2) == "204" and boundaries() == "[1] [2,3,4,5]"
  })
}
