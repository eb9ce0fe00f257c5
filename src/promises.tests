// The promises to safeguarded regions, through the real server. safeguards.tests has the runs in
// memory.
import json
import keys
import sql
import server/scenarios { kill, start }
import server/test_db
import ./examples { drawn }
import ./published { by_district, by_region, count_shown, old_women, publish, read_table }
import ./scenes {
  ask_for, hire, make_north_and_south, set_threshold, test_keys, old_women_by_district,
  with_districts,
}

with scenarios, Keys, keys.KeyChecks = test_keys()

test "a region's figures are all shown after a table of its districts, and a restart" {
  with_districts(old_women_by_district, ada => {
    make_north_and_south()
    expect old_women(publish(ada, by_district)) == [none, none, none, none, 25]
    listed = ada.get("/tables")
    expect listed.int_at("items.size") == 1 and listed.int_at("items.0.id") == 1

    kill()
    start([])
    regional = publish(ada, by_region)
    expect count_shown(regional) == 90 and old_women(regional) == [12, 13, 25]
    expect count_shown(publish(ada, `{"by":["age_group","sex"],"region_ids":[1]}`)) == 30
    expect ask_for(ada, `{"by":["age_group","sex"],"district_ids":[1,3]}`) == "200 3"
  })
}

test "a tiny region costs the total a figure, and not the safeguarded regions" {
  with_districts(old_women_by_district + [2], ada => {
    make_north_and_south()
    scenes.make_region("Isle", [5])
    rows = publish(ada, by_region)
    expect count_shown(rows[..2]) == 60 and old_women(rows) == [12, 13, none, none]
  })
}

test "a table at a higher threshold ends the promise, and isn't refused for it" {
  with_districts(old_women_by_district, ada => {
    make_north_and_south()
    _ = publish(ada, `{"by":["sex"],"district_ids":[1]}`)
    set_threshold(15)
    expect old_women(publish(ada, by_region)) == [none, none, 25]
  })
}

test "a higher threshold doesn't end the promise if no table is published at it" {
  with_districts(old_women_by_district, ada => {
    make_north_and_south()
    _ = publish(ada, `{"by":["age_group","sex"],"district_ids":[3]}`)
    set_threshold(15)
    expect ask_for(ada, by_region) == "409 would_disclose"
    set_threshold(5)
    _ = publish(ada, by_district)
    expect count_shown(publish(ada, by_region)) == 90
  })
}

test "a district that only an ended promise covered is protected afresh" {
  with_districts(old_women_by_district, ada => {
    make_north_and_south()
    _ = publish(ada, `{"by":["sex"],"district_ids":[3]}`)
    set_threshold(6)
    expect count_shown(publish(ada, `{"by":["age_group","sex"],"district_ids":[3]}`)) == 30
    set_threshold(5)
    expect drawn(publish(ada, `{"by":["sex"],"district_ids":[1]}`)) == ["82 90 172"]
    expect old_women(publish(ada, by_region)) == [none, 13, none]
  })
}

test "when a promise ends, a district keeps the alternatives that its own tables need" {
  with_districts(old_women_by_district + [20], ada => {
    make_north_and_south()
    for (threshold, district) in [(12, 3), (5, 1), (13, 5)] {
      set_threshold(threshold)
      _ = publish(ada, json.object().put("by", ["sex"]).put("district_ids", [district]).finish())
    }

    expect test_db.rows("select age_group, sex from alternative where district_id = 1")
      == [[some("from_80"), some("female")]]
  })
}

// What the last build without regions saved for a table of the four districts, by district, age
// group and sex.
const published_before_regions: List<Sql> = [
  """
    insert into publication
    values (1, array[1, 2, 3, 4], array['district', 'age_group', 'sex'], 5, 1, now(), array[]::int8[])
    """,
  """
    insert into publication_row
    select 1, position, ids, young || mid || mid || mid || mid || mid || mid || mid || rest
    from (values
      (0, array[1], array[null, null, 20], array[10, 10, 20], array[null, null, 12, 82, 90, 172]),
      (1, array[2], array[null, null, 20], array[10, 10, 20], array[null, null, 13, 83, 90, 173]),
      (2, array[3], array[10, 10, 20], array[10, 10, 20], array[10, 10, 20, 90, 90, 180]),
      (3, array[4], array[10, 10, 20], array[10, 10, 20], array[10, 10, 20, 90, 90, 180]),
      (4, array[1, 2, 3, 4], array[40, 40, 80], array[40, 40, 80], array[25, 40, 65, 345, 360, 705])
    ) saved (position, ids, young, mid, rest)
    """,
  """
    insert into alternative
    select own, 'from_80', 'female', json_agg(json_build_object(
      'group', json_build_object('district', district, 'age', age, 'sex', sex),
      'people', case when (district = own) = ((age = '80+') = (sex = 'female')) then 4 - own else own - 4 end))
    from generate_series(1, 2) own, generate_series(1, 2) district,
      unnest(array['0-9', '80+']) age, unnest(array['female', 'male']) sex
    group by own
    """,
]

test "an earlier build's table is shown as before, and regions that come after it aren't safeguarded" {
  rows = scenes.counted_districts(old_women_by_district) + published_before_regions
  scenes.with_server_upgraded(:before_regions, rows, () => {
    ada = hire("ada", :analyst).client
    expect old_women(read_table(ada, 1)) == [none, none, 10, 10, 25]
    expect not ada.get("/tables/1").contains("level") and ask_for(ada, by_district) == "200 1"
    make_north_and_south()
    expect old_women(publish(ada, by_region)) == [none, none, 25]
  })
}
