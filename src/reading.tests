import keys
import random
import sql
import server/scenarios { TestClient, anonymous, kill, start }
import server/test_db
import ./attacker { find_fault }
import ./examples { drawn, plain_dimensions, random_census, random_part }
import ./layout { Cell, Row, Threshold }
import ./scenes {
  ask_for, ask_to_move, make_north_and_south, the_four, with_districts, add_district, add_homes,
  close_district, hire, office, refusal, set_threshold, start_count, start_publishing, test_keys,
  with_server,
}

with scenarios, Keys, keys.KeyChecks = test_keys()

test "a published table has its columns, its rows and its totals" {
  with_server(() => {
    ada = start_publishing([(2, 20), (10, 10)])
    _ = ada.post("/tables", `{"by":["district","sex"]}`)

    table = office().get("/tables/1")
    expect table.json_at("by") == `["district","sex"]` and table.int_at("threshold") == 5
    expect table.json_at("columns.0") == `{"age_group":null,"sex":"female"}`
    expect table.json_at("columns.2") == `{"age_group":null,"sex":null}`
    expect table.json_at("rows.0") == `{"district_ids":[1],"counts":[null,null,22]}`
    expect table.json_at("rows.2") == `{"district_ids":[1,2],"counts":[12,30,42]}`

    id = ada.post("/tables", `{"by":["age_group"]}`).int_at("id")
    expect ada.get("/tables/{id}").text_at("columns.8.age_group") == "80+"
    expect ada.get("/tables").int_at("items.size") == 2
    expect ada.get("/tables/3").status() == 404 and anonymous().get("/tables/1").status() == 401
  })
}

test "a table by region has each region's districts, then its row, and then the total" {
  with_districts(the_four, ada => {
    expect ask_for(ada, `{"by":["region"]}`) == "409 region_not_closed"
    make_north_and_south()
    expect ask_for(ada, `{"by":["sex","district","region"]}`) == "201 1"
    rows = [
      `{"level":"district","region_id":1,"district_ids":[1],"counts":[82,90,172]}`,
      `{"level":"district","region_id":1,"district_ids":[3],"counts":[90,90,180]}`,
      `{"level":"region","region_id":1,"district_ids":[1,3],"counts":[172,180,352]}`,
      `{"level":"district","region_id":2,"district_ids":[2],"counts":[83,90,173]}`,
      `{"level":"district","region_id":2,"district_ids":[4],"counts":[90,90,180]}`,
      `{"level":"region","region_id":2,"district_ids":[2,4],"counts":[173,180,353]}`,
      `{"level":"total","district_ids":[1,2,3,4],"counts":[345,360,705]}`,
    ]

    expect ada.get("/tables/1").json_at("rows") == "[{rows.join(",")}]"
    expect ask_for(ada, `{"by":["region","district","sex"],"region_ids":[2,1]}`) == "200 1"
    expect ada.post("/tables", `{"by":["region","district","sex"],"district_ids":[1,3]}`).status()
      == 400
    expect ask_for(ada, `{"by":["region","district","age_group","sex"]}`) == "201 2"

    expect ask_for(ada, `{"by":["district"],"region_ids":[1]}`) == "201 3"
    expect ada.get("/tables/3").json_at("rows.0") == `{"district_ids":[1],"counts":[172]}`
  })
}

test "a table by region leaves out an open region until it's closed" {
  with_districts(the_four, open: [3], ada => {
    make_north_and_south()
    expect ask_for(ada, `{"by":["region"]}`) == "201 1"
    expect drawn(read_table(ada, 1)) == ["353", "353"]
    expect ask_for(ada, `{"by":["region"],"region_ids":[1],"despite_open_regions":true}`)
      == "409 region_not_closed"
    expect ask_for(ada, `{"by":["sex"],"district_ids":[1],"despite_open_regions":true}`) == "201 2"

    _ = close_district(3)
    expect ask_for(ada, `{"by":["region"]}`) == "201 3"
    lines = json.decode<List<Line>>(ada.get("/tables/3").json_at("rows"))
    expect lines.map(line => line.region_id) == [1, 2, none]
  })
}

// ## Safeguarded regions

const by_district = `{"by":["district","age_group","sex"]}`
const by_region = `{"by":["region","age_group","sex"]}`

// Publishes a new table, and reads it.
fn publish(analyst: TestClient, body: Str) -> List<Row> {
  reply = analyst.post("/tables", body)
  expect reply.status() == 201
  read_table(analyst, reply.int_at("id"))
}

fn old_women(rows: [Row]) -> List<Int?> {
  wanted = Category { age_group: :from_80, sex: :female }
  rows.flat_map(row => row.cells.filter(cell => cell.category == wanted).map(cell => cell.count))
}

fn count_shown(rows: [Row]) -> Int {
  rows.sum(row => row.cells.count(cell => cell.count is not none))
}

test "a region's figures are all shown after a table of its districts, and a restart" {
  with_districts(the_four, ada => {
    make_north_and_south()
    expect old_women(publish(ada, by_district)) == [none, none, none, none, 25]
    listed = ada.get("/tables")
    expect listed.int_at("items.size") == 1 and listed.int_at("items.0.id") == 1

    kill()
    start([])
    regional = publish(ada, by_region)
    expect count_shown(regional) == 90 and old_women(regional) == [12, 13, 25]
    expect count_shown(publish(ada, `{"by":["age_group","sex"],"region_ids":[1]}`)) == 30
    expect ask_for(ada, `{"by":["age_group","sex"],"district_ids":[1,3]}`) == "200 3"
  })
}

test "a tiny region costs the total a figure, and not the safeguarded regions" {
  with_districts(the_four + [2], ada => {
    make_north_and_south()
    scenes.make_region("Isle", [5])
    rows = publish(ada, by_region)
    expect count_shown(rows[..2]) == 60 and old_women(rows) == [12, 13, none, none]
  })
}

test "a table at a higher threshold ends the promise, and isn't refused for it" {
  with_districts(the_four, ada => {
    make_north_and_south()
    _ = publish(ada, `{"by":["sex"],"district_ids":[1]}`)
    set_threshold(15)
    expect old_women(publish(ada, by_region)) == [none, none, 25]
  })
}

test "a higher threshold doesn't end the promise if no table is published at it" {
  with_districts(the_four, ada => {
    make_north_and_south()
    _ = publish(ada, `{"by":["age_group","sex"],"district_ids":[3]}`)
    set_threshold(15)
    expect ask_for(ada, by_region) == "409 would_disclose"
    set_threshold(5)
    _ = publish(ada, by_district)
    expect count_shown(publish(ada, by_region)) == 90
  })
}

test "a district that only an ended promise covered is protected afresh" {
  with_districts(the_four, ada => {
    make_north_and_south()
    _ = publish(ada, `{"by":["sex"],"district_ids":[3]}`)
    set_threshold(6)
    expect count_shown(publish(ada, `{"by":["age_group","sex"],"district_ids":[3]}`)) == 30
    set_threshold(5)
    expect drawn(publish(ada, `{"by":["sex"],"district_ids":[1]}`)) == ["82 90 172"]
    expect old_women(publish(ada, by_region)) == [none, 13, none]
  })
}

test "when a promise ends, a district keeps the alternatives that its own tables need" {
  with_districts(the_four + [20], ada => {
    make_north_and_south()
    for (threshold, district) in [(12, 3), (5, 1), (13, 5)] {
      set_threshold(threshold)
      _ = publish(ada, json.object().put("by", ["sex"]).put("district_ids", [district]).finish())
    }

    expect test_db.rows("select age_group, sex from alternative where district_id = 1")
      == [[some("from_80"), some("female")]]
  })
}

// What the last build without regions saved for a table of the four by district, age group and sex.
const published_before_regions: List<Sql> = [
  """
    insert into publication
    values (1, array[1, 2, 3, 4], array['district', 'age_group', 'sex'], 5, 1, now(), array[]::int8[])
    """,
  """
    insert into publication_row
    select 1, position, ids, young || mid || mid || mid || mid || mid || mid || mid || rest
    from (values
      (0, array[1], array[null, null, 20], array[10, 10, 20], array[null, null, 12, 82, 90, 172]),
      (1, array[2], array[null, null, 20], array[10, 10, 20], array[null, null, 13, 83, 90, 173]),
      (2, array[3], array[10, 10, 20], array[10, 10, 20], array[10, 10, 20, 90, 90, 180]),
      (3, array[4], array[10, 10, 20], array[10, 10, 20], array[10, 10, 20, 90, 90, 180]),
      (4, array[1, 2, 3, 4], array[40, 40, 80], array[40, 40, 80], array[25, 40, 65, 345, 360, 705])
    ) saved (position, ids, young, mid, rest)
    """,
  """
    insert into alternative
    select own, 'from_80', 'female', json_agg(json_build_object(
      'group', json_build_object('district', district, 'age', age, 'sex', sex),
      'people', case when (district = own) = ((age = '80+') = (sex = 'female')) then 4 - own else own - 4 end))
    from generate_series(1, 2) own, generate_series(1, 2) district,
      unnest(array['0-9', '80+']) age, unnest(array['female', 'male']) sex
    group by own
    """,
]

test "an earlier build's table is shown as before, and regions that come after it aren't safeguarded" {
  rows = scenes.counted_districts(the_four) + published_before_regions
  scenes.with_server_upgraded(:before_regions, rows, () => {
    ada = hire("ada", :analyst).client
    expect old_women(read_table(ada, 1)) == [none, none, 10, 10, 25]
    expect not ada.get("/tables/1").contains("level") and ask_for(ada, by_district) == "200 1"
    make_north_and_south()
    expect old_women(publish(ada, by_region)) == [none, none, 25]
  })
}

// ## After a move

// Districts 1 to 4 have 10, 20, 30 and 40 people in each group, unless they're open. District 5 is
// open, and in no region.
fn with_growing_districts(open: [Int], scene: fn(TestClient)) {
  rows = scenes.fake_districts(5, open + [5], group => 10 * group.district)
  scenes.with_server_and_rows(rows, () => {
    make_north_and_south()
    scene(hire("ada", :analyst).client)
  })
}

fn districts_in(rows: [Row]) -> List<List<Int>> { rows.map(row => row.districts.keys()) }

test "moving an open district closes the region that it leaves, and opens the one that it joins" {
  with_growing_districts(open: [3], ada => {
    for closed in ["false true", "true false"] {
      listed = ada.get("/regions")
      expect "{listed.json_at("items.0.is_closed")} {listed.json_at("items.1.is_closed")}" == closed
      expect ask_to_move(3, to: 2) == "204"
    }

    expect ask_for(ada, `{"by":["sex"],"region_ids":[2]}`) == "409 region_not_closed"
    rows = publish(ada, `{"by":["region"]}`)
    expect districts_in(rows) == [[1], [1]] and drawn(rows) == ["180", "180"]
  })
}

test "a table by region goes by the new boundaries" {
  with_growing_districts(open: [], ada => {
    expect ask_to_move(3, to: 2) == "204"
    rows = publish(ada, `{"by":["region","sex"]}`)
    expect districts_in(rows) == [[1], [2, 3, 4], [1, 2, 3, 4]]
    expect drawn(rows) == ["90 90 180", "810 810 1620", "900 900 1800"]
  })
}

test "after a move, a table by region is only the same as an earlier one if its regions are" {
  body = each(`{"by":["region"]}`, `{"by":["region","district"]}`)
  with_districts(the_four, ada => {
    expect ask_for(ada, `{"by":["sex"]}`) == "201 1"  // So the regions won't be pinned.
    make_north_and_south()
    expect ask_for(ada, body) == "201 2"
    first = ada.get("/tables/2").json_at("rows")

    expect ask_to_move(3, to: 2) == "204"
    expect ask_for(ada, body) == "201 3" and ask_for(ada, body) == "200 3"
    expect districts_in(read_table(ada, 3)).has([2, 3, 4])
    expect ask_for(ada, `{"by":["sex"]}`) == "200 1"
    expect ada.get("/tables/2").json_at("rows") == first

    // Now North and South have each other's first districts.
    for (district, region) in [(2, 1), (4, 1), (1, 2)] {
      expect ask_to_move(district, to: region) == "204"
    }

    expect ask_for(ada, body) == "201 4"
    for (district, region) in [(1, 1), (2, 2), (4, 2), (3, 1)] {
      expect ask_to_move(district, to: region) == "204"
    }

    expect ask_for(ada, body) == "200 2"
  })
}

test "a region's figures before and after a move don't give away the district that moved" {
  with_districts([10, 10, 2, 10], ada => {
    _ = publish(ada, `{"by":["district"]}`)
    make_north_and_south()
    expect old_women(publish(ada, by_region)) == [12, 20, 32]
    expect ask_to_move(3, to: 2) == "204"
    expect old_women(publish(ada, by_region)) == [none, none, 32]
  })
}

// ## From the doorstep to the reader

// Reads a table as anyone would, by the headings that come with it.
fn read_table(reader: TestClient, id: Int) -> List<Row> {
  reply = reader.get("/tables/{id}")
  columns = json.decode<List<Category>>(reply.json_at("columns"))
  json.decode<List<Line>>(reply.json_at("rows")).map(line => {
    expect line.counts.size == columns.size
    Row {
      districts: Set.of(line.district_ids),
      threshold: Threshold(reply.int_at("threshold")),
      cells: List.filled_by(columns.size, at => Cell {
        category: columns[at],
        count: line.counts[at],
      }),
    }
  })
}

// The other random runs of tables keep them in memory. These are stored, loaded and read back.
test "the tables that are read are true, never change, and give no small count away" (seed: u64) {
  set_time_limit(10m)
  with_server(() => {
    var rng = random.new(seed)
    truth = random_census(edit rng, 3)
    scenes.take_census(truth, 3, edit rng)

    ada = hire("ada", :analyst).client
    var seen = Map<Int, List<Row>>(), threshold = 1 + rng.below(10), lowest = threshold
    for _ in 0..5 {
      if rng.below(4) == 0 { threshold = 1 + rng.below(10) }
      lowest = min(lowest, threshold)
      set_threshold(threshold)

      (districts, by) =
        (random_part(edit rng, [1, 2, 3]), random_part(edit rng, copy plain_dimensions))
      reply =
        ada.post("/tables", json.object().put("by", by).put("district_ids", districts).finish())
      if reply.status() == 409 {
        expect refusal(reply) == "409 would_disclose" and threshold > lowest
        continue
      }

      rows = read_table(ada, reply.int_at("id"))
      apart = if by.has(:district) { districts.sorted().map(id => Set.of([id])) } else { [] }
      expect rows.map(row => copy row.districts) == apart + [Set.of(districts)]
      expect rows.all(row => row.threshold == threshold)
      expect seen.get_or_insert(reply.int_at("id"), rows) == rows
    }

    for id, rows in seen { expect read_table(office(), id) == rows }
    expect find_fault(truth, 3, seen.values().flat_map(rows => rows)) is none
  })
}
