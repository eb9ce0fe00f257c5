import keys
import random
import server/scenarios { anonymous }
import ./attacker { find_fault }
import ./examples { drawn, plain_dimensions, random_census, random_part }
import ./layout { Row }
import ./published { read_table }
import ./scenes {
  ask_for, close_district, hire, make_north_and_south, office, refusal, set_threshold,
  start_publishing, test_keys, old_women_by_district, with_districts, with_server,
}

with scenarios, Keys, keys.KeyChecks = test_keys()

test "a published table has its columns, its rows and its totals" {
  with_server(() => {
    ada = start_publishing([(2, 20), (10, 10)])
    _ = ada.post("/tables", `{"by":["district","sex"]}`)

    table = office().get("/tables/1")
    expect table.json_at("by") == `["district","sex"]` and table.int_at("threshold") == 5
    expect table.json_at("columns.0") == `{"age_group":null,"sex":"female"}`
    expect table.json_at("columns.2") == `{"age_group":null,"sex":null}`
    expect table.json_at("rows.0") == `{"district_ids":[1],"counts":[null,null,22]}`
    expect table.json_at("rows.2") == `{"district_ids":[1,2],"counts":[12,30,42]}`

    id = ada.post("/tables", `{"by":["age_group"]}`).int_at("id")
    expect ada.get("/tables/{id}").text_at("columns.8.age_group") == "80+"
    expect ada.get("/tables").int_at("items.size") == 2
    expect ada.get("/tables/3").status() == 404 and anonymous().get("/tables/1").status() == 401
  })
}

test "a table by region has each region's districts, then its row, and then the total" {
  with_districts(old_women_by_district, ada => {
    expect ask_for(ada, `{"by":["region"]}`) == "409 region_not_closed"
    make_north_and_south()
    expect ask_for(ada, `{"by":["sex","district","region"]}`) == "201 1"
    rows = [
      `{"level":"district","region_id":1,"district_ids":[1],"counts":[82,90,172]}`,
      `{"level":"district","region_id":1,"district_ids":[3],"counts":[90,90,180]}`,
      `{"level":"region","region_id":1,"district_ids":[1,3],"counts":[172,180,352]}`,
      `{"level":"district","region_id":2,"district_ids":[2],"counts":[83,90,173]}`,
      `{"level":"district","region_id":2,"district_ids":[4],"counts":[90,90,180]}`,
      `{"level":"region","region_id":2,"district_ids":[2,4],"counts":[173,180,353]}`,
      `{"level":"total","district_ids":[1,2,3,4],"counts":[345,360,705]}`,
    ]

    expect ada.get("/tables/1").json_at("rows") == "[{rows.join(",")}]"
    expect ask_for(ada, `{"by":["region","district","sex"],"region_ids":[2,1]}`) == "200 1"
    expect ada.post("/tables", `{"by":["region","district","sex"],"district_ids":[1,3]}`).status()
      == 400
    expect ask_for(ada, `{"by":["region","district","age_group","sex"]}`) == "201 2"

    expect ask_for(ada, `{"by":["district"],"region_ids":[1]}`) == "201 3"
    expect ada.get("/tables/3").json_at("rows.0") == `{"district_ids":[1],"counts":[172]}`
  })
}

test "a table by region leaves out an open region until it's closed" {
  with_districts(old_women_by_district, open: [3], ada => {
    make_north_and_south()
    expect ask_for(ada, `{"by":["region"]}`) == "201 1"
    expect drawn(read_table(ada, 1)) == ["353", "353"]
    expect ask_for(ada, `{"by":["region"],"region_ids":[1],"despite_open_regions":true}`)
      == "409 region_not_closed"
    expect ask_for(ada, `{"by":["sex"],"district_ids":[1],"despite_open_regions":true}`) == "201 2"

    _ = close_district(3)
    expect ask_for(ada, `{"by":["region"]}`) == "201 3"
    lines = json.decode<List<Line>>(ada.get("/tables/3").json_at("rows"))
    expect lines.map(line => line.region_id) == [1, 2, none]
  })
}

// ## From the doorstep to the reader

// The other random runs of tables keep them in memory. These are stored, loaded and read back.
test "the tables that are read are true, never change, and give no small count away" (seed: u64) {
  set_time_limit(10m)
  with_server(() => {
    var rng = random.new(seed)
    truth = random_census(edit rng, 3)
    scenes.take_census(truth, 3, edit rng)

    ada = hire("ada", :analyst).client
    var seen = Map<Int, List<Row>>(), threshold = 1 + rng.below(10), lowest = threshold
    for _ in 0..5 {
      if rng.below(4) == 0 { threshold = 1 + rng.below(10) }
      lowest = min(lowest, threshold)
      set_threshold(threshold)

      (districts, by) =
        (random_part(edit rng, [1, 2, 3]), random_part(edit rng, copy plain_dimensions))
      reply =
        ada.post("/tables", json.object().put("by", by).put("district_ids", districts).finish())
      if reply.status() == 409 {
        expect refusal(reply) == "409 would_disclose" and threshold > lowest
        continue
      }

      rows = read_table(ada, reply.int_at("id"))
      apart = if by.has(:district) { districts.sorted().map(id => Set.of([id])) } else { [] }
      expect rows.map(row => copy row.districts) == apart + [Set.of(districts)]
      expect rows.all(row => row.threshold == threshold)
      expect seen.get_or_insert(reply.int_at("id"), rows) == rows
    }

    for id, rows in seen { expect read_table(office(), id) == rows }
    expect find_fault(truth, 3, seen.values().flat_map(rows => rows)) is none
  })
}
