// Helpers for the tests that run the real server beside an empty database, on a simulated network
// and clock.
import json
import keys { FakeKeys }
import random
import sql
import tasks
import server/db { Db, Schema }
import server/scenarios { Reply, TestClient, as_user, wait }
import server/test_db
import ./access { Role }
import ./census { Census, Group, Sex }
import ./database
import ./main

const office_token: Str = "the office's token for tests"

// The test database accepts any client, so its password is empty.
pub fn test_keys() -> FakeKeys {
  FakeKeys.with_keys([("DATABASE_URL", "".bytes), ("OFFICE_TOKEN", office_token.bytes)])
}

pub fn with_server(scene: fn()) { test_db.run(main.main, database.Migrations.steps, scene) }

pub fn with_server_and_rows(inserts: [Sql], scene: fn()) {
  test_db.run(main.main, database.Migrations.steps, inserts: inserts, scene)
}

// The last build without each of these, and how many migrations it had.
pub table EarlierBuild | steps: Size {
  before_spacing       | 27  // It could list one home in two spacings.
  before_lookalikes    | 48  // It told invisible characters and lookalikes apart.
  before_regions       | 53
  before_moves         | 60
  before_capitals      | 69  // It could list a Turkish or Greek address again in capitals.
}

// Starts the server on rows that this build wrote.
pub fn with_server_upgraded(build: EarlierBuild, inserts: [Sql], scene: fn()) {
  test_db.run(main.main, database.Migrations.steps[..build.steps], inserts: inserts, scene)
}

// Runs `f` while another session holds the lock that this statement takes.
pub fn while_locked(lock: Sql, f: fn()) {
  var session = test_db.of_scene()
  session.idle_transaction_timeout = none
  with Db = session {
    db.transaction_no_retry(tx => {
      _ = tx.execute_and_count(db.unchecked(lock))
      f()
    })
  }
}

// Makes a call that has to wait for the lock that this statement takes, and runs `meanwhile` then.
pub fn hold_up<R: Copy + Owned>(lock: Sql, call: fn() -> R, meanwhile: fn()) -> R {
  (_, answer) = tasks.all(
    () => while_locked(lock, () => {
      wait(2s)
      expect stored("""
        select count(*) from pg_locks join pg_database on pg_database.oid = database
        where datname = current_database() and not granted
        """)
        == ["1"]
      meanwhile()
    }),
    () => {
      wait(1s)
      call()
    },
  )

  answer
}

// Starts two calls a second apart, while another session holds the lock that this statement takes.
pub fn overlap<R: Copy + Owned>(lock: Sql, first: fn() -> R, second: fn() -> R) -> (R, R) {
  (_, one, other) = tasks.all(
    () => while_locked(lock, () => wait(3s)),
    () => {
      wait(1s)
      first()
    },
    () => {
      wait(2s)
      second()
    },
  )

  (one, other)
}

pub fn with_token(name: Str, token: Str) -> TestClient {
  as_user(name).with_header("authorization", "Bearer {token}")
}

pub fn office() -> TestClient { with_token("office", office_token) }

pub data Worker { id: Int, client: TestClient }

pub fn hire(name: Str, role: Role) -> Worker {
  body = json.object().text("name", name).text("role", role.name).finish()
  id = office().post("/accounts", body).int_at("id")
  Worker {
    id,
    client: with_token(name, office().post("/accounts/{id}/token", "").text_at("token")),
  }
}

// Returns the status and the code, as in "409 dismissed".
pub fn refusal(reply: Reply) -> Text { "{reply.status()} {reply.text_at("code")}" }

// Returns the field or the query parameter that a 400 names.
pub fn refused_field(reply: Reply) -> Text? {
  if reply.status() == 400 { reply.text_at("field") } else { none }
}

// Each item of a list that the office asks for, as the JSON of these of its fields.
pub fn listed(path: Str, fields: [Str]) -> List<Text> {
  reply = office().get(path)
  List.filled_by(reply.int_at("items.size"), at => {
    fields.map(field => reply.json_at("items.{at}.{field}")).join(" ")
  })
}

// Each row of a query that has one column.
pub fn stored(query: Sql) -> List<Text> { test_db.rows(query).filter_map(columns => columns[0]) }

// Each is a district, an age group, a sex and a count.
pub fn stored_tallies() -> List<Text> {
  stored("select concat_ws(' ', district_id, age_group, sex, people) from tally").sorted()
}

pub fn add_district(name: Str) -> Int {
  office().post("/districts", json.object().text("name", name).finish()).int_at("id")
}

// Their ids start at 1.
pub fn add_districts(count: Int) {
  for id in 1..=count { expect add_district("District {id}") == id }
}

pub fn post_region(name: Str, districts: [Int]) -> Reply {
  office()
    .post("/regions", json.object().text("name", name).put("district_ids", districts).finish())
}

pub fn make_region(name: Str, districts: [Int]) {
  expect post_region(name, districts).status() == 201
}

// Returns the status, and the code too if it's a conflict.
pub fn ask_to_move(district: Int, to: Int) -> Text {
  reply = office().put("/districts/{district}/region", json.object().int("region_id", to).finish())
  if reply.status() == 409 { refusal(reply) } else { "{reply.status()}" }
}

// Each region's districts, as in "[1,3] [2,4]".
pub fn boundaries() -> Text { listed("/regions", ["district_ids"]).join(" ") }

pub fn post_homes(district: Int, lines: [Str]) -> Reply {
  office().post("/districts/{district}/addresses", json.object().put("addresses", lines).finish())
}

pub fn add_homes(district: Int, lines: [Str]) -> List<Int> {
  reply = post_homes(district, lines)
  List.filled_by(lines.size, at => reply.int_at("ids.{at}"))
}

pub data Team { sue: Worker, ann: Worker, bob: Worker, district: Int, homes: List<Int> }

// Sue supervises Ann and Bob. There's one district, and Ann has all three of its homes.
pub fn start_count() -> Team {
  district = add_district("North")
  team = Team {
    sue: hire("sue", :supervisor),
    ann: hire("ann", :enumerator),
    bob: hire("bob", :enumerator),
    district,
    homes: add_homes(district, ["1 High St", "2 High St", "3 High St"]),
  }

  expect team.assign(team.ann, team.homes).status() == 204
  team
}

pub fn Team.assign(self, to: Worker, homes: [Int]) -> Reply {
  body = json.object().int("enumerator_id", to.id).put("address_ids", homes).finish()
  @sue.client.post("/assignments", body)
}

pub fn Worker.visit(self, home: Int) -> Reply {
  @client.post("/addresses/{home}/visits", `{"outcome":"no_answer"}`)
}

pub data Person is json.Json { name: Text, age: Int, sex: Sex }

data Household is json.Json { headcount: Int, occupants: List<Person>, replaces: Int? }

// The headcount is right unless one is given.
pub fn Worker.send_return(
  self,
  home: Int,
  occupants: List<Person>,
  replaces: Int? = none,
  headcount: Int? = none,
) -> Reply {
  household = Household { headcount: headcount else occupants.size, occupants, replaces }
  @client.post("/addresses/{home}/return", json.encode(household))
}

// The same, where names don't matter. Each person is an age and a sex.
pub fn Worker.submit(
  self,
  home: Int,
  people: [(Int, Sex)],
  replaces: Int? = none,
  headcount: Int? = none,
) -> Reply {
  occupants = people.map(((age, sex)) => Person { name: "Resident", age, sex })
  @send_return(home, occupants, replaces, headcount)
}

pub fn close_district(id: Int) -> Reply {
  office().post("/districts/{id}/close?despite_missing_returns=true&despite_no_addresses=true", "")
}

pub fn set_threshold(threshold: Int) {
  expect office().put("/threshold", json.object().int("threshold", threshold).finish()).status()
    == 204
}

// Counts and closes a district for each pair, of its women and its men, who are all 30. Sets the
// threshold to 5, and returns an analyst.
pub fn start_publishing(districts: [(Size, Size)]) -> TestClient {
  team = start_count()
  for index, (women, men) in districts {
    district = if index == 0 { team.district } else { add_district("District {index}") }
    homes = add_homes(district, ["{index} Long Lane"])
    _ = team.assign(team.ann, homes)
    people = List.filled(women, (30, Sex.female)) + List.filled(men, (30, Sex.male))
    expect team.ann.submit(homes[0], people).status() == 201
    expect close_district(district).status() == 204
  }

  set_threshold(5)
  hire("ada", :analyst).client
}

// Starts with a district for each of these counts of women of 80+, which has 10 people in every
// other group. All but the `open` ones are closed, and those have nobody. The threshold is 5, and
// the scene is given an analyst.
pub fn with_districts(old_women: [Int], open: [Int] = [], scene: fn(TestClient)) {
  with_server_and_rows(
    counted_districts(old_women, open),
    () => scene(hire("ada", :analyst).client),
  )
}

// The rows that `with_districts` starts with.
pub fn counted_districts(old_women: [Int], open: [Int] = []) -> List<Sql> {
  fake_districts(old_women.size, open, group => {
    if group.age == :from_80 and group.sex == :female { old_women[group.district - 1] } else { 10 }
  })
}

// Adds so many districts, and sets the threshold to 5. All but the `open` ones are closed, with
// these people in each group. The rules would refuse those tallies, since they have no households.
pub fn fake_districts(count: Size, open: [Int], people_in: fn(Group) -> Int) -> List<Sql> {
  groups = List
    .filled_by(count, at => at + 1)
    .filter(id => not open.has(id))
    .flat_map(id => census.groups_in(id))
    .filter(group => people_in(group) > 0)
  [
    """
      insert into district (name, is_closed)
      select 'D' || n, n <> all({open}::int8[]) from generate_series(1, {count}::int8) n
      """,
    "alter table tally disable trigger user",
    """
      insert into tally select * from unnest(
        {groups.map(group => group.district)}::int8[], {groups.map(group => group.age)}::text[],
        {groups.map(group => group.sex)}::text[], {groups.map(people_in)}::int8[])
      """,
    "alter table tally enable trigger user",
    "insert into threshold (value, set_by) values (5, 1)",
  ]
}

// The women of 80+ in districts 1 to 4, for `with_districts`. Each of North and South has one of
// the two small counts.
pub const old_women_by_district: List<Int> = [2, 3, 10, 10]

pub fn make_north_and_south() {
  make_region("North", [1, 3])
  make_region("South", [2, 4])
}

// Returns the status and the table's id or the refusal's code, as in "201 1".
pub fn ask_for(analyst: TestClient, body: Str) -> Text {
  reply = analyst.post("/tables", body)
  if reply.status() < 300 { "{reply.status()} {reply.int_at("id")}" } else { refusal(reply) }
}

// Sends in each district's people as one household, and closes it. The districts' ids start at 1.
pub fn take_census(truth: Census, district_count: Int, edit rng: random.Rng) {
  team = start_count()
  for district in 1..=district_count {
    if district > 1 { expect add_district("District {district}") == district }
    var people = List<(Int, Sex)>()
    for group, count in truth.people {
      if group.district != district { continue }
      for _ in 0..count {
        people.push(
          (if rng.below(2) == 0 { group.age.youngest } else { group.age.oldest }, group.sex)
        )
      }
    }

    homes = add_homes(district, ["{district} Long Lane"])
    _ = team.assign(team.ann, homes)
    expect team.ann.submit(homes[0], people).status() == 201
    expect close_district(district).status() == 204
  }
}
