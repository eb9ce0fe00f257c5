// No route should be able to break these rules, so the tests send their own statements.
import keys
import sql
import server/db { Db }
import server/scenarios
import server/test_db
import ./scenes {
  add_district, add_homes, close_district, office, start_count, start_publishing, test_keys,
  with_server,
}

with scenarios, Keys, keys.KeyChecks = test_keys()

// Returns why the database refuses to commit the statements, or none if it commits them.
fn refusal_of(statements: [Sql]) -> Text? {
  with db.Pool = db.new_pool(), Db = test_db.of_scene() {
    db.transaction(tx => {
      for statement in statements { tx.execute(db.unchecked(statement)) }
    }) catch e {
      return "{e.detail()}"
    }
  }

  none
}

// Returns whether the statement is refused because of this rule or constraint.
fn breaks(rule: Str, statement: Sql) -> Bool {
  refusal_of([statement]) is some(why) and why.contains(rule)
}

test "the database keeps a visited home with its enumerator" {
  with_server(() => {
    team = start_count()
    (home, bob) = (team.homes[0], team.bob.id)
    _ = team.ann.visit(home)
    expect breaks(
      "visited_home_stays",
      "update address set enumerator_id = {bob} where id = {home}",
    )
    expect breaks(
      "visit_by_enumerator",
      "insert into visit (address_id, enumerator_id, outcome) values ({home}, {bob}, 'refused')",
    )
  })
}

test "the database refuses a return from another enumerator, or with the wrong headcount" {
  with_server(() => {
    team = start_count()
    (home, ann, bob) = (team.homes[0], team.ann.id, team.bob.id)
    expect breaks(
      "return_by_enumerator",
      "insert into household_return values ({home}, 1, {bob}, 0)",
    )
    expect breaks("headcount_matches", "insert into household_return values ({home}, 1, {ann}, 1)")

    _ = team.ann.submit(home, [(30, :male)])
    expect breaks("headcount_matches", "delete from occupant")
    expect breaks(
      "headcount_matches",
      "insert into occupant values ({home}, 1, 1, 'Ida', 34, 'female')",
    )
    expect breaks(
      "household_return_pkey",
      "insert into household_return values ({home}, 1, {ann}, 0)",
    )
  })
}

test "the database counts the latest revision, and lets none be edited" {
  with_server(() => {
    team = start_count()
    _ = team.ann.submit(team.homes[0], [(30, :male)])
    _ = team.ann.submit(team.homes[0], [], replaces: 1)
    expect breaks("latest_return_counts", "update address set revision = 1 where revision = 2")
    expect breaks("return_is_final", "update household_return set made_at = now()")
    expect breaks("occupant_is_final", "update occupant set age = 31")
  })
}

test "the database only closes a district with the right tally, and then keeps it as it is" {
  with_server(() => {
    team = start_count()
    _ = team.ann.submit(team.homes[0], [(30, :male)])
    expect breaks("tally_matches_headcounts", "update district set is_closed = true")

    _ = close_district(team.district)
    expect breaks("closing_is_final", "update district set is_closed = false")
    expect breaks("tally_is_final", "update tally set people = 2")
    expect breaks("closed_address_is_final", "update address set is_struck_off = true")
  })
}

test "the database keeps a published table as it is" {
  with_server(() => {
    _ = start_publishing([(2, 20)]).post("/tables", `{"by":["sex"]}`)
    expect breaks("publication_is_final", "update publication set threshold = 1")
    expect breaks("published_row_is_final", "update publication_row set counts = array[2, 20, 22]")
    expect breaks("published_row_is_kept", "delete from publication_row")
  })
}

// Each statement leaves the headcounts and the references right, so only its own rule stops it.
test "the database deletes nothing that has been recorded" {
  with_server(() => {
    team = start_count()
    empty = add_district("Empty")
    unassigned = add_homes(team.district, ["4 High St"])[0]
    _ = team.ann.submit(team.homes[0], [])
    _ = team.ann.submit(team.homes[0], [(30, :male)], replaces: 1)
    expect breaks("district_is_kept", "delete from district where id = {empty}")
    expect breaks("address_is_kept", "delete from address where id = {unassigned}")
    expect breaks("assignment_is_kept", "delete from assignment")
    expect breaks("visit_is_kept", "delete from visit")
    expect breaks("return_is_kept", "delete from household_return where revision = 1")
    expect breaks(
      "occupant_is_kept",
      """
        with gone as (delete from occupant returning address_id, revision)
        insert into occupant select address_id, revision, 1, 'Ida', 34, 'female' from gone
        """,
    )

    _ = close_district(team.district)
    expect breaks("tally_is_kept", "delete from tally")
  })
}

test "the database keeps an address as it was listed, with its history" {
  with_server(() => {
    team = start_count()
    (south, home, struck) = (add_district("South"), team.homes[0], team.homes[2])
    _ = team.ann.submit(home, [(30, :male)])
    _ = office().post("/addresses/{struck}/strike-off", "")
    expect breaks("visit_is_final", "update visit set address_id = {team.homes[1]}")
    expect breaks("assignment_is_final", "update assignment set enumerator_id = {team.bob.id}")
    expect breaks(
      "striking_off_is_final",
      "update address set is_struck_off = false where id = {struck}",
    )

    edits: [Sql] = [
      "update address set line = '9 Low Rd' where id = {home}",
      "update address set line_key = '9 low rd' where id = {home}",
      "update address set address_key = null where id = {home}",
    ]

    for statement in edits { expect breaks("address_stays_as_listed", statement) }
    _ = close_district(team.district)
    expect breaks(
      "address_stays_as_listed",
      "update address set district_id = {south} where id = {home}",
    )
  })
}

test "the database only closes a district whose tallies are right for each age group and sex" {
  with_server(() => {
    team = start_count()
    _ = team.ann.submit(team.homes[0], [(9, :male), (10, :male), (10, :male), (95, :female)])
    (boy, teens, woman) = ("from_0_to_9 male 1", "from_10_to_19 male 2", "from_80 female 1")
    for wrong in [
      [boy, teens, "from_80 male 1"],
      [boy, teens, "from_70_to_79 female 1"],
      ["from_0_to_9 male 2", "from_10_to_19 male 1", woman],
    ] {
      expect refusal_to_close(team.district, wrong) is some(why)
        and why.contains("tallies_match_occupants")
    }

    expect refusal_to_close(team.district, [boy, teens, woman]) is none
  })
}

// Each tally is an age group, a sex and a count.
fn refusal_to_close(district: Int, tallies: [Str]) -> Text? {
  refusal_of([
    """
      insert into tally select {district}, part[1], part[2], part[3]::bigint
      from unnest({tallies}::text[]) line, string_to_array(line, ' ') part
      """,
    "update district set is_closed = true where id = {district}",
  ])
}

test "the database adds nothing to a closed district, and no tally to an open one" {
  with_server(() => {
    team = start_count()
    (north, home, ann) = (team.district, team.homes[0], team.ann.id)
    expect breaks(
      "no_tally_before_closing",
      "insert into tally values ({north}, 'from_80', 'male', 1)",
    )

    _ = close_district(north)
    expect breaks(
      "no_tally_after_closing",
      "insert into tally values ({north}, 'from_80', 'male', 1)",
    )
    expect breaks(
      "no_address_after_closing",
      "insert into address (district_id, line, line_key) values ({north}, '4 High St', '4 high st')",
    )

    expect breaks(
      "latest_return_counts",
      "insert into household_return values ({home}, 1, {ann}, 0)",
    )
    expect breaks(
      "closed_address_is_final",
      """
        with added as (insert into household_return values ({home}, 1, {ann}, 0))
        update address set revision = 1 where id = {home}
        """,
    )
  })
}

test "a build that knows nothing of linked districts can't publish" {
  with_server(() => {
    without_cover: Sql = "insert into publication values (1, array[1], array['sex'], 5, 1, now())"
    with_cover: Sql =
      "insert into publication values (1, array[1], array['sex'], 5, 1, now(), array[2])"
    expect refusal_of([without_cover]) is not none
    expect refusal_of([with_cover]) is none
  })
}

test "the database keeps a district in one region, and a district in each region" {
  with_server(() => {
    for name in ["North", "South"] { scenes.make_region(name, [add_district(name)]) }
    expect breaks("region_member_pkey", "insert into region_member values (1, 2)")
    expect breaks("region_keeps_a_district", "update region_member set region_id = 2")
    expect breaks("member_is_kept", "delete from region_member")
    expect breaks(
      "member_keeps_its_district",
      "update region_member set district_id = {add_district("Isle")} where district_id = 1",
    )
  })
}

test "the database lets no district leave or join a pinned region" {
  scenes.with_districts(scenes.old_women_by_district + [10], ada => {
    scenes.make_north_and_south()
    _ = ada.post("/tables", `{"by":["sex"],"region_ids":[1]}`)
    expect breaks(
      "no_move_if_pinned",
      "update region_member set region_id = 2 where district_id = 3",
    )
    expect breaks(
      "no_move_if_pinned",
      "update region_member set region_id = 1 where district_id = 4",
    )
    expect breaks("no_joining_if_pinned", "insert into region_member values (5, 1)")
  })
}

test "a build that knows nothing of regions can publish until there's one" {
  has_region = each(false, true)
  with_server(() => {
    if has_region { scenes.make_region("North", [add_district("North")]) }
    as_before: Sql =
      "insert into publication values (1, array[1], array['sex'], 5, 1, now(), array[2])"
    expect if has_region {
      breaks("publisher_knows_regions", as_before)
    } else {
      refusal_of([as_before]) is none
    }
  })
}

test "a build that knows nothing of pins can publish until there's a region" {
  with_server(() => {
    as_before: Sql = """
      insert into publication
      select count(*) + 1, array[1], array['sex'], 5, 1, now(), array[2], true from publication
      """

    expect refusal_of([as_before]) is none
    scenes.make_region("North", [add_district("North")])
    expect breaks("table_pins_its_regions", as_before)
  })
}
