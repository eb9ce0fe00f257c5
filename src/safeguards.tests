import json
import keys
import random
import server/scenarios
import ./attacker { find_fault, find_new_leak }
import ./examples { census_of, drawn, plain_dimensions, random_part, regions_of }
import ./layout { Dimension }
import ./memory { Archive }
import ./scenes
import ./suppression

// Each district has so many girls under 10, and 20 people in every other group.
fn with_girls(girls: [Size]) -> Census {
  twenties = List.filled(9, Size(20))
  census_of(girls.map(count => ([count] + twenties[1..], copy twenties)))
}

fn girls_in(rows: [Row]) -> List<Int?> { rows.map(row => row.cells[0].count) }

test "a region is safeguarded if it just reaches the threshold, and not if it's short or open" {
  (girls, is_closed, shown) =
    each<(Size, Bool, Int?)>((5, true, none), (4, true, 20), (5, false, 20))
  var archive = Archive { truth: with_girls([girls, 0]), regions: regions_of([[1, 2]]) }
  archive.regions[0].is_closed = is_closed
  archive.truth.people[Group { district: 2, age: :from_80, sex: :male }] = 1

  // The first district's old men would give away the second's, if the region's were ever shown.
  expect archive.publish([1], [:age_group, :sex])[0].cells[25].count == shown
}

test "a promise outlasts a lower threshold, and ends for good with any table at a higher one" {
  var archive = Archive { truth: with_girls([4, 20, 20]), regions: regions_of([[1, 2]]) }
  for threshold in [5, 2, 5] {
    expect girls_in(archive.publish([2], [:age_group, :sex], threshold)) == [none]
  }

  _ = archive.publish([3], [:sex], threshold: 6)
  expect girls_in(archive.publish([2], [:age_group, :sex])) == [20]
}

test "a promise doesn't link a region's districts, so it refuses no table that raises the threshold" {
  var archive = Archive { truth: with_girls([7, 20]), regions: regions_of([[1, 2]]) }
  expect girls_in(archive.publish([1], [:age_group, :sex])) == [7]
  expect girls_in(archive.publish([2], [:age_group, :sex], threshold: 10)) == [20]
}

// This is the exception in rule 13 of NOTES.md.
test "a promised row isn't shown at a threshold that would make what it gives away small" {
  var archive = Archive { truth: with_girls([20, 4]), regions: regions_of([[1], [2]]) }
  _ = archive.publish([1], [:sex], threshold: 10)
  expect girls_in(archive.publish([1, 2], [:age_group, :sex], threshold: 3)) == [24]
  expect archive.publish([1], [:age_group, :sex], threshold: 10).is_empty()
  expect girls_in(archive.publish([1], [:age_group, :sex], threshold: 3)) == [20]
}

test "a district in no region keeps its population, though it has nobody to pair with" {
  ones = List.filled(9, Size(1))
  var archive = Archive { truth: with_girls([20, 20]), regions: regions_of([[2]]) }
  for group, count in census_of([(ones, ones)]).people { archive.truth.people[group] = count }
  rows = archive.publish([1, 2], [:district, :age_group], threshold: 10)
  expect rows.map(row => row.cells[9].count) == [18, 360, 378]
}

test "a tiny district costs its region one more population at most, though no other has every kind" {
  (tens, nobody) = (List.filled(9, Size(10)), List<Size>())
  (people, expected) = each((Size(4), "x 90 90 x 187"), (Size(9), "x x 90 9 192"))
  truth = census_of([([3], []), (tens, nobody), (nobody, tens), ([people], [])])
  var archive = Archive { truth, regions: regions_of([[1, 2, 3, 4]]) }
  expect drawn(archive.publish([1, 2, 3, 4], [:district])).join(" ") == expected
}

test "a district that an ended promise drew on can be safeguarded in another region" {
  var archive = Archive { truth: with_girls([2, 20, 20, 20]), regions: regions_of([[1, 3], [2]]) }
  _ = archive.publish([1], [:age_group, :sex])
  _ = archive.publish([4], [:sex], threshold: 6)
  expect archive.move(3, to: 2) is none

  // The first district's alternative still takes its girls from the third.
  expect girls_in(archive.publish([2], [:age_group, :sex])) == [20]
  expect girls_in(archive.publish([1, 2, 3], [:region, :age_group, :sex])) == [none, 40, none]
}

// ## Random runs

// Each district has up to its own number in each group, so some are tiny and some have gaps.
fn rural_census(edit rng: random.Rng, district_count: Size) -> Census {
  var truth = Census {}
  for district in 1..=district_count {
    (least, spread) = (rng.below(2) * rng.below(9), 1 + rng.below(8))
    for group in census.groups_in(district) { truth.people[group] = least + rng.below(spread) }
  }

  truth
}

// There are up to two regions, and a district may be in neither.
fn random_archive(edit rng: random.Rng, district_count: Size) -> Archive {
  var members = List.filled(3, List<Int>())
  for id in 1..=district_count { members[rng.below(5) / 2].push(id) }
  regions = regions_of(members[..2].filter(ids => not ids.is_empty()))
  Archive { truth: rural_census(edit rng, district_count), regions }
}

fn random_request(
  edit rng: random.Rng,
  regions: [Region],
  district_count: Size,
) -> (List<Int>, List<Dimension>) {
  by = random_part(edit rng, copy plain_dimensions)
  if regions.is_empty() or rng.below(2) == 0 {
    return (random_part(edit rng, List.filled_by(district_count, at => at + 1)), by)
  }

  districts = random_part(edit rng, copy regions).flat_map(region => copy region.district_ids)
  (districts, if rng.below(2) == 0 { by + [Dimension.region] } else { by })
}

// The promises as NOTES.md words them. Each promised region has its first table's threshold.
data Model { promised: Map<Int, Int> = Map(), published: Set<Int> = Set() }

fn Model.record(edit self, archive: Archive, districts: [Int], threshold: Int) {
  @promised.retain((_, first) => first >= threshold)
  for region in archive.regions {
    if region.district_ids.any(id => @published.has(id)) { continue }
    if not districts.any(id => region.district_ids.has(id)) { continue }
    is_large = census.groups_in(0).all(kind => {
      region.district_ids.sum(district => archive.truth.people[Group { ..kind, district }])
        >= threshold
    })

    if is_large { @promised[region.id] = threshold }
  }

  @published.extend(districts)
}

fn Model.safeguarded(self, regions: [Region]) -> List<Region> {
  regions.filter(region => @promised.has(region.id))
}

fn adds_up_only(row: Row, regions: [Region]) -> Bool {
  inside = regions.filter(region => region.district_ids.all(id => row.districts.has(id)))
  inside.sum(region => region.district_ids.size) == row.districts.size
}

test "no run of tables hides a promised figure, or gives a small count away" (
  seed: u64,
  is_threshold_fixed: Bool,
) {
  set_time_limit(120s)
  var rng = random.new(seed), model = Model {}
  var archive = random_archive(edit rng, 5)
  var threshold = Threshold(1 + rng.below(8)), lowest = threshold
  for _ in 0..7 {
    if not is_threshold_fixed and rng.below(2) == 0 { threshold = 1 + rng.below(8) }
    lowest = min(lowest, threshold)
    (districts, by) = random_request(edit rng, archive.regions, 5)
    rows = archive.publish(districts, by, threshold)
    if rows.is_empty() {
      expect threshold > lowest
      continue
    }

    model.record(archive, districts, threshold)
    safeguarded = model.safeguarded(archive.regions)
    expect archive.promises.map(promise => promise.region.id).sorted()
      == safeguarded.map(region => region.id)
    expect not drawn(rows.filter(row => adds_up_only(row, safeguarded))).join(" ").contains("x")
  }

  expect find_fault(archive.truth, 5, archive.rows) is none
}

// Tables are often of one district, so that regions are still new when a promise has ended.
test "no run of moves and tables hides a promised figure, or gives a small count away" (seed: u64) {
  set_time_limit(120s)
  var rng = random.new(seed), model = Model {}
  var archive = Archive {
    truth: rural_census(edit rng, 6),
    regions: regions_of([[1, 2, 3], [4], [5]]),
  }

  var threshold = Threshold(1 + rng.below(8)), lowest = threshold
  for turn in 0..7 {
    before = model.safeguarded(archive.regions)
    for _ in 0..2 { _ = archive.move(1 + rng.below(6), to: 1 + rng.below(3)) }
    expect model.safeguarded(archive.regions) == before

    if rng.below(2) == 0 { threshold = 1 + rng.below(8) }
    lowest = min(lowest, threshold)
    (districts, by) = if turn < 4 and rng.below(4) > 0 {
      (List.filled(1, 1 + rng.below(6)), random_part(edit rng, copy plain_dimensions))
    } else {
      random_request(edit rng, archive.regions, 6)
    }

    rows = archive.publish(districts, by, threshold)
    if rows.is_empty() {
      expect threshold > lowest
      continue
    }

    model.record(archive, districts, threshold)
    safeguarded = model.safeguarded(archive.regions)
    expect archive.promises.map(promise => copy promise.region).sorted_by(region => region.id)
      == safeguarded
    expect not drawn(rows.filter(row => adds_up_only(row, safeguarded))).join(" ").contains("x")
  }

  expect find_fault(archive.truth, 6, archive.rows) is none
}

test "with regions too, no table gives away a count below its threshold" (seed: u64) {
  set_time_limit(120s)
  var rng = random.new(seed)
  var archive = random_archive(edit rng, 3)
  for _ in 0..5 {
    earlier = copy archive.rows
    (districts, by) = random_request(edit rng, archive.regions, 3)
    rows = archive.publish(districts, by, 1 + 3 * rng.below(3))
    expect rows.is_empty() or find_new_leak(archive.truth, 3, earlier, rows) is none
  }
}

test "unless the threshold is lowered, a table that's refused would be without promises too" (
  seed: u64,
) {
  set_time_limit(120s)
  var rng = random.new(seed), threshold = 1
  var archive = random_archive(edit rng, 6)
  for turn in 0..5 {
    threshold += rng.below(3)
    (some_districts, _) = random_request(edit rng, archive.regions, 6)
    (districts, by) =
      (some_districts.first_items(1 + 2 * turn), random_part(edit rng, copy plain_dimensions))
    if archive.publish(districts, by, threshold).is_empty() {
      table = Layout { districts: districts.sorted(), by, threshold }
      expect suppression.protect(archive.truth, archive.rows, archive.known, table, made: [])
        is none
    }
  }
}

test "a district's population is shown, unless its safeguarded region has a tiny one" (seed: u64) {
  var rng = random.new(seed)
  var archive = random_archive(edit rng, 6)
  threshold = 1 + rng.below(10)
  tiny = List
    .filled_by(6, at => at + 1)
    .filter(id => census.groups_in(id).sum(group => archive.truth.count(group)) < threshold)
  for _ in 0..5 {
    (districts, by) = random_request(edit rng, archive.regions, 6)
    rows = archive.publish(districts, by, threshold)
    for promise in archive.promises {
      ids = Set.of(promise.region.district_ids)
      if tiny.any(id => ids.has(id)) { continue }
      expect drawn(rows.filter(row => ids.has_all(row.districts)))
        .all(line => not line.ends_with("x"))
    }
  }
}

test "a new promise's own alternatives pass the check" (seed: u64) {
  var rng = random.new(seed), known = Alternatives()
  archive = random_archive(edit rng, 6)
  table = archive.layout([1, 2, 3, 4, 5, 6], [:sex], 1 + rng.below(12))
  promises = in_force(archive.truth, [], [], table)
  for promise in promises { promise.add_alternatives(archive.truth, edit known) }
  expect safety.is_safe(archive.truth, promises.map(promise => promise.row(archive.truth)), known)
}

data Shown is json.Json { counts: List<Int?> }

// So what the runs above show also holds when the promises and pins are stored, loaded and ended.
test "the server publishes the same tables as a run in memory" (seed: u64)
    with scenarios, Keys, keys.KeyChecks = scenes.test_keys() {
  set_time_limit(10m)
  scenes.with_server(() => {
    var rng = random.new(seed)
    var archive = random_archive(edit rng, 4), threshold = Threshold(1 + rng.below(8))
    scenes.take_census(archive.truth, 4, edit rng)
    for region in archive.regions { scenes.make_region(region.name, region.district_ids) }

    ada = scenes.hire("ada", :analyst).client
    var published = List<(Set<Dimension>, Threshold, List<layout.Area>)>()
    for _ in 0..6 {
      if not archive.regions.is_empty() and rng.below(2) == 0 {
        (district, to) = (1 + rng.below(4), 1 + rng.below(archive.regions.size))
        expected = if archive.move(district, to) is some(code) { "409 {code}" } else { "204" }
        expect scenes.ask_to_move(district, to) == expected
      }

      if rng.below(2) == 0 { threshold = 1 + rng.below(8) }
      scenes.set_threshold(threshold)
      (districts, by) = random_request(edit rng, archive.regions, 4)
      (field, ids) = if by.has(:region) {
        ("region_ids", census.regions_with(districts, archive.regions).map(region => region.id))
      } else {
        ("district_ids", copy districts)
      }

      reply = ada.post("/tables", json.object().put("by", by).put(field, ids).finish())
      table = archive.layout(districts, by, threshold)
      asked = (Set.of(by), threshold, table.areas())
      expect (reply.status() == 200) == published.has(asked)
      if reply.status() == 200 { continue }
      rows = archive.publish(districts, by, threshold)
      if rows.is_empty() {
        expect scenes.refusal(reply) == "409 would_disclose"
        continue
      }

      published.push(asked)
      shown = json.decode<List<Shown>>(ada.get("/tables/{reply.int_at("id")}").json_at("rows"))
      expect shown == rows.map(row => Shown { counts: row.cells.map(cell => cell.count) })
    }
  })
}
