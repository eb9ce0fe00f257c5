// Keeps a safeguarded region's figures from ever being hidden, by treating them as if they'd been
// published before any of its districts were. No alternative may then change them, and a table only
// hides what an alternative changes.
part proofs/safeguards

import sql
import ./census { AgeGroup, Census, Group, Region, Sex }
import ./layout { Category, Layout, Row, Threshold }
import ./pins { Pin }
import ./safety { Alternatives, Shift, raised_count }

// The threshold is that of the first table that had any of the region's districts.
pub data Promise { region: Region, threshold: Threshold }
pub Promise is sql.Row

// The table is the first to have any of the region's districts, and finds it closed and large
// enough.
pub spec fn is_due(truth: Census, earlier: [Row], table: Layout, region: Region) -> Bool {
  table.regions.has(region)
    and region.is_closed
    and (every row in earlier {
      every id in region.district_ids { not row.districts.has(id) }
    })
    and every age in AgeGroup.all {
      every sex in Sex.all {
        region.district_ids.sum(district => truth.count(Group { district, age, sex }))
          >= table.threshold
      }
    }
}

// Returns the promises that this table has to keep, of those `made` so far and those that it makes.
pub fn in_force(truth: Census, earlier: [Row], made: [Promise], table: Layout) -> List<Promise> {
  claim every promise: Promise {
    result.has(promise)
      == ((made.has(promise) and table.threshold <= promise.threshold)
        or (is_due(truth, earlier, table, promise.region) and promise.threshold == table.threshold))
  }

  new = pins.new_closed_regions(earlier, table)
    .filter(region => has_enough_people(truth, region, table.threshold))
  made.filter(promise => table.threshold <= promise.threshold)
    + new.map(region => Promise { region, threshold: table.threshold })
}

spec fn are_pinned(promises: [Promise], pinned: [Pin]) -> Bool {
  every promise in promises {
    pinned.has(Pin { region_id: promise.region.id, threshold: promise.threshold })
  }
}

// A region is pinned for as long as its promise lasts, so no move can change what was promised.
pub proof fn promises_stay_pinned(
  truth: Census,
  earlier: [Row],
  made: [Promise],
  pinned: [Pin],
  table: Layout,
) {
  require are_pinned(made, pinned)
  claim are_pinned(in_force(truth, earlier, made, table), pins.in_force(earlier, pinned, table))
}

fn has_enough_people(truth: Census, region: Region, threshold: Threshold) -> Bool {
  AgeGroup.all.all(age => Sex.all.all(sex => {
    region.district_ids.sum(district => truth.count(Group { district, age, sex })) >= threshold
  }))
}

// The row adds up these promises' regions, whole, and nothing else. No district is in two of them.
pub spec fn adds_up(row: Row, parts: [Promise]) -> Bool {
  are_apart(parts) and every id: Int { row.districts.has(id) == is_in_any(parts, id) }
}

spec fn is_in_any(parts: [Promise], id: Int) -> Bool {
  any one in parts { one.region.district_ids.has(id) }
}

spec fn are_apart(parts: [Promise]) -> Bool {
  every at, one in parts {
    every id in one.region.district_ids { not is_in_any(parts[..at], id) }
  }
}

// The row is the region's, and shows every category.
pub spec fn is_row_of(promise: Promise, row: Row) -> Bool {
  row.threshold == promise.threshold
    and layout.is_whole(row)
    and (every id: Int { row.districts.has(id) == promise.region.district_ids.has(id) })
    and every category: Category { row.cells.map(cell => cell.category).has(category) }
}

// Every figure of the region. This row is never published.
pub fn Promise.row(self, truth: Census) -> Row {
  claim is_row_of(self, result)

  whole = Layout { districts: @region.district_ids, by: [:age_group, :sex], threshold: @threshold }
  row = whole.row_of(whole.districts, truth)
  prove every category: Category { row.cells.map(cell => cell.category).has(category) } by {
    layout.is_a_column(whole.by, category)
  }

  row
}

pub spec fn has_alternatives(truth: Census, promise: Promise, known: Alternatives) -> Bool {
  every group: Group {
    if promise.region.district_ids.has(group.district) and truth.count(group) < promise.threshold {
      raised_count(truth, known, group) >= promise.threshold
    }
  }
}

// Gives each small group in the region an alternative that leaves its figures alone, unless it has
// one. The search then looks for ones that hide less, but can always fall back on these.
pub fn Promise.add_alternatives(self, truth: Census, edit known: Alternatives) {
  claim every group: Group {
    raised_count(truth, known, group) >= raised_count(truth, old known, group)
  }

  claim has_alternatives(truth, self, known)

  groups = @region.district_ids.flat_map(district => census.groups_in(district))
  givers = groups.filter(group => truth.count(group) > 0).group_by(group => (group.age, group.sex))
  for at, group in groups {
    invariant every other: Group {
      raised_count(truth, known, other) >= raised_count(truth, old known, other)
    }

    invariant every done in groups[..at] {
      truth.count(done) >= @threshold or raised_count(truth, known, done) >= @threshold
    }

    needed = @threshold - truth.count(group)
    if needed > 0 and safety.added_to(group, known.get(group) else []) < needed {
      known[group] = exchanges_for(truth, group, needed, givers[(group.age, group.sex)])
    }
  }
}

// The group takes people from the givers, which are of its age group and sex, starting with the
// next district's. For each, it sends back someone else while it has any, so that no population
// changes.
fn exchanges_for(truth: Census, group: Group, needed: Int, givers: [Group]) -> List<Shift> {
  claim safety.added_to(group, result) == needed

  var shifts: List<Shift> = [Shift { group, people: i16(needed) }], left = needed
  var others = census.groups_in(group.district)
    .filter(other => other != group)
    .map(other => (other, Int(truth.count(other))))
  next = givers.partition_point(giver => giver.district <= group.district)
  for turn in 0..givers.size {
    if left == 0 { break }
    giver = givers[(next + turn) % givers.size]
    if giver.district == group.district {
      panic("a safeguarded region has enough people in its other districts")
    }

    taken = min(left, truth.count(giver))
    left -= taken
    shifts.push(Shift { group: giver, people: i16(-taken) })

    var owed = taken
    for edit (other, remaining) in others {
      sent = min(owed, remaining)
      if sent == 0 { continue }
      shifts.push(Shift { group: Group { ..other, district: giver.district }, people: i16(sent) })
      owed -= sent
      remaining -= sent
    }
  }

  for (other, remaining) in others {
    lost = truth.count(other) - remaining
    if lost > 0 { shifts.push(Shift { group: other, people: i16(-lost) }) }
  }

  shifts
}
