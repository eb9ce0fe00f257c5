// Keeps a safeguarded region's figures from ever being hidden, by treating them as if they'd been
// published before any of its districts were. No alternative may then change them, and a table only
// hides what an alternative changes.
import sql
import ./census { Census, Group, Region }
import ./layout { Layout, Row, Threshold }
import ./safety { Alternatives, Shift }

// The threshold is that of the first table that had any of the region's districts.
pub data Promise { region: Region, threshold: Threshold }
pub Promise is sql.Row

// Returns the promises that this table has to keep, of those `made` so far and those that it makes.
pub fn in_force(truth: Census, earlier: [Row], made: [Promise], table: Layout) -> List<Promise> {
  index = safety.rows_by_district(earlier)
  new = table.regions.filter(region => {
    region.is_closed
      and not region.district_ids.any(id => index.has(id))
      and has_enough_people(truth, region, table.threshold)
  })

  made.filter(promise => table.threshold <= promise.threshold)
    + new.map(region => Promise { region, threshold: table.threshold })
}

fn has_enough_people(truth: Census, region: Region, threshold: Threshold) -> Bool {
  census.AgeGroup.all.all(age => census.Sex.all.all(sex => {
    region.district_ids.sum(district => truth.count(Group { district, age, sex })) >= threshold
  }))
}

// Every figure of the region. This row is never published.
pub fn Promise.row(self, truth: Census) -> Row {
  whole = Layout { districts: @region.district_ids, by: [:age_group, :sex], threshold: @threshold }
  whole.row_of(whole.districts, truth)
}

// Gives each small group in the region an alternative that leaves the region's figures alone,
// unless it has one. The search then looks for ones that hide less, but can always fall back on
// these.
pub fn Promise.add_alternatives(self, truth: Census, edit known: Alternatives) {
  for age in census.AgeGroup.all {
    for sex in census.Sex.all {
      groups = @region.district_ids.map(district => Group { district, age, sex })
      givers = groups.filter(group => truth.count(group) > 0)
      for group in groups {
        needed = @threshold - truth.count(group)
        if needed > 0 and safety.added_to(group, known.get(group) else []) < needed {
          known[group] = exchanges_for(truth, group, needed, givers)
        }
      }
    }
  }
}

// The group takes people from the givers, which are of its age group and sex, starting with the
// next district's. For each, it sends back someone else while it has any, so that no population
// changes.
fn exchanges_for(truth: Census, group: Group, needed: Int, givers: [Group]) -> List<Shift> {
  var shifts: List<Shift> = [Shift { group, people: i16(needed) }], left = needed
  var others = census.groups_in(group.district)
    .filter(other => other != group)
    .map(other => (other, Int(truth.count(other))))
  next = givers.partition_point(giver => giver.district <= group.district)
  for turn in 0..givers.size {
    if left == 0 { break }
    giver = givers[(next + turn) % givers.size]
    if giver == group {
      panic("a safeguarded region has enough people in its other districts")
    }

    taken = min(left, truth.count(giver))
    left -= taken
    shifts.push(Shift { group: giver, people: i16(-taken) })

    var owed = taken
    for edit (other, remaining) in others {
      sent = min(owed, remaining)
      if sent == 0 { continue }
      shifts.push(Shift { group: Group { ..other, district: giver.district }, people: i16(sent) })
      owed -= sent
      remaining -= sent
    }
  }

  for (other, remaining) in others {
    lost = truth.count(other) - remaining
    if lost > 0 { shifts.push(Shift { group: other, people: i16(-lost) }) }
  }

  shifts
}
