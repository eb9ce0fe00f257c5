// Helpers for writing small censuses and tables in tests.
import random
import ./census { AgeGroup, Census, Group, Region }
import ./layout { Dimension, Row }

// Each list is a district's women and then its men, from the youngest age group up. It may stop
// early. The districts' ids start at 1.
pub fn census_of(districts: [(List<Size>, List<Size>)]) -> Census {
  var truth = Census {}
  for index, (women, men) in districts {
    district = index + 1
    for at, people in women {
      truth.people[Group { district, age: AgeGroup.all[at], sex: :female }] = people
    }

    for at, people in men {
      truth.people[Group { district, age: AgeGroup.all[at], sex: :male }] = people
    }
  }

  truth
}

// Writes each row as a line, with an x for a hidden count.
pub fn drawn(rows: [Row]) -> List<Text> {
  rows.map(row => row.cells.map(cell => if cell.count is some(n) { "{n}" } else { "x" }).join(" "))
}

// Counts run from nearly all empty to nearly all large.
pub fn random_census(edit rng: random.Rng, district_count: Size) -> Census {
  (most, percent_empty) = (2 + rng.below(30), rng.below(95))
  var truth = Census {}
  for district in 1..=district_count {
    for group in census.groups_in(district) {
      if rng.below(100) >= percent_empty { truth.people[group] = rng.below(most) }
    }
  }

  truth
}

// Some districts have few people, and others have no small count at all.
pub fn uneven_census(edit rng: random.Rng, district_count: Size) -> Census {
  var truth = Census {}
  for district in 1..=district_count {
    least = if rng.below(2) == 0 { rng.below(3) } else { 20 }
    for group in census.groups_in(district) { truth.people[group] = least + rng.below(4) }
  }

  truth
}

pub fn random_part<T: Copy + Owned>(edit rng: random.Rng, take items: List<T>) -> List<T> {
  rng.shuffle(edit items)
  items.truncate(1 + rng.below(items.size))
  items
}

// What a table can be by if there are no regions.
pub const plain_dimensions: List<Dimension> = [:district, :age_group, :sex]

// Each list is a closed region's districts. The regions' ids start at 1.
pub fn regions_of(districts: [List<Int>]) -> List<Region> {
  List.filled_by(districts.size, at => Region {
    id: at + 1,
    name: "R{at + 1}",
    district_ids: districts[at].sorted(),
    is_closed: true,
  })
}
