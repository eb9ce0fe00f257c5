// Helpers for writing small censuses and tables in tests.
import ./census { AgeGroup, Census, Group }
import ./layout { Row }

// Each list is a district's women and then its men, from the youngest age group up. It may stop
// early. The districts' ids start at 1.
pub fn census_of(districts: [(List<Size>, List<Size>)]) -> Census {
  var truth = Census {}
  for index, (women, men) in districts {
    district = index + 1
    for at, people in women {
      truth.people[Group { district, age: AgeGroup.all[at], sex: :female }] = people
    }

    for at, people in men {
      truth.people[Group { district, age: AgeGroup.all[at], sex: :male }] = people
    }
  }

  truth
}

// Writes each row as a line, with an x for a hidden count.
pub fn drawn(rows: [Row]) -> List<Text> {
  rows.map(row => row.cells.map(cell => if cell.count is some(n) { "{n}" } else { "x" }).join(" "))
}
