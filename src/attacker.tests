// A reader who tries to work out counts from the visible figures, written from the spec alone. It
// knows nothing of alternatives, and calls nothing that the search or the check does.
import ./census { AgeGroup, Census, Group, Sex }
import ./layout { Cell, Row }

// A figure, as a 1 for each group that it counts and a 0 for the others.
type Sum = List<Int>

// Elimination is done modulo a large prime, so that there are no fractions.
const prime = 2_147_483_647

fn all_groups(district_count: Int) -> List<Group> {
  var groups = List<Group>()
  for district in 1..=district_count {
    for age in AgeGroup.all {
      for sex in Sex.all { groups.push(Group { district, age, sex }) }
    }
  }

  groups
}

fn sum_for(row: Row, cell: Cell, groups: [Group]) -> Sum {
  groups.map(group => {
    if not row.districts.has(group.district) { return 0 }
    if cell.category.age_group is some(age) and age != group.age { return 0 }
    if cell.category.sex is some(sex) and sex != group.sex { return 0 }
    1
  })
}

// Returns what's left of the sum after subtracting multiples of the known ones.
fn remainder(sum: Sum, known: [(Size, Sum)]) -> Sum {
  var left = copy sum
  for (pivot, other) in known {
    factor = left[pivot]
    if factor == 0 { continue }
    for at, edit term in left {
      term = (term * other[pivot] - factor * other[at]).floor_mod(prime)
    }
  }

  left
}

// Returns the most that each group can hold, given that no count is negative.
fn upper_bounds(visible: [(Sum, Int)], size: Size) -> List<Int> {
  var least = List.filled(size, 0), most = List.filled(size, 1_000_000)
  for _ in 0..5 {
    for (sum, count) in visible {
      (all_least, all_most) = (value_of(sum, least), value_of(sum, most))
      for at in 0..size {
        if sum[at] == 0 { continue }
        (low, high) = (least[at], most[at])
        least[at] = max(low, count - (all_most - high))
        most[at] = min(high, count - (all_least - low))
      }
    }
  }

  most
}

fn value_of(sum: Sum, counts: [Int]) -> Int {
  var value = 0
  for at, term in sum { value += term * counts[at] }
  value
}

// Says what's wrong with these tables, if anything is. The districts are 1 to `district_count`.
pub fn find_fault(truth: Census, district_count: Int, rows: [Row]) -> Text? {
  groups = all_groups(district_count)
  counts = groups.map(group => Int(truth.people.get(group) else 0))

  var visible = List<(Sum, Int)>(), secrets = List<(Sum, Int)>()
  for row in rows {
    for cell in row.cells {
      sum = sum_for(row, cell, groups)
      if cell.count is some(count) {
        if count != value_of(sum, counts) { return "a figure is wrong" }
        if count < row.threshold { return "a small count is shown" }
        visible.push((sum, count))
      } else if value_of(sum, counts) < row.threshold {
        secrets.push((sum, row.threshold))
      }
    }

    for at, group in groups {
      if row.districts.has(group.district) and counts[at] < row.threshold {
        secrets.push(
          (List.filled_by(groups.size, other => if other == at { 1 } else { 0 }), row.threshold)
        )
      }
    }
  }

  var known = List<(Size, Sum)>()
  for (sum, _) in visible {
    left = remainder(sum, known)
    if left.find_where(term => term != 0) is some(pivot) { known.push((pivot, left)) }
  }

  most = upper_bounds(visible, groups.size)
  for (sum, threshold) in Set.of(secrets) {
    if remainder(sum, known).all(term => term == 0) { return "a small count can be worked out" }
    if value_of(sum, most) < threshold { return "a count can be shown to be small" }
  }

  none
}
