// A reader who tries to work out counts from the visible figures, written from the spec alone. It
// knows nothing of alternatives, and calls nothing that the search or the check does.
import ./census { AgeGroup, Census, Group, Sex }
import ./layout { Category, Row }

// A figure, as a 1 for each group that it counts and a 0 for the others.
type Sum = List<Int>

// Elimination is done modulo a large prime, so that there are no fractions.
const prime = 2_147_483_647

fn all_groups(district_count: Int) -> List<Group> {
  var groups = List<Group>()
  for district in 1..=district_count {
    for age in AgeGroup.all {
      for sex in Sex.all { groups.push(Group { district, age, sex }) }
    }
  }

  groups
}

fn sum_for(districts: Set<Int>, category: Category, groups: [Group]) -> Sum {
  groups.map(group => {
    if not districts.has(group.district) { return 0 }
    if category.age_group is some(age) and age != group.age { return 0 }
    if category.sex is some(sex) and sex != group.sex { return 0 }
    1
  })
}

// Returns what's left of the sum after subtracting multiples of the known ones.
fn remainder(sum: Sum, known: [(Size, Sum)]) -> Sum {
  var left = copy sum
  for (pivot, other) in known {
    factor = left[pivot]
    if factor == 0 { continue }
    for at, edit term in left {
      term = (term * other[pivot] - factor * other[at]).floor_mod(prime)
    }
  }

  left
}

// Returns the most that each group can hold, given that no count is negative.
fn upper_bounds(visible: [(Sum, Int)], size: Size) -> List<Int> {
  var least = List.filled(size, 0), most = List.filled(size, 1_000_000)
  for _ in 0..5 {
    for (sum, count) in visible {
      (all_least, all_most) = (value_of(sum, least), value_of(sum, most))
      for at in 0..size {
        if sum[at] == 0 { continue }
        (low, high) = (least[at], most[at])
        least[at] = max(low, count - (all_most - high))
        most[at] = min(high, count - (all_least - low))
      }
    }
  }

  most
}

fn value_of(sum: Sum, counts: [Int]) -> Int {
  var value = 0
  for at, term in sum { value += term * counts[at] }
  value
}

// What someone has learned from some tables' visible figures.
type Reader { known: List<(Size, Sum)>, most: List<Int> }

fn Reader.new(rows: [Row], groups: [Group]) -> Reader {
  visible = rows.flat_map(row => {
    row.cells.filter_map(cell => (sum_for(row.districts, cell.category, groups), try cell.count))
  })

  var known = List<(Size, Sum)>()
  for (sum, _) in visible {
    left = remainder(sum, known)
    if left.find_where(term => term != 0) is some(pivot) { known.push((pivot, left)) }
  }

  Reader { known, most: upper_bounds(visible, groups.size) }
}

fn Reader.can_work_out(self, sum: Sum) -> Bool { remainder(sum, @known).all(term => term == 0) }

fn Reader.can_show_below(self, sum: Sum, threshold: Int) -> Bool {
  value_of(sum, @most) < threshold
}

// Says what's wrong with these tables, if anything is. The districts are 1 to `district_count`.
pub fn find_fault(truth: Census, district_count: Int, rows: [Row]) -> Text? {
  groups = all_groups(district_count)
  counts = groups.map(group => Int(truth.people.get(group) else 0))

  var secrets = List<(Sum, Int)>()
  for row in rows {
    for cell in row.cells {
      sum = sum_for(row.districts, cell.category, groups)
      if cell.count is some(count) {
        if count != value_of(sum, counts) { return "a figure is wrong" }
        if count < row.threshold { return "a small count is shown" }
      } else if value_of(sum, counts) < row.threshold {
        secrets.push((sum, row.threshold))
      }
    }

    for at, group in groups {
      if row.districts.has(group.district) and counts[at] < row.threshold {
        secrets.push(
          (List.filled_by(groups.size, other => if other == at { 1 } else { 0 }), row.threshold)
        )
      }
    }
  }

  reader = Reader(rows, groups)
  for (sum, threshold) in Set.of(secrets) {
    if reader.can_work_out(sum) { return "a small count can be worked out" }
    if reader.can_show_below(sum, threshold) { return "a count can be shown to be small" }
  }

  none
}

// Says what the new table gives away that the earlier ones hadn't, of any count that's below its
// threshold. The count may be of any districts, whether or not the table has them.
pub fn find_new_leak(truth: Census, district_count: Int, earlier: [Row], table: [Row]) -> Text? {
  groups = all_groups(district_count)
  counts = groups.map(group => Int(truth.people.get(group) else 0))
  (before, after) = (Reader(earlier, groups), Reader(earlier + table, groups))
  threshold = table[0].threshold

  for districts in every_selection(district_count) {
    for category in every_category() {
      sum = sum_for(districts, category, groups)
      if value_of(sum, counts) >= threshold { continue }
      if after.can_work_out(sum) and not before.can_work_out(sum) {
        return "a small count can now be worked out"
      }

      if after.can_show_below(sum, threshold) and not before.can_show_below(sum, threshold) {
        return "a count can now be shown to be small"
      }
    }
  }

  none
}

fn every_selection(district_count: Int) -> List<Set<Int>> {
  var selections: List<List<Int>> = [[]]
  for district in 1..=district_count { selections += selections.map(ids => ids + [district]) }
  selections[1..].map(ids => Set.of(ids))
}

fn every_category() -> List<Category> {
  ages: List<AgeGroup?> = AgeGroup.all.map(age => some(age)) + [none]
  sexes: List<Sex?> = [:female, :male, none]
  ages.flat_map(age_group => sexes.map(sex => Category { age_group, sex }))
}
