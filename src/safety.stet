// Decides whether tables are safe to publish together, however their hidden cells were chosen.
//
// An *alternative* is a population that isn't the true one, but gives exactly the same visible
// figures in every table. No arithmetic on those figures can tell the two apart. So a small count
// is safe if there's an alternative in which it isn't small.
part proofs/safety

import json { Json }
import ./census { AgeGroup, Census, Group, Sex }
import ./layout { Category, Row }

// An alternative is written as the people that it adds to the true counts, or takes from them.
pub data Shift is Json { group: Group, people: i16 }

// For each small group, an alternative in which it reaches the threshold.
pub type Alternatives = Map<Group, List<Shift>>

pub fn added_to(group: Group, shifts: [Shift]) -> Int {
  shifts.sum(shift => if shift.group == group { Int(shift.people) } else { 0 })
}

// ## What it means to be safe

spec fn count_after(truth: Census, shifts: [Shift], group: Group) -> Int {
  truth.count(group) + shifts.sum(shift => if shift.group == group { Int(shift.people) } else { 0 })
}

pub spec fn change_in_figure(shifts: [Shift], districts: Set<Int>, category: Category) -> Int {
  shifts.sum(shift => {
    is_counted = districts.has(shift.group.district)
      and (category.age_group is none or category.age_group == shift.group.age)
      and (category.sex is none or category.sex == shift.group.sex)
    if is_counted { Int(shift.people) } else { 0 }
  })
}

spec fn looks_the_same(row: Row, shifts: [Shift]) -> Bool {
  every cell in row.cells {
    cell.count is none or change_in_figure(shifts, row.districts, cell.category) == 0
  }
}

pub spec fn is_alternative(truth: Census, rows: [Row], shifts: [Shift]) -> Bool {
  (every group: Group { count_after(truth, shifts, group) >= 0 })
    and (every row in rows { looks_the_same(row, shifts) })
}

pub spec fn is_disguised(
  truth: Census,
  rows: [Row],
  found: Alternatives,
  group: Group,
  threshold: Int,
) -> Bool {
  found.get(group) is some(shifts)
    and is_alternative(truth, rows, shifts)
    and count_after(truth, shifts, group) >= threshold
}

// Each row's threshold covers all of its districts' groups, even those that it only shows in a sum.
pub spec fn protects_small_groups(truth: Census, rows: [Row], found: Alternatives) -> Bool {
  every row in rows {
    every group: Group {
      if row.districts.has(group.district) and truth.count(group) < row.threshold {
        is_disguised(truth, rows, found, group, row.threshold)
      }
    }
  }
}

// This is the part of that which the search needs of the alternatives that it falls back on.
pub spec fn raises_small_groups(truth: Census, rows: [Row], found: Alternatives) -> Bool {
  every row in rows {
    every group: Group {
      if row.districts.has(group.district) {
        raised_count(truth, found, group) >= row.threshold or truth.count(group) >= row.threshold
      }
    }
  }
}

pub spec fn raised_count(truth: Census, found: Alternatives, group: Group) -> Int {
  count_after(truth, found.get(group) else [], group)
}

pub spec fn hides_small_counts(rows: [Row]) -> Bool {
  every row in rows {
    every cell in row.cells {
      if cell.count is some(count) { count >= row.threshold }
    }
  }
}

// An alternative leaves the true figures as they are, which only helps if those are the ones shown.
pub spec fn are_true(truth: Census, rows: [Row]) -> Bool {
  every row in rows { layout.shows_true_counts(truth, row) }
}

// What a figure would be if the alternative were the true population.
spec fn figure_after(
  truth: Census,
  shifts: [Shift],
  districts: Set<Int>,
  category: Category,
) -> Int {
  AgeGroup.all.sum(age => Sex.all.sum(sex => {
    if layout.is_in(category, age, sex) {
      people_after(truth, shifts, districts.keys(), age, sex)
    } else {
      0
    }
  }))
}

spec fn people_after(
  truth: Census,
  shifts: [Shift],
  districts: [Int],
  age: AgeGroup,
  sex: Sex,
) -> Int {
  districts.sum(district => count_after(truth, shifts, Group { district, age, sex }))
}

// Counting an alternative's people afresh gives the very figure that was published.
pub proof fn alternative_gives_each_visible_figure(truth: Census, rows: [Row], shifts: [Shift]) {
  require are_true(truth, rows), is_alternative(truth, rows, shifts)
  claim every row in rows {
    every cell in row.cells {
      if cell.count is some(count) {
        count == figure_after(truth, shifts, row.districts, cell.category)
      }
    }
  }
}

// Protecting the groups protects every sum of them: a hidden cell or total, the difference between
// two tables, or any other. If it's below the threshold, it could just as well have reached it.
pub proof fn no_small_count_can_be_worked_out(
  truth: Census,
  rows: [Row],
  found: Alternatives,
  row: Row,
  groups: [Group],
) {
  require protects_small_groups(truth, rows, found), rows.has(row)
  require groups.any(group => row.districts.has(group.district))
  require groups.sum(group => truth.count(group)) < row.threshold
  claim any _, shifts in found {
    is_alternative(truth, rows, shifts)
      and groups.sum(group => count_after(truth, shifts, group)) >= row.threshold
  }
}

// ## The check

pub fn is_safe(truth: Census, rows: [Row], found: Alternatives) -> Bool {
  claim result
    == (hides_small_counts(rows)
      and are_true(truth, rows)
      and protects_small_groups(truth, rows, found))

  for row in rows {
    if not row.agrees_with(truth) { return false }
    if row.cells.any(cell => cell.count is some(count) and count < row.threshold) { return false }
  }

  index = rows_by_district(rows)
  index.all((district, _) => is_district_safe(truth, rows, index, found, district))
}

fn is_district_safe(
  truth: Census,
  rows: [Row],
  index: RowIndex,
  found: Alternatives,
  district: Int,
) -> Bool {
  proved require is_index_of(index, rows)
  claim if result {
    every row in rows {
      every group: Group {
        if row.districts.has(district)
            and group.district == district
            and truth.count(group) < row.threshold {
          is_disguised(truth, rows, found, group, row.threshold)
        }
      }
    }
  }

  claim if protects_small_groups(truth, rows, found) { result }

  threshold = highest_threshold(rows, index, district)
  census.groups_in(district).all(group => {
    truth.count(group) >= threshold or has_disguise(truth, rows, index, found, group, threshold)
  })
}

// Returns 0 for a district that's in no row.
pub fn highest_threshold(rows: [Row], index: RowIndex, district: Int) -> Int {
  proved require is_index_of(index, rows)
  claim every row in rows {
    if row.districts.has(district) { row.threshold <= result }
  }

  claim result == 0 or any row in rows { row.districts.has(district) and row.threshold == result }

  positions = index.get(district) else return 0
  positions.map(at => Int(rows[at].threshold)).max() else 0
}

fn has_disguise(
  truth: Census,
  rows: [Row],
  index: RowIndex,
  found: Alternatives,
  group: Group,
  threshold: Int,
) -> Bool {
  proved require is_index_of(index, rows)
  claim result == is_disguised(truth, rows, found, group, threshold)

  shifts = found.get(group) else return false
  shifted_count(truth, shifts, group) >= threshold
    and shifts.all(shift => shifted_count(truth, shifts, shift.group) >= 0)
    and is_unseen(rows, index, shifts)
}

// The positions of the rows that each district is in.
pub type RowIndex = Map<Int, List<Size>>

pub fn rows_by_district(rows: [Row]) -> RowIndex {
  claim is_index_of(result, rows)

  var index = Map<Int, List<Size>>()
  for at, row in rows {
    for district in row.districts { index.get_or_insert(district, []).push(at) }
  }

  index
}

spec fn is_index_of(index: RowIndex, rows: [Row]) -> Bool {
  (every at, row in rows {
    every district in row.districts { index.get(district) is some(positions) and positions.has(at) }
  })
    and (every district, positions in index {
      not positions.is_empty()
        and every at in positions { at < rows.size and rows[at].districts.has(district) }
    })
}

fn shifted_count(truth: Census, shifts: [Shift], group: Group) -> Int {
  claim result == count_after(truth, shifts, group)

  truth.count(group) + shifts.sum(shift => if shift.group == group { Int(shift.people) } else { 0 })
}

// Only a row that has one of the shifts' districts could look different.
fn is_unseen(rows: [Row], index: RowIndex, shifts: [Shift]) -> Bool {
  proved require is_index_of(index, rows)
  claim result == every row in rows { looks_the_same(row, shifts) }

  touched_rows(index, shifts).all(at => is_unchanged(rows[at], shifts))
}

// Each is there once, however many of the districts it has.
pub fn touched_rows(index: RowIndex, shifts: [Shift]) -> Set<Size> {
  claim every at: Size { result.has(at) == is_touched(index, shifts, at) }

  var touched = Set<Size>()
  for done, shift in shifts {
    invariant every at: Size { touched.has(at) == is_touched(index, shifts[..done], at) }

    touched.extend(index.get(shift.group.district) else continue)
  }

  touched
}

spec fn is_touched(index: RowIndex, shifts: [Shift], at: Size) -> Bool {
  any shift in shifts {
    index.get(shift.group.district) is some(positions) and positions.has(at)
  }
}

fn is_unchanged(row: Row, shifts: [Shift]) -> Bool {
  claim result == looks_the_same(row, shifts)

  inside = shifts.filter(shift => row.districts.has(shift.group.district))
  row.cells.all(cell => {
    cell.count is none
      or inside.sum(shift => if cell.category.has(shift.group) { Int(shift.people) } else { 0 })
        == 0
  })
}
