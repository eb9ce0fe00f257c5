// Why an alternative that leaves each promised row alone leaves any sum of them alone too.
part of safeguards

spec fn change_in_regions(shifts: [Shift], parts: [Promise], category: Category) -> Int {
  shifts.sum(shift => {
    is_counted = is_in_any(parts, shift.group.district)
      and layout.is_in(category, shift.group.age, shift.group.sex)
    if is_counted { Int(shift.people) } else { 0 }
  })
}

pub proof fn sum_is_unchanged(
  truth: Census,
  rows: [Row],
  shifts: [Shift],
  row: Row,
  parts: [Promise],
  category: Category,
) {
  require safety.is_alternative(truth, rows, shifts), adds_up(row, parts)
  require every promise in parts {
    any promised in rows { is_row_of(promise, promised) }
  }

  claim safety.change_in_figure(shifts, row.districts, category) == 0

  regions_are_unchanged(truth, rows, shifts, parts, category)
}

proof fn regions_are_unchanged(
  truth: Census,
  rows: [Row],
  shifts: [Shift],
  parts: [Promise],
  category: Category,
) {
  require safety.is_alternative(truth, rows, shifts), are_apart(parts)
  require every promise in parts {
    any promised in rows { is_row_of(promise, promised) }
  }

  claim change_in_regions(shifts, parts, category) == 0

  last = parts.last() else return
  before = parts[..parts.size - 1]
  regions_are_unchanged(truth, rows, shifts, before, category)
  prove every promised in rows {
    if is_row_of(last, promised) { change_in_regions(shifts, [last], category) == 0 }
  } by {
    is_same_change(shifts, promised.districts, [last], category)
  }

  changes_add_up(shifts, parts, before, last, category)
}

proof fn is_same_change(
  shifts: [Shift],
  districts: Set<Int>,
  parts: [Promise],
  category: Category,
) {
  require every id: Int { districts.has(id) == is_in_any(parts, id) }
  claim safety.change_in_figure(shifts, districts, category)
    == change_in_regions(shifts, parts, category)
}

proof fn changes_add_up(
  shifts: [Shift],
  parts: [Promise],
  before: [Promise],
  last: Promise,
  category: Category,
) {
  require every id: Int {
    is_in_any(parts, id) == (is_in_any(before, id) or is_in_any([last], id))
  }

  require every id: Int { not (is_in_any(before, id) and is_in_any([last], id)) }
  claim change_in_regions(shifts, parts, category)
    == change_in_regions(shifts, before, category) + change_in_regions(shifts, [last], category)
}
