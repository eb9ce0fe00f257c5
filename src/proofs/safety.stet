// Why a figure that no shift changes is the same when an alternative is counted afresh.
part of safety

proof fn figure_moves_by_its_change(
  truth: Census,
  shifts: [Shift],
  districts: Set<Int>,
  category: Category,
) {
  about figure_after(truth, shifts, districts, category)
  claim figure_after(truth, shifts, districts, category)
    == layout.true_count(truth, districts, category) + change_in_figure(shifts, districts, category)

  last = shifts.last() else {
    prove every age in AgeGroup.all {
      every sex in Sex.all {
        people_after(truth, shifts, districts.keys(), age, sex)
          == layout.people_of(truth, districts, age, sex)
      }
    }

    return
  }

  before = shifts[..shifts.size - 1]
  figure_moves_by_its_change(truth, before, districts, category)
  prove every age in AgeGroup.all {
    every sex in Sex.all {
      people_after(truth, shifts, districts.keys(), age, sex)
        == people_after(truth, before, districts.keys(), age, sex)
          + if districts.has(last.group.district)
              and last.group.age == age
              and last.group.sex == sex {
                Int(last.people)
              } else {
                0
              }
    }
  } by {
    last_shift_adds(truth, shifts, districts.keys(), age, sex)
  }

  spec added = if districts.has(last.group.district)
      and layout.is_in(category, last.group.age, last.group.sex) {
    Int(last.people)
  } else {
    0
  }

  prove change_in_figure(shifts, districts, category)
    == change_in_figure(before, districts, category) + added
  prove figure_after(truth, shifts, districts, category)
      == figure_after(truth, before, districts, category) + added by {
    cases last.group.age
  }
}

proof fn last_shift_adds(
  truth: Census,
  shifts: [Shift],
  districts: [Int],
  age: AgeGroup,
  sex: Sex,
) {
  claim if shifts.last() is some(last) {
    people_after(truth, shifts, districts, age, sex)
      == people_after(truth, shifts[..shifts.size - 1], districts, age, sex)
        + if last.group.age == age and last.group.sex == sex {
          districts.count_of(last.group.district) * last.people
        } else {
          0
        }
  }
}
