test "a kind stands for an age group and a sex" (group: Group) {
  expect group_of(group.district, kind_of(group)) == group
}

test "each category has its own bit" { expect Set.of(all_categories.map(bit_of)).size == 30 }

test "a tweak adds one person to its target, and names no kind twice" {
  for target, tweaks in tweaks_into {
    for tweak in tweaks {
      expect tweak.own.gains.has(target)
      for change in [tweak.own] + tweak.offsets.map(offset => offset.change) {
        expect Set.of(change.gains + change.losses).size == change.gains.size + change.losses.size
      }
    }
  }
}

test "each tweak can be offset so that no total over both districts changes" {
  for tweak in tweaks_into[each(0..kinds)] {
    expect tweak.offsets.any(offset => offset.together == 0)
  }
}

test "a girl in place of a boy changes their two cells and the two totals by sex" {
  changed = Change([0], [1]).changed
  expect all_categories.filter(category => (changed & bit_of(category)) != 0) == [
    Category { age_group: :from_0_to_9, sex: :female },
    Category { age_group: :from_0_to_9, sex: :male },
    Category { age_group: none, sex: :female },
    Category { age_group: none, sex: :male },
  ]
}
