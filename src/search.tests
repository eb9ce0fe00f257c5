import random
import ./census { Group }
import ./examples { census_of, plain_dimensions, random_census, random_part, regions_of }
import ./suppression

// Returns the categories that are visible in the wanted rows.
fn shown_in(rows: [Row], is_wanted: fn(Set<Int>) -> Bool) -> Categories {
  cells = rows.filter(row => is_wanted(row.districts)).flat_map(row => copy row.cells)
  tweaks.set_of(cells.filter(cell => cell.count is not none).map(cell => cell.category))
}

fn Neighbor.allows_a_tweak(self) -> Bool {
  tweaks.tweaks_into.any(choices => choices.any(tweak => {
    (tweak.own.changed & @shown_here) == 0
      and tweak.offsets.any(offset => (offset.change.changed & @shown_there) == 0)
  }))
}

test "a neighbor has what the earlier rows show, and is only left out if no tweak fits" (
  seed: u64,
) {
  var rng = random.new(seed), rows = List<Row>()
  truth = random_census(edit rng, 3)
  for _ in 0..rng.below(5) {
    (districts, by) =
      (random_part(edit rng, [1, 2, 3]), random_part(edit rng, copy plain_dimensions))
    rows += Layout { districts, by, threshold: 1 }.true_rows(truth)
  }

  for edit row in rows {
    percent_hidden = rng.below(20)
    for edit cell in row.cells {
      if rng.below(100) < percent_hidden { cell.count = none }
    }
  }

  plain = Neighbor {
    id: 2,
    shown_here: shown_in(rows, ids => ids.has(1) and not ids.has(2)),
    shown_there: shown_in(rows, ids => ids.has(2) and not ids.has(1)),
    shown_together: shown_in(rows, ids => ids.has(1) and ids.has(2)),
  }

  search = Search(
    truth,
    rows,
    Layout { districts: [1, 2], by: [:sex], threshold: 5 },
    safeguarded: [],
    far_tries: 0,
  )
  match search.as_neighbor(2, search.rows_with(1)) {
    some(neighbor) => expect neighbor == plain
    none => expect not plain.allows_a_tweak()
  }
}

test "a distant district is used to spare the total, until the far tries run out" {
  tens = List.filled(9, Size(10))
  truth = census_of([([Size(2)], [Size(20)])] + List.filled(39, (tens, tens)))
  first_table = Layout { districts: [1, 2, 40], by: [:sex], threshold: 5 }
  first = suppression.protect(truth, [], Map(), first_table, made: [])
    else panic("a first table is never refused")

  // The two girls were paired with district 2, which this table leaves out.
  table = Layout { districts: [1] + List.filled_by(38, at => at + 3), by: [:sex], threshold: 5 }
  (far_tries, partner) = each((max_far_tries, 40), (0, 2))
  found = find_alternatives(truth, first.rows, first.alternatives, table, [], far_tries)
    else panic("the threshold is the same")

  shifts = found[Group { district: 1, age: :from_0_to_9, sex: :female }]
  expect Set.of(shifts.map(shift => shift.group.district)) == Set.of([1, partner])
}

test "a district of the same region is used to spare its row, however far off it is" {
  tens = List.filled(9, Size(10))
  no_girls = [Size(0)] + tens[1..]

  // The odd districts are one region, and all of its girls are in the last of them.
  truth = census_of(
    List.filled_by(
      99,
      at => (if at % 2 == 0 and at < 98 { copy no_girls } else { copy tens }, copy tens),
    )
  )
  table = Layout {
    districts: List.filled_by(99, at => at + 1),
    by: [:region, :age_group, :sex],
    threshold: 5,
    regions: regions_of([
      List.filled_by(50, at => 2 * at + 1),
      List.filled_by(49, at => 2 * at + 2),
    ]),
  }

  found = find_alternatives(truth, [], Map(), table, safeguarded: [])
    else panic("a first table is never refused")
  shifts = found[Group { district: 1, age: :from_0_to_9, sex: :female }]
  expect Set.of(shifts.map(shift => shift.group.district)) == Set.of([1, 99])
}
