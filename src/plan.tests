import ./census { Group }
import ./examples { census_of, drawn }

const by_sex = Layout { districts: [1, 2], by: [:district, :sex], threshold: 5 }

fn true_rows() -> List<Row> { by_sex.true_rows(census_of([([2], [20]), ([10], [10])])) }

fn Plan.drawing(self) -> List<Text> {
  var rows = true_rows()
  last = rows.size - 1
  for at, edit row in rows {
    shown = if at == last { @in_total } else { @in_rows[row.districts.keys()[0]] }
    for edit cell in row.cells {
      if (tweaks.bit_of(cell.category) & shown) == 0 { cell.count = none }
    }
  }

  drawn(rows)
}

fn girls(district: Int, people: i16) -> Shift {
  Shift { group: Group { district, age: :from_0_to_9, sex: :female }, people }
}

test "a plan hides the small counts, and then whatever some shifts change" {
  var plan = Plan(by_sex)
  expect plan.drawing() == ["2 20 22", "10 10 20", "12 30 42"]
  plan.hide_small_counts(by_sex.areas(), true_rows())
  expect plan.drawing() == ["x 20 22", "10 10 20", "12 30 42"]

  moved = [girls(1, 3), girls(2, -3)]
  expect not plan.already_hides(moved) and plan.already_hides([girls(3, 1)])
  plan.hide(moved)
  expect plan.drawing() == ["x 20 x", "x 10 x", "12 30 42"]
  expect plan.already_hides(moved) and not plan.already_hides([girls(1, 3)])
}

test "a total costs more to hide than a cell, and a hidden figure costs nothing" {
  var plan = Plan(by_sex)
  arrival = tweaks.tweaks_into[0].last() else panic("there are tweaks")
  expect plan.cost_alone(plan.place_of(1), arrival.own) == 1 + 4 + 4 + 16
  expect plan.cost_alone(plan.place_of(3), arrival.own) == 0

  plan.hide_small_counts(by_sex.areas(), true_rows())
  (first, second) = (plan.place_of(1), plan.place_of(2))
  expect plan.cost_with_offset(first, arrival.own, second, arrival.offsets[0]) == 4 + 1 + 4
}

test "a region's row costs more to hide than a district's, and less than the total" {
  regions = examples.regions_of([[1, 2], [3]])
  var plan = Plan(Layout { districts: [1, 2, 3], by: [:region, :district], threshold: 5, regions })
  arrival = tweaks.tweaks_into[0].last() else panic("there are tweaks")
  (here, offset) = (plan.place_of(1), arrival.offsets[0])
  expect plan.cost_alone(here, arrival.own) == 1 + 4 + 16
  expect plan.cost_with_offset(here, arrival.own, plan.place_of(2), offset) == 1 + 1
  expect plan.cost_with_offset(here, arrival.own, plan.place_of(3), offset) == 1 + 1 + 4 + 4

  plan.hide([girls(1, 3), girls(2, -3)])
  plan.hide([girls(3, 3)])
  expect not plan.already_hides([girls(1, 3), girls(3, -3)])
}
