import ./census { AgeGroup, Sex }
import ./examples { census_of }
import ./layout { Layout }

// With a threshold of 5, the only small group is the first district's two girls.
fn truth() -> Census {
  tens = List.filled(9, Size(10))
  census_of([([Size(2)] + tens[1..], tens), (tens, tens)])
}

const girls = Group { district: 1, age: :from_0_to_9, sex: :female }

fn shift(district: Int, age: AgeGroup, sex: Sex, people: i16) -> Shift {
  Shift { group: Group { district, age, sex }, people }
}

// Returns a table by age group and sex, with the cells at these positions hidden.
fn table_of(districts: List<Int>, hidden: [Size]) -> List<Row> {
  var rows = Layout { districts, by: [:age_group, :sex], threshold: 5 }.true_rows(truth())
  for at in hidden { rows[0].cells[at].count = none }
  rows
}

// Adds girls and takes away boys, and does the opposite in the next age group.
fn rectangle(people: i16) -> Alternatives {
  shifts: List<Shift> = [
    shift(1, :from_0_to_9, :female, people),
    shift(1, :from_0_to_9, :male, -people),
    shift(1, :from_10_to_19, :female, -people),
    shift(1, :from_10_to_19, :male, people),
  ]

  Map.of_pairs([(girls, shifts)])
}

const corners: List<Size> = [0, 1, 3, 4]

test "four hidden corners protect a small count, and three don't" {
  expect is_safe(truth(), table_of([1], corners), rectangle(3))
  shown = each(corners)
  expect not is_safe(truth(), table_of([1], corners.filter(at => at != shown)), rectangle(3))
}

test "an alternative has to exist, reach the threshold and have no negative count" {
  rows = table_of([1], corners)
  expect not is_safe(truth(), rows, Map())
  expect not is_safe(truth(), rows, rectangle(2))
  expect is_safe(truth(), rows, rectangle(10))
  expect not is_safe(truth(), rows, rectangle(11))
}

test "tables that are each safe aren't if their difference gives a small count away" {
  (both, second) = (table_of([1, 2], []), table_of([2], []))
  moved: List<Shift> = [shift(1, :from_0_to_9, :female, 3), shift(2, :from_0_to_9, :female, -3)]
  found = Map.of_pairs([(girls, moved)])
  expect is_safe(truth(), both, found) and is_safe(truth(), second, found)
  expect not is_safe(truth(), both + second, found)
  expect not is_safe(truth(), both + second, rectangle(3))
}

test "a figure that isn't the true count fails the check, even if it's large enough" {
  var rows = table_of([1], corners) + table_of([2], [])
  expect is_safe(truth(), rows, rectangle(3))
  rows[each(0, 1)].cells[each(6, 29)].count = 11
  expect not is_safe(truth(), rows, rectangle(3))
}
