import ./examples { census_of, drawn }
import ./layout { Dimension, Threshold }

data Archive { truth: Census, rows: List<Row> = [], known: Alternatives = Map() }

// Returns the table as it's drawn, or nothing if it's refused.
fn Archive.publish(
  edit self,
  districts: List<Int>,
  by: List<Dimension>,
  threshold: Threshold = 5,
) -> List<Text> {
  safe = protect(@truth, @rows, @known, Layout { districts, by, threshold }) else return []
  @rows.extend(safe.rows)
  @known = safe.alternatives
  drawn(safe.rows)
}

fn tens(first: List<Size>) -> List<Size> { first + List.filled(9 - first.size, Size(10)) }

test "a table with no small count is shown whole" {
  var archive = Archive { truth: census_of([([5], [6]), ([0, 7], [8])]) }
  expect archive.publish([1, 2], [:district, :sex]) == ["5 6 11", "7 8 15", "12 14 26"]
}

test "one small count takes three other cells with it, and the totals stay" {
  var archive = Archive { truth: census_of([(tens([1]), tens([1])), (tens([]), tens([]))]) }
  expect archive.publish([1, 2], [:district, :age_group]) == [
    "x x 20 20 20 20 20 20 20 162",
    "x x 20 20 20 20 20 20 20 180",
    "22 40 40 40 40 40 40 40 40 342",
  ]
}

test "the totals stay even if most age groups are empty" {
  var archive = Archive { truth: census_of([([0, 2], [0, 0, 20]), ([0, 0, 0, 10], [10])]) }
  expect archive.publish([1, 2], [:district, :sex]) == ["x x 22", "x x 20", "12 30 42"]
}

test "small counts don't hide each other if their sum is small too" {
  small = each(Size(0), Size(1), Size(2))
  var archive = Archive { truth: census_of([(tens([small, small]), [])]) }
  expect archive.publish([1], [:age_group]) == ["x x x 10 10 10 10 10 10 {70 + 2 * small}"]
}

test "a district's total is hidden if it's small, or if it's zero" {
  var archive = Archive {
    truth: census_of([([each(Size(0), Size(4))], []), ([20], []), ([30], [])]),
  }

  expect archive.publish([1, 2, 3], [:district])[..3] == ["x", "x", "30"]
}

test "a table can't be subtracted from an earlier one to leave a small count" {
  var archive = Archive { truth: census_of([([2], [20]), ([10], [10])]) }
  expect archive.publish([1, 2], [:sex]) == ["12 30 42"]
  expect archive.publish([2], [:sex]) == ["x x 20"]
}

test "a lower threshold doesn't show what an earlier table hid" {
  var archive = Archive { truth: census_of([([4], [20])]) }
  expect archive.publish([1], [:sex]) == ["x x 24"]
  expect archive.publish([1], [:sex], threshold: 2) == ["x x 24"]
}

test "a higher threshold refuses the districts whose small counts are already out" {
  var archive = Archive { truth: census_of([([7], [20]), ([7], [20]), ([7], [20])]) }
  expect archive.publish([1], [:sex]) == ["7 20 27"]
  expect archive.publish([2], [:district]) == ["27", "27"]
  expect archive.publish([1], [:district], threshold: 10).is_empty()
  expect archive.publish([2], [:sex], threshold: 10) == ["x x 27"]
  expect archive.publish([3], [:sex], threshold: 10) == ["x x 27"]
}
