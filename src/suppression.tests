import random
import ./attacker { find_fault, find_new_leak }
import ./examples { census_of, drawn, plain_dimensions, random_census, random_part, uneven_census }
import ./layout { Dimension, Threshold }
import ./memory { Archive }

fn tens(first: List<Size>) -> List<Size> { first + List.filled(9 - first.size, Size(10)) }

test "a table with no small count is shown whole" {
  var archive = Archive { truth: census_of([([5], [6]), ([0, 7], [8])]) }
  expect archive.draw([1, 2], [:district, :sex]) == ["5 6 11", "7 8 15", "12 14 26"]
}

test "one small count takes three other cells with it, and the totals stay" {
  var archive = Archive { truth: census_of([(tens([1]), tens([1])), (tens([]), tens([]))]) }
  expect archive.draw([1, 2], [:district, :age_group]) == [
    "x x 20 20 20 20 20 20 20 162",
    "x x 20 20 20 20 20 20 20 180",
    "22 40 40 40 40 40 40 40 40 342",
  ]
}

test "the totals stay even if most age groups are empty" {
  var archive = Archive { truth: census_of([([0, 2], [0, 0, 20]), ([0, 0, 0, 10], [10])]) }
  expect archive.draw([1, 2], [:district, :sex]) == ["x x 22", "x x 20", "12 30 42"]
}

test "small counts don't hide each other if their sum is small too" {
  small = each(Size(0), Size(1), Size(2))
  var archive = Archive { truth: census_of([(tens([small, small]), [])]) }
  expect archive.draw([1], [:age_group]) == ["x x x 10 10 10 10 10 10 {70 + 2 * small}"]
}

test "a district's total is hidden if it's small, or if it's zero" {
  var archive = Archive {
    truth: census_of([([each(Size(0), Size(4))], []), ([20], []), ([30], [])]),
  }

  expect archive.draw([1, 2, 3], [:district])[..3] == ["x", "x", "30"]
}

test "a table can't be subtracted from an earlier one to leave a small count" {
  var archive = Archive { truth: census_of([([2], [20]), ([10], [10])]) }
  expect archive.draw([1, 2], [:sex]) == ["12 30 42"]
  expect archive.draw([2], [:sex]) == ["x x 20"]
}

test "a lower threshold doesn't show what an earlier table hid" {
  var archive = Archive { truth: census_of([([4], [20])]) }
  expect archive.draw([1], [:sex]) == ["x x 24"]
  expect archive.draw([1], [:sex], threshold: 2) == ["x x 24"]
}

test "a higher threshold refuses the districts whose small counts are already out" {
  var archive = Archive { truth: census_of([([7], [20]), ([7], [20]), ([7], [20])]) }
  expect archive.draw([1], [:sex]) == ["7 20 27"]
  expect archive.draw([2], [:district]) == ["27", "27"]
  expect archive.draw([1], [:district], threshold: 10).is_empty()
  expect archive.draw([2], [:sex], threshold: 10) == ["x x 27"]
  expect archive.draw([3], [:sex], threshold: 10) == ["x x 27"]
}

test "a higher threshold follows a chain of tables, and no further" {
  var archive = Archive {
    truth: census_of([([1], [20]), ([10], [10]), ([15], [15]), ([1], [20]), ([15], [15])]),
  }

  expect archive.draw([1, 2], [:sex], threshold: 1) == ["11 30 41"]
  expect archive.draw([2, 3], [:sex], threshold: 1) == ["25 25 50"]
  expect archive.draw([4], [:sex], threshold: 1) == ["1 20 21"]

  // Its 15 women would leave 10 in the second district, and so 1 in the first.
  expect archive.draw([3], [:sex], threshold: 10).is_empty()
  expect archive.draw([5], [:sex], threshold: 10) == ["15 15 30"]
}

test "a higher threshold refuses a district that's linked to one that can't be protected" {
  var archive = Archive { truth: census_of([([3], [5]), ([20], [20])]) }
  expect archive.draw([1], [:district], threshold: 1) == ["8", "8"]
  expect archive.draw([1, 2], [:sex], threshold: 1) == ["23 25 48"]
  expect archive.draw([2], [:sex], threshold: 10).is_empty()
}

test "the attacker finds what's given away by hiding too little" {
  truth = census_of([(tens([0, 0]), tens([])), (tens([]), tens([]))])
  var rows = Layout { districts: [1], by: [:age_group, :sex], threshold: 5 }.true_rows(truth)
  expect find_fault(truth, 2, rows) == "a small count is shown"
  for at in [0, 3] { rows[0].cells[at].count = none }
  expect find_fault(truth, 2, rows) == "a small count can be worked out"
  for at in [1, 4] { rows[0].cells[at].count = none }
  expect find_fault(truth, 2, rows) == "a count can be shown to be small"
  for at in [6, 7] { rows[0].cells[at].count = none }
  expect find_fault(truth, 2, rows) is none
}

test "no run of tables gives a small count away, and only a raised threshold is refused" (
  seed: u64,
  is_threshold_fixed: Bool,
) {
  var rng = random.new(seed)
  var archive = Archive { truth: random_census(edit rng, 4) }
  var threshold = Threshold(1 + rng.below(10)), lowest = threshold
  for _ in 0..6 {
    if not is_threshold_fixed { threshold = 1 + rng.below(10) }
    lowest = min(lowest, threshold)
    (districts, by) =
      (random_part(edit rng, [1, 2, 3, 4]), random_part(edit rng, copy plain_dimensions))
    drawing = archive.draw(districts, by, threshold)
    expect not drawing.is_empty() or threshold > lowest
  }

  expect find_fault(archive.truth, 4, archive.rows) is none
}

// Tables are easiest to subtract if they have the same columns, and no rows for their districts.
test "no table gives away a count below its threshold, whatever the earlier ones had" (seed: u64) {
  set_time_limit(120s)
  var rng = random.new(seed)
  var archive = Archive { truth: uneven_census(edit rng, 3) }
  columns = random_part(edit rng, [Dimension.age_group, :sex])
  for turn in 0..5 {
    earlier = copy archive.rows
    by = if rng.below(4) == 0 { random_part(edit rng, copy plain_dimensions) } else { copy columns }
    districts: List<Int> = if turn == 0 { [1, 2] } else { random_part(edit rng, [1, 2, 3]) }
    drawing = archive.draw(districts, by, 1 + rng.below(2 + 6 * turn))
    if drawing.is_empty() { continue }
    expect find_new_leak(archive.truth, 3, earlier, archive.rows.last_items(drawing.size)) is none
  }
}

// Its groups may be small, but each can take the rest of its cell's people without any showing.
test "a first table whose figures all reach the threshold is shown whole" (seed: u64) {
  var rng = random.new(seed)
  var archive = Archive { truth: random_census(edit rng, 4) }
  (districts, by) =
    (random_part(edit rng, [1, 2, 3, 4]), random_part(edit rng, copy plain_dimensions))
  whole = Layout { districts, by, threshold: 1 }.true_rows(archive.truth)
  least = whole.flat_map(row => row.cells.filter_map(cell => cell.count)).min()
    else panic("it has a total")
  if least > 0 {
    expect archive.draw(districts, by, min(least, 100)) == drawn(whole)
  }
}

test "most of a typical table is left to see, after others of the same districts" {
  var rng = random.new(1), truth = Census {}
  for district in 1..=100 {
    for group in census.groups_in(district) {
      truth.people[group] = if group.age == :from_80 { rng.below(8) } else { 5 + rng.below(40) }
    }
  }

  var archive = Archive { truth }
  districts = List.filled_by(100, at => at + 1)
  hidden = [[Dimension.district, :age_group], [:district, :sex], [:age_group, :sex]].map(by => {
    archive.draw(districts, copy by).sum(line => line.count("x"))
  })

  // In the first table, each small count takes one more cell of its row with it.
  small = districts.count(id => {
    census.groups_in(id).filter(group => group.age == :from_80).sum(group => truth.count(group)) < 5
  })

  expect hidden == [2 * small, 0, 0]
}
