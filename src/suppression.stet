// Chooses a new table's hidden cells. The search proposes them, and the proved check decides.
import ./census { Census }
import ./layout { Cell, Layout, Row }
import ./safety { Alternatives, Shift }
import ./search

// Only `protect` can make one. The alternatives are for all of the tables so far.
pub type SafeTable { pub readonly rows: List<Row>, pub readonly alternatives: Alternatives }

// `earlier` has the rows of every published table, and `known` the last one's alternatives.
// Returns none if those tables have given away a count that's below this one's threshold, or come
// too close to it. That can only be if the threshold has been raised.
pub fn protect(truth: Census, earlier: [Row], known: Alternatives, table: Layout) -> SafeTable? {
  claim if result is some(safe) {
    safety.hides_small_counts(earlier + safe.rows)
      and safety.protects_small_groups(truth, earlier + safe.rows, safe.alternatives)
  }

  // It's the table that was asked for, and each visible figure is the true count.
  claim if result is some(safe) {
    table.describes(safe.rows) and safety.are_true(truth, earlier + safe.rows)
  }

  // A figure is only hidden to protect a group that's below a threshold.
  claim if result is some(safe) {
    every row in safe.rows {
      every cell in row.cells {
        if cell.count is none {
          any group, shifts in safe.alternatives {
            search.is_small(truth, earlier, table, group)
              and safety.change_in_figure(shifts, row.districts, cell.category) != 0
          }
        }
      }
    }
  }

  // Only a raised threshold is refused. The condition on `known` holds before the first table, and
  // the first claim gives it for each one after that.
  claim if safety.protects_small_groups(truth, earlier, known)
      and not search.raises_threshold(earlier, table) {
    result is not none
  }

  alternatives = try search.find_alternatives(truth, earlier, known, table)

  // The search's own plan may hide more, for steps that it gave up or that cancel out.
  rows = rows_to_publish(truth, table, alternatives)
  if not safety.is_safe(truth, earlier + rows, alternatives) {
    panic("the search's alternatives failed the check")
  }

  SafeTable { rows, alternatives }
}

// Hides each figure that an alternative changes.
fn rows_to_publish(truth: Census, table: Layout, alternatives: Alternatives) -> List<Row> {
  claim table.describes(result) and safety.are_true(truth, result)
  claim every row in result { hides_only_changes(row, alternatives) }

  var rows = table.true_rows(truth)
  index = safety.rows_by_district(rows)
  for _, shifts in alternatives {
    invariant table.describes(rows) and safety.are_true(truth, rows)
    invariant every row in rows { hides_only_changes(row, alternatives) }

    var touched = Set<Size>()
    for shift in shifts {
      touched.extend(index.get(shift.group.district) else continue)
    }

    for at in touched { hide_changes(edit rows[at], shifts) }
  }

  rows
}

spec fn hides_only_changes(row: Row, alternatives: Alternatives) -> Bool {
  every cell in row.cells {
    if cell.count is none {
      any _, shifts in alternatives {
        safety.change_in_figure(shifts, row.districts, cell.category) != 0
      }
    }
  }
}

fn hide_changes(edit row: Row, shifts: [Shift]) {
  claim identical(row.districts, (old row).districts) and row.threshold == (old row).threshold
  claim row.cells.map(cell => cell.category) == (old row).cells.map(cell => cell.category)
  claim every at, cell in row.cells {
    is_changed = safety.change_in_figure(shifts, row.districts, cell.category) != 0
    cell.count == if is_changed { none } else { (old row).cells[at].count }
  }

  inside = shifts.filter(shift => row.districts.has(shift.group.district))
  for edit cell in row.cells {
    if cell.count is none { continue }
    change = inside.sum(shift => if cell.category.has(shift.group) { Int(shift.people) } else { 0 })
    if change != 0 { cell.count = none }
  }
}
