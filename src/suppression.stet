// Chooses a new table's hidden cells. The search proposes them, and the proved check decides.
import ./census { Census, Group }
import ./layout { Cell, Layout, Row }
import ./links
import ./safeguards { Promise }
import ./safety { Alternatives, Shift }
import ./search

// Only `protect` can make one. The alternatives are for all of the tables so far. `cover` is a row
// with no figures, which isn't published. It holds the linked districts to this table's threshold.
// The promises are all those that last once it's published.
pub type SafeTable {
  pub readonly rows: List<Row>,
  pub readonly cover: Row,
  pub readonly alternatives: Alternatives,
  pub readonly promises: List<Promise>,
}

// `earlier` has the rows and covers of every published table, and `known` and `made` the last one's
// alternatives and promises. Returns none if those tables have given away a count that's below this
// one's threshold, or come too close to it. That can only be if the threshold has been raised.
pub fn protect(
  truth: Census,
  earlier: [Row],
  known: Alternatives,
  table: Layout,
  made: [Promise],
) -> SafeTable? {
  claim if result is some(safe) {
    rows = earlier + [safe.cover] + safe.rows
    safety.hides_small_counts(rows) and safety.protects_small_groups(truth, rows, safe.alternatives)
  }

  // Each count that's below this table's threshold is protected, in whichever district it is,
  // unless no chain of rows leads there from the table.
  claim if result is some(safe) {
    rows = earlier + [safe.cover] + safe.rows
    every group: Group {
      if links.linked_to(table.districts, earlier).has(group.district)
          and truth.count(group) < table.threshold {
        safety.is_disguised(truth, rows, safe.alternatives, group, table.threshold)
      }
    }
  }

  // It's the table that was asked for, and each visible figure is the true count.
  claim if result is some(safe) {
    table.describes(safe.rows) and safety.are_true(truth, earlier + [safe.cover] + safe.rows)
  }

  // The cover only has linked districts, and asks no more of them than this table's threshold.
  claim if result is some(safe) {
    safe.cover.threshold == table.threshold
      and safe.cover.cells.is_empty()
      and every id in safe.cover.districts { links.linked_to(table.districts, earlier).has(id) }
  }

  // A figure is only hidden to protect a group that's below a table's threshold, or a promise's.
  claim if result is some(safe) {
    every row in safe.rows {
      every cell in row.cells {
        if cell.count is none {
          any group, shifts in safe.alternatives {
            (search.is_small(truth, earlier + [safe.cover], table, group)
                or is_promised_small(truth, safe.promises, group))
              and safety.change_in_figure(shifts, row.districts, cell.category) != 0
          }
        }
      }
    }
  }

  // Nothing is hidden in the row of a safeguarded region, or in one that adds up only such regions.
  claim if result is some(safe) {
    safe.promises == safeguards.in_force(truth, earlier, made, table)
      and keeps_promises(safe.rows, safe.promises)
  }

  // Only a raised threshold is refused. The condition on `known` holds before the first table, and
  // the first claim gives it for each one after that.
  claim if safety.protects_small_groups(truth, earlier, known)
      and not any id in links.linked_to(table.districts, earlier) {
        search.is_raised(earlier, id, table.threshold)
      } {
    result is not none
  }

  linked = links.linked_to(table.districts, earlier)
  cover = cover_for(table, earlier, linked)
  spec is_raised = any id in linked { search.is_raised(earlier, id, table.threshold) }
  prove if not is_raised {
    every id: Int { not cover.districts.has(id) }
  }

  // The promised rows link no districts, since no reader has seen them.
  promises = safeguards.in_force(truth, earlier, made, table)
  promised = promises.map(promise => promise.row(truth))
  covered = earlier + [copy cover] + promised
  fallbacks = with_promised_alternatives(truth, promises, made, known)

  // Unless the threshold is raised, the promised rows can't make the search give up. Each small
  // group has an alternative to fall back on, and those rows raise no district's threshold.
  prove if not is_raised and safety.protects_small_groups(truth, earlier, known) {
    safety.raises_small_groups(truth, covered, fallbacks)
  }

  prove if not is_raised {
    every id in table.districts { not search.is_raised(covered, id, table.threshold) }
  }

  safeguarded = promises.map(promise => copy promise.region)
  alternatives = try search.find_alternatives(truth, covered, fallbacks, table, safeguarded)

  // The search's own plan may hide more, for steps that it gave up or that cancel out.
  rows = rows_to_publish(truth, table, alternatives)
  all = covered + rows
  if not safety.is_safe(truth, all, alternatives) {
    panic("the search's alternatives failed the check")
  }

  prove every _, shifts in alternatives { safety.is_alternative(truth, all, shifts) }
  proof promises_are_kept(truth, all, alternatives, rows, promises)
  SafeTable { rows, cover, alternatives, promises }
}

spec fn keeps_promises(rows: [Row], promises: [Promise]) -> Bool {
  every row in rows {
    every parts: List<Promise> {
      if safeguards.adds_up(row, parts) and every promise in parts { promises.has(promise) } {
        layout.is_whole(row)
      }
    }
  }
}

proof fn promises_are_kept(
  truth: Census,
  all: [Row],
  alternatives: Alternatives,
  rows: [Row],
  promises: [Promise],
) {
  require every _, shifts in alternatives { safety.is_alternative(truth, all, shifts) }
  require every promise in promises {
    any promised in all { safeguards.is_row_of(promise, promised) }
  }

  require every row in rows { hides_only_changes(row, alternatives) }
  claim keeps_promises(rows, promises)

  prove every row in rows {
    every parts: List<Promise> {
      every cell in row.cells {
        every _, shifts in alternatives {
          if safeguards.adds_up(row, parts) and every promise in parts { promises.has(promise) } {
            safety.change_in_figure(shifts, row.districts, cell.category) == 0
          }
        }
      }
    }
  } by {
    safeguards.sum_is_unchanged(truth, all, shifts, row, parts, cell.category)
  }
}

fn with_promised_alternatives(
  truth: Census,
  promises: [Promise],
  made: [Promise],
  known: Alternatives,
) -> Alternatives {
  claim every group: Group {
    safety.raised_count(truth, result, group) >= safety.raised_count(truth, known, group)
  }

  claim every promise in promises { safeguards.has_alternatives(truth, promise, result) }

  new = promises.filter(promise => not made.has(promise))
  var all = kept_out_of(Set.of(new.flat_map(promise => copy promise.region.district_ids)), known)
  for promise in promises { promise.add_alternatives(truth, edit all) }

  all
}

// An ended promise's alternatives may still draw on a district that's in no table, and a move can
// put that in a region that's promised later. No earlier figure has it, so none needs those shifts.
fn kept_out_of(districts: Set<Int>, known: Alternatives) -> Alternatives {
  claim every group: Group {
    safety.added_to(group, result.get(group) else [])
      == safety.added_to(group, known.get(group) else [])
  }

  var all = copy known
  for group, edit shifts in all {
    shifts.retain(shift => shift.group == group or not districts.has(shift.group.district))
  }

  all
}

spec fn is_promised_small(truth: Census, promises: [Promise], group: Group) -> Bool {
  any promise in promises {
    promise.region.district_ids.has(group.district) and truth.count(group) < promise.threshold
  }
}

// Leaves out the districts that are held to this threshold anyway, so it's usually empty.
fn cover_for(table: Layout, earlier: [Row], linked: Set<Int>) -> Row {
  claim result.threshold == table.threshold and result.cells.is_empty()
  claim every id: Int {
    result.districts.has(id)
      == (linked.has(id)
        and not table.districts.has(id)
        and every row in earlier { not row.districts.has(id) or row.threshold < table.threshold })
  }

  (index, in_table) = (safety.rows_by_district(earlier), Set.of(table.districts))
  var districts = Set<Int>()
  for id in linked {
    if in_table.has(id) { continue }
    if safety.highest_threshold(earlier, index, id) < table.threshold { _ = districts.add(id) }
  }

  Row { districts, threshold: table.threshold, cells: [] }
}

// Hides each figure that an alternative changes.
fn rows_to_publish(truth: Census, table: Layout, alternatives: Alternatives) -> List<Row> {
  claim table.describes(result) and safety.are_true(truth, result)
  claim every row in result { hides_only_changes(row, alternatives) }

  var rows = table.true_rows(truth)
  index = safety.rows_by_district(rows)
  for _, shifts in alternatives {
    invariant table.describes(rows) and safety.are_true(truth, rows)
    invariant every row in rows { hides_only_changes(row, alternatives) }

    for at in safety.touched_rows(index, shifts) { hide_changes(edit rows[at], shifts) }
  }

  rows
}

spec fn hides_only_changes(row: Row, alternatives: Alternatives) -> Bool {
  every cell in row.cells {
    if cell.count is none {
      any _, shifts in alternatives {
        safety.change_in_figure(shifts, row.districts, cell.category) != 0
      }
    }
  }
}

fn hide_changes(edit row: Row, shifts: [Shift]) {
  claim identical(row.districts, (old row).districts) and row.threshold == (old row).threshold
  claim row.cells.map(cell => cell.category) == (old row).cells.map(cell => cell.category)
  claim every at, cell in row.cells {
    is_changed = safety.change_in_figure(shifts, row.districts, cell.category) != 0
    cell.count == if is_changed { none } else { (old row).cells[at].count }
  }

  inside = shifts.filter(shift => row.districts.has(shift.group.district))
  for edit cell in row.cells {
    if cell.count is none { continue }
    change = inside.sum(shift => if cell.category.has(shift.group) { Int(shift.people) } else { 0 })
    if change != 0 { cell.count = none }
  }
}
