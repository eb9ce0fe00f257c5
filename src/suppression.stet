// Chooses a new table's hidden cells. The search proposes them, and the proved check decides.
import ./census { Census }
import ./layout { Layout, Row }
import ./plan { Plan }
import ./safety { Alternatives }
import ./search

// Only `protect` can make one. The alternatives are for all of the tables so far.
pub type SafeTable { pub readonly rows: List<Row>, pub readonly alternatives: Alternatives }

// `earlier` has the rows of every published table, and `known` the last one's alternatives.
// Returns none if those tables have given away a count that's below this one's threshold, or come
// too close to it. That can only be if the threshold has been raised.
pub fn protect(truth: Census, earlier: [Row], known: Alternatives, table: Layout) -> SafeTable? {
  claim if result is some(safe) {
    safety.hides_small_counts(earlier + safe.rows)
      and safety.protects_small_groups(truth, earlier + safe.rows, safe.alternatives)
  }

  alternatives = try search.find_alternatives(truth, earlier, known, table)

  // The search's own plan may hide more, for steps that it gave up or that cancel out.
  var plan = Plan(table), rows = table.true_rows(truth)
  for _, shifts in alternatives { plan.hide(shifts) }
  plan.blank_out(edit rows)

  if not safety.is_safe(truth, earlier + rows, alternatives) {
    panic("the search's alternatives failed the check")
  }

  SafeTable { rows, alternatives }
}
