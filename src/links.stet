// Two districts are linked if a row adds them together, or if a chain of such rows joins them.
// Subtracting one table from another can only tell a reader about districts that are linked.
import ./layout { Row }
import ./safety

// No row has both a district that's one of these and a district that isn't.
pub spec fn are_apart(districts: Set<Int>, rows: [Row]) -> Bool {
  every row in rows {
    if any id in row.districts { districts.has(id) } {
      every id in row.districts { districts.has(id) }
    }
  }
}

// The district is in `start` or in a row, and no set that has `start` can be apart without it.
spec fn is_linked(id: Int, start: [Int], rows: [Row]) -> Bool {
  (start.has(id) or any row in rows { row.districts.has(id) }) and every districts: Set<Int> {
    if (every one in start { districts.has(one) }) and are_apart(districts, rows) {
      districts.has(id)
    }
  }
}

// Returns the districts of `start`, and all those that are linked to them.
pub fn linked_to(start: [Int], rows: [Row]) -> Set<Int> {
  claim (every id in start { result.has(id) }) and are_apart(result, rows)
  claim every id in result { is_linked(id, start, rows) }

  index = safety.rows_by_district(rows)
  var linked = Set.of(start), waiting = copy start, followed = Set<Size>()
  while waiting.pop() is some(district) {
    invariant every id in start { linked.has(id) }
    invariant every id in waiting { linked.has(id) }
    invariant every id in linked { is_linked(id, start, rows) }
    invariant every at, row in rows {
      every id in row.districts {
        if followed.has(at) { linked.has(id) } else { waiting.has(id) or not linked.has(id) }
      }
    }

    positions = index.get(district) else continue
    for turn, position in positions {
      invariant every id in start { linked.has(id) }
      invariant every id in waiting { linked.has(id) }
      invariant every id in linked { is_linked(id, start, rows) }
      invariant every at in positions[..turn] { followed.has(at) }
      invariant every at, row in rows {
        every id in row.districts {
          if followed.has(at) {
            linked.has(id)
          } else {
            id == district or waiting.has(id) or not linked.has(id)
          }
        }
      }

      if followed.add(position) {
        proof shares_link(rows[position], district, start, rows)
        add_new(rows[position].districts, edit linked, edit waiting)
      }
    }
  }

  linked
}

proof fn shares_link(row: Row, district: Int, start: [Int], rows: [Row]) {
  require rows.has(row), row.districts.has(district), is_linked(district, start, rows)
  claim every id in row.districts { is_linked(id, start, rows) }
}

fn add_new(districts: Set<Int>, edit linked: Set<Int>, edit waiting: List<Int>) {
  claim every id: Int {
    linked.has(id) == ((old linked).has(id) or districts.has(id))
      and waiting.has(id)
        == ((old waiting).has(id) or (linked.has(id) and not (old linked).has(id)))
  }

  for id in districts {
    if linked.add(id) { waiting.push(id) }
  }
}
