// Stores the published tables, and loads all that a new one has to be checked against.
import json
import sql
import server/db { Tx }
import server/row
import ./access { Analyst }
import ./census { Census, Group }
import ./closing { Tally }
import ./layout { Cell, Dimension, Layout, Level, Row, Threshold }
import ./pins { Pin }
import ./safeguards { Promise }
import ./safety { Alternatives, Shift }
import ./suppression { SafeTable }

// `last_id` is 0 before the first table. The truth has every closed district.
pub data History {
  last_id: Int,
  truth: Census,
  rows: List<Row>,
  alternatives: Alternatives,
  promises: List<Promise>,
  pins: List<Pin>,
}

data EarlierRow is sql.Row {
  district_ids: List<Int>,
  counts: List<Int?>,
  dimensions: List<Dimension>,
  threshold: Threshold,
}

fn EarlierRow.to_row(self) -> Row {
  columns = layout.columns(@dimensions)
  if columns.size != @counts.size { panic("a stored row has a count for each column") }
  cells = List.filled_by(columns.size, at => Cell { category: columns[at], count: @counts[at] })
  Row { districts: Set.of(@district_ids), threshold: @threshold, cells }
}

data StoredCover is sql.Row { covered_ids: List<Int>, threshold: Threshold }

fn StoredCover.to_row(self) -> Row {
  Row { districts: Set.of(@covered_ids), threshold: @threshold, cells: [] }
}

data StoredAlternative is sql.Row { group: Group, shifts: json.AsText<List<Shift>> }

pub fn load(analyst: Analyst, edit tx: Tx) -> History {
  last_id = row.required(tx.one<Int>("select coalesce(max(id), 0) from {analyst.publications()}"))
  tallies = tx.all<Tally>("select * from {analyst.tallies()}")
  alternatives = load_alternatives(analyst, edit tx)

  // Many tables repeat a district's row exactly, and a repeat tells a reader nothing more.
  rows = tx.all<EarlierRow>("""
    select distinct publication_row.district_ids, counts, dimensions, threshold
    from {analyst.publication_rows()}
    join {analyst.publications()} on publication.id = publication_row.publication_id
    """)

  covers = tx.all<StoredCover>(
    "select covered_ids, threshold from {analyst.publications()} where cardinality(covered_ids) > 0"
  )

  promises = tx.all<Promise>("""
    select whole.*, promise.threshold from {analyst.promises()}
    join {analyst.regions()} whole on whole.id = promise.region_id order by whole.id
    """)

  History {
    last_id,
    truth: Census { people: Map.of(tallies, tally => (tally.group, tally.people)) },
    rows: rows.map(earlier => earlier.to_row()) + covers.map(cover => cover.to_row()),
    alternatives,
    promises,
    pins: tx.all<Pin>("select * from {analyst.pins()}"),
  }
}

// In a thinly peopled region, each may take from a hundred districts. So their text is read in
// parts, since it might not all fit in memory.
fn load_alternatives(analyst: Analyst, edit tx: Tx) -> Alternatives {
  var alternatives = Alternatives()
  districts = tx.all<Int>("select distinct district_id from {analyst.alternatives()} order by 1")
  for ids in districts.chunks(500) {
    stored = tx.all<StoredAlternative>(
      "select * from {analyst.alternatives()} where district_id between {ids[0]} and {ids[ids.size - 1]}"
    )
    for one in stored { alternatives[one.group] = one.shifts.value }
  }

  alternatives
}

data StoredRegion is sql.Row { region_id: Int?, district_ids: List<Int> }

// Returns the table's id, if it has been published. After a move, a table by region can have the
// same districts as an earlier one, but divide them differently.
pub fn find(analyst: Analyst, edit tx: Tx, table: Layout) -> Int? {
  alike = tx.all<Int>("""
    select id from {analyst.publications()}
    where district_ids = {table.districts}::int8[] and dimensions = {table.by}::text[]
      and threshold = {table.threshold}
    """)

  if not table.by.has(:region) { return alike.first() }
  wanted = table.regions.map(region => StoredRegion {
    region_id: region.id,
    district_ids: region.district_ids,
  })

  for id in alike {
    stored = tx.all<StoredRegion>("""
      select region_id, district_ids from {analyst.publication_rows()}
      where publication_id = {id} and level = 'region' order by position
      """)

    if stored == wanted { return id }
  }

  none
}

data NewRow is sql.Row {
  publication_id: Int,
  position: Int,
  level: Level?,
  region_id: Int?,
  district_ids: List<Int>,
  counts: List<Int?>,
}

// Saves a table that was checked against `history`, and returns its id. That's always the next one
// after the history's, so if another table has come in between, this saves nothing and returns
// none.
pub fn save(
  analyst: Analyst,
  edit tx: Tx,
  history: History,
  table: Layout,
  safe: SafeTable,
) -> Int? {
  id = history.last_id + 1

  // `knows_regions` and `knows_pins` are about the build, and not the table. Earlier builds leave
  // them false, and once there's a region the database refuses their tables, which could break a
  // promise or make one without its pin.
  added = tx.execute_and_count("""
    insert into {analyst.publications()}
      (id, district_ids, dimensions, threshold, analyst_id, covered_ids, knows_regions, knows_pins)
    values (
      {id}, {table.districts}::int8[], {table.by}::text[], {table.threshold}, {analyst.id},
      {safe.cover.districts.keys()}::int8[], true, true)
    on conflict (id) do nothing
    """)

  if added == 0 { return none }
  areas = table.areas()
  rows = List.filled_by(safe.rows.size, position => NewRow {
    publication_id: id,
    position,
    level: if table.by.has(:region) { areas[position].level } else { none },
    region_id: areas[position].region_id,
    district_ids: safe.rows[position].districts.keys(),
    counts: safe.rows[position].cells.map(cell => cell.count),
  })

  _ = tx.insert_all(analyst.publication_rows(), rows)
  save_alternatives(analyst, edit tx, history, safe)
  save_promises(analyst, edit tx, safe.promises)
  save_pins(analyst, edit tx, pins.in_force(history.rows, history.pins, table))
  id
}

fn save_alternatives(analyst: Analyst, edit tx: Tx, history: History, safe: SafeTable) {
  changed = safe.alternatives.filter_map((group, shifts) => {
    if history.alternatives.get(group) == shifts { return none }
    StoredAlternative { group, shifts: json.AsText(copy shifts) }
  })

  _ = tx.insert_all(
    analyst.alternatives(),
    changed,
    on_conflict: "(district_id, age_group, sex) do update set shifts = excluded.shifts",
  )

  // When a promise ends, the groups that only it covered need no alternatives. Later tables won't
  // keep theirs true, so they mustn't be loaded again.
  unneeded = history.alternatives.keys().filter(group => not safe.alternatives.has(group))
  tx.execute("""
    delete from {analyst.alternatives()} where (district_id, age_group, sex) in (
      select * from unnest(
        {unneeded.map(group => group.district)}::int8[],
        {unneeded.map(group => group.age)}::text[],
        {unneeded.map(group => group.sex)}::text[]))
    """)
}

data NewPromise is sql.Row { region_id: Int, threshold: Threshold }

fn save_promises(analyst: Analyst, edit tx: Tx, lasting: [Promise]) {
  tx.execute("delete from {analyst.promises()}")
  rows = lasting.map(promise => NewPromise {
    region_id: promise.region.id,
    threshold: promise.threshold,
  })

  _ = tx.insert_all(analyst.promises(), rows)
}

fn save_pins(analyst: Analyst, edit tx: Tx, lasting: [Pin]) {
  tx.execute("delete from {analyst.pins()}")
  _ = tx.insert_all(analyst.pins(), lasting)
}
