// Analysts publish tables.
import error
import json { Json }
import server/db { Tx }
import server/http
import server/verbs { Verbs }
import ./access { Analyst, Bearer }
import ./archive { History }
import ./census { Region, max_districts, regions_with }
import ./layout { Dimension, Layout }
import ./regions { Ids }
import ./suppression
import ./threshold
import ./turns

pub fn add_routes(edit router: http.Router<Bearer>) {
  limits = http.Options { time_limit: 5m, cpu: 10s, memory: 2 << 30 }
  router.with(limits, group => group.write("POST /tables", publish))
}

type Dimensions = List<Dimension> where 1 <= it.size <= 4
type DistrictIds = List<Int> where 1 <= it.size <= max_districts

// With nothing listed, a table is of all the closed districts, or by region of all the closed
// regions.
data NewTable is Json {
  by: Dimensions,
  district_ids: DistrictIds? = none,
  region_ids: Ids? = none,
  despite_open_regions: Bool = false,
}

type Prepared = already_published(Int) | new(Layout, History)

fn publish(analyst: Analyst, request: http.Request, wanted: NewTable) -> http.Response {
  if wanted.district_ids is not none and wanted.region_ids is not none {
    fail error.bad_request("Give district_ids or region_ids, but not both.")
  }

  if wanted.district_ids is not none and wanted.by.has(:region) {
    fail error.bad_request("A table by region is of whole regions, so it takes no district_ids.")
  }

  turns.run_in_turn(analyst, () => publish_in_turn(analyst, request, wanted))
}

// The search can take seconds, so it runs between two transactions. It starts again if the
// threshold or the districts' regions change in that time, or if another table is published, as it
// can be when a copy stalls.
fn publish_in_turn(analyst: Analyst, request: http.Request, wanted: NewTable) -> http.Response {
  loop {
    (table, history) = match db.snapshot(tx => prepare(analyst, edit tx, wanted)) {
      :already_published(id) => return reply(200, id)
      :new(table, history) => (table, history)
    }

    safe = request.compute(
      () => suppression.protect(
        history.truth, history.rows, history.alternatives, table, history.promises,
      )
    )
      else fail error.conflict(
        "Earlier tables already tell too much about a count that's below this threshold.",
        code: "would_disclose",
      )

    // Saving can take seconds too, so what may have changed is looked at afterward.
    saved = db.transaction(tx => {
      id = try archive.save(analyst, edit tx, history, table, safe)
      analyst.lock_boundaries(edit tx)
      if is_still_current(analyst, edit tx, table) { return id }
      tx.rollback()
      none
    })

    if saved is some(id) { return reply(201, id) }
  }
}

// The threshold, and the regions of its districts, are as they were when the table was laid out.
fn is_still_current(analyst: Analyst, edit tx: Tx, table: Layout) -> Bool {
  threshold.current(edit tx, analyst.thresholds()) == table.threshold
    and regions_with(table.districts, all_regions(analyst, edit tx)) == table.regions
}

fn reply(status: u16, id: Int) -> http.Response {
  http.json(status, json.object().int("id", id).finish())
}

// Asking again gets the same table, so a retry is safe, and can't draw another choice of cells.
fn prepare(analyst: Analyst, edit tx: Tx, wanted: NewTable) -> Prepared {
  table = layout_for(analyst, edit tx, wanted)
  if archive.find(analyst, edit tx, table) is some(id) { return :already_published(id) }
  if not wanted.despite_open_regions
      and table.regions.first_where(region => not region.is_closed) is some(open) {
    fail error.conflict(
      "Region {open.id} is still open, and this table could spoil its figures.",
      code: "region_not_closed",
    )
  }

  :new(table, archive.load(analyst, edit tx))
}

// Puts the districts and the dimensions in order, each once.
fn layout_for(analyst: Analyst, edit tx: Tx, wanted: NewTable) -> Layout {
  least = threshold.current(edit tx, analyst.thresholds())
    else fail error.conflict("The office hasn't set a threshold.", code: "no_threshold")

  all = all_regions(analyst, edit tx)
  chosen = if wanted.region_ids is not none or wanted.by.has(:region) {
    districts_of_regions(all, wanted)
  } else {
    listed_districts(analyst, edit tx, wanted)
  }

  districts = chosen.sorted()
  by = Dimension.all.filter(dimension => wanted.by.has(dimension))
  Layout { regions: regions_with(districts, all), districts, by, threshold: least }
}

fn listed_districts(analyst: Analyst, edit tx: Tx, wanted: NewTable) -> List<Int> {
  closed = Set.of(tx.all<Int>("select id from {analyst.closed_districts()}"))
  chosen = if wanted.district_ids is some(ids) { Set.of(ids) } else { copy closed }
  if chosen.is_empty() or not closed.has_all(chosen) {
    fail error.conflict("A table can only be of closed districts.", code: "district_not_closed")
  }

  chosen.keys()
}

fn districts_of_regions(all: [Region], wanted: NewTable) -> List<Int> {
  closed = Set.of(all.filter_map(region => if region.is_closed { region.id } else { none }))
  chosen = if wanted.region_ids is some(ids) { Set.of(ids) } else { copy closed }
  if chosen.is_empty() or not closed.has_all(chosen) {
    fail error.conflict("A table can only be of closed regions.", code: "region_not_closed")
  }

  all.filter(region => chosen.has(region.id)).flat_map(region => copy region.district_ids)
}

fn all_regions(analyst: Analyst, edit tx: Tx) -> List<Region> {
  tx.all<Region>("select * from {analyst.regions()} order by id")
}
