// Analysts publish tables.
import error
import json { Json }
import server/db { Tx }
import server/http
import server/verbs { Verbs }
import ./access { Analyst, Bearer }
import ./archive { History }
import ./census { max_districts }
import ./layout { Dimension, Layout }
import ./suppression
import ./threshold
import ./turns

pub fn add_routes(edit router: http.Router<Bearer>) {
  limits = http.Options { time_limit: 5m, cpu: 10s, memory: 2 << 30 }
  router.with(limits, group => group.write("POST /tables", publish))
}

type Dimensions = List<Dimension> where 1 <= it.size <= 3
type DistrictIds = List<Int> where 1 <= it.size <= max_districts

// With no districts listed, the table is of all the closed ones.
data NewTable is Json { by: Dimensions, district_ids: DistrictIds? = none }

type Prepared = already_published(Int) | new(Layout, History)

fn publish(analyst: Analyst, request: http.Request, wanted: NewTable) -> http.Response {
  turns.run_in_turn(analyst, () => publish_in_turn(analyst, request, wanted))
}

// The search can take seconds, so it runs between two transactions. It starts again if the
// threshold changes in that time, or if another table is published, as it can be when a copy
// stalls.
fn publish_in_turn(analyst: Analyst, request: http.Request, wanted: NewTable) -> http.Response {
  loop {
    (table, history) = match db.snapshot(tx => prepare(analyst, edit tx, wanted)) {
      :already_published(id) => return reply(200, id)
      :new(table, history) => (table, history)
    }

    safe = request.compute(
      () => suppression.protect(history.truth, history.rows, history.alternatives, table)
    )
      else fail error.conflict(
        "Earlier tables already tell too much about a count that's below this threshold.",
        code: "would_disclose",
      )

    saved = db.transaction(tx => {
      analyst.check_token(edit tx)
      if threshold.current(edit tx, analyst.thresholds()) != table.threshold { return none }
      archive.save(analyst, edit tx, history, table, safe)
    })

    if saved is some(id) { return reply(201, id) }
  }
}

fn reply(status: u16, id: Int) -> http.Response {
  http.json(status, json.object().int("id", id).finish())
}

// Asking again gets the same table, so a retry is safe, and can't draw another choice of cells.
fn prepare(analyst: Analyst, edit tx: Tx, wanted: NewTable) -> Prepared {
  table = layout_for(analyst, edit tx, wanted)
  same = tx.one<Int>("""
    select id from {analyst.publications()}
    where district_ids = {table.districts}::int8[] and dimensions = {table.by}::text[]
      and threshold = {table.threshold}
    """)

  if same is some(id) {
    :already_published(id)
  } else {
    :new(table, archive.load(analyst, edit tx))
  }
}

// Puts the districts and the dimensions in order, each once.
fn layout_for(analyst: Analyst, edit tx: Tx, wanted: NewTable) -> Layout {
  least = threshold.current(edit tx, analyst.thresholds())
    else fail error.conflict("The office hasn't set a threshold.", code: "no_threshold")

  closed = Set.of(tx.all<Int>("select id from {analyst.closed_districts()}"))
  chosen = if wanted.district_ids is some(ids) { Set.of(ids) } else { copy closed }
  if chosen.is_empty() or not closed.has_all(chosen) {
    fail error.conflict("A table can only be of closed districts.", code: "district_not_closed")
  }

  by = Dimension.all.filter(dimension => wanted.by.has(dimension))
  Layout { districts: chosen.keys().sorted(), by, threshold: least }
}
