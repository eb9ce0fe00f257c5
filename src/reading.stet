// Anyone who's signed in reads the published tables. Only figures that are shown were stored.
import error
import format
import json { Json }
import sql
import server/db { Page, Tx }
import server/http
import server/owned
import server/verbs { Verbs }
import ./access { Bearer, Reader }
import ./layout { Category, Dimension, Level }

pub fn add_routes(edit router: http.Router<Bearer>) {
  router.read("GET /tables", list_tables)
  router.query("GET /tables/:id", show_table)
}

data Heading is Json { id: Int, by: List<Dimension>, threshold: Int, made_at: Moment }
Heading is sql.Row { by as "dimensions" }

fn list_tables(reader: Reader, paging: owned.Wanted<1000>) -> Page<Heading> {
  db.page<Heading>(reader.publications(), "id", paging.page())
}

// There's a count for each of the table's columns, which is null if it's hidden. Only the rows of a
// table by region have a level or a region.
data Line is Json, sql.Row {
  level: Level?,
  region_id: Int?,
  district_ids: List<Int>,
  counts: List<Int?>,
}

data Table is Json { heading: format.Flat<Heading>, columns: List<Category>, rows: List<Line> }

fn show_table(reader: Reader, edit tx: Tx, id: Int) -> Table {
  heading = error.found(tx.find<Heading>(reader.publications(), id))
  rows = tx.all<Line>("""
    select level, region_id, district_ids, counts from {reader.publication_rows()}
    where publication_id = {id} order by position
    """)

  Table { columns: layout.columns(heading.by), heading: format.Flat(heading), rows }
}
