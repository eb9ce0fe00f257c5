// Helpers for the tests that publish tables through the server, and read them back.
import json
import server/scenarios { TestClient }
import ./layout { Category, Cell, Row, Threshold }

data Line is json.Json { district_ids: List<Int>, counts: List<Int?> }

// Reads a table as anyone would, by the headings that come with it.
pub fn read_table(reader: TestClient, id: Int) -> List<Row> {
  reply = reader.get("/tables/{id}")
  columns = json.decode<List<Category>>(reply.json_at("columns"))
  json.decode<List<Line>>(reply.json_at("rows")).map(line => {
    expect line.counts.size == columns.size
    Row {
      districts: Set.of(line.district_ids),
      threshold: Threshold(reply.int_at("threshold")),
      cells: List.filled_by(columns.size, at => Cell {
        category: columns[at],
        count: line.counts[at],
      }),
    }
  })
}

pub const by_district = `{"by":["district","age_group","sex"]}`
pub const by_region = `{"by":["region","age_group","sex"]}`

// Publishes a new table, and reads it.
pub fn publish(analyst: TestClient, body: Str) -> List<Row> {
  reply = analyst.post("/tables", body)
  expect reply.status() == 201
  read_table(analyst, reply.int_at("id"))
}

pub fn old_women(rows: [Row]) -> List<Int?> {
  wanted = Category { age_group: :from_80, sex: :female }
  rows.flat_map(row => row.cells.filter(cell => cell.category == wanted).map(cell => cell.count))
}

pub fn count_shown(rows: [Row]) -> Int {
  rows.sum(row => row.cells.count(cell => cell.count is not none))
}
