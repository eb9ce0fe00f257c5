// Publishes tables one after another, and keeps in memory what archive.stet would store.
import ./census { Census, Region }
import ./examples { drawn }
import ./layout { Dimension, Layout, Row, Threshold }
import ./pins { Pin }
import ./safeguards { Promise }
import ./safety { Alternatives }
import ./suppression

pub data Archive {
  truth: Census,
  regions: List<Region> = [],
  rows: List<Row> = [],
  known: Alternatives = Map(),
  promises: List<Promise> = [],
  pins: List<Pin> = [],
}

// Returns the table's rows, or nothing if it's refused.
fn Archive.add(edit self, table: Layout) -> List<Row> {
  safe = suppression.protect(@truth, @rows, @known, table, @promises) else return []
  @pins = pins.in_force(@rows, @pins, table)
  @rows.push(safe.cover)
  @rows.extend(safe.rows)
  @known = safe.alternatives
  @promises = safe.promises
  safe.rows
}

// The districts are sorted, as the server sorts them.
pub fn Archive.layout(self, districts: [Int], by: List<Dimension>, threshold: Threshold) -> Layout {
  Layout {
    districts: districts.sorted(),
    by,
    threshold,
    regions: census.regions_with(districts, @regions),
  }
}

// Returns the table's rows, or nothing if it's refused.
pub fn Archive.publish(
  edit self,
  districts: [Int],
  by: List<Dimension>,
  threshold: Threshold = 5,
) -> List<Row> {
  @add(@layout(districts, by, threshold))
}

// The same, but it leaves the districts in the order given, and returns the table as it's drawn.
pub fn Archive.draw(
  edit self,
  districts: List<Int>,
  by: List<Dimension>,
  threshold: Threshold = 5,
) -> List<Text> {
  drawn(@add(Layout { ..@layout(districts, by, threshold), districts }))
}

// Returns the code that the move is refused with, or none once it's made.
pub fn Archive.move(edit self, district: Int, to: Int) -> Text? {
  left = @regions.filter(region => region.district_ids.has(district))
  if left.any(region => region.id == to) { return none }
  if left.any(region => region.district_ids.size == 1) { return "last_district" }
  if @pins.any(pin => pin.region_id == to or left.any(region => region.id == pin.region_id)) {
    return "region_pinned"
  }

  for edit region in @regions {
    region.district_ids.retain(id => id != district)
    if region.id == to {
      region.district_ids = (region.district_ids + [district]).sorted()
    }
  }

  none
}
