// A promise is made for a region's districts as they are, so they mustn't change while it lasts.
// But refusing a move for a promise would say that there is one. So each region that could have one
// is pinned, and nothing here may look at a count.
import sql
import ./layout { Layout, Row, Threshold }
import ./safety

// The threshold is that of the first table that had any of the region's districts.
pub data Pin { region_id: Int, threshold: Threshold }
pub Pin is sql.Row

// Returns the pins that last once this table is published, of those `made` so far and its own.
pub fn in_force(earlier: [Row], made: [Pin], table: Layout) -> List<Pin> {
  index = safety.rows_by_district(earlier)
  new = table.regions.filter(region => {
    region.is_closed and not region.district_ids.any(id => index.has(id))
  })

  made.filter(pin => table.threshold <= pin.threshold)
    + new.map(region => Pin { region_id: region.id, threshold: table.threshold })
}
