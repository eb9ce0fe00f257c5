// A promise is made for a region's districts as they are, so they mustn't change while it lasts.
// But refusing a move for a promise would say that there is one. So each region that could have one
// is pinned, and nothing here may look at a count.
import sql
import ./census { Region }
import ./layout { Layout, Row, Threshold }
import ./safety

// The threshold is that of the first table that had any of the region's districts.
pub data Pin { region_id: Int, threshold: Threshold }
pub Pin is sql.Row

// The table is the first to have any of the region's districts, and finds it closed.
spec fn is_due(earlier: [Row], region: Region) -> Bool {
  region.is_closed and every row in earlier {
    every id in region.district_ids { not row.districts.has(id) }
  }
}

// Returns the table's closed regions that no earlier table has had any district of. It pins them
// all, and safeguards.stet makes promises for some.
pub fn new_closed_regions(earlier: [Row], table: Layout) -> List<Region> {
  claim every region: Region {
    result.has(region) == (table.regions.has(region) and is_due(earlier, region))
  }

  index = safety.rows_by_district(earlier)
  table.regions.filter(region => {
    region.is_closed and not region.district_ids.any(id => index.has(id))
  })
}

// Returns the pins that last once this table is published, of those `made` so far and its own.
pub fn in_force(earlier: [Row], made: [Pin], table: Layout) -> List<Pin> {
  claim every pin: Pin {
    result.has(pin)
      == ((made.has(pin) and table.threshold <= pin.threshold)
        or (pin.threshold == table.threshold and any region in table.regions {
          region.id == pin.region_id and is_due(earlier, region)
        }))
  }

  new = new_closed_regions(earlier, table)
  made.filter(pin => table.threshold <= pin.threshold)
    + new.map(region => Pin { region_id: region.id, threshold: table.threshold })
}
