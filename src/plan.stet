// Which figures of a new table are still to be shown, and what it would cost to hide more.
import ./layout { Area, Layout, Row }
import ./tweaks { Categories, Change, Offset, kinds }
import ./safety { Shift }

// A total is worth this many of its parts, so that cells are hidden before totals.
const total_weight = 4

pub type Plan {
  // Each of the table's districts, with what its row shows. That's nothing if it has no row.
  in_rows: Map<Int, Categories>,
  // These two are empty unless the table is by region.
  region_of: Map<Int, Int>,
  in_regions: Map<Int, Categories>,
  in_total: Categories,
  region_row_weight: Int,
  total_row_weight: Int,
  weights: [Int; 32],  // for each bit of a set of categories
}

// Begins with every figure shown.
pub fn Plan.new(table: Layout) -> Plan {
  columns = layout.columns(table.by)
  var weights = [0; 32]
  for category in columns {
    over_ages = table.by.has(:age_group) and category.age_group is none
    over_sexes = table.by.has(:sex) and category.sex is none
    weights[tweaks.bit_of(category).trailing_zeros()] =
      total_weight.pow([over_ages, over_sexes].count(is_total => is_total))
  }

  (all, is_by_district) = (tweaks.set_of(columns), table.by.has(:district))
  in_rows = Map.of(table.districts, id => (id, if is_by_district { all } else { u32(0) }))
  var region_of = Map<Int, Int>(), in_regions = Map<Int, Categories>()
  if table.by.has(:region) {
    for region in table.regions {
      in_regions[region.id] = all
      for id in region.district_ids { region_of[id] = region.id }
    }
  }

  region_row_weight = if is_by_district { total_weight } else { 1 }
  total_row_weight = region_row_weight * if table.by.has(:region) { total_weight } else { 1 }
  Plan {
    in_rows,
    region_of,
    in_regions,
    in_total: all,
    region_row_weight,
    total_row_weight,
    weights,
  }
}

pub fn Plan.has(self, district: Int) -> Bool { @in_rows.has(district) }

// ## Hiding

// The areas and the rows are the table's own, as its Layout gives them.
pub fn Plan.hide_small_counts(edit self, areas: [Area], rows: [Row]) {
  for at, row in rows {
    small = row.cells.filter(cell => cell.count is some(count) and count < row.threshold)
    hidden = tweaks.set_of(small.map(cell => cell.category))
    area = areas[at]
    match area.level {
      :district => @in_rows[area.districts[0]] &= ~hidden
      :region => @in_regions[@region_of[area.districts[0]]] &= ~hidden
      :total => @in_total &= ~hidden
    }
  }
}

// Hides every figure that the shifts change.
pub fn Plan.hide(edit self, shifts: [Shift]) {
  (in_rows, in_total) = @changed_by(shifts)
  for (district, changed) in in_rows { @in_rows[district] &= ~changed }
  for (region, changed) in @changed_in_regions(shifts) { @in_regions[region] &= ~changed }
  @in_total &= ~in_total
}

pub fn Plan.already_hides(self, shifts: [Shift]) -> Bool {
  (in_rows, in_total) = @changed_by(shifts)
  (@in_total & in_total) == 0
    and in_rows.all(((district, changed)) => (@in_rows[district] & changed) == 0)
    and @spares_regions(shifts)
}

pub fn Plan.spares_regions(self, shifts: [Shift]) -> Bool {
  @changed_in_regions(shifts).all(((region, changed)) => (@in_regions[region] & changed) == 0)
}

pub fn Plan.spares_total(self, shifts: [Shift]) -> Bool {
  (_, in_total) = @changed_by(shifts)
  (@in_total & in_total) == 0
}

fn Plan.changed_by(self, shifts: [Shift]) -> (List<(Int, Categories)>, Categories) {
  var by_district = Map<Int, [Int; kinds]>(), total = [0; kinds]
  for shift in shifts {
    if not @has(shift.group.district) { continue }
    kind = tweaks.kind_of(shift.group)
    by_district.get_or_insert(shift.group.district, [0; kinds])[kind] += shift.people
    total[kind] += shift.people
  }

  (
    by_district.map((district, gains) => (district, tweaks.changed_by(gains))),
    tweaks.changed_by(total),
  )
}

fn Plan.changed_in_regions(self, shifts: [Shift]) -> List<(Int, Categories)> {
  var by_region = Map<Int, [Int; kinds]>()
  for shift in shifts {
    region = @region_of.get(shift.group.district) else continue
    by_region.get_or_insert(region, [0; kinds])[tweaks.kind_of(shift.group)] += shift.people
  }

  by_region.map((region, gains) => (region, tweaks.changed_by(gains)))
}

// ## Costs

// A district's part in the table, looked up once for the many tweaks that are priced against it.
pub type Place {
  is_in_table: Bool,
  in_row: Categories,
  region: Int? = none,
  in_region: Categories = 0,
}

pub fn Plan.place_of(self, district: Int) -> Place {
  in_row = @in_rows.get(district) else return Place { is_in_table: false, in_row: 0 }
  region = @region_of.get(district) else return Place { is_in_table: true, in_row }
  Place { is_in_table: true, in_row, region, in_region: @in_regions[region] }
}

pub fn Plan.cost_in_row(self, here: Place, change: Change) -> Int {
  @weight_of(change.changed & here.in_row)
}

pub fn Plan.cost_alone(self, here: Place, change: Change) -> Int {
  if not here.is_in_table { return 0 }
  @cost_in_row(here, change)
    + @cost_in_region(here, change.changed)
    + @cost_in_total(change.changed)
}

pub fn Plan.cost_with_offset(self, here: Place, own: Change, there: Place, offset: Offset) -> Int {
  if not (here.is_in_table and there.is_in_table) {
    return @cost_alone(here, own) + @cost_alone(there, offset.change)
  }

  in_regions = if here.region == there.region {
    @cost_in_region(here, offset.together)
  } else {
    @cost_in_region(here, own.changed) + @cost_in_region(there, offset.change.changed)
  }

  in_rows = @cost_in_row(here, own) + @cost_in_row(there, offset.change)
  in_rows + in_regions + @cost_in_total(offset.together)
}

fn Plan.cost_in_region(self, place: Place, changed: Categories) -> Int {
  @weight_of(changed & place.in_region) * @region_row_weight
}

fn Plan.cost_in_total(self, changed: Categories) -> Int {
  @weight_of(changed & @in_total) * @total_row_weight
}

fn Plan.weight_of(self, categories: Categories) -> Int {
  var left = categories, weight = 0
  while left != 0 {
    weight += @weights[left.trailing_zeros()]
    left &= left - 1
  }

  weight
}
