// The shape of a table, and its figures before any are hidden. A row is a district, a region or the
// total of them all, and a column is a category of people.
import json { Json }
import sql
import ./census { AgeGroup, Census, Group, Region, Sex }

pub type Threshold = Int where 1 <= it <= 100

pub type Dimension = region | district | age_group | sex
pub Dimension is Json
pub Dimension is sql.Row

// A field that's none is totalled over.
pub data Category { age_group: AgeGroup?, sex: Sex? }
pub Category is Json { writes_null = true }

pub fn Category.has(self, group: Group) -> Bool {
  (@age_group is none or @age_group == group.age) and (@sex is none or @sex == group.sex)
}

// A count of none is hidden.
pub data Cell { category: Category, count: Int? }
pub data Row { districts: Set<Int>, threshold: Threshold, cells: List<Cell> }

pub type Level = district | region | total
pub Level is Json
pub Level is sql.Row

// What a row adds up. Only a table by region gives a row's region, and its total has none.
pub data Area { level: Level, region_id: Int?, districts: List<Int> }

// A table by region is of whole regions.
pub data Layout {
  districts: List<Int>,
  by: List<Dimension>,
  threshold: Threshold,
  regions: List<Region> = [],  // those that have any of the districts, in order of id
}

// ## What a table should say

pub spec fn is_in(category: Category, age: AgeGroup, sex: Sex) -> Bool {
  (category.age_group is none or category.age_group == age)
    and (category.sex is none or category.sex == sex)
}

pub spec fn people_of(truth: Census, districts: Set<Int>, age: AgeGroup, sex: Sex) -> Int {
  districts.keys().sum(district => truth.people.get(Group { district, age, sex }) else 0)
}

pub spec fn true_count(truth: Census, districts: Set<Int>, category: Category) -> Int {
  AgeGroup.all.sum(age => Sex.all.sum(sex => {
    if is_in(category, age, sex) { people_of(truth, districts, age, sex) } else { 0 }
  }))
}

pub spec fn shows_true_counts(truth: Census, row: Row) -> Bool {
  every cell in row.cells {
    if cell.count is some(count) { count == true_count(truth, row.districts, cell.category) }
  }
}

pub spec fn is_whole(row: Row) -> Bool {
  every cell in row.cells { cell.count is not none }
}

// The rows are the ones that were asked for, whichever of their counts are hidden.
pub spec fn Layout.describes(self, rows: [Row]) -> Bool {
  rows.size == @row_districts().size and every at, row in rows {
    row.threshold == @threshold
      and row.cells.map(cell => cell.category) == columns_for(@by)
      and every id: Int { row.districts.has(id) == @row_districts()[at].has(id) }
  }
}

// A region comes after its districts, and the total comes last.
spec fn Layout.row_districts(self) -> [[Int]] {
  parts = if @by.has(:region) { @region_rows(@regions) } else { @each_alone(@districts) }

  parts + [@districts]
}

spec fn Layout.region_rows(self, regions: [Region]) -> [[Int]] {
  regions.flat_map(region => @each_alone(region.district_ids) + [region.district_ids])
}

spec fn Layout.each_alone(self, ids: [Int]) -> [[Int]] {
  if @by.has(:district) { ids.map(id => [id]) } else { [] }
}

// Each total comes after its parts.
spec fn columns_for(by: [Dimension]) -> [Category] {
  ages: [AgeGroup?] =
    (if by.has(:age_group) { AgeGroup.all.map(age => some(age)) } else { [] }) + [none]
  sexes: [Sex?] = if by.has(:sex) { [:female, :male, none] } else { [none] }
  ages.flat_map(age_group => sexes.map(sex => Category { age_group, sex }))
}

pub proof fn is_a_column(by: [Dimension], category: Category) {
  require by.has(:age_group), by.has(:sex)
  claim columns_for(by).has(category)

  ages: [AgeGroup?] = AgeGroup.all.map(age => some(age)) + [none]
  sexes: [Sex?] = [:female, :male, none]
  has_each_pair(ages, sexes, category)
}

proof fn has_each_pair(ages: [AgeGroup?], sexes: [Sex?], category: Category) {
  require ages.has(category.age_group), sexes.has(category.sex)
  claim ages.flat_map(age_group => sexes.map(sex => Category { age_group, sex })).has(category)
}

// ## Working it out

// Stored rows are read by this order, so it can't change.
pub fn columns(by: [Dimension]) -> List<Category> {
  claim result == columns_for(by)

  var ages = List<AgeGroup?>(), sexes = List<Sex?>()
  if by.has(:age_group) { ages = AgeGroup.all.map(age => some(age)) }
  if by.has(:sex) { sexes = Sex.all.map(sex => some(sex)) }
  ages.push(none)
  sexes.push(none)
  ages.flat_map(age_group => sexes.map(sex => Category { age_group, sex }))
}

// There's one for each row.
pub fn Layout.areas(self) -> List<Area> {
  claim districts_of(result) == @row_districts()

  parts = if @by.has(:region) { @region_areas() } else { @district_areas(@districts, none) }
  parts + [Area { level: :total, region_id: none, districts: @districts }]
}

spec fn districts_of(areas: [Area]) -> [[Int]] { areas.map(area => area.districts[..]) }

fn Layout.region_areas(self) -> List<Area> {
  claim districts_of(result) == @region_rows(@regions)

  var areas = List<Area>()
  for region in @regions {
    areas.append(@district_areas(region.district_ids, region.id))
    areas.push(Area { level: :region, region_id: region.id, districts: region.district_ids })
  }

  areas
}

fn Layout.district_areas(self, ids: [Int], region_id: Int?) -> List<Area> {
  claim districts_of(result) == @each_alone(ids)

  if not @by.has(:district) { return [] }
  ids.map(id => Area { level: :district, region_id, districts: [id] })
}

pub fn Layout.true_rows(self, truth: Census) -> List<Row> {
  claim @describes(result)
  claim every row in result { is_whole(row) and shows_true_counts(truth, row) }

  @areas().map(area => @row_of(area.districts, truth))
}

pub fn Layout.row_of(self, ids: [Int], truth: Census) -> Row {
  claim is_whole(result) and shows_true_counts(truth, result)
  claim result.cells.map(cell => cell.category) == columns_for(@by)
  claim result.threshold == @threshold and every id: Int { result.districts.has(id) == ids.has(id) }

  districts = Set.of(ids)
  people = people_by_age_and_sex(truth, districts)
  cells = columns(@by).map(category => Cell { category, count: add_up(people, category) })
  Row { districts, threshold: @threshold, cells }
}

pub fn Row.agrees_with(self, truth: Census) -> Bool {
  claim result == shows_true_counts(truth, self)

  people = people_by_age_and_sex(truth, @districts)
  @cells.all(cell => cell.count is none or cell.count == add_up(people, cell.category))
}

// A count for each age group and sex.
type Pyramid = [[Int; 2]; 9]

fn people_by_age_and_sex(truth: Census, districts: Set<Int>) -> Pyramid {
  claim every age in AgeGroup.all {
    every sex in Sex.all {
      result[Int(age)][Int(sex)] == people_of(truth, districts, age, sex)
    }
  }

  ids = districts.keys()
  var people = [[0; 2]; 9]
  for age in AgeGroup.all {
    for sex in Sex.all {
      people[Int(age)][Int(sex)] = ids.sum(district => truth.count(Group { district, age, sex }))
    }
  }

  people
}

fn add_up(people: Pyramid, category: Category) -> Int {
  claim result == AgeGroup.all.sum(age => Sex.all.sum(sex => {
    if is_in(category, age, sex) { people[Int(age)][Int(sex)] } else { 0 }
  }))

  AgeGroup.all.sum(age => Sex.all.sum(sex => {
    if category.has(Group { district: 0, age, sex }) { people[Int(age)][Int(sex)] } else { 0 }
  }))
}
