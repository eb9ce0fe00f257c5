// The shape of a table, and its figures before any are hidden. A row is a district or the total of
// them all, and a column is a category of people.
import json { Json }
import sql
import ./census { AgeGroup, Census, Group, Sex }

pub type Threshold = Int where 1 <= it <= 100

pub type Dimension = district | age_group | sex
pub Dimension is Json
pub Dimension is sql.Row

// A field that's none is totalled over.
pub data Category { age_group: AgeGroup?, sex: Sex? }
pub Category is Json { writes_null = true }

pub fn Category.has(self, group: Group) -> Bool {
  (@age_group is none or @age_group == group.age) and (@sex is none or @sex == group.sex)
}

// A count of none is hidden.
pub data Cell { category: Category, count: Int? }
pub data Row { districts: Set<Int>, threshold: Threshold, cells: List<Cell> }

pub data Layout { districts: List<Int>, by: List<Dimension>, threshold: Threshold }

// Each total comes after its parts.
pub fn columns(by: [Dimension]) -> List<Category> {
  var ages = List<AgeGroup?>(), sexes = List<Sex?>()
  if by.has(:age_group) { ages = AgeGroup.all.map(age => some(age)) }
  if by.has(:sex) { sexes = Sex.all.map(sex => some(sex)) }
  ages.push(none)
  sexes.push(none)
  ages.flat_map(age_group => sexes.map(sex => Category { age_group, sex }))
}

// There's a row for each district if the table is by district. The total's row always comes last.
pub fn Layout.true_rows(self, truth: Census) -> List<Row> {
  var rows = List<Row>()
  if @by.has(:district) {
    rows = @districts.map(district => @row_of([district], truth))
  }

  rows.push(@row_of(@districts, truth))
  rows
}

fn Layout.row_of(self, districts: [Int], truth: Census) -> Row {
  counts = districts.flat_map(census.groups_in).map(group => (group, truth.count(group)))
  cells = columns(@by).map(category => Cell {
    category,
    count: counts.sum(((group, people)) => if category.has(group) { people } else { 0 }),
  })

  Row { districts: Set.of(districts), threshold: @threshold, cells }
}
