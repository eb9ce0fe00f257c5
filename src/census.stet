// What the census records about people.
import json { Json }
import sql { Row }

// Publishing a table looks at every district that has been in one, so their number is limited.
pub const max_districts = 10_000

// The districts are in order of id, and it's closed if they all are.
pub data Region { id: Int, name: Text, district_ids: List<Int>, is_closed: Bool }
pub Region is Json
pub Region is Row

// Returns those of the regions that have any of the districts.
pub fn regions_with(districts: [Int], regions: [Region]) -> List<Region> {
  wanted = Set.of(districts)
  regions.filter(region => region.district_ids.any(id => wanted.has(id)))
}

pub type Age = Int where 0 <= it <= 130

pub type Sex = female | male
pub Sex is Json
pub Sex is Row

pub table AgeGroup | youngest: Int | oldest: Int {
  from_0_to_9      | 0             | 9
  from_10_to_19    | 10            | 19
  from_20_to_29    | 20            | 29
  from_30_to_39    | 30            | 39
  from_40_to_49    | 40            | 49
  from_50_to_59    | 50            | 59
  from_60_to_69    | 60            | 69
  from_70_to_79    | 70            | 79
  from_80          | 80            | 130
}

pub AgeGroup is Json {
  from_0_to_9 as "0-9"
  from_10_to_19 as "10-19"
  from_20_to_29 as "20-29"
  from_30_to_39 as "30-39"
  from_40_to_49 as "40-49"
  from_50_to_59 as "50-59"
  from_60_to_69 as "60-69"
  from_70_to_79 as "70-79"
  from_80 as "80+"
}

pub AgeGroup is Row

pub fn age_group_of(age: Age) -> AgeGroup {
  // Everyone is in exactly one age group.
  claim every group: AgeGroup { (group == result) == (group.youngest <= age <= group.oldest) }

  AgeGroup.all[min(age / 10, 8)]
}

// The people of one age group and sex in one district. Every published figure is a sum of groups.
pub data Group { district: Int, age: AgeGroup, sex: Sex }
pub Group is Json

pub Group is Row {
  district as "district_id"
  age as "age_group"
}

pub fn groups_in(district: Int) -> List<Group> {
  claim every group: Group { result.has(group) == (group.district == district) }

  AgeGroup.all.flat_map(age => Sex.all.map(sex => Group { district, age, sex }))
}

// The true counts of some closed districts. A group that has nobody may be left out.
pub data Census { people: Map<Group, Size> = Map() }

pub fn Census.count(self, group: Group) -> Size { @people.get(group) else 0 }
