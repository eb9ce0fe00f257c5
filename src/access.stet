// Which rows each caller may reach. A statement takes each table from one of these functions, and
// each asks for a caller whose role may use it.
//
// The callers and the locks are parts of this module, since they need its tables too.
part callers, locks

import error
import json { Json }
import keys
import sql { Row }
import server/auth
import server/db { Tx }
import server/http { SignedIn }
import server/tables
import server/verbs { NoDatabase }
import ./census { Region }
import ./fieldwork { Home }
import ./queries

pub type Table<T> = sql.Writable<T, sql.Everyone>

pub type Accounts {}

Accounts is tables.Shared {
  name = "account"
  fixed = ["role"]
}

pub fn Office.accounts(self) -> Table<Accounts> { Accounts.rows() }

// A supervisor only sees the enumerators.
pub fn Overseer.accounts(self) -> sql.Rows<Accounts> {
  if @is_office { return Accounts.rows().read_only() }
  Accounts.rows().where("role = 'enumerator'").read_only()
}

pub fn Supervisor.working_enumerators(self) -> sql.Rows<Accounts> {
  Accounts.rows().where("role = 'enumerator' and not is_dismissed").read_only()
}

pub type Districts {}
Districts is tables.Shared { name = "district" }

pub fn Reader.districts(self) -> sql.Rows<Districts> { Districts.rows().read_only() }
pub fn Office.districts(self) -> Table<Districts> { Districts.rows() }

pub fn Analyst.closed_districts(self) -> sql.Rows<Districts> {
  Districts.rows().where("is_closed").read_only()
}

pub type RegionNames {}
RegionNames is tables.Shared { name = "region" }

pub fn Office.region_names(self) -> Table<RegionNames> { RegionNames.rows() }

pub type RegionMembers {}

RegionMembers is tables.Shared {
  name = "region_member"
  fixed = ["district_id"]
}

pub fn Reader.region_members(self) -> sql.Rows<RegionMembers> { RegionMembers.rows().read_only() }

pub fn Office.region_members(self) -> Table<RegionMembers> { RegionMembers.rows() }
pub fn Overseer.region_members(self) -> sql.Rows<RegionMembers> { RegionMembers.rows().read_only() }

// Each region, with its districts.
fn whole_regions() -> sql.Rows<Region> {
  """
    select region.id, region.name,
      array(
        select district_id from {RegionMembers.rows()}
        where region_member.region_id = region.id order by district_id
      ) as district_ids,
      not exists (
        select 1 from {RegionMembers.rows()}
        join {Districts.rows()} on district.id = region_member.district_id
        where region_member.region_id = region.id and not district.is_closed
      ) as is_closed
    from {RegionNames.rows()}
    """
}

pub fn Reader.regions(self) -> sql.Rows<Region> { whole_regions() }
pub fn Analyst.regions(self) -> sql.Rows<Region> { whole_regions() }

pub type Addresses {}

Addresses is tables.Shared {
  name = "address"
  fixed = ["district_id", "line", "line_key", "address_key"]
}

pub fn Office.addresses(self) -> Table<Addresses> { Addresses.rows() }
pub fn Supervisor.addresses(self) -> Table<Addresses> { Addresses.rows() }

pub fn Enumerator.addresses(self) -> Table<Addresses> {
  Addresses.rows().restrict_to("enumerator_id = {@id}")
}

// The addresses that can still be given a return.
pub fn Overseer.open_addresses(self) -> sql.Rows<Addresses> {
  Addresses.rows()
    .where("not is_struck_off")
    .where(
      "district_id in (select district.id from {Districts.rows()} where not district.is_closed)"
    )
    .read_only()
}

// Each address, with what the other tables say of it.
fn homes() -> sql.Rows<Home> {
  """
    select id, district_id, line, enumerator_id, revision,
      exists (
        select 1 from {Accounts.rows()}
        where account.id = address.enumerator_id and account.is_dismissed
      ) as is_enumerator_dismissed,
      exists (
        select 1 from {Districts.rows()}
        where district.id = address.district_id and district.is_closed
      ) as is_district_closed,
      case
        when is_struck_off then 'struck_off'
        when revision is not null then 'returned'
        when enumerator_id is null then 'unassigned'
        when exists (select 1 from {Visits.rows()} where visit.address_id = address.id)
          then 'visited'
        else 'unvisited'
      end as status
    from {Addresses.rows()}
    """
}

pub fn Overseer.homes(self) -> sql.Rows<Home> { homes() }
pub fn Enumerator.homes(self) -> sql.Rows<Home> { homes().where("enumerator_id = {@id}") }

pub type Assignments {}
Assignments is tables.Shared { name = "assignment" }

pub fn Supervisor.assignments(self) -> Table<Assignments> { Assignments.rows() }
pub fn Overseer.assignments(self) -> sql.Rows<Assignments> { Assignments.rows().read_only() }

pub type Visits {}
Visits is tables.Shared { name = "visit" }

pub fn Enumerator.visits(self) -> Table<Visits> {
  Visits.rows().restrict_to("enumerator_id = {@id}")
}

pub fn Overseer.visits(self) -> sql.Rows<Visits> { Visits.rows().read_only() }

pub type Returns {}
Returns is tables.Shared { name = "household_return" }

pub fn Enumerator.returns(self) -> Table<Returns> {
  Returns.rows().restrict_to("enumerator_id = {@id}")
}

pub type Occupants {}
Occupants is tables.Shared { name = "occupant" }

// The people at this enumerator's own homes. No other function gives out names.
pub fn Enumerator.occupants(self) -> Table<Occupants> {
  Occupants.rows()
    .restrict_to("exists (select 1 from {@addresses()} where address.id = occupant.address_id)")
}

pub data CountedPerson is Row { age: Int, sex: Text }

// Everyone on the latest returns of a district's addresses, without their names.
pub fn Office.people_counted_in(self, district: Int) -> sql.Rows<CountedPerson> {
  """
    select occupant.age, occupant.sex
    from {Addresses.rows()} join {Occupants.rows()}
      on occupant.address_id = address.id and occupant.revision = address.revision
    where address.district_id = {district} and not address.is_struck_off
    """
}

pub type Tallies {}
Tallies is tables.Shared { name = "tally" }

pub fn Office.tallies(self) -> Table<Tallies> { Tallies.rows() }

// This, `alternatives` and `promises` are for making a table, and no reply may show them.
// package.stet lets only archive.stet call the three.
pub fn Analyst.tallies(self) -> sql.Rows<Tallies> { Tallies.rows().read_only() }

pub type Alternatives {}
Alternatives is tables.Shared { name = "alternative" }

pub fn Analyst.alternatives(self) -> Table<Alternatives> { Alternatives.rows() }

pub type Promises {}
Promises is tables.Shared { name = "promise" }

pub fn Analyst.promises(self) -> Table<Promises> { Promises.rows() }

pub type Pins {}
Pins is tables.Shared { name = "pin" }

pub fn Office.pins(self) -> sql.Rows<Pins> { Pins.rows().read_only() }
pub fn Analyst.pins(self) -> Table<Pins> { Pins.rows() }

pub type Thresholds {}
Thresholds is tables.Shared { name = "threshold" }

pub fn Reader.thresholds(self) -> sql.Rows<Thresholds> { Thresholds.rows().read_only() }

pub fn Office.thresholds(self) -> Table<Thresholds> { Thresholds.rows() }
pub fn Analyst.thresholds(self) -> sql.Rows<Thresholds> { Thresholds.rows().read_only() }

pub type Publications {}
Publications is tables.Shared { name = "publication" }

pub fn Reader.publications(self) -> sql.Rows<Publications> { Publications.rows().read_only() }

pub fn Analyst.publications(self) -> Table<Publications> { Publications.rows() }

pub type PublicationRows {}
PublicationRows is tables.Shared { name = "publication_row" }

pub fn Reader.publication_rows(self) -> sql.Rows<PublicationRows> {
  PublicationRows.rows().read_only()
}

pub fn Analyst.publication_rows(self) -> Table<PublicationRows> { PublicationRows.rows() }

pub type Places {}
Places is tables.Shared { name = "queue_place" }

pub fn Analyst.places(self) -> Table<Places> { Places.rows() }
