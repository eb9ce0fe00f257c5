// The office divides the country into districts.
import error
import json { Json }
import sql { Row }
import server/db { Page, Tx }
import server/http { Created }
import server/owned
import server/row
import server/verbs { Verbs }
import ./access { Bearer, Office, Reader }
import ./accounts { Added, Name }
import ./census { max_districts }

pub fn add_routes(edit router: http.Router<Bearer>) {
  router.read("GET /districts", list_districts)
  router.change("POST /districts", add_district)
}

data District is Json, Row { id: Int, name: Text, is_closed: Bool, region_id: Int? }
data Filter is http.Query { region_id: Int? = none }

fn list_districts(reader: Reader, filter: Filter, paging: owned.Wanted<1000>) -> Page<District> {
  var rows: sql.Rows<District> = """
    select id, name, is_closed, region_id from {reader.districts()}
    left join {reader.region_members()} on region_member.district_id = district.id
    """

  if filter.region_id is some(id) { rows = rows.where("region_id = {id}") }
  db.page<District>(rows, "id", paging.page())
}

data NewDistrict is Json { name: Name }

fn add_district(office: Office, edit tx: Tx, new: NewDistrict) -> Created<Added> {
  office.lock_register(edit tx, :districts)
  districts = office.districts()
  if row.required(tx.one<Int>("select count(*) from {districts}")) >= max_districts {
    fail error.conflict("There's no room for another district.", code: "too_many_districts")
  }

  Created(
    tx.execute_one<Added>(
      "insert into {districts} (name) values ({new.name}) on conflict (name) do nothing returning id"
    ) else fail error.conflict("Another district has that name.", code: "name_taken")
  )
}

// Locks the district, and fails unless it exists and is open.
pub fn lock_open(office: Office, edit tx: Tx, id: Int) {
  state = error.found(office.lock_district(edit tx, id))
  if state is :closed {
    fail error.conflict("District {id} is closed.", code: "district_closed")
  }
}
