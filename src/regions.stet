// The office groups districts into regions, which never change once they're made.
import error
import json { Json }
import sql
import server/db { Page, Tx }
import server/http { Created, SignedIn }
import server/owned
import server/row
import server/verbs { Verbs }
import ./access { Bearer, Office }
import ./accounts { Added, Name }
import ./census { Region }

const max_regions = 1000

pub fn add_routes(edit router: http.Router<Bearer>) {
  router.read("GET /regions", list_regions)
  router.change("POST /regions", add_region)
}

fn list_regions(caller: SignedIn<Bearer>, paging: owned.Wanted<1000>) -> Page<Region> {
  db.page<Region>(access.regions(caller), "id", paging.page())
}

pub type Ids = List<Int> where not it.is_empty(), "can't be empty"

data NewRegion is Json { name: Name, district_ids: Ids }

fn add_region(office: Office, edit tx: Tx, new: NewRegion) -> Created<Added> {
  (regions, members) = (office.region_names(), office.region_members())
  wanted = Set.of(new.district_ids).keys()
  ids = tx.all<Int>("select id from {office.districts()} where id = any({wanted})")
  if ids.size != wanted.size { fail error.not_found("A district wasn't found.") }

  if tx.one<Int>("select id from {regions} where name = {new.name}") is not none {
    fail error.conflict("Another region has that name.", code: "name_taken")
  }

  taken = tx.one<Int>("select district_id from {members} where district_id = any({ids}) limit 1")
  if taken is some(id) {
    fail error.conflict("District {id} is already in a region.", code: "district_in_region")
  }

  if row.required(tx.one<Int>("select count(*) from {regions}")) >= max_regions {
    fail error.conflict("There's no room for another region.", code: "too_many_regions")
  }

  // Reading this conflicts with any table that's being saved, so that one which was checked without
  // this region can't appear after it.
  _ = tx.one<Int>("select count(*) from {office.publications()}")

  added = row.required(
    tx.execute_one<Added>("insert into {regions} (name) values ({new.name}) returning id")
  )

  _ = tx.insert_all(members, ids.map(district_id => Member { district_id, region_id: added.id }))
  Created(added)
}

data Member is sql.Row { district_id: Int, region_id: Int }
