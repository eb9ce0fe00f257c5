// The office groups districts into regions, and moves them from one to another.
import error
import json { Json }
import sql
import server/db { Page, Tx }
import server/http { Created }
import server/owned
import server/row
import server/verbs { Verbs }
import ./access { Bearer, Office, Reader }
import ./accounts { Added, Name }
import ./census { Region }

const max_regions = 1000

pub fn add_routes(edit router: http.Router<Bearer>) {
  router.read("GET /regions", list_regions)
  router.change("POST /regions", add_region)
  router.change("PUT /districts/:id/region", move_district)
}

fn list_regions(reader: Reader, paging: owned.Wanted<1000>) -> Page<Region> {
  db.page<Region>(reader.regions(), "id", paging.page())
}

pub type Ids = List<Int> where not it.is_empty(), "can't be empty"

data NewRegion is Json { name: Name, district_ids: Ids }

fn add_region(office: Office, edit tx: Tx, new: NewRegion) -> Created<Added> {
  office.lock_register(edit tx, :regions)
  (regions, members) = (office.region_names(), office.region_members())
  wanted = Set.of(new.district_ids).keys()
  ids = tx.all<Int>("select id from {office.districts()} where id = any({wanted})")
  if ids.size != wanted.size { fail error.not_found("A district wasn't found.") }

  if tx.one<Int>("select id from {regions} where name = {new.name}") is not none {
    fail error.conflict("Another region has that name.", code: "name_taken")
  }

  taken = tx.one<Int>("select district_id from {members} where district_id = any({ids}) limit 1")
  if taken is some(id) {
    fail error.conflict("District {id} is already in a region.", code: "district_in_region")
  }

  if row.required(tx.one<Int>("select count(*) from {regions}")) >= max_regions {
    fail error.conflict("There's no room for another region.", code: "too_many_regions")
  }

  added = row.required(
    tx.execute_one<Added>("insert into {regions} (name) values ({new.name}) returning id")
  )

  _ = tx.insert_all(members, ids.map(district_id => Member { district_id, region_id: added.id }))
  Created(added)
}

data Member is sql.Row { district_id: Int, region_id: Int }

data Destination is Json { region_id: Int }

fn move_district(office: Office, edit tx: Tx, id: Int, destination: Destination) {
  office.lock_register(edit tx, :regions)
  (members, to) = (office.region_members(), destination.region_id)
  if tx.one<Int>("select id from {office.districts()} where id = {id}") is none {
    fail error.not_found("That district wasn't found.")
  }

  if tx.one<Int>("select id from {office.region_names()} where id = {to}") is none {
    fail error.not_found("That region wasn't found.")
  }

  from = tx.one<Int>("select region_id from {members} where district_id = {id}")
  if from == to { return }
  if from is some(region) {
    if row.required(tx.one<Int>("select count(*) from {members} where region_id = {region}")) == 1 {
      fail error.conflict("That's the only district of region {region}.", code: "last_district")
    }
  }

  tx.execute("""
    insert into {members} (district_id, region_id) values ({id}, {to})
    on conflict (district_id) do update set region_id = excluded.region_id
    """)

  // That write shares the lock on the boundaries (locks.stet). So it waited for any table that was
  // committing, and no other can add a pin until this ends.
  if from is some(region) { check_unpinned(office, edit tx, region) }
  check_unpinned(office, edit tx, to)
}

fn check_unpinned(office: Office, edit tx: Tx, region: Int) {
  if tx.one<Int>("select region_id from {office.pins()} where region_id = {region}") is not none {
    fail error.conflict(
      "Region {region} has been in a table, so changing it could lose its figures.",
      code: "region_pinned",
    )
  }
}
