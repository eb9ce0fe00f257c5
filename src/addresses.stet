// The list of homes to count. Each address is one household.
import error
import json { Json }
import sql { Row }
import unicode
import server/db { Page, Tx }
import server/http { Created }
import server/owned
import server/verbs { Verbs }
import ./access { Enumerator, Office, Overseer }
import ./accounts { Added }
import ./districts
import ./fieldwork { Home, Status }

pub fn add_routes(edit router: http.Router<Int>) {
  router.read("GET /addresses", list_addresses)
  router.read("GET /my/addresses", list_own)
  router.change("POST /districts/:id/addresses", add_addresses)
  router.change("POST /addresses/:id/strike-off", strike_off)
}

// Two addresses with the same key are the same home. Punctuation still separates words, so that
// "Flat 1,23" isn't "Flat 12,3".
fn address_key(line: Str) -> Text {
  var spaced = ""
  for char in line.chars {
    spaced.push_char(if char.is_space() or char is ',' | '.' { ' ' } else { char })
  }

  unicode.name_key(spaced.words().list().join(" "))
}

// The whole postal address, with its town or postcode.
type AddressLine = Text where it.size <= 500 and not address_key(it).is_empty()
type AddressLines = List<AddressLine> where 1 <= it.size <= 1000

data NewAddresses is Json { addresses: AddressLines }
data AddedAddresses is Json { ids: List<Int> }

// Adds all of them or none. The ids are in the order of the request.
fn add_addresses(
  office: Office,
  edit tx: Tx,
  id: Int,
  new: NewAddresses,
) -> Created<AddedAddresses> {
  districts.check_open(office, edit tx, id)

  var ids = List<Int>()
  for index, line in new.addresses {
    added = tx.execute_one<Added>("""
      insert into {office.addresses()} (district_id, line, line_key)
      values ({id}, {line}, {address_key(line)})
      on conflict do nothing returning id
      """)
      else fail error.conflict("addresses[{index}] is already listed.", code: "duplicate_address")

    ids.push(added.id)
  }

  Created(AddedAddresses { ids })
}

// For an address that's a duplicate, or is in the wrong district. Its return no longer counts.
fn strike_off(office: Office, edit tx: Tx, id: Int) {
  home = error.found(tx.find<Home>(office.homes(), id))
  home.enforce(home.refusal_of_any_change())
  tx.must_change("update {office.addresses()} set is_struck_off = true where id = {id}")
}

data Address is Row { id: Int, district_id: Int, line: Text, enumerator_id: Int?, status: Status }
Address is Json { writes_null = true }

data Filter is http.Query {
  district_id: Int? = none,
  enumerator_id: Int? = none,
  status: Status? = none,
}

fn page_of(take homes: sql.Rows<Home>, filter: Filter, wanted: db.PageRequest) -> Page<Address> {
  if filter.district_id is some(id) { homes = homes.where("district_id = {id}") }
  if filter.enumerator_id is some(id) { homes = homes.where("enumerator_id = {id}") }
  if filter.status is some(status) { homes = homes.where("status = {status}") }
  db.page<Address>(homes, "id", wanted)
}

fn list_addresses(overseer: Overseer, filter: Filter, paging: owned.Wanted<1000>) -> Page<Address> {
  page_of(overseer.homes(), filter, paging.page())
}

fn list_own(enumerator: Enumerator, filter: Filter, paging: owned.Wanted<1000>) -> Page<Address> {
  page_of(enumerator.homes(), filter, paging.page())
}
