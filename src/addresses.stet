// The list of homes to count. Each address is one household.
import error
import json { Json }
import sql { Row }
import server/db { Page, Tx }
import server/http { Created }
import server/owned
import server/verbs { Verbs }
import ./access { Bearer, Enumerator, Office, Overseer }
import ./address_keys { address_key, line_key }
import ./districts
import ./fieldwork { Home, Status }

pub fn add_routes(edit router: http.Router<Bearer>) {
  router.read("GET /addresses", list_addresses)
  router.read("GET /my/addresses", list_own)
  router.change("POST /addresses/:id/strike-off", strike_off)

  // The keys of 1,000 long addresses full of accents can take longer than the usual 250 ms.
  limits = http.Options { cpu: 2s }
  router.with(limits, group => group.change("POST /districts/:id/addresses", add_addresses))
}

// The whole postal address, with its town or postcode.
type AddressLine = Text where it.size <= 500 and not address_keys.is_blank(it)
type AddressLines = List<AddressLine> where 1 <= it.size <= 1000

data NewAddresses is Json { addresses: AddressLines }
data AddedLine is Row { id: Int, line: Text }
data AddedAddresses is Json { ids: List<Int> }

// Adds all of them or none. The ids are in the order of the request.
fn add_addresses(
  office: Office,
  edit tx: Tx,
  id: Int,
  new: NewAddresses,
) -> Created<AddedAddresses> {
  districts.lock_open(office, edit tx, id)

  keys = new.addresses.map(line => address_key(line))
  taken = keys_taken_by_old_rows(office, edit tx, keys)
  added = tx.execute_all<AddedLine>("""
    insert into {office.addresses()} (district_id, line, line_key, address_key)
    select {id}, line, line_key, address_key
    from unnest(
      {new.addresses}::text[], {new.addresses.map(line => line_key(line))}::text[], {keys}::text[]
    ) with ordinality sent (line, line_key, address_key, position)
    order by position
    on conflict do nothing returning id, line
    """)

  // The rows come back in order, without those that a unique index refused.
  for index, line in new.addresses {
    if taken.has(keys[index]) or added.get(index)?.line != line { fail already_listed(index) }
  }

  Created(AddedAddresses { ids: added.map(one => one.id) })
}

fn already_listed(index: Int) -> error.Error {
  error.conflict("addresses[{index}] is already listed.", code: "duplicate_address")
}

// An earlier build stored no address_key, or one that tells more characters apart, so the unique
// index misses those addresses. Returns today's keys of those that aren't struck off, and roughly
// match one of `keys`. The condition has to agree with the index address_by_rougher_key.
fn keys_taken_by_old_rows(office: Office, edit tx: Tx, keys: [Text]) -> Set<Text> {
  lines = tx.all<Text>("""
    select line from {office.addresses()}
    where may_be_old_key(address_key) and not is_struck_off
      and rougher_key(line_key) in (select rougher_key(unnest({keys}::text[])))
    """)

  Set.of(lines.map(line => address_key(line)))
}

// For an address that's a duplicate, or is in the wrong district. Its return no longer counts.
fn strike_off(office: Office, edit tx: Tx, id: Int) {
  home = error.found(office.lock_home(edit tx, id))
  home.enforce(home.refusal_of_any_change())
  tx.must_change("update {office.addresses()} set is_struck_off = true where id = {id}")
}

data Address is Row { id: Int, district_id: Int, line: Text, enumerator_id: Int?, status: Status }
Address is Json { writes_null = true }

data Filter is http.Query {
  district_id: Int? = none,
  enumerator_id: Int? = none,
  status: Status? = none,
}

fn page_of(take homes: sql.Rows<Home>, filter: Filter, wanted: db.PageRequest) -> Page<Address> {
  if filter.district_id is some(id) { homes = homes.where("district_id = {id}") }
  if filter.enumerator_id is some(id) { homes = homes.where("enumerator_id = {id}") }
  if filter.status is some(status) { homes = homes.where("status = {status}") }
  db.page<Address>(homes, "id", wanted)
}

fn list_addresses(overseer: Overseer, filter: Filter, paging: owned.Wanted<1000>) -> Page<Address> {
  page_of(overseer.homes(), filter, paging.page())
}

fn list_own(enumerator: Enumerator, filter: Filter, paging: owned.Wanted<1000>) -> Page<Address> {
  page_of(enumerator.homes(), filter, paging.page())
}
