// Supervisors give homes to enumerators. An address has its current enumerator, and the table of
// assignments keeps the history.
import error
import json { Json }
import sql { Row }
import server/db { Page, Tx }
import server/http
import server/owned
import server/verbs { Verbs }
import ./access { Bearer, Overseer, Supervisor }
import ./fieldwork { Home }

pub fn add_routes(edit router: http.Router<Bearer>) {
  router.change("POST /assignments", assign)
  router.query("GET /addresses/:id/assignments", list_assignments)
  router.read("GET /outstanding", list_outstanding)
}

type AddressIds = List<Int> where 1 <= it.size <= 1000
data NewAssignment is Json { enumerator_id: Int, address_ids: AddressIds }

// Assigns all of the homes or none. Any that the enumerator already has are left as they are.
fn assign(supervisor: Supervisor, edit tx: Tx, new: NewAssignment) {
  homes = supervisor.lock_homes(edit tx, new.address_ids)
  enumerator = new.enumerator_id
  if tx.one<Int>("select id from {supervisor.working_enumerators()} where id = {enumerator}")
      is none {
    fail error.conflict("That isn't a working enumerator.", code: "not_an_enumerator")
  }

  if homes.size != Set.of(new.address_ids).size { fail error.not_found("An address wasn't found.") }

  moved = homes.filter(home => home.enumerator_id != enumerator)
  for home in moved { home.enforce(home.refusal_to_reassign()) }
  hand_over(supervisor, edit tx, moved, enumerator)
}

fn hand_over(supervisor: Supervisor, edit tx: Tx, homes: [Home], enumerator: Int) {
  proved require every home in homes { home.is_being_counted() }
  proved require every home in homes {
    home.status is :unassigned | :unvisited or home.is_enumerator_dismissed
  }

  ids = homes.map(home => home.id)
  tx.execute(
    "update {supervisor.addresses()} set enumerator_id = {enumerator} where id = any({ids})"
  )
  tx.execute("""
    insert into {supervisor.assignments()} (address_id, enumerator_id, supervisor_id)
    select unnest({ids}::int8[]), {enumerator}, {supervisor.id}
    """)
}

data Assignment is Json, Row { id: Int, enumerator_id: Int, supervisor_id: Int, made_at: Moment }

fn list_assignments(
  overseer: Overseer,
  edit tx: Tx,
  id: Int,
  paging: owned.Wanted<1000>,
) -> Page<Assignment> {
  home = error.found(tx.find<Home>(overseer.homes(), id))
  tx.page<Assignment>(overseer.assignments().where("address_id = {home.id}"), "id", paging.page())
}

data Workload is Json, Row { district_id: Int, enumerator_id: Int, assigned: Int, outstanding: Int }

data Filter is http.Query {
  district_id: Int? = none,
  enumerator_id: Int? = none,
  region_id: Int? = none,
}

// An address is outstanding until it has a return, however often it has been visited.
fn list_outstanding(
  overseer: Overseer,
  filter: Filter,
  paging: owned.Wanted<1000>,
) -> Page<Workload> {
  var rows: sql.Rows<Workload> = """
    select district_id, enumerator_id,
      count(*) as assigned, count(*) filter (where revision is null) as outstanding
    from {overseer.open_addresses()} where enumerator_id is not null
    group by district_id, enumerator_id
    """

  if filter.district_id is some(id) { rows = rows.where("district_id = {id}") }
  if filter.enumerator_id is some(id) { rows = rows.where("enumerator_id = {id}") }
  if filter.region_id is some(id) {
    rows = rows.where("""
      district_id = any(array(
        select region_member.district_id from {overseer.region_members()}
        where region_member.region_id = {id}))
      """)
  }

  db.page<Workload>(rows, "district_id, enumerator_id", paging.page())
}
