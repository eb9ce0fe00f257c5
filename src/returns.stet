// Enumerators submit each household's return. A correction is a whole new revision, which counts in
// place of the last. The earlier ones are kept.
import error
import json { Json }
import sql { Row }
import server/db { Tx }
import server/http { Created }
import server/verbs { Verbs }
import ./access { Bearer, Enumerator }
import ./accounts { Name }
import ./census { Age, Sex }
import ./fieldwork { Home, Submission }
import ./visits

pub fn add_routes(edit router: http.Router<Bearer>) {
  router.change("POST /addresses/:id/return", submit)
  router.query("GET /addresses/:id/return", show_return)
}

data Occupant is Json, Row { name: Name, age: Age, sex: Sex }

// An empty home has none. The limit leaves room for a barracks or a hall of residence.
type Occupants = List<Occupant> where it.size <= 2000

data Household is Json { headcount: Int, occupants: Occupants, replaces: Int? = none }
data Receipt is Json { address_id: Int, revision: Int, headcount: Int }

fn submit(enumerator: Enumerator, edit tx: Tx, id: Int, household: Household) -> Created<Receipt> {
  home = error.found(enumerator.lock_home(edit tx, id))
  submission = Submission {
    sender: enumerator.id,
    headcount: household.headcount,
    people_listed: household.occupants.size,
    replaces: household.replaces,
  }

  home.enforce(home.refusal_of_return(submission))
  if home.revision is none { _ = visits.record(enumerator, edit tx, home, :answered) }
  Created(save(enumerator, edit tx, home, household))
}

data StoredOccupant is Row { address_id: Int, revision: Int, position: Int, occupant: Occupant }

fn save(enumerator: Enumerator, edit tx: Tx, home: Home, household: Household) -> Receipt {
  // Any route that saves a return has to have checked these.
  proved require home.is_being_counted() and home.enumerator_id == enumerator.id
  proved require household.headcount == household.occupants.size
  proved require household.replaces == home.revision

  revision = if home.revision is some(last) { last + 1 } else { 1 }
  tx.execute("""
    insert into {enumerator.returns()} (address_id, revision, enumerator_id, headcount)
    values ({home.id}, {revision}, {enumerator.id}, {household.headcount})
    """)

  stored = List.filled_by(household.occupants.size, position => StoredOccupant {
    address_id: home.id,
    revision,
    position,
    occupant: household.occupants[position],
  })

  _ = tx.insert_all(enumerator.occupants(), stored)
  tx.must_change("update {enumerator.addresses()} set revision = {revision} where id = {home.id}")
  Receipt { address_id: home.id, revision, headcount: household.headcount }
}

data Return is Json { address_id: Int, revision: Int, headcount: Int, occupants: List<Occupant> }

fn show_return(enumerator: Enumerator, edit tx: Tx, id: Int) -> Return {
  home = error.found(tx.find<Home>(enumerator.homes(), id))
  revision = error.found(home.revision)
  occupants = tx.all<Occupant>("""
    select name, age, sex from {enumerator.occupants()}
    where address_id = {home.id} and revision = {revision} order by position
    """)

  Return { address_id: home.id, revision, headcount: occupants.size, occupants }
}
