// Enumerators record each call at a door.
import error
import json { Json }
import sql { Row }
import server/db { Page, Tx }
import server/http { Created }
import server/owned
import server/row
import server/verbs { Verbs }
import ./access { Bearer, Enumerator, Overseer }
import ./accounts { Added }
import ./fieldwork { Home }

pub fn add_routes(edit router: http.Router<Bearer>) {
  router.change("POST /addresses/:id/visits", add_visit)
  router.query("GET /addresses/:id/visits", list_visits)
}

pub type Outcome = answered | no_answer | refused | not_found
Outcome is Json
Outcome is Row

data NewVisit is Json { outcome: Outcome }

fn add_visit(enumerator: Enumerator, edit tx: Tx, id: Int, new: NewVisit) -> Created<Added> {
  home = error.found(enumerator.lock_home(edit tx, id))
  home.enforce(home.refusal_of_visit(enumerator.id))
  Created(record(enumerator, edit tx, home, new.outcome))
}

pub fn record(enumerator: Enumerator, edit tx: Tx, home: Home, outcome: Outcome) -> Added {
  proved require home.is_being_counted() and home.enumerator_id == enumerator.id

  row.required(tx.execute_one<Added>("""
    insert into {enumerator.visits()} (address_id, enumerator_id, outcome)
    values ({home.id}, {enumerator.id}, {outcome}) returning id
    """))
}

data Visit is Json, Row { id: Int, enumerator_id: Int, outcome: Outcome, made_at: Moment }

fn list_visits(
  overseer: Overseer,
  edit tx: Tx,
  id: Int,
  paging: owned.Wanted<1000>,
) -> Page<Visit> {
  home = error.found(tx.find<Home>(overseer.homes(), id))
  tx.page<Visit>(overseer.visits().where("address_id = {home.id}"), "id", paging.page())
}
