// The office adds accounts.
import json { Json }
import sql { Row }
import server/db { Tx }
import server/http { Created }
import server/row
import server/verbs { Verbs }
import ./access { Office, Role }

pub fn add_routes(edit router: http.Router<Int>) { router.change("POST /accounts", add_account) }

pub type Name = Text where not it.is_blank() and it.char_count() <= 200

data NewAccount is Json { name: Name, role: Role }
pub data Added is Json, Row { id: Int }

fn add_account(office: Office, edit tx: Tx, new: NewAccount) -> Created<Added> {
  Created(
    row.required(
      tx.execute_one<Added>(
        "insert into {office.accounts()} (name, role) values ({new.name}, {new.role}) returning id"
      )
    )
  )
}
