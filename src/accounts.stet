// The office adds accounts, hands out their tokens and dismisses people.
import error
import json { Json }
import sql { Row }
import server/auth
import server/db { Page, Tx }
import server/http { Created }
import server/owned
import server/row
import server/verbs { Verbs }
import ./access { Bearer, Office, Overseer, Role }

pub fn add_routes(edit router: http.Router<Bearer>) {
  router.read("GET /accounts", list_accounts)
  router.change("POST /accounts", add_account)
  router.change("POST /accounts/:id/dismiss", dismiss)

  // A token is never stored, so a retry can't be sent the same one. It gets a new one.
  router.change("POST /accounts/:id/token", replace_token, key: :ignored)
}

pub type Name = Text where not it.is_blank() and it.char_count() <= 200

data NewAccount is Json { name: Name, role: Role }
pub data Added is Json, Row { id: Int }

fn add_account(office: Office, edit tx: Tx, new: NewAccount) -> Created<Added> {
  Created(
    row.required(
      tx.execute_one<Added>(
        "insert into {office.accounts()} (name, role) values ({new.name}, {new.role}) returning id"
      )
    )
  )
}

data Account is Json, Row { id: Int, name: Text, role: Role, is_dismissed: Bool }

fn list_accounts(overseer: Overseer, paging: owned.Wanted<1000>) -> Page<Account> {
  db.page<Account>(overseer.accounts(), "id", paging.page())
}

// The first account is left alone, so that the office can't lock itself out.
fn changeable_account(office: Office, edit tx: Tx, id: Int) -> Account {
  office.lock_register(edit tx, :accounts)
  if id == access.first_account {
    fail error.conflict("This account's token is a setting.", code: "first_account")
  }

  error.found(tx.find<Account>(office.accounts(), id))
}

// The account's last token stops working.
fn replace_token(office: Office, edit tx: Tx, id: Int) -> http.Response {
  if changeable_account(office, edit tx, id).is_dismissed {
    fail error.conflict("This account has been dismissed.", code: "dismissed")
  }

  token = auth.new_token()
  tx.must_change("update {office.accounts()} set token_hash = {token.hash} where id = {id}")
  http.json_with_token(201, "token", token)
}

fn dismiss(office: Office, edit tx: Tx, id: Int) {
  account = changeable_account(office, edit tx, id)
  tx.must_change(
    "update {office.accounts()} set is_dismissed = true, token_hash = null where id = {account.id}"
  )
}
