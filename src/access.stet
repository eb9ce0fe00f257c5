// Who is calling, and which rows they may reach. A statement takes each table from one of these
// functions, and each asks for a caller whose role may use it.

import error
import json { Json }
import keys
import sql { Row }
import server/auth
import server/http { SignedIn }
import server/tables
import server/verbs { NoDatabase }

// ## Callers

// No role includes another. An account keeps the one that it was created with.
pub type Role = enumerator | supervisor | analyst | office
pub Role is Json
pub Role is Row

// The first migration adds this account, whose role is office.
pub const first_account = 1

// The first account's token is a setting.
pub fn sign_in(request: http.SignInRequest, office_token: keys.Key) -> auth.SignIn<Int> {
  proof = auth.verify_key("OFFICE_TOKEN", request.bearer(), office_token) catch e {
    return auth.key_unavailable(e)
  }

  auth.by_proof_lookup_with_id(proof, _ => :found(first_account, Int(Role.office)), id => "{id}")
}

// Returns the caller's id, or fails with 403 if they have another role.
fn id_if_role(caller: SignedIn<Int>, role: Role) -> Int {
  claim succeeds == (caller.role == Int(role))
  claim if succeeds { result == caller.id }

  if caller.role != Int(role) { fail error.forbidden() }
  caller.id
}

fn roles_other_than(role: Role) -> List<Str> {
  Role.all.filter(other => other != role).map(other => other.name)
}

pub check Office { pub id: Int }

pub Office is verbs.Caller<Int> {
  checks = roles_other_than(:office)
  fn admit(take by: SignedIn<Int>, _given: (), edit _tx: NoDatabase) -> Office {
    Office { id: id_if_role(by, :office) }
  }
}

// ## Tables

pub type Table<T> = sql.Writable<T, sql.Everyone>

pub type Accounts {}

Accounts is tables.Shared {
  name = "account"
  fixed = ["role"]
}

pub fn Office.accounts(self) -> Table<Accounts> { Accounts.rows() }
