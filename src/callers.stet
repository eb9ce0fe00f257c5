// Who is calling: signing in, and the callers that a handler can take as its first parameter.
part of access

// ## Signing in

// No role includes another. An account keeps the one that it was created with.
pub type Role = enumerator | supervisor | analyst | office
pub Role is Json
pub Role is Row

// The first migration adds this account, whose role is office.
pub const first_account = 1

// An account, and the token that it signed in with. The first account's has no stored hash.
pub type Bearer { account: Int, token_hash: [u8; 32]? }

data TokenOwner is Row { id: Int, role: Role }

// The first account's token is a setting. Every other is stored, as its hash.
pub fn sign_in(request: http.SignInRequest, office_token: keys.Key) -> auth.SignIn<Bearer> {
  proof = auth.verify_key("OFFICE_TOKEN", request.bearer(), office_token) catch e {
    return auth.key_unavailable(e)
  }

  if proof is not none {
    return auth.by_proof_lookup_with_id(
      proof,
      _ => :found(Bearer { account: first_account, token_hash: none }, Int(Role.office)),
      id_text,
    )
  }

  auth.by_hash_with_id(request.bearer(), hash => {
    owner = Accounts.whole().find_by_token<TokenOwner>("token_hash", hash) else return :unknown
    :found(Bearer { account: owner.id, token_hash: hash }, Int(owner.role))
  }, id_text)
}

fn id_text(bearer: Bearer) -> Text { "{bearer.account}" }

// Signing in comes before a request's body, and its token may end before that has all arrived. So
// a transaction that writes has to look again.
fn Bearer.check_token(self, edit tx: Tx) {
  hash = @token_hash else return
  if tx.one<Int>("select id from {Accounts.rows()} where token_hash = {hash}") is none {
    fail error.new(401, "That token has ended.", code: "token_ended")
  }
}

// ## Callers

pub data Given { request: http.Request }

// Returns the caller's id, or fails with 403 unless they have one of these roles. Every route
// comes through here, so this is also where a query parameter that it doesn't take is refused.
fn let_in(caller: SignedIn<Bearer>, given: Given, allowed: [Role]) -> Int {
  if not allowed.any(role => Int(role) == caller.role) { fail error.forbidden() }
  queries.check_names(given.request)
  caller.id.account
}

fn roles_other_than(allowed: [Role]) -> List<Str> {
  Role.all.filter(role => not allowed.has(role)).map(role => role.name)
}

pub check Office { pub id: Int, bearer: Bearer }

pub Office is verbs.Caller<Bearer> {
  checks = roles_other_than([:office])
  fn admit(take by: SignedIn<Bearer>, given: Given, edit tx: Tx) -> Office {
    by.id.check_token(edit tx)
    Office { id: let_in(by, given, [:office]), bearer: by.id }
  }
}

pub check Supervisor { pub id: Int, bearer: Bearer }

pub Supervisor is verbs.Caller<Bearer> {
  checks = roles_other_than([:supervisor])
  fn admit(take by: SignedIn<Bearer>, given: Given, edit tx: Tx) -> Supervisor {
    by.id.check_token(edit tx)
    Supervisor { id: let_in(by, given, [:supervisor]), bearer: by.id }
  }
}

pub check Enumerator { pub id: Int, bearer: Bearer }

pub Enumerator is verbs.Caller<Bearer> {
  checks = roles_other_than([:enumerator])
  fn admit(take by: SignedIn<Bearer>, given: Given, edit tx: Tx) -> Enumerator {
    by.id.check_token(edit tx)
    Enumerator { id: let_in(by, given, [:enumerator]), bearer: by.id }
  }
}

pub check Analyst { pub id: Int, bearer: Bearer }

pub Analyst is verbs.Caller<Bearer> {
  checks = roles_other_than([:analyst])
  fn admit(take by: SignedIn<Bearer>, given: Given, edit tx: Tx) -> Analyst {
    by.id.check_token(edit tx)
    Analyst { id: let_in(by, given, [:analyst]), bearer: by.id }
  }
}

// A supervisor or the office, who both follow the count's progress.
pub check Overseer { pub id: Int, is_office: Bool }

pub Overseer is verbs.Caller<Bearer> {
  checks = roles_other_than([:supervisor, :office])
  may_write = false
  fn admit(take by: SignedIn<Bearer>, given: Given, edit _tx: NoDatabase) -> Overseer {
    Overseer {
      id: let_in(by, given, [:supervisor, :office]),
      is_office: by.role == Int(Role.office),
    }
  }
}

// Anyone who's signed in, whatever their role.
pub check Reader { pub id: Int }

pub Reader is verbs.Caller<Bearer> {
  checks = []
  may_write = false
  fn admit(take by: SignedIn<Bearer>, given: Given, edit _tx: NoDatabase) -> Reader {
    Reader { id: let_in(by, given, Role.all) }
  }
}
