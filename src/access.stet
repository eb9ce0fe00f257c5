// Who is calling, and which rows they may reach. A statement takes each table from one of these
// functions, and each asks for a caller whose role may use it.

import error
import json { Json }
import keys
import sql { Row }
import server/auth
import server/db { Tx }
import server/http { SignedIn }
import server/tables
import server/verbs { NoDatabase }
import ./census { Region }
import ./fieldwork { Home }
import ./queries

// ## Callers

// No role includes another. An account keeps the one that it was created with.
pub type Role = enumerator | supervisor | analyst | office
pub Role is Json
pub Role is Row

// The first migration adds this account, whose role is office.
pub const first_account = 1

// An account, and the token that it signed in with. The first account's has no stored hash.
pub type Bearer { account: Int, token_hash: [u8; 32]? }

data TokenOwner is Row { id: Int, role: Role }

// The first account's token is a setting. Every other is stored, as its hash.
pub fn sign_in(request: http.SignInRequest, office_token: keys.Key) -> auth.SignIn<Bearer> {
  proof = auth.verify_key("OFFICE_TOKEN", request.bearer(), office_token) catch e {
    return auth.key_unavailable(e)
  }

  if proof is not none {
    return auth.by_proof_lookup_with_id(
      proof,
      _ => :found(Bearer { account: first_account, token_hash: none }, Int(Role.office)),
      id_text,
    )
  }

  auth.by_hash_with_id(request.bearer(), hash => {
    owner = Accounts.whole().find_by_token<TokenOwner>("token_hash", hash) else return :unknown
    :found(Bearer { account: owner.id, token_hash: hash }, Int(owner.role))
  }, id_text)
}

fn id_text(bearer: Bearer) -> Text { "{bearer.account}" }

// Signing in comes before a request's body, and its token may end before that has all arrived. So
// a transaction that writes has to look again.
fn Bearer.check_token(self, edit tx: Tx) {
  hash = @token_hash else return
  if tx.one<Int>("select id from {Accounts.rows()} where token_hash = {hash}") is none {
    fail error.new(401, "That token has ended.", code: "token_ended")
  }
}

pub data Given { request: http.Request }

// Returns the caller's id, or fails with 403 unless they have one of these roles. Every route
// comes through here, so this is also where a query parameter that it doesn't take is refused.
fn let_in(caller: SignedIn<Bearer>, given: Given, allowed: [Role]) -> Int {
  if not allowed.any(role => Int(role) == caller.role) { fail error.forbidden() }
  queries.check_names(given.request)
  caller.id.account
}

fn roles_other_than(allowed: [Role]) -> List<Str> {
  Role.all.filter(role => not allowed.has(role)).map(role => role.name)
}

pub check Office { pub id: Int, bearer: Bearer }

pub Office is verbs.Caller<Bearer> {
  checks = roles_other_than([:office])
  fn admit(take by: SignedIn<Bearer>, given: Given, edit tx: Tx) -> Office {
    by.id.check_token(edit tx)
    Office { id: let_in(by, given, [:office]), bearer: by.id }
  }
}

pub check Supervisor { pub id: Int, bearer: Bearer }

pub Supervisor is verbs.Caller<Bearer> {
  checks = roles_other_than([:supervisor])
  fn admit(take by: SignedIn<Bearer>, given: Given, edit tx: Tx) -> Supervisor {
    by.id.check_token(edit tx)
    Supervisor { id: let_in(by, given, [:supervisor]), bearer: by.id }
  }
}

pub check Enumerator { pub id: Int, bearer: Bearer }

pub Enumerator is verbs.Caller<Bearer> {
  checks = roles_other_than([:enumerator])
  fn admit(take by: SignedIn<Bearer>, given: Given, edit tx: Tx) -> Enumerator {
    by.id.check_token(edit tx)
    Enumerator { id: let_in(by, given, [:enumerator]), bearer: by.id }
  }
}

pub check Analyst { pub id: Int, bearer: Bearer }

pub Analyst is verbs.Caller<Bearer> {
  checks = roles_other_than([:analyst])
  fn admit(take by: SignedIn<Bearer>, given: Given, edit tx: Tx) -> Analyst {
    by.id.check_token(edit tx)
    Analyst { id: let_in(by, given, [:analyst]), bearer: by.id }
  }
}

// For a transaction that comes after the one that let the analyst in.
pub fn Analyst.check_token(self, edit tx: Tx) { @bearer.check_token(edit tx) }

// A supervisor or the office, who both follow the count's progress.
pub check Overseer { pub id: Int, is_office: Bool }

pub Overseer is verbs.Caller<Bearer> {
  checks = roles_other_than([:supervisor, :office])
  may_write = false
  fn admit(take by: SignedIn<Bearer>, given: Given, edit _tx: NoDatabase) -> Overseer {
    Overseer {
      id: let_in(by, given, [:supervisor, :office]),
      is_office: by.role == Int(Role.office),
    }
  }
}

// Anyone who's signed in, whatever their role.
pub check Reader { pub id: Int }

pub Reader is verbs.Caller<Bearer> {
  checks = []
  may_write = false
  fn admit(take by: SignedIn<Bearer>, given: Given, edit _tx: NoDatabase) -> Reader {
    Reader { id: let_in(by, given, Role.all) }
  }
}

// ## Locks
// A handler takes one of these before it reads what it decides by, and holds it until the commit.
// A token may end during the wait, so each looks at it again.

// Every write to a district or its homes locks the district's row, so it has nothing to do with any
// other district's. Returns whether it's closed, or none if there's no such district.
pub fn Office.lock_district(self, edit tx: Tx, id: Int) -> Bool? {
  is_closed =
    tx.one<Bool>("select is_closed from {Districts.rows()} where id = {id} for no key update")
  @bearer.check_token(edit tx)
  is_closed
}

// Locks their districts, and returns those of the homes that exist.
fn Bearer.lock_homes(self, edit tx: Tx, ids: [Int]) -> List<Home> {
  locked = Set.of(tx.all<Int>("""
    select id from {Districts.rows()}
    where id in (select address.district_id from {Addresses.rows()} where address.id = any({ids}))
    order by id for no key update
    """))

  @check_token(edit tx)

  // One that has only just been listed may be in a district that wasn't locked.
  tx.all<Home>("select * from {homes()} where id = any({ids})")
    .filter(home => locked.has(home.district_id))
}

pub fn Supervisor.lock_homes(self, edit tx: Tx, ids: [Int]) -> List<Home> {
  @bearer.lock_homes(edit tx, ids)
}

pub fn Office.lock_home(self, edit tx: Tx, id: Int) -> Home? {
  @bearer.lock_homes(edit tx, [id]).first()
}

// Anyone's home, for asking the rules in fieldwork.stet whether this enumerator may work on it.
pub fn Enumerator.lock_home(self, edit tx: Tx, id: Int) -> Home? {
  @bearer.lock_homes(edit tx, [id]).first()
}

pub type Register = accounts | districts | regions

// The office's changes to one of these take turns. No fieldwork waits for that.
pub fn Office.lock_register(self, edit tx: Tx, register: Register) {
  tx.execute("select pg_advisory_xact_lock(hashtext(current_schema() || '.' || {register.name}))")
  @bearer.check_token(edit tx)
}

// ## Tables

pub type Table<T> = sql.Writable<T, sql.Everyone>

pub type Accounts {}

Accounts is tables.Shared {
  name = "account"
  fixed = ["role"]
}

pub fn Office.accounts(self) -> Table<Accounts> { Accounts.rows() }

// A supervisor only sees the enumerators.
pub fn Overseer.accounts(self) -> sql.Rows<Accounts> {
  if @is_office { return Accounts.rows().read_only() }
  Accounts.rows().where("role = 'enumerator'").read_only()
}

pub fn Supervisor.working_enumerators(self) -> sql.Rows<Accounts> {
  Accounts.rows().where("role = 'enumerator' and not is_dismissed").read_only()
}

pub type Districts {}
Districts is tables.Shared { name = "district" }

pub fn Reader.districts(self) -> sql.Rows<Districts> { Districts.rows().read_only() }
pub fn Office.districts(self) -> Table<Districts> { Districts.rows() }

pub fn Analyst.closed_districts(self) -> sql.Rows<Districts> {
  Districts.rows().where("is_closed").read_only()
}

pub type RegionNames {}
RegionNames is tables.Shared { name = "region" }

pub fn Office.region_names(self) -> Table<RegionNames> { RegionNames.rows() }

pub type RegionMembers {}

RegionMembers is tables.Shared {
  name = "region_member"
  fixed = ["district_id"]
}

pub fn Reader.region_members(self) -> sql.Rows<RegionMembers> { RegionMembers.rows().read_only() }

pub fn Office.region_members(self) -> Table<RegionMembers> { RegionMembers.rows() }
pub fn Overseer.region_members(self) -> sql.Rows<RegionMembers> { RegionMembers.rows().read_only() }

// Each region, with its districts.
fn whole_regions() -> sql.Rows<Region> {
  """
    select region.id, region.name,
      array(
        select district_id from {RegionMembers.rows()}
        where region_member.region_id = region.id order by district_id
      ) as district_ids,
      not exists (
        select 1 from {RegionMembers.rows()}
        join {Districts.rows()} on district.id = region_member.district_id
        where region_member.region_id = region.id and not district.is_closed
      ) as is_closed
    from {RegionNames.rows()}
    """
}

pub fn Reader.regions(self) -> sql.Rows<Region> { whole_regions() }
pub fn Analyst.regions(self) -> sql.Rows<Region> { whole_regions() }

pub type Addresses {}

Addresses is tables.Shared {
  name = "address"
  fixed = ["district_id", "line", "line_key", "address_key"]
}

pub fn Office.addresses(self) -> Table<Addresses> { Addresses.rows() }
pub fn Supervisor.addresses(self) -> Table<Addresses> { Addresses.rows() }

pub fn Enumerator.addresses(self) -> Table<Addresses> {
  Addresses.rows().restrict_to("enumerator_id = {@id}")
}

// The addresses that can still be given a return.
pub fn Overseer.open_addresses(self) -> sql.Rows<Addresses> {
  Addresses.rows()
    .where("not is_struck_off")
    .where(
      "district_id in (select district.id from {Districts.rows()} where not district.is_closed)"
    )
    .read_only()
}

// Each address, with what the other tables say of it.
fn homes() -> sql.Rows<Home> {
  """
    select id, district_id, line, enumerator_id, revision,
      exists (
        select 1 from {Accounts.rows()}
        where account.id = address.enumerator_id and account.is_dismissed
      ) as is_enumerator_dismissed,
      exists (
        select 1 from {Districts.rows()}
        where district.id = address.district_id and district.is_closed
      ) as is_district_closed,
      case
        when is_struck_off then 'struck_off'
        when revision is not null then 'returned'
        when enumerator_id is null then 'unassigned'
        when exists (select 1 from {Visits.rows()} where visit.address_id = address.id)
          then 'visited'
        else 'unvisited'
      end as status
    from {Addresses.rows()}
    """
}

pub fn Overseer.homes(self) -> sql.Rows<Home> { homes() }
pub fn Enumerator.homes(self) -> sql.Rows<Home> { homes().where("enumerator_id = {@id}") }

pub type Assignments {}
Assignments is tables.Shared { name = "assignment" }

pub fn Supervisor.assignments(self) -> Table<Assignments> { Assignments.rows() }
pub fn Overseer.assignments(self) -> sql.Rows<Assignments> { Assignments.rows().read_only() }

pub type Visits {}
Visits is tables.Shared { name = "visit" }

pub fn Enumerator.visits(self) -> Table<Visits> {
  Visits.rows().restrict_to("enumerator_id = {@id}")
}

pub fn Overseer.visits(self) -> sql.Rows<Visits> { Visits.rows().read_only() }

pub type Returns {}
Returns is tables.Shared { name = "household_return" }

pub fn Enumerator.returns(self) -> Table<Returns> {
  Returns.rows().restrict_to("enumerator_id = {@id}")
}

pub type Occupants {}
Occupants is tables.Shared { name = "occupant" }

// The people at this enumerator's own homes. No other function gives out names.
pub fn Enumerator.occupants(self) -> Table<Occupants> {
  Occupants.rows()
    .restrict_to("exists (select 1 from {@addresses()} where address.id = occupant.address_id)")
}

pub data CountedPerson is Row { age: Int, sex: Text }

// Everyone on the latest returns of a district's addresses, without their names.
pub fn Office.people_counted_in(self, district: Int) -> sql.Rows<CountedPerson> {
  """
    select occupant.age, occupant.sex
    from {Addresses.rows()} join {Occupants.rows()}
      on occupant.address_id = address.id and occupant.revision = address.revision
    where address.district_id = {district} and not address.is_struck_off
    """
}

pub type Tallies {}
Tallies is tables.Shared { name = "tally" }

pub fn Office.tallies(self) -> Table<Tallies> { Tallies.rows() }

// This, `alternatives` and `promises` are for making a table, and no reply may show them.
// package.stet lets only archive.stet call the three.
pub fn Analyst.tallies(self) -> sql.Rows<Tallies> { Tallies.rows().read_only() }

pub type Alternatives {}
Alternatives is tables.Shared { name = "alternative" }

pub fn Analyst.alternatives(self) -> Table<Alternatives> { Alternatives.rows() }

pub type Promises {}
Promises is tables.Shared { name = "promise" }

pub fn Analyst.promises(self) -> Table<Promises> { Promises.rows() }

pub type Pins {}
Pins is tables.Shared { name = "pin" }

pub fn Office.pins(self) -> sql.Rows<Pins> { Pins.rows().read_only() }
pub fn Analyst.pins(self) -> Table<Pins> { Pins.rows() }

pub type Thresholds {}
Thresholds is tables.Shared { name = "threshold" }

pub fn Reader.thresholds(self) -> sql.Rows<Thresholds> { Thresholds.rows().read_only() }

pub fn Office.thresholds(self) -> Table<Thresholds> { Thresholds.rows() }
pub fn Analyst.thresholds(self) -> sql.Rows<Thresholds> { Thresholds.rows().read_only() }

pub type Publications {}
Publications is tables.Shared { name = "publication" }

pub fn Reader.publications(self) -> sql.Rows<Publications> { Publications.rows().read_only() }

pub fn Analyst.publications(self) -> Table<Publications> { Publications.rows() }

pub type PublicationRows {}
PublicationRows is tables.Shared { name = "publication_row" }

pub fn Reader.publication_rows(self) -> sql.Rows<PublicationRows> {
  PublicationRows.rows().read_only()
}

pub fn Analyst.publication_rows(self) -> Table<PublicationRows> { PublicationRows.rows() }

pub type Places {}
Places is tables.Shared { name = "queue_place" }

pub fn Analyst.places(self) -> Table<Places> { Places.rows() }
