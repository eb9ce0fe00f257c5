// Every lock that the service's own code takes. Each is held until its transaction ends.
//
// Transactions are at read committed, so what a handler has read can change before it commits. A
// handler that decides by what it reads therefore takes a lock first. A token may end during the
// wait, so each lock that guards a caller's write then looks at the token again.
//
// Two handlers take none. `add_account` and `set_threshold` each add one row and read nothing, so
// no other write can make theirs wrong. A table looks at the threshold again as it's saved.
//
// A transaction takes its locks in this order, so that no two can wait for each other's:
// 1. Either its districts, in order of id, or one register. None takes both, or two registers.
// 2. The boundaries. A table takes them after its writes, and takes no district or register. A
//    change to the regions shares them as it writes, by a trigger (`create_boundary_lock`).
// 3. The turns that Postgres takes to check the rules in database.stet, as it commits.
// The queue is locked in a transaction of its own, which takes none of those.
//
// Postgres also has a write wait for an uncommitted row with the same unique key, and that has no
// order. So two lists of the same addresses, for different districts, can wait for each other until
// Postgres stops one, which then runs again.
part of access

// ## Districts
// Every write to a district or its homes locks the district's row, so it has nothing to do with any
// other district's. `for no key update` lets a table or a region refer to that row meanwhile.

pub type DistrictState = open | closed

// Returns none if there's no such district.
pub fn Office.lock_district(self, edit tx: Tx, id: Int) -> DistrictState? {
  is_closed =
    tx.one<Bool>("select is_closed from {Districts.rows()} where id = {id} for no key update")
  @bearer.check_token(edit tx)
  if try is_closed { :closed } else { :open }
}

// Locks their districts, and returns those of the homes that exist.
fn Bearer.lock_homes(self, edit tx: Tx, ids: [Int]) -> List<Home> {
  locked = Set.of(tx.all<Int>("""
    select id from {Districts.rows()}
    where id in (select address.district_id from {Addresses.rows()} where address.id = any({ids}))
    order by id for no key update
    """))

  @check_token(edit tx)

  // One that has only just been listed may be in a district that wasn't locked.
  tx.all<Home>("select * from {homes()} where id = any({ids})")
    .filter(home => locked.has(home.district_id))
}

pub fn Supervisor.lock_homes(self, edit tx: Tx, ids: [Int]) -> List<Home> {
  @bearer.lock_homes(edit tx, ids)
}

pub fn Office.lock_home(self, edit tx: Tx, id: Int) -> Home? {
  @bearer.lock_homes(edit tx, [id]).first()
}

// Anyone's home, for asking the rules in fieldwork.stet whether this enumerator may work on it.
pub fn Enumerator.lock_home(self, edit tx: Tx, id: Int) -> Home? {
  @bearer.lock_homes(edit tx, [id]).first()
}

// ## Registers

// `accounts` is for dismissals and new tokens, `districts` for adding one, and `regions` for making
// one or moving a district. A case's name is in its lock's key, which all copies have to agree on.
pub type Register = accounts | districts | regions

// The office's changes to one of these take turns. No fieldwork waits for that.
pub fn Office.lock_register(self, edit tx: Tx, register: Register) {
  tx.execute("select pg_advisory_xact_lock(hashtext(current_schema() || '.' || {register.name}))")
  @bearer.check_token(edit tx)
}

// ## Publishing

// No district changes its region from here until the commit. That holds up every change to the
// regions, so a table takes this last.
pub fn Analyst.lock_boundaries(self, edit tx: Tx) {
  tx.execute("select pg_advisory_xact_lock(boundary_lock())")
  @bearer.check_token(edit tx)
}

// Requests join the queue in turns.stet one at a time. A place publishes nothing, so the token can
// wait for `lock_boundaries`.
pub fn Analyst.lock_queue(self, edit tx: Tx) {
  tx.execute("select pg_advisory_xact_lock(hashtext(current_schema() || '.queue_place'))")
}
