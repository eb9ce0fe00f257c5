// Requests for tables take turns across all copies of the server, or a slow table would keep being
// overtaken by quick ones. A table's safety doesn't rest on this, but on `archive.save`.
//
// A turn is a row and not a lock, since a request that holds a connection can't search for long.
import error
import tasks
import server/db
import server/row
import server/slots
import ./access { Analyst }

const longest_wait = 3m

// A place in the queue lapses unless it's renewed, so this is how long a dead copy holds up the
// others. It's more than the CPU time for which a request may keep its core from renewing.
const lease = 15s

// Runs `work` in its turn, or fails with 429. A copy's requests first queue among themselves, so
// however many are waiting, only one keeps asking the database.
pub fn run_in_turn<R>(analyst: Analyst, work: fn() -> R fails error.Error) -> R {
  deadline = Clock.monotonic() + longest_wait
  slots.run_when_free("tables", () => 1, longest_wait, () => {
    place = join_queue(analyst)
    done = tasks.cancel_when(
      () => {
        wait_until_first(analyst, place, deadline)
        work()
      },
      () => keep_renewing(analyst, place),
    ) catch e {
      leave_queue(analyst, place)
      fail e
    }

    leave_queue(analyst, place)
    done
  }) else fail busy()
}

fn busy() -> error.Error {
  error.new(429, "Other tables are being worked out.", code: "busy")
}

fn join_queue(analyst: Analyst) -> Int {
  db.transaction(tx => {
    // Places have to appear in the order of their ids, or two could each seem to be first.
    analyst.lock_queue(edit tx)

    // A copy that only stalled gets its place back, so a row outlasts any request.
    tx.execute("delete from {analyst.places()} where lapses_at < now() - {1h}")
    row.required(
      tx.execute_one<Int>(
        "insert into {analyst.places()} (lapses_at) values (now() + {lease}) returning id"
      )
    )
  })
}

fn wait_until_first(analyst: Analyst, place: Int, deadline: MonotonicTime) {
  loop {
    ahead = db.one<Int>(
      "select id from {analyst.places()} where id < {place} and lapses_at > now() limit 1"
    )

    if ahead is none { return }
    if Clock.monotonic() >= deadline or tasks.sleep(100ms) is not :woke { fail busy() }
  }
}

fn keep_renewing(analyst: Analyst, place: Int) {
  while tasks.sleep(2s) is :woke {
    db.transaction(tx => {
      tx.execute("update {analyst.places()} set lapses_at = now() + {lease} where id = {place}")
    }) catch e {
      if not tasks.is_canceled() {
        Log.line("couldn't renew a place in the queue for tables: {e}")
      }
    }
  }
}

// A failure here mustn't replace the request's own answer, and the place will lapse anyway.
fn leave_queue(analyst: Analyst, place: Int) {
  as_cleanup(() => {
    db.transaction(tx => tx.execute("delete from {analyst.places()} where id = {place}"))
  }) catch e {
    Log.line("couldn't leave the queue for tables: {e}")
  }
}
