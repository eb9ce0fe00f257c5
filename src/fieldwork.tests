// Drawn runs of fieldwork through the real server, against the model in ledger.tests.
import concurrency_check { Timing }
import json
import keys
import random
import tasks
import server/scenarios { Reply, wait }
import server/test_db
import ./census
import ./ledger { Form, Ledger, Step, district_count, enumerator_count }
import ./scenes {
  Worker, add_district, hire, listed, office, post_homes, refusal, stored_tallies, test_keys,
  with_server,
}

with scenarios, Keys, keys.KeyChecks = test_keys()

// The server's ids for what the model numbers.
data Cast { sue: Worker, enumerators: List<Worker>, districts: List<Int>, homes: List<Int> = [] }

fn Cast.new() -> Cast {
  Cast {
    sue: hire("sue", :supervisor),
    enumerators: List.filled_by(enumerator_count, at => hire("enumerator {at}", :enumerator)),
    districts: List.filled_by(district_count, at => add_district("District {at}")),
  }
}

fn Cast.send(self, step: Step) -> Reply {
  match step {
    :list(district, door) => {
      spellings = [
        "{door} Mill Lane CB7 4AA",
        "{door} MILL LANE, CB74AA",
        "{door}Mill Lane cb7 4 aa.",
      ]
      post_homes(@districts[district], [spellings[(district + @homes.size) % 3]])
    }
    :assign(enumerator, homes) => {
      body = json.object()
        .int("enumerator_id", @enumerators[enumerator].id)
        .put("address_ids", homes.map(home => @homes[home]))
      @sue.client.post("/assignments", body.finish())
    }
    :visit(enumerator, home) => @enumerators[enumerator].visit(@homes[home])
    :submit(form) => @enumerators[form.sender].submit(
      @homes[form.home],
      form.people,
      form.replaces,
      form.headcount,
    )
    :strike_off(home) => office().post("/addresses/{@homes[home]}/strike-off", "")
    :close(district, despite_missing, despite_none) => {
      flags = "despite_missing_returns={despite_missing}&despite_no_addresses={despite_none}"
      office().post("/districts/{@districts[district]}/close?{flags}", "")
    }
    :dismiss(enumerator) => office().post("/accounts/{@enumerators[enumerator].id}/dismiss", "")
  }
}

fn answer_of(reply: Reply) -> Text {
  if reply.status() is 201 | 204 | 401 { "{reply.status()}" } else { refusal(reply) }
}

// Takes the step on the server and in the model, which have to give the same answer.
fn Cast.play(edit self, edit model: Ledger, step: Step) {
  reply = @send(step)
  expect (step, answer_of(reply)) == (step, model.apply(step))
  if model.entries.size > @homes.size { @homes.push(reply.int_at("ids.0")) }
}

fn Cast.check_progress(self, model: Ledger) {
  expect listed("/addresses", ["district_id", "enumerator_id", "status"])
    == model.entries.map(entry => {
      holder = entry.assigned_to.last().map(at => @enumerators[at].id)
      "{@districts[entry.district]} {json.encode(holder)} \"{entry.status()}\""
    })

  var workloads = List<Text>()
  for district, district_id in @districts {
    for at, enumerator in @enumerators {
      own = model.counted_in(district).filter(entry => entry.assigned_to.last() == at)
      if own.is_empty() or model.closed.has(district) { continue }
      outstanding = own.count(entry => entry.returns.is_empty())
      workloads.push("{district_id} {enumerator.id} {own.size} {outstanding}")
    }
  }

  expect listed("/outstanding", ["district_id", "enumerator_id", "assigned", "outstanding"])
    == workloads
}

data Resident is json.Json { age: Int, sex: census.Sex }

fn Cast.check_homes(self, model: Ledger) {
  for home, entry in model.entries {
    path = "/addresses/{@homes[home]}"
    for (history, expected) in [("assignments", entry.assigned_to), ("visits", entry.visited_by)] {
      expect listed("{path}/{history}", ["enumerator_id"])
        == expected.map(at => "{@enumerators[at].id}")
    }

    people = entry.returns.last() else continue
    for at, enumerator in @enumerators {
      if model.dismissed.has(at) { continue }
      reply = enumerator.client.get("{path}/return")
      if entry.assigned_to.last() != at {
        expect reply.status() == 404
        continue
      }

      shown = json.decode<List<Resident>>(reply.json_at("occupants"))
      expect shown.map(one => (one.age, one.sex)) == people
      expect reply.int_at("revision") == entry.returns.size
    }
  }
}

// What `stored_tallies` should be once every district is closed.
fn Cast.tallies_of(self, model: Ledger) -> List<Text> {
  var counts = Map<Text, Int>()
  for district, id in @districts {
    for (age, sex) in model.people_in(district) {
      decade = age - age % 10
      ages = if age >= 80 { "from_80" } else { "from_{decade}_to_{decade + 9}" }
      counts.increment("{id} {ages} {sex.name}")
    }
  }

  counts.map((group, people) => "{group} {people}").sorted()
}

test "any run of fieldwork agrees with a ledger, and counts each household once" (seed: u64) {
  set_time_limit(10m)
  with_server(() => {
    var rng = random.new(seed), cast = Cast(), model = Ledger {}
    for _ in 0..40 {
      cast.play(edit model, model.draw(edit rng))
      cast.check_progress(model)
    }

    cast.check_homes(model)
    for district in 0..district_count { cast.play(edit model, :close(district, true, true)) }
    expect stored_tallies() == cast.tallies_of(model)
  })
}

// ## Several callers at once

type Request = step(Step) | read_tallies

// A caller's token is checked before their transaction begins, so a dismissal isn't in the same
// order as the other steps. A batch's refusal could be that of either home.
fn can_race(step: Step) -> Bool { step is not :dismiss(_) | :assign(_, [_, _]) }

fn Cast.call(self, request: Request) -> concurrency_check.Call<Request, Text> {
  concurrency_check.call(request, Timing {}, sent => match sent {
    :step(step) => answer_of(@send(step))
    :read_tallies => stored_tallies().join(", ")
  })
}

test "steps that are taken at once, and the tallies that they leave, fit some order of them" (
  seed: u64,
) {
  set_time_limit(10m)
  with_server(() => {
    var rng = random.new(seed), cast = Cast(), model = Ledger {}
    for _ in 0..6 { cast.play(edit model, model.draw(edit rng)) }

    plans = List.filled_by(3, _ => List.filled_by(4, _ => model.draw(edit rng)).filter(can_race))
    var calls = concurrency_check.merge(
      tasks.map_index(3, at => plans[at].map(step => cast.call(:step(step))))
    )
    for district in 0..district_count { calls.push(cast.call(:step(:close(district, true, true)))) }
    calls.push(cast.call(:read_tallies))

    expect calls.all(call => call.result is not none)
    violation = concurrency_check.find_violation(model, calls, (state, call) => {
      call.result == match call.request {
        :step(step) => state.apply(step)
        :read_tallies => cast.tallies_of(state).join(", ")
      }
    })

    expect violation is none
  })
}

// ## One write in the middle of another

// While lock 1 is taken, the first transaction to write stops there. `tries` counts them all, even
// those that are rolled back.
const holding_one_write: List<Sql> = [
  "create sequence tries",
  """
    create function hold() returns trigger language plpgsql as $$
    begin
      if current_setting('test.is_counted', true) = 'yes' then return null; end if;
      perform set_config('test.is_counted', 'yes', true), nextval('tries');
      if not pg_try_advisory_xact_lock_shared(1) and pg_try_advisory_xact_lock(2) then
        perform pg_advisory_xact_lock_shared(1);
      end if;
      return null;
    end $$
    """,
  "create trigger held after insert or update on address execute function hold()",
  "create trigger held after insert on visit execute function hold()",
  "create trigger held after update on district execute function hold()",
]

fn count_tries() -> Int {
  [[some(count)]] = test_db.rows("select last_value from tries") else panic("it has one row")
  count.to_int() else panic("it's a number")
}

// Each kind of write, to a district whose one home has the same number, and is enumerator 0's.
fn writes_in(district: Int) -> List<Step> {
  [
    :list(district, 10 + district),
    :assign(1, [district]),
    :visit(0, district),
    :submit(Form {
      sender: 0,
      home: district,
      headcount: 1,
      people: [(30, :male)],
      replaces: none,
    }),
    :strike_off(district),
    :close(district, true, false),
  ]
}

// Sends `second` while `first` is held up, and expects the answers that they'd get in that order.
// Returns whether it was answered before the first, and how many tries the two took.
fn interrupt(first: Step, second: Step) -> (Bool, Int) {
  var cast = Cast(), model = Ledger {}
  for at in 0..2 {
    for step in [Step.list(at, at), :assign(0, [at])] { cast.play(edit model, step) }
  }

  (tries, released) = (count_tries(), Clock.monotonic() + 10s)
  (_, held, (other, is_early)) = tasks.all(
    () => scenes.while_locked("select pg_advisory_xact_lock(1)", () => wait(10s)),
    () => {
      wait(1s)
      answer_of(cast.send(first))
    },
    () => {
      wait(2s)
      (answer_of(cast.send(second)), Clock.monotonic() < released)
    },
  )

  outcome = (is_early, count_tries() - tries)
  expect held == model.apply(first) and other == model.apply(second)
  for district in 0..2 {
    closing = Step.close(district, true, true)
    expect answer_of(cast.send(closing)) == model.apply(closing)
  }

  expect stored_tallies() == cast.tallies_of(model)
  outcome
}

test "a write neither waits for one in another district, nor makes it start again" {
  (first, second) = (each(writes_in(0)), each(writes_in(1)))
  scenes.with_server_and_rows(holding_one_write, () => {
    expect interrupt(first, second) == (true, 2)
  })
}

test "a write waits for one in its own district, and goes by it" {
  (first, second) = (each(writes_in(0)), each(writes_in(0)))
  scenes.with_server_and_rows(holding_one_write, () => {
    (is_early, _) = interrupt(first, second)
    expect not is_early
  })
}
