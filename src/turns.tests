// Requests for tables, to several copies of the server on one database.
import json
import keys
import net
import sql
import tasks
import server/scenarios { Reply, start_command, wait }
import server/test_db
import ./scenes { Worker, hire, refusal, set_threshold, test_keys, while_locked }

with scenarios, Keys, keys.KeyChecks = test_keys()

table Server | port_number: net.Port {
  first      | 8090
  second     | 9002
  third      | 9003
}

// A search takes none of a scene's time, so this trigger lets a test hold a table up instead.
const ready_to_publish: List<Sql> = [
  "insert into district (name, is_closed) select 'D' || n, true from generate_series(1, 9) n",
  """
    create function wait_for_test() returns trigger language plpgsql as $$
    begin perform pg_advisory_xact_lock_shared(new.district_ids[1]); return new; end $$
    """,
  "create trigger held before insert on publication for each row execute function wait_for_test()",
]

// The scene is given an analyst.
fn with_copies(scene: fn(Worker)) {
  scenes.with_server_and_rows(ready_to_publish, () => {
    for server in Server.all[1..] { _ = start_command("PORT={server.port_number}") }
    wait(1s)
    set_threshold(5)
    scene(hire("ada", :analyst))
  })
}

fn at(server: Server, worker: Worker) -> Worker {
  Worker { id: worker.id, client: worker.client.with_port(server.port_number).with_timeout(6m) }
}

fn ask(analyst: Worker, district: Int) -> Reply {
  analyst.client.post("/tables", "\{\"by\":[\"sex\"],\"district_ids\":[{district}]}")
}

// Asks for a table of the first district that takes this long, and runs `others` a second into it.
fn ask_for_slow_table(analyst: Worker, takes: Duration, others: fn()) -> Reply {
  tasks.all(
    () => {
      wait(2s)
      others()
    },
    () => {
      wait(1s)
      ask(analyst, 1)
    },
    () => while_locked("select pg_advisory_xact_lock(1)", () => wait(1s + takes)),
  ).1
}

type Seconds = Int where 2 <= it <= 40
type LaterRequests = List<(Server, Seconds)> where it.size <= 6

test "no table overtakes one that's being worked out" (takes: Seconds, later: LaterRequests) {
  with_copies(ada => {
    slow = ask_for_slow_table(at(:first, ada), Duration.from_seconds(takes), () => {
      tasks.each_index(later.size, i => {
        (server, after) = later[i]
        wait(Duration.from_seconds(after - 2))
        expect ask(at(server, ada), i + 2).status() == 201
      })
    })

    expect slow.status() == 201 and slow.int_at("id") == 1
  })
}
