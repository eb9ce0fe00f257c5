// Requests for tables, to several copies of the server on one database.
import keys
import net
import sql
import tasks
import server/scenarios { HostProcess, Reply, TestClient, start_command, wait }
import ./scenes { hire, refusal, set_threshold, test_keys, while_locked }

with scenarios, Keys, keys.KeyChecks = test_keys()

table Server | port_number: net.Port {
  first      | 8090
  second     | 9002
  third      | 9003
}

// A search takes none of a scene's time, so this trigger lets a test hold a table up instead.
const ready_to_publish: List<Sql> = [
  "insert into district (name, is_closed) select 'D' || n, true from generate_series(1, 9) n",
  """
    create function wait_for_test() returns trigger language plpgsql as $$
    begin perform pg_advisory_xact_lock_shared(new.district_ids[1]); return new; end $$
    """,
  "create trigger held before insert on publication for each row execute function wait_for_test()",
]

// The scene is given an analyst.
fn with_copies(scene: fn(TestClient)) {
  scenes.with_server_and_rows(ready_to_publish, () => {
    for server in Server.all[1..] { _ = start_command("PORT={server.port_number}") }
    wait(1s)
    set_threshold(5)
    scene(hire("ada", :analyst).client)
  })
}

fn at(server: Server, client: TestClient) -> TestClient {
  client.with_port(server.port_number).with_timeout(6m)
}

fn ask(analyst: TestClient, district: Int) -> Reply {
  analyst.post("/tables", "\{\"by\":[\"sex\"],\"district_ids\":[{district}]}")
}

// Asks for a table of the first district that takes this long, and runs `others` a second into it.
fn ask_for_slow_table(analyst: TestClient, takes: Duration, others: fn()) -> Reply {
  tasks.all(
    () => {
      wait(2s)
      others()
    },
    () => {
      wait(1s)
      ask(analyst, 1)
    },
    () => while_locked("select pg_advisory_xact_lock(1)", () => wait(1s + takes)),
  ).1
}

type Seconds = Int where 2 <= it <= 40
type LaterRequests = List<(Server, Seconds)> where it.size <= 6

test "no table overtakes one that's being worked out" (takes: Seconds, later: LaterRequests) {
  with_copies(ada => {
    slow = ask_for_slow_table(at(:first, ada), Duration.from_seconds(takes), () => {
      tasks.each_index(later.size, i => {
        (server, after) = later[i]
        wait(Duration.from_seconds(after - 2))
        expect ask(at(server, ada), i + 2).status() == 201
      })
    })

    expect slow.status() == 201 and slow.int_at("id") == 1
  })
}

test "a table keeps its turn for minutes, and a request that has waited three gets 429" {
  with_copies(ada => {
    slow = ask_for_slow_table(at(:first, ada), 4m, () => {
      // The last waits behind its own copy's request, and then in the database's queue.
      servers = [Server.first, Server.second, Server.second]
      tasks.each_index(servers.size, i => {
        wait(10s * i)
        asked = Clock.monotonic()
        expect refusal(ask(at(servers[i], ada), i + 2)) == "429 busy"
        expect 3m <= Clock.monotonic() - asked < 3m + 1s
      })
    })

    expect slow.int_at("id") == 1
  })
}

test "however a request ends, the next on another copy doesn't wait" {
  with_copies(ada => {
    began = Clock.monotonic()
    expect ask(at(:first, ada), 1).status() == 201
    expect ask(at(:second, ada), 1).status() == 200
    expect refusal(ask(at(:third, ada), 99)) == "409 district_not_closed"
    expect ask(at(:first, ada), 2).status() == 201
    expect Clock.monotonic() - began < 1s
  })
}

test "a copy with many requests waiting doesn't keep the turn from another" {
  with_copies(ada => {
    _ = ask_for_slow_table(at(:first, ada), 5s, () => {
      servers = [Server.first, Server.first, Server.first, Server.second]
      ids = tasks.map_index(servers.size, i => ask(at(servers[i], ada), i + 2).int_at("id"))
      expect ids[3] == 2
    })
  })
}

// Starts one more copy, and returns its process and a client of it.
fn start_spare(client: TestClient) -> (HostProcess, TestClient) {
  process = start_command("PORT=9004")
  wait(1s)
  (process, client.with_port(9004))
}

test "if a copy dies during its turn, the others carry on" {
  with_copies(ada => {
    (process, dying) = start_spare(ada)
    _ = ask_for_slow_table(dying, 5s, () => {
      process.signal(:kill)
      began = Clock.monotonic()
      expect ask(at(:second, ada), 2).int_at("id") == 1
      expect Clock.monotonic() - began <= 15s
    })

    expect ask(at(:third, ada), 1).int_at("id") == 2
  })
}

test "a copy that stalls is passed, and has its turn again once it wakes" {
  with_copies(ada => {
    (process, stalling) = start_spare(ada)
    slow = ask_for_slow_table(stalling, 30s, () => {
      process.signal(:stop)
      expect ask(at(:second, ada), 2).int_at("id") == 1
      process.signal(:cont)
      wait(3s)
      expect ask(at(:second, ada), 3).int_at("id") == 3
    })

    expect slow.int_at("id") == 2
  })
}

test "a region's figures are shown after tables of its districts from all copies at once" {
  scenes.with_districts(scenes.old_women_by_district, ada => {
    for server in Server.all[1..] { _ = start_command("PORT={server.port_number}") }
    wait(1s)
    scenes.make_north_and_south()
    bodies = [
      `{"by":["age_group","sex"],"district_ids":[3]}`,
      `{"by":["age_group","sex"],"district_ids":[1,2]}`,
      `{"by":["district","age_group","sex"]}`,
    ]

    expect tasks.map_index(3, i => at(Server.all[i], ada).post("/tables", bodies[i]).status())
      == [201, 201, 201]
    expect scenes.ask_for(ada, `{"by":["region","age_group","sex"]}`) == "201 4"
    expect not ada.get("/tables/4").json_at("rows").contains("null")
  })
}
