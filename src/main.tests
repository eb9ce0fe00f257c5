import keys { FakeKeys }
import server/scenarios { anonymous, becomes_true, run_command, start_command }
import server/test_db

fn with_office_token(token: Str?) -> FakeKeys {
  var known = FakeKeys.with_keys([("DATABASE_URL", "".bytes)])
  if token is some(text) { known.put("OFFICE_TOKEN", text.bytes) }
  known
}

fn count_tables() -> Int {
  test_db.rows("select tablename from pg_tables where schemaname = current_schema()").size
}

test "without an office token of 16 bytes, the service exits and creates no table"
    with scenarios, Keys, keys.KeyChecks = with_office_token(each<Str?>(none, "123456789012345")) {
  test_db.run(main, [], autostart: false, () => {
    ended = run_command("")
    expect ended.exit_code == 2 and ended.stderr.contains("OFFICE_TOKEN")
    expect count_tables() == 0
  })
}

test "with one, it starts, and says that it's healthy to anyone"
    with scenarios, Keys, keys.KeyChecks = with_office_token("1234567890123456") {
  test_db.run(main, [], autostart: false, () => {
    _ = start_command("PORT=8090")
    expect becomes_true(1m, () => anonymous().get("/healthz").end is :status(200))
    expect count_tables() > 0
  })
}
