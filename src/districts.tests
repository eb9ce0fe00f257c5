import json
import keys
import sql
import server/scenarios { Reply, TestClient }
import ./scenes { office, refusal, refused_field, test_keys, with_server }

with scenarios, Keys, keys.KeyChecks = test_keys()

fn post_district(client: TestClient, name: Str) -> Reply {
  client.post("/districts", json.object().text("name", name).finish())
}

test "a name has up to 200 characters, however many bytes they take" {
  with_server(() => {
    expect refused_field(post_district(office(), "é".repeat(201))) == "name"
    expect post_district(office(), "é".repeat(200)).status() == 201
  })
}

test "under one idempotency key, a repeat gets the same district, and another request is refused" {
  with_server(() => {
    keyed = office().with_header("idempotency-key", "k")
    (first, again) = (post_district(keyed, "North"), post_district(keyed, "North"))
    expect first.status() == 201 and again.status() == 201
    expect again.int_at("id") == first.int_at("id")
    expect refusal(post_district(keyed, "South")) == "409 key_reused"

    misspelt = keyed.post("/districts?b=1&a=2", `{"name":"North"}`)
    expect refusal(misspelt) == "400 unknown_name" and refused_field(misspelt) == "b"
    expect office().get("/districts").int_at("items.size") == 1
  })
}

test "there may be 10,000 districts, even if two ask for the last place at once" {
  rows: [Sql] = ["insert into district (name) select 'D' || n from generate_series(1, 9999) n"]
  scenes.with_server_and_rows(rows, () => {
    (first, second) = scenes.overlap(
      "lock table district in share mode",
      () => office().post("/districts", `{"name":"North"}`),
      () => office().post("/districts", `{"name":"South"}`),
    )

    expect first.status() == 201 and refusal(second) == "409 too_many_districts"
  })
}
