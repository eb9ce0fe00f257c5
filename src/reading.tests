import keys
import server/scenarios { anonymous }
import ./scenes { office, start_publishing, test_keys, with_server }

with scenarios, Keys, keys.KeyChecks = test_keys()

test "a published table has its columns, its rows and its totals" {
  with_server(() => {
    ada = start_publishing([(2, 20), (10, 10)])
    _ = ada.post("/tables", `{"by":["district","sex"]}`)

    table = office().get("/tables/1")
    expect table.json_at("by") == `["district","sex"]` and table.int_at("threshold") == 5
    expect table.json_at("columns.0") == `{"age_group":null,"sex":"female"}`
    expect table.json_at("columns.2") == `{"age_group":null,"sex":null}`
    expect table.json_at("rows.0") == `{"district_ids":[1],"counts":[null,null,22]}`
    expect table.json_at("rows.2") == `{"district_ids":[1,2],"counts":[12,30,42]}`

    id = ada.post("/tables", `{"by":["age_group"]}`).int_at("id")
    expect ada.get("/tables/{id}").text_at("columns.8.age_group") == "80+"
    expect ada.get("/tables").int_at("items.size") == 2
    expect ada.get("/tables/3").status() == 404 and anonymous().get("/tables/1").status() == 401
  })
}
