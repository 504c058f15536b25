import keys
import server/scenarios
import ./testing/server { fake_keys, hire, manager, with_server }

with scenarios
with Keys, keys.KeyChecks = fake_keys()

test "the manager adds a building once, and everyone sees it" {
  with_server(() => {
    fay = hire("fay", "facilities")
    expect fay.post("/buildings", `{"name":"HQ"}`).status() == 403
    expect manager().post("/buildings", `{"name":"HQ"}`).status() == 201
    expect manager().post("/buildings", `{"name":"HQ"}`).text_at("code") == "name_taken"
    expect manager().post("/buildings", `{"name":"HQ "}`).status() == 400
    expect fay.get("/buildings").json_at("items") == `[{"id":1,"name":"HQ"}]`
  })
}
