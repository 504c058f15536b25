import keys
import server/scenarios { anonymous, becomes_true, set_peer }
import ./testing/server { fake_keys, hire, manager, with_server, with_token }

with scenarios
with Keys, keys.KeyChecks = fake_keys()

test "only the manager hands out tokens, and a new token ends the last one" {
  with_server(() => {
    ann = hire("ann", "clerk")
    expect ann.get("/buildings").status() == 200 and anonymous().get("/buildings").status() == 401
    expect ann.post("/accounts/2/token", "").status() == 403
    expect manager().post("/accounts/2/token", "").status() == 201
    expect ann.get("/buildings").status() == 401
  })
}

test "the manager shuts out someone who has left" {
  with_server(() => {
    ann = hire("ann", "clerk")
    expect manager().get("/accounts").json_at("items.1") == `{"id":2,"name":"ann","role":"clerk"}`
    expect manager().delete("/accounts/2/token").status() == 204
    expect ann.get("/buildings").status() == 401
  })
}

test "a token for the admin's account works beside ADMIN_TOKEN, and is revoked without it" {
  with_server(() => {
    issued = with_token("issued", manager().post("/accounts/1/token", "").text_at("token"))
    expect issued.get("/accounts").status() == 200 and manager().get("/accounts").status() == 200
    expect manager().delete("/accounts/1/token").status() == 204
    expect issued.get("/accounts").status() == 401 and manager().get("/accounts").status() == 200
  })
}

test "without its database the server lets nobody in, and then carries on" {
  with_server(() => {
    ann = hire("ann", "clerk")
    set_peer("sql", :down)
    expect ann.get("/buildings").status() == 503 and manager().get("/buildings").status() == 503
    expect anonymous().get("/healthz").status() == 200

    set_peer("sql", :ok)
    expect becomes_true(1m, () => ann.get("/buildings").status() == 200)
  })
}
