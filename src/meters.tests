import keys
import server/scenarios
import ./testing/server { add_headquarters, fake_keys, hire, main_meter, manager, with_server }

with scenarios
with Keys, keys.KeyChecks = fake_keys()

test "facilities staff add a meter, and a clerk can only look" {
  with_server(() => {
    (fay, cal) = (hire("fay", "facilities"), hire("cal", "clerk"))
    expect fay.post("/buildings/1/meters", main_meter).status() == 404
    _ = manager().post("/buildings", `{"name":"HQ"}`)
    expect cal.post("/buildings/1/meters", main_meter).status() == 403
    expect fay.post("/buildings/1/meters", main_meter).status() == 201
    expect fay.post("/buildings/1/meters", main_meter).text_at("code") == "name_taken"

    expect cal.get("/buildings/1/meters").json_at("items.0.charges") == `["supply"]`
    expect cal.get("/meters/1").json_at("device")
      == `{"serial":"A1","digits":5,"multiplier":1,"start":99000}`
  })
}

test "a meter that makes no sense is refused" {
  with_server(() => {
    add_headquarters()
    for (good, bad) in [
      ("99000", "100000"),
      ("2026", "0226"),
      (`"unit"`, `"last_day":"2025-12-31","unit"`),
      (`"unit"`, `"charges":[],"unit"`),
      (`"unit"`, `"charges":["tax","tax"],"unit"`),
    ] {
      expect manager().post("/buildings/1/meters", main_meter.replace(good, bad)).status() == 400
    }
  })
}
