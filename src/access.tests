// These find each route by themselves, including any that are added later.
import json
import keys
import server/access_test { Customer }
import server/request_search
import server/scenarios { anonymous }
import server/test_db
import server/two_worlds
import ./bills { Charge }
import ./testing/calls { approve_bill, pay }
import ./testing/drafts { Draft, actual, draft, estimate }
import ./testing/server { add_headquarters, fake_keys, hire, main_meter, manager, with_server }
import ./values { Kind }

with scenarios
with Keys, keys.KeyChecks = fake_keys()

// For a test that calls a module's queries itself. It's here since no other module can make a
// Clerk.
pub fn test_clerk() -> Clerk { Clerk { account_id: 1 } }

// A building with some of everything, and its own people in each role.
fn set_up_team(name: Str) -> Customer {
  boss = hire("{name} boss", "manager")
  (fay, cal) = (hire("{name} fay", "facilities"), hire("{name} cal", "clerk"))
  named = json.object().text("name", name).finish()
  building_id = boss.post("/buildings", named).int_at("id")
  utility_id = cal.post("/utilities", named).int_at("id")

  details = main_meter
    .replace(`"unit"`, "\"charges\":{json.encode(Kind.all)},\"unit\"")
    .replace(`"start"`, `"multiplier":2,"start"`)
  meter_id = fay.post("/buildings/{building_id}/meters", details).int_at("id")
  meter = "/meters/{meter_id}"
  _ = fay.put(meter, details)
  for day in ["01-20", "02-01"] { _ = fay.put("{meter}/readings/2026-{day}", `{"value":5}`) }
  _ = fay.delete("{meter}/readings/2026-01-20")
  replacement = `{"final_value":9,"new_device":{"serial":"B","digits":2,"start":0}}`
  _ = fay.put("{meter}/replacements/2026-03-01", replacement)

  var ids = List<Int>()
  for at, line in [
    estimate("01-01", "01-31", 10),
    actual("01-01", "02-28", 30),
    actual("02-01", "03-31", 9),
    actual("04-01", "04-30", 9),
  ] {
    bill = Draft {
      ..draft("05-0{at + 1}", [Charge { ..line, meter_id, quantity: 100, rate: 0.1 }]),
      building_id,
      utility_id,
      cancels: if at == 3 { copy ids[..2] } else { [] },
    }

    ids.push(cal.post("/bills", json.encode(bill)).int_at("id"))
  }

  for id in ids[..2] { _ = boss.post("/bills/{id}/approve", "") }
  _ = cal.post("/bills/{ids[2]}/reject", "")
  _ = cal.get("/bills/{ids[3]}/preview")
  _ = cal.post(
    "/bills/{ids[0]}/payments",
    `{"amount":10,"paid_on":"2026-05-05","reference":"check 1001"}`,
  )
  settlement = json.object()
    .put("utility_id", utility_id)
    .put("amount", 5)
    .put("paid_on", "2026-05-06")
    .put("reference", "check 1002")
    .put("bills", ids[..2])
  body = settlement.finish()
  bounced = cal.post("/buildings/{building_id}/settlements", body).int_at("id")
  _ = cal.post("/settlements/{bounced}/reverse", `{"reversed_on":"2026-05-07"}`)
  _ = cal.post("/buildings/{building_id}/settlements", body)

  Customer {
    people: [boss, cal, fay],
    refused: [
      (
        fay,
        "/* except /buildings /buildings/:id/meters /meters/:id /meters/:id/readings/* /meters/:id/replacements/* /healthz",
      ),
      (fay, "POST /buildings"),
      (cal, "POST PUT DELETE /buildings/* except /buildings/:id/settlements"),
      (cal, "POST PUT DELETE /meters/*"),
      (cal, "/accounts/*"),
      (cal, "/bills/:id/approve"),
      (cal, "/buildings/:id/report"),
    ],
    never_changes: [
      ([cal, fay], "select id from bill where status = 'approved'"),
      ([cal, fay], "select id, role, token_hash::text from account"),
      ([cal], "select * from reading"),
      ([fay], "select * from payment"),
      ([fay], "select * from settlement"),
    ],
    never_sees: [([fay], "select number from bill union select reference from payment")],
  }
}

test "each role keeps to its own routes" {
  set_time_limit(5m)
  access_test.run(with_server, set_up_team, [:shared("/*")], read_rows: test_db.rows)
}

test "no request breaks a rule of the database, or gets a 500" (seed: request_search.Seed) {
  set_time_limit(5m)
  request_search.run(with_server, seed, set_up_team)
}

// Facilities staff share the meters with clerks, so a refusal about one could give away its bills.
test "nothing that facilities staff are sent depends on a bill or a payment" {
  set_time_limit(5m)
  two_worlds.run(with_server, worlds => {
    add_headquarters()
    _ = manager().post("/utilities", `{"name":"Power"}`)
    (fay, cal) = (hire("fay", "facilities"), hire("cal", "clerk"))
    _ = fay.put("/meters/1/readings/2026-02-01", `{"value":99500}`)
    _ = worlds.secretly(owner: cal, outsiders: [fay, anonymous()], () => {
      id = draft("02-03", [Charge { ..actual("01-01", "01-31", 123.45), quantity: 700 }]).enter()
      _ = approve_bill(id)
      pay(id, 67.89)
    })

    // These all touch the billed days.
    _ = fay.put("/meters/1/readings/2026-01-15", `{"value":99200}`)
    _ = fay.delete("/meters/1/readings/2026-02-01")
    _ = fay.put("/meters/1", main_meter.replace(`"unit"`, `"last_day":"2026-01-20","unit"`))
  })
}
