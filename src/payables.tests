import keys
import server/scenarios { Reply }
import ./approvals { approved }
import ./bills { Charge }
import ./payments { pay }
import ./testing/drafts { Draft, actual, april, draft, estimate, may }
import ./testing/server { add_annex, add_depot, at_headquarters, fake_keys, hire, manager }

with scenarios
with Keys, keys.KeyChecks = fake_keys()

// Bill 1 is an estimate that was paid. Its rebill, 2, holds a credit of 300.00, and 3 is April's.
pub fn with_usual_start(scene: fn()) {
  at_headquarters(() => {
    _ = pay(approved(draft("04-03", [estimate("01-01", "03-31", 1500)])), 1500)
    _ = approved(Draft { ..draft("04-10", [actual("01-01", "03-31", 1200)]), cancels: [1] })
    _ = approved(april())
    scene()
  })
}

// Gives utility 2 a bill for another meter, which holds a credit of 90.00.
pub fn overpay_rival() -> Int {
  add_annex()
  line = Charge { ..actual("01-01", "01-31", 10), meter_id: 2 }
  id = approved(Draft { ..draft("02-03", [line]), utility_id: 2 })
  expect pay(id, 100).status() == 201
  id
}

pub fn payables() -> Reply { manager().get("/buildings/1/payables") }

// Each open bill's id, and what's left to pay on it.
pub fn open_bills() -> List<Text> {
  shown = payables()
  var found = List<Text>()
  for at in 0..shown.int_at("utilities.size") {
    for i in 0..shown.int_at("utilities.{at}.open_bills.size") {
      bill = "utilities.{at}.open_bills.{i}"
      found.push("{shown.int_at("{bill}.bill_id")}: {shown.json_at("{bill}.left_to_pay")}")
    }
  }

  found
}

fn sums(at: Int) -> List<Text> {
  shown = payables()
  ["to_pay", "credit", "net"].map(name => shown.json_at("utilities.{at}.{name}"))
}

test "a utility is owed its open bills, less its credits" {
  with_usual_start(() => {
    expect sums(0) == ["420.00", "300.00", "120.00"]
    expect open_bills() == ["2: -300.00", "3: 420.00"]

    reported = manager().get("/buildings/1/report").json_at("open_bills.0")
    expect payables().json_at("utilities.0.open_bills.0")
      == reported.trim_suffix("}") + `,"number":"No. 04-10","issued_on":"2026-04-10","held_by":[]}`
  })
}

test "utilities come in order of id and bills in order of issue, and pending ones don't count" {
  at_headquarters(() => {
    _ = (overpay_rival(), approved(april()), may().enter())
    expect sums(0) == ["420.00", "0.00", "420.00"] and sums(1) == ["0.00", "90.00", "-90.00"]
    expect [0, 1].map(at => payables().int_at("utilities.{at}.utility_id")) == [1, 2]
    expect [0, 1].map(at => payables().json_at("utilities.{at}.pending_bills")) == ["[3]", "[]"]

    _ = approved(draft("04-03", [actual("03-01", "03-31", 7)]))
    _ = draft("03-03", [actual("02-01", "02-28", 8)]).enter()
    expect open_bills() == ["4: 7.00", "2: 420.00", "1: -90.00"]
    expect payables().json_at("utilities.0.pending_bills") == "[5,3]"
  })
}

test "a utility is only listed while it has an open or a pending bill in that building" {
  at_headquarters(() => {
    _ = (pay(approved(april()), 420), may().enter())
    expect payables().json_at("utilities.0")
      == `{"utility_id":1,"pending_bills":[2],"open_bills":[],"to_pay":0.00,"credit":0.00,"net":0.00}`

    expect manager().get("/buildings/2/payables").status() == 404
    add_depot()
    expect manager().get("/buildings/2/payables").json_at("utilities") == "[]"

    _ = manager().post("/bills/2/reject", "")
    expect hire("cal", "clerk").get("/buildings/1/payables").json_at("utilities") == "[]"
  })
}
