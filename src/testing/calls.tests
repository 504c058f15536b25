// What a scene asks of the server, and short forms of its answers. These act as the manager, on
// building 1.
import json { Json }
import server/scenarios { Reply }
import server/test_db
import ../bills { Charge }
import ../values { Day, Money }
import ./drafts { Draft, actual, april, draft, estimate, in_2026 }
import ./server { add_annex, at_headquarters, manager }

// The status, and for a refusal its code and the ids in its message.
pub fn summary(reply: Reply) -> Text {
  if reply.status() == 201 { return "201" }
  ids = reply.text_at("error").words().filter(word => word.to_int() is not none)
  "{reply.status()} {reply.text_at("code")} {ids.join(" ")}".trim()
}

pub fn enter_reading(day: Str, value: Int) -> Reply {
  manager().put("/meters/1/readings/{day}", "\{\"value\":{value}}")
}

// ## Deciding on a bill

pub fn preview_bill(id: Int) -> Reply { manager().get("/bills/{id}/preview") }
pub fn approve_bill(id: Int) -> Reply { manager().post("/bills/{id}/approve", "") }
pub fn reject_bill(id: Int) -> Reply { manager().post("/bills/{id}/reject", "") }

// Enters a bill and approves it, and returns its id.
pub fn approved(bill: Draft) -> Int {
  id = bill.enter()
  expect approve_bill(id).status() == 200
  id
}

pub fn rejected(id: Int) -> Int {
  expect reject_bill(id).status() == 204
  id
}

pub fn bills_that_stand() -> List<Text> {
  test_db.rows("select distinct bill_id from line where stands order by 1")
    .filter_map(row => row[0])
}

// ## Paying

pub fn payment(amount: Money, reference: Str) -> Text {
  "\{\"amount\":{amount},\"paid_on\":\"2026-12-31\",\"reference\":\"{reference}\"}"
}

pub fn pay(bill_id: Int, amount: Money, reference: Str = "check 1") -> Reply {
  manager().post("/bills/{bill_id}/payments", payment(amount, reference))
}

pub data Check is Json {
  utility_id: Int = 1,
  amount: Money,
  paid_on: Day = in_2026("12-30"),
  reference: Text = "check 7",
  bills: List<Int>? = none,
}

pub fn Check.send(self, building_id: Int = 1) -> Reply {
  manager().post("/buildings/{building_id}/settlements", json.encode(self))
}

// Each part's bill and amount.
pub fn parts_in(reply: Reply) -> List<Text> {
  List.filled_by(reply.int_at("parts.size"), at => {
    "{reply.int_at("parts.{at}.bill_id")}: {reply.json_at("parts.{at}.amount")}"
  })
}

pub const bounce_body: Str = `{"reversed_on":"2026-12-31"}`

pub fn bounce(id: Int) -> Reply { manager().post("/settlements/{id}/reverse", bounce_body) }

// ## What's left to pay

pub fn left_to_pay(ids: [Int]) -> List<Text> {
  ids.map(id => manager().get("/bills/{id}/balance").json_at("left_to_pay"))
}

pub fn reported(name: Str) -> Text { manager().get("/buildings/1/report").json_at(name) }
pub fn payables() -> Reply { manager().get("/buildings/1/payables") }

// The payables' open bills, as "id: left to pay".
pub fn open_bills() -> List<Text> {
  shown = payables()
  var found = List<Text>()
  for at in 0..shown.int_at("utilities.size") {
    for i in 0..shown.int_at("utilities.{at}.open_bills.size") {
      bill = "utilities.{at}.open_bills.{i}"
      found.push("{shown.int_at("{bill}.bill_id")}: {shown.json_at("{bill}.left_to_pay")}")
    }
  }

  found
}

// ## Where the payables and the settlements start from

// Gives utility 2 a bill for another meter, which holds a credit of 90.00.
pub fn overpay_rival() -> Int {
  add_annex()
  line = Charge { ..actual("01-01", "01-31", 10), meter_id: 2 }
  id = approved(Draft { ..draft("02-03", [line]), utility_id: 2 })
  expect pay(id, 100).status() == 201
  id
}

// Bill 1 is an estimate that was paid. Its rebill, 2, holds a credit of 300.00, and 3 is April's.
pub fn with_usual_start(scene: fn()) {
  at_headquarters(() => {
    _ = pay(approved(draft("04-03", [estimate("01-01", "03-31", 1500)])), 1500)
    _ = approved(Draft { ..draft("04-10", [actual("01-01", "03-31", 1200)]), cancels: [1] })
    _ = approved(april())
    scene()
  })
}
