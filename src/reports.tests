import keys
import server/scenarios { Reply }
import ./bills { Charge }
import ./testing/calls { approved, pay, reject_bill, reported }
import ./testing/drafts {
  Draft, actual, draft, february_estimate, january_estimate, notice, quarter,
}
import ./testing/server {
  add_annex, add_depot, add_metered_depot, at_headquarters, fake_keys, hire, main_meter, manager,
}

with scenarios
with Keys, keys.KeyChecks = fake_keys()

fn first_quarter() -> Reply { manager().get("/buildings/1/report?through=2026-03-31") }

fn periods(shown: Reply, list: Str) -> List<Text> {
  List.filled_by(Size(shown.int_at("{list}.size")), i => {
    ["kind", "period.first_day", "period.last_day"]
      .map(field => shown.text_at("{list}.{i}.{field}"))
      .join(" ")
  })
}

test "unbilled days are found for each kind that a meter should have, while it's in service" {
  at_headquarters(() => {
    expect periods(manager().get("/buildings/1/report"), "unbilled")
      == ["supply 2026-01-01 2027-02-28"]
    expect periods(manager().get("/buildings/1/report?through=2025-12-31"), "unbilled") == []

    _ = approved(february_estimate())
    changes = `"charges":["supply","delivery"],"last_day":"2026-03-10","unit"`
    _ = manager().put("/meters/1", main_meter.replace(`"unit"`, changes))
    expect periods(first_quarter(), "unbilled") == [
      "supply 2026-01-01 2026-01-31",
      "supply 2026-03-01 2026-03-10",
      "delivery 2026-01-01 2026-03-10",
    ]
  })
}

test "a pending bill can bill a day twice, but a pending rebill doesn't" {
  at_headquarters(() => {
    _ = (approved(january_estimate()), february_estimate().enter(), quarter().enter())
    expect periods(first_quarter(), "billed_twice") == []
      and periods(first_quarter(), "unbilled") == []

    april = draft("05-03", [actual("03-30", "04-30", 90)]).enter()
    expect periods(first_quarter(), "billed_twice") == ["supply 2026-03-30 2026-03-31"]
    expect first_quarter().json_at("billed_twice.0.bill_ids") == "[3,4]"
    expect first_quarter().json_at("pending_bills") == "[2,3,4]"

    _ = reject_bill(april)
    expect periods(first_quarter(), "billed_twice") == []
  })
}

test "pending bills are taken in order of issue, and not of entry" {
  at_headquarters(() => {
    rebill = quarter().enter()
    _ = (notice("05-01", [rebill]).enter(), january_estimate().enter())
    expect first_quarter().json_at("pending_bills") == "[3,1,2]"
    expect periods(first_quarter(), "unbilled") == ["supply 2026-01-01 2026-03-31"]
  })
}

test "the days that a cancellation doesn't bill again are unbilled" {
  at_headquarters(() => {
    add_annex()
    annex = Charge { ..actual("01-01", "03-31", 5), meter_id: 2 }
    _ = Draft { ..draft("05-01", [annex]), cancels: [approved(quarter())] }.enter()
    expect periods(first_quarter(), "unbilled") == ["supply 2026-01-01 2026-03-31"]
    expect first_quarter().int_at("unbilled.0.meter_id") == 1
  })
}

test "the balance counts what stands and all that was paid, for one building" {
  at_headquarters(() => {
    _ = (
      pay(approved(january_estimate()), 150),
      pay(approved(february_estimate()), 150),
      approved(quarter()),
    )
    _ = approved(Draft { ..draft("05-03", [actual("04-01", "04-30", 80.25)]), utility_id: 2 })
    _ = draft("06-03", [actual("05-01", "05-31", 999)]).enter()

    shown = first_quarter()
    expect shown.json_at("balance") == `{"owed":350.25,"paid":300.00,"left_to_pay":50.25}`
    expect [0, 1].map(i => shown.json_at("by_utility.{i}.balance.left_to_pay"))
      == ["-30.00", "80.25"]
    expect shown.json_at("by_utility.1")
      == `{"utility_id":2,"balance":{"owed":80.25,"paid":0.00,"left_to_pay":80.25}}`
    expect shown.int_at("open_bills.size") == 2 and shown.int_at("open_bills.0.bill_id") == 3

    add_depot()
    expect manager().get("/buildings/2/report").json_at("balance.owed") == "0.00"
    expect hire("cal", "clerk").get("/buildings/1/report").status() == 403
  })
}

test "a report has all of its own building's bills and meters, and none of another's" {
  at_headquarters(() => {
    _ = (pay(approved(january_estimate()), 60), february_estimate().enter())
    before = first_quarter().body

    _ = add_metered_depot()
    march = Charge { ..actual("03-01", "03-31", 7), meter_id: 2 }
    _ = pay(approved(Draft { ..draft("04-03", [march]), building_id: 2 }), 2)
    _ = Draft { ..draft("04-04", [march]), building_id: 2 }.enter()
    expect first_quarter().body == before

    depot = manager().get("/buildings/2/report?through=2026-03-31")
    expect depot.json_at("balance") == `{"owed":7.00,"paid":2.00,"left_to_pay":5.00}`
    expect depot.json_at("pending_bills") == "[4]"
    expect periods(depot, "unbilled") == ["supply 2026-01-01 2026-02-28"]
    expect periods(depot, "billed_twice") == ["supply 2026-03-01 2026-03-31"]
  })
}

test "a meter's history has its lines in order of day, with what became of each" {
  at_headquarters(() => {
    _ = (approved(february_estimate()), approved(quarter()))
    _ = reject_bill(january_estimate().enter())
    shown = manager().get("/meters/1/history")
    expect shown.int_at("items.size") == 2 and shown.json_at("items.0.stands") == "true"
    expect shown.int_at("items.1.superseded_by") == 2
    expect shown.text_at("items.1.reason") == "estimate_replaced"
  })
}

test "a meter's history comes a page at a time, and has pending lines too" {
  at_headquarters(() => {
    _ = draft("04-03", [actual("03-01", "03-31", 90)]).enter()
    _ = (approved(january_estimate()), approved(draft("02-19", [actual("01-01", "01-31", 110)])))

    path = "/meters/1/history?limit=1"
    var pages: List<Reply> = [manager().get(path)]
    for at in 0..2 {
      pages.push(manager().get("{path}&after={pages[at].text_at("next")}"))
    }

    expect pages.all(page => page.int_at("items.size") == 1) and not pages[2].contains(`"next":"`)
    expect pages.map(page => page.int_at("items.0.bill_id")) == [2, 3, 1]
    expect pages.map(page => page.json_at("items.0.stands")) == ["false", "true", "false"]
    expect pages[2].text_at("items.0.bill_status") == "pending"
  })
}

test "a payment on a pending bill counts at once, for its own building and utility" {
  at_headquarters(() => {
    add_depot()
    _ = (approved(january_estimate()), pay(february_estimate().enter(), 30))
    rivals = Draft { ..draft("04-03", [actual("03-01", "03-31", 9)]), utility_id: 2 }.enter()
    expect first_quarter().int_at("by_utility.size") == 1

    _ = pay(rivals, 7)
    shown = first_quarter()
    expect shown.json_at("balance") == `{"owed":100.00,"paid":37.00,"left_to_pay":63.00}`
    expect shown.json_at("by_utility")
      == `[{"utility_id":1,"balance":{"owed":100.00,"paid":30.00,"left_to_pay":70.00}},`
        + `{"utility_id":2,"balance":{"owed":0.00,"paid":7.00,"left_to_pay":-7.00}}]`
    expect shown.int_at("open_bills.size") == 1 and shown.json_at("pending_bills") == "[2,3]"
    expect manager().get("/buildings/2/report").json_at("balance.paid") == "0.00"
  })
}

test "utilities with only pending bills come in order of id, unless their payments add up to zero" {
  at_headquarters(() => {
    _ = pay(Draft { ..january_estimate(), utility_id: 2 }.enter(), 7)
    _ = pay(february_estimate().enter(), 30)
    expect [0, 1].map(at => reported("by_utility.{at}.utility_id")) == ["1", "2"]

    _ = pay(quarter().enter(), -30)
    expect reported("by_utility")
      == `[{"utility_id":2,"balance":{"owed":0.00,"paid":7.00,"left_to_pay":-7.00}}]`
  })
}
