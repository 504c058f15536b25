import keys
import server/scenarios
import ./testing/calls {
  approved, open_bills, overpay_rival, pay, payables, reject_bill, reported, with_usual_start,
}
import ./testing/drafts { actual, april, draft, may }
import ./testing/server { add_depot, at_headquarters, fake_keys, hire, manager }

with scenarios
with Keys, keys.KeyChecks = fake_keys()

fn sums(at: Int) -> List<Text> {
  shown = payables()
  ["to_pay", "credit", "net"].map(name => shown.json_at("utilities.{at}.{name}"))
}

test "a utility is owed its open bills, less its credits" {
  with_usual_start(() => {
    expect sums(0) == ["420.00", "300.00", "120.00"]
    expect open_bills() == ["2: -300.00", "3: 420.00"]

    in_report = reported("open_bills.0")
    expect payables().json_at("utilities.0.open_bills.0")
      == in_report.trim_suffix("}") + `,"number":"No. 04-10","issued_on":"2026-04-10","held_by":[]}`
  })
}

test "utilities come in order of id and bills in order of issue, and pending ones don't count" {
  at_headquarters(() => {
    _ = (overpay_rival(), approved(april()), may().enter())
    expect sums(0) == ["420.00", "0.00", "420.00"] and sums(1) == ["0.00", "90.00", "-90.00"]
    expect [0, 1].map(at => payables().int_at("utilities.{at}.utility_id")) == [1, 2]
    expect [0, 1].map(at => payables().json_at("utilities.{at}.pending_bills")) == ["[3]", "[]"]

    _ = approved(draft("04-03", [actual("03-01", "03-31", 7)]))
    _ = draft("03-03", [actual("02-01", "02-28", 8)]).enter()
    expect open_bills() == ["4: 7.00", "2: 420.00", "1: -90.00"]
    expect payables().json_at("utilities.0.pending_bills") == "[5,3]"
  })
}

test "a utility is only listed while it has an open or a pending bill in that building" {
  at_headquarters(() => {
    _ = (pay(approved(april()), 420), may().enter())
    expect payables().json_at("utilities.0")
      == `{"utility_id":1,"pending_bills":[2],"open_bills":[],"to_pay":0.00,"credit":0.00,"net":0.00}`

    expect manager().get("/buildings/2/payables").status() == 404
    add_depot()
    expect manager().get("/buildings/2/payables").json_at("utilities") == "[]"

    _ = reject_bill(2)
    expect hire("cal", "clerk").get("/buildings/1/payables").json_at("utilities") == "[]"
  })
}
