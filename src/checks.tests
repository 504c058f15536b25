import keys
import server/scenarios { Reply }
import ./testing/calls { enter_reading }
import ./testing/drafts { Draft, actual, draft }
import ./testing/server { add_annex, at_headquarters, fake_keys, main_meter, manager }
import ./values { Kind }

with scenarios
with Keys, keys.KeyChecks = fake_keys()

fn checks_of(id: Int) -> Reply { manager().get("/bills/{id}/checks") }

test "a bill with a rate change is checked across a rollover, as readings come in" {
  at_headquarters(() => {
    id = draft("02-03", [
      Charge { ..actual("01-01", "01-10", 100), quantity: 1000, rate: 0.10 },
      Charge { ..actual("01-11", "01-31", 252), quantity: 2100, rate: 0.12 },
      Charge { ..actual("01-01", "01-31", 31), kind: :service, quantity: 31, rate: 1 },
    ]).enter()
    expect checks_of(id).text_at("meters.0.runs.0.verdict") == "unknown"

    _ = enter_reading("2026-02-01", 2100)
    expect checks_of(id).int_at("meters.0.runs.size") == 1
    expect checks_of(id).text_at("meters.0.runs.0.verdict") == "matches"
    expect checks_of(id).json_at("needs_a_look") == "false"

    // Most of it was used before the rate went up.
    _ = enter_reading("2026-01-11", 1000)
    expect checks_of(id).text_at("meters.0.runs.0.parts.1.verdict") == "too_high"
    expect checks_of(id).json_at("needs_a_look") == "true"
  })
}

test "each line is checked against its own meter's readings" {
  at_headquarters(() => {
    add_annex()
    _ = enter_reading("2026-02-01", 99_100)
    _ = manager().put("/meters/2/readings/2026-02-01", `{"value":99700}`)
    line = Charge { ..actual("01-01", "01-31", 10), quantity: 100 }
    shown = checks_of(draft("02-03", [line, Charge { ..line, meter_id: 2 }]).enter())
    expect [0, 1].map(i => shown.text_at("meters.{i}.runs.0.verdict")) == ["matches", "too_low"]
    expect shown.json_at("needs_a_look") == "true"
  })
}

test "a wrong price is pointed out, and so is a charge for a retired meter" {
  at_headquarters(() => {
    dear = Charge { ..actual("01-01", "01-31", 101), quantity: 1000, rate: 0.10 }
    mispriced = draft("02-03", [dear]).enter()
    expect checks_of(mispriced).json_at("meters.0.mispriced_lines") == "[1]"

    _ = manager().put("/meters/1", main_meter.replace(`"unit"`, `"last_day":"2026-01-31","unit"`))
    late = draft("03-03", [actual("01-01", "01-31", 1), actual("02-01", "02-01", 1)]).enter()
    expect checks_of(late).json_at("meters.0.lines_outside_service") == "[3]"
    expect [mispriced, late].all(id => checks_of(id).json_at("needs_a_look") == "true")
  })
}

test "a loaded line needs a look, in each kind that's metered and no other" {
  at_headquarters(() => {
    _ = enter_reading("2026-01-31", 2000)
    for kind in Kind.all {
      lines = [
        Charge { ..actual("01-01", "01-15", 100), kind, quantity: 1000, rate: 0.10 },
        Charge { ..actual("01-16", "01-30", 400), kind, quantity: 2000, rate: 0.20 },
      ]
      shown = checks_of(Draft { ..draft("02-03", lines), number: kind.name }.enter())
      is_checked = kind is :supply | :delivery | :sewer
      expect shown.json_at("needs_a_look") == "{is_checked}"
      if is_checked {
        expect shown.text_at("meters.0.runs.0.verdict") == "matches"
        expect [0, 1].map(i => shown.json_at("meters.0.runs.0.parts.{i}.is_loaded"))
          == ["false", "true"]
      }
    }
  })
}
