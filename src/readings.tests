import keys
import tasks
import server/scenarios { Reply }
import ./testing/calls { enter_reading }
import ./testing/server {
  add_annex, add_headquarters, fake_keys, hire, main_meter, manager, with_server,
}

with scenarios
with Keys, keys.KeyChecks = fake_keys()

const smaller_dial: Str = `{"serial":"B2","digits":4,"multiplier":10,"start":3}`

fn replace_device(day: Str, final_value: Int, device: Str = smaller_dial) -> Reply {
  body = "\{\"final_value\":{final_value},\"new_device\":{device}}"
  manager().put("/meters/1/replacements/{day}", body)
}

fn used() -> List<Int> {
  listed = manager().get("/meters/1/readings")
  List.filled_by(Size(listed.int_at("items.size")), i => listed.int_at("items.{i}.used"))
}

test "readings are measured in order of day, across a rollover and a replacement" {
  with_server(() => {
    add_headquarters()
    expect enter_reading("2026-03-01", 400).status() == 204
    expect enter_reading("2026-02-01", 99_700).status() == 204
    expect replace_device("2026-03-10", 650).status() == 204
    expect enter_reading("2026-04-01", 53).status() == 204
    expect used() == [700, 700, 250, 500]
    expect manager().get("/meters/1/readings").json_at("items.1.rolled_over") == "true"
    expect hire("cal", "clerk").put("/meters/1/readings/2026-05-01", `{"value":60}`).status() == 403
  })
}

test "a reading that goes backward is refused until it's confirmed as a rollover" {
  with_server(() => {
    add_headquarters()
    expect enter_reading("2026-02-01", 98_000).text_at("code") == "doubtful_rollover"
    expect used() == []
    expect enter_reading("2026-02-01?confirm_rollover=true", 98_000).status() == 204
    expect used() == [99_000]
    expect enter_reading("2026-02-01", 99_800).status() == 204
    expect used() == [800]
  })
}

test "a reading has to fit the meter's dial and its days" {
  with_server(() => {
    add_headquarters()
    expect enter_reading("2026-02-01", 100_000).text_at("code") == "too_many_digits"
    expect enter_reading("2026-01-01", 99_500).text_at("code") == "outside_service"
    expect enter_reading("2027-03-03", 99_500).status() == 400
    expect enter_reading("2026-02-01", -1).status() == 400

    // The new dial has four digits, so it can't be the one that was read in February.
    expect enter_reading("2026-02-01", 99_500).status() == 204
    refused = replace_device("2026-01-15", 99_200)
    expect refused.text_at("code") == "too_many_digits"
    expect refused.text_at("field") == "readings.2026-02-01"
  })
}

test "a replacement isn't lost by accident" {
  with_server(() => {
    add_headquarters()
    _ = enter_reading("2026-02-01", 5_000)
    _ = replace_device("2026-02-10", 5_100)
    _ = enter_reading("2026-03-01", 13)
    expect enter_reading("2026-02-10", 5_100).text_at("code") == "replaced_that_day"
    expect manager().delete("/meters/1/readings/2026-02-10").text_at("code") == "doubtful_rollover"
    expect replace_device("2026-02-10", 5_200).status() == 204
    expect manager().delete("/meters/1/readings/2026-02-01").status() == 204
    expect manager().delete("/meters/1/readings/2026-02-01").status() == 404
    expect used() == [6_200, 100]
  })
}

// Puts in another dial of five digits, which starts at 0.
fn replace_with_same_dial(day: Str, final_value: Int) -> Reply {
  replace_device(day, final_value, `{"serial":"B2","digits":5,"start":0}`)
}

test "a replacement whose final value goes backward is refused until it's confirmed" {
  with_server(() => {
    add_headquarters()
    expect replace_with_same_dial("2026-02-01", 98_000).text_at("code") == "doubtful_rollover"
    expect replace_with_same_dial("2026-02-01?confirm_rollover=true", 98_000).status() == 204
    expect enter_reading("2026-03-01", 40).status() == 204
    expect used() == [99_000, 40]
  })
}

test "a replacement is removed if the rollover that this leaves is confirmed" {
  with_server(() => {
    add_headquarters()
    expect manager().put("/meters/1", main_meter.replace("99000", "0")).status() == 200
    _ = (enter_reading("2026-02-01", 5_000), replace_with_same_dial("2026-02-10", 5_100))
    _ = enter_reading("2026-03-01", 13)

    path = "/meters/1/readings/2026-02-10"
    expect manager().delete(path).text_at("code") == "doubtful_rollover"
    expect manager().delete("{path}?confirm_rollover=true").status() == 204
    expect used() == [5_000, 95_013]
  })
}

test "a meter is corrected or retired only if its readings still fit" {
  with_server(() => {
    add_headquarters()
    _ = enter_reading("2026-02-01", 99_500)
    for (was, now, code) in [
      (`"digits":5,"start":99000`, `"digits":4,"start":9000`, "too_many_digits"),
      ("99000", "99600", "doubtful_rollover"),
      (`"unit"`, `"last_day":"2026-01-30","unit"`, "outside_service"),
    ] {
      expect manager().put("/meters/1", main_meter.replace(was, now)).text_at("code") == code
    }

    retired =
      main_meter.replace(`"unit"`, `"last_day":"2026-01-31","unit"`).replace("99000", "99100")
    expect manager().put("/meters/1", retired).text_at("last_day") == "2026-01-31"
    expect used() == [400]

    add_annex()
    expect manager().put("/meters/2", main_meter).status() == 409
  })
}

test "of two readings at once that contradict each other, one is refused" {
  with_server(() => {
    add_headquarters()

    // Otherwise one would finish while the other was still connecting to the database.
    _ = tasks.map_index(4, _ => manager().get("/meters/1/readings"))
    sent = [("2026-02-01", 99_600), ("2026-03-01", 99_300)]
    statuses = simulate(
      only: [],
      () => tasks.map_index(2, i => enter_reading(sent[i].0, sent[i].1).status()),
    )
    expect statuses.sorted() == [204, 409]
  })
}
