// The facilities team's own readings. A replacement is a reading that also names the new device.
import error
import json { AsText, Json }
import sql { Row }
import time { Date }
import server/db { Tx }
import server/http { SignedIn }
import server/verbs { Verbs }
import ./access { Facilities }
import ./dials { Position, Step }
import ./meters { Device, Meter }
import ./values { Day }

pub fn add_routes(edit router: http.Router<Text>) {
  router.query("GET /meters/:id/readings", list)
  router.change("PUT /meters/:id/readings/:day", put_reading)
  router.change("PUT /meters/:id/replacements/:day", put_replacement)
  router.change("DELETE /meters/:id/readings/:day", remove)
}

data Reading is Row { day: Day, value: Position, new_device: AsText<Device>?, entered_by: Int }

fn load(edit tx: Tx, meter: Meter) -> List<Reading> {
  tx.all<Reading>("select * from {access.readings()} where meter_id = {meter.id} order by day")
}

// Fails with 409 if the readings can't be this meter's.
fn measure(meter: Meter, readings: [Reading]) -> List<Step> {
  for reading in readings {
    // The reading that ends the last day is taken on the morning after it.
    is_late = meter.last_day is some(last_day) and time.days_between(last_day, reading.day) > 1
    if reading.day <= meter.first_day or is_late {
      fail error.conflict("a reading would be outside the meter's days", code: "outside_service")
    }
  }

  taken = readings.map(reading => dials.Reading {
    day: reading.day.day_number(),
    value: reading.value,
    new_dial: reading.new_device.map(device => device.value.dial()),
  })

  dials.steps(meter.device.dial(), meter.first_day.day_number(), taken) catch e {
    refusal = error.conflict("has more digits than its dial", code: "too_many_digits")
    fail error.with_field(refusal, "readings.{Date.from_day_number(e.day)}")
  }
}

pub fn steps_of(edit tx: Tx, meter: Meter) -> List<Step> { measure(meter, load(edit tx, meter)) }

pub data Confirmed is http.Query { confirm_rollover: Bool = false }

fn check_rollover(before: [Step], after: [Step], confirmed: Confirmed) {
  if dials.adds_doubtful_rollover(before, after) and not confirmed.confirm_rollover {
    fail error.conflict(
      "the dial would have gone back or nearly all the way round: check the readings, enter a replacement, or send confirm_rollover=true",
      code: "doubtful_rollover",
    )
  }
}

// Fails unless a meter's readings still make sense once its details are corrected.
pub fn check_against(edit tx: Tx, before: Meter, after: Meter, confirmed: Confirmed) {
  readings = load(edit tx, before)
  check_rollover(measure(before, readings), measure(after, readings), confirmed)
}

data Shown is Json {
  day: Day,
  value: Position,
  new_device: Device?,
  used: Int,  // In the meter's unit, since the reading before.
  rolled_over: Bool,
  entered_by: Int,
}

data Listing is Json { items: List<Shown> }

fn list(_: SignedIn<Text>, edit tx: Tx, id: Int) -> Listing {
  meter = meters.find(edit tx, id)
  readings = load(edit tx, meter)
  steps = measure(meter, readings)
  Listing {
    items: List.filled_by(readings.size, i => Shown {
      day: readings[i].day,
      value: readings[i].value,
      new_device: readings[i].new_device.map(device => device.value),
      used: steps[i].used,
      rolled_over: steps[i].rolls_over,
      entered_by: readings[i].entered_by,
    }),
  }
}

data NewReading is Json { value: Position }

fn put_reading(
  staff: Facilities,
  edit tx: Tx,
  id: Int,
  day: Day,
  new: NewReading,
  confirmed: Confirmed,
) {
  reading = Reading { day, value: new.value, new_device: none, entered_by: staff.account_id }
  put(staff, edit tx, id, reading, confirmed)
}

data Replacement is Json { final_value: Position, new_device: Device }

fn put_replacement(
  staff: Facilities,
  edit tx: Tx,
  id: Int,
  day: Day,
  new: Replacement,
  confirmed: Confirmed,
) {
  new_device = AsText(new.new_device)
  reading = Reading { day, value: new.final_value, new_device, entered_by: staff.account_id }
  put(staff, edit tx, id, reading, confirmed)
}

// Enters a day's reading, or corrects it.
fn put(staff: Facilities, edit tx: Tx, id: Int, new: Reading, confirmed: Confirmed) {
  // The readings that it's checked against are read under their meter's lock.
  claim before load(_, loaded) {
    any meters.lock(_, _, _) returned locked { locked.id == loaded.id }
  }

  meter = meters.lock(staff, edit tx, id)
  if values.is_future(new.day) { fail error.bad_request("that day hasn't come yet") }

  before = load(edit tx, meter)
  if new.new_device is none and before.any(it => it.day == new.day and it.new_device is not none) {
    fail error.conflict("the device was replaced that day", code: "replaced_that_day")
  }

  after = before.filter(it => it.day < new.day) + [copy new] + before.filter(it => it.day > new.day)
  check_rollover(measure(meter, before), measure(meter, after), confirmed)
  tx.execute("""
    insert into {access.editable_readings(staff)} (meter_id, day, value, new_device, entered_by)
    values ({id}, {new.day}, {new.value}, {new.new_device}, {new.entered_by})
    on conflict (meter_id, day) do update
    set value = excluded.value, new_device = excluded.new_device, entered_by = excluded.entered_by
    """)
}

fn remove(staff: Facilities, edit tx: Tx, id: Int, day: Day, confirmed: Confirmed) {
  // The readings that it's checked against are read under their meter's lock.
  claim before load(_, loaded) {
    any meters.lock(_, _, _) returned locked { locked.id == loaded.id }
  }

  meter = meters.lock(staff, edit tx, id)
  before = load(edit tx, meter)
  after = before.filter(reading => reading.day != day)
  check_rollover(measure(meter, before), measure(meter, after), confirmed)
  tx.must_change(
    "delete from {access.editable_readings(staff)} where meter_id = {id} and day = {day}"
  )
}
