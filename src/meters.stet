// A meter is a point of supply in a building. It keeps its id and its history when the device there
// is replaced.
import error
import json { Json }
import sql { Row }
import server/db { Page, Tx }
import server/http { Created, SignedIn }
import server/row_ids { Id }
import server/verbs { Verbs }
import ./access { Facilities, Meters }
import ./buildings
import ./dials { Dial, Digits, Multiplier, Position }
import ./readings { Confirmed }
import ./values { Day, Kind, Name, Paging }

pub fn add_routes(edit router: http.Router<Text>) {
  router.query("GET /buildings/:id/meters", list)
  router.change("POST /buildings/:id/meters", add)
  router.query("GET /meters/:id", show)
  router.change("PUT /meters/:id", correct)
}

pub data Device is Json, Row {
  serial: Name,
  digits: Digits,
  multiplier: Multiplier = 1,
  start: Position,
}

pub fn Device.dial(self) -> Dial {
  Dial { digits: @digits, multiplier: @multiplier, start: @start }
}

pub data Meter is Json, Row {
  id: Id<Meters>,
  building_id: Int,
  name: Name,
  unit: Name,
  charges: List<Kind>,  // The kinds that should be billed for each of its days.
  first_day: Day,
  last_day: Day?,
  device: Device,  // The one that was there on the first day.
}

pub Meter is row_ids.Searchable { skip device }

pub fn Meter.serves(self, first: Day, last: Day) -> Bool {
  @first_day <= first and last <= (@last_day else last)
}

pub fn find(edit tx: Tx, id: Int) -> Meter { error.found(tx.find<Meter>(access.meters(), id)) }

// Changes to one meter and its readings take turns, since each is checked against the rest.
pub fn lock(staff: Facilities, edit tx: Tx, id: Int) -> Meter {
  error.found(tx.find_for_update<Meter>(access.editable_meters(staff), id))
}

fn show(_: SignedIn<Text>, edit tx: Tx, id: Int) -> Meter { find(edit tx, id) }

fn list(_: SignedIn<Text>, edit tx: Tx, id: Int, paging: Paging) -> Page<Meter> {
  _ = buildings.find(edit tx, id)
  tx.page<Meter>(access.meters().where("building_id = {id}"), "id", paging.page())
}

type Charges = List<Kind>
  where not it.is_empty() and Set.of(it).size == it.size, "must list one or more kinds, each once"

data Details is Json {
  name: Name,
  unit: Name,
  charges: Charges = [:supply],
  first_day: Day,
  last_day: Day? = none,
  device: Device,
}

fn Details.validate(self) {
  if @last_day is some(last_day) and last_day < @first_day {
    fail error.bad_request("last_day is before first_day")
  }

  _ = dials.steps(@device.dial(), @first_day.day_number(), []) catch _ {
    fail error.bad_request("the device's start has more digits than its dial")
  }
}

fn add(staff: Facilities, edit tx: Tx, id: Int, new: Details) -> Created<Meter> {
  _ = buildings.find(edit tx, id)
  new.validate()
  added = tx.execute_one<Meter>("""
    insert into {access.editable_meters(staff)}
      (building_id, name, unit, charges, first_day, last_day, serial, digits, multiplier, start)
    values (
      {id}, {new.name}, {new.unit}, {new.charges}::text[], {new.first_day}, {new.last_day},
      {new.device.serial}, {new.device.digits}, {new.device.multiplier}, {new.device.start})
    on conflict (building_id, name) do nothing returning *
    """)
  Created(added else fail error.conflict("a meter there has that name", code: "name_taken"))
}

// This is also how a meter is retired, by giving it a last day.
fn correct(staff: Facilities, edit tx: Tx, id: Int, new: Details, confirmed: Confirmed) -> Meter {
  claim before readings.check_against(_, was, _, _) {
    any lock(_, _, _) returned locked { locked.id == was.id }
  }

  before = lock(staff, edit tx, id)
  new.validate()
  Details { name, unit, charges, first_day, last_day, device } = new
  after = Meter { ..copy before, name, unit, charges, first_day, last_day, device }
  readings.check_against(edit tx, before, after, confirmed)
  tx.save(access.editable_meters(staff), before, after)
  after
}
