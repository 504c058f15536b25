// The buildings that meters and bills belong to.
import error
import json { Json }
import sql { Row }
import server/db { Page, Tx }
import server/http { Created, SignedIn }
import server/row_ids { Id }
import server/verbs { Verbs }
import ./access { Buildings, Clerk, Manager }
import ./values { Name, Paging }

pub fn add_routes(edit router: http.Router<Text>) {
  router.read("GET /buildings", list)
  router.change("POST /buildings", add)
}

pub data Building is Json, Row { id: Id<Buildings>, name: Text }

fn list(_: SignedIn<Text>, paging: Paging) -> Page<Building> {
  db.page<Building>(access.buildings(), "id", paging.page())
}

data NewBuilding is Json { name: Name }

fn add(manager: Manager, edit tx: Tx, new: NewBuilding) -> Created<Building> {
  added = tx.execute_one<Building>("""
    insert into {access.editable_buildings(manager)} (name) values ({new.name})
    on conflict (name) do nothing returning *
    """)
  Created(added else fail error.conflict("a building has that name", code: "name_taken"))
}

// Changes to one building's bills and payments take turns, since each is checked against the rest.
pub fn lock(clerk: Clerk, edit tx: Tx, id: Int) {
  _ = error.found(tx.find_for_update<Building>(access.lockable_buildings(clerk), id))
}

pub fn find(edit tx: Tx, id: Int) -> Building {
  error.found(tx.find<Building>(access.buildings(), id))
}
