// The companies that send bills.
import error
import json { Json }
import sql { Row }
import server/db { Page, Tx }
import server/http { Created }
import server/row_ids { Id }
import server/verbs { Verbs }
import ./access { Clerk, Utilities }
import ./values { Name, Paging }

pub fn add_routes(edit router: http.Router<Text>) {
  router.read("GET /utilities", list)
  router.change("POST /utilities", add)
}

pub data Utility is Json, Row { id: Id<Utilities>, name: Text }

fn list(clerk: Clerk, paging: Paging) -> Page<Utility> {
  db.page<Utility>(access.utilities(clerk), "id", paging.page())
}

pub fn find(clerk: Clerk, edit tx: Tx, id: Int) -> Utility {
  error.found(tx.find<Utility>(access.utilities(clerk), id))
}

data NewUtility is Json { name: Name }

fn add(clerk: Clerk, edit tx: Tx, new: NewUtility) -> Created<Utility> {
  added = tx.execute_one<Utility>("""
    insert into {access.utilities(clerk)} (name) values ({new.name})
    on conflict (name) do nothing returning *
    """)
  Created(added else fail error.conflict("a utility has that name", code: "name_taken"))
}
