// The owner invites a neighbor by handing them a token, and can take the invitation back.
import error
import json { Json }
import sql { Row }
import server/auth
import server/db { Page, Tx }
import server/http
import server/owned
import server/verbs { Verbs }
import ./access { Owner }

pub fn add_routes(edit router: http.Router<access.Caller>) {
  router.change("POST /neighbors", add)
  router.read("GET /neighbors", list)
  router.change("DELETE /neighbors/:id", remove)
}

type Name = Text where 1 <= it.char_count() <= 100

data NewNeighbor is Json { name: Name }
data Neighbor is Json, Row { id: Int, name: Text }

fn add(owner: Owner, edit tx: Tx, new: NewNeighbor) -> http.Response {
  token = auth.new_token()
  neighbor = tx.execute_one<Neighbor>("""
    insert into {access.neighbors(owner)} (name, token_hash) values ({new.name}, {token.hash})
    on conflict (name) do nothing returning *
    """)
    else fail error.conflict("a neighbor already has that name", code: "name_taken")

  http.json(201, json.encode(neighbor)).with_token("token", token)
}

fn list(owner: Owner, paging: owned.Wanted<100>) -> Page<Neighbor> {
  db.page<Neighbor>(access.neighbors(owner), "id", paging.page())
}

fn remove(owner: Owner, edit tx: Tx, id: Int) {
  tx.must_change("delete from {access.neighbors(owner)} where id = {id}")
  tx.execute(access.forget_tolerances(owner, id))
  tx.execute(access.forget_thresholds(owner, id))
}
