// Managers register vessels, each with the address that its warnings go to.
import error
import json { Json }
import smtp
import sql { Row }
import server/db { Page, Tx }
import server/http { Created }
import server/row
import server/row_ids { Id }
import ./access { Vessels }
import ./callers { Manager }
import ./paging { Paging }
import ./refused_mail
import ./routes { Verbs }
import ./sign_in { Identity }
import ./units { Name }

pub fn add_routes(edit router: http.Router<Identity>) {
  router.read("GET /vessels", list_vessels)
  router.change("POST /vessels", add_vessel)
  router.change("PUT /vessels/:id", replace_vessel)
}

type Email = Text where smtp.Address.parse_international(it) is not none, "must be an email address"

pub data Vessel is Json, Row { id: Id<Vessels>, name: Text, skipper_email: Text }
data VesselDetails is Json { name: Name, skipper_email: Email }

// Fails with 404 if there's no such vessel.
pub fn find(manager: Manager, edit tx: Tx, id: Int) -> Vessel {
  error.found(tx.find<Vessel>(access.vessels(manager), id))
}

fn list_vessels(manager: Manager, paging: Paging) -> Page<Vessel> {
  db.page<Vessel>(access.vessels(manager), "id", paging.page())
}

fn add_vessel(manager: Manager, edit tx: Tx, new: VesselDetails) -> Created<Vessel> {
  Created(row.required(tx.execute_one<Vessel>("""
    insert into {access.vessels(manager)} (name, skipper_email)
    values ({new.name}, {new.skipper_email}) returning *
    """)))
}

fn replace_vessel(manager: Manager, edit tx: Tx, id: Int, new: VesselDetails) -> Vessel {
  vessel = error.found(tx.execute_one<Vessel>("""
    update {access.vessels(manager)} set name = {new.name}, skipper_email = {new.skipper_email}
    where id = {id} returning *
    """))

  refused_mail.queue_again(edit tx, callers.act_for(manager, id))
  vessel
}
