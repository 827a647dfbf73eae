// Cabinets, and the pieces that become their panels.
import error
import json { Json }
import sql { Row }
import server/db { Page, Tx }
import server/http { Created }
import server/row_ids { Id }
import server/verbs { Verbs }
import ./access { Bearer, Cabinets, Panels, Pieces, Worker }
import ./api { Name, Paging }
import ./pieces

pub fn add_routes(edit router: http.Router<Bearer>) {
  router.change("POST /cabinets", add_cabinet)
  router.query("GET /cabinets", list_cabinets)
  router.change("POST /cabinets/:id/panels", add_panel)
  router.query("GET /cabinets/:id/panels", list_panels)
  router.query("GET /panels/:id", show_panel)
}

pub data Cabinet is Json, Row { id: Id<Cabinets>, name: Text }

// A panel is a part of a cabinet, such as "left side". A remake gives it another piece.
pub data Panel is Json, Row {
  id: Id<Panels>,
  cabinet_id: Id<Cabinets>,
  name: Text,
  piece_id: Id<Pieces>,
}

fn get_cabinet(edit tx: Tx, id: Id<Cabinets>) -> Cabinet {
  tx.find<Cabinet>(access.cabinets(), id) else fail error.not_found("There's no such cabinet.")
}

pub fn get_panel(edit tx: Tx, id: Id<Panels>) -> Panel {
  tx.find<Panel>(access.panels(), id) else fail error.not_found("There's no such panel.")
}

data NewCabinet is Json { name: Name }

fn add_cabinet(_: Worker, edit tx: Tx, new: NewCabinet) -> Created<Cabinet> {
  cabinet = tx.execute_one<Cabinet>("""
    insert into {access.cabinets()} (name) values ({new.name})
    on conflict (name) do nothing returning *
    """)
    else fail error.conflict("Another cabinet has that name.", code: "name_taken")

  Created(cabinet)
}

fn list_cabinets(_: Worker, edit tx: Tx, paging: Paging) -> Page<Cabinet> {
  tx.page<Cabinet>(access.cabinets(), "id", paging.page())
}

data NewPanel is Json { name: Name, piece_id: Id<Pieces> }

fn add_panel(_: Worker, edit tx: Tx, id: Id<Cabinets>, new: NewPanel) -> Created<Panel> {
  cabinet = get_cabinet(edit tx, id)
  piece = pieces.get(edit tx, new.piece_id)
  pieces.check_shelved(piece)
  if pieces.inspect(edit tx, piece).is_condemned {
    fail error.conflict("That piece has a defect in it.", code: "condemned")
  }

  panel = tx.execute_one<Panel>("""
    insert into {access.panels()} (cabinet_id, name, piece_id)
    values ({cabinet.id}, {new.name}, {piece.id})
    on conflict (cabinet_id, name) do nothing returning *
    """)
    else fail error.conflict("The cabinet has a panel of that name.", code: "name_taken")

  pieces.set_status(edit tx, piece.id, :fitted)
  Created(panel)
}

fn list_panels(_: Worker, edit tx: Tx, id: Id<Cabinets>, paging: Paging) -> Page<Panel> {
  cabinet = get_cabinet(edit tx, id)
  tx.page<Panel>(access.panels().where("cabinet_id = {cabinet.id}"), "id", paging.page())
}

fn show_panel(_: Worker, edit tx: Tx, id: Id<Panels>) -> Panel { get_panel(edit tx, id) }
