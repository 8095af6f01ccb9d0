// The curators' catalog of techniques. An entry's terms never change, so labs can rely on them. One
// that's wrong is retired.
import error
import json { Json }
import sql { Row }
import server/db { Page, Tx }
import server/http { Created }
import server/owned
import server/row_ids { Id }
import server/verbs { Verbs }
import ./access { Curator, Techniques, User }
import ./bodies { Name }
import ./material { Exposure, Micrograms }
import ./protocol { PieceCount }

pub fn add_routes(edit router: access.Router) {
  router.change("POST /techniques", register_technique)
  router.change("POST /techniques/:id/retire", retire_technique)
  router.read("GET /techniques", list_techniques)
}

pub data Technique is Json, Row {
  id: Id<Techniques>,
  name: Text,
  forbids: List<Exposure>,
  exposes: List<Exposure>,
  loss_ug: Micrograms,
  pieces: PieceCount,
  retired: Bool,
}

pub fn find(edit tx: Tx, id: Id<Techniques>) -> Technique? {
  tx.find<Technique>(access.techniques(), id)
}

// `forbids`, `exposes` and `pieces` have no default, since leaving one out by mistake could ruin a
// grain.
data NewTechnique is Json {
  name: Name,
  forbids: List<Exposure>,
  exposes: List<Exposure>,
  loss_ug: Micrograms = 0,
  pieces: PieceCount,
}

fn register_technique(curator: Curator, edit tx: Tx, new: NewTechnique) -> Created<Technique> {
  (forbids, exposes) = (material.merged(new.forbids, []), material.merged(new.exposes, []))
  Created(
    tx.execute_one<Technique>("""
      insert into {access.techniques_to_edit(curator)} (name, forbids, exposes, loss_ug, pieces)
      values ({new.name}, {forbids}::text[], {exposes}::text[], {new.loss_ug}, {new.pieces})
      on conflict (name) where not retired do nothing returning *
      """)
      else fail error.conflict("another technique has that name", code: "name_taken")
  )
}

// Its studies and loans carry on, since each study has its own copy of the terms.
fn retire_technique(
  curator: Curator,
  edit tx: Tx,
  id: Id<Techniques>,
  _: bodies.Empty,
) -> Technique {
  error.found(
    tx.execute_one<Technique>(
      "update {access.techniques_to_edit(curator)} set retired = true where id = {id} returning *"
    )
  )
}

fn list_techniques(_: User, paging: owned.Wanted<200>) -> Page<Technique> {
  db.page<Technique>(access.techniques(), "id", paging.page())
}
