// The grains, and the fragments that come of them.
import error
import json { Json }
import sql { Row }
import server/db { Page, Tx }
import server/http { Created }
import server/owned
import server/row_ids { Id }
import server/verbs { Verbs }
import ./access { Curator, Fragments }
import ./bodies { Name }
import ./material { Exposure, Mass, Material, Micrograms, Weighing }
import ./protocol { max_pieces }

pub fn add_routes(edit router: access.Router) {
  router.change("POST /grains", register_grain)
  router.read("GET /fragments", list_fragments)
  router.query("GET /fragments/:id", show_fragment)
  router.change("POST /fragments/:id/division", divide_in_vault)
}

pub data Fragment is Row {
  id: Id<Fragments>,
  grain: Text,
  parent_id: Id<Fragments>?,
  mass_ug: Mass,
  exposures: List<Exposure>,
  loss_ug: Micrograms?,  // It's none until the fragment is divided.
}

pub Fragment is Json { writes_null = true }

pub fn Fragment.material(self) -> Material { Material { mass_ug: @mass_ug, exposures: @exposures } }

pub fn find(edit tx: Tx, id: Id<Fragments>) -> Fragment? {
  tx.find<Fragment>(access.fragments(), id)
}

// Returns the fragments that a plan may use, of those listed or else of all.
pub fn available(edit tx: Tx, among: List<Id<Fragments>>?) -> List<Fragment> {
  var rows = access.free_fragments()
  if among is some(ids) { rows = rows.where("id = any({ids})") }
  tx.all<Fragment>("select * from {rows} order by id")
}

pub fn Fragment.check_undivided(self) {
  if @loss_ug is not none {
    fail error.conflict("that fragment has already been divided or used up", code: "divided")
  }
}

// Fails if a loan holds the fragment, or if it awaits its cut.
pub fn check_not_held(edit tx: Tx, fragment: Fragment) {
  // A divided fragment isn't free, but nothing holds it either. `check_undivided` refuses it with a
  // code of its own, which in a division comes after the count of pieces.
  if fragment.loss_ug is not none { return }

  if available(edit tx, [fragment.id]).is_empty() {
    fail error.conflict("a loan holds that fragment", code: "fragment_unavailable")
  }
}

data NewGrain is Json { name: Name, mass_ug: Mass, exposures: List<Exposure> = [] }

fn register_grain(_: Curator, edit tx: Tx, new: NewGrain) -> Created<Fragment> {
  exposures = material.merged(new.exposures, [])
  Created(
    tx.execute_one<Fragment>("""
      insert into {access.fragments()} (grain, mass_ug, exposures)
      values ({new.name}, {new.mass_ug}, {exposures}::text[])
      on conflict (grain) where parent_id is null do nothing returning *
      """)
      else fail error.conflict("another grain has that name", code: "name_taken")
  )
}

data Filter is http.Query { grain: Text? = none, divided: Bool? = none }

fn list_fragments(_: Curator, filter: Filter, paging: owned.Wanted<200>) -> Page<Fragment> {
  var rows = access.fragments().read_only()
  if filter.grain is some(grain) { rows = rows.where("grain = {grain}") }
  if filter.divided is some(divided) { rows = rows.where("(loss_ug is not null) = {divided}") }
  db.page<Fragment>(rows, "id", paging.page())
}

fn show_fragment(_: Curator, edit tx: Tx, id: Id<Fragments>) -> Fragment {
  error.found(find(edit tx, id))
}

data Alike is Row { exposures: List<Exposure>, ids: List<Id<Fragments>> }

// Adds exposures to a fragment, and to every fragment that has come of it. There may be thousands,
// so those in the same condition share a statement.
pub fn expose(edit tx: Tx, id: Id<Fragments>, exposures: [Exposure]) {
  rows = access.fragments()
  lacking = tx.all<Alike>("""
    with recursive line as (
      select * from {rows} where id = {id}
      union all
      select fragment.* from {rows} join line on fragment.parent_id = line.id)
    select exposures, array_agg(id) as ids from line
    where not exposures @> {exposures}::text[] group by exposures
    """)

  for alike in lacking {
    all_exposures = material.merged(alike.exposures, exposures)
    tx.must_change(
      "update {rows} set exposures = {all_exposures}::text[] where id = any({alike.ids})"
    )
  }
}

// Returns the ids of a fragment and of all those that it came from.
pub fn ancestry(edit tx: Tx, id: Id<Fragments>) -> List<Id<Fragments>> {
  rows = access.fragments()
  tx.all<Id<Fragments>>("""
    with recursive line as (
      select id, parent_id from {rows} where id = {id}
      union all
      select fragment.id, fragment.parent_id from {rows} join line on fragment.id = line.parent_id)
    select id from line
    """)
}

data NewPiece is Row { grain: Text, parent_id: Id<Fragments>, material: Material }

// Replaces a fragment with its pieces, and returns them in the order that they were weighed in.
pub fn divide(edit tx: Tx, parent: Fragment, weighing: Weighing) -> List<Fragment> {
  error.check(weighing.pieces_ug.size <= max_pieces, "there may be at most {max_pieces} pieces")
  parent.check_undivided()

  pieces = material.divide(parent.material(), weighing) else fail error.conflict(
    "the pieces and the loss have to add up to {parent.mass_ug} micrograms",
    code: "unbalanced",
  )

  rows = access.fragments()
  tx.must_change("update {rows} set loss_ug = {weighing.loss_ug} where id = {parent.id}")
  _ = tx.insert_all(rows, pieces.map(piece => NewPiece {
    grain: parent.grain,
    parent_id: parent.id,
    material: piece,
  }))

  tx.all<Fragment>("select * from {rows} where parent_id = {parent.id} order by id")
}

pub data Division is Json { pieces: List<Fragment> }

// A curator divides a free fragment, or writes off material that has been lost.
fn divide_in_vault(
  _: Curator,
  edit tx: Tx,
  id: Id<Fragments>,
  weighing: Weighing,
) -> Created<Division> {
  fragment = error.found(find(edit tx, id))
  check_not_held(edit tx, fragment)
  Created(Division { pieces: divide(edit tx, fragment, weighing) })
}
