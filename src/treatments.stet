// The record of what has been done to each fragment. It's only ever added to.
import error
import json { Json }
import sql { Row }
import server/db { Page, Tx }
import server/http { Created }
import server/owned
import server/row
import server/row_ids { Id }
import server/verbs { Verbs }
import ./access { Curator, Fragments, Loans, Treatments }
import ./fragments { Fragment }
import ./material { Exposure }

pub fn add_routes(edit router: access.Router) {
  router.change("POST /fragments/:id/treatments", treat_fragment)
  router.query("GET /fragments/:id/treatments", list_history)
}

pub data Treatment is Row {
  id: Id<Treatments>,
  fragment_id: Id<Fragments>,
  loan_id: Id<Loans>?,  // It's none if a curator recorded it outside any loan.
  exposures: List<Exposure>,
  note: Text,
  recorded_by: Int,
  recorded_at: Moment,
}

pub Treatment is Json { writes_null = true }

pub type Note = Text where it.char_count() <= 2000
pub data NewTreatment is Json { exposures: List<Exposure>, note: Note = "" }

// The fragment may have been divided since, as when a leak is found late.
pub fn record(
  edit tx: Tx,
  recorded_by: Int,
  fragment_id: Id<Fragments>,
  loan_id: Id<Loans>?,
  new: NewTreatment,
) -> Treatment {
  exposures = material.merged(new.exposures, [])
  fragments.expose(edit tx, fragment_id, exposures)
  row.required(tx.execute_one<Treatment>("""
    insert into {access.treatments()} (fragment_id, loan_id, exposures, note, recorded_by)
    values ({fragment_id}, {loan_id}, {exposures}::text[], {new.note}, {recorded_by})
    returning *
    """))
}

// Returns the exposures that a fragment inherited, or was given by anyone outside this loan. That
// leaves out what it was registered with, and a `split` that it was made with. The loan's shipment
// has already checked those.
pub fn exposures_apart_from(edit tx: Tx, fragment: Fragment, loan_id: Id<Loans>) -> List<Exposure> {
  tx.all<Exposure>("""
    select unnest(exposures) from {access.fragments()} where id = {fragment.parent_id}
    union
    select unnest(exposures) from {access.treatments()}
    where fragment_id = {fragment.id} and loan_id is distinct from {loan_id}
    """)
}

fn treat_fragment(
  curator: Curator,
  edit tx: Tx,
  id: Id<Fragments>,
  new: NewTreatment,
) -> Created<Treatment> {
  fragment = error.found(fragments.find(edit tx, id))
  Created(record(edit tx, curator.account_id, fragment.id, none, new))
}

// Lists the treatments of a fragment and of those that it came from.
fn list_history(
  _: Curator,
  edit tx: Tx,
  id: Id<Fragments>,
  paging: owned.Wanted<200>,
) -> Page<Treatment> {
  ancestry = fragments.ancestry(edit tx, id)
  if ancestry.is_empty() { fail error.not_found() }
  tx.page<Treatment>(
    access.treatments().where("fragment_id = any({ancestry})"),
    "id",
    paging.page(),
  )
}
