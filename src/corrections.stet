// A correction puts right a mass that was mistyped. It's kept among the fragment's treatments.
import error
import json { Json }
import server/db { Tx }
import server/row
import server/row_ids { Id }
import server/verbs { Verbs }
import ./access { Curator, Fragments }
import ./fragments { Fragment }
import ./material { Mass }
import ./treatments { NewTreatment }

pub fn add_routes(edit router: access.Router) {
  router.change("POST /fragments/:id/correction", correct_mass)
}

data Correction is Json { mass_ug: Mass }

fn correct_mass(curator: Curator, edit tx: Tx, id: Id<Fragments>, new: Correction) -> Fragment {
  fragment = error.found(fragments.find(edit tx, id))
  fragment.check_undivided()
  fragments.check_not_held(edit tx, fragment)
  record(edit tx, curator.account_id, fragment, new.mass_ug) else fragment
}

// Returns the fragment with its new mass, or none if it already had that mass. By the commit, the
// database requires that no loan holds it, and that this is its latest treatment.
pub fn record(edit tx: Tx, curator_id: Int, fragment: Fragment, mass_ug: Mass) -> Fragment? {
  if mass_ug == fragment.mass_ug { return none }

  // Some other figure of its division would have to change too, and those are final.
  if fragment.parent_id is some(parent_id) {
    fail error.conflict(
      "the pieces and the loss of fragment {parent_id.value} would no longer add up to its mass",
      code: "unbalanced",
    )
  }

  // The database looks for these very words.
  note = "Mass corrected from {fragment.mass_ug} to {mass_ug} micrograms."
  _ = treatments.record(edit tx, curator_id, fragment.id, none, NewTreatment {
    exposures: [],
    note,
  })

  row.required(
    tx.execute_one<Fragment>(
      "update {access.fragments()} set mass_ug = {mass_ug} where id = {fragment.id} returning *"
    )
  )
}
