// Judges a plan's chains against the material and the studies that are available now. That's done
// when a plan is drafted, by hand or by a suggestion, and again when it's adopted.
import error
import json { Json }
import sql { Row }
import server/db { Tx }
import server/row_ids { Id }
import ./access { Curator, Fragments, Studies }
import ./chain { Flaw, Visit }
import ./chipping { Tolerance }
import ./fragments
import ./material { Mass, Material, Micrograms }
import ./protocol { Protocol }
import ./studies

pub type StudyIds = List<Id<Studies>> where 1 <= it.size <= chain.max_studies
pub data Chain is Json { fragment_id: Id<Fragments>, chip_ug: Mass? = none, study_ids: StudyIds }

pub data Step is Json, Row {
  fragment_id: Id<Fragments>,  // The fragment that its chain starts from.
  chip: Int?,                  // These two are none if its chain takes that fragment whole.
  chip_ug: Mass?,
  position: Int,
  study_id: Id<Studies>,
  arrives: Material,
  untouched_spent_ug: Micrograms,
}

// Returns the steps of these chains, or fails for the first that couldn't be carried out.
pub fn judge(edit tx: Tx, curator: Curator, chains: [Chain], tolerance: Tolerance) -> List<Step> {
  var stock = load_stock(
    edit tx,
    curator,
    chains.map(each => each.fragment_id),
    chains.flat_map(each => each.study_ids),
  )

  var steps = List<Step>()
  for planned in chains {
    (start, chip) = stock.take_material(planned, tolerance)
    protocols = stock.take_studies(planned.study_ids)
    steps.append(planned.steps(chip, planned.forecast(start, tolerance, protocols)))
  }

  steps
}

fn Chain.forecast(
  self,
  start: Material,
  tolerance: Tolerance,
  protocols: [Protocol],
) -> List<Visit> {
  match @chip_ug {
    some(chip_ug) => chain.forecast_chip(start, chip_ug, tolerance, protocols)
    none => chain.forecast(start, protocols)
  } catch flaw {
    fail explain(flaw, @study_ids[flaw.position])
  }
}

fn Chain.steps(self, chip: Int?, visits: [Visit]) -> List<Step> {
  List.filled_by(visits.size, position => Step {
    fragment_id: @fragment_id,
    chip,
    chip_ug: @chip_ug,
    position,
    study_id: @study_ids[position],
    arrives: visits[position].arrives,
    untouched_spent_ug: visits[position].untouched_spent_ug,
  })
}

// ## Stock

// The fragments and the studies that a plan may still use. Each chain takes its own out, so that
// none is used twice. A fragment that gives chips stays, with the chips that it has given.
pub data Stock {
  fragments: Map<Id<Fragments>, Material>,
  studies: Map<Id<Studies>, Protocol>,
  chips_taken: Map<Id<Fragments>, List<Mass>> = Map(),
}

// With no list of ids, this loads all that are available.
pub fn load_stock(
  edit tx: Tx,
  curator: Curator,
  fragment_ids: List<Id<Fragments>>?,
  study_ids: List<Id<Studies>>?,
) -> Stock {
  Stock {
    fragments: Map.of(
      fragments.available(edit tx, fragment_ids),
      free => (free.id, free.material()),
    ),
    studies: Map.of(
      studies.waiting(edit tx, curator, study_ids),
      study => (study.id, study.protocol),
    ),
  }
}

// Returns the fragment that a chain starts from, and its chip's number if it takes a chip.
fn Stock.take_material(edit self, planned: Chain, tolerance: Tolerance) -> (Material, Int?) {
  id = planned.fragment_id
  chip_ug = planned.chip_ug else {
    if @chips_taken.has(id) { fail fragment_unavailable(id) }
    return (@fragments.swap_remove(id) else fail fragment_unavailable(id), none)
  }

  start = @fragments.get(id) else fail fragment_unavailable(id)
  edit chips_ug = @chips_taken.get_or_insert(id, [])
  chips_ug.push(chip_ug)
  if not tolerance.fits(chips_ug, start.mass_ug) { fail too_many_chips(id) }
  (start, chips_ug.size - 1)
}

fn Stock.take_studies(edit self, ids: [Id<Studies>]) -> List<Protocol> {
  var protocols = List<Protocol>()
  for id in ids {
    protocols.push(@studies.swap_remove(id) else fail study_unavailable(id))
  }

  protocols
}

// ## Refusals

pub fn fragment_unavailable(id: Id<Fragments>) -> error.Error {
  error.conflict("fragment {id.value} isn't free, or is named twice", code: "fragment_unavailable")
}

fn too_many_chips(id: Id<Fragments>) -> error.Error {
  error.conflict(
    "fragment {id.value} may have at most {chipping.max_chips} chips, and they have to fit in it",
    code: "too_many_chips",
  )
}

pub fn study_unavailable(id: Id<Studies>) -> error.Error {
  error.conflict(
    "study {id.value} isn't approved and waiting, or is named twice",
    code: "study_unavailable",
  )
}

fn explain(flaw: Flaw, study_id: Id<Studies>) -> error.Error {
  match flaw.problem {
    :unsuited(refusal) => studies.unsuited(study_id, refusal)
    :nothing_left =>
      error.conflict("nothing would be left for study {study_id.value}", code: "nothing_left")
    :gentle_too_late => error.conflict(
      "study {study_id.value} is gentle, so it goes before those that alter the material",
      code: "gentle_too_late",
    )
  }
}
