// What the two searches for a plan share. whole_planner.stet uses each fragment whole, and
// chip_planner.stet may take chips. Both aim at the most studies, and then at the least untouched
// material spent. They're greedy, so a better plan may exist. Nothing trusts their answers, since
// each chain that they suggest is then judged as a curator's would be.
//
// Both work in the same way, and use the same names for it. `suggest` tries the studies in a few
// orders, and keeps the best plan. For one order, `place_all` gives each fragment a `Queue`, and
// puts each study in turn at the `Place` whose `Cost` is least, which `cheapest_place` finds.
//
// They differ because a whole fragment's mass is given, while a chip's follows from its chain:
// - A whole fragment has one chain. With chips it may have many, so a place also says which.
// - On a whole fragment, a study spends the same wherever it goes in the chain. So it takes the
//   `nearest_position` to its ideal one at which the mass lasts. On a chip, its position decides
//   how heavy the chip has to be, so it takes the `lightest_position`.
// - On a whole fragment, a study's cost is its own. With chips it may also make a chip heavier, or
//   change whether the fragment is cut at all, so its cost is what it adds to the whole queue's.
import ./material { Exposure, Mass, Material }
import ./protocol { Protocol }

// Fragments and studies go by their positions in the lists that were passed to `suggest`.
pub data Route { fragment: Size, chip_ug: Mass? = none, studies: List<Size> }
pub data Suggestion { routes: List<Route>, unplaced: List<Size>, untouched_spent_ug: Int }

pub fn Suggestion.fragments_cut(self) -> Size {
  Set.of(@routes.filter(route => route.chip_ug is not none).map(route => route.fragment)).size
}

pub fn describe(fragments: [Material], protocols: [Protocol]) -> List<Study> {
  var studies = List<Study>()
  for index, terms in protocols {
    choices = fragments.count(fragment => terms.refusal(fragment) is none)
    studies.push(Study { index, terms, marks: terms.marks(), choices })
  }

  studies
}

// Whichever studies go first get the pick of the fragments, and no one order is always best.
pub fn usual_orders(studies: [Study]) -> List<List<Study>> {
  [
    studies.sorted_by(study => (-study.terms.min_ug, study.choices)),
    studies.sorted_by(study => (study.choices, -study.terms.min_ug)),
    studies.sorted_by(study => (-study.harshness(), -study.terms.min_ug)),
  ]
}

// `choices` is the number of fragments that suit it.
pub data Study { index: Size, terms: Protocol, marks: List<Exposure>, choices: Int }

fn Study.harshness(self) -> Int {
  if @terms.is_gentle() { return 0 }
  if not @terms.spoils() { return 1 }
  if @terms.pieces > 0 { 2 } else { 3 }
}

pub fn Study.forbids_split(self) -> Bool { @terms.forbids.has(:split) }

fn Study.may_precede(self, later: Study) -> Bool {
  @terms.pieces > 0
    and not @marks.any(mark => later.terms.forbids.has(mark))
    and (@terms.is_gentle() or not later.terms.is_gentle())
}

// ## Where a study can go in a chain

// Returns the first and the last position where the study harms no other and isn't harmed.
pub fn openings(studies: [Study], study: Study) -> (Size, Size) {
  last = studies.find_where(earlier => not earlier.may_precede(study)) else studies.size
  first = if studies.find_last_where(later => not study.may_precede(later)) is some(at) {
    at + 1
  } else {
    0
  }

  (first, last)
}

// Returns the position that would keep a chain in order of harshness.
pub fn ideal_position(studies: [Study], study: Study) -> Size {
  studies.count(other => other.harshness() <= study.harshness())
}

// Returns the study that would be at `at`, if `added` were inserted at `position`.
pub fn study_at(studies: [Study], added: Study, position: Size, at: Size) -> read Study {
  if at < position { studies[at] } else if at == position { added } else { studies[at - 1] }
}
