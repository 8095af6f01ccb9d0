// Drafts a plan for a curator. A planner proposes its chains, which are then judged and saved as
// written ones would be.
import error
import format { Flat }
import json { Json }
import server/db { Tx }
import server/http { Created }
import server/row_ids { Id }
import server/verbs { Verbs }
import ./access { Curator, Fragments, Studies }
import ./bodies { Name }
import ./chain
import ./chip_planner
import ./chipping { Tolerance }
import ./judging { Chain, judge }
import ./material { Material }
import ./planner { Suggestion }
import ./plans { Plan }
import ./protocol { Protocol }
import ./whole_planner

pub fn add_routes(edit router: access.Router) {
  router.with(http.Options { cpu: 10s }, group => {
    group.change_after("POST /plans/suggested", search, save_suggested)
  })
}

type ChainSize = Int where 1 <= it <= chain.max_studies

data Wishes is Json {
  name: Name,
  fragment_ids: List<Id<Fragments>>? = none,
  study_ids: List<Id<Studies>>? = none,
  max_studies_per_fragment: ChainSize = chain.max_studies,  // With chips, it's for each chain.
  chips: Bool = false,
  tolerance: Flat<Tolerance>,
}

// Residue is only suggested if a curator has named it.
fn Wishes.allows(self, start: Material) -> Bool {
  @fragment_ids is not none or not start.exposures.has(:residue)
}

fn Wishes.plan_for(self, starts: [Material], protocols: [Protocol]) -> Suggestion {
  max_per_chain = @max_studies_per_fragment
  if not @chips {
    return whole_planner.suggest(starts, protocols, max_per_chain)
  }

  chip_planner.suggest(starts, protocols, max_per_chain, @tolerance.value)
}

data Suggested { wishes: Wishes, chains: List<Chain>, unplaced: List<Id<Studies>> }

// The search runs outside any transaction, so a long one holds nobody up.
fn search(
  curator: Curator,
  take _: http.CallKey,
  request: http.Request,
  wishes: Wishes,
) -> Suggested {
  var stock =
    db.snapshot(tx => judging.load_stock(edit tx, curator, wishes.fragment_ids, wishes.study_ids))
  stock.fragments.retain((_, start) => wishes.allows(start))
  for id in wishes.fragment_ids else [] {
    if not stock.fragments.has(id) { fail judging.fragment_unavailable(id) }
  }

  for id in wishes.study_ids else [] {
    if not stock.studies.has(id) { fail judging.study_unavailable(id) }
  }

  suggestion =
    request.compute(() => wishes.plan_for(stock.fragments.values(), stock.studies.values()))
  (fragment_ids, study_ids) = (stock.fragments.keys(), stock.studies.keys())
  Suggested {
    wishes,
    chains: suggestion.routes.map(route => Chain {
      fragment_id: fragment_ids[route.fragment],
      chip_ug: route.chip_ug,
      study_ids: route.studies.map(study => study_ids[study]),
    }),
    unplaced: suggestion.unplaced.map(study => study_ids[study]),
  }
}

// The stock may have changed during the search. This then fails as a written plan would, or because
// a fragment has become residue.
fn save_suggested(curator: Curator, edit tx: Tx, found: Suggested) -> Created<Plan> {
  tolerance = found.wishes.tolerance.value
  steps = judge(edit tx, curator, found.chains, tolerance)
  for step in steps {
    if step.position == 0 and not found.wishes.allows(step.arrives) {
      fail error.conflict(
        "fragment {step.fragment_id.value} has just been recorded as residue",
        code: "fragment_unavailable",
      )
    }
  }

  Created(plans.save_draft(edit tx, curator, found.wishes.name, tolerance, steps, found.unplaced))
}
