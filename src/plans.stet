// A plan is a set of chains, with the untouched material that they would spend. A draft holds
// nothing back, so curators can make several and compare them.
import error
import format { Flat }
import json { Json }
import sql { Row }
import server/db { Page, Tx }
import server/http { Created }
import server/owned
import server/row
import server/row_ids { Id }
import server/verbs { Verbs }
import ./access { Curator, Fragments, Plans, Studies }
import ./bodies { Name }
import ./chain
import ./chipping { Tolerance }
import ./judging { Chain, Step, judge }
import ./loans
import ./material { Material }
import ./planner

pub fn add_routes(edit router: access.Router) {
  router.with(http.Options { cpu: 10s }, group => {
    group.change("POST /plans", write_plan)
    group.change_after("POST /plans/suggested", search, save_suggested)
    group.change("POST /plans/:id/adopt", adopt_plan)
  })

  router.read("GET /plans", list_plans)
  router.query("GET /plans/:id", show_plan)
  router.change("DELETE /plans/:id", discard_plan)
}

type Status = draft | adopted
Status is Json
Status is Row

data Summary is Json, Row {
  id: Id<Plans>,
  name: Text,
  status: Status,
  studies_served: Int,
  fragments_used: Int,
  untouched_spent_ug: Int,
  unplaced_study_ids: List<Id<Studies>>,
  tolerance: Flat<Tolerance>,
  uncut_fragment_ids: List<Id<Fragments>>,
}

fn summaries(curator: Curator) -> sql.Rows<Summary> {
  """
    select *, array(
      select distinct chain_id from {access.loans_awaiting_cut(curator)}
      where loan.plan_id = plan.id order by chain_id) as uncut_fragment_ids
    from {access.plans(curator)}
    """
}

data Plan is Json { summary: Flat<Summary>, steps: List<Step> }

// ## Drafts

data NewPlan is Json { name: Name, chains: List<Chain>, tolerance: Flat<Tolerance> }

fn write_plan(curator: Curator, edit tx: Tx, new: NewPlan) -> Created<Plan> {
  steps = judge(edit tx, curator, new.chains, new.tolerance.value)
  Created(save_draft(edit tx, curator, new.name, new.tolerance.value, steps, []))
}

type ChainSize = Int where 1 <= it <= chain.max_studies

data Wishes is Json {
  name: Name,
  fragment_ids: List<Id<Fragments>>? = none,
  study_ids: List<Id<Studies>>? = none,
  max_studies_per_fragment: ChainSize = chain.max_studies,
  chips: Bool = false,
  tolerance: Flat<Tolerance>,
}

// Residue is only suggested if a curator has named it.
fn Wishes.allows(self, start: Material) -> Bool {
  @fragment_ids is not none or not start.exposures.has(:residue)
}

data Suggested { wishes: Wishes, chains: List<Chain>, unplaced: List<Id<Studies>> }

// The search runs outside any transaction, so a long one holds nobody up.
fn search(
  curator: Curator,
  take _: http.CallKey,
  request: http.Request,
  wishes: Wishes,
) -> Suggested {
  var stock =
    db.snapshot(tx => judging.load_stock(edit tx, curator, wishes.fragment_ids, wishes.study_ids))
  stock.fragments.retain((_, start) => wishes.allows(start))
  for id in wishes.fragment_ids else [] {
    if not stock.fragments.has(id) { fail judging.fragment_unavailable(id) }
  }

  for id in wishes.study_ids else [] {
    if not stock.studies.has(id) { fail judging.study_unavailable(id) }
  }

  suggestion = request.compute(() => {
    (starts, protocols) = (stock.fragments.values(), stock.studies.values())
    if not wishes.chips {
      return planner.suggest(starts, protocols, wishes.max_studies_per_fragment)
    }

    planner.suggest_chips(
      starts, protocols, wishes.max_studies_per_fragment, wishes.tolerance.value,
    )
  })

  (fragment_ids, study_ids) = (stock.fragments.keys(), stock.studies.keys())
  Suggested {
    wishes,
    chains: suggestion.routes.map(route => Chain {
      fragment_id: fragment_ids[route.fragment],
      chip_ug: route.chip_ug,
      study_ids: route.studies.map(study => study_ids[study]),
    }),
    unplaced: suggestion.unplaced.map(study => study_ids[study]),
  }
}

// The stock may have changed during the search. This then fails as a written plan would, or because
// a fragment has become residue.
fn save_suggested(curator: Curator, edit tx: Tx, found: Suggested) -> Created<Plan> {
  tolerance = found.wishes.tolerance.value
  steps = judge(edit tx, curator, found.chains, tolerance)
  for step in steps {
    if step.position == 0 and not found.wishes.allows(step.arrives) {
      fail error.conflict(
        "fragment {step.fragment_id.value} has just been recorded as residue",
        code: "fragment_unavailable",
      )
    }
  }

  Created(save_draft(edit tx, curator, found.wishes.name, tolerance, steps, found.unplaced))
}

data StepRow is Row { plan_id: Id<Plans>, step: Step }

fn save_draft(
  edit tx: Tx,
  curator: Curator,
  name: Str,
  tolerance: Tolerance,
  steps: [Step],
  unplaced: [Id<Studies>],
) -> Plan {
  fragments_used = Set.of(steps.map(step => step.fragment_id)).size
  spent_ug = steps.sum(step => Int(step.untouched_spent_ug))
  plan_id = row.required(tx.execute_one<Id<Plans>>("""
    insert into {access.plans(curator)} (
      name, status, studies_served, fragments_used, untouched_spent_ug, unplaced_study_ids,
      chip_margin_percent, chip_loss_ug)
    values (
      {name}, {Status.draft}, {steps.size}, {fragments_used}, {spent_ug}, {unplaced}::bigint[],
      {tolerance.chip_margin_percent}, {tolerance.chip_loss_ug})
    returning id
    """))

  _ = tx.insert_all(access.plan_steps(curator), steps.map(step => StepRow { plan_id, step }))
  load_plan(edit tx, curator, plan_id)
}

fn load_plan(edit tx: Tx, curator: Curator, id: Id<Plans>) -> Plan {
  summary = error.found(tx.find<Summary>(summaries(curator), id))
  steps = tx.all<Step>(
    "select * from {access.plan_steps(curator)} where plan_id = {id} order by fragment_id, chip, position"
  )

  Plan { summary: Flat(summary), steps }
}

fn list_plans(curator: Curator, paging: owned.Wanted<200>) -> Page<Summary> {
  db.page<Summary>(summaries(curator), "id", paging.page())
}

fn show_plan(curator: Curator, edit tx: Tx, id: Id<Plans>) -> Plan {
  load_plan(edit tx, curator, id)
}

fn find_draft(edit tx: Tx, curator: Curator, id: Id<Plans>) -> Summary {
  summary = error.found(tx.find<Summary>(summaries(curator), id))
  if summary.status != :draft {
    fail error.conflict("that plan has been adopted", code: "wrong_status")
  }

  summary
}

fn discard_plan(curator: Curator, edit tx: Tx, id: Id<Plans>) {
  draft = find_draft(edit tx, curator, id)
  tx.must_change("delete from {access.plans(curator)} where id = {draft.id}")
}

// The chains are judged again, so curators only ever adopt the figures that they were shown.
fn adopt_plan(curator: Curator, edit tx: Tx, id: Id<Plans>, _: bodies.Empty) -> Plan {
  summary = find_draft(edit tx, curator, id)
  shown = load_plan(edit tx, curator, id).steps
  chains = shown.chunks_by(step => (step.fragment_id, step.chip)).map(steps => Chain {
    fragment_id: steps[0].fragment_id,
    chip_ug: steps[0].chip_ug,
    study_ids: steps.map(step => step.study_id),
  })

  if judge(edit tx, curator, chains, summary.tolerance.value) != shown {
    fail error.conflict("its material has changed since it was drafted", code: "stale_plan")
  }

  tx.must_change("update {access.plans(curator)} set status = {Status.adopted} where id = {id}")
  loans.schedule(edit tx, curator, id)
  load_plan(edit tx, curator, id)
}
