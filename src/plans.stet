// A plan is a set of chains, with the untouched material that they would spend. A draft holds
// nothing back, so curators can make several and compare them.
import error
import format { Flat }
import json { Json }
import sql { Row }
import server/db { Page, Tx }
import server/http { Created }
import server/owned
import server/row
import server/row_ids { Id }
import server/verbs { Verbs }
import ./access { Curator, Fragments, Plans, Studies }
import ./bodies { Name }
import ./chipping { Tolerance }
import ./judging { Chain, Step, judge }
import ./loans

pub fn add_routes(edit router: access.Router) {
  router.with(http.Options { cpu: 10s }, group => {
    group.change("POST /plans", write_plan)
    group.change("POST /plans/:id/adopt", adopt_plan)
  })

  router.read("GET /plans", list_plans)
  router.query("GET /plans/:id", show_plan)
  router.change("DELETE /plans/:id", discard_plan)
}

pub type Status = draft | adopted
pub Status is Json
pub Status is Row

pub data Summary is Json, Row {
  id: Id<Plans>,
  name: Text,
  status: Status,
  studies_served: Int,
  fragments_used: Int,
  untouched_spent_ug: Int,
  unplaced_study_ids: List<Id<Studies>>,
  tolerance: Flat<Tolerance>,
  uncut_fragment_ids: List<Id<Fragments>>,
}

fn summaries(curator: Curator) -> sql.Rows<Summary> {
  """
    select *, array(
      select distinct chain_id from {access.loans_awaiting_cut(curator)}
      where loan.plan_id = plan.id order by chain_id) as uncut_fragment_ids
    from {access.plans(curator)}
    """
}

pub data Plan is Json { summary: Flat<Summary>, steps: List<Step> }

// ## Drafts

data NewPlan is Json { name: Name, chains: List<Chain>, tolerance: Flat<Tolerance> }

fn write_plan(curator: Curator, edit tx: Tx, new: NewPlan) -> Created<Plan> {
  steps = judge(edit tx, curator, new.chains, new.tolerance.value)
  Created(save_draft(edit tx, curator, new.name, new.tolerance.value, steps, []))
}

data StepRow is Row { plan_id: Id<Plans>, step: Step }

pub fn save_draft(
  edit tx: Tx,
  curator: Curator,
  name: Str,
  tolerance: Tolerance,
  steps: [Step],
  unplaced: [Id<Studies>],
) -> Plan {
  fragments_used = Set.of(steps.map(step => step.fragment_id)).size
  spent_ug = steps.sum(step => Int(step.untouched_spent_ug))
  plan_id = row.required(tx.execute_one<Id<Plans>>("""
    insert into {access.plans(curator)} (
      name, status, studies_served, fragments_used, untouched_spent_ug, unplaced_study_ids,
      chip_margin_percent, chip_loss_ug)
    values (
      {name}, {Status.draft}, {steps.size}, {fragments_used}, {spent_ug}, {unplaced}::bigint[],
      {tolerance.chip_margin_percent}, {tolerance.chip_loss_ug})
    returning id
    """))

  _ = tx.insert_all(access.plan_steps(curator), steps.map(step => StepRow { plan_id, step }))
  load_plan(edit tx, curator, plan_id)
}

fn load_plan(edit tx: Tx, curator: Curator, id: Id<Plans>) -> Plan {
  summary = error.found(tx.find<Summary>(summaries(curator), id))
  steps = tx.all<Step>(
    "select * from {access.plan_steps(curator)} where plan_id = {id} order by fragment_id, chip, position"
  )

  Plan { summary: Flat(summary), steps }
}

fn list_plans(curator: Curator, paging: owned.Wanted<200>) -> Page<Summary> {
  db.page<Summary>(summaries(curator), "id", paging.page())
}

fn show_plan(curator: Curator, edit tx: Tx, id: Id<Plans>) -> Plan {
  load_plan(edit tx, curator, id)
}

fn find_draft(edit tx: Tx, curator: Curator, id: Id<Plans>) -> Summary {
  summary = error.found(tx.find<Summary>(summaries(curator), id))
  if summary.status != :draft {
    fail error.conflict("that plan has been adopted", code: "wrong_status")
  }

  summary
}

fn discard_plan(curator: Curator, edit tx: Tx, id: Id<Plans>) {
  draft = find_draft(edit tx, curator, id)
  tx.must_change("delete from {access.plans(curator)} where id = {draft.id}")
}

// The chains are judged again, so curators only ever adopt the figures that they were shown.
fn adopt_plan(curator: Curator, edit tx: Tx, id: Id<Plans>, _: bodies.Empty) -> Plan {
  summary = find_draft(edit tx, curator, id)
  shown = load_plan(edit tx, curator, id).steps
  chains = shown.chunks_by(step => (step.fragment_id, step.chip)).map(steps => Chain {
    fragment_id: steps[0].fragment_id,
    chip_ug: steps[0].chip_ug,
    study_ids: steps.map(step => step.study_id),
  })

  if judge(edit tx, curator, chains, summary.tolerance.value) != shown {
    fail error.conflict("its material has changed since it was drafted", code: "stale_plan")
  }

  tx.must_change("update {access.plans(curator)} set status = {Status.adopted} where id = {id}")
  loans.schedule(edit tx, curator, id)
  load_plan(edit tx, curator, id)
}
