// Labs propose studies, and curators decide on them.
import error
import json { Json }
import sql { Row }
import server/db { Page, Tx }
import server/http { Created }
import server/owned
import server/row
import server/row_ids { Id }
import server/verbs { Verbs }
import ./access { Curator, Studies, Techniques, User }
import ./bodies
import ./material { Exposure, Mass }
import ./protocol { Protocol, Refusal }
import ./techniques

pub fn add_routes(edit router: access.Router) {
  router.change("POST /studies", propose_study)
  router.read("GET /studies", list_studies)
  router.query("GET /studies/:id", show_study)
  router.change("POST /studies/:id/approve", approve_study)
  router.change("POST /studies/:id/decline", decline_study)
  router.change("POST /studies/:id/withdraw", withdraw_study)
}

// A study is `scheduled` while it has an open loan.
pub type Status = proposed | approved | declined | withdrawn | scheduled | completed
pub Status is Json
pub Status is Row

pub data Study is Json, Row {
  id: Id<Studies>,
  lab_id: Int,
  title: Text,
  technique_id: Id<Techniques>,
  status: Status,
  protocol: Protocol,
}

// Returns the studies that a plan may serve, of those listed or else of all.
pub fn waiting(edit tx: Tx, curator: Curator, among: List<Id<Studies>>?) -> List<Study> {
  var rows = access.studies(curator).where("status = {Status.approved}")
  if among is some(ids) { rows = rows.where("id = any({ids})") }
  tx.all<Study>("select * from {rows} order by id")
}

pub fn unsuited(id: Id<Studies>, refusal: Refusal) -> error.Error {
  match refusal {
    :altered(exposure) =>
      error.conflict("study {id.value} forbids {exposure}", code: "forbidden_exposure")
    :too_light => error.conflict("study {id.value} needs more material", code: "too_light")
  }
}

type Title = Text where 1 <= it.char_count() <= 200

data Proposal is Json {
  title: Title,
  technique_id: Id<Techniques>,
  min_ug: Mass,
  also_forbids: List<Exposure> = [],
}

fn propose_study(user: User, edit tx: Tx, proposal: Proposal) -> Created<Study> {
  if user.is_curator { fail error.forbidden("only a lab can propose a study") }
  technique = error.check_field(
    "technique_id",
    techniques.find(edit tx, proposal.technique_id),
    "isn't a technique",
  )
  if technique.retired {
    fail error.conflict("that technique has been retired", code: "retired")
  }

  error.check(
    technique.pieces == 0 or proposal.min_ug > technique.loss_ug,
    "min_ug has to be more than the {technique.loss_ug} micrograms that the technique may lose",
  )

  forbids = material.merged(technique.forbids, proposal.also_forbids)
  Created(row.required(tx.execute_one<Study>("""
    insert into {access.studies_of(user)}
      (lab_id, title, technique_id, status, forbids, min_ug, exposes, loss_ug, pieces)
    values (
      {user.account_id}, {proposal.title}, {technique.id}, {Status.proposed},
      {forbids}::text[], {proposal.min_ug}, {technique.exposes}::text[], {technique.loss_ug},
      {technique.pieces})
    returning *
    """)))
}

data Filter is http.Query { status: Status? = none }

fn list_studies(user: User, filter: Filter, paging: owned.Wanted<200>) -> Page<Study> {
  var rows = access.studies_of(user).read_only()
  if filter.status is some(status) { rows = rows.where("status = {status}") }
  db.page<Study>(rows, "id", paging.page())
}

fn show_study(user: User, edit tx: Tx, id: Id<Studies>) -> Study {
  error.found(tx.find<Study>(access.studies_of(user), id))
}

fn approve_study(curator: Curator, edit tx: Tx, id: Id<Studies>, _: bodies.Empty) -> Study {
  move(edit tx, access.studies(curator), id, [:proposed, :declined], :approved)
}

fn decline_study(curator: Curator, edit tx: Tx, id: Id<Studies>, _: bodies.Empty) -> Study {
  move(edit tx, access.studies(curator), id, [:proposed, :approved], :declined)
}

fn withdraw_study(user: User, edit tx: Tx, id: Id<Studies>, _: bodies.Empty) -> Study {
  move(edit tx, access.studies_of(user), id, [:proposed, :approved, :declined], :withdrawn)
}

fn move(
  edit tx: Tx,
  rows: sql.Writable<Studies, sql.Everyone>,
  id: Id<Studies>,
  from: [Status],
  to: Status,
) -> Study {
  study = error.found(tx.find<Study>(rows, id))
  if not from.has(study.status) {
    fail error.conflict("that study is {study.status}", code: "wrong_status")
  }

  moved = Study { ..copy study, status: to }
  tx.save(rows, study, moved)
  moved
}
