// A loan is one step of an adopted plan. The first open loan of a chain holds the chain's material,
// and hands it on to the next when it ends. A chain that starts from a chip has none until its cut.
import error
import json { Json }
import sql { Row }
import server/db { Page, Tx }
import server/http { Created }
import server/owned
import server/row
import server/row_ids { Id }
import server/verbs { Verbs }
import ./access { Curator, Fragments, Loans, Plans, Studies, User }
import ./bodies
import ./corrections
import ./fragments { Fragment }
import ./material { Exposure, Mass, Micrograms, Weighing }
import ./protocol { Protocol }
import ./studies
import ./treatments { NewTreatment, Treatment }

pub fn add_routes(edit router: access.Router) {
  router.query("GET /loans", list_loans)
  router.query("GET /loans/:id", show_loan)
  router.change("POST /loans/:id/shipment", record_shipment)
  router.change("POST /loans/:id/receipt", record_receipt)
  router.change("POST /loans/:id/treatments", record_treatment)
  router.query("GET /loans/:id/treatments", list_treatments)
  router.change("POST /loans/:id/return", record_return)
  router.change("POST /loans/:id/cancel", cancel_loan)
}

type Status = planned | shipped | received | returned | canceled
Status is Json
Status is Row

data Loan {
  id: Id<Loans>,
  plan_id: Id<Plans>,
  start_id: Id<Fragments>,  // The fragment that its chain starts from.
  chip: Int?,               // Its chip's number, or none if its chain takes that fragment whole.
  position: Int,
  study_id: Id<Studies>,
  lab_id: Int,
  status: Status,
  fragment_id: Id<Fragments>?,  // It's none until the loan's turn comes.
  shipped_at: Moment?,
  received_at: Moment?,
  ended_at: Moment?,
}

// The column was named when a fragment had only one chain, so it stood for that chain. Migrations
// that have run use the name, so it stays.
Loan is Row { start_id as "chain_id" }

// Another lab's loan gets 404, as if it didn't exist.
fn find_own(edit tx: Tx, user: User, id: Id<Loans>) -> Loan {
  error.found(tx.find<Loan>(access.loans_of(user), id))
}

fn Loan.check_status(self, allowed: [Status]) {
  if not allowed.has(@status) {
    fail error.conflict("that loan is {@status}", code: "wrong_status")
  }
}

fn Loan.lent_id(self) -> Id<Fragments> {
  @fragment_id
    else fail error.conflict("an earlier study still has the material", code: "not_its_turn")
}

fn fragment_of(edit tx: Tx, loan: Loan) -> Fragment {
  fragments.find(edit tx, loan.lent_id()) else panic("a foreign key keeps a loan's fragment")
}

fn protocol_of(edit tx: Tx, loan: Loan) -> Protocol {
  row.required(tx.one<Protocol>("select * from {access.study_of_loan(loan.study_id)}"))
}

// Adds a loan for each step of a plan, which reserves its fragments and its studies.
pub fn schedule(edit tx: Tx, curator: Curator, plan_id: Id<Plans>) {
  (steps, every_study) = (access.plan_steps(curator), access.studies(curator))

  // The plan has just been judged, so only an adoption that's racing this one can conflict with it.
  // With `on conflict`, Postgres then has this transaction run again, and the plan is judged anew.
  // No loan is ever skipped, or the commit would break `study_is_scheduled_while_lent`.
  tx.execute("""
    insert into {access.loans(curator)}
      (plan_id, chain_id, chip, position, study_id, lab_id, status, fragment_id)
    select plan_id, fragment_id, chip, position, study_id, study.lab_id, {Status.planned},
      case when position = 0 and chip is null then fragment_id end
    from {steps} join {every_study} on study.id = plan_step.study_id
    where plan_id = {plan_id} order by fragment_id, chip, position
    on conflict do nothing
    """)

  tx.execute("""
    update {every_study} set status = {studies.Status.scheduled}
    where id in (select plan_step.study_id from {steps} where plan_step.plan_id = {plan_id})
    """)
}

// ## Showing loans

data View {
  id: Id<Loans>,
  plan_id: Id<Plans>,
  study_id: Id<Studies>,
  lab_id: Int,
  status: Status,
  fragment: Fragment?,
  spoiled_by: List<Exposure>,
  shipped_at: Moment?,
  received_at: Moment?,
  ended_at: Moment?,
}

View is Json { writes_null = true }

// A loan, with the exposures of any fragment that its chip is still to be cut from.
data Listed is Row { loan: Loan, uncut_exposures: List<Exposure>? }

fn listed(rows: sql.Rows<Loans>) -> sql.Rows<Listed> {
  """
    select *, (select exposures from {access.fragments()} where {access.awaits_cut}) as uncut_exposures
    from {rows}
    """
}

// A loan that has just moved on awaits no cut, so it needs no `uncut_exposures`.
fn view(edit tx: Tx, loan: Loan, uncut_exposures: List<Exposure>? = none) -> View {
  // A canceled loan's fragment goes on to other labs, and what they do to it isn't shown here.
  is_shown = loan.status != :canceled and loan.fragment_id is not none
  fragment = if is_shown { some(fragment_of(edit tx, loan)) } else { none }
  arriving = fragment.map(lent => exposures_on_arrival(edit tx, loan, lent)) else uncut_exposures
  spoiled_by = arriving.map(exposures => forbidden_among(edit tx, loan, exposures)) else []
  View {
    id: loan.id,
    plan_id: loan.plan_id,
    study_id: loan.study_id,
    lab_id: loan.lab_id,
    status: loan.status,
    fragment,
    spoiled_by,
    shipped_at: loan.shipped_at,
    received_at: loan.received_at,
    ended_at: loan.ended_at,
  }
}

// Leaves out what the loan's own study did to the material. Once that has been received, an
// exposure that's reported late on an earlier loan or in the vault still counts.
fn exposures_on_arrival(edit tx: Tx, loan: Loan, lent: Fragment) -> List<Exposure> {
  if loan.received_at is none { return lent.exposures }
  treatments.exposures_apart_from(edit tx, lent, loan.id)
}

fn forbidden_among(edit tx: Tx, loan: Loan, exposures: [Exposure]) -> List<Exposure> {
  protocol_of(edit tx, loan).forbids.filter(exposure => exposures.has(exposure))
}

data Filter is http.Query {
  status: Status? = none,
  plan_id: Int? = none,
  study_id: Int? = none,
  fragment_id: Int? = none,
}

fn list_loans(user: User, edit tx: Tx, filter: Filter, paging: owned.Wanted<100>) -> Page<View> {
  var rows = access.loans_of(user).read_only()
  if filter.status is some(status) { rows = rows.where("status = {status}") }
  if filter.plan_id is some(id) { rows = rows.where("plan_id = {id}") }
  if filter.study_id is some(id) { rows = rows.where("study_id = {id}") }
  if filter.fragment_id is some(id) { rows = rows.where("fragment_id = {id}") }

  page = tx.page<Listed>(listed(rows), "id", paging.page())
  items = page.items.map(found => view(edit tx, found.loan, found.uncut_exposures))
  Page { items, next: page.next }
}

fn show_loan(user: User, edit tx: Tx, id: Id<Loans>) -> View {
  found = error.found(tx.find<Listed>(listed(access.loans_of(user).read_only()), id))
  view(edit tx, found.loan, found.uncut_exposures)
}

// ## From the vault to the lab

fn check_material(edit tx: Tx, loan: Loan, before_treatments: Bool = false) {
  lent = fragment_of(edit tx, loan)
  var offered = lent.material()
  if before_treatments {
    offered.exposures = treatments.exposures_apart_from(edit tx, lent, loan.id)
  }

  if protocol_of(edit tx, loan).refusal(offered) is some(refusal) {
    fail studies.unsuited(loan.study_id, refusal)
  }
}

// The plan only had a forecast, so this looks at the material as it really is.
fn record_shipment(curator: Curator, edit tx: Tx, id: Id<Loans>, _: bodies.Empty) -> View {
  rows = access.loans(curator)
  loan = error.found(tx.find<Loan>(rows, id))
  loan.check_status([:planned])
  if loan.chip is not none and tx.find<Loan>(access.loans_awaiting_cut(curator), id) is not none {
    fail error.conflict("its chip hasn't been cut yet", code: "not_cut")
  }

  check_material(edit tx, loan)
  shipped = row.required(
    tx.execute_one<Loan>(
      "update {rows} set status = {Status.shipped}, shipped_at = now() where id = {id} returning *"
    )
  )

  view(edit tx, shipped)
}

// `before_treatments` says that the material arrived before anything recorded on this loan was done
// to it. Only a person can tell that from damage on the way, so it takes a curator.
data Receipt is Json { before_treatments: Bool = false }

// An exposure may have been recorded since it was shipped, so this looks again.
fn record_receipt(user: User, edit tx: Tx, id: Id<Loans>, sent: bodies.Optional<Receipt>) -> View {
  receipt = sent.value else Receipt {}
  loan = find_own(edit tx, user, id)
  if receipt.before_treatments and not user.is_curator {
    fail error.forbidden("only a curator can say that material arrived before its treatments")
  }

  loan.check_status([:shipped])
  check_material(edit tx, loan, receipt.before_treatments)
  received = row.required(tx.execute_one<Loan>("""
    update {access.loans_of(user)} set status = {Status.received}, received_at = now(),
      received_before_treatments = {receipt.before_treatments}
    where id = {id} returning *
    """))

  view(edit tx, received)
}

// A lab can report a seal that broke on the way, and a leak that it finds after the loan has ended.
fn record_treatment(
  user: User,
  edit tx: Tx,
  id: Id<Loans>,
  new: NewTreatment,
) -> Created<Treatment> {
  loan = find_own(edit tx, user, id)
  if loan.shipped_at is none {
    fail error.conflict("that loan hasn't been shipped", code: "wrong_status")
  }

  Created(treatments.record(edit tx, user.account_id, loan.lent_id(), id, new))
}

fn list_treatments(
  user: User,
  edit tx: Tx,
  id: Id<Loans>,
  paging: owned.Wanted<200>,
) -> Page<Treatment> {
  loan = find_own(edit tx, user, id)
  rows = access.treatments().where("fragment_id = {loan.fragment_id} and loan_id = {id}")
  tx.page<Treatment>(rows, "id", paging.page())
}

// ## Ending a loan

data Return is Json {
  pieces_ug: List<Mass>,
  loss_ug: Micrograms,
  study_ran: Bool = true,
  corrected_mass_ug: Mass? = none,  // What the grain really weighed when it was lent.
}

fn Return.check_allowed(self, user: User, loan: Loan) {
  claim if succeeds and @corrected_mass_ug is not none { user.is_curator }

  if @corrected_mass_ug is not none and not user.is_curator {
    fail error.forbidden("only a curator can correct a mass")
  }

  // A study only runs on what it has received, but any shipment can come back unused.
  allowed: List<Status> = if @study_ran { [:received] } else { [:shipped, :received] }
  loan.check_status(allowed)
}

data Returned is Json { loan: View, pieces: List<Fragment> }

// This records what happened, even if it isn't what the technique led curators to expect.
fn record_return(user: User, edit tx: Tx, id: Id<Loans>, report: Return) -> Returned {
  claim if not user.is_curator { corrections.record never called }

  loan = find_own(edit tx, user, id)
  report.check_allowed(user, loan)
  if report.study_ran { record_implied_treatment(edit tx, user, loan) }

  // This comes after that treatment, so that the pieces inherit its exposures.
  weighed = weigh_in(edit tx, user, loan, report)
  returned = end(edit tx, loan, :returned, if report.study_ran { :completed } else { :approved })
  hand_on(edit tx, loan.chain(), weighed.next_piece())
  Returned { loan: view(edit tx, returned), pieces: weighed.pieces }
}

// A treatment that the lab forgot to record mustn't leave the material looking untouched.
fn record_implied_treatment(edit tx: Tx, user: User, loan: Loan) {
  exposures = protocol_of(edit tx, loan).marks()
  if exposures.is_empty() { return }

  implied = NewTreatment { exposures, note: "Implied by the study's technique." }
  _ = treatments.record(edit tx, user.account_id, loan.lent_id(), loan.id, implied)
}

data Weighed { pieces: List<Fragment>, is_corrected: Bool }

// Divides the lent fragment into what came back, after correcting its mass if the report asks.
fn weigh_in(edit tx: Tx, user: User, loan: Loan, report: Return) -> Weighed {
  lent = fragment_of(edit tx, loan)
  corrected = match report.corrected_mass_ug {
    some(mass_ug) => corrections.record(edit tx, user.account_id, lent, mass_ug)
    none => none
  }

  weighing = Weighing { pieces_ug: report.pieces_ug, loss_ug: report.loss_ug }
  pieces = fragments.divide(edit tx, corrected else lent, weighing)
  Weighed { pieces, is_corrected: corrected is not none }
}

// After a correction nothing goes on, since the rest of the chain was planned on the wrong mass.
fn Weighed.next_piece(self) -> Id<Fragments>? {
  if @is_corrected { none } else { @pieces.max_by(piece => piece.mass_ug)?.id }
}

// The fragment goes on with the mass that it had. A shipment that has to be weighed is returned.
fn cancel_loan(curator: Curator, edit tx: Tx, id: Id<Loans>, _: bodies.Empty) -> View {
  loan = error.found(tx.find<Loan>(access.loans(curator), id))
  loan.check_status([:planned, :shipped])
  canceled = end(edit tx, loan, :canceled, :approved)
  if loan.fragment_id is some(fragment_id) { hand_on(edit tx, loan.chain(), fragment_id) }
  view(edit tx, canceled)
}

fn end(edit tx: Tx, loan: Loan, status: Status, study_status: studies.Status) -> Loan {
  tx.must_change("update {access.study_of_loan(loan.study_id)} set status = {study_status}")
  row.required(
    tx.execute_one<Loan>(
      "update {loan.chain()} set status = {status}, ended_at = now() where id = {loan.id} returning *"
    )
  )
}

// ## Handing material on

fn Loan.chain(self) -> sql.Writable<Loans, sql.Everyone> {
  access.loans_in_chain(@plan_id, @start_id, @chip)
}

// Gives a chain the chip that has just been cut for it, which is none if it couldn't be made.
pub fn start_chain(
  edit tx: Tx,
  plan_id: Id<Plans>,
  start_id: Id<Fragments>,
  chip: Int,
  piece: Id<Fragments>?,
) {
  hand_on(edit tx, access.loans_in_chain(plan_id, start_id, chip), piece)
}

// Gives the chain's material to its next loan, if it has one. With none to give, the rest of
// the chain is canceled.
fn hand_on(edit tx: Tx, chain: sql.Writable<Loans, sql.Everyone>, left: Id<Fragments>?) {
  waiting = tx.all<Loan>("select * from {chain} where status = {Status.planned} order by position")
  if left is none {
    for loan in waiting { _ = end(edit tx, loan, :canceled, :approved) }
  } else if waiting.first() is some(next) {
    tx.must_change("update {chain} set fragment_id = {left} where id = {next.id}")
  }
}
