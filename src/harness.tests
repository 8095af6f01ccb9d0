// A World takes each step on both the server and the model in model.tests, and expects them to
// agree on whether it's allowed and on what comes of it.
import format { Flat }
import json { Json }
import server/scenarios { Reply, TestClient }
import ./model {
  Chain, ChainKey, Inventory, Leeway, Loan, Model, Piece, ShownLoan, ShownPiece, ShownStudy, Step,
  Study, Technique, Terms,
}
import ./readings { listed }
import ./scenes {
  TechniqueTerms, add_grain, add_technique, correct, corrected_return, curator, cut, divide,
  expose_in_vault, is_conflict, propose, register,
}

pub data Plan is Json { id: Int, untouched_spent_ug: Int, leeway: Flat<Leeway>, steps: List<Step> }
data Holding is Json { id: Int, uncut_fragment_ids: List<Int> }

// What an adopted chain showed, and the untouched mass that its labs have really spent. It has
// strayed once one of them has gone beyond its technique.
pub data Promise { steps: List<Step>, spent_ug: Int = 0, has_strayed: Bool = false }

pub fn Promise.shown_ug(self) -> Int { @steps.sum(step => step.untouched_spent_ug) }

pub data World {
  model: Model = Model {},
  labs: Map<Int, TestClient>,  // By their accounts.
  drafts: List<Plan> = [],
  adopted: Map<Int, Plan> = Map(),
  promises: Map<ChainKey, Promise> = Map(),
}

// ## Comparing

pub fn World.expect_same(self) {
  pieces = @model.pieces.keys().map(id => @model.shown_piece(id))
  expect listed<ShownPiece>(curator(), "/fragments") == pieces
  expect listed<ShownStudy>(curator(), "/studies") == @model.shown_studies()
  expect listed<ShownLoan>(curator(), "/loans") == @model.shown_loans()
  expect json.decode<Inventory>(curator().get("/inventory").body) == @model.inventory()

  for plan in listed<Holding>(curator(), "/plans") {
    expect plan.uncut_fragment_ids == @uncut().filter(id => @model.plan_to_cut(id) == plan.id)
  }

  held = @ready_loans().filter_map(loan => loan.piece)
  expect Set.of(held).size == held.size and held.all(id => @model.pieces[id].loss_ug is none)
  expect @promises.all(
    (_, promise) => promise.has_strayed or promise.spent_ug <= promise.shown_ug()
  )
}

pub fn World.expect_each_lab_sees_its_own(self) {
  for id, lab in @labs {
    expect listed<Technique>(lab, "/techniques") == @model.techniques.values()
    expect listed<ShownStudy>(lab, "/studies")
      == @model.shown_studies().filter(study => study.lab_id == id)
    expect listed<ShownLoan>(lab, "/loans")
      == @model.shown_loans().filter(loan => loan.lab_id == id)
  }
}

// ## Fragments

pub fn World.add_grain(edit self, mass_ug: Int, marks: [Text] = []) {
  id = add_grain("Grain {mass_ug}", mass_ug, json.encode(marks))
  @model.pieces[id] = Piece { id, parent: none, mass_ug }
  @model.mark(id, marks)
}

pub fn World.divide(edit self, piece: Piece, outcome: Outcome) {
  masses = outcome.masses(piece.mass_ug, Terms { min_ug: 1, pieces: 3 })
  is_free = @model.is_free(piece.id)
  reply = divide(piece.id, masses, piece.mass_ug - masses.sum())
  expect reply.status() == if is_free { 201 } else { 409 }
  if is_free { @model.divide(piece.id, pieces_made(reply, masses)) }
}

pub fn World.leak(edit self, id: Int, mark: Str) {
  expect expose_in_vault(id, "[\"{mark}\"]").status() == 201
  @model.mark(id, [mark])
}

// ## Loans

// The open loans whose turn has come.
pub fn World.ready_loans(self) -> List<Loan> {
  @model.loans.values().filter(loan => loan.is_open() and loan.piece is not none)
}

fn World.lab_of(self, study_id: Int) -> TestClient { @labs[@model.studies[study_id].lab_id] }

// The study isn't run if its material is `unused` or `dropped`.
pub type Outcome = at_worst | whole | lighter | halved | gone | unused | dropped

fn Outcome.masses(self, mass_ug: Int, terms: Terms) -> List<Int> {
  masses: List<Int> = match self {
    :at_worst => terms.worst_masses(mass_ug)
    :whole | :unused => [mass_ug]
    :lighter => [mass_ug - 7]
    :halved => [mass_ug / 3, mass_ug / 2]
    :gone | :dropped => []
  }

  masses.filter(mass => mass > 0)
}

fn pieces_made(reply: Reply, masses: [Int]) -> List<(Int, Int)> {
  List.filled_by(masses.size, at => (reply.int_at("pieces.{at}.id"), masses[at]))
}

// Charges a loan's chain for what its lab has just done to the inventory.
fn World.charge(edit self, loan: Loan, before: Inventory, is_within_technique: Bool) {
  after = @model.inventory()
  edit promise = @promises[loan.chain]
  promise.spent_ug += before.untouched_ug - after.untouched_ug
  if not is_within_technique { promise.has_strayed = true }
}

pub fn World.give_back(edit self, loan: Loan, outcome: Outcome, has_run: Bool) {
  (terms, before) = (@model.studies[loan.study_id].terms, @model.inventory())
  mass_ug = @model.pieces[loan.piece else panic("it isn't this loan's turn")].mass_ug
  masses = outcome.masses(mass_ug, terms)
  loss_ug = mass_ug - masses.sum()
  body = json.object().put("pieces_ug", masses).int("loss_ug", loss_ug).put("study_ran", has_run)
  reply = @lab_of(loan.study_id).post("/loans/{loan.id}/return", body.finish())
  expect reply.status() == if loan.may_return(has_run) { 200 } else { 409 }
  if reply.status() == 409 { return }

  @model.take_back(loan.id, pieces_made(reply, masses), has_run)
  @charge(loan, before, terms.allows_return(masses, loss_ug))
}

// Takes a loan one step further, and cancels it if its material no longer suits it.
pub fn World.advance(edit self, loan: Loan, outcome: Outcome) {
  id = loan.piece else panic("it isn't this loan's turn")
  if loan.stage == :received {
    return @give_back(loan, outcome, outcome != :unused and outcome != :dropped)
  }

  promise = @promises[loan.chain]
  step =
    promise.steps.first_where(step => step.study_id == loan.study_id) else panic("it has a step")
  expect promise.has_strayed or @model.pieces[id].mass_ug >= step.arrives.mass_ug

  reply = if loan.stage == :planned {
    curator().post("/loans/{loan.id}/shipment", "")
  } else {
    @lab_of(loan.study_id).post("/loans/{loan.id}/receipt", "")
  }

  expect reply.status() == if @model.suits(id, loan.study_id) { 200 } else { 409 }
  if reply.status() == 409 { return @cancel(loan) }
  @model.loans[loan.id].stage = if loan.stage == :planned { :shipped } else { :received }
  @model.loans[loan.id].was_shipped = true
  @model.loans[loan.id].was_received = loan.stage == :shipped
}

// Only a curator can say that the material arrived before this loan's treatments.
pub fn World.vouch(edit self, loan: Loan) {
  (path, body) = ("/loans/{loan.id}/receipt", `{"before_treatments":true}`)
  is_allowed = loan.stage == :shipped
    and loan.piece is some(id)
    and @model.suits(id, loan.study_id, apart_from_loan: loan.id)
  expect @lab_of(loan.study_id).post(path, body).status() == 403
  expect curator().post(path, body).status() == if is_allowed { 200 } else { 409 }
  if is_allowed {
    @model.loans[loan.id] = Loan { ..loan, stage: :received, was_received: true }
  }
}

pub fn World.cancel(edit self, loan: Loan) {
  is_allowed = loan.stage == :planned or loan.stage == :shipped
  expect curator().post("/loans/{loan.id}/cancel", "").status()
    == if is_allowed { 200 } else { 409 }
  if is_allowed { @model.cancel(loan.id) }
}

// Whoever has been sent the material may know what happened to it, however the loan ended.
pub fn World.report(edit self, loan: Loan, mark: Str) {
  reply =
    @lab_of(loan.study_id).post("/loans/{loan.id}/treatments", "\{\"exposures\":[\"{mark}\"]}")
  expect reply.status() == if loan.was_shipped { 201 } else { 409 }
  if not loan.was_shipped { return }

  before = @model.inventory()
  @model.mark(loan.piece else panic("it has been shipped"), [mark], loan.id)
  @charge(loan, before, @model.studies[loan.study_id].terms.effects().has(mark))
}

// ## Cuts

pub fn World.uncut(self) -> List<Int> {
  @model.pieces.keys().filter(id => @model.plan_to_cut(id) is not none)
}

// How the chips come out. A `wasteful` cut also loses all the rest, and an `oversize` one is
// refused.
pub type Luck = lightest | heaviest | first_crumbles | wasteful | oversize

fn Luck.mass_of(self, step: Step, leeway: Leeway) -> Int? {
  chip_ug = step.chip_ug else panic("it's a chip's step")
  match self {
    :lightest | :wasteful => chip_ug
    :heaviest => leeway.heaviest(chip_ug)
    :first_crumbles => if step.chip == 0 { none } else { chip_ug }
    :oversize => leeway.heaviest(chip_ug) + 1
  }
}

pub fn World.cut(edit self, id: Int, luck: Luck) {
  mass_ug = @model.pieces[id].mass_ug
  plan_id = @model.plan_to_cut(id) else {
    expect is_conflict(cut(id, [], [mass_ug], 0), "wrong_status")
    return
  }

  (leeway, before) = (@adopted[plan_id].leeway.value, @model.inventory())
  firsts = @adopted[plan_id].steps.filter(step => step.fragment_id == id and step.position == 0)
  chips_ug = firsts.map(step => luck.mass_of(step, leeway))
  if luck == :oversize {
    expect is_conflict(cut(id, chips_ug, [], 0), "wrong_chips")
    return
  }

  made_ug = chips_ug.filter_map(chip_ug => chip_ug)
  loss_ug = if luck == :wasteful {
    mass_ug - made_ug.sum()
  } else {
    firsts.size * leeway.chip_loss_ug
  }

  rest_ug = [mass_ug - made_ug.sum() - loss_ug].filter(mass => mass > 0)
  var made = pieces_made(cut(id, chips_ug, rest_ug, loss_ug), made_ug + rest_ug)
  @model.divide(id, made)

  spent_ug = before.untouched_ug - @model.inventory().untouched_ug
  for at, chip_ug in chips_ug {
    chain: ChainKey = (plan_id, id, at)
    @model.hand_on(chain, if chip_ug is none { none } else { some(made.remove(0).0) })
    @promises[chain].spent_ug += spent_ug / firsts.size
    if luck == :wasteful { @promises[chain].has_strayed = true }
  }
}

// ## Corrections

pub type Reweighing = same | tenth | one_less | one_more | tenfold

fn Reweighing.of(self, mass_ug: Int) -> Int {
  match self {
    :same => mass_ug
    :tenth => mass_ug.ceil_div(10)
    :one_less => max(mass_ug - 1, 1)
    :one_more => mass_ug + 1
    :tenfold => min(mass_ug * 10, 1_000_000_000_000)
  }
}

data Noted is Json { exposures: List<Text>, note: Text }

pub fn World.correct(edit self, id: Int, reweighing: Reweighing) {
  mass_ug = reweighing.of(@model.pieces[id].mass_ug)
  reply = correct(id, mass_ug)
  if @model.correct(id, mass_ug) is some(code) {
    expect is_conflict(reply, code)
  } else {
    expect json.decode<ShownPiece>(reply.body) == @model.shown_piece(id)
  }

  @expect_corrections_listed(id)
}

// The lab's balance shows what `reweighing` makes of the mass on record, and a curator enters that.
pub fn World.give_back_corrected(
  edit self,
  loan: Loan,
  reweighing: Reweighing,
  outcome: Outcome,
  has_run: Bool,
) {
  (terms, before) = (@model.studies[loan.study_id].terms, @model.inventory())
  piece = @model.pieces[loan.piece else panic("it isn't this loan's turn")]
  mass_ug = reweighing.of(piece.mass_ug)
  masses = outcome.masses(mass_ug, terms)
  loss_ug = mass_ug - masses.sum()
  (path, body) = ("/loans/{loan.id}/return", corrected_return(masses, loss_ug, mass_ug, has_run))
  expect @lab_of(loan.study_id).post(path, body).status() == 403

  reply = curator().post(path, body)
  if not loan.may_return(has_run) {
    expect is_conflict(reply, "wrong_status")
  } else if not @model.correct_lent(loan.id, mass_ug) {
    expect is_conflict(reply, "unbalanced")
  } else {
    expect reply.status() == 200
    @model.take_back(loan.id, pieces_made(reply, masses), has_run)
    @charge(loan, before, mass_ug == piece.mass_ug and terms.allows_return(masses, loss_ug))
  }

  @expect_corrections_listed(piece.id)
}

fn World.expect_corrections_listed(self, id: Int) {
  // Every other treatment in these histories has an exposure.
  history = listed<Noted>(curator(), "/fragments/{id}/treatments")
  expect history.filter(each => each.exposures.is_empty()).map(each => each.note)
    == @model.shown_corrections(id)
}

// ## Studies

pub type Mark = air | coating | resin | split | residue
pub type Small = Int where 0 <= it <= 3

// A study, with a technique of its own.
pub data Wish {
  forbids: Mark? = none,
  also_forbids: Mark? = none,
  exposes: Mark? = none,
  size: Small = 0,
  loss_ug: Small = 0,
  pieces: Small = 1,
}

fn names(mark: Mark?) -> List<Text> {
  if mark is some(it) { [it.name] } else { [] }
}

pub fn World.propose(edit self, wish: Wish) -> Int {
  (lab_id, min_ug) = (2 + @model.studies.size % 2, 4 + 12 * wish.size)
  name = "Technique {@model.studies.size}"
  technique_id = add_technique(TechniqueTerms {
    name,
    forbids: names(wish.forbids),
    exposes: names(wish.exposes),
    loss_ug: wish.loss_ug,
    pieces: wish.pieces,
  })

  @model.register(technique_id, name)

  added = names(wish.also_forbids)
  id = propose(@labs[lab_id], technique_id, min_ug, added.map(mark => mark[..])).int_at("id")
  terms = Terms {
    forbids: names(wish.forbids) + added,
    exposes: names(wish.exposes),
    min_ug,
    loss_ug: wish.loss_ug,
    pieces: wish.pieces,
  }

  @model.studies[id] = Study { id, lab_id, technique_id, terms, decision: "proposed" }
  id
}

// The lab asks for another study just like this one.
pub fn World.propose_again(edit self, study: Study) {
  forbids = study.terms.forbids.map(mark => mark[..])
  reply = propose(@labs[study.lab_id], study.technique_id, study.terms.min_ug, forbids)
  if @model.techniques[study.technique_id].retired {
    expect is_conflict(reply, "retired")
  } else {
    id = reply.int_at("id")
    @model.studies[id] = Study { ..copy study, id, decision: "proposed" }
  }
}

pub fn World.retire(edit self, id: Int) {
  @model.techniques[id].retired = true
  reply = curator().post("/techniques/{id}/retire", "")
  expect reply.status() == 200 and json.decode<Technique>(reply.body) == @model.techniques[id]
}

pub fn World.register_again(edit self, name: Str) {
  reply = register(TechniqueTerms { name, pieces: 0 })
  if @model.is_on_offer(name) {
    expect is_conflict(reply, "name_taken")
  } else {
    @model.register(reply.int_at("id"), name)
  }
}

pub table Decision | status: Str {
  approve          | "approved"
  decline          | "declined"
  withdraw         | "withdrawn"
}

pub fn World.decide(edit self, id: Int, decision: Decision) {
  status = @model.status_of(id)
  is_allowed = status != decision.status and status is "proposed" | "approved" | "declined"
  client = if decision == :withdraw { @lab_of(id) } else { curator() }
  expect client.post("/studies/{id}/{decision}", "").status() == if is_allowed { 200 } else { 409 }
  if is_allowed { @model.studies[id].decision = decision.status }
}

// ## Plans

fn Plan.chains(self) -> List<Chain> {
  @steps.chunks_by(step => (step.fragment_id, step.chip)).map(steps => Chain {
    fragment_id: steps[0].fragment_id,
    chip_ug: steps[0].chip_ug,
    study_ids: steps.map(step => step.study_id),
  })
}

fn World.keep_draft(edit self, reply: Reply) {
  plan = json.decode<Plan>(reply.body)
  expect @model.steps_of(plan.chains(), plan.leeway.value) == plan.steps
  expect plan.untouched_spent_ug == plan.steps.sum(step => step.untouched_spent_ug)
  @drafts.push(plan)
}

// Returns true if the plan was accepted.
pub fn World.write(edit self, chains: [Chain]) -> Bool {
  body = json.object().text("name", "By hand").int("chip_loss_ug", 2).put("chains", chains)
  reply = curator().post("/plans", body.finish())
  steps = @model.steps_of(chains, Leeway { chip_loss_ug: 2 })
  expect reply.status() == if steps is none { 409 } else { 201 }
  if steps is none { return false }

  @keep_draft(reply)
  expect @drafts.last()?.steps == steps
  true
}

pub fn World.adopt(edit self, plan: Plan) {
  is_allowed = @model.steps_of(plan.chains(), plan.leeway.value) == plan.steps
  expect curator().post("/plans/{plan.id}/adopt", "").status() == if is_allowed { 200 } else { 409 }
  if not is_allowed { return }

  @drafts.retain(other => other.id != plan.id)
  @adopted[plan.id] = plan
  loans = listed<ShownLoan>(curator(), "/loans?plan_id={plan.id}")
  for at, step in plan.steps {
    id = loans[at].id
    chain = (plan.id, step.fragment_id, step.chip)
    piece: Int? = if step.position == 0 and step.chip is none { step.fragment_id } else { none }
    @model.loans[id] = Loan { id, chain, study_id: step.study_id, piece }
    @promises.get_or_insert(chain, Promise { steps: [] }).steps.push(step)
  }
}

pub fn World.adopt_latest(edit self) { @adopt(@drafts.last() else return) }

pub fn World.adopt_suggestion(edit self, reply: Reply) {
  @keep_draft(reply)
  expect @drafts.last() is some(plan) and plan.steps.all(step => {
    not @model.shown_piece(step.fragment_id).exposures.has("residue")
  })

  @adopt_latest()
}
