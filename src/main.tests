// Runs generated histories on the server and on the model in model.tests, and compares them after
// each action.
import json { Json }
import keys
import server/scenarios { Reply, TestClient }
import ./model { Inventory, Loan, Model, Piece, ShownLoan, ShownPiece, ShownStudy, Study, Terms }
import ./scenes {
  add_grain, add_lab, add_study, add_techniques, adopt, chip, curator, expose_in_vault, suggest,
  with_server,
}

with scenarios
with keys.Keys, KeyChecks = scenes.fake_keys()

// `labs` is keyed by each one's account.
data World { model: Model = Model {}, labs: Map<Int, TestClient> }

// ## Comparing

fn listed<T: Json + Owned>(client: TestClient, path: Str) -> List<T> {
  json.decode<List<T>>(client.get(path).json_at("items"))
}

fn World.expect_same(self) {
  pieces = @model.pieces.keys().map(id => @model.shown_piece(id))
  expect listed<ShownPiece>(curator(), "/fragments") == pieces
  expect listed<ShownStudy>(curator(), "/studies") == @model.shown_studies()
  expect listed<ShownLoan>(curator(), "/loans") == @model.shown_loans()
  expect json.decode<Inventory>(curator().get("/inventory").body) == @model.inventory()

  held = @ready_loans().filter_map(loan => loan.piece)
  expect Set.of(held).size == held.size and held.all(id => @model.pieces[id].loss_ug is none)
}

fn World.expect_each_lab_sees_its_own(self) {
  for id, lab in @labs {
    expect listed<ShownStudy>(lab, "/studies")
      == @model.shown_studies().filter(study => study.lab_id == id)
    expect listed<ShownLoan>(lab, "/loans")
      == @model.shown_loans().filter(loan => loan.lab_id == id)
  }
}

// ## Loans

// The open loans whose turn has come.
fn World.ready_loans(self) -> List<Loan> {
  @model.loans.values().filter(loan => loan.is_open() and loan.piece is not none)
}

fn World.lab_of(self, study_id: Int) -> TestClient { @labs[@model.studies[study_id].lab_id] }

// The study isn't run if its material is `unused` or `dropped`.
type Outcome = whole | lighter | halved | gone | unused | dropped

fn Outcome.masses(self, mass_ug: Int) -> List<Int> {
  masses: List<Int> = match self {
    :whole | :unused => [mass_ug]
    :lighter => [mass_ug - 7]
    :halved => [mass_ug / 3, mass_ug / 2]
    :gone | :dropped => []
  }

  masses.filter(mass => mass > 0)
}

fn pieces_made(reply: Reply, masses: [Int]) -> List<(Int, Int)> {
  List.filled_by(masses.size, at => (reply.int_at("pieces.{at}.id"), masses[at]))
}

fn World.give_back(edit self, loan: Loan, piece: Piece, outcome: Outcome) {
  (masses, has_run) = (outcome.masses(piece.mass_ug), outcome != :unused and outcome != :dropped)
  body = json.object()
    .put("pieces_ug", masses)
    .int("loss_ug", piece.mass_ug - masses.sum())
    .put("study_ran", has_run)

  reply = @lab_of(loan.study_id).post("/loans/{loan.id}/return", body.finish())
  expect reply.status() == 200
  @model.take_back(loan.id, pieces_made(reply, masses), has_run)
}

// Takes a loan one step further, and cancels it if its material no longer suits it.
fn World.advance(edit self, loan: Loan, outcome: Outcome) {
  id = loan.piece else panic("it isn't this loan's turn")
  if loan.stage == :received { return @give_back(loan, @model.pieces[id], outcome) }

  reply = if loan.stage == :planned {
    curator().post("/loans/{loan.id}/shipment", "")
  } else {
    @lab_of(loan.study_id).post("/loans/{loan.id}/receipt", "")
  }

  expect reply.status() == if @model.suits(id, loan.study_id) { 200 } else { 409 }
  if reply.status() == 409 { return @cancel(loan) }
  @model.loans[loan.id].stage = if loan.stage == :planned { :shipped } else { :received }
}

fn World.cancel(edit self, loan: Loan) {
  is_allowed = loan.stage == :planned or loan.stage == :shipped
  expect curator().post("/loans/{loan.id}/cancel", "").status()
    == if is_allowed { 200 } else { 409 }
  if is_allowed { @model.cancel(loan.id) }
}

fn World.report(edit self, loan: Loan, mark: Str) {
  reply =
    @lab_of(loan.study_id).post("/loans/{loan.id}/treatments", "\{\"exposures\":[\"{mark}\"]}")
  is_allowed = loan.stage != :planned and loan.stage != :canceled
  expect reply.status() == if is_allowed { 201 } else { 409 }
  if is_allowed and loan.piece is some(id) { @model.mark(id, [mark], loan.id) }
}

// ## Plans

fn World.adopt_suggestion(edit self) {
  plan = adopt(suggest())
  plan_id = plan.int_at("id")
  loans = listed<ShownLoan>(curator(), "/loans?plan_id={plan_id}")
  for at in 0..plan.int_at("steps.size") {
    (start, study_id) = (plan.int_at("steps.{at}.fragment_id"), plan.int_at("steps.{at}.study_id"))
    piece: Int? = if plan.int_at("steps.{at}.position") == 0 { start } else { none }
    @model.loans[loans[at].id] = Loan { id: loans[at].id, chain: (plan_id, start), study_id, piece }
  }
}

// ## Histories

type Mark = air | coating | resin

type Action =
  | advance_all(Outcome)
  | finish(u8, Outcome)
  | cancel(u8)
  | report(u8, Mark)
  | report_on_any(u8, Mark)
  | leak(u8, Mark)
  | cut(u8, Outcome)
  | replan

type Actions = List<Action> where it.size <= 12

fn pick<T: Copy>(items: [T], choice: u8) -> T? {
  if items.is_empty() { none } else { items[choice % items.size] }
}

fn World.act(edit self, action: Action) {
  match action {
    :advance_all(outcome) => for loan in @ready_loans() { @advance(loan, outcome) }
    :finish(choice, outcome) => {
      id = pick(@ready_loans(), choice)?.id else return
      while @model.loans[id].is_open() { @advance(@model.loans[id], outcome) }
    }
    :cancel(choice) => @cancel(pick(@model.loans.values(), choice) else return)
    :report(choice, mark) => {
      sent =
        @model.loans.values().filter(loan => loan.stage != :planned and loan.stage != :canceled)
      @report(pick(sent, choice) else return, mark.name)
    }
    :report_on_any(choice, mark) =>
      @report(pick(@model.loans.values(), choice) else return, mark.name)
    :leak(choice, mark) => {
      id = pick(@model.pieces.keys(), choice) else return
      expect expose_in_vault(id, "[\"{mark}\"]").status() == 201
      @model.mark(id, [mark.name])
    }
    :cut(choice, outcome) => {
      piece = pick(@model.pieces.values(), choice) else return
      (masses, is_free) = (outcome.masses(piece.mass_ug), @model.is_free(piece.id))
      reply = chip(piece.id, masses, piece.mass_ug - masses.sum())
      expect reply.status() == if is_free { 201 } else { 409 }
      if is_free { @model.divide(piece.id, pieces_made(reply, masses)) }
    }
    :replan => @adopt_suggestion()
  }
}

fn set_up() -> World {
  var world = World { labs: Map.of_pairs([(2, add_lab("Sendai")), (3, add_lab("Nancy"))]) }
  for mass_ug in [60, 100, 200] {
    id = add_grain("Grain {mass_ug}", mass_ug)
    world.model.pieces[id] = Piece { id, parent: none, mass_ug }
  }

  catalog = add_techniques()
  for at, (technique_id, terms) in [
    (catalog.imaging, Terms { forbids: ["air", "coating"], exposes: [], min_ug: 55 }),
    (catalog.cutting, Terms { forbids: [], exposes: [], min_ug: 40 }),
    (catalog.probe, Terms { forbids: ["coating"], exposes: ["air", "coating"], min_ug: 30 }),
    (catalog.probe, Terms { forbids: ["coating"], exposes: ["air", "coating"], min_ug: 50 }),
    (catalog.digestion, Terms { forbids: ["resin"], exposes: ["water"], min_ug: 20 }),
  ] {
    lab_id = 2 + at % 2
    id = add_study(world.labs[lab_id], technique_id, terms.min_ug)
    world.model.studies[id] = Study { id, lab_id, terms, decision: "approved" }
  }

  world.adopt_suggestion()
  expect world.model.loans.size == 5
  world
}

fn expect_agreement(actions: [Action]) {
  with_server(() => {
    var world = set_up()
    for action in actions {
      world.act(action)
      world.expect_same()
    }

    // A short history seldom gets to the end of a chain by itself.
    while not world.ready_loans().is_empty() { world.act(:advance_all(:lighter)) }
    world.expect_same()
    world.expect_each_lab_sees_its_own()
  })
}

test "the server agrees with a model of the spec" (actions: Actions) {
  set_time_limit(10m)
  expect_agreement(actions)
}

test "the server agrees with the model through leaks, losses and new plans" {
  expect_agreement([
    :finish(0, :halved),
    :advance_all(:whole),
    :report(0, :coating),
    :advance_all(:whole),
    :cut(0, :halved),
    :finish(1, :gone),
    :replan,
    :leak(2, :resin),
    :finish(0, :lighter),
    :replan,
  ])
}

test "the server agrees with the model when studies don't run, and loans are canceled" {
  expect_agreement([
    :finish(0, :unused),
    :advance_all(:whole),
    :report(1, :coating),
    :cancel(1),
    :report_on_any(1, :air),
    :finish(1, :dropped),
    :replan,
    :cancel(4),
    :finish(0, :whole),
    :report(0, :coating),
    :leak(0, :air),
    :replan,
  ])
}
