// Runs generated histories on the server and on a model that's written from the spec. The model
// keeps no conditions: it works one out by walking up to the grain.
import json { Json }
import server/scenarios { Reply, TestClient }
import ./scenes {
  add_grain, add_lab, add_study, add_techniques, adopt, chip, curator, expose_in_vault, suggest,
  weighing, with_server,
}

with scenarios
with keys.Keys, KeyChecks = scenes.fake_keys()

const all_marks: List<Text> = ["air", "coating", "resin", "water", "heat", "radiation", "split"]

data Piece { id: Int, parent: Int?, mass_ug: Int, marks: List<Text>, loss_ug: Int? = none }
data Terms { forbids: List<Text>, exposes: List<Text>, min_ug: Int }
data Model { pieces: Map<Int, Piece> = Map(), studies: Map<Int, Terms> = Map() }

fn Model.has(self, id: Int, mark: Text) -> Bool {
  piece = @pieces[id]
  piece.marks.has(mark) or (piece.parent is some(parent) and @has(parent, mark))
}

fn Model.suits(self, id: Int, study_id: Int) -> Bool {
  terms = @studies[study_id]
  @pieces[id].mass_ug >= terms.min_ug and not terms.forbids.any(mark => @has(id, mark))
}

fn Model.divide(edit self, id: Int, masses: [Int], reply: Reply) {
  @pieces[id].loss_ug = @pieces[id].mass_ug - masses.sum()
  for at, mass_ug in masses {
    piece_id = reply.int_at("pieces.{at}.id")
    marks: List<Text> = if masses.size > 1 { ["split"] } else { [] }
    @pieces[piece_id] = Piece { id: piece_id, parent: id, mass_ug, marks }
  }
}

data Shown is Json { id: Int, parent_id: Int?, mass_ug: Int, exposures: List<Text>, loss_ug: Int? }
data ShownLoan is Json { id: Int, study_id: Int, status: Text, fragment: Shown? }
data ShownPieces is Json { items: List<Shown> }
data ShownLoans is Json { items: List<ShownLoan> }

// The loans whose turn has come.
fn loans_with_material() -> List<ShownLoan> {
  json.decode<ShownLoans>(curator().get("/loans").body).items
    .filter(loan => loan.fragment is not none)
}

fn open_loans() -> List<ShownLoan> {
  loans_with_material().filter(loan => loan.status != "returned")
}

fn ShownLoan.fragment_id(self) -> Int { @fragment?.id else panic("it has no material") }

fn Model.expect_same(self) {
  expected = @pieces.values().map(piece => Shown {
    id: piece.id,
    parent_id: piece.parent,
    mass_ug: piece.mass_ug,
    exposures: all_marks.filter(mark => @has(piece.id, mark)),
    loss_ug: piece.loss_ug,
  })

  expect json.decode<ShownPieces>(curator().get("/fragments").body).items == expected

  held = open_loans().map(loan => loan.fragment_id())
  expect Set.of(held).size == held.size and held.all(id => @pieces[id].loss_ug is none)
}

type Outcome = whole | lighter | halved | gone

fn Outcome.masses(self, mass_ug: Int) -> List<Int> {
  masses: List<Int> = match self {
    :whole => [mass_ug]
    :lighter => [mass_ug - 7]
    :halved => [mass_ug / 3, mass_ug / 2]
    :gone => []
  }

  masses.filter(mass => mass > 0)
}

// Takes a loan one step further, and cancels it if its material no longer suits it.
fn Model.advance(edit self, lab: TestClient, loan: ShownLoan, outcome: Outcome) {
  (path, id) = ("/loans/{loan.id}", loan.fragment_id())
  if loan.status == "received" {
    masses = outcome.masses(@pieces[id].mass_ug)
    reply = lab.post("{path}/return", weighing(masses, @pieces[id].mass_ug - masses.sum()))
    expect reply.status() == 200
    @pieces[id].marks.extend(copy @studies[loan.study_id].exposes)
    return @divide(id, masses, reply)
  }

  reply = if loan.status == "planned" {
    curator().post("{path}/shipment", "")
  } else {
    lab.post("{path}/receipt", "")
  }

  expect reply.status() == if @suits(id, loan.study_id) { 200 } else { 409 }
  if reply.status() == 409 { expect curator().post("{path}/cancel", "").status() == 200 }
}

type Mark = air | coating | resin

type Action =
  | advance_all(Outcome)
  | finish(u8, Outcome)
  | report(u8, Mark)
  | leak(u8, Mark)
  | cut(u8, Outcome)
  | replan

type Actions = List<Action> where it.size <= 12

fn pick<T: Copy>(items: [T], choice: u8) -> T? {
  if items.is_empty() { none } else { items[choice % items.size] }
}

fn Model.act(edit self, lab: TestClient, action: Action) {
  match action {
    :advance_all(outcome) => for loan in open_loans() { @advance(lab, loan, outcome) }
    :finish(choice, outcome) => {
      chosen = pick(open_loans(), choice) else return
      while open_loans().first_where(loan => loan.id == chosen.id) is some(loan) {
        @advance(lab, loan, outcome)
      }
    }
    :report(choice, mark) => {
      loan =
        pick(loans_with_material().filter(loan => loan.status != "planned"), choice) else return
      expect lab.post("/loans/{loan.id}/treatments", "\{\"exposures\":[\"{mark}\"]}").status()
        == 201
      @pieces[loan.fragment_id()].marks.push(mark.name)
    }
    :leak(choice, mark) => {
      id = pick(@pieces.keys(), choice) else return
      expect expose_in_vault(id, "[\"{mark}\"]").status() == 201
      @pieces[id].marks.push(mark.name)
    }
    :cut(choice, outcome) => {
      piece = pick(@pieces.values(), choice) else return
      is_free = piece.loss_ug is none and open_loans().all(loan => loan.fragment_id() != piece.id)
      masses = outcome.masses(piece.mass_ug)
      reply = chip(piece.id, masses, piece.mass_ug - masses.sum())
      expect reply.status() == if is_free { 201 } else { 409 }
      if is_free { @divide(piece.id, masses, reply) }
    }
    :replan => expect adopt(suggest()).status() == 200
  }
}

fn set_up(lab: TestClient) -> Model {
  var model = Model {}
  for mass_ug in [60, 100, 200] {
    id = add_grain("Grain {mass_ug}", mass_ug)
    model.pieces[id] = Piece { id, parent: none, mass_ug, marks: [] }
  }

  catalog = add_techniques()
  for (technique_id, terms) in [
    (catalog.imaging, Terms { forbids: ["air", "coating"], exposes: [], min_ug: 55 }),
    (catalog.cutting, Terms { forbids: [], exposes: [], min_ug: 40 }),
    (catalog.probe, Terms { forbids: ["coating"], exposes: ["air", "coating"], min_ug: 30 }),
    (catalog.probe, Terms { forbids: ["coating"], exposes: ["air", "coating"], min_ug: 50 }),
    (catalog.digestion, Terms { forbids: ["resin"], exposes: ["water"], min_ug: 20 }),
  ] {
    model.studies[add_study(lab, technique_id, terms.min_ug)] = terms
  }

  expect adopt(suggest()).int_at("studies_served") == 5
  model
}

fn expect_agreement(actions: [Action]) {
  with_server(() => {
    lab = add_lab("Sendai")
    var model = set_up(lab)
    for action in actions {
      model.act(lab, action)
      model.expect_same()
    }

    // A short history seldom gets to the end of a chain by itself.
    while not open_loans().is_empty() { model.act(lab, :advance_all(:lighter)) }
    model.expect_same()
  })
}

test "the server agrees with a model of the spec" (actions: Actions) {
  set_time_limit(10m)
  expect_agreement(actions)
}

test "the server agrees with the model through leaks, losses and new plans" {
  expect_agreement([
    :finish(0, :halved),
    :advance_all(:whole),
    :report(0, :coating),
    :advance_all(:whole),
    :cut(0, :halved),
    :finish(1, :gone),
    :replan,
    :leak(2, :resin),
    :finish(0, :lighter),
    :replan,
  ])
}
