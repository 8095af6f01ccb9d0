// A model of the service, written from SPEC.md and NOTES.md. It uses none of the program's code,
// and stores only what happened. Conditions, statuses and totals are worked out when they're asked
// for. harness.tests compares it with the server.
import json { Json }

const all_marks: List<Text> = [
  "air", "coating", "resin", "water", "heat", "radiation", "split", "residue",
]

pub data Terms {
  forbids: List<Text> = [],
  exposes: List<Text> = [],
  min_ug: Int,
  loss_ug: Int = 0,
  pieces: Int = 1,
}

// What running the study does to its material, in a plan and on a return alike.
pub fn Terms.effects(self) -> List<Text> {
  if @pieces == 0 { return @exposes + ["residue"] }
  if @pieces > 1 { @exposes + ["split"] } else { @exposes }
}

pub data Piece { id: Int, parent: Int?, mass_ug: Int, loss_ug: Int? = none }
data Marking { piece: Int, mark: Text, by_loan: Int? }
data Correction { piece: Int, before_ug: Int, after_ug: Int }
pub data Technique is Json { id: Int, name: Text, retired: Bool }
pub data Study { id: Int, lab_id: Int, technique_id: Int, terms: Terms, decision: Text }

pub type Stage = planned | shipped | received | returned | canceled
pub Stage is Json

// A chain is known by its plan, the piece that it starts from, and its chip's number if it has one.
pub type ChainKey = (Int, Int, Int?)

pub data Loan {
  id: Int,
  chain: ChainKey,
  study_id: Int,
  stage: Stage = :planned,
  piece: Int? = none,
  was_shipped: Bool = false,
  was_received: Bool = false,
  has_run: Bool = false,
}

// Each chain's loans are in the order of its studies.
pub data Model {
  pieces: Map<Int, Piece> = Map(),
  markings: List<Marking> = [],
  corrections: List<Correction> = [],
  techniques: Map<Int, Technique> = Map(),
  studies: Map<Int, Study> = Map(),
  loans: Map<Int, Loan> = Map(),
}

// ## Material

pub fn Model.mark(edit self, piece: Int, marks: [Text], by_loan: Int? = none) {
  for mark in marks { @markings.push(Marking { piece, mark, by_loan }) }
}

fn Model.comes_from(self, id: Int, ancestor: Int) -> Bool {
  id == ancestor or (@pieces[id].parent is some(parent) and @comes_from(parent, ancestor))
}

fn Model.marks(self, id: Int, apart_from_loan: Int? = none) -> List<Text> {
  counted = @markings.filter(made => made.by_loan is none or made.by_loan != apart_from_loan)
  all_marks.filter(mark => counted.any(made => made.mark == mark and @comes_from(id, made.piece)))
}

pub fn Model.is_free(self, id: Int) -> Bool {
  @pieces[id].loss_ug is none
    and not @loans.any((_, loan) => loan.is_open() and loan.piece == id)
    and @plan_to_cut(id) is none
}

// Returns the plan that holds a piece until it's cut.
pub fn Model.plan_to_cut(self, id: Int) -> Int? {
  if @pieces[id].loss_ug is not none { return none }
  waiting = @loans.values().filter(loan => loan.is_open() and loan.chain.2 is not none)
  waiting.first_where(loan => loan.chain.1 == id).map(loan => loan.chain.0)
}

// `made` has the id and the mass of each new piece.
pub fn Model.divide(edit self, id: Int, made: [(Int, Int)]) {
  @pieces[id].loss_ug = @pieces[id].mass_ug - made.sum(((_, mass_ug)) => mass_ug)
  for (piece_id, mass_ug) in made {
    @pieces[piece_id] = Piece { id: piece_id, parent: id, mass_ug }
    if made.size > 1 { @mark(piece_id, ["split"]) }
  }
}

// A piece's micrograms equal those of its pieces plus its loss.
fn Model.is_balanced(self) -> Bool {
  @pieces.all((id, piece) => {
    loss_ug = piece.loss_ug else return true
    made = @pieces.values().filter(other => other.parent == id)
    made.sum(other => other.mass_ug) + loss_ug == piece.mass_ug
  })
}

// Returns the code that it's refused with, if it is.
pub fn Model.correct(edit self, id: Int, after_ug: Int) -> Text? {
  if @pieces[id].loss_ug is not none { return "divided" }
  if not @is_free(id) { return "fragment_unavailable" }
  if @set_mass(id, after_ug) { none } else { "unbalanced" }
}

// Returns false if the books would no longer balance.
fn Model.set_mass(edit self, id: Int, after_ug: Int) -> Bool {
  before_ug = @pieces[id].mass_ug
  @pieces[id].mass_ug = after_ug
  if not @is_balanced() {
    @pieces[id].mass_ug = before_ug
    return false
  }

  if after_ug != before_ug {
    @corrections.push(Correction { piece: id, before_ug, after_ug })
  }

  true
}

// ## Techniques

pub fn Model.register(edit self, id: Int, name: Str) {
  @techniques[id] = Technique { id, name, retired: false }
}

pub fn Model.is_on_offer(self, name: Str) -> Bool {
  @techniques.any((_, technique) => technique.name == name and not technique.retired)
}

// ## Loans

pub fn Loan.is_open(self) -> Bool { @stage != :returned and @stage != :canceled }

// Material that's out can always be weighed, but a study only runs on what it has received.
pub fn Loan.may_return(self, has_run: Bool) -> Bool {
  @was_shipped and @is_open() and (@was_received or not has_run)
}

pub fn Model.suits(self, id: Int, study_id: Int, apart_from_loan: Int? = none) -> Bool {
  (terms, marks) = (@studies[study_id].terms, @marks(id, apart_from_loan))
  @pieces[id].mass_ug >= terms.min_ug and not marks.any(mark => terms.forbids.has(mark))
}

pub fn Model.status_of(self, study_id: Int) -> Text {
  loans = @loans.values().filter(loan => loan.study_id == study_id)
  if loans.any(loan => loan.has_run) { return "completed" }
  if loans.any(loan => loan.is_open()) { "scheduled" } else { @studies[study_id].decision }
}

pub fn Model.cancel(edit self, loan_id: Int) {
  @loans[loan_id].stage = :canceled
  if @loans[loan_id].piece is some(piece) { @hand_on(@loans[loan_id].chain, piece) }
}

pub fn Model.take_back(edit self, loan_id: Int, made: [(Int, Int)], has_run: Bool) {
  loan = @loans[loan_id]
  piece = loan.piece else panic("a loan that was shipped has material")
  if has_run {
    @mark(piece, @studies[loan.study_id].terms.effects(), loan_id)
  }

  @divide(piece, made)
  @loans[loan_id] = Loan { ..loan, stage: :returned, has_run }
  @hand_on(loan.chain, made.sorted_by(((_, mass_ug)) => -mass_ug).first().map(((id, _)) => id))
}

// Sets the mass of a loan's material as it comes back, or returns false if that's refused. If it's
// a new mass, the chain's later loans were planned on the wrong figures.
pub fn Model.correct_lent(edit self, loan_id: Int, after_ug: Int) -> Bool {
  loan = @loans[loan_id]
  piece = loan.piece else panic("a loan that was shipped has material")
  if after_ug == @pieces[piece].mass_ug { return true }
  if not @set_mass(piece, after_ug) { return false }
  for id, edit later in @loans {
    if later.chain == loan.chain and id > loan_id { later.stage = :canceled }
  }

  true
}

pub fn Model.hand_on(edit self, chain: ChainKey, piece: Int?) {
  for _, edit loan in @loans {
    if loan.chain != chain or not loan.is_open() { continue }
    loan.piece = piece
    if piece is not none { return }
    loan.stage = :canceled
  }
}

// ## Plans

pub data Chain is Json { fragment_id: Int, chip_ug: Int? = none, study_ids: List<Int> }
pub data Leeway is Json { chip_margin_percent: Int = 20, chip_loss_ug: Int = 0 }
pub data Arrival is Json { mass_ug: Int, exposures: List<Text> }

pub data Step is Json {
  fragment_id: Int,
  chip: Int?,
  chip_ug: Int?,
  position: Int,
  study_id: Int,
  arrives: Arrival,
  untouched_spent_ug: Int,
}

pub fn Leeway.heaviest(self, chip_ug: Int) -> Int { chip_ug * (100 + @chip_margin_percent) / 100 }

pub fn Terms.allows_return(self, masses: [Int], loss_ug: Int) -> Bool {
  @pieces == 0 or (masses.size <= @pieces and loss_ug <= @loss_ug)
}

// The pieces of a lab that loses all that it may, and splits the rest evenly.
pub fn Terms.worst_masses(self, mass_ug: Int) -> List<Int> {
  List.filled_by(@pieces, at => (mass_ug - @loss_ug + at) / @pieces).filter(mass => mass > 0)
}

// Returns the steps that a plan of these chains should show, or none if it should be refused.
pub fn Model.steps_of(self, chains: [Chain], leeway: Leeway) -> List<Step>? {
  study_ids = chains.flat_map(each => each.study_ids)
  if Set.of(study_ids).size < study_ids.size { return none }
  if not study_ids.all(id => @status_of(id) == "approved") { return none }

  var steps = List<Step>()
  for id in Set.of(chains.map(each => each.fragment_id)).keys().sorted() {
    sharing = chains.filter(each => each.fragment_id == id)
    chips_ug = sharing.filter_map(each => each.chip_ug)
    if not @is_free(id) or (sharing.size > 1 and chips_ug.size < sharing.size) { return none }

    taken_ug = chips_ug.sum(chip_ug => leeway.heaviest(chip_ug) + leeway.chip_loss_ug)
    if chips_ug.size > 100 or taken_ug > @pieces[id].mass_ug { return none }
    for at, chain in sharing { steps.append(try @rehearse(chain, at, leeway)) }
  }

  steps
}

fn Model.rehearse(self, chain: Chain, number: Int, leeway: Leeway) -> List<Step>? {
  Chain { fragment_id, chip_ug, .. } = chain
  chip = chip_ug.map(_ => number)
  var mass_ug = @pieces[fragment_id].mass_ug, marks = @marks(fragment_id), is_past_gentle = false
  var untouched_ug = mass_ug, cut_away_ug = 0
  if chip_ug is some(lightest_ug) {
    mass_ug = lightest_ug
    marks.push("split")
    untouched_ug = leeway.heaviest(lightest_ug)
    cut_away_ug = leeway.chip_loss_ug
  }

  if marks.any(mark => mark != "split") {
    untouched_ug = 0
    cut_away_ug = 0
  }

  var steps = List<Step>()
  for position, study_id in chain.study_ids {
    terms = @studies[study_id].terms
    is_gentle = terms.exposes.is_empty() and terms.loss_ug == 0 and terms.pieces == 1
    if mass_ug < terms.min_ug or marks.any(mark => terms.forbids.has(mark)) { return none }
    if is_gentle and is_past_gentle { return none }

    is_ruined = terms.pieces == 0 or terms.exposes.any(mark => mark != "split")
    used_ug = if is_ruined { untouched_ug } else { min(terms.loss_ug, untouched_ug) }
    arrives = Arrival { mass_ug, exposures: all_marks.filter(mark => marks.has(mark)) }
    untouched_spent_ug = used_ug + if position == 0 { cut_away_ug } else { 0 }
    steps.push(Step { fragment_id, chip, chip_ug, position, study_id, arrives, untouched_spent_ug })

    is_past_gentle = is_past_gentle or not is_gentle
    untouched_ug -= used_ug
    mass_ug = terms.worst_masses(mass_ug).max() else 0
    marks.extend(terms.effects())
  }

  steps
}

// ## What the server should show

pub data ShownPiece is Json {
  id: Int,
  parent_id: Int?,
  mass_ug: Int,
  exposures: List<Text>,
  loss_ug: Int?,
}

pub fn Model.shown_piece(self, id: Int) -> ShownPiece {
  Piece { parent, mass_ug, loss_ug, .. } = @pieces[id]
  ShownPiece { id, parent_id: parent, mass_ug, exposures: @marks(id), loss_ug }
}

pub fn Model.shown_corrections(self, id: Int) -> List<Text> {
  @corrections
    .filter(made => @comes_from(id, made.piece))
    .map(made => "Mass corrected from {made.before_ug} to {made.after_ug} micrograms.")
}

pub data ShownStudy is Json { id: Int, lab_id: Int, status: Text }

pub fn Model.shown_studies(self) -> List<ShownStudy> {
  @studies.map((id, study) => ShownStudy { id, lab_id: study.lab_id, status: @status_of(id) })
}

pub data ShownLoan is Json {
  id: Int,
  study_id: Int,
  lab_id: Int,
  status: Stage,
  fragment: ShownPiece?,
  spoiled_by: List<Text>,
}

pub fn Model.shown_loans(self) -> List<ShownLoan> {
  @loans.map((id, loan) => {
    study = @studies[loan.study_id]
    piece = if loan.stage == :canceled { none } else { loan.piece }
    own_work: Int? = if loan.was_received { id } else { none }
    awaits_cut = loan.stage == :planned and @plan_to_cut(loan.chain.1) is not none
    source: Int? = if awaits_cut { loan.chain.1 } else { piece }
    marks = source.map(lent => @marks(lent, apart_from_loan: own_work)) else []
    ShownLoan {
      id,
      study_id: study.id,
      lab_id: study.lab_id,
      status: loan.stage,
      fragment: piece.map(lent => @shown_piece(lent)),
      spoiled_by: marks.filter(mark => study.terms.forbids.has(mark)),
    }
  })
}

pub data Inventory is Json {
  grains: Int = 0,
  registered_ug: Int = 0,
  untouched_ug: Int = 0,
  free_untouched_ug: Int = 0,
  altered_ug: Int = 0,
  lost_ug: Int = 0,
}

pub fn Model.inventory(self) -> Inventory {
  var totals = Inventory {}
  for id, piece in @pieces {
    if piece.parent is none {
      totals.grains += 1
      totals.registered_ug += piece.mass_ug
    }

    if piece.loss_ug is some(loss_ug) {
      totals.lost_ug += loss_ug
    } else if @marks(id).any(mark => mark != "split") {
      totals.altered_ug += piece.mass_ug
    } else {
      totals.untouched_ug += piece.mass_ug
      if @is_free(id) { totals.free_untouched_ug += piece.mass_ug }
    }
  }

  totals
}
