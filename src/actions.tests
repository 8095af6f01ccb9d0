// What a generated history is made of. An action can't know ids in advance, so each u8 picks one of
// the loans, fragments or studies that there are by then.
import json
import ./harness { Decision, Luck, Mark, Outcome, Reweighing, Small, Wish, World }
import ./model { Chain }
import ./scenes { suggest }

pub type Action =
  | advance_all(Outcome)
  | finish(u8, Outcome)
  | give_back(u8, Outcome, has_run: Bool)
  | give_back_corrected(u8, Reweighing, Outcome, has_run: Bool)
  | vouch(u8)
  | cancel(u8)
  | report(u8, Mark)
  | report_on_any(u8, Mark)
  | leak(u8, Mark)
  | divide(u8, Outcome)
  | correct_free(u8, Reweighing)
  | correct_any(u8, Reweighing)
  | propose(Wish)
  | propose_again(u8)
  | retire(u8)
  | register_again(u8)
  | decide(u8, Decision)
  | replan
  | replan_with_chips(margin: Small, loss_ug: Small)
  | cut_due(u8, Luck)
  | cut_any(u8, Luck)
  | plan_by_hand(Picks, Picks?)
  | draft(Picks, Bool)
  | adopt(u8)

fn pick<T: Copy>(items: [T], choice: u8) -> T? {
  if items.is_empty() { none } else { items[choice % items.size] }
}

pub fn act(edit world: World, action: Action) {
  match action {
    :advance_all(outcome) => for loan in world.ready_loans() { world.advance(loan, outcome) }
    :finish(choice, outcome) => {
      id = pick(world.ready_loans(), choice)?.id else return
      while world.model.loans[id].is_open() { world.advance(world.model.loans[id], outcome) }
    }
    :give_back(choice, outcome, has_run) => {
      lent = world.model.loans.values().filter(loan => loan.piece is not none)
      world.give_back(pick(lent, choice) else return, outcome, has_run)
    }
    :give_back_corrected(choice, reweighing, outcome, has_run) => {
      lent = world.model.loans.values().filter(loan => loan.piece is not none)
      world.give_back_corrected(pick(lent, choice) else return, reweighing, outcome, has_run)
    }
    :vouch(choice) => world.vouch(pick(world.model.loans.values(), choice) else return)
    :cancel(choice) => world.cancel(pick(world.model.loans.values(), choice) else return)
    :report(choice, mark) => {
      sent = world.model.loans.values().filter(loan => loan.was_shipped)
      world.report(pick(sent, choice) else return, mark.name)
    }
    :report_on_any(choice, mark) =>
      world.report(pick(world.model.loans.values(), choice) else return, mark.name)
    :leak(choice, mark) =>
      world.leak(pick(world.model.pieces.keys(), choice) else return, mark.name)
    :divide(choice, outcome) =>
      world.divide(pick(world.model.pieces.values(), choice) else return, outcome)
    :correct_free(choice, reweighing) => {
      free = world.model.pieces.keys().filter(id => world.model.is_free(id))
      world.correct(pick(free, choice) else return, reweighing)
    }
    :correct_any(choice, reweighing) =>
      world.correct(pick(world.model.pieces.keys(), choice) else return, reweighing)
    :propose(wish) => _ = world.propose(wish)
    :propose_again(choice) =>
      world.propose_again(pick(world.model.studies.values(), choice) else return)
    :retire(choice) => world.retire(pick(world.model.techniques.keys(), choice) else return)
    :register_again(choice) =>
      world.register_again(pick(world.model.techniques.values(), choice)?.name else return)
    :decide(choice, decision) =>
      world.decide(pick(world.model.studies.keys(), choice) else return, decision)
    :replan => world.adopt_suggestion(suggest())
    :replan_with_chips(margin, loss_ug) => {
      wishes = json.object()
        .text("name", "Chips")
        .put("chips", true)
        .int("chip_margin_percent", 15 * margin)
        .int("chip_loss_ug", loss_ug)
      world.adopt_suggestion(suggest(wishes.finish()))
    }
    :cut_due(choice, luck) => world.cut(pick(world.uncut(), choice) else return, luck)
    :cut_any(choice, luck) => world.cut(pick(world.model.pieces.keys(), choice) else return, luck)
    :plan_by_hand(first, second) => if write_picks(edit world, [first, second], false) {
      world.adopt_latest()
    }
    :draft(picks, among_all) => _ = write_picks(edit world, [picks], among_all)
    :adopt(choice) => world.adopt(pick(world.drafts, choice) else return)
  }
}

// A chain, as choices among the fragments and the studies.
pub data Picks {
  fragment: u8,
  first: u8,
  second: u8? = none,
  third: u8? = none,
  chip: Small? = none,
}

fn Picks.chain(self, fragment_ids: [Int], study_ids: [Int]) -> Chain? {
  choices = [some(@first), @second, @third].filter_map(choice => choice)
  Chain {
    fragment_id: try pick(fragment_ids, @fragment),
    chip_ug: @chip.map(size => 6 + 12 * size),
    study_ids: choices.filter_map(choice => pick(study_ids, choice)),
  }
}

// Unless `among_all`, this picks only what's available, so that more plans are accepted.
fn write_picks(edit world: World, picks: [Picks?], among_all: Bool) -> Bool {
  fragment_ids = world.model.pieces.keys().filter(id => among_all or world.model.is_free(id))
  study_ids =
    world.model.studies.keys().filter(id => among_all or world.model.status_of(id) == "approved")
  if study_ids.is_empty() { return false }
  world.write(picks.filter_map(each => (try each).chain(fragment_ids, study_ids)))
}
