// Runs histories on the server and on the model in model.tests, and compares them after each
// action. Some are generated, and the rest are written out.
import json
import keys
import server/scenarios
import ./actions { Action, Picks, act }
import ./harness { Luck, Mark, Outcome, Reweighing, Wish, World }
import ./model { Chain, ShownLoan, Study, Terms }
import ./readings { listed }
import ./scenes { add_lab, add_study, add_techniques, curator, is_conflict, suggest, with_server }

with scenarios
with keys.Keys, KeyChecks = scenes.fake_keys()

type Actions = List<Action> where it.size <= 12
type Wishes = List<Wish> where it.size <= 4

// Five studies are scheduled on three grains. The wishes are approved after that, and wait.
fn set_up(wishes: [Wish]) -> World {
  var world = World { labs: Map.of_pairs([(2, add_lab("Sendai")), (3, add_lab("Nancy"))]) }
  for mass_ug in [60, 100, 200] { world.add_grain(mass_ug) }

  catalog = add_techniques()
  for at, name in ["imaging", "probe", "splitting", "digestion"] {
    world.model.register(at + 1, name)
  }

  probe = Terms { forbids: ["coating"], exposes: ["air", "coating"], min_ug: 30, loss_ug: 5 }
  for at, (technique_id, terms) in [
    (catalog.imaging, Terms { forbids: ["air", "coating"], min_ug: 55 }),
    (catalog.splitting, Terms { min_ug: 40, loss_ug: 10, pieces: 2 }),
    (catalog.probe, probe),
    (catalog.probe, Terms { ..probe, min_ug: 50 }),
    (catalog.digestion, Terms { forbids: ["resin"], exposes: ["water"], min_ug: 20, pieces: 0 }),
  ] {
    lab_id = 2 + at % 2
    id = add_study(world.labs[lab_id], technique_id, terms.min_ug)
    world.model.studies[id] = Study { id, lab_id, technique_id, terms, decision: "approved" }
  }

  act(edit world, :replan)
  expect world.model.loans.size == 5

  world.add_grain(45, ["air"])
  for wish in wishes { world.decide(world.propose(wish), :approve) }
  world
}

fn World.finish_all(edit self, outcome: Outcome) {
  for id in @uncut() { @cut(id, :heaviest) }
  while not @ready_loans().is_empty() { act(edit self, :advance_all(outcome)) }
  @expect_same()
}

fn World.play(take self, history: [Action], ending: Outcome) {
  for action in history {
    act(edit self, action)
    @expect_same()
  }

  // A short history seldom gets to the end of a chain by itself.
  @finish_all(ending)
  @expect_each_lab_sees_its_own()
}

fn expect_agreement(history: [Action], wishes: [Wish] = [], ending: Outcome = :lighter) {
  with_server(() => set_up(wishes).play(history, ending))
}

test "the server agrees with a model of the spec" (
  history: Actions,
  wishes: Wishes,
  ending: Outcome,
) {
  set_time_limit(10m)
  expect_agreement(history, wishes, ending)
}

test "the server agrees with the model through leaks, losses and new plans" {
  expect_agreement([
    :finish(0, :halved),
    :advance_all(:whole),
    :report(0, :coating),
    :advance_all(:whole),
    :divide(0, :halved),
    :finish(1, :gone),
    :replan,
    :leak(2, :resin),
    :finish(0, :lighter),
    :replan,
  ])
}

test "the server agrees with the model when studies don't run, and loans are canceled" {
  expect_agreement([
    :finish(0, :unused),
    :advance_all(:whole),
    :report(1, :coating),
    :cancel(1),
    :report_on_any(1, :air),
    :finish(1, :dropped),
    :replan,
    :cancel(4),
    :finish(0, :whole),
    :report(0, :coating),
    :leak(0, :air),
    :replan,
  ])
}

test "the server agrees with the model on a report from any lab, at any stage of its loan" {
  (steps, is_canceled) = (each(0..=3), each(false, true))
  var history = List.filled(steps, Action.advance_all(:whole))
  if is_canceled {
    history.extend(List.filled_by(5, at => Action.cancel(u8(at))))
  }

  expect_agreement(history + List.filled_by(5, at => Action.report_on_any(u8(at), :air)))
}

test "the server agrees with the model on a return at any stage, of material that suits or not" {
  (steps, has_run) = (each(0..=3), each(false, true))
  (outcome, is_spoiled) = (each(Outcome.halved, :gone), each(false, true))
  var history = List.filled(steps, Action.advance_all(:whole))
  if is_spoiled { history.push(:report_on_any(0, :coating)) }
  expect_agreement(history + [Action.give_back(0, outcome, has_run)])
}

test "the server agrees with the model on a curator's word for a receipt, at any stage" {
  history = List.filled(each(0..=3), Action.advance_all(:whole))
  expect_agreement(history + [Action.report_on_any(0, :coating), :vouch(0), :vouch(0)])
}

test "a curator's word for a receipt excuses that loan's treatments, and no others" {
  // Loan 6 takes grain 5 and returns it as fragment 6. Loan 7 is shipped with that and canceled,
  // and then loan 8 is shipped with it. Each is picked by its position, which is one less.
  others: List<Action> = [
    :leak(4, :coating),
    :leak(5, :coating),
    :report_on_any(5, :coating),
    :report_on_any(6, :coating),
  ]
  (other, is_treated) = (others.get(each(0..=4)), each(false, true))
  with_server(() => {
    var world = set_up(List.filled(3, Wish { forbids: :coating }))
    world.add_grain(70)
    expect world.write([Chain { fragment_id: 5, study_ids: [6, 7, 8] }])
    world.adopt_latest()
    for id in [6, 6, 6, 7] { world.advance(world.model.loans[id], :whole) }
    world.cancel(world.model.loans[7])
    world.advance(world.model.loans[8], :whole)

    if is_treated { world.report(world.model.loans[8], "coating") }
    if other is some(action) { act(edit world, action) }
    world.vouch(world.model.loans[8])
    expect world.model.loans[8].was_received == (other is none)
    world.finish_all(:whole)
  })
}

const varied: List<Wish> = [
  Wish { also_forbids: :split },
  Wish { loss_ug: 3, pieces: 3 },
  Wish { forbids: :air, exposes: :air, loss_ug: 1 },
  Wish { size: 3, pieces: 0 },
]

test "the server agrees with the model on plans by hand, old drafts and decisions" {
  expect_agreement(
    [
      :draft(Picks { fragment: 0, first: 1, second: 0 }, false),
      :draft(Picks { fragment: 0, first: 0, second: 0 }, false),
      :draft(Picks { fragment: 0, first: 0 }, true),
      :draft(Picks { fragment: 0, first: 3 }, false),
      :draft(Picks { fragment: 1, first: 0 }, false),
      :decide(8, :decline),
      :adopt(0),
      :decide(8, :approve),
      :leak(3, :resin),
      :adopt(1),
      :plan_by_hand(
        Picks { fragment: 0, first: 0, second: 1, third: 2 },
        Picks { fragment: 1, first: 3 },
      ),
      :adopt(0),
      :decide(5, :withdraw),
      :propose(Wish {}),
      :decide(9, :withdraw),
      :decide(9, :approve),
    ],
    varied,
    :at_worst,
  )
}

test "the server agrees with the model when techniques are retired, at any stage of their loans" {
  var history = List.filled(each(0..=3), Action.advance_all(:whole))
  history.extend([:propose_again(0), :propose_again(5)])
  for at in 0..5 { history.push(:retire(u8(at))) }
  expect_agreement(
    history + [
      Action.propose_again(0),
      :propose_again(5),
      :register_again(0),
      :register_again(0),
      :retire(5),
      :register_again(0),
      :decide(6, :approve),
      :decide(7, :decline),
      :cancel(1),
      :replan,
    ],
    [Wish {}],
  )
}

test "labs that do their worst spend just what a plan showed" {
  with_server(() => {
    var world = set_up(varied)
    for mass_ug in [70, 80] { world.add_grain(mass_ug) }
    (first, second) =
      (Chain { fragment_id: 5, study_ids: [6, 7] }, Chain { fragment_id: 6, study_ids: [8, 9] })
    expect world.write([first, second])
    world.adopt_latest()
    world.finish_all(:at_worst)

    expect world.promises.all((_, promise) => not promise.has_strayed)
    written = [5, 6].map(fragment_id => world.promises[(2, fragment_id, none)])
    expect written.map(promise => (promise.shown_ug(), promise.spent_ug)) == [(3, 3), (80, 80)]
  })
}

// Plans chips off grain 5, for the wishes and for two more studies that consume. A wish that
// forbids `split` could rightly be given that grain whole, so it waits for a later plan.
fn set_up_chips(wishes: [Wish]) -> World {
  var world = set_up(
    copy wishes + [Wish { pieces: 0, forbids: :air }, Wish { pieces: 0, forbids: :air, size: 1 }]
  )
  world.add_grain(500)
  study_ids = world.model.studies.keys().filter(id => {
    world.model.status_of(id) == "approved"
      and not world.model.studies[id].terms.forbids.has("split")
  })

  asked = json.object().text("name", "Chips").put("chips", true).int("chip_loss_ug", 3)
  world.adopt_suggestion(
    suggest(asked.put("fragment_ids", [5]).put("study_ids", study_ids).finish())
  )
  expect world.uncut().has(5)
  world
}

// Few of the histories above get as far as a cut, so these begin with one that's due.
test "the server agrees with the model once chips are planned" (
  history: Actions,
  wishes: Wishes,
  ending: Outcome,
) {
  set_time_limit(10m)
  with_server(() => set_up_chips(wishes).play(history, ending))
}

test "the server agrees with the model however a cut turns out, and whichever loan was canceled" {
  (luck, canceled) = (each(Luck.all), each(5..9))
  with_server(() => {
    set_up_chips(varied[1..])
      .play([:cancel(u8(canceled)), :cut_any(4, luck), :cut_any(4, luck), :replan], :lighter)
  })
}

// This says what the warning is for, and doesn't ask the model what it should be.
test "a chip's shipment is refused for an exposure just if its loan warned of that before the cut" {
  (mark, canceled) = (each(Mark.all), each(5..9))
  with_server(() => {
    var world = set_up_chips([Wish { forbids: :coating }, Wish { also_forbids: :resin }])
    for action in [Action.cancel(u8(canceled)), :leak(4, mark)] { act(edit world, action) }
    warned = listed<ShownLoan>(curator(), "/loans?plan_id=2&status=planned")
    world.cut(5, :heaviest)

    // Canceling each in turn hands its chip on as it is.
    expect warned.size == 3
    for loan in warned {
      shipment = curator().post("/loans/{loan.id}/shipment", "")
      expect is_conflict(shipment, "forbidden_exposure") != loan.spoiled_by.is_empty()
      expect curator().post("/loans/{loan.id}/cancel", "").status() == 200
    }
  })
}

test "the server agrees with the model on an exposure before a cut, whichever loan was canceled" {
  canceled = each(5..9)
  with_server(() => {
    set_up_chips([Wish { forbids: :coating }, Wish { also_forbids: :resin }]).play(
      [:leak(4, :air), :cancel(u8(canceled)), :leak(4, :resin), :cut_any(4, :lightest)],
      :lighter,
    )
  })
}

test "cuts and labs that do their worst spend just what a plan of chips showed" {
  with_server(() => {
    var world = set_up(varied[1..])
    world.add_grain(500)
    expect world.write([
      Chain { fragment_id: 5, chip_ug: 10, study_ids: [6] },
      Chain { fragment_id: 5, chip_ug: 41, study_ids: [7, 8] },
    ])

    world.adopt_latest()
    world.finish_all(:at_worst)
    expect world.promises.all((_, promise) => not promise.has_strayed)
    written = [0, 1].map(number => world.promises[(2, 5, number)])
    expect written.map(promise => (promise.shown_ug(), promise.spent_ug)) == [(5, 5), (51, 51)]
  })
}

test "the server agrees with the model when some studies need whole grains and others take chips" {
  fussy: List<Wish> = [
    Wish { also_forbids: :split, pieces: 0 },
    Wish { also_forbids: :split, pieces: 2 },
  ]
  with_server(() => {
    set_up_chips(fussy).play([:cut_due(0, :first_crumbles), :replan_with_chips(2, 3)], :lighter)
  })
}

test "the server agrees with the model on a correction of each fragment, whatever holds it" {
  reweighing = each(Reweighing.all)
  with_server(() => {
    var world = set_up_chips(varied[1..])
    for action in [Action.advance_all(:whole), :finish(0, :halved), :cut_due(0, :lightest)] {
      act(edit world, action)
      for id in world.model.pieces.keys() { world.correct(id, reweighing) }
      world.expect_same()
    }

    world.play([:replan], :lighter)
  })
}

// By the fourth step, some chains have moved on from their grains to pieces.
test "the server agrees with the model on a return that corrects a grain, a piece or a chip" {
  (steps, has_run) = each((0, true), (1, false), (1, true), (2, true), (4, false), (5, true))
  (reweighing, outcome) = each<(Reweighing, Outcome)>(
    (:same, :whole),
    (:tenth, :gone),
    (:one_more, :whole),
    (:tenfold, :halved),
  )
  with_server(() => {
    var world = set_up_chips(varied[1..])
    world.cut(5, :lightest)
    for _ in 0..steps { act(edit world, :advance_all(:whole)) }
    for loan in world.ready_loans() {
      world.give_back_corrected(loan, reweighing, outcome, has_run)
      world.expect_same()
    }

    world.play([:replan], :lighter)
  })
}
