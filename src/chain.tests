const fresh = Material { mass_ug: 100, exposures: [] }

const imaging = Protocol { forbids: [:air, :split], min_ug: 10, exposes: [], loss_ug: 0, pieces: 1 }

const probe = Protocol {
  forbids: [:coating],
  min_ug: 10,
  exposes: [:air, :coating],
  loss_ug: 5,
  pieces: 1,
}

const splitting = Protocol { forbids: [], min_ug: 20, exposes: [], loss_ug: 9, pieces: 2 }
const digestion = Protocol { forbids: [], min_ug: 41, exposes: [], loss_ug: 0, pieces: 0 }

test "one grain serves four studies, and each is charged for what it spends" {
  visits = forecast(fresh, [imaging, splitting, probe, digestion])
  expect visits.map(visit => visit.arrives.mass_ug) == [100, 100, 46, 41]
  expect visits.map(visit => visit.untouched_spent_ug) == [0, 9, 91, 0]
  expect visits[3].arrives.exposures == [:air, :coating, :split]
}

test "altered material costs nothing, and a piece that was only split is still untouched" {
  expect forecast(Material { mass_ug: 100, exposures: [:heat] }, [probe])[0].untouched_spent_ug == 0
  expect forecast(Material { mass_ug: 100, exposures: [:split] }, [probe])[0].untouched_spent_ug
    == 100
}

test "a chain is refused at its first flaw" {
  expect forecast(fresh, [probe, probe]) fails Flaw {
    position: 1,
    problem: :unsuited(:altered(:coating)),
  }

  expect forecast(fresh, [splitting, imaging]) fails Flaw {
    position: 1,
    problem: :unsuited(:altered(:split)),
  }

  expect forecast(fresh, [splitting, splitting, digestion]) fails Flaw {
    position: 2,
    problem: :unsuited(:too_light),
  }

  expect forecast(fresh, [digestion, splitting]) fails Flaw { position: 1, problem: :nothing_left }

  weighing = Protocol { ..imaging, forbids: [] }
  expect forecast(fresh, [probe, weighing]) fails Flaw { position: 1, problem: :gentle_too_late }
}

test "a chip arrives at its lightest, and is spent at its heaviest with what its cut loses" {
  (grain, tolerance) = (Material { mass_ug: 1000, exposures: [] }, Tolerance { chip_loss_ug: 5 })
  visits = forecast_chip(grain, 100, tolerance, [splitting, probe, digestion])
  expect visits.map(visit => visit.arrives.mass_ug) == [100, 46, 41]
  expect visits.map(visit => visit.untouched_spent_ug) == [14, 111, 0]
  expect visits[0].arrives.exposures == [:split]

  heated = forecast_chip(Material { ..grain, exposures: [:heat] }, 100, tolerance, [digestion])
  expect heated[0].untouched_spent_ug == 0 and heated[0].arrives.exposures == [:heat, :split]

  expect forecast_chip(grain, 40, tolerance, [digestion]) fails Flaw {
    position: 0,
    problem: :unsuited(:too_light),
  }

  expect forecast_chip(grain, 100, tolerance, [imaging]) fails Flaw {
    position: 0,
    problem: :unsuited(:altered(:split)),
  }
}

// ## Against labs that keep to their techniques

type Small = Int where 0 <= it <= 3
type Weight = Int where 1 <= it <= 40

// `exposes` and `forbids` have one exposure at most, so that many chains are sound. The lab loses
// `spared_ug` less than it may, and its heaviest piece is `lopsided_ug` more than an even share.
data Turn {
  forbids: Exposure?,
  exposes: Exposure?,
  min_ug: Small,
  loss_ug: Small,
  pieces: Small,
  spared_ug: Small,
  lopsided_ug: Small,
}

type Turns = List<Turn> where it.size <= 4

fn Turn.protocol(self) -> Protocol {
  Protocol {
    forbids: if @forbids is some(exposure) { [exposure] } else { [] },
    min_ug: 1 + 3 * @min_ug,
    exposes: if @exposes is some(exposure) { [exposure] } else { [] },
    loss_ug: @loss_ug,
    pieces: @pieces,
  }
}

// What each lab received, and the untouched mass that the chain spent.
data Played { received: List<Material>, spent_ug: Int }

// Plays a chain out, and returns none if a study was failed.
fn play(start: Material, turns: [Turn]) -> Played? {
  var mass_ug: Int = start.mass_ug, marks = Set.of(start.exposures), received = List<Material>()
  var untouched_left_behind_ug = 0
  for turn in turns {
    if mass_ug < turn.protocol().min_ug { return none }
    if turn.forbids is some(exposure) and marks.has(exposure) { return none }
    received.push(Material { mass_ug, exposures: Exposure.all.filter(mark => marks.has(mark)) })

    if turn.exposes is some(exposure) { marks.add(exposure) }
    if turn.pieces > 1 { marks.add(:split) }

    back_ug = if turn.pieces == 0 {
      0
    } else {
      max(mass_ug - max(turn.loss_ug - turn.spared_ug, 0), 0)
    }

    mass_ug = min(back_ug.ceil_div(max(turn.pieces, 1)) + turn.lopsided_ug, back_ug)
    if marks.all(mark => mark == :split) { untouched_left_behind_ug += back_ug - mass_ug }
  }

  before_ug = if start.exposures.all(mark => mark == :split) { start.mass_ug } else { 0 }
  after_ug = untouched_left_behind_ug + if marks.all(mark => mark == :split) { mass_ug } else { 0 }
  Played { received, spent_ug: before_ug - after_ug }
}

type Past = List<Exposure> where it.size <= 2

test "a sound chain works out and spends no more than it showed, and no other is refused" (
  mass_ug: Weight,
  past: Past,
  turns: Turns,
) {
  start = Material { mass_ug, exposures: Exposure.all.filter(exposure => past.has(exposure)) }
  at_worst = play(start, turns.map(turn => Turn { ..turn, spared_ug: 0, lopsided_ug: 0 }))
  visits = forecast(start, turns.map(turn => turn.protocol())) catch _ {
    is_altering =
      turns.map(turn => turn.exposes is not none or turn.loss_ug > 0 or turn.pieces != 1)
    expect at_worst is none or not is_altering.is_sorted()
    return
  }

  expect at_worst is some(worst) and worst.received == visits.map(visit => visit.arrives)
  expect play(start, turns) is some(played)
    and played.spent_ug <= visits.sum(visit => Int(visit.untouched_spent_ug))
}
