// Proves that a forecast holds for real labs. None of this is run.
part of chain

// What one lab really received, what it did to that, and what it weighed afterward. A loan that's
// canceled is like a lab that does nothing, and returns all of it.
pub data Stay { received: Material, applied: List<Exposure>, weighing: Weighing }

spec fn keeps_to(study: Protocol, stay: Stay) -> Bool {
  weighed = stay.weighing
  weighed.pieces_ug.sum() + weighed.loss_ug == stay.received.mass_ug
    and (every exposure in stay.applied { leaves(study, exposure) })
    and (study.pieces == 0
      or (weighed.pieces_ug.size <= study.pieces and weighed.loss_ug <= study.loss_ug))
}

spec fn is_heaviest_piece(piece: Material, stay: Stay) -> Bool {
  masses = stay.weighing.pieces_ug
  masses.has(piece.mass_ug)
    and (every mass_ug in masses { mass_ug <= piece.mass_ug })
    and every exposure: Exposure {
      piece.exposures.has(exposure)
        == (stay.received.exposures.has(exposure)
          or stay.applied.has(exposure)
          or (exposure == :split and masses.size > 1))
    }
}

// The chain has got as far as these stays, and every lab so far has kept to its technique.
spec fn is_history(start: Material, studies: [Protocol], stays: [Stay]) -> Bool {
  stays.size <= studies.size
    and (stays.size == 0 or stays[0].received == start)
    and (every at in 0..stays.size { keeps_to(studies[at], stays[at]) })
    and every at in 1..stays.size { is_heaviest_piece(stays[at].received, stays[at - 1]) }
}

spec fn is_altering(exposures: [Exposure]) -> Bool {
  any exposure in exposures { exposure != :split }
}

// The untouched material that went into a stay and didn't come out of it.
spec fn spent_in(stay: Stay) -> Int {
  if is_altering(stay.received.exposures) { return 0 }
  if is_altering(stay.applied) { stay.received.mass_ug } else { stay.weighing.loss_ug }
}

spec fn is_no_worse(piece: Material, than: Material) -> Bool {
  piece.mass_ug >= than.mass_ug
    and every exposure in piece.exposures { than.exposures.has(exposure) }
}

pub proof fn labs_get_what_was_shown(start: Material, studies: [Protocol], stays: [Stay]) {
  require is_history(start, studies, stays)

  // Each lab gets at least the mass that was shown, with no other exposure, and it suits its study.
  claim if forecast(start, studies) returns visits {
    every at, stay in stays {
      is_no_worse(stay.received, visits[at].arrives) and protocol.suits(studies[at], stay.received)
    }
  }

  every_arrival(start, studies, stays)
}

pub proof fn material_never_runs_out(start: Material, studies: [Protocol], stays: [Stay], at: Int) {
  require is_history(start, studies, stays), 0 <= at < stays.size, at + 1 < studies.size
  claim if forecast(start, studies) returns _ { stays[at].weighing.pieces_ug.size > 0 }

  if every each in 0..studies.size { works_at(start, studies, each) } {
    prove works_at(start, studies, at + 1)
    arrival(start, studies, stays, at)
  }
}

pub proof fn labs_spend_no_more_than_was_shown(
  start: Material,
  studies: [Protocol],
  stays: [Stay],
) {
  require is_history(start, studies, stays)
  claim if forecast(start, studies) returns visits {
    stays.sum(stay => spent_in(stay)) <= visits.sum(visit => visit.untouched_spent_ug)
  }

  spent_so_far(start, studies, stays, stays.size)
}

// The three above would say nothing if no real history met `is_history`.
pub proof fn an_uneven_split_is_a_history() {
  spec start = Material { mass_ug: 100, exposures: [] }
  spec splitting = Protocol { forbids: [], min_ug: 20, exposes: [:air], loss_ug: 9, pieces: 2 }
  claim is_history(
    start,
    [splitting, splitting],
    [
      Stay {
        received: start,
        applied: [:air, :split],
        weighing: Weighing { pieces_ug: [25, 70], loss_ug: 5 },
      },
      Stay {
        received: Material { mass_ug: 70, exposures: [:air, :split] },
        applied: [],
        weighing: Weighing { pieces_ug: [61], loss_ug: 9 },
      },
    ],
  )
}

// Nor would they cover a real return, if it implied more than `keeps_to` allows.
pub proof fn a_return_implies_what_was_planned(study: Protocol, exposure: Exposure) {
  claim study.marks().has(exposure) == leaves(study, exposure)
}

// ## Chips

// A piece that a cut could make for a planned chip. It lacks `split` if it's the cut's only piece.
spec fn is_chip(piece: Material, fragment: Material, chip_ug: Int, tolerance: Tolerance) -> Bool {
  chipping.is_in_range(piece.mass_ug, chip_ug, tolerance) and every exposure: Exposure {
    exposure == :split or piece.exposures.has(exposure) == fragment.exposures.has(exposure)
  }
}

// Whatever the chip weighs within its range, the labs get what was shown. They and the cut together
// spend no more than was shown.
pub proof fn any_chip_keeps_the_promise(
  fragment: Material,
  chip_ug: Mass,
  tolerance: Tolerance,
  studies: [Protocol],
  piece: Material,
  lost_ug: Micrograms,
  stays: [Stay],
) {
  require tolerance.takes_ug(chip_ug) <= fragment.mass_ug, studies.size > 0
  require is_chip(piece, fragment, chip_ug, tolerance), lost_ug <= tolerance.chip_loss_ug
  require is_history(piece, studies, stays)
  claim if forecast_chip(fragment, chip_ug, tolerance, studies) returns visits {
    every at, stay in stays {
      is_no_worse(stay.received, visits[at].arrives) and protocol.suits(studies[at], stay.received)
    }
  }

  claim if forecast_chip(fragment, chip_ug, tolerance, studies) returns visits {
    spent_in_cut(fragment, lost_ug) + stays.sum(stay => spent_in(stay))
      <= visits.sum(visit => visit.untouched_spent_ug)
  }

  heavier_works_too(chipping.chip_off(fragment, chip_ug), piece, studies)
  every_arrival(piece, studies, stays)
  spent_so_far(piece, studies, stays, stays.size)
}

// ## Lemmas

proof fn heavier_works_too(light: Material, heavy: Material, studies: [Protocol]) {
  require is_no_worse(heavy, light)
  claim every at in 0..studies.size {
    worst_mass(light.mass_ug, studies[..at]) <= worst_mass(heavy.mass_ug, studies[..at])
  }

  claim every at in 0..studies.size {
    if works_at(light, studies, at) { works_at(heavy, studies, at) }
  }
}

// The heaviest piece is at least an even share.
proof fn heaviest_is_enough(study: Protocol, stay: Stay, piece: Material) {
  require keeps_to(study, stay), is_heaviest_piece(piece, stay), study.pieces > 0
  claim piece.mass_ug * study.pieces >= stay.received.mass_ug - study.loss_ug

  sum_bounds(stay.weighing.pieces_ug, mass_ug => mass_ug, 0, piece.mass_ug)
}

proof fn arrival(start: Material, studies: [Protocol], stays: [Stay], at: Int) {
  require is_history(start, studies, stays), 0 <= at < stays.size
  require every earlier in 0..at { studies[earlier].pieces > 0 }
  claim stays[at].received.mass_ug >= worst_mass(start.mass_ug, studies[..at])
  claim every exposure in stays[at].received.exposures {
    start.exposures.has(exposure) or any study in studies[..at] { leaves(study, exposure) }
  }

  if at > 0 {
    arrival(start, studies, stays, at - 1)
    heaviest_is_enough(studies[at - 1], stays[at - 1], stays[at].received)
  }
}

proof fn every_arrival(start: Material, studies: [Protocol], stays: [Stay]) {
  require is_history(start, studies, stays)
  claim if every at in 0..studies.size { works_at(start, studies, at) } {
    every at in 0..stays.size {
      stays[at].received.mass_ug >= worst_mass(start.mass_ug, studies[..at])
        and every exposure in stays[at].received.exposures {
          start.exposures.has(exposure) or any study in studies[..at] { leaves(study, exposure) }
        }
    }
  }

  if every at in 0..studies.size { works_at(start, studies, at) } {
    prove every at in 0..stays.size {
      stays[at].received.mass_ug >= worst_mass(start.mass_ug, studies[..at])
        and every exposure in stays[at].received.exposures {
          start.exposures.has(exposure) or any study in studies[..at] { leaves(study, exposure) }
        }
    } by {
      arrival(start, studies, stays, at)
    }
  }
}

spec fn untouched_in(piece: Material) -> Int {
  if is_altering(piece.exposures) { 0 } else { piece.mass_ug }
}

proof fn spent_so_far(start: Material, studies: [Protocol], stays: [Stay], count: Int) {
  require is_history(start, studies, stays), 0 <= count <= stays.size
  claim stays[..count].sum(stay => spent_in(stay))
      + (if count < stays.size { untouched_in(stays[count].received) } else { 0 })
    <= untouched_in(start)
  claim (any study in studies { ruins(study) })
    or stays[..count].sum(stay => spent_in(stay)) <= studies[..count].sum(study => study.loss_ug)

  if count > 0 { spent_so_far(start, studies, stays, count - 1) }
}
