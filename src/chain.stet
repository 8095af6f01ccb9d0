// A chain is the studies that one fragment or chip goes to, in order. After a split, the heaviest
// piece goes on. Every chain is judged here, whether a curator wrote it or the planner did.
import ./chipping { Tolerance }
import ./material { Exposure, Mass, Material, Micrograms, Weighing }
import ./protocol { Protocol, Refusal }

part promise

pub const max_studies = 50

// The worst that one study can expect to receive, and the most untouched material that it spends.
pub data Visit { arrives: Material, untouched_spent_ug: Micrograms }

pub type Problem = unsuited(Refusal) | nothing_left | gentle_too_late
pub data Flaw { position: Size, problem: Problem }

spec fn can_follow(earlier: Protocol, later: Protocol) -> Bool {
  earlier.pieces > 0
    and (every exposure in earlier.exposes { not later.forbids.has(exposure) })
    and not (earlier.pieces > 1 and later.forbids.has(:split))
    and (is_harmless(earlier) or not is_harmless(later))
}

spec fn is_harmless(study: Protocol) -> Bool {
  study.exposes.size == 0 and study.loss_ug == 0 and study.pieces == 1
}

spec fn ruins(study: Protocol) -> Bool {
  study.pieces == 0 or any exposure in study.exposes { exposure != :split }
}

// Nobody knows how a split will fall, so the whole fragment counts once any of it is spoiled.
spec fn spending(start: Material, studies: [Protocol]) -> Int {
  if any exposure in start.exposures { exposure != :split } { return 0 }
  if any study in studies { ruins(study) } { return start.mass_ug }
  min(studies.sum(study => study.loss_ug), start.mass_ug)
}

// What goes on from these studies if each loses all that it may, and splits the rest evenly.
spec fn worst_mass(start_ug: Int, studies: [Protocol]) -> Int {
  last = studies.last() else return start_ug
  kept_ug = worst_mass(start_ug, studies[..studies.size - 1]) - last.loss_ug
  if last.pieces == 0 or kept_ug <= 0 { 0 } else { (kept_ug + last.pieces - 1) / last.pieces }
}

spec fn leaves(study: Protocol, exposure: Exposure) -> Bool {
  study.exposes.has(exposure)
    or (exposure == :split and study.pieces > 1)
    or (exposure == :residue and study.pieces == 0)
}

spec fn is_worst_case(piece: Material, start: Material, done: [Protocol]) -> Bool {
  piece.mass_ug == worst_mass(start.mass_ug, done) and every exposure: Exposure {
    piece.exposures.has(exposure)
      == (start.exposures.has(exposure) or any study in done { leaves(study, exposure) })
  }
}

spec fn works_at(start: Material, studies: [Protocol], at: Int) -> Bool {
  0 <= at < studies.size
    and protocol.suits(studies[at], start)
    and worst_mass(start.mass_ug, studies[..at]) >= studies[at].min_ug
    and every earlier in 0..at { can_follow(studies[earlier], studies[at]) }
}

// Returns a visit for each study, or fails with the first thing that's wrong with the chain.
pub fn forecast(start: Material, studies: [Protocol]) -> List<Visit> {
  // A chain is accepted exactly when it works for every study. So nothing that was done before a
  // study's turn is something that it forbids, nothing follows a study that consumes, and gentle
  // studies come first.
  claim succeeds == every at in 0..studies.size { works_at(start, studies, at) }
  claim if succeeds {
    every at, visit in result { is_worst_case(visit.arrives, start, studies[..at]) }
  }

  claim if succeeds {
    result.size == studies.size
      and every at, visit in result { protocol.suits(studies[at], visit.arrives) }
  }

  claim if succeeds {
    result.sum(visit => visit.untouched_spent_ug) == spending(start, studies)
  }

  // Each study is shown just what it adds to the spending of those before it.
  claim if succeeds {
    every at, visit in result {
      visit.untouched_spent_ug
        == spending(start, studies[..at + 1]) - spending(start, studies[..at])
    }
  }

  var visits = List<Visit>(), left: Material? = start, untouched_ug = start.untouched_ug()
  for position, study in studies {
    invariant if left is some(piece) {
      piece.mass_ug <= start.mass_ug
        and (every exposure in start.exposures { piece.exposures.has(exposure) })
        and every done in studies[..position] { has_been_through(piece, done) }
    }

    invariant every at in 0..position { works_at(start, studies, at) }
    invariant match left {
      some(piece) => is_worst_case(piece, start, studies[..position])
      none => worst_mass(start.mass_ug, studies[..position]) == 0
    }

    invariant visits.sum(visit => visit.untouched_spent_ug) == spending(start, studies[..position])
    invariant untouched_ug == start.untouched_ug() - spending(start, studies[..position])

    arrives = left else fail Flaw { position, problem: :nothing_left }
    if study.refusal(arrives) is some(refusal) {
      fail Flaw { position, problem: :unsuited(refusal) }
    }

    if position > 0 and study.is_gentle() and not studies[position - 1].is_gentle() {
      fail Flaw { position, problem: :gentle_too_late }
    }

    spent_ug = study.spends(untouched_ug)
    untouched_ug -= spent_ug
    visits.push(Visit { arrives, untouched_spent_ug: spent_ug })
    left = after(study, arrives)
  }

  visits
}

// Like `forecast`, for a chain that starts from a chip. The studies can only count on the lightest
// that the chip may be, but they may spend the heaviest.
pub fn forecast_chip(
  fragment: Material,
  chip_ug: Mass,
  tolerance: Tolerance,
  studies: [Protocol],
) -> List<Visit> {
  require tolerance.takes_ug(chip_ug) <= fragment.mass_ug
  spec light = chipping.chip_off(fragment, chip_ug)
  spec heavy = chipping.chip_off(fragment, tolerance.heaviest_ug(chip_ug))

  claim succeeds == every at in 0..studies.size { works_at(light, studies, at) }
  claim if succeeds {
    result.size == studies.size
      and every at, visit in result { is_worst_case(visit.arrives, light, studies[..at]) }
  }

  claim if succeeds {
    every at, visit in result {
      visit.untouched_spent_ug
        == spending(heavy, studies[..at + 1])
          - spending(heavy, studies[..at])
          + if at == 0 { spent_in_cut(fragment, tolerance.chip_loss_ug) } else { 0 }
    }
  }

  claim if succeeds and studies.size > 0 {
    result.sum(visit => visit.untouched_spent_ug)
      == spending(heavy, studies) + spent_in_cut(fragment, tolerance.chip_loss_ug)
  }

  proof heavier_works_too(light, heavy, studies)
  lightest = forecast(chipping.chip_off(fragment, chip_ug), studies)
  var visits = forecast(chipping.chip_off(fragment, tolerance.heaviest_ug(chip_ug)), studies)
  for at, edit visit in visits { visit.arrives = lightest[at].arrives }
  if not visits.is_empty() and material.is_untouched(fragment.exposures) {
    visits[0].untouched_spent_ug += tolerance.chip_loss_ug
  }

  visits
}

spec fn spent_in_cut(fragment: Material, loss_ug: Int) -> Int {
  if is_altering(fragment.exposures) { 0 } else { loss_ug }
}

fn after(study: Protocol, arrives: Material) -> Material? {
  mass_ug = try study.mass_after(arrives.mass_ug)
  Material { mass_ug, exposures: material.merged(arrives.exposures, study.marks()) }
}

spec fn has_been_through(piece: Material, study: Protocol) -> Bool {
  study.pieces > 0
    and (every exposure in study.exposes { piece.exposures.has(exposure) })
    and (study.pieces == 1 or piece.exposures.has(:split))
}
