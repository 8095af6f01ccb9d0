import random
import ./chain
import ./planner {
  Limit, Lot, Lots, Small, Wishes, digestion, fresh, is_sound, probe, random_lots, random_needs,
  spending,
}

const usual = Tolerance { chip_loss_ug: 5 }

fn digestions(masses_ug: [Mass]) -> List<Protocol> {
  masses_ug.map(min_ug => Protocol { ..digestion, min_ug })
}

test "chips come off as few fragments as they can" {
  plan = suggest([fresh(150), fresh(900), fresh(400)], digestions([50, 60, 70]), 50, usual)
  expect plan.routes.map(route => route.fragment) == [1, 1, 1]
  expect plan.untouched_spent_ug == 65 + 77 + 89
}

test "where mass is short, several light studies are served before a heavy one" {
  expect suggest([fresh(200)], digestions([150, 50, 50, 50]), 50, usual).unplaced == [0]
}

test "a study that needs the only grain whole gives way to several that don't" {
  fussy = Protocol { ..digestion, forbids: [:split], min_ug: 900 }
  expect suggest([fresh(1000)], [fussy] + digestions([50, 50]), 50, usual).unplaced == [0]
}

test "a fragment gives at most 100 chips" {
  plan = suggest([fresh(10_000)], digestions(List.filled(101, Mass(1))), 50, usual)
  expect plan.routes.size == 100 and plan.unplaced.size == 1
}

test "a chain that no grain could start isn't suggested" {
  tonne = material.max_mass_ug
  shatter = Protocol { ..probe, min_ug: tonne / 2, loss_ug: 0, pieces: 1000 }
  plan = suggest([fresh(tonne)], List.filled(9, shatter), 50, Tolerance { chip_margin_percent: 0 })

  expect plan.routes.map(route => route.chip_ug) == [some(tonne / 2), some(tonne / 2)]
}

// Returns what a chain on a chip spends, or none if it's refused.
fn chip_spending(start: Material, chip_ug: Int, tolerance: Tolerance, studies: [Protocol]) -> Int? {
  if chip_ug == 0 or not tolerance.fits([Mass(chip_ug)], start.mass_ug) { return none }
  visits = chain.forecast_chip(start, chip_ug, tolerance, studies) catch _ { return none }
  visits.sum(visit => Int(visit.untouched_spent_ug))
}

// Returns the lightest chip on which the chain is accepted, by trying each.
fn lightest_chip(start: Material, tolerance: Tolerance, studies: [Protocol]) -> Mass? {
  for chip_ug in 1..=start.mass_ug {
    if chip_spending(start, chip_ug, tolerance, studies) is not none { return chip_ug }
  }

  none
}

// Checks each rule that a suggestion with chips has to keep, by the functions that judge a plan.
fn expect_rules_kept(
  fragments: [Material],
  protocols: [Protocol],
  limit: Size,
  tolerance: Tolerance,
) {
  plan = suggest(fragments, protocols, limit, tolerance)
  placed = plan.routes.flat_map(route => route.studies)
  expect (placed + plan.unplaced).sorted() == List.filled_by(protocols.size, i => i)

  without = whole_planner.suggest(fragments, protocols, limit)
  expect plan == without
    or (plan.unplaced.size, plan.untouched_spent_ug)
      < (without.unplaced.size, without.untouched_spent_ug)

  var spent_ug = 0
  for at, start in fragments {
    routes = plan.routes.filter(route => route.fragment == at)
    chips_ug = routes.filter_map(route => route.chip_ug)
    is_whole = chips_ug.size < routes.size
    expect if is_whole { routes.size == 1 } else { tolerance.fits(chips_ug, start.mass_ug) }

    for route in routes {
      studies = route.studies.map(study => protocols[study])
      expect 1 <= studies.size <= limit
      lightest = lightest_chip(start, tolerance, studies)
      on_chip = lightest.map(
        chip_ug => chip_spending(start, chip_ug, tolerance, studies) else panic("it's sound")
      )
      if is_whole {
        whole_ug = spending(start, studies) else panic("a suggested chain is sound")
        if on_chip is some(chipped_ug) { expect whole_ug <= chipped_ug }
        spent_ug += whole_ug
      } else {
        expect route.chip_ug == lightest
        spent_ug += on_chip else panic("a suggested chain is sound")
      }
    }

    for study in plan.unplaced {
      if routes.is_empty() { expect not is_sound(start, [protocols[study]]) }
      if not is_whole and lightest_chip(start, tolerance, [protocols[study]]) is some(chip_ug) {
        expect not tolerance.fits(chips_ug + [chip_ug], start.mass_ug)
      }
    }
  }

  expect plan.untouched_spent_ug == spent_ug
}

// These grains are heavy enough for a few chips.
fn Lot.larger(self) -> Material { Material { ..@material(), mass_ug: 3 * @mass_ug } }

test "a suggestion with chips keeps its rules" (
  lots: Lots,
  wishes: Wishes,
  limit: Limit,
  chip_margin_percent: chipping.Percent,
  chip_loss_ug: Small,
) {
  expect_rules_kept(
    lots.map(lot => lot.larger()),
    wishes.map(wish => wish.protocol()),
    limit,
    Tolerance { chip_margin_percent, chip_loss_ug },
  )
}

test "suggestions with chips keep their rules over 3,000 collections, many of them crowded" {
  var rng = random.new(2)
  for _ in 0..3000 {
    expect_rules_kept(
      random_lots(edit rng, rng.below(5)).map(lot => lot.larger()),
      random_needs(edit rng, rng.below(14)).map(need => need.protocol()),
      1 + rng.below(5),
      Tolerance { chip_margin_percent: rng.below(3) * 25, chip_loss_ug: rng.below(3) },
    )
  }
}

// The earlier a field is, the more it counts.
data ChipScore { unplaced: Int = 0, spent_ug: Int = 0, cuts: Int = 0 }
ChipScore is Ordered

// Returns the best that one fragment can do with these chains, or none if it can't serve them.
fn score_of(start: Material, chains: [List<Protocol>], tolerance: Tolerance) -> ChipScore? {
  if chains.is_empty() { return ChipScore {} }

  var ways = List<ChipScore>()
  if chains.size == 1 and spending(start, chains[0]) is some(spent_ug) {
    ways.push(ChipScore { spent_ug })
  }

  chips_ug = chains.filter_map(studies => lightest_chip(start, tolerance, studies))
  if chips_ug.size == chains.size and tolerance.fits(chips_ug, start.mass_ug) {
    spent =
      List.filled_by(chains.size, at => chip_spending(start, chips_ug[at], tolerance, chains[at]))
    ways.push(ChipScore { spent_ug: spent.sum(each => each else panic("it's sound")), cuts: 1 })
  }

  ways.min_by(way => way)
}

// Tries each study at every position of every chain, in a new chain on each fragment, and in none.
fn best_chip_score(
  fragments: [Material],
  chains: [List<List<Protocol>>],
  scores: [ChipScore],
  waiting: [Protocol],
  tolerance: Tolerance,
) -> ChipScore {
  study = waiting.first() else return ChipScore {
    spent_ug: scores.sum(each => each.spent_ug),
    cuts: scores.sum(each => each.cuts),
  }

  without = best_chip_score(fragments, chains, scores, waiting[1..], tolerance)
  var best = ChipScore { ..without, unplaced: without.unplaced + 1 }
  for at, start in fragments {
    for joined in 0..=chains[at].size {
      for position in 0..=(chains[at].get(joined)?.size else 0) {
        var tried = copy chains, tried_scores = copy scores
        if joined == chains[at].size { tried[at].push([]) }
        tried[at][joined].insert(position, study)
        tried_scores[at] = score_of(start, tried[at], tolerance) else continue
        score = best_chip_score(fragments, tried, tried_scores, waiting[1..], tolerance)
        if score < best { best = score }
      }
    }
  }

  best
}

// These limits are what it scores today too.
test "over 300 small collections, suggestions with chips stay close to the best that there are" {
  set_time_limit(120s)
  var rng = random.new(3)
  var served_fewer = 0
  var spent_more = 0
  var cut_more = 0
  var excess_ug = 0
  var least_ug = 0
  for _ in 0..300 {
    fragments = random_lots(edit rng, 3).map(lot => lot.larger())
    protocols = random_needs(edit rng, 5).map(need => need.protocol())
    tolerance = Tolerance { chip_loss_ug: rng.below(3) }
    plan = suggest(fragments, protocols, chain.max_studies, tolerance)
    best = best_chip_score(
      fragments,
      List.filled(3, []),
      List.filled(3, ChipScore {}),
      protocols,
      tolerance,
    )
    expect best <= ChipScore {
      unplaced: plan.unplaced.size,
      spent_ug: plan.untouched_spent_ug,
      cuts: plan.fragments_cut(),
    }

    if plan.unplaced.size > best.unplaced {
      served_fewer += 1
      continue
    }

    excess_ug += plan.untouched_spent_ug - best.spent_ug
    least_ug += best.spent_ug
    if plan.untouched_spent_ug > best.spent_ug {
      spent_more += 1
    } else if plan.fragments_cut() > best.cuts {
      cut_more += 1
    }
  }

  expect served_fewer == 0 and spent_more <= 10 and cut_more <= 1
  expect excess_ug * 1000 <= least_ug * 14
}
