import random
import ./chain
import ./chip_planner
import ./chipping { Tolerance }
import ./whole_planner { suggest }

fn fresh(mass_ug: Mass) -> Material { Material { mass_ug, exposures: [] } }

const imaging = Protocol { forbids: [:air], min_ug: 10, exposes: [], loss_ug: 0, pieces: 1 }
const airing = Protocol { forbids: [:coating], min_ug: 10, exposes: [:air], loss_ug: 1, pieces: 1 }
const probe = Protocol { forbids: [], min_ug: 10, exposes: [:coating], loss_ug: 5, pieces: 1 }
const digestion = Protocol { forbids: [], min_ug: 30, exposes: [], loss_ug: 0, pieces: 0 }

test "the smallest grain that's enough serves everyone, gentlest first" {
  plan = suggest([fresh(900), fresh(40), fresh(9)], [digestion, probe, airing, imaging], 50)
  expect plan.routes == [Route { fragment: 1, studies: [3, 2, 1, 0] }]
  expect plan.untouched_spent_ug == 40 and plan.unplaced.is_empty()
}

test "altered material is used before untouched material" {
  plan = suggest([fresh(40), Material { mass_ug: 90, exposures: [:air] }], [probe, imaging], 50)
  expect plan.routes == [Route { fragment: 0, studies: [1] }, Route { fragment: 1, studies: [0] }]
  expect plan.untouched_spent_ug == 0
}

test "a gentle study gets altered material too, though it would spend nothing" {
  plan = suggest([fresh(40), Material { mass_ug: 90, exposures: [:heat] }], [imaging], 50)
  expect plan.routes == [Route { fragment: 1, studies: [0] }]
}

test "a study with one choice gets it, and a study with none is left out" {
  fussy = Protocol { ..digestion, forbids: [:heat], min_ug: 10 }
  huge = Protocol { ..imaging, min_ug: 1000 }
  fragments = [
    Material { mass_ug: 30, exposures: [:air] },
    Material { mass_ug: 90, exposures: [:heat] },
  ]
  plan = suggest(fragments, [digestion, fussy, huge], 50)
  expect plan.routes == [Route { fragment: 0, studies: [1] }, Route { fragment: 1, studies: [0] }]
  expect plan.unplaced == [2]
}

test "there may be nothing to plan" {
  expect suggest([], [imaging], 50).unplaced == [0]
  expect suggest([fresh(40)], [], 50).routes.is_empty()
}

// Masses and exposures are few, so that studies often compete.
type Small = Int where 0 <= it <= 3
type Marks = Int where 0 <= it <= 7
type Weight = Int where 1 <= it <= 12
type Limit = Int where 1 <= it <= 6
data Grain { mass_ug: Weight, marks: Marks }
data Wish { forbids: Marks, min_ug: Weight, exposes: Marks, loss_ug: Small, pieces: Small }
type Grains = List<Grain> where it.size <= 5
type Wishes = List<Wish> where it.size <= 8

fn exposures_in(marks: Marks) -> List<Exposure> {
  [Exposure.air, :coating, :split].filter(exposure => marks & (1 << min(Int(exposure), 2)) != 0)
}

fn Grain.material(self) -> Material {
  Material { mass_ug: @mass_ug, exposures: exposures_in(@marks) }
}

fn Wish.protocol(self) -> Protocol {
  Protocol {
    forbids: exposures_in(@forbids),
    min_ug: @min_ug,
    exposes: exposures_in(@exposes),
    loss_ug: @loss_ug,
    pieces: @pieces,
  }
}

fn is_sound(start: Material, studies: [Protocol]) -> Bool {
  _ = chain.forecast(start, studies) catch _ { return false }
  true
}

test "a suggestion is sound, and leaves out no study that would fit" (
  grains: Grains,
  wishes: Wishes,
  limit: Limit,
) {
  fragments = grains.map(grain => grain.material())
  protocols = wishes.map(wish => wish.protocol())
  plan = suggest(fragments, protocols, limit)

  placed = plan.routes.flat_map(route => route.studies)
  expect (placed + plan.unplaced).sorted() == List.filled_by(wishes.size, i => i)
  expect Set.of(plan.routes.map(route => route.fragment)).size == plan.routes.size

  var spent_ug = 0
  for at, fragment in fragments {
    queue = plan.routes
      .filter(route => route.fragment == at)
      .flat_map(route => route.studies)
      .map(study => protocols[study])
    spent_ug += chain.forecast(fragment, queue).sum(visit => Int(visit.untouched_spent_ug))
    expect queue.size <= limit
    if queue.size == limit { continue }

    for study in plan.unplaced {
      for position in 0..=queue.size {
        expect not is_sound(fragment, queue[..position] + [protocols[study]] + queue[position..])
      }
    }
  }

  expect plan.untouched_spent_ug == spent_ug
}

// ## Waste

// Returns what a chain spends, or none if it's refused.
fn spending(start: Material, studies: [Protocol]) -> Int? {
  visits = chain.forecast(start, studies) catch _ { return none }
  visits.sum(visit => Int(visit.untouched_spent_ug))
}

// Most of these grains are untouched and most studies fit them, so there's something to waste.
data Lot { mass_ug: Weight, past: Small }
data Need { forbids: Small, min_ug: Small, exposes: Small, loss_ug: Small, pieces: Small }
type Lots = List<Lot> where 2 <= it.size <= 5
type Needs = List<Need> where 1 <= it.size <= 6

table one_or_none(choice: Small) -> List<Exposure> {
  2    => [:air]
  3    => [:split]
  else => []
}

fn Lot.material(self) -> Material {
  Material { mass_ug: @mass_ug, exposures: one_or_none(@past) }
}

fn Need.protocol(self) -> Protocol {
  Protocol {
    forbids: one_or_none(@forbids),
    min_ug: 1 + 2 * @min_ug,
    exposes: one_or_none(@exposes),
    loss_ug: @loss_ug,
    pieces: [1, 0, 1, 2][@pieces],
  }
}

test "no chain, and no one study, would spend less on a fragment that was left unused" (
  lots: Lots,
  needs: Needs,
  limit: Limit,
) {
  (fragments, protocols) = (lots.map(lot => lot.material()), needs.map(need => need.protocol()))
  plan = suggest(fragments, protocols, limit)
  for at, unused in fragments {
    if plan.routes.any(route => route.fragment == at) { continue }

    for route in plan.routes {
      (start, studies) = (fragments[route.fragment], route.studies.map(study => protocols[study]))
      spent_ug = spending(start, studies) else panic("a suggested chain is sound")
      if spending(unused, studies) is some(moved_ug) { expect spent_ug <= moved_ug }

      for position, study in studies {
        alone_ug = spending(unused, [study]) else continue
        rest_ug = spending(start, studies[..position] + studies[position + 1..])
        expect rest_ug is some(left_ug) and spent_ug <= left_ug + alone_ug
      }
    }
  }
}

// The earlier a field is, the more it counts.
data Score { unplaced: Int, spent_ug: Int }
Score is Ordered

// Tries each study at every position of every chain, and in none.
fn best_score(fragments: [Material], chains: [List<Protocol>], waiting: [Protocol]) -> Score {
  study = waiting.first() else {
    spent = List.filled_by(chains.size, at => spending(fragments[at], chains[at]))
    return Score { unplaced: 0, spent_ug: spent.sum(each => each else panic("it's sound")) }
  }

  without = best_score(fragments, chains, waiting[1..])
  var best = Score { ..without, unplaced: without.unplaced + 1 }
  for at, start in fragments {
    for position in 0..=chains[at].size {
      var tried = copy chains
      tried[at].insert(position, study)

      // Adding more studies can't mend a chain.
      if not is_sound(start, tried[at]) { continue }
      score = best_score(fragments, tried, waiting[1..])
      if score < best { best = score }
    }
  }

  best
}

// Returns the planner's score, and the best that there is.
fn scores(lots: [Lot], needs: [Need]) -> (Score, Score) {
  (fragments, protocols) = (lots.map(lot => lot.material()), needs.map(need => need.protocol()))
  plan = suggest(fragments, protocols, chain.max_studies)
  (
    Score { unplaced: plan.unplaced.size, spent_ug: plan.untouched_spent_ug },
    best_score(fragments, fragments.map(_ => List<Protocol>()), protocols),
  )
}

test "a single study gets the best plan that there is" (lots: Lots, need: Need) {
  (suggested, best) = scores(lots, [need])
  expect suggested == best
}

// A greedy search can miss the best plan, so these limits are what it scores today. Lower them if
// it improves.
test "over 500 small collections, suggestions stay close to the best that there are" {
  var rng = random.new(1), served_fewer = 0, spent_more = 0, excess_ug = 0, least_ug = 0
  for _ in 0..500 {
    (lots, needs) = (random_lots(edit rng, 4), random_needs(edit rng, 5))
    (suggested, best) = scores(lots, needs)
    expect best <= suggested
    if suggested.unplaced > best.unplaced {
      served_fewer += 1
    } else {
      if suggested.spent_ug > best.spent_ug { spent_more += 1 }
      excess_ug += suggested.spent_ug - best.spent_ug
      least_ug += best.spent_ug
    }
  }

  expect served_fewer <= 4 and spent_more <= 68
  expect excess_ug * 100 <= least_ug * 7
}

// ## Chips

const usual = Tolerance { chip_loss_ug: 5 }

fn digestions(masses_ug: [Mass]) -> List<Protocol> {
  masses_ug.map(min_ug => Protocol { ..digestion, min_ug })
}

test "chips come off as few fragments as they can" {
  plan =
    chip_planner.suggest([fresh(150), fresh(900), fresh(400)], digestions([50, 60, 70]), 50, usual)
  expect plan.routes.map(route => route.fragment) == [1, 1, 1]
  expect plan.untouched_spent_ug == 65 + 77 + 89
}

test "where mass is short, several light studies are served before a heavy one" {
  expect chip_planner.suggest([fresh(200)], digestions([150, 50, 50, 50]), 50, usual).unplaced
    == [0]
}

test "a study that needs the only grain whole gives way to several that don't" {
  fussy = Protocol { ..digestion, forbids: [:split], min_ug: 900 }
  expect chip_planner.suggest([fresh(1000)], [fussy] + digestions([50, 50]), 50, usual).unplaced
    == [0]
}

test "a fragment gives at most 100 chips" {
  plan = chip_planner.suggest([fresh(10_000)], digestions(List.filled(101, Mass(1))), 50, usual)
  expect plan.routes.size == 100 and plan.unplaced.size == 1
}

test "a chain that no grain could start isn't suggested" {
  tonne = material.max_mass_ug
  shatter = Protocol { ..probe, min_ug: tonne / 2, loss_ug: 0, pieces: 1000 }
  plan = chip_planner.suggest([fresh(tonne)], List.filled(9, shatter), 50, Tolerance {
    chip_margin_percent: 0,
  })

  expect plan.routes.map(route => route.chip_ug) == [some(tonne / 2), some(tonne / 2)]
}

// Returns what a chain on a chip spends, or none if it's refused.
fn chip_spending(start: Material, chip_ug: Int, tolerance: Tolerance, studies: [Protocol]) -> Int? {
  if chip_ug == 0 or not tolerance.fits([Mass(chip_ug)], start.mass_ug) { return none }
  visits = chain.forecast_chip(start, chip_ug, tolerance, studies) catch _ { return none }
  visits.sum(visit => Int(visit.untouched_spent_ug))
}

// Returns the lightest chip on which the chain is accepted, by trying each.
fn lightest_chip(start: Material, tolerance: Tolerance, studies: [Protocol]) -> Mass? {
  for chip_ug in 1..=start.mass_ug {
    if chip_spending(start, chip_ug, tolerance, studies) is not none { return chip_ug }
  }

  none
}

// Checks each rule that a suggestion with chips has to keep, by the functions that judge a plan.
fn expect_rules_kept(
  fragments: [Material],
  protocols: [Protocol],
  limit: Size,
  tolerance: Tolerance,
) {
  plan = chip_planner.suggest(fragments, protocols, limit, tolerance)
  placed = plan.routes.flat_map(route => route.studies)
  expect (placed + plan.unplaced).sorted() == List.filled_by(protocols.size, i => i)

  without = suggest(fragments, protocols, limit)
  expect plan == without
    or (plan.unplaced.size, plan.untouched_spent_ug)
      < (without.unplaced.size, without.untouched_spent_ug)

  var spent_ug = 0
  for at, start in fragments {
    routes = plan.routes.filter(route => route.fragment == at)
    chips_ug = routes.filter_map(route => route.chip_ug)
    is_whole = chips_ug.size < routes.size
    expect if is_whole { routes.size == 1 } else { tolerance.fits(chips_ug, start.mass_ug) }

    for route in routes {
      studies = route.studies.map(study => protocols[study])
      expect 1 <= studies.size <= limit
      lightest = lightest_chip(start, tolerance, studies)
      on_chip = lightest.map(
        chip_ug => chip_spending(start, chip_ug, tolerance, studies) else panic("it's sound")
      )
      if is_whole {
        whole_ug = spending(start, studies) else panic("a suggested chain is sound")
        if on_chip is some(chipped_ug) { expect whole_ug <= chipped_ug }
        spent_ug += whole_ug
      } else {
        expect route.chip_ug == lightest
        spent_ug += on_chip else panic("a suggested chain is sound")
      }
    }

    for study in plan.unplaced {
      if routes.is_empty() { expect not is_sound(start, [protocols[study]]) }
      if not is_whole and lightest_chip(start, tolerance, [protocols[study]]) is some(chip_ug) {
        expect not tolerance.fits(chips_ug + [chip_ug], start.mass_ug)
      }
    }
  }

  expect plan.untouched_spent_ug == spent_ug
}

// These grains are heavy enough for a few chips.
fn Lot.larger(self) -> Material { Material { ..@material(), mass_ug: 3 * @mass_ug } }

test "a suggestion with chips keeps its rules" (
  lots: Lots,
  wishes: Wishes,
  limit: Limit,
  chip_margin_percent: chipping.Percent,
  chip_loss_ug: Small,
) {
  expect_rules_kept(
    lots.map(lot => lot.larger()),
    wishes.map(wish => wish.protocol()),
    limit,
    Tolerance { chip_margin_percent, chip_loss_ug },
  )
}

fn random_lots(edit rng: random.Rng, count: Size) -> List<Lot> {
  List.filled_by(count, _ => Lot { mass_ug: 1 + rng.below(12), past: rng.below(4) })
}

fn random_needs(edit rng: random.Rng, count: Size) -> List<Need> {
  List.filled_by(count, _ => Need {
    forbids: rng.below(4),
    min_ug: rng.below(4),
    exposes: rng.below(4),
    loss_ug: rng.below(4),
    pieces: rng.below(4),
  })
}

test "suggestions with chips keep their rules over 3,000 collections, many of them crowded" {
  var rng = random.new(2)
  for _ in 0..3000 {
    expect_rules_kept(
      random_lots(edit rng, rng.below(5)).map(lot => lot.larger()),
      random_needs(edit rng, rng.below(14)).map(need => need.protocol()),
      1 + rng.below(5),
      Tolerance { chip_margin_percent: rng.below(3) * 25, chip_loss_ug: rng.below(3) },
    )
  }
}

// The earlier a field is, the more it counts.
data ChipScore { unplaced: Int = 0, spent_ug: Int = 0, cuts: Int = 0 }
ChipScore is Ordered

// Returns the best that one fragment can do with these chains, or none if it can't serve them.
fn score_of(start: Material, chains: [List<Protocol>], tolerance: Tolerance) -> ChipScore? {
  if chains.is_empty() { return ChipScore {} }

  var ways = List<ChipScore>()
  if chains.size == 1 and spending(start, chains[0]) is some(spent_ug) {
    ways.push(ChipScore { spent_ug })
  }

  chips_ug = chains.filter_map(studies => lightest_chip(start, tolerance, studies))
  if chips_ug.size == chains.size and tolerance.fits(chips_ug, start.mass_ug) {
    spent =
      List.filled_by(chains.size, at => chip_spending(start, chips_ug[at], tolerance, chains[at]))
    ways.push(ChipScore { spent_ug: spent.sum(each => each else panic("it's sound")), cuts: 1 })
  }

  ways.min_by(way => way)
}

// Tries each study at every position of every chain, in a new chain on each fragment, and in none.
fn best_chip_score(
  fragments: [Material],
  chains: [List<List<Protocol>>],
  scores: [ChipScore],
  waiting: [Protocol],
  tolerance: Tolerance,
) -> ChipScore {
  study = waiting.first() else return ChipScore {
    spent_ug: scores.sum(each => each.spent_ug),
    cuts: scores.sum(each => each.cuts),
  }

  without = best_chip_score(fragments, chains, scores, waiting[1..], tolerance)
  var best = ChipScore { ..without, unplaced: without.unplaced + 1 }
  for at, start in fragments {
    for joined in 0..=chains[at].size {
      for position in 0..=(chains[at].get(joined)?.size else 0) {
        var tried = copy chains, tried_scores = copy scores
        if joined == chains[at].size { tried[at].push([]) }
        tried[at][joined].insert(position, study)
        tried_scores[at] = score_of(start, tried[at], tolerance) else continue
        score = best_chip_score(fragments, tried, tried_scores, waiting[1..], tolerance)
        if score < best { best = score }
      }
    }
  }

  best
}

// These limits are what it scores today too.
test "over 300 small collections, suggestions with chips stay close to the best that there are" {
  set_time_limit(120s)
  var rng = random.new(3)
  var served_fewer = 0
  var spent_more = 0
  var cut_more = 0
  var excess_ug = 0
  var least_ug = 0
  for _ in 0..300 {
    fragments = random_lots(edit rng, 3).map(lot => lot.larger())
    protocols = random_needs(edit rng, 5).map(need => need.protocol())
    tolerance = Tolerance { chip_loss_ug: rng.below(3) }
    plan = chip_planner.suggest(fragments, protocols, chain.max_studies, tolerance)
    best = best_chip_score(
      fragments,
      List.filled(3, []),
      List.filled(3, ChipScore {}),
      protocols,
      tolerance,
    )
    expect best <= ChipScore {
      unplaced: plan.unplaced.size,
      spent_ug: plan.untouched_spent_ug,
      cuts: plan.fragments_cut(),
    }

    if plan.unplaced.size > best.unplaced {
      served_fewer += 1
      continue
    }

    excess_ug += plan.untouched_spent_ug - best.spent_ug
    least_ug += best.spent_ug
    if plan.untouched_spent_ug > best.spent_ug {
      spent_more += 1
    } else if plan.fragments_cut() > best.cuts {
      cut_more += 1
    }
  }

  expect served_fewer == 0 and spent_more <= 10 and cut_more <= 1
  expect excess_ug * 1000 <= least_ug * 14
}
