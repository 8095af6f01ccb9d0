import random
import ./chain
import ./planner {
  Grains, Limit, Lot, Lots, Need, Needs, Wishes, airing, digestion, fresh, imaging, is_sound, probe,
  random_lots, random_needs, spending,
}

test "the smallest grain that's enough serves everyone, gentlest first" {
  plan = suggest([fresh(900), fresh(40), fresh(9)], [digestion, probe, airing, imaging], 50)
  expect plan.routes == [Route { fragment: 1, studies: [3, 2, 1, 0] }]
  expect plan.untouched_spent_ug == 40 and plan.unplaced.is_empty()
}

test "altered material is used before untouched material" {
  plan = suggest([fresh(40), Material { mass_ug: 90, exposures: [:air] }], [probe, imaging], 50)
  expect plan.routes == [Route { fragment: 0, studies: [1] }, Route { fragment: 1, studies: [0] }]
  expect plan.untouched_spent_ug == 0
}

test "a gentle study gets altered material too, though it would spend nothing" {
  plan = suggest([fresh(40), Material { mass_ug: 90, exposures: [:heat] }], [imaging], 50)
  expect plan.routes == [Route { fragment: 1, studies: [0] }]
}

test "a study with one choice gets it, and a study with none is left out" {
  fussy = Protocol { ..digestion, forbids: [:heat], min_ug: 10 }
  huge = Protocol { ..imaging, min_ug: 1000 }
  fragments = [
    Material { mass_ug: 30, exposures: [:air] },
    Material { mass_ug: 90, exposures: [:heat] },
  ]
  plan = suggest(fragments, [digestion, fussy, huge], 50)
  expect plan.routes == [Route { fragment: 0, studies: [1] }, Route { fragment: 1, studies: [0] }]
  expect plan.unplaced == [2]
}

test "there may be nothing to plan" {
  expect suggest([], [imaging], 50).unplaced == [0]
  expect suggest([fresh(40)], [], 50).routes.is_empty()
}

test "a suggestion is sound, and leaves out no study that would fit" (
  grains: Grains,
  wishes: Wishes,
  limit: Limit,
) {
  fragments = grains.map(grain => grain.material())
  protocols = wishes.map(wish => wish.protocol())
  plan = suggest(fragments, protocols, limit)

  placed = plan.routes.flat_map(route => route.studies)
  expect (placed + plan.unplaced).sorted() == List.filled_by(wishes.size, i => i)
  expect Set.of(plan.routes.map(route => route.fragment)).size == plan.routes.size

  var spent_ug = 0
  for at, fragment in fragments {
    queue = plan.routes
      .filter(route => route.fragment == at)
      .flat_map(route => route.studies)
      .map(study => protocols[study])
    spent_ug += chain.forecast(fragment, queue).sum(visit => Int(visit.untouched_spent_ug))
    expect queue.size <= limit
    if queue.size == limit { continue }

    for study in plan.unplaced {
      for position in 0..=queue.size {
        expect not is_sound(fragment, queue[..position] + [protocols[study]] + queue[position..])
      }
    }
  }

  expect plan.untouched_spent_ug == spent_ug
}

// ## Waste

test "no chain, and no one study, would spend less on a fragment that was left unused" (
  lots: Lots,
  needs: Needs,
  limit: Limit,
) {
  (fragments, protocols) = (lots.map(lot => lot.material()), needs.map(need => need.protocol()))
  plan = suggest(fragments, protocols, limit)
  for at, unused in fragments {
    if plan.routes.any(route => route.fragment == at) { continue }

    for route in plan.routes {
      (start, studies) = (fragments[route.fragment], route.studies.map(study => protocols[study]))
      spent_ug = spending(start, studies) else panic("a suggested chain is sound")
      if spending(unused, studies) is some(moved_ug) { expect spent_ug <= moved_ug }

      for position, study in studies {
        alone_ug = spending(unused, [study]) else continue
        rest_ug = spending(start, studies[..position] + studies[position + 1..])
        expect rest_ug is some(left_ug) and spent_ug <= left_ug + alone_ug
      }
    }
  }
}

// The earlier a field is, the more it counts.
data Score { unplaced: Int, spent_ug: Int }
Score is Ordered

// Tries each study at every position of every chain, and in none.
fn best_score(fragments: [Material], chains: [List<Protocol>], waiting: [Protocol]) -> Score {
  study = waiting.first() else {
    spent = List.filled_by(chains.size, at => spending(fragments[at], chains[at]))
    return Score { unplaced: 0, spent_ug: spent.sum(each => each else panic("it's sound")) }
  }

  without = best_score(fragments, chains, waiting[1..])
  var best = Score { ..without, unplaced: without.unplaced + 1 }
  for at, start in fragments {
    for position in 0..=chains[at].size {
      var tried = copy chains
      tried[at].insert(position, study)

      // Adding more studies can't mend a chain.
      if not is_sound(start, tried[at]) { continue }
      score = best_score(fragments, tried, waiting[1..])
      if score < best { best = score }
    }
  }

  best
}

// Returns the planner's score, and the best that there is.
fn scores(lots: [Lot], needs: [Need]) -> (Score, Score) {
  (fragments, protocols) = (lots.map(lot => lot.material()), needs.map(need => need.protocol()))
  plan = suggest(fragments, protocols, chain.max_studies)
  (
    Score { unplaced: plan.unplaced.size, spent_ug: plan.untouched_spent_ug },
    best_score(fragments, fragments.map(_ => List<Protocol>()), protocols),
  )
}

test "a single study gets the best plan that there is" (lots: Lots, need: Need) {
  (suggested, best) = scores(lots, [need])
  expect suggested == best
}

// A greedy search can miss the best plan, so these limits are what it scores today. Lower them if
// it improves.
test "over 500 small collections, suggestions stay close to the best that there are" {
  var rng = random.new(1), served_fewer = 0, spent_more = 0, excess_ug = 0, least_ug = 0
  for _ in 0..500 {
    (lots, needs) = (random_lots(edit rng, 4), random_needs(edit rng, 5))
    (suggested, best) = scores(lots, needs)
    expect best <= suggested
    if suggested.unplaced > best.unplaced {
      served_fewer += 1
    } else {
      if suggested.spent_ug > best.spent_ug { spent_more += 1 }
      excess_ug += suggested.spent_ug - best.spent_ug
      least_ug += best.spent_ug
    }
  }

  expect served_fewer <= 4 and spent_more <= 68
  expect excess_ug * 100 <= least_ug * 7
}
