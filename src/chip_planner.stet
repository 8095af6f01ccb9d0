// The search for a plan that may take chips. planner.stet says what it shares with the search on
// whole fragments. This one never chooses a chip's mass, or whether to cut. Those follow from the
// chains that a fragment has been given: each chip is the lightest that will do, and a fragment
// with one chain is only cut if that spends less.
import ./chipping { Tolerance }
import ./material { Mass, Material }
import ./planner {
  Route, Study, Suggestion, describe, ideal_position, openings, study_at, usual_orders,
}
import ./protocol { Protocol }
import ./whole_planner

pub fn suggest(
  fragments: [Material],
  protocols: [Protocol],
  max_per_chain: Size,
  tolerance: Tolerance,
) -> Suggestion {
  studies = describe(fragments, protocols)
  unused = fragments.map(start => Queue { start, tolerance })

  // The first try builds on the plan without chips, so chips are only used if they improve on that.
  whole = whole_planner.suggest(fragments, protocols, max_per_chain)
  var improved = copy unused
  for route in whole.routes {
    improved[route.fragment].set_chain(0, route.studies.map(index => studies[index]))
  }

  var tries: List<Suggestion> = [
    place_all(improved, whole.unplaced.map(index => studies[index]), max_per_chain),
  ]

  // A study that forbids `split` keeps all chips off its fragment, so it may be best first or last.
  // Where mass is short, the lightest studies first make the most chips.
  orders = usual_orders(studies) + [
    studies.sorted_by(study => (not study.forbids_split(), -study.terms.min_ug)),
    studies.sorted_by(study => (study.forbids_split(), study.terms.min_ug)),
  ]

  for order in orders { tries.push(place_all(unused, order, max_per_chain)) }
  tries.min_by(tried => (tried.unplaced.size, tried.untouched_spent_ug, tried.fragments_cut()))
    else panic("there's always a try")
}

// Adding a study never makes room, so one that finds no place in its turn would find none later.
fn place_all(take queues: List<Queue>, order: [Study], max_per_chain: Size) -> Suggestion {
  var unplaced = List<Size>()
  for study in order {
    place = cheapest_place(queues, study, max_per_chain) else {
      unplaced.push(study.index)
      continue
    }

    edit queue = queues[place.fragment]
    var studies: List<Study> = queue.chains.get(place.chain)?.studies else []
    studies.insert(place.position, study)
    queue.set_chain(place.chain, studies)
  }

  var routes = List<Route>()
  for fragment, queue in queues {
    for chain in queue.chains {
      routes.push(Route {
        fragment,
        chip_ug: if queue.cost.cuts > 0 { chain.demand.mass_ug } else { none },
        studies: chain.studies.map(study => study.index),
      })
    }
  }

  untouched_spent_ug = queues.sum(queue => queue.cost.spent_ug)
  Suggestion { routes, unplaced: unplaced.sorted(), untouched_spent_ug }
}

// ## Chains

// What a chain asks of the material that it starts from, and what it does to it.
data Demand { mass_ug: Mass, loss_ug: Int, spoils: Bool, forbids_split: Bool }

fn demand_of(study: Study) -> Demand {
  Demand {
    mass_ug: study.terms.min_ug,
    loss_ug: study.terms.loss_ug,
    spoils: study.terms.spoils(),
    forbids_split: study.forbids_split(),
  }
}

// The mass depends on the order of the studies, so it's given.
fn Demand.joined(self, other: Demand, mass_ug: Mass) -> Demand {
  Demand {
    mass_ug,
    loss_ug: @loss_ug + other.loss_ug,
    spoils: @spoils or other.spoils,
    forbids_split: @forbids_split or other.forbids_split,
  }
}

fn Demand.spends(self, untouched_ug: Int) -> Int {
  if @spoils { untouched_ug } else { min(@loss_ug, untouched_ug) }
}

// A chain that's being built.
data Chain { studies: List<Study>, demand: Demand }

// The studies have to be a chain that some fragment could serve.
fn Chain.new(take studies: List<Study>) -> Chain {
  var demand = demand_of(studies[studies.size - 1])
  for study in reverse studies[..studies.size - 1] {
    mass_ug = study.terms.mass_before(demand.mass_ug) else panic("its fragment is heavy enough")
    demand = demand.joined(demand_of(study), mass_ug)
  }

  Chain { studies, demand }
}

// Returns the least that the chain could start from, with one more study in it.
fn Chain.lightest_with(self, added: Study, position: Size) -> Mass? {
  var mass_ug: Mass? = none
  for at in reverse 0..=@studies.size {
    terms = study_at(@studies, added, position, at).terms
    mass_ug = if mass_ug is some(next_ug) { try terms.mass_before(next_ug) } else { terms.min_ug }
  }

  mass_ug
}

// Returns where the study adds the least to the chain's mass, and what that mass then is. Its ideal
// position wins a tie.
fn Chain.lightest_position(self, study: Study) -> (Size, Mass)? {
  (first, last) = openings(@studies, study)
  if first > last { return none }

  ideal = ideal_position(@studies, study).clamp(first, last)
  var best = @lightest_with(study, ideal).map(mass_ug => (Size(ideal), mass_ug))
  for position in first..=last {
    // No position could do better than this.
    if best is some((_, least_ug)) and least_ug == max(@demand.mass_ug, study.terms.min_ug) {
      break
    }

    mass_ug = @lightest_with(study, position) else continue
    if best is some((_, least_ug)) and least_ug <= mass_ug { continue }
    best = (position, mass_ug)
  }

  best
}

// ## Queues

// What a fragment's chains cost. The earlier a field is, the more it counts.
data Cost { spent_ug: Int = 0, cuts: Int = 0, taken_ug: Int = 0 }
Cost is Ordered

fn Cost.minus(self, other: Cost) -> Cost {
  Cost {
    spent_ug: @spent_ug - other.spent_ug,
    cuts: @cuts - other.cuts,
    taken_ug: @taken_ug - other.taken_ug,
  }
}

// A fragment, and the chains that it has been given so far. `as_chips` is what they would cost if
// it were cut, and is none if it can't be.
data Queue {
  start: Material,
  tolerance: Tolerance,
  chains: List<Chain> = [],
  cost: Cost = Cost {},
  as_chips: Cost? = Cost {},
}

fn Queue.chip_cost(self, demand: Demand) -> Cost {
  spent_ug = demand.spends(@tolerance.heaviest_ug(demand.mass_ug)) + @tolerance.chip_loss_ug
  Cost {
    spent_ug: if material.is_untouched(@start.exposures) { spent_ug } else { 0 },
    taken_ug: @tolerance.takes_ug(demand.mass_ug),
  }
}

// In these three, chain number `at` changes to one with that demand, or is added at the end.
fn Queue.as_chips_with(self, at: Size, demand: Demand) -> Cost? {
  if demand.forbids_split or at >= chipping.max_chips { return none }
  var others = try @as_chips
  if @chains.get(at) is some(chain) { others = others.minus(@chip_cost(chain.demand)) }

  chip = @chip_cost(demand)
  taken_ug = others.taken_ug + chip.taken_ug
  if taken_ug > @start.mass_ug { return none }
  Cost { spent_ug: others.spent_ug + chip.spent_ug, cuts: 1, taken_ug }
}

fn Queue.cost_with(self, at: Size, demand: Demand) -> Cost? {
  as_chips = @as_chips_with(at, demand)
  if at > 0 or @chains.size > 1 or demand.mass_ug > @start.mass_ug { return as_chips }

  whole = Cost { spent_ug: demand.spends(@start.untouched_ug()), taken_ug: @start.mass_ug }
  if as_chips is some(cut) and cut < whole { cut } else { whole }
}

fn Queue.set_chain(edit self, at: Size, take studies: List<Study>) {
  chain = Chain(studies)
  @cost = @cost_with(at, chain.demand) else panic("a chain is only given to a fragment with room")
  @as_chips = @as_chips_with(at, chain.demand)
  if at < @chains.size { @chains[at] = chain } else { @chains.push(chain) }
}

// ## Places

// `rank` starts with what the study adds to its queue's cost. If that's a tie, the heaviest
// fragment wins, since it has the most room for later chips.
data Place { fragment: Size, chain: Size, position: Size, rank: (Cost, Int) }

// Tries the study in each chain of each fragment that suits it, and in a chain of its own.
fn cheapest_place(queues: [Queue], study: Study, max_per_chain: Size) -> Place? {
  alone = demand_of(study)
  var best: Place? = none
  for fragment, queue in queues {
    if study.terms.refusal(queue.start) is not none { continue }

    for at in 0..=queue.chains.size {
      var demand = alone, position: Size = 0
      if queue.chains.get(at) is some(chain) {
        if chain.studies.size >= max_per_chain { continue }
        (found, mass_ug) = chain.lightest_position(study) else continue
        demand = chain.demand.joined(alone, mass_ug)
        position = found
      }

      cost = queue.cost_with(at, demand) else continue
      rank = (cost.minus(queue.cost), -queue.start.mass_ug)
      if best is some(place) and place.rank <= rank { continue }
      best = Place { fragment, chain: at, position, rank }
    }
  }

  best
}
