// The same greedy search, for a plan that may take chips. It never chooses a chip's mass, or
// whether to cut. Those follow from the chains that a fragment has been given: each chip is the
// lightest that will do, and a fragment with one chain is only cut if that spends less.
import ./chipping { Tolerance }
import ./material { Mass, Material }
import ./planner { Route, Study, Suggestion, describe, openings, study_at, usual_orders }
import ./protocol { Protocol }
import ./whole_planner

pub fn suggest(
  fragments: [Material],
  protocols: [Protocol],
  max_per_chain: Size,
  tolerance: Tolerance,
) -> Suggestion {
  studies = describe(fragments, protocols)
  unused = fragments.map(start => Source { start, tolerance })

  // The first try builds on the plan without chips, so chips are only used if they improve on that.
  whole = whole_planner.suggest(fragments, protocols, max_per_chain)
  var improved = copy unused
  for route in whole.routes {
    improved[route.fragment].set_chain(0, route.studies.map(index => studies[index]))
  }

  var tries: List<Suggestion> = [
    fill(improved, whole.unplaced.map(index => studies[index]), max_per_chain),
  ]

  // A study that forbids `split` keeps all chips off its fragment, so it may be best first or last.
  // Where mass is short, the lightest studies first make the most chips.
  orders = usual_orders(studies) + [
    studies.sorted_by(study => (not study.forbids_split(), -study.terms.min_ug)),
    studies.sorted_by(study => (study.forbids_split(), study.terms.min_ug)),
  ]

  for order in orders { tries.push(fill(unused, order, max_per_chain)) }
  tries.min_by(tried => (tried.unplaced.size, tried.untouched_spent_ug, tried.fragments_cut()))
    else panic("there's always a try")
}

// Adding a study never makes room, so one that finds no place in its turn would find none later.
fn fill(take sources: List<Source>, order: [Study], max_per_chain: Size) -> Suggestion {
  var unplaced = List<Size>()
  for study in order {
    spot = cheapest_spot(sources, study, max_per_chain) else {
      unplaced.push(study.index)
      continue
    }

    edit source = sources[spot.fragment]
    var studies: List<Study> = source.chains.get(spot.chain)?.studies else []
    studies.insert(spot.position, study)
    source.set_chain(spot.chain, studies)
  }

  var routes = List<Route>()
  for fragment, source in sources {
    for chain in source.chains {
      routes.push(Route {
        fragment,
        chip_ug: if source.bill.cuts > 0 { chain.demand.mass_ug } else { none },
        studies: chain.studies.map(study => study.index),
      })
    }
  }

  untouched_spent_ug = sources.sum(source => source.bill.spent_ug)
  Suggestion { routes, unplaced: unplaced.sorted(), untouched_spent_ug }
}

// ## Chains

// What a chain asks of the material that it starts from, and what it does to it.
data Demand { mass_ug: Mass, loss_ug: Int, spoils: Bool, forbids_split: Bool }

fn demand_of(study: Study) -> Demand {
  Demand {
    mass_ug: study.terms.min_ug,
    loss_ug: study.terms.loss_ug,
    spoils: study.terms.spoils(),
    forbids_split: study.forbids_split(),
  }
}

// The mass depends on the order of the studies, so it's given.
fn Demand.joined(self, other: Demand, mass_ug: Mass) -> Demand {
  Demand {
    mass_ug,
    loss_ug: @loss_ug + other.loss_ug,
    spoils: @spoils or other.spoils,
    forbids_split: @forbids_split or other.forbids_split,
  }
}

fn Demand.spends(self, untouched_ug: Int) -> Int {
  if @spoils { untouched_ug } else { min(@loss_ug, untouched_ug) }
}

// A chain that's being built.
data Strand { studies: List<Study>, demand: Demand }

// The studies have to be a chain that some fragment could serve.
fn Strand.new(take studies: List<Study>) -> Strand {
  var demand = demand_of(studies[studies.size - 1])
  for study in reverse studies[..studies.size - 1] {
    mass_ug = study.terms.mass_before(demand.mass_ug) else panic("its fragment is heavy enough")
    demand = demand.joined(demand_of(study), mass_ug)
  }

  Strand { studies, demand }
}

// Returns the least that the chain could start from, with one more study in it.
fn Strand.lightest_with(self, added: Study, position: Size) -> Mass? {
  var mass_ug: Mass? = none
  for at in reverse 0..=@studies.size {
    terms = study_at(@studies, added, position, at).terms
    mass_ug = if mass_ug is some(next_ug) { try terms.mass_before(next_ug) } else { terms.min_ug }
  }

  mass_ug
}

// Returns where the study adds the least to the chain's mass, and what that mass then is. Its place
// in order of harshness wins a tie.
fn Strand.position_for(self, study: Study) -> (Size, Mass)? {
  (first, last) = openings(@studies, study)
  if first > last { return none }

  ideal = @studies.count(other => other.harshness() <= study.harshness()).clamp(first, last)
  var best = @lightest_with(study, ideal).map(mass_ug => (Size(ideal), mass_ug))
  for position in first..=last {
    // No position could do better than this.
    if best is some((_, least_ug)) and least_ug == max(@demand.mass_ug, study.terms.min_ug) {
      break
    }

    mass_ug = @lightest_with(study, position) else continue
    if best is some((_, least_ug)) and least_ug <= mass_ug { continue }
    best = (position, mass_ug)
  }

  best
}

// ## Fragments

// What a fragment's chains cost. The earlier a field is, the more it counts.
data Bill { spent_ug: Int = 0, cuts: Int = 0, taken_ug: Int = 0 }
Bill is Ordered

fn Bill.minus(self, other: Bill) -> Bill {
  Bill {
    spent_ug: @spent_ug - other.spent_ug,
    cuts: @cuts - other.cuts,
    taken_ug: @taken_ug - other.taken_ug,
  }
}

// A fragment, and the chains that it has been given so far. `as_chips` is what they would cost if
// it were cut, and is none if it can't be.
data Source {
  start: Material,
  tolerance: Tolerance,
  chains: List<Strand> = [],
  bill: Bill = Bill {},
  as_chips: Bill? = Bill {},
}

fn Source.chip_bill(self, demand: Demand) -> Bill {
  spent_ug = demand.spends(@tolerance.heaviest_ug(demand.mass_ug)) + @tolerance.chip_loss_ug
  Bill {
    spent_ug: if material.is_untouched(@start.exposures) { spent_ug } else { 0 },
    taken_ug: @tolerance.takes_ug(demand.mass_ug),
  }
}

// In these three, chain number `at` changes to one with that demand, or is added at the end.
fn Source.as_chips_with(self, at: Size, demand: Demand) -> Bill? {
  if demand.forbids_split or at >= chipping.max_chips { return none }
  var others = try @as_chips
  if @chains.get(at) is some(chain) { others = others.minus(@chip_bill(chain.demand)) }

  chip = @chip_bill(demand)
  taken_ug = others.taken_ug + chip.taken_ug
  if taken_ug > @start.mass_ug { return none }
  Bill { spent_ug: others.spent_ug + chip.spent_ug, cuts: 1, taken_ug }
}

fn Source.bill_with(self, at: Size, demand: Demand) -> Bill? {
  as_chips = @as_chips_with(at, demand)
  if at > 0 or @chains.size > 1 or demand.mass_ug > @start.mass_ug { return as_chips }

  whole = Bill { spent_ug: demand.spends(@start.untouched_ug()), taken_ug: @start.mass_ug }
  if as_chips is some(cut) and cut < whole { cut } else { whole }
}

fn Source.set_chain(edit self, at: Size, take studies: List<Study>) {
  chain = Strand(studies)
  @bill = @bill_with(at, chain.demand) else panic("a chain is only given to a fragment with room")
  @as_chips = @as_chips_with(at, chain.demand)
  if at < @chains.size { @chains[at] = chain } else { @chains.push(chain) }
}

// `cost` is what the study adds to its fragment's bill. If that's a tie, the heaviest fragment has
// the most room for later chips.
data Spot { fragment: Size, chain: Size, position: Size, cost: (Bill, Int) }

// Tries the study in each chain of each fragment that suits it, and in a chain of its own.
fn cheapest_spot(sources: [Source], study: Study, max_per_chain: Size) -> Spot? {
  alone = demand_of(study)
  var best: Spot? = none
  for fragment, source in sources {
    if study.terms.refusal(source.start) is not none { continue }

    for at in 0..=source.chains.size {
      var demand = alone, position: Size = 0
      if source.chains.get(at) is some(chain) {
        if chain.studies.size >= max_per_chain { continue }
        (found, mass_ug) = chain.position_for(study) else continue
        demand = chain.demand.joined(alone, mass_ug)
        position = found
      }

      bill = source.bill_with(at, demand) else continue
      cost = (bill.minus(source.bill), -source.start.mass_ug)
      if best is some(spot) and spot.cost <= cost { continue }
      best = Spot { fragment, chain: at, position, cost }
    }
  }

  best
}
