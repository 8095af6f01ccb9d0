// The search for a plan that uses each fragment whole. planner.stet says what it shares with the
// search that takes chips.
import ./material { Mass, Material, Micrograms }
import ./planner {
  Route, Study, Suggestion, describe, ideal_position, openings, study_at, usual_orders,
}
import ./protocol { Protocol }

pub fn suggest(fragments: [Material], protocols: [Protocol], max_per_chain: Size) -> Suggestion {
  usual_orders(describe(fragments, protocols))
      .map(order => place_all(fragments, order, max_per_chain))
      .min_by(tried => (tried.unplaced.size, tried.untouched_spent_ug, tried.routes.size))
    else panic("there's always an order to try")
}

// A fragment, the studies that it has been given so far, and how much they leave untouched.
data Queue { start: Material, studies: List<Study> = [], untouched_ug: Micrograms }

fn place_all(fragments: [Material], order: [Study], max_per_chain: Size) -> Suggestion {
  var queues = fragments.map(start => Queue { start, untouched_ug: start.untouched_ug() })
  var unplaced = List<Size>(), untouched_spent_ug = 0
  for study in order {
    place = cheapest_place(queues, study, max_per_chain) else {
      unplaced.push(study.index)
      continue
    }

    edit queue = queues[place.fragment]
    spent_ug = study.terms.spends(queue.untouched_ug)
    queue.untouched_ug -= spent_ug
    untouched_spent_ug += spent_ug
    queue.studies.insert(place.position, study)
  }

  var routes = List<Route>()
  for fragment, queue in queues {
    if queue.studies.is_empty() { continue }
    routes.push(Route { fragment, studies: queue.studies.map(study => study.index) })
  }

  Suggestion { routes, unplaced: unplaced.sorted(), untouched_spent_ug }
}

// What it costs to add a study to a queue. The earlier a field is, the more it counts.
data Cost {
  untouched_spent_ug: Int,
  consumed_ug: Int,
  takes_out_another: Bool,
  risks_untouched: Bool,
  mass_ug: Int,
}

Cost is Ordered

fn Queue.cost_of(self, study: Study) -> Cost {
  Cost {
    untouched_spent_ug: study.terms.spends(@untouched_ug),
    consumed_ug: if study.terms.pieces == 0 { @start.mass_ug } else { 0 },
    takes_out_another: @studies.is_empty(),
    risks_untouched: @untouched_ug > 0,
    mass_ug: @start.mass_ug,
  }
}

data Place { fragment: Size, position: Size, cost: Cost }

spec fn can_take(queue: Queue, study: Study, max_per_chain: Size) -> Bool {
  queue.studies.size < max_per_chain
    and protocol.suits(study.terms, queue.start)
    and queue.nearest_position(study) is not none
}

fn cheapest_place(queues: [Queue], study: Study, max_per_chain: Size) -> Place? {
  // A study gets a place if any queue can take it, and none that can would spend less on it.
  claim (result is none) == every queue in queues { not can_take(queue, study, max_per_chain) }
  claim if result is some(place) {
    place.fragment < queues.size
      and can_take(queues[place.fragment], study, max_per_chain)
      and every queue in queues {
        if can_take(queue, study, max_per_chain) {
          study.terms.spends(queues[place.fragment].untouched_ug)
            <= study.terms.spends(queue.untouched_ug)
        }
      }
  }

  var best: Place? = none
  for fragment, queue in queues {
    invariant if best is some(place) {
      place.fragment < fragment
        and can_take(queues[place.fragment], study, max_per_chain)
        and place.cost.untouched_spent_ug == study.terms.spends(queues[place.fragment].untouched_ug)
    }

    if queue.studies.size >= max_per_chain { continue }
    if study.terms.refusal(queue.start) is not none { continue }

    cost = queue.cost_of(study)
    if best is some(place) and place.cost <= cost { continue }
    if queue.nearest_position(study) is some(position) { best = Place { fragment, position, cost } }
  }

  best
}

// Returns the position nearest to its ideal one at which every study would have enough mass.
fn Queue.nearest_position(self, study: Study) -> Size? {
  (first, last) = openings(@studies, study)
  ideal = ideal_position(@studies, study)
  var best: Size? = none
  for position in first..=last {
    if best is some(found) and (found - ideal).abs() <= (position - ideal).abs() { break }
    if @has_mass_for(study, position) { best = position }
  }

  best
}

fn Queue.has_mass_for(self, added: Study, position: Size) -> Bool {
  var left: Mass? = @start.mass_ug
  for at in 0..=@studies.size {
    study = study_at(@studies, added, position, at)
    mass_ug = left else return false
    if mass_ug < study.terms.min_ug { return false }
    left = study.terms.mass_after(mass_ug)
  }

  true
}
