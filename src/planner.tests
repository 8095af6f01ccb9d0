import ./chain

fn fresh(mass_ug: Mass) -> Material { Material { mass_ug, exposures: [] } }

const imaging = Protocol { forbids: [:air], min_ug: 10, exposes: [], loss_ug: 0, pieces: 1 }
const airing = Protocol { forbids: [:coating], min_ug: 10, exposes: [:air], loss_ug: 1, pieces: 1 }
const probe = Protocol { forbids: [], min_ug: 10, exposes: [:coating], loss_ug: 5, pieces: 1 }
const digestion = Protocol { forbids: [], min_ug: 30, exposes: [], loss_ug: 0, pieces: 0 }

test "the smallest grain that's enough serves everyone, gentlest first" {
  plan = suggest([fresh(900), fresh(40), fresh(9)], [digestion, probe, airing, imaging], 50)
  expect plan.routes == [Route { fragment: 1, studies: [3, 2, 1, 0] }]
  expect plan.untouched_spent_ug == 40 and plan.unplaced.is_empty()
}

test "altered material is used before untouched material" {
  plan = suggest([fresh(40), Material { mass_ug: 90, exposures: [:air] }], [probe, imaging], 50)
  expect plan.routes == [Route { fragment: 0, studies: [1] }, Route { fragment: 1, studies: [0] }]
  expect plan.untouched_spent_ug == 0
}

test "a study with one choice gets it, and a study with none is left out" {
  fussy = Protocol { ..digestion, forbids: [:heat], min_ug: 10 }
  huge = Protocol { ..imaging, min_ug: 1000 }
  fragments = [
    Material { mass_ug: 30, exposures: [:air] },
    Material { mass_ug: 90, exposures: [:heat] },
  ]
  plan = suggest(fragments, [digestion, fussy, huge], 50)
  expect plan.routes == [Route { fragment: 0, studies: [1] }, Route { fragment: 1, studies: [0] }]
  expect plan.unplaced == [2]
}

test "there may be nothing to plan" {
  expect suggest([], [imaging], 50).unplaced == [0]
  expect suggest([fresh(40)], [], 50).routes.is_empty()
}

// Masses and exposures are few, so that studies often compete.
type Small = Int where 0 <= it <= 3
type Marks = Int where 0 <= it <= 7
type Weight = Int where 1 <= it <= 12
type Limit = Int where 1 <= it <= 6
data Grain { mass_ug: Weight, marks: Marks }
data Wish { forbids: Marks, min_ug: Weight, exposes: Marks, loss_ug: Small, pieces: Small }
type Grains = List<Grain> where it.size <= 5
type Wishes = List<Wish> where it.size <= 8

fn exposures_in(marks: Marks) -> List<Exposure> {
  [Exposure.air, :coating, :split].filter(exposure => marks & (1 << min(Int(exposure), 2)) != 0)
}

fn Wish.protocol(self) -> Protocol {
  Protocol {
    forbids: exposures_in(@forbids),
    min_ug: @min_ug,
    exposes: exposures_in(@exposes),
    loss_ug: @loss_ug,
    pieces: @pieces,
  }
}

fn is_sound(start: Material, studies: [Protocol]) -> Bool {
  _ = chain.forecast(start, studies) catch _ { return false }
  true
}

test "a suggestion is sound, and leaves out no study that would fit" (
  grains: Grains,
  wishes: Wishes,
  limit: Limit,
) {
  fragments =
    grains.map(grain => Material { mass_ug: grain.mass_ug, exposures: exposures_in(grain.marks) })
  protocols = wishes.map(wish => wish.protocol())
  plan = suggest(fragments, protocols, limit)

  placed = plan.routes.flat_map(route => route.studies)
  expect (placed + plan.unplaced).sorted() == List.filled_by(wishes.size, i => i)
  expect Set.of(plan.routes.map(route => route.fragment)).size == plan.routes.size

  var spent_ug = 0
  for at, fragment in fragments {
    queue = plan.routes
      .filter(route => route.fragment == at)
      .flat_map(route => route.studies)
      .map(study => protocols[study])
    spent_ug += chain.forecast(fragment, queue).sum(visit => Int(visit.untouched_spent_ug))
    expect queue.size <= limit
    if queue.size == limit { continue }

    for study in plan.unplaced {
      for position in 0..=queue.size {
        expect not is_sound(fragment, queue[..position] + [protocols[study]] + queue[position..])
      }
    }
  }

  expect plan.untouched_spent_ug == spent_ug
}
