// The fragments and the studies that both searches are tested on.
import random
import ./chain

pub fn fresh(mass_ug: Mass) -> Material { Material { mass_ug, exposures: [] } }

pub const imaging = Protocol { forbids: [:air], min_ug: 10, exposes: [], loss_ug: 0, pieces: 1 }

pub const airing = Protocol {
  forbids: [:coating],
  min_ug: 10,
  exposes: [:air],
  loss_ug: 1,
  pieces: 1,
}

pub const probe = Protocol { forbids: [], min_ug: 10, exposes: [:coating], loss_ug: 5, pieces: 1 }
pub const digestion = Protocol { forbids: [], min_ug: 30, exposes: [], loss_ug: 0, pieces: 0 }

// Masses and exposures are few, so that studies often compete.
pub type Small = Int where 0 <= it <= 3
pub type Marks = Int where 0 <= it <= 7
pub type Weight = Int where 1 <= it <= 12
pub type Limit = Int where 1 <= it <= 6
pub data Grain { mass_ug: Weight, marks: Marks }
pub data Wish { forbids: Marks, min_ug: Weight, exposes: Marks, loss_ug: Small, pieces: Small }
pub type Grains = List<Grain> where it.size <= 5
pub type Wishes = List<Wish> where it.size <= 8

fn exposures_in(marks: Marks) -> List<Exposure> {
  [Exposure.air, :coating, :split].filter(exposure => marks & (1 << min(Int(exposure), 2)) != 0)
}

pub fn Grain.material(self) -> Material {
  Material { mass_ug: @mass_ug, exposures: exposures_in(@marks) }
}

pub fn Wish.protocol(self) -> Protocol {
  Protocol {
    forbids: exposures_in(@forbids),
    min_ug: @min_ug,
    exposes: exposures_in(@exposes),
    loss_ug: @loss_ug,
    pieces: @pieces,
  }
}

pub fn is_sound(start: Material, studies: [Protocol]) -> Bool {
  _ = chain.forecast(start, studies) catch _ { return false }
  true
}

// Returns what a chain spends, or none if it's refused.
pub fn spending(start: Material, studies: [Protocol]) -> Int? {
  visits = chain.forecast(start, studies) catch _ { return none }
  visits.sum(visit => Int(visit.untouched_spent_ug))
}

// Most of these grains are untouched and most studies fit them, so there's something to waste.
pub data Lot { mass_ug: Weight, past: Small }
pub data Need { forbids: Small, min_ug: Small, exposes: Small, loss_ug: Small, pieces: Small }
pub type Lots = List<Lot> where 2 <= it.size <= 5
pub type Needs = List<Need> where 1 <= it.size <= 6

table one_or_none(choice: Small) -> List<Exposure> {
  2    => [:air]
  3    => [:split]
  else => []
}

pub fn Lot.material(self) -> Material {
  Material { mass_ug: @mass_ug, exposures: one_or_none(@past) }
}

pub fn Need.protocol(self) -> Protocol {
  Protocol {
    forbids: one_or_none(@forbids),
    min_ug: 1 + 2 * @min_ug,
    exposes: one_or_none(@exposes),
    loss_ug: @loss_ug,
    pieces: [1, 0, 1, 2][@pieces],
  }
}

pub fn random_lots(edit rng: random.Rng, count: Size) -> List<Lot> {
  List.filled_by(count, _ => Lot { mass_ug: 1 + rng.below(12), past: rng.below(4) })
}

pub fn random_needs(edit rng: random.Rng, count: Size) -> List<Need> {
  List.filled_by(count, _ => Need {
    forbids: rng.below(4),
    min_ug: rng.below(4),
    exposes: rng.below(4),
    loss_ug: rng.below(4),
    pieces: rng.below(4),
  })
}
