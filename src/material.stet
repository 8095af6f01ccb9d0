// What a piece of the sample weighs, and what has been done to it.
import json { Json }
import sql { Row }

// A tonne, which is far more than any mission brings back.
pub const max_mass_ug = 1_000_000_000_000

pub type Micrograms = Int where 0 <= it <= max_mass_ug
pub type Mass = Int where 1 <= it <= max_mass_ug

// A way of altering material that can't be undone. `residue` is what a study that consumes leaves.
pub type Exposure = air | coating | resin | water | heat | radiation | split | residue
pub Exposure is Json
pub Exposure is Row

// Returns the exposures of both lists, once each and in the order that they're declared in.
pub fn merged(first: [Exposure], second: [Exposure]) -> List<Exposure> {
  claim every exposure: Exposure {
    result.has(exposure) == (first.has(exposure) or second.has(exposure))
  }

  Exposure.all.filter(exposure => first.has(exposure) or second.has(exposure))
}

expect merged([:heat, :air, :heat], [:coating, :air]) == [:air, :coating, :heat]

pub data Material is Json, Row { mass_ug: Mass, exposures: List<Exposure> }

// A piece that was only broken off is as fresh as its grain was.
pub fn is_untouched(exposures: [Exposure]) -> Bool { exposures.all(exposure => exposure == :split) }

pub fn Material.untouched_ug(self) -> Micrograms {
  if is_untouched(@exposures) { @mass_ug } else { 0 }
}

// What was weighed after a fragment was worked on. No pieces means that it was used up.
pub data Weighing is Json { pieces_ug: List<Mass>, loss_ug: Micrograms }

// Returns the pieces that `parent` has become, or none if the masses don't add up to its own.
pub fn divide(parent: Material, weighing: Weighing) -> List<Material>? {
  claim (result is not none) == (weighing.pieces_ug.sum() + weighing.loss_ug == parent.mass_ug)
  claim if result is some(pieces) {
    pieces.size == weighing.pieces_ug.size
      and (every at, piece in pieces { piece.mass_ug == weighing.pieces_ug[at] })
      and pieces.sum(piece => piece.mass_ug) + weighing.loss_ug == parent.mass_ug
  }

  // A piece has its parent's exposures, and gains none but `split`.
  claim if result is some(pieces) {
    every piece in pieces {
      every exposure: Exposure {
        piece.exposures.has(exposure)
          == (parent.exposures.has(exposure) or (exposure == :split and pieces.size > 1))
      }
    }
  }

  total = weighing.pieces_ug.sum(mass => i128(mass)) + weighing.loss_ug
  if total != parent.mass_ug { return none }

  exposures = merged(parent.exposures, if weighing.pieces_ug.size > 1 { [:split] } else { [] })
  weighing.pieces_ug.map(mass_ug => Material { mass_ug, exposures })
}
