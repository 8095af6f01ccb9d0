// What a piece of the sample weighs, and what has been done to it.
import json { Json }
import sql { Row }

// A tonne, which is far more than any mission brings back.
pub const max_mass_ug = 1_000_000_000_000

pub type Micrograms = Int where 0 <= it <= max_mass_ug
pub type Mass = Int where 1 <= it <= max_mass_ug

// A way of altering material that can't be undone.
pub type Exposure = air | coating | resin | water | heat | radiation | split
pub Exposure is Json
pub Exposure is Row

// Returns the exposures of both lists, once each and in the order that they're declared in.
pub fn merged(first: [Exposure], second: [Exposure]) -> List<Exposure> {
  claim every exposure: Exposure {
    result.has(exposure) == (first.has(exposure) or second.has(exposure))
  }

  Exposure.all.filter(exposure => first.has(exposure) or second.has(exposure))
}

expect merged([:heat, :air, :heat], [:coating, :air]) == [:air, :coating, :heat]
