// What a study asks of its material, and what it's expected to do to it.
import json { Json }
import sql { Row }
import ./material { Exposure, Mass, Material, Micrograms }

pub const max_pieces = 1000

// The most pieces that come back. It's 0 if the material is consumed, and over 1 if it's split.
pub type PieceCount = Int where 0 <= it <= max_pieces

pub data Protocol is Json, Row {
  forbids: List<Exposure>,
  min_ug: Mass,
  exposes: List<Exposure>,
  loss_ug: Micrograms,  // The most that's lost, if the material isn't consumed.
  pieces: PieceCount,
}

pub type Refusal = altered(Exposure) | too_light

pub spec fn suits(protocol: Protocol, offered: Material) -> Bool {
  offered.mass_ug >= protocol.min_ug
    and every exposure in offered.exposures { not protocol.forbids.has(exposure) }
}

// Returns why the study can't have this material, or none if it can.
pub fn Protocol.refusal(self, offered: Material) -> Refusal? {
  claim (result is none) == suits(self, offered)

  if offered.exposures.first_where(exposure => @forbids.has(exposure)) is some(exposure) {
    return :altered(exposure)
  }

  if offered.mass_ug < @min_ug { :too_light } else { none }
}
