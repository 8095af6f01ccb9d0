// What a study asks of its material, and what it's expected to do to it.
import json { Json }
import sql { Row }
import ./material { Exposure, Mass, Material, Micrograms }

pub const max_pieces = 1000

// The most pieces that come back. It's 0 if the material is consumed, and over 1 if it's split.
pub type PieceCount = Int where 0 <= it <= max_pieces

pub data Protocol is Json, Row {
  forbids: List<Exposure>,
  min_ug: Mass,
  exposes: List<Exposure>,
  loss_ug: Micrograms,  // The most that's lost, if the material isn't consumed.
  pieces: PieceCount,
}

pub type Refusal = altered(Exposure) | too_light

pub spec fn suits(protocol: Protocol, offered: Material) -> Bool {
  offered.mass_ug >= protocol.min_ug
    and every exposure in offered.exposures { not protocol.forbids.has(exposure) }
}

// Returns why the study can't have this material, or none if it can.
pub fn Protocol.refusal(self, offered: Material) -> Refusal? {
  claim (result is none) == suits(self, offered)

  if offered.exposures.first_where(exposure => @forbids.has(exposure)) is some(exposure) {
    return :altered(exposure)
  }

  if offered.mass_ug < @min_ug { :too_light } else { none }
}

// A gentle study gives its material back just as it came.
pub fn Protocol.is_gentle(self) -> Bool { @exposes.is_empty() and @loss_ug == 0 and @pieces == 1 }

// Returns true if none of the material comes back untouched.
pub fn Protocol.spoils(self) -> Bool { @pieces == 0 or not material.is_untouched(@exposes) }

// Returns the most that the study spends, of the untouched material that it's given.
pub fn Protocol.spends(self, untouched_ug: Micrograms) -> Micrograms {
  if @spoils() { untouched_ug } else { min(@loss_ug, untouched_ug) }
}

// Returns the exposures that the study is expected to leave on what it returns.
pub fn Protocol.marks(self) -> List<Exposure> {
  // Material only comes back untouched from a study that neither consumes it nor alters it.
  claim material.is_untouched(result)
    == (@pieces > 0 and every exposure in @exposes { exposure == :split })

  material.merged(@exposes, match @pieces {
    0 => [:residue]
    1 => []
    else => [:split]
  })
}

// Returns the least that the heaviest returned piece can weigh, or none if nothing may be left.
pub fn Protocol.mass_after(self, mass_ug: Mass) -> Mass? {
  claim (result is none) == (@pieces == 0 or @loss_ug >= mass_ug)
  claim if result is some(left) {
    (left - 1) * @pieces < mass_ug - @loss_ug <= left * @pieces and left <= mass_ug - @loss_ug
  }

  if @pieces == 0 or @loss_ug >= mass_ug { return none }
  (mass_ug - @loss_ug).ceil_div(@pieces)
}

// Returns the least that the study has to be given, for `next_ug` to be sure to go on from it. It's
// none if no mass would do.
pub fn Protocol.mass_before(self, next_ug: Mass) -> Mass? {
  claim every mass_ug: Mass {
    (result is some(least_ug) and mass_ug >= least_ug)
      == (mass_ug >= @min_ug and @mass_after(mass_ug) is some(left_ug) and left_ug >= next_ug)
  }

  if @pieces == 0 { return none }
  Mass.of(max(@min_ug, (next_ug - 1) * @pieces + 1 + @loss_ug))
}
