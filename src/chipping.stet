// A chip is broken off a fragment in the vault, so that a chain takes only what it needs.
import json { Json }
import sql { Row }
import ./material { Exposure, Mass, Material, Micrograms, Weighing }

pub const max_chips = 100

pub type Percent = Int where 0 <= it <= 100

// Nobody can cut an exact mass, so a plan says how much heavier each chip may be, and how much may
// be lost in making it.
pub data Tolerance is Json, Row { chip_margin_percent: Percent = 20, chip_loss_ug: Micrograms = 0 }

pub spec fn is_in_range(mass_ug: Int, chip_ug: Int, tolerance: Tolerance) -> Bool {
  chip_ug <= mass_ug and mass_ug * 100 <= chip_ug * (100 + tolerance.chip_margin_percent)
}

pub fn Tolerance.heaviest_ug(self, chip_ug: Mass) -> Int {
  claim result * 100 <= chip_ug * (100 + @chip_margin_percent) < (result + 1) * 100

  chip_ug + chip_ug * @chip_margin_percent / 100
}

// Returns the most that a chip takes out of its fragment.
pub fn Tolerance.takes_ug(self, chip_ug: Mass) -> Int { @heaviest_ug(chip_ug) + @chip_loss_ug }

// Returns true if a plan may take all of these chips off a fragment of that mass.
pub fn Tolerance.fits(self, chips_ug: [Mass], fragment_ug: Mass) -> Bool {
  chips_ug.size <= max_chips and chips_ug.sum(chip_ug => @takes_ug(chip_ug)) <= fragment_ug
}

pub fn chip_off(fragment: Material, mass_ug: Mass) -> Material {
  claim result.mass_ug == mass_ug and every exposure: Exposure {
    result.exposures.has(exposure) == (fragment.exposures.has(exposure) or exposure == :split)
  }

  Material { mass_ug, exposures: material.merged(fragment.exposures, [:split]) }
}

// What the balance said. `chips_ug` has an entry for each planned chip, which is none if that chip
// couldn't be made.
pub data Cut is Json { chips_ug: List<Mass?>, rest_ug: List<Mass>, loss_ug: Micrograms }

// Returns true if the cut has an entry for each planned chip, and each that it made is in range.
pub fn Cut.makes(self, planned_ug: [Mass], tolerance: Tolerance) -> Bool {
  claim result
    == (@chips_ug.size == planned_ug.size and every chip, entry in @chips_ug {
      if entry is some(mass_ug) { is_in_range(mass_ug, planned_ug[chip], tolerance) }
    })

  if @chips_ug.size != planned_ug.size { return false }
  for chip, chip_ug in planned_ug {
    mass_ug = @chips_ug[chip] else continue
    if mass_ug < chip_ug or mass_ug > tolerance.heaviest_ug(chip_ug) { return false }
  }

  true
}

pub fn Cut.weighing(self) -> Weighing {
  Weighing { pieces_ug: @chips_ug.filter_map(mass_ug => mass_ug) + @rest_ug, loss_ug: @loss_ug }
}

// Returns where a chip is among the weighing's pieces, or none if it couldn't be made.
pub fn Cut.piece_for(self, chip: Size) -> Size? {
  require chip < @chips_ug.size

  if @chips_ug[chip] is none { return none }
  @chips_ug[..chip].count(mass_ug => mass_ug is not none)
}

// A chip's piece has the mass that was entered for it, comes before all of the rest, and is no
// other chip's.
pub proof fn each_chip_is_its_own_piece(cut: Cut, chip: Size, later: Size) {
  require chip < cut.chips_ug.size
  claim (cut.piece_for(chip) is none) == (cut.chips_ug[chip] is none)
  claim if cut.piece_for(chip) is some(at) {
    at < cut.weighing().pieces_ug.size - cut.rest_ug.size
      and cut.chips_ug[chip] == cut.weighing().pieces_ug[at]
  }

  claim if chip < later < cut.chips_ug.size
      and cut.piece_for(chip) is some(at)
      and cut.piece_for(later) is some(other) {
    at < other
  }

  made_in_order(cut.chips_ug, chip)
}

proof fn made_in_order(entries: [Mass?], chip: Int) {
  require 0 <= chip < entries.size

  spec made = entries.filter_map(mass_ug => mass_ug)
  spec at = entries[..chip].count(mass_ug => mass_ug is not none)
  claim made.size == entries.count(mass_ug => mass_ug is not none)
  claim if entries[chip] is some(mass_ug) { at < made.size and made[at] == mass_ug }

  if entries.size > 1 {
    made_in_order(entries[..entries.size - 1], min(chip, entries.size - 2))
  }
}
