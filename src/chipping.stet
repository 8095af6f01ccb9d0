// A chip is broken off a fragment in the vault, so that a chain takes only what it needs.
import json { Json }
import sql { Row }
import ./material { Mass, Material, Micrograms }

pub const max_chips = 100

pub type Percent = Int where 0 <= it <= 100

// Nobody can cut an exact mass, so a plan says how much heavier each chip may be, and how much may
// be lost in making it.
pub data Tolerance is Json, Row { chip_margin_percent: Percent = 20, chip_loss_ug: Micrograms = 0 }

pub fn Tolerance.heaviest_ug(self, chip_ug: Mass) -> Int {
  claim result * 100 <= chip_ug * (100 + @chip_margin_percent) < (result + 1) * 100

  chip_ug + chip_ug * @chip_margin_percent / 100
}

// Returns the most that a chip takes out of its fragment.
pub fn Tolerance.takes_ug(self, chip_ug: Mass) -> Int { @heaviest_ug(chip_ug) + @chip_loss_ug }

// Returns true if a plan may take all of these chips off a fragment of that mass.
pub fn Tolerance.fits(self, chips_ug: [Mass], fragment_ug: Mass) -> Bool {
  chips_ug.size <= max_chips and chips_ug.sum(chip_ug => @takes_ug(chip_ug)) <= fragment_ug
}

pub fn chip_off(fragment: Material, mass_ug: Mass) -> Material {
  Material { mass_ug, exposures: material.merged(fragment.exposures, [:split]) }
}
