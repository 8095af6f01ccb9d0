const usual = Tolerance { chip_loss_ug: 5 }

test "a chip's margin is rounded down" {
  expect [Mass(4), 5, 52, 139].map(chip_ug => usual.heaviest_ug(chip_ug)) == [4, 6, 62, 166]
  expect Tolerance { chip_margin_percent: 0 }.heaviest_ug(52) == 52
  expect Tolerance { chip_margin_percent: 100 }.heaviest_ug(52) == 104
}

test "chips have to fit at their heaviest, with their losses" {
  expect usual.fits([100, 52], 192) and not usual.fits([100, 52], 191)

  tonne = material.max_mass_ug
  expect not Tolerance { chip_margin_percent: 100, chip_loss_ug: tonne }.fits([tonne], tonne)
}

test "a fragment has at most 100 chips" {
  expect usual.fits(List.filled(100, Mass(1)), 1000)
  expect not usual.fits(List.filled(101, Mass(1)), 1000)
}
