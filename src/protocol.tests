test "material has to be heavy enough, and free of what the study forbids" {
  protocol = Protocol {
    forbids: [:air, :split],
    min_ug: 50,
    exposes: [:air],
    loss_ug: 0,
    pieces: 1,
  }

  expect protocol.refusal(Material { mass_ug: 50, exposures: [:heat] }) is none
  expect protocol.refusal(Material { mass_ug: 49, exposures: [] }) == :too_light
  expect protocol.refusal(Material { mass_ug: 50, exposures: [:heat, :split] }) == :altered(:split)
}
