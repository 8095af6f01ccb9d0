import keys
import server/scenarios
import ./scenes {
  add_grain, add_lab, add_study, add_techniques, curator, divide, schedule_chain, with_server,
}

with scenarios
with keys.Keys, KeyChecks = scenes.fake_keys()

test "the inventory accounts for every microgram" {
  with_server(() => {
    expect curator().get("/inventory").int_at("registered_ug") == 0

    _ = add_grain("A0001", 40, `["air"]`)
    piece = divide(add_grain("A0002", 900), [600, 290], 10).int_at("pieces.1.id")
    _ = schedule_chain(piece, [add_study(add_lab("Sendai"), add_techniques().probe, 50)])
    expect json.decode<Inventory>(curator().get("/inventory").body) == Inventory {
      grains: 2,
      registered_ug: 940,
      untouched_ug: 890,
      free_untouched_ug: 600,
      altered_ug: 40,
      lost_ug: 10,
    }
  })
}
