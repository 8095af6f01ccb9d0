// This finds each route by itself, so it covers any that's added later.
import keys
import server/access_test { Customer }
import server/scenarios
import ./scenes {
  TechniqueTerms, Written, add_grain, add_lab, add_study, add_technique, adopt, correct, curator,
  cut, deliver, draft, draft_chips, imaging, propose, schedule_chain, suggest, weighing,
  with_server,
}

with scenarios
with keys.Keys, KeyChecks = scenes.fake_keys()

// The lab has a loan in each state, one on a chip, a study that's undecided and one that's in a
// draft.
fn set_up_lab(name: Str) -> Customer {
  lab = add_lab(name)
  technique = add_technique(TechniqueTerms { ..imaging, name: "of {name}" })
  waiting = add_study(lab, technique, 10)
  _ = draft([(add_grain("{name} spare", 60), [waiting, add_study(lab, technique, 10)])])
  _ = suggest("\{\"name\":\"For {name}\",\"study_ids\":[{waiting}],\"chips\":true}")

  paths = List.filled_by(4, at => {
    schedule_chain(add_grain("{name} {at}", 60), [add_study(lab, technique, 50)])[0]
  })

  _ = curator().post("{paths[1]}/shipment", "")
  _ = curator().post("{paths[2]}/shipment", "")
  _ = lab.post("{paths[2]}/receipt", `{"before_treatments":false}`)
  deliver(lab, paths[3])
  _ = lab.post("{paths[3]}/treatments", "\{\"exposures\":[\"heat\"],\"note\":\"By {name}\"}")
  _ = lab.post("{paths[3]}/return", weighing([30, 25], 5))
  _ = propose(lab, technique, 10)

  fragment_id = add_grain("{name} chipped", 600)
  on_chip = Written { fragment_id, chip_ug: 10, study_ids: [add_study(lab, technique, 10)] }
  _ = correct(fragment_id, 60)
  _ = adopt(draft_chips([on_chip]))
  _ = cut(fragment_id, [10], [50], 0)

  Customer {
    people: [lab],
    staff: [curator()],
    staff_only: [
      "/accounts/*",
      "/grains",
      "/fragments/*",
      "/inventory",
      "/plans/*",
      "POST /techniques",
      "POST /techniques/:id/retire",
      "POST /studies/:id/approve",
      "POST /studies/:id/decline",
      "POST /loans/:id/shipment",
      "POST /loans/:id/cancel",
    ],
  }
}

test "each route keeps labs apart, and keeps them from a curator's work" {
  set_time_limit(5m)
  access_test.run(with_server, set_up_lab, [
    :shared("GET /techniques"),
    :shared_input("POST /studies", "technique_id"),
  ])
}
