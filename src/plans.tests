import keys
import tasks
import server/scenarios
import ./scenes {
  Written, add_grain, add_lab, add_study, add_technique, add_techniques, adopt, curator, divide,
  draft, draft_chips, expose_in_vault, imaging, is_conflict, propose, suggest, with_server,
}

with scenarios
with keys.Keys, KeyChecks = scenes.fake_keys()

test "curators compare what each plan would spend" {
  with_server(() => {
    (lab, catalog) = (add_lab("Sendai"), add_techniques())
    (large, small) = (add_grain("A0001", 900), add_grain("A0002", 80))
    digest = add_study(lab, catalog.digestion, 50)
    probe = add_study(lab, catalog.probe, 50)
    image = add_study(lab, catalog.imaging, 50)
    huge = add_study(lab, catalog.imaging, 5000)
    _ = propose(lab, catalog.imaging, 50)  // It isn't approved, so no plan has it.

    plan = suggest()
    expect plan.int_at("untouched_spent_ug") == 80 and plan.int_at("studies_served") == 3
    expect plan.json_at("unplaced_study_ids") == "[{huge}]"
    expect [0, 1, 2].map(at => plan.int_at("steps.{at}.study_id")) == [image, probe, digest]
    expect plan.int_at("steps.2.fragment_id") == small
    expect plan.json_at("steps.2.arrives") == `{"mass_ug":75,"exposures":["air","coating"]}`
    expect curator().get("/plans/{plan.int_at("id")}").body == plan.body

    _ = draft([(large, [digest]), (small, [probe])])
    _ = suggest("\{\"name\":\"Large\",\"fragment_ids\":[{large}],\"study_ids\":[{image}]}")
    _ = suggest(`{"name":"Quick","max_studies_per_fragment":2}`)
    listed = curator().get("/plans")
    expect [0, 1, 2, 3].map(at => listed.int_at("items.{at}.untouched_spent_ug"))
      == [80, 980, 0, 80]
    expect listed.int_at("items.3.fragments_used") == 2

    expect curator().delete("/plans/{plan.int_at("id")}").status() == 204
    expect curator().get("/plans/{plan.int_at("id")}").status() == 404
  })
}

test "a plan that would fail a study is refused" {
  with_server(() => {
    (lab, catalog) = (add_lab("Sendai"), add_techniques())
    (grain, aired) = (add_grain("A0001", 60), add_grain("A0002", 60, `["air"]`))
    (image, probe) = (add_study(lab, catalog.imaging, 10), add_study(lab, catalog.probe, 50))
    (split, digest) = (add_study(lab, catalog.splitting, 50), add_study(lab, catalog.digestion, 10))

    expect is_conflict(draft([(aired, [image])]), "forbidden_exposure")
    expect is_conflict(draft([(grain, [probe, image])]), "forbidden_exposure")
    expect is_conflict(draft([(grain, [split, image])]), "gentle_too_late")
    expect is_conflict(draft([(grain, [split, probe])]), "too_light")
    expect is_conflict(draft([(grain, [digest, probe])]), "nothing_left")
    expect draft([(grain, [])]).status() == 400
    expect curator().get("/plans").int_at("items.size") == 0
  })
}

test "a plan uses each whole fragment and each approved study at most once" {
  with_server(() => {
    (lab, catalog) = (add_lab("Sendai"), add_techniques())
    (first, second) = (add_grain("A0001", 60), add_grain("A0002", 60))
    (image, probe) = (add_study(lab, catalog.imaging, 10), add_study(lab, catalog.probe, 50))
    unapproved = propose(lab, catalog.imaging, 10).int_at("id")

    expect is_conflict(draft([(first, [image]), (first, [probe])]), "fragment_unavailable")
    expect is_conflict(draft([(first, [image]), (second, [image])]), "study_unavailable")
    expect is_conflict(draft([(first, [unapproved])]), "study_unavailable")
    expect is_conflict(
      suggest("\{\"name\":\"A\",\"study_ids\":[{unapproved}]}"),
      "study_unavailable",
    )

    _ = divide(first, [30, 30], 0)
    expect is_conflict(draft([(first, [image])]), "fragment_unavailable")
    expect is_conflict(
      suggest("\{\"name\":\"A\",\"fragment_ids\":[{first}]}"),
      "fragment_unavailable",
    )
  })
}

test "a plan is refused for its first bad chain: its material, then its studies, then their needs" {
  with_server(() => {
    (lab, technique_id, unknown) = (add_lab("Sendai"), add_technique(imaging), 999)
    (small, large) = (add_grain("A0001", 100), add_grain("A0002", 1000))
    (light, heavy) = (add_study(lab, technique_id, 50), add_study(lab, technique_id, 5000))

    on_chip = Written { fragment_id: small, chip_ug: 90, study_ids: [unknown] }
    expect is_conflict(draft_chips([on_chip], chip_loss_ug: 0), "too_many_chips")
    expect is_conflict(draft([(large, [heavy, unknown])]), "study_unavailable")
    expect is_conflict(draft([(large, [heavy]), (unknown, [light])]), "too_light")
    expect is_conflict(draft([(unknown, [light]), (large, [heavy])]), "fragment_unavailable")
  })
}

test "a written chain has at most 50 studies" {
  with_server(() => {
    (lab, technique_id) = (add_lab("Sendai"), add_technique(imaging))
    grain = add_grain("A0001", 900)
    study_ids = List.filled_by(51, _ => add_study(lab, technique_id, 50))
    expect draft([(grain, copy study_ids[..50])]).status() == 201
    expect draft([(grain, study_ids)]).status() == 400
  })
}

test "adopting a plan reserves its fragments and its studies" {
  with_server(() => {
    (lab, catalog) = (add_lab("Sendai"), add_techniques())
    (grain, spare) = (add_grain("A0001", 60), add_grain("A0002", 70))
    study = add_study(lab, catalog.probe, 50)
    plan = suggest()
    expect adopt(plan).text_at("status") == "adopted"
    expect is_conflict(adopt(plan), "wrong_status")
    expect is_conflict(curator().delete("/plans/{plan.int_at("id")}"), "wrong_status")

    expect is_conflict(divide(grain, [30, 30], 0), "fragment_unavailable")
    expect is_conflict(draft([(spare, [study])]), "study_unavailable")
    expect is_conflict(lab.post("/studies/{study}/withdraw", ""), "wrong_status")

    _ = add_study(lab, catalog.probe, 50)
    expect suggest().int_at("steps.0.fragment_id") == spare
  })
}

test "a draft can't be adopted once its material has changed" {
  with_server(() => {
    grain = add_grain("A0001", 60)
    _ = add_study(add_lab("Sendai"), add_techniques().probe, 50)
    plan = suggest()
    _ = expose_in_vault(grain, `["heat"]`)
    expect is_conflict(adopt(plan), "stale_plan")
    _ = expose_in_vault(grain, `["coating"]`)
    expect is_conflict(adopt(plan), "forbidden_exposure")
  })
}

test "when two plans and a division want a fragment at once, only one gets it" {
  with_server(() => {
    (lab, catalog, grain) = (add_lab("Sendai"), add_techniques(), add_grain("A0001", 60))
    drafts = List.filled_by(2, _ => draft([(grain, [add_study(lab, catalog.probe, 50)])]))
    replies = tasks.map_index(3, i => if i < 2 { adopt(drafts[i]) } else { divide(grain, [60], 0) })
    expect replies.count(reply => is_conflict(reply, "fragment_unavailable")) == 2
    expect replies.count(reply => reply.status() < 300) == 1
  })
}
