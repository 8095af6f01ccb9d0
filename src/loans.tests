import keys
import server/scenarios
import ./scenes {
  add_grain, add_lab, expose_in_vault, add_study, add_techniques, chip, curator, is_conflict,
  is_stopped_by, schedule_chain, with_server,
}

with scenarios
with keys.Keys, KeyChecks = scenes.fake_keys()

test "a canceled loan hands its material on, and its study waits for another plan" {
  with_server(() => {
    (lab, catalog, grain) = (add_lab("Sendai"), add_techniques(), add_grain("A0001", 60))
    study_ids = List.filled_by(3, _ => add_study(lab, catalog.imaging, 50))
    paths = schedule_chain(grain, study_ids)
    expect lab.get(paths[0]).int_at("fragment.id") == grain
    expect lab.get(paths[1]).json_at("fragment") == "null"
    expect add_lab("Nancy").get(paths[0]).status() == 404
    expect lab.post("{paths[0]}/cancel", "").status() == 403

    expect curator().post("{paths[1]}/cancel", "").text_at("status") == "canceled"
    expect lab.get(paths[2]).json_at("fragment") == "null"
    expect curator().post("{paths[0]}/cancel", "").json_at("fragment") == "null"
    expect is_conflict(curator().post("{paths[0]}/cancel", ""), "wrong_status")
    expect lab.get(paths[2]).int_at("fragment.id") == grain
    expect lab.get("/studies?status=approved").int_at("items.size") == 2
    expect lab.get("/loans?status=planned&fragment_id={grain}").int_at("items.size") == 1

    _ = curator().post("{paths[2]}/cancel", "")
    expect chip(grain, [30, 30], 0).status() == 201
  })
}

test "the database refuses to lend a fragment twice, or to divide one that's held" {
  with_server(() => {
    (lab, catalog, grain) = (add_lab("Sendai"), add_techniques(), add_grain("A0001", 60))
    _ = schedule_chain(grain, List.filled_by(2, _ => add_study(lab, catalog.imaging, 50)))
    expect is_stopped_by("fragment_lent_once", "update loan set fragment_id = {grain}")
    expect is_stopped_by("study_served_once", "update loan set study_id = 1")
    expect is_stopped_by("lent_fragment_is_whole", "update fragment set loss_ug = mass_ug")
  })
}

test "a loan is shipped in its turn, and then received by its own lab" {
  with_server(() => {
    (lab, catalog, grain) = (add_lab("Sendai"), add_techniques(), add_grain("A0001", 60))
    paths = schedule_chain(grain, List.filled_by(2, _ => add_study(lab, catalog.imaging, 50)))
    expect is_conflict(curator().post("{paths[1]}/shipment", ""), "not_its_turn")
    expect is_conflict(lab.post("{paths[0]}/receipt", ""), "wrong_status")
    expect lab.post("{paths[0]}/shipment", "").status() == 403

    expect curator().post("{paths[0]}/shipment", "").is_time_near("shipped_at", 0s)
    expect add_lab("Nancy").post("{paths[0]}/receipt", "").status() == 404
    expect lab.post("{paths[0]}/receipt", "").text_at("status") == "received"
    expect is_conflict(curator().post("{paths[0]}/cancel", ""), "wrong_status")
  })
}

test "material that's exposed after planning is neither shipped nor received" {
  with_server(() => {
    (lab, catalog, grain) = (add_lab("Sendai"), add_techniques(), add_grain("A0001", 60))
    study_ids = [catalog.imaging, catalog.imaging, catalog.probe].map(id => add_study(lab, id, 50))
    paths = schedule_chain(grain, study_ids)
    _ = curator().post("{paths[0]}/shipment", "")
    _ = expose_in_vault(grain, `["air"]`)
    expect is_conflict(lab.post("{paths[0]}/receipt", ""), "forbidden_exposure")
    expect is_stopped_by(
      "study_gets_suitable_material",
      "update loan set status = 'received' where status = 'shipped'",
    )

    _ = curator().post("{paths[0]}/cancel", "")
    expect is_conflict(curator().post("{paths[1]}/shipment", ""), "forbidden_exposure")
    _ = curator().post("{paths[1]}/cancel", "")
    scenes.deliver(lab, paths[2])  // The probe doesn't mind air.
  })
}
