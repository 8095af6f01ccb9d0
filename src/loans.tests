import json
import keys
import tasks
import server/scenarios { TestClient }
import ./readings {
  column, exposures_of, inventory, notes_on, records_of, status_of, statuses, undivided_masses,
}
import ./scenes {
  TechniqueTerms, add_grain, add_lab, add_study, add_technique, add_techniques, curator, deliver,
  digestion, divide, draft, expose_in_vault, imaging, is_conflict, is_stopped_by, schedule_chain,
  weighing, with_server,
}

with scenarios
with keys.Keys, KeyChecks = scenes.fake_keys()

test "a canceled loan hands its material on, and its study waits for another plan" {
  with_server(() => {
    (lab, catalog, grain) = (add_lab("Sendai"), add_techniques(), add_grain("A0001", 60))
    study_ids = List.filled_by(3, _ => add_study(lab, catalog.imaging, 50))
    paths = schedule_chain(grain, study_ids)
    expect lab.get(paths[0]).int_at("fragment.id") == grain
    expect lab.get(paths[1]).json_at("fragment") == "null"
    expect add_lab("Nancy").get(paths[0]).status() == 404
    expect lab.post("{paths[0]}/cancel", "").status() == 403

    expect curator().post("{paths[1]}/cancel", "").text_at("status") == "canceled"
    expect lab.get(paths[2]).json_at("fragment") == "null"
    expect curator().post("{paths[0]}/cancel", "").json_at("fragment") == "null"
    expect is_conflict(curator().post("{paths[0]}/cancel", ""), "wrong_status")
    expect lab.get(paths[2]).int_at("fragment.id") == grain
    expect lab.get("/studies?status=approved").int_at("items.size") == 2
    expect lab.get("/loans?status=planned&fragment_id={grain}").int_at("items.size") == 1

    _ = curator().post("{paths[2]}/cancel", "")
    expect divide(grain, [30, 30], 0).status() == 201
  })
}

test "a loan is shipped in its turn, and then received by its own lab" {
  with_server(() => {
    (lab, catalog, grain) = (add_lab("Sendai"), add_techniques(), add_grain("A0001", 60))
    paths = schedule_chain(grain, List.filled_by(2, _ => add_study(lab, catalog.imaging, 50)))
    expect is_conflict(curator().post("{paths[1]}/shipment", ""), "not_its_turn")
    expect is_conflict(lab.post("{paths[0]}/receipt", ""), "wrong_status")
    expect lab.post("{paths[0]}/shipment", "").status() == 403

    expect curator().post("{paths[0]}/shipment", "").is_time_near("shipped_at", 0s)
    expect add_lab("Nancy").post("{paths[0]}/receipt", "").status() == 404
    expect lab.post("{paths[0]}/receipt", "").text_at("status") == "received"
    expect is_conflict(curator().post("{paths[0]}/cancel", ""), "wrong_status")
  })
}

test "material that's exposed after planning is neither shipped nor received" {
  with_server(() => {
    (lab, catalog, grain) = (add_lab("Sendai"), add_techniques(), add_grain("A0001", 60))
    study_ids = [catalog.imaging, catalog.imaging, catalog.probe].map(id => add_study(lab, id, 50))
    paths = schedule_chain(grain, study_ids)
    _ = curator().post("{paths[0]}/shipment", "")
    _ = expose_in_vault(grain, `["air"]`)
    expect is_conflict(lab.post("{paths[0]}/receipt", ""), "forbidden_exposure")
    expect is_stopped_by(
      "material_suits_study_on_arrival",
      "update loan set status = 'received' where status = 'shipped'",
    )

    _ = curator().post("{paths[0]}/cancel", "")
    expect is_conflict(curator().post("{paths[1]}/shipment", ""), "forbidden_exposure")
    _ = curator().post("{paths[1]}/cancel", "")
    deliver(lab, paths[2])  // The probe doesn't mind air.
  })
}

test "one grain serves four labs, and its fragments show what each did" {
  with_server(() => {
    (catalog, grain) = (add_techniques(), add_grain("A0001", 200))
    labs = ["Sendai", "Nancy", "Tucson", "Bern"].map(name => add_lab(name))
    used = [catalog.imaging, catalog.splitting, catalog.probe, catalog.digestion]
    paths = schedule_chain(grain, List.filled_by(4, at => add_study(labs[at], used[at], 50)))

    deliver(labs[0], paths[0])
    expect labs[0].post("{paths[0]}/return", weighing([200], 0)).json_at("pieces.0.exposures")
      == "[]"

    deliver(labs[1], paths[1])
    left_behind = labs[1].post("{paths[1]}/return", weighing([70, 122], 8)).int_at("pieces.0.id")

    deliver(labs[2], paths[2])
    expect labs[2].get(paths[2]).int_at("fragment.mass_ug") == 122
    expect labs[2].post("{paths[2]}/treatments", `{"exposures":["heat"],"note":"Baked"}`).status()
      == 201
    probed = labs[2].post("{paths[2]}/return", weighing([120], 2))
    expect probed.json_at("pieces.0.exposures") == `["air","coating","heat","split"]`
    expect labs[2].get("{paths[2]}/treatments").int_at("items.size") == 2

    deliver(labs[3], paths[3])
    expect labs[3].post("{paths[3]}/return", weighing([], 120)).int_at("loan.fragment.loss_ug")
      == 120
    expect curator().get("/studies?status=completed").int_at("items.size") == 4
    expect curator().get("/fragments?divided=false").int_at("items.size") == 1
    expect exposures_of(left_behind) == `["split"]`
  })
}

test "a technique that splits leaves `split`, even if only one piece comes back" {
  with_server(() => {
    (lab, catalog, grain) = (add_lab("Sendai"), add_techniques(), add_grain("A0001", 200))
    path = schedule_chain(grain, [add_study(lab, catalog.splitting, 50)])[0]
    deliver(lab, path)
    piece = lab.post("{path}/return", weighing([192], 8)).int_at("pieces.0.id")
    expect exposures_of(piece) == `["split"]`

    needs_whole = add_study(lab, catalog.imaging, 50, ["split"])
    expect is_conflict(draft([(piece, [needs_whole])]), "forbidden_exposure")
  })
}

test "a gentle study that comes back in two records no treatment, and the first of equals goes on" {
  with_server(() => {
    lab = add_lab("Sendai")
    study_ids = [imaging, digestion].map(technique => add_study(lab, add_technique(technique), 50))
    paths = schedule_chain(add_grain("A0001", 900), study_ids)
    deliver(lab, paths[0])

    returned =
      lab.post("{paths[0]}/return", `{"pieces_ug":[450,450],"loss_ug":0,"corrected_mass_ug":null}`)
    expect returned.status() == 200 and notes_on(1).is_empty()
    expect column(returned, "pieces", "exposures") == `["split"] ["split"]`
    expect lab.get(paths[1]).int_at("fragment.id") == returned.int_at("pieces.0.id")
  })
}

test "what a plan shows a study doing is on all that it returns, however that's weighed" {
  exposes = each<List<Text>>([], ["air", "coating"], ["split"])
  (most_pieces, returned_pieces) = (each(1..=3), each(1..=3))
  with_server(() => {
    (lab, grain) = (add_lab("Sendai"), add_grain("A0001", 60))
    technique_id = add_technique(TechniqueTerms { name: "any", exposes, pieces: most_pieces })
    path = schedule_chain(grain, List.filled_by(2, _ => add_study(lab, technique_id, 11)))[0]
    shown = curator().get("/plans/1").json_at("steps.1.arrives.exposures")

    deliver(lab, path)
    returned =
      lab.post("{path}/return", weighing(List.filled(returned_pieces, 60 / returned_pieces), 0))
    for at in 0..returned_pieces {
      recorded = json.decode<List<Text>>(returned.json_at("pieces.{at}.exposures"))
      expect json.decode<List<Text>>(shown).all(exposure => recorded.has(exposure))
    }
  })
}

test "a return that doesn't add up changes nothing" {
  with_server(() => {
    (lab, grain) = (add_lab("Sendai"), add_grain("A0001", 60))
    path = schedule_chain(grain, [add_study(lab, add_techniques().probe, 50)])[0]
    expect is_conflict(lab.post("{path}/return", weighing([60], 0)), "wrong_status")
    expect is_conflict(lab.post("{path}/treatments", `{"exposures":["air"]}`), "wrong_status")

    deliver(lab, path)
    expect is_conflict(lab.post("{path}/return", weighing([61], 0)), "unbalanced")
    expect is_conflict(lab.post("{path}/return", weighing([55], 4)), "unbalanced")
    expect exposures_of(grain) == "[]" and lab.get(path).text_at("status") == "received"
  })
}

test "a study that didn't run leaves only the exposures that were recorded, and waits again" {
  with_server(() => {
    lab = add_lab("Sendai")
    study = add_study(lab, add_techniques().probe, 50)
    path = schedule_chain(add_grain("A0001", 60), [study])[0]
    deliver(lab, path)
    _ = lab.post("{path}/treatments", `{"exposures":["air"]}`)
    unused = lab.post("{path}/return", `{"pieces_ug":[60],"loss_ug":0,"study_ran":false}`)
    expect unused.json_at("pieces.0.exposures") == `["air"]`
    expect lab.get("/studies/{study}").text_at("status") == "approved"
  })
}

test "a lab that loses more than planned stops the studies that follow" {
  with_server(() => {
    (lab, catalog, grain) = (add_lab("Sendai"), add_techniques(), add_grain("A0001", 60))
    study_ids = [50, 50, 10, 10, 10].map(min_ug => add_study(lab, catalog.imaging, min_ug))
    paths = schedule_chain(grain, study_ids)
    deliver(lab, paths[0])
    _ = lab.post("{paths[0]}/return", weighing([49], 11))
    expect is_conflict(curator().post("{paths[1]}/shipment", ""), "too_light")

    _ = curator().post("{paths[1]}/cancel", "")
    deliver(lab, paths[2])
    _ = lab.post("{paths[2]}/return", weighing([], 49))
    expect lab.get("/loans?status=canceled").int_at("items.size") == 3
    expect lab.get("/studies?status=approved").int_at("items.size") == 3
  })
}

test "a leak that's reported late warns the studies that came after it" {
  with_server(() => {
    (lab, catalog, grain) = (add_lab("Sendai"), add_techniques(), add_grain("A0001", 60))
    paths = schedule_chain(grain, List.filled_by(3, _ => add_study(lab, catalog.imaging, 50)))
    for path in paths[..2] {
      deliver(lab, path)
      _ = lab.post("{path}/return", weighing([60], 0))
    }

    expect paths.all(path => lab.get(path).json_at("spoiled_by") == "[]")
    expect lab.post("{paths[0]}/treatments", `{"exposures":["air","heat"]}`).status() == 201
    expect paths.map(path => lab.get(path).json_at("spoiled_by")) == ["[]", `["air"]`, `["air"]`]
    expect is_conflict(curator().post("{paths[2]}/shipment", ""), "forbidden_exposure")

    _ = expose_in_vault(grain, `["coating"]`)
    expect lab.get(paths[0]).json_at("spoiled_by") == `["coating"]`
  })
}

test "a lab can report what befell a shipment, even after a curator has canceled it" {
  with_server(() => {
    (lab, catalog, grain) = (add_lab("Sendai"), add_techniques(), add_grain("A0001", 60))
    paths = schedule_chain(grain, List.filled_by(2, _ => add_study(lab, catalog.imaging, 50)))
    _ = curator().post("{paths[0]}/shipment", "")
    _ = curator().post("{paths[0]}/cancel", "")

    expect lab.post("{paths[0]}/treatments", `{"exposures":["air"]}`).status() == 201
    expect is_conflict(curator().post("{paths[1]}/shipment", ""), "forbidden_exposure")
  })
}

// ## What's left of a consumed grain

// Returns the path of a loan of 500 µg that has been received, for a digestion that lists nothing.
fn lend_to_digestion(lab: TestClient) -> Text {
  path = schedule_chain(add_grain("A0001", 500), [add_study(lab, add_technique(digestion), 20)])[0]
  deliver(lab, path)
  path
}

const fates: [Str] = ["untouched_ug", "altered_ug", "lost_ug"]

fn without_study(pieces_ug: [Int], loss_ug: Int) -> Text {
  json.object().put("pieces_ug", pieces_ug).int("loss_ug", loss_ug).put("study_ran", false).finish()
}

test "what's left after a study that consumes is residue, and isn't untouched" {
  with_server(() => {
    lab = add_lab("Sendai")
    returned = lab.post("{lend_to_digestion(lab)}/return", weighing([200], 300))
    expect inventory(fates) == [0, 200, 300]
    expect returned.json_at("pieces.0.exposures") == `["residue"]`
  })
}

test "a study that consumes leaves no residue if it didn't run" {
  with_server(() => {
    lab = add_lab("Sendai")
    returned = lab.post("{lend_to_digestion(lab)}/return", without_study([200], 300))
    expect inventory(fates) == [200, 0, 300]
    expect returned.json_at("pieces.0.exposures") == "[]"
  })
}

test "what a plan shows as all spent is never counted as untouched, however much comes back" {
  exposes = each<List<Text>>([], ["air"], ["split"])
  (most_pieces, returned_pieces) = (each(0..=2), each(0..=2))
  with_server(() => {
    (lab, grain) = (add_lab("Sendai"), add_grain("A0001", 60))
    technique_id = add_technique(TechniqueTerms { name: "any", exposes, pieces: most_pieces })
    path = schedule_chain(grain, [add_study(lab, technique_id, 20)])[0]
    is_all_spent = curator().get("/plans/1").int_at("untouched_spent_ug") == 60

    deliver(lab, path)
    (masses, loss_ug) = (List.filled(returned_pieces, 30), 60 - 30 * returned_pieces)
    expect lab.post("{path}/return", weighing(masses, loss_ug)).status() == 200
    expect inventory(fates)
      == if is_all_spent { [0, masses.sum(), loss_ug] } else { [masses.sum(), 0, loss_ug] }
  })
}

// ## A shipment that isn't received

// Plans a grain of 100 µg for imaging, which forbids air, and then for digestion. Returns the paths
// of the two loans.
fn plan_imaging_and_digestion(lab: TestClient) -> List<Text> {
  study_ids = [imaging, digestion].map(technique => add_study(lab, add_technique(technique), 20))
  schedule_chain(add_grain("A0001", 100), study_ids)
}

fn ship_with_broken_seal(lab: TestClient, loan_path: Str) {
  expect curator().post("{loan_path}/shipment", "").status() == 200
  expect lab.post("{loan_path}/treatments", `{"exposures":["air"]}`).status() == 201
  expect is_conflict(lab.post("{loan_path}/receipt", ""), "forbidden_exposure")
}

test "a shipment that can't be received is weighed and returned, and its heaviest piece goes on" {
  with_server(() => {
    lab = add_lab("Sendai")
    paths = plan_imaging_and_digestion(lab)
    ship_with_broken_seal(lab, paths[0])

    returned = lab.post("{paths[0]}/return", without_study([60, 35], 5))
    expect returned.status() == 200 and returned.text_at("loan.status") == "returned"
    expect returned.json_at("loan.received_at") == "null"
    expect returned.json_at("loan.spoiled_by") == `["air"]`
    expect lab.get("/studies/1").text_at("status") == "approved"

    next = lab.get(paths[1])
    expect next.int_at("fragment.mass_ug") == 60
    expect next.json_at("fragment.exposures") == `["air","split"]`
    expect inventory(fates) == [0, 95, 5]
  })
}

test "a shipment's return changes nothing if it's early, unbalanced, another lab's or says it ran" {
  with_server(() => {
    lab = add_lab("Sendai")
    path = plan_imaging_and_digestion(lab)[0]
    planned = records_of(1)
    expect is_conflict(lab.post("{path}/return", without_study([60, 35], 5)), "wrong_status")
    expect records_of(1) == planned

    ship_with_broken_seal(lab, path)
    shipped = records_of(1)
    for client in [lab, curator()] {
      for body in [weighing([60, 35], 5), `{"pieces_ug":[60,35],"loss_ug":5,"study_ran":true}`] {
        expect is_conflict(client.post("{path}/return", body), "wrong_status")
      }
    }

    expect is_conflict(lab.post("{path}/return", without_study([60, 35], 4)), "unbalanced")
    expect add_lab("Nancy").post("{path}/return", without_study([60, 35], 5)).status() == 404
    expect records_of(1) == shipped
  })
}

test "a curator writes off a parcel that's lost, which cancels the rest of its chain" {
  with_server(() => {
    paths = plan_imaging_and_digestion(add_lab("Sendai"))
    _ = curator().post("{paths[0]}/shipment", "")
    expect curator().post("{paths[0]}/return", without_study([], 100)).status() == 200
    expect paths.map(path => status_of(path)) == ["returned", "canceled"]
    expect curator().get("/studies?status=approved").int_at("items.size") == 2
    expect inventory(fates) == [0, 0, 100]
  })
}

// ## A receipt that was forgotten

const before_treatments: Str = `{"before_treatments":true}`

const sem = TechniqueTerms { name: "SEM", forbids: ["coating"], exposes: ["coating"] }

fn ship_and_coat(lab: TestClient, loan_path: Str) {
  expect curator().post("{loan_path}/shipment", "").status() == 200
  expect lab.post("{loan_path}/treatments", `{"exposures":["coating"]}`).status() == 201
}

test "a curator can say that material arrived before its treatments, and its study is finished" {
  with_server(() => {
    lab = add_lab("Sendai")
    path = schedule_chain(add_grain("A0001", 100), [add_study(lab, add_technique(sem), 20)])[0]
    ship_and_coat(lab, path)
    for client in [lab, curator()] {
      for body in ["", `{}`, `{"before_treatments":false}`] {
        expect is_conflict(client.post("{path}/receipt", body), "forbidden_exposure")
      }
    }

    received = curator().post("{path}/receipt", before_treatments)
    expect received.status() == 200 and received.text_at("status") == "received"
    expect received.json_at("spoiled_by") == "[]"
    expect received.json_at("fragment.exposures") == `["coating"]`
    expect lab.get("{path}/treatments").int_at("items.size") == 1

    expect lab.post("{path}/return", weighing([95], 5)).json_at("pieces.0.exposures")
      == `["coating"]`
    expect lab.get("/studies/1").text_at("status") == "completed"
  })
}

test "a lab can't say that its material arrived before its treatments" {
  with_server(() => {
    lab = add_lab("Sendai")
    path = schedule_chain(add_grain("A0001", 100), [add_study(lab, add_technique(sem), 20)])[0]
    ship_and_coat(lab, path)
    expect lab.post("{path}/receipt", before_treatments).status() == 403
    expect add_lab("Nancy").post("{path}/receipt", before_treatments).status() == 404
    expect lab.get(path).text_at("status") == "shipped"
  })
}

test "an exposure that was also recorded outside the loan refuses even a curator's receipt" {
  with_server(() => {
    (lab, grain) = (add_lab("Sendai"), add_grain("A0001", 100))
    path = schedule_chain(grain, [add_study(lab, add_technique(sem), 20)])[0]
    ship_and_coat(lab, path)
    _ = expose_in_vault(grain, `["coating"]`)
    expect is_conflict(curator().post("{path}/receipt", before_treatments), "forbidden_exposure")
    expect lab.get(path).text_at("status") == "shipped"
  })
}

test "a receipt refuses a field that it doesn't know or can't read" {
  with_server(() => {
    lab = add_lab("Sendai")
    path = plan_imaging_and_digestion(lab)[0]
    _ = curator().post("{path}/shipment", "")
    expect curator().post("{path}/receipt", `{"before_treatments":"yes"}`).status() == 400
    expect lab.post("{path}/receipt", `{"note":"In good order"}`).status() == 400
  })
}

// ## Races

test "two returns and a treatment at once make one set of pieces, with the exposure" {
  with_server(() => {
    lab = add_lab("Sendai")
    path = schedule_chain(add_grain("A0001", 60), [add_study(lab, add_techniques().imaging, 50)])[0]
    deliver(lab, path)
    answers = tasks.map_index(3, i => {
      if i == 0 {
        return lab.post("{path}/treatments", `{"exposures":["air"]}`).status()
      }

      lab.post("{path}/return", weighing([60 - i], i)).status()
    })

    expect answers.sorted() == [200, 201, 409]
    left = curator().get("/fragments?divided=false")
    expect left.int_at("items.size") == 1 and left.json_at("items.0.exposures") == `["air"]`
  })
}

test "a curator's word for a receipt and a leak at once never hide the leak" {
  with_server(() => {
    (lab, grain) = (add_lab("Sendai"), add_grain("A0001", 100))
    path = schedule_chain(grain, [add_study(lab, add_technique(sem), 20)])[0]
    ship_and_coat(lab, path)
    replies = simulate(only: [], () => tasks.map_index(2, i => {
      if i == 0 { return curator().post("{path}/receipt", before_treatments) }
      expose_in_vault(grain, `["coating"]`)
    }))

    is_received = replies[0].status() == 200
    expect is_received or is_conflict(replies[0], "forbidden_exposure")
    expect lab.get(path).text_at("status") == if is_received { "received" } else { "shipped" }
    expect replies[1].status() == 201 and lab.get(path).json_at("spoiled_by") == `["coating"]`
  })
}

// Plans grain 1, of 60 µg, for two gentle studies. Returns the path of the first loan.
fn ship_first_of_two() -> Text {
  (lab, technique_id) = (add_lab("Sendai"), add_technique(imaging))
  study_ids = List.filled_by(2, _ => add_study(lab, technique_id, 50))
  path = schedule_chain(add_grain("A0001", 60), study_ids)[0]
  _ = curator().post("{path}/shipment", "")
  path
}

test "a cancellation and a receipt at once end in one or the other" {
  with_server(() => {
    path = ship_first_of_two()
    answers = simulate(only: [], () => {
      tasks.map_index(2, i => curator().post("{path}/{["cancel", "receipt"][i]}", "").status())
    })

    expect answers.sorted() == [200, 409]
    expect statuses("/loans")
      == if answers[0] == 200 { "canceled, planned on 1" } else { "received on 1, planned" }
  })
}

test "a shipment's return and its cancellation at once hand on one fragment or the other" {
  with_server(() => {
    path = ship_first_of_two()
    answers = simulate(only: [], () => {
      tasks.map_index(2, i => {
        if i == 0 { return curator().post("{path}/cancel", "").status() }
        curator().post("{path}/return", without_study([55], 5)).status()
      })
    })

    expect answers.sorted() == [200, 409]
    expect (statuses("/loans"), undivided_masses())
      == if answers[0] == 200 {
        ("canceled, planned on 1", "[60], lost 0")
      } else {
        ("returned on 1, planned on 2", "[55], lost 5")
      }
  })
}
