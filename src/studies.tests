import keys
import server/scenarios
import ./scenes {
  TechniqueTerms, add_lab, add_technique, add_techniques, curator, is_conflict, propose,
  with_server,
}

with scenarios
with keys.Keys, KeyChecks = scenes.fake_keys()

test "a study forbids what its technique does, and what its lab adds" {
  with_server(() => {
    (lab, catalog) = (add_lab("Sendai"), add_techniques())
    study = propose(lab, catalog.probe, 6, ["heat", "air"])
    expect study.json_at("protocol.forbids") == `["air","coating","heat"]`
    expect study.text_at("status") == "proposed"

    expect propose(lab, catalog.probe, 5).status() == 400  // The probe may lose all 5.
    expect propose(lab, 999, 50).status() == 400
    expect propose(curator(), catalog.probe, 50).status() == 403
  })
}

test "a study is refused for its caller, then for a retired technique, and then for its mass" {
  with_server(() => {
    (lab, lossy) = (add_lab("Sendai"), add_technique(TechniqueTerms { name: "lossy", loss_ug: 20 }))
    expect propose(lab, lossy, 20).status() == 400

    _ = curator().post("/techniques/{lossy}/retire", "")
    expect is_conflict(propose(lab, lossy, 20), "retired")
    expect propose(curator(), lossy, 20).status() == 403
  })
}

test "only a curator decides on a study, and only its lab sees it" {
  with_server(() => {
    (lab, other) = (add_lab("Sendai"), add_lab("Nancy"))
    path = "/studies/{propose(lab, add_techniques().imaging, 50).int_at("id")}"
    expect other.get(path).status() == 404 and other.get("/studies").int_at("items.size") == 0
    expect other.post("{path}/withdraw", "").status() == 404
    expect lab.post("{path}/approve", "").status() == 403

    expect curator().post("{path}/decline", "").text_at("status") == "declined"
    expect curator().post("{path}/approve", "").text_at("status") == "approved"
    expect lab.get("/studies?status=approved").int_at("items.size") == 1
    expect lab.get("/studies?status=proposed").int_at("items.size") == 0

    expect lab.post("{path}/withdraw", "").text_at("status") == "withdrawn"
    expect is_conflict(curator().post("{path}/approve", ""), "wrong_status")
  })
}
