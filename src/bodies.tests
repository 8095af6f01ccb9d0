// What a POST does with a body that it wasn't meant to be sent, or whose text is too long.
import json
import keys
import server/scenarios { Reply }
import server/test_db
import ./scenes {
  add_grain, add_lab, add_study, add_technique, add_techniques, curator, draft, imaging,
  is_conflict, propose, schedule_chain, weighing, with_server,
}

with scenarios
with keys.Keys, KeyChecks = scenes.fake_keys()

fn is_unknown_name(reply: Reply) -> Bool {
  reply.status() == 400 and reply.text_at("code") == "unknown_name"
}

test "a receipt that reports an exposure is refused, so the lab records it as a treatment" {
  with_server(() => {
    (lab, catalog, grain) = (add_lab("Sendai"), add_techniques(), add_grain("A0001", 900))
    path = schedule_chain(grain, List.filled_by(2, _ => add_study(lab, catalog.imaging, 50)))[0]
    _ = curator().post("{path}/shipment", "")

    report = `{"exposures":["air"],"note":"The seal was broken."}`
    expect is_unknown_name(lab.post("{path}/receipt", report))
    expect lab.get(path).text_at("status") == "shipped"

    expect lab.post("{path}/treatments", report).status() == 201
    expect is_conflict(lab.post("{path}/receipt", `{}`), "forbidden_exposure")
    expect curator().post("{path}/receipt", `{"before_treatments":true}`).status() == 200
  })
}

// Loan 1 is shipped, and loan 2 is planned. Study 3 is in draft 3, and study 4 is proposed.
fn set_up() {
  (lab, catalog) = (add_lab("Sendai"), add_techniques())
  for name in ["A0001", "A0002"] {
    _ = schedule_chain(add_grain(name, 900), [add_study(lab, catalog.imaging, 50)])
  }

  _ = curator().post("/loans/1/shipment", "")
  _ = draft([(add_grain("A0003", 900), [add_study(lab, catalog.imaging, 50)])])
  _ = propose(lab, catalog.imaging, 50)
}

test "a write that needs no body takes none or an empty object, and does nothing for any other" {
  (path, status) = each(
    ("/loans/1/cancel", 200),
    ("/loans/1/receipt", 200),
    ("/loans/2/shipment", 200),
    ("/studies/4/approve", 200),
    ("/studies/4/decline", 200),
    ("/studies/4/withdraw", 200),
    ("/plans/3/adopt", 200),
    ("/techniques/1/retire", 200),
    ("/accounts/2/token", 201),
  )
  empty = each("", `{}`)
  with_server(() => {
    set_up()
    before = test_db.read_rows()
    for body in [weighing([800], 100), `{"note":"x"}`] {
      expect is_unknown_name(curator().post(path, body))
    }

    expect curator().post(path, `[]`).status() == 400
    expect test_db.read_rows() == before

    expect curator().post(path, empty).status() == status
    expect test_db.read_rows() != before
  })
}

// This finds each route by itself, so it covers any that's added later.
test "every POST refuses a field that it doesn't take, and a body that isn't a JSON object" {
  with_server(() => {
    set_up()
    paths = scenarios.served_routes()
      .filter(((method, _)) => method == "POST")
      .map(((_, pattern)) => pattern.replace(":id", "2"))
    expect not paths.is_empty()

    for body in [`{"unheard_of":"x"}`, `{"unheard_of":null}`] {
      expect paths.filter(path => not is_unknown_name(curator().post(path, body))) == []
    }

    for body in [`[]`, `[{}]`, "null", "0", `"x"`, " ", "note=x", `{`, `{}{}`] {
      expect paths.filter(path => curator().post(path, body).status() != 400) == []
    }
  })
}

test "a plan's chain refuses a field that it doesn't take" {
  with_server(() => {
    set_up()
    plan = `{"name":"A","chains":[{"fragment_id":3,"study_ids":[3],"chip":50}]}`
    expect is_unknown_name(curator().post("/plans", plan))
  })
}

test "every name has 1 to 100 characters, however many bytes those take" {
  (path, others) = each(
    ("/accounts", `"role":"lab"`),
    ("/grains", `"mass_ug":900`),
    ("/techniques", `"forbids":[],"exposes":[],"pieces":1`),
    ("/plans", `"chains":[]`),
    ("/plans/suggested", `"chips":false`),
  )
  with_server(() => {
    replies = [100, 101, 0].map(
      count => curator().post(path, "\{\"name\":\"{"é".repeat(count)}\",{others}}")
    )

    expect replies[0].status() == 201
    expect replies[1..].all(reply => reply.status() == 400 and reply.text_at("field") == "name")
  })
}

test "a study's title has at most 200 characters, and a treatment's note 2,000" {
  (extra, status) = each((0, 201), (1, 400))
  with_server(() => {
    proposal = json.object()
      .text("title", "é".repeat(200 + extra))
      .int("technique_id", add_technique(imaging))
      .int("min_ug", 50)
    expect add_lab("Sendai").post("/studies", proposal.finish()).status() == status

    path = "/fragments/{add_grain("A0001", 900)}/treatments"
    treatment = json.object().put("exposures", ["air"]).text("note", "é".repeat(2000 + extra))
    expect curator().post(path, treatment.finish()).status() == status
  })
}
