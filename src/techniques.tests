import keys
import tasks
import server/scenarios { Reply }
import ./scenes {
  TechniqueTerms, add_lab, add_study, add_techniques, curator, is_conflict, propose, register,
  with_server,
}

with scenarios
with keys.Keys, KeyChecks = scenes.fake_keys()

fn register_leach(pieces: Int) -> Reply { register(TechniqueTerms { name: "leach", pieces }) }

test "curators keep the catalog of techniques, and labs read it" {
  with_server(() => {
    (lab, _) = (add_lab("Sendai"), add_techniques())
    expect lab.get("/techniques").int_at("items.size") == 4
    expect register(TechniqueTerms { name: "new" }, by: lab).status() == 403
    expect curator().post("/techniques", `{"name":"new","forbids":[],"pieces":1}`).status() == 400
    expect is_conflict(register(TechniqueTerms { name: "probe" }), "name_taken")
  })
}

test "a technique has to say what it forbids, what it exposes and how many pieces it returns" {
  terms = [`"forbids":[]`, `"exposes":[]`, `"pieces":1`]
  left_out = terms[each(0..3)]
  with_server(() => {
    given = terms.filter(term => term != left_out).join(",")
    expect curator().post("/techniques", "\{\"name\":\"leach\",{given}}").status() == 400
    expect curator().get("/techniques").int_at("items.size") == 0
  })
}

test "a technique that doesn't say what it loses is taken to lose nothing" {
  with_server(() => {
    body = `{"name":"leach","forbids":[],"exposes":[],"pieces":1}`
    expect curator().post("/techniques", body).int_at("loss_ug") == 0
  })
}

test "a mistyped technique is retired, and its name is registered again" {
  with_server(() => {
    (lab, mistyped) = (add_lab("Sendai"), register_leach(1))
    expect mistyped.status() == 201 and mistyped.json_at("retired") == "false"
    study = add_study(lab, 1, 50)

    expect lab.post("/techniques/1/retire", "").status() == 403
    expect curator().post("/techniques/999/retire", "").status() == 404
    retired = mistyped.body.replace(`"retired":false`, `"retired":true`)
    for _ in 0..2 {
      reply = curator().post("/techniques/1/retire", "")
      expect reply.status() == 200 and reply.body == retired
    }

    expect is_conflict(propose(lab, 1, 50), "retired")
    expect lab.get("/studies/{study}").text_at("status") == "approved"

    mended = register_leach(0)
    expect mended.status() == 201 and mended.json_at("retired") == "false"
    expect is_conflict(register_leach(0), "name_taken")
    expect lab.get("/techniques").json_at("items") == "[{retired},{mended.body}]"
  })
}

test "a study and a registration that race a retirement go by whichever came first" {
  with_server(() => {
    (lab, _) = (add_lab("Sendai"), register_leach(1))
    replies = simulate(only: [], () => tasks.map_index(3, i => match i {
      0 => curator().post("/techniques/1/retire", "")
      1 => propose(lab, 1, 50)
      else => register_leach(0)
    }))

    (is_proposed, is_registered) = (replies[1].status() == 201, replies[2].status() == 201)
    expect replies[0].status() == 200
    expect is_proposed or is_conflict(replies[1], "retired")
    expect is_registered or is_conflict(replies[2], "name_taken")
    expect lab.get("/studies").int_at("items.size") == if is_proposed { 1 } else { 0 }
    expect lab.get("/techniques").int_at("items.size") == if is_registered { 2 } else { 1 }
  })
}
