import keys
import tasks
import server/scenarios { TestClient }
import ./readings { column, inventory, mass_of, notes_on, records_of, status_of }
import ./scenes {
  Written, add_account, add_grain, add_lab, add_study, add_technique, add_techniques, adopt,
  correct, corrected_return, curator, deliver, digestion, divide, draft, draft_chips, is_conflict,
  schedule_chain, suggest, weighing, with_new_token, with_server,
}

with scenarios
with keys.Keys, KeyChecks = scenes.fake_keys()

// Returns the id of an approved study that consumes, and asks 50 µg.
fn add_digestion() -> Int { add_study(add_lab("Sendai"), add_techniques().digestion, 50) }

test "a correction changes a grain's mass and nothing else, and says who made it and when" {
  with_server(() => {
    grain = add_grain("A0001", 9000, `["heat"]`)
    ada = add_account("Ada", "curator")
    scenarios.wait(2h)
    corrected = correct(grain, 900, by: with_new_token("Ada", ada))
    expect corrected.status() == 200
    expect corrected.body
      == `{"id":1,"grain":"A0001","parent_id":null,"mass_ug":900,"exposures":["heat"],"loss_ug":null}`
    expect inventory(["registered_ug", "altered_ug", "lost_ug"]) == [900, 900, 0]

    expect notes_on(grain) == ["Mass corrected from 9000 to 900 micrograms."]
    listed = curator().get("/fragments/{grain}/treatments")
    expect listed.json_at("items.0.exposures") == "[]"
      and listed.json_at("items.0.loan_id") == "null"
    expect listed.int_at("items.0.recorded_by") == ada
    expect listed.text_at("items.0.recorded_at").starts_with("2027-03-01T11:00")
  })
}

test "each change of mass is recorded, and a division goes by the last" {
  with_server(() => {
    grain = add_grain("A0001", 90)
    for mass_ug in [900, 950, 950] { expect correct(grain, mass_ug).status() == 200 }
    notes: List<Text> = [
      "Mass corrected from 90 to 900 micrograms.",
      "Mass corrected from 900 to 950 micrograms.",
    ]
    expect notes_on(grain) == notes
    expect inventory(["untouched_ug", "free_untouched_ug"]) == [950, 950]

    expect is_conflict(divide(grain, [90], 0), "unbalanced")
    pieces = divide(grain, [900, 50], 0)
    expect pieces.status() == 201 and notes_on(pieces.int_at("pieces.1.id")) == notes
    for mass_ug in [950, 951] { expect is_conflict(correct(grain, mass_ug), "divided") }
  })
}

test "a suggestion goes by the corrected mass" {
  with_server(() => {
    (grain, study) = (add_grain("A0001", 40), add_digestion())
    expect suggest().json_at("unplaced_study_ids") == "[{study}]"
    expect correct(grain, 60).status() == 200
    plan = suggest()
    expect plan.int_at("studies_served") == 1 and plan.int_at("untouched_spent_ug") == 60
  })
}

test "a draft is judged by the corrected mass, which can't change while its loan is open" {
  with_server(() => {
    grain = add_grain("A0001", 100)
    plan = draft([(grain, [add_digestion()])])
    expect correct(grain, 80).status() == 200 and is_conflict(adopt(plan), "stale_plan")
    expect correct(grain, 40).status() == 200 and is_conflict(adopt(plan), "too_light")
    expect correct(grain, 100).status() == 200 and adopt(plan).status() == 200

    for step in ["shipment", "cancel"] {
      for mass_ug in [110, 100] {
        expect is_conflict(correct(grain, mass_ug), "fragment_unavailable")
      }

      expect mass_of(grain) == 100 and notes_on(grain).size == 3
      expect curator().post("/loans/1/{step}", "").status() == 200
    }

    expect correct(grain, 110).status() == 200
  })
}

test "a draft's chip has to fit in the corrected mass, which can't change before the cut" {
  with_server(() => {
    fragment_id = add_grain("A0001", 1000)
    chains: List<Written> = [Written { fragment_id, chip_ug: 100, study_ids: [add_digestion()] }]
    plan = draft_chips(chains, chip_loss_ug: 0)
    expect correct(fragment_id, 119).status() == 200 and is_conflict(adopt(plan), "too_many_chips")
    expect correct(fragment_id, 120).status() == 200
    expect adopt(plan).int_at("untouched_spent_ug") == 120
    for mass_ug in [130, 120] {
      expect is_conflict(correct(fragment_id, mass_ug), "fragment_unavailable")
    }
  })
}

test "a correction needs a curator, a mass and a fragment" {
  with_server(() => {
    grain = add_grain("A0001", 900)
    before = records_of(grain)
    expect correct(grain, 90, by: add_lab("Sendai")).status() == 403
    for body in [`{"mass_ug":0}`, `{"mass_ug":1.5}`, `{"mass_ug":1000000000001}`, `{}`, ""] {
      expect curator().post("/fragments/{grain}/correction", body).status() == 400
    }

    expect correct(999, 90).status() == 404
    expect records_of(grain) == before
  })
}

test "a correction takes the least and the greatest mass, and notes them in plain digits" {
  with_server(() => {
    grain = add_grain("A0001", 900)
    for mass_ug in [1_000_000_000_000, 1] { expect correct(grain, mass_ug).status() == 200 }
    expect notes_on(grain)[1] == "Mass corrected from 1000000000000 to 1 micrograms."
  })
}

test "a grain that has been used up can't be corrected" {
  with_server(() => {
    grain = add_grain("A0001", 900)
    _ = divide(grain, [], 900)
    for mass_ug in [90, 900] { expect is_conflict(correct(grain, mass_ug), "divided") }
  })
}

test "a piece keeps the mass that balances its parent, whether or not the loss could cover a change" {
  masses: List<Int> = each([600, 290], [600])
  with_server(() => {
    piece = divide(add_grain("A0001", 900), masses, 900 - masses.sum()).int_at("pieces.0.id")
    before = records_of(piece)
    for mass_ug in [60, 599, 601, 6000] {
      expect is_conflict(correct(piece, mass_ug), "unbalanced")
    }

    expect correct(piece, 600).body == curator().get("/fragments/{piece}").body
    expect records_of(piece) == before
  })
}

test "a returned piece is unavailable while the next loan holds it" {
  with_server(() => {
    (lab, catalog, grain) = (add_lab("Sendai"), add_techniques(), add_grain("A0001", 100))
    paths = schedule_chain(grain, List.filled_by(2, _ => add_study(lab, catalog.imaging, 50)))
    deliver(lab, paths[0])
    expect is_conflict(correct(grain, 110), "fragment_unavailable")

    returned = lab.post("{paths[0]}/return", weighing([60, 40], 0))
    (held, free) = (returned.int_at("pieces.0.id"), returned.int_at("pieces.1.id"))
    for mass_ug in [60, 61] {
      expect is_conflict(correct(held, mass_ug), "fragment_unavailable")
    }

    expect is_conflict(correct(free, 41), "unbalanced")
    expect is_conflict(correct(grain, 110), "divided")
  })
}

// ## On a return

// Plans grain 1 for imaging and then digestion, and has the imaging receive it as loan 1. Returns
// the lab.
fn lend_for_imaging(mass_ug: Int) -> TestClient {
  (lab, catalog, grain) = (add_lab("Sendai"), add_techniques(), add_grain("A0001", mass_ug))
  study_ids = [catalog.imaging, catalog.digestion].map(id => add_study(lab, id, 50))
  deliver(lab, schedule_chain(grain, study_ids)[0])
  lab
}

test "a curator's return corrects a grain's mass, and the rest of its chain waits for a new plan" {
  with_server(() => {
    lab = lend_for_imaging(90)
    (before, plan) = (records_of(1), curator().get("/plans/1"))
    expect lab.post("/loans/1/return", corrected_return([900], 0, 900)).status() == 403
    unbalanced = curator().post("/loans/1/return", corrected_return([800], 0, 900))
    expect is_conflict(unbalanced, "unbalanced") and records_of(1) == before

    ada = add_account("Ada", "curator")
    returned = with_new_token("Ada", ada).post("/loans/1/return", corrected_return([900], 0, 900))
    expect returned.status() == 200 and returned.int_at("loan.fragment.mass_ug") == 900
    expect mass_of(1) == 900 and notes_on(1) == ["Mass corrected from 90 to 900 micrograms."]
    listed = curator().get("/fragments/1/treatments")
    expect listed.json_at("items.0.loan_id") == "null"
    expect listed.int_at("items.0.recorded_by") == ada

    expect ["/studies/1", "/loans/2", "/studies/2"].map(path => status_of(path))
      == ["completed", "canceled", "approved"]
    expect inventory(["registered_ug", "untouched_ug", "free_untouched_ug"]) == [900, 900, 900]
    expect plan.int_at("untouched_spent_ug") == 90 and curator().get("/plans/1").body == plan.body
  })
}

test "a return can correct a grain to less than its study asked for" {
  with_server(() => {
    path = schedule_chain(add_grain("A0001", 9000), [add_digestion()])[0]
    deliver(curator(), path)
    expect is_conflict(correct(1, 40), "fragment_unavailable")
    expect curator().post("{path}/return", corrected_return([], 40, 40)).status() == 200
    expect inventory(["registered_ug", "lost_ug"]) == [40, 40]
    expect notes_on(1)
      == ["Implied by the study's technique.", "Mass corrected from 9000 to 40 micrograms."]
  })
}

test "a shipment that comes back unreceived can correct its grain, and implies no treatment" {
  with_server(() => {
    study = add_study(add_lab("Sendai"), add_technique(digestion), 50)
    path = schedule_chain(add_grain("A0001", 90), [study])[0]
    _ = curator().post("{path}/shipment", "")

    report = corrected_return([500, 390], 10, 900, study_ran: false)
    returned = curator().post("{path}/return", report)
    expect returned.status() == 200 and returned.json_at("loan.received_at") == "null"
    expect column(returned, "pieces", "exposures") == `["split"] ["split"]`
    expect status_of("/studies/{study}") == "approved"
    expect notes_on(1) == ["Mass corrected from 90 to 900 micrograms."]
  })
}

test "a return with the mass that's on record is an ordinary one, and a piece takes no other" {
  with_server(() => {
    lab = lend_for_imaging(900)
    piece = curator().post("/loans/1/return", corrected_return([900], 0, 900)).int_at("pieces.0.id")
    expect notes_on(piece).is_empty() and lab.get("/loans/2").int_at("fragment.id") == piece

    deliver(lab, "/loans/2")
    before = records_of(piece)
    heavier = curator().post("/loans/2/return", corrected_return([], 950, 950))
    expect is_conflict(heavier, "unbalanced") and records_of(piece) == before
    expect status_of("/loans/2") == "received"
    expect curator().post("/loans/2/return", corrected_return([], 900, 900)).status() == 200
  })
}

test "a return's correction needs a curator, a mass and a loan that's out" {
  with_server(() => {
    lab = lend_for_imaging(90)
    (before, same) = (records_of(1), corrected_return([90], 0, 90))
    for path in ["/loans/1/return", "/loans/2/return"] {
      expect lab.post(path, same).status() == 403
    }

    expect add_lab("Nancy").post("/loans/1/return", same).status() == 404
    expect is_conflict(curator().post("/loans/2/return", same), "wrong_status")
    for body in [
      corrected_return([], 0, 0),
      corrected_return([1], 1_000_000_000_000, 1_000_000_000_001),
      corrected_return(List.filled(1001, 1), 0, 1001),
    ] {
      expect curator().post("/loans/1/return", body).status() == 400
    }

    expect records_of(1) == before
  })
}

// ## Races

test "corrections at once are each recorded from the mass that the one before left" {
  with_server(() => {
    grain = add_grain("A0001", 100)
    replies = simulate(only: [], () => tasks.map_index(2, i => correct(grain, 80 + i)))
    expect replies.all(reply => reply.status() == 200)

    (first_ug, last_ug) = if mass_of(grain) == 81 { (80, 81) } else { (81, 80) }
    expect mass_of(grain) == last_ug
    expect notes_on(grain) == [
      "Mass corrected from 100 to {first_ug} micrograms.",
      "Mass corrected from {first_ug} to {last_ug} micrograms.",
    ]
  })
}

test "of a correction and an adoption at once, only one is done" {
  chip_ug = each(none, some(50))
  with_server(() => {
    fragment_id = add_grain("A0001", 100)
    plan = draft_chips([Written { fragment_id, chip_ug, study_ids: [add_digestion()] }])
    replies = simulate(only: [], () => {
      tasks.map_index(2, i => if i == 0 { correct(fragment_id, 60) } else { adopt(plan) })
    })

    if replies[0].status() == 200 {
      expect is_conflict(replies[1], if chip_ug is none { "stale_plan" } else { "too_many_chips" })
      expect mass_of(fragment_id) == 60 and notes_on(fragment_id).size == 1
    } else {
      expect is_conflict(replies[0], "fragment_unavailable") and replies[1].status() == 200
      expect mass_of(fragment_id) == 100 and notes_on(fragment_id).is_empty()
    }
  })
}

test "of a correction and a division at once, only one is done" {
  with_server(() => {
    grain = add_grain("A0001", 100)
    replies = simulate(only: [], () => {
      tasks.map_index(2, i => if i == 0 { correct(grain, 60) } else { divide(grain, [70, 30], 0) })
    })

    is_corrected = replies[0].status() == 200
    if is_corrected {
      expect is_conflict(replies[1], "unbalanced")
    } else {
      expect is_conflict(replies[0], "divided") and replies[1].status() == 201
    }

    expect inventory(["registered_ug", "untouched_ug"])
      == if is_corrected { [60, 60] } else { [100, 100] }
  })
}

test "of a curator's correcting return and the lab's own at once, only one is done" {
  with_server(() => {
    lab = lend_for_imaging(90)
    replies = simulate(only: [], () => tasks.map_index(2, i => {
      if i == 0 {
        return curator().post("/loans/1/return", corrected_return([900], 0, 900))
      }

      lab.post("/loans/1/return", weighing([90], 0))
    }))

    is_corrected = replies[0].status() == 200
    expect is_conflict(replies[if is_corrected { 1 } else { 0 }], "wrong_status")
    expect notes_on(1).size == if is_corrected { 1 } else { 0 }
    expect status_of("/loans/2") == if is_corrected { "canceled" } else { "planned" }
    expect inventory(["registered_ug", "untouched_ug"])
      == if is_corrected { [900, 900] } else { [90, 90] }
  })
}

test "a suggestion that a correction overtakes can't be adopted" {
  with_server(() => {
    (grain, _) = (add_grain("A0001", 100), add_digestion())
    replies = simulate(only: [], () => {
      tasks.map_index(2, i => if i == 0 { suggest() } else { correct(grain, 40) })
    })

    expect replies[1].status() == 200
    if replies[0].status() != 201 {
      expect is_conflict(replies[0], "too_light")
    } else if replies[0].int_at("studies_served") > 0 {
      expect is_conflict(adopt(replies[0]), "too_light")
    }
  })
}
