// Takes chips from a draft to their labs.
import json { Json }
import keys
import tasks
import server/scenarios { Reply, TestClient }
import ./readings { column, exposures_of, inventory, status_of, statuses }
import ./scenes {
  TechniqueTerms, Written, add_grain, add_lab, add_study, add_technique, adopt, curator, cut,
  cut_report, deliver, digestion, divide, draft, draft_chips, expose_in_vault, imaging, is_conflict,
  suggest, weighing, with_server,
}

with scenarios
with keys.Keys, KeyChecks = scenes.fake_keys()

// The techniques' ids, once `open_lab` has added them.
const imaging_id = 1
const digestion_id = 2
const sectioning_id = 3

fn open_lab() -> TestClient {
  _ = add_technique(imaging)
  _ = add_technique(TechniqueTerms { ..digestion, forbids: ["air"] })
  _ = add_technique(TechniqueTerms {
    name: "sectioning",
    exposes: ["resin"],
    loss_ug: 20,
    pieces: 2,
  })

  add_lab("Sendai")
}

// Adds grain 1, of 1,000 µg. Study 1 is an imaging that asks 80, and 2 and 3 are digestions that
// ask 50.
fn set_up() -> TestClient {
  lab = open_lab()
  _ = add_grain("A0001", 1000)
  _ = (
    add_study(lab, imaging_id, 80),
    add_study(lab, digestion_id, 50),
    add_study(lab, digestion_id, 50),
  )
  lab
}

fn two_chips(fragment_id: Int = 1, first_ug: Int = 100) -> List<Written> {
  [
    Written { fragment_id, chip_ug: first_ug, study_ids: [1, 2] },
    Written { fragment_id, chip_ug: 52, study_ids: [3] },
  ]
}

// ## Drafting

test "a written plan takes two chips off a grain, and only spends those" {
  with_server(() => {
    _ = set_up()
    plan = draft_chips(two_chips())
    expect column(plan, "steps", "chip") == "0 0 1"
    expect column(plan, "steps", "chip_ug") == "100 100 52"
    expect column(plan, "steps", "arrives.mass_ug") == "100 100 52"
    expect column(plan, "steps", "arrives.exposures") == `["split"] ["split"] ["split"]`
    expect column(plan, "steps", "untouched_spent_ug") == "5 120 67"
    expect plan.int_at("studies_served") == 3 and plan.int_at("fragments_used") == 1
    expect plan.int_at("untouched_spent_ug") == 192 and plan.json_at("uncut_fragment_ids") == "[]"
    expect plan.int_at("chip_margin_percent") == 20 and plan.int_at("chip_loss_ug") == 5
    expect curator().get("/plans/1").body == plan.body

    heated = add_grain("A0002", 1000, `["heat"]`)
    expect draft_chips(two_chips(heated)).int_at("untouched_spent_ug") == 0
  })
}

test "chips are refused if they don't fit, don't suit, or come off a grain that's used whole" {
  with_server(() => {
    lab = set_up()
    expect draft_chips(two_chips(add_grain("A0002", 192))).status() == 201
    expect is_conflict(draft_chips(two_chips(add_grain("A0003", 191))), "too_many_chips")
    expect is_conflict(draft_chips(two_chips(first_ug: 79)), "too_light")

    fussy = add_study(lab, digestion_id, 50, ["split"])
    on_chip = Written { fragment_id: 1, chip_ug: 52, study_ids: [fussy] }
    expect is_conflict(draft_chips([on_chip]), "forbidden_exposure")

    whole = Written { fragment_id: 1, study_ids: [fussy] }
    expect is_conflict(draft_chips(two_chips() + [whole]), "fragment_unavailable")
    expect is_conflict(draft_chips([whole] + two_chips()), "fragment_unavailable")
  })
}

test "a chip has to last through a sectioning" {
  with_server(() => {
    (lab, fragment_id) = (open_lab(), add_grain("A0001", 1000))
    study_ids: List<Int> = [add_study(lab, sectioning_id, 100), add_study(lab, digestion_id, 60)]
    expect is_conflict(draft_chips([Written { fragment_id, chip_ug: 138, study_ids }]), "too_light")

    plan = draft_chips([Written { fragment_id, chip_ug: 139, study_ids }])
    expect column(plan, "steps", "arrives.mass_ug") == "139 60"
    expect plan.int_at("untouched_spent_ug") == 171
  })
}

test "each fragment's chips are numbered in the order written, and adopted in that order" {
  with_server(() => {
    (_, second) = (set_up(), add_grain("A0002", 1000))
    plan = draft_chips([
      Written { fragment_id: second, chip_ug: 90, study_ids: [3] },
      Written { fragment_id: 1, chip_ug: 70, study_ids: [2] },
      Written { fragment_id: second, chip_ug: 80, study_ids: [1] },
    ])

    expect column(plan, "steps", "chip") == "0 0 1"
    expect column(plan, "steps", "study_id") == "2 3 1" and plan.int_at("fragments_used") == 2
    expect adopt(plan).json_at("uncut_fragment_ids") == "[1,{second}]"
    expect column(curator().get("/loans"), "items", "study_id") == "2 3 1"
  })
}

test "any plan takes a margin and a loss, and one without chips shows none in its steps" {
  with_server(() => {
    _ = set_up()
    plan = draft([(1, [1, 2])])
    expect plan.int_at("chip_margin_percent") == 20 and plan.int_at("chip_loss_ug") == 0
    expect not plan.json_at("steps").contains("chip")
    expect adopt(plan).json_at("uncut_fragment_ids") == "[]"

    for (path, start) in [
      ("/plans", `{"name":"A","chains":[]`),
      ("/plans/suggested", `{"name":"A"`),
    ] {
      given = curator().post(path, start + `,"chip_margin_percent":100,"chip_loss_ug":7}`)
      expect given.int_at("chip_margin_percent") == 100 and given.int_at("chip_loss_ug") == 7
      for bad in [
        `"chip_margin_percent":101`,
        `"chip_margin_percent":-1`,
        `"chip_loss_ug":-1`,
        `"chip":1`,
      ] {
        expect curator().post(path, "{start},{bad}}").status() == 400
      }
    }

    expect draft_chips(two_chips(first_ug: 0)).status() == 400
  })
}

// ## Adopting

test "an adopted plan holds its grain until it's cut" {
  with_server(() => {
    lab = set_up()
    expect adopt(draft_chips(two_chips())).json_at("uncut_fragment_ids") == "[1]"
    expect curator().get("/plans").json_at("items.0.uncut_fragment_ids") == "[1]"
    expect column(lab.get("/loans"), "items", "fragment") == "null null null"
    for id in 1..=3 {
      expect is_conflict(curator().post("/loans/{id}/shipment", ""), "not_cut")
    }

    expect is_conflict(divide(1, [500, 500], 0), "fragment_unavailable")
    expect curator().get("/inventory").int_at("free_untouched_ug") == 0

    study_ids: List<Int> = [add_study(lab, imaging_id, 10)]
    for chip_ug in [none, some(10)] {
      written = Written { fragment_id: 1, chip_ug, study_ids }
      expect is_conflict(draft_chips([written]), "fragment_unavailable")
    }

    expect suggest().int_at("studies_served") == 0
  })
}

test "a grain is free and whole again once all the loans of its chips are canceled" {
  with_server(() => {
    _ = set_up()
    _ = adopt(draft_chips(two_chips()))
    for id in [1, 3, 2] {
      expect curator().get("/plans/1").json_at("uncut_fragment_ids") == "[1]"
      expect curator().post("/loans/{id}/cancel", "").status() == 200
    }

    expect curator().get("/plans/1").json_at("uncut_fragment_ids") == "[]"
    expect curator().get("/inventory").int_at("free_untouched_ug") == 1000
    expect exposures_of(1) == "[]"
    expect is_conflict(cut_as_planned(), "wrong_status")

    _ = adopt(draft_chips(two_chips()))
    expect column(curator().get("/plans"), "items", "uncut_fragment_ids") == "[] [1]"
  })
}

test "a draft with chips can't be adopted once its grain has been heated" {
  with_server(() => {
    _ = set_up()
    plan = draft_chips(two_chips())
    _ = expose_in_vault(1, `["heat"]`)
    expect is_conflict(adopt(plan), "stale_plan")
  })
}

test "when plans with and without chips and a division want a grain at once, only one gets it" {
  with_server(() => {
    _ = set_up()
    drafts = [(1, some(80)), (2, some(50)), (3, none)].map(((study_id, chip_ug)) => {
      draft_chips([Written { fragment_id: 1, chip_ug, study_ids: [study_id] }])
    })

    replies = simulate(only: [], () => {
      tasks.map_index(4, i => if i < 3 { adopt(drafts[i]) } else { divide(1, [1000], 0) })
    })

    expect replies.count(reply => is_conflict(reply, "fragment_unavailable")) == 3
    expect replies.count(reply => reply.status() < 300) == 1
  })
}

// ## Cutting

fn cut_as_planned() -> Reply { cut(1, [120, 55], [800, 17], 8) }

test "a cut gives each chain its chip, and frees the rest" {
  with_server(() => {
    _ = set_up()
    _ = adopt(draft_chips(two_chips()))
    made = cut_as_planned()
    expect made.status() == 201 and column(made, "pieces", "mass_ug") == "120 55 800 17"
    expect column(made, "pieces", "exposures") == `["split"] ["split"] ["split"] ["split"]`
    expect statuses("/loans", on: "mass_ug") == "planned on 120, planned, planned on 55"

    expect inventory(["untouched_ug", "free_untouched_ug", "lost_ug"]) == [992, 817, 8]
    expect curator().get("/plans/1").json_at("uncut_fragment_ids") == "[]"
    expect is_conflict(cut_as_planned(), "wrong_status")
    expect is_conflict(curator().post("/loans/2/shipment", ""), "not_its_turn")
  })
}

test "a cut that's refused changes nothing" {
  with_server(() => {
    lab = set_up()
    plan = draft_chips(two_chips())
    expect is_conflict(cut_as_planned(), "wrong_status")
    _ = adopt(plan)

    expect is_conflict(cut(1, [121, 55], [816], 8), "wrong_chips")
    expect is_conflict(cut(1, [120, 51], [821], 8), "wrong_chips")
    expect is_conflict(cut(1, [120], [872], 8), "wrong_chips")
    expect is_conflict(cut(1, [120, 55, none], [817], 8), "wrong_chips")
    expect is_conflict(cut(1, [120, 55], [800, 17], 7), "unbalanced")
    expect lab.post("/fragments/1/cut", cut_report([120, 55], [800, 17], 8)).status() == 403
    expect cut(1, [120, 0], [872], 8).status() == 400
    expect cut(1, [120, 55], List.filled(999, 1), 8).status() == 400
    expect cut(2, [120, 55], [800, 17], 8).status() == 404

    expect curator().get("/fragments").int_at("items.size") == 1
    expect statuses("/loans", on: "mass_ug") == "planned, planned, planned"
    expect cut_as_planned().status() == 201
  })
}

test "a grain that's lent whole awaits no cut" {
  with_server(() => {
    _ = set_up()
    _ = adopt(draft([(1, [1, 2])]))
    expect is_conflict(cut(1, [], [1000], 0), "wrong_status")
  })
}

test "a chip that couldn't be made cancels its chain, and no other" {
  with_server(() => {
    _ = set_up()
    _ = adopt(draft_chips(two_chips()))
    made = cut(1, [none, 62], [900], 38)
    expect made.status() == 201 and column(made, "pieces", "mass_ug") == "62 900"
    expect statuses("/loans", on: "mass_ug") == "canceled, canceled, planned on 62"
    expect column(curator().get("/studies"), "items", "status")
      == `"approved" "approved" "scheduled"`
    expect curator().get("/inventory").int_at("free_untouched_ug") == 900
  })
}

// Loan 1 awaits a chip of 100 to 120 µg off grain 1, which has 1,000, for an imaging.
fn plan_one_chip() {
  (lab, fragment_id) = (open_lab(), add_grain("A0001", 1000))
  chain = Written { fragment_id, chip_ug: 100, study_ids: [add_study(lab, imaging_id, 50)] }
  _ = adopt(draft_chips([chain], chip_loss_ug: 0))
}

test "a cut's chips are checked before its balance, and its only piece isn't split" {
  with_server(() => {
    plan_one_chip()
    expect is_conflict(cut(1, [121], [], 0), "wrong_chips")

    made = cut(1, [100], [], 900)
    expect made.status() == 201 and column(made, "pieces", "exposures") == "[]"
    expect curator().post("/loans/1/shipment", "").status() == 200
  })
}

test "a cut may lose the whole grain, and its study then waits again" {
  with_server(() => {
    plan_one_chip()
    made = cut(1, [none], [], 1000)
    expect made.status() == 201 and made.int_at("pieces.size") == 0
    expect status_of("/loans/1") == "canceled" and status_of("/studies/1") == "approved"
  })
}

test "a chip goes to the first loan of its chain that's still planned, or else is free" {
  (canceled, expected, free_ug) = each(
    ([1, 1], "canceled, planned on 120, planned on 55", 817),
    ([1, 2], "canceled, canceled, planned on 55", 937),
  )
  with_server(() => {
    _ = set_up()
    _ = adopt(draft_chips(two_chips()))
    for id in canceled[0]..=canceled[1] { _ = curator().post("/loans/{id}/cancel", "") }
    expect cut_as_planned().status() == 201
    expect statuses("/loans", on: "mass_ug") == expected
    expect curator().get("/inventory").int_at("free_untouched_ug") == free_ug
  })
}

test "a cut goes by the plan that holds the grain now" {
  with_server(() => {
    _ = set_up()
    _ = adopt(draft_chips(two_chips()))
    for id in 1..=3 { _ = curator().post("/loans/{id}/cancel", "") }
    _ = adopt(draft_chips([Written { fragment_id: 1, chip_ug: 300, study_ids: [3] }]))
    expect is_conflict(cut_as_planned(), "wrong_chips")
    expect cut(1, [300], [700], 0).status() == 201
    expect statuses("/loans", on: "mass_ug") == "canceled, canceled, canceled, planned on 300"
  })
}

test "a grain that's exposed after the adoption is still cut, but its chip isn't shipped" {
  with_server(() => {
    _ = set_up()
    _ = adopt(draft_chips(two_chips()))
    _ = expose_in_vault(1, `["air"]`)
    expect column(cut_as_planned(), "pieces", "exposures")
      == List.filled(4, `["air","split"]`).join(" ")
    expect is_conflict(curator().post("/loans/1/shipment", ""), "forbidden_exposure")
  })
}

test "a chip's loan warns of what its grain has been exposed to, before that's cut" {
  with_server(() => {
    (lab, fragment_id) = (open_lab(), add_grain("A0001", 1000))
    leaching = add_technique(TechniqueTerms { name: "leaching", pieces: 0 })
    study_ids: List<Int> = [add_study(lab, imaging_id, 50), add_study(lab, leaching, 50)]
    _ = adopt(draft_chips([Written { fragment_id, chip_ug: 100, study_ids }]))
    _ = expose_in_vault(fragment_id, `["air"]`)
    for client in [lab, curator()] {
      expect column(client.get("/loans"), "items", "fragment") == "null null"
      expect column(client.get("/loans"), "items", "spoiled_by") == `["air"] []`
      expect client.get("/loans/1").json_at("spoiled_by") == `["air"]`
    }

    expect cut(fragment_id, [110], [890], 0).status() == 201
    expect is_conflict(curator().post("/loans/1/shipment", ""), "forbidden_exposure")
  })
}

test "the chips of one grain go their own ways, and spend no more than was shown" {
  with_server(() => {
    lab = set_up()
    _ = adopt(draft_chips(two_chips()))
    _ = cut(1, [120, 62], [808], 10)

    // Loan 2 is second in its chain, and doesn't wait for loan 3, which is first in another.
    deliver(lab, "/loans/1")
    _ = lab.post("/loans/1/return", weighing([120], 0))
    deliver(lab, "/loans/2")
    _ = lab.post("/loans/2/return", weighing([], 120))
    expect statuses("/loans", on: "mass_ug") == "returned on 120, returned on 120, planned on 62"

    deliver(lab, "/loans/3")
    _ = lab.post("/loans/3/return", weighing([], 62))
    expect curator().get("/inventory").int_at("untouched_ug") == 1000 - 192
  })
}

test "of two cuts and a cancellation at once, one cut is made and no loan is left without its chip" {
  with_server(() => {
    _ = set_up()
    _ = adopt(draft_chips(two_chips()))
    answers = simulate(only: [], () => {
      tasks.map_index(3, i => {
        if i < 2 {
          cut_as_planned().status()
        } else {
          curator().post("/loans/1/cancel", "").status()
        }
      })
    })

    expect answers.sorted() == [200, 201, 409]
    expect statuses("/loans", on: "mass_ug") == "canceled, planned on 120, planned on 55"
  })
}

// ## Suggesting

fn suggest_chips() -> Reply { suggest(`{"name":"Chips","chips":true,"chip_loss_ug":5}`) }

test "a suggestion only takes chips if it's asked to, and then serves more for less" {
  with_server(() => {
    (lab, _) = (open_lab(), add_grain("A0001", 10_000))
    _ = (
      add_study(lab, imaging_id, 20),
      add_study(lab, digestion_id, 50),
      add_study(lab, digestion_id, 100),
    )
    whole = suggest(`{"name":"Whole","chip_loss_ug":5}`)
    expect whole.int_at("studies_served") == 2 and whole.int_at("untouched_spent_ug") == 10_000

    plan = suggest_chips()
    expect plan.int_at("studies_served") == 3 and plan.int_at("untouched_spent_ug") == 190
    expect column(plan, "steps", "study_id") == "1 3 2"
    expect column(plan, "steps", "chip_ug") == "100 100 50"
    expect adopt(plan).json_at("uncut_fragment_ids") == "[1]"
  })
}

test "a suggestion takes a grain whole if that spends less, or if the study forbids a split" {
  (min_ug, forbids_split, fragment_id, chip_ug, spent_ug) = each<(Int, Bool, Int, Int?, Int)>(
    (50, false, 2, none, 55),
    (60, false, 1, some(60), 77),
    (60, true, 1, none, 10_000),
  )
  with_server(() => {
    (lab, _, _) = (open_lab(), add_grain("A0001", 10_000), add_grain("A0002", 55))
    _ = add_study(lab, digestion_id, min_ug, if forbids_split { ["split"] } else { [] })
    plan = suggest_chips()
    expect json.decode<Start>(plan.json_at("steps.0")) == Start { fragment_id, chip_ug }
    expect plan.int_at("untouched_spent_ug") == spent_ug
  })
}

data Start is Json { fragment_id: Int, chip_ug: Int? }

test "the most studies for a fragment is the most for each of its chips" {
  with_server(() => {
    _ = set_up()
    plan = suggest(`{"name":"Quick","chips":true,"max_studies_per_fragment":1}`)
    expect column(plan, "steps", "chip") == "0 1 2"
  })
}

test "a suggestion only takes chips off residue that a curator names" {
  with_server(() => {
    _ = set_up()
    _ = expose_in_vault(1, `["residue"]`)
    expect suggest_chips().int_at("studies_served") == 0
    expect suggest(`{"name":"Leftovers","chips":true,"fragment_ids":[1]}`).int_at("studies_served")
      == 3
  })
}
