// What a suggestion may pick. plans.tests and chips.tests take suggestions on to their adoption,
// and the planners' own tests judge how good they are.
import keys
import tasks
import server/scenarios
import ./scenes {
  add_grain, add_lab, add_study, add_technique, add_techniques, adopt, deliver, digestion, draft,
  expose_in_vault, imaging, is_conflict, schedule_chain, suggest, weighing, with_server,
}

with scenarios
with keys.Keys, KeyChecks = scenes.fake_keys()

test "residue is only planned for by a curator who names it, and for a study that allows it" {
  with_server(() => {
    lab = add_lab("Sendai")
    (digestion_id, imaging_id) = (add_technique(digestion), add_technique(imaging))
    path = schedule_chain(add_grain("A0001", 500), [add_study(lab, digestion_id, 20)])[0]
    deliver(lab, path)
    piece = lab.post("{path}/return", weighing([200], 300)).int_at("pieces.0.id")

    study = add_study(lab, imaging_id, 20)
    fussy = add_study(lab, imaging_id, 20, ["residue"])
    expect suggest().json_at("unplaced_study_ids") == "[{study},{fussy}]"

    named = suggest("\{\"name\":\"Leftovers\",\"fragment_ids\":[{piece}]}")
    expect named.int_at("steps.0.fragment_id") == piece
      and named.int_at("steps.0.study_id") == study
    expect named.int_at("untouched_spent_ug") == 0
    expect named.json_at("unplaced_study_ids") == "[{fussy}]"

    expect is_conflict(draft([(piece, [fussy])]), "forbidden_exposure")
    expect draft([(piece, [study])]).status() == 201
    expect adopt(named).status() == 200
  })
}

test "a suggestion passes over residue for untouched material" {
  with_server(() => {
    (_, fresh) = (add_grain("A0001", 60, `["residue"]`), add_grain("A0002", 900))
    _ = add_study(add_lab("Sendai"), add_techniques().probe, 50)
    expect suggest().int_at("steps.0.fragment_id") == fresh
  })
}

test "a suggestion doesn't use a fragment that's recorded as residue during its search" {
  with_server(() => {
    grain = add_grain("A0001", 60)
    _ = add_study(add_lab("Sendai"), add_techniques().imaging, 50)
    replies = simulate(only: [], () => {
      tasks.map_index(2, i => if i == 0 {
        suggest()
      } else {
        expose_in_vault(grain, `["residue"]`)
      })
    })

    expect replies[1].status() == 201
    expect replies[0].status() == 201 or is_conflict(replies[0], "fragment_unavailable")
    expect not replies[0].contains(`"residue"`)
  })
}
