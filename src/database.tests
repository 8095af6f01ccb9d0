// Writes past the routes, as another program or a later route might. The rules about fragments and
// treatments are tested beside those modules.
import json
import keys
import sql
import server/scenarios
import ./material { Exposure, max_mass_ug }
import ./protocol { max_pieces }
import ./scenes {
  TechniqueTerms, Written, add_grain, add_lab, add_study, add_technique, add_techniques, adopt,
  curator, deliver, divide, draft, draft_chips, expose_in_vault, imaging, is_stopped_by, refusal_of,
  schedule_chain, weighing, with_server,
}

with scenarios
with keys.Keys, KeyChecks = scenes.fake_keys()

// ## Suitable material

// Loan 1 takes a grain of 60 µg to a study that needs 50. It returns `returned_ug` of it, which
// loan 2 then holds for a study that needs 50 too. Both forbid air and coating.
fn hand_on_to_second_loan(returned_ug: Int) {
  (lab, catalog, grain) = (add_lab("Sendai"), add_techniques(), add_grain("A0001", 60))
  paths = schedule_chain(grain, List.filled_by(2, _ => add_study(lab, catalog.imaging, 50)))
  deliver(lab, paths[0])
  expect lab.post("{paths[0]}/return", weighing([returned_ug], 60 - returned_ug)).status() == 200
}

const ship_second: Sql = "update loan set status = 'shipped', shipped_at = now() where id = 2"
const receive_second: Sql = "update loan set status = 'received', received_at = now() where id = 2"

test "the database lets a study have material that's just heavy enough, with what it allows" {
  with_server(() => {
    hand_on_to_second_loan(50)
    _ = expose_in_vault(1, `["heat"]`)
    expect refusal_of(ship_second) is none
    expect refusal_of(receive_second) is none
  })
}

test "the database refuses to ship material that's too light" {
  with_server(() => {
    hand_on_to_second_loan(49)
    expect is_stopped_by("material_suits_study_on_arrival", ship_second)
  })
}

test "the database refuses to ship or to receive material with any forbidden exposure" {
  (exposures, is_shipped) = (each(`["air"]`, `["coating","heat"]`), each(false, true))
  with_server(() => {
    hand_on_to_second_loan(60)
    if is_shipped { expect refusal_of(ship_second) is none }
    _ = expose_in_vault(1, exposures)
    next_step = if is_shipped { receive_second } else { ship_second }
    expect is_stopped_by("material_suits_study_on_arrival", next_step)
  })
}

const vouch_for_second: Sql = """
  update loan set status = 'received', received_at = now(), received_before_treatments = true
  where id = 2
  """

test "the database lets a receipt leave out its own loan's treatments, if it says so, and no more" {
  also_on = each(none, some("/fragments/1"), some("/fragments/2"), some("/loans/1"))
  with_server(() => {
    hand_on_to_second_loan(60)
    expect refusal_of(ship_second) is none
    _ = curator().post("/loans/2/treatments", `{"exposures":["air"]}`)
    expect is_stopped_by("material_suits_study_on_arrival", receive_second)

    if also_on is some(path) {
      _ = curator().post("{path}/treatments", `{"exposures":["air"]}`)
      expect is_stopped_by("material_suits_study_on_arrival", vouch_for_second)
    } else {
      expect refusal_of(vouch_for_second) is none
    }
  })
}

// ## A loan's steps

test "the database refuses to lend a fragment twice, or to divide one that's held" {
  with_server(() => {
    (lab, catalog, grain) = (add_lab("Sendai"), add_techniques(), add_grain("A0001", 60))
    _ = schedule_chain(grain, List.filled_by(2, _ => add_study(lab, catalog.imaging, 50)))
    expect is_stopped_by("fragment_lent_once", "update loan set fragment_id = {grain}")
    expect is_stopped_by("study_served_once", "update loan set study_id = 1")
    expect is_stopped_by("lent_fragment_is_whole", "update fragment set loss_ug = mass_ug")
  })
}

// Adds a copy of loan 1 in another status, and moves its study along as the routes would.
fn lend_again_as(status: Str, lab_id: Int = 2) -> Sql {
  """
    with scheduled as (update study set status = 'scheduled')
    insert into loan (plan_id, chain_id, position, study_id, lab_id, status, fragment_id)
    select plan_id, chain_id, 1, study_id, {lab_id}, {status}, fragment_id from loan where id = 1
    """
}

test "the database refuses a loan that doesn't start as planned, or goes to another lab" {
  with_server(() => {
    (lab, catalog, grain) = (add_lab("Sendai"), add_techniques(), add_grain("A0001", 60))
    path = schedule_chain(grain, [add_study(lab, catalog.imaging, 50)])[0]
    _ = curator().post("{path}/cancel", "")

    for status in ["shipped", "received", "returned", "canceled"] {
      expect is_stopped_by("loan_starts_as_planned", lend_again_as(status))
    }

    expect is_stopped_by("loan_goes_to_the_studys_lab", lend_again_as("planned", lab_id: 1))
    expect refusal_of(lend_again_as("planned")) is none
  })
}

// Takes a probe's loan to `status` through the routes, with a grain of 60 µg. Its id is 1.
fn lend_until(status: Status) {
  (lab, catalog, grain) = (add_lab("Sendai"), add_techniques(), add_grain("A0001", 60))
  path = schedule_chain(grain, [add_study(lab, catalog.probe, 50)])[0]
  match status {
    :planned => {}
    :shipped => _ = curator().post("{path}/shipment", "")
    :received | :returned => deliver(lab, path)
    :canceled => _ = curator().post("{path}/cancel", "")
  }

  if status == :returned { _ = lab.post("{path}/return", weighing([], 60)) }
  expect lab.get(path).text_at("status") == status.name
}

type Status = planned | shipped | received | returned | canceled

table may_follow(from: Status, to: Status) -> Bool {
  :planned  | :shipped or :canceled               => true
  :shipped  | :received or :returned or :canceled => true
  :received | :returned                           => true
  _         | _                                   => false
}

// Moves the study and weighs the fragment too, so that the other rules are kept. But a returned
// loan's fragment is already divided, so `lent_fragment_is_whole` is the first to stop it
// reopening.
fn move_loan_to(status: Status) -> Sql {
  is_open = status != :returned and status != :canceled
  """
    with moved as (update study set status = case when {is_open} then 'scheduled' else 'approved' end),
      weighed as (update fragment set loss_ug = mass_ug where {status == :returned})
    update loan set status = {status.name}
    """
}

test "the database lets a loan take its next step, and no other" {
  from = each(Status.all)
  with_server(() => {
    lend_until(from)
    for to in Status.all.filter(to => to != from and not may_follow(from, to)) {
      refusal = refusal_of(move_loan_to(to)) else ""
      is_reopened = from == :returned and to != :canceled
      expect refusal.contains(
        if is_reopened { "lent_fragment_is_whole" } else { "loan_only_moves_forward" }
      )
    }

    if Status.all.last_where(to => may_follow(from, to)) is some(to) {
      expect refusal_of(move_loan_to(to)) is none
    }
  })
}

test "the database takes back a shipment that wasn't received, unless that completes its study" {
  with_server(() => {
    (lab, catalog, grain) = (add_lab("Sendai"), add_techniques(), add_grain("A0001", 60))
    path = schedule_chain(grain, [add_study(lab, catalog.imaging, 50)])[0]
    _ = curator().post("{path}/shipment", "")
    expect is_stopped_by("loan_only_moves_forward", complete_in_one_piece([]))
    expect is_stopped_by(
      "returned_fragment_is_weighed",
      "with moved as (update study set status = 'approved') update loan set status = 'returned'",
    )

    expect refusal_of(move_loan_to(:returned)) is none
  })
}

test "the database refuses to change what a loan lent, or to whom" {
  status = each(Status.all)
  with_server(() => {
    lend_until(status)
    (spare, other_study) = (add_grain("A0002", 60), add_study(add_lab("Nancy"), 1, 50))
    changes: List<Sql> = [
      "update loan set chain_id = {spare}",
      "update loan set position = 1",
      "update loan set lab_id = 3",
      "update loan set study_id = {other_study}",
      "update loan set fragment_id = {spare}",
    ]

    for change in changes { expect is_stopped_by("loan_keeps_its_terms", change) }
  })
}

test "the database refuses to delete a loan" {
  with_server(() => {
    hand_on_to_second_loan(60)
    expect is_stopped_by("loan_is_kept", "delete from loan where status = 'returned'")
    expect is_stopped_by("loan_is_kept", "delete from loan where status = 'planned'")
  })
}

test "the database refuses to plan a returned loan again, on another fragment" {
  with_server(() => {
    lend_until(:returned)
    spare = add_grain("A0002", 60)
    expect is_stopped_by(
      "loan_keeps_its_terms",
      """
        with moved as (update study set status = 'scheduled')
        update loan set status = 'planned', fragment_id = {spare}
        """,
    )
  })
}

test "the database refuses a return that leaves the material as it was" {
  with_server(() => {
    lend_until(:received)
    expect is_stopped_by(
      "returned_fragment_is_weighed",
      """
        with moved as (update study set status = 'approved') update loan set status = 'returned'
        """,
    )

    complete: Sql = """
      with moved as (update study set status = 'completed'),
        weighed as (update fragment set loss_ug = mass_ug)
      update loan set status = 'returned'
      """

    _ = expose_in_vault(1, `["air"]`)
    expect is_stopped_by("completed_study_leaves_its_exposures", complete)
    _ = expose_in_vault(1, `["coating"]`)
    expect refusal_of(complete) is none
  })
}

// Completes loan 1's study, with all of its 60 µg in one piece that has these exposures.
fn complete_in_one_piece(exposures: [Str]) -> Sql {
  """
    with moved as (update study set status = 'completed'),
      weighed as (update fragment set loss_ug = 0),
      returned as (update loan set status = 'returned')
    insert into fragment (grain, parent_id, mass_ug, exposures)
    values ('A0001', 1, 60, {exposures}::text[])
    """
}

test "the database refuses a completed study that splits, unless its one piece is marked as split" {
  with_server(() => {
    (lab, catalog, grain) = (add_lab("Sendai"), add_techniques(), add_grain("A0001", 60))
    deliver(lab, schedule_chain(grain, [add_study(lab, catalog.splitting, 50)])[0])
    expect is_stopped_by("completed_cut_leaves_split_pieces", complete_in_one_piece([]))
    expect refusal_of(complete_in_one_piece(["split"])) is none
  })
}

test "the database refuses a completed study that consumes, unless what's left is residue" {
  with_server(() => {
    (lab, catalog, grain) = (add_lab("Sendai"), add_techniques(), add_grain("A0001", 60))
    deliver(lab, schedule_chain(grain, [add_study(lab, catalog.digestion, 50)])[0])
    _ = expose_in_vault(grain, `["water"]`)
    expect is_stopped_by("consumed_fragment_leaves_residue", complete_in_one_piece(["water"]))
    _ = expose_in_vault(grain, `["residue"]`)
    expect is_stopped_by("exposures_are_inherited", complete_in_one_piece(["water"]))
    expect refusal_of(complete_in_one_piece(["water", "residue"])) is none
  })
}

test "the database refuses to ship a loan before its turn" {
  with_server(() => {
    (lab, catalog, grain) = (add_lab("Sendai"), add_techniques(), add_grain("A0001", 60))
    _ = schedule_chain(grain, [catalog.imaging, catalog.probe].map(id => add_study(lab, id, 50)))
    spare = add_grain("A0002", 60)
    expect is_stopped_by(
      "loan_waits_its_turn_in_its_chain",
      "update loan set status = 'shipped', fragment_id = {spare} where id = 2",
    )
  })
}

test "the database keeps a study scheduled for just as long as it has an open loan" {
  with_server(() => {
    lend_until(:planned)
    rule = "study_is_scheduled_while_lent"
    expect is_stopped_by(rule, "update study set status = 'withdrawn'")
    expect is_stopped_by(rule, "update loan set status = 'canceled'")

    _ = curator().post("/loans/1/cancel", "")
    expect is_stopped_by(rule, "update study set status = 'scheduled'")
  })
}

// ## Chips

// Loan 1 awaits a chip of 50 to 60 µg off grain 1, which has 200.
fn plan_a_chip() {
  (lab, catalog, fragment_id) = (add_lab("Sendai"), add_techniques(), add_grain("A0001", 200))
  study_id = add_study(lab, catalog.imaging, 10)
  _ = adopt(draft_chips([Written { fragment_id, chip_ug: 50, study_ids: [study_id] }]))
}

// Leaves one piece of grain 1, and gives that to loan 1.
fn cut_by_hand(mass_ug: Int) -> Sql {
  """
    with weighed as (update fragment set loss_ug = mass_ug - {mass_ug} where id = 1),
      piece as (
        insert into fragment (grain, parent_id, mass_ug, exposures)
        values ('A0001', 1, {mass_ug}, array['split']) returning id)
    update loan set fragment_id = (select id from piece)
    """
}

test "the database only starts a chip's chain on a piece of its fragment that's in range" {
  in_range_ug = each(50, 60)
  with_server(() => {
    plan_a_chip()
    stranger = add_grain("A0002", 55)
    for write in [cut_by_hand(49), cut_by_hand(61), "update loan set fragment_id = {stranger}"] {
      expect is_stopped_by("chain_starts_on_its_chip", write)
    }

    expect is_stopped_by("loan_keeps_its_chip", "update loan set chip = null")
    expect is_stopped_by(
      "cut_leaves_no_chain_without_a_chip",
      "update fragment set loss_ug = mass_ug where id = 1",
    )

    expect refusal_of(cut_by_hand(in_range_ug)) is none
  })
}

// Starts a chain of plan 2 from grain 1, for study 2.
fn start_second_chain(chip: Int?, fragment_id: Int?) -> Sql {
  """
    with scheduled as (update study set status = 'scheduled' where id = 2 returning *)
    insert into loan (plan_id, chain_id, chip, position, study_id, lab_id, status, fragment_id)
    select 2, 1, {chip}, 0, id, lab_id, 'planned', {fragment_id} from scheduled
    """
}

test "the database keeps other plans off an uncut fragment, and chips off one that's lent" {
  is_lent = each(false, true)
  with_server(() => {
    if is_lent { lend_until(:planned) } else { plan_a_chip() }
    spare = add_grain("A0002", 60)
    _ = draft([(spare, [add_study(add_lab("Nancy"), 1, 10)])])

    rule = "uncut_fragment_is_planned_once"
    expect is_stopped_by(rule, start_second_chain(0, none))
    if not is_lent { expect is_stopped_by(rule, start_second_chain(none, 1)) }

    _ = curator().post("/loans/1/cancel", "")
    expect is_stopped_by("chip_loan_starts_empty", start_second_chain(0, spare))
    expect refusal_of(start_second_chain(0, none)) is none
  })
}

test "the database refuses two steps or two loans at one place in a chain" {
  chip_ug = each(none, some(50))
  with_server(() => {
    (lab, catalog, fragment_id) = (add_lab("Sendai"), add_techniques(), add_grain("A0001", 200))
    study_ids = List.filled_by(2, _ => add_study(lab, catalog.imaging, 10))
    _ = adopt(draft_chips([Written { fragment_id, chip_ug, study_ids }]))
    expect is_stopped_by("step_placed_once", "update plan_step set position = 0")
    expect is_stopped_by("loan_placed_once", "update loan set position = 0")
  })
}

// ## Corrections

// Sets the mass of fragment 1, and adds a treatment to `noted_on`.
fn correct_by_hand(mass_ug: Int, note: Str, noted_on: Int = 1) -> Sql {
  """
    with corrected as (update fragment set mass_ug = {mass_ug} where id = 1)
    insert into treatment (fragment_id, exposures, note, recorded_by)
    values ({noted_on}, array[]::text[], {note}, 1)
    """
}

fn noting(before_ug: Int, after_ug: Int) -> Text {
  "Mass corrected from {before_ug} to {after_ug} micrograms."
}

test "the database only changes a mass with a record of what it was and what it is" {
  with_server(() => {
    (_, other) = (add_grain("A0001", 60), add_grain("A0002", 60))
    for write in [
      correct_by_hand(70, ""),
      correct_by_hand(70, noting(61, 70)),
      correct_by_hand(70, noting(60, 71)),
      correct_by_hand(70, noting(60, 70), noted_on: other),
    ] {
      expect is_stopped_by("correction_is_noted", write)
    }

    expect refusal_of(correct_by_hand(70, noting(60, 70))) is none
    expect refusal_of(correct_by_hand(60, noting(70, 60))) is none

    // The first record doesn't cover the same change again.
    expect is_stopped_by("correction_is_noted", "update fragment set mass_ug = 70 where id = 1")
  })
}

test "the database refuses to correct a grain that's promised, lent or awaiting its cut" {
  status = each(none, some(Status.planned), some(Status.shipped), some(Status.received))
  with_server(() => {
    if status is some(reached) { lend_until(reached) } else { plan_a_chip() }
    write = correct_by_hand(70, noting(curator().get("/fragments/1").int_at("mass_ug"), 70))
    expect is_stopped_by("held_mass_is_final", write)
    if status != Status.received {
      _ = curator().post("/loans/1/cancel", "")
      expect refusal_of(write) is none
    }
  })
}

test "the database refuses to rewrite a division, even on record and in balance" {
  // Each adds to the masses of the grain and of its two pieces, and to the loss.
  (added_ug, more_lost_ug) = each(([0, 1, -1], 0), ([1, 1, 0], 0), ([1, 0, 0], 1), ([0, -1, 0], 1))
  with_server(() => {
    _ = divide(add_grain("A0001", 60), [30, 25], 5)
    expect is_stopped_by(
      "fragment_keeps_its_history",
      """
        with rewritten as (
          update fragment
          set mass_ug = mass_ug + ({added_ug[..]}::bigint[])[id], loss_ug = loss_ug + {more_lost_ug}
          returning id, mass_ug - ({added_ug[..]}::bigint[])[id] as before_ug, mass_ug)
        insert into treatment (fragment_id, exposures, note, recorded_by)
        select id, array[]::text[], format('Mass corrected from %s to %s micrograms.', before_ug, mass_ug), 1
        from rewritten
        """,
    )
  })
}

// ## A study's terms

test "the database refuses to change the terms of a study or a technique" {
  with_server(() => {
    _ = add_study(add_lab("Sendai"), add_techniques().probe, 50)
    changes: List<Sql> = [
      "update study set forbids = array[]::text[]",
      "update study set min_ug = 49",
      "update study set exposes = array['air']",
      "update study set loss_ug = 4",
      "update study set pieces = 2",
      "update study set lab_id = 1",
      "update study set technique_id = 1",
      "update study set id = 2",
    ]

    for change in changes { expect is_stopped_by("study_keeps_its_terms", change) }
    expect is_stopped_by("study_is_kept", "delete from study")
    expect is_stopped_by("technique_is_kept", "delete from technique where name = 'imaging'")

    _ = curator().post("/techniques/1/retire", "")
    edits: List<Sql> = [
      "update technique set forbids = array[]::text[]",
      "update technique set exposes = array['air']",
      "update technique set loss_ug = 4",
      "update technique set pieces = 2",
      "update technique set name = 'renamed' where id = 1",
      "update technique set id = 5 where id = 1",
      "update technique set retired = false",
    ]

    for change in edits { expect is_stopped_by("technique_keeps_its_terms", change) }
  })
}

// The probe forbids coating, exposes to air and coating, loses 5 µg and returns one piece.
fn probe_study(forbids: [Str], exposes: [Str], loss_ug: Int, pieces: Int) -> Sql {
  """
    insert into study (lab_id, title, technique_id, status, forbids, min_ug, exposes, loss_ug, pieces)
    select 2, 'By hand', id, 'proposed', {forbids}::text[], 50, {exposes}::text[], {loss_ug}, {pieces}
    from technique where name = 'probe'
    """
}

test "the database refuses a study that asks less or does less than its technique" {
  with_server(() => {
    _ = (add_lab("Sendai"), add_techniques())
    for study in [
      probe_study(["heat"], ["air", "coating"], 5, 1),
      probe_study(["coating"], ["air"], 5, 1),
      probe_study(["coating"], ["air", "coating"], 4, 1),
      probe_study(["coating"], ["air", "coating"], 5, 2),
    ] {
      expect is_stopped_by("study_follows_its_technique", study)
    }

    expect refusal_of(probe_study(["coating", "heat"], ["air", "coating"], 5, 1)) is none
  })
}

test "the database refuses a new study of a retired technique, and two on offer under one name" {
  with_server(() => {
    (_, catalog) = (add_lab("Sendai"), add_techniques())
    _ = curator().post("/techniques/{catalog.probe}/retire", "")
    study = probe_study(["coating"], ["air", "coating"], 5, 1)
    expect is_stopped_by("study_has_a_technique_on_offer", study)

    expect refusal_of(technique_with([], [])) is none
    expect is_stopped_by("technique_offered_once", technique_with([], []))
  })
}

test "the database refuses a study that doesn't start as proposed" {
  with_server(() => {
    _ = add_study(add_lab("Sendai"), add_techniques().probe, 50)
    for status in ["completed", "approved", "declined", "withdrawn"] {
      expect is_stopped_by(
        "study_starts_as_proposed",
        """
          insert into study (lab_id, title, technique_id, status, forbids, min_ug, exposes, loss_ug, pieces)
          select lab_id, title, technique_id, {status}, forbids, min_ug, exposes, loss_ug, pieces from study
          """,
      )
    }
  })
}

// ## Values that the program can read

fn grain_with(exposures: Str, mass_ug: Int = 60) -> Sql {
  "insert into fragment (grain, mass_ug, exposures) values ('By hand', {mass_ug}, {exposures}::text::text[])"
}

fn technique_with(forbids: [Str], exposes: [Str], loss_ug: Int = 0, pieces: Int = 1) -> Sql {
  """
    insert into technique (name, forbids, exposes, loss_ug, pieces)
    values ('By hand', {forbids}::text[], {exposes}::text[], {loss_ug}, {pieces})
    """
}

test "the database refuses a value that the program couldn't read" {
  with_server(() => {
    lend_until(:planned)
    for exposures in [`{sunshine}`, `{air,Air}`, `{air,null}`, `{{air},{heat}}`] {
      expect is_stopped_by("fragment_is_readable", grain_with(exposures))
    }

    writes: List<(Str, Sql)> = [
      ("fragment", "update fragment set exposures = array['sunshine']"),
      ("fragment", grain_with(`{}`, max_mass_ug + 1)),
      (
        "treatment",
        """
          insert into treatment (fragment_id, exposures, note, recorded_by)
          values (1, array['sunshine'], '', 1)
          """,
      ),
      ("technique", technique_with(["sunshine"], [])),
      ("technique", technique_with([], ["sunshine"])),
      ("technique", technique_with([], [], loss_ug: max_mass_ug + 1)),
      ("technique", technique_with([], [], pieces: max_pieces + 1)),
      ("study", probe_study(["coating", "sunshine"], ["air", "coating"], 5, 1)),
      ("study", "update study set min_ug = {max_mass_ug + 1}"),
      ("study", "update study set status = 'paused'"),
      ("plan", "update plan set status = 'paused'"),
      ("plan_step", "update plan_step set exposures = array['sunshine']"),
      ("plan_step", "update plan_step set mass_ug = 0"),
      ("plan_step", "update plan_step set untouched_spent_ug = -1"),
      ("plan_tolerance", "update plan set chip_margin_percent = 101"),
      ("plan_tolerance", "update plan set chip_loss_ug = -1"),
      ("plan_step_chip", "update plan_step set chip = 0"),
      ("plan_step_chip", "update plan_step set chip = 0, chip_ug = 0"),
      ("plan_step_chip", "update plan_step set chip = 100, chip_ug = 1"),
      ("loan_chip", "update loan set chip = -1"),
      ("account", "update account set role = 'guest'"),
    ]

    for (name, write) in writes { expect is_stopped_by("{name}_is_readable", write) }
    expect curator().get("/inventory").int_at("untouched_ug") == 60
  })
}

test "the database takes every exposure that the program knows, and its largest numbers" {
  with_server(() => {
    (lab, names) = (add_lab("Sendai"), json.encode(Exposure.all))
    _ = add_grain("A0001", max_mass_ug, names)
    expect expose_in_vault(1, names).status() == 201

    every_name: List<Text> = Exposure.all.map(exposure => exposure.name)
    technique = TechniqueTerms {
      name: "everything",
      forbids: every_name,
      exposes: every_name,
      loss_ug: max_mass_ug - 1,
      pieces: max_pieces,
    }

    study = add_study(lab, add_technique(technique), max_mass_ug)
    plan = draft([(add_grain("A0002", max_mass_ug), [study])])
    expect plan.int_at("untouched_spent_ug") == max_mass_ug
  })
}
