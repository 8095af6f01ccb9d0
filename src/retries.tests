// Sends a write while the server, the database or the network between them fails, and then again.
import json { Json }
import keys
import tasks
import server/scenarios { Reply }
import ./readings { notes_on, statuses, undivided_masses }
import ./scenes {
  TechniqueTerms, Written, add_grain, add_lab, add_study, add_technique, add_techniques, adopt,
  correct, corrected_return, curator, cut_report, deliver, draft, draft_chips, is_conflict,
  schedule_chain, weighing, with_server,
}

with scenarios
with keys.Keys, KeyChecks = scenes.fake_keys()

fn post_with_key(path: Str, body: Str = "") -> Reply {
  curator().with_header("idempotency-key", "only-once").post(path, body)
}

// `state` has to be `before` or `after` whatever fails, and `after` once the write is acknowledged.
// Returns the reply to the second try.
fn post_twice(
  path: Str,
  body: Str,
  state: fn() -> Text fails json.Error,
  before: Str,
  after: Str,
) -> Reply {
  first = simulate(() => post_with_key(path, body))
  is_acknowledged = first.end is :status(200) | :status(201)
  between = state()
  expect between == after or (between == before and not is_acknowledged)

  second = post_with_key(path, body)
  if is_acknowledged { expect second.body == first.body }
  expect state() == after
  second
}

fn all_statuses() -> Text {
  ["/plans", "/studies", "/loans"].map(path => statuses(path)).join("; ")
}

// Returns the ids of two studies that leave a grain as it was.
fn add_two_studies() -> List<Int> {
  (lab, technique) = (add_lab("Sendai"), add_technique(TechniqueTerms { name: "weighing" }))
  List.filled_by(2, _ => add_study(lab, technique, 50))
}

test "an adoption that's sent again makes one set of loans, whatever failed the first time" {
  set_time_limit(5m)
  with_server(() => {
    _ = draft([(add_grain("A0001", 60), add_two_studies())])
    adopted = post_twice(
      "/plans/1/adopt",
      "",
      all_statuses,
      before: "draft; approved, approved; ",
      after: "adopted; scheduled, scheduled; planned on 1, planned",
    )

    expect adopted.status() == 200 and adopted.int_at("steps.size") == 2
  })
}

test "a cancellation that's sent again hands the material on once, whatever failed the first time" {
  set_time_limit(5m)
  with_server(() => {
    paths = schedule_chain(add_grain("A0001", 60), add_two_studies())
    canceled = post_twice(
      "{paths[0]}/cancel",
      "",
      all_statuses,
      before: "adopted; scheduled, scheduled; planned on 1, planned",
      after: "adopted; approved, scheduled; canceled, planned on 1",
    )

    expect canceled.status() == 200 and canceled.text_at("status") == "canceled"
  })
}

test "a division that's sent again makes one set of pieces, whatever failed the first time" {
  set_time_limit(5m)
  with_server(() => {
    divided = post_twice(
      "/fragments/{add_grain("A0001", 60)}/division",
      weighing([30, 25], 5),
      undivided_masses,
      before: "[60], lost 0",
      after: "[30, 25], lost 5",
    )

    expect divided.status() == 201
    expect divided.json_at("pieces") == curator().get("/fragments?divided=false").json_at("items")
  })
}

test "a correction that's sent again is recorded once, whatever failed the first time" {
  set_time_limit(5m)
  with_server(() => {
    path = "/fragments/{add_grain("A0001", 600)}"
    corrected = post_twice(
      "{path}/correction",
      `{"mass_ug":60}`,
      () => "{undivided_masses()}; {notes_on(1).size} noted",
      before: "[600], lost 0; 0 noted",
      after: "[60], lost 0; 1 noted",
    )

    expect corrected.status() == 200 and corrected.int_at("mass_ug") == 60

    // A repeat that arrives late doesn't undo a later correction.
    _ = correct(1, 65)
    expect post_with_key("{path}/correction", `{"mass_ug":60}`).body == corrected.body
    expect undivided_masses() == "[65], lost 0"
  })
}

test "a return that's sent again counts once, whatever failed the first time" {
  set_time_limit(5m)
  with_server(() => {
    lab = add_lab("Sendai")
    path = schedule_chain(add_grain("A0001", 60), [add_study(lab, add_techniques().probe, 50)])[0]
    deliver(lab, path)

    keyed = lab.with_header("idempotency-key", "return-1")
    _ = simulate(() => keyed.post("{path}/return", weighing([30, 25], 5)))
    expect keyed.post("{path}/return", weighing([30, 25], 5)).int_at("pieces.size") == 2
    expect curator().get("/fragments").int_at("items.size") == 3
    expect lab.get("{path}/treatments").int_at("items.size") == 1
  })
}

test "a return and its correction are both done once or not at all, whatever failed the first time" {
  set_time_limit(5m)
  with_server(() => {
    path = schedule_chain(add_grain("A0001", 60), add_two_studies())[0]
    deliver(curator(), path)
    returned = post_twice(
      "{path}/return",
      corrected_return([595], 5, 600),
      () => "{statuses("/loans")}; {undivided_masses()}; {notes_on(1).size} noted",
      before: "received on 1, planned; [60], lost 0; 0 noted",
      after: "returned on 1, canceled; [595], lost 5; 1 noted",
    )

    expect returned.status() == 200 and returned.int_at("loan.fragment.mass_ug") == 600
  })
}

test "a cut that's sent again makes one set of chips, whatever failed the first time" {
  set_time_limit(5m)
  with_server(() => {
    fragment_id = add_grain("A0001", 200)
    chains = add_two_studies().map(id => Written { fragment_id, chip_ug: 50, study_ids: [id] })
    _ = adopt(draft_chips(chains))

    // A try that's rolled back uses up ids, so this goes by the mass that each loan holds.
    made = post_twice(
      "/fragments/{fragment_id}/cut",
      cut_report([none, 55], [140], 5),
      () => "{statuses("/studies")}; {undivided_masses()}; {statuses("/loans", on: "mass_ug")}",
      before: "scheduled, scheduled; [200], lost 0; planned, planned",
      after: "approved, scheduled; [55, 140], lost 5; canceled, planned on 55",
    )

    expect made.status() == 201 and made.int_at("pieces.size") == 2
    expect statuses("/loans") == "canceled, planned on {made.int_at("pieces.0.id")}"
  })
}

test "a cancellation that races the first try of itself is done once" {
  with_server(() => {
    path = "{schedule_chain(add_grain("A0001", 60), add_two_studies())[0]}/cancel"
    replies = simulate(only: [], () => tasks.map_index(2, _ => post_with_key(path)))
    expect replies.all(reply => reply.status() == 200 and reply.body == replies[0].body)
    expect is_conflict(curator().post(path, ""), "wrong_status")  // This one has no key.
    expect all_statuses() == "adopted; approved, scheduled; canceled, planned on 1"
  })
}
