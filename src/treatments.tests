import keys
import tasks
import server/scenarios
import ./readings { exposures_of }
import ./scenes { add_grain, curator, divide, expose_in_vault, is_stopped_by, with_server }

with scenarios
with keys.Keys, KeyChecks = scenes.fake_keys()

test "an exposure reaches all that came of a fragment, and nothing else" {
  with_server(() => {
    grain = add_grain("A0001", 900)
    halves = divide(grain, [600, 300], 0)
    (large, small) = (halves.int_at("pieces.0.id"), halves.int_at("pieces.1.id"))
    crumb = divide(large, [590], 10).int_at("pieces.0.id")

    expect expose_in_vault(large, `["heat"]`).status() == 201
    expect exposures_of(crumb) == `["heat","split"]`
    expect exposures_of(small) == `["split"]` and exposures_of(grain) == "[]"

    expect expose_in_vault(grain, `["air"]`).status() == 201
    expect exposures_of(crumb) == `["air","heat","split"]`
    expect exposures_of(small) == `["air","split"]`

    expect curator().get("/fragments/{crumb}/treatments").int_at("items.size") == 2
    expect curator().get("/fragments/{small}/treatments").int_at("items.size") == 1
    expect curator().get("/fragments/999/treatments").status() == 404
    expect expose_in_vault(999, `["air"]`).status() == 404
  })
}

test "the pieces of a fragment that's divided as it's exposed still inherit the exposure" {
  with_server(() => {
    grain = add_grain("A0001", 900)
    replies = tasks.map_index(3, i => match i {
      0 => divide(grain, [600, 300], 0)
      1 => expose_in_vault(grain, `["air"]`)
      else => expose_in_vault(grain, `["heat"]`)
    })

    expect replies.all(reply => reply.status() == 201)
    expect exposures_of(replies[0].int_at("pieces.1.id")) == `["air","heat","split"]`
  })
}

test "the database refuses to alter a treatment, or to save one that had no effect" {
  with_server(() => {
    _ = expose_in_vault(add_grain("A0001", 900), `["air"]`)
    expect is_stopped_by("treatment_is_final", "update treatment set note = 'never happened'")
    expect is_stopped_by("treatment_is_kept", "delete from treatment")
    expect is_stopped_by(
      "treatment_is_applied",
      """
        insert into treatment (fragment_id, exposures, note, recorded_by)
        values (1, array['heat'], '', 1)
        """,
    )
  })
}
