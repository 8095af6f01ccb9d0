import keys
import tasks
import server/scenarios
import server/test_db
import ./scenes {
  add_grain, add_lab, add_study, add_technique, curator, imaging, is_conflict, is_stopped_by,
  refusal_of, schedule_chain, with_server,
}

with scenarios
with Keys, keys.KeyChecks = scenes.fake_keys()

test "a curator registers each grain once" {
  with_server(() => {
    body = `{"name":"A0001","mass_ug":900,"exposures":["heat","air","heat"]}`
    expect add_lab("Sendai").post("/grains", body).status() == 403

    grain = curator().post("/grains", body)
    expect grain.status() == 201 and grain.int_at("mass_ug") == 900
    expect grain.json_at("exposures") == `["air","heat"]`
    expect is_conflict(curator().post("/grains", body), "name_taken")
  })
}

test "a grain needs a name, a mass and known exposures" {
  with_server(() => {
    for body in [
      `{"name":"","mass_ug":5}`,
      `{"name":"A","mass_ug":0}`,
      `{"name":"A","mass_ug":1.5}`,
      `{"name":"A","mass_ug":1000000000001}`,
      `{"name":"A","mass_ug":5,"exposures":["sunshine"]}`,
    ] {
      expect curator().post("/grains", body).status() == 400
    }
  })
}

test "pieces inherit their parent's exposures, and account for its mass" {
  with_server(() => {
    grain = add_grain("A0001", 900, `["air"]`)
    _ = add_grain("A0002", 50)
    expect is_conflict(scenes.divide(grain, [600, 290], 9), "unbalanced")
    expect is_conflict(scenes.divide(grain, [600, 290], 11), "unbalanced")
    expect scenes.divide(grain, [900, 0], 0).status() == 400
    expect scenes.divide(grain, [901], -1).status() == 400
    expect scenes.divide(999, [900], 0).status() == 404

    pieces = scenes.divide(grain, [600, 290], 10)
    expect pieces.int_at("pieces.0.mass_ug") == 600 and pieces.int_at("pieces.1.mass_ug") == 290
    expect pieces.json_at("pieces.1.exposures") == `["air","split"]`
    expect pieces.int_at("pieces.1.parent_id") == grain
    expect curator().get("/fragments/{grain}").int_at("loss_ug") == 10
    expect curator().get("/fragments?grain=A0001").int_at("items.size") == 3
    expect curator().get("/fragments?divided=false").int_at("items.size") == 3
    expect curator().get("/fragments?divided=true").int_at("items.size") == 1
  })
}

test "one piece isn't a split, and no pieces is a total loss" {
  with_server(() => {
    lighter = scenes.divide(add_grain("A0001", 900), [899], 1)
    expect lighter.json_at("pieces.0.exposures") == "[]"
    expect scenes.divide(lighter.int_at("pieces.0.id"), [], 899).int_at("pieces.size") == 0
    expect is_conflict(scenes.divide(lighter.int_at("pieces.0.id"), [899], 0), "divided")
  })
}

test "a division is refused as unknown or held, then for too many pieces, and then as divided" {
  with_server(() => {
    (grain, too_many) = (add_grain("A0001", 1001), List.filled(1001, 1))
    path = schedule_chain(grain, [add_study(add_lab("Sendai"), add_technique(imaging), 50)])[0]
    expect scenes.divide(999, too_many, 0).status() == 404
    expect is_conflict(scenes.divide(grain, too_many, 0), "fragment_unavailable")

    _ = curator().post("{path}/cancel", "")
    expect scenes.divide(grain, too_many, 0).status() == 400

    expect scenes.divide(grain, [1001], 0).status() == 201
    expect scenes.divide(grain, too_many, 0).status() == 400
    expect is_conflict(scenes.divide(grain, [1001], 0), "divided")
  })
}

test "when two curators divide a fragment at once, only one does" {
  with_server(() => {
    grain = add_grain("A0001", 900)
    answers = tasks.map_index(2, i => scenes.divide(grain, [400 + i, 500 - i], 0).status())
    expect answers.sorted() == [201, 409]
    expect curator().get("/fragments").int_at("items.size") == 3
  })
}

test "the database refuses a write that loses mass or an exposure" {
  with_server(() => {
    _ = scenes.divide(add_grain("A0001", 900, `["air"]`), [600, 290], 10)
    lone = add_grain("A0002", 50, `["air"]`)
    expect is_stopped_by("mass_balances", "update fragment set loss_ug = 1 where id = {lone}")
    expect is_stopped_by(
      "mass_balances",
      """
        insert into fragment (grain, parent_id, mass_ug, exposures)
        values ('A0001', 1, 5, array['air'])
        """,
    )
    expect is_stopped_by(
      "exposures_are_inherited",
      "update fragment set exposures = array['air', 'heat'] where id = 1",
    )
    expect is_stopped_by(
      "fragment_keeps_its_history",
      "update fragment set exposures = array['heat'] where id = {lone}",
    )
    expect is_stopped_by(
      "correction_is_noted",
      "update fragment set mass_ug = 51 where id = {lone}",
    )
    expect is_stopped_by("fragment_is_kept", "delete from fragment where id = {lone}")
  })
}

// Halves fragment 1, and gives the second half these exposures.
fn halve_with(exposures: [Str]) -> Sql {
  """
    with weighed as (update fragment set loss_ug = 0)
    insert into fragment (grain, parent_id, mass_ug, exposures)
    values ('A0001', 1, 30, array['split']), ('A0001', 1, 30, {exposures}::text[])
    """
}

test "the database refuses a division that doesn't mark its pieces as split" {
  with_server(() => {
    _ = add_grain("A0001", 60)
    expect is_stopped_by("several_pieces_are_split", halve_with([]))
    expect refusal_of(halve_with(["split"])) is none
    expect is_stopped_by(
      "fragment_starts_whole",
      "insert into fragment (grain, mass_ug, exposures, loss_ug) values ('A0002', 5, array['air'], 5)",
    )
  })
}

// A transaction that runs for long keeps losing to shorter ones, and in the end it's refused.
test "dividing and exposing take as many statements for many fragments as for a few" {
  with_server(() => {
    counts = [2, 40].map(size => {
      id = Id<Fragments>(add_grain("In {size}", size))
      with db.Pool = db.new_pool(), db.Db = test_db.of_scene() {
        before = db.Db.tx_queue.calls.size + db.Db.tx_execute.calls.size
        db.transaction(tx => {
          _ = divide(edit tx, error.found(find(edit tx, id)), Weighing {
            pieces_ug: List.filled(size, 1),
            loss_ug: 0,
          })

          expose(edit tx, id, [:air])
        })

        db.Db.tx_queue.calls.size + db.Db.tx_execute.calls.size - before
      }
    })

    expect counts[0] > 0 and counts[1] == counts[0]
  })
}
