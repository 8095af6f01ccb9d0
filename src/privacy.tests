// A lab could learn of another's work from a count or a refusal, without ever being shown its rows.
// Each scene here is played with and without a secret, and Nancy has to get the same replies.
import json
import keys
import server/scenarios { Reply, TestClient }
import server/two_worlds
import ./scenes {
  add_grain, add_lab, add_study, add_techniques, curator, deliver, propose, schedule_chain,
  weighing, with_server,
}

with scenarios
with keys.Keys, KeyChecks = scenes.fake_keys()

const filtered_lists: List<Text> = [
  "/studies?status=proposed",
  "/studies?limit=1",
  "/loans?status=received",
  "/loans?fragment_id=1",
  "/loans?limit=1",
]

fn report(lab: TestClient, loan_path: Str, exposure: Str, note: Str) -> Reply {
  body = json.object().put("exposures", [exposure]).text("note", note).finish()
  lab.post("{loan_path}/treatments", body)
}

// two_worlds can't make up a return by itself, so each scene sends one.
fn try_return(lab: TestClient, loan_path: Str) -> Int {
  lab.post("{loan_path}/return", weighing([60], 0)).status()
}

// Ids count up, so the one that Nancy's next study gets does tell her how many there are.
test "a lab can't tell that another has proposed a study" {
  set_time_limit(5m)
  two_worlds.run(with_server, except: ["POST /studies"], scene: worlds => {
    (sendai, nancy, catalog) = (add_lab("Sendai"), add_lab("Nancy"), add_techniques())
    _ = propose(nancy, catalog.imaging, 50)
    _ = worlds.secretly(
      owner: sendai,
      outsiders: [nancy],
      () => propose(sendai, catalog.imaging, 50),
    )
    expect try_return(nancy, "/loans/1") == 404
    worlds.also_get(filtered_lists)
  })
}

test "a lab can't tell what another has proposed, even by proposing the same" {
  set_time_limit(5m)
  two_worlds.run(with_server, worlds => {
    (sendai, nancy, catalog) = (add_lab("Sendai"), add_lab("Nancy"), add_techniques())
    _ = worlds.secretly_either(
      owner: sendai,
      outsiders: [nancy],
      () => propose(sendai, catalog.imaging, 50),
      () => propose(sendai, catalog.probe, 70, ["heat"]),
    )

    _ = propose(nancy, catalog.imaging, 50)
    expect try_return(nancy, "/loans/1") == 404
  })
}

test "a lab can't read the notes of one that had its fragment before it" {
  set_time_limit(5m)
  two_worlds.run(with_server, worlds => {
    (sendai, nancy, catalog) = (add_lab("Sendai"), add_lab("Nancy"), add_techniques())
    study_ids = [sendai, nancy].map(lab => add_study(lab, catalog.imaging, 50))
    paths = schedule_chain(add_grain("A0001", 60), study_ids)
    _ = curator().post("{paths[0]}/shipment", "")
    _ = worlds.secretly_either(
      owner: sendai,
      outsiders: [nancy],
      () => report(sendai, paths[0], "heat", "The van was hot."),
      () => report(sendai, paths[0], "heat", "We left it by the oven."),
    )

    _ = curator().post("{paths[0]}/cancel", "")
    deliver(nancy, paths[1])
    expect try_return(nancy, paths[1]) == 200
    expect nancy.post("/studies/{study_ids[0]}/withdraw", "").status() == 404
    worlds.also_get(filtered_lists)
  })
}

test "a lab whose loan was canceled can't tell what the next does to the fragment" {
  set_time_limit(5m)
  two_worlds.run(with_server, worlds => {
    (sendai, nancy, catalog) = (add_lab("Sendai"), add_lab("Nancy"), add_techniques())
    study_ids = [nancy, sendai].map(lab => add_study(lab, catalog.imaging, 50))
    paths = schedule_chain(add_grain("A0001", 60), study_ids)
    _ = curator().post("{paths[0]}/cancel", "")
    deliver(sendai, paths[1])
    _ = worlds.secretly(
      owner: sendai,
      outsiders: [nancy],
      () => report(sendai, paths[1], "air", "Oops"),
    )
    expect paths.map(path => try_return(nancy, path)) == [409, 404]
    worlds.also_get(filtered_lists)
  })
}
