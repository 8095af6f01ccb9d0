import keys
import server/scenarios
import ./scenes { add_lab, curator, is_conflict, with_server }

with scenarios
with Keys, keys.KeyChecks = scenes.fake_keys()

test "a curator registers each grain once" {
  with_server(() => {
    body = `{"name":"A0001","mass_ug":900,"exposures":["heat","air","heat"]}`
    expect add_lab("Sendai").post("/grains", body).status() == 403

    grain = curator().post("/grains", body)
    expect grain.status() == 201 and grain.int_at("mass_ug") == 900
    expect grain.json_at("exposures") == `["air","heat"]`
    expect is_conflict(curator().post("/grains", body), "name_taken")
  })
}

test "a grain needs a name, a mass and known exposures" {
  with_server(() => {
    for body in [
      `{"name":"","mass_ug":5}`,
      `{"name":"A","mass_ug":0}`,
      `{"name":"A","mass_ug":1.5}`,
      `{"name":"A","mass_ug":1000000000001}`,
      `{"name":"A","mass_ug":5,"exposures":["sunshine"]}`,
    ] {
      expect curator().post("/grains", body).status() == 400
    }
  })
}
