// Steps that the scenes share. A scene runs the real server beside an empty database, on a
// simulated network and clock.
import json { Json }
import keys { FakeKeys }
import sql
import server/db { Db, Schema }
import server/scenarios { Reply, TestClient, as_user }
import server/test_db
import ./database
import ./main

const admin_token: Str = "the admin's token for tests"

// The test database accepts any client, so its password is empty.
pub fn fake_keys() -> FakeKeys {
  FakeKeys.with_keys([("DATABASE_URL", "".bytes), ("ADMIN_TOKEN", admin_token.bytes)])
}

pub fn with_server(scene: fn()) { test_db.run(main.main, database.Migrations.steps, scene) }

fn with_token(name: Str, token: Str) -> TestClient {
  as_user(name).with_header("authorization", "Bearer {token}")
}

pub fn curator() -> TestClient { with_token("curator", admin_token) }

pub fn add_account(name: Str, role: Str) -> Int {
  curator()
    .post("/accounts", json.object().text("name", name).text("role", role).finish())
    .int_at("id")
}

pub fn with_new_token(name: Str, account_id: Int) -> TestClient {
  with_token(name, curator().post("/accounts/{account_id}/token", "").text_at("token"))
}

pub fn add_lab(name: Str) -> TestClient { with_new_token(name, add_account(name, "lab")) }

pub fn is_conflict(reply: Reply, code: Str) -> Bool {
  reply.status() == 409 and reply.text_at("code") == code
}

// Returns the id of a new grain's first fragment.
pub fn add_grain(name: Str, mass_ug: Int, exposures: Str = "[]") -> Int {
  body = "\{\"name\":\"{name}\",\"mass_ug\":{mass_ug},\"exposures\":{exposures}}"
  curator().post("/grains", body).int_at("id")
}

pub fn weighing(pieces_ug: [Int], loss_ug: Int) -> Text {
  json.object().put("pieces_ug", pieces_ug).int("loss_ug", loss_ug).finish()
}

pub fn divide(fragment_id: Int, pieces_ug: [Int], loss_ug: Int) -> Reply {
  curator().post("/fragments/{fragment_id}/division", weighing(pieces_ug, loss_ug))
}

pub fn cut_report(chips_ug: [Int?], rest_ug: [Int], loss_ug: Int) -> Text {
  json.object().put("chips_ug", chips_ug).put("rest_ug", rest_ug).int("loss_ug", loss_ug).finish()
}

pub fn cut(fragment_id: Int, chips_ug: [Int?], rest_ug: [Int], loss_ug: Int) -> Reply {
  curator().post("/fragments/{fragment_id}/cut", cut_report(chips_ug, rest_ug, loss_ug))
}

pub fn correct(fragment_id: Int, mass_ug: Int, by: TestClient = curator()) -> Reply {
  by.post("/fragments/{fragment_id}/correction", json.object().int("mass_ug", mass_ug).finish())
}

// Sends a statement past the routes, as another program might, and returns why it was refused.
pub fn refusal_of(statement: Sql) -> Text? {
  with db.Pool = db.new_pool(), Db = test_db.of_scene() {
    _ = db.execute(db.unchecked(statement)) catch e { return "{e.detail()}" }
  }

  none
}

pub fn is_stopped_by(rule: Str, statement: Sql) -> Bool {
  refusal_of(statement) is some(why) and why.contains(rule)
}

pub fn expose_in_vault(fragment_id: Int, exposures: Str) -> Reply {
  curator().post("/fragments/{fragment_id}/treatments", "\{\"exposures\":{exposures}}")
}

// What a curator registers. With these defaults it's gentle, and forbids nothing.
pub data TechniqueTerms is Json {
  name: Text,
  forbids: List<Text> = [],
  exposes: List<Text> = [],
  loss_ug: Int = 0,
  pieces: Int = 1,
}

pub const imaging = TechniqueTerms { name: "imaging", forbids: ["air"] }
pub const digestion = TechniqueTerms { name: "digestion", pieces: 0 }

pub fn register(technique: TechniqueTerms, by: TestClient = curator()) -> Reply {
  by.post("/techniques", json.encode(technique))
}

pub fn add_technique(technique: TechniqueTerms) -> Int { register(technique).int_at("id") }

pub data Catalog { imaging: Int, probe: Int, splitting: Int, digestion: Int }

// Adds a technique of each kind: one is gentle, one alters, one splits and one consumes.
pub fn add_techniques() -> Catalog {
  probe = TechniqueTerms {
    name: "probe",
    forbids: ["coating"],
    exposes: ["air", "coating"],
    loss_ug: 5,
  }

  Catalog {
    imaging: add_technique(TechniqueTerms { ..imaging, forbids: ["air", "coating"] }),
    probe: add_technique(probe),
    splitting: add_technique(TechniqueTerms { name: "splitting", loss_ug: 10, pieces: 2 }),
    digestion: add_technique(TechniqueTerms {
      ..digestion,
      forbids: ["resin"],
      exposes: ["water"],
    }),
  }
}

pub fn propose(lab: TestClient, technique_id: Int, min_ug: Int, also_forbids: [Str] = []) -> Reply {
  body = json.object()
    .text("title", "A study by {lab.name}")
    .int("technique_id", technique_id)
    .int("min_ug", min_ug)
    .put("also_forbids", also_forbids)

  lab.post("/studies", body.finish())
}

// Returns the id of a study that has been approved.
pub fn add_study(lab: TestClient, technique_id: Int, min_ug: Int, also_forbids: [Str] = []) -> Int {
  id = propose(lab, technique_id, min_ug, also_forbids).int_at("id")
  curator().post("/studies/{id}/approve", "").int_at("id")
}

pub fn draft(chains: [(Int, List<Int>)]) -> Reply {
  written = chains.map(((fragment_id, study_ids)) => {
    json.object().int("fragment_id", fragment_id).put("study_ids", study_ids).finish()
  })

  curator().post("/plans", "\{\"name\":\"By hand\",\"chains\":[{written.join(",")}]}")
}

// A chain of a written plan, which takes its fragment whole if it has no `chip_ug`.
pub data Written is Json { fragment_id: Int, chip_ug: Int? = none, study_ids: List<Int> }

// Each chip may be 20% heavier than planned.
pub fn draft_chips(chains: [Written], chip_loss_ug: Int = 5) -> Reply {
  body = json.object().text("name", "Chips").int("chip_loss_ug", chip_loss_ug).put("chains", chains)
  curator().post("/plans", body.finish())
}

pub fn suggest(wishes: Str = `{"name":"Suggested"}`) -> Reply {
  curator().post("/plans/suggested", wishes)
}

pub fn adopt(plan: Reply) -> Reply { curator().post("/plans/{plan.int_at("id")}/adopt", "") }

// Adopts a plan of one chain, and returns the path of each study's loan.
pub fn schedule_chain(fragment_id: Int, study_ids: [Int]) -> List<Text> {
  plan_id = adopt(draft([(fragment_id, copy study_ids)])).int_at("id")
  listed = curator().get("/loans?plan_id={plan_id}")
  List.filled_by(study_ids.size, at => "/loans/{listed.int_at("items.{at}.id")}")
}

// Ships a loan, and has its lab receive it.
pub fn deliver(lab: TestClient, loan_path: Str) {
  expect curator().post("{loan_path}/shipment", "").status() == 200
  expect lab.post("{loan_path}/receipt", "").status() == 200
}

// The body of a return that also corrects its fragment's mass.
pub fn corrected_return(
  pieces_ug: [Int],
  loss_ug: Int,
  mass_ug: Int,
  study_ran: Bool = true,
) -> Text {
  json.object()
    .put("pieces_ug", pieces_ug)
    .int("loss_ug", loss_ug)
    .put("study_ran", study_ran)
    .int("corrected_mass_ug", mass_ug)
    .finish()
}
