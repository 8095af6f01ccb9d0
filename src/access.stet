// Who is calling, and which rows they may reach. A statement takes each table from one of these
// functions, so a handler can't forget whose rows they are.

import json { Json }
import keys
import sql { Row }
import server/auth
import server/http { MaybeStaff, SignedIn, Staff }
import server/row_ids { Id }
import server/tables

// ## Callers

pub type Curator = Staff<Text>
pub type User = MaybeStaff<Text>  // A curator or a lab.

// In order of rank, since the library knows a role by its number.
pub type Role = lab | curator
pub Role is Json
pub Role is Row

// The first migration adds this account, which is a curator.
pub const admin_id = 1

data TokenOwner is Row { id: Int, role: Role }

// The admin's token is a setting. Every other is stored, as its hash.
pub fn sign_in(request: http.SignInRequest, admin_token: keys.Key) -> auth.SignIn<Text> {
  proof = auth.verify_key("ADMIN_TOKEN", request.bearer(), admin_token) catch e {
    return auth.key_unavailable(e)
  }

  if proof is not none {
    return auth.by_proof_lookup(proof, _ => :found("{admin_id}", Int(Role.curator)))
  }

  auth.by_hash(request.bearer(), hash => {
    owner = Accounts.whole().find_by_token<TokenOwner>("token_hash", hash) else return :unknown
    :found("{owner.id}", Int(owner.role))
  })
}

pub fn account_id(caller: SignedIn<Text>) -> Int {
  caller.id.to_int() else panic("sign_in only returns the ids of accounts")
}

// ## Tables

pub type Accounts {}

Accounts is tables.OfMember {
  name = "account"
  member_column = "id"
}

pub fn accounts(curator: Curator) -> sql.Writable<Accounts, sql.Everyone> {
  Accounts.whole().for_staff(curator)
}

pub type Fragments {}
Fragments is tables.Shared { name = "fragment" }

pub Fragments is row_ids.Table {
  Key = Int
  fn column() -> row_ids.Column { Fragments.whole().ids_in("id") }
}

pub fn fragments() -> sql.Writable<Fragments, sql.Everyone> { Fragments.rows() }

pub type Treatments {}
Treatments is tables.Shared { name = "treatment" }

pub Treatments is row_ids.Table {
  Key = Int
  fn column() -> row_ids.Column { Treatments.whole().ids_in("id") }
}

pub fn treatments() -> sql.Writable<Treatments, sql.Everyone> { Treatments.rows() }

pub type Techniques {}
Techniques is tables.Shared { name = "technique" }

pub Techniques is row_ids.Table {
  Key = Int
  fn column() -> row_ids.Column { Techniques.whole().ids_in("id") }
}

pub fn techniques() -> sql.Rows<Techniques> { Techniques.rows().read_only() }

pub fn techniques_to_edit(_: Curator) -> sql.Writable<Techniques, sql.Everyone> {
  Techniques.rows()
}

pub type Studies {}

Studies is tables.Shared {
  name = "study"
  fixed = ["lab_id", "forbids", "min_ug", "exposes", "loss_ug", "pieces"]
}

pub Studies is row_ids.Table {
  Key = Int
  fn column() -> row_ids.Column { Studies.whole().ids_in("id") }
}

pub fn studies(_: Curator) -> sql.Writable<Studies, sql.Everyone> { Studies.rows() }

// A curator reaches every study, and a lab only its own.
pub fn studies_of(user: User) -> sql.Writable<Studies, sql.Everyone> {
  if user.staff is not none { return Studies.rows() }
  Studies.rows().where("lab_id = {account_id(user.caller)}")
}

pub type Plans {}
Plans is tables.Shared { name = "plan" }

pub Plans is row_ids.Table {
  Key = Int
  fn column() -> row_ids.Column { Plans.whole().ids_in("id") }
}

pub fn plans(_: Curator) -> sql.Writable<Plans, sql.Everyone> { Plans.rows() }

pub type PlanSteps {}
PlanSteps is tables.Shared { name = "plan_step" }

pub fn plan_steps(_: Curator) -> sql.Writable<PlanSteps, sql.Everyone> { PlanSteps.rows() }

pub type Loans {}

Loans is tables.Shared {
  name = "loan"
  fixed = ["study_id", "lab_id"]
}

pub Loans is row_ids.Table {
  Key = Int
  fn column() -> row_ids.Column { Loans.whole().ids_in("id") }
}

pub fn loans(_: Curator) -> sql.Writable<Loans, sql.Everyone> { Loans.rows() }

// A curator reaches every loan, and a lab only its own.
pub fn loans_of(user: User) -> sql.Writable<Loans, sql.Everyone> {
  if user.staff is not none { return Loans.rows() }
  Loans.rows().where("lab_id = {account_id(user.caller)}")
}

// The end of one lab's loan moves other labs' along, so these two have no caller. package.stet lets
// only loans.stet use them.
pub fn loans_in_chain(
  plan_id: Id<Plans>,
  chain_id: Id<Fragments>,
) -> sql.Writable<Loans, sql.Everyone> {
  Loans.rows().where("plan_id = {plan_id} and chain_id = {chain_id}")
}

pub fn study_of_loan(study_id: Id<Studies>) -> sql.Writable<Studies, sql.Everyone> {
  Studies.rows().where("id = {study_id}")
}

// The fragments that are in one piece, and that no loan holds.
pub fn free_fragments() -> sql.Rows<Fragments> {
  Fragments.rows().read_only().where("""
    loss_ug is null
      and not exists (select 1 from {Loans.rows()} where loan.fragment_id = fragment.id and loan.is_open)
    """)
}
