// Who is calling, and which rows they may reach. A statement takes each table from one of these
// functions, so a handler can't forget whose rows they are.

import error
import json { Json }
import keys
import sql { Row }
import server/auth
import server/db { Tx }
import server/http { MaybeStaff, SignedIn, Staff }
import server/row_ids { Id }
import server/tables
import server/verbs

// ## Callers

// Whose token a request came with. The admin's isn't stored, so it has no hash.
pub type Bearer { account_id: Int, token_hash: [u8; 32]? }
pub type Router = http.Router<Bearer>

// A handler takes one of these two. Its token may have been replaced since `sign_in` saw it, so
// each is looked up again in the handler's own transaction.
pub check Curator { pub account_id: Int, staff: Staff<Bearer> }
pub check User { pub account_id: Int, pub is_curator: Bool }  // A curator or a lab.

pub Curator is verbs.Caller<Bearer> {
  checks = ["current token"]
  fn admit(take by: Staff<Bearer>, _given: (), edit tx: Tx) -> Curator {
    check_token(edit tx, http.caller_of_staff(by))
    Curator { account_id: by.id.account_id, staff: by }
  }
}

pub User is verbs.Caller<Bearer> {
  checks = ["current token"]
  fn admit(take by: MaybeStaff<Bearer>, _given: (), edit tx: Tx) -> User {
    check_token(edit tx, by.caller)
    User { account_id: by.caller.id.account_id, is_curator: by.staff is not none }
  }
}

fn check_token(edit tx: Tx, caller: SignedIn<Bearer>) {
  hash = caller.id.token_hash else return
  own_row = Accounts.readable(caller.owner())
  if tx.one<Int>("select id from {own_row} where token_hash = {hash}") is none {
    fail error.new(401, code: "token_replaced")
  }
}

// In order of rank, since the library knows a role by its number.
pub type Role = lab | curator
pub Role is Json
pub Role is Row

// The first migration adds this account, which is a curator.
pub const admin_id = 1

data TokenOwner is Row { id: Int, role: Role }

// The admin's token is a setting. Every other is stored, as its hash.
pub fn sign_in(request: http.SignInRequest, admin_token: keys.Key) -> auth.SignIn<Bearer> {
  proof = auth.verify_key("ADMIN_TOKEN", request.bearer(), admin_token) catch e {
    return auth.key_unavailable(e)
  }

  if proof is not none {
    return auth.by_proof_lookup_with_id(
      proof,
      _ => :found(Bearer { account_id: admin_id, token_hash: none }, Int(Role.curator)),
      bearer => "{bearer.account_id}",
    )
  }

  auth.by_hash_with_id(
    request.bearer(),
    hash => {
      owner = Accounts.whole().find_by_token<TokenOwner>("token_hash", hash) else return :unknown
      :found(Bearer { account_id: owner.id, token_hash: hash }, Int(owner.role))
    },
    bearer => "{bearer.account_id}",
  )
}

// ## Tables

pub type Accounts {}

Accounts is tables.OfMember {
  name = "account"
  member_column = "id"
}

pub fn accounts(curator: Curator) -> sql.Writable<Accounts, sql.Everyone> {
  Accounts.whole().for_staff(curator.staff)
}

pub type Fragments {}
Fragments is tables.Shared { name = "fragment" }

pub Fragments is row_ids.Table {
  Key = Int
  fn column() -> row_ids.Column { Fragments.whole().ids_in("id") }
}

pub fn fragments() -> sql.Writable<Fragments, sql.Everyone> { Fragments.rows() }

pub type Treatments {}
Treatments is tables.Shared { name = "treatment" }

pub Treatments is row_ids.Table {
  Key = Int
  fn column() -> row_ids.Column { Treatments.whole().ids_in("id") }
}

pub fn treatments() -> sql.Writable<Treatments, sql.Everyone> { Treatments.rows() }

pub type Techniques {}
Techniques is tables.Shared { name = "technique" }

pub Techniques is row_ids.Table {
  Key = Int
  fn column() -> row_ids.Column { Techniques.whole().ids_in("id") }
}

pub fn techniques() -> sql.Rows<Techniques> { Techniques.rows().read_only() }

pub fn techniques_to_edit(_: Curator) -> sql.Writable<Techniques, sql.Everyone> {
  Techniques.rows()
}

pub type Studies {}

Studies is tables.Shared {
  name = "study"
  fixed = ["lab_id", "forbids", "min_ug", "exposes", "loss_ug", "pieces"]
}

pub Studies is row_ids.Table {
  Key = Int
  fn column() -> row_ids.Column { Studies.whole().ids_in("id") }
}

pub fn studies(_: Curator) -> sql.Writable<Studies, sql.Everyone> { Studies.rows() }

// A curator reaches every study, and a lab only its own.
pub fn studies_of(user: User) -> sql.Writable<Studies, sql.Everyone> {
  if user.is_curator { return Studies.rows() }
  Studies.rows().where("lab_id = {user.account_id}")
}

pub type Plans {}
Plans is tables.Shared { name = "plan" }

pub Plans is row_ids.Table {
  Key = Int
  fn column() -> row_ids.Column { Plans.whole().ids_in("id") }
}

pub fn plans(_: Curator) -> sql.Writable<Plans, sql.Everyone> { Plans.rows() }

pub type PlanSteps {}
PlanSteps is tables.Shared { name = "plan_step" }

pub fn plan_steps(_: Curator) -> sql.Writable<PlanSteps, sql.Everyone> { PlanSteps.rows() }

// A loan's column `chain_id` is the id of the fragment that its chain starts from.
pub type Loans {}

Loans is tables.Shared {
  name = "loan"
  fixed = ["study_id", "lab_id"]
}

pub Loans is row_ids.Table {
  Key = Int
  fn column() -> row_ids.Column { Loans.whole().ids_in("id") }
}

pub fn loans(_: Curator) -> sql.Writable<Loans, sql.Everyone> { Loans.rows() }

// A curator reaches every loan, and a lab only its own.
pub fn loans_of(user: User) -> sql.Writable<Loans, sql.Everyone> {
  if user.is_curator { return Loans.rows() }
  Loans.rows().where("lab_id = {user.account_id}")
}

// The end of one lab's loan moves other labs' along, so these two have no caller. package.stet lets
// only loans.stet use them.
pub fn loans_in_chain(
  plan_id: Id<Plans>,
  start_id: Id<Fragments>,
  chip: Int?,
) -> sql.Writable<Loans, sql.Everyone> {
  Loans.rows()
    .where("plan_id = {plan_id} and chain_id = {start_id} and coalesce(chip, -1) = {chip else -1}")
}

pub fn study_of_loan(study_id: Id<Studies>) -> sql.Writable<Studies, sql.Everyone> {
  Studies.rows().where("id = {study_id}")
}

// ## What a plan holds

// Whether `loan` is waiting for its chip to be cut from `fragment`. While any loan is, that
// fragment awaits its cut, and the loan's plan holds it.
pub const awaits_cut: Sql = """
  loan.is_open and loan.chip is not null and loan.chain_id = fragment.id and fragment.loss_ug is null
  """

pub fn loans_awaiting_cut(_: Curator) -> sql.Rows<Loans> {
  Loans.rows().read_only().where("exists (select 1 from {Fragments.rows()} where {awaits_cut})")
}

// The undivided fragments that no loan holds, and that await no cut.
pub fn free_fragments() -> sql.Rows<Fragments> {
  Fragments.rows().read_only().where("""
    loss_ug is null
      and not exists (select 1 from {Loans.rows()} where loan.fragment_id = fragment.id and loan.is_open)
      and not exists (select 1 from {Loans.rows()} where {awaits_cut})
    """)
}
