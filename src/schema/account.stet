// The table `account`, and the rules in force on it.
import server/db

pub const create_account = db.step(
  "create_account",
  """
    create table account (
      id bigserial primary key,
      name text not null,
      role text not null,
      token_hash bytea unique);
    insert into account (name, role) values ('admin', 'curator')
    """,
)

// ## Rules

pub const check_account_values = db.step(
  "check_account_values",
  "alter table account add constraint account_is_readable check (role in ('lab', 'curator'))",
)

// The admin signs in by ADMIN_TOKEN alone, so changing that setting ends all of its access.
pub const check_admin_has_no_stored_token = db.step(
  "check_admin_has_no_stored_token",
  """
    update account set token_hash = null where id = 1;
    alter table account add constraint admin_has_no_stored_token
      check (id <> 1 or token_hash is null)
    """,
)
