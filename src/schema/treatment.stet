// The table `treatment`, and the rules in force on it.
import server/db
import server/db_rules

pub const create_treatment = db.step(
  "create_treatment",
  """
    create table treatment (
      id bigserial primary key,
      fragment_id bigint not null references fragment,
      exposures text[] not null,
      note text not null,
      recorded_by bigint not null references account,
      recorded_at timestamptz not null default now());
    create index treatment_by_fragment on treatment (fragment_id, id)
    """,
)

pub const add_treatment_loan =
  db.step("add_treatment_loan", "alter table treatment add column loan_id bigint references loan")

// ## Rules

pub const check_treatment_values = db.step(
  "check_treatment_values",
  """
    alter table treatment add constraint treatment_is_readable check (are_exposures(exposures))
    """,
)

pub const treatment_is_applied = db_rules.on_insert(
  "treatment_is_applied",
  "treatment",
  "exists (select 1 from fragment where id = new.fragment_id and exposures @> new.exposures)",
)

pub const treatment_is_final = db_rules.on_update("treatment_is_final", "treatment", "false")

pub const treatment_is_kept = db_rules.on_delete("treatment_is_kept", "treatment", "false")
