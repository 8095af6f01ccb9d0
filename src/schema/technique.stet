// The table `technique`, and the rules in force on it.
import server/db
import server/db_rules

// The next step drops this `unique`.
pub const create_technique = db.step(
  "create_technique",
  """
    create table technique (
      id bigserial primary key,
      name text not null unique,
      forbids text[] not null,
      exposes text[] not null,
      loss_ug bigint not null check (loss_ug >= 0),
      pieces bigint not null check (pieces >= 0))
    """,
)

// Only the techniques on offer need different names. An older build would offer a retired
// technique, and couldn't register any.
pub const add_technique_retired = db.step(
  "add_technique_retired",
  """
    alter table technique
      add column retired boolean not null default false,
      drop constraint technique_name_key;
    create unique index technique_offered_once on technique (name) where not retired
    """,
).block_rollback()

// ## Rules

pub const check_technique_values = db.step(
  "check_technique_values",
  """
    alter table technique add constraint technique_is_readable check (
      are_exposures(forbids) and are_exposures(exposes)
        and loss_ug <= 1000000000000 and pieces <= 1000)
    """,
)

// The only change to a technique is to retire it, which is for good.
pub const technique_keeps_its_terms = db_rules.on_update(
  "technique_keeps_its_terms",
  "technique",
  """
    (new.id, new.name, new.forbids) = (old.id, old.name, old.forbids)
      and (new.exposes, new.loss_ug, new.pieces) = (old.exposes, old.loss_ug, old.pieces)
      and (new.retired or not old.retired)
    """,
)

pub const technique_is_kept = db_rules.on_delete("technique_is_kept", "technique", "false")
