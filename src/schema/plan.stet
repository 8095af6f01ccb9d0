// The tables `plan` and `plan_step`, and the rules in force on them.
import server/db

// `add_plan_step_chip` replaces the primary key of `plan_step` with `step_placed_once`.
pub const create_plan = db.step(
  "create_plan",
  """
    create table plan (
      id bigserial primary key,
      name text not null,
      status text not null,
      studies_served bigint not null,
      fragments_used bigint not null,
      untouched_spent_ug bigint not null,
      unplaced_study_ids bigint[] not null);
    create table plan_step (
      plan_id bigint not null references plan on delete cascade,
      fragment_id bigint not null references fragment,
      position bigint not null,
      study_id bigint not null references study,
      mass_ug bigint not null,
      exposures text[] not null,
      untouched_spent_ug bigint not null,
      primary key (plan_id, fragment_id, position),
      unique (plan_id, study_id))
    """,
)

pub const add_plan_tolerance = db.step(
  "add_plan_tolerance",
  """
    alter table plan
      add column chip_margin_percent bigint not null default 20,
      add column chip_loss_ug bigint not null default 0,
      add constraint plan_tolerance_is_readable check (
        chip_margin_percent between 0 and 100 and chip_loss_ug between 0 and 1000000000000)
    """,
)

// A step's `chip` is its chip's number on its fragment, or null if its chain takes the fragment
// whole.
pub const add_plan_step_chip = db.step(
  "add_plan_step_chip",
  """
    alter table plan_step
      add column chip bigint,
      add column chip_ug bigint,
      add constraint plan_step_chip_is_readable check (
        (chip is null) = (chip_ug is null)
          and chip between 0 and 99 and chip_ug between 1 and 1000000000000),
      drop constraint plan_step_pkey;
    create unique index step_placed_once
      on plan_step (plan_id, fragment_id, coalesce(chip, -1), position)
    """,
)

// ## Rules

pub const check_plan_values = db.step(
  "check_plan_values",
  "alter table plan add constraint plan_is_readable check (status in ('draft', 'adopted'))",
)

pub const check_plan_step_values = db.step(
  "check_plan_step_values",
  """
    alter table plan_step add constraint plan_step_is_readable check (
      are_exposures(exposures) and mass_ug between 1 and 1000000000000
        and untouched_spent_ug between 0 and 1000000000000)
    """,
)
