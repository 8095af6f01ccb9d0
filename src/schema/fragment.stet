// The table `fragment`, and the rules in force on it.
import server/db
import server/db_rules

// A grain is a fragment with no parent. A fragment's `loss_ug` is null until it's divided.
pub const create_fragment = db.step(
  "create_fragment",
  """
    create table fragment (
      id bigserial primary key,
      grain text not null,
      parent_id bigint check (parent_id < id),
      mass_ug bigint not null check (mass_ug > 0),
      exposures text[] not null,
      loss_ug bigint check (loss_ug >= 0),
      unique (grain, id),
      foreign key (grain, parent_id) references fragment (grain, id));
    create unique index grain_named_once on fragment (grain) where parent_id is null;
    create index fragment_by_parent on fragment (parent_id)
    """,
)

// ## Rules

pub const check_fragment_values = db.step(
  "check_fragment_values",
  """
    alter table fragment add constraint fragment_is_readable
      check (are_exposures(exposures) and mass_ug <= 1000000000000)
    """,
)

pub const mass_balances = db_rules.always(
  "mass_balances",
  "fragment",
  """
    (select coalesce(sum(piece.mass_ug), 0) from fragment piece where piece.parent_id = fragment.id)
      = case when loss_ug is null then 0 else mass_ug - loss_ug end
    """,
)

pub const exposures_are_inherited = db_rules.always(
  "exposures_are_inherited",
  "fragment",
  """
    not exists (
      select 1 from fragment parent
      where parent.id = fragment.parent_id and not parent.exposures <@ fragment.exposures)
    """,
)

// A grain's mass may change until it's divided. A piece's never does, since it has been balanced
// against its parent.
pub const fragment_keeps_its_history = db_rules.on_update(
  "fragment_keeps_its_history",
  "fragment",
  """
    new.exposures @> old.exposures
      and (new.id, new.grain) = (old.id, old.grain)
      and (new.mass_ug = old.mass_ug or (new.parent_id is null and new.loss_ug is null))
      and new.parent_id is not distinct from old.parent_id
      and (old.loss_ug is null or new.loss_ug = old.loss_ug)
    """,
)

pub const fragment_is_kept = db_rules.on_delete("fragment_is_kept", "fragment", "false")

// "Whole" in this name means undivided. A fragment can only be divided by an update, which the next
// rule checks.
pub const fragment_starts_whole =
  db_rules.on_insert("fragment_starts_whole", "fragment", "new.loss_ug is null")

// A division gives its pieces `split` with no treatment, so `treatment_is_applied` misses that.
pub const several_pieces_are_split = db_rules.on_update(
  "several_pieces_are_split",
  "fragment",
  """
    old.loss_ug is not null or (
      select count(*) < 2 or bool_and('split' = any(piece.exposures))
      from fragment piece where piece.parent_id = new.id)
    """,
)

// A fragment that awaits its cut can't be divided in any other way. This is a plain trigger, since
// a step from db_rules would also run for each of the thousands of fragments that a late exposure
// updates.
pub const cut_leaves_no_chain_without_a_chip = db.step(
  "cut_leaves_no_chain_without_a_chip",
  """
    create function check_chains_have_chips() returns trigger language plpgsql as $$
    begin
      if exists (
        select 1 from loan
        where loan.chain_id = new.id and loan.is_open and loan.chip is not null
        group by loan.chip having count(loan.fragment_id) = 0)
      then
        raise check_violation using constraint = tg_name, message = tg_name || ' is broken';
      end if;
      return null;
    end $$;
    create constraint trigger cut_leaves_no_chain_without_a_chip after update of loss_ug on fragment
      deferrable initially deferred for each row
      when (old.loss_ug is null and new.loss_ug is not null)
      execute function check_chains_have_chips()
    """,
)

// A mass only changes if nothing holds the fragment, and its latest treatment records the change.
// Like the rule above, it's a plain trigger so that a late exposure doesn't run it.
pub const correction_is_free_and_recorded = db.step(
  "correction_is_free_and_recorded",
  """
    create function check_correction() returns trigger language plpgsql as $$
    begin
      if exists (select 1 from loan where loan.fragment_id = new.id and loan.is_open)
        or exists (
          select 1 from loan where loan.chain_id = new.id and loan.is_open and loan.chip is not null)
      then
        raise check_violation using constraint = 'held_mass_is_final', message = 'held_mass_is_final is broken';
      end if;
      if (select note from treatment where fragment_id = new.id order by id desc limit 1)
        is distinct from format('Mass corrected from %s to %s micrograms.', old.mass_ug, new.mass_ug)
      then
        raise check_violation using constraint = 'correction_is_noted', message = 'correction_is_noted is broken';
      end if;
      return null;
    end $$;
    create constraint trigger correction_is_free_and_recorded after update of mass_ug on fragment
      deferrable initially deferred for each row when (new.mass_ug <> old.mass_ug)
      execute function check_correction()
    """,
)
