// The table `loan`, and the rules in force on it. Its column `chain_id` is the id of the fragment
// that the loan's chain starts from, and the program calls it `start_id`. It takes `plan_id`,
// `chain_id` and `chip` together to tell one chain from another.
import server/db
import server/db_rules

// `add_loan_chip` replaces this `unique (plan_id, chain_id, position)` with `loan_placed_once`.
pub const create_loan = db.step(
  "create_loan",
  """
    create table loan (
      id bigserial primary key,
      plan_id bigint not null references plan,
      chain_id bigint not null references fragment,
      position bigint not null,
      study_id bigint not null references study,
      lab_id bigint not null references account,
      status text not null,
      is_open boolean not null
        generated always as (status in ('planned', 'shipped', 'received')) stored,
      fragment_id bigint references fragment,
      shipped_at timestamptz,
      received_at timestamptz,
      ended_at timestamptz,
      unique (plan_id, chain_id, position),
      check (fragment_id is not null or status in ('planned', 'canceled')));
    create unique index fragment_lent_once on loan (fragment_id) where is_open;
    create unique index study_served_once on loan (study_id) where is_open;
    create index loan_by_fragment on loan (fragment_id);
    create index loan_by_study on loan (study_id);
    create index loan_by_lab on loan (lab_id, id)
    """,
)

pub const add_loan_received_before_treatments = db.step(
  "add_loan_received_before_treatments",
  "alter table loan add column received_before_treatments boolean not null default false",
)

// A loan's `chip` is that of its plan's step. An older build would take a fragment that awaits its
// cut for a free one.
pub const add_loan_chip = db.step(
  "add_loan_chip",
  """
    alter table loan
      add column chip bigint,
      add constraint loan_chip_is_readable check (chip between 0 and 99),
      drop constraint loan_plan_id_chain_id_position_key;
    create unique index loan_placed_once on loan (plan_id, chain_id, coalesce(chip, -1), position);
    create index open_chip_loan_by_chain on loan (chain_id) where is_open and chip is not null
    """,
).block_rollback()

// ## A loan's terms and steps

pub const loan_starts_as_planned =
  db_rules.on_insert("loan_starts_as_planned", "loan", "new.status = 'planned'")

pub const loan_goes_to_the_studys_lab = db_rules.on_insert(
  "loan_goes_to_the_studys_lab",
  "loan",
  "exists (select 1 from study where study.id = new.study_id and study.lab_id = new.lab_id)",
)

// A loan is the record of who had what, so it's given a fragment once.
pub const loan_keeps_its_terms = db_rules.on_update(
  "loan_keeps_its_terms",
  "loan",
  """
    (new.id, new.plan_id, new.chain_id, new.position) = (old.id, old.plan_id, old.chain_id, old.position)
      and (new.study_id, new.lab_id) = (old.study_id, old.lab_id)
      and (new.fragment_id is not distinct from old.fragment_id
        or (old.fragment_id is null and old.status = 'planned'))
    """,
)

pub const loan_is_kept = db_rules.on_delete("loan_is_kept", "loan", "false")

// A shipment may come back unreceived, but no study is completed that way, since that would skip
// the check of its material.
pub const loan_only_moves_forward = db_rules.on_update(
  "loan_only_moves_forward",
  "loan",
  """
    new.status = old.status
      or (old.status = 'planned' and new.status in ('shipped', 'canceled'))
      or (old.status = 'shipped' and new.status in ('received', 'canceled'))
      or (old.status = 'received' and new.status = 'returned')
      or (old.status = 'shipped' and new.status = 'returned' and exists (
        select 1 from study where study.id = new.study_id and study.status = 'approved'))
    """,
)

// The chips of one fragment don't wait for each other.
pub const loan_waits_its_turn_in_its_chain = db_rules.on_update(
  "loan_waits_its_turn_in_its_chain",
  "loan",
  """
    new.status <> 'shipped' or not exists (
      select 1 from loan earlier
      where earlier.plan_id = new.plan_id and earlier.chain_id = new.chain_id
        and coalesce(earlier.chip, -1) = coalesce(new.chip, -1)
        and earlier.position < new.position and earlier.is_open)
    """,
)

// ## Its material

// "Whole" in this name means undivided, so it's true of a chip too.
pub const lent_fragment_is_whole = db_rules.always(
  "lent_fragment_is_whole",
  "loan",
  """
    not is_open or not exists (
      select 1 from fragment where fragment.id = loan.fragment_id and loss_ug is not null)
    """,
)

// A receipt may leave out the treatments on its own loan, but not what the parent has or what was
// recorded outside that loan.
pub const material_suits_study_on_arrival = db_rules.on_update(
  "material_suits_study_on_arrival",
  "loan",
  """
    new.status not in ('shipped', 'received')
      or (new.status, new.fragment_id, new.study_id) = (old.status, old.fragment_id, old.study_id)
      or exists (
        select 1 from fragment, study
        where fragment.id = new.fragment_id and study.id = new.study_id
          and fragment.mass_ug >= study.min_ug
          and (not fragment.exposures && study.forbids or (
            new.status = 'received' and new.received_before_treatments
              and not exists (
                select 1 from fragment parent
                where parent.id = fragment.parent_id and parent.exposures && study.forbids)
              and not exists (
                select 1 from treatment
                where treatment.fragment_id = new.fragment_id
                  and treatment.loan_id is distinct from new.id
                  and treatment.exposures && study.forbids))))
    """,
)

// Without this and `completed_study_leaves_its_exposures`, on `study`, material could come back
// from a lab looking just as it did when it left.
pub const returned_fragment_is_weighed = db_rules.on_update(
  "returned_fragment_is_weighed",
  "loan",
  """
    new.status <> 'returned' or exists (
      select 1 from fragment where fragment.id = new.fragment_id and loss_ug is not null)
    """,
)

// The pieces inherit it. Those that were returned before this rule stay as they are.
pub const consumed_fragment_leaves_residue = db_rules.on_update(
  "consumed_fragment_leaves_residue",
  "loan",
  """
    new.status <> 'returned' or old.status = 'returned' or not exists (
      select 1 from fragment, study
      where fragment.id = new.fragment_id and study.id = new.study_id
        and study.status = 'completed' and study.pieces = 0
        and 'residue' <> all(fragment.exposures))
    """,
)

// ## Chips

// `fragment_lent_once` doesn't cover a fragment that awaits its cut, since no loan has it.
pub const uncut_fragment_is_planned_once = db_rules.on_insert(
  "uncut_fragment_is_planned_once",
  "loan",
  """
    new.position > 0 or (
      not exists (
        select 1 from loan other
        where other.chain_id = new.chain_id and other.is_open and other.chip is not null
          and other.plan_id <> new.plan_id)
      and (new.chip is null or not exists (
        select 1 from loan other where other.fragment_id = new.chain_id and other.is_open)))
    """,
)

pub const chip_loan_starts_empty = db_rules.on_insert(
  "chip_loan_starts_empty",
  "loan",
  "new.chip is null or new.fragment_id is null",
)

pub const loan_keeps_its_chip =
  db_rules.on_update("loan_keeps_its_chip", "loan", "new.chip is not distinct from old.chip")

// The first piece that a chip's chain is given. `fragment_lent_once` makes it the chain's own.
pub const chain_starts_on_its_chip = db_rules.on_update(
  "chain_starts_on_its_chip",
  "loan",
  """
    new.chip is null or new.fragment_id is not distinct from old.fragment_id
      or exists (
        select 1 from loan earlier
        where earlier.plan_id = new.plan_id and earlier.chain_id = new.chain_id
          and coalesce(earlier.chip, -1) = new.chip
          and earlier.position < new.position and earlier.fragment_id is not null)
      or exists (
        select 1 from fragment piece, plan_step step, plan
        where piece.id = new.fragment_id and piece.parent_id = new.chain_id
          and step.plan_id = new.plan_id and step.study_id = new.study_id and plan.id = new.plan_id
          and piece.mass_ug between step.chip_ug
            and step.chip_ug + step.chip_ug * plan.chip_margin_percent / 100)
    """,
)
