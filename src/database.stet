// The tables, and the rules that the database keeps whichever route or program writes to it.
import server/db
import server/db_rules
import server/idempotency_sql
import ./schema/account
import ./schema/exposures
import ./schema/fragment
import ./schema/replaced
import ./schema/technique
import ./schema/treatment

pub type Migrations {}

// At startup the server runs any of these that it hasn't run before. To change a table, add a step
// at the end, and never edit one that has run.
pub Migrations is db.Schema {
  steps = [
    db.app_id("3f83d6cc1477581a"),
    idempotency_sql.create_table,
    account.create_account,
    fragment.create_fragment,
    fragment.mass_balances,
    fragment.exposures_are_inherited,
    replaced.history_is_only_added_to,
    fragment.fragment_is_kept,
    treatment.create_treatment,
    treatment.treatment_is_applied,
    treatment.treatment_is_final,
    treatment.treatment_is_kept,
    technique.create_technique,
    // A study has its own copy of its technique's terms, with what the lab added to them.
    db.step(
      "create_study",
      """
        create table study (
          id bigserial primary key,
          lab_id bigint not null references account,
          title text not null,
          technique_id bigint not null references technique,
          status text not null,
          forbids text[] not null,
          min_ug bigint not null check (min_ug > 0),
          exposes text[] not null,
          loss_ug bigint not null check (loss_ug >= 0),
          pieces bigint not null check (pieces >= 0));
        create index study_by_lab on study (lab_id, id);
        create index study_by_status on study (status, id)
        """,
    ),
    db.step(
      "create_plan",
      """
        create table plan (
          id bigserial primary key,
          name text not null,
          status text not null,
          studies_served bigint not null,
          fragments_used bigint not null,
          untouched_spent_ug bigint not null,
          unplaced_study_ids bigint[] not null);
        create table plan_step (
          plan_id bigint not null references plan on delete cascade,
          fragment_id bigint not null references fragment,
          position bigint not null,
          study_id bigint not null references study,
          mass_ug bigint not null,
          exposures text[] not null,
          untouched_spent_ug bigint not null,
          primary key (plan_id, fragment_id, position),
          unique (plan_id, study_id))
        """,
    ),
    db.step(
      "create_loan",
      """
        create table loan (
          id bigserial primary key,
          plan_id bigint not null references plan,
          chain_id bigint not null references fragment,
          position bigint not null,
          study_id bigint not null references study,
          lab_id bigint not null references account,
          status text not null,
          is_open boolean not null
            generated always as (status in ('planned', 'shipped', 'received')) stored,
          fragment_id bigint references fragment,
          shipped_at timestamptz,
          received_at timestamptz,
          ended_at timestamptz,
          unique (plan_id, chain_id, position),
          check (fragment_id is not null or status in ('planned', 'canceled')));
        create unique index fragment_lent_once on loan (fragment_id) where is_open;
        create unique index study_served_once on loan (study_id) where is_open;
        create index loan_by_fragment on loan (fragment_id);
        create index loan_by_study on loan (study_id);
        create index loan_by_lab on loan (lab_id, id)
        """,
    ),
    db_rules.always(
      "lent_fragment_is_whole",
      "loan",
      """
        not is_open or not exists (
          select 1 from fragment where fragment.id = loan.fragment_id and loss_ug is not null)
        """,
    ),
    db_rules.on_insert("loan_starts_as_planned", "loan", "new.status = 'planned'"),
    replaced.study_gets_suitable_material,
    treatment.add_treatment_loan,
    // `study_gets_suitable_material` is only as good as the terms that it reads.
    db_rules.on_insert(
      "study_follows_its_technique",
      "study",
      """
        exists (
          select 1 from technique
          where technique.id = new.technique_id and technique.forbids <@ new.forbids
            and (technique.exposes, technique.loss_ug, technique.pieces)
              = (new.exposes, new.loss_ug, new.pieces))
        """,
    ),
    db_rules.on_update(
      "study_keeps_its_terms",
      "study",
      """
        (new.id, new.lab_id, new.technique_id) = (old.id, old.lab_id, old.technique_id)
          and (new.forbids, new.min_ug) = (old.forbids, old.min_ug)
          and (new.exposes, new.loss_ug, new.pieces) = (old.exposes, old.loss_ug, old.pieces)
        """,
    ),
    db_rules.on_delete("study_is_kept", "study", "false"),
    replaced.technique_is_final,
    technique.technique_is_kept,
    replaced.loan_moves_forward,
    db_rules.on_update(
      "loan_keeps_its_terms",
      "loan",
      """
        (new.id, new.plan_id, new.chain_id, new.position) = (old.id, old.plan_id, old.chain_id, old.position)
          and (new.study_id, new.lab_id) = (old.study_id, old.lab_id)
          and (new.fragment_id is not distinct from old.fragment_id
            or (old.fragment_id is null and old.status = 'planned'))
        """,
    ),
    db_rules.on_delete("loan_is_kept", "loan", "false"),
    db_rules.on_insert(
      "loan_goes_to_the_studys_lab",
      "loan",
      "exists (select 1 from study where study.id = new.study_id and study.lab_id = new.lab_id)",
    ),
    replaced.loan_waits_its_turn,
    // Without these two, material could come back from a lab looking just as it did when it left.
    db_rules.on_update(
      "returned_fragment_is_weighed",
      "loan",
      """
        new.status <> 'returned' or exists (
          select 1 from fragment where fragment.id = new.fragment_id and loss_ug is not null)
        """,
    ),
    db_rules.on_update(
      "completed_study_leaves_its_exposures",
      "study",
      """
        new.status <> 'completed' or exists (
          select 1 from loan, fragment
          where loan.study_id = new.id and loan.status = 'returned'
            and fragment.id = loan.fragment_id and fragment.exposures @> new.exposes)
        """,
    ),
    db_rules.always(
      "study_is_scheduled_while_lent",
      "study",
      "(status = 'scheduled') = exists (select 1 from loan where loan.study_id = study.id and loan.is_open)",
    ),
    replaced.create_are_exposures,
    fragment.check_fragment_values,
    treatment.check_treatment_values,
    technique.check_technique_values,
    db.step(
      "check_study_values",
      """
        alter table study add constraint study_is_readable check (
          are_exposures(forbids) and are_exposures(exposes) and min_ug <= 1000000000000
            and status in ('proposed', 'approved', 'declined', 'withdrawn', 'scheduled', 'completed'))
        """,
    ),
    db.step(
      "check_plan_values",
      "alter table plan add constraint plan_is_readable check (status in ('draft', 'adopted'))",
    ),
    db.step(
      "check_plan_step_values",
      """
        alter table plan_step add constraint plan_step_is_readable check (
          are_exposures(exposures) and mass_ug between 1 and 1000000000000
            and untouched_spent_ug between 0 and 1000000000000)
        """,
    ),
    account.check_account_values,
    fragment.fragment_starts_whole,
    fragment.several_pieces_are_split,
    // A technique that splits has done so even if only one piece comes back.
    db_rules.on_update(
      "completed_cut_leaves_split_pieces",
      "study",
      """
        new.status <> 'completed' or new.pieces < 2 or exists (
          select 1 from loan
          where loan.study_id = new.id and loan.status = 'returned' and not exists (
            select 1 from fragment piece
            where piece.parent_id = loan.fragment_id and 'split' <> all(piece.exposures)))
        """,
    ),
    account.check_admin_has_no_stored_token,
    // The rules about a completed study are only checked on an update.
    db_rules.on_insert("study_starts_as_proposed", "study", "new.status = 'proposed'"),
    exposures.add_residue,
    // The pieces inherit it. Those that were returned before this rule stay as they are.
    db_rules.on_update(
      "consumed_fragment_leaves_residue",
      "loan",
      """
        new.status <> 'returned' or old.status = 'returned' or not exists (
          select 1 from fragment, study
          where fragment.id = new.fragment_id and study.id = new.study_id
            and study.status = 'completed' and study.pieces = 0
            and 'residue' <> all(fragment.exposures))
        """,
    ),
    // This replaces `loan_moves_forward`. A shipment may now come back unreceived, but no study is
    // completed that way, since that would skip the check of its material.
    db_rules.on_update(
      "loan_only_moves_forward",
      "loan",
      """
        new.status = old.status
          or (old.status = 'planned' and new.status in ('shipped', 'canceled'))
          or (old.status = 'shipped' and new.status in ('received', 'canceled'))
          or (old.status = 'received' and new.status = 'returned')
          or (old.status = 'shipped' and new.status = 'returned' and exists (
            select 1 from study where study.id = new.study_id and study.status = 'approved'))
        """,
    ),
    db_rules.drop("loan_moves_forward"),
    db.step(
      "add_loan_received_before_treatments",
      "alter table loan add column received_before_treatments boolean not null default false",
    ),
    // This replaces `study_gets_suitable_material`. A receipt may now leave out the treatments on
    // its own loan, but not what the parent has or what was recorded outside that loan.
    db_rules.on_update(
      "material_suits_study_on_arrival",
      "loan",
      """
        new.status not in ('shipped', 'received')
          or (new.status, new.fragment_id, new.study_id) = (old.status, old.fragment_id, old.study_id)
          or exists (
            select 1 from fragment, study
            where fragment.id = new.fragment_id and study.id = new.study_id
              and fragment.mass_ug >= study.min_ug
              and (not fragment.exposures && study.forbids or (
                new.status = 'received' and new.received_before_treatments
                  and not exists (
                    select 1 from fragment parent
                    where parent.id = fragment.parent_id and parent.exposures && study.forbids)
                  and not exists (
                    select 1 from treatment
                    where treatment.fragment_id = new.fragment_id
                      and treatment.loan_id is distinct from new.id
                      and treatment.exposures && study.forbids))))
        """,
    ),
    db_rules.drop("study_gets_suitable_material"),
    db.step(
      "add_plan_tolerance",
      """
        alter table plan
          add column chip_margin_percent bigint not null default 20,
          add column chip_loss_ug bigint not null default 0,
          add constraint plan_tolerance_is_readable check (
            chip_margin_percent between 0 and 100 and chip_loss_ug between 0 and 1000000000000)
        """,
    ),
    // A step's or a loan's `chip` is null if its chain takes the fragment whole.
    db.step(
      "add_plan_step_chip",
      """
        alter table plan_step
          add column chip bigint,
          add column chip_ug bigint,
          add constraint plan_step_chip_is_readable check (
            (chip is null) = (chip_ug is null)
              and chip between 0 and 99 and chip_ug between 1 and 1000000000000),
          drop constraint plan_step_pkey;
        create unique index step_placed_once
          on plan_step (plan_id, fragment_id, coalesce(chip, -1), position)
        """,
    ),
    // An older build would take a fragment that awaits its cut for a free one.
    db.step(
      "add_loan_chip",
      """
        alter table loan
          add column chip bigint,
          add constraint loan_chip_is_readable check (chip between 0 and 99),
          drop constraint loan_plan_id_chain_id_position_key;
        create unique index loan_placed_once on loan (plan_id, chain_id, coalesce(chip, -1), position);
        create index open_chip_loan_by_chain on loan (chain_id) where is_open and chip is not null
        """,
    ).block_rollback(),
    // This replaces `loan_waits_its_turn`. The chips of one fragment don't wait for each other.
    db_rules.on_update(
      "loan_waits_its_turn_in_its_chain",
      "loan",
      """
        new.status <> 'shipped' or not exists (
          select 1 from loan earlier
          where earlier.plan_id = new.plan_id and earlier.chain_id = new.chain_id
            and coalesce(earlier.chip, -1) = coalesce(new.chip, -1)
            and earlier.position < new.position and earlier.is_open)
        """,
    ),
    db_rules.drop("loan_waits_its_turn"),
    // `fragment_lent_once` doesn't cover a fragment that awaits its cut, since no loan has it.
    db_rules.on_insert(
      "uncut_fragment_is_planned_once",
      "loan",
      """
        new.position > 0 or (
          not exists (
            select 1 from loan other
            where other.chain_id = new.chain_id and other.is_open and other.chip is not null
              and other.plan_id <> new.plan_id)
          and (new.chip is null or not exists (
            select 1 from loan other where other.fragment_id = new.chain_id and other.is_open)))
        """,
    ),
    db_rules.on_insert(
      "chip_loan_starts_empty",
      "loan",
      "new.chip is null or new.fragment_id is null",
    ),
    db_rules.on_update("loan_keeps_its_chip", "loan", "new.chip is not distinct from old.chip"),
    // The first piece that a chip's chain is given. `fragment_lent_once` makes it the chain's own.
    db_rules.on_update(
      "chain_starts_on_its_chip",
      "loan",
      """
        new.chip is null or new.fragment_id is not distinct from old.fragment_id
          or exists (
            select 1 from loan earlier
            where earlier.plan_id = new.plan_id and earlier.chain_id = new.chain_id
              and coalesce(earlier.chip, -1) = new.chip
              and earlier.position < new.position and earlier.fragment_id is not null)
          or exists (
            select 1 from fragment piece, plan_step step, plan
            where piece.id = new.fragment_id and piece.parent_id = new.chain_id
              and step.plan_id = new.plan_id and step.study_id = new.study_id and plan.id = new.plan_id
              and piece.mass_ug between step.chip_ug
                and step.chip_ug + step.chip_ug * plan.chip_margin_percent / 100)
        """,
    ),
    fragment.cut_leaves_no_chain_without_a_chip,
    fragment.correction_is_free_and_recorded,
    fragment.fragment_keeps_its_history,
    db_rules.drop("history_is_only_added_to"),
    technique.add_technique_retired,
    technique.technique_keeps_its_terms,
    db_rules.drop("technique_is_final"),
    db_rules.on_insert(
      "study_has_a_technique_on_offer",
      "study",
      "exists (select 1 from technique where technique.id = new.technique_id and not technique.retired)",
    ),
  ]
}
