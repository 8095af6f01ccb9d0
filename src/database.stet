// The tables, and the rules that the database keeps whichever route or program writes to it.
import server/db
import server/db_rules
import server/idempotency_sql
import ./schema/exposures
import ./schema/replaced

pub type Migrations {}

// At startup the server runs any of these that it hasn't run before. To change a table, add a step
// at the end, and never edit one that has run.
pub Migrations is db.Schema {
  steps = [
    db.app_id("3f83d6cc1477581a"),
    idempotency_sql.create_table,
    db.step(
      "create_account",
      """
        create table account (
          id bigserial primary key,
          name text not null,
          role text not null,
          token_hash bytea unique);
        insert into account (name, role) values ('admin', 'curator')
        """,
    ),
    // A grain is a fragment with no parent. A fragment's `loss_ug` is null until it's divided.
    db.step(
      "create_fragment",
      """
        create table fragment (
          id bigserial primary key,
          grain text not null,
          parent_id bigint check (parent_id < id),
          mass_ug bigint not null check (mass_ug > 0),
          exposures text[] not null,
          loss_ug bigint check (loss_ug >= 0),
          unique (grain, id),
          foreign key (grain, parent_id) references fragment (grain, id));
        create unique index grain_named_once on fragment (grain) where parent_id is null;
        create index fragment_by_parent on fragment (parent_id)
        """,
    ),
    db_rules.always(
      "mass_balances",
      "fragment",
      """
        (select coalesce(sum(piece.mass_ug), 0) from fragment piece where piece.parent_id = fragment.id)
          = case when loss_ug is null then 0 else mass_ug - loss_ug end
        """,
    ),
    db_rules.always(
      "exposures_are_inherited",
      "fragment",
      """
        not exists (
          select 1 from fragment parent
          where parent.id = fragment.parent_id and not parent.exposures <@ fragment.exposures)
        """,
    ),
    replaced.history_is_only_added_to,
    db_rules.on_delete("fragment_is_kept", "fragment", "false"),
    db.step(
      "create_treatment",
      """
        create table treatment (
          id bigserial primary key,
          fragment_id bigint not null references fragment,
          exposures text[] not null,
          note text not null,
          recorded_by bigint not null references account,
          recorded_at timestamptz not null default now());
        create index treatment_by_fragment on treatment (fragment_id, id)
        """,
    ),
    db_rules.on_insert(
      "treatment_is_applied",
      "treatment",
      "exists (select 1 from fragment where id = new.fragment_id and exposures @> new.exposures)",
    ),
    db_rules.on_update("treatment_is_final", "treatment", "false"),
    db_rules.on_delete("treatment_is_kept", "treatment", "false"),
    db.step(
      "create_technique",
      """
        create table technique (
          id bigserial primary key,
          name text not null unique,
          forbids text[] not null,
          exposes text[] not null,
          loss_ug bigint not null check (loss_ug >= 0),
          pieces bigint not null check (pieces >= 0))
        """,
    ),
    // A study has its own copy of its technique's terms, with what the lab added to them.
    db.step(
      "create_study",
      """
        create table study (
          id bigserial primary key,
          lab_id bigint not null references account,
          title text not null,
          technique_id bigint not null references technique,
          status text not null,
          forbids text[] not null,
          min_ug bigint not null check (min_ug > 0),
          exposes text[] not null,
          loss_ug bigint not null check (loss_ug >= 0),
          pieces bigint not null check (pieces >= 0));
        create index study_by_lab on study (lab_id, id);
        create index study_by_status on study (status, id)
        """,
    ),
    db.step(
      "create_plan",
      """
        create table plan (
          id bigserial primary key,
          name text not null,
          status text not null,
          studies_served bigint not null,
          fragments_used bigint not null,
          untouched_spent_ug bigint not null,
          unplaced_study_ids bigint[] not null);
        create table plan_step (
          plan_id bigint not null references plan on delete cascade,
          fragment_id bigint not null references fragment,
          position bigint not null,
          study_id bigint not null references study,
          mass_ug bigint not null,
          exposures text[] not null,
          untouched_spent_ug bigint not null,
          primary key (plan_id, fragment_id, position),
          unique (plan_id, study_id))
        """,
    ),
    db.step(
      "create_loan",
      """
        create table loan (
          id bigserial primary key,
          plan_id bigint not null references plan,
          chain_id bigint not null references fragment,
          position bigint not null,
          study_id bigint not null references study,
          lab_id bigint not null references account,
          status text not null,
          is_open boolean not null
            generated always as (status in ('planned', 'shipped', 'received')) stored,
          fragment_id bigint references fragment,
          shipped_at timestamptz,
          received_at timestamptz,
          ended_at timestamptz,
          unique (plan_id, chain_id, position),
          check (fragment_id is not null or status in ('planned', 'canceled')));
        create unique index fragment_lent_once on loan (fragment_id) where is_open;
        create unique index study_served_once on loan (study_id) where is_open;
        create index loan_by_fragment on loan (fragment_id);
        create index loan_by_study on loan (study_id);
        create index loan_by_lab on loan (lab_id, id)
        """,
    ),
    db_rules.always(
      "lent_fragment_is_whole",
      "loan",
      """
        not is_open or not exists (
          select 1 from fragment where fragment.id = loan.fragment_id and loss_ug is not null)
        """,
    ),
    db_rules.on_insert("loan_starts_as_planned", "loan", "new.status = 'planned'"),
    replaced.study_gets_suitable_material,
    db.step(
      "add_treatment_loan",
      "alter table treatment add column loan_id bigint references loan",
    ),
    // `study_gets_suitable_material` is only as good as the terms that it reads.
    db_rules.on_insert(
      "study_follows_its_technique",
      "study",
      """
        exists (
          select 1 from technique
          where technique.id = new.technique_id and technique.forbids <@ new.forbids
            and (technique.exposes, technique.loss_ug, technique.pieces)
              = (new.exposes, new.loss_ug, new.pieces))
        """,
    ),
    db_rules.on_update(
      "study_keeps_its_terms",
      "study",
      """
        (new.id, new.lab_id, new.technique_id) = (old.id, old.lab_id, old.technique_id)
          and (new.forbids, new.min_ug) = (old.forbids, old.min_ug)
          and (new.exposes, new.loss_ug, new.pieces) = (old.exposes, old.loss_ug, old.pieces)
        """,
    ),
    db_rules.on_delete("study_is_kept", "study", "false"),
    replaced.technique_is_final,
    db_rules.on_delete("technique_is_kept", "technique", "false"),
    replaced.loan_moves_forward,
    db_rules.on_update(
      "loan_keeps_its_terms",
      "loan",
      """
        (new.id, new.plan_id, new.chain_id, new.position) = (old.id, old.plan_id, old.chain_id, old.position)
          and (new.study_id, new.lab_id) = (old.study_id, old.lab_id)
          and (new.fragment_id is not distinct from old.fragment_id
            or (old.fragment_id is null and old.status = 'planned'))
        """,
    ),
    db_rules.on_delete("loan_is_kept", "loan", "false"),
    db_rules.on_insert(
      "loan_goes_to_the_studys_lab",
      "loan",
      "exists (select 1 from study where study.id = new.study_id and study.lab_id = new.lab_id)",
    ),
    replaced.loan_waits_its_turn,
    // Without these two, material could come back from a lab looking just as it did when it left.
    db_rules.on_update(
      "returned_fragment_is_weighed",
      "loan",
      """
        new.status <> 'returned' or exists (
          select 1 from fragment where fragment.id = new.fragment_id and loss_ug is not null)
        """,
    ),
    db_rules.on_update(
      "completed_study_leaves_its_exposures",
      "study",
      """
        new.status <> 'completed' or exists (
          select 1 from loan, fragment
          where loan.study_id = new.id and loan.status = 'returned'
            and fragment.id = loan.fragment_id and fragment.exposures @> new.exposes)
        """,
    ),
    db_rules.always(
      "study_is_scheduled_while_lent",
      "study",
      "(status = 'scheduled') = exists (select 1 from loan where loan.study_id = study.id and loan.is_open)",
    ),
    replaced.create_are_exposures,
    db.step(
      "check_fragment_values",
      """
        alter table fragment add constraint fragment_is_readable
          check (are_exposures(exposures) and mass_ug <= 1000000000000)
        """,
    ),
    db.step(
      "check_treatment_values",
      """
        alter table treatment add constraint treatment_is_readable check (are_exposures(exposures))
        """,
    ),
    db.step(
      "check_technique_values",
      """
        alter table technique add constraint technique_is_readable check (
          are_exposures(forbids) and are_exposures(exposes)
            and loss_ug <= 1000000000000 and pieces <= 1000)
        """,
    ),
    db.step(
      "check_study_values",
      """
        alter table study add constraint study_is_readable check (
          are_exposures(forbids) and are_exposures(exposes) and min_ug <= 1000000000000
            and status in ('proposed', 'approved', 'declined', 'withdrawn', 'scheduled', 'completed'))
        """,
    ),
    db.step(
      "check_plan_values",
      "alter table plan add constraint plan_is_readable check (status in ('draft', 'adopted'))",
    ),
    db.step(
      "check_plan_step_values",
      """
        alter table plan_step add constraint plan_step_is_readable check (
          are_exposures(exposures) and mass_ug between 1 and 1000000000000
            and untouched_spent_ug between 0 and 1000000000000)
        """,
    ),
    db.step(
      "check_account_values",
      "alter table account add constraint account_is_readable check (role in ('lab', 'curator'))",
    ),
    // A division gives its pieces `split` with no treatment, so `treatment_is_applied` misses that.
    db_rules.on_insert("fragment_starts_whole", "fragment", "new.loss_ug is null"),
    db_rules.on_update(
      "several_pieces_are_split",
      "fragment",
      """
        old.loss_ug is not null or (
          select count(*) < 2 or bool_and('split' = any(piece.exposures))
          from fragment piece where piece.parent_id = new.id)
        """,
    ),
    // A technique that splits has done so even if only one piece comes back.
    db_rules.on_update(
      "completed_cut_leaves_split_pieces",
      "study",
      """
        new.status <> 'completed' or new.pieces < 2 or exists (
          select 1 from loan
          where loan.study_id = new.id and loan.status = 'returned' and not exists (
            select 1 from fragment piece
            where piece.parent_id = loan.fragment_id and 'split' <> all(piece.exposures)))
        """,
    ),
    // The admin signs in by ADMIN_TOKEN alone, so changing that setting ends all of its access.
    db.step(
      "check_admin_has_no_stored_token",
      """
        update account set token_hash = null where id = 1;
        alter table account add constraint admin_has_no_stored_token
          check (id <> 1 or token_hash is null)
        """,
    ),
    // The rules about a completed study are only checked on an update.
    db_rules.on_insert("study_starts_as_proposed", "study", "new.status = 'proposed'"),
    exposures.add_residue,
    // The pieces inherit it. Those that were returned before this rule stay as they are.
    db_rules.on_update(
      "consumed_fragment_leaves_residue",
      "loan",
      """
        new.status <> 'returned' or old.status = 'returned' or not exists (
          select 1 from fragment, study
          where fragment.id = new.fragment_id and study.id = new.study_id
            and study.status = 'completed' and study.pieces = 0
            and 'residue' <> all(fragment.exposures))
        """,
    ),
    // This replaces `loan_moves_forward`. A shipment may now come back unreceived, but no study is
    // completed that way, since that would skip the check of its material.
    db_rules.on_update(
      "loan_only_moves_forward",
      "loan",
      """
        new.status = old.status
          or (old.status = 'planned' and new.status in ('shipped', 'canceled'))
          or (old.status = 'shipped' and new.status in ('received', 'canceled'))
          or (old.status = 'received' and new.status = 'returned')
          or (old.status = 'shipped' and new.status = 'returned' and exists (
            select 1 from study where study.id = new.study_id and study.status = 'approved'))
        """,
    ),
    db_rules.drop("loan_moves_forward"),
    db.step(
      "add_loan_received_before_treatments",
      "alter table loan add column received_before_treatments boolean not null default false",
    ),
    // This replaces `study_gets_suitable_material`. A receipt may now leave out the treatments on
    // its own loan, but not what the parent has or what was recorded outside that loan.
    db_rules.on_update(
      "material_suits_study_on_arrival",
      "loan",
      """
        new.status not in ('shipped', 'received')
          or (new.status, new.fragment_id, new.study_id) = (old.status, old.fragment_id, old.study_id)
          or exists (
            select 1 from fragment, study
            where fragment.id = new.fragment_id and study.id = new.study_id
              and fragment.mass_ug >= study.min_ug
              and (not fragment.exposures && study.forbids or (
                new.status = 'received' and new.received_before_treatments
                  and not exists (
                    select 1 from fragment parent
                    where parent.id = fragment.parent_id and parent.exposures && study.forbids)
                  and not exists (
                    select 1 from treatment
                    where treatment.fragment_id = new.fragment_id
                      and treatment.loan_id is distinct from new.id
                      and treatment.exposures && study.forbids))))
        """,
    ),
    db_rules.drop("study_gets_suitable_material"),
    db.step(
      "add_plan_tolerance",
      """
        alter table plan
          add column chip_margin_percent bigint not null default 20,
          add column chip_loss_ug bigint not null default 0,
          add constraint plan_tolerance_is_readable check (
            chip_margin_percent between 0 and 100 and chip_loss_ug between 0 and 1000000000000)
        """,
    ),
    // A step's or a loan's `chip` is null if its chain takes the fragment whole.
    db.step(
      "add_plan_step_chip",
      """
        alter table plan_step
          add column chip bigint,
          add column chip_ug bigint,
          add constraint plan_step_chip_is_readable check (
            (chip is null) = (chip_ug is null)
              and chip between 0 and 99 and chip_ug between 1 and 1000000000000),
          drop constraint plan_step_pkey;
        create unique index step_placed_once
          on plan_step (plan_id, fragment_id, coalesce(chip, -1), position)
        """,
    ),
    // An older build would take a fragment that awaits its cut for a free one.
    db.step(
      "add_loan_chip",
      """
        alter table loan
          add column chip bigint,
          add constraint loan_chip_is_readable check (chip between 0 and 99),
          drop constraint loan_plan_id_chain_id_position_key;
        create unique index loan_placed_once on loan (plan_id, chain_id, coalesce(chip, -1), position);
        create index open_chip_loan_by_chain on loan (chain_id) where is_open and chip is not null
        """,
    ).block_rollback(),
    // This replaces `loan_waits_its_turn`. The chips of one fragment don't wait for each other.
    db_rules.on_update(
      "loan_waits_its_turn_in_its_chain",
      "loan",
      """
        new.status <> 'shipped' or not exists (
          select 1 from loan earlier
          where earlier.plan_id = new.plan_id and earlier.chain_id = new.chain_id
            and coalesce(earlier.chip, -1) = coalesce(new.chip, -1)
            and earlier.position < new.position and earlier.is_open)
        """,
    ),
    db_rules.drop("loan_waits_its_turn"),
    // `fragment_lent_once` doesn't cover a fragment that awaits its cut, since no loan has it.
    db_rules.on_insert(
      "uncut_fragment_is_planned_once",
      "loan",
      """
        new.position > 0 or (
          not exists (
            select 1 from loan other
            where other.chain_id = new.chain_id and other.is_open and other.chip is not null
              and other.plan_id <> new.plan_id)
          and (new.chip is null or not exists (
            select 1 from loan other where other.fragment_id = new.chain_id and other.is_open)))
        """,
    ),
    db_rules.on_insert(
      "chip_loan_starts_empty",
      "loan",
      "new.chip is null or new.fragment_id is null",
    ),
    db_rules.on_update("loan_keeps_its_chip", "loan", "new.chip is not distinct from old.chip"),
    // The first piece that a chip's chain is given. `fragment_lent_once` makes it the chain's own.
    db_rules.on_update(
      "chain_starts_on_its_chip",
      "loan",
      """
        new.chip is null or new.fragment_id is not distinct from old.fragment_id
          or exists (
            select 1 from loan earlier
            where earlier.plan_id = new.plan_id and earlier.chain_id = new.chain_id
              and coalesce(earlier.chip, -1) = new.chip
              and earlier.position < new.position and earlier.fragment_id is not null)
          or exists (
            select 1 from fragment piece, plan_step step, plan
            where piece.id = new.fragment_id and piece.parent_id = new.chain_id
              and step.plan_id = new.plan_id and step.study_id = new.study_id and plan.id = new.plan_id
              and piece.mass_ug between step.chip_ug
                and step.chip_ug + step.chip_ug * plan.chip_margin_percent / 100)
        """,
    ),
    // So a fragment that awaits its cut can't be divided in any other way. A step from db_rules
    // would also run for each of the thousands of fragments that a late exposure updates.
    db.step(
      "cut_leaves_no_chain_without_a_chip",
      """
        create function check_chains_have_chips() returns trigger language plpgsql as $$
        begin
          if exists (
            select 1 from loan
            where loan.chain_id = new.id and loan.is_open and loan.chip is not null
            group by loan.chip having count(loan.fragment_id) = 0)
          then
            raise check_violation using constraint = tg_name, message = tg_name || ' is broken';
          end if;
          return null;
        end $$;
        create constraint trigger cut_leaves_no_chain_without_a_chip after update of loss_ug on fragment
          deferrable initially deferred for each row
          when (old.loss_ug is null and new.loss_ug is not null)
          execute function check_chains_have_chips()
        """,
    ),
    // A mass only changes if nothing holds the fragment, and its latest treatment records the
    // change. Like the rule above, it's a plain trigger so that a late exposure doesn't run it.
    db.step(
      "correction_is_free_and_recorded",
      """
        create function check_correction() returns trigger language plpgsql as $$
        begin
          if exists (select 1 from loan where loan.fragment_id = new.id and loan.is_open)
            or exists (
              select 1 from loan where loan.chain_id = new.id and loan.is_open and loan.chip is not null)
          then
            raise check_violation using constraint = 'held_mass_is_final', message = 'held_mass_is_final is broken';
          end if;
          if (select note from treatment where fragment_id = new.id order by id desc limit 1)
            is distinct from format('Mass corrected from %s to %s micrograms.', old.mass_ug, new.mass_ug)
          then
            raise check_violation using constraint = 'correction_is_noted', message = 'correction_is_noted is broken';
          end if;
          return null;
        end $$;
        create constraint trigger correction_is_free_and_recorded after update of mass_ug on fragment
          deferrable initially deferred for each row when (new.mass_ug <> old.mass_ug)
          execute function check_correction()
        """,
    ),
    // This replaces `history_is_only_added_to`. A grain's mass may now change until it's divided. A
    // piece's never does, since it has been balanced against its parent.
    db_rules.on_update(
      "fragment_keeps_its_history",
      "fragment",
      """
        new.exposures @> old.exposures
          and (new.id, new.grain) = (old.id, old.grain)
          and (new.mass_ug = old.mass_ug or (new.parent_id is null and new.loss_ug is null))
          and new.parent_id is not distinct from old.parent_id
          and (old.loss_ug is null or new.loss_ug = old.loss_ug)
        """,
    ),
    db_rules.drop("history_is_only_added_to"),
    // An older build would offer a retired technique, and couldn't register any.
    db.step(
      "add_technique_retired",
      """
        alter table technique
          add column retired boolean not null default false,
          drop constraint technique_name_key;
        create unique index technique_offered_once on technique (name) where not retired
        """,
    ).block_rollback(),
    // This replaces `technique_is_final`. A technique may now be retired, which is for good.
    db_rules.on_update(
      "technique_keeps_its_terms",
      "technique",
      """
        (new.id, new.name, new.forbids) = (old.id, old.name, old.forbids)
          and (new.exposes, new.loss_ug, new.pieces) = (old.exposes, old.loss_ug, old.pieces)
          and (new.retired or not old.retired)
        """,
    ),
    db_rules.drop("technique_is_final"),
    db_rules.on_insert(
      "study_has_a_technique_on_offer",
      "study",
      "exists (select 1 from technique where technique.id = new.technique_id and not technique.retired)",
    ),
  ]
}
