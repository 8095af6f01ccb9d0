// The table `study`, and the rules in force on it.
import server/db
import server/db_rules

// A study has its own copy of its technique's terms, with what the lab added to them.
pub const create_study = db.step(
  "create_study",
  """
    create table study (
      id bigserial primary key,
      lab_id bigint not null references account,
      title text not null,
      technique_id bigint not null references technique,
      status text not null,
      forbids text[] not null,
      min_ug bigint not null check (min_ug > 0),
      exposes text[] not null,
      loss_ug bigint not null check (loss_ug >= 0),
      pieces bigint not null check (pieces >= 0));
    create index study_by_lab on study (lab_id, id);
    create index study_by_status on study (status, id)
    """,
)

// ## Rules

pub const check_study_values = db.step(
  "check_study_values",
  """
    alter table study add constraint study_is_readable check (
      are_exposures(forbids) and are_exposures(exposes) and min_ug <= 1000000000000
        and status in ('proposed', 'approved', 'declined', 'withdrawn', 'scheduled', 'completed'))
    """,
)

// `material_suits_study_on_arrival`, on `loan`, is only as good as the terms that it reads.
pub const study_follows_its_technique = db_rules.on_insert(
  "study_follows_its_technique",
  "study",
  """
    exists (
      select 1 from technique
      where technique.id = new.technique_id and technique.forbids <@ new.forbids
        and (technique.exposes, technique.loss_ug, technique.pieces)
          = (new.exposes, new.loss_ug, new.pieces))
    """,
)

pub const study_keeps_its_terms = db_rules.on_update(
  "study_keeps_its_terms",
  "study",
  """
    (new.id, new.lab_id, new.technique_id) = (old.id, old.lab_id, old.technique_id)
      and (new.forbids, new.min_ug) = (old.forbids, old.min_ug)
      and (new.exposes, new.loss_ug, new.pieces) = (old.exposes, old.loss_ug, old.pieces)
    """,
)

pub const study_has_a_technique_on_offer = db_rules.on_insert(
  "study_has_a_technique_on_offer",
  "study",
  "exists (select 1 from technique where technique.id = new.technique_id and not technique.retired)",
)

pub const study_is_kept = db_rules.on_delete("study_is_kept", "study", "false")

pub const study_is_scheduled_while_lent = db_rules.always(
  "study_is_scheduled_while_lent",
  "study",
  "(status = 'scheduled') = exists (select 1 from loan where loan.study_id = study.id and loan.is_open)",
)

// The rules about a completed study are only checked on an update.
pub const study_starts_as_proposed =
  db_rules.on_insert("study_starts_as_proposed", "study", "new.status = 'proposed'")

// Without this and `returned_fragment_is_weighed`, on `loan`, material could come back from a lab
// looking just as it did when it left.
pub const completed_study_leaves_its_exposures = db_rules.on_update(
  "completed_study_leaves_its_exposures",
  "study",
  """
    new.status <> 'completed' or exists (
      select 1 from loan, fragment
      where loan.study_id = new.id and loan.status = 'returned'
        and fragment.id = loan.fragment_id and fragment.exposures @> new.exposes)
    """,
)

// A technique that splits has done so even if only one piece comes back. "Cut" in this name means
// such a study, and has nothing to do with a plan's chips. The name is stored, so it stays.
pub const completed_cut_leaves_split_pieces = db_rules.on_update(
  "completed_cut_leaves_split_pieces",
  "study",
  """
    new.status <> 'completed' or new.pieces < 2 or exists (
      select 1 from loan
      where loan.study_id = new.id and loan.status = 'returned' and not exists (
        select 1 from fragment piece
        where piece.parent_id = loan.fragment_id and 'split' <> all(piece.exposures)))
    """,
)
