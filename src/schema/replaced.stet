// Nothing in this file is in force. Each of these was replaced by a later step, and is only kept
// because a step that has run can't be changed or left out.
import server/db
import server/db_rules

// `fragment.fragment_keeps_its_history` replaced this, so that a grain's mass can be corrected.
pub const history_is_only_added_to = db_rules.on_update(
  "history_is_only_added_to",
  "fragment",
  """
    new.exposures @> old.exposures
      and (new.id, new.grain, new.mass_ug) = (old.id, old.grain, old.mass_ug)
      and new.parent_id is not distinct from old.parent_id
      and (old.loss_ug is null or new.loss_ug = old.loss_ug)
    """,
)

// `technique.technique_keeps_its_terms` replaced this, so that a technique can be retired.
pub const technique_is_final = db_rules.on_update("technique_is_final", "technique", "false")

// `loan.material_suits_study_on_arrival` replaced this, so that a receipt can leave out the
// treatments on its own loan.
pub const study_gets_suitable_material = db_rules.on_update(
  "study_gets_suitable_material",
  "loan",
  """
    new.status not in ('shipped', 'received')
      or (new.status, new.fragment_id, new.study_id) = (old.status, old.fragment_id, old.study_id)
      or exists (
        select 1 from fragment, study
        where fragment.id = new.fragment_id and study.id = new.study_id
          and fragment.mass_ug >= study.min_ug and not fragment.exposures && study.forbids)
    """,
)

// `loan.loan_only_moves_forward` replaced this, so that a shipment can come back unreceived.
pub const loan_moves_forward = db_rules.on_update(
  "loan_moves_forward",
  "loan",
  """
    new.status = old.status
      or (old.status = 'planned' and new.status in ('shipped', 'canceled'))
      or (old.status = 'shipped' and new.status in ('received', 'canceled'))
      or (old.status = 'received' and new.status = 'returned')
    """,
)

// `loan.loan_waits_its_turn_in_its_chain` replaced this, so that the chips of one fragment don't
// wait for each other.
pub const loan_waits_its_turn = db_rules.on_update(
  "loan_waits_its_turn",
  "loan",
  """
    new.status <> 'shipped' or not exists (
      select 1 from loan earlier
      where earlier.plan_id = new.plan_id and earlier.chain_id = new.chain_id
        and earlier.position < new.position and earlier.is_open)
    """,
)

// `exposures.add_residue` replaced this function.
pub const create_are_exposures = db.step(
  "create_are_exposures",
  """
    create function are_exposures(names text[]) returns boolean language sql immutable as $$
      select coalesce(array_ndims(names), 1) = 1
        and names <@ array['air', 'coating', 'resin', 'water', 'heat', 'radiation', 'split']
    $$
    """,
)
