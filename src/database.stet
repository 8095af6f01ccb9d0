// The order of the database's migrations. To see a table and the rules that are in force on it,
// read its file in schema/. The database keeps those whichever route or program writes to it.
import server/db
import server/db_rules
import server/idempotency_sql
import ./schema/account
import ./schema/exposures
import ./schema/fragment
import ./schema/loan
import ./schema/plan
import ./schema/replaced
import ./schema/study
import ./schema/technique
import ./schema/treatment

pub type Migrations {}

// At startup the server runs any of these that it hasn't run before. To change a table, add a step
// to its file and list it at the end here. Never edit one that has run. To change a rule, add
// another, drop the old one here, and move that to schema/replaced.stet.
pub Migrations is db.Schema {
  steps = [
    db.app_id("3f83d6cc1477581a"),
    idempotency_sql.create_table,
    account.create_account,
    fragment.create_fragment,
    fragment.mass_balances,
    fragment.exposures_are_inherited,
    replaced.history_is_only_added_to,
    fragment.fragment_is_kept,
    treatment.create_treatment,
    treatment.treatment_is_applied,
    treatment.treatment_is_final,
    treatment.treatment_is_kept,
    technique.create_technique,
    study.create_study,
    plan.create_plan,
    loan.create_loan,
    loan.lent_fragment_is_whole,
    loan.loan_starts_as_planned,
    replaced.study_gets_suitable_material,
    treatment.add_treatment_loan,
    study.study_follows_its_technique,
    study.study_keeps_its_terms,
    study.study_is_kept,
    replaced.technique_is_final,
    technique.technique_is_kept,
    replaced.loan_moves_forward,
    loan.loan_keeps_its_terms,
    loan.loan_is_kept,
    loan.loan_goes_to_the_studys_lab,
    replaced.loan_waits_its_turn,
    loan.returned_fragment_is_weighed,
    study.completed_study_leaves_its_exposures,
    study.study_is_scheduled_while_lent,
    replaced.create_are_exposures,
    fragment.check_fragment_values,
    treatment.check_treatment_values,
    technique.check_technique_values,
    study.check_study_values,
    plan.check_plan_values,
    plan.check_plan_step_values,
    account.check_account_values,
    fragment.fragment_starts_whole,
    fragment.several_pieces_are_split,
    study.completed_cut_leaves_split_pieces,
    account.check_admin_has_no_stored_token,
    study.study_starts_as_proposed,
    exposures.add_residue,
    loan.consumed_fragment_leaves_residue,
    loan.loan_only_moves_forward,
    db_rules.drop("loan_moves_forward"),
    loan.add_loan_received_before_treatments,
    loan.material_suits_study_on_arrival,
    db_rules.drop("study_gets_suitable_material"),
    plan.add_plan_tolerance,
    plan.add_plan_step_chip,
    loan.add_loan_chip,
    loan.loan_waits_its_turn_in_its_chain,
    db_rules.drop("loan_waits_its_turn"),
    loan.uncut_fragment_is_planned_once,
    loan.chip_loan_starts_empty,
    loan.loan_keeps_its_chip,
    loan.chain_starts_on_its_chip,
    fragment.cut_leaves_no_chain_without_a_chip,
    fragment.correction_is_free_and_recorded,
    fragment.fragment_keeps_its_history,
    db_rules.drop("history_is_only_added_to"),
    technique.add_technique_retired,
    technique.technique_keeps_its_terms,
    db_rules.drop("technique_is_final"),
    study.study_has_a_technique_on_offer,
  ]
}
