// A cut is the division that makes the chips of an adopted plan.
import error
import sql { Row }
import server/db { Tx }
import server/http { Created }
import server/row_ids { Id }
import server/verbs { Verbs }
import ./access { Curator, Fragments, Plans }
import ./chipping { Cut, Tolerance }
import ./fragments { Division }
import ./loans
import ./material { Mass }

pub fn add_routes(edit router: access.Router) {
  router.change("POST /fragments/:id/cut", record_cut)
}

// The plan that holds a fragment, with the chips that it takes off it.
data Holder is Row { plan_id: Id<Plans>, tolerance: Tolerance, chips_ug: List<Mass> }

fn holder_of(edit tx: Tx, curator: Curator, id: Id<Fragments>) -> Holder? {
  tx.one<Holder>("""
    select id as plan_id, chip_margin_percent, chip_loss_ug, array(
      select chip_ug from {access.plan_steps(curator)}
      where plan_step.plan_id = plan.id and fragment_id = {id} and position = 0 and chip_ug is not null
      order by chip) as chips_ug
    from {access.plans(curator)}
    where id in (select loan.plan_id from {access.loans_awaiting_cut(curator)} where loan.chain_id = {id})
    """)
}

// This records what the balance said, even if more was lost than the plan allowed.
fn record_cut(curator: Curator, edit tx: Tx, id: Id<Fragments>, cut: Cut) -> Created<Division> {
  fragment = error.found(fragments.find(edit tx, id))
  holder = holder_of(edit tx, curator, id)
    else fail error.conflict("that fragment awaits no cut", code: "wrong_status")
  if not cut.makes(holder.chips_ug, holder.tolerance) {
    fail error.conflict(
      "chips_ug needs an entry for each planned chip, either null or within that chip's range",
      code: "wrong_chips",
    )
  }

  pieces = fragments.divide(edit tx, fragment, cut.weighing())
  for chip in 0..cut.chips_ug.size {
    loans.start_chain(
      edit tx,
      holder.plan_id,
      id,
      chip,
      cut.piece_for(chip).map(at => pieces[at].id),
    )
  }

  Created(Division { pieces })
}
