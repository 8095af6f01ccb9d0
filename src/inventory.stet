// Where the sample's mass has gone.
import json { Json }
import sql { Row }
import server/db { Tx }
import server/row
import server/verbs { Verbs }
import ./access { Curator }
import ./material { Exposure }

pub fn add_routes(edit router: access.Router) { router.query("GET /inventory", show_inventory) }

// `registered_ug` is `untouched_ug + altered_ug + lost_ug`, and `free_untouched_ug` is the part of
// `untouched_ug` that no plan holds.
data Inventory is Json {
  grains: Int,
  registered_ug: Int,
  untouched_ug: Int,
  free_untouched_ug: Int,
  altered_ug: Int,
  lost_ug: Int,
}

data Totals is Row { grains: Int, registered_ug: Int, undivided_ug: Int, lost_ug: Int }

fn show_inventory(_: Curator, edit tx: Tx) -> Inventory {
  totals = row.required(tx.one<Totals>("""
    select
      count(*) filter (where parent_id is null) as grains,
      coalesce(sum(mass_ug) filter (where parent_id is null), 0)::bigint as registered_ug,
      coalesce(sum(mass_ug) filter (where loss_ug is null), 0)::bigint as undivided_ug,
      coalesce(sum(loss_ug), 0)::bigint as lost_ug
    from {access.fragments()}
    """))

  untouched_ug = untouched_in(edit tx, access.fragments().where("loss_ug is null").read_only())
  Inventory {
    grains: totals.grains,
    registered_ug: totals.registered_ug,
    untouched_ug,
    free_untouched_ug: untouched_in(edit tx, access.free_fragments()),
    altered_ug: totals.undivided_ug - untouched_ug,
    lost_ug: totals.lost_ug,
  }
}

data Condition is Row { exposures: List<Exposure>, mass_ug: Int }

fn untouched_in(edit tx: Tx, rows: sql.Rows<access.Fragments>) -> Int {
  tx.all<Condition>(
    "select exposures, sum(mass_ug)::bigint as mass_ug from {rows} group by exposures"
  )
    .filter(condition => material.is_untouched(condition.exposures))
    .sum(condition => condition.mass_ug)
}
