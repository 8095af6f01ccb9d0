// The grains, and the fragments that come of them.
import error
import json { Json }
import sql { Row }
import server/db { Tx }
import server/http { Created }
import server/row_ids { Id }
import server/verbs { Verbs }
import ./access { Curator, Fragments }
import ./material { Exposure, Mass, Micrograms }

pub fn add_routes(edit router: http.Router<Text>) { router.change("POST /grains", add_grain) }

pub data Fragment is Row {
  id: Id<Fragments>,
  grain: Text,
  parent_id: Id<Fragments>?,
  mass_ug: Mass,
  exposures: List<Exposure>,
  loss_ug: Micrograms?,  // It's none for as long as the fragment exists in one piece.
}

pub Fragment is Json { writes_null = true }

type GrainName = Text where 1 <= it.char_count() <= 100
data NewGrain is Json { name: GrainName, mass_ug: Mass, exposures: List<Exposure> = [] }

fn add_grain(_: Curator, edit tx: Tx, new: NewGrain) -> Created<Fragment> {
  exposures = material.merged(new.exposures, [])
  Created(
    tx.execute_one<Fragment>("""
      insert into {access.fragments()} (grain, mass_ug, exposures)
      values ({new.name}, {new.mass_ug}, {exposures}::text[])
      on conflict (grain) where parent_id is null do nothing returning *
      """)
      else fail error.conflict("another grain has that name", code: "name_taken")
  )
}
