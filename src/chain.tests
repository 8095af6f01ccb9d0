const fresh = Material { mass_ug: 100, exposures: [] }

const imaging = Protocol { forbids: [:air, :split], min_ug: 10, exposes: [], loss_ug: 0, pieces: 1 }

const probe = Protocol {
  forbids: [:coating],
  min_ug: 10,
  exposes: [:air, :coating],
  loss_ug: 5,
  pieces: 1,
}

const cutting = Protocol { forbids: [], min_ug: 20, exposes: [], loss_ug: 9, pieces: 2 }
const digestion = Protocol { forbids: [], min_ug: 41, exposes: [], loss_ug: 0, pieces: 0 }

test "one grain serves four studies, and each is charged for what it spends" {
  visits = forecast(fresh, [imaging, cutting, probe, digestion])
  expect visits.map(visit => visit.arrives.mass_ug) == [100, 100, 46, 41]
  expect visits.map(visit => visit.untouched_spent_ug) == [0, 9, 91, 0]
  expect visits[3].arrives.exposures == [:air, :coating, :split]
}

test "altered material costs nothing, and a piece that was only split is still untouched" {
  expect forecast(Material { mass_ug: 100, exposures: [:heat] }, [probe])[0].untouched_spent_ug == 0
  expect forecast(Material { mass_ug: 100, exposures: [:split] }, [probe])[0].untouched_spent_ug
    == 100
}

test "a chain is refused at its first flaw" {
  expect forecast(fresh, [probe, probe]) fails Flaw {
    position: 1,
    problem: :unsuited(:altered(:coating)),
  }

  expect forecast(fresh, [cutting, imaging]) fails Flaw {
    position: 1,
    problem: :unsuited(:altered(:split)),
  }

  expect forecast(fresh, [cutting, cutting, digestion]) fails Flaw {
    position: 2,
    problem: :unsuited(:too_light),
  }

  expect forecast(fresh, [digestion, cutting]) fails Flaw { position: 1, problem: :nothing_left }

  weighing = Protocol { ..imaging, forbids: [] }
  expect forecast(fresh, [probe, weighing]) fails Flaw { position: 1, problem: :gentle_too_late }
}
