import ./review { Review }
import ./samples { house }

// No request can save such a design now, but one could before a duct's kind was checked.
test "a copy of a design that was saved with a fault is refused" {
  empty = Design { tolerance: 0.5 }
  var state = State {}, mislabeled = house()
  mislabeled.airflows["west-duct"].kind = :extract
  for id in ["source", "target"] {
    state.roles.insert((id, "ann"), :engineer)
    state.projects.insert(id, Project { name: id, review: Review() })
    state.designs.insert((id, 0), empty)
  }

  tx = saved_state.fake_tx("ann", Moment.epoch())
  source = Project { name: "source", review: Review() }
  expect save(edit state, tx, "source", source, empty, mislabeled).status == 201

  sent = NewCopy { based_on: 0, project: "source", revision: 1 }
  expect save_copy(edit state, tx, "target", sent).status == 422
  expect not state.designs.has(("target", 1))
}
