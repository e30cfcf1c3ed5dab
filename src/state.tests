// These tests break each rule in `State.rules` on purpose. The routes never do, so nothing else
// would notice if a rule were weakened.
import ./review { Approval }
import ./samples { flat, flat_with_flow }

// Ann has saved revision 1 of the project "p", which Rita reviews.
fn start() -> State {
  var state = State {}, review = Review()
  _ = review.revise(Design { tolerance: 0.5 }, flat(), "ann")
  state.users.insert("ann", User { token_hash: "hash" })
  state.roles.insert(("p", "ann"), :engineer)
  state.roles.insert(("p", "rita"), :reviewer)
  state.projects.insert("p", Project { name: "Flat", review })
  state.revisions.insert(("p", 1), Revision { by: "ann", at: Moment.epoch() })
  state.designs.insert(("p", 1), flat())
  state.decisions.insert(("p", 1), decision(:rejected))
  state
}

fn decision(verdict: Verdict) -> Decision {
  Decision { piece: :room("study"), verdict, revision: 1, by: "rita", at: Moment.epoch() }
}

// Returns the name of the first rule that this edit breaks, or "".
fn broken_by(user: Str, make_edit: fn(edit State)) -> Text {
  before = start()
  role = if user == "Administrator" { administrator_role } else { 0 }
  var after = copy before, tx = saved_state.fake_tx(user, Moment.epoch(), role)
  make_edit(edit after)
  saved_state.run_rules(before, after, edit tx)
  if tx.broken_rule is some(rule) { "{rule.text()}" } else { "" }
}

fn edit_review(edit state: State, change: fn(edit Review)) {
  expect state.projects.update("p", project => change(edit project.review))
}

test "users stay, and only the administrator changes them or their roles" {
  expect broken_by("ann", state => state.users.remove("ann")) == "a user is never removed"
  expect broken_by("ann", state => state.roles.put(("p", "ann"), :reviewer))
    .contains("administrator")
  expect broken_by("ann", state => state.users.put("ann", User { token_hash: none }))
    .contains("administrator")
}

test "history is never rewritten" {
  rule = "history is never rewritten"
  expect broken_by("ann", state => state.designs.put(("p", 1), flat_with_flow("door", 1))) == rule
  expect broken_by("ann", state => state.revisions.remove(("p", 1))) == rule
  expect broken_by("rita", state => state.decisions.put(("p", 1), decision(:approved))) == rule
}

test "a revision is credited to whoever saves it" {
  revise = "whoever revises a design is its author for good"
  for (user, expected) in [("bo", ""), ("rita", revise)] {
    expect broken_by(user, state => edit_review(edit state, review => {
      _ = review.revise(flat(), flat_with_flow("door", 1), "bo")
    })) == expected
  }

  expect broken_by("ann", state => state.projects.remove("p")) == revise
}

test "an author can't approve under another name" {
  approval = Approval { by: "rita", revision: 1, at: Moment.epoch() }
  for (user, expected) in [
    ("rita", ""),
    ("ann", "nobody approves their own work or an outdated revision"),
  ] {
    expect broken_by(user, state => edit_review(edit state, review => {
      expect review.approve(flat(), :room("study"), approval) is none
    })) == expected
  }
}

test "reviewers decide, and engineers revise" {
  expect broken_by("rita", state => state.decisions.insert(("p", 2), decision(:approved))) == ""
  expect broken_by("ann", state => state.decisions.insert(("p", 2), decision(:approved)))
    .contains("reviewers")
  expect broken_by("ann", state => state.designs.insert(("p", 2), flat())) == ""
  expect broken_by("rita", state => state.designs.insert(("p", 2), flat())).contains("engineers")
}

test "an engineer can't widen the tolerance, and the administrator can't change anything else" {
  wider = Design { ..flat(), tolerance: 9 }
  expect broken_by("Administrator", state => state.designs.insert(("p", 2), wider)) == ""
  expect broken_by("ann", state => state.designs.insert(("p", 2), wider))
    == "only the administrator sets a tolerance"

  var emptier = flat()
  emptier.nodes.swap_remove("study")
  other = each(flat_with_flow("door", 1), emptier)
  expect broken_by("Administrator", state => state.designs.insert(("p", 2), other))
    == "only a project's engineers change its nodes and airflows"
}
