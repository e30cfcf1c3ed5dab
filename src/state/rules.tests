// These tests break each rule in `State.rules` on purpose. The routes never do, so nothing else
// would notice if a rule were weakened.
import /src/design { Name }
import /src/samples { house, house_with_flow }

// Ann has saved revision 1 of the project "p", and Rita has approved its bedroom.
fn start() -> State {
  var state = State {}, review = Review()
  _ = review.revise(Design { tolerance: 0.5 }, house(), "ann")
  state.users.insert("ann", User { token_hash: "hash" })
  state.roles.insert(("p", "ann"), :engineer)
  state.roles.insert(("p", "rita"), :reviewer)
  state.roles.insert(("p", "ian"), :installer)
  state.projects.insert("p", Project { name: "House", review })
  state.revisions.insert(("p", 1), Revision { by: "ann", at: Moment.epoch() })
  state.designs.insert(("p", 1), house())
  approve(edit state, "bedroom", "rita")
  state
}

fn decision(verdict: Verdict, room: Name = "study", by: Str = "rita") -> Decision {
  Decision { piece: :room(room), verdict, revision: 1, by, at: Moment.epoch(), comment: "why" }
}

fn store(edit state: State, new: Decision) {
  var project = state.projects.get("p") else panic("the project is missing")
  state.record("p", edit project, new)
  state.projects.put("p", project)
}

fn add_approval(edit state: State, room: Name, by: Str) {
  approval = Approval { by, revision: 1, at: Moment.epoch() }
  edit_review(edit state, review => {
    expect review.approve(house(), [], :room(room), approval) is none
  })
}

fn take_approval(edit state: State, room: Name) {
  edit_review(edit state, review => { _ = review.reject(house(), :room(room)) })
}

// This does all that the route does.
fn approve(edit state: State, room: Name, by: Str) {
  add_approval(edit state, room, by)
  store(edit state, decision(:approved, room, by))
  announce(edit state)
}

fn announce(edit state: State) { state.announce("p", state.decision_count("p"), house()) }

// Returns the name of the first rule that this edit breaks, or "".
fn broken_by(user: Str, make_edit: fn(edit State)) -> Text { broken_from(start(), user, make_edit) }

fn broken_from(before: State, user: Str, make_edit: fn(edit State)) -> Text {
  role = if user == "Administrator" { administrator_role } else { 0 }
  var after = copy before, tx = saved_state.fake_tx(user, Moment.epoch(), role)
  make_edit(edit after)
  saved_state.run_rules(before, after, edit tx)
  if tx.broken_rule is some(rule) { "{rule.text()}" } else { "" }
}

fn edit_review(edit state: State, change: fn(edit Review)) {
  expect state.projects.update("p", project => change(edit project.review))
}

test "users stay, and only the administrator changes them or their roles" {
  expect broken_by("ann", state => state.users.remove("ann")) == "a user is never removed"
  expect broken_by("ann", state => state.roles.put(("p", "ann"), :reviewer))
    .contains("administrator")
  expect broken_by("ann", state => state.users.put("ann", User { token_hash: none }))
    .contains("administrator")
}

test "history is never rewritten" {
  rule = "history is never rewritten"
  expect broken_by("ann", state => state.designs.put(("p", 1), house_with_flow("door", 1))) == rule
  expect broken_by("ann", state => state.revisions.remove(("p", 1))) == rule
  expect broken_by("rita", state => state.decisions.put(("p", 1), decision(:approved))) == rule
}

// This does all that the route does.
fn revise(edit state: State, next: Design, by: Str) {
  var project = state.projects.get("p") else panic("the project is missing")
  withdrawals = project.review.revise(house(), next, by)
  state.save_revision(
    saved_state.fake_tx(by, Moment.epoch()),
    "p",
    project,
    next,
    Set(),
    withdrawals,
  )
}

test "a revision is credited to whoever saves it" {
  rule = "whoever revises a design is its author for good"
  for (user, expected) in [("ann", ""), ("rita", rule)] {
    expect broken_by(user, state => revise(edit state, house_with_flow("door", 1), "ann"))
      == expected
  }

  expect broken_by("ann", state => state.projects.remove("p")) == rule
}

test "a revision is stored whole, under the next number, with its true author and time" {
  rule = "each revision is stored in turn, as it was made"
  fair = Revision { by: "ann", at: Moment.epoch() }
  expect broken_by("ann", state => state.designs.insert(("p", 2), house())) == rule
  expect broken_by("ann", state => state.revisions.insert(("p", 2), fair)) == rule
  expect broken_by("ann", state => {
    revise(edit state, house(), "ann")
    match each(0..5) {
      0 => state.designs.remove(("p", 2))
      1 => state.revisions.remove(("p", 2))
      2 => state.revisions.put(("p", 2), Revision { ..fair, by: "rita" })
      3 => state.revisions.put(("p", 2), Revision { ..fair, at: Moment.epoch() - 1h })
      else => edit_review(edit state, review => { _ = review.revise(house(), house(), "ann") })
    }
  }) == rule
}

test "an author can't approve under another name" {
  expect broken_by("rita", state => approve(edit state, "study", "rita")) == ""
  expect broken_by("ann", state => approve(edit state, "study", "rita"))
    == "nobody approves their own work or an outdated revision"
}

test "reviewers decide, and engineers revise" {
  rule = "only a project's reviewers approve or reject"
  other = each("ian", "outsider", "Administrator")
  expect broken_by(other, state => approve(edit state, "study", other)) == rule
  expect broken_by("rita", state => {
    store(edit state, decision(:rejected))
    announce(edit state)
  }) == ""

  for user in [other, "ann"] {
    expect broken_by(user, state => store(edit state, decision(:rejected, by: user))) == rule
  }

  expect broken_by("ann", state => revise(edit state, house(), "ann")) == ""
  for user in ["rita", "ian", "outsider"] {
    expect broken_by(user, state => revise(edit state, house(), user))
      == "only a project's engineers, or the administrator, revise it"
  }
}

test "a decision can't be misnumbered, backdated or put in someone else's name" {
  rule = "a decision has its true number, author, time and revision"
  fair = decision(:rejected)
  expect broken_by("rita", state => state.decisions.insert(("p", each(0, 2)), fair)) == rule
  for false_one in [
    Decision { ..fair, by: "ann" },
    Decision { ..fair, at: Moment.epoch() - 1h },
    Decision { ..fair, revision: 0 },
  ] {
    expect broken_by("rita", state => store(edit state, false_one)) == rule
  }
}

test "a rejection can't be stored without a reason" {
  comment: Comment? = each(none, some(" "), some("\n\u{3000}"))
  expect broken_by("rita", state => store(edit state, Decision { ..decision(:rejected), comment }))
    == "a rejection gives a reason"
}

test "a decision that changed nothing can't be stored" {
  user = each("rita", "outsider")
  for (verdict, room) in [
    (Verdict.withdrawn, "bedroom"),
    (:withdrawn, "study"),
    (:approved, "bedroom"),
    (:approved, "study"),
    (:rejected, "bedroom"),
  ] {
    expect broken_by(user, state => store(edit state, decision(verdict, room, user)))
      == "a decision is only stored if it takes effect"
  }
}

test "no approval is given or taken away without a decision in the history" {
  rule = "each approval and withdrawal is stored, once"
  user = each("rita", "outsider")
  expect broken_by(user, state => add_approval(edit state, "study", user)) == rule
  expect broken_by(user, state => take_approval(edit state, "bedroom")) == rule
  expect broken_by(user, state => {
    take_approval(edit state, "bedroom")
    store(edit state, decision(:rejected, "bedroom", user))
  }) == rule

  expect broken_by("outsider", state => {
    take_approval(edit state, "bedroom")
    add_approval(edit state, "bedroom", "outsider")
  }) == rule
}

test "the history has no repeats and no gaps" {
  rule = "each approval and withdrawal is stored, once"
  expect broken_by("rita", state => {
    approve(edit state, "study", "rita")
    store(edit state, decision(:approved))
  }) == rule

  expect broken_by("rita", state => {
    expect state.projects.update("p", project => project.decision_count = each(0, 2))
  }) == rule
}

fn withdraw_bedroom(edit state: State, by: Str) {
  take_approval(edit state, "bedroom")
  store(edit state, decision(:withdrawn, "bedroom", by))
  announce(edit state)
}

test "a withdrawal needs a cause, and a rejection needs a reviewer" {
  for (user, expected) in [
    ("rita", ""),
    ("outsider", "only a project's reviewers approve or reject"),
  ] {
    expect broken_by(user, state => withdraw_bedroom(edit state, user))
      == "only a revision or a rejection withdraws an approval"
    expect broken_by(user, state => {
      store(edit state, decision(:rejected, "bedroom", user))
      withdraw_bedroom(edit state, user)
    }) == expected
  }
}

test "an engineer can't widen the tolerance, and the administrator can't change anything else" {
  wider = Design { ..house(), tolerance: 9 }
  expect broken_by("Administrator", state => revise(edit state, wider, "Administrator")) == ""
  expect broken_by("ann", state => revise(edit state, wider, "ann"))
    == "only the administrator sets a tolerance"

  var emptier = house()
  emptier.nodes.swap_remove("study")
  other = each(house_with_flow("door", 1), emptier)
  expect broken_by("Administrator", state => revise(edit state, other, "Administrator"))
    == "only a project's engineers change its nodes and airflows"
}

test "only the administrator adds a project" {
  for (user, expected) in [
    ("Administrator", ""),
    ("ann", "only the administrator sets a tolerance"),
  ] {
    expect broken_by(user, state => {
      state.projects.insert("q", Project { name: "School", review: Review() })
      state.revisions.insert(("q", 0), Revision { by: user, at: Moment.epoch() })
      state.designs.insert(("q", 0), Design { tolerance: 1 })
    }) == expected
  }
}

test "a mark is only raised, to a notice that exists, by the installer whose it is" {
  var before = start()
  for number in 1..=3 {
    if number == 2 {
      approve(edit before, "bedroom", "rita")
    } else {
      withdraw_bedroom(edit before, "rita")
    }
  }

  before.roles.insert(("p", "ivy"), :installer)
  before.marks.insert(("p", "ian"), Mark { through: 2, at: Moment.epoch() })
  fair = Mark { through: 3, at: Moment.epoch() }
  expect broken_from(before, "ian", state => state.marks.put(("p", "ian"), fair)) == ""

  rule = "a mark only rises, to a notice, by its own installer"
  expect broken_from(before, "ian", state => state.marks.remove(("p", "ian"))) == rule
  for (user, name, mark) in [
    ("ivy", "ian", fair),
    ("ann", "ann", fair),
    ("ian", "ian", Mark { ..fair, through: 1 }),
    ("ian", "ian", Mark { ..fair, through: 4 }),
    ("ian", "ian", Mark { ..fair, at: Moment.epoch() - 1h }),
  ] {
    expect broken_from(before, user, state => state.marks.put(("p", name), mark)) == rule
  }
}

test "no notice is lost, left out or made up" {
  var stopped = start()
  withdraw_bedroom(edit stopped, "rita")
  expect broken_from(stopped, "rita", state => state.board = Board())
    == "a notice is never changed or removed"

  rule = "each decision gets its notices at once, and only once"
  expect broken_by("rita", state => {
    take_approval(edit state, "bedroom")
    for verdict in [Verdict.rejected, :withdrawn] {
      store(edit state, decision(verdict, "bedroom"))
    }
  }) == rule

  expect broken_by(
    "rita",
    state => state.board.follow("p", [decision(:withdrawn, "bedroom")], house()),
  ) == rule
}
