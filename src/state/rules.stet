// The rules that every change to the stored data has to follow. `rules` lists them, and they're
// defined below it in the same order, each with its helpers. Nothing here calls the code that makes
// the changes, so a slip can't hide in both.
//
// Each rule is `inline`, so that the proof for each route sees its body.
part of state

pub State is saved_state.Stored {
  // Stops a write whose token was revoked while the request was under way.
  fn check_caller(self, user: saved_state.AppUser, _now: Moment) {
    hash = user.key_hash else return
    if @users.get(user.id)?.token_hash != hash { fail error.new(401, code: "token_revoked") }
  }

  // Each `keeps_rule` is proved of every route, and is also checked whenever a change is saved.
  fn rules(before: State, after: State, edit tx: Tx) {
    // A new table won't compile until it's listed here, so think about which rules it needs.
    State {
      users: _,
      projects: _,
      roles: _,
      marks: _,
      revisions: _,
      designs: _,
      decisions: _,
      board: _,
      known_faults: _,
    } = after

    // Users and roles.
    kept_users = tx.keeps_rule("a user is never removed", users_stay(before, after))
    proved require kept_users

    kept_roles = tx.keeps_rule(
      "only the administrator changes users and roles",
      only_administrator_changes_people(before, after, tx),
    )
    proved require kept_roles

    // History and revisions.
    kept_history = tx.keeps_rule("history is never rewritten", history_stays(before, after))
    proved require kept_history

    kept_authors = tx.keeps_rule(
      "whoever revises a design is its author for good",
      authors_stay(before, after, tx),
    )
    proved require kept_authors

    kept_sequence = tx.keeps_rule(
      "each revision is stored in turn, as it was made",
      revisions_are_in_sequence(before, after, tx),
    )
    proved require kept_sequence

    // Approvals and decisions.
    kept_independence = tx.keeps_rule(
      "nobody approves their own work or an outdated revision",
      approvals_are_independent_and_current(before, after, tx),
    )
    proved require kept_independence

    kept_signatures = tx.keeps_rule(
      "a decision has its true number, author, time and revision",
      decisions_are_signed(before, after, tx),
    )
    proved require kept_signatures

    kept_effects = tx.keeps_rule(
      "a decision is only stored if it takes effect",
      decisions_take_effect(before, after),
    )
    proved require kept_effects

    kept_records = tx.keeps_rule(
      "each approval and withdrawal is stored, once",
      approvals_and_withdrawals_are_stored(before, after),
    )
    proved require kept_records

    kept_causes = tx.keeps_rule(
      "only a revision or a rejection withdraws an approval",
      withdrawals_have_causes(before, after),
    )
    proved require kept_causes

    kept_reviewers = tx.keeps_rule(
      "only a project's reviewers approve or reject",
      only_reviewers_decide(before, after, tx),
    )
    proved require kept_reviewers

    kept_reasons =
      tx.keeps_rule("a rejection gives a reason", rejections_give_reasons(before, after))
    proved require kept_reasons

    // Who may change a design.
    kept_engineers = tx.keeps_rule(
      "only a project's engineers change its nodes and airflows",
      only_engineers_change_nodes_and_airflows(before, after, tx),
    )
    proved require kept_engineers

    kept_tolerance = tx.keeps_rule(
      "only the administrator sets a tolerance",
      only_administrator_sets_tolerance(before, after, tx),
    )
    proved require kept_tolerance

    kept_revisers = tx.keeps_rule(
      "only a project's engineers, or the administrator, revise it",
      only_engineers_or_administrator_revise(before, after, tx),
    )
    proved require kept_revisers

    // Notices and marks.
    kept_notices =
      tx.keeps_rule("a notice is never changed or removed", notices_stay(before, after))
    proved require kept_notices

    kept_announcements = tx.keeps_rule(
      "each decision gets its notices at once, and only once",
      decisions_are_announced(before, after),
    )
    proved require kept_announcements

    kept_marks = tx.keeps_rule(
      "a mark only rises, to a notice, by its own installer",
      marks_only_rise(before, after, tx),
    )
    proved require kept_marks

    // These seven are in proved_rules.stet, and never run. The tests in rules.tests break rules on
    // purpose, so they set `skips_proof`. `keeps_rule` allows for that by itself, but a bare
    // `proved require` needs this `if`. No route can set it, since package.stet forbids
    // `skip_proof`.
    if not tx.skips_proof {
      proved require if before.is_sound() { after.is_sound() }
      proved require withdraws_exactly(before, after)
      proved require rejects_exactly(before, after)
      proved require if before.knows_true_faults() { after.knows_true_faults() }
      proved require if before.knows_true_faults() { approves_nothing_faulty(before, after) }
      proved require revises_one_project(before, after)
      proved require if before.is_sound() { gives_true_causes(before, after) }
    }
  }
}

// Users and roles.

// Work is credited by name, so a name has to mean the same person for good.
inline fn users_stay(before: State, after: State) -> Bool {
  after.users.all_changes(before.users, (_, _, user) => user is not none)
}

inline fn only_administrator_changes_people(before: State, after: State, tx: Tx) -> Bool {
  same_people = after.users.all_changes(before.users, (_, _, _) => false)
    and after.roles.all_changes(before.roles, (_, _, _) => false)
  same_people or tx.role >= administrator_role
}

// History and revisions.

inline fn history_stays(before: State, after: State) -> Bool {
  after.revisions.all_old_rows(before.revisions, _ => false)
    and after.designs.all_old_rows(before.designs, _ => false)
    and after.decisions.all_old_rows(before.decisions, _ => false)
}

inline fn authors_stay(before: State, after: State, tx: Tx) -> Bool {
  after.projects.all_changes(before.projects, (_, old_project, new_project) => {
    was = old_project else return true
    now = new_project else return false
    now.review.authors.has_all(was.review.authors)
      and (now.review.revision == was.review.revision or now.review.authors.has(tx.user_id))
  })
}

inline fn revisions_are_in_sequence(before: State, after: State, tx: Tx) -> Bool {
  after.projects.all_changes(before.projects, (id, _, _) => {
    number = after.revision(id) else return true
    before.revision(id) == number
      or (moves_to(before, after, id, number)
        and after.revisions.has((id, number))
        and after.designs.has((id, number)))
  })
    and after.designs.all_changes(before.designs, ((id, number), _, _) => {
      moves_to(before, after, id, number)
    })
    and after.revisions.all_changes(before.revisions, ((id, number), _, revision) => {
      moves_to(before, after, id, number) and revision?.by == tx.user_id and revision?.at == tx.now
    })
}

// Whether the change took the project on to this revision from the one before, or began it at 0.
fn moves_to(before: State, after: State, id: Str, number: Int) -> Bool {
  after.revision(id) == number and match before.revision(id) {
    none => number == 0
    some(was) => was < number and was + 1 == number
  }
}

fn State.revision(self, id: Str) -> Int? { @projects.read(id, project => project.review.revision) }

// Approvals and decisions.

inline fn approvals_are_independent_and_current(before: State, after: State, tx: Tx) -> Bool {
  after.projects.all_changes(before.projects, (_, old_project, new_project) => {
    review = (new_project else return true).review
    review.approvals.all((piece, approval) => {
      (old_project is some(was) and was.review.approvals.get(piece) == approval)
        or (approval.by == tx.user_id
          and not review.authors.has(tx.user_id)
          and approval.revision == review.revision)
    })
  })
}

inline fn decisions_are_signed(before: State, after: State, tx: Tx) -> Bool {
  after.decisions.all_changes(before.decisions, (key, _, decision) => {
    is_signed(before, after, tx, key, decision else return true)
  })
}

// A new decision takes one of the next numbers, and says who really made it, when, and on what.
fn is_signed(before: State, after: State, tx: Tx, key: (Text, Int), decision: Decision) -> Bool {
  (id, number) = key
  before.decision_count(id) < number <= after.decision_count(id)
    and decision.by == tx.user_id
    and decision.at == tx.now
    and after.revision(id) == decision.revision
}

fn State.decision_count(self, id: Str) -> Int {
  @projects.read(id, project => project.decision_count) else 0
}

inline fn decisions_take_effect(before: State, after: State) -> Bool {
  after.decisions.all_changes(before.decisions, ((id, _), _, decision) => {
    took_effect(before, after, id, decision else return true)
  })
}

// Whether the change did to the piece's approval what the decision says.
fn took_effect(before: State, after: State, id: Str, decision: Decision) -> Bool {
  Decision { piece, verdict, revision, by, at, .. } = decision
  (was, now) = (before.approval(id, piece), after.approval(id, piece))
  match verdict {
    :approved => was is none and now == Approval { by, revision, at }
    :withdrawn => was is not none and now is none
    :rejected => now is none
  }
}

fn State.approval(self, id: Str, piece: Piece) -> Approval? {
  try @projects.read(id, project => project.review.approvals.get(piece))
}

inline fn approvals_and_withdrawals_are_stored(before: State, after: State) -> Bool {
  all_reviews(before, after, accounts_for)
}

// Whether these outcomes have each approval that was given or taken away.
fn accounts_for(outcomes: Set<Outcome>, was: Review, now: Review) -> Bool {
  now.approvals.all((piece, approval) => {
    was.approvals.get(piece) == approval or outcomes.has((piece, :approved))
  })
    and was.approvals.all((piece, _) => {
      now.approvals.has(piece) or outcomes.has((piece, :withdrawn))
    })
}

inline fn withdrawals_have_causes(before: State, after: State) -> Bool {
  all_reviews(before, after, has_cause)
}

// Whether the change revised the design or rejected a piece, if it took any approval away.
fn has_cause(outcomes: Set<Outcome>, was: Review, now: Review) -> Bool {
  now.revision != was.revision
    or outcomes.any(((_, verdict)) => verdict is :rejected)
    or was.approvals.all((piece, _) => now.approvals.has(piece))
}

// Tests each project that the change added or edited, given its new decisions and its review before
// and after.
inline fn all_reviews(
  before: State,
  after: State,
  rule: fn(Set<Outcome>, Review, Review) -> Bool,
) -> Bool {
  after.projects.all_changes(before.projects, (id, old_project, new_project) => {
    now = new_project else return true
    was = old_project else Project { name: now.name, review: Review() }
    outcomes = after.outcomes(id, was.decision_count, now.decision_count) else return false
    was.decision_count <= now.decision_count and rule(outcomes, was.review, now.review)
  })
}

type Outcome = (Piece, Verdict)

spec fn State.outcome(self, id: Str, number: Int) -> Outcome? {
  @decisions.row((id, number)).map(decision => (decision.piece, decision.verdict))
}

// Returns what the decisions after `done` and up to `last` say, or none if one is missing or
// repeats another.
fn State.outcomes(self, id: Str, done: Int, last: Int) -> Set<Outcome>? {
  claim (result is not none) == every number: Int {
    if done < number <= last { @is_fresh(id, done, number) }
  }

  claim if result is some(found) {
    every outcome: Outcome {
      found.has(outcome)
        == any number: Int { done < number <= last and @outcome(id, number) == outcome }
    }
  }

  claim every number: Int {
    if done < number <= last
        and result is some(found)
        and @decisions.row((id, number)) is some(decision) {
      found.has((decision.piece, decision.verdict))
    }
  }

  var found = Set<Outcome>(), at = done
  while at < last {
    invariant every outcome: Outcome {
      found.has(outcome)
        == any number: Int { done < number <= at and @outcome(id, number) == outcome }
    }

    at += 1
    Decision { piece, verdict, .. } = try @decisions.get((id, at))
    if found.has((piece, verdict)) { return none }
    found.add((piece, verdict))
  }

  found
}

spec fn State.is_fresh(self, id: Str, done: Int, number: Int) -> Bool {
  @outcome(id, number) is not none and every earlier: Int {
    if done < earlier < number { @outcome(id, earlier) != @outcome(id, number) }
  }
}

inline fn only_reviewers_decide(before: State, after: State, tx: Tx) -> Bool {
  after.decisions.all_changes(before.decisions, ((id, _), _, decision) => {
    decision?.verdict == :withdrawn or before.roles.get((id, tx.user_id)) == :reviewer
  })
}

inline fn rejections_give_reasons(before: State, after: State) -> Bool {
  after.decisions.all_changes(before.decisions, (_, _, decision) => {
    decision?.verdict != :rejected
      or (decision?.comment is some(comment) and comment.chars.any(c => not c.is_space()))
  })
}

// Who may change a design.

inline fn only_engineers_change_nodes_and_airflows(before: State, after: State, tx: Tx) -> Bool {
  after.designs.all_changes(before.designs, ((id, number), _, design) => {
    if before.roles.get((id, tx.user_id)) == :engineer { return true }
    now = design else return true
    if number == 0 and now.nodes.is_empty() and now.airflows.is_empty() { return true }
    was = before.designs.get((id, number - 1)) else return false
    now.nodes == was.nodes and now.airflows == was.airflows
  })
}

// A new project's first design has no earlier one, so this covers adding a project too.
inline fn only_administrator_sets_tolerance(before: State, after: State, tx: Tx) -> Bool {
  tx.role >= administrator_role
    or after.designs.all_changes(before.designs, ((id, number), _, design) => {
      before.designs.read((id, number - 1), was => was.tolerance) == design?.tolerance
    })
}

inline fn only_engineers_or_administrator_revise(before: State, after: State, tx: Tx) -> Bool {
  tx.role >= administrator_role or after.designs.all_changes(before.designs, ((id, _), _, _) => {
    before.roles.get((id, tx.user_id)) == :engineer
  })
}

// Notices and marks.

inline fn notices_stay(before: State, after: State) -> Bool {
  after.board.notices.all_old_rows(before.board.notices, _ => false)
    and after.board.approved_inputs.all_old_rows(before.board.approved_inputs, _ => false)
}

inline fn decisions_are_announced(before: State, after: State) -> Bool {
  after.projects.all_changes(before.projects, (id, _, _) => {
    after.decision_count(id) == before.decision_count(id)
      or after.decision_count(id) == after.board.followed(id)
  })
    and after.board.progress.all_changes(before.board.progress, (id, _, _) => {
      before.board.followed(id) <= after.board.followed(id) <= after.decision_count(id)
    })
}

inline fn marks_only_rise(before: State, after: State, tx: Tx) -> Bool {
  after.marks.all_changes(before.marks, ((id, name), was, mark) => {
    now = mark else return false
    name == tx.user_id
      and before.roles.get((id, name)) == :installer
      and now.through > (was?.through else 0)
      and before.board.notices.has((id, now.through))
      and now.at == tx.now
  })
}
