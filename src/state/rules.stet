// The rules that every change to the stored data has to follow. Nothing here calls the code that
// makes the changes, so a slip can't hide in both.
part of state

pub State is saved_state.Stored {
  // Stops a write whose token was revoked while the request was under way.
  fn check_caller(self, user: saved_state.AppUser, _now: Moment) {
    hash = user.key_hash else return
    if @users.get(user.id)?.token_hash != hash { fail error.new(401, code: "token_revoked") }
  }

  fn rules(before: State, after: State, edit tx: Tx) {
    // A new table won't compile until it's listed here.
    State {
      users,
      projects,
      roles,
      marks,
      revisions,
      designs,
      decisions,
      board: _,
      known_faults: _,
    } = after

    // Work is credited by name, so a name has to mean the same person for good.
    users_stay = users.all_changes(before.users, (_, _, user) => user is not none)
    kept_users = tx.keeps_rule("a user is never removed", users_stay)
    proved require kept_users

    same_people = users.all_changes(before.users, (_, _, _) => false)
      and roles.all_changes(before.roles, (_, _, _) => false)
    kept_people = tx.keeps_rule(
      "only the administrator changes users and roles",
      same_people or tx.role >= administrator_role,
    )
    proved require kept_people

    history_stays = revisions.all_old_rows(before.revisions, _ => false)
      and designs.all_old_rows(before.designs, _ => false)
      and decisions.all_old_rows(before.decisions, _ => false)
    kept_history = tx.keeps_rule("history is never rewritten", history_stays)
    proved require kept_history

    authors_stay = projects.all_changes(before.projects, (_, old_project, new_project) => {
      was = old_project else return true
      now = new_project else return false
      now.review.authors.has_all(was.review.authors)
        and (now.review.revision == was.review.revision or now.review.authors.has(tx.user_id))
    })

    kept_authors = tx.keeps_rule("whoever revises a design is its author for good", authors_stay)
    proved require kept_authors

    in_sequence = projects.all_changes(before.projects, (id, _, _) => {
      number = after.revision(id) else return true
      before.revision(id) == number
        or (moves_to(before, after, id, number)
          and revisions.has((id, number))
          and designs.has((id, number)))
    })
      and designs.all_changes(before.designs, ((id, number), _, _) => {
        moves_to(before, after, id, number)
      })
      and revisions.all_changes(before.revisions, ((id, number), _, revision) => {
        moves_to(before, after, id, number)
          and revision?.by == tx.user_id
          and revision?.at == tx.now
      })

    kept_sequence = tx.keeps_rule("each revision is stored in turn, as it was made", in_sequence)
    proved require kept_sequence

    by_others = projects.all_changes(before.projects, (_, old_project, new_project) => {
      review = (new_project else return true).review
      review.approvals.all((piece, approval) => {
        (old_project is some(was) and was.review.approvals.get(piece) == approval)
          or (approval.by == tx.user_id
            and not review.authors.has(tx.user_id)
            and approval.revision == review.revision)
      })
    })

    kept_by_others =
      tx.keeps_rule("nobody approves their own work or an outdated revision", by_others)
    proved require kept_by_others

    signed = decisions.all_changes(before.decisions, (key, _, decision) => {
      is_signed(before, after, tx, key, decision else return true)
    })

    kept_signed = tx.keeps_rule("a decision has its true number, author, time and revision", signed)
    proved require kept_signed

    happened = decisions.all_changes(before.decisions, ((id, _), _, decision) => {
      took_effect(before, after, id, decision else return true)
    })

    kept_happened = tx.keeps_rule("a decision is only stored if it takes effect", happened)
    proved require kept_happened

    recorded = all_reviews(before, after, accounts_for)
    kept_recorded = tx.keeps_rule("each approval and withdrawal is stored, once", recorded)
    proved require kept_recorded

    caused = all_reviews(before, after, has_cause)
    kept_caused = tx.keeps_rule("only a revision or a rejection withdraws an approval", caused)
    proved require kept_caused

    by_reviewers = decisions.all_changes(before.decisions, ((id, _), _, decision) => {
      decision?.verdict == :withdrawn or before.roles.get((id, tx.user_id)) == :reviewer
    })

    kept_by_reviewers = tx.keeps_rule("only a project's reviewers approve or reject", by_reviewers)
    proved require kept_by_reviewers

    explained = decisions.all_changes(before.decisions, (_, _, decision) => {
      decision?.verdict != :rejected
        or (decision?.comment is some(comment) and comment.chars.any(c => not c.is_space()))
    })

    kept_explained = tx.keeps_rule("a rejection gives a reason", explained)
    proved require kept_explained

    by_engineers = designs.all_changes(before.designs, ((id, number), _, design) => {
      if before.roles.get((id, tx.user_id)) == :engineer { return true }
      now = design else return true
      if number == 0 and now.nodes.is_empty() and now.airflows.is_empty() { return true }
      was = before.designs.get((id, number - 1)) else return false
      now.nodes == was.nodes and now.airflows == was.airflows
    })

    kept_by_engineers =
      tx.keeps_rule("only a project's engineers change its nodes and airflows", by_engineers)
    proved require kept_by_engineers

    // A new project's first design has no earlier one, so this covers adding a project too.
    by_administrator = tx.role >= administrator_role
      or designs.all_changes(before.designs, ((id, number), _, design) => {
        before.designs.read((id, number - 1), was => was.tolerance) == design?.tolerance
      })

    kept_tolerance = tx.keeps_rule("only the administrator sets a tolerance", by_administrator)
    proved require kept_tolerance

    may_revise = tx.role >= administrator_role
      or designs.all_changes(
        before.designs,
        ((id, _), _, _) => before.roles.get((id, tx.user_id)) == :engineer,
      )
    kept_may_revise =
      tx.keeps_rule("only a project's engineers, or the administrator, revise it", may_revise)
    proved require kept_may_revise

    notices_stay = after.board.notices.all_old_rows(before.board.notices, _ => false)
      and after.board.approved_inputs.all_old_rows(before.board.approved_inputs, _ => false)
    kept_notices = tx.keeps_rule("a notice is never changed or removed", notices_stay)
    proved require kept_notices

    announced = projects.all_changes(before.projects, (id, _, _) => {
      after.decision_count(id) == before.decision_count(id)
        or after.decision_count(id) == after.board.followed(id)
    })
      and after.board.progress.all_changes(before.board.progress, (id, _, _) => {
        before.board.followed(id) <= after.board.followed(id) <= after.decision_count(id)
      })

    kept_announced =
      tx.keeps_rule("each decision gets its notices at once, and only once", announced)
    proved require kept_announced

    marks_rise = marks.all_changes(before.marks, ((id, name), was, mark) => {
      now = mark else return false
      name == tx.user_id
        and before.roles.get((id, name)) == :installer
        and now.through > (was?.through else 0)
        and before.board.notices.has((id, now.through))
        and now.at == tx.now
    })

    kept_marks = tx.keeps_rule("a mark only rises, to a notice, by its own installer", marks_rise)
    proved require kept_marks

    if not tx.skips_proof {
      proved require if before.is_sound() { after.is_sound() }
      proved require withdraws_exactly(before, after)
      proved require rejects_exactly(before, after)
      proved require if before.knows_true_faults() { after.knows_true_faults() }
      proved require if before.knows_true_faults() { approves_nothing_faulty(before, after) }
      proved require revises_one_project(before, after)
      proved require if before.is_sound() { gives_true_causes(before, after) }
    }
  }
}

fn State.decision_count(self, id: Str) -> Int {
  @projects.read(id, project => project.decision_count) else 0
}

fn State.revision(self, id: Str) -> Int? { @projects.read(id, project => project.review.revision) }

// Whether the change took the project on to this revision from the one before, or began it at 0.
fn moves_to(before: State, after: State, id: Str, number: Int) -> Bool {
  after.revision(id) == number and match before.revision(id) {
    none => number == 0
    some(was) => was < number and was + 1 == number
  }
}

fn State.approval(self, id: Str, piece: Piece) -> Approval? {
  try @projects.read(id, project => project.review.approvals.get(piece))
}

// A new decision takes one of the next numbers, and says who really made it, when, and on what.
fn is_signed(before: State, after: State, tx: Tx, key: (Text, Int), decision: Decision) -> Bool {
  (id, number) = key
  before.decision_count(id) < number <= after.decision_count(id)
    and decision.by == tx.user_id
    and decision.at == tx.now
    and after.revision(id) == decision.revision
}

// Whether the change did to the piece's approval what the decision says.
fn took_effect(before: State, after: State, id: Str, decision: Decision) -> Bool {
  Decision { piece, verdict, revision, by, at, .. } = decision
  (was, now) = (before.approval(id, piece), after.approval(id, piece))
  match verdict {
    :approved => was is none and now == Approval { by, revision, at }
    :withdrawn => was is not none and now is none
    :rejected => now is none
  }
}

type Outcome = (Piece, Verdict)

spec fn State.outcome(self, id: Str, number: Int) -> Outcome? {
  @decisions.row((id, number)).map(decision => (decision.piece, decision.verdict))
}

// Returns what the decisions after `done` and up to `last` say, or none if one is missing or
// repeats another.
fn State.outcomes(self, id: Str, done: Int, last: Int) -> Set<Outcome>? {
  claim (result is not none) == every number: Int {
    if done < number <= last { @is_fresh(id, done, number) }
  }

  claim if result is some(found) {
    every outcome: Outcome {
      found.has(outcome)
        == any number: Int { done < number <= last and @outcome(id, number) == outcome }
    }
  }

  claim every number: Int {
    if done < number <= last
        and result is some(found)
        and @decisions.row((id, number)) is some(decision) {
      found.has((decision.piece, decision.verdict))
    }
  }

  var found = Set<Outcome>(), at = done
  while at < last {
    invariant every outcome: Outcome {
      found.has(outcome)
        == any number: Int { done < number <= at and @outcome(id, number) == outcome }
    }

    at += 1
    Decision { piece, verdict, .. } = try @decisions.get((id, at))
    if found.has((piece, verdict)) { return none }
    found.add((piece, verdict))
  }

  found
}

spec fn State.is_fresh(self, id: Str, done: Int, number: Int) -> Bool {
  @outcome(id, number) is not none and every earlier: Int {
    if done < earlier < number { @outcome(id, earlier) != @outcome(id, number) }
  }
}

// Whether these outcomes have each approval that was given or taken away.
fn accounts_for(outcomes: Set<Outcome>, was: Review, now: Review) -> Bool {
  now.approvals.all((piece, approval) => {
    was.approvals.get(piece) == approval or outcomes.has((piece, :approved))
  })
    and was.approvals.all((piece, _) => {
      now.approvals.has(piece) or outcomes.has((piece, :withdrawn))
    })
}

// Whether the change revised the design or rejected a piece, if it took any approval away.
fn has_cause(outcomes: Set<Outcome>, was: Review, now: Review) -> Bool {
  now.revision != was.revision
    or outcomes.any(((_, verdict)) => verdict is :rejected)
    or was.approvals.all((piece, _) => now.approvals.has(piece))
}

// Tests each project that the change added or edited, given its new decisions and its review before
// and after.
inline fn all_reviews(
  before: State,
  after: State,
  rule: fn(Set<Outcome>, Review, Review) -> Bool,
) -> Bool {
  after.projects.all_changes(before.projects, (id, old_project, new_project) => {
    now = new_project else return true
    was = old_project else Project { name: now.name, review: Review() }
    outcomes = after.outcomes(id, was.decision_count, now.decision_count) else return false
    was.decision_count <= now.decision_count and rule(outcomes, was.review, now.review)
  })
}
