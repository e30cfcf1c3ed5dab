// Adding to a project's history, and the rules that tie it to the standing approvals.
part of state

// Saves a reviewer's decision, and returns its number. `project` already has its effect, and
// `design` is the latest.
pub fn State.save_decision(
  edit self,
  tx: Tx,
  id: Str,
  take project: Project,
  design: Design,
  take decision: Decision,
  withdrawals: [Withdrawal] = [],
) -> Int {
  @record(id, edit project, decision)
  number = project.decision_count
  @save_project(tx, id, project, design, withdrawals)
  number
}

// Saves the design as the revision that `project` has just moved on to.
pub fn State.save_revision(
  edit self,
  tx: Tx,
  id: Str,
  take project: Project,
  design: Design,
  source_authors: Set<Text>,
  withdrawals: [Withdrawal],
) {
  key = (id, project.review.revision)
  @revisions.insert(key, Revision { by: tx.user_id, at: tx.now, source_authors })
  @designs.insert(key, design)
  @save_project(tx, id, project, design, withdrawals)
}

// Every write that changes a project ends here, so none can leave out a notice.
fn State.save_project(
  edit self,
  tx: Tx,
  id: Str,
  take project: Project,
  design: Design,
  withdrawals: [Withdrawal],
) {
  @record_withdrawals(tx, id, edit project, withdrawals)
  @announce(id, project.decision_count, design)
  @projects.put(id, project)
}

fn State.record(edit self, id: Str, edit project: Project, take decision: Decision) {
  project.decision_count += 1
  @decisions.insert((id, project.decision_count), decision)
}

fn State.record_withdrawals(
  edit self,
  tx: Tx,
  id: Str,
  edit project: Project,
  withdrawals: [Withdrawal],
) {
  spec done = old project.decision_count
  claim project.decision_count == done + withdrawals.size
  claim every number: Int {
    if number <= done {
      @decisions.row((id, number)) == (old @decisions).row((id, number))
    } else if number <= project.decision_count {
      @has_withdrawal((id, number), withdrawals[number - done - 1])
    }
  }

  claim every each in withdrawals {
    any number: Int {
      done < number <= project.decision_count and @has_withdrawal((id, number), each)
    }
  }

  revision = project.review.revision
  for at, withdrawal in withdrawals {
    invariant project.decision_count == done + at
    invariant every i in 0..at { @has_withdrawal((id, done + i + 1), withdrawals[i]) }
    invariant every number: Int {
      if number <= done {
        @decisions.row((id, number)) == (old @decisions).row((id, number))
      } else if number <= project.decision_count {
        @has_withdrawal((id, number), withdrawals[number - done - 1])
      }
    }

    Withdrawal { piece, built_on } = withdrawal
    @record(id, edit project, Decision {
      piece,
      verdict: :withdrawn,
      revision,
      by: tx.user_id,
      at: tx.now,
      built_on,
    })
  }
}

// Posts the notices that are due for the project's decisions up to number `last`, which ends a
// request. `design` is that of the revision that they're on. It's public for backlog.stet.
pub fn State.announce(edit self, id: Str, last: Int, design: Design) {
  require @board.followed(id) <= last
  claim @board.followed(id) == last and @board.adds_to(old @board, id)

  done = @board.followed(id)
  var decisions = List<Decision>()
  for number in done..last {
    decisions.push(@decisions.get((id, number + 1)) else panic("the history has no gaps"))
  }

  @board.follow(id, decisions, design)
}

spec fn State.has_withdrawal(self, key: (Text, Int), withdrawal: Withdrawal) -> Bool {
  @decisions.row(key) is some(decision)
    and decision.verdict is :withdrawn
    and decision.piece == withdrawal.piece
    and decision.built_on == withdrawal.built_on
}

// What follows is for `State.rules`. It calls nothing above, so a slip there can't hide in both.

pub fn State.decision_count(self, id: Str) -> Int {
  @projects.read(id, project => project.decision_count) else 0
}

fn State.revision(self, id: Str) -> Int? { @projects.read(id, project => project.review.revision) }

// Whether the change took the project on to this revision from the one before, or began it at 0.
fn moves_to(before: State, after: State, id: Str, number: Int) -> Bool {
  after.revision(id) == number and match before.revision(id) {
    none => number == 0
    some(was) => was < number and was + 1 == number
  }
}

fn State.approval(self, id: Str, piece: Piece) -> Approval? {
  try @projects.read(id, project => project.review.approvals.get(piece))
}

// A new decision takes one of the next numbers, and says who really made it, when, and on what.
fn is_signed(before: State, after: State, tx: Tx, key: (Text, Int), decision: Decision) -> Bool {
  (id, number) = key
  before.decision_count(id) < number <= after.decision_count(id)
    and decision.by == tx.user_id
    and decision.at == tx.now
    and after.revision(id) == decision.revision
}

// Whether the change did to the piece's approval what the decision says.
fn took_effect(before: State, after: State, id: Str, decision: Decision) -> Bool {
  Decision { piece, verdict, revision, by, at, .. } = decision
  (was, now) = (before.approval(id, piece), after.approval(id, piece))
  match verdict {
    :approved => was is none and now == Approval { by, revision, at }
    :withdrawn => was is not none and now is none
    :rejected => now is none
  }
}

type Outcome = (Piece, Verdict)

spec fn State.outcome(self, id: Str, number: Int) -> Outcome? {
  @decisions.row((id, number)).map(decision => (decision.piece, decision.verdict))
}

// Returns what the decisions after `done` and up to `last` say, or none if one is missing or
// repeats another.
fn State.outcomes(self, id: Str, done: Int, last: Int) -> Set<Outcome>? {
  claim (result is not none) == every number: Int {
    if done < number <= last { @is_fresh(id, done, number) }
  }

  claim if result is some(found) {
    every outcome: Outcome {
      found.has(outcome)
        == any number: Int { done < number <= last and @outcome(id, number) == outcome }
    }
  }

  claim every number: Int {
    if done < number <= last
        and result is some(found)
        and @decisions.row((id, number)) is some(decision) {
      found.has((decision.piece, decision.verdict))
    }
  }

  var found = Set<Outcome>(), at = done
  while at < last {
    invariant every outcome: Outcome {
      found.has(outcome)
        == any number: Int { done < number <= at and @outcome(id, number) == outcome }
    }

    at += 1
    Decision { piece, verdict, .. } = try @decisions.get((id, at))
    if found.has((piece, verdict)) { return none }
    found.add((piece, verdict))
  }

  found
}

spec fn State.is_fresh(self, id: Str, done: Int, number: Int) -> Bool {
  @outcome(id, number) is not none and every earlier: Int {
    if done < earlier < number { @outcome(id, earlier) != @outcome(id, number) }
  }
}

// Whether these outcomes have each approval that was given or taken away.
fn accounts_for(outcomes: Set<Outcome>, was: Review, now: Review) -> Bool {
  now.approvals.all((piece, approval) => {
    was.approvals.get(piece) == approval or outcomes.has((piece, :approved))
  })
    and was.approvals.all((piece, _) => {
      now.approvals.has(piece) or outcomes.has((piece, :withdrawn))
    })
}

// Whether the change revised the design or rejected a piece, if it took any approval away.
fn has_cause(outcomes: Set<Outcome>, was: Review, now: Review) -> Bool {
  now.revision != was.revision
    or outcomes.any(((_, verdict)) => verdict is :rejected)
    or was.approvals.all((piece, _) => now.approvals.has(piece))
}

// Tests each project that the change added or edited, given its new decisions and its review before
// and after.
inline fn all_reviews(
  before: State,
  after: State,
  rule: fn(Set<Outcome>, Review, Review) -> Bool,
) -> Bool {
  after.projects.all_changes(before.projects, (id, old_project, new_project) => {
    now = new_project else return true
    was = old_project else Project { name: now.name, review: Review() }
    outcomes = after.outcomes(id, was.decision_count, now.decision_count) else return false
    was.decision_count <= now.decision_count and rule(outcomes, was.review, now.review)
  })
}
