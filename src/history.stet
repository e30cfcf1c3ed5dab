// Adding to a project's history, and the rules that tie it to the standing approvals.
part of state

// Adds a decision to the project's history. The caller saves the project afterward.
pub fn State.record(edit self, id: Str, edit project: Project, take decision: Decision) {
  project.decision_count += 1
  @decisions.insert((id, project.decision_count), decision)
}

pub fn State.record_withdrawals(
  edit self,
  tx: Tx,
  id: Str,
  edit project: Project,
  withdrawals: [Withdrawal],
) {
  revision = project.review.revision
  for withdrawal in withdrawals {
    Withdrawal { piece, built_on } = withdrawal
    @record(id, edit project, Decision {
      piece,
      verdict: :withdrawn,
      revision,
      by: tx.user_id,
      at: tx.now,
      built_on,
    })
  }
}

// What follows is for `State.rules`. It calls nothing above, so a slip there can't hide in both.

fn State.decision_count(self, id: Str) -> Int {
  @projects.read(id, project => project.decision_count) else 0
}

fn State.approval(self, id: Str, piece: Piece) -> Approval? {
  try @projects.read(id, project => project.review.approvals.get(piece))
}

// A new decision takes one of the next numbers, and says who really made it, when, and on what.
fn is_signed(before: State, after: State, tx: Tx, key: (Text, Int), decision: Decision) -> Bool {
  (id, number) = key
  before.decision_count(id) < number <= after.decision_count(id)
    and decision.by == tx.user_id
    and decision.at == tx.now
    and after.projects.read(id, project => project.review.revision) == decision.revision
}

// Whether the change did to the piece's approval what the decision says.
fn took_effect(before: State, after: State, id: Str, decision: Decision) -> Bool {
  Decision { piece, verdict, revision, by, at, .. } = decision
  (was, now) = (before.approval(id, piece), after.approval(id, piece))
  match verdict {
    :approved => was is none and now == Approval { by, revision, at }
    :withdrawn => was is not none and now is none
    :rejected => now is none
  }
}
