// Adding to a project's history.
part of state

// Saves a reviewer's decision, and returns its number. `project` already has its effect, and
// `design` is the latest.
pub fn State.save_decision(
  edit self,
  tx: Tx,
  id: Str,
  take project: Project,
  design: Design,
  take decision: Decision,
  withdrawals: [Withdrawal] = [],
) -> Int {
  @record(id, edit project, decision)
  number = project.decision_count
  @save_project(tx, id, project, design, withdrawals)
  number
}

// Saves the design as the revision that `project` has just moved on to.
pub fn State.save_revision(
  edit self,
  tx: Tx,
  id: Str,
  take project: Project,
  design: Design,
  source_authors: Set<Text>,
  withdrawals: [Withdrawal],
) {
  key = (id, project.review.revision)
  @revisions.insert(key, Revision { by: tx.user_id, at: tx.now, source_authors })
  @designs.insert(key, design)
  @save_project(tx, id, project, design, withdrawals)
}

// Every write that changes a project ends here, so none can leave out a notice.
fn State.save_project(
  edit self,
  tx: Tx,
  id: Str,
  take project: Project,
  design: Design,
  withdrawals: [Withdrawal],
) {
  @record_withdrawals(tx, id, edit project, withdrawals)
  @announce(id, project.decision_count, design)
  @projects.put(id, project)
}

fn State.record(edit self, id: Str, edit project: Project, take decision: Decision) {
  project.decision_count += 1
  @decisions.insert((id, project.decision_count), decision)
}

fn State.record_withdrawals(
  edit self,
  tx: Tx,
  id: Str,
  edit project: Project,
  withdrawals: [Withdrawal],
) {
  spec done = old project.decision_count
  claim project.decision_count == done + withdrawals.size
  claim every number: Int {
    if number <= done {
      @decisions.row((id, number)) == (old @decisions).row((id, number))
    } else if number <= project.decision_count {
      @has_withdrawal((id, number), withdrawals[number - done - 1])
    }
  }

  claim every each in withdrawals {
    any number: Int {
      done < number <= project.decision_count and @has_withdrawal((id, number), each)
    }
  }

  revision = project.review.revision
  for at, withdrawal in withdrawals {
    invariant project.decision_count == done + at
    invariant every i in 0..at { @has_withdrawal((id, done + i + 1), withdrawals[i]) }
    invariant every number: Int {
      if number <= done {
        @decisions.row((id, number)) == (old @decisions).row((id, number))
      } else if number <= project.decision_count {
        @has_withdrawal((id, number), withdrawals[number - done - 1])
      }
    }

    Withdrawal { piece, built_on } = withdrawal
    @record(id, edit project, Decision {
      piece,
      verdict: :withdrawn,
      revision,
      by: tx.user_id,
      at: tx.now,
      built_on,
    })
  }
}

// Posts the notices that are due for the project's decisions up to number `last`, which ends a
// request. `design` is that of the revision that they're on. It's public for backlog.stet.
pub fn State.announce(edit self, id: Str, last: Int, design: Design) {
  require @board.followed(id) <= last
  claim @board.followed(id) == last and @board.adds_to(old @board, id)

  done = @board.followed(id)
  var decisions = List<Decision>()
  for number in done..last {
    decisions.push(@decisions.get((id, number + 1)) else panic("the history has no gaps"))
  }

  @board.follow(id, decisions, design)
}

spec fn State.has_withdrawal(self, key: (Text, Int), withdrawal: Withdrawal) -> Bool {
  @decisions.row(key) is some(decision)
    and decision.verdict is :withdrawn
    and decision.piece == withdrawal.piece
    and decision.built_on == withdrawal.built_on
}
