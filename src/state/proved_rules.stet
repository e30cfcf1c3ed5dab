// The rules that `State.rules` proves of every change, but doesn't run. They're about whole tables,
// or all that a piece covers.
part of state

// In every project, each standing approval is sound in the latest design.
spec fn State.is_sound(self) -> Bool {
  every id: Text {
    if @projects.row(id) is some(project) {
      @designs.row((id, project.review.revision)) is some(design)
        and design.is_closed()
        and project.review.is_sound(design)
    }
  }
}

pub proof fn new_state_is_sound() { claim State {}.is_sound() }

// A change that makes a new revision withdraws the approvals that it affects, and keeps the others.
spec fn withdraws_exactly(before: State, after: State) -> Bool {
  every id: Text {
    if before.projects.row(id) is some(was)
        and after.projects.row(id) is some(now)
        and now.review.revision != was.review.revision {
      before.designs.row((id, was.review.revision)) is some(old_design)
        and after.designs.row((id, now.review.revision)) is some(new_design)
        and every piece: Piece {
          now.review.approvals.get(piece)
            == if is_affected(old_design, new_design, piece) {
              none
            } else {
              was.review.approvals.get(piece)
            }
        }
    }
  }
}

// Any other change withdraws the approvals that cover a piece which it rejects, and keeps the
// others.
spec fn rejects_exactly(before: State, after: State) -> Bool {
  every id: Text {
    if before.projects.row(id) is some(was)
        and after.projects.row(id) is some(now)
        and now.review.revision == was.review.revision
        and before.designs.row((id, was.review.revision)) is some(design) {
      every piece, approval in was.review.approvals {
        now.review.approvals.get(piece)
          == if any number: Int {
            was.decision_count < number <= now.decision_count
              and after.outcome(id, number) is some((rejected, :rejected))
              and covers(design, piece, rejected)
          } {
            none
          } else {
            some(approval)
          }
      }
    }
  }
}

// The cache has only true faults. Each start begins with it empty, so this holds whatever was
// saved.
spec fn State.knows_true_faults(self) -> Bool {
  every id: Text {
    if @known_faults.row(id) is some(known) {
      @designs.row((id, known.revision)) is some(design) and are_faults_of(known.faults, design)
    }
  }
}

spec fn are_faults_of(listed: [Fault], design: Design) -> Bool {
  if faults.find(design) returns found { listed == found }
}

// Whatever build saved a design, only its rooms get new approvals while it has a fault.
spec fn approves_nothing_faulty(before: State, after: State) -> Bool {
  every id: Text, piece: Piece {
    if piece is not :room(_)
        and after.projects.row(id) is some(now)
        and now.review.approvals.get(piece) is some(approval)
        and not (before.projects.row(id) is some(was)
          and was.review.approvals.get(piece) == approval) {
      after.designs.row((id, now.review.revision)) is some(design) and are_faults_of([], design)
    }
  }
}

// A change that revises one project leaves the others' approvals, members, marks and designs alone.
spec fn revises_one_project(before: State, after: State) -> Bool {
  every id: Text, other: Text {
    if before.projects.row(id) is some(was)
        and after.projects.row(id) is some(now)
        and now.review.revision != was.review.revision
        and other != id {
      identical(after.projects.row(other), before.projects.row(other))
        and identical(after.roles, before.roles)
        and identical(after.marks, before.marks)
        and every number: Int {
          identical(after.designs.row((other, number)), before.designs.row((other, number)))
        }
    }
  }
}

// A stored withdrawal is of a piece that was itself changed or rejected, or else it names one that
// it was built on directly, and that lost its approval in the same change.
spec fn gives_true_causes(before: State, after: State) -> Bool {
  every id: Text, number: Int {
    if before.projects.row(id) is some(was)
        and after.projects.row(id) is some(now)
        and was.decision_count < number <= now.decision_count
        and after.decisions.row((id, number)) is some(decision)
        and decision.verdict is :withdrawn
        and before.designs.row((id, was.review.revision)) is some(old_design)
        and after.designs.row((id, now.review.revision)) is some(new_design) {
      match decision.built_on {
        none => is_changed(old_design, new_design, decision.piece) or any earlier: Int {
          was.decision_count < earlier < number
            and after.outcome(id, earlier) == (decision.piece, Verdict.rejected)
        }
        some(lower) => builds_on(old_design, decision.piece, lower)
          and was.review.approvals.has(lower)
          and not now.review.approvals.has(lower)
      }
    }
  }
}
