// The stored data, and the rules that every change to it has to follow.
part history

import error
import server/saved_state { Tx }
import server/store
import ./board { Board }
import ./coverage { covers }
import ./design { Design }
import ./faults { Fault }
import ./pieces { Piece, builds_on }
import ./review { Approval, Review, Withdrawal, is_affected, is_changed }

// The server library's role for whoever holds ADMIN_TOKEN. Every user has role 0.
pub const administrator_role = 1

const user_name_letters = ascii_set("abcdefghijklmnopqrstuvwxyz0123456789-_")

// Upper case is left out, so no user can be mistaken for another, or for the administrator.
pub type UserName = Text where is_user_name(it), "must be 1 to 40 of a-z, 0-9, - and _"

fn is_user_name(text: Str) -> Bool {
  1 <= text.size <= 40 and text.bytes.all(byte => user_name_letters.has(byte))
}

// A user whose token has been revoked has no hash.
pub data User { token_hash: Text? }

pub data UserIndexes { token_hash: store.Index<Text> }

UserIndexes is store.Indexes<Text, User> {
  fn add_keys(edit self, _name: Text, user: User) {
    if user.token_hash is some(hash) { @token_hash.add_unique(hash) }
  }
}

pub type Role = engineer | reviewer | installer

pub data RoleIndexes { user: store.Index<Text> }

RoleIndexes is store.Indexes<(Text, Text), Role> {
  fn add_keys(edit self, key: (Text, Text), _role: Role) { @user.add(key.1) }
}

pub type ProjectName = Text where 1 <= it.size <= 200
pub data Project { name: ProjectName, review: Review, decision_count: Int = 0 }

// The design itself is in a table of its own, so that listing revisions doesn't read it. A copy has
// `source_authors`, who had worked on what was copied.
pub data Revision { by: Text, at: Moment, source_authors: Set<Text> = Set() }

pub type Verdict = approved | rejected | withdrawn
pub type Comment = Text where 1 <= it.size <= 2_000

// For a withdrawal, `by` and `revision` are those of the revision or rejection that caused it, and
// `built_on` is as in review.Withdrawal.
pub data Decision {
  piece: Piece,
  verdict: Verdict,
  revision: Int,
  by: Text,
  at: Moment,
  comment: Comment? = none,
  built_on: Piece? = none,
}

// By project and piece. The store works these out for decisions that are already saved.
pub data DecisionIndexes {
  approvals: store.Index<(Text, Text)>,
  rejections: store.Index<(Text, Text)>,
}

DecisionIndexes is store.Indexes<(Text, Int), Decision> {
  fn add_keys(edit self, key: (Text, Int), decision: Decision) {
    match decision.verdict {
      :approved => @approvals.add((key.0, "{decision.piece}"))
      :rejected => @rejections.add((key.0, "{decision.piece}"))
      :withdrawn => {}
    }
  }
}

// The last notice that an installer has acknowledged, and when they did.
pub data Mark { through: Int, at: Moment }

pub data KnownFaults { revision: Int, faults: List<Fault> }

// A project's history only grows, so it's kept on disk.
pub type State {
  pub users: store.Table<Text, User, store.InMemory, UserIndexes> = store.Table(),  // by name
  pub projects: store.Table<Text, Project> = store.Table(),                         // by id

  // By project and user.
  pub roles: store.Table<(Text, Text), Role, store.InMemory, RoleIndexes> = store.Table(),
  pub marks: store.Table<(Text, Text), Mark> = store.Table(),

  // By project and number.
  pub revisions: store.Table<(Text, Int), Revision, store.OnDisk> = store.Table(),
  pub designs: store.Table<(Text, Int), Design, store.OnDisk> = store.Table(),
  pub decisions: store.Table<(Text, Int), Decision, store.OnDisk, DecisionIndexes> = store.Table(),

  pub board: Board = Board(),

  // By project. This cache isn't saved, since a later build may know of more kinds of fault.
  pub known_faults: store.Table<Text, KnownFaults, store.Unsaved> = store.Table(),
}

pub State is store.Tables

pub const database = saved_state.Database<State>.new()

pub fn State.members(self, id: Str) -> Map<Text, Role> { members_in(@roles, id) }

// This is given just the roles, so that a proof knows that its result depends on nothing else.
fn members_in(
  roles: store.Table<(Text, Text), Role, store.InMemory, RoleIndexes>,
  id: Str,
) -> Map<Text, Role> {
  var members = Map<Text, Role>()
  for row in roles.all().under(id) { members[row.key().1] = row.value() }
  members
}

pub fn State.read_through(self, id: Str, name: Str) -> Int {
  @marks.get((id, name))?.through else 0
}

pub fn State.design_at(self, id: Str, revision: Int) -> Design {
  @designs.get((id, revision)) else panic("every revision has a design")
}

pub fn State.latest_design(self, id: Str, project: Project) -> Design {
  @design_at(id, project.review.revision)
}

// Returns what `faults.find` does, which for a large design is too slow to repeat for each
// approval. `design` is that of this revision.
pub fn State.find_and_cache_faults(
  edit self,
  id: Str,
  revision: Int,
  design: Design,
) -> List<Fault> {
  if @known_faults.get(id) is some(known) and known.revision == revision { return known.faults }
  found = faults.find(design)
  @known_faults.put(id, KnownFaults { revision, faults: found })
  found
}

// Each start begins with an empty cache, so this holds whatever was saved.
spec fn State.knows_true_faults(self) -> Bool {
  every id: Text {
    if @known_faults.row(id) is some(known) {
      @designs.row((id, known.revision)) is some(design) and are_faults_of(known.faults, design)
    }
  }
}

spec fn are_faults_of(listed: [Fault], design: Design) -> Bool {
  if faults.find(design) returns found { listed == found }
}

// Returns each piece's newest rejection, unless the piece has been approved since. Going backward
// finds that one first, and the piece's older ones are skipped, so a long history costs no more.
pub fn State.open_rejections(self, id: Str) -> Map<Piece, Decision> {
  var open = Map<Piece, Decision>(), done: (Text, Text)? = none
  while @decisions.all_by(it => it.rejections).under(id).before(done).reversed().first()
      is some(row) {
    rejection = row.value()
    key = (id, "{rejection.piece}")
    approvals_since = @decisions.all_with_key(it => it.approvals, key).after(row.key())
    if approvals_since.first() is none { open[rejection.piece] = rejection }
    done = key
  }

  open
}

// Whether the user had worked on the project's design by revision `last`. Revision 0 is nobody's.
pub spec fn State.had_worked_on(self, id: Str, last: Int, user: Str) -> Bool {
  any number: Int {
    1 <= number <= last
      and @revisions.row((id, number)) is some(revision)
      and (revision.by == user or revision.source_authors.has(user))
  }
}

pub fn State.authors_as_of(self, id: Str, last: Int) -> Set<Text> {
  claim every user: Text { result.has(user) == @had_worked_on(id, last, user) }

  var authors = Set<Text>()
  for done in 0..last {
    invariant every user: Text { authors.has(user) == @had_worked_on(id, done, user) }

    revision = @revisions.get((id, done + 1)) else panic("the history has no gaps")
    authors.add(revision.by)
    authors.add_all(revision.source_authors)
  }

  authors
}

// In every project, each standing approval is sound in the latest design.
spec fn State.is_sound(self) -> Bool {
  every id: Text {
    if @projects.row(id) is some(project) {
      @designs.row((id, project.review.revision)) is some(design)
        and design.is_closed()
        and project.review.is_sound(design)
    }
  }
}

pub proof fn new_state_is_sound() { claim State {}.is_sound() }

// A change that makes a new revision withdraws the approvals that it affects, and keeps the others.
spec fn withdraws_exactly(before: State, after: State) -> Bool {
  every id: Text {
    if before.projects.row(id) is some(was)
        and after.projects.row(id) is some(now)
        and now.review.revision != was.review.revision {
      before.designs.row((id, was.review.revision)) is some(old_design)
        and after.designs.row((id, now.review.revision)) is some(new_design)
        and every piece: Piece {
          now.review.approvals.get(piece)
            == if is_affected(old_design, new_design, piece) {
              none
            } else {
              was.review.approvals.get(piece)
            }
        }
    }
  }
}

// Any other change withdraws the approvals that cover a piece which it rejects, and keeps the
// others.
spec fn rejects_exactly(before: State, after: State) -> Bool {
  every id: Text {
    if before.projects.row(id) is some(was)
        and after.projects.row(id) is some(now)
        and now.review.revision == was.review.revision
        and before.designs.row((id, was.review.revision)) is some(design) {
      every piece, approval in was.review.approvals {
        now.review.approvals.get(piece)
          == if any number: Int {
            was.decision_count < number <= now.decision_count
              and after.outcome(id, number) is some((rejected, :rejected))
              and covers(design, piece, rejected)
          } {
            none
          } else {
            some(approval)
          }
      }
    }
  }
}

// A stored withdrawal is of a piece that was itself changed or rejected, or else it names one that
// it was built on directly, and that lost its approval in the same change.
spec fn gives_true_causes(before: State, after: State) -> Bool {
  every id: Text, number: Int {
    if before.projects.row(id) is some(was)
        and after.projects.row(id) is some(now)
        and was.decision_count < number <= now.decision_count
        and after.decisions.row((id, number)) is some(decision)
        and decision.verdict is :withdrawn
        and before.designs.row((id, was.review.revision)) is some(old_design)
        and after.designs.row((id, now.review.revision)) is some(new_design) {
      match decision.built_on {
        none => is_changed(old_design, new_design, decision.piece) or any earlier: Int {
          was.decision_count < earlier < number
            and after.outcome(id, earlier) == (decision.piece, Verdict.rejected)
        }
        some(lower) => builds_on(old_design, decision.piece, lower)
          and was.review.approvals.has(lower)
          and not now.review.approvals.has(lower)
      }
    }
  }
}

// Whatever build saved a design, only its rooms get new approvals while it has a fault.
spec fn approves_nothing_faulty(before: State, after: State) -> Bool {
  every id: Text, piece: Piece {
    if piece is not :room(_)
        and after.projects.row(id) is some(now)
        and now.review.approvals.get(piece) is some(approval)
        and not (before.projects.row(id) is some(was)
          and was.review.approvals.get(piece) == approval) {
      after.designs.row((id, now.review.revision)) is some(design) and are_faults_of([], design)
    }
  }
}

// A change that revises one project leaves the others' approvals, members, marks and designs alone.
spec fn revises_one_project(before: State, after: State) -> Bool {
  every id: Text, other: Text {
    if before.projects.row(id) is some(was)
        and after.projects.row(id) is some(now)
        and now.review.revision != was.review.revision
        and other != id {
      identical(after.projects.row(other), before.projects.row(other))
        and identical(after.roles, before.roles)
        and identical(after.marks, before.marks)
        and every number: Int {
          identical(after.designs.row((other, number)), before.designs.row((other, number)))
        }
    }
  }
}

pub State is saved_state.Stored {
  // Stops a write whose token was revoked while the request was under way.
  fn check_caller(self, user: saved_state.AppUser, _now: Moment) {
    hash = user.key_hash else return
    if @users.get(user.id)?.token_hash != hash { fail error.new(401, code: "token_revoked") }
  }

  fn rules(before: State, after: State, edit tx: Tx) {
    // A new table won't compile until it's listed here.
    State {
      users,
      projects,
      roles,
      marks,
      revisions,
      designs,
      decisions,
      board: _,
      known_faults: _,
    } = after

    // Work is credited by name, so a name has to mean the same person for good.
    users_stay = users.all_changes(before.users, (_, _, user) => user is not none)
    kept_users = tx.keeps_rule("a user is never removed", users_stay)
    proved require kept_users

    same_people = users.all_changes(before.users, (_, _, _) => false)
      and roles.all_changes(before.roles, (_, _, _) => false)
    kept_people = tx.keeps_rule(
      "only the administrator changes users and roles",
      same_people or tx.role >= administrator_role,
    )
    proved require kept_people

    history_stays = revisions.all_old_rows(before.revisions, _ => false)
      and designs.all_old_rows(before.designs, _ => false)
      and decisions.all_old_rows(before.decisions, _ => false)
    kept_history = tx.keeps_rule("history is never rewritten", history_stays)
    proved require kept_history

    authors_stay = projects.all_changes(before.projects, (_, old_project, new_project) => {
      was = old_project else return true
      now = new_project else return false
      now.review.authors.has_all(was.review.authors)
        and (now.review.revision == was.review.revision or now.review.authors.has(tx.user_id))
    })

    kept_authors = tx.keeps_rule("whoever revises a design is its author for good", authors_stay)
    proved require kept_authors

    in_sequence = projects.all_changes(before.projects, (id, _, _) => {
      number = after.revision(id) else return true
      before.revision(id) == number
        or (moves_to(before, after, id, number)
          and revisions.has((id, number))
          and designs.has((id, number)))
    })
      and designs.all_changes(before.designs, ((id, number), _, _) => {
        moves_to(before, after, id, number)
      })
      and revisions.all_changes(before.revisions, ((id, number), _, revision) => {
        moves_to(before, after, id, number)
          and revision?.by == tx.user_id
          and revision?.at == tx.now
      })

    kept_sequence = tx.keeps_rule("each revision is stored in turn, as it was made", in_sequence)
    proved require kept_sequence

    by_others = projects.all_changes(before.projects, (_, old_project, new_project) => {
      review = (new_project else return true).review
      review.approvals.all((piece, approval) => {
        (old_project is some(was) and was.review.approvals.get(piece) == approval)
          or (approval.by == tx.user_id
            and not review.authors.has(tx.user_id)
            and approval.revision == review.revision)
      })
    })

    kept_by_others =
      tx.keeps_rule("nobody approves their own work or an outdated revision", by_others)
    proved require kept_by_others

    signed = decisions.all_changes(before.decisions, (key, _, decision) => {
      is_signed(before, after, tx, key, decision else return true)
    })

    kept_signed = tx.keeps_rule("a decision has its true number, author, time and revision", signed)
    proved require kept_signed

    happened = decisions.all_changes(before.decisions, ((id, _), _, decision) => {
      took_effect(before, after, id, decision else return true)
    })

    kept_happened = tx.keeps_rule("a decision is only stored if it takes effect", happened)
    proved require kept_happened

    recorded = all_reviews(before, after, accounts_for)
    kept_recorded = tx.keeps_rule("each approval and withdrawal is stored, once", recorded)
    proved require kept_recorded

    caused = all_reviews(before, after, has_cause)
    kept_caused = tx.keeps_rule("only a revision or a rejection withdraws an approval", caused)
    proved require kept_caused

    by_reviewers = decisions.all_changes(before.decisions, ((id, _), _, decision) => {
      decision?.verdict == :withdrawn or before.roles.get((id, tx.user_id)) == :reviewer
    })

    kept_by_reviewers = tx.keeps_rule("only a project's reviewers approve or reject", by_reviewers)
    proved require kept_by_reviewers

    explained = decisions.all_changes(before.decisions, (_, _, decision) => {
      decision?.verdict != :rejected
        or (decision?.comment is some(comment) and comment.chars.any(c => not c.is_space()))
    })

    kept_explained = tx.keeps_rule("a rejection gives a reason", explained)
    proved require kept_explained

    by_engineers = designs.all_changes(before.designs, ((id, number), _, design) => {
      if before.roles.get((id, tx.user_id)) == :engineer { return true }
      now = design else return true
      if number == 0 and now.nodes.is_empty() and now.airflows.is_empty() { return true }
      was = before.designs.get((id, number - 1)) else return false
      now.nodes == was.nodes and now.airflows == was.airflows
    })

    kept_by_engineers =
      tx.keeps_rule("only a project's engineers change its nodes and airflows", by_engineers)
    proved require kept_by_engineers

    // A new project's first design has no earlier one, so this covers adding a project too.
    by_administrator = tx.role >= administrator_role
      or designs.all_changes(before.designs, ((id, number), _, design) => {
        before.designs.read((id, number - 1), was => was.tolerance) == design?.tolerance
      })

    kept_tolerance = tx.keeps_rule("only the administrator sets a tolerance", by_administrator)
    proved require kept_tolerance

    may_revise = tx.role >= administrator_role
      or designs.all_changes(
        before.designs,
        ((id, _), _, _) => before.roles.get((id, tx.user_id)) == :engineer,
      )
    kept_may_revise =
      tx.keeps_rule("only a project's engineers, or the administrator, revise it", may_revise)
    proved require kept_may_revise

    notices_stay = after.board.notices.all_old_rows(before.board.notices, _ => false)
      and after.board.approved_inputs.all_old_rows(before.board.approved_inputs, _ => false)
    kept_notices = tx.keeps_rule("a notice is never changed or removed", notices_stay)
    proved require kept_notices

    announced = projects.all_changes(before.projects, (id, _, _) => {
      after.decision_count(id) == before.decision_count(id)
        or after.decision_count(id) == after.board.followed(id)
    })
      and after.board.progress.all_changes(before.board.progress, (id, _, _) => {
        before.board.followed(id) <= after.board.followed(id) <= after.decision_count(id)
      })

    kept_announced =
      tx.keeps_rule("each decision gets its notices at once, and only once", announced)
    proved require kept_announced

    marks_rise = marks.all_changes(before.marks, ((id, name), was, mark) => {
      now = mark else return false
      name == tx.user_id
        and before.roles.get((id, name)) == :installer
        and now.through > (was?.through else 0)
        and before.board.notices.has((id, now.through))
        and now.at == tx.now
    })

    kept_marks = tx.keeps_rule("a mark only rises, to a notice, by its own installer", marks_rise)
    proved require kept_marks

    if not tx.skips_proof {
      proved require if before.is_sound() { after.is_sound() }
      proved require withdraws_exactly(before, after)
      proved require rejects_exactly(before, after)
      proved require if before.knows_true_faults() { after.knows_true_faults() }
      proved require if before.knows_true_faults() { approves_nothing_faulty(before, after) }
      proved require revises_one_project(before, after)
      proved require if before.is_sound() { gives_true_causes(before, after) }
    }
  }
}
