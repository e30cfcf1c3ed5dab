// The stored data. Its parts read it (lookups and fault_cache), add to it (history), and say what
// every change to it has to keep true (rules and proved_rules).
part state/lookups, state/fault_cache, state/history, state/rules, state/proved_rules

import error
import server/saved_state { Tx }
import server/store
import ./board { Board }
import ./coverage { covers }
import ./design { Design }
import ./faults { Fault }
import ./pieces { Piece, builds_on }
import ./review { Approval, Review, Withdrawal, is_affected, is_changed }

// The server library's role for whoever holds ADMIN_TOKEN. Every user has role 0.
pub const administrator_role = 1

const user_name_letters = ascii_set("abcdefghijklmnopqrstuvwxyz0123456789-_")

// Upper case is left out, so no user can be mistaken for another, or for the administrator.
pub type UserName = Text where is_user_name(it), "must be 1 to 40 of a-z, 0-9, - and _"

fn is_user_name(text: Str) -> Bool {
  1 <= text.size <= 40 and text.bytes.all(byte => user_name_letters.has(byte))
}

// A user whose token has been revoked has no hash.
pub data User { token_hash: Text? }

pub data UserIndexes { token_hash: store.Index<Text> }

UserIndexes is store.Indexes<Text, User> {
  fn add_keys(edit self, _name: Text, user: User) {
    if user.token_hash is some(hash) { @token_hash.add_unique(hash) }
  }
}

pub type Role = engineer | reviewer | installer

pub data RoleIndexes { user: store.Index<Text> }

RoleIndexes is store.Indexes<(Text, Text), Role> {
  fn add_keys(edit self, key: (Text, Text), _role: Role) { @user.add(key.1) }
}

pub type ProjectName = Text where 1 <= it.size <= 200
pub data Project { name: ProjectName, review: Review, decision_count: Int = 0 }

// The design itself is in a table of its own, so that listing revisions doesn't read it. A copy has
// `source_authors`, who had worked on what was copied.
pub data Revision { by: Text, at: Moment, source_authors: Set<Text> = Set() }

pub type Verdict = approved | rejected | withdrawn
pub type Comment = Text where 1 <= it.size <= 2_000

// For a withdrawal, `by` and `revision` are those of the revision or rejection that caused it, and
// `built_on` is as in review.Withdrawal.
pub data Decision {
  piece: Piece,
  verdict: Verdict,
  revision: Int,
  by: Text,
  at: Moment,
  comment: Comment? = none,
  built_on: Piece? = none,
}

// By project and piece. The store works these out for decisions that are already saved.
pub data DecisionIndexes {
  approvals: store.Index<(Text, Text)>,
  rejections: store.Index<(Text, Text)>,
}

DecisionIndexes is store.Indexes<(Text, Int), Decision> {
  fn add_keys(edit self, key: (Text, Int), decision: Decision) {
    match decision.verdict {
      :approved => @approvals.add((key.0, "{decision.piece}"))
      :rejected => @rejections.add((key.0, "{decision.piece}"))
      :withdrawn => {}
    }
  }
}

// The last notice that an installer has acknowledged, and when they did.
pub data Mark { through: Int, at: Moment }

// A project's history only grows, so it's kept on disk.
pub type State {
  pub users: store.Table<Text, User, store.InMemory, UserIndexes> = store.Table(),  // by name
  pub projects: store.Table<Text, Project> = store.Table(),                         // by id

  // By project and user.
  pub roles: store.Table<(Text, Text), Role, store.InMemory, RoleIndexes> = store.Table(),
  pub marks: store.Table<(Text, Text), Mark> = store.Table(),

  // By project and number.
  pub revisions: store.Table<(Text, Int), Revision, store.OnDisk> = store.Table(),
  pub designs: store.Table<(Text, Int), Design, store.OnDisk> = store.Table(),
  pub decisions: store.Table<(Text, Int), Decision, store.OnDisk, DecisionIndexes> = store.Table(),

  pub board: Board = Board(),

  // By project. This cache isn't saved, since a later build may know of more kinds of fault.
  pub known_faults: store.Table<Text, KnownFaults, store.Unsaved> = store.Table(),
}

pub State is store.Tables

pub const database = saved_state.Database<State>.new()
