// The stored data, and the rules that every change to it has to follow.
import error
import server/saved_state { Tx }
import server/store

const user_name_letters = ascii_set("abcdefghijklmnopqrstuvwxyz0123456789-_")

// Upper case is left out, so no user can be mistaken for another, or for the administrator.
pub type UserName = Text where is_user_name(it), "must be 1 to 40 of a-z, 0-9, - and _"

fn is_user_name(text: Str) -> Bool {
  1 <= text.size <= 40 and text.bytes.all(byte => user_name_letters.has(byte))
}

// A user whose token has been revoked has no hash.
pub data User { token_hash: Text? }

pub data UserIndexes { token_hash: store.Index<Text> }

UserIndexes is store.Indexes<Text, User> {
  fn add_keys(edit self, _name: Text, user: User) {
    if user.token_hash is some(hash) { @token_hash.add_unique(hash) }
  }
}

pub type State {
  pub users: store.Table<Text, User, store.InMemory, UserIndexes> = store.Table(),  // by name
}

pub State is store.Tables

pub const database = saved_state.Database<State>.new()

pub State is saved_state.Stored {
  // Stops a write whose token was revoked while the request was under way.
  fn check_caller(self, user: saved_state.AppUser, _now: Moment) {
    hash = user.key_hash else return
    if @users.get(user.id)?.token_hash != hash { fail error.new(401, code: "token_revoked") }
  }

  fn rules(before: State, after: State, edit tx: Tx) {
    // A new table won't compile until it's listed here.
    State { users } = after

    // Work is credited by name, so a name has to mean the same person for good.
    users_stay = users.all_changes(before.users, (_, _, user) => user is not none)
    kept_users = tx.keeps_rule("a user is never removed", users_stay)
    proved require kept_users
  }
}
