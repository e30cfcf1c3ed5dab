// Who may do what in a project. Handlers get a project from here, and don't test roles themselves.
import error
import server/http { SignedIn }
import server/saved_state { Tx }
import ./state { administrator_role, database, Project, Role, State }

pub type Action = read_approved | read_work | revise | decide | acknowledge

table may(role: Role, action: Action) -> Bool {
  _                      | :read_approved => true
  :engineer or :reviewer | :read_work     => true
  :engineer              | :revise        => true
  :reviewer              | :decide        => true
  :installer             | :acknowledge   => true
  _                      | _              => false
}

// Whoever a request is for.
pub data Person { name: Text, is_administrator: Bool }

pub fn reader(caller: SignedIn<Text>) -> Person {
  Person { name: caller.id, is_administrator: caller.role >= administrator_role }
}

// A write uses this, since `State.rules` is about the change's user, and a proof doesn't know that
// the caller is the same person.
pub fn writer(tx: Tx) -> Person {
  Person { name: tx.user_id, is_administrator: tx.role >= administrator_role }
}

// The administrator may read any project. To an outsider, a project doesn't exist.
pub fn project(state: State, person: Person, id: Str, action: Action) -> Project {
  spec role = state.roles.row((id, person.name))
  spec is_permitted = if person.is_administrator {
    action is :read_approved | :read_work
  } else {
    match action {
      :read_approved => role is not none
      :read_work => role is some(:engineer | :reviewer)
      :revise => role == :engineer
      :decide => role == :reviewer
      :acknowledge => role == :installer
    }
  }

  claim succeeds == (is_permitted and state.projects.row(id) is not none)
  claim if succeeds {
    state.projects.row(id) is some(found) and identical(found, result)
  }

  is_allowed = if person.is_administrator {
    action is :read_approved | :read_work
  } else {
    may(error.found(state.roles.get((id, person.name))), action)
  }

  if not is_allowed {
    fail error.forbidden("your role doesn't allow that", code: "wrong_role")
  }

  error.found(state.projects.get(id))
}

// Refuses a caller as `project` would, before the handler reads what they sent or begins its write.
// Roles can change after this, so the handler still gets its project from `project`.
pub fn check_early(caller: SignedIn<Text>, id: Str, action: Action) {
  _ = project(database.state(), reader(caller), id, action)
}

// The latest revision's number counts unapproved work, so an installer isn't told it.
pub fn visible_revision(state: State, person: Person, id: Str, project: Project) -> Int? {
  may_read_work = person.is_administrator
    or (state.roles.get((id, person.name)) is some(role) and may(role, :read_work))
  if may_read_work { project.review.revision } else { none }
}
