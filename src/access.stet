// Who may do what in a project. Handlers get a project from here, and don't test roles themselves.
import error
import server/http { SignedIn }
import ./state { administrator_role, Project, Role, State }

pub type Action = read_approved | read_work | revise | decide

table may(role: Role, action: Action) -> Bool {
  _                      | :read_approved => true
  :engineer or :reviewer | :read_work     => true
  :engineer              | :revise        => true
  :reviewer              | :decide        => true
  _                      | _              => false
}

pub fn is_administrator(caller: SignedIn<Text>) -> Bool { caller.role >= administrator_role }

// The administrator may read any project. To an outsider, a project doesn't exist.
pub fn project(state: State, caller: SignedIn<Text>, id: Str, action: Action) -> Project {
  spec role = state.roles.row((id, caller.id))
  claim if succeeds {
    match action {
      :read_approved => role is not none or caller.role >= administrator_role
      :read_work => role is some(:engineer | :reviewer) or caller.role >= administrator_role
      :revise => role == :engineer
      :decide => role == :reviewer
    }
  }

  is_allowed = if is_administrator(caller) {
    action is :read_approved | :read_work
  } else {
    may(error.found(state.roles.get((id, caller.id))), action)
  }

  if not is_allowed {
    fail error.forbidden("your role doesn't allow that", code: "wrong_role")
  }

  error.found(state.projects.get(id))
}
