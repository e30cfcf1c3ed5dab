// Posts the notices for decisions that were saved before there were notices.
import server/rules
import ./state { database, State }

// A history can be too long for one change. Each batch saves how far it got, so a start that's cut
// short loses nothing, and once there's no backlog nothing is written.
pub fn clear() {
  for id in database.state().projects.all().keys() {
    while is_behind(database.state(), id) {
      database.change(rules.no_caller(), (state, _) => post_batch(edit state, id, 200))
    }
  }
}

fn is_behind(state: State, id: Str) -> Bool { state.board.followed(id) < history_size(state, id) }

fn history_size(state: State, id: Str) -> Int {
  state.projects.read(id, project => project.decision_count) else 0
}

// A batch keeps to one revision. It only goes past `size` decisions to finish a request.
fn post_batch(edit state: State, id: Str, size: Int) {
  require is_behind(state, id)

  (done, count) = (state.board.followed(id), history_size(state, id))
  revision = (state.decisions.get((id, done + 1)) else panic("the history has no gaps")).revision
  var last = done + 1
  while last < count
      and state.decisions.get((id, last + 1)) is some(next)
      and next.revision == revision
      and (last - done < size or next.verdict is :withdrawn) {
    last += 1
  }

  state.announce(id, last, state.design_at(id, revision))
}
