// An HTTP service for reviewing ventilation duct designs. NOTES.md lists the rules that must always
// hold, and README.md says what checks each.
//
// - design, faults, balance, pieces, coverage, changed_pieces, inputs, changes, name_order and
//   review are the rules, as pure functions.
// - state has the stored data, and what every change to it has to keep true. board has its notices,
//   and backlog posts those of projects that are older than notices.
// - access says who may do what, and users, projects, revisions, decisions, status, notices and
//   acknowledgements are the routes. refusals has the replies that they share. administrator reads
//   and checks ADMIN_TOKEN.
// - privacy proves that no GET gives a project away to an outsider, or its drafts to an installer.

import cores
import settings
import system
import server/config
import server/http
import server/saved_state
import server/saved_state_disk
import ./acknowledgements
import ./administrator
import ./backlog
import ./decisions
import ./notices
import ./privacy
import ./projects
import ./revisions
import ./state { administrator_role, database }
import ./status
import ./users

fn add_routes(edit router: http.Router<Text>) {
  claim before http.Router.adds(_, route, _) { route.writes or privacy.accounts_for(route.text) }

  users.add_routes(edit router)
  projects.add_routes(edit router)
  revisions.add_routes(edit router)
  decisions.add_routes(edit router)
  status.add_routes(edit router)
  notices.add_routes(edit router)
  acknowledgements.add_routes(edit router)
  router.health("/healthz", () => true)
}

fn main() {
  system.private_file_modes()  // so that this machine's other users can't read what it saves
  host = settings.host("HOST") else "127.0.0.1"
  port = settings.port("PORT") else 8080
  administrator_keys = administrator.token_keys()
  http_config = http.Config {
    max_body: 65_536,
    // The largest design comes near the default limit, and would pass it on a slow machine.
    cpu: 2s,
    staff_role: administrator_role,
  }

  // Check the settings first, since opening the data may upgrade it, and that can't be undone.
  http_config.validate(host)
  with saved_state.Store = saved_state_disk.open(database) {
    backlog.clear()
    cores.each(config.core_count(port), _ => {
      http.serve(
        host,
        port,
        http_config,
        request => users.sign_in(request, administrator_keys),
        http.coded_errors,
        add_routes,
        store: database.upkeep(),
      )
    })
  }
}
