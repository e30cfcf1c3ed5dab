// An HTTP service for reviewing ventilation duct designs. NOTES.md lists the rules that must always
// hold, and README.md says what checks each.
//
// The rules, as pure functions:
// - design is the network, faults finds what makes one meaningless, and balance adds up its air.
// - pieces divides it for approval, and coverage says what each piece covers, using search.
// - changed_pieces finds the pieces that a revision changes, and review keeps the approvals.
// - inputs cuts out part of a design, changes lists how two such parts differ, and name_order sorts
//   one for installers.
//
// The stored data:
// - state has the tables. state/ reads and adds to them, and state/rules has what every change has
//   to keep true.
// - board has the notices, and backlog posts those of projects that are older than notices.
//
// The server:
// - users, projects, revisions, decisions, status, notices and acknowledgements are the routes.
//   They share refusals and paging.
// - access says who may do what, and administrator reads and checks ADMIN_TOKEN.
// - privacy proves that no GET gives a project away to an outsider, or its drafts to an installer.
//
// A module's tests are beside it, and scenes/ tests the whole server, with a file for each subject.
// model.tests is the slow model, and samples.tests and edits.tests make designs for the tests.

import cores
import settings
import system
import server/config
import server/http
import server/saved_state
import server/saved_state_disk
import ./acknowledgements
import ./administrator
import ./backlog
import ./decisions
import ./notices
import ./privacy
import ./projects
import ./revisions
import ./state { administrator_role, database }
import ./status
import ./users

fn add_routes(edit router: http.Router<Text>) {
  claim before http.Router.adds(_, route, _) { route.writes or privacy.accounts_for(route.text) }

  users.add_routes(edit router)
  projects.add_routes(edit router)
  revisions.add_routes(edit router)
  decisions.add_routes(edit router)
  status.add_routes(edit router)
  notices.add_routes(edit router)
  acknowledgements.add_routes(edit router)
  router.health("/healthz", () => true)
}

fn main() {
  system.private_file_modes()  // so that this machine's other users can't read what it saves
  host = settings.host("HOST") else "127.0.0.1"
  port = settings.port("PORT") else 8080
  administrator_keys = administrator.token_keys()
  http_config = http.Config {
    max_body: 65_536,
    // The largest design comes near the default limit, and would pass it on a slow machine.
    cpu: 2s,
    staff_role: administrator_role,
  }

  // Check the settings first, since opening the data may upgrade it, and that can't be undone.
  http_config.validate(host)
  with saved_state.Store = saved_state_disk.open(database) {
    backlog.clear()
    cores.each(config.core_count(port), _ => {
      http.serve(
        host,
        port,
        http_config,
        request => users.sign_in(request, administrator_keys),
        http.coded_errors,
        add_routes,
        store: database.upkeep(),
      )
    })
  }
}
