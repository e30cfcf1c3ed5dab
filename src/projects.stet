// Projects and their members, which the administrator manages.
import error
import json { Json }
import server/http { Created, Reply, Request, Response, SignedIn, Staff }
import server/verbs { Verbs }
import ./access
import ./design { Design, Flow }
import ./paging { Page, PageQuery }
import ./review { Review }
import ./state { database, Project, ProjectName, Revision, Role, UserName }

pub fn add_routes(edit router: http.Router<Text>) {
  router.write("POST /projects", add)
  router.read("GET /projects", list)
  router.read("GET /projects/:id", show)
  router.write("PUT /projects/:id/members/:name", set_role)
  router.write("DELETE /projects/:id/members/:name", remove_member)
}

data NewProject is Json { name: ProjectName, tolerance: Flow }
data Summary is Json { id: Text, name: Text, revision: Int }

fn summary(id: Str, project: Project) -> Summary {
  Summary { id, name: project.name, revision: project.review.revision }
}

// A project begins at revision 0, which has its tolerance and an empty design.
fn add(caller: Staff<Text>, request: Request, new: NewProject) -> Response {
  database.write(request, caller, (state, tx) => {
    id = tx.new_id()
    project = Project { name: new.name, review: Review() }
    state.projects.insert(id, project)
    state.revisions.insert((id, 0), Revision { by: tx.user_id, at: tx.now })
    state.designs.insert((id, 0), Design { tolerance: new.tolerance })
    Created(summary(id, project)).respond()
  })
}

fn list(caller: SignedIn<Text>, request: Request, query: PageQuery) -> Page<Summary> {
  database.read(request, state => {
    page = if access.reader(caller).is_administrator {
      state.projects.all()
        .page(query.from, query.limit, (id, project) => some(summary(id, project)))
    } else {
      state.roles
        .all_with_key(it => it.user, caller.id)
        .page(query.from, query.limit, ((id, _), _) => {
          some(summary(id, access.project(state, access.reader(caller), id, :read_approved)))
        })
    }

    Page { items: page.items, next: page.next }
  })
}

data Details is Json {
  id: Text,
  name: Text,
  revision: Int,
  tolerance: Flow,
  members: Map<Text, Role>,
}

fn show(caller: SignedIn<Text>, request: Request, id: Str) -> Details {
  database.read(request, state => {
    project = access.project(state, access.reader(caller), id, :read_approved)
    Details {
      id,
      name: project.name,
      revision: project.review.revision,
      tolerance: state.latest_design(id, project).tolerance,
      members: Map.of(state.roles.all().under(id).to_list(), (((_, name), role)) => (name, role)),
    }
  })
}

data Membership is Json { role: Role }

fn set_role(
  caller: Staff<Text>,
  request: Request,
  id: Str,
  name: UserName,
  new: Membership,
) -> Response {
  database.write(request, caller, (state, tx) => {
    if not state.projects.has(id) or not state.users.has(name) { fail error.not_found() }
    state.roles.put((id, name), new.role)
    tx.withhold_stored_responses(name)
    http.empty(204)
  })
}

fn remove_member(caller: Staff<Text>, request: Request, id: Str, name: UserName) -> Response {
  database.write(request, caller, (state, tx) => {
    if not state.roles.has((id, name)) { fail error.not_found() }
    state.roles.remove((id, name))
    tx.withhold_stored_responses(name)
    http.empty(204)
  })
}
