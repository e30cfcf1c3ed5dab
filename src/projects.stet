// Projects and their members, which the administrator manages.
import error
import json { Json }
import server/http { Created, Reply, Request, Response, SignedIn, Staff }
import server/verbs { Verbs }
import ./access { Person }
import ./design { Design, Flow }
import ./paging { Page, PageQuery }
import ./review { Review }
import ./state { database, Project, ProjectName, Revision, Role, State, UserName }

pub fn add_routes(edit router: http.Router<Text>) {
  router.write("POST /projects", add)
  router.read("GET /projects", list)
  router.read("GET /projects/:id", show)
  router.write("PUT /projects/:id/members/:name", set_role)
  router.write("DELETE /projects/:id/members/:name", remove_member)
}

data NewProject is Json { name: ProjectName, tolerance: Flow }
pub data Summary is Json { id: Text, name: Text, revision: Int? }

fn summary(state: State, person: Person, id: Str) -> Summary {
  project = access.project(state, person, id, :read_approved)
  Summary { id, name: project.name, revision: access.visible_revision(state, person, id, project) }
}

// A project begins at revision 0, which has its tolerance and an empty design.
fn add(caller: Staff<Text>, request: Request, new: NewProject) -> Response {
  database.write(request, caller, (state, tx) => {
    id = tx.new_id()
    state.projects.insert(id, Project { name: new.name, review: Review() })
    state.revisions.insert((id, 0), Revision { by: tx.user_id, at: tx.now })
    state.designs.insert((id, 0), Design { tolerance: new.tolerance })
    Created(summary(state, access.writer(tx), id)).respond()
  })
}

fn list(caller: SignedIn<Text>, request: Request, query: PageQuery) -> Page<Summary> {
  database.read(request, state => summaries(state, access.reader(caller), query))
}

pub fn summaries(state: State, person: Person, query: PageQuery) -> Page<Summary> {
  page = if person.is_administrator {
    state.projects.all().page(query.from, query.limit, (id, _) => some(id))
  } else {
    state.roles
      .all_with_key(it => it.user, person.name)
      .page(query.from, query.limit, ((id, _), _) => some(id))
  }

  Page { items: page.items.map(id => summary(state, person, id)), next: page.next }
}

pub data Details is Json {
  id: Text,
  name: Text,
  revision: Int?,
  tolerance: Flow,
  members: Map<Text, Role>,
}

fn show(caller: SignedIn<Text>, request: Request, id: Str) -> Details {
  database.read(request, state => details(state, access.reader(caller), id))
}

pub fn details(state: State, person: Person, id: Str) -> Details {
  claim if succeeds {
    state.projects.row(id) is some(project)
      and state.designs.row((id, project.review.revision)) is some(design)
      and (result.id, result.name, result.tolerance) == (id, project.name, design.tolerance)
      and identical(result.members, state.members(id))
  }

  project = access.project(state, person, id, :read_approved)
  Details {
    id,
    name: project.name,
    revision: access.visible_revision(state, person, id, project),
    tolerance: state.latest_design(id, project).tolerance,
    members: state.members(id),
  }
}

data Membership is Json { role: Role }

fn set_role(
  caller: Staff<Text>,
  request: Request,
  id: Str,
  name: UserName,
  new: Membership,
) -> Response {
  database.write(request, caller, (state, tx) => {
    if not state.projects.has(id) or not state.users.has(name) { fail error.not_found() }
    state.roles.put((id, name), new.role)
    tx.withhold_stored_responses(name)
    http.empty(204)
  })
}

fn remove_member(caller: Staff<Text>, request: Request, id: Str, name: UserName) -> Response {
  database.write(request, caller, (state, tx) => {
    if not state.roles.has((id, name)) { fail error.not_found() }
    state.roles.remove((id, name))
    tx.withhold_stored_responses(name)
    http.empty(204)
  })
}
