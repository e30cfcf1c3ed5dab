// Saving, copying and reading the revisions of a project's design.
import error
import json { Json }
import server/http { Created, Reply, Request, Response, SignedIn, Staff }
import server/saved_state { Tx }
import server/verbs { Verbs }
import ./access { Person }
import ./balance { Imbalance }
import ./design { Airflows, Design, Flow, Nodes }
import ./faults
import ./paging { Page, PageQuery }
import ./pieces { Piece }
import ./refusals
import ./state { database, Project, Revision, State }

pub fn add_routes(edit router: http.Router<Text>) {
  router.with(http.Options { max_body: 8 << 20 }, group => {
    group.write("POST /projects/:id/revisions", submit)
  })

  router.write("POST /projects/:id/copies", add_copy)
  router.write("PUT /projects/:id/tolerance", set_tolerance)
  router.read("GET /projects/:id/revisions", list)
  router.read("GET /projects/:id/revisions/:number", show)
}

// `based_on` is the revision that the engineer started from, so nobody undoes a colleague's work
// without having seen it.
data Submission is Json { based_on: Int, nodes: Nodes, airflows: Airflows }

fn submit(
  caller: SignedIn<Text>,
  request: Request,
  id: Str,
  body: http.Later<Submission>,
) -> Response {
  // A large body is costly to parse, so the role is checked before that, as well as in the write.
  access.check_early(caller, id, :revise)
  sent = body.read()

  database.write(request, caller, (state, tx) => {
    project = access.project(state, access.writer(tx), id, :revise)
    if sent.based_on != project.review.revision { fail refusals.outdated() }
    check_and_save(edit state, tx, id, project, sent.nodes, sent.airflows)
  })
}

// `project` and `revision` name the source.
data NewCopy is Json { based_on: Int, project: Text, revision: Int }

fn add_copy(caller: SignedIn<Text>, request: Request, id: Str, sent: NewCopy) -> Response {
  // A repeated request skips the write, so the role is checked here too.
  access.check_early(caller, id, :revise)
  database.write(request, caller, (state, tx) => save_copy(edit state, tx, id, sent))
}

fn save_copy(edit state: State, tx: Tx, id: Str, sent: NewCopy) -> Response {
  claim if succeeds {
    (old state).roles.row((sent.project, tx.user_id)) is some(:engineer | :reviewer)
  }

  claim if succeeds and result.status != 422 { has_copied(old state, state, id, sent) }
  claim credits_copy(old state, state, id, sent, tx.user_id)

  project = access.project(state, access.writer(tx), id, :revise)
  if sent.based_on != project.review.revision { fail refusals.outdated() }

  source = whole(state, access.writer(tx), sent.project, sent.revision)
  authors = state.authors_as_of(sent.project, sent.revision)
  check_and_save(edit state, tx, id, project, source.nodes, source.airflows, authors)
}

// The project's latest design has the source's nodes and airflows, and the tolerance that it had.
spec fn has_copied(before: State, after: State, id: Str, sent: NewCopy) -> Bool {
  before.designs.row((sent.project, sent.revision)) is some(source)
    and before.designs.row((id, sent.based_on)) is some(previous)
    and after.projects.row(id) is some(project)
    and after.designs.row((id, project.review.revision)) is some(latest)
    and latest.nodes == source.nodes
    and latest.airflows == source.airflows
    and latest.tolerance == previous.tolerance
}

// A new revision adds just the caller and the source's authors, and stores those for later copies.
spec fn credits_copy(before: State, after: State, id: Str, sent: NewCopy, caller: Str) -> Bool {
  every user: Text {
    if before.projects.row(id) is some(was)
        and after.projects.row(id) is some(now)
        and now.review.revision != was.review.revision {
      wrote_source = before.had_worked_on(sent.project, sent.revision, user)
      now.review.authors.has(user)
          == (wrote_source or user == caller or was.review.authors.has(user))
        and after.revisions.row((id, now.review.revision)) is some(saved)
        and saved.source_authors.has(user) == wrote_source
    }
  }
}

// Saves these nodes and airflows under the project's own tolerance, unless they have faults.
fn check_and_save(
  edit state: State,
  tx: Tx,
  id: Str,
  take project: Project,
  take nodes: Nodes,
  take airflows: Airflows,
  source_authors: Set<Text> = Set(),
) -> Response {
  current = state.latest_design(id, project)
  next = Design { tolerance: current.tolerance, nodes, airflows }
  found = faults.find(next)
  if not found.is_empty() { return refusals.invalid_design(found) }
  save(edit state, tx, id, project, current, next, source_authors)
}

data NewTolerance is Json { tolerance: Flow }

fn set_tolerance(caller: Staff<Text>, request: Request, id: Str, new: NewTolerance) -> Response {
  database.write(request, caller, (state, tx) => {
    project = error.found(state.projects.get(id))
    current = state.latest_design(id, project)
    save(edit state, tx, id, project, current, Design { ..current, tolerance: new.tolerance })
  })
}

data Saved is Json { revision: Int, withdrawn: List<Piece> = [], imbalances: List<Imbalance> }

// A design that's the same as the current one makes no new revision, so it outdates nothing.
fn save(
  edit state: State,
  tx: Tx,
  id: Str,
  take project: Project,
  current: Design,
  next: Design,
  source_authors: Set<Text> = Set(),
) -> Response {
  imbalances = balance.imbalances(next, next.nodes.keys())
  if next == current {
    return http.json_of(200, Saved { revision: project.review.revision, imbalances })
  }

  withdrawals = project.review.revise(current, next, tx.user_id)
  project.review.credit(source_authors)
  revision = project.review.revision
  state.save_revision(tx, id, project, next, source_authors, withdrawals)
  Created(Saved { revision, withdrawn: withdrawals.map(each => each.piece), imbalances }).respond()
}

pub data Listed is Json { revision: Int, by: Text, at: Moment }

fn list(caller: SignedIn<Text>, request: Request, id: Str, query: PageQuery) -> Page<Listed> {
  database.read(request, state => listed(state, access.reader(caller), id, query))
}

pub fn listed(state: State, person: Person, id: Str, query: PageQuery) -> Page<Listed> {
  _ = access.project(state, person, id, :read_work)
  page = state.revisions.all().under(id).page(query.from, query.limit, ((_, revision), saved) => {
    some(Listed { revision, by: saved.by, at: saved.at })
  })

  Page { items: page.items, next: page.next }
}

pub data Whole is Json {
  revision: Int,
  by: Text,
  at: Moment,
  tolerance: Flow,
  nodes: Nodes,
  airflows: Airflows,
}

fn show(caller: SignedIn<Text>, request: Request, id: Str, number: Int) -> Whole {
  database.read(request, state => whole(state, access.reader(caller), id, number))
}

pub fn whole(state: State, person: Person, id: Str, number: Int) -> Whole {
  _ = access.project(state, person, id, :read_work)
  Revision { by, at, .. } = error.found(state.revisions.get((id, number)))
  Design { tolerance, nodes, airflows } = state.design_at(id, number)
  Whole { revision: number, by, at, tolerance, nodes, airflows }
}
