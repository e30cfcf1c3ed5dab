// Proves that what someone reads doesn't depend on what they may not see. Each function asks the
// same question of two states, and compares the replies or refusals. Nothing calls this code.
import error
import json
import ./access { Person }
import ./acknowledgements
import ./changed_pieces { has_same_inputs }
import ./decisions
import ./design { Design }
import ./notices { NoticeQuery }
import ./paging { PageQuery }
import ./projects
import ./revisions
import ./state { Decision, Project, Revision, State }
import ./status

// Every GET under /projects/:id. Add a case for each new one, and keep its handler to one call.
pub type Get =
  | details
  | approved
  | pieces
  | changes(Text)
  | revisions(PageQuery)
  | revision(Int)
  | decisions(PageQuery)
  | notices(NoticeQuery)
  | acknowledgements(PageQuery)

// main.stet claims that these are the only routes that read. Before you list another, give it a
// case in `Get`, or a proof of its own.
pub spec fn accounts_for(route: Str) -> Bool {
  route == "GET /healthz"
    or route == "GET /projects"
    or route == "GET /projects/:id"
    or route == "GET /projects/:id/approved"
    or route == "GET /projects/:id/pieces"
    or route == "GET /projects/:id/changes"
    or route == "GET /projects/:id/revisions"
    or route == "GET /projects/:id/revisions/:number"
    or route == "GET /projects/:id/decisions"
    or route == "GET /projects/:id/notices"
    or route == "GET /projects/:id/acknowledgements"
}

type Outcome = replied(Text) | refused(error.Error)

fn reply_to(state: State, person: Person, id: Str, get: Get) -> Text {
  match get {
    :details => json.encode(projects.details(state, person, id))
    :approved => json.encode(status.approved(state, person, id))
    :pieces => json.encode(status.overview(state, person, id))
    :changes(piece) => json.encode(status.comparison(state, person, id, piece))
    :revisions(query) => json.encode(revisions.listed(state, person, id, query))
    :revision(number) => json.encode(revisions.whole(state, person, id, number))
    :decisions(query) => json.encode(decisions.entries(state, person, id, query))
    :notices(query) => json.encode(notices.entries(state, person, id, query))
    :acknowledgements(query) => json.encode(acknowledgements.entries(state, person, id, query))
  }
}

fn outcome_of(state: State, name: Str, id: Str, get: Get) -> Outcome {
  person = Person { name, is_administrator: false }
  :replied(reply_to(state, person, id, get) catch refusal { return :refused(refusal) })
}

// Someone with no role in a project gets the same refusal whatever is stored, and so whether or not
// the project exists.
pub fn outsider_learns_nothing(
  one: State,
  other: State,
  name: Str,
  id: Str,
  get: Get,
) -> ProofOnly<Bool> fails nothing {
  claim result

  if one.roles.has((id, name)) or other.roles.has((id, name)) { return proof_only(true) }
  first = outcome_of(one, name, id, get)
  second = outcome_of(other, name, id, get)
  proof_only(first is :refused(_) and identical(first, second))
}

// Whether two states agree on all that an installer is meant to see of a project: its members, name
// and tolerance, its standing approvals, and the inputs of the approved pieces. The rest of the
// design, its revision, its authors and its history may all differ.
spec fn agree_on_approved(one: State, other: State, id: Str) -> Bool {
  identical(one.roles, other.roles)
    and one.projects.row(id) is some(a)
    and other.projects.row(id) is some(b)
    and one.designs.row((id, a.review.revision)) is some(a_design)
    and other.designs.row((id, b.review.revision)) is some(b_design)
    and a.name == b.name
    and a_design.tolerance == b_design.tolerance
    and identical(a.review.approvals, b.review.approvals)
    and every piece, _ in a.review.approvals { has_same_inputs(a_design, b_design, piece) }
}

// An installer is sent the same bytes, or the same refusal, whatever the unapproved work is.
pub fn installer_learns_only_approved(
  one: State,
  other: State,
  name: Str,
  id: Str,
  get: Get,
) -> ProofOnly<Bool> fails nothing {
  claim result

  proof maps_go_by_entries()
  if one.roles.get((id, name)) != :installer { return proof_only(true) }

  // The prover can't tell that two walks of a table on disk agree. So `notices.entries` claims what
  // each notice shows instead, and where its pages end is tested.
  if get is :notices(_) { return proof_only(true) }
  first = outcome_of(one, name, id, get)
  second = outcome_of(other, name, id, get)
  proof_only(not agree_on_approved(one, other, id) or identical(first, second))
}

fn list_of(state: State, name: Str, query: PageQuery) -> Outcome {
  person = Person { name, is_administrator: false }
  page = projects.summaries(state, person, query) catch refusal { return :refused(refusal) }
  :replied(json.encode(page))
}

// Someone's list of projects doesn't change with anything in a project that they aren't a member
// of, or with anything but the name of one in which they're an installer.
pub fn list_hides_work(
  edit state: State,
  name: Str,
  query: PageQuery,
  id: Str,
  other: Project,
  number: Int,
  history: (Revision, Design, Decision),
) -> ProofOnly<Bool> fails nothing {
  claim result

  is_hidden = match state.roles.get((id, name)) {
    none => true
    some(:installer) => state.projects.get(id)?.name == other.name
    some(:engineer | :reviewer) => false
  }

  if not is_hidden { return proof_only(true) }
  first = list_of(state, name, query)
  state.projects.put(id, other)
  state.revisions.put((id, number), history.0)
  state.designs.put((id, number), history.1)
  state.decisions.put((id, number), history.2)
  second = list_of(state, name, query)
  proof_only(identical(first, second))
}
