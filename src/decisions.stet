// Reviewers' decisions, and the history of them.
import json { Json }
import server/http { Created, Reply, Request, Response, SignedIn }
import server/verbs { Verbs }
import ./access { Person }
import ./paging { Page, PageQuery }
import ./pieces { Piece }
import ./refusals
import ./review { Approval }
import ./state { Comment, database, Decision, State, Verdict }

pub fn add_routes(edit router: http.Router<Text>) {
  router.write("POST /projects/:id/approvals", approve)
  router.write("POST /projects/:id/rejections", reject)
  router.read("GET /projects/:id/decisions", list)
}

pub data Entry is Json {
  number: Int,
  piece: Piece,
  verdict: Verdict,
  revision: Int,
  by: Text,
  at: Moment,
  comment: Text?,
  built_on: Piece?,
}

fn entry(number: Int, decision: Decision) -> Entry {
  Decision { piece, verdict, revision, by, at, comment, built_on } = decision
  Entry { number, piece, verdict, revision, by, at, comment, built_on }
}

// `revision` is the one that the reviewer looked at.
data NewApproval is Json { piece: Piece, revision: Int, comment: Comment? }

fn approve(caller: SignedIn<Text>, request: Request, id: Str, sent: NewApproval) -> Response {
  NewApproval { piece, revision, comment } = sent
  database.write(request, caller, (state, tx) => {
    var project = access.project(state, access.writer(tx), id, :decide)
    design = state.latest_design(id, project)
    (by, at) = (tx.user_id, tx.now)
    faults = state.find_and_cache_faults(id, project.review.revision, design)
    approval = Approval { by, revision, at }
    if project.review.approve(design, faults, piece, approval) is some(refusal) {
      return refusals.of_approval(refusal, design.tolerance)
    }

    decision = Decision { piece, verdict: :approved, revision, by, at, comment }
    number = state.save_decision(tx, id, project, design, decision)
    Created(entry(number, decision)).respond()
  })
}

// Unlike an approval, a rejection has to give a reason. `is_blank` would refuse zero-width
// characters too, which Unicode doesn't count as white space.
type Reason = Comment where it.chars.any(c => not c.is_space()), "can't be only white space"
data NewRejection is Json { piece: Piece, revision: Int, comment: Reason }

fn reject(caller: SignedIn<Text>, request: Request, id: Str, sent: NewRejection) -> Response {
  NewRejection { piece, revision, comment } = sent
  database.write(request, caller, (state, tx) => {
    var project = access.project(state, access.writer(tx), id, :decide)
    if revision != project.review.revision { fail refusals.outdated() }
    design = state.latest_design(id, project)
    if not pieces.pieces_of(design).has(piece) { fail refusals.no_such_piece() }

    decision = Decision { piece, verdict: :rejected, revision, by: tx.user_id, at: tx.now, comment }
    withdrawals = project.review.reject(design, piece)
    number = state.save_decision(tx, id, project, design, decision, withdrawals)
    Created(entry(number, decision)).respond()
  })
}

fn list(caller: SignedIn<Text>, request: Request, id: Str, query: PageQuery) -> Page<Entry> {
  database.read(request, state => entries(state, access.reader(caller), id, query))
}

pub fn entries(state: State, person: Person, id: Str, query: PageQuery) -> Page<Entry> {
  _ = access.project(state, person, id, :read_work)
  page = state.decisions.all()
    .under(id)
    .page(query.from, query.limit, ((_, number), decision) => { some(entry(number, decision)) })

  Page { items: page.items, next: page.next }
}
