// Reviewers' decisions, and the history of them.
import error
import json { Json }
import server/http { Created, Reply, Request, Response, SignedIn }
import server/verbs { Verbs }
import ./access { Person }
import ./balance { Imbalance }
import ./design { Flow }
import ./paging { Page, PageQuery }
import ./pieces { Piece }
import ./review { Approval, Refusal }
import ./revisions
import ./state { Comment, database, Decision, State, Verdict }

pub fn add_routes(edit router: http.Router<Text>) {
  router.write("POST /projects/:id/approvals", approve)
  router.write("POST /projects/:id/rejections", reject)
  router.read("GET /projects/:id/decisions", list)
}

pub data Entry is Json {
  number: Int,
  piece: Piece,
  verdict: Verdict,
  revision: Int,
  by: Text,
  at: Moment,
  comment: Text?,
  built_on: Piece?,
}

fn entry(number: Int, decision: Decision) -> Entry {
  Decision { piece, verdict, revision, by, at, comment, built_on } = decision
  Entry { number, piece, verdict, revision, by, at, comment, built_on }
}

// `revision` is the one that the reviewer looked at.
data NewApproval is Json { piece: Piece, revision: Int, comment: Comment? }

fn approve(caller: SignedIn<Text>, request: Request, id: Str, sent: NewApproval) -> Response {
  NewApproval { piece, revision, comment } = sent
  database.write(request, caller, (state, tx) => {
    var project = access.project(state, access.writer(tx), id, :decide)
    design = state.latest_design(id, project)
    (by, at) = (tx.user_id, tx.now)
    faults = state.find_and_cache_faults(id, project.review.revision, design)
    approval = Approval { by, revision, at }
    if project.review.approve(design, faults, piece, approval) is some(refusal) {
      return refuse(refusal, design.tolerance)
    }

    decision = Decision { piece, verdict: :approved, revision, by, at, comment }
    state.record(id, edit project, decision)
    state.announce(id, project.decision_count, design)
    state.projects.put(id, project)
    Created(entry(project.decision_count, decision)).respond()
  })
}

data Unbalanced is Json {
  error: Text = "unbalanced",
  message: Text,
  tolerance: Flow,
  imbalances: List<Imbalance>,
}

data Waiting is Json {
  error: Text = "waiting_for_approvals",
  message: Text,
  waiting_for: List<Piece>,
}

fn refuse(refusal: Refusal, tolerance: Flow) -> Response {
  match refusal {
    :own_work => fail error.forbidden("you have worked on this design", code: "own_work")
    :outdated => fail revisions.outdated()
    :no_such_piece => fail no_such_piece()
    :already_approved => fail error.conflict("it's already approved", code: "already_approved")
    :invalid_design(faults) => revisions.invalid_design(faults)
    :unbalanced(imbalances) => {
      message = "air in doesn't match air out"
      http.json(409, json.encode(Unbalanced { message, tolerance, imbalances }))
    }
    :waiting_for(waiting_for) => {
      message = "what it builds on has to be approved first"
      http.json(409, json.encode(Waiting { message, waiting_for }))
    }
  }
}

// Unlike an approval, a rejection has to give a reason. `is_blank` would refuse zero-width
// characters too, which Unicode doesn't count as white space.
type Reason = Comment where it.chars.any(c => not c.is_space()), "can't be only white space"
data NewRejection is Json { piece: Piece, revision: Int, comment: Reason }

fn reject(caller: SignedIn<Text>, request: Request, id: Str, sent: NewRejection) -> Response {
  NewRejection { piece, revision, comment } = sent
  database.write(request, caller, (state, tx) => {
    var project = access.project(state, access.writer(tx), id, :decide)
    if revision != project.review.revision { fail revisions.outdated() }
    design = state.latest_design(id, project)
    if not pieces.pieces_of(design).has(piece) { fail no_such_piece() }

    decision = Decision { piece, verdict: :rejected, revision, by: tx.user_id, at: tx.now, comment }
    state.record(id, edit project, decision)
    reply = entry(project.decision_count, decision)

    withdrawals = project.review.reject(design, piece)
    state.record_withdrawals(tx, id, edit project, withdrawals)
    state.announce(id, project.decision_count, design)
    state.projects.put(id, project)
    Created(reply).respond()
  })
}

fn no_such_piece() -> error.Error {
  error.new(404, "the design has no such piece", code: "no_such_piece")
}

fn list(caller: SignedIn<Text>, request: Request, id: Str, query: PageQuery) -> Page<Entry> {
  database.read(request, state => entries(state, access.reader(caller), id, query))
}

pub fn entries(state: State, person: Person, id: Str, query: PageQuery) -> Page<Entry> {
  _ = access.project(state, person, id, :read_work)
  page = state.decisions.all()
    .under(id)
    .page(query.from, query.limit, ((_, number), decision) => { some(entry(number, decision)) })

  Page { items: page.items, next: page.next }
}
