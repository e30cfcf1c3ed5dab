// What's approved now: an overview for engineers and reviewers, what has changed since a piece was
// approved, and the approved part of the design for installers.
import error
import json { Json }
import server/http { Request, SignedIn }
import server/verbs { Verbs }
import ./access { Person }
import ./balance { Imbalance }
import ./changed_pieces { has_same_inputs }
import ./changes { Change }
import ./design { Airflows, Design, Name, Nodes }
import ./inputs
import ./name_order { has_one_order, in_name_order, is_in_name_order }
import ./pieces { Piece, piece_at }
import ./review { Approval, Review }
import ./state { database, Decision, State }

pub fn add_routes(edit router: http.Router<Text>) {
  router.read("GET /projects/:id/pieces", show_pieces)
  router.read("GET /projects/:id/changes", show_changes)
  router.read("GET /projects/:id/approved", show_approved)
}

pub data Rejection is Json { by: Text, revision: Int, at: Moment, comment: Text? }

pub data PieceStatus { approval: Approval?, rejection: Rejection?, builds_on: List<Piece> = [] }
PieceStatus is Json { writes_null = true }

pub data Overview is Json {
  revision: Int,
  pieces: Map<Piece, PieceStatus>,
  imbalances: List<Imbalance>,
}

fn show_pieces(caller: SignedIn<Text>, request: Request, id: Str) -> Overview {
  database.read(request, state => overview(state, access.reader(caller), id))
}

pub fn overview(state: State, person: Person, id: Str) -> Overview {
  project = access.project(state, person, id, :read_work)
  design = state.latest_design(id, project)
  rejections = state.open_rejections(id)
  var statuses = Map.of(pieces.pieces_of(design).keys(), piece => {
    rejection = rejections.get(piece).map(decision => {
      Decision { by, revision, at, comment, .. } = decision
      Rejection { by, revision, at, comment }
    })

    (piece, PieceStatus { approval: project.review.approvals.get(piece), rejection })
  })

  for (upper, lower) in pieces.dependencies(design) { statuses[upper].builds_on.push(lower) }

  Overview {
    revision: project.review.revision,
    pieces: statuses,
    imbalances: balance.imbalances(design, design.nodes.keys()),
  }
}

data PieceQuery is http.Query { piece: Text = "" }

pub data Comparison is Json { piece: Piece, approved_on: Int, revision: Int, changes: List<Change> }

fn show_changes(
  caller: SignedIn<Text>,
  request: Request,
  id: Str,
  query: http.Later<PieceQuery>,
) -> Comparison {
  // A caller who may not ask is told that, whatever they've sent.
  access.check_early(caller, id, :read_work)
  asked = query.read().piece
  database.read(request, state => comparison(state, access.reader(caller), id, asked))
}

pub fn comparison(state: State, person: Person, id: Str, asked: Str) -> Comparison {
  project = access.project(state, person, id, :read_work)
  piece = error.check_field("piece", Piece.read(asked), "must be room:NAME, branch:NAME or system")
  approved_on = state.board.approved_on.get((id, "{piece}"))
    else fail error.new(404, "that piece has never been approved", code: "never_approved")

  before = state.design_at(id, approved_on)
  after = state.latest_design(id, project)
  Comparison {
    piece,
    approved_on,
    revision: project.review.revision,
    changes: changes.between(inputs.covered(before, piece), inputs.covered(after, piece)),
  }
}

pub data Approved is Json { approvals: Map<Piece, Approval>, nodes: Nodes, airflows: Airflows }

fn show_approved(caller: SignedIn<Text>, request: Request, id: Str) -> Approved {
  database.read(request, state => approved(state, access.reader(caller), id))
}

pub fn approved(state: State, person: Person, id: Str) -> Approved {
  claim if succeeds {
    state.projects.row(id) is some(project)
      and state.designs.row((id, project.review.revision)) is some(design)
      and result.is_view_of(design, project.review)
  }

  project = access.project(state, person, id, :read_approved)
  approved_part(state.latest_design(id, project), project.review)
}

// The view has the approvals, the nodes of the approved rooms and branches, and the airflows into
// and out of them. It has nothing else, and its order is that of the names.
pub spec fn Approved.is_view_of(self, design: Design, review: Review) -> Bool {
  identical(@approvals, review.approvals)
    and (every name: Name {
      @nodes.get(name)
        == if piece_at(design, name) is some(piece) and review.approvals.has(piece) {
          design.nodes.get(name)
        } else {
          none
        }
    })
    and (every name: Name {
      @airflows.get(name)
        == if design.airflows.get(name) is some(airflow)
            and (@nodes.has(airflow.from) or @nodes.has(airflow.to)) {
              some(airflow)
            } else {
              none
            }
    })
    and is_in_name_order(@nodes)
    and is_in_name_order(@airflows)
}

fn approved_part(design: Design, review: Review) -> Approved {
  claim result.is_view_of(design, review)

  nodes = design.nodes.filter(
    (name, _) => piece_at(design, name) is some(piece) and review.approvals.has(piece)
  )
  part = inputs.cut_out(design, nodes)
  Approved {
    approvals: review.approvals,
    nodes: in_name_order(part.nodes),
    airflows: in_name_order(part.airflows),
  }
}

// Two designs look the same to an installer if the approved pieces have the same inputs in both.
pub proof fn views_agree(
  one: Approved,
  one_design: Design,
  one_review: Review,
  other: Approved,
  other_design: Design,
  other_review: Review,
) {
  about one.is_view_of(one_design, one_review), other.is_view_of(other_design, other_review)

  require one.is_view_of(one_design, one_review), other.is_view_of(other_design, other_review)
  require identical(one_review.approvals, other_review.approvals)
  require every piece, _ in one_review.approvals {
    has_same_inputs(one_design, other_design, piece)
  }

  claim identical(one, other)

  prove every name: Name { identical(one.nodes.get(name), other.nodes.get(name)) }
  prove every name: Name { identical(one.airflows.get(name), other.airflows.get(name)) }

  has_one_order(one.nodes, other.nodes)
  has_one_order(one.airflows, other.airflows)
}
