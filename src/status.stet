// What's approved now: an overview for engineers and reviewers, and the approved part of the design
// for installers.
import json { Json }
import server/http { Request, SignedIn }
import server/verbs { Verbs }
import ./access { Person }
import ./balance { Imbalance }
import ./design { Airflows, Design, Name, Nodes }
import ./pieces { Piece, piece_at }
import ./review { Approval, Review }
import ./state { database, State }

pub fn add_routes(edit router: http.Router<Text>) {
  router.read("GET /projects/:id/pieces", show_pieces)
  router.read("GET /projects/:id/approved", show_approved)
}

pub data PieceStatus { approval: Approval?, builds_on: List<Piece> = [] }
PieceStatus is Json { writes_null = true }

pub data Overview is Json {
  revision: Int,
  pieces: Map<Piece, PieceStatus>,
  imbalances: List<Imbalance>,
}

fn show_pieces(caller: SignedIn<Text>, request: Request, id: Str) -> Overview {
  database.read(request, state => overview(state, access.reader(caller), id))
}

pub fn overview(state: State, person: Person, id: Str) -> Overview {
  project = access.project(state, person, id, :read_work)
  design = state.latest_design(id, project)
  var statuses = Map.of(pieces.pieces_of(design).keys(), piece => {
    (piece, PieceStatus { approval: project.review.approvals.get(piece) })
  })

  for (upper, lower) in pieces.dependencies(design) { statuses[upper].builds_on.push(lower) }

  Overview {
    revision: project.review.revision,
    pieces: statuses,
    imbalances: balance.imbalances(design, design.nodes.keys()),
  }
}

pub data Approved is Json { approvals: Map<Piece, Approval>, nodes: Nodes, airflows: Airflows }

fn show_approved(caller: SignedIn<Text>, request: Request, id: Str) -> Approved {
  database.read(request, state => approved(state, access.reader(caller), id))
}

pub fn approved(state: State, person: Person, id: Str) -> Approved {
  project = access.project(state, person, id, :read_approved)
  approved_part(state.latest_design(id, project), project.review)
}

// Returns the nodes of the approved rooms and branches, and the airflows into and out of them.
fn approved_part(design: Design, review: Review) -> Approved {
  claim every name: Name {
    result.nodes.get(name)
      == if piece_at(design, name) is some(piece) and review.approvals.has(piece) {
        design.nodes.get(name)
      } else {
        none
      }
  }

  claim every name: Name {
    result.airflows.get(name)
      == if design.airflows.get(name) is some(airflow)
          and (result.nodes.has(airflow.from) or result.nodes.has(airflow.to)) {
            some(airflow)
          } else {
            none
          }
  }

  nodes = design.nodes.filter(
    (name, _) => piece_at(design, name) is some(piece) and review.approvals.has(piece)
  )
  airflows =
    design.airflows.filter((_, airflow) => nodes.has(airflow.from) or nodes.has(airflow.to))
  Approved {
    approvals: review.approvals,
    nodes: in_name_order(nodes),
    airflows: in_name_order(airflows),
  }
}

// The design's own order comes from its latest revision, so it would give unapproved work away.
fn in_name_order<V: Copy>(entries: Map<Name, V>) -> Map<Name, V> {
  claim every name: Name { identical(result.get(name), entries.get(name)) }

  Map.of(entries.keys().sorted(), name => (name, entries[name]))
}
