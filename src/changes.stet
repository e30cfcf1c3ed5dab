// Which pieces have different inputs in two revisions of a design.
import ./design { Airflow, Design, Name }
import ./pieces { Piece, is_in, piece_at, pieces_of }

// A piece's own inputs are the tolerance, its nodes, and the airflows that start or end at them.
// The system's are the whole design.
pub spec fn has_same_inputs(before: Design, after: Design, piece: Piece) -> Bool {
  before.tolerance == after.tolerance
    and keeps_inputs(before, after, piece)
    and keeps_inputs(after, before, piece)
}

// Whether each input that the piece has in `one` is the same in `other`.
spec fn keeps_inputs(one: Design, other: Design, piece: Piece) -> Bool {
  (every name, node in one.nodes {
    if is_part_of(one, piece, name) { other.nodes.get(name) == node }
  })
    and (every name, airflow in one.airflows {
      if is_part_of(one, piece, airflow.from) or is_part_of(one, piece, airflow.to) {
        other.airflows.get(name) == airflow
      }
    })
}

spec fn is_part_of(design: Design, piece: Piece, node: Name) -> Bool {
  piece is :system or piece_at(design, node) == piece
}

// Returns the pieces of `before` whose own inputs were edited, added to or removed.
pub fn changed_pieces(before: Design, after: Design) -> Set<Piece> {
  claim every piece: Piece {
    result.has(piece) == (is_in(before, piece) and not has_same_inputs(before, after, piece))
  }

  if before.tolerance != after.tolerance { return pieces_of(before) }
  touched = pieces_with_lost_inputs(before, after).union(pieces_with_lost_inputs(after, before))
  pieces_of(before).intersection(touched)
}

fn pieces_with_lost_inputs(one: Design, other: Design) -> Set<Piece> {
  claim every piece: Piece { result.has(piece) == not keeps_inputs(one, other, piece) }

  nodes = nodes_with_lost_inputs(one, other)
  prove every piece: Piece {
    keeps_inputs(one, other, piece) == every node in nodes { not is_part_of(one, piece, node) }
  }

  var found = Set.of(nodes.filter_map(node => piece_at(one, node)))
  if not nodes.is_empty() {
    prove nodes.has(nodes.key_at(0))
    found.add(:system)
  }

  found
}

// Returns each node of `one` that isn't the same in `other`, and both ends of each such airflow.
fn nodes_with_lost_inputs(one: Design, other: Design) -> Set<Name> {
  claim every end: Name {
    result.has(end)
      == ((one.nodes.get(end) is some(node) and other.nodes.get(end) != node)
        or any name, airflow in one.airflows {
          other.airflows.get(name) != airflow and (airflow.from == end or airflow.to == end)
        })
  }

  var found = Set<Name>()
  for name, node in one.nodes {
    if other.nodes.get(name) != node { found.add(name) }
  }

  for name, airflow in one.airflows {
    if other.airflows.get(name) != airflow {
      found.add(airflow.from)
      found.add(airflow.to)
    }
  }

  found
}
