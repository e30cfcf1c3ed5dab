// Cutting part of a design out: some nodes, and the inputs that go with them.
import ./coverage { covers_node }
import ./design { Design, Name, Nodes }
import ./pieces { Piece, piece_at }

// Returns the tolerance, a room's or branch's own nodes, and the airflows into and out of them.
pub fn own(design: Design, piece: Piece) -> Design {
  claim are_own(result, design, piece)

  cut_out(design, design.nodes.filter((name, _) => piece_at(design, name) == piece))
}

pub spec fn are_own(part: Design, design: Design, piece: Piece) -> Bool {
  is_cut_from(part, design) and every name: Name {
    part.nodes.get(name)
      == if piece_at(design, name) == piece { design.nodes.get(name) } else { none }
  }
}

// Returns the tolerance, the nodes that the piece covers, and the airflows into and out of them.
pub fn covered(design: Design, piece: Piece) -> Design {
  claim is_cut_from(result, design)
  claim every name: Name {
    result.nodes.get(name)
      == if covers_node(design, piece, name) { design.nodes.get(name) } else { none }
  }

  names = Set.of(coverage.covered_nodes(design, piece))
  cut_out(design, design.nodes.filter((name, _) => names.has(name)))
}

// Returns the tolerance, these nodes, and the airflows into and out of them.
pub fn cut_out(design: Design, take nodes: Nodes) -> Design {
  claim is_cut_from(result, design) and identical(result.nodes, old nodes)

  airflows = design.airflows.filter((_, each) => nodes.has(each.from) or nodes.has(each.to))
  Design { tolerance: design.tolerance, nodes, airflows }
}

// The part has the design's tolerance, and just the airflows that start or end at its nodes.
spec fn is_cut_from(part: Design, design: Design) -> Bool {
  part.tolerance == design.tolerance and every name: Name {
    part.airflows.get(name)
      == if design.airflows.get(name) is some(airflow)
          and (part.nodes.has(airflow.from) or part.nodes.has(airflow.to)) {
            some(airflow)
          } else {
            none
          }
  }
}
