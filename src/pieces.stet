// The pieces of a design that are approved one at a time, and how they build on each other.
import ./design { Airflow, Design, Name, Node }

pub type Piece = room(Name) | branch(Name) | system

// A piece is written as "room:kitchen", "branch:east" or "system".
pub Piece is Shown, FromText {
  misfit = "must be room:NAME, branch:NAME or system"

  fn text(self) -> Text {
    match self {
      :room(name) => "room:{name}"
      :branch(name) => "branch:{name}"
      :system => "system"
    }
  }

  fn read(text: Str) -> Piece? {
    match text.cut(':') {
      ("room", some(name)) => :room(try Name.of(name))
      ("branch", some(name)) => :branch(try Name.of(name))
      ("system", none) => :system
      else => none
    }
  }
}

// The room or branch that a node is part of. The outdoors is part of none.
pub fn piece_at(design: Design, node: Name) -> Piece? {
  // Most other claims call this function, so they rest on this one.
  claim match result {
    none => not design.nodes.has(node)
    some(:room(name)) => name == node and design.nodes.get(node) is some(:room(_))
    some(:branch(name)) => design.nodes.get(node) is some(:junction(ductwork) | :fan(ductwork))
      and ductwork.branch == name
    some(:system) => false
  }

  match try design.nodes.get(node) {
    :room(_) => :room(node)
    :junction(ductwork) | :fan(ductwork) => :branch(ductwork.branch)
  }
}

pub spec fn is_in(design: Design, piece: Piece) -> Bool {
  any node, _ in design.nodes { piece is :system or piece_at(design, node) == piece }
}

// An empty design has no pieces, so it has no system to approve.
pub fn pieces_of(design: Design) -> Set<Piece> {
  claim every piece: Piece { result.has(piece) == is_in(design, piece) }

  var pieces = Set<Piece>()
  for node, _ in design.nodes {
    pieces.add(piece_at(design, node) else panic("every node is part of a piece"))
  }

  if not design.nodes.is_empty() { pieces.add(:system) }
  pieces
}

// The system builds on every room and branch. A branch builds on each room or other branch that it
// supplies air to, or extracts air from.
pub spec fn builds_on(design: Design, upper: Piece, lower: Piece) -> Bool {
  upper != lower and match upper {
    :room(_) => false
    :system => is_in(design, lower)
    :branch(_) => any _, airflow in design.airflows {
      (airflow.kind is :supply
          and piece_at(design, airflow.from) == upper
          and piece_at(design, airflow.to) == lower)
        or (airflow.kind is :extract
          and piece_at(design, airflow.to) == upper
          and piece_at(design, airflow.from) == lower)
    }
  }
}

// Returns each pair of a piece and one that it builds on directly.
pub fn dependencies(design: Design) -> Set<(Piece, Piece)> {
  claim every upper: Piece, lower: Piece {
    result.has((upper, lower)) == builds_on(design, upper, lower)
  }

  pairs = design.airflows.values().filter_map(airflow => dependency_through(design, airflow))
  others = pieces_of(design).keys().filter(piece => piece is not :system)
  Set.of(pairs + others.map(piece => (Piece.system, piece)))
}

fn dependency_through(design: Design, airflow: Airflow) -> (Piece, Piece)? {
  from = try piece_at(design, airflow.from)
  to = try piece_at(design, airflow.to)
  (upper, lower) = match airflow.kind {
    :supply => (from, to)
    :extract => (to, from)
    :transfer => return none
  }

  if upper is :branch(_) and upper != lower { (upper, lower) } else { none }
}
