// The inputs that a piece has in one revision, and how they differ from those in another.
import json { Json }
import ./coverage { covers_node }
import ./design { Airflow, Design, Flow, Name, Node, Nodes }
import ./pieces { Piece, piece_at }

// Returns the tolerance, a room's or branch's own nodes, and the airflows into and out of them.
pub fn own(design: Design, piece: Piece) -> Design {
  claim are_own(result, design, piece)

  around(design, design.nodes.filter((name, _) => piece_at(design, name) == piece))
}

pub spec fn are_own(part: Design, design: Design, piece: Piece) -> Bool {
  is_cut_from(part, design) and every name: Name {
    part.nodes.get(name)
      == if piece_at(design, name) == piece { design.nodes.get(name) } else { none }
  }
}

// Returns the tolerance, the nodes that the piece covers, and the airflows into and out of them.
pub fn covered(design: Design, piece: Piece) -> Design {
  claim is_cut_from(result, design)
  claim every name: Name {
    result.nodes.get(name)
      == if covers_node(design, piece, name) { design.nodes.get(name) } else { none }
  }

  names = Set.of(coverage.covered_nodes(design, piece))
  around(design, design.nodes.filter((name, _) => names.has(name)))
}

fn around(design: Design, take nodes: Nodes) -> Design {
  claim is_cut_from(result, design) and identical(result.nodes, old nodes)

  airflows = design.airflows.filter((_, each) => nodes.has(each.from) or nodes.has(each.to))
  Design { tolerance: design.tolerance, nodes, airflows }
}

// The part has the design's tolerance, and just the airflows that start or end at its nodes.
spec fn is_cut_from(part: Design, design: Design) -> Bool {
  part.tolerance == design.tolerance and every name: Name {
    part.airflows.get(name)
      == if design.airflows.get(name) is some(airflow)
          and (part.nodes.has(airflow.from) or part.nodes.has(airflow.to)) {
            some(airflow)
          } else {
            none
          }
  }
}

pub type Input = airflow(Name) | node(Name) | tolerance

pub Input is Shown, FromText {
  fn text(self) -> Text {
    match self {
      :airflow(name) => "airflow:{name}"
      :node(name) => "node:{name}"
      :tolerance => "tolerance"
    }
  }

  fn read(text: Str) -> Input? {
    match text.cut(':') {
      ("airflow", some(name)) => :airflow(try Name.of(name))
      ("node", some(name)) => :node(try Name.of(name))
      ("tolerance", none) => :tolerance
      else => none
    }
  }
}

pub type Value = airflow(Airflow) | node(Node) | tolerance(Flow)

// A value is sent with no tag, since its change's `input` says which kind it is. None is ever read.
pub Value is StandIn {
  fn stand_in(self) -> json.RawJson {
    match self {
      :airflow(airflow) => json.encode_raw(airflow)
      :node(node) => json.encode_raw(node)
      :tolerance(tolerance) => json.encode_raw(tolerance)
    }
  }

  fn from_stand_in(take _sent: json.RawJson) -> Value? { none }
}

// A side that lacks the input has none.
pub data Change { input: Input, before: Value?, after: Value? }
pub Change is Json { writes_null = true }

// Returns each input that isn't the same on both sides, in the order of its text.
pub fn differences(before: Design, after: Design) -> List<Change> {
  claim are_differences(result, before, after)

  in_either(before, after).filter_map(input => {
    change = Change { input, before: value_of(before, input), after: value_of(after, input) }
    if change.before != change.after { change } else { none }
  })
}

// The list has every difference, with its true values, and nothing else.
pub spec fn are_differences(changes: [Change], before: Design, after: Design) -> Bool {
  (every change in changes {
    change.before == value_of(before, change.input)
      and change.after == value_of(after, change.input)
      and change.before != change.after
  })
    and (every input: Input {
      if value_of(before, input) != value_of(after, input) {
        any change in changes { change.input == input }
      }
    })
}

fn in_either(one: Design, other: Design) -> List<Input> {
  claim every input: Input {
    result.has(input) or (value_of(one, input) is none and value_of(other, input) is none)
  }

  sorted_names(one.airflows, other.airflows).map(name => Input.airflow(name))
    + sorted_names(one.nodes, other.nodes).map(name => Input.node(name))
    + [:tolerance]
}

fn sorted_names<V>(one: Map<Name, V>, other: Map<Name, V>) -> List<Name> {
  claim every name: Name { result.has(name) == (one.has(name) or other.has(name)) }

  Set.of(one.keys() + other.keys()).keys().sorted()
}

fn value_of(design: Design, input: Input) -> Value? {
  // The claims of `differences` call this function, so they rest on this one.
  claim match (input, result) {
    (:airflow(name), some(:airflow(airflow))) => design.airflows.get(name) == airflow
    (:airflow(name), none) => not design.airflows.has(name)
    (:node(name), some(:node(node))) => design.nodes.get(name) == node
    (:node(name), none) => not design.nodes.has(name)
    (:tolerance, some(:tolerance(tolerance))) => design.tolerance == tolerance
    else => false
  }

  match input {
    :airflow(name) => :airflow(try design.airflows.get(name))
    :node(name) => :node(try design.nodes.get(name))
    :tolerance => :tolerance(design.tolerance)
  }
}
