// The list of changes between two sets of inputs, as `…/changes` and a `resume` notice send it.
// status.stet has that route, which chooses the two sides.
import json { Json }
import ./design { Airflow, Design, Flow, Name, Node }

pub type Input = airflow(Name) | node(Name) | tolerance

pub Input is Shown, FromText {
  fn text(self) -> Text {
    match self {
      :airflow(name) => "airflow:{name}"
      :node(name) => "node:{name}"
      :tolerance => "tolerance"
    }
  }

  fn read(text: Str) -> Input? {
    match text.cut(':') {
      ("airflow", some(name)) => :airflow(try Name.of(name))
      ("node", some(name)) => :node(try Name.of(name))
      ("tolerance", none) => :tolerance
      else => none
    }
  }
}

pub type Value = airflow(Airflow) | node(Node) | tolerance(Flow)

// A value is sent with no tag, since its change's `input` says which kind it is. None is ever read.
pub Value is StandIn {
  fn stand_in(self) -> json.RawJson {
    match self {
      :airflow(airflow) => json.encode_raw(airflow)
      :node(node) => json.encode_raw(node)
      :tolerance(tolerance) => json.encode_raw(tolerance)
    }
  }

  fn from_stand_in(take _sent: json.RawJson) -> Value? { none }
}

// A side that lacks the input has none.
pub data Change { input: Input, before: Value?, after: Value? }
pub Change is Json { writes_null = true }

// Returns each input that isn't the same on both sides, in the order of its text.
pub fn between(before: Design, after: Design) -> List<Change> {
  claim are_differences(result, before, after)

  in_either(before, after).filter_map(input => {
    change = Change { input, before: value_of(before, input), after: value_of(after, input) }
    if change.before != change.after { change } else { none }
  })
}

// The list has every difference, with its true values, and nothing else.
pub spec fn are_differences(changes: [Change], before: Design, after: Design) -> Bool {
  (every change in changes {
    change.before == value_of(before, change.input)
      and change.after == value_of(after, change.input)
      and change.before != change.after
  })
    and (every input: Input {
      if value_of(before, input) != value_of(after, input) {
        any change in changes { change.input == input }
      }
    })
}

fn in_either(one: Design, other: Design) -> List<Input> {
  claim every input: Input {
    result.has(input) or (value_of(one, input) is none and value_of(other, input) is none)
  }

  sorted_names(one.airflows, other.airflows).map(name => Input.airflow(name))
    + sorted_names(one.nodes, other.nodes).map(name => Input.node(name))
    + [:tolerance]
}

fn sorted_names<V>(one: Map<Name, V>, other: Map<Name, V>) -> List<Name> {
  claim every name: Name { result.has(name) == (one.has(name) or other.has(name)) }

  Set.of(one.keys() + other.keys()).keys().sorted()
}

fn value_of(design: Design, input: Input) -> Value? {
  // The claims of `between` call this function, so they rest on this one.
  claim match (input, result) {
    (:airflow(name), some(:airflow(airflow))) => design.airflows.get(name) == airflow
    (:airflow(name), none) => not design.airflows.has(name)
    (:node(name), some(:node(node))) => design.nodes.get(name) == node
    (:node(name), none) => not design.nodes.has(name)
    (:tolerance, some(:tolerance(tolerance))) => design.tolerance == tolerance
    else => false
  }

  match input {
    :airflow(name) => :airflow(try design.airflows.get(name))
    :node(name) => :node(try design.nodes.get(name))
    :tolerance => :tolerance(design.tolerance)
  }
}
