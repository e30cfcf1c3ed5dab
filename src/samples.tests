// Designs that the tests share.
import ./design { Airflow, AirflowKind, Design, Ductwork, Flow, Name, Node, Room }

pub fn room() -> Node { :room(Room { note: none }) }
pub fn junction(branch: Name) -> Node { :junction(Ductwork { branch, note: none }) }
pub fn fan(branch: Name) -> Node { :fan(Ductwork { branch, note: none }) }

pub fn airflow(kind: AirflowKind, from: Name, to: Name, flow: Flow) -> Airflow {
  Airflow { kind, from, to, flow, note: none }
}

// A flat that balances exactly. The branch "trunk" reaches its rooms only through two others.
//
//   outdoors > supply-fan > riser > east-tee > bedroom > bathroom > exhaust-fan > outdoors
//                                 > west-tee > study > outdoors
pub fn flat() -> Design {
  Design {
    tolerance: 0.5,
    nodes: Map.of_pairs([
      ("bedroom", room()),
      ("bathroom", room()),
      ("study", room()),
      ("supply-fan", fan("trunk")),
      ("riser", junction("trunk")),
      ("east-tee", junction("east")),
      ("west-tee", junction("west")),
      ("exhaust-fan", fan("exhaust")),
    ]),
    airflows: Map.of_pairs([
      ("intake", airflow(:supply, "outdoors", "supply-fan", 50)),
      ("main", airflow(:supply, "supply-fan", "riser", 50)),
      ("east-duct", airflow(:supply, "riser", "east-tee", 30)),
      ("west-duct", airflow(:supply, "riser", "west-tee", 20)),
      ("bedroom-supply", airflow(:supply, "east-tee", "bedroom", 30)),
      ("study-supply", airflow(:supply, "west-tee", "study", 20)),
      ("door", airflow(:transfer, "bedroom", "bathroom", 30)),
      ("bathroom-extract", airflow(:extract, "bathroom", "exhaust-fan", 30)),
      ("roof", airflow(:extract, "exhaust-fan", "outdoors", 30)),
      ("study-vent", airflow(:extract, "study", "outdoors", 20)),
    ]),
  }
}

pub fn flat_with_flow(name: Name, flow: Flow) -> Design {
  var changed = flat()
  changed.airflows[name].flow = flow
  changed
}

// The flat's pieces, each after those that it builds on.
pub const bottom_up: List<Text> = [
  "room:bedroom", "room:bathroom", "room:study", "branch:east", "branch:west", "branch:exhaust",
  "branch:trunk", "system",
]
