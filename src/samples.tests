// Designs that the tests share.
import ./design { Airflow, AirflowKind, Design, Ductwork, Flow, Name, Node, Room }

pub fn room() -> Node { :room(Room { note: none }) }
pub fn junction(branch: Name) -> Node { :junction(Ductwork { branch, note: none }) }
pub fn fan(branch: Name) -> Node { :fan(Ductwork { branch, note: none }) }

pub fn airflow(kind: AirflowKind, from: Name, to: Name, flow: Flow) -> Airflow {
  Airflow { kind, from, to, flow, note: none }
}

// A house that balances exactly. The branch "trunk" reaches its rooms only through two others.
//
//   outdoors > supply-fan > riser > east-tee > bedroom > bathroom > exhaust-fan > outdoors
//                                 > west-tee > study > outdoors
pub fn house() -> Design {
  Design {
    tolerance: 0.5,
    nodes: Map.of_pairs([
      ("bedroom", room()),
      ("bathroom", room()),
      ("study", room()),
      ("supply-fan", fan("trunk")),
      ("riser", junction("trunk")),
      ("east-tee", junction("east")),
      ("west-tee", junction("west")),
      ("exhaust-fan", fan("exhaust")),
    ]),
    airflows: Map.of_pairs([
      ("intake", airflow(:supply, "outdoors", "supply-fan", 50)),
      ("main", airflow(:supply, "supply-fan", "riser", 50)),
      ("east-duct", airflow(:supply, "riser", "east-tee", 30)),
      ("west-duct", airflow(:supply, "riser", "west-tee", 20)),
      ("bedroom-supply", airflow(:supply, "east-tee", "bedroom", 30)),
      ("study-supply", airflow(:supply, "west-tee", "study", 20)),
      ("door", airflow(:transfer, "bedroom", "bathroom", 30)),
      ("bathroom-extract", airflow(:extract, "bathroom", "exhaust-fan", 30)),
      ("roof", airflow(:extract, "exhaust-fan", "outdoors", 30)),
      ("study-vent", airflow(:extract, "study", "outdoors", 20)),
    ]),
  }
}

pub fn house_with_flow(name: Name, flow: Flow) -> Design {
  var changed = house()
  changed.airflows[name].flow = flow
  changed
}

// The house's pieces, each after those that it builds on.
pub const house_bottom_up: List<Text> = [
  "room:bedroom", "room:bathroom", "room:study", "branch:east", "branch:west", "branch:exhaust",
  "branch:trunk", "system",
]

// The flat in README.md, with every flow at this rate unless the vent is given its own.
pub fn flat(flow: Flow, vent: Flow? = none, bathroom: Name = "bathroom") -> Design {
  Design {
    tolerance: 0.5,
    nodes: Map.of_pairs([
      ("fan", fan("main")),
      ("bedroom", room()),
      (bathroom, :room(Room { note: "no window" })),
    ]),
    airflows: Map.of_pairs([
      ("intake", airflow(:supply, "outdoors", "fan", flow)),
      ("grille", airflow(:supply, "fan", "bedroom", flow)),
      ("door", airflow(:transfer, "bedroom", bathroom, flow)),
      ("vent", airflow(:extract, bathroom, "outdoors", vent else flow)),
    ]),
  }
}

pub const flat_bottom_up: List<Text> = ["room:bedroom", "room:bathroom", "branch:main", "system"]

// An office that balances exactly, and has what the house lacks: a ring duct, a room that's named
// like a branch, extract through two branches, and a plenum that two branches build on. Air only
// passes through the plenum as it would through a room, so it can become one with no other change.
//
//   outdoors > ahu > ring-a > ring-b > hall ----> grille > roof-fan > outdoors
//                    ring-a < ring-b > plenum --> grille
pub fn office() -> Design {
  Design {
    tolerance: 0.2,
    nodes: Map.of_pairs([
      ("roof-fan", fan("roof")),
      ("grille", junction("hall")),
      ("plenum", junction("void")),
      ("hall", room()),
      ("cupboard", room()),
      ("ring-a", junction("ring")),
      ("ring-b", junction("ring")),
      ("ahu", fan("plant")),
    ]),
    airflows: Map.of_pairs([
      ("intake", airflow(:supply, "outdoors", "ahu", 40)),
      ("feed", airflow(:supply, "ahu", "ring-a", 40)),
      ("ring-out", airflow(:supply, "ring-a", "ring-b", 45)),
      ("ring-back", airflow(:supply, "ring-b", "ring-a", 5)),
      ("hall-supply", airflow(:supply, "ring-b", "hall", 25)),
      ("plenum-supply", airflow(:supply, "ring-b", "plenum", 15)),
      ("hall-extract", airflow(:extract, "hall", "grille", 25)),
      ("plenum-extract", airflow(:extract, "plenum", "grille", 15)),
      ("stack", airflow(:extract, "grille", "roof-fan", 40)),
      ("roof", airflow(:extract, "roof-fan", "outdoors", 40)),
    ]),
  }
}
