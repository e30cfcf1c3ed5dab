// A building's duct design: a network of nodes, joined by airflows.
import json { Json }

// Flows are exact, so whether a node balances never depends on rounding.
pub type LitresPerSecond = Decimal(2)
pub type Flow = LitresPerSecond where 0 <= it <= 1_000_000

pub type Name = Text where 1 <= it.size <= 64
pub type Note = Text where it.size <= 200

pub const max_nodes = 5_000
pub const max_airflows = 10_000

// Any airflow may start or end here. It isn't a node, and doesn't have to balance.
pub const outdoors = "outdoors"

pub data Room { note: Note? }

// A junction or a fan. The engineer groups these into branches, which are approved as a whole.
pub data Ductwork { branch: Name, note: Note? }

pub type Node = room(Room) | junction(Ductwork) | fan(Ductwork)
pub Node is Json { tag = :member("kind") }

pub type AirflowKind = supply | extract | transfer

// Air always moves from `from` to `to`.
pub data Airflow is Json { kind: AirflowKind, from: Name, to: Name, flow: Flow, note: Note? }

pub type Nodes = Map<Name, Node> where it.size <= max_nodes
pub type Airflows = Map<Name, Airflow> where it.size <= max_airflows

// Everything that an approval can depend on, which includes the project's tolerance.
pub data Design { tolerance: Flow, nodes: Nodes = Map(), airflows: Airflows = Map() }

// Whether each airflow runs between nodes of this design or the outdoors, so no air goes uncounted.
pub spec fn Design.is_closed(self) -> Bool {
  not @nodes.has(outdoors) and every _, airflow in @airflows {
    (airflow.from == outdoors or @nodes.has(airflow.from))
      and (airflow.to == outdoors or @nodes.has(airflow.to))
  }
}
