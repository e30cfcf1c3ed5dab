// The edits that an engineer can make to a design, for tests to generate. Some leave it with
// faults.
import ./design { AirflowKind, Design, Ductwork, LitresPerSecond, Name, Node, Note, Room }
import ./model { Model }
import ./samples { airflow, fan, house, junction, office, room }

pub type Building = house | office | empty

pub fn Building.design(self) -> Design {
  match self {
    :house => house()
    :office => office()
    :empty => Design { tolerance: 0.1 }
  }
}

// Chooses among whatever the design has by now. There are few choices, so that edits often meet.
pub type Pick = Int where 0 <= it < 12

pub fn picked(names: [Text], at: Pick) -> Name { names[at % names.size] }

pub type NodeKind = room | junction | fan

pub type Edit =
  | add_node(name: Pick, kind: NodeKind, branch: Pick)
  | turn_into(node: Pick, kind: NodeKind, branch: Pick)
  | remove_node(node: Pick, leaves_airflows: Bool)
  | note_on_node(node: Pick, is_blank: Bool)
  | connect(from: Pick, to: Pick, kind: AirflowKind?)  // With no kind, it takes one that fits.
  | disconnect(Pick)
  | redirect(airflow: Pick, to: Pick)
  | change_kind(airflow: Pick, kind: AirflowKind)
  | nudge(airflow: Pick, tenths: Pick)
  | note_on_airflow(airflow: Pick, is_blank: Bool)
  | rename_airflow(Pick)
  | reverse_order
  | set_tolerance(tenths: Pick)

// Most of these are new to a design. The rest replace a node, or are reserved.
const new_names: List<Text> = ["attic", "loft", "east", "study", "plenum", "cellar", "outdoors"]

fn new_node(design: Design, kind: NodeKind, branch: Pick) -> Node {
  branches = Model { design }.pieces().filter_map(piece => copy piece.strip_prefix("branch:"))
  name = picked(branches + ["spare"], branch)
  match kind {
    :room => room()
    :junction => junction(name)
    :fan => fan(name)
  }
}

fn with_note(node: Node, note: Note) -> Node {
  match node {
    :room(_) => :room(Room { note })
    :junction(ductwork) => :junction(Ductwork { ..ductwork, note })
    :fan(ductwork) => :fan(Ductwork { ..ductwork, note })
  }
}

fn drop_misfits(edit design: Design) {
  model = Model { design }
  design.airflows.retain((_, each) => model.fits(each))
}

pub fn apply(edit design: Design, change: Edit) {
  (nodes, airflows) = (design.nodes.keys(), design.airflows.keys())
  ends = nodes + ["outdoors"]
  match change {
    :add_node(name, kind, branch) => {
      design.nodes[picked(new_names, name)] = new_node(design, kind, branch)
    }
    :turn_into(at, kind, branch) => if not nodes.is_empty() {
      design.nodes[picked(nodes, at)] = new_node(design, kind, branch)
      drop_misfits(edit design)
    }
    :remove_node(at, leaves_airflows) => if not nodes.is_empty() {
      design.nodes.swap_remove(picked(nodes, at))
      if not leaves_airflows { drop_misfits(edit design) }
    }
    :note_on_node(at, is_blank) => if not nodes.is_empty() {
      name = picked(nodes, at)
      design.nodes[name] = with_note(design.nodes[name], if is_blank { "" } else { "lagged" })
    }
    :connect(from, to, kind) => {
      options =
        AirflowKind.all.map(each => airflow(each, picked(ends, from), picked(ends, to), 0.1))
      model = Model { design }
      if options.first_where(each => each.kind == kind or (kind is none and model.fits(each)))
          is some(new) {
        design.airflows["extra-{from}"] = new
      }
    }
    :disconnect(at) => if not airflows.is_empty() {
      design.airflows.swap_remove(picked(airflows, at))
    }
    :redirect(at, to) => if not airflows.is_empty() {
      design.airflows[picked(airflows, at)].to = picked(ends, to)
    }
    :change_kind(at, kind) => if not airflows.is_empty() {
      design.airflows[picked(airflows, at)].kind = kind
    }
    :nudge(at, tenths) => if not airflows.is_empty() {
      design.airflows[picked(airflows, at)].flow += LitresPerSecond.units(tenths * 10)
    }
    :note_on_airflow(at, is_blank) => if not airflows.is_empty() {
      design.airflows[picked(airflows, at)].note = if is_blank { "" } else { "fire damper" }
    }
    :rename_airflow(at) => if not airflows.is_empty() {
      design.airflows["renamed"] = design.airflows.swap_remove(picked(airflows, at)) else return
    }
    :reverse_order => {
      design.nodes = Map.of(nodes.reversed(), name => (name, design.nodes[name]))
      design.airflows = Map.of(airflows.reversed(), name => (name, design.airflows[name]))
    }
    :set_tolerance(tenths) => design.tolerance = LitresPerSecond.units(tenths * 10)
  }
}

pub fn edited(take design: Design, changes: [Edit]) -> Design {
  for change in changes { apply(edit design, change) }
  design
}
