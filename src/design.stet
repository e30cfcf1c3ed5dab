// A building's duct design: a network of nodes, joined by airflows.
import json { Json }
import ./search

// Flows are exact, so whether a node balances never depends on rounding.
pub type LitresPerSecond = Decimal(2)
pub type Flow = LitresPerSecond where 0 <= it <= 1_000_000

pub type Name = Text where 1 <= it.size <= 64
pub type Note = Text where it.size <= 200

pub const max_nodes = 5_000
pub const max_airflows = 10_000

// Any airflow may start or end here. It isn't a node, and doesn't have to balance.
pub const outdoors = "outdoors"

pub data Room { note: Note? }

// A junction or a fan. The engineer groups these into branches, which are approved as a whole.
pub data Ductwork { branch: Name, note: Note? }

pub type Node = room(Room) | junction(Ductwork) | fan(Ductwork)
pub Node is Json { tag = :member("kind") }

pub type AirflowKind = supply | extract | transfer

// Air always moves from `from` to `to`.
pub data Airflow is Json { kind: AirflowKind, from: Name, to: Name, flow: Flow, note: Note? }

pub type Nodes = Map<Name, Node> where it.size <= max_nodes
pub type Airflows = Map<Name, Airflow> where it.size <= max_airflows

// Everything that an approval can depend on, which includes the project's tolerance.
pub data Design { tolerance: Flow, nodes: Nodes = Map(), airflows: Airflows = Map() }

// Something that makes a design meaningless. `at` names a node, an airflow or a branch.
pub data Fault is Json { at: Text, problem: Problem }

pub type Problem = reserved_name | unknown_end | same_ends | wrong_kind | circular_branches

// Whether each airflow runs between nodes of this design or the outdoors, so no air goes uncounted.
pub spec fn Design.is_closed(self) -> Bool {
  not @nodes.has(outdoors) and every _, airflow in @airflows {
    (airflow.from == outdoors or @nodes.has(airflow.from))
      and (airflow.to == outdoors or @nodes.has(airflow.to))
  }
}

// Air that doesn't balance isn't a fault, since an engineer may save unfinished work.
pub fn Design.faults(self) -> List<Fault> {
  claim if result.is_empty() { @is_closed() }

  var faults = List<Fault>()
  if @nodes.has(outdoors) { faults.push(Fault { at: outdoors, problem: :reserved_name }) }

  for name, airflow in @airflows {
    if @problem_with(airflow) is some(problem) { faults.push(Fault { at: name, problem }) }
  }

  // Air can only be followed through a design whose airflows each fit their ends.
  if not faults.is_empty() { return faults }
  @mislabeled_ducts().map(name => Fault { at: name, problem: :wrong_kind })
}

fn Design.problem_with(self, airflow: Airflow) -> Problem? {
  from = @place(airflow.from) else return :unknown_end
  to = @place(airflow.to) else return :unknown_end
  if airflow.from == airflow.to { return :same_ends }
  if can_join(airflow.kind, from, to) { none } else { :wrong_kind }
}

type Place = outside | room | ductwork

fn Design.place(self, name: Str) -> Place? {
  if name == outdoors { return :outside }

  match try @nodes.get(name) {
    :room(_) => :room
    :junction(_) | :fan(_) => :ductwork
  }
}

table can_join(kind: AirflowKind, from: Place, to: Place) -> Bool {
  :supply   | :outside or :ductwork | :ductwork or :room    => true
  :extract  | :room or :ductwork    | :ductwork or :outside => true
  :transfer | :room                 | :room                 => true
  _         | _                     | _                     => false
}

// A duct between two junctions or fans may be of either kind, and its kind says which of their
// branches builds on the other. With the wrong one, a branch wouldn't cover the rooms that it
// serves. So a duct is refused if it's extract in the middle of a run of supply, or the reverse.
fn Design.mislabeled_ducts(self) -> List<Name> {
  supply = @ends_of(:supply)
  extract = Set.of(@ends_of(:extract))
  against_supply = Set.of(supply.map(((from, to)) => (to, from)))
  rooms = Set.of(@nodes.keys().filter(name => @place(name) == :room))

  supplies_a_room = search.reach(rooms, against_supply)
  extracts_from_a_room = search.reach(rooms, extract)
  follows_supply = search.reach(Set.of(supply.map(((_, to)) => to)), extract)
  leads_to_extract = search.reach(Set.of(extract.map(((from, _)) => from)), against_supply)

  @airflows.filter_map((name, airflow) => {
    Airflow { kind, from, to, .. } = airflow
    is_mislabeled = @place(from) == :ductwork and @place(to) == :ductwork and match kind {
      :extract =>
        follows_supply.has(from) and supplies_a_room.has(to) and not extracts_from_a_room.has(to)
      :supply => leads_to_extract.has(to)
        and extracts_from_a_room.has(from)
        and not supplies_a_room.has(from)
      :transfer => false
    }

    if is_mislabeled { name } else { none }
  })
}

fn Design.ends_of(self, kind: AirflowKind) -> List<(Name, Name)> {
  @airflows.filter_map((_, each) => if each.kind == kind { (each.from, each.to) } else { none })
}
