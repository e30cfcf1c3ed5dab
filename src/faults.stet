// What makes a design meaningless. Air that doesn't balance isn't a fault, since an engineer may
// save unfinished work.
import graph
import json { Json }
import ./design { Airflow, AirflowKind, Design, Name, outdoors }
import ./pieces { Piece, dependencies, pieces_of }
import ./search

// `at` names a node, an airflow or a branch.
pub data Fault is Json { at: Text, problem: Problem }

pub type Problem = reserved_name | unknown_end | same_ends | wrong_kind | circular_branches

// Returns every fault that the design is refused for.
pub fn find(design: Design) -> List<Fault> {
  claim if result.is_empty() { design.is_closed() }

  airflow_faults(design)
    + circular_branches(design).map(branch => Fault { at: "{branch}", problem: :circular_branches })
}

// A node that's called "outdoors" counts too, since an airflow's end could then mean either.
fn airflow_faults(design: Design) -> List<Fault> {
  claim if result.is_empty() { design.is_closed() }

  var faults = List<Fault>()
  if design.nodes.has(outdoors) { faults.push(Fault { at: outdoors, problem: :reserved_name }) }

  for name, airflow in design.airflows {
    if problem_with(design, airflow) is some(problem) { faults.push(Fault { at: name, problem }) }
  }

  // Air can only be followed through a design whose airflows each fit their ends.
  if not faults.is_empty() { return faults }
  mislabeled_ducts(design).map(name => Fault { at: name, problem: :wrong_kind })
}

fn problem_with(design: Design, airflow: Airflow) -> Problem? {
  from = place(design, airflow.from) else return :unknown_end
  to = place(design, airflow.to) else return :unknown_end
  if airflow.from == airflow.to { return :same_ends }
  if can_join(airflow.kind, from, to) { none } else { :wrong_kind }
}

type Place = outside | room | ductwork

fn place(design: Design, name: Str) -> Place? {
  if name == outdoors { return :outside }

  match try design.nodes.get(name) {
    :room(_) => :room
    :junction(_) | :fan(_) => :ductwork
  }
}

table can_join(kind: AirflowKind, from: Place, to: Place) -> Bool {
  :supply   | :outside or :ductwork | :ductwork or :room    => true
  :extract  | :room or :ductwork    | :ductwork or :outside => true
  :transfer | :room                 | :room                 => true
  _         | _                     | _                     => false
}

// A duct between two junctions or fans may be of either kind, and its kind says which of their
// branches builds on the other. With the wrong one, a branch wouldn't cover the rooms that it
// serves. So a duct is refused if it's extract in the middle of a run of supply, or the reverse.
fn mislabeled_ducts(design: Design) -> List<Name> {
  supply = ends_of(design, :supply)
  extract = Set.of(ends_of(design, :extract))
  against_supply = Set.of(supply.map(((from, to)) => (to, from)))
  rooms = Set.of(design.nodes.keys().filter(name => place(design, name) == :room))

  supplies_a_room = search.reach(rooms, against_supply)
  extracts_from_a_room = search.reach(rooms, extract)
  follows_supply = search.reach(Set.of(supply.map(((_, to)) => to)), extract)
  leads_to_extract = search.reach(Set.of(extract.map(((from, _)) => from)), against_supply)

  design.airflows.filter_map((name, airflow) => {
    Airflow { kind, from, to, .. } = airflow
    is_mislabeled = place(design, from) == :ductwork
      and place(design, to) == :ductwork
      and match kind {
        :extract =>
          follows_supply.has(from) and supplies_a_room.has(to) and not extracts_from_a_room.has(to)
        :supply => leads_to_extract.has(to)
          and extracts_from_a_room.has(from)
          and not supplies_a_room.has(from)
        :transfer => false
      }

    if is_mislabeled { name } else { none }
  })
}

fn ends_of(design: Design, kind: AirflowKind) -> List<(Name, Name)> {
  design.airflows.filter_map((_, each) => if each.kind == kind {
    (each.from, each.to)
  } else {
    none
  })
}

// Returns some branches that build on each other in a circle, none of which could be approved
// first.
fn circular_branches(design: Design) -> List<Piece> {
  match graph.dependency_order(pieces_of(design).keys(), dependencies(design).keys()) {
    :sorted(_) => []
    :cycle(branches) => branches
  }
}
