import ./design { AirflowKind }
import ./faults
import ./samples { airflow, house, junction, room }

test "a branch covers its own ductwork and all that it serves, through other branches" {
  expect covered_nodes(house(), :room("bedroom")) == ["bedroom"]
  expect covered_nodes(house(), :branch("east")) == ["bedroom", "east-tee"]
  expect covered_nodes(house(), :branch("trunk"))
    == ["bedroom", "study", "supply-fan", "riser", "east-tee", "west-tee"]
  expect covered_nodes(house(), :system) == house().nodes.keys()
}

test "what's built on a room includes the branches that serve it indirectly" {
  found = built_on(house(), Set.of([Piece.room("study")]))
  expect found.keys().map(piece => "{piece}").sorted()
    == ["branch:trunk", "branch:west", "room:study", "system"]
  expect found[:branch("trunk")].via == :branch("west")
}

// A junction in a tree of ducts, which is a branch of its own. `parent` chooses an earlier one, and
// `has_slip` gives the duct between the two the opposite kind to the rest of the tree.
data Tee { parent: u8, has_room: Bool, has_slip: Bool }
type Tees = List<Tee> where it.size <= 8
data DuctTree { is_supply: Bool, tees: Tees }

fn DuctTree.parent(self, at: Int) -> Int? {
  if at == 0 { none } else { Int(@tees[at].parent) % at }
}

fn DuctTree.duct(self, outer: Name, inner: Name, has_slip: Bool = false) -> Airflow {
  kind: AirflowKind = if @is_supply != has_slip { :supply } else { :extract }
  if @is_supply { airflow(kind, outer, inner, 1) } else { airflow(kind, inner, outer, 1) }
}

fn DuctTree.design(self) -> Design {
  var built = Design { tolerance: 0 }
  for at, tee in @tees {
    built.nodes["tee-{at}"] = junction("{at}")
    built.airflows["duct-{at}"] = match @parent(at) {
      none => @duct("outdoors", "tee-{at}")
      some(parent) => @duct("tee-{parent}", "tee-{at}", tee.has_slip)
    }

    if tee.has_room {
      built.nodes["room-{at}"] = room()
      built.airflows["grille-{at}"] = @duct("tee-{at}", "room-{at}")
    }
  }

  built
}

// The claims and the slow model go by each airflow's kind. This goes by where the air really goes.
test "whatever kinds are entered, a branch covers each room whose air it carries" (tree: DuctTree) {
  entered = tree.design()
  if not faults.find(entered).is_empty() {
    expect tree.tees.any(tee => tee.has_slip)
    return
  }

  for at, tee in tree.tees {
    if not tee.has_room { continue }
    var carrier = at
    loop {
      expect covered_nodes(entered, :branch("{carrier}")).has("room-{at}")
      carrier = tree.parent(carrier) else break
    }
  }
}
