import ./samples { flat }

test "a branch covers its own ductwork and all that it serves, through other branches" {
  expect covered_nodes(flat(), :room("bedroom")) == ["bedroom"]
  expect covered_nodes(flat(), :branch("east")) == ["bedroom", "east-tee"]
  expect covered_nodes(flat(), :branch("trunk"))
    == ["bedroom", "study", "supply-fan", "riser", "east-tee", "west-tee"]
  expect covered_nodes(flat(), :system) == flat().nodes.keys()
}

test "what's built on a room includes the branches that serve it indirectly" {
  found = built_on(flat(), Set.of([Piece.room("study")]))
  expect found.keys().map(piece => "{piece}").sorted()
    == ["branch:trunk", "branch:west", "room:study", "system"]
  expect found[:branch("trunk")].via == :branch("west")
}
