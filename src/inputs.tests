import ./samples { house }

test "a branch's own inputs stop at its nodes, and those that it covers go on to its rooms" {
  east = Piece.branch("east")
  expect own(house(), east).nodes.keys() == ["east-tee"]
  expect own(house(), east).airflows.keys() == ["east-duct", "bedroom-supply"]
  expect covered(house(), east).nodes.keys() == ["bedroom", "east-tee"]
  expect covered(house(), east).airflows.keys() == ["east-duct", "bedroom-supply", "door"]
  expect covered(house(), :system) == house()
  expect covered(house(), :room("attic")) == Design { tolerance: 0.5 }
}
