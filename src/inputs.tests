import ./design { Room }
import ./samples { house, house_with_flow }

test "a branch's own inputs stop at its nodes, and those that it covers go on to its rooms" {
  east = Piece.branch("east")
  expect own(house(), east).nodes.keys() == ["east-tee"]
  expect own(house(), east).airflows.keys() == ["east-duct", "bedroom-supply"]
  expect covered(house(), east).nodes.keys() == ["bedroom", "east-tee"]
  expect covered(house(), east).airflows.keys() == ["east-duct", "bedroom-supply", "door"]
  expect covered(house(), :system) == house()
  expect covered(house(), :room("attic")) == Design { tolerance: 0.5 }
}

test "each difference is sent whole, with null for the side that lacks it" {
  var after = Design { ..house(), tolerance: 1 }
  after.nodes["attic"] = :room(Room { note: "cold" })
  after.airflows.swap_remove("door")
  expect differences(house(), after).map(change => json.encode(change)) == [
    `{"input":"airflow:door","before":{"kind":"transfer","from":"bedroom","to":"bathroom","flow":30.00},"after":null}`,
    `{"input":"node:attic","before":null,"after":{"kind":"room","note":"cold"}}`,
    `{"input":"tolerance","before":0.50,"after":1.00}`,
  ]
}

test "an input that's edited is listed once, and one that's the same isn't listed" {
  expect differences(house(), house()) == []
  expect differences(house(), house_with_flow("door", 1)).map(each => each.input)
    == [:airflow("door")]
}
