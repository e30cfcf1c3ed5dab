import ./design { Room }
import ./samples { house, house_with_flow }

test "each difference is sent whole, with null for the side that lacks it" {
  var after = Design { ..house(), tolerance: 1 }
  after.nodes["attic"] = :room(Room { note: "cold" })
  after.airflows.swap_remove("door")
  expect between(house(), after).map(change => json.encode(change)) == [
    `{"input":"airflow:door","before":{"kind":"transfer","from":"bedroom","to":"bathroom","flow":30.00},"after":null}`,
    `{"input":"node:attic","before":null,"after":{"kind":"room","note":"cold"}}`,
    `{"input":"tolerance","before":0.50,"after":1.00}`,
  ]
}

test "an input that's edited is listed once, and one that's the same isn't listed" {
  expect between(house(), house()) == []
  expect between(house(), house_with_flow("door", 1)).map(each => each.input) == [:airflow("door")]
}
