import ./samples { airflow, house, house_with_flow, room }

fn all_imbalances(design: Design) -> List<Imbalance> { imbalances(design, design.nodes.keys()) }

test "a wrong flow shows at both of its ends" {
  expect all_imbalances(house()) == []
  expect all_imbalances(house_with_flow("door", 27.5)) == [
    Imbalance { node: "bedroom", air_in: 30, air_out: 27.5, difference: 2.5 },
    Imbalance { node: "bathroom", air_in: 27.5, air_out: 30, difference: -2.5 },
  ]
}

test "a difference of exactly the tolerance passes, in either direction" {
  expect all_imbalances(house_with_flow("study-vent", each(19.5, 20.5))) == []
  expect all_imbalances(house_with_flow("study-vent", each(19.49, 20.51))).size == 1
}

test "fans balance too, and the outdoors doesn't have to" {
  expect all_imbalances(house_with_flow("intake", 60)).map(found => found.node) == ["supply-fan"]
}

test "tenths add up exactly, and a room with no airflows balances" {
  design = Design {
    tolerance: 0,
    nodes: Map.of_pairs([("hall", room()), ("cupboard", room())]),
    airflows: Map.of_pairs([
      ("a", airflow(:supply, "outdoors", "hall", 0.1)),
      ("b", airflow(:supply, "outdoors", "hall", 0.2)),
      ("c", airflow(:extract, "hall", "outdoors", 0.3)),
    ]),
  }

  expect all_imbalances(design) == []
}
