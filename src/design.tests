import ./samples { airflow, house, house_with_flow, office, room }

fn problem_of(kind: AirflowKind, from: Name, to: Name) -> Problem? {
  var changed = house()
  changed.airflows["new"] = airflow(kind, from, to, 1)
  changed.faults().first()?.problem
}

test "a design has no faults just for being out of balance" {
  expect house().faults() == []
  expect house_with_flow("door", 0).faults() == []
}

test "an airflow joins two different places that exist" {
  expect problem_of(:supply, "riser", "attic") == :unknown_end
  expect problem_of(:supply, "Riser", "study") == :unknown_end
  expect problem_of(:transfer, "study", "study") == :same_ends
  expect problem_of(:supply, "outdoors", "outdoors") == :same_ends
}

test "supply never leaves a room, extract never enters one, and transfer joins two" {
  expect problem_of(:supply, "outdoors", "study") is none
  expect problem_of(:supply, "study", each("riser", "bedroom")) == :wrong_kind
  expect problem_of(:supply, "riser", "outdoors") == :wrong_kind
  expect problem_of(:extract, "riser", "study") == :wrong_kind
  expect problem_of(:extract, "outdoors", "riser") == :wrong_kind
  expect problem_of(:transfer, "study", each("riser", "outdoors")) == :wrong_kind
  expect problem_of(:transfer, "riser", "study") == :wrong_kind
}

test "air may be recirculated, bypassed or let out, in a finished design or a draft" {
  var changed = office()
  changed.airflows["return"] = airflow(each(AirflowKind.supply, :extract), "roof-fan", "ahu", 1)
  changed.airflows["relief"] = airflow(:extract, "ring-a", each("outdoors", "roof-fan"), 1)
  expect changed.faults() == []

  var draft = house()
  draft.airflows["return"] = airflow(:extract, "exhaust-fan", "supply-fan", 1)
  draft.airflows.swap_remove(each(draft.airflows.keys()))
  expect draft.faults() == []
}

test "a duct of the wrong kind is found even where air is recirculated" {
  var changed = house()
  changed.airflows["return"] = airflow(:extract, "exhaust-fan", "supply-fan", 1)
  changed.airflows["east-duct"].kind = :extract
  expect changed.faults() == [Fault { at: "east-duct", problem: :wrong_kind }]
}

test "no node is called outdoors" {
  var changed = house()
  changed.nodes["outdoors"] = room()
  expect changed.faults() == [Fault { at: "outdoors", problem: :reserved_name }]
}

test "a flow is never negative or rounded" {
  expect json.try_decode<Flow>("12.25") == 12.25
  expect json.try_decode<Flow>(each("-1", "0.001", "1000000.01", "1e400")) is none
}
