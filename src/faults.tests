import ./samples { airflow, house, house_with_flow, junction, office, room }

fn problem_of(kind: AirflowKind, from: Name, to: Name) -> Problem? {
  var changed = house()
  changed.airflows["new"] = airflow(kind, from, to, 1)
  find(changed).first()?.problem
}

test "a design has no faults just for being out of balance" {
  expect find(house()) == []
  expect find(house_with_flow("door", 0)) == []
}

test "an airflow joins two different places that exist" {
  expect problem_of(:supply, "riser", "attic") == :unknown_end
  expect problem_of(:supply, "Riser", "study") == :unknown_end
  expect problem_of(:transfer, "study", "study") == :same_ends
  expect problem_of(:supply, "outdoors", "outdoors") == :same_ends
}

test "supply never leaves a room, extract never enters one, and transfer joins two" {
  expect problem_of(:supply, "outdoors", "study") is none
  expect problem_of(:supply, "study", each("riser", "bedroom")) == :wrong_kind
  expect problem_of(:supply, "riser", "outdoors") == :wrong_kind
  expect problem_of(:extract, "riser", "study") == :wrong_kind
  expect problem_of(:extract, "outdoors", "riser") == :wrong_kind
  expect problem_of(:transfer, "study", each("riser", "outdoors")) == :wrong_kind
  expect problem_of(:transfer, "riser", "study") == :wrong_kind
}

test "air may be recirculated, bypassed or let out, in a finished design or a draft" {
  var changed = office()
  changed.airflows["return"] = airflow(each(AirflowKind.supply, :extract), "roof-fan", "ahu", 1)
  changed.airflows["relief"] = airflow(:extract, "ring-a", each("outdoors", "roof-fan"), 1)
  expect find(changed) == []

  var draft = house()
  draft.airflows["return"] = airflow(:extract, "exhaust-fan", "supply-fan", 1)
  draft.airflows.swap_remove(each(draft.airflows.keys()))
  expect find(draft) == []
}

test "a duct of the wrong kind is found even where air is recirculated" {
  var changed = house()
  changed.airflows["return"] = airflow(:extract, "exhaust-fan", "supply-fan", 1)
  changed.airflows["east-duct"].kind = :extract
  expect find(changed) == [Fault { at: "east-duct", problem: :wrong_kind }]
}

test "no node is called outdoors" {
  var changed = house()
  changed.nodes["outdoors"] = room()
  expect find(changed) == [Fault { at: "outdoors", problem: :reserved_name }]
}

test "ducts may form a loop within a branch, but not between branches" {
  var design = house()
  design.airflows["back"] = airflow(:supply, "east-tee", "riser", 1)
  expect Set.of(circular_branches(design)) == Set.of([Piece.branch("east"), Piece.branch("trunk")])

  design.nodes["east-tee"] = junction("trunk")
  expect circular_branches(design) == []
}
