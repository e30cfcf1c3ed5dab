import ./design { Room }
import ./samples { airflow, house, house_with_flow, junction, room }

fn changed_in(after: Design) -> List<Text> {
  between(house(), after).map(piece => "{piece}").sorted()
}

fn changed_by(change: fn(edit Design)) -> List<Text> {
  var after = house()
  change(edit after)
  changed_in(after)
}

test "an airflow is an input of the pieces at both of its ends" {
  expect changed_in(house_with_flow("door", 30.01)) == ["room:bathroom", "room:bedroom", "system"]
  expect changed_in(house_with_flow("main", 51)) == ["branch:trunk", "system"]
}

test "adding or removing an airflow is a change, even if no air flows through it" {
  expect changed_by(after => after.airflows["gap"] = airflow(:supply, "outdoors", "study", 0))
    == ["room:study", "system"]
  expect changed_by(after => after.airflows.swap_remove("study-vent")) == ["room:study", "system"]
}

test "an airflow that's moved changes where it went and where it goes" {
  expect changed_by(after => after.airflows["door"].to = "study")
    == ["room:bathroom", "room:bedroom", "room:study", "system"]
}

test "a junction that's moved changes both branches" {
  expect changed_by(after => after.nodes["riser"] = junction("east"))
    == ["branch:east", "branch:trunk", "system"]
}

test "a note is an input, and a new room changes only the system" {
  expect changed_by(after => after.nodes["study"] = :room(Room { note: "two desks" }))
    == ["room:study", "system"]
  expect changed_by(after => after.nodes["attic"] = room()) == ["system"]
}

test "the tolerance is an input of every piece" {
  expect changed_by(after => after.tolerance = each(0.49, 0.51)).size == 8
}

test "the order of the entries isn't an input" {
  expect changed_by(after => after.airflows = Map.of_pairs(house().airflows.into_list().reversed()))
    == []
}
