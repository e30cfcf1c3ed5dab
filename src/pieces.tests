import ./samples { house }

fn directly_under(design: Design, piece: Piece) -> List<Text> {
  dependencies(design).keys().filter(pair => pair.0 == piece).map(pair => "{pair.1}").sorted()
}

test "a branch builds on what it supplies or extracts from, and the system on everything" {
  expect directly_under(house(), :branch("trunk")) == ["branch:east", "branch:west"]
  expect directly_under(house(), :branch("east")) == ["room:bedroom"]
  expect directly_under(house(), :branch("exhaust")) == ["room:bathroom"]
  expect directly_under(house(), :system).size == 7
}

test "rooms that share a transfer don't build on each other" {
  expect directly_under(house(), :room(each("bedroom", "bathroom"))) == []
}

test "an empty design has no pieces" { expect pieces_of(Design { tolerance: 1 }).is_empty() }

test "a piece reads back from its text" (piece: Piece) { expect Piece.read("{piece}") == piece }

test "other text isn't a piece" {
  expect Piece.read(each("", "room", "room:", "system:a", "fan:a")) is none
}
