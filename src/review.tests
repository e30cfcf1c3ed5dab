import ./samples { flat, flat_with_flow }

fn first_review() -> Review { Review { revision: 1, authors: Set.of(["ann"]) } }

fn Review.try_piece(edit self, design: Design, text: Str, by: Str = "rita") -> Refusal? {
  piece = Piece.read(text) else panic("that isn't a piece")
  @approve(design, piece, Approval { by, revision: @revision, at: Moment.epoch() })
}

const bottom_up: List<Text> = [
  "room:bedroom", "room:bathroom", "room:study", "branch:east", "branch:west", "branch:exhaust",
  "branch:trunk", "system",
]

fn approved_flat() -> Review {
  var review = first_review()
  for piece in bottom_up { expect review.try_piece(flat(), piece) is none }
  review
}

test "a balanced design is approved from its rooms up, and each piece only once" {
  var review = approved_flat()
  expect review.try_piece(flat(), "system") == :already_approved
  expect review.try_piece(flat(), "room:riser") == :no_such_piece
}

test "a branch waits for what it serves" {
  var review = first_review()
  expect review.try_piece(flat(), "branch:east") == :waiting_for([:room("bedroom")])
  expect review.try_piece(flat(), "room:bedroom") is none
  expect review.try_piece(flat(), "branch:east") is none
  expect review.try_piece(flat(), "branch:trunk") == :waiting_for([:branch("west")])
}

test "an imbalance stops each piece that covers it, and no other" {
  var review = first_review()
  design = flat_with_flow("study-vent", 15)
  found = Imbalance { node: "study", air_in: 20, air_out: 15, difference: 5 }
  for piece in ["room:study", "branch:west", "branch:trunk", "system"] {
    expect review.try_piece(design, piece) == :unbalanced([found])
  }

  expect review.try_piece(design, "room:bedroom") is none
  expect review.try_piece(design, "branch:east") is none
}

test "nobody approves their own work, or any revision but the latest" {
  var review = first_review()
  expect review.try_piece(flat(), "room:study", by: "ann") == :own_work
  stale = Approval { by: "rita", revision: each(0, 2), at: Moment.epoch() }
  expect review.approve(flat(), :room("study"), stale) == :outdated
}

fn Review.standing(self) -> List<Text> { @approvals.keys().map(piece => "{piece}") }

test "a change to a room withdraws all that's built on it, and leaves the rest" {
  var review = approved_flat()
  withdrawn = review.revise(flat(), flat_with_flow("study-vent", 20.1), "bo")
  expect review.standing() == ["room:bedroom", "room:bathroom", "branch:east", "branch:exhaust"]
  expect withdrawn.has(Withdrawal { piece: :room("study"), built_on: none })
  expect withdrawn.has(Withdrawal { piece: :branch("trunk"), built_on: :branch("west") })
}

test "a change to the trunk leaves the rooms and the smaller branches" {
  var review = approved_flat()
  _ = review.revise(flat(), flat_with_flow("intake", 50.1), "bo")
  expect review.standing() == bottom_up[..6]
}

test "undoing a change doesn't bring an approval back" {
  var review = approved_flat()
  _ = review.revise(flat(), flat_with_flow("study-vent", 1), "bo")
  expect review.revise(flat_with_flow("study-vent", 1), flat(), "bo") == []
  expect not review.approvals.has(:room("study"))
}

test "a colleague's later revision doesn't let an author approve" {
  var review = first_review()
  _ = review.revise(flat_with_flow("study-vent", 1), flat(), "bo")
  expect review.try_piece(flat(), "room:study", by: each("ann", "bo")) == :own_work
}

test "a rejection withdraws the piece and all that's built on it" {
  var review = approved_flat()
  expect review.reject(flat(), :branch("east")).size == 3
  expect review.standing()
    == ["room:bedroom", "room:bathroom", "room:study", "branch:west", "branch:exhaust"]
}
