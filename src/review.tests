import ./design { AirflowKind, LitresPerSecond }
import ./model { Answer, Model }
import ./samples { bottom_up, flat, flat_with_flow }

fn first_review() -> Review { Review { revision: 1, authors: Set.of(["ann"]) } }

fn Review.try_piece(edit self, design: Design, text: Str, by: Str = "rita") -> Refusal? {
  piece = Piece.read(text) else panic("that isn't a piece")
  @approve(design, piece, Approval { by, revision: @revision, at: Moment.epoch() })
}

fn approved_flat() -> Review {
  var review = first_review()
  for piece in bottom_up { expect review.try_piece(flat(), piece) is none }
  review
}

test "a balanced design is approved from its rooms up, and each piece only once" {
  var review = approved_flat()
  expect review.try_piece(flat(), "system") == :already_approved
  expect review.try_piece(flat(), "room:riser") == :no_such_piece
}

test "a branch waits for what it serves" {
  var review = first_review()
  expect review.try_piece(flat(), "branch:east") == :waiting_for([:room("bedroom")])
  expect review.try_piece(flat(), "room:bedroom") is none
  expect review.try_piece(flat(), "branch:east") is none
  expect review.try_piece(flat(), "branch:trunk") == :waiting_for([:branch("west")])
}

test "an imbalance stops each piece that covers it, and no other" {
  var review = first_review()
  design = flat_with_flow("study-vent", 15)
  found = Imbalance { node: "study", air_in: 20, air_out: 15, difference: 5 }
  for piece in ["room:study", "branch:west", "branch:trunk", "system"] {
    expect review.try_piece(design, piece) == :unbalanced([found])
  }

  expect review.try_piece(design, "room:bedroom") is none
  expect review.try_piece(design, "branch:east") is none
}

test "nobody approves their own work, or any revision but the latest" {
  var review = first_review()
  expect review.try_piece(flat(), "room:study", by: "ann") == :own_work
  stale = Approval { by: "rita", revision: each(0, 2), at: Moment.epoch() }
  expect review.approve(flat(), :room("study"), stale) == :outdated
}

test "where several refusals apply, the first is given" {
  var review = approved_flat()
  stale = Approval { by: "ann", revision: 0, at: Moment.epoch() }
  expect review.approve(flat(), :room("attic"), stale) == :own_work
  expect review.approve(flat(), :room("attic"), Approval { ..stale, by: "rita" }) == :outdated
  expect review.approve(flat(), :room("study"), Approval { ..stale, by: "rita" }) == :outdated
}

fn Review.standing(self) -> List<Text> { @approvals.keys().map(piece => "{piece}") }

test "a change to a room withdraws all that's built on it, and leaves the rest" {
  var review = approved_flat()
  withdrawn = review.revise(flat(), flat_with_flow("study-vent", 20.1), "bo")
  expect review.standing() == ["room:bedroom", "room:bathroom", "branch:east", "branch:exhaust"]
  expect withdrawn.has(Withdrawal { piece: :room("study"), built_on: none })
  expect withdrawn.has(Withdrawal { piece: :branch("trunk"), built_on: :branch("west") })
}

test "a change to the trunk leaves the rooms and the smaller branches" {
  var review = approved_flat()
  _ = review.revise(flat(), flat_with_flow("intake", 50.1), "bo")
  expect review.standing() == bottom_up[..6]
}

test "undoing a change doesn't bring an approval back" {
  var review = approved_flat()
  _ = review.revise(flat(), flat_with_flow("study-vent", 1), "bo")
  expect review.revise(flat_with_flow("study-vent", 1), flat(), "bo") == []
  expect not review.approvals.has(:room("study"))
}

test "a colleague's later revision doesn't let an author approve" {
  var review = first_review()
  _ = review.revise(flat_with_flow("study-vent", 1), flat(), "bo")
  expect review.try_piece(flat(), "room:study", by: each("ann", "bo")) == :own_work
}

test "a rejection withdraws the piece and all that's built on it" {
  var review = approved_flat()
  expect review.reject(flat(), :branch("east")) == [
    Withdrawal { piece: :branch("east"), built_on: none },
    Withdrawal { piece: :branch("trunk"), built_on: :branch("east") },
    Withdrawal { piece: :system, built_on: :branch("east") },
  ]

  expect review.standing()
    == ["room:bedroom", "room:bathroom", "room:study", "branch:west", "branch:exhaust"]
}

type Pick = Int where 0 <= it < 8

type Step =
  | nudge(airflow: Pick, by: Pick)
  | connect(kind: AirflowKind, from: Pick, to: Pick)
  | disconnect(Pick)
  | move_ductwork(node: Pick, branch: Pick)
  | set_tolerance(Pick)
  | reject(Pick)
  | approve_what_can_be

fn edited(design: Design, step: Step) -> Design {
  var next = copy design
  (nodes, airflows) = (flat().nodes.keys(), flat().airflows.keys())
  match step {
    :nudge(at, by) => if edit next.airflows.get(airflows[at]) is some(airflow) {
      airflow.flow += LitresPerSecond.units(by * 10)
    }
    :connect(kind, from, to) => {
      next.airflows["extra-{from}"] = samples.airflow(kind, nodes[from], nodes[to], 0.1)
    }
    :disconnect(at) => { next.airflows.swap_remove(airflows[at]) }
    :move_ductwork(at, branch) => {
      next.nodes[nodes[at]] = samples.junction(["east", "west", "trunk", "exhaust"][branch % 4])
    }
    :set_tolerance(tenths) => next.tolerance = LitresPerSecond.units(tenths * 10)
    :reject(_) | :approve_what_can_be => {}
  }

  next
}

fn Review.answer(edit self, design: Design, piece: Str) -> Answer {
  match @try_piece(design, piece) {
    none => :approved
    some(:no_such_piece) => :no_such_piece
    some(:already_approved) => :already_approved
    some(:unbalanced(found)) => :unbalanced(found)
    some(:waiting_for(missing)) => :waiting_for(missing.map(lower => "{lower}").sorted())
    some(:own_work | :outdated) => panic("Rita revises nothing, and names the latest revision")
  }
}

// Each lost approval is listed once. Unless it's one of `causes`, it names a piece directly under
// it that lost its approval too.
fn expect_true_withdrawals(listed: [Withdrawal], was: Model, now: Model, causes: [Text]) {
  lost = was.standing().filter(piece => not now.approved.has(piece))
  expect listed.map(each => "{each.piece}").sorted() == lost
  for each in listed {
    expect (each.built_on is none) == causes.has("{each.piece}")
    if each.built_on is some(lower) {
      expect was.directly_under("{each.piece}").has("{lower}") and lost.has("{lower}")
    }
  }
}

fn revise_both(edit review: Review, edit model: Model, next: Design) {
  is_accepted = next.faults().is_empty() and pieces.circular_branches(next).is_empty()
  expect is_accepted == Model { design: next }.is_valid()
  if not is_accepted { return }

  was = copy model
  model.revise(next)
  changed = was.pieces().filter(piece => was.own_inputs(piece) != model.own_inputs(piece))
  expect_true_withdrawals(review.revise(was.design, next, "ann"), was, model, changed)
}

fn reject_in_both(edit review: Review, edit model: Model, text: Str) {
  was = copy model
  model.reject(text)
  piece = Piece.read(text) else panic("that isn't a piece")
  expect_true_withdrawals(review.reject(model.design, piece), was, model, [text])
}

test "each answer, withdrawal and standing approval matches a slow model's" (steps: List<Step>) {
  var review = approved_flat(), model = Model { design: flat() }
  for piece in bottom_up { expect model.approve(piece) == :approved }

  for step in steps {
    match step {
      :reject(at) => reject_in_both(edit review, edit model, bottom_up[at])
      :approve_what_can_be => for piece in bottom_up {
        expect review.answer(model.design, piece) == model.approve(piece)
      }
      else => revise_both(edit review, edit model, edited(model.design, step))
    }

    expect review.standing().sorted() == model.standing()
  }
}
