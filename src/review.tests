import ./design { AirflowKind }
import ./edits { Building, Edit, NodeKind, Pick, edited, picked }
import ./model { Answer, Model }
import ./samples { house, house_bottom_up, house_with_flow, office, room }

fn first_review() -> Review { Review { revision: 1, authors: Set.of(["ann"]) } }

fn Review.try_piece(edit self, design: Design, text: Str, by: Str = "rita") -> Refusal? {
  piece = Piece.read(text) else panic("that isn't a piece")
  approval = Approval { by, revision: @revision, at: Moment.epoch() }
  @approve(design, faults.find(design), piece, approval)
}

fn approved_house() -> Review {
  var review = first_review()
  for piece in house_bottom_up { expect review.try_piece(house(), piece) is none }
  review
}

test "a balanced design is approved from its rooms up, and each piece only once" {
  var review = approved_house()
  expect review.try_piece(house(), "system") == :already_approved
  expect review.try_piece(house(), "room:riser") == :no_such_piece
}

test "a branch waits for what it serves" {
  var review = first_review()
  expect review.try_piece(house(), "branch:east") == :waiting_for([:room("bedroom")])
  expect review.try_piece(house(), "room:bedroom") is none
  expect review.try_piece(house(), "branch:east") is none
  expect review.try_piece(house(), "branch:trunk") == :waiting_for([:branch("west")])
}

test "an imbalance stops each piece that covers it, and no other" {
  var review = first_review()
  design = house_with_flow("study-vent", 15)
  found = Imbalance { node: "study", air_in: 20, air_out: 15, difference: 5 }
  for piece in ["room:study", "branch:west", "branch:trunk", "system"] {
    expect review.try_piece(design, piece) == :unbalanced([found])
  }

  expect review.try_piece(design, "room:bedroom") is none
  expect review.try_piece(design, "branch:east") is none
}

test "nobody approves their own work, or any revision but the latest" {
  var review = first_review()
  expect review.try_piece(house(), "room:study", by: "ann") == :own_work
  stale = Approval { by: "rita", revision: each(0, 2), at: Moment.epoch() }
  expect review.approve(house(), [], :room("study"), stale) == :outdated
}

test "where several refusals apply, the first is given" {
  var review = approved_house()
  stale = Approval { by: "ann", revision: 0, at: Moment.epoch() }
  expect review.approve(house(), [], :room("attic"), stale) == :own_work
  expect review.approve(house(), [], :room("attic"), Approval { ..stale, by: "rita" }) == :outdated
  expect review.approve(house(), [], :room("study"), Approval { ..stale, by: "rita" }) == :outdated
}

fn Review.standing(self) -> List<Text> { @approvals.keys().map(piece => "{piece}") }

test "a change to a room withdraws all that's built on it, and leaves the rest" {
  var review = approved_house()
  withdrawn = review.revise(house(), house_with_flow("study-vent", 20.1), "bo")
  expect review.standing() == ["room:bedroom", "room:bathroom", "branch:east", "branch:exhaust"]
  expect withdrawn.has(Withdrawal { piece: :room("study"), built_on: none })
  expect withdrawn.has(Withdrawal { piece: :branch("trunk"), built_on: :branch("west") })
}

test "a change to the trunk leaves the rooms and the smaller branches" {
  var review = approved_house()
  _ = review.revise(house(), house_with_flow("intake", 50.1), "bo")
  expect review.standing() == house_bottom_up[..6]
}

test "undoing a change doesn't bring an approval back" {
  var review = approved_house()
  _ = review.revise(house(), house_with_flow("study-vent", 1), "bo")
  expect review.revise(house_with_flow("study-vent", 1), house(), "bo") == []
  expect not review.approvals.has(:room("study"))
}

test "a colleague's later revision doesn't let an author approve" {
  var review = first_review()
  _ = review.revise(house_with_flow("study-vent", 1), house(), "bo")
  expect review.try_piece(house(), "room:study", by: each("ann", "bo")) == :own_work
}

test "a rejection withdraws the piece and all that's built on it" {
  var review = approved_house()
  expect review.reject(house(), :branch("east")) == [
    Withdrawal { piece: :branch("east"), built_on: none },
    Withdrawal { piece: :branch("trunk"), built_on: :branch("east") },
    Withdrawal { piece: :system, built_on: :branch("east") },
  ]

  expect review.standing()
    == ["room:bedroom", "room:bathroom", "room:study", "branch:west", "branch:exhaust"]
}

fn Review.answer(edit self, design: Design, piece: Str) -> Answer {
  match @try_piece(design, piece) {
    none => :approved
    some(:no_such_piece) => :no_such_piece
    some(:already_approved) => :already_approved
    some(:invalid_design(_)) => :invalid_design
    some(:unbalanced(found)) => :unbalanced(found)
    some(:waiting_for(missing)) => :waiting_for(missing.map(lower => "{lower}").sorted())
    some(:own_work | :outdated) => panic("Rita revises nothing, and names the latest revision")
  }
}

// Each lost approval is listed once. Unless it's one of `causes`, it names a piece directly under
// it that lost its approval too.
fn expect_true_withdrawals(listed: [Withdrawal], was: Model, now: Model, causes: [Text]) {
  lost = was.standing().filter(piece => not now.approved.has(piece))
  expect listed.map(each => "{each.piece}").sorted() == lost
  for each in listed {
    expect (each.built_on is none) == causes.has("{each.piece}")
    if each.built_on is some(lower) {
      expect was.directly_under("{each.piece}").has("{lower}") and lost.has("{lower}")
    }
  }
}

fn revise_both(edit review: Review, edit model: Model, next: Design) {
  is_accepted = faults.find(next).is_empty()
  expect is_accepted == Model { design: next }.is_valid()
  if not is_accepted { return }

  was = copy model
  model.revise(next)
  changed = was.pieces().filter(piece => was.own_inputs(piece) != model.own_inputs(piece))
  expect_true_withdrawals(review.revise(was.design, next, "ann"), was, model, changed)
}

fn reject_in_both(edit review: Review, edit model: Model, text: Str) {
  was = copy model
  model.reject(text, shown: "too noisy")
  piece = Piece.read(text) else panic("that isn't a piece")
  expect_true_withdrawals(review.reject(model.design, piece), was, model, [text])
}

// Tries each piece that isn't approved, in no helpful order, until none can be.
fn approve_in_both(edit review: Review, edit model: Model) {
  loop {
    count = model.approved.size
    for piece in model.pieces().filter(piece => not model.approved.has(piece)) {
      expect review.answer(model.design, piece) == model.approve(piece)
    }

    if model.approved.size == count { return }
  }
}

fn approved_building(building: Building) -> (Review, Model) {
  var review = first_review(), model = Model { design: building.design() }
  approve_in_both(edit review, edit model)
  expect review.standing().sorted() == model.pieces().sorted()
  (review, model)
}

type Edits = List<Edit> where 1 <= it.size <= 3
type Step = revise(Edits) | approve(Pick) | approve_all | reject(Pick)

test "each answer, withdrawal and standing approval matches a slow model's" (
  building: Building,
  steps: List<Step>,
) {
  var (review, model) = approved_building(building)
  for step in steps {
    pieces = model.pieces()
    match step {
      :revise(changes) => revise_both(edit review, edit model, edited(model.design, changes))
      :approve(at) => {
        piece = picked(pieces + ["room:attic", "system"], at)
        expect review.answer(model.design, piece) == model.approve(piece)
      }
      :approve_all => approve_in_both(edit review, edit model)
      :reject(at) => if not pieces.is_empty() {
        reject_in_both(edit review, edit model, picked(pieces, at))
      }
    }

    expect review.standing().sorted() == model.standing()
  }
}

// An earlier build may have saved a design that's refused now, so this starts from any at all.
test "the answers match the slow model's even if the design has faults" (
  building: Building,
  changes: Edits,
) {
  var review = first_review(), model = Model { design: edited(building.design(), changes) }
  approve_in_both(edit review, edit model)
}

test "whichever airflow has the wrong kind, only rooms are approved" {
  design = edited(each(house(), office()), [:change_kind(each(0..10), each(AirflowKind.all))])
  var review = first_review(), model = Model { design }
  approve_in_both(edit review, edit model)
  expect model.is_valid() or review.standing().all(piece => piece.starts_with("room:"))
}

// Generated steps could miss one of these.
test "adding, removing, annotating or converting any one node matches the slow model" {
  var (review, model) = approved_building(each(Building.house, :office))
  node = each(0..8)
  changes: List<Edit> = [:remove_node(node, false), :note_on_node(node, true)]
    + NodeKind.all.flat_map(kind => [Edit.add_node(node, kind, 0), :turn_into(node, kind, 0)])
  revise_both(edit review, edit model, edited(model.design, [changes[each(0..changes.size)]]))
  expect review.standing().sorted() == model.standing()
  approve_in_both(edit review, edit model)
}

test "a junction that becomes a room withdraws the branches on both sides, whose ducts are the same" {
  var (review, _) = approved_building(:office)
  var next = office()
  next.nodes["plenum"] = room()
  _ = review.revise(office(), next, "ann")
  expect review.standing() == ["room:hall", "room:cupboard"]
}
