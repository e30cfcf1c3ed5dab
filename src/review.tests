import json
import ./design { AirflowKind, LitresPerSecond }
import ./samples { bottom_up, flat, flat_with_flow }

fn first_review() -> Review { Review { revision: 1, authors: Set.of(["ann"]) } }

fn Review.try_piece(edit self, design: Design, text: Str, by: Str = "rita") -> Refusal? {
  piece = Piece.read(text) else panic("that isn't a piece")
  @approve(design, piece, Approval { by, revision: @revision, at: Moment.epoch() })
}

fn approved_flat() -> Review {
  var review = first_review()
  for piece in bottom_up { expect review.try_piece(flat(), piece) is none }
  review
}

test "a balanced design is approved from its rooms up, and each piece only once" {
  var review = approved_flat()
  expect review.try_piece(flat(), "system") == :already_approved
  expect review.try_piece(flat(), "room:riser") == :no_such_piece
}

test "a branch waits for what it serves" {
  var review = first_review()
  expect review.try_piece(flat(), "branch:east") == :waiting_for([:room("bedroom")])
  expect review.try_piece(flat(), "room:bedroom") is none
  expect review.try_piece(flat(), "branch:east") is none
  expect review.try_piece(flat(), "branch:trunk") == :waiting_for([:branch("west")])
}

test "an imbalance stops each piece that covers it, and no other" {
  var review = first_review()
  design = flat_with_flow("study-vent", 15)
  found = Imbalance { node: "study", air_in: 20, air_out: 15, difference: 5 }
  for piece in ["room:study", "branch:west", "branch:trunk", "system"] {
    expect review.try_piece(design, piece) == :unbalanced([found])
  }

  expect review.try_piece(design, "room:bedroom") is none
  expect review.try_piece(design, "branch:east") is none
}

test "nobody approves their own work, or any revision but the latest" {
  var review = first_review()
  expect review.try_piece(flat(), "room:study", by: "ann") == :own_work
  stale = Approval { by: "rita", revision: each(0, 2), at: Moment.epoch() }
  expect review.approve(flat(), :room("study"), stale) == :outdated
}

test "where several refusals apply, the first is given" {
  var review = approved_flat()
  stale = Approval { by: "ann", revision: 0, at: Moment.epoch() }
  expect review.approve(flat(), :room("attic"), stale) == :own_work
  expect review.approve(flat(), :room("attic"), Approval { ..stale, by: "rita" }) == :outdated
  expect review.approve(flat(), :room("study"), Approval { ..stale, by: "rita" }) == :outdated
}

fn Review.standing(self) -> List<Text> { @approvals.keys().map(piece => "{piece}") }

test "a change to a room withdraws all that's built on it, and leaves the rest" {
  var review = approved_flat()
  withdrawn = review.revise(flat(), flat_with_flow("study-vent", 20.1), "bo")
  expect review.standing() == ["room:bedroom", "room:bathroom", "branch:east", "branch:exhaust"]
  expect withdrawn.has(Withdrawal { piece: :room("study"), built_on: none })
  expect withdrawn.has(Withdrawal { piece: :branch("trunk"), built_on: :branch("west") })
}

test "a change to the trunk leaves the rooms and the smaller branches" {
  var review = approved_flat()
  _ = review.revise(flat(), flat_with_flow("intake", 50.1), "bo")
  expect review.standing() == bottom_up[..6]
}

test "undoing a change doesn't bring an approval back" {
  var review = approved_flat()
  _ = review.revise(flat(), flat_with_flow("study-vent", 1), "bo")
  expect review.revise(flat_with_flow("study-vent", 1), flat(), "bo") == []
  expect not review.approvals.has(:room("study"))
}

test "a colleague's later revision doesn't let an author approve" {
  var review = first_review()
  _ = review.revise(flat_with_flow("study-vent", 1), flat(), "bo")
  expect review.try_piece(flat(), "room:study", by: each("ann", "bo")) == :own_work
}

test "a rejection withdraws the piece and all that's built on it" {
  var review = approved_flat()
  expect review.reject(flat(), :branch("east")) == [
    Withdrawal { piece: :branch("east"), built_on: none },
    Withdrawal { piece: :branch("trunk"), built_on: :branch("east") },
    Withdrawal { piece: :system, built_on: :branch("east") },
  ]

  expect review.standing()
    == ["room:bedroom", "room:bathroom", "room:study", "branch:west", "branch:exhaust"]
}

// A slow model, written from the spec's words, which calls none of the code that it checks. An
// approval remembers every input that it depended on, and stands for as long as those are the same.
type Model { design: Design, approved: Map<Text, List<Text>> = Map() }

fn Model.owner(self, node: Str) -> Text {
  match @design.nodes.get(node) {
    none => "nobody"
    some(:room(_)) => "room:{node}"
    some(:junction(ductwork)) | some(:fan(ductwork)) => "branch:{ductwork.branch}"
  }
}

fn Model.nodes_under(self, piece: Str) -> List<Name> {
  var owners: List<Text> = [piece]
  for _ in 0..@design.nodes.size {
    for _, airflow in @design.airflows {
      (from, to) = (@owner(airflow.from), @owner(airflow.to))
      if airflow.kind is :supply and owners.has(from) and to != "nobody" { owners.push_unique(to) }
      if airflow.kind is :extract and owners.has(to) and from != "nobody" {
        owners.push_unique(from)
      }
    }
  }

  @design.nodes.keys().filter(node => piece == "system" or owners.has(@owner(node)))
}

fn Model.inputs(self, piece: Str) -> List<Text> {
  var inputs: List<Text> = ["{@design.tolerance}"]
  for node in @nodes_under(piece) {
    inputs.push("{node} {json.encode(@design.nodes[node])}")
    for name, airflow in @design.airflows {
      if airflow.from == node or airflow.to == node { inputs.push("{name} {json.encode(airflow)}") }
    }
  }

  inputs.sorted()
}

fn Model.can_approve(self, piece: Str) -> Bool {
  nodes = @nodes_under(piece)
  not nodes.is_empty() and not @approved.has(piece) and nodes.all(node => {
    var net = 0
    for _, airflow in @design.airflows {
      if airflow.to == node { net += airflow.flow.units }
      if airflow.from == node { net -= airflow.flow.units }
    }

    net.abs() <= @design.tolerance.units and (@owner(node) == piece or @approved.has(@owner(node)))
  })
}

type Pick = Int where 0 <= it < 8

type Step =
  | nudge(airflow: Pick, by: Pick)
  | connect(kind: AirflowKind, from: Pick, to: Pick)
  | disconnect(Pick)
  | move_ductwork(node: Pick, branch: Pick)
  | set_tolerance(Pick)
  | reject(Pick)
  | approve_what_can_be

fn edited(design: Design, step: Step) -> Design {
  var next = copy design
  (nodes, airflows) = (flat().nodes.keys(), flat().airflows.keys())
  match step {
    :nudge(at, by) => if edit next.airflows.get(airflows[at]) is some(airflow) {
      airflow.flow += LitresPerSecond.units(by * 10)
    }
    :connect(kind, from, to) => {
      next.airflows["extra-{from}"] = samples.airflow(kind, nodes[from], nodes[to], 0.1)
    }
    :disconnect(at) => { next.airflows.swap_remove(airflows[at]) }
    :move_ductwork(at, branch) => {
      next.nodes[nodes[at]] = samples.junction(["east", "west", "trunk", "exhaust"][branch % 4])
    }
    :set_tolerance(tenths) => next.tolerance = LitresPerSecond.units(tenths * 10)
    :reject(_) | :approve_what_can_be => {}
  }

  next
}

test "the standing approvals match a slow model's" (steps: List<Step>) {
  var review = approved_flat(), model = Model { design: flat() }
  for piece in bottom_up { model.approved[piece] = model.inputs(piece) }

  for step in steps {
    next = edited(model.design, step)

    // The service refuses such a design.
    if not next.faults().is_empty() or not pieces.circular_branches(next).is_empty() { continue }

    _ = review.revise(model.design, next, "ann")
    model.design = next
    model.approved = model.approved.filter((piece, inputs) => model.inputs(piece) == inputs)

    if step is :reject(at) and not model.nodes_under(bottom_up[at]).is_empty() {
      rejected = bottom_up[at]
      _ = review.reject(model.design, Piece.read(rejected) else panic("that isn't a piece"))
      model.approved = model.approved.filter((piece, _) => {
        piece != rejected
          and not model.nodes_under(piece).any(node => model.owner(node) == rejected)
      })
    }

    if step is :approve_what_can_be {
      for piece in bottom_up {
        expect (review.try_piece(model.design, piece) is none) == model.can_approve(piece)
        if model.can_approve(piece) { model.approved[piece] = model.inputs(piece) }
      }
    }

    expect review.standing().sorted() == model.approved.keys().sorted()
  }
}
