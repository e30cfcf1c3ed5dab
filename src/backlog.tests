import ./pieces { Piece }
import ./review { Review }
import ./samples { flat }
import ./state { Decision, Project, Verdict }

// These all have the same time, so that can't be what tells one request from the next.
const history: List<(Int, Verdict, Text)> = [
  (1, :approved, "room:bedroom"),
  (1, :approved, "room:bathroom"),
  (1, :approved, "branch:main"),
  (1, :rejected, "room:bathroom"),
  (1, :withdrawn, "room:bathroom"),
  (1, :rejected, "room:bedroom"),
  (1, :withdrawn, "room:bedroom"),
  (1, :withdrawn, "branch:main"),
  (1, :approved, "room:bedroom"),
  (1, :approved, "room:bathroom"),
  (1, :approved, "branch:main"),
  (2, :withdrawn, "room:bathroom"),
  (3, :withdrawn, "room:bedroom"),
  (3, :withdrawn, "branch:main"),
]

test "each request's notices are sorted by themselves, wherever a batch ends" {
  var state = State {}
  for done, (revision, verdict, text) in history {
    piece = Piece.read(text) else panic("that isn't a piece")
    state.decisions.insert(("p", done + 1), Decision {
      piece,
      verdict,
      revision,
      by: "rita",
      at: Moment.epoch(),
    })

    state.designs.put(("p", revision), flat(30))
  }

  state.projects.put("p", Project { name: "Flat", review: Review(), decision_count: history.size })
  size = each(1..=15)
  while is_behind(state, "p") { post_batch(edit state, "p", size) }

  expect state.board.notices.all().values().map(each => ("{each.piece}", each.kind is :stop)) == [
    ("room:bathroom", true),
    ("branch:main", true),
    ("room:bedroom", true),
    ("room:bedroom", false),
    ("room:bathroom", false),
    ("branch:main", false),
    ("room:bathroom", true),
    ("branch:main", true),
    ("room:bedroom", true),
  ]
}
