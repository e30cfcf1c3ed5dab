import ./samples
import ./state { Project, Verdict }

// Some of these names begin with another. Only the first four are in the design.
const some_pieces: List<Piece> = [:room("a"), :room("ab"), :branch("a"), :system, :room("a-gone")]
const ids: List<Text> = ["p", "pq"]

type Pick = Int where 0 <= it < 5
data Event { is_elsewhere: Bool, piece: Pick, verdict: Verdict }

fn state_after(events: [Event]) -> State {
  nodes: Nodes =
    Map.of_pairs([("a", samples.room()), ("ab", samples.room()), ("fan", samples.fan("a"))])
  var state = State {}
  for id in ids {
    var project = Project { name: id, review: Review() }
    for at, event in events {
      if event.is_elsewhere != (id == ids[1]) { continue }
      project.decision_count += 1
      state.decisions.insert((id, project.decision_count), Decision {
        piece: some_pieces[event.piece],
        verdict: event.verdict,
        revision: at,
        by: "reviewer-{at}",
        at: Moment.from_seconds(-at),  // The clock may go back, so it can't say which is newest.
        comment: "reason {at}",
      })
    }

    state.projects.insert(id, project)
    state.designs.insert((id, 0), Design { tolerance: 0, nodes })
  }

  state
}

test "a piece shows its newest rejection, unless the history has a later approval of it" (
  events: List<Event>,
) {
  state = state_after(events)
  for id in ids {
    reply =
      json.parse(json.encode(overview(state, Person { name: "", is_administrator: true }, id)))
    for piece in some_pieces[..4] {
      var expected: Text = "null"
      for decision in state.decisions.all().under(id).values().filter(each => each.piece == piece) {
        if decision.verdict is :approved { expected = "null" }
        if decision.verdict is :rejected {
          expected = json.object()
            .put("by", decision.by)
            .put("revision", decision.revision)
            .put("at", decision.at)
            .put("comment", decision.comment)
            .finish()
        }
      }

      expect reply.at("pieces").at("{piece}").at("rejection").json() == expected
    }
  }
}
