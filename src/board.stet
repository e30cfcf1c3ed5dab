// The notices that each project's decisions call for.
import server/store
import ./design { Design }
import ./inputs
import ./pieces { Piece }
import ./state { Decision }

// `previous` is the revision of the piece's approval before this one.
pub type Kind = stop | resume(previous: Int) | removed

// Installers read these, so one has nothing about its cause, nor the number of its decision.
pub data Notice { kind: Kind, piece: Piece, at: Moment, approved_on: Int }

pub type Notices = store.Table<(Text, Int), Notice, store.OnDisk>

// A room's or branch's own inputs in each revision that it was approved on. They're kept so that a
// page of notices reads no whole designs, which are large, and have unapproved work in them.
pub type ApprovedInputs = store.Table<(Text, Text, Int), Design, store.OnDisk>

// How many of a project's decisions have been followed, and how many notices they gave.
pub data Progress { followed: Size = 0, posted: Size = 0 }

// Only this module can edit a Board. Each key begins with the project, and has a piece as its text.
pub type Board {
  pub readonly progress: store.Table<Text, Progress> = store.Table(),
  pub readonly notices: Notices = store.Table(),
  pub readonly approved_inputs: ApprovedInputs = store.Table(),

  // The revision of each piece's newest approval, whether or not it stands.
  pub readonly approved_on: store.Table<(Text, Text), Int, store.OnDisk> = store.Table(),

  // Each `stop` that's the latest notice of its piece.
  stops: store.Table<(Text, Text), Notice, store.OnDisk> = store.Table(),
}

pub Board is store.Tables

pub fn Board.new() -> Board { Board {} }

pub fn Board.followed(self, id: Str) -> Size { @progress.get(id)?.followed else 0 }
pub fn Board.posted(self, id: Str) -> Size { @progress.get(id)?.posted else 0 }

// Posts the notices for a project's next decisions. They have to be those of whole requests, and
// all be on the revision whose design this is.
pub fn Board.follow(edit self, id: Str, decisions: [Decision], design: Design) {
  claim @followed(id) == (old self).followed(id) + decisions.size and @adds_to(old self, id)

  for decision in in_notice_order(decisions) {
    invariant @followed(id) == (old self).followed(id) and @adds_to(old self, id)

    @follow_one(id, decision, design)
  }

  @progress.put(id, Progress { followed: @followed(id) + decisions.size, posted: @posted(id) })
}

// All that was posted is still there, and no other project has moved on.
pub spec fn Board.adds_to(self, was: Board, id: Str) -> Bool {
  (every other: Text {
    other == id or @progress.row(other) == was.progress.row(other)
  })
    and (every key: (Text, Int) {
      was.notices.row(key) is none or @notices.row(key) == was.notices.row(key)
    })
    and (every key: (Text, Text, Int) {
      was.approved_inputs.row(key) is none
        or identical(@approved_inputs.row(key), was.approved_inputs.row(key))
    })
}

// A request's withdrawals are stored with their cause first, so they're sorted to hide it. On one
// revision, those of two requests always have a rejection between them.
fn in_notice_order(decisions: [Decision]) -> List<Decision> {
  claim is_permutation(result, decisions)

  var ordered = copy decisions, start = 0
  for end in 0..=decisions.size {
    if decisions.get(end)?.verdict == :withdrawn { continue }
    ordered[start..end].sort_by(each => "{each.piece}")
    start = end + 1
  }

  ordered
}

fn Board.follow_one(edit self, id: Str, decision: Decision, design: Design) {
  claim @followed(id) == (old self).followed(id) and @adds_to(old self, id)

  spec key = (id, "{decision.piece}")
  claim every other: (Text, Text) {
    @approved_on.row(other)
      == if other == key and decision.verdict is :approved {
        some(decision.revision)
      } else {
        (old @approved_on).row(other)
      }
  }

  // Nothing is kept for installers to read but the own inputs of a piece that's being approved.
  claim every other: (Text, Text, Int) {
    if (old @approved_inputs).row(other) is none and @approved_inputs.row(other) is some(kept) {
      decision.verdict is :approved
        and other == (id, key.1, decision.revision)
        and inputs.are_own(kept, design, decision.piece)
    }
  }

  Decision { piece, verdict, revision, .. } = decision
  for notice in @due(id, decision) {
    invariant @followed(id) == (old self).followed(id) and @adds_to(old self, id)

    @post(id, notice)
  }

  if verdict is not :approved { return }

  @approved_on.put((id, "{piece}"), revision)
  if piece is not :system and not @approved_inputs.has((id, "{piece}", revision)) {
    @approved_inputs.insert((id, "{piece}", revision), inputs.own(design, piece))
  }
}

// Returns the notices that the next decision calls for.
fn Board.due(self, id: Str, decision: Decision) -> List<Notice> {
  spec newest = @approved_on.row((id, "{decision.piece}"))
  claim every notice in result { notice.at == decision.at }
  claim match (decision.verdict, decision.piece) {
    (:rejected, _) | (:withdrawn, :system) => result.is_empty()
    (:approved, :system) => every notice in result { notice.kind is :removed }
    (:withdrawn, piece) =>
      result is [only] and only.kind is :stop and only.piece == piece and newest == only.approved_on
    (:approved, piece) => match newest {
      none => result.is_empty()
      some(previous) => result is [only]
        and only.kind == :resume(previous)
        and only.piece == piece
        and only.approved_on == decision.revision
    }
  }

  Decision { piece, verdict, revision, at, .. } = decision
  match (verdict, piece) {
    (:rejected, _) | (:withdrawn, :system) => []
    (:withdrawn, _) => {
      approved_on = @approved_on.get((id, "{piece}")) else panic("only an approval is withdrawn")
      [Notice { kind: :stop, piece, at, approved_on }]
    }

    // All of the system's pieces are approved before it is, so any that's still stopped is gone.
    (:approved, :system) =>
      @stops.all().under(id).values().map(stop => Notice { ..stop, kind: :removed, at })
    (:approved, _) => {
      previous = @approved_on.get((id, "{piece}")) else return []
      [Notice { kind: :resume(previous), piece, at, approved_on: revision }]
    }
  }
}

fn Board.post(edit self, id: Str, notice: Notice) {
  number = @posted(id) + 1
  @notices.insert((id, number), notice)
  @progress.put(id, Progress { followed: @followed(id), posted: number })
  if notice.kind is :stop {
    @stops.put((id, "{notice.piece}"), notice)
  } else {
    @stops.remove((id, "{notice.piece}"))
  }
}
