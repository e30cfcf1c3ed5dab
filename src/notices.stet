// Telling the site when to stop, and when to resume.
import json { Json }
import server/http { Request, SignedIn }
import server/verbs { Verbs }
import ./access { Person }
import ./board { ApprovedInputs, Notice, Notices }
import ./changes { Change }
import ./design { Airflows, Design, Name, Nodes }
import ./name_order { in_name_order }
import ./paging { Page, PageSize }
import ./pieces { Piece }
import ./state { database, State }

pub fn add_routes(edit router: http.Router<Text>) { router.read("GET /projects/:id/notices", list) }

pub data Entry is Json {
  number: Int,
  kind: Text,
  piece: Piece,
  at: Moment,
  approved_on: Int,
  nodes: Nodes,
  airflows: Airflows,
  changes: List<Change>?,
}

pub data NoticeQuery is http.Query { from: Text = "", limit: PageSize = 50, unread: Bool = false }

fn list(caller: SignedIn<Text>, request: Request, id: Str, query: NoticeQuery) -> Page<Entry> {
  database.read(request, state => entries(state, access.reader(caller), id, query))
}

pub fn entries(state: State, person: Person, id: Str, query: NoticeQuery) -> Page<Entry> {
  claim if succeeds {
    every item in result.items {
      state.board.notices.row((id, item.number)) is some(notice)
        and item.shows(notice, state.board.approved_inputs, id)
    }
  }

  _ = access.project(state, person, id, :read_approved)
  mark = if query.unread { state.read_through(id, person.name) } else { 0 }

  // As in the other lists, a cursor that makes no sense asks for the first page.
  cursor = if query.from.to_int() is some(last) and state.board.notices.has((id, last)) {
    last
  } else {
    0
  }

  page_of(state.board.notices, state.board.approved_inputs, id, max(mark, cursor), query.limit)
}

// The entry has what the notice says, and the inputs that were kept for the approvals that it
// names.
spec fn Entry.shows(self, notice: Notice, approved: ApprovedInputs, id: Str) -> Bool {
  (@piece, @at, @approved_on) == (notice.piece, notice.at, notice.approved_on)
    and approved.row((id, "{notice.piece}", notice.approved_on)) is some(own)
    and (every name: Name {
      @nodes.get(name) == own.nodes.get(name) and @airflows.get(name) == own.airflows.get(name)
    })
    and match notice.kind {
      :stop => @kind == "stop" and @changes is none
      :removed => @kind == "removed" and @changes is none
      :resume(previous) => @kind == "resume"
        and @changes is some(listed)
        and approved.row((id, "{notice.piece}", previous)) is some(earlier)
        and changes.are_differences(listed, earlier, own)
    }
}

// A page ends early once it has this many nodes, airflows and changes.
const full_page = 5_000

// This is given just these tables, so that no page can depend on unapproved work. Its `next` is the
// number of its last notice.
fn page_of(
  notices: Notices,
  approved: ApprovedInputs,
  id: Str,
  skipped: Int,
  limit: PageSize,
) -> Page<Entry> {
  claim every at, item in result.items {
    item.number == skipped + at + 1
      and notices.row((id, item.number)) is some(notice)
      and item.shows(notice, approved, id)
  }

  var items = List<Entry>(), last = skipped, size = 0
  loop {
    invariant last == skipped + items.size

    notice = notices.get((id, last + 1)) else return Page { items, next: none }
    if items.size == limit or size >= full_page { return Page { items, next: "{last}" } }
    last += 1
    item = entry(approved, id, last, notice)
    size += item.nodes.size + item.airflows.size + (item.changes?.size else 0)
    items.push(item)
  }
}

fn entry(approved: ApprovedInputs, id: Str, number: Int, notice: Notice) -> Entry {
  claim result.number == number and result.shows(notice, approved, id)

  Notice { piece, at, approved_on, .. } = notice
  own = inputs_in(approved, id, piece, approved_on)
  kind = match notice.kind {
    :stop => "stop"
    :resume(_) => "resume"
    :removed => "removed"
  }

  changed = if notice.kind is :resume(previous) {
    some(changes.between(inputs_in(approved, id, piece, previous), own))
  } else {
    none
  }

  (nodes, airflows) = (in_name_order(own.nodes), in_name_order(own.airflows))
  Entry { number, kind, piece, at, approved_on, nodes, airflows, changes: changed }
}

fn inputs_in(approved: ApprovedInputs, id: Str, piece: Piece, revision: Int) -> Design {
  approved.get((id, "{piece}", revision)) else panic("each approval's inputs are kept")
}
