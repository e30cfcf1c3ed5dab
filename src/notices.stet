// Telling the site when to stop, and when to resume.
import json { Json }
import server/http { Request, SignedIn }
import server/verbs { Verbs }
import ./access { Person }
import ./board { ApprovedInputs, Notice, Notices }
import ./design { Airflows, Design, Nodes }
import ./inputs { Change }
import ./paging { Page, PageSize }
import ./pieces { Piece }
import ./state { database, State }
import ./status { in_name_order }

pub fn add_routes(edit router: http.Router<Text>) { router.read("GET /projects/:id/notices", list) }

pub data Entry is Json {
  number: Int,
  kind: Text,
  piece: Piece,
  at: Moment,
  approved_on: Int,
  nodes: Nodes,
  airflows: Airflows,
  changes: List<Change>?,
}

pub data NoticeQuery is http.Query { from: Text = "", limit: PageSize = 50, unread: Bool = false }

fn list(caller: SignedIn<Text>, request: Request, id: Str, query: NoticeQuery) -> Page<Entry> {
  database.read(request, state => entries(state, access.reader(caller), id, query))
}

pub fn entries(state: State, person: Person, id: Str, query: NoticeQuery) -> Page<Entry> {
  _ = access.project(state, person, id, :read_approved)
  skipped = if query.unread { state.read_through(id, person.name) } else { 0 }
  page_of(state.board.notices, state.board.approved_inputs, id, skipped, query)
}

// This is given just these tables, so that a proof knows that its result depends on nothing else.
fn page_of(
  notices: Notices,
  approved: ApprovedInputs,
  id: Str,
  skipped: Int,
  query: NoticeQuery,
) -> Page<Entry> {
  wanted = notices.all().under(id).after((id, skipped))
  page = wanted.page(query.from, query.limit, ((_, number), notice) => {
    some(entry(approved, id, number, notice))
  })

  Page { items: page.items, next: page.next }
}

fn entry(approved: ApprovedInputs, id: Str, number: Int, notice: Notice) -> Entry {
  Notice { piece, at, approved_on, .. } = notice
  own = inputs_in(approved, id, piece, approved_on)
  kind = match notice.kind {
    :stop => "stop"
    :resume(_) => "resume"
    :removed => "removed"
  }

  changes = if notice.kind is :resume(previous) {
    some(inputs.differences(inputs_in(approved, id, piece, previous), own))
  } else {
    none
  }

  (nodes, airflows) = (in_name_order(own.nodes), in_name_order(own.airflows))
  Entry { number, kind, piece, at, approved_on, nodes, airflows, changes }
}

fn inputs_in(approved: ApprovedInputs, id: Str, piece: Piece, revision: Int) -> Design {
  approved.get((id, "{piece}", revision)) else panic("each approval's inputs are kept")
}
