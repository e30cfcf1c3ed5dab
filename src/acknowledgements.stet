// How far each installer has read a project's notices.
import error
import json { Json }
import server/http { Request, Response, SignedIn }
import server/verbs { Verbs }
import ./access { Person }
import ./paging { Page, PageQuery }
import ./state { database, Mark, State }

pub fn add_routes(edit router: http.Router<Text>) {
  router.write("POST /projects/:id/acknowledgements", acknowledge)
  router.read("GET /projects/:id/acknowledgements", list)
}

data Acknowledgement is Json { through: Int }

fn acknowledge(
  caller: SignedIn<Text>,
  request: Request,
  id: Str,
  body: http.Later<Acknowledgement>,
) -> Response {
  // A caller who may not acknowledge is told that, whatever they've sent.
  access.check_early(caller, id, :acknowledge)
  through = body.read().through

  database.write(request, caller, (state, tx) => {
    _ = access.project(state, access.writer(tx), id, :acknowledge)
    if not state.board.notices.has((id, through)) {
      fail error.new(404, "the project has no such notice", code: "no_such_notice")
    }

    if through > state.read_through(id, tx.user_id) {
      state.marks.put((id, tx.user_id), Mark { through, at: tx.now })
    }

    http.json_of(200, Acknowledgement { through: state.read_through(id, tx.user_id) })
  })
}

pub data Entry { name: Text, through: Int, at: Moment?, unread: Int }
pub Entry is Json { writes_null = true }

fn list(caller: SignedIn<Text>, request: Request, id: Str, query: PageQuery) -> Page<Entry> {
  database.read(request, state => entries(state, access.reader(caller), id, query))
}

pub fn entries(state: State, person: Person, id: Str, query: PageQuery) -> Page<Entry> {
  _ = access.project(state, person, id, :read_work)
  page = state.roles.all().under(id).page(query.from, query.limit, ((_, name), role) => {
    if role is not :installer { return none }
    (through, at) = (state.read_through(id, name), state.marks.get((id, name))?.at)
    some(Entry { name, through, at, unread: state.board.posted(id) - through })
  })

  Page { items: page.items, next: page.next }
}
