// Compares the whole server with the slow model. `State.rules` can't see a request or a reply, so
// this is what shows that a valid request is accepted, that what's saved is what was sent, and that
// each reply is true.
import json
import server/scenarios { Reply, kill, start }
import /src/balance
import /src/design { Airflows, Design, Nodes }
import /src/edits { Building, Edit, Pick, edited, picked }
import /src/model { Model, Site }
import /src/review { Approval }
import ./helpers {
  Team, admin, decoded, headlines, new_team, rejection_json, set_role, with_server,
}

with scenarios

type Action =
  | revise(Edit)
  | go_back(Pick)
  | copy_in(Building)
  | approve(Pick)
  | approve_each
  | reject(Pick)
  | crash

type Actions = List<Action> where it.size <= 12

// `designs` has each revision that the server should have kept.
data Expected { model: Model, designs: List<Design>, site: Site = Site {} }

fn Expected.revision(self) -> Int { @designs.size - 1 }

fn Expected.observe(edit self, was: Model) { @site.observe(was, @model, @revision()) }

fn Team.expect_revision(self, edit expected: Expected, next: Design) {
  reply = if next.tolerance == expected.model.design.tolerance {
    @submit(next, expected.revision())
  } else {
    admin().put("{@path}/tolerance", json.object().put("tolerance", next.tolerance).finish())
  }

  expect_saved(edit expected, next, reply)
}

// A copy does what submitting the source's nodes and airflows would.
fn Team.expect_copy(self, edit expected: Expected, source: Team, revision: Int, design: Design) {
  reply = @copy_from(source.id(), revision, expected.revision())
  next = Design { ..design, tolerance: expected.model.design.tolerance }
  expect_saved(edit expected, next, reply)
}

fn expect_saved(edit expected: Expected, next: Design, reply: Reply) {
  was = copy expected.model
  if not Model { design: next }.is_valid() {
    expect reply.status() == 422
    return
  }

  expect reply.status() == if next == was.design { 200 } else { 201 }
  if next != was.design {
    expected.model.revise(next)
    expected.designs.push(next)
    expected.observe(was)
  }

  expect reply.int_at("revision") == expected.revision()
  expect decoded<List<Text>>(reply, "withdrawn").sorted()
    == was.standing().filter(piece => not expected.model.approved.has(piece))
  expect decoded<List<balance.Imbalance>>(reply, "imbalances").sorted_by(each => each.node[..])
    == expected.model.imbalances("system").sorted_by(each => each.node[..])
}

fn Team.expect_answer(self, edit expected: Expected, piece: Str) {
  reply = @approve(piece, expected.revision())
  was = copy expected.model
  match expected.model.approve(piece) {
    :approved => {
      expected.observe(was)
      expect reply.status() == 201 and reply.text_at("piece") == piece
    }
    :no_such_piece => {
      expect reply.status() == 404 and reply.text_at("error") == "no_such_piece"
    }
    :already_approved => {
      expect reply.status() == 409 and reply.text_at("error") == "already_approved"
    }
    :invalid_design => panic("a design with faults is never saved here")
    :unbalanced(found) => {
      expect reply.status() == 409 and reply.json_at("imbalances") == json.encode(found)
    }
    :waiting_for(missing) => {
      expect reply.status() == 409 and decoded<List<Text>>(reply, "waiting_for").sorted() == missing
    }
  }
}

fn Team.expect_rejection(self, edit expected: Expected, piece: Str, comment: Str) {
  reply = @reject(piece, expected.revision(), comment)
  if not expected.model.pieces().has(piece) {
    expect reply.status() == 404
    return
  }

  expect reply.status() == 201
  was = copy expected.model
  expected.model.reject(piece, rejection_json("home-reviewer", expected.revision(), comment, reply))
  expected.observe(was)
}

fn Team.expect_installers_view(self, model: Model) {
  view = @installer.get("{@path}/approved")
  nodes = model.design.nodes.filter((name, _) => model.approved.has(model.owner(name)))
  expect decoded<Map<Text, json.RawJson>>(view, "approvals").keys().sorted() == model.standing()
  expect decoded<Nodes>(view, "nodes") == nodes
  expect decoded<Airflows>(view, "airflows")
    == model.design.airflows.filter((_, each) => nodes.has(each.from) or nodes.has(each.to))
}

data Status is json.Json { approval: Approval?, builds_on: List<Text> }

fn Team.expect_overview(self, expected: Expected) {
  (overview, model) = (@reviewer.get("{@path}/pieces"), expected.model)
  expect overview.int_at("revision") == expected.revision()
  expect overview.json_at("imbalances") == json.encode(model.imbalances("system"))

  expect @rejections() == model.shown_rejections()

  statuses = decoded<Map<Text, Status>>(overview, "pieces")
  expect statuses.keys().sorted() == model.pieces().sorted()
  for piece, found in statuses {
    expect (found.approval is not none) == model.approved.has(piece)
    expect found.builds_on.sorted() == model.directly_under(piece).sorted()
  }
}

// Reading the decisions in order has to lead to the approvals that stand now.
fn Team.expect_history(self, expected: Expected) {
  for number, design in expected.designs {
    kept = @reviewer.get("{@path}/revisions/{number}")
    expect decoded<Nodes>(kept, "nodes") == design.nodes
    expect decoded<Airflows>(kept, "airflows") == design.airflows
    expect kept.json_at("tolerance") == json.encode(design.tolerance)
  }

  history = @reviewer.get("{@path}/decisions?limit=200")
  expect history.json_at("next") == "null"
  var standing = Set<Text>()
  for at in 0..history.int_at("items.size") {
    piece = history.text_at("items.{at}.piece")
    verdict = history.text_at("items.{at}.verdict")
    if verdict != "rejected" { expect standing.has(piece) == (verdict == "withdrawn") }
    if verdict == "approved" { standing.add(piece) }
    if verdict == "withdrawn" { standing.swap_remove(piece) }
  }

  expect standing.keys().sorted() == expected.model.standing()
}

fn Team.expect_changes(self, expected: Expected) {
  for piece in Set.of(expected.model.pieces() + expected.site.newest_approval.keys()) {
    reply = @changes(piece)
    if expected.site.changes(expected.model, piece) is some((approved_on, changes)) {
      expect reply.int_at("approved_on") == approved_on
      expect reply.int_at("revision") == expected.revision()
      expect reply.json_at("changes") == changes
    } else {
      expect reply.text_at("error") == "never_approved"
    }
  }
}

fn Team.expect_notices(self, site: Site) {
  page = @notices()
  expect headlines(page) == site.told.map(told => told.headline)
  for at, told in site.told {
    expect page.json_at("items.{at}.nodes") == told.nodes
    expect page.json_at("items.{at}.airflows") == told.airflows
    if told.changes is some(changes) { expect page.json_at("items.{at}.changes") == changes }
  }
}

test "the whole server agrees with the slow model" (building: Building, actions: Actions) {
  set_time_limit(5m)
  with_server(() => {
    team = new_team()
    other = Team { ..new_team("other", tolerance: 5), engineer: team.engineer }
    set_role(other.path, "home-engineer", "engineer")
    empty = Design { tolerance: 0.5 }
    var expected = Expected { model: Model { design: empty }, designs: [empty] }
    team.expect_revision(edit expected, Design { ..building.design(), tolerance: 0.5 })

    for action in [Action.approve_each, :approve_each] + actions {
      pieces = expected.model.pieces()
      match action {
        :revise(change) =>
          team.expect_revision(edit expected, edited(expected.model.design, [change]))
        :go_back(at) => {
          revision = at % expected.designs.size
          team.expect_copy(edit expected, team, revision, expected.designs[revision])
        }
        :copy_in(source) => {
          latest = other.engineer.get(other.path).int_at("revision")
          revision = other.submit(source.design(), latest).int_at("revision")
          team.expect_copy(edit expected, other, revision, source.design())
        }
        :approve(at) => team.expect_answer(edit expected, picked(pieces + ["room:attic"], at))
        :approve_each => for piece in pieces { team.expect_answer(edit expected, piece) }
        :reject(at) =>
          team.expect_rejection(edit expected, picked(pieces + ["room:attic"], at), "reason {at}")
        :crash => {
          kill()
          start([])
        }
      }

      team.expect_installers_view(expected.model)
      team.expect_overview(expected)
    }

    team.expect_history(expected)
    team.expect_changes(expected)

    // Approving all that can be gives the stopped pieces their `resume` or `removed`.
    for _ in 0..3 {
      for piece in expected.model.pieces() {
        if not expected.model.approved.has(piece) { team.expect_answer(edit expected, piece) }
      }
    }

    team.expect_notices(expected.site)
  })
}
