// What the scenes share. A helper that only one subject needs is at the top of that subject's file.
import json
import server/scenarios { Reply, TestClient, as_user }
import /src/design { Design, Flow, Name }
import /src/main
import /src/review { Approval }
import /src/samples { flat, flat_bottom_up, house, house_bottom_up }

// The server and its users.

pub const admin_token = "a-long-enough-administrator-token"

pub fn with_server(scene: fn()) {
  scenarios.run(main.main, settings: ["ADMIN_TOKEN={admin_token}"], scene)
}

pub fn admin() -> TestClient {
  as_user("admin").with_header("authorization", "Bearer {admin_token}")
}

pub fn new_user(name: Str) -> TestClient {
  as_user(name).with_login(admin().post("/users", json.object().put("name", name).finish()))
}

pub fn set_role(path: Str, name: Str, role: Str) {
  expect admin().put("{path}/members/{name}", json.object().put("role", role).finish()).status()
    == 204
}

pub fn new_member(path: Str, name: Str, role: Str) -> TestClient {
  member = new_user(name)
  set_role(path, name, role)
  member
}

// Projects to start from.

// A new project, with a member in each role. Their names begin with the project's.
pub data Team { path: Text, engineer: TestClient, reviewer: TestClient, installer: TestClient }

pub fn new_team(name: Str = "home", tolerance: Flow = 0.5) -> Team {
  body = json.object().put("name", name).put("tolerance", tolerance)
  id = admin().post("/projects", body.finish()).text_at("id")
  path = "/projects/{id}"
  Team {
    path,
    engineer: new_member(path, "{name}-engineer", "engineer"),
    reviewer: new_member(path, "{name}-reviewer", "reviewer"),
    installer: new_member(path, "{name}-installer", "installer"),
  }
}

pub fn team_with_approved_house() -> Team {
  team = new_team()
  expect team.submit(house(), 0).status() == 201
  team.approve_all(house_bottom_up, 1)
  team
}

pub fn team_with_approved_flat(name: Str = "home") -> Team {
  team = new_team(name)
  expect team.submit(flat(30), 0).status() == 201
  team.approve_all(flat_bottom_up, 1)
  team
}

// Writes, each by the member whose job it is.

pub fn Team.submit(self, design: Design, based_on: Int) -> Reply {
  body = json.object()
    .put("based_on", based_on)
    .put("nodes", design.nodes)
    .put("airflows", design.airflows)
  @engineer.post("{@path}/revisions", body.finish())
}

pub fn Team.copy_from(self, source: Str, revision: Int, based_on: Int) -> Reply {
  body = json.object().put("based_on", based_on).put("project", source).put("revision", revision)
  @engineer.post("{@path}/copies", body.finish())
}

pub fn Team.approve(self, piece: Str, revision: Int) -> Reply {
  body = json.object().put("piece", piece).put("revision", revision)
  @reviewer.post("{@path}/approvals", body.finish())
}

pub fn Team.approve_all(self, pieces: [Text], revision: Int) {
  for piece in pieces { expect @approve(piece, revision).status() == 201 }
}

pub fn Team.reject(self, piece: Str, revision: Int, comment: Str = "too noisy") -> Reply {
  body = json.object().put("piece", piece).put("revision", revision).put("comment", comment)
  @reviewer.post("{@path}/rejections", body.finish())
}

pub fn Team.acknowledge(self, person: TestClient, through: Int) -> Reply {
  person.post("{@path}/acknowledgements", json.object().put("through", through).finish())
}

// Reads.

pub fn Team.id(self) -> Text { @path.trim_prefix("/projects/") }

pub fn Team.standing(self) -> List<Text> {
  decoded<Map<Text, Approval>>(@installer.get("{@path}/approved"), "approvals").keys().sorted()
}

// The JSON of each piece's `rejection` in the overview, leaving out those that are null.
pub fn Team.rejections(self) -> Map<Text, Text> {
  overview = @reviewer.get("{@path}/pieces")
  pieces = decoded<Map<Text, json.RawJson>>(overview, "pieces").keys()
  Map
    .of(pieces, piece => (piece, overview.json_at("pieces.{piece}.rejection")))
    .filter((_, rejection) => rejection != "null")
}

pub fn Team.changes(self, piece: Str) -> Reply { @reviewer.get("{@path}/changes?piece={piece}") }

pub fn Team.notices(self) -> Reply { @installer.get("{@path}/notices?limit=200") }

pub fn Team.every_read(self) -> List<Text> {
  [
    "", "/approved", "/pieces", "/changes?piece=system", "/revisions", "/revisions/1",
    "/revisions/2", "/decisions", "/notices", "/acknowledgements",
  ].map(route => admin().get("{@path}{route}").body)
}

// Taking replies apart, and what to compare them with.

pub fn decoded<T: json.Json + Owned>(reply: Reply, path: Str) -> T {
  json.try_decode<T>(reply.json_at(path)) else panic("the reply has the wrong shape")
}

pub fn refusal_in(reply: Reply) -> Text { "{reply.status()} {reply.text_at("error")}" }

// Each notice's number, kind, piece and `approved_on`.
pub fn headlines(page: Reply) -> List<Text> {
  List.filled_by(page.int_at("items.size"), at => {
    ["number", "kind", "piece", "approved_on"]
      .map(name => page.text_at("items.{at}.{name}"))
      .join(" ")
  })
}

pub const all_stopped: List<Text> = [
  "1 stop branch:main 1",
  "2 stop room:bathroom 1",
  "3 stop room:bedroom 1",
]

// The JSON for a change of flow in these airflows of the flat.
pub fn flow_changes(names: [Name], before: Flow, after: Flow) -> Text {
  changes = names.map(
    name => json.object()
      .put("input", "airflow:{name}")
      .put("before", flat(before).airflows[name])
      .put("after", flat(after).airflows[name])
      .finish()
  )
  "[{changes.join(",")}]"
}

// What the overview should show of the rejection that got this reply.
pub fn rejection_json(by: Str, revision: Int, comment: Str, reply: Reply) -> Text {
  json.object()
    .put("by", by)
    .put("revision", revision)
    .put("at", reply.text_at("at"))
    .put("comment", comment)
    .finish()
}
