// These tests run the real server on a simulated network, disk and clock.
import json
import server/scenarios { TestClient, anonymous, as_user, kill, start }

with scenarios

const admin_token = "a-long-enough-administrator-token"

fn with_server(scene: fn()) {
  scenarios.run(main, settings: ["ADMIN_TOKEN={admin_token}"], scene)
}

fn admin() -> TestClient {
  as_user("admin").with_header("authorization", "Bearer {admin_token}")
}

fn new_user(name: Str) -> TestClient {
  as_user(name).with_login(admin().post("/users", json.object().put("name", name).finish()))
}

test "only the administrator adds users, and their tokens outlast a crash" {
  with_server(() => {
    ann = new_user("ann")
    kill()
    start([])
    bo = `{"name":"bo"}`
    expect ann.post("/users", bo).status() == 403
    expect anonymous().post("/users", bo).status() == 401
    expect anonymous()
        .with_header("authorization", "Bearer {admin_token}x")
        .post("/users", bo)
        .status()
      == 401
    expect admin().post("/users", `{"name":"ann"}`).text_at("error") == "name_taken"
    expect admin().post("/users", `{"name":"Administrator"}`).status() == 400
  })
}

test "a token stops working once it's replaced or revoked" {
  with_server(() => {
    // A user who is signed in gets 403 from the administrator's routes, and anyone else gets 401.
    first = new_user("ann")
    second = as_user("ann").with_login(admin().post("/users/ann/token", ""))
    expect first.post("/users/ann/token", "").status() == 401
    expect second.post("/users/ann/token", "").status() == 403
    expect admin().delete("/users/ann/token").status() == 204
    expect second.post("/users/ann/token", "").status() == 401
    expect admin().post("/users/nobody/token", "").status() == 404
  })
}

// A new project, with a member in each role. Their names begin with the project's.
data Team { path: Text, engineer: TestClient, reviewer: TestClient, installer: TestClient }

fn set_role(path: Str, name: Str, role: Str) {
  expect admin().put("{path}/members/{name}", json.object().put("role", role).finish()).status()
    == 204
}

fn new_member(path: Str, name: Str, role: Str) -> TestClient {
  member = new_user(name)
  set_role(path, name, role)
  member
}

fn new_team(name: Str = "flat") -> Team {
  id = admin().post("/projects", "\{\"name\":\"{name}\",\"tolerance\":0.5}").text_at("id")
  path = "/projects/{id}"
  Team {
    path,
    engineer: new_member(path, "{name}-engineer", "engineer"),
    reviewer: new_member(path, "{name}-reviewer", "reviewer"),
    installer: new_member(path, "{name}-installer", "installer"),
  }
}

test "people see a project only while they're members of it" {
  with_server(() => {
    (flat, school) = (new_team("flat"), new_team("school"))
    details = flat.installer.get(flat.path)
    expect details.json_at("tolerance") == "0.50"
    expect details.text_at("members.flat-reviewer") == "reviewer"
    expect flat.installer.get("/projects").int_at("items.size") == 1
    expect admin().get("/projects").int_at("items.size") == 2
    expect school.engineer.get(flat.path).status() == 404

    expect admin().delete("{flat.path}/members/flat-installer").status() == 204
    expect flat.installer.get(flat.path).status() == 404
    expect flat.installer.get("/projects").int_at("items.size") == 0
  })
}

test "a member can't change their own role" {
  with_server(() => {
    team = new_team()
    expect team.engineer.put("{team.path}/members/flat-engineer", `{"role":"reviewer"}`).status()
      == 403
  })
}
