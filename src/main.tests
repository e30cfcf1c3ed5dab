// These tests run the real server on a simulated network, disk and clock.
import json
import server/scenarios { TestClient, anonymous, as_user, kill, start }

with scenarios

const admin_token = "a-long-enough-administrator-token"

fn with_server(scene: fn()) {
  scenarios.run(main, settings: ["ADMIN_TOKEN={admin_token}"], scene)
}

fn admin() -> TestClient {
  as_user("admin").with_header("authorization", "Bearer {admin_token}")
}

fn new_user(name: Str) -> TestClient {
  as_user(name).with_login(admin().post("/users", json.object().put("name", name).finish()))
}

test "only the administrator adds users, and their tokens outlast a crash" {
  with_server(() => {
    ann = new_user("ann")
    kill()
    start([])
    bo = `{"name":"bo"}`
    expect ann.post("/users", bo).status() == 403
    expect anonymous().post("/users", bo).status() == 401
    expect anonymous()
        .with_header("authorization", "Bearer {admin_token}x")
        .post("/users", bo)
        .status()
      == 401
    expect admin().post("/users", `{"name":"ann"}`).text_at("error") == "name_taken"
    expect admin().post("/users", `{"name":"Administrator"}`).status() == 400
  })
}

test "a token stops working once it's replaced or revoked" {
  with_server(() => {
    // A user who is signed in gets 403 from the administrator's routes, and anyone else gets 401.
    first = new_user("ann")
    second = as_user("ann").with_login(admin().post("/users/ann/token", ""))
    expect first.post("/users/ann/token", "").status() == 401
    expect second.post("/users/ann/token", "").status() == 403
    expect admin().delete("/users/ann/token").status() == 204
    expect second.post("/users/ann/token", "").status() == 401
    expect admin().post("/users/nobody/token", "").status() == 404
  })
}
