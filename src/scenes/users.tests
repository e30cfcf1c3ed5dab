// Users and their tokens.
import tasks
import server/scenarios { anonymous, as_user, kill, start, wait }
import /src/samples { house }
import ./helpers { Team, admin, admin_token, new_team, new_user, with_server }

with scenarios

test "only the administrator adds users, and their tokens outlast a crash" {
  with_server(() => {
    ann = new_user("ann")
    kill()
    start([])
    bo = `{"name":"bo"}`
    expect ann.post("/users", bo).status() == 403
    expect anonymous().post("/users", bo).status() == 401
    expect anonymous()
        .with_header("authorization", "Bearer {admin_token}x")
        .post("/users", bo)
        .status()
      == 401
    expect admin().post("/users", `{"name":"ann"}`).text_at("error") == "name_taken"
    expect admin().post("/users", `{"name":"Administrator"}`).status() == 400
  })
}

test "a token stops working once it's replaced or revoked" {
  with_server(() => {
    // A user who is signed in gets 403 from the administrator's routes, and anyone else gets 401.
    first = new_user("ann")
    second = as_user("ann").with_login(admin().post("/users/ann/token", ""))
    expect first.post("/users/ann/token", "").status() == 401
    expect second.post("/users/ann/token", "").status() == 403
    expect second.delete("/users/ann/token").status() == 403
    expect admin().delete("/users/ann/token").status() == 204
    expect second.post("/users/ann/token", "").status() == 401
    expect admin().post("/users/nobody/token", "").status() == 404
  })
}

test "a write that's under way when its token is revoked saves nothing" {
  with_server(() => {
    team = new_team()
    slow = Team { ..team, engineer: team.engineer.with_slow_body(10s) }
    replies = tasks.map_index(2, i => {
      if i == 0 { return slow.submit(house(), 0) }
      wait(5s)
      admin().delete("/users/home-engineer/token")
    })

    expect replies[0].status() == 401
    expect team.reviewer.get(team.path).int_at("revision") == 0
  })
}
