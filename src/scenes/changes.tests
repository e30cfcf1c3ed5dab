// What has changed since a piece was last approved.
import server/scenarios
import /src/samples { flat }
import ./helpers {
  admin, all_stopped, flow_changes, headlines, team_with_approved_flat, with_server,
}

with scenarios

test "a piece's changes are those in all that it covers, since it was last approved" {
  with_server(() => {
    team = team_with_approved_flat()
    _ = team.submit(flat(40), 1)
    expect team.changes("branch:main").body
      == `{"piece":"branch:main","approved_on":1,"revision":2,"changes":`
        + flow_changes(["door", "grille", "intake"], 30, 40)
        + "}"
    expect team.changes("system").json_at("changes")
      == flow_changes(["door", "grille", "intake", "vent"], 30, 40)

    _ = team.submit(flat(35), 2)
    team.approve_all(["room:bedroom"], 3)
    unchanged = `{"piece":"room:bedroom","approved_on":3,"revision":3,"changes":[]}`
    expect team.changes("room:bedroom").body == unchanged
    _ = team.reject("room:bedroom", 3)
    expect team.changes("room:bedroom").body == unchanged
  })
}

test "a renamed room has lost all of its inputs, and its new name was never approved" {
  with_server(() => {
    team = team_with_approved_flat()
    _ = team.submit(flat(30, bathroom: "wc"), 1)
    gone = team.changes("room:bathroom")
    expect gone.int_at("changes.size") == 3
    for at, input in ["airflow:door", "airflow:vent", "node:bathroom"] {
      expect gone.text_at("changes.{at}.input") == input
      expect gone.json_at("changes.{at}.after") == "null"
    }

    refusal = team.changes("room:wc")
    expect refusal.status() == 404 and refusal.text_at("error") == "never_approved"
    for piece in ["", "bedroom", "room:", "system:x"] { expect team.changes(piece).status() == 400 }
    expect team.engineer.get("{team.path}/changes").status() == 400
  })
}

test "a new tolerance stops everything, and is the only change" {
  with_server(() => {
    team = team_with_approved_flat()
    _ = admin().put("{team.path}/tolerance", `{"tolerance":1}`)
    expect headlines(team.notices()) == all_stopped
    widened = `[{"input":"tolerance","before":0.50,"after":1.00}]`
    expect team.changes("room:bedroom").json_at("changes") == widened
    team.approve_all(["room:bedroom"], 2)
    expect team.notices().json_at("items.3.changes") == widened
  })
}
