// Who may do what, and when the role is checked.
import server/scenarios { TestClient, anonymous }
import /src/edits { Pick }
import /src/samples { flat, house, house_with_flow }
import ./helpers {
  Team, admin, new_team, new_user, refusal_in, set_role, team_with_approved_flat, with_server,
}

with scenarios

test "people see a project only while they're members of it" {
  with_server(() => {
    (home, school) = (new_team("home"), new_team("school"))
    details = home.installer.get(home.path)
    expect details.json_at("tolerance") == "0.50"
    expect details.text_at("members.home-reviewer") == "reviewer"
    expect home.installer.get("/projects").int_at("items.size") == 1
    expect home.reviewer.get("/projects").int_at("items.0.revision") == 0
    expect admin().get("/projects").int_at("items.size") == 2
    expect school.engineer.get(home.path).status() == 404

    expect admin().delete("{home.path}/members/home-installer").status() == 204
    expect home.installer.get(home.path).status() == 404
    expect home.installer.get("/projects").int_at("items.size") == 0
  })
}

test "a member can't change their own role" {
  with_server(() => {
    team = new_team()
    expect team.engineer.put("{team.path}/members/home-engineer", `{"role":"reviewer"}`).status()
      == 403
  })
}

test "only an engineer submits a design, and only a reviewer decides on it" {
  with_server(() => {
    team = new_team()
    _ = team.submit(house(), 0)
    for other in [team.reviewer, team.installer, admin()] {
      expect Team { ..team, engineer: other }.submit(house_with_flow("door", 1), 1).status() == 403
    }

    for other in [team.engineer, team.installer, admin()] {
      expect Team { ..team, reviewer: other }.approve("room:study", 1).status() == 403
      expect Team { ..team, reviewer: other }.reject("room:study", 1).status() == 403
    }
  })
}

test "only installers acknowledge, and they can't read changes or marks" {
  with_server(() => {
    (team, outsider) = (team_with_approved_flat(), new_user("outsider"))
    _ = team.submit(flat(40), 1)
    refusals = ["changes?piece=system", "changes", "acknowledgements"].map(
      route => team.installer.get("{team.path}/{route}")
    ) + [team.engineer, team.reviewer, admin()].map(other => team.acknowledge(other, 1))
    for refusal in refusals {
      expect refusal.status() == 403 and refusal.text_at("error") == "wrong_role"
    }

    reads = ["changes?piece=system", "changes", "notices", "acknowledgements"].map(
      route => outsider.get("{team.path}/{route}")
    )
    for refusal in reads + [team.acknowledge(outsider, 1)] {
      expect refusal.status() == 404 and refusal.body == outsider.get("/projects/none").body
    }
  })
}

// Some routes check the role before they read what was sent, and others don't.

test "a design isn't parsed for someone who may not submit it" {
  with_server(() => {
    team = new_team()
    path = "{team.path}/revisions"
    expect team.engineer.post(path, "[").status() == 400
    expect new_user("outsider").post(path, "[").status() == 404
    for other in [team.reviewer, team.installer, admin()] {
      expect other.post(path, "[").status() == 403
    }
  })
}

// Only someone who may read changes is told what's wrong with their query.
fn expect_role_before_query(team: Team, outsider: TestClient, query: Str) {
  path = "{team.path}/changes?{query}"
  expect anonymous().get(path).status() == 401
  expect refusal_in(team.installer.get(path)) == "403 wrong_role"
  for hidden in [path, "/projects/none/changes?{query}"] {
    refusal = outsider.get(hidden)
    expect refusal.status() == 404 and refusal.body == outsider.get("/projects/none").body
  }
}

test "a bad query for changes is refused for the caller's role first" {
  with_server(() => {
    (team, outsider) = (team_with_approved_flat(), new_user("outsider"))
    for query in ["piece=room:50%", "piece=%ff", "piece=system&piece=system", "piece=nonsense"] {
      expect_role_before_query(team, outsider, query)
      for reader in [team.reviewer, team.engineer, admin()] {
        expect reader.get("{team.path}/changes?{query}").status() == 400
      }
    }
  })
}

const scraps: List<Text> = [
  "piece=",
  "system",
  "room:",
  "&",
  "=",
  "%",
  "%ff",
  "%00",
  "+",
  "[",
  "\{",
  "x",
]

type Scraps = List<Pick> where it.size <= 6

test "a route that checks the role first does so whatever is sent" (query: Scraps, body: Scraps) {
  with_server(() => {
    (team, outsider) = (new_team(), new_user("outsider"))
    for prefix in ["", "piece=", "piece=system&"] {
      sent = prefix + query.map(at => scraps[at]).join("")
      expect_role_before_query(team, outsider, sent)
      for route in ["revisions", "acknowledgements"] {
        (path, junk) = ("{team.path}/{route}?{sent}", body.map(at => scraps[at]).join(""))
        expect refusal_in(team.reviewer.post(path, junk)) == "403 wrong_role"
        expect outsider.post(path, junk).body == outsider.get("/projects/none").body
      }
    }
  })
}

test "a list checks its query before the caller's role" {
  with_server(() => {
    (team, outsider) = (team_with_approved_flat(), new_user("outsider"))
    for (person, status) in [(team.reviewer, 200), (team.installer, 403), (outsider, 404)] {
      for limit in [0, 201] {
        expect person.get("{team.path}/decisions?limit={limit}").status() == 400
      }

      expect person.get("{team.path}/decisions?limit=200").status() == status
    }
  })
}

// A repeated request mustn't get a reply that its caller may no longer see.

test "an engineer who becomes an installer can't have an old reply repeated" {
  with_server(() => {
    team = new_team()
    retrying = Team { ..team, engineer: team.engineer.with_header("idempotency-key", "k") }
    draft = house_with_flow("study-vent", 1)
    for _ in 0..2 {
      expect retrying.submit(draft, 0).text_at("imbalances.0.node") == "study"
    }

    set_role(team.path, "home-engineer", "installer")
    expect not retrying.submit(draft, 0).contains("study")
  })
}

test "a reviewer who is demoted or removed can't have an old reply repeated" {
  with_server(() => {
    team = new_team()
    _ = team.submit(house(), 0)
    retrying = Team { ..team, reviewer: team.reviewer.with_header("idempotency-key", "k") }
    for _ in 0..2 {
      expect retrying.reject("room:study", 1).int_at("number") == 1
    }

    if each(false, true) {
      set_role(team.path, "home-reviewer", "installer")
    } else {
      expect admin().delete("{team.path}/members/home-reviewer").status() == 204
    }

    expect retrying.reject("room:study", 1).text_at("error") == "already_done"
  })
}
