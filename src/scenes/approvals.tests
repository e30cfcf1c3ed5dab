// Giving approvals, withdrawing them, and showing those that stand.
import tasks
import server/scenarios { kill, start }
import /src/samples { flat_bottom_up, house, house_with_flow }
import ./helpers {
  Team, admin, headlines, new_member, new_team, refusal_in, set_role, team_with_approved_flat,
  team_with_approved_house, with_server,
}

with scenarios

test "a refusal says where the air is out, and by how much" {
  with_server(() => {
    team = new_team()
    _ = team.submit(house_with_flow("study-vent", 22.25), 0)
    refusal = team.approve("branch:trunk", 1)
    expect refusal.status() == 409 and refusal.text_at("error") == "unbalanced"
    expect refusal.json_at("tolerance") == "0.50"
    expect refusal.json_at("imbalances")
      == `[{"node":"study","air_in":20.00,"air_out":22.25,"difference":-2.25}]`
    expect team.approve("branch:east", 1).json_at("waiting_for") == `["room:bedroom"]`
    expect team.approve("room:attic", 1).text_at("error") == "no_such_piece"
    expect team.reviewer.get("{team.path}/decisions").int_at("items.size") == 0
  })
}

test "an engineer who becomes a reviewer still can't approve the design" {
  with_server(() => {
    team = new_team()
    _ = team.submit(house(), 0)
    author = Team { ..team, reviewer: team.engineer }
    expect author.approve("room:study", 1).text_at("error") == "wrong_role"

    colleague = Team { ..team, engineer: new_member(team.path, "bo", "engineer") }
    expect colleague.submit(house_with_flow("door", 30.1), 1).status() == 201
    set_role(team.path, "home-engineer", "reviewer")
    expect author.approve("room:study", 2).text_at("error") == "own_work"
    expect team.approve("room:study", 1).text_at("error") == "outdated_revision"
    expect team.approve("room:study", 2).status() == 201
    expect team.approve("room:study", 2).text_at("error") == "already_approved"
  })
}

test "an approval's comment is kept" {
  with_server(() => {
    team = new_team()
    _ = team.submit(house(), 0)
    body = `{"piece":"room:study","revision":1,"comment":"quiet enough"}`
    expect team.reviewer.post("{team.path}/approvals", body).status() == 201
    expect team.engineer.get("{team.path}/decisions").text_at("items.0.comment") == "quiet enough"
  })
}

test "an approval stands after its reviewer is removed, and their token is revoked" {
  with_server(() => {
    team = team_with_approved_flat()
    expect admin().delete("{team.path}/members/home-reviewer").status() == 204
    expect admin().delete("/users/home-reviewer/token").status() == 204

    approved = team.installer.get("{team.path}/approved")
    for piece in flat_bottom_up {
      expect approved.text_at("approvals.{piece}.by") == "home-reviewer"
    }

    expect team.standing().size == 4 and headlines(team.notices()) == []
  })
}

test "a new project has nothing to approve or reject" {
  with_server(() => {
    team = new_team()
    expect refusal_in(team.approve("system", 0)) == "404 no_such_piece"
    expect refusal_in(team.reject("system", 0)) == "404 no_such_piece"
    expect team.reviewer.get("{team.path}/pieces").body
      == `{"revision":0,"pieces":{},"imbalances":[]}`
  })
}

test "the history has each approval, and each withdrawal with its cause" {
  with_server(() => {
    team = team_with_approved_house()
    expect team.submit(house_with_flow("study-vent", 20.1), 1).json_at("withdrawn")
      == `["room:study","system","branch:west","branch:trunk"]`
    kill()
    start([])

    history = team.engineer.get("{team.path}/decisions")
    expect history.int_at("items.size") == 12
    expect history.text_at("items.0.verdict") == "approved"
    expect history.text_at("items.0.by") == "home-reviewer"
    expect history.text_at("items.11.verdict") == "withdrawn"
    expect history.text_at("items.11.built_on") == "branch:west"
    expect history.int_at("items.11.revision") == 2
    expect admin().put("{team.path}/tolerance", `{"tolerance":1}`).int_at("withdrawn.size") == 4
  })
}

test "an approval that races with a change is refused or withdrawn" {
  with_server(() => {
    team = new_team()
    _ = team.submit(house(), 0)
    replies = simulate(only: [], () => tasks.map_index(2, i => {
      if i == 0 {
        team.approve("room:study", 1)
      } else {
        team.submit(house_with_flow("study-vent", 1), 1)
      }
    }))

    was_approved = replies[0].status() == 201
    if not was_approved { expect replies[0].text_at("error") == "outdated_revision" }
    expect replies[1].json_at("withdrawn") == if was_approved { `["room:study"]` } else { "[]" }
  })
}

test "an installer sees what's approved now, and nothing else" {
  with_server(() => {
    team = new_team()
    _ = team.submit(house(), 0)
    nothing = `{"approvals":{},"nodes":{},"airflows":{}}`
    expect team.installer.get("{team.path}/approved").body == nothing

    _ = team.approve("room:study", 1)
    _ = team.submit(house_with_flow("door", 1), 1)
    approved = team.installer.get("{team.path}/approved")
    expect approved.int_at("approvals.room:study.revision") == 1
    expect approved.json_at("nodes") == `{"study":{"kind":"room"}}`
    expect approved.json_at("airflows.study-supply.flow") == "20.00"
    expect not approved.contains("bedroom")

    _ = team.submit(house_with_flow("study-vent", 20.1), 2)
    expect team.installer.get("{team.path}/approved").body == nothing
  })
}

test "the overview shows what each piece builds on, and which are approved" {
  with_server(() => {
    team = team_with_approved_house()
    _ = team.submit(house_with_flow("study-vent", 1), 1)
    overview = team.reviewer.get("{team.path}/pieces")
    expect overview.json_at("pieces.branch:trunk")
      == `{"approval":null,"rejection":null,"builds_on":["branch:east","branch:west"]}`
    expect overview.text_at("pieces.branch:east.approval.by") == "home-reviewer"
    expect overview.text_at("imbalances.0.node") == "study"
  })
}
