// Each of these runs the same requests with and without some hidden work, and compares all that an
// installer or an outsider is sent.
import server/scenarios { TestClient, anonymous }
import server/two_worlds
import /src/design { Design }
import /src/edits { edited }
import /src/samples { flat, house, house_with_flow, room }
import ./helpers {
  Team, admin, all_stopped, headlines, new_team, set_role, team_with_approved_flat, with_server,
}

with scenarios

// This leaves the study and the west branch as they were.
fn secret_draft() -> Design {
  var draft = house_with_flow("door", 1)
  draft.nodes["vault"] = room()
  draft.nodes["riser"] = samples.fan("plant")
  draft.airflows.swap_remove("roof")
  draft
}

// Made-up writes seldom name the right revision and piece together, so these do.
fn try_every_write(team: Team, person: TestClient) {
  stranger = Team { ..team, engineer: person, reviewer: person }
  for revision in 1..=3 {
    _ = stranger.submit(house(), revision)
    _ = stranger.copy_from(team.id(), revision, based_on: revision)
    for piece in ["room:bedroom", "room:vault"] {
      _ = stranger.approve(piece, revision)
      _ = stranger.reject(piece, revision)
    }
  }
}

test "an installer can't tell that unapproved work was saved or rejected" {
  set_time_limit(5m)
  two_worlds.run(with_server, worlds => {
    team = new_team()
    expect team.submit(house(), 0).status() == 201
    for piece in ["room:study", "branch:west"] { expect team.approve(piece, 1).status() == 201 }

    _ = worlds.secretly(owner: team.engineer, outsiders: [team.installer], () => {
      expect team.submit(secret_draft(), 1).json_at("withdrawn") == "[]"
      expect team.reject("room:vault", 2).status() == 201
      saved = team.submit(edited(house_with_flow("door", 2), [:reverse_order]), 2)
      expect saved.json_at("withdrawn") == "[]"
      saved
    })

    worlds.also_get(["{team.path}/revisions/3", "/projects?limit=1"])
    try_every_write(team, team.installer)
  })
}

// The same approvals go in both worlds, but for other causes, in another order, and after another
// number of decisions.
test "an installer can't tell why approvals went, or what the drafts were" {
  set_time_limit(5m)
  two_worlds.run(with_server, worlds => {
    team = team_with_approved_flat()
    _ = worlds.secretly_either(
      owner: team.engineer,
      outsiders: [team.installer],
      () => {
        expect team.submit(flat(40), 1).status() == 201
        team.submit(flat(45), 2)
      },
      () => {
        expect team.submit(edited(flat(30, bathroom: "vault"), [:reverse_order]), 1).status() == 201
        team.reject("room:vault", 2)
      },
    )

    expect headlines(team.notices()) == all_stopped
    for through in [1, 4, 9] { _ = team.acknowledge(team.installer, through) }
    worlds.also_get([
      "{team.path}/notices?unread=true&limit=1",
      "{team.path}/changes?piece=room:vault",
    ])
  })
}

test "an outsider can't tell that a project exists, or what's done in it" {
  set_time_limit(5m)
  two_worlds.run(with_server, worlds => {
    (home, school) = (new_team("home"), new_team("school"))
    added = worlds.secretly(owner: admin(), outsiders: [school.reviewer, anonymous()], () => {
      expect home.submit(house(), 0).status() == 201
      expect home.approve("room:study", 1).status() == 201
      expect home.reject("room:bedroom", 1).status() == 201
      expect admin().put("{home.path}/tolerance", `{"tolerance":1}`).status() == 201
      admin().post("/projects", `{"name":"Vault","tolerance":1}`)
    })

    try_every_write(home, school.reviewer)
    try_every_write(Team { ..home, path: "/projects/{added.text_at("id")}" }, school.reviewer)
    worlds.also_get(["/projects?limit=1"])
  })
}

test "trying to copy from a project tells its installers and outsiders nothing" {
  set_time_limit(5m)
  two_worlds.run(with_server, worlds => {
    (home, school) = (new_team("home"), new_team("school"))
    set_role(school.path, "home-installer", "engineer")
    outsiders = [home.installer, school.engineer]
    _ = worlds.secretly(owner: home.engineer, outsiders: outsiders, () => home.submit(house(), 0))
    for engineer in outsiders {
      for revision in 0..=2 {
        _ = Team { ..school, engineer }.copy_from(home.id(), revision, based_on: 0)
      }
    }
  })
}
