// The notices that installers get, and their marks.
import tasks
import server/scenarios { Reply, kill, start, wait }
import /src/design { Airflows, Design, Name, Node, Room }
import /src/samples { flat, room }
import ./helpers {
  Team, admin, all_stopped, decoded, flow_changes, headlines, new_member, new_team, set_role,
  team_with_approved_flat, with_server,
}

with scenarios

test "the site is told to stop, and then what changed, but not what came between" {
  with_server(() => {
    team = team_with_approved_flat()
    expect team.notices().body == `{"items":[],"next":null}`
    _ = team.submit(flat(40), 1)
    stops = team.notices()
    expect headlines(stops) == all_stopped and not stops.contains("changes")
    expect stops.json_at("items.0.nodes") == `{"fan":{"kind":"fan","branch":"main"}}`
    expect decoded<Airflows>(stops, "items.0.airflows").map((name, each) => "{name} {each.flow}")
      == ["grille 30.00", "intake 30.00"]

    _ = team.submit(flat(35), 2)
    team.approve_all(["room:bedroom", "branch:main"], 3)
    page = team.notices()
    expect headlines(page) == all_stopped + ["4 resume room:bedroom 3", "5 resume branch:main 3"]
    expect page.json_at("items.3.airflows.door.flow") == "35.00"
    expect page.json_at("items.3.changes") == flow_changes(["door", "grille"], 30, 35)
    expect page.json_at("items.4.changes") == flow_changes(["grille", "intake"], 30, 35)
    expect not page.body.contains(`"flow":40`)
    for other in [team.engineer, team.reviewer, admin()] {
      expect other.get("{team.path}/notices").body == page.body
    }
  })
}

test "the notices don't tell a rejection from a revision" {
  with_server(() => {
    (rejected, revised) = (team_with_approved_flat("one"), team_with_approved_flat("other"))
    var noted = flat(30)
    noted.nodes["bedroom"] = :room(Room { note: "faces north" })
    _ = rejected.reject("room:bedroom", 1)
    _ = revised.submit(noted, 1)

    (one, other) = (rejected.notices(), revised.notices())
    expect headlines(one) == ["1 stop branch:main 1", "2 stop room:bedroom 1"]
    expect one.body.replace(one.text_at("items.0.at"), other.text_at("items.0.at")) == other.body

    rejected.approve_all(["room:bedroom"], 1)
    expect headlines(rejected.notices())[2..] == ["3 resume room:bedroom 1"]
    expect rejected.notices().json_at("items.2.changes") == "[]"
  })
}

test "a piece is removed once the system is approved without it, and resumes if it comes back" {
  with_server(() => {
    team = team_with_approved_flat()
    _ = team.submit(flat(30, bathroom: "wc"), 1)
    team.approve_all(["room:bedroom", "room:wc", "branch:main", "system"], 2)
    page = team.notices()
    expect headlines(page)
      == all_stopped
        + ["4 resume room:bedroom 2", "5 resume branch:main 2", "6 removed room:bathroom 1"]
    expect page.int_at("items.3.changes.size") == 1
    expect page.text_at("items.3.changes.0.input") == "airflow:door"
    expect page.json_at("items.4.changes") == "[]"

    _ = team.reject("system", 2)
    team.approve_all(["system"], 2)
    expect team.notices().body == page.body

    _ = team.submit(flat(35), 2)
    team.approve_all(["room:bathroom"], 3)
    expect headlines(team.notices())[9..] == ["10 resume room:bathroom 3"]
    expect team.notices().json_at("items.9.changes") == flow_changes(["door", "vent"], 30, 35)
  })
}

test "notices and changes are sorted by their bytes" {
  with_server(() => {
    team = new_team()
    names: List<Name> = ["a", "é", "Z"]
    plain = Design { tolerance: 0.5, nodes: Map.of(names, name => (name, room())) }
    expect team.submit(plain, 0).status() == 201
    team.approve_all(["room:a", "room:é", "room:Z", "system"], 1)

    nodes = Map.of(names, name => (name, Node.room(Room { note: "x" })))
    expect team.submit(Design { ..plain, nodes }, 1).status() == 201
    expect headlines(team.notices()) == ["1 stop room:Z 1", "2 stop room:a 1", "3 stop room:é 1"]

    reply = team.changes("system")
    expect List.filled_by(reply.int_at("changes.size"), at => reply.text_at("changes.{at}.input"))
      == ["node:Z", "node:a", "node:é"]
  })
}

// Marks.

fn Team.marks(self) -> Reply { @engineer.get("{@path}/acknowledgements") }

test "each installer has a mark, which only rises, and outlasts leaving and a crash" {
  with_server(() => {
    team = team_with_approved_flat()
    set_role(team.path, "home-installer", "reviewer")
    ivy = new_member(team.path, "ivy", "installer")
    ian = new_member(team.path, "ian", "installer")
    _ = team.submit(flat(40), 1)
    history = team.engineer.get("{team.path}/decisions").body

    first = team.acknowledge(ivy, 2)
    expect first.status() == 200 and first.body == `{"through":2}`
    marks = team.marks()
    expect marks.json_at("items.1.at") != "null"
    expect marks.json_at("items")
      == `[{"name":"ian","through":0,"at":null,"unread":3},{"name":"ivy","through":2,"at":`
        + marks.json_at("items.1.at")
        + `,"unread":1}]`

    wait(1s)
    for through in [1, 2] { expect team.acknowledge(ivy, through).body == first.body }
    for through in [-1, 0, 4] {
      refusal = team.acknowledge(ivy, through)
      expect refusal.status() == 404 and refusal.text_at("error") == "no_such_notice"
    }

    too_large = `{"through":18446744073709551616}`
    expect ivy.post("{team.path}/acknowledgements", too_large).status() == 400

    unread = "{team.path}/notices?unread=true"
    expect headlines(ivy.get(unread)) == ["3 stop room:bedroom 1"]
    expect headlines(ivy.get("{team.path}/notices")) == all_stopped
    for other in [ian, admin()] { expect headlines(other.get(unread)) == all_stopped }

    expect admin().delete("{team.path}/members/ivy").status() == 204
    expect not team.marks().contains("ivy")
    set_role(team.path, "ivy", "engineer")
    expect headlines(ivy.get(unread)).size == 1 and not team.marks().contains("ivy")
    set_role(team.path, "ivy", "installer")
    kill()
    start([])
    expect team.marks().body == marks.body
    expect team.engineer.get("{team.path}/decisions").body == history
  })
}

test "acknowledging between pages of unread notices neither skips nor repeats one" {
  with_server(() => {
    team = team_with_approved_flat()
    _ = team.submit(flat(40), 1)
    (limit, through) = each((2, 1), (2, 2), (1, 2))
    unread = "{team.path}/notices?unread=true&limit={limit}"
    next = team.installer.get(unread).text_at("next")
    _ = team.acknowledge(team.installer, through)
    expect headlines(team.installer.get("{unread}&from={next}")) == ["3 stop room:bedroom 1"]
  })
}

test "when acknowledgements race, the highest is kept" {
  with_server(() => {
    team = team_with_approved_flat()
    _ = team.submit(flat(40), 1)
    simulate(only: [], () => {
      _ = tasks.map_index(3, i => team.acknowledge(team.installer, 3 - i))
    })

    expect team.marks().int_at("items.0.through") == 3
  })
}
