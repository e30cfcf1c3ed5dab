// Saving and reading the revisions of a design.
import json
import tasks
import server/scenarios { kill, start }
import /src/samples { airflow, flat_bottom_up, house, house_with_flow }
import ./helpers {
  Team, admin, headlines, new_team, team_with_approved_flat, team_with_approved_house, with_server,
}

with scenarios

test "every revision is kept, even one that doesn't balance" {
  with_server(() => {
    team = new_team()
    expect team.submit(house_with_flow("study-vent", 15), 0).json_at("imbalances")
      == `[{"node":"study","air_in":20.00,"air_out":15.00,"difference":5.00}]`
    expect team.submit(house(), 1).int_at("revision") == 2
    kill()
    start([])

    first = team.reviewer.get("{team.path}/revisions/1")
    expect first.json_at("airflows.study-vent.flow") == "15.00"
    expect first.text_at("by") == "home-engineer"
    expect team.reviewer.get("{team.path}/revisions/3").status() == 404
    expect team.installer.get("{team.path}/revisions/1").status() == 403

    page = team.reviewer.get("{team.path}/revisions?limit=2")
    rest = team.reviewer.get("{team.path}/revisions?from={page.text_at("next")}")
    expect page.int_at("items.size") == 2 and rest.int_at("items.0.revision") == 2
  })
}

test "a new tolerance makes a revision, and an unchanged design doesn't" {
  with_server(() => {
    team = new_team()
    expect team.submit(house(), 0).status() == 201
    again = team.submit(house(), 1)
    expect again.status() == 200 and again.int_at("revision") == 1
    expect team.engineer.put("{team.path}/tolerance", `{"tolerance":9}`).status() == 403
    expect admin().put("{team.path}/tolerance", `{"tolerance":9}`).int_at("revision") == 2
    expect team.submit(house_with_flow("study-vent", 15), 2).json_at("imbalances") == "[]"
  })
}

test "setting the same tolerance again makes no revision, and withdraws nothing" {
  with_server(() => {
    team = team_with_approved_flat()
    same = admin().put("{team.path}/tolerance", `{"tolerance":0.5}`)
    expect same.status() == 200 and same.body == `{"revision":1,"withdrawn":[],"imbalances":[]}`
    expect team.standing() == flat_bottom_up.sorted() and headlines(team.notices()) == []
  })
}

test "the sizes of names, notes and comments are in bytes" {
  with_server(() => {
    team = new_team()
    (name, note, comment) = ("é".repeat(32), "é".repeat(100), "é".repeat(1_000))
    for (sent_name, sent_note, status) in [
      ("{name}x", note, 400),
      (name, "{note}x", 400),
      (name, note, 201),
    ] {
      node = json.object().put("kind", "room").put("note", sent_note)
      body = json.object()
        .put("based_on", 0)
        .object("nodes", json.object().object(sent_name, node))
        .object("airflows", json.object())
      expect team.engineer.post("{team.path}/revisions", body.finish()).status() == status
    }

    expect team.reject("room:{name}", 1, comment).status() == 201
    expect team.reject("room:{name}", 1, "{comment}x").status() == 400
  })
}

test "a design with faults is refused, and isn't saved" {
  with_server(() => {
    team = new_team()
    var broken = house()
    broken.airflows["stray"] = airflow(:supply, "riser", "attic", 1)
    broken.airflows["back"] = airflow(:supply, "east-tee", "riser", 1)
    refusal = team.submit(broken, 0)
    expect refusal.status() == 422
    expect refusal.json_at("faults.0") == `{"at":"stray","problem":"unknown_end"}`
    expect refusal.text_at("faults.1.problem") == "circular_branches"

    for nodes in [
      `{"a":{"kind":"room"},"a":{"kind":"room"}}`,
      `{"a":{"kind":"junction"}}`,
      `{"a":{"kind":"room","branch":"east"}}`,
      `{"":{"kind":"room"}}`,
    ] {
      body = `{"based_on":0,"airflows":{},"nodes":` + nodes + "}"
      expect team.engineer.post("{team.path}/revisions", body).status() == 400
    }

    expect team.engineer.get(team.path).int_at("revision") == 0
  })
}

test "a supply duct that's entered as extract is refused, and so is the reverse" {
  with_server(() => {
    team = new_team()
    var (supply_side, extract_side) = (house(), samples.office())
    supply_side.airflows["west-duct"].kind = :extract
    extract_side.airflows["stack"].kind = :supply
    for (design, duct) in [(supply_side, "west-duct"), (extract_side, "stack")] {
      refusal = team.submit(design, 0)
      expect refusal.status() == 422
      expect refusal.json_at("faults") == `[{"at":"` + duct + `","problem":"wrong_kind"}]`
    }
  })
}

test "when two revisions start from the same one, only one is saved" {
  with_server(() => {
    team = new_team()
    designs = [house(), house_with_flow("door", 1)]
    statuses =
      simulate(only: [], () => tasks.map_index(2, i => team.submit(designs[i], 0).status()))
    expect statuses.sorted() == [201, 409]
  })
}

// This runs many times, with a crash, a power loss, a full disk or a failed sync at each step.
test "whatever fails, a revision and its withdrawals are saved together, and once" {
  set_time_limit(5m)
  with_server(() => {
    team = team_with_approved_house()
    retrying = Team { ..team, engineer: team.engineer.with_header("idempotency-key", "k") }
    change = house_with_flow("study-vent", 1)
    reply = simulate(() => retrying.submit(change, 1))

    is_saved = team.reviewer.get(team.path).int_at("revision") == 2
    if reply.end is :status(201) { expect is_saved }
    expect team.installer.get("{team.path}/approved").contains("room:study") == not is_saved
    expect team.notices().int_at("items.size") == if is_saved { 3 } else { 0 }

    expect retrying.submit(change, 1).int_at("revision") == 2
    expect team.reviewer.get("{team.path}/decisions").int_at("items.size") == 12
    expect team.notices().int_at("items.size") == 3
  })
}
