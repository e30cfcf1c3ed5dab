// Copying a saved revision into a project.
import tasks
import server/scenarios { kill, start }
import /src/design { Airflows, Nodes }
import /src/samples { flat, flat_bottom_up, house }
import ./helpers {
  Team, admin, decoded, headlines, new_member, new_team, refusal_in, set_role, with_server,
}

with scenarios

// The first has two revisions, and is approved in full. The second is new, with a tolerance of 5.
// They share a reviewer, and the second's engineer is one of the first's too.
fn two_projects() -> (Team, Team) {
  (a, b) = (new_team("a"), new_team("b", tolerance: 5))
  set_role(a.path, "b-engineer", "engineer")
  set_role(b.path, "a-reviewer", "reviewer")
  expect a.submit(flat(30, vent: 25), 0).status() == 201
  expect a.submit(flat(30), 1).status() == 201
  a.approve_all(flat_bottom_up, 2)
  (a, Team { ..b, reviewer: a.reviewer })
}

// What a copy saves.

test "a copy has the source's nodes and airflows, and nothing else of it" {
  with_server(() => {
    (a, b) = two_projects()
    (reads, members) = (a.every_read(), admin().get(b.path).json_at("members"))
    reply = b.copy_from(a.id(), 2, based_on: 0)
    expect reply.status() == 201 and reply.body == `{"revision":1,"withdrawn":[],"imbalances":[]}`

    saved = b.reviewer.get("{b.path}/revisions/1")
    expect saved.text_at("by") == "b-engineer" and saved.json_at("tolerance") == "5.00"
    expect decoded<Nodes>(saved, "nodes") == flat(30).nodes
    expect decoded<Airflows>(saved, "airflows") == flat(30).airflows
    expect admin().get(b.path).json_at("members") == members
    expect b.standing() == [] and headlines(b.notices()) == []
    expect b.reviewer.get("{b.path}/decisions").int_at("items.size") == 0

    b.approve_all(["room:bedroom"], 1)
    expect a.every_read() == reads
  })
}

test "a copy's imbalances go by its own project's tolerance" {
  with_server(() => {
    (a, b) = two_projects()
    reply = b.copy_from(a.id(), 1, based_on: 0)
    expect reply.status() == 201 and reply.json_at("imbalances") == "[]"
  })
}

test "going back to an earlier design withdraws approvals, and going forward restores none" {
  with_server(() => {
    (a, _) = two_projects()
    back = a.copy_from(a.id(), 1, based_on: 2)
    expect back.status() == 201 and back.int_at("revision") == 3
    expect back.json_at("withdrawn") == `["room:bathroom","system"]`
    expect back.json_at("imbalances")
      == `[{"node":"bathroom","air_in":30.00,"air_out":25.00,"difference":5.00}]`
    expect headlines(a.notices()) == ["1 stop room:bathroom 2"]

    forward = a.copy_from(a.id(), 2, based_on: 3)
    expect forward.status() == 201
    expect forward.body == `{"revision":4,"withdrawn":[],"imbalances":[]}`
    expect a.standing() == ["branch:main", "room:bedroom"]
  })
}

test "a copy of the latest design makes no revision, and an outdated one is refused" {
  with_server(() => {
    (a, _) = two_projects()
    same = a.copy_from(a.id(), 2, based_on: 2)
    expect same.status() == 200 and same.int_at("revision") == 2 and a.standing().size == 4
    for revision in [2, 9] {
      expect refusal_in(a.copy_from(a.id(), revision, based_on: 1)) == "409 outdated_revision"
    }
  })
}

test "a copy of revision 0 empties the design, and stops everything" {
  with_server(() => {
    (a, _) = two_projects()
    expect a.copy_from(a.id(), 0, based_on: 2).int_at("withdrawn.size") == 4
    saved = a.reviewer.get("{a.path}/revisions/3")
    expect saved.json_at("nodes") == `{}` and saved.json_at("airflows") == `{}`
    expect a.standing() == []
    expect headlines(a.notices())
      == ["1 stop branch:main 2", "2 stop room:bathroom 2", "3 stop room:bedroom 2"]
  })
}

test "a later revision of a copy or its source leaves the other alone" {
  with_server(() => {
    (a, b) = two_projects()
    _ = b.copy_from(a.id(), 2, based_on: 0)
    b.approve_all(["room:bedroom"], 1)
    reads_of_b = b.every_read()
    expect a.submit(flat(40), 2).status() == 201
    kill()
    start([])
    expect b.every_read() == reads_of_b and b.standing() == ["room:bedroom"]

    reads_of_a = a.every_read()
    expect b.submit(flat(50), 1).status() == 201
    expect a.every_read() == reads_of_a
  })
}

test "when copies and a revision start from the same one, only one is saved" {
  with_server(() => {
    (a, b) = two_projects()
    statuses = simulate(only: [], () => tasks.map_index(3, i => {
      reply = if i == 0 { b.submit(house(), 0) } else { b.copy_from(a.id(), i, based_on: 0) }
      reply.status()
    }))

    expect statuses.sorted() == [201, 409, 409]
    saved = decoded<Airflows>(b.reviewer.get("{b.path}/revisions/1"), "airflows")
    for i, design in [house(), flat(30, vent: 25), flat(30)] {
      expect (saved == design.airflows) == (statuses[i] == 201)
    }
  })
}

// Who may copy, and what.

test "only a project's engineers copy into it, and only a revision that exists" {
  with_server(() => {
    (a, b) = two_projects()
    for based_on in [0, 7] {
      expect Team { ..b, engineer: a.engineer }.copy_from(a.id(), 2, based_on).status() == 404
      for other in [b.reviewer, b.installer, admin()] {
        expect refusal_in(Team { ..b, engineer: other }.copy_from(a.id(), 2, based_on))
          == "403 wrong_role"
      }
    }

    for revision in [3, -1, Int.max_value()] {
      expect b.copy_from(a.id(), revision, based_on: 0).status() == 404
    }

    for size in [0, 9, 60_000] {
      expect b.copy_from("x".repeat(size), 0, based_on: 0).status() == 404
    }

    expect b.engineer.get(b.path).int_at("revision") == 0
  })
}

test "a copy with a missing or malformed field gets 400, whoever sends it" {
  with_server(() => {
    (a, b) = two_projects()
    for body in [
      `{"based_on":0,"revision":2}`,
      `{"project":"A","revision":2}`,
      `{"based_on":0,"project":"A"}`,
      `{"based_on":0,"project":1,"revision":2}`,
      `{"based_on":0,"project":"A","revision":1.5}`,
      `{"based_on":0,"project":"A","revision":18446744073709551616}`,
    ] {
      for person in [b.engineer, b.reviewer, a.engineer] {
        expect person.post("{b.path}/copies", body.replace("A", a.id())).status() == 400
      }
    }

    expect b.engineer.get(b.path).int_at("revision") == 0
  })
}

test "only someone who may read a revision copies it" {
  with_server(() => {
    (a, b) = two_projects()
    set_role(a.path, "b-engineer", "installer")
    for revision in [2, 9] {
      expect refusal_in(b.copy_from(a.id(), revision, based_on: 0)) == "403 wrong_role"
    }

    expect refusal_in(b.copy_from(a.id(), 2, based_on: 1)) == "409 outdated_revision"

    expect admin().delete("{a.path}/members/b-engineer").status() == 204
    hidden = b.copy_from(a.id(), 2, based_on: 0)
    expect hidden.status() == 404 and hidden.body == b.copy_from("none", 2, based_on: 0).body

    set_role(a.path, "b-engineer", "reviewer")
    expect b.copy_from(a.id(), 2, based_on: 0).status() == 201
  })
}

test "a repeated copy gets its first reply only while its caller's roles are the same" {
  with_server(() => {
    (a, b) = two_projects()
    retrying = Team { ..b, engineer: b.engineer.with_header("idempotency-key", "k") }
    for _ in 0..2 {
      expect retrying.copy_from(a.id(), 2, based_on: 0).status() == 201
    }

    set_role(a.path, "b-engineer", "installer")
    expect refusal_in(retrying.copy_from(a.id(), 2, based_on: 0)) == "409 already_done"
    set_role(b.path, "b-engineer", "installer")
    expect refusal_in(retrying.copy_from(a.id(), 2, based_on: 0)) == "403 wrong_role"
  })
}

// Whose work a copy is.

test "nobody approves a copy of their own work, or a copy of that" {
  with_server(() => {
    ((a, b), c) = (two_projects(), new_team("c"))
    set_role(b.path, "c-engineer", "reviewer")
    expect b.copy_from(a.id(), 2, based_on: 0).status() == 201
    expect b.submit(flat(30, vent: 31), 1).status() == 201
    kill()
    start([])
    expect c.copy_from(b.id(), 2, based_on: 0).status() == 201

    for (team, revision) in [(b, 2), (c, 1)] {
      for (name, author) in [("a-engineer", a.engineer), ("b-engineer", b.engineer)] {
        set_role(team.path, name, "reviewer")
        expect refusal_in(Team { ..team, reviewer: author }.approve("room:bedroom", revision))
          == "403 own_work"
      }

      team.approve_all(["room:bedroom"], revision)
    }
  })
}

test "a copy is the work of those who saved its source or an earlier revision, and no later one" {
  with_server(() => {
    (a, b) = two_projects()
    later = Team { ..a, engineer: new_member(a.path, "cy", "engineer") }
    expect later.submit(flat(30, vent: 31), 2).status() == 201
    revision = each(2, 3)
    expect b.copy_from(a.id(), revision, based_on: 0).status() == 201

    for name in ["a-engineer", "cy"] { set_role(b.path, name, "reviewer") }
    expect refusal_in(Team { ..b, reviewer: a.engineer }.approve("room:bedroom", 1))
      == "403 own_work"
    expect Team { ..b, reviewer: later.engineer }.approve("room:bedroom", 1).status()
      == if revision == 2 { 201 } else { 403 }
  })
}

test "only a copy that makes a revision adds authors, and their unaffected approvals stand" {
  with_server(() => {
    (a, b) = two_projects()
    set_role(b.path, "a-engineer", "reviewer")
    author = Team { ..b, reviewer: a.engineer }
    expect b.submit(flat(30), 0).status() == 201
    expect b.copy_from(a.id(), 2, based_on: 1).status() == 200
    author.approve_all(["room:bedroom", "room:bathroom"], 1)

    expect b.copy_from(a.id(), 1, based_on: 1).json_at("withdrawn") == `["room:bathroom"]`
    expect b.standing() == ["room:bedroom"]
    expect refusal_in(author.approve("room:bathroom", 2)) == "403 own_work"
  })
}
