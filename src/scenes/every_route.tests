// These tests find each route by themselves, starting from the requests that the set-up sends.
import server/access_test { Customer }
import server/request_search
import server/scenarios
import /src/design { Room }
import /src/samples { house }
import ./helpers { admin, new_member, new_team, with_server }

with scenarios

fn set_up_customer(name: Str) -> Customer {
  team = new_team(name)
  var design = house()
  design.nodes["study"] = :room(Room { note: "{name}'s study" })
  _ = team.submit(design, 0)
  _ = team.approve("room:study", 1)
  _ = team.approve("room:bedroom", 1)
  _ = team.approve("branch:east", 1)
  design.nodes["bedroom"] = :room(Room { note: "{name}'s bedroom" })
  _ = team.submit(design, 1)
  _ = team.approve("room:bedroom", 2)
  _ = team.reject("room:bedroom", 2)
  _ = team.copy_from(team.id(), 2, based_on: 2)
  _ = team.changes("branch:east")
  _ = team.acknowledge(team.installer, 1)

  leaver = new_member(team.path, "{name}-leaver", "engineer")
  Customer {
    people: [team.engineer, team.reviewer, team.installer],
    staff: [admin()],
    staff_only: [
      "/users/*", "POST /projects", "/projects/:id/members/*", "/projects/:id/tolerance",
    ],
    refused: [
      (team.engineer, "POST /projects/:id/approvals"),
      (team.engineer, "POST /projects/:id/rejections"),
      (team.engineer, "POST /projects/:id/acknowledgements"),
      (team.reviewer, "POST /projects/:id/revisions"),
      (team.reviewer, "POST /projects/:id/copies"),
      (team.reviewer, "POST /projects/:id/acknowledgements"),
      (team.installer, "GET /projects/:id/acknowledgements"),
      (
        team.installer,
        "/projects/:id/* except /projects/:id /projects/:id/approved /projects/:id/notices /projects/:id/acknowledgements",
      ),
    ],
    leavers: [(leaver, admin().new_request("DELETE", "{team.path}/members/{name}-leaver", ""))],
  }
}

test "each route keeps projects and roles apart" {
  set_time_limit(5m)

  // Trying these as the administrator would sign the test's own people out. A scene covers them.
  access_test.run(with_server, set_up_customer, [:untested("/users/:name/token")])
}

test "no sequence of requests breaks a rule, or panics" (seed: request_search.Seed) {
  request_search.run(with_server, seed, set_up_customer)
}
