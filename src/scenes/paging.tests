// Reading a long list a page at a time.
import server/scenarios
import /src/samples { flat }
import ./helpers {
  admin, all_stopped, headlines, new_team, set_role, team_with_approved_flat,
  team_with_approved_house, with_server,
}

with scenarios

test "a list has the same items when it's read one at a time" {
  with_server(() => {
    (team, _, school) = (team_with_approved_house(), new_team("shop"), new_team("school"))
    set_role(school.path, "home-reviewer", "installer")
    for (person, path, count) in [
      (admin(), "{team.path}/revisions", 2),
      (team.reviewer, "{team.path}/decisions", 8),
      (admin(), "{school.path}/acknowledgements", 2),
      (admin(), "/projects", 3),
      (team.reviewer, "/projects", 2),
    ] {
      whole = person.get(path)
      var page = person.get("{path}?limit=1")
      for at in 0..count {
        if at > 0 {
          page = person.get("{path}?limit=1&from={page.text_at("next")}")
        }

        expect page.json_at("items") == "[{whole.json_at("items.{at}")}]"
      }

      expect page.json_at("next") == "null"
    }
  })
}

test "notices can be read one at a time, and a cursor that makes no sense gets the first page" {
  with_server(() => {
    team = team_with_approved_flat()
    _ = team.submit(flat(40), 1)
    var from: Text = each("", "junk", "-1", "9223372036854775807")
    for at, headline in all_stopped {
      page = team.installer.get("{team.path}/notices?limit=1&from={from}")
      expect headlines(page) == [headline] and (page.json_at("next") == "null") == (at == 2)
      if at < 2 { from = page.text_at("next") }
    }
  })
}
