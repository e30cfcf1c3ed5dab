// Rejections: what they withdraw, their reasons, and how the overview shows them.
import tasks
import server/scenarios { kill, start, wait }
import /src/samples { flat, house, room }
import ./helpers {
  Team, headlines, new_member, new_team, refusal_in, rejection_json, set_role,
  team_with_approved_flat, team_with_approved_house, with_server,
}

with scenarios

test "a rejection is recorded with its reason, and takes back what was built on the piece" {
  with_server(() => {
    team = team_with_approved_house()
    expect team.reject("branch:east", 0).text_at("error") == "outdated_revision"
    expect team.reject("branch:north", 1).text_at("error") == "no_such_piece"
    expect team.reject("branch:east", 1).int_at("number") == 9

    history = team.engineer.get("{team.path}/decisions")
    expect history.int_at("items.size") == 12
    expect history.text_at("items.8.comment") == "too noisy"
    expect team.approve("branch:trunk", 1).json_at("waiting_for") == `["branch:east"]`
    expect team.approve("branch:east", 1).status() == 201
  })
}

test "an author who becomes a reviewer can reject a piece, but can't approve it again" {
  with_server(() => {
    team = team_with_approved_flat()
    set_role(team.path, "home-engineer", "reviewer")
    author = Team { ..team, reviewer: team.engineer }
    expect author.reject("room:bathroom", 1, "too loud").status() == 201
    expect team.standing() == ["branch:main", "room:bedroom"]
    expect headlines(team.notices()) == ["1 stop room:bathroom 1"]
    expect refusal_in(author.approve("room:bathroom", 1)) == "403 own_work"
  })
}

test "a rejection whose comment is only white space is refused, as an empty one is" {
  with_server(() => {
    team = new_team()
    _ = team.submit(flat(30), 0)
    team.approve_all(["room:bedroom"], 1)
    reads = team.every_read()
    for comment in ["", " ", "\t\n", "\u{a0}", "\u{3000}"] {
      refusal = team.reject("room:bedroom", 1, comment)
      expect refusal.status() == 400 and refusal.text_at("field") == "comment"
    }

    expect team.every_read() == reads and team.standing() == ["room:bedroom"]

    expect team.reject("room:bedroom", 1, " too loud ").status() == 201
    approval = `{"piece":"room:bedroom","revision":1,"comment":" "}`
    expect team.reviewer.post("{team.path}/approvals", approval).status() == 201
    history = team.engineer.get("{team.path}/decisions")
    expect history.text_at("items.1.comment") == " too loud "
    expect history.text_at("items.3.comment") == " "
  })
}

// This is Unicode's White_Space. The characters next to those, and invisible ones, aren't in it.
const white_space = "\t\n\u{b}\u{c}\r \u{85}\u{a0}\u{1680}\u{2000}\u{2001}\u{2002}\u{2003}\u{2004}"
  + "\u{2005}\u{2006}\u{2007}\u{2008}\u{2009}\u{200a}\u{2028}\u{2029}\u{202f}\u{205f}\u{3000}"

test "a rejection's comment is kept as it was sent, if it has anything but white space" {
  with_server(() => {
    team = new_team()
    _ = team.submit(house(), 0)
    expect team.reject("system", 1, white_space).status() == 400
    for other in "x\u{0}\u{8}\u{e}\u{1f}\u{84}\u{ad}\u{180e}\u{200b}\u{2060}\u{3001}\u{feff}".chars {
      comment = "{white_space}{other}{white_space}"
      expect team.reject("system", 1, comment).text_at("comment") == comment
    }
  })
}

test "the overview shows a piece's newest rejection, until it's approved" {
  with_server(() => {
    team = new_team()
    rob = Team { ..team, reviewer: new_member(team.path, "rob", "reviewer") }
    _ = team.submit(flat(30), 0)
    expect team.rejections().is_empty()

    _ = team.reject("room:bathroom", 1, "unsafe")
    wait(1s)
    newest = rejection_json("rob", 1, "too loud", rob.reject("room:bathroom", 1, "too loud"))
    expect team.rejections() == Map.of_pairs([("room:bathroom", newest)])
    kill()
    start([])
    expect team.rejections() == Map.of_pairs([("room:bathroom", newest)])

    team.approve_all(["room:bathroom"], 1)
    expect team.rejections().is_empty()
    var without_note = flat(30)
    without_note.nodes["bathroom"] = room()
    expect team.submit(without_note, 1).json_at("withdrawn") == `["room:bathroom"]`
    expect team.rejections().is_empty()
  })
}

test "a rejection stays with its own piece and project, even if the piece goes and comes back" {
  with_server(() => {
    (team, other) = (team_with_approved_flat(), new_team("other"))
    shown = rejection_json("home-reviewer", 1, "too noisy", team.reject("room:bedroom", 1))
    expect team.standing() == ["room:bathroom"]
    expect team.rejections() == Map.of_pairs([("room:bedroom", shown)])

    expect team.copy_from(team.id(), 0, based_on: 1).status() == 201
    expect team.copy_from(team.id(), 1, based_on: 2).status() == 201
    expect team.rejections() == Map.of_pairs([("room:bedroom", shown)])

    set_role(team.path, "other-engineer", "engineer")
    expect other.copy_from(team.id(), 3, based_on: 0).status() == 201
    expect other.rejections().is_empty()
  })
}

test "when an approval and rejections race, the overview agrees with the last of them" {
  with_server(() => {
    team = new_team()
    _ = team.submit(house(), 0)
    replies = simulate(only: [], () => tasks.map_index(3, i => {
      if i == 0 { team.approve("room:study", 1) } else { team.reject("room:study", 1, "no {i}") }
    }))

    last = replies.find_max_by(reply => reply.int_at("number")) else panic("there are three")
    if last == 0 {
      expect team.rejections().is_empty()
    } else {
      shown = rejection_json("home-reviewer", 1, "no {last}", replies[last])
      expect team.rejections() == Map.of_pairs([("room:study", shown)])
    }
  })
}
