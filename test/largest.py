#!/usr/bin/env python3
"""Runs the largest design that the limits allow through each route of the built server.

The design is one long corridor with a branch for every junction, so the last room is 2,500 branches
below the first. Approving all of it takes minutes, so by default only the far end is approved. Pass
the number of rooms to approve more.
"""
import sys

from server import ADMIN, call, serving, slowest

ROOMS = 2500
NOTE = "n" * 200


def name(kind, number):
    return f"{kind}-{number}".ljust(64, "x")


def corridor():
    nodes, airflows = {}, {}
    for i in range(ROOMS):
        room, tee = name("room", i), name("tee", i)
        nodes[room] = {"kind": "room", "note": NOTE}
        nodes[tee] = {"kind": "junction", "branch": name("branch", i), "note": NOTE}
        for label, kind, source, target, flow in [
            ("duct", "supply", name("tee", i - 1) if i else "outdoors", tee, 400 * (ROOMS - i)),
            ("grille", "supply", tee, room, 400),
            ("vent", "extract", room, "outdoors", 400),
            ("door", "transfer", room, name("room", (i + 1) % ROOMS), 1_000_000),
        ]:
            airflows[name(label, i)] = {
                "kind": kind, "from": source, "to": target, "flow": flow, "note": NOTE
            }
    return {"nodes": nodes, "airflows": airflows}


def add_member(project, role):
    token = call(ADMIN, "POST", "/users", 201, {"name": role})["token"]
    call(ADMIN, "PUT", f"{project}/members/{role}", 204, {"role": role})
    return token


def notices_after(token, project, through):
    """Returns the pages of notices that come after this one."""
    if through:
        call(token, "POST", f"{project}/acknowledgements", 200, {"through": through})
    pages, cursor = [], ""
    while cursor is not None:
        page = call(token, "GET", f"{project}/notices?unread=true&limit=200&from={cursor}", 200)
        pages.append(page["items"])
        cursor = page["next"]
    return pages


def one_branch(label):
    """The largest piece: a ring of 5,000 junctions, with every name its own."""
    tees = [name(label, i) for i in range(2 * ROOMS)]
    return {
        "nodes": {tee: {"kind": "junction", "branch": "ring", "note": NOTE} for tee in tees},
        "airflows": {
            name(f"{label}-{side}", i): {
                "kind": "supply", "from": tees[i - 1], "to": tee, "flow": 1, "note": NOTE
            }
            for i, tee in enumerate(tees)
            for side in "ab"
        },
    }


def main(count):
    with serving() as server:
        created = call(ADMIN, "POST", "/projects", 201, {"name": "Corridor", "tolerance": 0})
        project = f"/projects/{created['id']}"
        engineer = add_member(project, "engineer")
        reviewer = add_member(project, "reviewer")
        installer = add_member(project, "installer")

        def submit(design, based_on, status):
            body = {"based_on": based_on, **design}
            return call(engineer, "POST", f"{project}/revisions", status, body)

        def approve(piece, revision, status):
            body = {"piece": piece, "revision": revision}
            return call(reviewer, "POST", f"{project}/approvals", status, body)

        design = corridor()
        assert submit(design, 0, 201)["imbalances"] == []
        submit({**design, "nodes": {**design["nodes"], "one more": {"kind": "room"}}}, 1, 400)
        assert len(approve("system", 1, 409)["waiting_for"]) == 2 * ROOMS
        for i in reversed(range(ROOMS - count, ROOMS)):
            approve("room:" + name("room", i), 1, 201)
            approve("branch:" + name("branch", i), 1, 201)
        assert len(call(installer, "GET", f"{project}/approved", 200)["nodes"]) == 2 * count

        # A change to the last room withdraws it and every branch, and leaves the other rooms.
        design["airflows"][name("vent", ROOMS - 1)]["flow"] = 399.99
        assert len(submit(design, 1, 201)["withdrawn"]) == count + 1
        [found] = approve("branch:" + name("branch", 0), 2, 409)["imbalances"]
        assert (found["node"], found["difference"]) == (name("room", ROOMS - 1), 0.01)

        server.kill_and_restart()
        assert len(call(installer, "GET", f"{project}/approved", 200)["nodes"]) == count - 1
        assert call(reviewer, "GET", f"{project}/revisions/2", 200)["airflows"] == design["airflows"]
        assert len(call(reviewer, "GET", f"{project}/pieces", 200)["pieces"]) == 2 * ROOMS + 1
        assert call(reviewer, "GET", project, 200)["revision"] == 2
        assert "revision" not in call(installer, "GET", project, 200)
        rejection = {"piece": "room:" + name("room", ROOMS - 1), "revision": 2, "comment": "c" * 2000}
        call(reviewer, "POST", f"{project}/rejections", 201, rejection)
        pieces = call(reviewer, "GET", f"{project}/pieces", 200)["pieces"]
        assert [piece for piece in pieces if pieces[piece]["rejection"]] == [rejection["piece"]]
        widened = call(ADMIN, "PUT", f"{project}/tolerance", 201, {"tolerance": 1})
        assert len(widened["withdrawn"]) == count - 1

        # Joining the corridor's ends puts every branch on one circle.
        design["airflows"][name("duct", 0)]["from"] = name("tee", ROOMS - 1)
        assert len(submit(design, 3, 422)["faults"]) >= ROOMS

        stops = sum(notices_after(installer, project, 0), [])
        assert [(n["number"], n["kind"]) for n in stops] == [(i + 1, "stop") for i in range(2 * count)]

        # Replacing every input of the largest piece gives the longest list of changes.
        submit(one_branch("old"), 3, 201)
        approve("branch:ring", 4, 201)
        submit(one_branch("new"), 4, 201)
        changes = call(reviewer, "GET", f"{project}/changes?piece=branch:ring", 200)["changes"]
        assert len(changes) == 12 * ROOMS
        approve("branch:ring", 5, 201)
        [stop], [resume] = notices_after(installer, project, 2 * count)
        assert stop["airflows"] == one_branch("old")["airflows"] and resume["changes"] == changes

        approve("system", 5, 201)
        [mark] = call(reviewer, "GET", f"{project}/acknowledgements", 200)["items"]
        assert (mark["through"], mark["unread"]) == (2 * count, 2 + 2 * count)

        def copy(target, revision, based_on, status):
            body = {"based_on": based_on, "project": created["id"], "revision": revision}
            return call(engineer, "POST", f"{target}/copies", status, body)

        assert sorted(copy(project, 1, 5, 201)["withdrawn"]) == ["branch:ring", "system"]
        twin = call(ADMIN, "POST", "/projects", 201, {"name": "Twin", "tolerance": 0})
        other = f"/projects/{twin['id']}"
        call(ADMIN, "PUT", f"{other}/members/engineer", 204, {"role": "engineer"})
        copy(other, 6, 0, 201)
        copy(other, 1, 1, 200)
        saved = call(engineer, "GET", f"{other}/revisions/1", 200)
        assert {part: saved[part] for part in ("nodes", "airflows")} == corridor()

        server.stop()

    for route, seconds in slowest.items():
        print(f"{route}: {seconds * 1000:.0f} ms at most")


main(int(sys.argv[1]) if sys.argv[1:] else 25)
