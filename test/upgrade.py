#!/usr/bin/env python3
"""Starts the built server on data that earlier builds saved.

Each zip is a data folder, without its reserved space.
"""
import contextlib
import os
import shutil
import zipfile

from server import ADMIN, call, serving


@contextlib.contextmanager
def serving_old_data(archive):
    zipfile.ZipFile(os.path.join(os.path.dirname(__file__), archive)).extractall()
    with serving() as server:
        yield server
    shutil.rmtree("data")


def get(token, path):
    return call(token, "GET", path, 200)


def new_token(name):
    return call(ADMIN, "POST", f"/users/{name}/token", 201)["token"]


def approve(token, project, piece, revision, status):
    body = {"piece": piece, "revision": revision}
    return call(token, "POST", f"{project}/approvals", status, body)


def project_named(name):
    [found] = [each for each in get(ADMIN, "/projects")["items"] if each["name"] == name]
    return f"/projects/{found['id']}"


os.umask(0o077)

# Commit ff2336a had no notices or copies. README.md's flat was approved in full, its bathroom was
# renamed to wc, and it was approved in full again.
with serving_old_data("before-notices.zip") as server:
    project = "/projects/" + get(ADMIN, "/projects")["items"][0]["id"]
    ivy = new_token("ivy")
    decisions = get(ADMIN, f"{project}/decisions")["items"]
    times = {(each["verdict"], each["piece"]): each["at"] for each in decisions}
    notices = get(ivy, f"{project}/notices")["items"]
    assert [(n["number"], n["kind"], n["piece"], n["approved_on"], n["at"]) for n in notices] == [
        (1, "stop", "branch:main", 1, times["withdrawn", "branch:main"]),
        (2, "stop", "room:bathroom", 1, times["withdrawn", "room:bathroom"]),
        (3, "stop", "room:bedroom", 1, times["withdrawn", "room:bedroom"]),
        (4, "resume", "room:bedroom", 2, times["approved", "room:bedroom"]),
        (5, "resume", "branch:main", 2, times["approved", "branch:main"]),
        (6, "removed", "room:bathroom", 1, times["approved", "system"]),
    ]
    assert [each["input"] for each in notices[3]["changes"]] == ["airflow:door"]
    assert notices[5]["nodes"] == {"bathroom": {"kind": "room", "note": "no window"}}
    assert len(get(ADMIN, f"{project}/changes?piece=room:bathroom")["changes"]) == 3

    assert call(ivy, "POST", f"{project}/acknowledgements", 200, {"through": 4}) == {"through": 4}
    marks = get(ADMIN, f"{project}/acknowledgements")["items"]
    assert [(each["name"], each["through"], each["unread"]) for each in marks] == [("ivy", 4, 2)]

    server.kill_and_restart()
    assert get(ivy, f"{project}/notices")["items"] == notices
    assert get(ADMIN, f"{project}/acknowledgements")["items"] == marks

    # An old revision can be copied, and is still its author's work.
    source = get(ADMIN, f"{project}/revisions/1")
    created = call(ADMIN, "POST", "/projects", 201, {"name": "Next door", "tolerance": 5})
    other = f"/projects/{created['id']}"
    bob = call(ADMIN, "POST", "/users", 201, {"name": "bob"})["token"]
    author = new_token(source["by"])
    call(ADMIN, "PUT", f"{project}/members/bob", 204, {"role": "reviewer"})
    call(ADMIN, "PUT", f"{other}/members/bob", 204, {"role": "engineer"})
    call(ADMIN, "PUT", f"{other}/members/{source['by']}", 204, {"role": "reviewer"})
    named = {"based_on": 0, "project": project.split("/")[-1], "revision": 1}
    call(bob, "POST", f"{other}/copies", 201, named)
    saved = get(bob, f"{other}/revisions/1")
    assert (saved["nodes"], saved["airflows"]) == (source["nodes"], source["airflows"])
    assert approve(author, other, "room:bedroom", 1, 403)["error"] == "own_work"

# Commit 11c1daf didn't check a duct's kind. In two projects, a fan feeds a supply junction through an
# `extract`, and the bedroom beyond has 30 in and 10 out. In one, the fan's branch was approved.
with serving_old_data("before-kinds.zip"):
    project = project_named("Undecided")
    ann, rita = new_token("ann"), new_token("rita")
    revisions = f"{project}/revisions"
    design = {part: get(ann, f"{revisions}/1")[part] for part in ("nodes", "airflows")}
    invalid = call(ann, "POST", revisions, 422, {"based_on": 1, **design})
    assert invalid["error"] == "invalid_design"
    assert invalid["faults"] == [{"at": "duct", "problem": "wrong_kind"}]

    for piece in ("branch:riser", "branch:flat", "system"):
        assert approve(rita, project, piece, 1, 422) == invalid
    assert approve(rita, project, "room:bedroom", 1, 409)["error"] == "unbalanced"
    assert approve(rita, project, "branch:none", 1, 404)["error"] == "no_such_piece"
    assert get(rita, f"{project}/decisions")["items"] == []

    assert call(ADMIN, "PUT", f"{project}/tolerance", 201, {"tolerance": 20})["revision"] == 2
    approve(rita, project, "room:bedroom", 2, 201)
    assert approve(rita, project, "branch:riser", 2, 422) == invalid

    design["airflows"]["duct"]["kind"] = "supply"
    assert call(ann, "POST", revisions, 201, {"based_on": 2, **design})["withdrawn"] == []
    assert list(get(rita, f"{project}/approved")["approvals"]) == ["room:bedroom"]
    for piece in ("branch:flat", "branch:riser", "system"):
        approve(rita, project, piece, 3, 201)

    # An approval that was already given stands. It can be rejected, and then isn't given again.
    project = project_named("Approved")
    assert list(get(rita, f"{project}/approved")["approvals"]) == ["branch:riser"]
    assert approve(rita, project, "branch:riser", 1, 409)["error"] == "already_approved"
    assert approve(rita, project, "system", 1, 422) == invalid
    rejection = {"piece": "branch:riser", "revision": 1, "comment": "wrong duct"}
    call(rita, "POST", f"{project}/rejections", 201, rejection)
    assert approve(rita, project, "branch:riser", 1, 422) == invalid

# Commit e3e1aca didn't show rejections in the overview, and took one with no reason. In one flat, two
# reviewers rejected the bathroom. In another, both rooms were rejected with the comment " ", and then
# the bathroom was approved.
with serving_old_data("before-reasons.zip") as server:
    for _ in range(2):
        for name, piece, number, by, comment in [
            ("Rejected twice", "room:bathroom", 2, "rob", "too loud"),
            ("No reason", "room:bedroom", 1, "rita", " "),
        ]:
            project = project_named(name)
            decision = get(ADMIN, f"{project}/decisions")["items"][number - 1]
            assert decision["comment"] == comment
            pieces = get(ADMIN, f"{project}/pieces")["pieces"]
            shown = {"by": by, "revision": 1, "at": decision["at"], "comment": comment}
            assert pieces.pop(piece)["rejection"] == shown
            assert [each["rejection"] for each in pieces.values()] == [None] * 3
        server.kill_and_restart()
