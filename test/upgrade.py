#!/usr/bin/env python3
"""Starts the built server on data that earlier builds saved.

Each zip is a data folder, without its reserved space.
"""
import contextlib
import json
import os
import shutil
import subprocess
import urllib.error
import urllib.request
import zipfile

ADMIN = "a-long-enough-administrator-token"


def start():
    server = subprocess.Popen(
        [os.environ["PROGRAM"]], env={**os.environ, "ADMIN_TOKEN": ADMIN}, stdout=subprocess.PIPE
    )
    assert server.stdout.readline().startswith(b"ready")
    return server


@contextlib.contextmanager
def serving(archive):
    """Runs the server on this data, and gives a function that kills it and starts it again."""
    zipfile.ZipFile(os.path.join(os.path.dirname(__file__), archive)).extractall()
    server = start()

    def restart():
        nonlocal server
        server.kill()
        server.wait()
        server = start()

    try:
        yield restart
    finally:
        server.kill()
        server.wait()
        shutil.rmtree("data")


def call(token, path, body=None, method=None):
    request = urllib.request.Request(
        os.environ["URL"] + path,
        method=method,
        data=body,
        headers={"authorization": f"Bearer {token}", "content-type": "application/json"},
    )
    return json.loads(urllib.request.urlopen(request, timeout=60).read() or "null")


def post(token, path, **body):
    return call(token, path, json.dumps(body).encode())


def refused(token, path, **body):
    """Returns the status and the body of the refusal."""
    try:
        reply = post(token, path, **body)
    except urllib.error.HTTPError as refusal:
        return refusal.status, json.load(refusal)
    raise AssertionError(f"{body} was accepted: {reply}")


def project_named(name):
    [found] = [each for each in call(ADMIN, "/projects")["items"] if each["name"] == name]
    return f"/projects/{found['id']}"


os.umask(0o077)

# Commit ff2336a had no notices or copies. README.md's flat was approved in full, its bathroom was
# renamed to wc, and it was approved in full again.
with serving("before-notices.zip") as restart:
    project = "/projects/" + call(ADMIN, "/projects")["items"][0]["id"]
    ivy = call(ADMIN, "/users/ivy/token", b"")["token"]
    decisions = call(ADMIN, f"{project}/decisions")["items"]
    times = {(each["verdict"], each["piece"]): each["at"] for each in decisions}
    notices = call(ivy, f"{project}/notices")["items"]
    assert [(n["number"], n["kind"], n["piece"], n["approved_on"], n["at"]) for n in notices] == [
        (1, "stop", "branch:main", 1, times["withdrawn", "branch:main"]),
        (2, "stop", "room:bathroom", 1, times["withdrawn", "room:bathroom"]),
        (3, "stop", "room:bedroom", 1, times["withdrawn", "room:bedroom"]),
        (4, "resume", "room:bedroom", 2, times["approved", "room:bedroom"]),
        (5, "resume", "branch:main", 2, times["approved", "branch:main"]),
        (6, "removed", "room:bathroom", 1, times["approved", "system"]),
    ]
    assert [each["input"] for each in notices[3]["changes"]] == ["airflow:door"]
    assert notices[5]["nodes"] == {"bathroom": {"kind": "room", "note": "no window"}}
    assert len(call(ADMIN, f"{project}/changes?piece=room:bathroom")["changes"]) == 3

    assert call(ivy, f"{project}/acknowledgements", b'{"through": 4}') == {"through": 4}
    marks = call(ADMIN, f"{project}/acknowledgements")["items"]
    assert [(each["name"], each["through"], each["unread"]) for each in marks] == [("ivy", 4, 2)]

    restart()
    assert call(ivy, f"{project}/notices")["items"] == notices
    assert call(ADMIN, f"{project}/acknowledgements")["items"] == marks

    # An old revision can be copied, and is still its author's work.
    source = call(ADMIN, f"{project}/revisions/1")
    other = "/projects/" + call(ADMIN, "/projects", b'{"name": "Next door", "tolerance": 5}')["id"]
    bob = call(ADMIN, "/users", b'{"name": "bob"}')["token"]
    author = call(ADMIN, f"/users/{source['by']}/token", b"")["token"]
    call(ADMIN, f"{project}/members/bob", b'{"role": "reviewer"}', "PUT")
    call(ADMIN, f"{other}/members/bob", b'{"role": "engineer"}', "PUT")
    call(ADMIN, f"{other}/members/{source['by']}", b'{"role": "reviewer"}', "PUT")
    named = {"based_on": 0, "project": project.split("/")[-1], "revision": 1}
    call(bob, f"{other}/copies", json.dumps(named).encode())
    saved = call(bob, f"{other}/revisions/1")
    assert (saved["nodes"], saved["airflows"]) == (source["nodes"], source["airflows"])
    _, refusal = refused(author, f"{other}/approvals", piece="room:bedroom", revision=1)
    assert refusal["error"] == "own_work"

# Commit 11c1daf didn't check a duct's kind. In two projects, a fan feeds a supply junction through an
# `extract`, and the bedroom beyond has 30 in and 10 out. In one, the fan's branch was approved.
with serving("before-kinds.zip") as restart:
    project = project_named("Undecided")
    ann, rita = (post(ADMIN, f"/users/{name}/token")["token"] for name in ("ann", "rita"))
    approvals, revisions = f"{project}/approvals", f"{project}/revisions"
    design = {part: call(ann, f"{revisions}/1")[part] for part in ("nodes", "airflows")}
    status, invalid = refused(ann, revisions, based_on=1, **design)
    assert (status, invalid["error"]) == (422, "invalid_design")
    assert invalid["faults"] == [{"at": "duct", "problem": "wrong_kind"}]

    for piece in ("branch:riser", "branch:flat", "system"):
        assert refused(rita, approvals, piece=piece, revision=1) == (422, invalid)
    status, refusal = refused(rita, approvals, piece="room:bedroom", revision=1)
    assert (status, refusal["error"]) == (409, "unbalanced")
    status, refusal = refused(rita, approvals, piece="branch:none", revision=1)
    assert (status, refusal["error"]) == (404, "no_such_piece")
    assert call(rita, f"{project}/decisions")["items"] == []

    assert call(ADMIN, f"{project}/tolerance", b'{"tolerance": 20}', "PUT")["revision"] == 2
    post(rita, approvals, piece="room:bedroom", revision=2)
    assert refused(rita, approvals, piece="branch:riser", revision=2) == (422, invalid)

    design["airflows"]["duct"]["kind"] = "supply"
    assert post(ann, revisions, based_on=2, **design)["withdrawn"] == []
    assert list(call(rita, f"{project}/approved")["approvals"]) == ["room:bedroom"]
    for piece in ("branch:flat", "branch:riser", "system"):
        post(rita, approvals, piece=piece, revision=3)

    # An approval that was already given stands. It can be rejected, and then isn't given again.
    project = project_named("Approved")
    approvals = f"{project}/approvals"
    assert list(call(rita, f"{project}/approved")["approvals"]) == ["branch:riser"]
    status, refusal = refused(rita, approvals, piece="branch:riser", revision=1)
    assert (status, refusal["error"]) == (409, "already_approved")
    assert refused(rita, approvals, piece="system", revision=1) == (422, invalid)
    post(rita, f"{project}/rejections", piece="branch:riser", revision=1, comment="wrong duct")
    assert refused(rita, approvals, piece="branch:riser", revision=1) == (422, invalid)

# Commit e3e1aca didn't show rejections in the overview, and took one with no reason. In one flat, two
# reviewers rejected the bathroom. In another, both rooms were rejected with the comment " ", and then
# the bathroom was approved.
with serving("before-reasons.zip") as restart:
    for _ in range(2):
        for name, piece, number, by, comment in [
            ("Rejected twice", "room:bathroom", 2, "rob", "too loud"),
            ("No reason", "room:bedroom", 1, "rita", " "),
        ]:
            project = project_named(name)
            decision = call(ADMIN, f"{project}/decisions")["items"][number - 1]
            assert decision["comment"] == comment
            pieces = call(ADMIN, f"{project}/pieces")["pieces"]
            shown = {"by": by, "revision": 1, "at": decision["at"], "comment": comment}
            assert pieces.pop(piece)["rejection"] == shown
            assert [each["rejection"] for each in pieces.values()] == [None] * 3
        restart()
