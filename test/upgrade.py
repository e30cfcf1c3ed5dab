#!/usr/bin/env python3
"""Starts the built server on data that was saved before there were notices or copies.

before-notices.zip is the data folder of commit ff2336a, without its reserved space. README.md's flat
was approved in full, its bathroom was renamed to wc, and it was approved in full again.
"""
import json
import os
import subprocess
import urllib.error
import urllib.request
import zipfile

ADMIN = "a-long-enough-administrator-token"


def start():
    server = subprocess.Popen(
        [os.environ["PROGRAM"]], env={**os.environ, "ADMIN_TOKEN": ADMIN}, stdout=subprocess.PIPE
    )
    assert server.stdout.readline().startswith(b"ready")
    return server


def call(token, path, body=None, method=None):
    request = urllib.request.Request(
        os.environ["URL"] + path,
        method=method,
        data=body,
        headers={"authorization": f"Bearer {token}", "content-type": "application/json"},
    )
    return json.loads(urllib.request.urlopen(request, timeout=60).read() or "null")


os.umask(0o077)
zipfile.ZipFile(os.path.join(os.path.dirname(__file__), "before-notices.zip")).extractall()
server = start()
try:
    project = "/projects/" + call(ADMIN, "/projects")["items"][0]["id"]
    ivy = call(ADMIN, "/users/ivy/token", b"")["token"]
    decisions = call(ADMIN, f"{project}/decisions")["items"]
    times = {(each["verdict"], each["piece"]): each["at"] for each in decisions}
    notices = call(ivy, f"{project}/notices")["items"]
    assert [(n["number"], n["kind"], n["piece"], n["approved_on"], n["at"]) for n in notices] == [
        (1, "stop", "branch:main", 1, times["withdrawn", "branch:main"]),
        (2, "stop", "room:bathroom", 1, times["withdrawn", "room:bathroom"]),
        (3, "stop", "room:bedroom", 1, times["withdrawn", "room:bedroom"]),
        (4, "resume", "room:bedroom", 2, times["approved", "room:bedroom"]),
        (5, "resume", "branch:main", 2, times["approved", "branch:main"]),
        (6, "removed", "room:bathroom", 1, times["approved", "system"]),
    ]
    assert [each["input"] for each in notices[3]["changes"]] == ["airflow:door"]
    assert notices[5]["nodes"] == {"bathroom": {"kind": "room", "note": "no window"}}
    assert len(call(ADMIN, f"{project}/changes?piece=room:bathroom")["changes"]) == 3

    assert call(ivy, f"{project}/acknowledgements", b'{"through": 4}') == {"through": 4}
    marks = call(ADMIN, f"{project}/acknowledgements")["items"]
    assert [(each["name"], each["through"], each["unread"]) for each in marks] == [("ivy", 4, 2)]

    server.kill()
    server.wait()
    server = start()
    assert call(ivy, f"{project}/notices")["items"] == notices
    assert call(ADMIN, f"{project}/acknowledgements")["items"] == marks

    # An old revision can be copied, and is still its author's work.
    source = call(ADMIN, f"{project}/revisions/1")
    other = "/projects/" + call(ADMIN, "/projects", b'{"name": "Next door", "tolerance": 5}')["id"]
    bob = call(ADMIN, "/users", b'{"name": "bob"}')["token"]
    author = call(ADMIN, f"/users/{source['by']}/token", b"")["token"]
    call(ADMIN, f"{project}/members/bob", b'{"role": "reviewer"}', "PUT")
    call(ADMIN, f"{other}/members/bob", b'{"role": "engineer"}', "PUT")
    call(ADMIN, f"{other}/members/{source['by']}", b'{"role": "reviewer"}', "PUT")
    named = {"based_on": 0, "project": project.split("/")[-1], "revision": 1}
    call(bob, f"{other}/copies", json.dumps(named).encode())
    saved = call(bob, f"{other}/revisions/1")
    assert (saved["nodes"], saved["airflows"]) == (source["nodes"], source["airflows"])
    try:
        call(author, f"{other}/approvals", b'{"piece": "room:bedroom", "revision": 1}')
        raise AssertionError("an author approved a copy of their work")
    except urllib.error.HTTPError as refusal:
        assert json.load(refusal)["error"] == "own_work"
finally:
    server.kill()
