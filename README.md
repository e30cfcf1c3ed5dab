# Duct design approval service

This is an HTTP service for reviewing a building's ventilation ducts before they're installed.
Engineers submit a design, reviewers approve it piece by piece from the rooms up, and installers read
what has been approved. Nothing is approved unless its air balances, and a change withdraws the
approvals that depended on it. Reviewers can ask what changed, and installers get notices of when to
stop work and when to resume.

## Running it

Build the service, and start it with a secret token for its administrator.

```sh
stet build
export ADMIN_TOKEN=$(od -An -N24 -tx1 /dev/urandom | tr -d ' \n')
tmp/main 2>service.log &
```

It prints "ready" once it's listening on `HOST`:`PORT` (127.0.0.1:8080), and keeps its data in the
folder `DATA` (data). `ADMIN_TOKEN` has to be 16 to 2,048 bytes of UTF-8, with no control character,
such as a newline, and no space at either end. Otherwise the service says why in its log, and exits
with 2 before it touches any data.

## From a design to the building site

This example needs bash, curl 7.82 or later, and Python. Run it in the same shell, on a service that
has no data yet. Each block of commands is followed by what it prints, though your times will differ.

The administrator adds an engineer, a reviewer and an installer to a project, in which air in and air
out may differ by 0.5 litres per second. This step prints nothing.

```sh
api() {  # The arguments are a token, a method, a path and any body.
  curl -s --retry 5 --retry-connrefused -X "$2" "127.0.0.1:${PORT:-8080}$3" \
    -H "Authorization: Bearer $1" ${4:+--json "$4"} | awk 1
}
field() { python3 -c "import json, sys; print(json.load(sys.stdin)['$1'])"; }

ann=$(api $ADMIN_TOKEN POST /users '{"name": "ann"}' | field token)
rita=$(api $ADMIN_TOKEN POST /users '{"name": "rita"}' | field token)
ivy=$(api $ADMIN_TOKEN POST /users '{"name": "ivy"}' | field token)
p=/projects/$(api $ADMIN_TOKEN POST /projects '{"name": "Flat", "tolerance": 0.5}' | field id)
api $ADMIN_TOKEN PUT $p/members/ann '{"role": "engineer"}'
api $ADMIN_TOKEN PUT $p/members/rita '{"role": "reviewer"}'
api $ADMIN_TOKEN PUT $p/members/ivy '{"role": "installer"}'
```

Ann submits a flat. A fan blows 30 L/s into the bedroom, and that air passes under a door to the
bathroom, but she has the vent draw out only 25. The draft is saved, with a warning.

```sh
flat() {  # The arguments are the revision that this one is based on, and the vent's flow.
  echo '{
    "based_on": '$1',
    "nodes": {
      "fan": {"kind": "fan", "branch": "main"},
      "bedroom": {"kind": "room"},
      "bathroom": {"kind": "room", "note": "no window"}
    },
    "airflows": {
      "intake": {"kind": "supply", "from": "outdoors", "to": "fan", "flow": 30},
      "grille": {"kind": "supply", "from": "fan", "to": "bedroom", "flow": 30},
      "door": {"kind": "transfer", "from": "bedroom", "to": "bathroom", "flow": 30},
      "vent": {"kind": "extract", "from": "bathroom", "to": "outdoors", "flow": '$2'}
    }}'
}

api $ann POST $p/revisions "$(flat 0 25)"
```
```text
{"revision":1,"withdrawn":[],"imbalances":[{"node":"bathroom","air_in":30.00,"air_out":25.00,"difference":5.00}]}
```

Rita approves the bedroom. The bathroom is refused with 409, which says where the air is out and by
how much.

```sh
api $rita POST $p/approvals '{"piece": "room:bedroom", "revision": 1}'
api $rita POST $p/approvals '{"piece": "room:bathroom", "revision": 1}'
```
```text
{"number":1,"piece":"room:bedroom","verdict":"approved","revision":1,"by":"rita","at":"2027-01-07T10:32:07.437Z"}
{"error":"unbalanced","message":"air in doesn't match air out","tolerance":0.50,"imbalances":[{"node":"bathroom","air_in":30.00,"air_out":25.00,"difference":5.00}]}
```

Ann mends the vent. The bedroom doesn't depend on it, so that approval stands, and Rita approves the
rest: the bathroom, the fan's branch and then the whole system.

```sh
api $ann POST $p/revisions "$(flat 1 30)"
api $rita POST $p/approvals '{"piece": "room:bathroom", "revision": 2}'
api $rita POST $p/approvals '{"piece": "branch:main", "revision": 2}'
api $rita POST $p/approvals '{"piece": "system", "revision": 2}'
```
```text
{"revision":2,"withdrawn":[],"imbalances":[]}
{"number":2,"piece":"room:bathroom","verdict":"approved","revision":2,"by":"rita","at":"2027-01-07T10:32:07.467Z"}
{"number":3,"piece":"branch:main","verdict":"approved","revision":2,"by":"rita","at":"2027-01-07T10:32:07.476Z"}
{"number":4,"piece":"system","verdict":"approved","revision":2,"by":"rita","at":"2027-01-07T10:32:07.487Z"}
```

Ivy, the installer, reads the approvals and the part of the design that they cover, which is now all
of it.

```sh
api $ivy GET $p/approved
```
```text
{"approvals":{"room:bedroom":{"by":"rita","revision":1,"at":"2027-01-07T10:32:07.437Z"},"room:bathroom":{"by":"rita","revision":2,"at":"2027-01-07T10:32:07.467Z"},"branch:main":{"by":"rita","revision":2,"at":"2027-01-07T10:32:07.476Z"},"system":{"by":"rita","revision":2,"at":"2027-01-07T10:32:07.487Z"}},"nodes":{"bathroom":{"kind":"room","note":"no window"},"bedroom":{"kind":"room"},"fan":{"kind":"fan","branch":"main"}},"airflows":{"door":{"kind":"transfer","from":"bedroom","to":"bathroom","flow":30.00},"grille":{"kind":"supply","from":"fan","to":"bedroom","flow":30.00},"intake":{"kind":"supply","from":"outdoors","to":"fan","flow":30.00},"vent":{"kind":"extract","from":"bathroom","to":"outdoors","flow":30.00}}}
```

Later, Ann changes the vent again. That withdraws the approvals of the bathroom and the system. Ivy
gets a `stop` notice for the bathroom, which shows it as it was approved, and nothing of the new draft.

```sh
api $ann POST $p/revisions "$(flat 2 30.4)"
api $ivy GET $p/notices
```
```text
{"revision":3,"withdrawn":["room:bathroom","system"],"imbalances":[]}
{"items":[{"number":1,"kind":"stop","piece":"room:bathroom","at":"2027-01-07T10:32:07.509Z","approved_on":2,"nodes":{"bathroom":{"kind":"room","note":"no window"}},"airflows":{"door":{"kind":"transfer","from":"bedroom","to":"bathroom","flow":30.00},"vent":{"kind":"extract","from":"bathroom","to":"outdoors","flow":30.00}}}],"next":null}
```

Ivy will get a `resume` notice once Rita approves the bathroom again. When you've finished, stop the
service.

```sh
kill $!
```

## Designs

A node is a `room`, a `junction` or a `fan`, and each junction and fan names its `branch`. An airflow
runs from one node to another, or from or to `outdoors`. Flows and the tolerance are in litres per
second, from 0 to 1,000,000, with up to two decimals.

| Airflow | From | To |
|-|-|-|
| `supply` | outdoors, a junction or a fan | a room, a junction or a fan |
| `extract` | a room, a junction or a fan | outdoors, a junction or a fan |
| `transfer` | a room | another room |

Supply may turn into extract, as at a bypass, and extract into supply, where air is recirculated. But
a duct can't be `extract` if it takes supply air on to a junction or fan that supplies rooms and
extracts from none. Nor can it be `supply` in the same place in a run of extract.

| Piece | Its own inputs, besides the tolerance | What it builds on |
|-|-|-|
| `room:NAME` | the room, and the airflows into and out of it | nothing |
| `branch:NAME` | its junctions and fans, and the airflows into and out of them | each room or branch that it supplies or extracts from |
| `system` | the whole design | every room and branch |

A piece *covers* itself and all that it builds on, however indirectly. A design may have 5,000 nodes
and 10,000 airflows, in a request of up to 8 MiB. Names may take 64 bytes, a `note` 200, and a
decision's `comment` 2,000.

## Routes

Each needs `Authorization: Bearer TOKEN`, apart from `GET /healthz`. Here `…` is `/projects/:id`.

| Route | Who | Body, or reply |
|-|-|-|
| `POST /users` | administrator | `{name}`. The reply has their token, which is shown only once |
| `POST`, `DELETE /users/:name/token` | administrator | Replaces or revokes it |
| `POST /projects` | administrator | `{name, tolerance}` |
| `PUT`, `DELETE …/members/:name` | administrator | `{role}`, which is `engineer`, `reviewer` or `installer` |
| `PUT …/tolerance` | administrator | `{tolerance}` |
| `POST …/revisions` | engineer | `{based_on, nodes, airflows}`, the whole design. The reply has its `revision`, what was `withdrawn`, and its `imbalances` |
| `POST …/copies` | engineer | `{based_on, project, revision}`. It saves the nodes and airflows of that project's revision, and replies as `POST …/revisions` does |
| `POST …/approvals` | reviewer | `{piece, revision}`, and an optional `comment` |
| `POST …/rejections` | reviewer | `{piece, revision, comment}`. The comment can't be only white space, as Unicode defines it |
| `GET …/pieces` | engineer, reviewer | Each piece's `approval`, `rejection` and what it builds on, and all imbalances |
| `GET …/revisions`, `…/revisions/:number` | engineer, reviewer | Who saved each and when, or one whole design |
| `GET …/decisions` | engineer, reviewer | Every approval, rejection and withdrawal, oldest first |
| `GET …/changes?piece=PIECE` | engineer, reviewer | `{piece, approved_on, revision, changes}`, or 404 `never_approved` |
| `GET …/acknowledgements` | engineer, reviewer | Each present installer's `{name, through, at, unread}`, by name |
| `POST …/acknowledgements` | installer | `{through}`, a notice's number, or it gets 404 `no_such_notice`. It raises their mark, and never lowers it. The reply has the mark |
| `GET …/notices` | any member | The notices, oldest first. With `?unread=true`, just those after the caller's mark |
| `GET /projects`, `GET …` | any member | Their projects, or one with its tolerance and members. All but installers get its latest `revision` |
| `GET …/approved` | any member | The standing approvals, with their nodes and airflows |

The administrator may read everything. A list has `items` and `next`, and takes `?from=NEXT&limit=N`,
where N is from 1 to 200, and is 50 if it's left out. A write may have an `idempotency-key` header,
which makes it safe to retry.

An approval is refused with the first of these that applies: 403 `wrong_role`, 403 `own_work`,
409 `outdated_revision`, 404 `no_such_piece`, 409 `already_approved`, 422 `invalid_design`,
409 `unbalanced` and 409 `waiting_for_approvals`. A design whose parts don't fit together gets 422,
with its `faults`.

A piece's `rejection` is the `{by, revision, at, comment}` of its newest one, or null if it has none or
has been approved since. No revision clears it, even if the piece goes and comes back. A piece that
was only withdrawn along with a rejected one doesn't get it.

## Copies

A copy's `project` is an id, which may be this project's own, to go back to an earlier design. Notes
are copied, but no tolerance, member, approval, decision, notice or mark is. A well-formed request is
refused with the first of these that applies:

1. 404 for an outsider of this project, or 403 `wrong_role` for anyone else but its engineers.
2. 409 `outdated_revision`.
3. The refusal that the caller would get from reading the source revision.

A copy is listed as by its caller, but it's also the work of all who were the source's authors as of
that revision. They get 403 `own_work` for any approval in this project, or in one that copies it.

## Changes and notices

`…/changes` compares the revision that a piece was last approved on with the latest. Each side has the
tolerance, the nodes that the piece covers there, and their airflows. A change is
`{input, before, after}`, sorted by `input`, which is `airflow:NAME`, `node:NAME` or `tolerance`. The
values are whole, or null where that side lacks the input.

Rooms and branches get notices, numbered from 1 in each project. One request's are sorted by `piece`.

| `kind` | When |
|-|-|
| `stop` | The piece's approval is withdrawn, for any cause |
| `resume` | A piece that was approved before is approved again |
| `removed` | The system is approved without a piece whose latest notice is `stop` |

A notice is `{number, kind, piece, at, approved_on, nodes, airflows}`, with the piece's own nodes and
airflows as they were in its newest approval at that time. A `resume` also has the `changes` to those
and to the tolerance since the approval before. A page ends early once it has 5,000 nodes, airflows
and changes, so go by `next`.

## Limits

- The tolerance is for each node, so differences within it can add up. At 0.5, twenty junctions in a
  row can deliver 10 L/s from an intake of 0.
- There's no quota. One engineer can fill the disk, and then every project's writes get 507.
- Timing can show an installer roughly how large a draft is.
- A duct's kind is trusted where supply and extract meet, and a wrong one there can leave rooms out
  of what a branch covers. So a heat recovery unit is best drawn as two fans.
- A design that's sent again by hand carries no authors, even if it's then copied with no change.
- A mistaken copy bars its authors from approving in that project for good.
- Whoever may read a draft may copy it into a project where they're an engineer.
- Each copy takes as much disk as a submitted design.
- A journal that's cut short after a crash loses its last writes, with only a warning.
- A `from` that no page gave may get the first page.

## What's proved, and what's only tested

`stet prove --thorough` checks the proofs, and `stet test --thorough --scripts` runs the tests. The
rules below are numbered as in NOTES.md, and each part of one has one of three labels.

- *Proved of every route* means that it holds of whatever any route does to the stored data, trusting
  the store to keep what it's given. That doesn't say that a request is accepted, that what's saved is
  what was sent, or that the reply is true.
- *Proved of a function* means that it holds of a function that the routes call. That doesn't say that
  each route calls the right one, with the real caller and the right values, or turns its answer into
  the right JSON.
- *Only tested* means that there's no proof of it.

What the first two leave out is only tested too, mostly against a slow, simple model of the rules. The
model starts from a house, an office or nothing, and adds, removes, converts and annotates nodes and
airflows. It also copies earlier revisions, and another project's.

**1. Nothing is approved unless its air balances.**
- *Proved of every route:* Air balances, within the tolerance, at every node that a standing approval
  covers.
- *Proved of a function:* A refusal for imbalance lists every covered node that's out, and no other,
  with its true figures.

**2. Approvals build on each other.**
- *Proved of every route:* All that an approved piece builds on is approved too.
- *Proved of a function:* A piece that meets the conditions is always approved. Otherwise the refusal
  is the first that applies, from `own_work` on, in the order under Routes. `waiting_for` has just the
  unapproved pieces that it builds on directly.
- *Only tested:* A duct of the wrong kind is refused. The proofs go by each airflow's kind to say what
  a branch builds on.

**3. A change withdraws the approvals that depended on it, and no others.**
- *Proved of every route:* A new revision withdraws exactly the approvals that cover a piece whose
  inputs it changed. A rejection withdraws exactly those that cover the rejected piece. Nothing else
  withdraws one.

**4. Nobody approves their own work, or an outdated revision.**
- *Proved of every route:* Whoever saves a revision is an author of that project for good, and approves
  nothing in it from then on. Every approval is given on the latest revision.
- *Proved of a function:* A copy that makes a revision adds just these authors: its caller, whoever
  saved the source's revisions from 1 to the named one, and any authors that earlier copies brought
  into those. A design that's submitted by hand to another project is outside this rule.
- *Only tested:* A request that names an older revision is refused, and isn't taken to mean the latest.

**5. The history is complete and true.**
- *Proved of every route:* Each approval that's given or withdrawn is stored as one decision, in the
  same write, and none is stored that didn't happen. A withdrawal's `built_on` is a piece directly
  under it that was withdrawn with it. With no `built_on`, the piece itself was changed or rejected.
  Revisions and decisions are numbered without gaps, and say who really made them and when. Once
  stored, they're never changed or removed.
- *Only tested:* The data survives a crash or a full disk.

**6. Each role does only its own job.**
- *Proved of every route:* Only a project's reviewers approve or reject, and only its engineers change
  nodes and airflows. Only the administrator changes users and roles, adds a project or sets a
  tolerance. Only they and a project's engineers make a revision.
- *Proved of a function:* The check for reading, revising, deciding or acknowledging passes the roles
  that are listed under Routes, and no others.
- *Only tested:* Signing in finds the right caller, and an unusable `ADMIN_TOKEN` is refused.

**7. Installers see nothing of unapproved work, and outsiders see nothing.**
- *Proved of a function,* for each GET and its refusals:
  - An outsider of a project is refused in the same way whatever is stored, and whether or not the
    project exists.
  - Notices aside, an installer gets the same JSON whatever the unapproved work is. An approval has its
    revision's number, which does tell how many revisions came before it.
  - `…/approved` has the nodes of the approved pieces, their airflows, and no others.
  - A project's list of notices has only that project's. Each shows only its piece's own inputs, which
    are set aside when the piece is approved.
  - Someone's list of projects doesn't change with the work in one where they're an installer or an
    outsider.
  - The server has no other GET than those that src/privacy.stet lists.
- *Only tested:* A notice's inputs are taken from the approved revision, and never from a draft. The
  order and pages of notices give nothing away, and nor do headers or the replies to writes. A member's
  replies show nothing of another project, such as who its members are. The tests of what's given away
  run the same requests with and without the hidden work, and compare all that an installer or an
  outsider is sent. Nothing checks how long a reply takes.

**8. Each withdrawal has one `stop`, and each approval after it has one `resume`.**
- *Proved of every route:* A notice, and the inputs that it shows, are never changed or removed.
- *Proved of a function:* The right notices are worked out for a decision: one `stop` when a room or
  branch is withdrawn, one `resume` when it's approved again, and none the first time. They have the
  decision's time. Approving the system gives only `removed` notices.
- *Only tested:* The right pieces get a `removed`. Installers get each notice once, in order, and no
  others. Projects that are older than notices get theirs.

**9. A list of changes has every difference, and nothing else.**
- *Proved of a function:* The list has every difference between its two sides, with true values, and
  nothing else. Each side has just the inputs that are described under Changes and notices.
- *Only tested:* The right two revisions are compared, and the list is in order and has no repeats.

**10. Only an installer raises their own mark.**
- *Proved of every route:* An installer's mark only rises, to the number of a notice, and only they can
  raise it.
- *Only tested:* The unread notices and the list of marks are right.

**11. A copy has exactly what was named.**
- *Proved of a function:* After a copy that's accepted, the project's latest design has exactly the
  named revision's nodes and airflows, and the project keeps its own tolerance. The caller is an
  engineer or a reviewer of the source.
- *Only tested:* A valid copy is accepted, and the refusals come in the order under Copies.

**12. A revision or a copy leaves other projects alone.**
- *Proved of every route:* A write that revises one project changes no other project's designs, latest
  revision, authors or approvals, and nobody's role or mark.
- *Only tested:* It adds no notice or rejection to another project.

**13. No branch or system of a faulty design is approved.**
- *Proved of every route:* No branch or system gets a new approval while the latest design has a fault,
  whichever build saved it.
- *Only tested:* The faults are found, and an approval's 422 lists those that submitting gets.

**14. A rejection is shown until its piece is approved.**
- *Proved of every route:* A new rejection has a comment that isn't only white space.
- *Only tested:* `…/pieces` shows the right rejections.

**15. A refused request changes nothing.**
- *Only tested:* All of this rule is left to tests.

Paging, which refusals come before 400, the largest design and this page's example are only tested too.

## Data from an older build

A new installation can skip this section.

- The first start on data from before there were notices works them out from each project's history,
  before it prints "ready", and needs room on the disk to save them. An older build refuses the data
  after that, so take a copy first if you may have to go back.
- A build from before `…/copies` refuses the data once a design has been copied.
- The first start on data from before `…/pieces` showed rejections reads every decision once, to index
  them.
- If an earlier build saved a design that has a fault, approving its branches or its system gets 422,
  with its `faults`. An approval that such a build gave to one of them still stands, though it may
  leave rooms out. It goes only as any other does, by a change or a rejection.
