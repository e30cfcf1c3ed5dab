# Reviews

## 2027-01-07, of commit 077afad

**No bug was found.** All of this was tried on the built server, over HTTP:
- 15,000 random steps (revisions, copies, tolerances, approvals and rejections) in pairs of projects,
  against a model written for this review. Withdrawals, refusals, `…/approved`, `…/changes`, notices
  and stored designs all agreed. The model took the server's word for which designs have faults.
- Nine callers revising, copying and approving at once, through ten kills. No confirmed write was lost.
- Odd numbers, repeated and unknown fields, malformed copies, and names with NULs, colons or emoji.
- Strangers, revoked tokens, other projects' cursors, and repeats of accepted and refused writes.
- 4,999 rooms and 9,998 airflows, approved in full at about 26 ms a piece. Withdrawing all 5,001
  approvals took 0.34 s, and copying the design 0.09 s.
- Data from before notices, a second server on the same data (refused, through a link too), and each
  data file cut in half. A full disk wasn't tried.

### For the owner to decide
Each of these was seen, and could hurt a user. None breaks a rule as README.md and NOTES.md give it.

1. **Should one wrong `kind` be able to leave rooms out of a branch?** The fan of `branch:riser` sends
   30 L/s to a flat's unit, in another branch, which both supplies and extracts from a room. The room
   has 30 in and 10 out. With that duct as `supply`, the riser gets 409 `unbalanced`. As `extract`, it's
   saved with no fault, the riser is approved, and it stays approved when the room's supply goes to 90.
2. **Should a design that's sent again by hand keep its authors?** `ann` saves a design in A, and `bob`
   submits the same one to B, where `ann` is a reviewer. She can approve it. That's so even after `bob`
   copies it from A too, since that copy gets 200 and adds no author. Had he only copied it, she'd get 403.
3. **Should a mistaken copy bar a reviewer for good?** `bob` copies `ann`'s design into B, goes back to
   revision 0, and submits an unrelated design. `ann` still gets 403 `own_work` for all of B, and
   nobody can undo that. If she's its only reviewer, the administrator has to appoint another.
4. **Should the tolerance also hold for a whole branch or system?** At 0.5, a row of twenty junctions
   that delivers 10 L/s from an intake of 0 was approved, up to `system`, with no imbalance listed.
5. **May a reviewer take a draft out of its project?** A's reviewer, as an engineer of B, copies A's
   unapproved revision there. A's installer, as a reviewer of B, then reads it, and A has no record of
   that. The ticket allows it, and it could be done by hand before.
6. **Is a warning enough when the journal has been cut short?** After a kill, with `state.1` cut in half,
   the server logged that it was dropping 3,521 bytes, and started without its last 37 approvals. The
   store takes that for a write that the crash interrupted. After a clean stop, it refuses a cut journal.

README.md's other two limits weren't tried, and are the owner's to weigh too: one engineer can fill the
disk for every project, and timing can show an installer a draft's size.

## 2027-01-07, a second review, of commit e96dd73

The code is the same as above, so this looked where that review didn't. **It found one small bug,**
which loses no data and gives nothing away.

### Bug: `…/changes` can give 400 before it checks the caller's role
- **Input:** an installer or an outsider sends `GET …/changes?piece=room:50%`, with the `%` not escaped.
  `?piece=%ff` and `?piece=system&piece=system` do the same.
- **Right answer:** 403 `wrong_role` for the installer, and 404 for the outsider, as `?piece=nonsense`
  gets. NOTES.md says that this route checks the role first, "so 403 and 404 come before 400".
- **What it did:** 400 `bad_request` for both, whether or not the project exists.

### What else was tried
All on the built server, over HTTP:
- 40,000 random designs, against a model of their faults. It agreed on all, including the 1,097 with a
  mislabeled run of ducts, and the 3,584 others with circular branches.
- Twelve projects' random histories, saved by the build from before notices, and then upgraded through
  14 kills. Their changes and 6,276 notices matched those of the same requests to today's build.
  Upgrading 5,000 approvals and withdrawals took 3 s. Older builds refuse the data as README.md says.
- A chain of 2,500 branches with the longest names and notes, approved in full. Withdrawing it all took
  0.6 s beside 48 readers, and none of them saw it half done. With 256 MB of memory or less, that load
  got the write refused, with 503 or 507. Posting 79,800 `removed` notices at once took 1.9 s.
- A limit on file size, in place of a full disk. Writes got 507, reads went on, and nothing was lost.
- Flipped bits and missing files. Each gave a refused start, a 500 or the right answer. With the data
  folder replaced while in use, writes got 503.
- Eight callers sending one approval or rejection under one idempotency key, 400 times. Each was saved once.
- Odd paths, queries and cursors, and paging through 451 projects and 1,503 members. A design of over
  8 MiB gets 413 before the role is checked, which is the server library's way of holding off callers.

### For the owner to decide
Each of these was seen, and is a gap that NOTES.md or README.md names.

1. **Should a design that was saved with a fault still be approvable?** A build from before 5401923
   saved a fan whose duct to a supply junction is marked `extract`. The room beyond has 30 in and 10 out.
   Today's build approved the fan's branch, and `…/pieces` gave no sign of the fault, though submitting
   the same design gets 422. This only affects data from such a build.
2. **Should a reviewer be told of a colleague's rejection before approving?** One rejects the unapproved
   bathroom as "unsafe". `…/pieces` is the same as before, and another approves it on the same revision,
   with no warning. Only `…/decisions` shows the rejection.
3. **Is having no quota still right, now that there are copies?** 200 copies, back and forth between two
   of the largest designs, added 750 MB in 31 s. Each request is under 100 bytes.
4. **Is the timing leak small enough?** An installer's `GET …` took 0.4 ms with a draft of 4 nodes,
   0.7 ms with 100, and 10 ms with 5,000. An outsider's time didn't grow with the draft.
