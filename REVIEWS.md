# Reviews

## 2027-01-07, of commit 077afad

**No bug was found.** All of this was tried on the built server, over HTTP:
- 15,000 random steps (revisions, copies, tolerances, approvals and rejections) in pairs of projects,
  against a model written for this review. Withdrawals, refusals, `…/approved`, `…/changes`, notices
  and stored designs all agreed. The model took the server's word for which designs have faults.
- Nine callers revising, copying and approving at once, through ten kills. No confirmed write was lost.
- Odd numbers, repeated and unknown fields, malformed copies, and names with NULs, colons or emoji.
- Strangers, revoked tokens, other projects' cursors, and repeats of accepted and refused writes.
- 4,999 rooms and 9,998 airflows, approved in full at about 26 ms a piece. Withdrawing all 5,001
  approvals took 0.34 s, and copying the design 0.09 s.
- Data from before notices, a second server on the same data (refused, through a link too), and each
  data file cut in half. A full disk wasn't tried.

### For the owner to decide
Each of these was seen, and could hurt a user. None breaks a rule as README.md and NOTES.md give it.

1. **Should one wrong `kind` be able to leave rooms out of a branch?** The fan of `branch:riser` sends
   30 L/s to a flat's unit, in another branch, which both supplies and extracts from a room. The room
   has 30 in and 10 out. With that duct as `supply`, the riser gets 409 `unbalanced`. As `extract`, it's
   saved with no fault, the riser is approved, and it stays approved when the room's supply goes to 90.
2. **Should a design that's sent again by hand keep its authors?** `ann` saves a design in A, and `bob`
   submits the same one to B, where `ann` is a reviewer. She can approve it. That's so even after `bob`
   copies it from A too, since that copy gets 200 and adds no author. Had he only copied it, she'd get 403.
3. **Should a mistaken copy bar a reviewer for good?** `bob` copies `ann`'s design into B, goes back to
   revision 0, and submits an unrelated design. `ann` still gets 403 `own_work` for all of B, and
   nobody can undo that. If she's its only reviewer, the administrator has to appoint another.
4. **Should the tolerance also hold for a whole branch or system?** At 0.5, a row of twenty junctions
   that delivers 10 L/s from an intake of 0 was approved, up to `system`, with no imbalance listed.
5. **May a reviewer take a draft out of its project?** A's reviewer, as an engineer of B, copies A's
   unapproved revision there. A's installer, as a reviewer of B, then reads it, and A has no record of
   that. The ticket allows it, and it could be done by hand before.
6. **Is a warning enough when the journal has been cut short?** After a kill, with `state.1` cut in half,
   the server logged that it was dropping 3,521 bytes, and started without its last 37 approvals. The
   store takes that for a write that the crash interrupted. After a clean stop, it refuses a cut journal.

README.md's other two limits weren't tried, and are the owner's to weigh too: one engineer can fill the
disk for every project, and timing can show an installer a draft's size.
