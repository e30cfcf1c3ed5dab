# Notes

## Rules that must always hold
1. Nothing is approved unless air in matches air out, within the project's tolerance, at every
   room, junction and fan that it covers. A refusal says where, and by how much.
2. A branch is approved only while all that it serves is approved, and the system only while every
   room and branch is.
3. Changing an input withdraws every approval that depended on it, however indirectly, and no other.
4. Nobody approves their own work, even in a copy, or an outdated revision.
5. No revision or decision is ever lost or rewritten. The history has every approval and withdrawal,
   with its true cause, and none that didn't happen.
6. Only a project's engineers change its nodes and airflows, only the administrator sets its
   tolerance, and only its reviewers decide on it.
7. Installers see what's approved, what once was, and when it went, but nothing of work that was
   never approved. Outsiders see nothing. No notice names a cause, and no number, order, page or
   refusal gives more away. Installers do see the tolerance, the members and each approval's
   revision number, and timing can show a draft's size.
8. Every withdrawal of a room or branch has exactly one `stop`, and every approval of it after that
   exactly one `resume`. No notice is ever lost, changed or made up.
9. A list of changes has every difference between its two sides, with true values, and nothing else.
10. Only an installer raises their own mark, to the number of a notice. Nothing lowers it.
11. A copy has exactly the nodes and airflows of the revision that was named.
12. Copying from another project changes nothing in that project, and a later revision of either
    never changes the other's design.
13. No branch or system gets a new approval while the latest design has a fault.
14. `…/pieces` shows a piece's rejection exactly when the history has one of it with no later approval
    of it, and then shows the newest.
15. A refused request changes nothing.

## Other rules

### Designs and revisions
- A project starts at revision 0, which is empty and has nothing to approve or reject.
- A design that doesn't balance can be saved. One that's `based_on` any but the latest gets 409.
- A design or a tolerance that's the same as the latest gets 200, and makes no revision. Any other
  tolerance makes one, and withdraws every approval, even if it's wider.
- A difference of exactly the tolerance passes. A room with no airflows balances.
- Notes are inputs, since installers read them. The order of nodes and airflows isn't one.
- Ducts may form a loop within a branch. Branches that would build on each other in a circle are
  refused, since none could be approved first.
- A design that an earlier build saved with a fault can have its tolerance changed, its rooms approved
  and any piece rejected, but a copy of it gets 422.

### Decisions
- A decision has to name the project's latest revision, even if only another part has changed.
- An approval stands after its reviewer leaves the project, takes another role or becomes an author.
  Once it's withdrawn it never comes back by itself, even if the change is undone.
- A rejection withdraws the piece's approval and those built on it, and doesn't stop a later approval.
  Its comment is kept and shown exactly as it was sent, even a blank one that an earlier build saved.
  A zero-width character isn't white space, so one alone counts as a reason.

### Copies
- A copy adds authors only if it makes a revision. It's then its new project's own work, which the
  roles there decide who sees, and nothing shows where it came from.

### Notices and lists
- `…/approved` lists nodes and airflows by name, since the design's own order would give unapproved
  work away.
- Notices and changes are sorted by their text's bytes, so `room:Z` comes before `room:a`.
- A piece that comes back after `removed`, and is approved, gets `resume`.
- `?unread=true` goes by the caller's mark whatever their role is now. It's 0 if they never had one.

### Refusals and repeats
- Submitting a design, acknowledging and `…/changes` check the caller's role first, so 403 and 404
  come before 400. A list's query, and the body of a decision or a copy, are checked before the role.
  A body that's over the limit gets 413 before the caller's role in the project is checked.
- A number in a body that's too large for 64 bits gets 400, even a `through`. Any text is a
  well-formed `project` to copy from.
- A repeated write gets 409 `already_done`, and not its first reply, if that had a token or was very
  large, or if any of the caller's roles has changed since. But someone who repeats a design or a copy,
  and is no longer the project's engineer, gets 403 or 404. A token that's lost has to be replaced.

### Users and tokens
- A user has one role in each project, and is never deleted. To an outsider, a project gives 404.
- The administrator can't submit or approve, but issues every token, and so has to be trusted not to
  give one person two names.
- A file named `ADMIN_TOKEN` in the folder `STET_KEYS` (/run/secrets) comes before the variable, and may
  end in one newline. A token that begins with `hex:` or `base64:` signs in as it's written or decoded,
  and its size is the decoded one. A set of keys is refused. The token is never printed or stored.
