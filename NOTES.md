# Notes

## Open questions
- **Should the lists check the role before their query, as `…/changes` does?** An installer or an
  outsider who sends `…/decisions?limit=0` gets 400, which gives nothing away. No ticket has asked for
  403 and 404 first there, so they answer as they always have.

## Rules that must always hold
1. Nothing is approved unless air in matches air out, within the project's tolerance, at every
   room, junction and fan that it covers. A refusal says where, and by how much.
2. A branch is approved only while all that it serves is approved, and the system only while every
   room and branch is.
3. Changing an input withdraws every approval that depended on it, however indirectly, and no other.
4. Nobody approves their own work, even in a copy, or an outdated revision.
5. No revision or decision is ever lost or rewritten. The history has every approval and withdrawal,
   with its true cause, and none that didn't happen.
6. Only a project's engineers change its nodes and airflows, only the administrator sets its
   tolerance, and only its reviewers decide on it.
7. Installers see what's approved, what once was, and when it went, but nothing of work that was
   never approved. Outsiders see nothing. No notice names a cause, and no number, order, page or
   refusal gives more away. Installers do see the tolerance, the members and each approval's
   revision number, and timing can show a draft's size.
8. Every withdrawal of a room or branch has exactly one `stop`, and every approval of it after that
   exactly one `resume`. No notice is ever lost, changed or made up.
9. A list of changes has every difference between its two sides, with true values, and nothing else.
10. Only an installer raises their own mark, to the number of a notice. Nothing lowers it.
11. A copy has exactly the nodes and airflows of the revision that was named.
12. Copying from another project changes nothing in that project, and a later revision of either
    never changes the other's design.
13. No branch or system gets a new approval while the latest design has a fault.
14. `…/pieces` shows a piece's rejection exactly when the history has one of it with no later approval
    of it, and then shows the newest.
15. A refused request changes nothing.

## Other rules
- A project starts at revision 0, which is empty and has nothing to approve.
- A design that doesn't balance can be saved. One that's the same as the latest gets 200, and makes
  no revision. One that's `based_on` any but the latest gets 409.
- Anyone but a project's engineer who submits a design gets 403 or 404, whatever they send, even if
  it repeats a write that was saved while they were one.
- A copy's body is checked before the caller's role, so 400 comes first. After that, anyone but an
  engineer gets 403 or 404, even for a repeat. Any text is a well-formed `project`.
- A copy makes authors of its caller, and of all who were the source's authors as of the named
  revision, through earlier copies too. Later work on the source doesn't count. A copy that makes no
  revision adds no author, and an approval isn't withdrawn because its reviewer becomes one.
- A copy is its new project's own work, which the roles there decide who sees. Nothing shows where it
  came from.
- A change of tolerance is a revision too, so it outdates the one before. It withdraws every
  approval, even if the tolerance is wider.
- A decision has to name the project's latest revision, even if only another part has changed.
- A difference of exactly the tolerance passes. A room with no airflows balances.
- Notes are inputs, since installers read them. The order of nodes and airflows isn't one.
- A transfer is an input of both its rooms, but neither room builds on the other.
- Ducts may form a loop within a branch. Branches that would build on each other in a circle are
  refused, since none could be approved first.
- A design that was saved before its fault was refused stays, and its tolerance can be changed. Its
  rooms can be approved and any piece rejected, but a copy of it gets 422.
- A withdrawn approval never comes back by itself, even if the change is undone.
- A rejection's comment is kept exactly as it's sent. A zero-width character isn't white space, so one
  alone counts as a reason. A blank comment that an earlier build saved is shown as it is.
- A rejection withdraws the piece's approval and those built on it. It doesn't stop a later approval.
- An approval stands after its reviewer leaves the project or takes another role.
- `…/approved` lists nodes and airflows by name, since the design's own order would give unapproved
  work away.
- Notices and changes are sorted by their text's bytes, so `room:Z` comes before `room:a`.
- A piece that comes back after `removed`, and is approved, gets `resume`.
- `?unread=true` goes by the caller's mark whatever their role is now. It's 0 if they never had one.
- `…/changes` and acknowledging check the caller's role first, so 403 and 404 come before 400. A
  list's query and a decision's body are checked before the role.
- A number in a body that's too large for 64 bits gets 400, even a `through`.
- A user has one role in each project, and is never deleted. To an outsider, a project gives 404.
- A file named `ADMIN_TOKEN` in the folder `STET_KEYS` (/run/secrets) comes before the variable, and may
  end in one newline. A token that begins with `hex:` or `base64:` signs in as it's written or decoded,
  and its size is the decoded one. A set of keys is refused. The token is never printed or stored.
- The administrator can't submit or approve, but issues every token, and so has to be trusted not to
  give one person two names.
- A repeated write gets 409 `already_done`, and not its first reply, if that had a token or was very
  large, or if any of the caller's roles has changed since. A token that's lost has to be replaced.
