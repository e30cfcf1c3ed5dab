# Notes

## Open questions
- **Which rooms does a branch serve where supply and extract meet?** At a junction or fan that both
  supplies rooms and extracts from them, either kind of duct makes sense, so the engineer's is
  trusted, and a mistake there can leave rooms out of what a branch covers. The system still covers
  them. Making each junction and fan either supply or extract would close that, but would rule out
  recirculation.
- **How far does "their own work" reach?** Here it's the whole project: whoever has saved any
  revision of a design can never approve any piece of it. Tracking authors piece by piece would let
  two engineers review each other's floors, but a colleague could then make someone's work look new
  by renaming it.
- **Is the tolerance a flow or a percentage?** Here it's a flow in litres per second, the same at
  every node. The administrator sets it, so an engineer can't widen it to get a design through.
- **Should the whole building have to balance too?** Here only each node does, so small differences
  can add up. At a tolerance of 0.5, twenty junctions in a row can deliver 10 L/s from an intake of 0.
- **Should a wider tolerance leave approvals standing?** Here any change of tolerance withdraws
  them all, since each was given under the old one.
- **Is a revision outdated if only another part of the building has changed?** Here it is. A
  decision has to name the project's latest revision.
- **Is a refused request a "decision"?** Here it isn't, and isn't stored. Approvals, rejections and
  withdrawals are.
- **May an installer know which revision a piece was approved on?** Here they may, as part of its
  approval, though the number tells them how many revisions came before. They also see the tolerance
  and the members, and can tell when an approval has gone.
- **May an installer tell how large a draft is?** Here they can, roughly, by timing their reads, each
  of which loads the latest design. Hiding that would take a second stored copy of what's approved.
- **Should a project have a storage quota?** Here it has none, since every revision has to be kept.
  So one engineer can fill the disk, and then every project's writes get 507.

## Rules that must always hold
1. Nothing is approved unless air in matches air out, within the project's tolerance, at every
   room, junction and fan that it covers. A refusal says where, and by how much.
2. A branch is approved only while all that it serves is approved, and the system only while every
   room and branch is.
3. Changing an input withdraws every approval that depended on it, however indirectly, and no other.
4. Nobody approves their own work, or an outdated revision.
5. No revision or decision is ever lost or rewritten. The history has every approval and withdrawal,
   with its true cause, and none that didn't happen.
6. Only a project's engineers change its nodes and airflows, only the administrator sets its
   tolerance, and only its reviewers decide on it.
7. Installers see only what's approved now, and outsiders see nothing. No count, order or refusal
   gives the rest away, apart from what the open questions allow.

## Other rules
- A project starts at revision 0, which is empty and has nothing to approve.
- A design that doesn't balance can be saved. One that's the same as the latest gets 200, and makes
  no revision. One that's `based_on` any but the latest gets 409.
- Anyone but a project's engineer who submits a design gets 403 or 404, whatever they send, even if
  it repeats a write that was saved while they were one.
- A change of tolerance is a revision too, so it outdates the one before.
- A difference of exactly the tolerance passes. A room with no airflows balances.
- Notes are inputs, since installers read them. The order of nodes and airflows isn't one.
- A transfer is an input of both its rooms, but neither room builds on the other.
- Ducts may form a loop within a branch. Branches that would build on each other in a circle are
  refused, since none could be approved first.
- Faults are looked for when a design is submitted. One that's already saved isn't checked again.
- A withdrawn approval never comes back by itself, even if the change is undone.
- A rejection withdraws the piece's approval and those built on it. It doesn't stop a later approval.
- An approval stands after its reviewer leaves the project or takes another role.
- `…/approved` lists nodes and airflows by name, since the design's own order would give unapproved
  work away.
- A user has one role in each project, and is never deleted. To an outsider, a project gives 404.
- The administrator can't submit or approve, but issues every token, and so has to be trusted not to
  give one person two names.
- A repeated write gets 409 `already_done`, and not its first reply, if that had a token or was very
  large, or if any of the caller's roles has changed since. A token that's lost has to be replaced.
