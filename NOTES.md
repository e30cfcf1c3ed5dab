# Notes

## Open questions
- **How far does "their own work" reach?** Here it's the whole project: whoever has saved any
  revision of a design can never approve any piece of it. Tracking authors piece by piece would let
  two engineers review each other's floors, but a colleague could then make someone's work look new
  by renaming it.
- **Is the tolerance a flow or a percentage?** Here it's a flow in litres per second, the same at
  every node. The administrator sets it, so an engineer can't widen it to get a design through.
- **Should a wider tolerance leave approvals standing?** Here any change of tolerance withdraws
  them all, since each was given under the old one.
- **Is a revision outdated if only another part of the building has changed?** Here it is. A
  decision has to name the project's latest revision.
- **Is a refused request a "decision"?** Here it isn't, and isn't stored. Approvals, rejections and
  withdrawals are.

## Rules that must always hold
1. Nothing is approved unless air in matches air out, within the project's tolerance, at every
   room, junction and fan that it covers. A refusal says where, and by how much.
2. A branch is approved only while all that it serves is approved, and the system only while every
   room and branch is.
3. Changing an input withdraws every approval that depended on it, however indirectly, and no other.
4. Nobody approves their own work, or an outdated revision.
5. No revision or decision is ever lost or rewritten.
6. Only a project's engineers change its design, and only its reviewers decide on it. Installers
   see only what's approved now, and outsiders see nothing.
