// The questions that routes ask of the stored data.
part of state

pub fn State.members(self, id: Str) -> Map<Text, Role> { members_in(@roles, id) }

// This is given just the roles, so that a proof knows that its result depends on nothing else.
fn members_in(
  roles: store.Table<(Text, Text), Role, store.InMemory, RoleIndexes>,
  id: Str,
) -> Map<Text, Role> {
  var members = Map<Text, Role>()
  for row in roles.all().under(id) { members[row.key().1] = row.value() }
  members
}

pub fn State.read_through(self, id: Str, name: Str) -> Int {
  @marks.get((id, name))?.through else 0
}

pub fn State.design_at(self, id: Str, revision: Int) -> Design {
  @designs.get((id, revision)) else panic("every revision has a design")
}

pub fn State.latest_design(self, id: Str, project: Project) -> Design {
  @design_at(id, project.review.revision)
}

// Returns each piece's newest rejection, unless the piece has been approved since. Going backward
// finds that one first, and the piece's older ones are skipped, so a long history costs no more.
pub fn State.open_rejections(self, id: Str) -> Map<Piece, Decision> {
  var open = Map<Piece, Decision>(), done: (Text, Text)? = none
  while @decisions.all_by(it => it.rejections).under(id).before(done).reversed().first()
      is some(row) {
    rejection = row.value()
    key = (id, "{rejection.piece}")
    approvals_since = @decisions.all_with_key(it => it.approvals, key).after(row.key())
    if approvals_since.first() is none { open[rejection.piece] = rejection }
    done = key
  }

  open
}

// Whether the user had worked on the project's design by revision `last`. Revision 0 is nobody's.
pub spec fn State.had_worked_on(self, id: Str, last: Int, user: Str) -> Bool {
  any number: Int {
    1 <= number <= last
      and @revisions.row((id, number)) is some(revision)
      and (revision.by == user or revision.source_authors.has(user))
  }
}

pub fn State.authors_as_of(self, id: Str, last: Int) -> Set<Text> {
  claim every user: Text { result.has(user) == @had_worked_on(id, last, user) }

  var authors = Set<Text>()
  for done in 0..last {
    invariant every user: Text { authors.has(user) == @had_worked_on(id, done, user) }

    revision = @revisions.get((id, done + 1)) else panic("the history has no gaps")
    authors.add(revision.by)
    authors.add_all(revision.source_authors)
  }

  authors
}
