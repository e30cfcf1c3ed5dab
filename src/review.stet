// Where a project's review stands: its latest revision, who has worked on it, and what's approved.
import json { Json }
import server/store
import ./balance { Imbalance, is_accurate, is_balanced }
import ./changed_pieces { has_same_inputs }
import ./coverage { covers, covers_node }
import ./design { Design, Name }
import ./faults { Fault }
import ./pieces { Piece, builds_on, is_in, piece_at }

pub data Approval is Json { by: Text, revision: Int, at: Moment }

// Only this module can edit a Review. The design is stored apart from it, so that an approval
// doesn't save the whole design again, and each method has to be given the latest one.
pub type Review {
  pub readonly revision: Int = 0,
  pub readonly authors: Set<Text> = Set(),  // of any revision, or of what one was copied from
  pub readonly approvals: Map<Piece, Approval> = Map(),
}

pub Review is store.Row

pub fn Review.new() -> Review {
  claim every design: Design { result.is_sound(design) }

  Review {}
}

// What every method keeps true of the latest design: an approved piece exists, its own nodes
// balance, and all that it builds on is approved too.
pub spec fn Review.is_sound(self, design: Design) -> Bool {
  every piece: Piece {
    if @approvals.has(piece) { @supports(design, piece) }
  }
}

spec fn Review.supports(self, design: Design, piece: Piece) -> Bool {
  is_in(design, piece)
    and (every node: Name {
      if piece_at(design, node) == piece { is_balanced(design, node) }
    })
    and (every lower: Piece {
      if builds_on(design, piece, lower) { @approvals.has(lower) }
    })
}

// So in a sound review, air balances at every node that any standing approval covers.
pub proof fn approved_air_balances(review: Review, design: Design, piece: Piece, node: Name) {
  require review.is_sound(design), review.approvals.has(piece), covers_node(design, piece, node)
  claim is_balanced(design, node)

  if piece_at(design, node) is some(owner) {
    coverage.covered_is_among(design, review.approvals, piece, owner)
  }
}

pub type Refusal =
  | own_work
  | outdated
  | no_such_piece
  | already_approved
  | invalid_design(List<Fault>)
  | unbalanced(List<Imbalance>)
  | waiting_for(List<Piece>)

// All that it takes for a piece to be approved. `faults` are the design's, which has some only if
// an earlier build saved it. One can hide rooms from the branch that serves them.
pub spec fn Review.may_approve(
  self,
  design: Design,
  faults: [Fault],
  piece: Piece,
  approval: Approval,
) -> Bool {
  not @authors.has(approval.by)
    and approval.revision == @revision
    and is_in(design, piece)
    and not @approvals.has(piece)
    and (piece is :room(_) or faults.is_empty())
    and (every node: Name {
      if covers_node(design, piece, node) { is_balanced(design, node) }
    })
    and (every lower: Piece {
      if builds_on(design, piece, lower) { @approvals.has(lower) }
    })
}

// Returns why the piece can't be approved, or none if it now is.
pub fn Review.approve(
  edit self,
  design: Design,
  faults: [Fault],
  piece: Piece,
  approval: Approval,
) -> Refusal? {
  claim (result is none) == (old self).may_approve(design, faults, piece, approval)
  claim if (old self).is_sound(design) { @is_sound(design) }
  claim if result is not none { identical(self, old self) }
  claim if result is none { @approvals.get(piece) == approval }
  claim every other: Piece {
    other == piece or @approvals.get(other) == (old @approvals).get(other)
  }

  claim @revision == old @revision and identical(@authors, old @authors)

  // The reason is the first of these that applies, so no imbalance is hidden behind an approval
  // that's missing.
  spec is_independent = not (old @authors).has(approval.by)
  spec is_current = is_independent and approval.revision == old @revision
  spec exists = is_current and is_in(design, piece)
  spec is_open = exists and not (old @approvals).has(piece)
  spec is_checkable = is_open and (piece is :room(_) or faults.is_empty())
  spec balances = every node: Name {
    if covers_node(design, piece, node) { is_balanced(design, node) }
  }

  claim match result {
    some(:own_work) => not is_independent
    some(:outdated) => is_independent and not is_current
    some(:no_such_piece) => is_current and not exists
    some(:already_approved) => exists and not is_open
    some(:invalid_design(found)) => is_open and not is_checkable and found == faults
    some(:unbalanced(found)) => is_checkable and not balances and not found.is_empty()
    some(:waiting_for(missing)) => is_checkable and balances and not missing.is_empty()
    none => is_checkable and balances
  }

  // A refusal names every covered node that's out of balance, and no other, with its true figures.
  claim if result is some(:unbalanced(found)) {
    (every each in found {
      covers_node(design, piece, each.node) and is_accurate(design, each)
    })
      and every node: Name {
        if covers_node(design, piece, node) and not is_balanced(design, node) {
          any each in found { each.node == node }
        }
      }
  }

  // It waits for each piece that it builds on directly and that isn't approved, and for no other.
  claim if result is some(:waiting_for(missing)) {
    every lower: Piece {
      missing.has(lower) == (builds_on(design, piece, lower) and not @approvals.has(lower))
    }
  }

  if @authors.has(approval.by) { return :own_work }
  if approval.revision != @revision { return :outdated }
  if not pieces.pieces_of(design).has(piece) { return :no_such_piece }
  if @approvals.has(piece) { return :already_approved }
  if piece is not :room(_) and not faults.is_empty() { return :invalid_design(faults) }

  imbalances = balance.imbalances(design, coverage.covered_nodes(design, piece))
  if not imbalances.is_empty() { return :unbalanced(imbalances) }

  missing = @missing_approvals(design, piece)
  if not missing.is_empty() { return :waiting_for(missing) }

  proof coverage.covers_itself(design, piece)
  @approvals[piece] = approval
  none
}

// Returns what the piece builds on directly that isn't approved.
pub fn Review.missing_approvals(self, design: Design, piece: Piece) -> List<Piece> {
  claim every lower: Piece {
    result.has(lower) == (builds_on(design, piece, lower) and not @approvals.has(lower))
  }

  pieces.dependencies(design).filter_map(((upper, lower)) => {
    if upper == piece and not @approvals.has(lower) { lower } else { none }
  })
}

// `built_on` is the piece that took this one with it, or none if this one was itself changed or
// rejected.
pub data Withdrawal { piece: Piece, built_on: Piece? }

pub spec fn is_changed(before: Design, after: Design, piece: Piece) -> Bool {
  is_in(before, piece) and not has_same_inputs(before, after, piece)
}

pub spec fn is_affected(before: Design, after: Design, piece: Piece) -> Bool {
  any base: Piece {
    covers(before, piece, base) and is_changed(before, after, base)
  }
}

// Moves on to the next revision, and withdraws the approvals that depended on what it changes.
pub fn Review.revise(edit self, before: Design, after: Design, author: Str) -> List<Withdrawal> {
  claim every piece: Piece {
    @approvals.get(piece)
      == if is_affected(before, after, piece) { none } else { (old @approvals).get(piece) }
  }

  claim lists_withdrawals(result, old self, self)
  claim every each in result {
    match each.built_on {
      none => is_changed(before, after, each.piece)
      some(lower) => not is_changed(before, after, each.piece)
        and builds_on(before, each.piece, lower)
        and is_affected(before, after, lower)
    }
  }

  claim if (old self).is_sound(before) and before.is_closed() and after.is_closed() {
    @is_sound(after)
  }

  claim @revision == old @revision + 1
  claim every user: Text {
    @authors.has(user) == (user == author or (old @authors).has(user))
  }

  spec was = self
  @revision += 1
  @authors.add(author)
  withdrawals = @withdraw(before, changed_pieces.between(before, after))
  prove every piece: Piece {
    if was.is_sound(before) and before.is_closed() and after.is_closed() and @approvals.has(piece) {
      @supports(after, piece)
    }
  } by {
    unaffected_piece_is_supported(was, self, before, after, piece)
  }

  withdrawals
}

// Counts these people as authors too, so that they can't approve a copy of their work.
pub fn Review.credit(edit self, authors: Set<Text>) { @authors.add_all(authors) }

proof fn unaffected_piece_is_supported(
  was: Review,
  now: Review,
  before: Design,
  after: Design,
  piece: Piece,
) {
  require was.is_sound(before), before.is_closed(), after.is_closed(), now.approvals.has(piece)
  require every each: Piece {
    now.approvals.has(each) == (was.approvals.has(each) and not is_affected(before, after, each))
  }

  claim now.supports(after, piece)

  coverage.covers_itself(before, piece)
  prove every lower: Piece, base: Piece {
    if builds_on(before, piece, lower) and covers(before, lower, base) {
      covers(before, piece, base)
    }
  } by {
    coverage.covers_through(before, piece, lower, base)
  }

  prove every lower: Piece {
    if builds_on(before, piece, lower) { now.approvals.has(lower) }
  }

  // What it builds on is still approved, so none of that has changed.
  prove every lower: Piece {
    if builds_on(before, piece, lower) { has_same_inputs(before, after, lower) }
  }

  prove every lower: Piece {
    if builds_on(after, piece, lower) { builds_on(before, piece, lower) }
  } by {
    changed_pieces.same_inputs_keep_dependencies(before, after, piece, lower)
  }

  prove every node: Name {
    if piece_at(after, node) == piece { is_balanced(after, node) }
  } by {
    changed_pieces.same_inputs_keep_balance(before, after, piece, node)
  }
}

// Withdraws the piece's approval, if it has one, and those that are built on it.
pub fn Review.reject(edit self, design: Design, piece: Piece) -> List<Withdrawal> {
  claim if (old self).is_sound(design) { @is_sound(design) }
  claim every other: Piece {
    @approvals.get(other)
      == if covers(design, other, piece) { none } else { (old @approvals).get(other) }
  }

  claim lists_withdrawals(result, old self, self)
  claim every each in result {
    match each.built_on {
      none => each.piece == piece
      some(lower) => each.piece != piece
        and builds_on(design, each.piece, lower)
        and covers(design, lower, piece)
    }
  }

  claim @revision == old @revision and identical(@authors, old @authors)

  prove every upper: Piece, lower: Piece {
    if builds_on(design, upper, lower) and covers(design, lower, piece) {
      covers(design, upper, piece)
    }
  } by {
    coverage.covers_through(design, upper, lower, piece)
  }

  @withdraw(design, Set.of([piece]))
}

fn Review.withdraw(edit self, design: Design, bases: Set<Piece>) -> List<Withdrawal> {
  claim every piece: Piece {
    @approvals.get(piece)
      == if any base in bases { covers(design, piece, base) } {
        none
      } else {
        (old @approvals).get(piece)
      }
  }

  claim lists_withdrawals(result, old self, self)
  claim every each in result {
    match each.built_on {
      none => bases.has(each.piece)
      some(lower) => not bases.has(each.piece)
        and builds_on(design, each.piece, lower)
        and any base in bases { covers(design, lower, base) }
    }
  }

  claim @revision == old @revision and identical(@authors, old @authors)

  affected = coverage.built_on(design, bases)
  withdrawals = affected.filter_map((piece, trail) => {
    if @approvals.has(piece) { Withdrawal { piece, built_on: trail.via } } else { none }
  })

  @approvals.retain((piece, _) => not affected.has(piece))
  withdrawals
}

// The list has each approval that was taken away, just once, and no other.
spec fn lists_withdrawals(withdrawals: [Withdrawal], before: Review, after: Review) -> Bool {
  withdrawals.all_distinct(each => each.piece) and every piece: Piece {
    (any each in withdrawals { each.piece == piece })
      == (before.approvals.has(piece) and not after.approvals.has(piece))
  }
}
