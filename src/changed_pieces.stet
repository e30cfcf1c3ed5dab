// Which pieces have different inputs in two revisions of a design.
import ./balance { air_in, air_out, is_balanced }
import ./design { Airflow, Design, Name }
import ./pieces { Piece, builds_on, is_in, piece_at, pieces_of }

// A piece's own inputs are the tolerance, its nodes, and the airflows that start or end at them.
// The system's are the whole design.
pub spec fn has_same_inputs(before: Design, after: Design, piece: Piece) -> Bool {
  before.tolerance == after.tolerance
    and keeps_inputs(before, after, piece)
    and keeps_inputs(after, before, piece)
}

// Whether each input that the piece has in `one` is the same in `other`.
spec fn keeps_inputs(one: Design, other: Design, piece: Piece) -> Bool {
  (every name, node in one.nodes {
    if is_part_of(one, piece, name) { other.nodes.get(name) == node }
  })
    and (every name, airflow in one.airflows {
      if is_part_of(one, piece, airflow.from) or is_part_of(one, piece, airflow.to) {
        other.airflows.get(name) == airflow
      }
    })
}

spec fn is_part_of(design: Design, piece: Piece, node: Name) -> Bool {
  piece is :system or piece_at(design, node) == piece
}

// Returns the pieces of `before` whose own inputs were edited, added to or removed.
pub fn between(before: Design, after: Design) -> Set<Piece> {
  claim every piece: Piece {
    result.has(piece) == (is_in(before, piece) and not has_same_inputs(before, after, piece))
  }

  if before.tolerance != after.tolerance { return pieces_of(before) }
  touched = pieces_with_lost_inputs(before, after).union(pieces_with_lost_inputs(after, before))
  pieces_of(before).intersection(touched)
}

fn pieces_with_lost_inputs(one: Design, other: Design) -> Set<Piece> {
  claim every piece: Piece { result.has(piece) == not keeps_inputs(one, other, piece) }

  nodes = nodes_with_lost_inputs(one, other)
  prove every piece: Piece {
    keeps_inputs(one, other, piece) == every node in nodes { not is_part_of(one, piece, node) }
  }

  var found = Set.of(nodes.filter_map(node => piece_at(one, node)))
  if not nodes.is_empty() { found.add(:system) }

  found
}

// Returns each node of `one` that isn't the same in `other`, and both ends of each such airflow.
fn nodes_with_lost_inputs(one: Design, other: Design) -> Set<Name> {
  claim every end: Name {
    result.has(end)
      == ((one.nodes.get(end) is some(node) and other.nodes.get(end) != node)
        or any name, airflow in one.airflows {
          other.airflows.get(name) != airflow and (airflow.from == end or airflow.to == end)
        })
  }

  var found = Set<Name>()
  for name, node in one.nodes {
    if other.nodes.get(name) != node { found.add(name) }
  }

  for name, airflow in one.airflows {
    if other.airflows.get(name) != airflow {
      found.add(airflow.from)
      found.add(airflow.to)
    }
  }

  found
}

// A node whose piece has the same inputs has the same air in and out, whatever else has changed.
pub proof fn same_inputs_keep_balance(before: Design, after: Design, piece: Piece, node: Name) {
  require has_same_inputs(before, after, piece), piece_at(after, node) == piece
  claim piece_at(before, node) == piece
  claim is_balanced(before, node) == is_balanced(after, node)

  no_air_is_lost(before, after, piece, node)
  no_air_is_lost(after, before, piece, node)
}

proof fn no_air_is_lost(one: Design, other: Design, piece: Piece, node: Name) {
  require keeps_inputs(one, other, piece), piece_at(one, node) == piece
  claim air_in(one, node) <= air_in(other, node)
  claim air_out(one, node) <= air_out(other, node)

  sum_within(
    one.airflows.entry_list(),
    other.airflows.entry_list(),
    entry => if entry.value.to == node { entry.value.flow.units } else { 0 },
  )
  sum_within(
    one.airflows.entry_list(),
    other.airflows.entry_list(),
    entry => if entry.value.from == node { entry.value.flow.units } else { 0 },
  )
}

// If `all` has each entry of `part` that counts for anything, then its sum is at least as large.
proof fn sum_within(
  part: [MapEntry<Name, Airflow>],
  all: [MapEntry<Name, Airflow>],
  amount: fn(MapEntry<Name, Airflow>) -> Int,
) {
  require every i in 0..part.size {
    every j in 0..i { part[i].key != part[j].key }
  }

  require every entry in part { amount(entry) == 0 or all.has(entry) }
  require every entry in all { amount(entry) >= 0 }
  claim part.sum(amount) <= all.sum(amount)

  last = part.last() else return
  if all.find(last) is some(at) {
    sum_within(part[..part.size - 1], all.without(at), amount)
  } else {
    sum_within(part[..part.size - 1], all, amount)
  }
}

// A piece builds on nothing new, unless its inputs or those of what it built on have changed.
pub proof fn same_inputs_keep_dependencies(
  before: Design,
  after: Design,
  upper: Piece,
  lower: Piece,
) {
  require before.is_closed(), after.is_closed()
  require has_same_inputs(before, after, upper), builds_on(after, upper, lower)
  require every base: Piece {
    if builds_on(before, upper, base) { has_same_inputs(before, after, base) }
  }

  claim builds_on(before, upper, lower)

  prove every name, airflow in after.airflows {
    if upper is :branch(_)
        and piece_at(after, airflow.from) == upper
        and piece_at(after, airflow.to) == lower
        and airflow.kind is :supply {
      builds_on(before, upper, lower)
    }
  } by {
    prove before.airflows.get(name) == airflow and piece_at(before, airflow.from) == upper
    if piece_at(before, airflow.to) is some(base) {
      prove base == upper or builds_on(before, upper, base)
      prove has_same_inputs(before, after, base)
    }

    prove piece_at(before, airflow.to) == lower
  }

  prove every name, airflow in after.airflows {
    if upper is :branch(_)
        and piece_at(after, airflow.to) == upper
        and piece_at(after, airflow.from) == lower
        and airflow.kind is :extract {
      builds_on(before, upper, lower)
    }
  } by {
    prove before.airflows.get(name) == airflow and piece_at(before, airflow.to) == upper
    if piece_at(before, airflow.from) is some(base) {
      prove base == upper or builds_on(before, upper, base)
      prove has_same_inputs(before, after, base)
    }

    prove piece_at(before, airflow.from) == lower
  }
}
