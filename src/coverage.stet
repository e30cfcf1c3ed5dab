// What an approval covers, and so which approvals a change to the design affects.
import ./design { Airflow, Design, Name }
import ./pieces { Piece, builds_on, dependencies, piece_at }
import ./search { Trail }

// A piece covers itself and all that it builds on, however indirectly.
pub spec fn covers(design: Design, upper: Piece, lower: Piece) -> Bool {
  any steps: Steps { covers_within(design, upper, lower, steps.count) }
}

// Unlike a plain Int in a quantifier, this count has no upper limit.
spec data Steps { count: Int }

spec fn covers_within(design: Design, upper: Piece, lower: Piece, steps: Int) -> Bool {
  upper == lower
    or (steps > 0 and any middle: Piece {
      builds_on(design, upper, middle) and covers_within(design, middle, lower, steps - 1)
    })
}

pub spec fn covers_node(design: Design, piece: Piece, node: Name) -> Bool {
  piece_at(design, node) is some(owner) and covers(design, piece, owner)
}

// Returns the rooms, junctions and fans that have to balance before this piece is approved.
pub fn covered_nodes(design: Design, piece: Piece) -> List<Name> {
  claim every node: Name { result.has(node) == covers_node(design, piece, node) }

  covered = covered_pieces(design, piece)
  design.nodes.keys().filter(node => piece_at(design, node) is some(owner) and covered.has(owner))
}

fn covered_pieces(design: Design, piece: Piece) -> Map<Piece, Trail<Piece>> {
  claim every lower: Piece { result.has(lower) == covers(design, piece, lower) }

  found = search.reach(Set.of([piece]), dependencies(design))
  prove every lower: Piece {
    if covers(design, piece, lower) { found.has(lower) }
  } by {
    covered_is_among(design, found, piece, lower)
  }

  prove every lower, trail in found { covers(design, piece, lower) } by {
    downward_search_is_sound(design, found, piece, lower, trail.steps)
  }

  found
}

// Returns these pieces, and each that covers one of them. A trail's `via` is the piece that it's
// built on.
pub fn built_on(design: Design, bases: Set<Piece>) -> Map<Piece, Trail<Piece>> {
  claim every upper: Piece {
    result.has(upper) == any base in bases { covers(design, upper, base) }
  }

  claim every upper, trail in result {
    match trail.via {
      none => bases.has(upper)
      some(via) => not bases.has(upper) and builds_on(design, upper, via) and result.has(via)
    }
  }

  upward = Set.of(dependencies(design).map(((upper, lower)) => (lower, upper)))
  prove every a: Piece, b: Piece { upward.has((b, a)) == builds_on(design, a, b) }
  found = search.reach(bases, upward)
  prove every upper: Piece, base: Piece, steps: Steps {
    if bases.has(base) and covers_within(design, upper, base, steps.count) { found.has(upper) }
  } by {
    upward_search_is_complete(design, found, upper, base, steps.count)
  }

  prove every upper, trail in found {
    any base in bases { covers(design, upper, base) }
  } by {
    upward_search_is_sound(design, found, bases, upper, trail.steps)
  }

  found
}

pub proof fn covers_itself(design: Design, piece: Piece) { claim covers(design, piece, piece) }

pub proof fn covers_through(design: Design, upper: Piece, middle: Piece, lower: Piece) {
  claim if builds_on(design, upper, middle) and covers(design, middle, lower) {
    covers(design, upper, lower)
  }

  prove every steps: Steps {
    if builds_on(design, upper, middle) and covers_within(design, middle, lower, steps.count) {
      covers(design, upper, lower)
    }
  } by {
    prove covers_within(design, middle, lower, max(steps.count, 0))
    covers_after(design, upper, lower, Steps { count: max(steps.count, 0) + 1 })
  }
}

// A collection that has whatever its pieces build on directly has all that they cover.
pub proof fn covered_is_among<V>(design: Design, among: Map<Piece, V>, upper: Piece, lower: Piece) {
  require every a: Piece, b: Piece {
    if builds_on(design, a, b) and among.has(a) { among.has(b) }
  }

  claim if among.has(upper) and covers(design, upper, lower) { among.has(lower) }

  prove every steps: Steps {
    if among.has(upper) and covers_within(design, upper, lower, steps.count) { among.has(lower) }
  } by {
    downward_search_is_complete(design, among, upper, lower, steps.count)
  }
}

proof fn covers_after(design: Design, upper: Piece, lower: Piece, steps: Steps) {
  claim if covers_within(design, upper, lower, steps.count) { covers(design, upper, lower) }
}

// The search only knows about single edges. These lemmas extend its claims to chains of any length.

proof fn downward_search_is_complete<V>(
  design: Design,
  found: Map<Piece, V>,
  upper: Piece,
  lower: Piece,
  steps: Int,
) {
  require every a: Piece, b: Piece {
    if builds_on(design, a, b) and found.has(a) { found.has(b) }
  }

  claim if found.has(upper) and covers_within(design, upper, lower, steps) { found.has(lower) }

  if steps > 0 {
    prove every middle: Piece {
      if found.has(middle) and covers_within(design, middle, lower, steps - 1) { found.has(lower) }
    } by {
      downward_search_is_complete(design, found, middle, lower, steps - 1)
    }
  }
}

proof fn upward_search_is_complete(
  design: Design,
  found: Map<Piece, Trail<Piece>>,
  upper: Piece,
  lower: Piece,
  steps: Int,
) {
  require every a: Piece, b: Piece {
    if builds_on(design, a, b) and found.has(b) { found.has(a) }
  }

  claim if found.has(lower) and covers_within(design, upper, lower, steps) { found.has(upper) }

  if steps > 0 {
    prove every middle: Piece {
      if found.has(lower) and covers_within(design, middle, lower, steps - 1) { found.has(middle) }
    } by {
      upward_search_is_complete(design, found, middle, lower, steps - 1)
    }
  }
}

proof fn downward_search_is_sound(
  design: Design,
  found: Map<Piece, Trail<Piece>>,
  upper: Piece,
  lower: Piece,
  steps: Int,
) {
  require every item, trail in found {
    match trail.via {
      none => item == upper
      some(via) => builds_on(design, via, item)
        and found.get(via) is some(earlier)
        and trail.steps == earlier.steps + 1
    }
  }

  require found.get(lower) is some(trail) and trail.steps == steps
  claim covers_within(design, upper, lower, steps)

  if steps > 0 and found.get(lower)?.via is some(via) {
    downward_search_is_sound(design, found, upper, via, steps - 1)
    covers_one_more(design, upper, via, lower, steps - 1)
  }
}

proof fn covers_one_more(design: Design, upper: Piece, lower: Piece, next: Piece, steps: Int) {
  require steps >= 0, builds_on(design, lower, next)
  claim if covers_within(design, upper, lower, steps) {
    covers_within(design, upper, next, steps + 1)
  }

  if steps > 0 {
    prove every middle: Piece {
      if covers_within(design, middle, lower, steps - 1) {
        covers_within(design, middle, next, steps)
      }
    } by {
      covers_one_more(design, middle, lower, next, steps - 1)
    }
  }
}

proof fn upward_search_is_sound(
  design: Design,
  found: Map<Piece, Trail<Piece>>,
  bases: Set<Piece>,
  upper: Piece,
  steps: Int,
) {
  require every item, trail in found {
    match trail.via {
      none => bases.has(item)
      some(via) => builds_on(design, item, via)
        and found.get(via) is some(earlier)
        and trail.steps == earlier.steps + 1
    }
  }

  require found.get(upper) is some(trail) and trail.steps == steps
  claim any base in bases { covers(design, upper, base) }

  if steps > 0 and found.get(upper)?.via is some(via) {
    upward_search_is_sound(design, found, bases, via, steps - 1)
    prove every base in bases {
      if covers(design, via, base) { covers(design, upper, base) }
    } by {
      covers_through(design, upper, via, base)
    }
  }
}
