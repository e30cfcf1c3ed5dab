// A search of a directed graph. The graph library has one too, but makes no claims about what it
// finds, and the proofs about withdrawals rest on exactly that.

// How the search got to an item. One that it started from has no `via`, and took 0 steps.
pub data Trail<T> { via: T?, steps: Size }

// Returns all that can be reached from `starts`, each after the item that led to it.
pub fn reach<T: Key + Copy>(starts: Set<T>, edges: Set<(T, T)>) -> Map<T, Trail<T>> {
  claim every start in starts { result.has(start) }
  claim every from: T, to: T {
    if edges.has((from, to)) and result.has(from) { result.has(to) }
  }

  claim are_true_trails(result, starts, edges)

  successors = successors_in(edges)
  var reached = Map<T, Trail<T>>(), pending = List<T>()
  for start in starts {
    invariant every item in starts { _rest.has(item) or reached.has(item) }
    invariant every item: T { reached.has(item) == pending.has(item) }
    invariant every item, trail in reached {
      starts.has(item) and trail.via is none and trail.steps == 0
    }

    reached[start] = Trail { via: none, steps: 0 }
    pending.push(start)
  }

  loop {
    invariant every start in starts { reached.has(start) }
    invariant every item in pending { reached.has(item) }
    invariant are_true_trails(reached, starts, edges)
    invariant every a: T, b: T {
      if edges.has((a, b)) and reached.has(a) { pending.has(a) or reached.has(b) }
    }

    from = pending.pop() else return reached
    next = successors.get(from) else continue
    for to in next {
      invariant every start in starts { reached.has(start) }
      invariant reached.has(from) and every item in pending { reached.has(item) }
      invariant are_true_trails(reached, starts, edges)
      invariant every a: T, b: T {
        if edges.has((a, b)) and reached.has(a) {
          pending.has(a) or reached.has(b) or (a == from and _rest.has(b))
        }
      }

      if reached.has(to) { continue }
      reached[to] = Trail { via: from, steps: reached[from].steps + 1 }
      pending.push(to)
    }
  }
}

// Each trail leads back along the edges to a start, so nothing was reached without a reason.
pub spec fn are_true_trails<T: Key + Copy>(
  reached: Map<T, Trail<T>>,
  starts: Set<T>,
  edges: Set<(T, T)>,
) -> Bool {
  every item, trail in reached {
    match trail.via {
      none => starts.has(item) and trail.steps == 0
      some(via) => not starts.has(item)
        and edges.has((via, item))
        and reached.get(via) is some(earlier)
        and trail.steps == earlier.steps + 1
    }
  }
}

fn successors_in<T: Key + Copy>(edges: Set<(T, T)>) -> Map<T, Set<T>> {
  claim every from: T, to: T {
    edges.has((from, to)) == (result.get(from) is some(next) and next.has(to))
  }

  var successors = Map<T, Set<T>>()
  for (from, to) in edges {
    invariant every a: T, b: T {
      (edges.has((a, b)) and not _rest.has((a, b)))
        == (successors.get(a) is some(next) and next.has(b))
    }

    successors.get_or_insert(from, Set()).add(to)
  }

  successors
}
