// Remembering the faults of each project's latest design.
part of state

pub data KnownFaults { revision: Int, faults: List<Fault> }

// Returns what `faults.find` does, which for a large design is too slow to repeat for each
// approval. `design` is that of this revision.
pub fn State.find_and_cache_faults(
  edit self,
  id: Str,
  revision: Int,
  design: Design,
) -> List<Fault> {
  if @known_faults.get(id) is some(known) and known.revision == revision { return known.faults }
  found = faults.find(design)
  @known_faults.put(id, KnownFaults { revision, faults: found })
  found
}
