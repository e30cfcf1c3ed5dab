// The order in which installers are sent nodes and airflows. The design's own order comes from its
// latest revision, so it would give unapproved work away.
import ./design { Name }

pub fn in_name_order<V: Copy>(entries: Map<Name, V>) -> Map<Name, V> {
  claim every name: Name { identical(result.get(name), entries.get(name)) }
  claim is_in_name_order(result)

  Map.of(entries.keys().sorted(), name => (name, entries[name]))
}

pub spec fn is_in_name_order<V: Copy>(entries: Map<Name, V>) -> Bool {
  entries.entry_list().strictly_sorted((a, b) => a.key < b.key)
}

pub proof fn has_one_order<V: Copy>(one: Map<Name, V>, other: Map<Name, V>) {
  require is_in_name_order(one), is_in_name_order(other)
  require every name: Name { identical(one.get(name), other.get(name)) }
  claim identical(one, other)

  maps_go_by_entries()
  same_members_sorted(one.entry_list(), other.entry_list(), (a, b) => a.key < b.key)
}
