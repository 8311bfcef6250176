// Why a root keeps its entry wherever that's stored.

part of roots

pub proof fn far_is_found(roots: Roots) {
  require roots.is_valid()
  claim every place in 0..roots.far.size { roots.entry(roots.index_at(place)) == roots.far[place] }
}

// A root is at the same place in two tables that have the same places.
pub proof fn same_place(earlier: Roots, roots: Roots, index: Int) {
  require earlier.is_valid(), roots.has_places_of(earlier)

  spec (was, entry) = (earlier.entry(index), roots.entry(index))
  claim (was == RootEntry {} and entry == RootEntry {})
    or (0 <= index < roots.near.size and was == earlier.near[index] and entry == roots.near[index])
    or any place in 0..roots.far.size { was == earlier.far[place] and entry == roots.far[place] }
}

// The index of an entry of `far`. Past the last of them, it's the highest in `near`.
pub spec fn Roots.index_at(self, place: Int) -> Int {
  if 0 <= place < @far_indexes.size { @far_indexes[place] } else { @near.size - 1 }
}

// Whether these are the entries and indexes of all the roots from one index up.
spec fn Roots.are_gathered(self, entries: [RootEntry], indexes: [Size], from: Int) -> Bool {
  entries.size == indexes.size
    and fall_to(indexes, from)
    and (every place in 0..entries.size { entries[place] == @entry(indexes[place]) })
    and every index: Int {
      index < from or @entry(index).at == null or indexes.has(index)
    }
}

proof fn gathered_is_same(earlier: Roots, roots: Roots) {
  require roots.is_valid(), earlier.are_gathered(roots.far, roots.far_indexes, roots.near.size)
  require roots.near.size <= earlier.near.size, roots.near == earlier.near[..roots.near.size]
  require roots.held == earlier.held
  claim roots.is_same_as(earlier)
}
