// Why a root keeps its entry wherever that's stored.

part of roots

pub proof fn far_is_found(roots: Roots) {
  require roots.is_valid()
  claim every place in 0..roots.far.size { roots.entry(roots.index_at(place)) == roots.far[place] }
}

// The index of an entry of `far`. Past the last of them, it's the highest in `near`.
pub spec fn Roots.index_at(self, place: Int) -> Int {
  if 0 <= place < @far_indexes.size { @far_indexes[place] } else { @near.size - 1 }
}

// Whether these are the entries and indexes of all the roots from one index up.
spec fn Roots.are_gathered(self, entries: [RootEntry], indexes: [Size], from: Int) -> Bool {
  entries.size == indexes.size
    and fall_to(indexes, from)
    and (every place in 0..entries.size { entries[place] == @entry(indexes[place]) })
    and every index: Int {
      index < from or @entry(index).at == null or indexes.has(index)
    }
}
