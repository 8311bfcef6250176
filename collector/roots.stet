// The table of a heap's roots. Its size follows the roots that are held now.
//
// A caller knows a root by its index, which can't change. That's usually its place in `near`. Once
// most of the table is vacant, `near` is cut short, and the roots beyond the cut wait in `far`
// until they're removed or `near` grows back to them.

part proofs/roots

import ./directory { Directory }
import ./lists
import ./objects { null }
import ./packing { Moves }

// So few vacant entries aren't worth moving any root for.
const few = 32

// A root's object, which is null if the root is vacant. Having its count of references here makes a
// rooted table as quick to index as a small object.
pub data RootEntry { at: u32 = null, refs: u32 = 0 } where refs <= at

pub type Roots {
  pub near: List<RootEntry> = [],
  pub far: List<RootEntry> = [],
  vacant: List<Size> = [],  // The indexes in `near` that can be given out.
  vacant_far: Int = 0,      // How many entries of `far` are vacant.

  // The index of each entry of `far`. They fall, so the next that `near` will reach is last.
  far_indexes: List<Size> = [],
  directory: Directory = Directory.of([]),
}

pub fn Roots.new() -> Roots {
  claim result.is_valid()
  claim every index: Int { result.entry(index).at == null }

  Roots {}
}

// Returns the new root's index.
pub inline fn Roots.add(edit self, entry: RootEntry) -> Size {
  claim if (old self).is_valid() {
    (old self).entry(result).at == null and @differs_only_at(old self, result, entry)
  }

  if @vacant.pop() is some(index) {
    @near[index] = entry
    return index
  }

  if @far_indexes.last() == @near.size { @bring_back() }
  lists.push(edit @near, entry)
  @near.size - 1
}

// Lengthens `near` with the far roots that it has reached, up to an index that no root has.
fn Roots.bring_back(edit self) {
  claim if (old self).is_valid() { @is_valid() and @is_same_as(old self) }
  claim @far_indexes.last() != @near.size

  while @far_indexes.last() == @near.size {
    @far_indexes.pop()
    entry = @far.pop() else panic("each index has an entry")
    if entry.at == null { @vacant_far -= 1 } else { lists.push(edit @near, entry) }
  }
}

pub inline fn Roots.get(self, index: Int) -> RootEntry {
  claim if @is_valid() { result == @entry(index) }

  @get_near(index) catch _ { @far[@far_place(index)] }
}

// The compiler takes a failure to be rare. With an optional in its place, the search for a far root
// would slow down callers' loops that have none.
data NotNear {}

inline fn Roots.get_near(self, index: Int) -> RootEntry { @near.get(index) else fail NotNear {} }

pub inline fn Roots.set(edit self, index: Int, entry: RootEntry) {
  claim if (old self).is_valid() and (old self).entry(index).at != null {
    @differs_only_at(old self, index, entry)
  }

  if 0 <= index < @near.size { @near[index] = entry } else { @far[@far_place(index)] = entry }
}

pub inline fn Roots.remove(edit self, index: Int) {
  claim if (old self).is_valid() and (old self).entry(index).at != null {
    @differs_only_at(old self, index, RootEntry {})
  }

  if 0 <= index < @near.size {
    @near[index] = RootEntry {}
    lists.push(edit @vacant, index)
  } else {
    @far[@far_place(index)] = RootEntry {}
    @vacant_far += 1
  }
}

fn Roots.far_place(self, index: Int) -> Int {
  claim @far_indexes.get(result) == index

  if Size.of(index) is some(number)
      and @directory.place_of(number) is some(place)
      and @far_indexes.get(place) == number {
    return place
  }

  panic("this Root is from another heap")
}

// Drops most of the vacant entries, once they outnumber the roots.
pub fn Roots.tidy(edit self) {
  claim if (old self).is_valid() { @is_valid() and @is_same_as(old self) }

  vacancies = @vacant.size + @vacant_far
  count = @near.size + @far.size - vacancies
  if vacancies <= count + 2 * few { return }

  (cut, vacant) = @find_cut(vacancies_kept(count))
  (far, far_indexes) = @gather_from(cut, count - (cut - vacant.size))
  (near, directory) = (lists.copy_of(@near[..cut]), Directory.of(far_indexes))
  self = Roots { near, far, vacant, far_indexes, directory }
}

// The more vacant entries stay, the fewer roots have to move to `far`, where they're slower to
// read. With a quarter as many as there are roots, over a third of the roots still have to be
// removed before the next cut, and that pays for it.
fn vacancies_kept(count: Int) -> Int { count / 4 + few }

// Returns where to cut `near` so that it keeps at most this many vacant entries, and their indexes.
fn Roots.find_cut(self, most_vacant: Int) -> (Size, List<Size>) {
  claim result.0 <= @near.size and are_vacant(@near[..result.0], result.1)

  var vacant = List<Size>(), cut = 0
  while cut < @near.size and vacant.size < most_vacant {
    if @near[cut].at == null { lists.push(edit vacant, cut) }
    cut += 1
  }

  (cut, vacant)
}

// Returns the entries and the indexes of the `count` roots beyond a cut, from the highest down.
fn Roots.gather_from(self, cut: Size, count: Int) -> (List<RootEntry>, List<Size>) {
  claim if @is_valid() and cut <= @near.size { @are_gathered(result.0, result.1, cut) }

  var far = lists.with_room<RootEntry>(count), far_indexes = lists.with_room<Size>(count)
  for place, entry in @far {
    invariant if @is_valid() { @are_gathered(far, far_indexes, @index_at(place) + 1) }

    if entry.at == null { continue }

    far.push(entry)
    far_indexes.push(@far_indexes[place])
  }

  for index in reverse cut..@near.size {
    invariant if @is_valid() { @are_gathered(far, far_indexes, index) }

    if @near[index].at == null { continue }

    far.push(@near[index])
    far_indexes.push(index)
  }

  (far, far_indexes)
}

// Brings every entry up to date after a packing.
pub fn Roots.catch_up(edit self, moves: Moves) {
  claim if (old self).is_valid() and moves.applied(null) == null { @has_caught_up(old self, moves) }

  move_all(edit @near, moves)
  move_all(edit @far, moves)
}

pub fn move_all(edit entries: [RootEntry], moves: Moves) {
  claim have_moved(old entries, entries, moves)

  for edit entry in entries { entry.at = moves.apply(entry.at) }
}

// The entry of the root that has this index. It's vacant if there's no such root.
pub spec fn Roots.entry(self, index: Int) -> RootEntry {
  opaque

  claim not 0 <= index < @near.size or result == @near[index]
  claim 0 <= index <= 1 << 56 or result == RootEntry {}

  if 0 <= index < @near.size { return @near[index] }
  place = @far_indexes.find_where(other => other == index) else return RootEntry {}
  @far.get(place) else RootEntry {}
}

// Whether no index has two entries, and none that a root has can be given out.
pub spec fn Roots.is_valid(self) -> Bool {
  @far.size == @far_indexes.size
    and fall_to(@far_indexes, @near.size)
    and are_vacant(@near, @vacant)
}

spec fn fall_to(indexes: [Size], least: Int) -> Bool {
  every one in 0..indexes.size {
    indexes[one] >= least and every other in 0..one { indexes[other] > indexes[one] }
  }
}

spec fn are_vacant(near: [RootEntry], vacant: [Size]) -> Bool {
  every one in 0..vacant.size {
    vacant[one] < near.size
      and near[vacant[one]].at == null
      and every other in 0..one { vacant[other] != vacant[one] }
  }
}

pub spec fn Roots.differs_only_at(self, earlier: Roots, index: Int, entry: RootEntry) -> Bool {
  @is_valid() and @entry(index) == entry and every other: Int {
    other == index or are_alike(@entry(other), earlier.entry(other))
  }
}

pub spec fn Roots.has_caught_up(self, earlier: Roots, moves: Moves) -> Bool {
  @is_valid() and every index: Int { has_moved(earlier.entry(index), @entry(index), moves) }
}

pub spec fn have_moved(was: [RootEntry], entries: [RootEntry], moves: Moves) -> Bool {
  entries.size == was.size
    and every place in 0..entries.size { has_moved(was[place], entries[place], moves) }
}

spec fn has_moved(was: RootEntry, entry: RootEntry, moves: Moves) -> Bool {
  entry.refs == was.refs and entry.at == moves.applied(was.at)
}

pub spec fn Roots.is_same_as(self, earlier: Roots) -> Bool {
  every index: Int { are_alike(@entry(index), earlier.entry(index)) }
}

spec fn are_alike(one: RootEntry, other: RootEntry) -> Bool {
  one == other or (one.at == null and other.at == null)
}

// Whether only the entries have changed, and not where any root is stored.
pub spec fn Roots.has_places_of(self, earlier: Roots) -> Bool {
  identical(self, Roots { ..earlier, near: @near, far: @far })
    and @near.size == earlier.near.size
    and @far.size == earlier.far.size
}
