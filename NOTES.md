# Notes

## Open questions
- SPEC.md keeps large objects separately, and also asks for a heap of about twice the live data. The two can conflict. Large objects never move and never share a block with small ones, so a heap that's far from half full can refuse an allocation in two ways:
  - A large survivor keeps its whole block from small objects. Fill a heap with routes of 2 KiB and keep every fourth, and it refuses a car though it's a quarter full. Should the rest of such a block be lent to small objects as a last resort? For now it isn't.
  - A new large object has to fit between the survivors. Ten routes of 4 KB, spread over an otherwise empty heap of 64 MiB, make it refuse a table of 10 MiB. Should large objects be moved as a last resort? That would cure both, but their offsets could then change. For now they aren't.

## Rules that must always hold
1. Whatever I can reach from a root keeps its tag, its data and its references, however often the heap is collected.
2. When an object moves, all my references to it lead to the same single copy.
3. No two of my live objects overlap.
4. Running out of room, even midway through an evacuation, loses nothing, and I can go on using the heap.
5. The room of what I can't reach comes back, so a heap of about twice my live data is enough (but see the open question).
6. A reference that I kept too long, or a reference or a root that's from another heap, stops my program. It never reads or damages another object.

## Other rules
- An allocation that's refused has still collected, so Refs expire then too.
- One allocation may run several collections, and `stats.collections` counts each. `collect()` runs exactly one.
- Allocating a large object may collect even though the heap is mostly empty, to move small objects out of its way. That happens a few times in a heap's life.
- The two spare blocks are 16 KiB, so a heap of under about 64 KiB needs to be more than twice its live data. One of about that size may too, if it keeps large objects as well as small ones.
- A root always has an object. A Root that's dropped without `remove_root` keeps it for as long as the heap.
