# Notes

## Open questions
None.

## Rules that must always hold
1. Whatever I can reach from a root keeps its tag, its data and its references, however often the heap is collected, grows, shrinks or is given a new limit.
2. When an object moves, large or small, all my references to it lead to the same single copy.
3. No two of my live objects overlap.
4. Running out of room, even midway through an evacuation or while large objects are being moved, loses nothing, and I can go on using the heap.
5. The room of what I can't reach comes back. If my live data, with the object that I ask for, fills at most half of a limit of 256 KiB or more, I get the object. That holds for any mix of sizes, whatever size the heap has now, and whatever it held earlier. Above half, or with a smaller limit, I may be refused. A heap of one size has that as its limit, until I change it.
6. A reference that I kept too long, or a reference or a root that's from another heap, stops my program. It never reads or damages another object. The limit is that two heaps which drew the same random number can't be told apart, and may take each other's references and roots. To avoid that, I make all of a simulation's heaps under one source of random numbers, or under sources with different seeds. A test that has parameters needs one source too, as in `with Random = FakeRandom.new()`.
7. My heap's size is always between its least size and its limit, and every live object lies inside the present size.
8. Once its limit has changed, my heap grows, shrinks and refuses by the same rules as one that was made with that limit.
9. Roots that I've removed cost my collections no time to speak of, and each root that I keep still leads to its own object.
10. A heap of 256 KiB or more that's at most half full doesn't go on collecting over three times as often because of where its large objects lie. Packings count as collections.

## Other rules
- An allocation that's refused has still collected, so Refs expire then too.
- One allocation may run several collections, and `stats.collections` counts each. `collect()` runs exactly one.
- Allocating a large object may collect even though the heap is mostly empty, to move small objects out of its way. That happens a few times at each size that a heap has, and counts like any other allocation that collects toward growing and shrinking.
- Large objects are moved to avoid a refusal, or constant collecting, even in a heap that's over half full or under 256 KiB. They aren't moved for an object that would be refused anyway.
- A heap runs about six collections too many before it's first packed for collecting too often, and more if it's over half full. One early collection alone is never enough. A half-empty heap whose large objects keep getting scattered is then packed again without that wait.
- A heap is left alone while it collects less than two and a half times as often as it could, by its own estimate. That's a margin for rule 10, so one that's under three times may be packed.
- Packing counts as one collection. It may move small objects too, and each object that it moves counts once in `stats.evacuated`.
- The two spare blocks are 16 KiB, so a heap of under about 64 KiB needs to be more than twice its live data. One of under 256 KiB may too, if it keeps large objects as well as small ones.
- The fitting size that a heap takes is two and a half times the need, rounded up to a block. A trim shrinks any heap that's larger than that.
- When a heap is made, its least size is compared with its limit before either is rounded.
- The count toward three starts again whenever the size changes, by a trim too. A trim that leaves the size alone neither counts nor interrupts. A refused allocation interrupts, unless its need is under a quarter.
- A need that's within the limit grows the heap, even if the object is then refused at the limit.
- Growing takes no collection of its own. Shrinking compacts and packs the heap, so a trim that shrinks counts as several collections, and one that doesn't as one.
- A limit at or above the present size only sets how far the heap may grow. One below it collects, and shrinks the heap to the fitting size, which counts as one shrink and may count as several collections. One below the rounded least size stops the program. Refs expire at every change, even to the same limit.
- A limit is too low when the live objects can't be moved into it and still leave the spare blocks that any heap of that size keeps. Live data of at most half of a limit of 256 KiB or more always fits. Cars fit up to about 95% of it. Objects that divide a block badly fit less well, and so do those in a heap of a few MiB that's full, since it has little room to move them in.
- A limit that's refused has still collected, so Refs expire. It may have moved small objects, but not large ones, and it neither counts toward three nor interrupts.
- A heap that's shrinking may hold its old size plus one copy of its live data for a moment. That copy may include the holes in its blocks.
- Once a heap has shrunk or been trimmed, its memory follows its present size and the roots that I hold now. Removing a root gives nothing back before the next collection.
- A root always has an object. A Root that's dropped without `remove_root` keeps it for as long as the heap.
