# Notes

## Open questions
None.

## Rules that must always hold
1. Whatever I can reach from a root keeps its tag, its data and its references, however often the heap is collected, resized or given a new limit, and whatever other roots I remove. Running out of room, even midway through moving objects, loses nothing, and I can go on using the heap.
2. When an object moves, large or small, all my references to it lead to the same single copy.
3. No two of my live objects overlap.
4. The room of what I can't reach comes back. If my live data, with the object that I ask for, fills at most half of a limit of 256 KiB or more, I get the object. That holds for any mix of sizes, whatever size the heap has now, and whatever it held earlier.
5. A reference that I kept too long, or a reference or a root that's from another heap, stops my program, and never reads or damages another object. The one exception is two heaps that drew the same random number, which README.md says how to avoid.
6. My heap's size is always between its least size and its limit, and every live object lies inside the present size. Once its limit has changed, it grows, shrinks and refuses by the same rules as a heap that was made with that limit.
7. Roots that I've removed cost my collections no time to speak of.
8. A heap of 256 KiB or more that's at most half full doesn't go on collecting over three times as often because of where its large objects lie. Packings count as collections.

## Other rules
README.md defines the need, the fitting size and a lull.

**Collections**
- An allocation that's refused has still collected. So has a limit that's refused, which may have moved small objects, but not large ones.
- Allocating a large object may collect even though the heap is mostly empty, to move small objects out of its way. That happens a few times at each size that a heap has, and counts toward growing and shrinking like any other allocation that collects.
- Packing counts as one collection. It may move small objects too, and each object that it moves counts once in `stats.evacuated`.
- Growing takes no collection of its own. Shrinking compacts and packs the heap, so it takes several. A trim that doesn't shrink takes one.

**Moving large objects**
- They're moved to avoid a refusal, or constant collecting, even in a heap that's over half full or under 256 KiB. They aren't moved for an object that would be refused anyway.
- A heap is left alone while it collects less than two and a half times as often as it could, by its own estimate. That's a margin for rule 8, so one that's under three times may be packed.
- Beyond that, it runs about six collections too many before it's first packed, and more if it's over half full. One early collection alone is never enough. A half-empty heap whose large objects keep getting scattered is then packed again without that wait.

**Sizes and limits**
- The two spare blocks are 16 KiB, so a heap of under about 64 KiB needs to be more than twice its live data. One of under 256 KiB may too, if it keeps large objects as well as small ones.
- A new heap compares its least size with its limit before either is rounded. `set_limit` compares with the rounded least size.
- A need that's within the limit grows the heap, even if the object is then refused at the limit.
- The count of lulls starts again whenever the size changes. A `collect()`, a trim or a new limit that leaves the size alone neither counts as a lull nor interrupts them. A refused allocation interrupts them, unless its need is under a quarter of the size.
- A limit is too low when the live objects can't be moved into it and still leave the spare blocks that any heap of that size keeps. Cars fit up to about 95% of it. Objects that divide a block badly fit less well, and so do those in a full heap of a few MiB, which has little room to move them in.
- Once a heap has shrunk or been trimmed, its memory follows its present size and the roots that I hold now.
