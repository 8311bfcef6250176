# Reviews

## 2027-01-07, of commit 957e28d
**Tried,** through callers that aren't committed:
- 24,500 random runs of 30 phases each, with limits of up to 64 MiB. They mixed eleven patterns of sizes, thinned the survivors out, collected, trimmed and changed the limit. No object was lost, split or left outside the size, no half-empty heap refused an object or a limit, and no growth was missed. The size after a trim or a lower limit was always right.
- An object of 7.75 GiB, all data and then all references, in a heap that grew to 8 GiB and was then limited to 32 KiB. An object of 2^57 words. Odd options to the demo. All were right.
- Lower limits on full heaps of 1 MiB to 1 GiB, and the same rush hour with its cars held in different ways, comparing time and memory. That found the bugs below.

A car and a lane change are as in the ticket. Memory is the program's resident size.

### Bugs
**1. Roots that were removed go on slowing the heap down, by 150 times here.**
- Input: `Heap.between(256 KiB, 8 GiB)`. Make 3,000,000 cars with a root each, and then remove every root. Set the limit to 8 MiB and trim, which leaves a size of 256 KiB with nothing alive. Make 200 million lane changes.
- Right: under a second. They take 0.64 s if the same cars were held as a chain by one root, and either way the heap now has no root and no object. SPEC.md asks for tens of millions of allocations in seconds.
- Seen: 95 s, for the same 13,020 collections. With a least size of 1 MiB it's 23 to 26 s against 0.8 s.

**2. Part of the rush hour's memory never goes back to the system.** Memory should follow the present size, and not the largest so far. README.md allows 8 bytes for a root, and nothing for a root that's gone or for an earlier call's arguments.
- Input: the ticket's case 3, with a root for each car in place of the chain. Remove all but every 20th root, and lower the limit to 64 MiB.
  - Right: under 20 MiB, as in case 3, since 100,000 roots take 0.8 MB.
  - Seen: a size of 8,003,584 bytes, but 40 MiB held, and 44 MiB after 20 million more lane changes. After bug 1's input with a least size of 1 MiB, the empty heap holds 54 MiB, against 4 MiB for the chain.
- Input, with just one root: `Heap.between(1 MiB, 8 GiB)`. Make a chain of 3,000,000 cars, and a table of them all by `allocate(0, cars, [])`. Remove the root, set the limit to 8 MiB and trim.
  - Right: 4 MiB, as when `allocate_blank` makes a table of that size.
  - Seen: a size of 1 MiB with nothing alive, but 30 MiB held, also after 200 million lane changes and another trim.

### Known gaps, for the owner to decide
README.md or NOTES.md names each of these. They could all hurt on a machine whose allowance of memory has just been cut.
- **A shrink can hold more than the ticket allows,** which is the old size plus one copy of the live data. NOTES.md says the same, but README.md adds the holes. A heap of 1 GiB with 389 MiB alive, in objects of 1,640 bytes, peaked at 1,518 MiB when its limit was lowered to twice that, against 1,413 allowed. A trim with four cars alive in every five peaked at 1,525 against 1,417.
- **A limit can be refused though a heap of that size would hold the data.** Fill a heap at its limit of 1 MiB with cars, and drop every fifth. A limit that the rest would fill to 80% fails with `LimitTooLow`. At 2 MiB and up, 85% was accepted.
- **A tight limit is a long pause.** In a full heap of 1 GiB, one that the cars fill to 90% took 9 s, and 96% took 37 s and 62 collections, on a busy machine.
- **A heap of one size can double its memory when it first grows.** In a program that had freed a similar heap, one of 24 MiB that was given a limit of 26 MiB then held 51 MiB.

## 2027-01-07, second review, of commit 7866a90
The code hasn't changed since the review above, so its bugs still stand.

**Tried,** from a separate project that added this package, and isn't committed:
- 15,000 long, steady days in heaps of 1 to 256 MiB, with 38% or 47% alive and mixed sizes, counting collections against the room that there was. Nothing was refused, and nothing panicked. The counts led to the bugs below.
- A heap of 8 GiB filled with 260 million cars, thinned out, and then made to move them to its very last words. Random graphs of up to 3 million objects, whose live counts matched a plain search. Heaps that grow and are trimmed inside tasks. Objects made from a copy of the heap's own data, while it collects. README.md's three examples. All were right.
- Copying a Root, using a removed one, and keeping `data` across a collection. None of those compiles.

A snapshot is an object with only data, that nothing keeps. Times are from a busy machine.

### Bugs
Both break README.md's promise that a heap which is at most half full doesn't "go on collecting far more often because of where its large objects lie". NOTES.md only leaves alone one that collects up to three times as often as it could.

**1. A few scattered routes make a half-full heap collect 21 times as often, and it never recovers.**
- Input: `Heap.new(256 MiB)`. Fill a rooted table with 23,500 routes of 1,000 data words, and keep places 0, 50, 100 and so on. Then make a chain of 5,310,000 cars, unlink 4 in a row of every 17, and call `collect()`. Make 5,000 snapshots of 2 MiB. The need is 49.9% of the size.
- Right: about 119 collections and 7 s, which is what it takes if the 470 routes that are kept are the first 470.
- Seen: 2,499 collections and 159 s. Every second snapshot collects, at the same pace to the end.
- A smaller input: 32 MiB, 3,000 routes, 657,000 cars and 50,000 snapshots of 256 KiB take 24,999 collections, against 1,190. With 640,000 cars (48%) every fourth snapshot collects, and with 600,000 (45%) every ninth. Some nearby inputs do recover, after a few hundred snapshots, so check a cure on a long run.

**2. Routes that end in no particular order make a heap that's a third full collect 8 times as often.**
- Input: `Heap.new(256 MiB)`. Fill a rooted table with 7,000 routes of 1,000 to 2,000 data words, and make a chain of 1,500,000 cars. On each of 10,000 ticks, make 10 such routes, each into a random place of the table, and then a snapshot of a random size up to 4 MiB. The need is 35% of the size at most.
- Right: at most about 400 collections. The same allocations take 128, and 6 s, if the new routes aren't stored, which leaves as much alive.
- Seen: 992 collections and 25 s, at an even pace. A heap of 1 GiB with 46% alive and snapshots of up to 2 MiB took 135 against 21.

### Known gaps, for the owner to decide
- **A limit that's accepted can leave the heap crawling, with no refusal.** Make a chain of 2,000,000 cars in `Heap.between(1 MiB, 8 GiB)`, and lower the limit to 66,068,480 bytes, which is the lowest that it takes. One million lane changes then take 7,812 collections and 179 s. With 240 KiB more they take 1.6 s. Nothing is promised above half, but a caller who looks for the lowest limit lands just here.
- **Heaps that draw the same random number take each other's Refs,** against rule 6. README.md puts that chance at 1 in 2^63. But if a simulation makes each heap under its own `Random` with one seed, `south.data(bus)[0] = 99` with the north heap's `bus` changes the south heap's object, and nothing stops. In a caller's test that has parameters, Stet gave both heaps 0, and `south.is_current(bus)` was true.
- **A refused object can fill the whole array.** A heap of 1 GiB with 3,000,000 cars held 95 MiB. After it refused an object of 950 MiB, which couldn't fit beside them, it held 1,033 MiB. That's within its size, but isn't among README.md's reasons for filling it all at once.
