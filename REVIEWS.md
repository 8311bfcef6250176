# Reviews

## 2027-01-07, of commit 957e28d
**Tried,** through callers that aren't committed:
- 24,500 random runs of 30 phases each, with limits of up to 64 MiB. They mixed eleven patterns of sizes, thinned the survivors out, collected, trimmed and changed the limit. No object was lost, split or left outside the size, no half-empty heap refused an object or a limit, and no growth was missed. The size after a trim or a lower limit was always right.
- An object of 7.75 GiB, all data and then all references, in a heap that grew to 8 GiB and was then limited to 32 KiB. An object of 2^57 words. Odd options to the demo. All were right.
- Lower limits on full heaps of 1 MiB to 1 GiB, and the same rush hour with its cars held in different ways, comparing time and memory. That found the bugs below.

A car and a lane change are as in the ticket. Memory is the program's resident size.

### Bugs
**1. Roots that were removed go on slowing the heap down, by 150 times here.**
- Input: `Heap.between(256 KiB, 8 GiB)`. Make 3,000,000 cars with a root each, and then remove every root. Set the limit to 8 MiB and trim, which leaves a size of 256 KiB with nothing alive. Make 200 million lane changes.
- Right: under a second. They take 0.64 s if the same cars were held as a chain by one root, and either way the heap now has no root and no object. SPEC.md asks for tens of millions of allocations in seconds.
- Seen: 95 s, for the same 13,020 collections. With a least size of 1 MiB it's 23 to 26 s against 0.8 s.

**2. Part of the rush hour's memory never goes back to the system.** Memory should follow the present size, and not the largest so far. README.md allows 8 bytes for a root, and nothing for a root that's gone or for an earlier call's arguments.
- Input: the ticket's case 3, with a root for each car in place of the chain. Remove all but every 20th root, and lower the limit to 64 MiB.
  - Right: under 20 MiB, as in case 3, since 100,000 roots take 0.8 MB.
  - Seen: a size of 8,003,584 bytes, but 40 MiB held, and 44 MiB after 20 million more lane changes. After bug 1's input with a least size of 1 MiB, the empty heap holds 54 MiB, against 4 MiB for the chain.
- Input, with just one root: `Heap.between(1 MiB, 8 GiB)`. Make a chain of 3,000,000 cars, and a table of them all by `allocate(0, cars, [])`. Remove the root, set the limit to 8 MiB and trim.
  - Right: 4 MiB, as when `allocate_blank` makes a table of that size.
  - Seen: a size of 1 MiB with nothing alive, but 30 MiB held, also after 200 million lane changes and another trim.

### Known gaps, for the owner to decide
README.md or NOTES.md names each of these. They could all hurt on a machine whose allowance of memory has just been cut.
- **A shrink can hold more than the ticket allows,** which is the old size plus one copy of the live data. NOTES.md says the same, but README.md adds the holes. A heap of 1 GiB with 389 MiB alive, in objects of 1,640 bytes, peaked at 1,518 MiB when its limit was lowered to twice that, against 1,413 allowed. A trim with four cars alive in every five peaked at 1,525 against 1,417.
- **A limit can be refused though a heap of that size would hold the data.** Fill a heap at its limit of 1 MiB with cars, and drop every fifth. A limit that the rest would fill to 80% fails with `LimitTooLow`. At 2 MiB and up, 85% was accepted.
- **A tight limit is a long pause.** In a full heap of 1 GiB, one that the cars fill to 90% took 9 s, and 96% took 37 s and 62 collections, on a busy machine.
- **A heap of one size can double its memory when it first grows.** In a program that had freed a similar heap, one of 24 MiB that was given a limit of 26 MiB then held 51 MiB.
