# Notes

## Open questions
None.

## Rules that must always hold
1. Whatever I can reach from a root keeps its tag, its data and its references, however often the heap is collected.
2. When an object moves, all my references to it lead to the same single copy.
3. No two of my live objects overlap.
4. Running out of room, even midway through an evacuation, loses nothing, and I can go on using the heap.
5. The room of what I can't reach comes back, so a heap of about twice my live data is enough.
6. A reference that I kept too long stops my program. It never reads or damages another object.
