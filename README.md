# markregion
A garbage-collected heap inside one large array, for programs such as a traffic simulation, where a lane change is forgotten in moments, a route lasts a journey and a bus runs all day. Objects may share each other and form cycles, and each lives for as long as a root leads to it.

Add it with `stet add PATH/TO/THIS/FOLDER city/markregion`, and write `may use Random` below its entry in your package.stet. Each heap draws one random number, by which it knows its own Refs and Roots.

```stet
import city/markregion { Heap }

const route_tag: u8 = 1
const bus_tag: u8 = 2
const lane_change_tag: u8 = 3

fn main() {
  var heap = Heap.new(1 << 20)  // The size in bytes.

  // An object has a tag, references, and 32-bit words of data.
  route = heap.allocate(route_tag, [], [4, 8, 15])
  bus = heap.add_root(heap.allocate(bus_tag, [route, none], [0]))

  for _ in 0..1_000_000 {
    change = heap.allocate(lane_change_tag, [heap.root(bus)], [1])
    heap.set_ref(heap.root(bus), 1, change)  // The one before is now garbage.
    heap.data(heap.root(bus))[0] += 1
  }

  // `route` has expired by now, so it's found again through the root.
  stops = heap.ref(heap.root(bus), 0) else panic("a bus has a route")
  Console.print("{heap.data(heap.root(bus))[0]} lane changes on route {heap.data(stops)}")
  heap.remove_root(bus)
}
```

**A `Ref` lasts until the next allocation or collection,** since either may move or free its object. Using it later always panics, even if nothing moved. Keep what you need in a `Root`, or in an object that a root leads to. Giving a Ref or a Root to another heap panics too, and a heap can't be copied.

**A heap that's half empty doesn't refuse.** In a heap of 256 KiB or more, an allocation succeeds whenever the live objects and the new one take at most half of the heap's size, counted as `stats` counts live bytes. That holds for any mix of sizes, and whatever the heap held earlier. Nor does such a heap go on collecting far more often because of where its large objects lie. Above half, or in a smaller heap, an allocation may be refused.

**An object's offset can change.** A small one's can whenever Refs expire. A large one's (over 2 KiB) can only change during an allocation, and only when the heap would otherwise refuse that or go on collecting too often. `collect()` never changes it.

| Call | What it does |
|-|-|
| `Heap.new(bytes)` | Makes a heap of 32 KiB to 8 GiB. About twice your live data is a good size. |
| `allocate(tag, refs, data)` | Makes an object, and collects first if it has to. Fails with `OutOfMemory` if there's still no room, and the heap stays usable. |
| `allocate_blank(tag, ref_count, data_count)` | The same, with references that are none and data that's zeros. |
| `ref(object, i)`, `set_ref(object, i, target)` | Read and write a reference. |
| `data(object)` | Returns the data words, which you can change in place. |
| `tag(object)`, `ref_count(object)` | Return what the object was made with. |
| `offset(object)` | Returns where it starts in the array. Compare these to tell whether two Refs are the same object. |
| `is_current(object)` | Says whether a Ref may still be used. |
| `add_root(object)`, `root(r)`, `set_root(r, object)`, `remove_root(r)` | Register, read, change and release a root. |
| `collect()` | Collects now, and leaves large objects where they are. |
| `stats` | Counts collections, live objects and bytes, and the moves of objects, small or large. |

## The demo and the benchmark
    stet build demo/main.stet -o tmp/traffic
    tmp/traffic
    tmp/traffic --vehicles 100000 --ticks 200 --heap-mib 20

By default the demo drives 1.25 million cars and buses through a city. That's 31 million allocations, with 2.8 million objects (112 MiB) alive in a heap of 224 MiB. It takes 5 to 10 seconds on one core of a shared server, mostly in the simulation itself. demo/traffic.stet is a good place to start from.

    stet build bench/main.stet -o tmp/day
    tmp/day

The benchmark is a whole day in which the caller does little but use the heap: 200 million allocations, with 1.5 million vehicles and 2.9 million objects (223 MiB) alive in a heap of 445 MiB. It collects 29 times, at about 70 ms each, and peaks at 450 MiB. It picks its vehicles at random, so most of its time is its own cache misses, and that took from one to two minutes as the server got busier.

## How it works
- **Blocks and lines.** A block is 8 KiB, and has 512 lines of 16 bytes, so the room of one dead car can be used again. A small object has a 4-byte header, and a reference is a 4-byte offset. Allocation bumps through the holes between used lines, and then through free blocks.
- **Neighbors.** Holes are filled from their ends, so an object usually sits right before the one that was made before it, and evacuation keeps the two together. Make a route and then its car, and one cache miss often serves both.
- **Tracing** stops the program, and marks exactly the lines that live objects touch.
- **Evacuation.** A thirty-second of the blocks, and at least two, are kept spare. A collection copies objects out of the blocks that the last one found emptiest, and when the spare room runs out it leaves the rest where they are. If the heap is still fragmented, further collections compact it. So an object of up to 2 KiB is only refused once every block of small objects is over three quarters full.
- **Large objects,** of over 2 KiB, take runs of lines in blocks of their own, and the rest of such a block is no use to small ones. Small objects are moved out of their way.
- **Packing** is the last resort, when the gaps between large objects hold the room that's needed. It swaps the small blocks to the top of the array and slides the large objects together at the bottom, and one more trace brings the references up to date. It works in place, so it can't run out of room. A heap is also packed once those gaps have gone on making it collect over three times as often as it should.
- **Memory.** The array is reserved at once, in huge pages where the system has them, and filled as it's used. It may all be filled at once if large objects take over a tenth of it, if the heap is packed, or if it's small. Besides the heap's size there are 36 KiB of margins, the tables of lines and blocks (under 1% of the heap), 8 bytes for a root, and the trace's stack (up to 8 bytes for a live object). While it's being packed, it also has a table of what went where (about 0.5% of the heap at most).

## What's proved, and what's tested
**Proved,** for every heap, every size of object, every choice of blocks to evacuate, and whenever the heap is packed:
- **Contents.** After a collection or an allocation, any path of references from a root leads to the same tag, count of references and data as before.
- **One copy.** Two such paths lead to one object afterward exactly if they did before.
- **No overlap.** No two live objects share a word, and the allocator never hands out a word of one. A small object is always in a small block, and a large one in large blocks, even after it has moved.
- **Running out of room.** All of that holds wherever an evacuation runs out of room, and when an allocation is refused. It goes on holding for the calls after that.
- **The calls.** An allocation that succeeds makes a new object with the tag, references and data that were asked for. Reading gives what the object holds. Writing a reference, a data word or a root changes that and nothing else, and a new root never takes the place of one that's in use.
- **Half full, in part.** Once all but one of the small blocks are over three quarters full, a heap of 256 KiB or more has enough blocks for any object that leaves it half full. That's only the arithmetic, and it takes the heap's counts on trust.
- **Expiry.** Every allocation, even a refused one, and every collection makes all earlier Refs expire for good.
- **Lines.** Marking a range adds just the lines that it touches, across groups too. A search of a map of lines finds the first hole that's long enough, whenever there is one. The shortcut for a nearby hole finds that same hole if it ends in the group, and marks just that.
- **Headers.** A header reads back with the tag and the counts that were written, and the object's data lies inside its room. Flipping the mark changes none of those. A forwarding header reads back with its offset, and can't be mistaken for an ordinary one.

promises.stet states the first three as a caller sees them. The claims on each call are in markregion.stet, in terms that rules.stet and collector/graph.stet define.

**Where the proofs stop:**
- They're about calls that return or fail with `OutOfMemory`. That a correct call never panics and always ends is only tested.
- Each call is proved to keep the heap sound if its Refs and Roots came from that heap, and a new heap is proved to be sound. Other Refs and Roots are stopped by the checks below.
- `data` lends its words, so it's proved through a caller that reads them all and one that writes a word.
- A heap that refused every allocation, or never freed anything, would meet every claim on it.

**Checked on every call,** with a panic:
- That a Ref hasn't expired, and that an index is inside its object. It's proved that no call skips these.
- That a Ref or a Root is from this heap. That rests on each heap's random number, so the chance that one check misses is about 1 in 2^63 for a Ref, and that times the number of roots for a Root.
- That an object which a reference or a root leads to is in the part of the array that has been filled. That the array always grows far enough is only tested.

**Only tested:** that the room of unreachable objects comes back, which blocks are searched for a hole and which are evacuated, when large objects move and that `collect()` never moves them, that compaction and packing really get a half-empty heap its object, how often it collects, and the figures in `stats`.

The tests compare the heap with a plain graph that never frees anything. Those runs include objects of over 511 references or 8,190 data words, evacuations that run out of room midway, and packings that move large objects, and they check that they get there. Others fill a heap with any mix of sizes and thin it out several times, and check that it can still be filled to half, that a large object gets any gap that it fits in, and that it collects about as often as a heap that only ever made the survivors. Still others try each use of an expired Ref or another heap's, and compare the demo and the benchmark with the same traffic in ordinary values. At full size, test/full_size.stet compares the demo, test/morning.stet compares a tenth of the day, and test/long_routes.stet packs a heap of 1 GiB. slow/whole_day.stet does the whole day, and isn't part of the gate.
