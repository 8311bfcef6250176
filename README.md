# markregion
A garbage-collected heap inside one large array, for programs such as a traffic simulation, where a lane change is forgotten in moments, a route lasts a journey and a bus runs all day. Objects may share each other and form cycles, and each lives for as long as a root leads to it.

Add it with `stet add PATH/TO/THIS/FOLDER city/markregion`, and write `may use Random` below its entry in your package.stet. Each heap draws one random number, by which it knows its own Refs and Roots, so don't make two heaps under sources that have the same seed (see below).

```stet
import city/markregion { Heap }

const route_tag: u8 = 1
const bus_tag: u8 = 2
const lane_change_tag: u8 = 3

fn main() {
  var heap = Heap.new(1 << 20)  // The size in bytes.

  // An object has a tag, references, and 32-bit words of data.
  route = heap.allocate(route_tag, [], [4, 8, 15])
  bus = heap.add_root(heap.allocate(bus_tag, [route, none], [0]))

  for _ in 0..1_000_000 {
    change = heap.allocate(lane_change_tag, [heap.root(bus)], [1])
    heap.set_ref(heap.root(bus), 1, change)  // The one before is now garbage.
    heap.data(heap.root(bus))[0] += 1
  }

  // `route` has expired by now, so it's found again through the root.
  stops = heap.ref(heap.root(bus), 0) else panic("a bus has a route")
  Console.print("{heap.data(heap.root(bus))[0]} lane changes on route {heap.data(stops)}")
  heap.remove_root(bus)
}
```

**A `Ref` lasts until the next allocation, collection, trim or change of limit,** since each may move or free its object. Using it later always panics, even if nothing moved. Keep what you need in a `Root`, or in an object that a root leads to. Giving a Ref or a Root to another heap panics too, within the limit below, and a heap can't be copied.

**Two heaps that draw the same random number can't be told apart.** Each may then take the other's Refs and Roots without a panic, and read or damage its own objects through them. That happens whenever you make each heap under its own `Random` with the same seed. A package has nothing else to know a heap by, so it's up to you to avoid it:
- **In a simulation,** make all your heaps under one `Random`, either the system's or a single seeded one, or else give each source a different seed. A heap only draws when it's made, and its number changes nothing else that it does. So your runs are still repeatable if you make the heaps outside your `with Random`, and seed only the traffic.
- **In a test that has parameters,** Stet generates the numbers, and often gives two heaps the same one. Give the test one source for all of its heaps, with `import clock { FakeRandom }` and `test "…" (cars: u8) with Random = FakeRandom.new() { … }`. That suits any other test too.

**A heap can grow for the rush hour, and shrink after it.** Give it a least size and a limit:

```stet
var heap = Heap.between(1 << 20, 8 << 30)  // It starts at 1 MiB, and may grow to 8 GiB.
fleet = heap.add_root(heap.allocate_blank(0, 10_000_000, 0))
Console.print("{heap.size() >> 20} MiB")  // 95 MiB

heap.remove_root(fleet)
heap.trim()  // Or go on allocating, and it shrinks by itself.
Console.print("{heap.size() >> 20} MiB")  // 1 MiB
```

The *need* is the live bytes, as `stats` counts them, plus the object that's being asked for. The *fitting size* is two and a half times the need, raised to 256 KiB, and then brought within the least size and the limit.
- The heap grows to the fitting size when an allocation has collected, and finds the need over half of the size or would otherwise be refused. Garbage alone never grows it. A need over the limit is refused without growing.
- It shrinks to the fitting size once three allocations that collect, one after another, have each found the need under a quarter of the size. `trim()` does so at once. What it sheds goes back to the system.
- `collect()` never changes the size, and neither counts toward the three nor interrupts them.

**A running heap can be given a new limit.** That goes for a heap of one size too, which keeps that as its least size:

```stet
var heap = Heap.new(4 << 20)
heap.set_limit(256 << 20)
fleet = heap.add_root(heap.allocate_blank(0, 10_000_000, 0))
Console.print("{heap.size() >> 20} of {heap.limit() >> 20} MiB")  // 95 of 256 MiB

heap.set_limit(64 << 20)
Console.print("{heap.size() >> 20} of {heap.limit() >> 20} MiB")  // 64 of 64 MiB

// The fleet takes 38 MiB, so this fails, and the limit is still 64 MiB.
heap.set_limit(16 << 20) catch e { Console.print("{e}") }
heap.remove_root(fleet)
```

From then on it grows, shrinks and refuses by the same rules as a heap that was made with that limit.
- A limit at or above the present size only sets how far the heap may grow. Nothing is collected or moved, and `stats` and the count toward three stay as they were.
- A limit below the present size takes effect at once. The heap collects, and shrinks to the fitting size under the new limit. That counts as one shrink, and what it sheds goes back to the system.
- If the live objects don't fit, the call fails with `LimitTooLow`. Nothing is lost, and the heap keeps its old limit and size. They always fit if they take at most half of a limit of 256 KiB or more, and usually if they take 85% of it.
- A limit below the least size panics. Refs expire at every change, even to the same limit.

**A heap that's half empty doesn't refuse.** With a limit of 256 KiB or more, an allocation succeeds whenever the need is at most half of the limit. A heap of one size has that as its limit, until you change it. That holds for any mix of sizes, whatever size the heap has now, and whatever it held earlier. Nor does such a heap go on collecting far more often because of where its large objects lie. Over a long run it collects at most three times as often as it would with them side by side, with packings counted. Above half, or with a smaller limit, an allocation may be refused.

**An object's offset can change.** A small one's can whenever Refs expire. A large one's (over 2 KiB) can only change in `trim()`, in a `set_limit` that shrinks the heap, in an allocation that grows or shrinks the heap, or in one where the heap would otherwise refuse it or go on collecting too often. `collect()` never changes it.

| Call | What it does |
|-|-|
| `Heap.new(bytes)` | Makes a heap of one size, from 32 KiB to 8 GiB. About twice your live data is a good size. |
| `Heap.between(least, limit)` | Makes a heap that grows and shrinks between two such sizes. Each is rounded down to blocks of 8 KiB. A least size above the limit panics. |
| `size()` | Returns the present size in bytes. |
| `limit()` | Returns the limit in bytes. It expires nothing. |
| `set_limit(bytes)` | Sets a limit from 32 KiB to 8 GiB, rounded down to blocks, and shrinks the heap at once if it's larger than that. Fails with `LimitTooLow` if the live objects don't fit. |
| `allocate(tag, refs, data)` | Makes an object, and collects first if it has to. Fails with `OutOfMemory` if there's still no room, and the heap stays usable. |
| `allocate_blank(tag, ref_count, data_count)` | The same, with references that are none and data that's zeros. |
| `ref(object, i)`, `set_ref(object, i, target)` | Read and write a reference. |
| `data(object)` | Returns the data words, which you can change in place. |
| `tag(object)`, `ref_count(object)` | Return what the object was made with. |
| `offset(object)` | Returns where it starts in the array. Compare these to tell whether two Refs are the same object. |
| `is_current(object)` | Says whether a Ref may still be used. |
| `add_root(object)`, `root(r)`, `set_root(r, object)`, `remove_root(r)` | Register, read, change and release a root. |
| `collect()` | Collects now, and leaves large objects where they are. |
| `trim()` | Collects now, and shrinks the heap to the fitting size if that's smaller. It never fails. |
| `stats` | Counts collections, live objects and bytes, the moves of objects, small or large, and the heap's `growths` and `shrinks`. |

## The demo and the benchmark
    stet build demo/main.stet -o tmp/traffic
    tmp/traffic
    tmp/traffic --vehicles 100000 --ticks 200 --heap-mib 20
    tmp/traffic --heap-mib 1 --max-heap-mib 8192

By default the demo drives 1.25 million cars and buses through a city. That's 31 million allocations, with 2.8 million objects (112 MiB) alive in a heap of 224 MiB. It takes 5 to 10 seconds on one core of a shared server, mostly in the simulation itself. With `--max-heap-mib` as the limit, `--heap-mib` is the least size, and the demo also prints the final size and the counts of growths and shrinks. From 1 MiB, the same day grows five times, to 263 MiB, and takes no longer. demo/traffic.stet is a good place to start from.

    stet build bench/main.stet -o tmp/day
    tmp/day

The benchmark is a whole day in which the caller does little but use the heap: 200 million allocations, with 1.5 million vehicles and 2.9 million objects (223 MiB) alive in a heap of 445 MiB. It collects 29 times, at about 70 ms each, and peaks at 450 MiB. It picks its vehicles at random, so most of its time is its own cache misses, and that took from one to two minutes as the server got busier.

## How it works
- **Blocks and lines.** A block is 8 KiB, and has 512 lines of 16 bytes, so the room of one dead car can be used again. A small object has a 4-byte header, and a reference is a 4-byte offset. Allocation bumps through the holes between used lines, and then through free blocks.
- **Neighbors.** Holes are filled from their ends, so an object usually sits right before the one that was made before it, and evacuation keeps the two together. Make a route and then its car, and one cache miss often serves both.
- **Tracing** stops the program, and marks exactly the lines that live objects touch.
- **Roots** are in a table, and a removed root's place is used again. A collection that finds most of the table vacant cuts it short, and moves the roots beyond the cut to a list that has no gaps. So its time follows the roots that you hold now. Until the table grows back to it, a root that has been moved takes longer to read: about 5 ns against 2 in the cache, and up to two or three times as long in a loop that does nothing else.
- **Evacuation.** A thirty-second of the blocks, and at least two, are kept spare. A collection copies objects out of the blocks that the last one found emptiest, and when the spare room runs out it leaves the rest where they are. If the heap is still fragmented, further collections compact it. So an object of up to 2 KiB is only refused once every block of small objects is over three quarters full.
- **Large objects,** of over 2 KiB, take runs of lines in blocks of their own, and the rest of such a block is no use to small ones. Small objects are moved out of their way.
- **Packing** is the last resort, when the gaps between large objects hold the room that's needed. It swaps the small blocks to the top of the array and slides the large objects together at the bottom, and one more trace brings the references up to date. It works in place, so it can't run out of room. A heap is also packed once those gaps have gone on making it collect over two and a half times as often as a packed one would, by its own estimate. If it's at most half full, it's packed as often as it takes to keep to that.
- **Growing** adds free blocks at the top. **Shrinking** compacts the small objects, packs everything at the bottom, and gives up the top. For a lower limit, it first squeezes together the blocks that are too full for compaction, which may take dozens of collections in a heap that's nearly full.
- **Memory** follows the present size. The array is reserved for that, in huge pages where the system has them, and filled as it's used. It may all be filled at once if large objects take over a tenth of it, if the heap is packed, or if it's small. Besides the heap's size there are 36 KiB of margins, the tables of lines and blocks (under 1% of the heap), the roots, and the trace's stack (up to 8 bytes for a live object). While it's being packed, it also has a table of what went where (about 0.5% of the heap at most).
- **Memory for roots** follows those that you held at the last collection. A root takes 8 bytes, or about 16 to 32 once many others have been removed, and the old table and the new are both held while it's cut short. Finding the moved ones also takes 16 bytes for every 4,096 places that the table had, up to the last of them. An allocation may take 8 bytes for each reference that it's given, which go back when the heap shrinks or is trimmed. Each of these lists reserves 32 MiB of address space once it reaches 1 MiB, since the runtime might otherwise keep it after it's freed. It may do that with your own lists too.
- **Memory while resizing.** From 2 MiB up, a heap that can resize reserves at least 32 MiB of address space, so that the runtime grows its array without a copy. One that was made with one size doesn't, so if that's under 32 MiB, its first growth may copy it, and the runtime may keep the old array for reuse. Stet can't give back just the end of a list, so shrinking copies the packed survivors to a new array and frees the old one. For that moment the program holds the old size plus the live data, with whatever holes are left in its blocks. The runtime may keep some of the freed tables for reuse, which was 13 MiB after a heap of 8 GiB.

## What's proved, and what's tested
**Proved,** for every heap, every size of object, every choice of blocks to evacuate, and whenever the heap is packed, grows, shrinks or is given a new limit:
- **Contents.** After a collection, a trim, a change of limit or an allocation, any path of references from a root leads to the same tag, count of references and data as before. That holds however many other roots were removed, and wherever the table then keeps this one.
- **One copy.** Two such paths lead to one object afterward exactly if they did before.
- **No overlap.** No two live objects share a word, and the allocator never hands out a word of one. A small object is always in a small block, and a large one in large blocks, even after it has moved.
- **Running out of room.** All of that holds wherever an evacuation runs out of room, and when an allocation or a limit is refused. It goes on holding for the calls after that.
- **The calls.** An allocation that succeeds makes a new object with the tag, references and data that were asked for. Reading gives what the object holds. Writing a reference, a data word or a root changes that and nothing else, and a new root never takes the place of one that's in use.
- **Size.** A heap starts at its least size, and after every call its size is between that and its limit. Every live object lies inside the present size. `collect()` never changes the size, or the count toward the three allocations that shrink a heap. `trim()` never grows the heap.
- **Limits.** Only `set_limit` changes the limit, and nothing changes the least size. If the call succeeds, the limit is the one that was asked for, rounded down, and the size is within that. A limit at or above the size always succeeds, and changes nothing else but which Refs are current. One below the size either counts as one shrink, or fails and leaves the limit, the size and that count toward three as they were.
- **Fitting sizes, in part.** Any new size that's worked out for growing or shrinking is two to three times the need, raised to 256 KiB and brought within the least size and the limit. A need over the limit calls for no growth.
- **Half full, in part.** Once all but one of the small blocks are over three quarters full, a heap of 256 KiB or more has enough blocks for any object that leaves it half full.
- **Expiry.** Every allocation, even a refused one, and every collection, trim or call of `set_limit` makes all earlier Refs expire for good.
- **Lines.** Marking an object adds just the lines that it touches. A search for a hole finds the first one that's long enough, whenever the lines that it searches have one. The quicker search for a nearby hole never takes a different one.
- **Headers.** A header reads back with the tag and the counts that were written, even after a collection has marked it, and the object's data lies inside its room. The header that a moved object leaves behind gives its new offset, and can't be mistaken for an ordinary one.

promises.stet states the first three as a caller sees them. The claims on each call are in markregion.stet, in terms that rules.stet and collector/graph.stet define.

**Where the proofs stop:**
- They're about calls that return or fail with `OutOfMemory` or `LimitTooLow`. That a correct call never panics and always ends is only tested.
- They assume that each Ref and Root came from this heap. Others are stopped by the checks below.
- `data` returns the words themselves, so it's proved through two small callers: one that reads them all, and one that writes a word.
- The two rules that are proved in part are only arithmetic. That the heap gives them the right counts, and acts on their answers, is only tested.
- The size is what `size()` returns. Nothing is proved about the program's memory, or about time.
- A heap that refused every allocation and every limit below its size, or never freed anything, would meet every claim on it.

**Checked on every call,** with a panic:
- That a Ref hasn't expired, and that an index is inside its object. It's proved that no call skips these.
- That a Ref or a Root is from this heap. That rests on each heap's random number, and doesn't hold for two that drew the same one. With the system's `Random`, the chance that one check misses is about 1 in 2^63 for a Ref, and that times the number of roots for a Root.
- That the place which is looked up for a moved root is really that root's. That the lookup always finds it is only tested.
- That an object which a reference or a root leads to is in the part of the array that has been filled. That the array always grows far enough is only tested.
- That shrinking cuts off no block that's in use. That compaction always leaves few enough is only tested.

**Only tested:**
- That the room of unreachable objects comes back, and that a half-empty heap really gets its object.
- When the heap grows and shrinks, and the size that it then takes.
- Which lower limits fit, and that a heap with a new limit grows and refuses like one that was made with it.
- When large objects move, and that `collect()` never moves them.
- Which blocks are searched for a hole, which are evacuated, and how often the heap collects.
- That removed roots cost a collection no time to speak of.
- The memory that it holds, and the other figures in `stats`.

The tests compare the heap with a plain graph that never frees anything. Those runs include objects of over 511 references or 8,190 data words, evacuations that run out of room midway, packings that move large objects, heaps that grow and shrink, and limits that are lowered until they're too low, and they check that they get there. Others fill a heap with any mix of sizes and thin it out several times, and check that it can still be filled to half, that a large object gets any gap that it fits in, and that it collects about as often as a heap that only ever made the survivors. tests/steady_days.tests makes that comparison over long runs, in which routes and cars are replaced. tests/sizes.tests checks the size after every allocation, trim and change of limit against the rules above. Still others try each use of an expired Ref or another heap's, and compare the demo and the benchmark with the same traffic in ordinary values. At full size, test/full_size.stet compares the demo, test/morning.stet compares a tenth of the day, test/long_routes.stet packs a heap of 1 GiB, test/scattered_routes.stet counts the collections of half-empty heaps, test/removed_roots.stet times a heap that once had millions of roots, and test/rush_hour.stet and test/night_memory.stet measure the memory of heaps that resize, on Linux. slow/whole_day.stet does the whole day, and slow/largest_heap.stet grows a heap to 8 GiB, trims it and lowers its limit. Those two aren't part of the gate.
