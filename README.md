# markregion
This package gives a Stet program a garbage-collected heap inside one large array. It's made for programs such as a traffic simulation, where a lane change is forgotten in moments, a route lasts a journey and a bus runs all day. Objects may share each other and form cycles, and each one lives for as long as a root leads to it. A heap of about twice your live data handles tens of millions of allocations in seconds.

## Using it
Add the package to your project:

    stet add PATH/TO/THIS/FOLDER city/markregion

Then write `may use Random`, indented, below its entry in your package.stet. Each heap draws one random number when it's made.

An object has a tag, some references to other objects, and some 32-bit words of data. You reach it through a `Ref`, and keep it alive with a `Root`.

```stet
import city/markregion { Heap }

const route_tag: u8 = 1
const bus_tag: u8 = 2
const lane_change_tag: u8 = 3

fn main() {
  var heap = Heap.new(1 << 20)  // The size in bytes.
  route = heap.allocate(route_tag, [], [4, 8, 15])
  bus = heap.add_root(heap.allocate(bus_tag, [route, none], [0]))

  for _ in 0..1_000_000 {
    change = heap.allocate(lane_change_tag, [heap.root(bus)], [1])
    heap.set_ref(heap.root(bus), 1, change)  // The one before is now garbage.
    heap.data(heap.root(bus))[0] += 1
  }

  // `route` has expired by now, so it's found again through the root.
  stops = heap.ref(heap.root(bus), 0) else panic("a bus has a route")
  Console.print("{heap.data(heap.root(bus))[0]} lane changes on route {heap.data(stops)}")
  heap.remove_root(bus)
}
```
```text
1000000 lane changes on route [4, 8, 15]
```

**A Ref expires at the next allocation, collection, trim or call of `set_limit`,** even one that fails, because each of those may move or free its object. Using an expired Ref always panics. So keep what you need in a Root, or in an object that a root leads to. Giving a Ref or a Root to another heap panics too, with [one exception](#using-several-heaps).

### The calls
| Call | What it does |
|-|-|
| `Heap.new(bytes)` | Makes a heap of one size, which is both its least size and its limit. |
| `Heap.between(least, limit)` | Makes a heap that starts at its least size, and grows and shrinks with its live data. A least size above the limit panics. |
| `allocate(tag, refs, data)` | Makes an object, and collects first if it has to. The objects in `refs` need no roots for that. It fails with `OutOfMemory` if there's still no room, and the heap stays usable. |
| `allocate_blank(tag, ref_count, data_count)` | Does the same, with references that are none and data that's zeros. |
| `ref(object, i)`, `set_ref(object, i, target)` | Read and write one of an object's references. |
| `data(object)` | Returns the data words, which you can change in place. |
| `tag(object)`, `ref_count(object)` | Return what the object was made with. |
| `offset(object)` | Returns where the object starts in the array. Two Refs lead to the same object when their offsets are equal. |
| `is_current(object)` | Says whether a Ref may still be used. |
| `add_root(object)`, `root(r)`, `set_root(r, object)`, `remove_root(r)` | Register, read, change and release a root. A root always has an object. If you drop a Root without removing it, its object lives as long as the heap. |
| `collect()` | Runs one collection now. It never changes the size. |
| `trim()` | Collects now, and shrinks the heap to fit what's left. It never fails. |
| `size()`, `limit()` | Return the present size and the limit, in bytes. |
| `set_limit(bytes)` | Changes the limit, and shrinks the heap at once if it's larger than that. It fails with `LimitTooLow` if the live objects don't fit. A limit below the least size panics. |

A size or a limit can be from 32 KiB to 8 GiB, and is rounded down to whole blocks of 8 KiB.

`heap.stats` says what the heap has done:

| Field | What it counts |
|-|-|
| `collections` | The collections so far. One allocation, trim or new limit may run several. |
| `live_objects` | The objects that the last collection found alive. |
| `live_bytes` | The size of those objects, with their headers. |
| `evacuated` | The times that an object, small or large, has been moved. |
| `stranded` | The times that an object stayed where it was because there was no room to move it to. |
| `growths`, `shrinks` | The times that the heap has grown, and shrunk. |

### Growing and shrinking
A heap can grow for the rush hour, and give the memory back afterward. You can also change its limit while it runs, even if it was made with one size.

```stet
import city/markregion { Heap }

fn show(heap: Heap) { Console.print("{heap.size() >> 20} of {heap.limit() >> 20} MiB") }

fn main() {
  var heap = Heap.between(1 << 20, 256 << 20)
  fleet = heap.add_root(heap.allocate_blank(0, 10_000_000, 0))  // It takes 38 MiB.
  show(heap)

  heap.set_limit(64 << 20)
  show(heap)

  heap.set_limit(16 << 20) catch e { Console.print("{e}") }
  show(heap)

  heap.remove_root(fleet)
  heap.trim()  // Or go on allocating, and it shrinks by itself.
  show(heap)
}
```
```text
95 of 256 MiB
64 of 64 MiB
the heap's 40000012 live bytes don't fit in a limit of 16777216 bytes
64 of 64 MiB
1 of 64 MiB
```

**A heap that's half empty doesn't refuse.** With a limit of 256 KiB or more, you get your object whenever it and the live data fill at most half of the limit. Above half, or with a smaller limit, you may be refused.

## Running the demo
Run these in this folder:

    stet build demo/main.stet -o tmp/traffic
    tmp/traffic
    tmp/traffic --vehicles 100000 --ticks 200 --heap-mib 20
    tmp/traffic --heap-mib 1 --max-heap-mib 8192

By default the demo drives 1.25 million cars and buses through a city, which takes about 5 to 10 seconds. It makes 31 million objects, of which 2.8 million (112 MiB) are alive at once, in a heap of 224 MiB. With `--max-heap-mib`, the heap grows from `--heap-mib` as far as that limit, and the demo also prints its final size and how often it grew and shrank. demo/traffic.stet is a good place to start your own program from.

The benchmark is a whole day of 200 million allocations, with 223 MiB alive in a heap of 445 MiB. It takes a minute or two, mostly in its own cache misses.

    stet build bench/main.stet -o tmp/day
    tmp/day

## What's proved, and what's tested
**These are proved,** for every heap and every size of object, however the heap is collected, grows or shrinks:
- **Nothing reachable is lost.** After any allocation, collection, trim or new limit, each path of references from a root leads to the same tag, count of references and data as before. That holds however many other roots were removed.
- **There's one copy.** Two such paths lead to one object afterward exactly if they did before.
- **No two live objects overlap,** and the allocator never hands out a word of one.
- **Running out of room does no harm.** All of the above holds when an evacuation runs out of room, when an allocation or a limit is refused, and for the calls after that.
- **The calls do what they say.** An allocation that succeeds makes a new object with the tag, references and data that you asked for. Reading gives what the object holds. Writing a reference, a data word or a root changes that and nothing else, and a new root never takes the place of one that's in use.
- **The size stays in bounds.** A heap starts at its least size, stays between that and its limit, and has every live object inside its present size. `collect()` never changes the size, and `trim()` never raises it.
- **Only `set_limit` changes the limit,** and nothing changes the least size. If the call succeeds, the limit is the one that you asked for, rounded down. A limit at or above the size always succeeds, and changes nothing else but which Refs are current. A lower one either counts as one shrink, or fails and leaves the limit and the size alone.
- **Refs expire for good** at every allocation, collection, trim or call of `set_limit`.

**These are checked on every call,** and panic if they fail:
- A Ref hasn't expired, and an index is inside its object. It's proved that no call skips these two checks.
- A Ref or a Root is from this heap.
- The heap's own lookups are right: an object is in the filled part of the array, a root that was moved is found again, and shrinking cuts off no block that's in use. That these never fail is only tested.

**These are only tested:**
- The room of unreachable objects comes back, and a half-empty heap gets its object.
- The heap grows and shrinks when it should, and to the right size.
- A lower limit fits when it should, and the heap then behaves like one that was made with it.
- Large objects only move when they should, and the heap doesn't collect too often.
- Removed roots cost a collection no time to speak of.
- The heap holds no more memory than it should, and the other figures in `stats` are right.
- A correct call never panics, and always ends.

## The fine print
### Where the proofs stop
- They're about calls that return, or that fail with `OutOfMemory` or `LimitTooLow`. They assume that each Ref and Root came from this heap, and say nothing about time or the program's memory.
- A heap that refused every allocation and every lower limit, or never freed anything, would meet every claim on it. The tests rule that out.
- `data` returns the words themselves, so it's proved through two small callers, of which one reads them all and one writes a word.
- The arithmetic of two more rules is proved. A new size is two to three times the [need](#when-the-size-changes), raised to 256 KiB and brought within the least size and the limit. Once all but one of its small blocks are over three quarters full, a heap of 256 KiB or more has enough blocks for any object that leaves it half full. That the heap gives that arithmetic the right counts, and acts on its answers, is only tested.

promises.stet states the main rules as a caller sees them. The claims on each call are in markregion.stet, and the modules in collector/ have their own, such as those on headers and on the search for a hole.

### Known gaps
- The lowest limit that's accepted can leave a heap collecting almost constantly, so leave some room above it.
- A tight limit on a full heap of 1 GiB pauses the program for seconds.
- A full heap of 1 MiB may refuse a limit that its live data fills to 80%.
- An object that's refused can fill the whole array, so the program then holds the heap's full size.

### Using several heaps
A heap knows its own Refs and Roots by the random number that it drew, and it can't be copied. Two heaps that drew the same number can't be told apart, so each may take the other's Refs and Roots without a panic, and read or damage its own objects through them. With the system's `Random`, the chance that one check misses is about 1 in 2^63 for a Ref, and that times the number of roots for a Root. But it always happens if you make each heap under its own `Random` with the same seed.
- **In a simulation,** make all your heaps under one `Random`, or give each source a different seed. A heap's number changes nothing else that it does. So your runs still repeat if you make the heaps outside your `with Random`, and seed only the traffic.
- **In a test that has parameters,** Stet often gives two heaps the same number. Give the test one source, with `import clock { FakeRandom }` and `test "…" (cars: u8) with Random = FakeRandom.new() { … }`.

### When the size changes
The *need* is the live bytes plus the object that's being asked for. The *fitting size* is two and a half times the need, rounded up to a block, raised to 256 KiB, and then brought within the least size and the limit.
- The heap grows to the fitting size when an allocation has collected, and finds the need over half of the size or would otherwise be refused. Garbage alone never grows it, and a need over the limit is refused without growing.
- It shrinks to the fitting size after three *lulls* in a row. A lull is an allocation that collects, and finds the need under a quarter of the size. `trim()` at once shrinks any heap that's larger than the fitting size.
- A new limit at or above the size only sets how far the heap may grow. Nothing is collected or moved.
- A new limit below the size collects, and shrinks the heap to the fitting size under it. The live objects always fit if they take at most half of a limit of 256 KiB or more, and usually if they take 85% of it. If they don't, the heap keeps its old limit and size.

### When objects move
A small object's offset can change whenever Refs expire. A large object is one of over 2 KiB. Its offset can only change in a trim, in a `set_limit` that shrinks the heap, or in an allocation that resizes the heap, would otherwise be refused, or finds the heap collecting too often. `collect()` never changes it.

### Memory
- **The array** is reserved for the present size, and filled as it's used. It may all be filled at once if the heap is small or is packed, or if large objects take over a tenth of it. What a heap sheds when it shrinks goes back to the system.
- **Besides the array,** there are 36 KiB of margins, tables of under 1% of the heap, and a stack of up to 8 bytes for each live object. Packing takes up to another 0.5% while it lasts.
- **A root** takes 8 bytes, or about 16 to 32 once many others have been removed. Finding those then takes 16 bytes for every 4,096 places that the table had. Removing a root gives nothing back before the next collection, which holds both the old table and the new for a moment.
- **An allocation** may take 8 bytes for each reference that it's given, which go back when the heap shrinks or is trimmed.
- **Shrinking** copies the survivors to a new array. For that moment the program holds the old size plus the live data, with any holes in its blocks. The runtime may keep some freed tables, which came to 13 MiB after a heap of 8 GiB.
- **Growing** doesn't copy the array, because from 2 MiB up a heap that can resize reserves at least 32 MiB of address space. So does each list of roots or references, from 1 MiB up. A heap that was made with one size under 32 MiB doesn't, so its first growth may copy the array, and the runtime may keep the old one.

## How it works
- **Allocation.** A block is 8 KiB, and has 512 lines of 16 bytes. A small object has a 4-byte header, and a reference takes 4 bytes. Allocation bumps through the holes between used lines, and then through free blocks. An object usually sits right before the one that was made before it, and evacuation keeps the two together. Large objects take runs of lines in blocks of their own.
- **Tracing** stops the program, and marks the lines that live objects touch.
- **Evacuation** copies small objects out of the emptiest blocks, for as long as there's spare room. A thirty-second of the blocks, and at least two, are kept spare for it. *Compaction* repeats that while the heap is fragmented, so a small object is only refused once the small blocks are over three quarters full.
- **Packing** slides the large objects together, when the gaps between them hold the room that's needed. It works in place, so it can't run out of room.
- **Roots** are in a table, which a collection cuts short once most of it is vacant. A root from beyond the cut is slower to read until the table grows back to it: about 5 ns against 2.

## Where things are
| Place | What's there |
|-|-|
| markregion.stet | It has the calls. Their steps are in heap/, and heap/making_room.stet lists what an allocation tries, in order. |
| collector/ | It has the blocks, the tracer, the roots and the policy, each with any tests of its own beside it. |
| rules.stet, promises.stet, collector/proofs/ | They have the terms and the proofs of the claims, which `stet prove` checks. |
| markregion.tests, tests/ | They test the whole heap, partly against a plain graph that never frees anything. `stet test` runs them. |
| test/ | Its scripts check time and memory at full size, and the examples above. `stet test --scripts` runs them, on Linux. |
| slow/ | It has two programs that are run by hand: the benchmark's whole day, and a heap of 8 GiB. |
| fixtures/ | It has the cars and routes that the tests and scripts share. |
| NOTES.md | It has the rules that must always hold, and the finer ones that this page leaves out. |
