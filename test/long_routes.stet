// Makes room for 200 MiB in a heap of 1 GiB, where every fourth of 250,000 long routes survives.

import markregion { Heap }
import ../fixtures/common { check, mib }
import ../fixtures/routes { Depot }

fn main() {
  start = Clock.monotonic()
  var depot = Depot.filled(Heap.new(1024 * mib), 250_000, 1000)
  depot.thin_out(3, 4)
  depot.heap.collect()
  _ = depot.heap.allocate_blank(0, 0, 200 * mib / 4)
  check(depot.has_its_routes(), "each route keeps its data")

  elapsed = Clock.monotonic() - start
  Console.print("long routes: {elapsed}, {depot.heap.stats}")
  check(elapsed < 10s, "it takes under ten seconds")
}
