// Runs a day of traffic, and reports what the heap did.

import cli
import markregion { Heap }
import ./traffic { City }

// Simulates a city's traffic in a garbage-collected heap.
data Options {
  vehicles: Vehicles = 1_250_000,  // how many are on the road at once
  ticks: Size = 50,                // how many junctions each one passes
  heap_mib: HeapMib = 224,         // the size of the heap
  max_heap_mib: HeapMib?,          // let the heap grow from that size to this one
  seed: Int = 1,
}

// A place in the fleet, and a junction's number, each have to fit in a word.
type Vehicles = Int where 0 <= it < 1 << 31
type HeapMib = Int where 1 <= it <= 8192

Options is cli.Cli

fn main() -> u8 {
  options = cli.read<Options>("traffic") catch e { return cli.report(e) }
  (least, limit) = (options.heap_mib, options.max_heap_mib else options.heap_mib)
  if limit < least {
    return cli.report(cli.invalid("traffic", "--max-heap-mib must be at least --heap-mib"))
  }

  start = Clock.monotonic()
  var city = City.new(Heap.between(least << 20, limit << 20), options.vehicles, options.seed)
  for _ in 0..options.ticks { city.tick() }
  report(city, Clock.monotonic() - start)
  if options.max_heap_mib is not none { report_size(city.heap) }
  0
}

fn report(city: City, elapsed: Duration) {
  totals = city.totals
  stats = city.heap.stats
  allocations = totals.vehicles + totals.routes + totals.lane_changes
  Console.print("vehicles      {totals.vehicles.with_commas()}")
  Console.print("routes        {totals.routes.with_commas()}")
  Console.print("lane changes  {totals.lane_changes.with_commas()}")
  Console.print("checksum      {totals.checksum.hex(16)}")
  Console.print(
    "allocations   {allocations.with_commas()} in {elapsed.float_seconds().to_fixed(2)} s"
  )
  Console.print("collections   {stats.collections.with_commas()}")
  Console.print("evacuated     {stats.evacuated.with_commas()}")
  Console.print("stranded      {stats.stranded.with_commas()}")
  if stats.collections == 0 { return }

  Console.print("last alive    {stats.live_objects.with_commas()} in {stats.live_bytes >> 20} MiB")
}

fn report_size(heap: Heap) {
  Console.print("final size    {heap.size().with_commas()} bytes ({heap.size() >> 20} MiB)")
  Console.print("growths       {heap.stats.growths.with_commas()}")
  Console.print("shrinks       {heap.stats.shrinks.with_commas()}")
}
