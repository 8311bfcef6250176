// Times a day of traffic. What it prints on standard output doesn't depend on the collector.

import cli
import markregion { Heap }
import ./day { Day, Vehicles }

// Times a day of city traffic, in a heap of twice its live data.
data Options {
  vehicles: Vehicles = 1_500_000,   // how many are on the road at once
  allocations: Size = 200_000_000,  // how many objects are made in all
}

Options is cli.Cli

fn main() -> u8 {
  options = cli.read<Options>("day") catch e { return cli.report(e) }
  start = Clock.monotonic()
  var city = Day.new(Heap.new(2 * day.live_bytes(options.vehicles)), options.vehicles)
  city.run(options.allocations)
  Log.line("{Clock.monotonic() - start}, {city.heap.stats}")
  Console.print("{city.allocations} allocations, checksum {city.checksum.hex(16)}")
  0
}
