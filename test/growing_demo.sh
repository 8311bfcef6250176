#!/bin/sh
# With --max-heap-mib, the demo drives the same traffic, and says what became of the heap's size.
set -eu
mkdir -p tmp/growing_demo
trap 'rm -r tmp/growing_demo' EXIT
traffic=tmp/growing_demo/traffic
stet build demo/main.stet -o $traffic

# Prints the figure after a label in the report.
figure() { echo "$report" | sed -n "s/^$1  *\([^ ]*\).*/\1/p" | tr -d ,; }

report=$($traffic --vehicles 100000 --ticks 200 --heap-mib 1 --max-heap-mib 8192)
echo "$report"
[ "$(figure checksum)" = 1658c7ecbefa9587 ]
[ "$(figure collections)" -le 60 ]
[ "$(figure 'final size')" -ge $((17 << 20)) ]
[ "$(figure 'final size')" -le $((32 << 20)) ]
[ "$(figure growths)" -gt 0 ]
[ "$(figure shrinks)" -eq 0 ]

report=$($traffic --vehicles 100000 --ticks 200 --heap-mib 20)
[ "$(figure checksum)" = 1658c7ecbefa9587 ]
[ -z "$(figure 'final size')$(figure growths)$(figure shrinks)" ]

# This day is too short to collect.
report=$($traffic --vehicles 10 --heap-mib 1 --max-heap-mib 1)
[ "$(figure 'final size')" -eq $((1 << 20)) ]

status=0
report=$($traffic --heap-mib 2 --max-heap-mib 1 2>&1) || status=$?
echo "$report"
[ "$status" -eq 2 ]
echo "$report" | grep -q -- "--max-heap-mib must be"
