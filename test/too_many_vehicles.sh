#!/bin/sh
# The benchmark has to refuse more vehicles than the largest heap holds, as it does any bad option.
set -eu
mkdir -p tmp/too_many_vehicles
trap 'rm -r tmp/too_many_vehicles' EXIT
stet build bench/main.stet --dev -o tmp/too_many_vehicles/day

status=0
report=$(tmp/too_many_vehicles/day --vehicles 30000000 2>&1) || status=$?
echo "$report"
[ "$status" -eq 2 ]
echo "$report" | grep -q -- "--vehicles must be"
