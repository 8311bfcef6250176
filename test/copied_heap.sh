#!/bin/sh
# A copy of a heap would take the original's Refs for its own, so making one mustn't compile.
set -eu
mkdir -p tmp/copied_heap
trap 'rm -r tmp/copied_heap' EXIT

cat > tmp/copied_heap/main.stet <<'END'
import markregion { Heap }

fn main() {
  var north = Heap.new(1 << 20)
  var south = copy north
  south.collect()
  north.collect()
}
END

if report=$(stet check tmp/copied_heap/main.stet 2>&1); then
  echo "a heap was copied"
  exit 1
fi

echo "$report"
echo "$report" | grep -q "main.stet:5:.*unique"
