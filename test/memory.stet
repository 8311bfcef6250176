// The memory that this program holds, on Linux.

import io

pub fn held() -> Int { memory("VmRSS:") }
pub fn peak() -> Int { memory("VmHWM:") }

// Reads one of Linux's figures for this process, in bytes.
fn memory(name: Str) -> Int {
  for line in io.read("/proc/self/status").utf8_lossy().lines() {
    rest = line.strip_prefix(name) else continue
    if rest.trim_suffix("kB").trim().to_int() is some(count) { return count * 1024 }
  }

  panic("the system doesn't give this figure")
}
