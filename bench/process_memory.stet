// How much memory this process has, in bytes. It needs Linux's /proc.

import io

pub fn held() -> Int { status_bytes("VmRSS:") }

// The most that it has held so far.
pub fn peak() -> Int { status_bytes("VmHWM:") }

fn status_bytes(field: Str) -> Int {
  status = io.read_text("/proc/self/status")
  line = status.lines().first_where(line => line.starts_with(field)) else panic("no {field}")
  kilobytes = line.words().get(1)?.to_int() else panic("{field} has no number")
  1024 * kilobytes
}
