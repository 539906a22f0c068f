// Measures memory, for the scripts in test/.

import unix { Process }

// The most bytes that the process has held so far.
pub fn peak_memory() -> Int {
  :ok(_, _, bytes) = Process.resource_usage() else panic("the process knows its own usage")
  bytes
}
