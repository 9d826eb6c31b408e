// What the process's memory comes to, for the scripts in test/.

import runtime
import tasks

pub fn resident_bytes() -> Int {
  wait_for_a_sample()
  runtime.read(:resident) else panic("the runtime reports its memory")
}

// Unlike resident memory, this goes up when an upload reuses what was freed.
pub fn bytes_in_use() -> Int {
  wait_for_a_sample()
  runtime.read(:memory) else panic("the runtime reports its memory")
}

// The runtime only samples its memory now and then.
fn wait_for_a_sample() { _ = tasks.sleep(50ms) }
