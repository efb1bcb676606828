// Checks the repeats that a job finds, and the time and memory that it takes.

import fingerprints { Repeat }
import unix { Process }

pub data FalseRepeat { repeat: Repeat }

pub data TooSlow { spent: Duration }

pub data TooMuchMemory { megabytes: Int, allowed: Int }

// Other scripts run beside this one, so 10 seconds on four cores are judged by the processor's
// time.
const most_work = 40s

const repeat_bytes = 24

// Returns the processor's time and the peak memory so far.
pub fn usage_so_far() -> (Duration, Int) {
  :ok(user, system, peak) = Process.resource_usage() else panic("no usage is reported")
  (Duration.from_ms((user + system) / 1000), peak)
}

pub fn measure(bytes: [u8], find: fn() -> List<Repeat>) -> List<Repeat> {
  (start, (work_before, peak_before)) = (Clock.monotonic(), usage_so_far())
  repeats = find()
  (elapsed, (work, peak)) = (Clock.monotonic() - start, usage_so_far())
  megabytes = (peak - peak_before - repeat_bytes * repeats.size) / 1_000_000
  Log.line("{elapsed.ms()} ms, {megabytes} MB, {repeats.size} repeats")
  allowed = 2 * bytes.size / 1_000_000 + 20
  if megabytes > allowed { fail TooMuchMemory { megabytes, allowed } }
  spent = work - work_before
  if bytes.size <= 200_000_000 and spent > most_work { fail TooSlow { spent } }
  for repeat in repeats {
    shared = bytes[repeat.first..].common_prefix(bytes[repeat.second..]).size
    if repeat.first >= repeat.second or repeat.size != shared { fail FalseRepeat { repeat } }
  }

  repeats
}
