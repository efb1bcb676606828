// Measures the time and memory that a job takes, and fails if that's too much or its answer is
// wrong.

import unix { Process }

pub data WrongAnswer { job: Text }

pub data TooSlow { job: Text, spent: Duration, allowed: Duration }

pub data TooMuchMemory { used: Int, allowed: Int, unit: Text }

// Other scripts run beside each one, so a fixed limit on time is judged by `work`, which is the
// processor's time on all cores. A process only has one peak of memory, so `growth` is how far the
// job raised it.
pub data Cost { elapsed: Duration, work: Duration, growth: Int }

// Returns what a job gave, and what it cost.
pub fn measure<T, E>(run: fn() -> T fails E) -> (T, Cost) fails E {
  (start, before) = (Clock.monotonic(), usage_so_far())
  answer = run()
  (elapsed, after) = (Clock.monotonic() - start, usage_so_far())
  (answer, Cost { elapsed, work: after.work - before.work, growth: after.peak - before.peak })
}

// Like `measure`, for a job that says whether its answer was right, and has to say yes.
pub fn measure_right<E>(job: Str, run: fn() -> Bool fails E) -> Cost fails E | WrongAnswer {
  (is_right, cost) = measure(run)
  check_answer(is_right, job)
  cost
}

// The most bytes that the process has held at once.
pub fn peak_memory() -> Int { usage_so_far().peak }

data Usage { work: Duration, peak: Int }

fn usage_so_far() -> Usage {
  :ok(user, system, peak) = Process.resource_usage() else panic("no usage is reported")
  Usage { work: Duration.from_ms((user + system) / 1000), peak }
}

pub fn megabytes(bytes: Int) -> Int { bytes / 1_000_000 }

// Prints a row of a program's table. test/load.sh and test/shapes.sh cut the time out of it.
pub fn print_row(job: Str, spent: Duration, note: Str = "") {
  Console.print("{job.pad_end(60)} {"{spent.ms()}".pad_start(6)} ms   {note}".trim_end())
}

pub fn check_answer(is_right: Bool, job: Str) {
  if not is_right { fail WrongAnswer { job } }
}

pub fn check_time(job: Str, spent: Duration, allowed: Duration) {
  if spent >= allowed { fail TooSlow { job, spent, allowed } }
}

pub fn check_memory(used: Int, allowed: Int, unit: Str) {
  if used > allowed { fail TooMuchMemory { used, allowed, unit } }
}
