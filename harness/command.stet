// The `main` of a check that runs one job each time, since a process only has one peak of memory.

// Passes the arguments to `run`, and prints them with its answer. If that's none, they name no job.
pub fn run_job<E>(usage: Str, run: fn([Str]) -> Text? fails E) -> u8 fails E {
  words = Env.args().map(arg => "{arg}")
  answer = run(words.map(word => word[..])) else {
    Log.line("usage: {usage}")
    return 2
  }

  Console.print("{words.join(" ")}: {answer}")
  0
}
