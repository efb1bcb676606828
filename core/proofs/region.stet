// What a region's runs say about the buffer.

part of region

spec fn is_in_runs(runs: [Run], offset: Int) -> Bool {
  any run in runs { run.low <= offset < run.high }
}

spec fn are_rising(runs: [Run]) -> Bool {
  every j in 0..runs.size {
    every i in 0..j { runs[i].low < runs[j].low and runs[i].high < runs[j].high }
  }
}
