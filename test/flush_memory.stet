// Sends 100,000 flushes to 1,023 sleepers, and checks the report and this process's peak memory.
import crosscall { Counts, Pages, Script, Targets, Timing }
import unix { Process }

const flush_count = 100_000
const memory_limit = 64_000_000

fn flush_sleepers(targets: Targets) {
  var scripts = List<Script>.filled(1024, [:switch(1), :sleep(1_000_000)])
  scripts[0] = [:work(1000)]
  for page in 0..u64(flush_count) {
    scripts[0].push(:flush(targets, :pages(Pages { space: 1, start: page, end: page + 1 }), :wait))
  }

  report = crosscall.run(scripts)
  expected = Timing { started: 1000, resumed: 1000, completed: 1_002_150 }
  if report.timings[0].count(timing => timing == expected) != flush_count
      or report.counts != Counts { saved_as_deferred: 102_300_000, flushes_merged: 102_298_977 }
      or not report.unanswered.is_empty() {
    panic("the report is wrong")
  }
}

fn main() -> u8 {
  list = Targets.of(List.filled_by(1023, i => i + 1))
  for (name, targets) in [("the others", Targets.others), ("users", :users(1)), ("a list", list)] {
    flush_sleepers(targets)
    :ok(_, _, peak) = Process.resource_usage() else panic("can't read the peak memory")
    Console.print("after flushes to {name}, the peak is {peak.with_commas()} bytes")
    if peak > memory_limit { return 1 }
  }

  0
}
