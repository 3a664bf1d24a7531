// Sends 100,000 flushes to cores that keep thousands of spaces, and checks the report and the time.
// test/flush_speed.sh builds and runs it.
import crosscall { Counts, Options, Pages, Script, Step, Targets }
import unix { Process }

const flush_count = 100_000

fn switches(first: u32, last: u32) -> Script {
  List.filled_by(last - first + 1, i => Step.switch(first + u32(i)))
}

// This leaves out the time that other programs have the processor.
fn time_used() -> Duration {
  :ok(user, system, _) = Process.resource_usage() else panic("can't read the time used")
  1us * (user + system)
}

// Whether it takes less than a second more if core 0 goes on to send the flushes.
fn are_flushes_quick(
  take scripts: List<Script>,
  kept_spaces: Int,
  targets: Targets,
  end: Int,
) -> Bool {
  start = time_used()
  _ = crosscall.run(scripts, Options { kept_spaces })
  switching = time_used() - start

  scripts[0].grow_by(
    flush_count,
    :flush(targets, :pages(Pages { space: 1, start: 0, end: 8 }), :wait),
  )
  restart = time_used()
  report = crosscall.run(scripts, Options { kept_spaces })
  added = time_used() - restart - switching
  last = report.timings[0].last() else panic("core 0 has steps")
  if last.resumed != end or last.completed != end or report.counts != Counts {} {
    panic("the report is wrong")
  }

  Console.print("with {kept_spaces} spaces kept, the flushes add {added}")
  added < 1s
}

fn main() -> u8 {
  var scripts = List.filled(64, switches(2, 4097))
  scripts[0] = switches(2, 4096) + [:switch(1), :work(1000)]
  are_unmaps_quick = are_flushes_quick(scripts, 4096, :users(1), 15_001_000)
  are_own_quick = are_flushes_quick([switches(0, 65_535)], 65_536, :core(0), 15_000_000)
  if are_unmaps_quick and are_own_quick { 0 } else { 1 }
}
