// Draws what four cores do in three short runs.
import crosscall { Flush, Options, Pages, Phase, Report, Script, Step }

const ticks_per_column = 150

fn pages(start: u64, end: u64) -> Flush { :pages(Pages { space: 1, start, end }) }

fn main() {
  Console.print("= task   # interrupts off   C call   F flush   + overhead")
  Console.print(". waiting   z asleep   _ standing still   X hung")
  show("Two flushes merge, and a sleeper catches up later", [
    [:work(300), :flush(:others, pages(0, 8), :wait), :work(5000)],
    [:work(600), :flush(:others, pages(8, 16), :wait), :work(5000)],
    [:work_masked(2400), :work(5000)],
    [:sleep(4500), :work(1300)],
  ])

  show("Two cores call each other, and then both stop the machine", [
    [:work(300), :call(:core(1), 600, :wait), :stop, :work(1800), :release, :work(900)],
    [:work(300), :call(:core(0), 1200, :wait), :stop, :work(1800), :release, :work(900)],
    [:work(3300)],
    [:sleep(1800), :work(900)],
  ])

  show("A core never answers, and its caller goes on serving others", [
    [:work(900), :call(:others, 600, :wait), :work(900)],
    [:work(3000), :call(:core(0), 900, :wait), :work(900)],
    [:work(5000)],
    [:work(600), :hang],
  ])
}

fn show(title: Str, scripts: [Script]) {
  report = crosscall.run(scripts, Options { keeps_timeline: true })
  Console.print("\n{title}")
  for core in 0..scripts.size { Console.print("  core {core}  {draw(report, core)}") }
  for core, timings in report.timings {
    for index, timing in timings {
      request = request_name(scripts[core][index]) else continue
      ends = "resumed {time_text(timing.resumed)}, completed {time_text(timing.completed)}"
      Console.print("  core {core}'s {request}: sent at {timing.started}, {ends}")
    }
  }

  counts = report.counts
  Console.print("  interrupts: {counts.interrupts_sent} sent, {counts.interrupts_saved()} saved")
  for core in report.unanswered { Console.print("  core {core} failed to answer") }
}

// Each column shows what the core was doing at the column's first tick.
fn draw(report: Report, core: Int) -> Text {
  var row = ""
  for span in report.timeline {
    if span.core != core { continue }
    while row.size * ticks_per_column < span.end { row.add(symbol(span.phase)) }
  }

  row.trim_end()
}

table symbol(phase: Phase) -> Str {
  :idle           => " "
  :working        => "="
  :working_masked => "#"
  :overhead       => "+"
  :calling(_)     => "C"
  :flushing       => "F"
  :waiting        => "."
  :asleep         => "z"
  :still          => "_"
  :hung           => "X"
}

table request_name(step: Step) -> Str? {
  :call(_, _, _)  => "call"
  :flush(_, _, _) => "flush"
  :stop           => "stop"
  else            => none
}

fn time_text(time: Int?) -> Text {
  if time is some(ticks) { "at {ticks}" } else { "never" }
}
