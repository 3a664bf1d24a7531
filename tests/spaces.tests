// Runs that use address spaces, at the default costs. Their times were worked out by hand.
import crosscall { Counts, Flush, Options, Pages, Report, Script, Space, Step, Timing, run }

fn ends(report: Report, core: Int) -> List<Int?> { report.timings[core].map(step => step.resumed) }
fn switches(spaces: [Space?]) -> Script { spaces.map(space => Step.switch(space)) }

test "a full core flushes the space that it left longest ago" {
  report = run([switches([1, 2, 3, 4, 5, 6, 1, 7, 2, 1])])
  expect ends(report, 0) == [0, 0, 0, 0, 0, 0, 0, 600, 1200, 1200]
  expect report.timings[0][7] == Timing { started: 0, resumed: 600, completed: 600 }
  expect report.counts == Counts {} and report.unanswered == []
}

test "being in no space takes no place" {
  report = run([switches([1, none, 1, 2])], Options { kept_spaces: 1 })
  expect ends(report, 0) == [0, 0, 0, 600] and report.unanswered == []
}

test "a switch serves the core's queue, even to the space that it's in" {
  report = run([[:work(10), :call(:core(1), 200, :wait)], [:switch(1), :work(20), :switch(1)]])
  expect ends(report, 1) == [0, 20, 220]
}

// How long a core that keeps two spaces takes to switch to a third, after these flushes of its own.
fn time_to_make_room(flushes: List<Flush>) -> Int? {
  script = switches([1, 2]) + flushes.map(flush => Step.flush(:all, flush, :wait)) + switches([3])
  timing = try run([script], Options { kept_spaces: 2 }).timings[0].last()
  timing.resumed.map(time => time - timing.started)
}

test time_to_make_room {
  [:space(1)]                                    => 0
  [:everything]                                  => 0
  [:space(2)]                                    => 600
  [:pages(Pages { space: 1, start: 0, end: 8 })] => 600
}

test "a deadline that falls during a switch's flush names its core" {
  script = switches([1, 2])
  expect run([script], Options { kept_spaces: 1, deadline: 599 }).unanswered == [0]
  expect run([script], Options { kept_spaces: 1, deadline: 600 }).unanswered == []
}
