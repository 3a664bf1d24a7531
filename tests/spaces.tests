// Runs that use address spaces, at the default costs. Their times were worked out by hand.
import crosscall { BadScript, Counts, Flush, Mode, Options, Script, Space, Step, run }
import ./helpers { ends, pages, timing, unmap }

fn switches(spaces: [Space?]) -> Script { spaces.map(space => Step.switch(space)) }

test "a full core flushes the space that it left longest ago" {
  report = run([switches([1, 2, 3, 4, 5, 6, 1, 7, 2, 1])])
  expect ends(report, 0) == [0, 0, 0, 0, 0, 0, 0, 600, 1200, 1200]
  expect report.timings[0][7] == timing(0, 600, 600)
  expect report.counts == Counts {} and report.unanswered == []
}

test "being in no space takes no place" {
  report = run([switches([1, none, 1, 2])], Options { kept_spaces: 1 })
  expect ends(report, 0) == [0, 0, 0, 600] and report.unanswered == []
}

test "a switch serves the core's queue, even to the space that it's in" {
  report = run([[:work(10), :call(:core(1), 200, :wait)], [:switch(1), :work(20), :switch(1)]])
  expect ends(report, 1) == [0, 20, 220]
}

// How long a core that keeps two spaces takes to switch to a third, after these flushes of its own.
fn time_to_make_room(flushes: List<Flush>) -> Int? {
  script = switches([1, 2]) + flushes.map(flush => Step.flush(:all, flush, :wait)) + switches([3])
  last = try run([script], Options { kept_spaces: 2 }).timings[0].last()
  last.resumed.map(time => time - last.started)
}

test time_to_make_room {
  [:space(1)]   => 0
  [:everything] => 0
  [:space(2)]   => 600
  [pages(0, 8)] => 600
}

test "a deadline that falls during a switch's flush names its core" {
  script = switches([1, 2])
  expect run([script], Options { kept_spaces: 1, deadline: 599 }).unanswered == [0]
  expect run([script], Options { kept_spaces: 1, deadline: 600 }).unanswered == []
}

test "an unmap interrupts only the space's users, and an absent core flushes when it's back" {
  report = run([
    [:switch(1), :work(1000), unmap()],
    [:switch(1), :work(5000)],
    [:switch(1), :switch(2), :work(5000), :switch(1)],
    [:switch(2), :work(5000)],
  ])

  expect report.timings[0][2] == timing(1000, 2100, 2050)
  expect report.counts == Counts { interrupts_sent: 1, saved_as_absent: 1 }
  expect report.counts.interrupts_saved() == 1 and report.unanswered == []
  expect ends(report, 1) == [0, 5450] and ends(report, 3) == [0, 5000]
  expect ends(report, 2) == [0, 0, 5000, 5600]
}

test "absent cores hold up no unmap, even if hung, and make up for them all at once" {
  report = run([
    [:work(1000), unmap(), unmap(), unmap()],
    [:switch(1), :switch(none), :work(5000), :switch(1), :switch(none), :switch(1)],
    [:switch(1), :switch(2), :hang],
  ])

  expect report.timings[0][1..] == List.filled(3, timing(1000, 1000, 1000))
  expect report.counts == Counts { saved_as_absent: 6 } and report.unanswered == []
  expect ends(report, 1)[3..] == [5600, 5600, 5600]
}

test "a core that's in the middle of catching up flushes again for a new unmap" {
  report = run([
    [:work(1000), unmap(), :work(300), unmap()],
    [:switch(1), :switch(2), :work(1100), :switch(1)],
  ])

  expect report.timings[0][1].resumed == 1000 and report.timings[0][3] == timing(1300, 1900, 1850)
  expect report.timings[1][3] == timing(1100, 1850, 1850)
  expect report.counts == Counts { saved_as_absent: 1, saved_as_polling: 1 }
  expect report.unanswered == []
}

test "a flush of everything ends an absence, along with what it missed" {
  report = run([
    [:work(1000), unmap(), :flush(:core(1), :everything, :wait), unmap()],
    [:switch(1), :switch(2), :work(5000), :switch(1)],
  ])

  expect ends(report, 0) == [1000, 1000, 2550, 2550]
  expect report.counts == Counts { interrupts_sent: 1, saved_as_absent: 1 }
  expect report.timings[1][3] == timing(5900, 5900, 5900) and report.unanswered == []
}

test "a core that sleeps or stands still in a space is one of its users" {
  report = run([
    [:work(1000), :stop, :switch(1), unmap(), :release],
    [:switch(1), :work(5000)],
    [:switch(1), :sleep(10_000)],
  ])

  expect report.timings[0][1].resumed == 1950 and report.timings[0][3] == timing(1950, 2100, 12_150)
  expect ends(report, 1) == [0, 5700]
  expect report.counts == Counts { interrupts_sent: 1, saved_as_deferred: 3 }
  expect report.unanswered == []
}

test "a call follows a user that switches away, and passes an absent core by" {
  scripts: List<Script> = [
    [:work(1000), :call(:users(1), 200, :wait)],
    [:switch(1), :work_masked(1200), :switch(2)],
    [:switch(1), :switch(2), :work(5000), :switch(1)],
  ]

  report = run(scripts, Options { keeps_timeline: true })
  calls = report.timeline.filter(span => span.phase is :calling(_))
  expect calls.map(span => (span.core, span.start, span.end)) == [(1, 1200, 1400)]
  expect report.timings[1][2] == timing(1200, 1400, 1400)
  expect report.timings[0][1] == timing(1000, 1450, 1400)
  expect report.counts == Counts { interrupts_sent: 1 } and report.unanswered == []
  expect report.timings[2][3] == timing(5000, 5000, 5000)
}

test "a flush to a space's users has to be of that space" {
  flush = each(pages(0, 8, space: 2), :space(2), :everything)
  expect run([[], [:work(1), :work(1), :flush(:users(1), flush, :wait)]]) fails :wrong_space(1, 2)
  expect run([[:switch(1), :flush(:users(1), :space(1), :wait)]]).ended == 600
}

expect "{BadScript.wrong_space(1, 4)}" == "core 1, step 4: this flush isn't of its users' space"

test "an absent sender misses its own flush, but saves no interrupt" {
  flush = Step.flush(:users(1), each(pages(0, 8), :space(1)), each(Mode.all))
  report = run([[:switch(1), :switch(2), flush, :switch(1)]])
  expect ends(report, 0) == [0, 0, 0, 600] and report.counts == Counts {}
}

test "a flush that's widened ends an absence too" {
  scattered = List.filled_by(9, i => pages(u64(2 * i), u64(2 * i + 1)))
  count = each(8, 9)
  sends = scattered[..count].map(flush => Step.flush(:core(0), flush, :no_wait))
  report = run([[:switch(1), :switch(2), :sleep(1000)], sends + [:work(9000), unmap()]])
  expect report.counts.saved_as_absent == Int(count == 8)
}

test "the highest space is told apart from one that has the same low bits" {
  (high, low) = (u32.max_value(), Space(65_535))
  report = run([
    [:work(1000), unmap(high)],
    [:switch(high), :work(5000)],
    [:switch(low), :work(5000)],
    [:switch(high), :switch(low), :work(5000), :switch(high)],
  ])

  expect report.timings[0][1] == timing(1000, 2100, 2050)
  expect report.counts == Counts { interrupts_sent: 1, saved_as_absent: 1 }
  expect ends(report, 1) == [0, 5450] and ends(report, 2) == [0, 5000]
  expect ends(report, 3) == [0, 0, 5000, 5600] and report.unanswered == []
}

test "an unmap completes with the users that it was sent to, however cores switch afterward" {
  report = run([
    [:work(1000), unmap(mode: :no_wait)],
    [:switch(1), :work_masked(3000), :switch(2), :switch(3), :work(100)],
    [:switch(1), :sleep(10_000), :switch(2)],
    [:work(1500), :switch(1), :sleep(50_000)],
  ])

  expect report.timings[0][1] == timing(1000, 1100, 12_150)
  expect report.timings[1][2].started == 3450
  expect report.counts == Counts { interrupts_sent: 1, saved_as_deferred: 1 }
  expect report.unanswered == []
}

test "the README's unmap, with a thread that has moved" {
  report = run([
    [:switch(1), :work(1000), unmap()],
    [:switch(1), :work(500), :switch(2), :work(4500), :switch(1)],
    [:work(500), :switch(1), :work(5000)],
    [:switch(2), :work(5000)],
  ])

  expect report.timings[0][2].resumed == 2100 and report.timings[1][4] == timing(5000, 5600, 5600)
  expect report.counts == Counts { interrupts_sent: 1, saved_as_absent: 1 }
  expect ends(report, 2) == [500, 500, 5950] and ends(report, 3) == [0, 5000]
}
