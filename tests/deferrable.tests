// Runs with deferrable calls, at the default costs. Their times were worked out by hand.
import crosscall { Counts, Mode, Options, Script, Step, run }
import ./helpers { ends, reload, timing }

fn one_awake_and_one_asleep() -> List<Script> {
  [[:work(1000), reload(:others)], [:work(5000)], [:sleep(10_000), :work(100)]]
}

test "a reload waits for the core that's awake, and completes when the sleeper has run it" {
  report = run(one_awake_and_one_asleep())
  expect report.timings[0][1] == timing(1000, 2150, 12_200)
  expect ends(report, 1) == [5500] and report.timings[2][1].started == 12_200
  expect report.counts == Counts { interrupts_sent: 1, saved_as_deferred: 1 }
  expect report.unanswered == []
}

test "a deadline doesn't name a sleeper that has only deferred calls" {
  report = run(one_awake_and_one_asleep(), Options { deadline: 5000 })
  expect report.timings[0][1] == timing(1000, 2150, none)
  expect report.counts == Counts { interrupts_sent: 1, saved_as_deferred: 1 }
  expect report.unanswered == []
}

fn named_at(deadline: Int) -> List<Int> {
  run(one_awake_and_one_asleep(), Options { deadline }).unanswered
}

// The sleeper is waking from 10,000, and runs the call from 12,000.
test named_at {
  1000   => [1]
  11_999 => []
  12_000 => [2]
  12_199 => [2]
  12_200 => []
}

test "reloads pile up on a sleeper, whether or not they wait" {
  report = run([
    [:work(1000), reload(:core(1)), reload(:core(1), :no_wait), reload(:core(1))],
    [:sleep(10_000)],
  ])

  expect report.timings[0][1..]
    == [timing(1000, 1000, 12_200), timing(1000, 1000, 12_400), timing(1000, 1000, 12_600)]
  expect ends(report, 1) == [12_600]
  expect report.counts == Counts { saved_as_deferred: 3 } and report.unanswered == []
}

test "an ordinary call wakes a sleeper, which runs an earlier reload first" {
  report = run([[:work(1000), reload(:core(1)), :call(:core(1), 300, :wait)], [:sleep(10_000)]])
  expect report.timings[0][1..] == [timing(1000, 1000, 4100), timing(1000, 4450, 4400)]
  expect ends(report, 1) == [12_000]
  expect report.counts == Counts { interrupts_sent: 1, saved_as_deferred: 1 }
  expect report.unanswered == []
}

test "a reload is an ordinary call for a core that goes to sleep next" {
  report = run([[:work(1000), reload(:core(1))], [:work_masked(3000), :sleep(10_000)]])
  expect report.timings[0][1] == timing(1000, 3550, 3500) and report.timings[1][1].started == 3500
  expect report.counts == Counts { interrupts_sent: 1 } and report.unanswered == []
}

test "a stop leaves a sleeper with a deferred call asleep" {
  report = run([[:work(1000), reload(:core(1)), :stop, :work(500), :release], [:sleep(10_000)]])
  expect ends(report, 0) == [1000, 1000, 1000, 1500, 1500]
  expect report.timings[0][1].completed == 12_200
  expect report.counts == Counts { saved_as_deferred: 2 } and report.unanswered == []
}

test "a sleeper that wakes during a stop runs its deferred call after the release" {
  report = run([[:work(1000), reload(:core(1)), :stop, :work(20_000), :release], [:sleep(10_000)]])
  expect report.timings[0][1] == timing(1000, 1000, 21_000 + 50 + 200)
  expect ends(report, 1) == [21_250] and report.unanswered == []
}

test "a sleeper that wakes during one stop runs its deferred call before the next" {
  report = run([
    [:work(1000), reload(:core(2)), :stop, :work(20_000), :release],
    [:work(1000), :stop, :work(1000), :release],
    [:sleep(10_000), :work(100)],
  ])

  expect report.timings[0][2].resumed == 1100 and report.timings[1][1].resumed == 21_450
  expect report.timings[0][1] == timing(1000, 1000, 21_350)
  expect report.timings[2][1].started == 22_500 and report.unanswered == []
}

test "one ordinary call puts all of a sleeper's deferred calls ahead of a stop" {
  report = run([
    [Step.work(1000)] + List.filled(15, Step.deferrable_call(:core(1), 10_000, :wait)),
    [:sleep(1_000_000)],
    [:work(2000), :call(:core(1), 10, :no_wait)],
    [:work(2100), :stop, :release],
    [:work(5000)],
  ])

  expect report.timings[2][1].completed == 154_910 and report.timings[3][1].resumed == 154_960
  expect ends(report, 4) == [157_110] and report.unanswered == []
}

test "a reload to a space's users is left only with the sleepers in that space" {
  report = run([
    [:work(1000), reload(:users(1))],
    [:switch(1), :sleep(10_000)],
    [:switch(2), :sleep(10_000)],
  ])

  expect report.timings[0][1] == timing(1000, 1000, 12_200)
  expect ends(report, 1) == [0, 12_200] and ends(report, 2) == [0, 12_000]
  expect report.counts == Counts { saved_as_deferred: 1 } and report.unanswered == []
}

// When a reload that's sent at this time resumes. Its target is waking from 1600, for another
// core's call. It takes that interrupt from 3600, and runs that call from 3900 to 4200.
fn resumed_if_sent_at(time: Int) -> Int? {
  report = run([
    [:sleep(10_000)],
    [:work(1000), :call(:core(0), 300, :no_wait)],
    [:work(time), reload(:core(0))],
  ])

  report.timings[2][1].resumed
}

test resumed_if_sent_at {
  1000 => 1000
  3599 => 3599
  3600 => 4450
  4199 => 4450
  4200 => 4200
}

test "a reload leaves alone a core that's waking at the end of its sleep" {
  report = run([[:work(11_000), reload(:core(1))], [:sleep(10_000), :work(100)]])
  expect report.timings[0][1] == timing(11_000, 11_000, 12_200)
  expect ends(report, 1) == [12_200, 12_300] and report.counts == Counts { saved_as_deferred: 1 }
}

test "a late interrupt wakes a sleeper, which runs its deferred call but owed no answer" {
  scripts: List<Script> = [
    [:call(:core(1), 10, :no_wait), reload(:core(1))],
    [:sleep(10_000)],  // It serves the call before it sleeps, and the interrupt arrives at 600.
  ]

  expect run(scripts).timings[0][1] == timing(100, 100, 600 + 2000 + 300 + 200)
  expect run(scripts).counts == Counts { interrupts_sent: 1, saved_as_deferred: 1 }
  expect run(scripts, Options { deadline: 2599 }).unanswered == []
}

test "a deadline names a sleeper that a late interrupt has set to running its deferred call" {
  scripts: List<Script> = [
    [:work(1000), :call(:core(1), 10, :no_wait), :work(200), reload(:core(1))],
    [:work(1100), :sleep(1_000_000)],
  ]

  report = run(scripts)
  expect report.timings[0][1].completed == 1110 and report.timings[0][3] == timing(1300, 1300, 4100)
  expect report.counts == Counts { interrupts_sent: 1, saved_as_deferred: 1 }
  expect report.unanswered == []

  cut = run(scripts, Options { deadline: 4000 })
  expect cut.timings[0][3].completed is none and cut.unanswered == [1]
}

test "a reload that finds a sleeper's queue full wakes it, and waits only for room" {
  first: Script = [:work(1000)]
  scripts: List<Script> = [
    first + List.filled(17, reload(:core(1), each(Mode.all))),
    [:sleep(Int.max_value())],
  ]

  report = run(scripts)
  expect report.timings[0][16] == timing(1000, 1000, 3900 + 16 * 200)
  expect report.timings[0][17] == timing(1000, 3950, 3900 + 17 * 200)
  expect report.counts == Counts { interrupts_sent: 1, saved_as_deferred: 16 }
  expect report.unanswered == [] and run(scripts, Options { deadline: 1000 }).unanswered == [1]
}

test "a reload to 56 sleepers among 64 cores interrupts only the other seven" {
  var scripts: List<Script> = [[:work(1000), reload(:others)]]
  scripts.grow_by(7, [:work(5000)])
  scripts.grow_by(56, [:sleep(100_000)])
  report = run(scripts)
  expect report.timings[0][1] == timing(1000, 1000 + 700 + 500 + 300 + 200 + 50, 102_200)
  expect report.counts == Counts { interrupts_sent: 7, saved_as_deferred: 56 }
}

test "a reload is refused wherever an ordinary call is" {
  expect run([[], [:work(1), reload(:core(2))]]) fails :unknown_target(1, 1)
  expect run([[:stop, reload(:others, each(Mode.all)), :release], []]) fails :not_during_stop(0, 1)
}
