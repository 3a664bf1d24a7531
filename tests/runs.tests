// Runs whose times were worked out by hand. `run` has the small costs below, and `crosscall.run`
// has the default ones. Address spaces are in spaces.tests, and deferrable calls in
// deferrable.tests.
import crosscall {
  BadScript, Costs, Counts, Flush, Mode, Options, Phase, Report, Script, Step, StepId, Targets,
}
import ./helpers { pages, timing, unmap }

const costs = Costs {
  send: 1,
  delivery: 10,
  entry: 3,
  wake: 40,
  notice: 2,
  flush_pages: 5,
  flush_whole: 20,
}

fn run(scripts: [Script]) -> Report { crosscall.run(scripts, Options { costs, queue_size: 2 }) }

// Calls and their interrupts.

test "a call interrupts a task, which then finishes its work" {
  report = run([[:call(:others, 100, :wait)], [:work(50)], []])
  expect report.timings[0] == [timing(0, 2 + 10 + 3 + 100 + 2, 2 + 10 + 3 + 100)]
  expect report.timings[1] == [timing(0, 50 + 3 + 100, 50 + 3 + 100)]
  expect report.counts == Counts { interrupts_sent: 2 } and report.ended == 153
}

test "calls that don't wait share an interrupt, until one has to wait for room" {
  report = run([List.filled(3, :call(:core(1), 100, :no_wait)), []])
  expect report.timings[0] == [timing(0, 1, 114), timing(1, 1, 214), timing(1, 16, 314)]
  expect report.counts.interrupts_sent == 1 and report.counts.interrupts_saved() == 2
}

// How many calls that don't wait can be sent to a hung core.
fn calls_that_fit(options: Options) -> Int {
  report = crosscall.run([List.filled(40, :call(:core(1), 1, :no_wait)), [:hang]], options)
  report.timings[0].count(step => step.resumed is not none)
}

test calls_that_fit {
  Options {}                 => 16
  Options { queue_size: 1 }  => 1
  Options { queue_size: 33 } => 33
}

test "cores that call each other serve while they wait" {
  report = run([[:call(:core(1), 100, :wait)], [:call(:core(0), 200, :wait)]])
  expect report.timings == [[timing(0, 201, 100)], [timing(0, 203, 201)]]
  expect report.counts == Counts { interrupts_sent: 1, saved_as_polling: 1 }
}

test "a stream of calls holds up a caller that has its answer" {
  stream = List.filled(1000, Step.call(:core(0), 200, :no_wait))
  report = crosscall.run([[:call(:core(2), 10, :wait)], stream, []])
  expect report.timings[0] == [timing(0, 200_100, 910)]
  expect report.counts == Counts { interrupts_sent: 1, saved_as_polling: 1000 }
  expect report.unanswered == []
}

// When core 1's call of this length lets it go on. Its interrupt from core 0 arrives at 11, after
// it has served that request, and takes until 14.
fn resumed_despite_late_interrupt(ticks: Int) -> Int? {
  report = run([
    [:call(:core(1), 1, :no_wait)],
    [:call(:core(2), ticks, :wait)],
    [:call(:core(0), 0, :no_wait)],
  ])

  report.timings[1][0].resumed
}

test resumed_despite_late_interrupt {
  5   => 7
  13  => 14
  100 => 102
}

test "a request to nobody is complete at once" {
  expect run([[:call(:others, 100, :wait)]]).timings == [[timing(0, 0, 0)]]
}

// Flushes.

test "flushes pile up and merge while their target has interrupts off" {
  report = run([
    [:work_masked(1000)],
    [:flush(:core(0), pages(0, 2), :wait)],
    [:flush(:core(0), pages(2, 4), :no_wait), :flush(:core(0), :space(2), :wait)],
  ])

  expect report.timings[0] == [timing(0, 1000, 1000)]
  expect report.timings[1] == [timing(0, 1030, 1028)]
  expect report.timings[2] == [timing(0, 0, 1028), timing(0, 1030, 1028)]
  expect report.counts == Counts { interrupts_sent: 1, saved_as_pending: 2, flushes_merged: 1 }
}

// How long a core takes over these flushes, once they've piled up.
fn time_to_flush(flushes: List<Flush>) -> Int? {
  report = run([[:work_masked(1000)], flushes.map(flush => Step.flush(:core(0), flush, :no_wait))])
  report.timings[1][0].completed.map(time => time - 1000 - costs.entry)
}

test time_to_flush {
  [pages(0, 1000)]                            => 5
  [:space(1)]                                 => 20
  [:everything]                               => 20
  [pages(0, 1), pages(1, 2)]                  => 5
  [pages(0, 1), pages(2, 3), :space(2)]       => 30
  [pages(0, 1), :everything, :space(2)]       => 20
  List.filled_by(8, i => Flush.space(u32(i))) => 160
  List.filled_by(9, i => Flush.space(u32(i))) => 20
}

// Sleepers.

test "a flush's sender resumes at once, though a sleeper completes it much later" {
  report = run([
    [:sleep(1000)],
    [:flush(:others, pages(0, 2), :wait), :flush(:others, pages(2, 4), :wait)],
  ])
  expect report.timings[1] == [timing(0, 0, 1045), timing(0, 0, 1045)]
  expect report.timings[0] == [timing(0, 1045, 1045)]
  expect report.counts == Counts { saved_as_deferred: 2, flushes_merged: 1 }
}

fn flush_to(targets: Targets) -> Step { :flush(targets, pages(0, 8), :wait) }

test "flushes that merge each complete when their own last sleeper has caught up" {
  scripts: List<Script> = [
    [
      :work(1000),
      flush_to(:others),
      flush_to(:core(1)),
      flush_to(:users(1)),
      :work(11_100),
      flush_to(Targets.of([1, 2])),
    ],
    [:sleep(10_000), :sleep(10_000)],
    [:switch(1), :sleep(15_000)],
    [:sleep(50_000)],
  ]

  (deadline, first_completed) = each((none, some(52_150)), (some(20_000), none))
  report = crosscall.run(scripts, Options { deadline })
  flushes = [1, 2, 3, 5].map(index => report.timings[0][index])
  expect flushes.map(flush => flush.resumed) == [1000, 1000, 1000, 12_350]
  expect flushes.map(flush => flush.completed) == [first_completed, 12_150, 17_150, 17_150]
  expect report.counts == Counts { saved_as_deferred: 6, saved_as_polling: 1, flushes_merged: 3 }
  expect report.unanswered == []
}

test "a sleep that follows many tasks is timed from its own start" {
  report = crosscall.run([List.filled(1000, Step.work(10)) + [:sleep(1000), :work(100)]])
  expect report.timings[0][1000] == timing(10_000, 13_000, 13_000)
  expect report.ended == 13_100 and report.unanswered == []
}

test "a call wakes a sleeper, which then sleeps out its time" {
  report = run([[:sleep(1000)], [:call(:others, 100, :wait)]])
  expect report.timings == [[timing(0, 1040, 1040)], [timing(0, 156, 1 + 10 + 40 + 3 + 100)]]
}

// Each thing that the core did, and when it ended.
fn phases_of(core: Int, scripts: [Script], deadline: Int? = none) -> List<(Phase, Int)> {
  report = crosscall.run(scripts, Options { costs, deadline, keeps_timeline: true })
  report.timeline.filter(span => span.core == core).map(span => (span.phase, span.end))
}

test "a core serves a request before it sleeps, and is still woken by that request's interrupt" {
  expect phases_of(1, [[:flush(:others, pages(0, 1), :wait)], [:sleep(1000)]]) == [
    (:flushing, 5),
    (:asleep, 11),
    (:overhead, 11 + 40),
    (:overhead, 11 + 40 + 3),
    (:asleep, 1000),
    (:overhead, 1000 + 40),
  ]
}

// Stops.

test "a timeline tells waiting from standing still, and a hang from a task" {
  scripts: List<Script> = [[:work_masked(50)], [:stop, :work(100), :release, :hang]]
  expect phases_of(0, scripts)
    == [(:working_masked, 50), (:overhead, 53), (:still, 155), (:overhead, 157)]
  expect phases_of(1, scripts)
    == [(:overhead, 1), (:waiting, 53), (:overhead, 55), (:working, 155), (:hung, 157)]
}

test "a stop holds up a task and a waking sleeper until its release" {
  report = run([[:sleep(20)], [:work(50)], [:stop, :work(100), :release]])
  expect report.timings[2] == [timing(0, 16, 16), timing(16, 116, 116), timing(116, 116, 116)]
  expect report.timings[1][0].resumed == 118 + 50 - 11 and report.timings[0][0].resumed == 118
  expect report.counts == Counts { interrupts_sent: 1, saved_as_deferred: 1 }
}

test "two stops that are asked for together come one after the other" {
  report = run(List.filled(2, [:stop, :work(100), :release]))
  expect report.timings[0][1] == timing(1, 101, 101)
  expect report.timings[1][1] == timing(106, 206, 206)
}

test "a lower core takes all of a tick's steps before a higher one, even in the first tick" {
  report = run([[:work(0), :stop, :work(100), :release], [:stop, :work(100), :release]])
  expect report.timings[0][2] == timing(1, 101, 101)
  expect report.timings[1][1] == timing(106, 206, 206)
}

// Hung cores and deadlines.

test "a hung core is named, and its caller keeps waiting and serving" {
  request = each(Step.call(:others, 1, :wait), :flush(:others, :everything, :wait))
  report = run([[:hang], [request, :work(1)], [:work(500), :call(:core(1), 1, :wait)]])
  expect report.unanswered == [0] and report.timings[1] == [timing(0, none, none)]
  expect report.timings[2][1].resumed is not none
}

test "a hung core is named even if nobody waits for it, but not if nobody asked it" {
  report = run([[:hang], [:hang], [:call(:core(1), 1, :no_wait)]])
  expect report.unanswered == [1] and report.timings[2] == [timing(0, 1, none)]
}

test "a stop that a hung core never joins doesn't come into force" {
  report = run([[:hang], [:work(50)], [:stop, :work(1), :release]])
  expect report.unanswered == [0] and report.timings[2] == [timing(0, none, none)]
}

test "a core that hangs during its own stop is named, and not those that it holds" {
  report = run([[], [:stop, :flush(:others, :everything, :wait), :hang, :release]])
  expect report.unanswered == [1]
}

test "a run that's cut short ends with the last thing that happened by its deadline" {
  scripts: List<Script> = [[:call(:core(1), 100, :wait)], [], [:work(30), :work(999)]]
  call = Phase.calling(StepId { core: 0, index: 0 })
  expect phases_of(1, scripts, 50) == [(:idle, 11), (:overhead, 14), (call, 30)]
  expect crosscall.run(scripts, Options { costs, deadline: 50 }).ended == 30
}

test "a deadline names a slow core, but not one that was left asleep" {
  scripts: List<Script> = [
    [:work_masked(100)],
    [:sleep(999)],
    [:flush(:others, pages(0, 1), :wait)],
  ]
  expect crosscall.run(scripts, Options { costs, deadline: 107 }).unanswered == [0]
  expect crosscall.run(scripts, Options { costs, deadline: 108 }).unanswered == []
}

fn named_at(deadline: Int, scripts: [Script]) -> List<Int> {
  crosscall.run(scripts, Options { costs, deadline }).unanswered
}

test "a deadline names a core from when it's called until the call has run" {
  scripts: List<Script> = [[:work(5), :call(:others, 100, each(Mode.all))], []]
  expect named_at(4, scripts) == [] and named_at(5, scripts) == [1]
  expect named_at(50, scripts) == [1]
  expect named_at(118, scripts) == [1] and named_at(5 + 1 + 10 + 3 + 100, scripts) == []
}

test "a deadline names a sleeper that has a call queued" {
  scripts: List<Script> = [[:sleep(999)], [:call(:others, 100, each(Mode.all))]]
  expect [0, 11, 50, 153].all(deadline => named_at(deadline, scripts) == [0])
  expect named_at(1 + 10 + 40 + 3 + 100, scripts) == []
}

test "a deadline names a stop's stragglers, and then its holder" {
  scripts: List<Script> = [[:work_masked(50)], [], [:stop, :work(100), :release]]
  expect named_at(0, scripts) == [0, 1] and named_at(52, scripts) == [0]
  expect named_at(55, scripts) == [2] and named_at(154, scripts) == [2]
  expect named_at(155, scripts) == []
}

test "a deadline names a sleeper that's waking for a call, though a hung stop will hold it" {
  scripts: List<Script> = [
    [:work(1000), :stop, :hang, :release],
    [:sleep(1_000_000)],
    [:work(1100), :call(:core(1), 10, :wait)],
  ]

  report = crosscall.run(scripts)
  expect report.timings[0][1].resumed == 1250 and report.timings[2][1].resumed is none
  expect report.unanswered == [0]
  expect crosscall.run(scripts, Options { deadline: 3000 }).unanswered == [0, 1]
}

// The end of the clock.

test "a task that outlasts the clock never ends" {
  report = run([[:work(5), :work(Int.max_value())], [:call(:others, 100, :wait)]])
  expect report.timings == [[timing(0, 5, 5), timing(5, none, none)], [timing(0, 116, 114)]]
}

test "a call that outlasts the clock is never answered" {
  report = run([[:call(:others, Int.max_value(), :wait)], []])
  expect report.unanswered == [1] and report.timings[0] == [timing(0, none, none)]
}

test "costs that add up to more than the clock holds leave a request unanswered" {
  half = Int.max_value() / 2 + 1
  two_flushes: Script = [:flush(:others, :space(1), :no_wait), :flush(:others, :space(2), :wait)]
  slow_flushes = Options { costs: Costs { ..costs, flush_whole: half } }
  expect crosscall.run([two_flushes, []], slow_flushes).unanswered == [1]

  slow_sends = Options { costs: Costs { ..costs, send: half } }
  expect crosscall.run([[:call(:others, 1, :wait)], [], []], slow_sends).unanswered == [2]
}

// Large machines. The last two tests are of the slow sender that README.md warns of.

test "200 cores that all ask each other at once get through" {
  script: Script = [:call(:all, 1, :no_wait), :flush(:all, pages(0, 1), :wait), :stop, :release]
  report = run(List.filled(200, script))
  expect report.unanswered == []
  expect report.timings.all(steps => steps.count(step => step.completed is not none) == script.size)
  expect report.counts.interrupts_sent + report.counts.interrupts_saved() == 3 * 200 * 199
}

// When core 1's unmap begins and resumes, while core 0 runs this script from outside its space.
fn unmap_times(outsider: Script) -> (Int, Int?) {
  var scripts = List<Script>.filled(1024, [])
  scripts[0] = outsider
  scripts[1] = [:switch(1), :work(5000), unmap()]
  scripts[1023] = [:switch(1)]
  report = crosscall.run(scripts)
  expect report.unanswered == []
  (report.timings[1][2].started, report.timings[1][2].resumed)
}

test unmap_times {
  []                                         => (5000, 6100)
  [:work(1000), :call(:others, 0, :no_wait)] => (5300, 104_300)
}

test "a run that's cut short counts the interrupts that hadn't left, and names their cores" {
  var scripts = List<Script>.filled(1024, [])
  scripts[0] = [:work(1000), :call(:others, 200, :wait)]
  report = crosscall.run(scripts, Options { deadline: 3000 })
  expect report.timings[0][1].resumed is none and report.counts.interrupts_sent == 1023
  expect report.unanswered == List.filled_by(1013, i => 11 + i)
}

// Scripts that are refused.

test "scripts have to fit the machine" {
  expect run([]) fails :core_count(0)
  expect run(List.filled(65_537, [])) fails :core_count(65_537)
  expect run([[], [:work(1), :call(:core(2), 1, :wait)]]) fails :unknown_target(1, 1)
  expect run([[:flush(:core(1), :everything, :wait)]]) fails :unknown_target(0, 0)
}

test "a script can't leave the machine stopped" {
  expect run([[:work(1), :stop]]) fails :unpaired_stop(0, 1)
  expect run([[:stop, :release, :release]]) fails :unpaired_stop(0, 2)
  step = each(Step.stop, :sleep(1), :call(:all, 1, :no_wait))
  expect run([[:stop, step, :release]]) fails :not_during_stop(0, 1)
}

expect "{BadScript.unknown_target(1, 4)}" == "core 1, step 4: the machine has no such target"

// The example in README.md.

test "the README's run, at the default costs" {
  report = crosscall.run([
    [:sleep(10_000)],
    [:flush(:others, pages(0, 8), :wait)],
    [:work(5000), :call(:core(3), 200, :wait)],
    [:work(3000), :hang],
  ])

  expect report.timings[1] == [timing(0, 1200, 12_150)] and report.timeline == []
  expect report.counts.interrupts_saved() == 1 and report.unanswered == [3]
  expect crosscall.run([[:flush(:all, :everything, :wait)]]).ended == 600
}
