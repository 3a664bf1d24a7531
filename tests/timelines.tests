// Runs random scripts at random costs, and checks the report against the timeline and the rules.
// Each test begins with the mix of steps that it's tried on.
import crosscall { Core, Mode, Options, Report, Script, Space, Span, Step, StepId, Targets, Timing }
import random
import ./random_runs { Mix, random_run }

// Returns a call's or a flush's targets, with a space's users as a list. This is none for any other
// step, or if the timings can't tell who the users were.
fn targets_of(scripts: [Script], report: Report, id: StepId) -> Targets? {
  :call(targets, _, _) | :deferrable_call(targets, _, _) | :flush(targets, _, _) =
    scripts[id.core][id.index] else return none
  :users(space) = targets else return targets
  Targets.of(try users_of(scripts, report, id, space))
}

// Works out from the timings which cores were in the space when this step began. This is none if
// another core entered or left it in that very tick, since the timings can't say which came first.
fn users_of(scripts: [Script], report: Report, id: StepId, space: Space) -> List<Core>? {
  sent = report.timings[id.core][id.index].started
  var users = List<Core>()
  for core, timings in report.timings {
    var is_in = false
    for index, timing in timings {
      if timing.started > sent or (core == id.core and index == id.index) { break }
      :switch(to) = scripts[core][index] else continue
      if core != id.core and timing.started == sent and is_in != (to == space) { return none }
      is_in = to == space
    }

    if is_in { users.push(core) }
  }

  users
}

fn is_target(targets: Targets, sender: Core, core: Core) -> Bool {
  match targets {
    :core(only) => core == only
    :set(set) => set.has(core)
    :others => core != sender
    :all => true
    :users(_) => panic("targets_of has to name these first")
  }
}

fn spans_of(report: Report, core: Core) -> List<Span> {
  report.timeline.filter(span => span.core == core)
}

fn is_hung(scripts: [Script], report: Report, core: Core) -> Bool {
  scripts[core][..report.timings[core].size].last() is some(:hang)
}

test "on a healthy machine every step completes, and all time is accounted for" (seed: u32) {
  mix = Mix { has_deferrable_calls: each(false, true), has_spaces: false, hang_chance: 0.0 }
  (scripts, _, report) = random_run(seed, mix)
  expect report.unanswered == []
  var requests = 0
  for core, script in scripts {
    expect report.timings[core].size == script.size
    expect report.timings[core].all(step => step.resumed is not none and step.completed is not none)
    var work = 0
    for index, step in script {
      timing = report.timings[core][index]
      match step {
        :work(ticks) | :work_masked(ticks) => work += ticks
        :sleep(ticks) => expect timing.resumed is some(woke) and woke >= timing.started + ticks
        :stop => requests += scripts.size - 1
        :call(targets, _, _) | :deferrable_call(targets, _, _) | :flush(targets, _, _) => {
          for other in 0..scripts.size {
            requests += Int(other != core and is_target(targets, core, other))
          }
        }
        :switch(_) | :release | :hang => {}
      }
    }

    spans = spans_of(report, core)
    tasks = spans.filter(span => span.phase is :working | :working_masked)
    expect spans.all(span => span.start < span.end or span.phase is :calling(_) | :flushing)
    for at, span in spans { expect span.start == (spans[..at].last()?.end else 0) }
    expect spans.sum(span => span.end - span.start) == report.ended
    expect tasks.sum(span => span.end - span.start) == work
  }

  expect report.counts.interrupts_sent + report.counts.interrupts_saved() == requests
}

test "each request's times agree with what its targets did" (seed: u32) {
  mix = Mix {
    has_deferrable_calls: each(false, true),
    has_spaces: each(false, true),
    hang_chance: each(0.0, 0.2),
  }

  (scripts, _, report) = random_run(seed, mix)
  for core, timings in report.timings {
    for index, timing in timings {
      id = StepId { core, index }
      step = scripts[core][index]
      if step is :stop { check_stop(report, id, scripts[core]) }
      targets = targets_of(scripts, report, id) else continue
      if every other in 0..scripts.size { not is_target(targets, core, other) } {
        expect timing.completed == timing.resumed
        expect not report.timeline.any(span => span.phase == :calling(id))

        // Only another core can give the sender something to serve first.
        expect scripts.size > 1 or timing.resumed == timing.started
        continue
      }

      match step {
        :call(_, ticks, mode) => check_call(report, id, targets, ticks, mode)
        :deferrable_call(_, ticks, mode) => check_deferrable_call(report, id, targets, ticks, mode)
        :flush(_, _, mode) => check_flush(report, id, targets, mode)
        else => panic("no other step has targets")
      }
    }
  }
}

fn check_call(report: Report, id: StepId, targets: Targets, ticks: Int, mode: Mode) {
  timing = report.timings[id.core][id.index]
  var last_end: Int? = timing.started
  for core in 0..report.timings.size {
    spans = spans_of(report, core)
    runs = spans.count(span => span.phase == :calling(id))
    expect runs <= Int(is_target(targets, id.core, core))
    if spans.find_where(span => span.phase == :calling(id)) is some(at) {
      expect spans[at].start >= timing.started and spans[at].end == spans[at].start + ticks
      for span in spans[..at] {
        if span.phase is :calling(other) and other.core == id.core { expect other.index < id.index }
      }

      last_end = last_end.map(end => max(end, spans[at].end))
    } else if is_target(targets, id.core, core) {
      last_end = none
    }
  }

  expect timing.completed == last_end
  if mode is :wait and timing.resumed is some(resumed) {
    expect last_end is some(end) and end <= resumed
  }
}

fn check_deferrable_call(report: Report, id: StepId, targets: Targets, ticks: Int, mode: Mode) {
  check_call(report, id, targets, ticks, :no_wait)
  timing = report.timings[id.core][id.index]
  for core in 0..report.timings.size {
    if not is_target(targets, id.core, core) { continue }
    spans = spans_of(report, core)
    run = spans.find_where(span => span.phase == :calling(id))

    // A timeline can't tell whether a core was asleep in overhead, or in a tick between two spans.
    at = spans.find_where(span => span.start < timing.started < span.end) else continue
    if spans[at].phase is :asleep {
      // Rule 1.
      expect spans[at..run else spans.size].all(
        span => span.phase is not :working | :working_masked | :idle | :hung
      )
    } else if spans[at].phase is not :overhead
        and mode is :wait
        and timing.resumed is some(resumed) {
      expect run is some(ran) and spans[ran].end <= resumed
    }
  }
}

fn check_flush(report: Report, id: StepId, targets: Targets, mode: Mode) {
  timing = report.timings[id.core][id.index]
  var latest_end = timing.started
  for core in 0..report.timings.size {
    if not is_target(targets, id.core, core) { continue }
    spans = spans_of(report, core)
    flush = spans.find_where(span => span.phase is :flushing and span.start >= timing.started)
    if timing.completed is some(completed) {
      expect flush is some(at) and spans[at].end <= completed

      // The first flush to begin in a later tick is sure to include it.
      for span in spans.filter(span => span.phase is :flushing) {
        latest_end = max(latest_end, span.end)
        if span.start > timing.started { break }
      }
    }

    if mode is :wait and timing.resumed is some(resumed) {
      for span in spans[..flush else spans.size] {
        expect span.end <= resumed or span.phase is not :working | :working_masked | :calling(_)
      }
    }
  }

  if timing.completed is some(completed) { expect completed <= latest_end }
}

fn check_stop(report: Report, id: StepId, script: Script) {
  start = report.timings[id.core][id.index].resumed else return
  steps = script[id.index..].find_where(step => step is :release) else panic("stops are paired")
  end = report.timings[id.core].get(id.index + steps)?.started else report.ended
  for span in report.timeline {
    if span.core != id.core and span.start < end and span.end > start {
      expect span.phase is :still | :asleep | :overhead
    }
  }
}

test "where no core sleeps, a deferrable call is an ordinary one" (seed: u32) {
  mix = Mix { has_deferrable_calls: true, has_spaces: true, hang_chance: each(0.0, 0.2) }
  (scripts, options, _) = random_run(seed, mix)
  awake = scripts.map(script => script.filter(step => step is not :sleep(_)))
  ordinary = awake.map(script => script.map(as_ordinary))
  expect crosscall.run(awake, options) == crosscall.run(ordinary, options)
}

fn as_ordinary(step: Step) -> Step {
  if step is :deferrable_call(targets, ticks, mode) { :call(targets, ticks, mode) } else { step }
}

test "a step that never ends has a hung core to blame, and no other is named" (seed: u32) {
  mix = Mix {
    has_deferrable_calls: each(false, true),
    has_spaces: each(false, true),
    hang_chance: each(0.0, 0.2, 0.3),
  }

  (scripts, _, report) = random_run(seed, mix)
  expect report.unanswered.all(core => is_hung(scripts, report, core))
  for core, timings in report.timings {
    for index, timing in timings {
      step = scripts[core][index]
      is_over = timing.resumed is not none and timing.completed is not none
      expect is_over or step is :hang or not report.unanswered.is_empty()
      for other in 0..scripts.size {
        if not is_hung(scripts, report, other) { continue }
        was_asked = match targets_of(scripts, report, StepId { core, index }) {
          some(targets) => is_target(targets, core, other)
          else => step is :stop and timing.resumed is not none
        }

        if was_asked
            and report.timings[other].last() is some(hang)
            and hang.started < timing.started {
          expect report.unanswered.has(other) and timing.completed is none
        }
      }
    }
  }
}

test "a hung core is named just if it owes an answer" (seed: u32) {
  mix = Mix { has_deferrable_calls: each(false, true), has_spaces: false, hang_chance: 0.3 }
  (scripts, options, report) = random_run(seed, mix)
  for core in 0..scripts.size {
    if not is_hung(scripts, report, core) { continue }
    if owes_answer_at(scripts, options, report, core, report.ended) is some(owes) {
      expect report.unanswered.has(core) == owes
    }
  }
}

test "a run goes the same way whenever it starts" (seed: u32) {
  mix = Mix {
    has_deferrable_calls: each(false, true),
    has_spaces: each(false, true),
    hang_chance: each(0.0, 0.2),
  }

  (scripts, options, report) = random_run(seed, mix)
  check_delayed_run(scripts, options, 7, report)
}

test "the end of the clock cuts a run short, just as a deadline does" (seed: u32, ticks_left: u8) {
  mix = Mix { has_deferrable_calls: false, has_spaces: false, hang_chance: 0.1 }
  (scripts, options, _) = random_run(seed, mix)
  cut = crosscall.run(scripts, Options { ..options, deadline: Int(ticks_left) })
  check_delayed_run(scripts, options, Int.max_value() - 1 - ticks_left, cut)
}

// Has every core work for `delay` ticks before its script, and expects the same report, only later.
fn check_delayed_run(scripts: [Script], options: Options, delay: Int, expected: Report) {
  first_step: Script = [:work(delay)]
  report = crosscall.run(scripts.map(script => first_step + script), options)
  for core, timings in expected.timings {
    expect report.timings[core][1..] == timings.map(timing => delayed(timing, delay))
  }

  expect report.counts == expected.counts and report.unanswered == expected.unanswered
  expect report.ended == expected.ended + delay
}

fn delayed(timing: Timing, delay: Int) -> Timing {
  Timing {
    started: timing.started + delay,
    resumed: timing.resumed.map(time => time + delay),
    completed: timing.completed.map(time => time + delay),
  }
}

test "a deadline cuts a run short, and names the cores that then owe an answer" (seed: u32) {
  mix = Mix { has_deferrable_calls: each(false, true), has_spaces: false, hang_chance: 0.0 }
  (scripts, options, whole) = random_run(seed, mix)
  var rng = random.new(seed)
  for _ in 0..12 {
    // It falls on a tick when something happens, or just before one.
    deadline = max(0, (rng.choice(whole.timeline)?.end else 0) - rng.below(2))
    cut = crosscall.run(scripts, Options { ..options, deadline })
    for core, timings in whole.timings {
      begun = timings.filter(timing => timing.started <= deadline)
      expect cut.timings[core] == begun.map(timing => as_of(timing, deadline))
      if owes_answer_at(scripts, options, whole, core, deadline) is some(owes) {
        expect cut.unanswered.has(core) == owes
      }
    }
  }
}

fn is_by(time: Int?, deadline: Int) -> Bool { time is some(tick) and tick <= deadline }

fn as_of(timing: Timing, deadline: Int) -> Timing {
  Timing {
    started: timing.started,
    resumed: if is_by(timing.resumed, deadline) { timing.resumed } else { none },
    completed: if is_by(timing.completed, deadline) { timing.completed } else { none },
  }
}

// Works out from a whole run whether the core owed an answer at the end of a tick. This is none
// where a timeline can't tell: in overhead, which may be spent waking or being held by a stop, and
// after a flush that began in the very tick of a request.
fn owes_answer_at(
  scripts: [Script],
  options: Options,
  whole: Report,
  core: Core,
  now: Int,
) -> Bool? {
  spans = spans_of(whole, core)
  phase = spans.first_where(span => span.start <= now < span.end)?.phase else :idle
  if phase is :calling(_) | :flushing { return true }
  if phase is :still { return false }

  done = spans.filter(span => span.end <= now)
  var has_call = false, has_flush = false, may_have_flush = false, stoppers = List<Core>()
  var deferrable_calls = 0
  for sender, timings in whole.timings {
    for index, timing in timings {
      if timing.started > now { break }
      match scripts[sender][index] {
        :call(targets, _, _) if is_target(targets, sender, core) => {
          id = StepId { core: sender, index }
          if not done.any(span => span.phase == :calling(id)) { has_call = true }
        }
        :deferrable_call(targets, _, _) if is_target(targets, sender, core) => {
          id = StepId { core: sender, index }
          if not done.any(span => span.phase == :calling(id)) { deferrable_calls += 1 }
        }
        :flush(targets, _, _) if is_target(targets, sender, core) => {
          flushed = done.last_where(span => span.phase is :flushing)?.start else -1
          if flushed < timing.started { has_flush = true }
          if flushed == timing.started { may_have_flush = true }
        }
        :stop => stoppers.push(sender)
        :release => stoppers.retain(other => other != sender)
        else => {}
      }
    }
  }

  if phase is :asleep { return has_call or deferrable_calls > options.queue_size }
  if deferrable_calls > 0 { has_call = true }
  if not (has_call or has_flush or may_have_flush or stoppers.size > 0) { return false }
  if phase is :overhead { return none }

  // A core that's outside the layer during a stop either holds it, or has yet to join it.
  if has_call or has_flush or (stoppers.size > 0 and phase is not :waiting) { return true }
  if may_have_flush { none } else { false }
}
