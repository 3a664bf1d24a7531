// Runs scripts on a Layer, in simulated time. The layer decides what each core does, this module
// decides when, and the ledger says when a request has completed.
import ../protocol/flushes { FlushSet }
import ../protocol/layer { Call, Layer }
import ../protocol/targets { Core }
import ./agenda { Agenda }
import ./ledger { Ledger }
import ./report { Phase, Report, Span, StepId, Timing }
import ./script { BadScript, Costs, Options, Script, Step, Ticks, validate }

// Runs one script on each core, from time 0 until nothing more can happen, or the deadline.
pub fn run(scripts: [Script], options: Options) -> Report fails BadScript {
  validate(scripts)
  var machine = Machine {
    scripts,
    costs: options.costs,
    layer: Layer.new(scripts.size, options.queue_size, options.kept_spaces),
    agenda: Agenda.new(2 * scripts.size),
    cpus: List.filled(scripts.size, Cpu {}),
    ledger: Ledger.new(scripts.size),
    keeps_timeline: options.keeps_timeline,
  }

  // Each core starts at the end of an empty task, so that the agenda orders tick 0 like any other.
  for core in 0..scripts.size { machine.spend(core, :working, 0) }
  while machine.agenda.pop() is some(event) {
    if options.deadline is some(deadline) and event.time > deadline { break }
    machine.now = event.time
    if event.slot < scripts.size {
      machine.on_timer(event.slot)
    } else {
      machine.on_interrupt(event.slot - scripts.size)
    }
  }

  machine.into_report()
}

type Machine {
  scripts: [Script],
  costs: Costs,
  layer: Layer,
  // Each core has two slots. The first half are for timers, and the rest for interrupts on their
  // way.
  agenda: Agenda,
  cpus: List<Cpu>,
  ledger: Ledger,
  now: Ticks = 0,
  keeps_timeline: Bool,
  timeline: List<Span> = [],
}

type Cpu {
  phase: Phase = :idle,
  // When the phase began.
  since: Ticks = 0,
  // Whether an interrupt has arrived that it hasn't taken.
  has_interrupt: Bool = false,
  // Whether its latest step is a request with any targets. Any other completes as it resumes.
  has_targets: Bool = false,
  // What's left of the task that it's running, as of `since`.
  work_left: Ticks = 0,
  asleep_until: Ticks = 0,
  timings: List<Timing> = [],
}

fn Cpu.complete(edit self, index: Size, now: Ticks) { @timings[index].completed = now }

fn Machine.into_report(take self) -> Report {
  var unanswered = List<Core>()
  for core in 0..@cpus.size {
    @end_span(core)
    if @layer.owes_answer(core) { unanswered.push(core) }
  }

  var timings = List<List<Timing>>()
  for cpu in take @cpus { timings.push(cpu.timings) }
  Report { timings, counts: @layer.counts, unanswered, ended: @now, timeline: @timeline }
}

fn Machine.on_timer(edit self, core: Core) {
  match @cpus[core].phase {
    :working | :working_masked => {
      @cpus[core].work_left = 0
      @end_step(core)
      if not @cpus[core].has_interrupt { return @continue_script(core) }
    }
    :calling(step) => {
      if @ledger.finish_call(step) { @cpus[step.core].complete(step.index, @now) }
      @layer.finish(core)
    }
    :flushing => {
      @ledger.finish_flushes(core, step => @cpus[step.core].complete(step.index, @now))
      @layer.finish(core)
    }
    :overhead => {}
    :asleep => return @spend(core, :overhead, @costs.wake)
    :idle | :waiting | :still | :hung => panic("this phase has no timer")
  }

  @serve(core)
}

fn Machine.on_interrupt(edit self, core: Core) {
  edit cpu = @cpus[core]
  cpu.has_interrupt = true
  match cpu.phase {
    :working => {
      cpu.work_left -= @now - cpu.since
      @serve(core)
    }
    :idle | :waiting => @serve(core)
    :asleep => @spend(core, :overhead, @costs.wake)
    :working_masked | :overhead | :calling(_) | :flushing | :still | :hung => {}
  }
}

// Starts on the next thing that the layer has for this core.
fn Machine.serve(edit self, core: Core) {
  if replace(edit @cpus[core].has_interrupt, false) {
    @layer.take_interrupt(core)
    @spend(core, :overhead, @costs.entry)
  } else {
    match @layer.poll(core) {
      :run(sender, call) => {
        (step, ticks) = unpack_call(sender, call)
        @spend(core, :calling(step), ticks)
      }
      :flush(flushes) => {
        @ledger.begin_flushes(core)
        @spend(core, :flushing, flush_cost(flushes, @costs))
      }
      :wait => @set_phase(core, :waiting)
      :stand_still => @set_phase(core, :still)
      :proceed => @continue_script(core)
    }
  }

  @pass_on_nudges()
}

// A simulated call has no code to run. Its target needs only the step that sent it and how long it
// takes, so the call's two numbers carry those, and the machine keeps no table of calls.
fn pack_call(step: StepId, ticks: Ticks) -> Call { Call { function: step.index, argument: ticks } }

fn unpack_call(sender: Core, call: Call) -> (StepId, Ticks) {
  (StepId { core: sender, index: call.function }, call.argument)
}

fn flush_cost(flushes: FlushSet, costs: Costs) -> Ticks {
  var total: Ticks = 0
  for flush in flushes.items() {
    total = later(total, if flush is :pages(_) { costs.flush_pages } else { costs.flush_whole })
  }

  total
}

// Goes back to a step that was interrupted, or else on to the next one.
fn Machine.continue_script(edit self, core: Core) {
  if @cpus[core].work_left > 0 { return @spend(core, :working, @cpus[core].work_left) }
  if @cpus[core].asleep_until > @now { return @go_to_sleep(core) }

  @end_step(core)
  index = @cpus[core].timings.size
  step = @scripts[core].get(index) else return @set_phase(core, :idle)
  id = StepId { core, index }
  @cpus[core].timings.push(Timing { started: @now })
  @cpus[core].has_targets = @ledger.begin_step(id, step)
  @begin_step(id, step)
}

fn Machine.begin_step(edit self, id: StepId, step: Step) {
  core = id.core
  match step {
    :work(ticks) => {
      @cpus[core].work_left = ticks
      @spend(core, :working, ticks)
    }
    :work_masked(ticks) => @spend(core, :working_masked, ticks)
    :call(targets, ticks, mode) | :deferrable_call(targets, ticks, mode) => {
      is_deferrable = step is :deferrable_call(_, _, _)
      @layer.call(core, targets, pack_call(id, ticks), mode, is_deferrable)
      @send_signals(core)
    }
    :flush(targets, flush, mode) => {
      @layer.flush(core, targets, flush, mode)
      @send_signals(core)
    }
    :switch(space) => {
      @layer.switch(core, space)
      @poll_next(core)
    }
    :sleep(ticks) => {
      @cpus[core].asleep_until = later(@now, ticks)
      @go_to_sleep(core)
    }
    :stop => {
      @layer.stop(core)
      @send_signals(core)
    }
    :release => {
      @layer.release(core)
      @send_signals(core)
    }
    :hang => @set_phase(core, :hung)
  }
}

// If the layer refuses, the core polls, and `continue_script` then tries again.
fn Machine.go_to_sleep(edit self, core: Core) {
  if not @layer.try_sleep(core) { return @poll_next(core) }
  @set_phase(core, :asleep)
  @agenda.set(core, @cpus[core].asleep_until)
}

// Records the end of the core's latest step, unless that's been done.
fn Machine.end_step(edit self, core: Core) {
  edit cpu = @cpus[core]
  edit timing = cpu.timings.last() else return
  if timing.resumed is not none { return }
  timing.resumed = @now
  if not cpu.has_targets { timing.completed = @now }
}

// The sender pays for the interrupts that its request raised, and then polls.
fn Machine.send_signals(edit self, sender: Core) {
  var cost: Ticks = 0
  while @layer.next_interrupt() is some(target) {
    cost = later(cost, @costs.send)
    @agenda.set(@cpus.size + target, later(later(@now, cost), @costs.delivery))
  }

  @spend(sender, :overhead, cost)
  @pass_on_nudges()
}

fn Machine.pass_on_nudges(edit self) {
  while @layer.next_nudge() is some(core) {
    if @cpus[core].phase is :waiting | :still { @spend(core, :overhead, @costs.notice) }
  }
}

// Has the core poll in this same tick, as it does at the end of any overhead. Calling `serve` here
// would recurse once for each step in a row that takes no time.
fn Machine.poll_next(edit self, core: Core) { @spend(core, :overhead, 0) }

fn Machine.spend(edit self, core: Core, phase: Phase, ticks: Ticks) {
  @set_phase(core, phase)
  @agenda.set(core, later(@now, ticks))
}

fn Machine.set_phase(edit self, core: Core, phase: Phase) {
  @end_span(core)
  edit cpu = @cpus[core]
  cpu.phase = phase
  cpu.since = @now
}

// A span that took no time is left out, unless it's a call or a flush.
fn Machine.end_span(edit self, core: Core) {
  if not @keeps_timeline { return }
  span = Span { core, start: @cpus[core].since, end: @now, phase: @cpus[core].phase }
  if span.start < span.end or span.phase is :calling(_) | :flushing { @timeline.push(span) }
}

// A run never gets to the agenda's `end_of_time`, so that stands exactly for all later times too.
fn later(time: Ticks, ticks: Ticks) -> Ticks { time.saturating_add(ticks) }
