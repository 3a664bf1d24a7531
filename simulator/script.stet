// What a run is given: a script for each core, and the machine's costs.
import ../protocol/flushes { Flush, Space }
import ../protocol/layer { Mode, QueueSize }
import ../protocol/spaces { KeptCount, default_kept_spaces }
import ../protocol/targets { Core, CoreCount, Targets, max_cores }

// Simulated time, in any unit. The default costs are roughly a server's, in nanoseconds.
pub type Ticks = Int where it >= 0

pub type Step =
  | work(Ticks)                 // Runs a task. The time that interrupts take is added to this.
  | work_masked(Ticks)          // Runs a task with interrupts off.
  | call(Targets, Ticks, Mode)  // Asks for a call that takes this long on each target.
  // The same, but a target that's asleep is left to run it when it wakes, and isn't waited for.
  | deferrable_call(Targets, Ticks, Mode)
  | flush(Targets, Flush, Mode)
  | switch(Space?)  // Moves the core to an address space, or to none for kernel work.
  | sleep(Ticks)    // A core that's woken early serves its queue, and goes back to sleep.
  // Ends when the other cores stand still. Until `:release`, this one can't call, sleep or stop.
  | stop
  | release
  | hang  // Locks up for good, with interrupts off.

// One core's steps. After the last, the core stays awake and answers requests.
pub type Script = List<Step>

pub data Costs {
  send: Ticks = 100,         // To send one interrupt. A core sends them one after another.
  delivery: Ticks = 500,     // For an interrupt to travel.
  entry: Ticks = 300,        // To take an interrupt.
  wake: Ticks = 2000,        // To come out of sleep.
  notice: Ticks = 50,        // For a waiting core to see another core's write.
  flush_pages: Ticks = 150,  // For each range that's left after merging.
  flush_whole: Ticks = 600,  // For a whole address space, or for everything.
}

pub data Options {
  costs: Costs = Costs {},
  queue_size: QueueSize = 16,
  // Nothing happens after this time, and a core that then still owes an answer has failed to give
  // it.
  deadline: Ticks? = none,
  keeps_timeline: Bool = false,
  // How many spaces a core keeps cached pages for, counting the one that it's in.
  kept_spaces: KeptCount = default_kept_spaces,
}

// Why a run was refused. A case about one step has its core, and its index in that core's script.
pub type BadScript =
  | core_count(Size)
  | unknown_target(Core, Size)
  | wrong_space(Core, Size)
  | not_during_stop(Core, Size)
  | unpaired_stop(Core, Size)

BadScript is Shown {
  fn text(self) -> Text {
    match self {
      :core_count(count) => "a machine has 1 to {max_cores} cores, but there are {count} scripts"
      :unknown_target(core, step) => "core {core}, step {step}: the machine has no such target"
      :wrong_space(core, step) => "core {core}, step {step}: this flush isn't of its users' space"
      :not_during_stop(core, step) => "core {core}, step {step}: this can't be done during a stop"
      :unpaired_stop(core, step) => "core {core}, step {step}: a stop needs exactly one release"
    }
  }
}

pub fn validate(scripts: [Script]) fails BadScript {
  core_count = CoreCount.of(scripts.size) else fail :core_count(scripts.size)
  for core, script in scripts {
    var open_stop: Size? = none
    for index, step in script {
      if step is :call(targets, _, _) | :deferrable_call(targets, _, _) | :flush(targets, _, _)
          and not targets.fit(core_count) {
        fail :unknown_target(core, index)
      }

      if step is :flush(targets, flush, _) and not targets.accept(flush) {
        fail :wrong_space(core, index)
      }

      if open_stop is not none
          and step is :call(_, _, _) | :deferrable_call(_, _, _) | :sleep(_) | :stop {
        fail :not_during_stop(core, index)
      }

      if step is :stop { open_stop = index }
      if step is :release and open_stop.take() is none { fail :unpaired_stop(core, index) }
    }

    if open_stop is some(index) { fail :unpaired_stop(core, index) }
  }
}
