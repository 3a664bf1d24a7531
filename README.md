# crosscall

A cross-core call layer for simulated cores, as a Stet package. One core can ask others to run
something, to flush something or to stand still.

- Each core has a queue of preallocated entries. It's sent an interrupt only if it has none pending
  and isn't already watching its queue.
- Compatible flushes merge. A sleeping core isn't woken for one, and catches up before its next task.
- A waiting caller keeps serving its own queue, so two callers can't trap each other.
- Whole-machine stops take turns, and hold any core that wakes in the middle of one.

Add it with `stet add PATH/TO/THIS/FOLDER local/crosscall`. `stet build demo/main.stet -o tmp/demo`
builds a demo, which draws runs like this one (`=` task, `#` interrupts off, `F` flush, `.` waiting,
`z` asleep, `+` overhead):

    Two flushes merge, and a sleeper catches up later
      core 0  ==+++F.............+=================================
      core 1  ====F.++...........+=================================
      core 2  ################++F==================================
      core 3  zzzzzzzzzzzzzzzzzzzzzzzzzzzzzz++++++++++++++F========
      core 0's flush: sent at 300, resumed at 2900, completed at 6650
      core 1's flush: sent at 600, resumed at 2900, completed at 6650
      interrupts: 2 sent, 4 saved

## Running scripts

`run` takes a script for each core, and plays them in simulated time.

```stet
import local/crosscall { Pages }

fn main() {
  report = crosscall.run([
    [:sleep(10_000)],
    [:flush(:others, :pages(Pages { space: 1, start: 0, end: 8 }), :wait)],
    [:work(5000), :call(:core(3), 200, :wait)],
    [:work(3000), :hang],
  ])

  flush = report.timings[1][0]
  if flush.resumed is some(time) { Console.print("core 1 went on at {time}") }  // 1200
  if flush.completed is some(time) { Console.print("the sleeper caught up at {time}") }  // 12150
  Console.print("interrupts saved: {report.counts.interrupts_saved()}")  // 1
  Console.print("failed to answer: {report.unanswered}")  // [3]
}
```

| Step | What the core does |
|-|-|
| `:work(ticks)`, `:work_masked(ticks)` | Runs a task, with interrupts on or off. |
| `:call(targets, ticks, mode)` | Has each target run a call that takes this long. |
| `:flush(targets, flush, mode)` | Has each target flush `:pages(…)`, `:space(id)` or `:everything`. |
| `:stop`, `:release` | Stops the machine, and lets it go. In between it may work and flush. |
| `:sleep(ticks)` | Sleeps. A call wakes it for just long enough to serve its queue. |
| `:hang` | Locks up for good. |

Targets are `:core(n)`, `:others`, `:all` or `Targets.of([1, 3])`, and a mode is `:wait` or
`:no_wait`. [Options](simulator/script.stet) set the costs, the size of the queues and a deadline,
and can add a timeline to the [Report](simulator/report.stet). Nothing times out: a caller whose
target hangs never resumes, and the report names that target.

## Driving the layer yourself

`Layer` is the protocol alone, for an emulator or a scheduler of your own. Each method is one atomic
step, so it isn't for real threads. After a core sends a request, takes an interrupt or wakes, it
polls until it's told to proceed.

```stet
import local/crosscall { Call, Core, Layer }

// Returns true if the core may go back to its task. Otherwise it has to be served again later.
fn serve(edit layer: Layer, core: Core) -> Bool {
  loop {
    match layer.poll(core) {
      :run(sender, call) => Console.print("core {core} runs {call.function} for core {sender}")
      :flush(flushes) => Console.print("core {core} flushes {flushes.items()}")
      :wait | :stand_still => return false
      :proceed => return true
    }

    layer.finish(core)
  }
}

fn main() {
  var layer = Layer.new(core_count: 3, queue_size: 16)
  layer.call(0, :others, Call { function: 7 })
  Console.print("core 0 may go on: {serve(edit layer, 0)}")  // false
  while layer.next_interrupt() is some(core) {
    layer.take_interrupt(core)
    _ = serve(edit layer, core)
  }

  Console.print("core 0 may go on: {serve(edit layer, 0)}")  // true
}
```

[protocol/layer.stet](protocol/layer.stet) describes the rest, such as `flush`, `try_sleep`, `stop`,
`release` and `owes_answer`.

## Speed and size

In bench/main.stet, a call's round trip through the layer takes about 20 ns. A whole run takes 60 to
220 ns for each target of a request, on 8 to 8,192 cores. A layer takes 4 bytes for each pair of
cores, besides its queues. That's 4 MB for 1,024 cores, and 16 GB for the most that it can number,
65,536.

## What's proved

- While a stop is in force, the layer has every other core asleep or standing still. Any of them
  that polls is told to stand still, so no second stop comes into force.
- A core is never told to proceed while it has a call or a flush queued.
- Merging flushes never drops a page, and adds none while one of the eight slots is free.
- The queue type gives back just what was put in, in order.
- Once a layer is made, sending, polling, answering, sleeping and stopping never allocate.

## What's only tested

- A waiting caller resumes only when every target has acted or is bound to.
- Each request reaches all of its targets, and calls run exactly once, in each sender's order.
- Healthy cores never deadlock, and none is sent an interrupt while it has one pending.
- A run's times, counts and unanswered cores are right.

The first three are tested over every interleaving of small workloads on two and three cores, on
long random runs of up to twelve, and against a slow, plain version. Reports are compared with times
that were worked out by hand, and with the timelines of random scripts.

Misuse is checked at run time. `run` fails with a `BadScript`. `Layer` panics if, say, a core that
doesn't exist is named, or one sends a request before it has been told to proceed.
