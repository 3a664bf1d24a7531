# crosscall

A cross-core call layer for simulated cores, as a Stet package. One core can ask others to run
something, to flush something or to stand still.

- Each core has a queue of preallocated entries. It's sent an interrupt only if it has none pending
  and isn't already watching its queue.
- Compatible flushes merge. A sleeping core isn't woken for one, and catches up before its next task.
- A waiting caller keeps serving its own queue, so two callers can't trap each other.
- Whole-machine stops take turns, and hold any core that wakes in the middle of one.

Add it with `stet add PATH/TO/THIS/FOLDER local/crosscall`. `stet build demo/main.stet -o tmp/demo`
builds a demo, which draws runs like this one (`=` task, `#` interrupts off, `F` flush, `.` waiting,
`z` asleep, `+` overhead):

    Two flushes merge, and a sleeper catches up later
      core 0  ==+++F.............+=================================
      core 1  ====F.++...........+=================================
      core 2  ################++F==================================
      core 3  zzzzzzzzzzzzzzzzzzzzzzzzzzzzzz++++++++++++++F========
      core 0's flush: sent at 300, resumed at 2900, completed at 6650
      core 1's flush: sent at 600, resumed at 2900, completed at 6650
      interrupts: 2 sent, 4 saved

## Running scripts

`run` takes a script for each core, and plays them in simulated time.

```stet
import local/crosscall { Pages }

fn main() {
  report = crosscall.run([
    [:sleep(10_000)],
    [:flush(:others, :pages(Pages { space: 1, start: 0, end: 8 }), :wait)],
    [:work(5000), :call(:core(3), 200, :wait)],
    [:work(3000), :hang],
  ])

  flush = report.timings[1][0]
  if flush.resumed is some(time) { Console.print("core 1 went on at {time}") }  // 1200
  if flush.completed is some(time) { Console.print("the sleeper caught up at {time}") }  // 12150
  Console.print("interrupts saved: {report.counts.interrupts_saved()}")  // 1
  Console.print("failed to answer: {report.unanswered}")  // [3]
}
```

| Step | What the core does |
|-|-|
| `:work(ticks)`, `:work_masked(ticks)` | Runs a task, with interrupts on or off. |
| `:call(targets, ticks, mode)` | Has each target run a call that takes this long. |
| `:flush(targets, flush, mode)` | Has each target flush `:pages(…)`, `:space(id)` or `:everything`. |
| `:stop`, `:release` | Stops the machine, and lets it go. In between it may work and flush. |
| `:sleep(ticks)` | Sleeps. A call wakes it for just long enough to serve its queue. |
| `:hang` | Locks up for good. |

Targets are `:core(n)`, `:others`, `:all` or `Targets.of([1, 3])`, and a mode is `:wait` or
`:no_wait`. [Options](simulator/script.stet) set the costs, the size of the queues and a deadline,
and can add a timeline to the [Report](simulator/report.stet). Nothing times out: a caller whose
target hangs never resumes, and the report names that target.

## Driving the layer yourself

`Layer` is the protocol alone, for an emulator or a scheduler of your own. Each method is one atomic
step, so it isn't for real threads. After a core sends a request, takes an interrupt or wakes, it
polls until it's told to proceed.

```stet
import local/crosscall { Call, Core, Layer }

// Returns true if the core may go back to its task. Otherwise it has to be served again later.
fn serve(edit layer: Layer, core: Core) -> Bool {
  loop {
    match layer.poll(core) {
      :run(sender, call) => Console.print("core {core} runs {call.function} for core {sender}")
      :flush(flushes) => Console.print("core {core} flushes {flushes.items()}")
      :wait | :stand_still => return false
      :proceed => return true
    }

    layer.finish(core)
  }
}

fn main() {
  var layer = Layer.new(core_count: 3, queue_size: 16)
  layer.call(0, :others, Call { function: 7 })
  Console.print("core 0 may go on: {serve(edit layer, 0)}")  // false
  while layer.next_interrupt() is some(core) {
    layer.take_interrupt(core)
    _ = serve(edit layer, core)
  }

  Console.print("core 0 may go on: {serve(edit layer, 0)}")  // true
}
```

[protocol/layer.stet](protocol/layer.stet) describes the rest, such as `flush`, `try_sleep`, `stop`,
`release` and `owes_answer`.

## Speed and size

In bench/main.stet, a call's round trip through the layer takes about 20 ns. A whole run takes 60 to
220 ns for each target of a request, on 8 to 8,192 cores. A layer takes 4 bytes for each pair of
cores. That's 4 MB for 1,024 cores, and 16 GB for the most that it can number, 65,536. Each core's
queue adds about 20 bytes for each entry. All of it is allocated at the start, and a layer that
doesn't fit in memory ends the program.

## What's proved

These hold of `Layer`, for any number of cores, any size of queue and any order of the cores' steps.
The first four are stated over whole runs, as seen from outside, in
[protocol/layer_laws.stet](protocol/layer_laws.stet).

- **Running and sleeping.** The layer is never wrong about which cores are running a task or asleep.
  A core starts out running, and otherwise only its own steps and what they return change that.
- **Calls.** A core is handed just the calls that it was sent, once each and in the order that they
  were sent. It isn't told to proceed while one is left, even one that's still waiting for room. A
  caller that waits isn't told to proceed until every target has finished its call.
- **Flushes.** Every page that a core is asked to flush is in the next flush that it's handed, which
  comes before it's next told to proceed. Once a sender that waits has been told to proceed, none of
  its targets runs a task or a call before it has been handed that flush.
- **Stops.** From when a stop's sender is told to proceed until it releases the stop, no other core
  runs a task, a call or a flush. Any that polls is told to stand still, so no second stop comes
  into force.
- **Interrupts.** No core is sent a second one before it has taken the first. Once `next_interrupt`
  returns none, one is on its way to each running core that has a request, and to each sleeper that
  has a call.
- **Waiting.** A core is told to wait only for an answer that's due to it, or for its own stop.
  It's told to stand still only from when some stop's turn comes until that stop is released.
- **Owing an answer.** `owes_answer` is true of just the cores that are in the middle of a call or a
  flush, or have a call queued, or are awake with a flush to do or a stop to join or release, except
  those that stand still. So it names every core that a call or a flush is waiting on, unless a stop
  is holding that core.
- Merging flushes adds no page while one of the eight slots is free.
- Once a layer is made, sending, polling, answering, sleeping and stopping never allocate.

The proofs say what can't happen, in steps that return. They don't say that a core ever gets its
turn, or that a step doesn't panic. They take `Flush.covers` as the meaning of a flush, and they
stop at the layer: nothing is proved of `run`.

## What's only tested

- Healthy cores never deadlock, a waiting core is nudged when it can go on, and fair use never
  panics.
- A flush is done before any call that's sent after it, and doesn't wake a sleeper.
- Stops are granted in the order that they were asked for, and compatible flushes do merge.
- The counts of interrupts and merged flushes are right.
- `run` drives the layer as its scripts say, and its times and unanswered cores are right, with or
  without a deadline.

The layer is tested over every interleaving of small workloads on two and three cores, on long
random runs of up to twelve, and against a slow, plain version. The largest that's tested has 4,100
cores. Reports are compared with times that were worked out by hand, and with the timelines of
random scripts.

## What's checked at run time

`run` fails with a `BadScript` if it's misused, and `Layer` panics: if, say, a core that doesn't
exist is named, one sends a request before it has been told to proceed, or the holder of a stop
calls. [tests/misuse.tests](tests/misuse.tests) lists the methods that a core may use in each state.
