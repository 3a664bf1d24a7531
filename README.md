# crosscall

A cross-core call layer for simulated cores, as a Stet package. One core can ask others to run
something, to flush something or to stand still.

- Each core has a queue of preallocated entries. It's sent an interrupt only if it has none pending
  and isn't already watching its queue.
- Compatible flushes merge. A sleeping core isn't woken for one, and catches up before its next
  task. A call that's marked as deferrable lets it sleep too.
- A request can go to just the cores that are in an address space. One that has left catches up when
  it comes back.
- A waiting caller keeps serving its own queue, so two callers can't trap each other.
- Whole-machine stops take turns, and hold any core that wakes in the middle of one.

Add it with `stet add PATH/TO/THIS/FOLDER local/crosscall`. `stet build demo/main.stet -o tmp/demo`
builds a demo, which draws runs like this one (`=` task, `#` interrupts off, `F` flush, `.` waiting,
`z` asleep, `+` overhead):

    Two flushes merge, and a sleeper catches up later
      core 0  ==+++F.............+=================================
      core 1  ====F.++...........+=================================
      core 2  ################++F==================================
      core 3  zzzzzzzzzzzzzzzzzzzzzzzzzzzzzz++++++++++++++F========
      core 0's flush: sent at 300, resumed at 2900, completed at 6650
      core 1's flush: sent at 600, resumed at 2900, completed at 6650
      interrupts: 2 sent, 4 saved

## Running scripts

`run` takes a script for each core, and plays them in simulated time.

```stet
import local/crosscall { Pages }

fn main() {
  report = crosscall.run([
    [:sleep(10_000)],
    [:flush(:others, :pages(Pages { space: 1, start: 0, end: 8 }), :wait)],
    [:work(5000), :call(:core(3), 200, :wait)],
    [:work(3000), :hang],
  ])

  flush = report.timings[1][0]
  if flush.resumed is some(time) { Console.print("core 1 went on at {time}") }  // 1200
  if flush.completed is some(time) { Console.print("the sleeper caught up at {time}") }  // 12150
  Console.print("interrupts saved: {report.counts.interrupts_saved()}")  // 1
  Console.print("failed to answer: {report.unanswered}")  // [3]
}
```

| Step | What the core does |
|-|-|
| `:work(ticks)`, `:work_masked(ticks)` | Runs a task, with interrupts on or off. |
| `:call(targets, ticks, mode)` | Has each target run a call that takes this long. |
| `:deferrable_call(targets, ticks, mode)` | The same, but a target that's asleep runs it when it next wakes. |
| `:flush(targets, flush, mode)` | Has each target flush `:pages(…)`, `:space(id)` or `:everything`. |
| `:switch(space)`, `:switch(none)` | Moves to an address space, or to none for kernel work. |
| `:stop`, `:release` | Stops the machine without waking any sleeper, and lets it go. In between it may work, flush and switch, but not sleep, stop again or send any call. |
| `:sleep(ticks)` | Sleeps. An ordinary call wakes it for just long enough to serve its queue. |
| `:hang` | Locks up for good. |

Targets are `:core(n)`, `:others`, `:all`, `Targets.of([1, 3])` or `:users(space)`, and a mode is
`:wait` or `:no_wait`. [Options](simulator/script.stet) set the costs, the size of the queues, how
many spaces a core keeps and a deadline, and can add a timeline to the
[Report](simulator/report.stet). Nothing times out: a caller whose target hangs never resumes, and
the report names that target.

## Unmapping pages

`:users(space)` are the cores that are in that space when the request is sent. A flush to them has
to be of that space. Here a thread of space 1 moves from core 1 to core 2 before an unmap:

```stet
import local/crosscall { Pages, Step }

fn main() {
  unmap = Step.flush(:users(1), :pages(Pages { space: 1, start: 0, end: 8 }), :wait)
  report = crosscall.run([
    [:switch(1), :work(1000), unmap],
    [:switch(1), :work(500), :switch(2), :work(4500), :switch(1)],  // It leaves this core,
    [:work(500), :switch(1), :work(5000)],                          // and goes on here.
    [:switch(2), :work(5000)],
  ])

  if report.timings[0][2].resumed is some(time) { Console.print("unmapped at {time}") }  // 2100
  Console.print("interrupts sent: {report.counts.interrupts_sent}")  // 1, to core 2
  Console.print("saved as absent: {report.counts.saved_as_absent}")  // 1, for core 1
  if report.timings[1][4].resumed is some(time) { Console.print("core 1 back at {time}") }  // 5600
}
```

Core 1 still keeps pages of space 1, but it's absent, so the unmap leaves it alone. It flushes the
whole space when it switches back at 5000. Core 3 was never in the space, and does nothing.

A core keeps up to `kept_spaces` spaces, six by default, counting the one that it's in. To make room
for another, it flushes the one that it left longest ago.

## Letting a call wait for a sleeper

Some calls matter only once a core runs tasks again, such as reloading a register after a setting
has changed. A deferrable call neither wakes nor waits for a target that's asleep or still waking.
For any other target it's an ordinary call.

```stet
import local/crosscall

fn main() {
  report = crosscall.run([
    [:work(1000), :deferrable_call(:others, 200, :wait)],
    [:work(5000)],
    [:sleep(10_000), :work(100)],
  ])

  reload = report.timings[0][1]
  if reload.resumed is some(time) { Console.print("core 0 went on at {time}") }  // 2150
  if reload.completed is some(time) { Console.print("the sleeper had run it at {time}") }  // 12200
  Console.print("interrupts sent: {report.counts.interrupts_sent}")  // 1, to core 1
  Console.print("saved as deferred: {report.counts.saved_as_deferred}")  // 1, for core 2
}
```

Core 2 runs the call when it next wakes, for whatever reason, and before its next task. Until then
it owes no answer, and a stop leaves it asleep.

Calls don't merge, so a sleeper can be left with at most `queue_size` of them, 16 by default. One
more wakes it. That call's sender waits until there's room, but not for the sleeper to run it.

## Two answers that can mislead

A core sends its interrupts one after another, but they're all pending, and all counted, from the
moment of its request. At the default costs, 1,023 of them take 102,300 ticks to send.

- **A request can wait for an interrupt that another core has yet to send.** A core with one pending
  isn't sent a second, so a later request to it waits for the first, whoever sent that. This can add
  as long as that sender takes over all of its interrupts. On 1,024 cores, an unmap that takes 1,100
  ticks by itself takes 99,000 behind a call to the others from a core outside its space. So a
  request to a space's users needs no answer from a core outside that space, but can be delayed by
  one.
- **A run that's cut short counts interrupts that hadn't left by its deadline,** and can name cores
  that they hadn't reached. On 1,024 cores, with a deadline 2,000 ticks after a call to the others,
  20 interrupts have left. Yet `interrupts_sent` is 1,023, and `unanswered` names 1,013 healthy
  cores.

## Driving the layer yourself

`Layer` is the protocol alone, for an emulator or a scheduler of your own. Each method is one atomic
step, so it isn't for real threads. After a core sends a request, switches spaces, takes an
interrupt or wakes, it polls until it's told to proceed.

```stet
import local/crosscall { Call, Core, Layer }

// Returns true if the core may go back to its task. Otherwise it has to be served again later.
fn serve(edit layer: Layer, core: Core) -> Bool {
  loop {
    match layer.poll(core) {
      :run(sender, call) => Console.print("core {core} runs {call.function} for core {sender}")
      :flush(flushes) => Console.print("core {core} flushes {flushes.items()}")
      :wait | :stand_still => return false
      :proceed => return true
    }

    layer.finish(core)
  }
}

fn main() {
  var layer = Layer.new(core_count: 3, queue_size: 16)
  layer.call(0, :others, Call { function: 7 })
  Console.print("core 0 may go on: {serve(edit layer, 0)}")  // false
  while layer.next_interrupt() is some(core) {
    layer.take_interrupt(core)
    _ = serve(edit layer, core)
  }

  Console.print("core 0 may go on: {serve(edit layer, 0)}")  // true
}
```

To send a deferrable call, write `layer.call(0, :others, call, is_deferrable: true)`.
[protocol/layer.stet](protocol/layer.stet) describes the rest, such as `flush`, `switch`,
`space_of`, `try_sleep`, `stop`, `release` and `owes_answer`.

## Speed and size

In bench/main.stet, a call's round trip through the layer takes about 20 ns. A whole run takes 60 to
220 ns for each target of a request, on 8 to 8,192 cores.

A request to a space's users looks at every core. On cores that each keep six spaces, an unmap takes
about 0.4 µs of a run on 64 cores, and 4 µs on 1,024. A core's spaces are searched by halves, so
with 4,096 kept it takes 3 to 8 µs on 64 cores. A switch, or a flush of a whole space or of
everything, may go through all the spaces that its core keeps.

A layer allocates all of its memory at the start, however many spaces are used, and one that doesn't
fit ends the program, with no `BadScript`. It takes:

- 4 bytes for each pair of cores. That's 4 MB for 1,024 cores, and 16 GB for the most that it can
  number, 65,536.
- About 530 bytes for each core.
- 24 bytes for each entry of each core's queue.
- 16 bytes for each space that each core can keep.

A run makes a layer, and adds to it as it goes, mostly for its report:

- About 250 bytes for each core.
- 44 bytes for each step that has begun.
- 56 bytes for each flush that hasn't completed, however many targets it has.
- 48 bytes for each span of the timeline, if it keeps one.

The last three are in lists that double as they grow, so they can take up to twice that. The scripts
are the caller's, and take 80 bytes for each step, and a bit for each core up to the highest in a
list of targets. In all, 100,000 flushes to 1,023 sleepers take about 23 MB, or 35 MB if each has
its own list of those cores.

## What's proved

These hold of `Layer`, for any number of cores, any size of queue, any number of kept spaces and any
order of the cores' steps. The first six are stated over whole runs, as seen from outside, in
[protocol/layer_laws.stet](protocol/layer_laws.stet).

- **Running and sleeping.** The layer is never wrong about which cores are running a task or asleep.
  A core starts out running, and only its own steps change that. It's in the space that its latest
  switch named, or at first in none.
- **Calls.** A core is handed just the calls that it was sent, once each and in the order that they
  were sent. It isn't told to proceed while one is left, even one that was deferred or is still
  waiting for room. A caller that waits isn't told to proceed until every target has finished its
  call, except those that a deferrable call found asleep.
- **Sleepers.** A sleeper owes no answer and gets no new interrupt for a flush, a stop or a
  deferrable call. That lasts until it wakes, or is sent an ordinary call or more deferrable ones
  than its queue holds. An interrupt from before it slept can still wake it.
- **Flushes.** Every page that a core is asked to flush is in the next flush that it's handed, which
  comes before it's next told to proceed. Once a sender that waits has been told to proceed, none of
  its targets runs a task or a call before it has been handed that flush.
- **Unmaps.** Once a sender that waits for a flush to a space's users has been told to proceed, no
  core runs a task or a call in that space with one of those pages cached from before it asked. A
  core is taken to cache every page of the space that it's in, and to keep each one after it leaves,
  until it's handed a flush of that page.
- **Stops.** From when a stop's sender is told to proceed until it releases the stop, no other core
  runs a task, a call or a flush. Any that polls is told to stand still, so no second stop comes
  into force.
- **Cores that aren't asked.** Sending a call or a flush doesn't interrupt or wake any core but its
  sender and its targets, or need an answer from one. So a request to a space's users doesn't
  disturb the cores outside that space, though one that misses a flush has to catch up when it comes
  back.
- **Interrupts.** No core is sent a second one before it has taken the first. Once `next_interrupt`
  returns none, one is on its way to each running core that has a request, and to each sleeper that
  has a call that wasn't deferred.
- **Waiting.** A core is told to wait only for an answer that's due to it, or for its own stop. A
  target that a deferrable call found asleep owes that sender nothing but room in its queue. A core
  is told to stand still only while a stop is under way. That a release ends it is only tested.
- **Owing an answer.** `owes_answer` never names a core that's standing still. It names a sleeper
  just if that has a call that wasn't deferred. It names any other core just if that has a call or a
  flush to begin or finish, or a stop to join or release. So it names every core that keeps the
  sender of a call or a flush waiting, unless a stop is holding that core.
- Merging flushes adds no page while one of the eight slots is free.
- Once a layer is made, sending, polling, answering, switching, sleeping and stopping never
  allocate.

The proofs say what can't happen. They don't say that a core ever gets its turn, or that a step
doesn't panic. They take `Flush.covers` as the meaning of a flush, and they stop at the layer:
nothing is proved of `run`.

## What's only tested

- Healthy cores never deadlock, and correct use never panics.
- A release ends its stop and lets the other cores go on, and a core with nothing to do may sleep.
- A waiting core is nudged (by `next_nudge`) when it can go on, and a request to a space's users
  nudges no other core outside that space.
- A flush is done before any call that's sent after it.
- A stop comes into force without waiting for a sleeper that has only deferred calls.
- Stops are granted in the order that they were asked for, and compatible flushes do merge.
- A full core drops the space that it left longest ago, a flush of a whole space ends an absence,
  and a switch flushes no more than it has to.
- `each_target` visits the cores that a request goes to, and no method accepts or lists a core that
  doesn't exist.
- The figures for memory are right, and a run's memory doesn't grow with each flush to each sleeper.
- A flush of pages stays quick on cores that keep thousands of spaces.
- The counts of interrupts and merged flushes are right.
- `run` drives the layer as its scripts say, and its times and unanswered cores are right, with or
  without a deadline.

The layer is tested over every interleaving of small workloads on two and three cores, on long
random runs of up to twelve, and against a slow, plain version. The largest that's tested has 4,100
cores. Reports are compared with times that were worked out by hand, and with the timelines of
random scripts. The scripts in test/ check the memory of 100,000 flushes to 1,023 sleepers, and the
time of as many to cores that keep up to 65,536 spaces.

## What's checked at run time

`run` fails with a `BadScript` if it's misused, and `Layer` panics: if, say, a core that doesn't
exist is named, one sends a request before it has been told to proceed, the holder of a stop calls,
or a flush to a space's users isn't of that space. [tests/misuse.tests](tests/misuse.tests) lists
the methods that a core may use in each state.
