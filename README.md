# crosscall

The cores of a multiprocessor often need something from each other. One core may need the others to
run a function, to forget a memory mapping that it has changed, or to stand still for a moment. The
usual way to ask is an interrupt, which is slow, and which wakes a core that was saving power.

This Stet package simulates the part of a kernel that does the asking, with few interrupts. You give
it a script for each core. It tells you when each step finished, how many interrupts were sent and
saved, and which cores failed to answer. It's for trying out a kernel's design, or for building into
an emulator. It doesn't run on real cores or threads.

## The words that it uses

- A **tick** is the unit of simulated time. At the default costs, it's about a nanosecond.
- A **task** is a core's own work.
- A **call** asks other cores to run a function. The core that asks is the **sender**, and those
  that it asks are its **targets**.
- A **space** is an address space, which is one program's view of memory. It's made of numbered
  **pages**, and a core caches where they are.
- A **flush** asks cores to drop some pages from that cache, because their entries are out of date.
- A **stop** makes every other core stand still, until its sender releases it.
- The **layer** is the code that carries these three kinds of request. It gives each core a queue.

## Running a simulation

Make a program, and add this package to it:

    stet new trial tool empty
    cd trial
    stet add PATH/TO/THIS/FOLDER local/crosscall

Put this in src/main.stet, and then type `stet run`. Core 1 has the other three cores flush eight
pages, while core 0 is asleep. Later, core 2 calls core 3, which has locked up.

```stet
import local/crosscall { Pages }

fn main() {
  report = crosscall.run([
    [:sleep(10_000)],
    [:flush(:others, :pages(Pages { space: 1, start: 0, end: 8 }), :wait)],
    [:work(5000), :call(:core(3), 200, :wait)],
    [:work(3000), :hang],
  ])

  flush = report.timings[1][0]
  if flush.resumed is some(time) { Console.print("core 1 went on at {time}") }
  if flush.completed is some(time) { Console.print("the sleeper caught up at {time}") }
  Console.print("interrupts saved: {report.counts.interrupts_saved()}")
  Console.print("failed to answer: {report.unanswered}")
}
```

It prints this:

    core 1 went on at 1200
    the sleeper caught up at 12150
    interrupts saved: 1
    failed to answer: [3]

The flush didn't wake core 0, which saved an interrupt. Core 0 did it on waking, before it could run
a task. So the flush *resumed* at 1200, when its sender went on, but *completed* at 12150, when its
last target had acted. Nothing times out, so core 2 waits for good, and the report names core 3.

A script can have these steps:

| Step | What the core does |
|-|-|
| `:work(ticks)`, `:work_masked(ticks)` | It runs a task, with interrupts on or off. |
| `:call(targets, ticks, mode)` | It has each target run a call that takes this long. |
| `:deferrable_call(targets, ticks, mode)` | It does the same, but a target that's asleep runs the call when it next wakes. |
| `:flush(targets, flush, mode)` | It has each target flush `:pages(…)`, `:space(id)` or `:everything`. |
| `:switch(space)`, `:switch(none)` | It moves to a space, or to none for kernel work. |
| `:stop`, `:release` | It stops the machine without waking any sleeper, and lets it go. In between it may work, flush and switch, but not sleep, stop again or send any call. |
| `:sleep(ticks)` | It sleeps. An ordinary call wakes it for just long enough to serve its queue. |
| `:hang` | It locks up for good. |

The targets are `:core(n)`, `:others`, `:all`, `Targets.of([1, 3])` or `:users(space)`. The mode is
`:wait` if the sender waits for them to act, and `:no_wait` if it doesn't. You can also pass
[Options](simulator/script.stet), which set the costs, the size of the queues and a deadline, and
can add a timeline to the [Report](simulator/report.stet). `run` fails with a `BadScript` if a
script can't be played, such as one that names a core that doesn't exist.

A core is sent an interrupt only if it has none pending, and isn't already watching its queue.
Flushes that pile up for one core are merged where they can be. A sender goes on serving its own
queue while it waits, so two senders can't trap each other.

To see some runs drawn, type `stet run demo/main.stet` in this package's folder. In this one, `=` is
a task, `#` is a task with interrupts off, `F` is a flush, `.` is waiting, `z` is sleep, and `+` is
overhead, such as sending an interrupt or waking.

    Two flushes merge, and a sleeper catches up later
      core 0  ==+++F.............+=================================
      core 1  ====F.++...........+=================================
      core 2  ################++F==================================
      core 3  zzzzzzzzzzzzzzzzzzzzzzzzzzzzzz++++++++++++++F========
      core 0's flush: sent at 300, resumed at 2900, completed at 6650
      core 1's flush: sent at 600, resumed at 2900, completed at 6650
      interrupts: 2 sent, 4 saved

## Unmapping pages

When a program unmaps some pages, only the cores that are running it have to flush them at once.
`:users(space)` are the cores that are in that space when the request is sent. A flush to them has
to be of that space. Here a thread of space 1 moves from core 1 to core 2 before an unmap:

```stet
import local/crosscall { Pages, Step }

fn main() {
  unmap = Step.flush(:users(1), :pages(Pages { space: 1, start: 0, end: 8 }), :wait)
  report = crosscall.run([
    [:switch(1), :work(1000), unmap],
    [:switch(1), :work(500), :switch(2), :work(4500), :switch(1)],  // It leaves this core,
    [:work(500), :switch(1), :work(5000)],                          // and goes on here.
    [:switch(2), :work(5000)],
  ])

  if report.timings[0][2].resumed is some(time) { Console.print("unmapped at {time}") }  // 2100
  Console.print("interrupts sent: {report.counts.interrupts_sent}")  // 1, to core 2
  Console.print("saved as absent: {report.counts.saved_as_absent}")  // 1, for core 1
  if report.timings[1][4].resumed is some(time) { Console.print("core 1 back at {time}") }  // 5600
}
```

Core 1 is *absent* from space 1, which means that it has left but still keeps pages of it cached.
The unmap leaves it alone, and it flushes the whole space when it switches back at 5000. Core 3 was
never in the space, and does nothing.

A core keeps six spaces, counting the one that it's in, unless the option `kept_spaces` says
otherwise. To make room for another, it flushes the one that it left longest ago.

## Letting a call wait for a sleeper

Some calls matter only once a core runs tasks again, such as reloading a register after a setting
has changed. A deferrable call neither wakes nor waits for a target that's asleep or still waking.
For any other target it's an ordinary call.

```stet
import local/crosscall

fn main() {
  report = crosscall.run([
    [:work(1000), :deferrable_call(:others, 200, :wait)],
    [:work(5000)],
    [:sleep(10_000), :work(100)],
  ])

  reload = report.timings[0][1]
  if reload.resumed is some(time) { Console.print("core 0 went on at {time}") }  // 2150
  if reload.completed is some(time) { Console.print("the sleeper had run it at {time}") }  // 12200
  Console.print("interrupts sent: {report.counts.interrupts_sent}")  // 1, to core 1
  Console.print("saved as deferred: {report.counts.saved_as_deferred}")  // 1, for core 2
}
```

Core 2 runs the call when it next wakes, for whatever reason, and before its next task. Until then
it owes no answer, and a stop leaves it asleep.

Calls don't merge, so a sleeper can be left with at most `queue_size` of them, 16 by default. One
more wakes it. That call's sender waits until there's room, but not for the sleeper to run it.

## Answers that can mislead

A sender serves its own queue before it goes on, so **a stream of calls holds up a caller that
already has its answer.** A call that completes at 910 doesn't resume until 200,100, if another core
meanwhile sends its sender 1,000 calls of 200 ticks.

A core sends its interrupts one after another, but they're all pending, and all counted, from the
moment of its request. At the default costs, 1,023 of them take 102,300 ticks to send. That has
two effects:

- **A request can wait for an interrupt that another core has yet to send.** A core with one pending
  isn't sent a second, so a later request to it waits for the first, whoever sent that. This can add
  as long as that sender takes over all of its interrupts. On 1,024 cores, an unmap that takes 1,100
  ticks by itself takes 99,000 behind a call to the others from a core outside its space. So a
  request to a space's users needs no answer from a core outside that space, but can be delayed by
  one.
- **A run that's cut short counts interrupts that hadn't left by its deadline,** and can name cores
  that they hadn't reached. On 1,024 cores, with a deadline 2,000 ticks after a call to the others,
  20 interrupts have left. Yet `interrupts_sent` is 1,023, and `unanswered` names 1,013 healthy
  cores.

## Driving the layer yourself

`run` is built on `Layer`, which has no clock, and which you can use in an emulator or a scheduler
of your own. Each of its methods is one atomic step by one core. After a core sends a request,
switches spaces, takes an interrupt or wakes, it has to *poll*, which asks the layer what to do
next. It goes back to its task only when it's told to proceed.

```stet
import local/crosscall { Call, Core, Layer }

// Returns true if the core may go back to its task. Otherwise it has to be served again later.
fn serve(edit layer: Layer, core: Core) -> Bool {
  loop {
    match layer.poll(core) {
      :run(sender, call) => Console.print("core {core} runs {call.function} for core {sender}")
      :flush(flushes) => Console.print("core {core} flushes {flushes.items()}")
      :wait | :stand_still => return false
      :proceed => return true
    }

    layer.finish(core)
  }
}

fn main() {
  var layer = Layer.new(core_count: 3, queue_size: 16)
  layer.call(0, :others, Call { function: 7 })
  Console.print("core 0 may go on: {serve(edit layer, 0)}")  // false
  while layer.next_interrupt() is some(core) {
    layer.take_interrupt(core)
    _ = serve(edit layer, core)
  }

  Console.print("core 0 may go on: {serve(edit layer, 0)}")  // true
}
```

To send a deferrable call, write `layer.call(0, :others, call, is_deferrable: true)`. You needn't
poll a waiting core over and over, since the layer *nudges* it when something has changed for it,
and `next_nudge` returns those cores. [protocol/layer.stet](protocol/layer.stet) describes the other
methods, such as `flush`, `switch`, `try_sleep`, `stop`, `release` and `owes_answer`.

The layer panics if it's misused. For example, you can't name a core that doesn't exist, send a
request before being told to proceed, call while holding a stop, or send a space's users a flush of
anything else. [tests/misuse.tests](tests/misuse.tests) lists what a core may do in each state.

## Speed and size

In bench/main.stet, a call's round trip through the layer takes about 20 ns. A whole run takes 60 to
220 ns for each target of a request, on 8 to 8,192 cores.

A request to a space's users looks at every core. On cores that each keep six spaces, an unmap takes
about 0.4 µs of a run on 64 cores, and 4 µs on 1,024. A core's spaces are searched by halves, so
with 4,096 kept it takes 3 to 8 µs on 64 cores. A switch, or a flush of a whole space or of
everything, may go through all the spaces that its core keeps.

A layer allocates all of its memory at the start, however many spaces are used, and one that doesn't
fit ends the program, with no `BadScript`. It takes:

- 4 bytes for each pair of cores. That's 4 MB for 1,024 cores, and 16 GB for the most that it can
  number, 65,536.
- About 530 bytes for each core.
- 24 bytes for each entry of each core's queue.
- 16 bytes for each space that each core can keep.

A run makes a layer, and adds to it as it goes, mostly for its report:

- About 250 bytes for each core.
- 44 bytes for each step that has begun.
- 56 bytes for each flush that hasn't completed, however many targets it has.
- 48 bytes for each span of the timeline, if it keeps one.

The last three are in lists that double as they grow, so they can take up to twice that. The scripts
are the caller's, and take 80 bytes for each step, and a bit for each core up to the highest in a
list of targets. In all, 100,000 flushes to 1,023 sleepers take about 23 MB, or 35 MB if each has
its own list of those cores.

## What's proved

The proofs are about `Layer`. They hold for any number of cores, any size of queue, any number of
kept spaces and any order of the cores' steps. **Nothing is proved of `run`.**

These six are proved over whole runs, in [protocol/layer_laws.stet](protocol/layer_laws.stet):

- **No call is lost, repeated or reordered.** A core is handed just the calls that it was sent, once
  each and in order, and doesn't go back to a task while one is left. A sender that waits doesn't go
  on until its targets have run the call, apart from those that a deferrable call found asleep.
- **No flush is lost.** Every page that a core is asked to flush is in the next flush that it's
  handed, which comes before it's next told to proceed. Once a sender that waits has gone on, no
  target runs a task or a call until it has been handed that flush.
- **An unmap leaves no stale page in use.** Once a sender has waited for a flush to a space's users,
  no core runs a task or a call in that space with one of those pages cached from before it asked.
- **A stop holds every other core.** While it's in force, no other core runs a task, a call or a
  flush, and no second stop comes into force.
- **Sleepers are left alone.** A flush, a stop or a deferrable call raises no interrupt for a
  sleeper, and needs no answer from it. That lasts until it wakes, or is sent an ordinary call or
  more deferrable ones than its queue holds.
- **The layer knows where each core is.** It's never wrong about whether a core is running a task or
  asleep, or about which space it's in.

These are proved of each method:

- Sending a call or a flush doesn't interrupt or wake any core but its sender and its targets, or
  need an answer from one.
- No core is sent a second interrupt before it has taken the first. A running core with a request
  always has one coming, and so does a sleeper with a call that wasn't deferred.
- A core is told to wait only for an answer that's due to it, or for its own stop. It's told to
  stand still only while a stop is under way.
- `owes_answer` names every core that keeps a call's or a flush's sender waiting, unless a stop is
  holding that core. It never names one that has nothing to do, is standing still, or is asleep with
  only deferred calls.
- Merging adds no page to a core's flushes while it has fewer than eight separate ones.
- Once a layer is made, sending, polling, answering, switching, sleeping and stopping never
  allocate.

The proofs say what can't happen. They don't say that a core ever gets its turn, or that a step
doesn't panic. They take `Flush.covers` as the meaning of a flush, and suppose that a core caches a
page only while it's in that page's space.

## What's only tested

- `run` drives the layer as its scripts say, and its times and unanswered cores are right, with or
  without a deadline.
- Healthy cores never deadlock. Correct use never panics, and misuse does.
- The counts of interrupts and merged flushes are right, and compatible flushes do merge.
- A flush is done before any call that's sent after it.
- Stops are granted in the order that they were asked for, and don't wait for a sleeper that has
  only deferred calls. A release ends its stop, and lets the other cores go on.
- A core with nothing to do may sleep.
- A waiting core is nudged when it can go on, and a request to a space's users nudges no other core
  outside that space.
- A full core drops the space that it left longest ago, a flush of a whole space ends an absence,
  and a switch flushes no more than it has to.
- `each_target` visits the cores that a request goes to, and no method accepts or lists a core that
  doesn't exist.
- The figures for memory are right, and a run's memory doesn't grow with each flush to each sleeper.
- A flush of pages stays quick on cores that keep thousands of spaces.

The layer is tested in every order of a few steps on two and three cores, on long random runs of up
to twelve, and against a slow, plain version. The largest that's tested has 4,100 cores. Reports are
compared with times that were worked out by hand, and with the timelines of random scripts. Two
scripts measure 100,000 flushes: their memory with 1,023 sleepers, and their time on cores that keep
up to 65,536 spaces.

To check all of this yourself, type `stet prove --thorough` and then
`stet test --thorough --scripts`. [NOTES.md](NOTES.md) has the finer rules, and
[AGENTS.md](AGENTS.md) says where the code and the tests are.
