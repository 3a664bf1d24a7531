# Reviews

## 2027-01-09, after deferrable calls (7b5ab17)

No bug found.

### What was tried
All of it was from a separate package that imports this one.
- README.md's four examples, the demo's first run and the ticket's seven cases give the answers that
  they state.
- 60,000 random runs on one to nine cores mixed every kind of step and target, with queues of 1 to
  16 and many ties. A separate checker held their timelines to the rules: calls run once and in
  order, no wait ends early, deferred calls come before the next task, stops hold and take turns,
  the interrupts add up, and only hung cores are named.
- By hand: a sleeper's full queue during a stop, a sleeper that wakes between two stops or hangs
  after waking, calls to oneself, no cores, the highest space and page, and times and costs at the
  largest Int.
- 65,536 cores, with the highest one calling, flushing and stopping the rest, finished in 15 s and
  16 GB. 2,048 cores that all do so at once, with queues of one, finished in 1.4 s.

### For the owner to decide
Each of these was seen, and could hurt a user. All but the second follow NOTES.md or README.md.
Costs and options are the defaults, and a reload is as in the ticket.

1. **A 17th deferrable call wakes a sleeper** (the open question in NOTES.md). Core 0: work 1000,
   then 18 reloads to core 1. Core 1: sleep 1,000,000. The first 16 resume at 1000, and the 17th at
   3950. The 18th finds core 1 awake, so it waits behind all the others, until 7550. A deadline of
   3000 names core 1, though it was sent only deferrable calls. The ticket says that a sleeper isn't
   woken or waited for, and gives no limit.
2. **A run's memory grows with each flush to each sleeper,** by about 20 bytes, even if they all
   merge. On 1,024 cores, 100,000 flushes of neighboring pages to the others took 2 GB with those
   cores asleep, and 15 MB with them awake. NOTES.md says that memory stays preallocated, which is
   true of the layer but not of `run`.
3. **A stream of calls holds up a caller that has its answer.** Core 0 waits for a call of 10 ticks
   to core 2, while core 1 sends it 1,000 calls of 200 ticks that don't wait. Core 0's call
   completes at 910, but it resumes at 200,100. A stream of stops holds up tasks in the same way:
   beside two cores that each stop 1,000 times for 500 ticks, a task of 1,000 ended at 602,150.
4. **A deadline can name a sleeper that a hung stop would hold anyway.** Core 0: work 1000, stop,
   hang, release. Core 1: sleep 1,000,000. Core 2: work 1100, a waiting call to core 1. With no
   deadline, core 0 alone is named. At 3000, core 1 is too, as it's still waking for that call.
5. **One hung core freezes all the others at the next stop,** since nothing times out. Core 0: work
   1000, stop, release. Core 1: hang. Core 2: work 5000, which never ends. Core 1 is named.
6. **Keeping many spaces slows every unmap,** since it searches each core's spaces. On 64 cores,
   100,000 unmaps took under 0.1 s with six spaces kept by each, and 8.5 s with 4,096.

Also, a queue's entry takes 24 bytes, where README.md says about 20.

### What's called proved
All 135 claims still proved with these three slips planted in a copy. Tests catch each of them.
- `release` leaves the stop in force, so the other cores stand still for good.
- Every flush nudges core 0, whether or not it was asked.
- `try_sleep` always refuses, so what's proved of sleepers says nothing.

## 2027-01-09, a second look (852aa75)

One small bug, which takes a caller's mistake to reach. None was found in correct use.

### The bug
**`Layer.each_target` accepts a core that doesn't exist, and hands it back as a target.**
- Input: `layer = Layer.new(2, 1)`, and then `layer.each_target(0, :core(9), visit)`.
- The right answer is a panic, as `call` and `flush` give. README.md says that `Layer` panics if "a
  core that doesn't exist is named", and no request could go to core 9.
- It called `visit(9)` and returned. With `Targets.of([1, 9])` it visited 1 and 9. With the sender
  9 and `:others`, it visited 0 and 1. `run` isn't affected, since it refuses such a script.

### What was tried
The first review held `run` to the rules. This one compared runs with each other, and drove `Layer`
directly, all from a separate package.
- 100,000 random runs on up to 40 cores, with random costs, including 0. Each gave the same answers
  with its timeline off, its targets spelled as lists, its spaces and pages moved to the highest
  numbers, and its times multiplied by 1,000,000,007. At four deadlines, each had the times of the
  whole run so far. A tenth were also spread among up to 2,700 sleepers, with the same times.
- Rule 11: 100,000 random runs with no deferrable call gave the same reports, timelines included, as
  the code from before that ticket (0bb5e61).
- 20,000 random runs of `Layer` under a careless host, which collects interrupts late, ignores
  nudges, polls unprompted and takes interrupts in the middle of work. A model of each core's cache
  never used a stale page. Calls and stops kept their order, and no core was left stuck.
- 3,000,000 calls through a queue of one or of 3,000,000, and 8,192 cores that all call or flush one
  core 200 times, each took under a second. The benchmark is close to README.md's figures, and
  `stet release` passes in a copy.

### For the owner to decide
These were seen too, and are in addition to the six above. An owner could have wanted each of them.
Costs and options are the defaults.

1. **A request can wait on an interrupt that another core hasn't got round to sending.** On 1,024
   cores, core 1: switch to 1, work 5000, a waiting flush of pages 0 to 8 to the users of space 1.
   Core 1023: switch to 1. That unmap takes 1,100 ticks. Add core 0: work 1000, a call of 0 ticks to
   the others that doesn't wait. Now it takes 99,000, since core 1023's interrupt counts as pending
   while core 0 sends the 1,022 before it. Core 0 is outside the space, so rule 9 could be read
   against this.
2. **A run that's cut short counts interrupts that weren't sent by then.** On 1,024 cores, core 0:
   work 1000, a waiting call of 200 ticks to the others. At a deadline of 3000 it has had time to
   send 20, but `interrupts_sent` is 1023. The report also names 1,013 healthy cores, most of which
   have had no interrupt yet, and doesn't name core 0.
3. **One ordinary call puts all of a sleeper's deferred calls ahead of a stop.** Core 0: work 1000,
   then 15 deferrable calls of 10,000 ticks to core 1. Core 1: sleep 1,000,000. Core 2: work 2000, a
   call of 10 ticks to core 1 that doesn't wait. Core 3: work 2100, stop, release. Core 4:
   work 5000. The stop comes into force at 154,960, and core 4's task doesn't end until 157,110.
4. **A late interrupt can get a sleeper named for a deferred call.** Core 0: work 1000, a call of 10
   ticks to core 1 that doesn't wait, work 200, a reload to core 1. Core 1: work 1100, sleep
   1,000,000. Core 1 runs the first call before it sleeps, and the reload is saved as deferred. The
   first call's interrupt then wakes it, and a deadline of 4000 names it, as it's running the
   reload.
5. **Keeping many spaces slows every flush.** README.md mentions only unmaps and switches. One core
   that sends itself 100,000 flushes took 6 ms with six spaces kept, about 0.3 s with 4,096, and
   about 5 s with 65,536.

## 2027-01-09, the owner's answers

The bug in `each_target`, the memory of flushes to sleepers, the time of flushes with many spaces
kept and README.md's figures are fixed. All the other behavior above stays as it is, and README.md
warns of the second look's first two points.
