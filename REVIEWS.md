# Reviews

## 2027-01-09, after deferrable calls (7b5ab17)

No bug found.

### What was tried
All of it was from a separate package that imports this one.
- README.md's four examples, the demo's first run and the ticket's seven cases give the answers that
  they state.
- 60,000 random runs on one to nine cores mixed every kind of step and target, with queues of 1 to
  16 and many ties. A separate checker held their timelines to the rules: calls run once and in
  order, no wait ends early, deferred calls come before the next task, stops hold and take turns,
  the interrupts add up, and only hung cores are named.
- By hand: a sleeper's full queue during a stop, a sleeper that wakes between two stops or hangs
  after waking, calls to oneself, no cores, the highest space and page, and times and costs at the
  largest Int.
- 65,536 cores, with the highest one calling, flushing and stopping the rest, finished in 15 s and
  16 GB. 2,048 cores that all do so at once, with queues of one, finished in 1.4 s.

### For the owner to decide
Each of these was seen, and could hurt a user. All but the second follow NOTES.md or README.md.
Costs and options are the defaults, and a reload is as in the ticket.

1. **A 17th deferrable call wakes a sleeper** (the open question in NOTES.md). Core 0: work 1000,
   then 18 reloads to core 1. Core 1: sleep 1,000,000. The first 16 resume at 1000, and the 17th at
   3950. The 18th finds core 1 awake, so it waits behind all the others, until 7550. A deadline of
   3000 names core 1, though it was sent only deferrable calls. The ticket says that a sleeper isn't
   woken or waited for, and gives no limit.
2. **A run's memory grows with each flush to each sleeper,** by about 20 bytes, even if they all
   merge. On 1,024 cores, 100,000 flushes of neighboring pages to the others took 2 GB with those
   cores asleep, and 15 MB with them awake. NOTES.md says that memory stays preallocated, which is
   true of the layer but not of `run`.
3. **A stream of calls holds up a caller that has its answer.** Core 0 waits for a call of 10 ticks
   to core 2, while core 1 sends it 1,000 calls of 200 ticks that don't wait. Core 0's call
   completes at 910, but it resumes at 200,100. A stream of stops holds up tasks in the same way:
   beside two cores that each stop 1,000 times for 500 ticks, a task of 1,000 ended at 602,150.
4. **A deadline can name a sleeper that a hung stop would hold anyway.** Core 0: work 1000, stop,
   hang, release. Core 1: sleep 1,000,000. Core 2: work 1100, a waiting call to core 1. With no
   deadline, core 0 alone is named. At 3000, core 1 is too, as it's still waking for that call.
5. **One hung core freezes all the others at the next stop,** since nothing times out. Core 0: work
   1000, stop, release. Core 1: hang. Core 2: work 5000, which never ends. Core 1 is named.
6. **Keeping many spaces slows every unmap,** since it searches each core's spaces. On 64 cores,
   100,000 unmaps took under 0.1 s with six spaces kept by each, and 8.5 s with 4,096.

Also, a queue's entry takes 24 bytes, where README.md says about 20.

### What's called proved
All 135 claims still proved with these three slips planted in a copy. Tests catch each of them.
- `release` leaves the stop in force, so the other cores stand still for good.
- Every flush nudges core 0, whether or not it was asked.
- `try_sleep` always refuses, so what's proved of sleepers says nothing.
