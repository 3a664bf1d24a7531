# Notes

## Open questions
- **What becomes of a caller whose target never answers?** The spec has runs report such a core, and
  also lets a caller resume only when every target has acted or is bound to. So nothing times out:
  the caller waits for good, and the run names the silent core. Likewise a stop that one core never
  joins doesn't come into force, and the cores that joined it stay still.
- **Which flushes are compatible?** We take it to be those that one flush can replace exactly: ranges
  of one address space that overlap or touch, and any flush with one that contains it.
- **Does a very large machine have to fit in less memory?** The spec has entries preallocated, and
  any core may wait on all the others at once, so a layer takes 4 bytes for each pair of cores: 16 GB
  for 65,536. Nothing limits `queue_size` either. A machine that doesn't fit ends the program, and
  isn't a `BadScript`. Lines of waiting cores that grew on demand would need far less, but sending
  could then allocate.

## Rules that must always hold
1. When my wait ends, every core that I asked has acted, or will before it runs another task.
2. My call runs exactly once on each core that I named, and after the calls that I sent it earlier.
3. Merging or deferring a flush never leaves a page unflushed.
4. While my stop is in force, no other core does anything, and no other stop is in force.
5. Cores that keep answering never trap each other, however full their queues are.
6. No core is sent an interrupt while it has one pending, and no request is stranded for want of one.
7. A run names every core that failed to answer, and none that was only kept waiting by it.

## Other rules
- A full queue makes its sender wait for room, even with `:no_wait`. Senders get room in the order
  that they asked.
- A flush is done before any call that's sent after it, and may overtake earlier calls.
- A core keeps eight separate flushes. A ninth is widened to its address space if that frees a slot,
  and otherwise to everything.
- A core may be its own target. That takes no interrupt, and isn't counted as one saved.
- An interrupt arrives even if its core has served the request by then, and wakes that core if it has
  since gone to sleep.
- A call that's running can't send requests of its own.
- Stops are granted in the order that they were asked for. Calls that were already queued when a
  stop's turn came run before it's in force. One that was waiting for room may be left until after.
- If a stop is waiting when another is released, cores serve their queues between the two, but run
  no task. So a steady stream of stops holds up every task.
- A stop doesn't wake a sleeping core. Its holder can't call, sleep or stop again.
- A flush to a core that's standing still is deferred, as it is for a sleeper.
- A hung core that nobody asked anything isn't named. One that hangs while it holds a stop is.
- At a deadline, every core that still owes an answer or a release is named, however recently it was
  asked.
- A run that's cut short ends with the last thing that happened by its deadline. Its timeline stops
  there too, even in the middle of a task, a call or a flush.
- Within one tick, cores act from the lowest number up, and then interrupts arrive.
- A step that would end at or after the largest Int never ends.
