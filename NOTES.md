# Notes

## Open questions
None.

## Rules that must always hold
Tests cite these by number.

1. When my wait ends, every core that I asked has acted, or will before it runs another task. No
   core goes back to a task from its sleep with a deferred call unrun, whether or not I waited.
2. My call runs exactly once on each core that I named, and after the calls that I sent it earlier.
3. Merging or deferring a flush never leaves a page unflushed.
4. While my stop is in force, no other core does anything, and no other stop is in force.
5. Cores that keep answering never trap each other, however full their queues are.
6. No core is sent an interrupt while it has one pending, and no request is stranded for want of
   one.
7. A run names every core that failed to answer, and none that was only kept waiting by it.
8. Once my wait for a flush to a space's users ends, no core runs a task or a call in that space
   with any of those pages cached from before I asked, however the cores switch, sleep or stop.
9. A request to a space's users never disturbs, or needs an answer from, a core that was outside
   that space when I sent it. It can still wait for an interrupt that such a core has pending for
   one of its targets, and has yet to send.
10. The layer never accepts or hands back a core that doesn't exist. It panics before it lists or
    asks any.
11. The layer allocates all of its memory at the start, however large the machine and its options.
    What a run adds grows with its scripts, its cores and any timeline, but not with each flush to
    each sleeper.
12. Keeping thousands of spaces hardly slows a flush of pages. Only a switch, or a flush of a whole
    space or of everything, may go through all that a core keeps.

## Other rules
These are the ones that neither SPEC.md nor README.md gives.

### Calls and interrupts
- A full queue makes its sender wait for room, even with `:no_wait`. Senders get room in the order
  that they asked.
- A call that's running can't send requests of its own.
- A core may be its own target. That takes no interrupt, and isn't counted as one saved.
- An interrupt arrives even if its core has served the request by then, and wakes that core if it
  has since gone to sleep.

### Deferrable calls
- A call that's deferred counts as saved as deferred, even if an interrupt is already on its way.
  One that finds a sleeper's queue full is counted as an ordinary call is.
- A core has finished waking once it has paid the cost of that. So a deferrable call is an ordinary
  one for a core that's then taking its interrupt, serving its queue or standing still.
- A sleeper runs its deferred calls after its flushes, and in order with its other calls.

### Flushes
- Flushes are compatible if one flush replaces them exactly: ranges of one address space that
  overlap or touch, and any flush with one that contains it.
- A core keeps eight separate flushes. A ninth is widened to its address space if that frees a slot,
  and otherwise to everything.
- A flush may overtake calls that were sent before it.
- A flush to a core that's standing still is deferred, as it is for a sleeper.

### Stops
- Calls that were already queued when a stop's turn came run before it's in force. One that was
  waiting for room may be left until after, and so are the calls of a sleeper that has only deferred
  ones, even if it wakes meanwhile.
- A stop that one core never joins doesn't come into force, and the cores that joined it stay still.
- If a stop is waiting when another is released, cores serve their queues between the two, but run
  no task. So a steady stream of stops holds up every task.
- A stop holds up a request to a space's users as it does any other, wherever the stop's sender is.

### Address spaces
- A core is in a space from when its switch begins until its next one begins, even while it sleeps
  or stands still. So a call that it serves during a switch runs in the new space.
- A switch costs nothing of its own, but the core serves its queue before going on, even if it's
  already in that space.
- A switch's flush is merged, counted and timed as if the core had sent it to itself. So a deadline
  that falls during one names that core.
- A full core drops a space as its switch begins, even if a flush in its queue is about to free a
  place. Being in none takes no place.
- A core stops keeping a space that it isn't in when it's handed a flush of all of that space or of
  everything, however that was merged or widened. No range counts, since none holds the last page.
- A space's users stay a request's targets if they switch away. With none, the request completes
  when its sender resumes, as for an empty set.
- An absent core misses each flush to the users, whether or not that waits, and even if it's the
  sender. It flushes the whole space once if it comes back while it keeps it. Each such flush counts
  one interrupt as saved for each absent core but the sender, and a call counts none.

### Time and reports
- Within one tick, cores act from the lowest number up, and then interrupts arrive.
- A step that would end at or after the largest Int never ends.
- A hung core that nobody asked anything isn't named. One that hangs while it holds a stop is.
- At a deadline, every core that still owes an answer or a release is named, however recently it was
  asked. A sleeper owes one if it has an ordinary call, or any call that's waiting for room.
- A run that's cut short ends with the last thing that happened by its deadline. Its timeline stops
  there too, even in the middle of a task, a call or a flush.
