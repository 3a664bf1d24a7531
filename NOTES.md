# Notes

## Open questions
- **What becomes of a caller whose target never answers?** The spec has runs report such a core, and
  also lets a caller resume only when every target has acted or is bound to. So nothing times out:
  the caller waits for good, and the run names the silent core. Likewise a stop that one core never
  joins doesn't come into force, and the cores that joined it stay still.
- **Which flushes are compatible?** We take it to be those that one flush can replace exactly: ranges
  of one address space that overlap or touch, and any flush with one that contains it.

## Rules that must always hold
1. When my wait ends, every core that I asked has acted, or will before it runs another task.
2. My call runs exactly once on each core that I named, and after the calls that I sent it earlier.
3. Merging or deferring a flush never leaves a page unflushed.
4. While my stop is in force, no other core does anything, and no other stop is in force.
5. Cores that keep answering never trap each other, however full their queues are.
6. No core is sent an interrupt while it has one pending, and no request is stranded for want of one.
7. A run names every core that failed to answer, and none that was only kept waiting by it.
