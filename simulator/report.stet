// What a run returns.
import ../protocol/layer { Counts }
import ../protocol/targets { Core }
import ./script { Ticks }

pub data Report {
  // `timings[core][step]`, for each step that began.
  timings: List<List<Timing>>,
  counts: Counts,
  // The cores that failed to answer a request, or to release a stop. It leaves out those that were
  // only waiting for them.
  unanswered: List<Core>,
  // When the last thing happened.
  ended: Ticks,
}

pub data Timing {
  started: Ticks,
  // When the core was free to go on with its script.
  resumed: Ticks? = none,
  // For a call or a flush, when its last target had acted, even one that slept. For any other step,
  // it's `resumed`.
  completed: Ticks? = none,
}
