// What a run returns.
import ../protocol/layer { Counts }
import ../protocol/targets { Core }
import ./script { Ticks }

pub data Report {
  // `timings[core][step]`, for each step that began.
  timings: List<List<Timing>>,
  counts: Counts,
  // The cores that failed to answer a request, or to release a stop. It leaves out those that were
  // only waiting for them.
  unanswered: List<Core>,
  // When the last thing happened.
  ended: Ticks,
  // If the options ask for it, what each core did from time 0 to `ended`, in the order of the ends.
  timeline: List<Span>,
}

pub data Timing {
  started: Ticks,
  // When the core was free to go on with its script.
  resumed: Ticks? = none,
  // For a call or a flush, when its last target had acted, even one that slept. For any other step,
  // it's `resumed`.
  completed: Ticks? = none,
}

pub data Span { core: Core, start: Ticks, end: Ticks, phase: Phase }

pub type Phase =
  | idle  // Its script has ended.
  | working
  | working_masked
  | overhead         // It's sending or taking an interrupt, waking, or noticing a write.
  | calling(StepId)  // It's running the call that this step sent.
  | flushing
  | waiting
  | asleep
  | still
  | hung

pub data StepId { core: Core, index: Size }
