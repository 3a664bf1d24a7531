import random { Rng }
import ../tests/helpers { is_target }

// A core that keeps a list of all that it owes.
data PlainCore {
  space: Space? = none,
  queued: List<StepId> = [],
  begun: List<StepId> = [],
  // Whether it has switched with flushes queued, and has yet to do them.
  is_switching: Bool = false,
}

fn random_targets(edit rng: Rng, core_count: CoreCount) -> Targets {
  some_cores = List<Core>.filled_by(core_count, core => core).filter(_ => rng.chance(0.5))
  match rng.below(7) {
    0 => :core(rng.below(core_count))
    1 => Targets.of(some_cores)
    2 => :others
    3 => :all
    else => :users(u32(rng.below(3)))
  }
}

test "a flush completes just when the last core that had it on its list is done" (seed: u32) {
  var rng = random.new(seed)
  core_count = 1 + rng.below(6)
  all_targets = List.filled_by(400, _ => random_targets(edit rng, core_count))
  var ledger = Ledger.new(core_count), plain = List.filled(core_count, PlainCore {})
  for index, targets in all_targets {
    core = rng.below(core_count)
    if rng.chance(0.3) {
      step = StepId { core, index }
      for other, edit state in plain {
        if is_target(targets, core, other, state.space) { state.queued.push(step) }
      }

      expect ledger.send_flush(step, targets) == plain.any(state => state.queued.has(step))
    } else if not plain[core].begun.is_empty() {
      var completed = List<StepId>()
      ledger.finish_flushes(core, step => completed.push(step))
      plain[core].is_switching = false
      done = replace(edit plain[core].begun, [])
      expect completed.sorted_by(step => step.index)
        == done.filter(step => not plain.any(state => (state.queued + state.begun).has(step)))
    } else if plain[core].is_switching or rng.chance(0.3) {
      ledger.begin_flushes(core)
      plain[core].begun = replace(edit plain[core].queued, [])
      if plain[core].begun.is_empty() { ledger.finish_flushes(core, _ => panic("it owed nothing")) }
    } else {
      space = [some(Space(0)), 1, 2, none][rng.below(4)]
      ledger.switch(core, space)
      plain[core].space = space
      plain[core].is_switching = not plain[core].queued.is_empty()
    }
  }
}

test "a call completes with the last of the targets that it had when it was sent" {
  (enter, leave, call) = (Step.switch(1), Step.switch(none), Step.call(:users(1), 10, :wait))
  var ledger = Ledger.new(3)
  expect not ledger.begin_step(StepId { core: 0, index: 0 }, call)  // The space has no users yet.
  for core in [1, 2] {
    expect not ledger.begin_step(StepId { core, index: 0 }, enter)
  }

  id = StepId { core: 0, index: 1 }
  expect ledger.begin_step(id, call)
  expect not ledger.begin_step(StepId { core: 2, index: 1 }, leave)
  expect not ledger.finish_call(id)
  expect ledger.finish_call(id)
}
