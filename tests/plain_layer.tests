// A slow, plain version of the layer. Each core has one list that can grow, no flush is merged
// until it's handed over, and who waits for whom is found by searching.
import crosscall { Call, Core, Counts, Layer, Mode, Targets }
import random

type Kind = call(Int) | flush(u32) | stop
type Told = run(Core, Int) | flush(Set<u32>) | wait | stand_still | proceed
type Place = outside | asleep | inside | still

data Request { sender: Core, kind: Kind, mode: Mode }

data PlainCore {
  place: Place = :outside,
  has_interrupt: Bool = false,
  inbox: List<Request> = [],
  batch: List<Request> = [],
  in_hand: List<Request> = [],
}

type PlainLayer {
  cores: List<PlainCore>,
  queue_size: Int,
  stoppers: List<Core> = [],
  holder: Core? = none,
  counts: Counts = Counts {},
}

fn PlainLayer.send(edit self, targets: [Core], request: Request) {
  for core in targets {
    edit target = @cores[core]
    has_calls = target.inbox.any(other => other.kind is :call(_))
    if request.kind is :flush(_) and target.inbox.any(other => other.kind == request.kind) {
      @counts.flushes_merged += 1
    }

    if request.kind is :flush(_) and target.place is :asleep | :still {
      target.inbox.push(Request { ..request, mode: :no_wait })
      @counts.saved_as_deferred += 1
    } else if request.kind is :stop and target.place is :asleep and not has_calls {
      @counts.saved_as_deferred += 1
    } else {
      target.inbox.push(request)
      if target.place is :inside | :still {
        if core != request.sender { @counts.saved_as_polling += 1 }
      } else if replace(edit target.has_interrupt, true) {
        @counts.saved_as_pending += 1
      } else {
        @counts.interrupts_sent += 1
      }
    }
  }
}

fn PlainLayer.announce_stop(edit self) {
  sender = @stoppers.first() else return
  for core in 0..@cores.size {
    if core != sender { @send([core], Request { sender, kind: :stop, mode: :wait }) }
  }
}

fn PlainLayer.has_to_wait(self, sender: Core) -> Bool {
  if @stoppers.has(sender) and @stoppers[0] != sender { return true }
  @cores.any(target => {
    queued = target.batch + target.inbox
    calls = queued.filter(request => request.kind is :call(_))
    calls[min(@queue_size, calls.size)..].any(request => request.sender == sender)
      or (target.in_hand + queued).any(
        request => request.sender == sender and request.mode is :wait
      )
  })
}

fn PlainLayer.owes_answer(self, core: Core) -> Bool {
  state = @cores[core]
  @holder == core
    or (state.in_hand + state.batch + state.inbox).any(
      request => state.place is :outside | :inside
        or (state.place is :asleep and request.kind is :call(_))
    )
}

fn PlainLayer.wake(edit self, core: Core) {
  edit state = @cores[core]
  if state.place is :still { return }
  was_skipped = not @stoppers.is_empty() and not state.inbox.any(request => request.kind is :stop)
  state.place = if state.place is :asleep and was_skipped { :still } else { :inside }
}

fn PlainLayer.poll(edit self, core: Core) -> Told {
  @wake(core)
  has_to_wait = @has_to_wait(core)
  edit state = @cores[core]
  if state.place is :still { return :stand_still }
  if state.batch.is_empty() {
    var spaces = Set<u32>()
    for request in replace(edit state.inbox, []) {
      if request.kind is :flush(space) {
        spaces.add(space)
        state.in_hand.push(request)
      } else if request.kind is :call(_)
          and state.batch.count(other => other.kind is :call(_)) == @queue_size {
        state.inbox.push(request)  // It's still waiting for room.
      } else {
        state.batch.push(request)
      }
    }

    state.batch.sort_by(request => request.kind is :stop)
    if not spaces.is_empty() { return :flush(spaces) }
  }

  if state.batch.is_empty() {
    if has_to_wait { return :wait }
    state.place = :outside
    if @stoppers.has(core) { @holder = core }
    return :proceed
  }

  request = state.batch.remove(0)
  if request.kind is :call(function) {
    state.in_hand.push(request)
    return :run(request.sender, function)
  }

  state.place = :still
  :stand_still
}

fn poll_real(edit layer: Layer, core: Core) -> Told {
  match layer.poll(core) {
    :run(sender, call) => :run(sender, call.function)
    :flush(set) => :flush(Set.of([u32(0), 1, 2, 3].filter(space => set.covers(space, 0))))
    :wait => :wait
    :stand_still => :stand_still
    :proceed => :proceed
  }
}

test "the layer tells each core just what the plain version does" (seed: u32) {
  var rng = random.new(seed)
  core_count = 1 + rng.below(6)
  queue_size = 1 + rng.below(3)
  var layer = Layer.new(core_count, queue_size)
  var plain = PlainLayer { cores: List.filled(core_count, PlainCore {}), queue_size }
  var interrupted = List<Core>()
  for turn in 0..1000 {
    core = rng.below(core_count)
    if not plain.cores[core].in_hand.is_empty() {
      layer.finish(core)
      plain.cores[core].in_hand.clear()
    } else if interrupted.has(core) and rng.chance(0.5) {
      layer.take_interrupt(core)
      interrupted.retain(other => other != core)
      plain.cores[core].has_interrupt = false
      plain.wake(core)
    } else if plain.cores[core].place is not :outside {
      expect poll_real(edit layer, core) == plain.poll(core)
    } else {
      send_to_both(edit layer, edit plain, edit rng, core, turn)
    }

    while layer.next_interrupt() is some(target) { interrupted.push(target) }
    expect layer.counts == plain.counts
    for other, state in plain.cores {
      expect interrupted.count(target => target == other) == Int(state.has_interrupt)
      expect layer.owes_answer(other) == plain.owes_answer(other)
    }
  }
}

fn send_to_both(
  edit layer: Layer,
  edit plain: PlainLayer,
  edit rng: random.Rng,
  sender: Core,
  turn: Int,
) {
  targets =
    rng.sample(List<Core>.filled_by(plain.cores.size, i => i), 1 + rng.below(plain.cores.size))
  mode = Mode.all[rng.below(2)]
  choice = rng.below(10)
  plain.cores[sender].place = :inside
  if choice < 3 {
    space = u32(rng.below(4))
    layer.flush(sender, Targets.of(targets), :space(space), mode)
    plain.send(targets, Request { sender, kind: :flush(space), mode })
  } else if plain.stoppers.has(sender) {
    layer.release(sender)
    plain.stoppers.remove(0)
    plain.holder = none
    for edit state in plain.cores {
      if state.place is :still { state.place = :inside }
    }

    plain.announce_stop()
  } else if choice < 7 {
    layer.call(sender, Targets.of(targets), Call { function: turn }, mode)
    plain.send(targets, Request { sender, kind: :call(turn), mode })
  } else if choice < 9 {
    expect layer.try_sleep(sender) == plain.cores[sender].inbox.is_empty()
    plain.cores[sender].place = if plain.cores[sender].inbox.is_empty() {
      :asleep
    } else {
      :outside
    }
  } else {
    layer.stop(sender)
    plain.stoppers.push(sender)
    if plain.stoppers.size == 1 { plain.announce_stop() }
  }
}
