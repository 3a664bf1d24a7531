// A slow, plain version of the layer. Each core has one list that can grow, no flush is merged
// until it's handed over, and who waits for whom is found by searching.
import crosscall { Call, Core, Counts, Flush, Layer, Mode, Space, Targets }
import random
import ./helpers { pages }

// A flush is of all of a space, or else of its first page.
data PlainFlush { space: Space, is_whole: Bool }

type Kind = call(Int) | flush(PlainFlush) | stop
type Told = run(Core, Int) | flush(Set<PlainFlush>) | wait | stand_still | proceed
type Place = outside | asleep | inside | still

const spaces: List<Space> = [0, 1, 2, 3]

data Request {
  sender: Core,
  kind: Kind,
  mode: Mode,
  is_deferrable: Bool = false,
  // Whether its target was left asleep with it.
  is_deferred: Bool = false,
}

fn Request.wakes_a_sleeper(self) -> Bool { @kind is :call(_) and not @is_deferred }

data PlainCore {
  place: Place = :outside,
  has_interrupt: Bool = false,
  inbox: List<Request> = [],
  batch: List<Request> = [],
  in_hand: List<Request> = [],
  space: Space? = none,
  // Each space that it keeps, with the turn when it last entered or left it.
  kept: Map<Space, Int> = Map(),
  missed: Set<Space> = Set(),
}

type PlainLayer {
  cores: List<PlainCore>,
  queue_size: Int,
  kept_spaces: Int,
  stoppers: List<Core> = [],
  holder: Core? = none,
  counts: Counts = Counts {},
}

fn PlainLayer.send(edit self, targets: [Core], request: Request) {
  for core in targets {
    edit target = @cores[core]
    has_calls = target.inbox.any(other => other.wakes_a_sleeper())
    has_room = target.inbox.count(other => other.kind is :call(_)) < @queue_size
    is_excused = request.is_deferrable and target.place is :asleep
    if request.kind is :flush(flush)
        and target.inbox.any(
          other => other.kind is :flush(queued) and queued.space == flush.space
        ) {
      @counts.flushes_merged += 1
    }

    if request.kind is :flush(_) and target.place is :asleep | :still {
      target.inbox.push(Request { ..request, mode: :no_wait })
      @counts.saved_as_deferred += 1
    } else if is_excused and has_room {
      target.inbox.push(Request { ..request, mode: :no_wait, is_deferred: true })
      @counts.saved_as_deferred += 1
    } else if request.kind is :stop and target.place is :asleep and not has_calls {
      @counts.saved_as_deferred += 1
    } else {
      target.inbox.push(if is_excused { Request { ..request, mode: :no_wait } } else { request })
      if target.place is :inside | :still {
        if core != request.sender { @counts.saved_as_polling += 1 }
      } else if replace(edit target.has_interrupt, true) {
        @counts.saved_as_pending += 1
      } else {
        @counts.interrupts_sent += 1
      }
    }
  }
}

fn PlainLayer.users(self, space: Space) -> List<Core> {
  List<Core>.filled_by(@cores.size, i => i).filter(core => @cores[core].space == space)
}

fn PlainLayer.miss_flush(edit self, sender: Core, space: Space) {
  for core, edit state in @cores {
    if state.kept.has(space) and state.space != space {
      state.missed.add(space)
      if core != sender { @counts.saved_as_absent += 1 }
    }
  }
}

fn PlainCore.stop_keeping(edit self, space: Space) {
  _ = @kept.swap_remove(space)
  _ = @missed.swap_remove(space)
}

fn PlainLayer.switch(edit self, core: Core, to: Space?, turn: Int) {
  edit state = @cores[core]
  if state.space is some(left) { state.kept[left] = turn }
  state.space = to
  space = to else return
  var to_flush = List<Space>()
  if state.missed.has(space) {
    _ = state.missed.swap_remove(space)
    to_flush.push(space)
  }

  if not state.kept.has(space) and state.kept.size == @kept_spaces {
    oldest = state.kept.entry_list().min_by(entry => entry.value)?.key else panic("it's full")
    state.stop_keeping(oldest)
    to_flush.push(oldest)
  }

  state.kept[space] = turn
  for stale in to_flush {
    flush = PlainFlush { space: stale, is_whole: true }
    @send([core], Request { sender: core, kind: :flush(flush), mode: :no_wait })
  }
}

fn PlainLayer.announce_stop(edit self) {
  sender = @stoppers.first() else return
  for core in 0..@cores.size {
    if core != sender { @send([core], Request { sender, kind: :stop, mode: :wait }) }
  }
}

fn PlainLayer.has_to_wait(self, sender: Core) -> Bool {
  if @stoppers.has(sender) and @stoppers[0] != sender { return true }
  @cores.any(target => {
    queued = target.batch + target.inbox
    calls = queued.filter(request => request.kind is :call(_))
    calls[min(@queue_size, calls.size)..].any(request => request.sender == sender)
      or (target.in_hand + queued).any(
        request => request.sender == sender and request.mode is :wait
      )
  })
}

fn PlainLayer.owes_answer(self, core: Core) -> Bool {
  state = @cores[core]
  @holder == core
    or (state.in_hand + state.batch + state.inbox).any(
      request => state.place is :outside | :inside
        or (state.place is :asleep and request.wakes_a_sleeper())
    )
}

fn PlainLayer.wake(edit self, core: Core) {
  edit state = @cores[core]
  if state.place is :still { return }
  was_skipped = not @stoppers.is_empty() and not state.inbox.any(request => request.kind is :stop)
  state.place = if state.place is :asleep and was_skipped { :still } else { :inside }
}

fn PlainLayer.poll(edit self, core: Core) -> Told {
  @wake(core)
  has_to_wait = @has_to_wait(core)
  edit state = @cores[core]
  if state.place is :still { return :stand_still }
  if state.batch.is_empty() {
    var flushes = Set<PlainFlush>()
    for request in replace(edit state.inbox, []) {
      if request.kind is :flush(flush) {
        flushes.extend([flush, PlainFlush { ..flush, is_whole: false }])
        if flush.is_whole and state.space != flush.space { state.stop_keeping(flush.space) }
        state.in_hand.push(request)
      } else if request.kind is :call(_)
          and state.batch.count(other => other.kind is :call(_)) == @queue_size {
        state.inbox.push(request)  // It's still waiting for room.
      } else {
        state.batch.push(request)
      }
    }

    state.batch.sort_by(request => request.kind is :stop)
    if not flushes.is_empty() { return :flush(flushes) }
  }

  if state.batch.is_empty() {
    if has_to_wait { return :wait }
    state.place = :outside
    if @stoppers.has(core) { @holder = core }
    return :proceed
  }

  request = state.batch.remove(0)
  if request.kind is :call(function) {
    state.in_hand.push(request)
    return :run(request.sender, function)
  }

  state.place = :still
  :stand_still
}

fn poll_real(edit layer: Layer, core: Core) -> Told {
  match layer.poll(core) {
    :run(sender, call) => :run(sender, call.function)
    :flush(set) => {
      var flushes = Set<PlainFlush>()
      for space in spaces {
        if set.covers(space, 0) { flushes.add(PlainFlush { space, is_whole: false }) }
        if set.covers(space, 1) { flushes.add(PlainFlush { space, is_whole: true }) }
      }

      :flush(flushes)
    }
    :wait => :wait
    :stand_still => :stand_still
    :proceed => :proceed
  }
}

test "the layer tells each core just what the plain version does" (seed: u32) {
  var rng = random.new(seed)
  core_count = 1 + rng.below(6)
  queue_size = 1 + rng.below(3)
  kept_spaces = 1 + rng.below(4)
  var layer = Layer.new(core_count, queue_size, kept_spaces)
  var plain = PlainLayer { cores: List.filled(core_count, PlainCore {}), queue_size, kept_spaces }
  var interrupted = List<Core>()
  deferrable_chance = each(0.0, 0.7)
  for turn in 0..2000 {
    core = rng.below(core_count)
    if not plain.cores[core].in_hand.is_empty() {
      layer.finish(core)
      plain.cores[core].in_hand.clear()
    } else if interrupted.has(core) and rng.chance(0.5) {
      layer.take_interrupt(core)
      interrupted.retain(other => other != core)
      plain.cores[core].has_interrupt = false
      plain.wake(core)
    } else if plain.cores[core].place is not :outside {
      expect poll_real(edit layer, core) == plain.poll(core)
    } else {
      send_to_both(edit layer, edit plain, edit rng, core, turn, deferrable_chance)
    }

    while layer.next_interrupt() is some(target) { interrupted.push(target) }
    expect layer.counts == plain.counts
    for other, state in plain.cores {
      expect interrupted.count(target => target == other) == Int(state.has_interrupt)
      expect layer.owes_answer(other) == plain.owes_answer(other)
      expect layer.space_of(other) == state.space
    }
  }
}

fn send_to_both(
  edit layer: Layer,
  edit plain: PlainLayer,
  edit rng: random.Rng,
  sender: Core,
  turn: Int,
  deferrable_chance: F64,
) {
  space = spaces[rng.below(spaces.size)]
  picked =
    rng.sample(List<Core>.filled_by(plain.cores.size, i => i), 1 + rng.below(plain.cores.size))
  targets = if rng.chance(0.4) { Targets.users(space) } else { Targets.of(picked) }
  cores = if targets is :users(_) { plain.users(space) } else { picked }
  mode = Mode.all[rng.below(2)]
  choice = rng.below(10)
  plain.cores[sender].place = :inside
  if rng.chance(0.4) {
    to: Space? = if rng.chance(0.8) { space } else { none }
    layer.switch(sender, to)
    plain.switch(sender, to, turn)
  } else if choice < 3 {
    is_whole = rng.chance(0.5)
    flush: Flush = if is_whole { :space(space) } else { pages(0, 1, space) }
    layer.flush(sender, targets, flush, mode)
    plain.send(cores, Request { sender, kind: :flush(PlainFlush { space, is_whole }), mode })
    if targets is :users(_) { plain.miss_flush(sender, space) }
  } else if plain.stoppers.has(sender) {
    layer.release(sender)
    plain.stoppers.remove(0)
    plain.holder = none
    for edit state in plain.cores {
      if state.place is :still { state.place = :inside }
    }

    plain.announce_stop()
  } else if choice < 7 {
    is_deferrable = rng.chance(deferrable_chance)
    layer.call(sender, targets, Call { function: turn }, mode, is_deferrable)
    plain.send(cores, Request { sender, kind: :call(turn), mode, is_deferrable })
  } else if choice < 9 {
    expect layer.try_sleep(sender) == plain.cores[sender].inbox.is_empty()
    plain.cores[sender].place = if plain.cores[sender].inbox.is_empty() {
      :asleep
    } else {
      :outside
    }
  } else {
    layer.stop(sender)
    plain.stoppers.push(sender)
    if plain.stoppers.size == 1 { plain.announce_stop() }
  }
}
