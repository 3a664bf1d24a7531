// Drives a layer one step at a time, and holds it to the rules in NOTES.md. The referee knows only
// what was asked and what each core was told, and nothing of queues or batches.
import crosscall { Call, Core, Layer, Mode, Pages, Space, Targets }
import ../protocol/layer { forget_history }
import ./helpers { is_target }

pub type Request =
  | call(Targets, Mode)
  | deferrable_call(Targets, Mode)
  | flush(Targets, Mode)
  | switch(Space?)
  | stop
  | sleep

pub type Move =
  | send(Core, Request)
  | poll_unprompted(Core)  // This is also how a sleeper's own timer wakes it.
  | poll(Core)
  | finish(Core)
  | take_interrupt(Core)
  | release(Core)

type Doing = task | asleep | polling | waiting | calling | flushing

// A request that one target hasn't finished. Its number counts its sender's requests.
data Debt {
  sender: Core,
  number: Int,
  is_call: Bool,
  space: Space = 0,
  mode: Mode,
  // Whether it's a deferrable call that found its target asleep.
  may_be_deferred: Bool = false,
  is_begun: Bool = false,
  has_sender_resumed: Bool = false,
}

data Observed {
  doing: Doing = :task,
  has_interrupt: Bool = false,
  wants_stop: Bool = false,
  sent: Int = 0,
  debts: List<Debt> = [],
  space: Space? = none,
  // The spaces that it may have pages of, and the flushes of those that it was no target of.
  cached: List<Space> = [],
  stale: List<Pages> = [],
}

pub type Referee { layer: Layer, cores: List<Observed>, holder: Core? = none }

pub fn Referee.new(core_count: Int, queue_size: Int, kept_spaces: Int) -> Referee {
  Referee {
    layer: Layer.new(core_count, queue_size, kept_spaces),
    cores: List.filled(core_count, Observed {}),
  }
}

pub fn Referee.forget_history(edit self) { forget_history(edit @layer) }
pub fn Referee.sent_by(self, core: Core) -> Int { @cores[core].sent }

pub fn Referee.may_send(self, core: Core, request: Request) -> Bool {
  @cores[core].doing is :task and (@holder != core or request is :flush(_, _) | :switch(_))
}

// The moves that a healthy machine makes sooner or later. The layer can't count on any other.
pub fn Referee.due_moves(self) -> List<Move> {
  var moves = List<Move>()
  for core, seen in @cores {
    if seen.has_interrupt { moves.push(:take_interrupt(core)) }
    match seen.doing {
      :polling => moves.push(:poll(core))
      :calling | :flushing => moves.push(:finish(core))
      :task => if @holder == core { moves.push(:release(core)) }
      :asleep | :waiting => {}
    }
  }

  moves
}

pub fn Referee.play(edit self, move: Move) {
  outsiders = @outsiders(move)
  match move {
    :send(core, request) => @send(core, request)
    :poll(core) | :poll_unprompted(core) => @poll(core)
    :finish(core) => {
      @layer.finish(core)
      @cores[core].debts.retain(debt => not debt.is_begun)
      @cores[core].doing = :polling
    }
    :take_interrupt(core) => {
      @layer.take_interrupt(core)
      @cores[core].has_interrupt = false
      if @cores[core].doing is :task | :asleep { @cores[core].doing = :polling }
    }
    :release(core) => {
      @layer.release(core)
      @holder = none
      @cores[core].doing = :polling
    }
  }

  while @layer.next_interrupt() is some(core) {
    expect not @cores[core].has_interrupt  // Rule 6.
    @cores[core].has_interrupt = true
  }

  while @layer.next_nudge() is some(core) {
    if @cores[core].doing is :waiting { @cores[core].doing = :polling }
  }

  expect @outsiders(move) == outsiders  // Rule 9.
  @check_stop()
  if @due_moves().is_empty() { @check_nothing_is_stuck() }
}

// If the move asks a space's users, returns how each core outside that space stands, but the
// sender.
fn Referee.outsiders(self, move: Move) -> List<(Doing, Bool, Bool)> {
  :send(sender, request) = move else return []
  :call(:users(space), _) | :deferrable_call(:users(space), _) | :flush(:users(space), _) =
    request else return []
  var outsiders = List<(Doing, Bool, Bool)>()
  for core, seen in @cores {
    if core == sender or seen.space == space { continue }
    outsiders.push((seen.doing, seen.has_interrupt, @layer.owes_answer(core)))
  }

  outsiders
}

fn Referee.send(edit self, sender: Core, request: Request) {
  number = @cores[sender].sent
  @cores[sender].sent += 1
  @cores[sender].doing = :polling
  match request {
    :call(targets, mode) | :deferrable_call(targets, mode) => {
      is_deferrable = request is :deferrable_call(_, _)
      @layer.call(sender, targets, Call { function: number, argument: sender }, mode, is_deferrable)
      @note_debts(targets, Debt { sender, number, is_call: true, mode }, is_deferrable)
    }
    :flush(targets, mode) => {
      space = if targets is :users(own) { own } else { u32(sender) }
      debt = Debt { sender, number, is_call: false, space, mode }
      @layer.flush(sender, targets, :pages(debt.pages()), mode)
      @note_debts(targets, debt)
    }
    :switch(space) => {
      @layer.switch(sender, space)
      @cores[sender].space = space
      if space is some(entered) { @cores[sender].cached.push_unique(entered) }
    }
    :stop => {
      @layer.stop(sender)
      @cores[sender].wants_stop = true
    }
    :sleep => if @layer.try_sleep(sender) { @cores[sender].doing = :asleep }
  }
}

// Each target owes the request. Any other core that misses a flush to a space's users may be left
// with stale pages.
fn Referee.note_debts(edit self, targets: Targets, debt: Debt, is_deferrable: Bool = false) {
  for core, edit seen in @cores {
    if is_target(targets, debt.sender, core, seen.space) {
      seen.debts.push(Debt { ..debt, may_be_deferred: is_deferrable and seen.doing is :asleep })
    } else if not debt.is_call and targets is :users(space) and seen.cached.has(space) {
      seen.stale.push_unique(debt.pages())
    }
  }
}

// Each of a sender's flushes is of a page of its own, and only some of those are neighbors.
fn Debt.pages(self) -> Pages {
  start = u64(@number * 3 / 2)
  Pages { space: @space, start, end: start + 1 }
}

fn Referee.poll(edit self, core: Core) {
  edit seen = @cores[core]
  match @layer.poll(core) {
    :run(sender, call) => {
      // Rule 2: it's the oldest thing that this sender is owed, so earlier flushes are done too.
      edit debt = seen.debts.first_where(owed => owed.sender == sender) else panic("not asked for")
      expect debt.is_call and call == Call { function: debt.number, argument: sender }
      debt.is_begun = true
      expect not seen.debts.any(owed => owed.has_sender_resumed)
      seen.check_cache()
      seen.doing = :calling
    }
    :flush(flushes) => {
      for edit debt in seen.debts {
        if debt.is_call { continue }
        expect flushes.covers(debt.pages().space, debt.pages().start)  // Rule 3.
        debt.is_begun = true
      }

      seen.stale.retain(pages => not flushes.covers(pages.space, pages.start))

      // No range that the referee sends comes near this page.
      seen.cached.retain(space => seen.space == space or not flushes.covers(space, 1 << 40))
      seen.doing = :flushing
    }
    :wait | :stand_still => seen.doing = :waiting
    :proceed => @resume(core)
  }
}

// Rule 8, for a core that was no target. Those that were have debts.
fn Observed.check_cache(self) { expect not @stale.any(pages => @space == pages.space) }

// Rule 1.
fn Referee.resume(edit self, core: Core) {
  expect @cores[core].debts.is_empty()
  @cores[core].check_cache()
  @cores[core].doing = :task
  for edit target in @cores {
    for edit debt in target.debts {
      if debt.sender == core and debt.mode is :wait and not debt.may_be_deferred {
        expect not debt.is_call and target.doing is not :task | :calling
        debt.has_sender_resumed = true
      }
    }
  }

  if replace(edit @cores[core].wants_stop, false) {
    expect @holder is none
    @holder = core
  }
}

// Rule 4.
fn Referee.check_stop(self) {
  expect @layer.stopped_by() == @holder
  holder = @holder else return
  for core, seen in @cores {
    expect core == holder or seen.doing is not :task | :calling | :flushing
  }
}

// Rules 5 and 6.
fn Referee.check_nothing_is_stuck(self) {
  expect @holder is none
  for seen in @cores {
    expect seen.doing is :task | :asleep
    expect seen.debts.all(
      debt => (not debt.is_call or debt.may_be_deferred) and seen.doing is :asleep
    )
  }
}
