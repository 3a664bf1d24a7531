// Works out when a call's or a flush's last target has acted.
//
// A target runs each call by itself, so a count of those that are left will do. Flushes merge, so a
// core can't say which ones it has done, and a list of what each core owes would grow with every
// flush to every sleeper. So flushes are numbered as they're sent, and each waits on just its
// lowest target that hasn't done it. When that one has, it moves on to the next.
import ../protocol/flushes { Space }
import ../protocol/targets { Core, CoreCount, Targets, first_target }
import ./report { StepId }
import ./script { Step }

pub type Ledger {
  // `calls_left[core][step]` is how many targets have yet to run that step's call, if it has one.
  calls_left: List<List<u32>>,
  flushes_sent: Size = 0,
  slots: List<Slot> = [],
  first_free: Size? = none,
  cores: List<Account>,
}

// Holds a flush until it completes. `next` links the slots that wait on one core, or that are free.
data Slot { number: Size, step: StepId, targets: read Targets, next: Size? = none }

// What the ledger knows of one core. Each count is of the flushes that any core had sent by then,
// so a flush came before that point just if its number is less.
data Account {
  first_waiting: Size? = none,
  // As of when the core last began to flush.
  flushes_begun: Size = 0,
  // It owes none of these.
  flushes_settled: Size = 0,
  flushes_before_switch: Size = 0,
  space: Space? = none,
  previous_space: Space? = none,
}

// Returns the space that the core was in when a flush was sent, if that flush isn't settled.
fn Account.space_for(self, number: Size) -> Space? {
  if number < @flushes_before_switch { @previous_space } else { @space }
}

pub fn Ledger.new(core_count: CoreCount) -> Ledger {
  Ledger { calls_left: List.filled(core_count, []), cores: List.filled(core_count, Account {}) }
}

// Notes a core's next step, which begins now. Returns true if it's a request with any targets, and
// so completes when `finish_call` or `finish_flushes` says that it does.
pub fn Ledger.begin_step(edit self, id: StepId, step: Step) -> Bool {
  from step

  @calls_left[id.core].push(0)
  if step is :call(targets, _, _) | :deferrable_call(targets, _, _) {
    return @send_call(id, targets)
  }

  if step is :flush(targets, _, _) { return @send_flush(id, targets) }
  if step is :switch(space) { @switch(id.core, space) }
  false
}

// A target has run this step's call. Returns true if it was the last to.
pub fn Ledger.finish_call(edit self, step: StepId) -> Bool {
  edit left = @calls_left[step.core][step.index]
  left -= 1
  left == 0
}

// The core begins on every flush that it has been sent so far.
pub fn Ledger.begin_flushes(edit self, core: Core) { @cores[core].flushes_begun = @flushes_sent }

// The core has done the flushes that it began. This visits each one that it was the last to do.
pub fn Ledger.finish_flushes(edit self, core: Core, complete: fn(StepId)) {
  @cores[core].flushes_settled = @cores[core].flushes_begun
  var waiting = @cores[core].first_waiting.take()
  while waiting is some(at) {
    waiting = @slots[at].next
    if @first_owing(@slots[at], core) is some(next) {
      @wait_on(next, at)
    } else {
      complete(@slots[at].step)
      @free_slot(at)
    }
  }
}

fn Ledger.send_call(edit self, step: StepId, targets: Targets) -> Bool {
  var from: Size = 0, count: u32 = 0
  while first_target(targets, from, step.core, @cores.size, core => @cores[core].space, _ => true)
      is some(target) {
    count += 1
    from = target + 1
  }

  @calls_left[step.core][step.index] = count
  count > 0
}

fn Ledger.send_flush(edit self, step: StepId, targets: read Targets) -> Bool {
  from targets

  flush = Slot { number: @flushes_sent, step, targets }
  @flushes_sent += 1
  first = @first_owing(flush, 0) else return false
  @wait_on(first, @take_slot(flush))
  true
}

// A switch doesn't end until the core has done its flushes. So by its next switch it owes none from
// before this one, and two spaces are all that have to be remembered.
fn Ledger.switch(edit self, core: Core, space: Space?) {
  edit account = @cores[core]
  account.flushes_settled = max(account.flushes_settled, account.flushes_before_switch)
  account.flushes_before_switch = @flushes_sent
  account.previous_space = replace(edit account.space, space)
}

// Returns the flush's lowest target that hasn't done it, and is numbered `from` or more.
fn Ledger.first_owing(self, flush: Slot, from: Size) -> Core? {
  first_target(
    flush.targets,
    from,
    flush.step.core,
    @cores.size,
    space_of: core => @cores[core].space_for(flush.number),
    is_wanted: core => @cores[core].flushes_settled <= flush.number,
  )
}

fn Ledger.wait_on(edit self, core: Core, at: Size) {
  @slots[at].next = replace(edit @cores[core].first_waiting, at)
}

// Puts the flush in a free slot, or else in a new one, and returns which.
fn Ledger.take_slot(edit self, flush: Slot) -> Size {
  from flush

  if @first_free is some(at) {
    @first_free = replace(edit @slots[at], flush).next
    return at
  }

  @slots.push(flush)
  @slots.size - 1
}

fn Ledger.free_slot(edit self, at: Size) { @slots[at].next = replace(edit @first_free, at) }
