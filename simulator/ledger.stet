// Works out when a flush's last target has done it. A list of what each core owes would grow with
// every flush to every sleeper. So flushes are numbered as they're sent, and each waits on just its
// lowest target that hasn't done it. When that one has, it moves on to the next.
import ../protocol/flushes { Space }
import ../protocol/targets { Core, CoreCount, Targets, first_target }
import ./report { StepId }

pub type Ledger {
  sent_count: Size = 0,
  slots: List<Slot> = [],
  first_free: Size? = none,
  cores: List<Account>,
}

// Holds a flush until it completes. `next` links the slots that wait on one core, or that are free.
data Slot { number: Size, step: StepId, targets: read Targets, next: Size? = none }

// What the ledger knows of one core. A moment is given as how many flushes had been sent by then.
data Account {
  first_waiting: Size? = none,
  begun_at: Size = 0,
  // It owes none of the flushes from before this.
  settled_at: Size = 0,
  switched_at: Size = 0,
  space: Space? = none,
  previous_space: Space? = none,
}

// Returns the space that the core was in when a flush was sent, if that was after `settled_at`.
fn Account.space_at(self, number: Size) -> Space? {
  if number < @switched_at { @previous_space } else { @space }
}

pub fn Ledger.new(core_count: CoreCount) -> Ledger {
  Ledger { cores: List.filled(core_count, Account {}) }
}

// Notes a flush that's sent now. Returns false if it has no targets, and so never completes here.
pub fn Ledger.send(edit self, step: StepId, targets: read Targets) -> Bool {
  from targets

  slot = Slot { number: @sent_count, step, targets }
  @sent_count += 1
  at = @first_free else @slots.size
  if at == @slots.size {
    @slots.push(slot)
  } else {
    @first_free = replace(edit @slots[at], slot).next
  }

  @move_on(at, 0)
}

// A switch doesn't end until the core has done its flushes. So by its next switch it owes none from
// before this one, and two spaces are all that have to be remembered.
pub fn Ledger.switch(edit self, core: Core, space: Space?) {
  edit account = @cores[core]
  account.settled_at = max(account.settled_at, account.switched_at)
  account.switched_at = @sent_count
  account.previous_space = replace(edit account.space, space)
}

// The core begins on every flush that it has been sent so far.
pub fn Ledger.begin(edit self, core: Core) { @cores[core].begun_at = @sent_count }

// The core has done the flushes that it began. This visits each one that it was the last to do.
pub fn Ledger.finish(edit self, core: Core, complete: fn(StepId)) {
  @cores[core].settled_at = @cores[core].begun_at
  var waiting = @cores[core].first_waiting.take()
  while waiting is some(at) {
    waiting = @slots[at].next
    if not @move_on(at, core) { complete(@slots[at].step) }
  }
}

// Has a flush wait on the lowest core that owes it and is numbered `from` or more. If there's none,
// this frees its slot and returns false.
fn Ledger.move_on(edit self, at: Size, from: Size) -> Bool {
  owing = @first_owing(@slots[at], from)
  edit first = if owing is some(core) { @cores[core].first_waiting } else { @first_free }
  @slots[at].next = replace(edit first, at)
  owing is not none
}

// Returns the flush's lowest target that hasn't done it, and is numbered `from` or more.
fn Ledger.first_owing(self, flush: Slot, from: Size) -> Core? {
  first_target(
    flush.targets,
    from,
    flush.step.core,
    @cores.size,
    space_of: core => @cores[core].space_at(flush.number),
    is_wanted: core => @cores[core].settled_at <= flush.number,
  )
}
