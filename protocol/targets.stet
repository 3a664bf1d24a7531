// Says which cores a request is for.
import bitset { BitSet }
import ./flushes { Flush, Space }

// The queues store a core's number in 16 bits.
pub const max_cores = 1 << 16

pub type Core = Int where 0 <= it < max_cores
pub type CoreCount = Int where 1 <= it <= max_cores

// `:others` is every core but the sender. The rest may include the sender. `:users` are the cores
// that are in the space when the request is sent, so only a layer can say which they are.
pub type Targets = core(Core) | set(BitSet) | others | all | users(Space)

// A core that's listed twice is asked once.
pub fn Targets.of(cores: [Core]) -> Targets {
  claim every sender: Core {
    every core: Core {
      every space: Space? { result.include(sender, core, space) == cores.has(core) }
    }
  }

  var set = BitSet.new()
  for core in cores { set.add(core) }
  :set(set)
}

// Whether a machine of this size has every core that's named.
pub fn Targets.fit(self, core_count: CoreCount) -> Bool {
  match self {
    :core(core) => core < core_count
    :set(set) => set.first_from(core_count) is none
    :others | :all | :users(_) => true
  }
}

// A flush to a space's users has to be of that space, since no other is flushed when an absent core
// comes back.
pub fn Targets.accept(self, flush: Flush) -> Bool {
  if self is :users(space) { flush.is_within(space) } else { true }
}

// Whether a core of the machine is one of these, when `sender` asks and the core is in `present`.
pub spec fn Targets.include(self, sender: Int, core: Int, present: Space?) -> Bool {
  match self {
    :core(only) => core == only
    :set(set) => 0 <= core < max_cores and set.has(core)
    :others => core != sender
    :all => true
    :users(space) => present == space
  }
}

// Returns the lowest target that's wanted, and is numbered `from` or more. This is the one search
// for targets, and the one check that they and their sender exist. `space_of` gives the space that
// a core is in when the request is sent.
pub fn first_target(
  targets: Targets,
  from: Size,
  sender: Core,
  core_count: CoreCount,
  space_of: pure fn(Core) -> Space?,
  is_wanted: pure fn(Core) -> Bool,
) -> Core? {
  require sender < core_count and targets.fit(core_count)

  match targets {
    :core(core) => if from <= core and is_wanted(core) { return core }
    :set(set) => {
      var core = try set.first_from(from)
      while not is_wanted(core) { core = try set.first_from(core + 1) }
      return core
    }
    :others | :all => for core in from..core_count {
      if (core != sender or targets is :all) and is_wanted(core) { return core }
    }
    :users(space) => for core in from..core_count {
      if space_of(core) == space and is_wanted(core) { return core }
    }
  }

  none
}

// Returns the lowest target that's numbered `from` or more, for an importer that has no layer. It
// panics for a space's users.
pub fn Targets.first_from(self, from: Size, sender: Core, core_count: CoreCount) -> Core? {
  claim self is not :users(_)
  claim if result is some(core) { from <= core < core_count and @include(sender, core, none) }
  claim every core in from..(result else core_count) { not @include(sender, core, none) }

  first = first_target(self, from, sender, core_count, _ => none, _ => true)
  if self is :users(_) { panic("only a layer knows a space's users") }
  first
}

// Visits each target once, in rising order. For a space's users, see `Layer.each_target`.
pub fn Targets.each(self, sender: Core, core_count: CoreCount, visit: fn(Core)) {
  var from: Size = 0
  while @first_from(from, sender, core_count) is some(core) {
    visit(core)
    from = core + 1
  }
}
