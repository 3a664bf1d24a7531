// Says which cores a request is for.
import bitset { BitSet }

// The queues store a core's number in 16 bits.
pub const max_cores = 1 << 16

pub type Core = Int where 0 <= it < max_cores
pub type CoreCount = Int where 1 <= it <= max_cores

// `:others` is every core but the sender. The rest may include the sender.
pub type Targets = core(Core) | set(BitSet) | others | all

// A core that's listed twice is asked once.
pub fn Targets.of(cores: [Core]) -> Targets {
  claim every sender: Core {
    every core: Core { result.include(sender, core) == cores.has(core) }
  }

  var set = BitSet.new()
  for core in cores { set.add(core) }
  :set(set)
}

// Whether a machine of this size has every core that's named.
pub fn Targets.fit(self, core_count: CoreCount) -> Bool {
  match self {
    :core(core) => core < core_count
    :set(set) => set.first_from(core_count) is none
    :others | :all => true
  }
}

// Whether a core of the machine is one of these, when `sender` asks.
pub spec fn Targets.include(self, sender: Int, core: Int) -> Bool {
  match self {
    :core(only) => core == only
    :set(set) => 0 <= core < max_cores and set.has(core)
    :others => core != sender
    :all => true
  }
}

// Visits each target once, in rising order.
pub fn Targets.each(self, sender: Core, core_count: CoreCount, visit: fn(Core)) {
  var from: Size = 0
  while @first_from(from, sender, core_count) is some(core) {
    visit(core)
    from = core + 1
  }
}

// Returns the lowest target that's numbered `from` or more.
pub fn Targets.first_from(self, from: Size, sender: Core, core_count: CoreCount) -> Core? {
  claim if result is some(core) { from <= core and @include(sender, core) }
  claim every core in from..(result else core_count) { not @include(sender, core) }

  match self {
    :core(core) => if from <= core { core } else { none }
    :set(set) => try set.first_from(from)
    :others | :all => {
      core = if self is :others and from == sender { from + 1 } else { from }
      if core < core_count { core } else { none }
    }
  }
}
