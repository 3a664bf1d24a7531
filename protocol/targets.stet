// Says which cores a request is for.
import bitset { BitSet }

// The queues store a core's number in 16 bits.
pub const max_cores = 1 << 16

pub type Core = Int where 0 <= it < max_cores
pub type CoreCount = Int where 1 <= it <= max_cores

// `:others` is every core but the sender. The rest may include the sender.
pub type Targets = core(Core) | set(BitSet) | others | all

// A core that's listed twice is asked once.
pub fn Targets.of(cores: [Core]) -> Targets {
  var set = BitSet.new()
  for core in cores { set.add(core) }
  :set(set)
}

// Whether a machine of this size has every core that's named.
pub fn Targets.fit(self, core_count: CoreCount) -> Bool {
  match self {
    :core(core) => core < core_count
    :set(set) => set.first_from(core_count) is none
    :others | :all => true
  }
}

// Visits each target once, in rising order.
pub fn Targets.each(self, sender: Core, core_count: CoreCount, visit: fn(Core)) {
  match self {
    :core(core) => visit(core)
    :set(set) => for core in set.iter() { visit(core) }
    :others => for core in 0..core_count {
      if core != sender { visit(core) }
    }
    :all => for core in 0..core_count { visit(core) }
  }
}
