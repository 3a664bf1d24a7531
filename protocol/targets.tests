fn visited_by_core_1_of_4(targets: Targets) -> List<Core> {
  var cores = List<Core>()
  targets.each(1, 4, core => cores.push(core))
  cores
}

test visited_by_core_1_of_4 {
  :core(3)              => [3]
  :others               => [0, 2, 3]
  :all                  => [0, 1, 2, 3]
  Targets.of([3, 1, 3]) => [1, 3]
  Targets.of([])        => []
}

expect Targets.core(3).fit(4) and not Targets.core(4).fit(4)
expect Targets.of([0, 63]).fit(64) and not Targets.of([0, 64]).fit(64)

// Every core's number fits the queues' 16 bits.
expect Core.of(65_535) is not none and Core.of(65_536) is none
expect CoreCount.of(65_536) is not none and CoreCount.of(65_537) is none
