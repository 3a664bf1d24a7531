// What several of the test files share.
import crosscall { Core, Flush, Mode, Pages, Report, Space, Step, Targets, Timing }

pub fn pages(start: u64, end: u64, space: Space = 1) -> Flush {
  :pages(Pages { space, start, end })
}

// A flush of pages 0 to 8 of a space, to its users.
pub fn unmap(space: Space = 1, mode: Mode = :wait) -> Step {
  :flush(:users(space), pages(0, 8, space), mode)
}

// A deferrable call of 200 ticks.
pub fn reload(targets: Targets, mode: Mode = :wait) -> Step { :deferrable_call(targets, 200, mode) }

pub fn timing(started: Int, resumed: Int?, completed: Int?) -> Timing {
  Timing { started, resumed, completed }
}

// When each of the core's steps let it go on.
pub fn ends(report: Report, core: Int) -> List<Int?> {
  report.timings[core].map(step => step.resumed)
}

// Whether a request goes to a core that's in this space. It's apart from the code that it checks.
pub fn is_target(targets: Targets, sender: Core, core: Core, present: Space?) -> Bool {
  match targets {
    :core(only) => core == only
    :set(set) => set.has(core)
    :others => core != sender
    :all => true
    :users(space) => present == space
  }
}
