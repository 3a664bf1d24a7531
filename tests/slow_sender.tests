// A sender that takes a long time over its interrupts, on 1,024 cores at the default costs. These
// are the two answers that README.md warns of.
import crosscall { Options, Script, run }
import ./helpers { unmap }

// When core 1's unmap begins and resumes, while core 0 runs this script from outside its space.
fn unmap_times(outsider: Script) -> (Int, Int?) {
  var scripts = List<Script>.filled(1024, [])
  scripts[0] = outsider
  scripts[1] = [:switch(1), :work(5000), unmap()]
  scripts[1023] = [:switch(1)]
  report = run(scripts)
  expect report.unanswered == []
  (report.timings[1][2].started, report.timings[1][2].resumed)
}

test unmap_times {
  []                                         => (5000, 6100)
  [:work(1000), :call(:others, 0, :no_wait)] => (5300, 104_300)
}

test "a run that's cut short counts the interrupts that hadn't left, and names their cores" {
  var scripts = List<Script>.filled(1024, [])
  scripts[0] = [:work(1000), :call(:others, 200, :wait)]
  report = run(scripts, Options { deadline: 3000 })
  expect report.timings[0][1].resumed is none and report.counts.interrupts_sent == 1023
  expect report.unanswered == List.filled_by(1013, i => 11 + i)
}
