// Runs whose times were worked out by hand.
import crosscall { Costs, Counts, Flush, Options, Pages, Report, Script, Timing }

const costs = Costs { send: 1, delivery: 10, entry: 3, notice: 2, flush_pages: 5, flush_whole: 20 }

fn run(scripts: [Script]) -> Report { crosscall.run(scripts, Options { costs, queue_size: 2 }) }
fn pages(start: u64, end: u64) -> Flush { :pages(Pages { space: 1, start, end }) }

fn timing(started: Int, resumed: Int?, completed: Int?) -> Timing {
  Timing { started, resumed, completed }
}

test "a call interrupts a task, which then finishes its work" {
  report = run([[:call(:others, 100, :wait)], [:work(50)], []])
  expect report.timings[0] == [timing(0, 2 + 10 + 3 + 100 + 2, 2 + 10 + 3 + 100)]
  expect report.timings[1] == [timing(0, 50 + 3 + 100, 50 + 3 + 100)]
  expect report.counts == Counts { interrupts_sent: 2 } and report.ended == 153
}

test "calls that don't wait share an interrupt, until one has to wait for room" {
  report = run([List.filled(3, :call(:core(1), 100, :no_wait)), []])
  expect report.timings[0] == [timing(0, 1, 114), timing(1, 1, 214), timing(1, 16, 314)]
  expect report.counts.interrupts_sent == 1 and report.counts.interrupts_saved() == 2
}

test "cores that call each other serve while they wait" {
  report = run([[:call(:core(1), 100, :wait)], [:call(:core(0), 200, :wait)]])
  expect report.timings == [[timing(0, 201, 100)], [timing(0, 203, 201)]]
  expect report.counts == Counts { interrupts_sent: 1, saved_as_polling: 1 }
}

test "flushes pile up and merge while their target has interrupts off" {
  report = run([
    [:work_masked(1000)],
    [:flush(:core(0), pages(0, 2), :wait)],
    [:flush(:core(0), pages(2, 4), :no_wait), :flush(:core(0), :space(2), :wait)],
  ])

  expect report.timings[0] == [timing(0, 1000, 1000)]
  expect report.timings[1] == [timing(0, 1030, 1028)]
  expect report.timings[2] == [timing(0, 0, 1028), timing(0, 1030, 1028)]
  expect report.counts == Counts { interrupts_sent: 1, saved_as_pending: 2, flushes_merged: 1 }
}

test "a request to nobody is complete at once" {
  expect run([[:call(:others, 100, :wait)]]).timings == [[timing(0, 0, 0)]]
}

test "a task that outlasts the clock never ends" {
  report = run([[:work(5), :work(Int.max_value())], [:call(:others, 100, :wait)]])
  expect report.timings == [[timing(0, 5, 5), timing(5, none, none)], [timing(0, 116, 114)]]
}

test "scripts have to fit the machine" {
  expect run([]) fails :core_count(0)
  expect run(List.filled(65_537, [])) fails :core_count(65_537)
  expect run([[], [:work(1), :call(:core(2), 1, :wait)]]) fails :unknown_target(1, 1)
  expect run([[:flush(:core(1), :everything, :wait)]]) fails :unknown_target(0, 0)
}
