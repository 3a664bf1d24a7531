// Flushes to cores that are slow to get to them, at the default costs.
import crosscall { Counts, Options, Script, Step, Targets, run }
import ./helpers { pages }

fn flush_to(targets: Targets) -> Step { :flush(targets, pages(0, 8), :wait) }

test "flushes that merge each complete when their own last sleeper has caught up" {
  scripts: List<Script> = [
    [
      :work(1000),
      flush_to(:others),
      flush_to(:core(1)),
      flush_to(:users(1)),
      :work(11_100),
      flush_to(Targets.of([1, 2])),
    ],
    [:sleep(10_000), :sleep(10_000)],
    [:switch(1), :sleep(15_000)],
    [:sleep(50_000)],
  ]

  (deadline, first_completed) = each((none, some(52_150)), (some(20_000), none))
  report = run(scripts, Options { deadline })
  flushes = [1, 2, 3, 5].map(index => report.timings[0][index])
  expect flushes.map(flush => flush.resumed) == [1000, 1000, 1000, 12_350]
  expect flushes.map(flush => flush.completed) == [first_completed, 12_150, 17_150, 17_150]
  expect report.counts == Counts { saved_as_deferred: 6, saved_as_polling: 1, flushes_merged: 3 }
  expect report.unanswered == []
}
