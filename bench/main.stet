// Times the bare layer, and then whole runs on small and large machines.
import crosscall { Call, Layer, Pages, Script, Step }
import random { Rng }

fn print_rate(title: Str, requests: Int, start: MonotonicTime) {
  seconds = (Clock.monotonic() - start).float_seconds()
  each = (seconds * 1e9 / F64(requests)).to_fixed(1)
  Console.print(
    "{title.pad_end(28)}{requests.with_commas().pad_start(12)} requests, {each} ns each"
  )
}

fn time_round_trips(rounds: Int) {
  var layer = Layer.new(2, 16)
  start = Clock.monotonic()
  for round in 0..rounds {
    layer.call(0, :core(1), Call { function: round })
    while layer.next_interrupt() is some(core) {
      layer.take_interrupt(core)
      while layer.poll(core) is :run(_, _) { layer.finish(core) }
    }

    _ = layer.poll(0)
  }

  print_rate("layer alone, round trips", layer.counts.interrupts_sent, start)
}

fn random_steps(edit rng: Rng, core_count: Int) -> List<Step> {
  page = u64(rng.below(64))
  match rng.below(1000) {
    0 => [:stop, :work(1000), :release]
    1..=9 => [:call(:others, 200, :wait)]
    10..=49 => [:flush(:others, :pages(Pages { space: 1, start: page, end: page + 4 }), :wait)]
    50..=99 => [:sleep(rng.below(50_000))]
    100..=399 => [:work(rng.below(5000))]
    400..=699 => [:call(:core(rng.below(core_count)), 200, :no_wait)]
    else => [:call(:core(rng.below(core_count)), 200, :wait)]
  }
}

fn time_run(core_count: Int, steps: Int) {
  var rng = random.new(1), scripts = List.filled(core_count, Script())
  for edit script in scripts {
    for _ in 0..steps { script.append(random_steps(edit rng, core_count)) }
  }

  start = Clock.monotonic()
  counts = crosscall.run(scripts).counts
  print_rate(
    "mixed run, {core_count} cores",
    counts.interrupts_sent + counts.interrupts_saved(),
    start,
  )
}

fn main() {
  time_round_trips(20_000_000)
  time_run(8, 500_000)
  time_run(64, 30_000)
  time_run(1024, 200)
  time_run(8192, 5)
}
