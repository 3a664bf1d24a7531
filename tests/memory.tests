// How much memory the layer and a run ask for, counting what they free again.
import crosscall { Core, Flush, Layer, Pages, Script, Step, Targets }
import random { Rng }
import sim

fn bytes_to_run(scripts: [Script]) -> Int {
  sim.bytes_allocated(() => { _ = crosscall.run(scripts) })
}

// Cores 0 and 1 send flushes to every kind of target. The rest answer them, or put them off by
// sleeping, masking interrupts, hanging or standing still.
fn random_flushes(seed: u32, core_count: Int, flush_count: Int) -> List<Script> {
  var rng = random.new(seed), scripts = List<Script>.filled(2, [:work(1000)])
  is_stopped = rng.chance(0.3)
  if is_stopped { scripts = [[:work(1000), :stop], []] }
  for _ in 0..flush_count {
    scripts[if is_stopped { 0 } else { rng.below(2) }].push(random_flush(edit rng, core_count))
  }

  if is_stopped { scripts[0].push(:release) }
  while scripts.size < core_count {
    long = 1_000_000 + rng.below(1_000_000)
    rest = [Step.sleep(long), :sleep(long), :work_masked(long), :work(long), :hang]
    scripts.push([:switch(u32(rng.below(2))), rest[rng.below(rest.size - Int(is_stopped))]])
  }

  scripts
}

fn random_flush(edit rng: Rng, core_count: Int) -> Step {
  (space, page) = (u32(rng.below(2)), u64(rng.below(99)))
  cores = List<Core>.filled_by(core_count, core => core).filter(_ => rng.chance(0.5))
  targets = [Targets.others, :all, :users(space), Targets.of(cores), :core(1)][rng.below(5)]
  flush = [Flush.space(space), :pages(Pages { space, start: page, end: page + 1 })][rng.below(2)]
  :flush(targets, flush, :no_wait)
}

test "a run takes less than a byte for each flush to each core" (seed: u32) {
  (core_count, flush_count) = (300, 250)
  without_flushes = bytes_to_run(random_flushes(seed, core_count, 0))
  with_flushes = bytes_to_run(random_flushes(seed, core_count, flush_count))
  expect with_flushes - without_flushes < flush_count * core_count
}

const readme: [u8] = embed "../README.md"

fn readme_gives(bytes: Int, item: Str) -> Bool { readme.contains(" {bytes} bytes for each {item}") }

fn layer_bytes(core_count: Int, queue_size: Int, kept_spaces: Int) -> Int {
  sim.bytes_allocated(() => { _ = Layer.new(core_count, queue_size, kept_spaces) })
}

test "README.md gives the size of a queue's entry" {
  expect readme_gives((layer_bytes(100, 2, 1) - layer_bytes(100, 1, 1)) / 100, "entry")
}
