// How much memory the layer and a run ask for, counting what they free again.
import crosscall { Core, Flush, Layer, Options, Script, Step, Targets }
import random { Rng }
import sim
import ./helpers { pages }

fn bytes_to_run(scripts: [Script], options: Options = Options {}) -> Int {
  sim.bytes_allocated(() => { _ = crosscall.run(scripts, options) })
}

// Cores 0 and 1 send flushes to every kind of target. The rest answer them, or put them off by
// sleeping, masking interrupts, hanging or standing still.
fn random_flushes(seed: u32, core_count: Int, flush_count: Int) -> List<Script> {
  var rng = random.new(seed), scripts = List<Script>.filled(2, [:work(1000)])
  is_stopped = rng.chance(0.3)
  if is_stopped { scripts = [[:work(1000), :stop], []] }
  for _ in 0..flush_count {
    scripts[if is_stopped { 0 } else { rng.below(2) }].push(random_flush(edit rng, core_count))
  }

  if is_stopped { scripts[0].push(:release) }
  while scripts.size < core_count {
    long = 1_000_000 + rng.below(1_000_000)
    rest = [Step.sleep(long), :sleep(long), :work_masked(long), :work(long), :hang]
    scripts.push([:switch(u32(rng.below(2))), rest[rng.below(rest.size - Int(is_stopped))]])
  }

  scripts
}

fn random_flush(edit rng: Rng, core_count: Int) -> Step {
  (space, page) = (u32(rng.below(2)), u64(rng.below(99)))
  cores = List<Core>.filled_by(core_count, core => core).filter(_ => rng.chance(0.5))
  targets = [Targets.others, :all, :users(space), Targets.of(cores), :core(1)][rng.below(5)]
  flush = [Flush.space(space), pages(page, page + 1, space)][rng.below(2)]
  :flush(targets, flush, :no_wait)
}

test "a run takes less than a byte for each flush to each core" (seed: u32) {
  (core_count, flush_count) = (300, 250)
  without_flushes = bytes_to_run(random_flushes(seed, core_count, 0))
  with_flushes = bytes_to_run(random_flushes(seed, core_count, flush_count))
  expect with_flushes - without_flushes < flush_count * core_count
}

const readme: [u8] = embed "../README.md"

fn readme_gives(bytes: Int, item: Str) -> Bool {
  readme.replace("\n", " ").contains(" {bytes} bytes for each {item}")
}

fn layer_bytes(core_count: Int, queue_size: Int, kept_spaces: Int) -> Int {
  sim.bytes_allocated(() => { _ = Layer.new(core_count, queue_size, kept_spaces) })
}

test "README.md gives the size of a queue's entry" {
  expect readme_gives((layer_bytes(100, 2, 1) - layer_bytes(100, 1, 1)) / 100, "entry")
}

test "README.md gives the rest of a layer's memory" {
  (small, medium, large) = (layer_bytes(100, 1, 1), layer_bytes(200, 1, 1), layer_bytes(300, 1, 1))
  pair = (large - 2 * medium + small) / (2 * 100 * 100)
  entry = (layer_bytes(100, 2, 1) - small) / 100
  space = (layer_bytes(100, 1, 2) - small) / 100
  core = (medium - small - pair * (200 * 200 - 100 * 100)) / 100 - entry - space
  expect readme_gives(pair, "pair of cores") and readme_gives(space, "space")
  expect readme_gives(core.round_up(10), "core")
}

// What a run allocates for each of these steps, while another core sleeps. Each list grows from
// room for 1,024 to room for 2,048.
fn bytes_for_each(step: Step, options: Options = Options {}) -> Int {
  bytes = [1000, 2000].map(count => {
    bytes_to_run([List.filled(count, step), [:sleep(1_000_000)]], options)
  })

  (bytes[1] - bytes[0]) / 1024
}

test "README.md gives what a run adds to its layer" {
  added = [128, 256].map(core_count => {
    bytes_to_run(List.filled(core_count, [])) - layer_bytes(core_count, 16, 6)
  })

  step = bytes_for_each(:switch(1))
  flush = bytes_for_each(:flush(:others, :everything, :wait)) - step
  span = bytes_for_each(:work(1), Options { keeps_timeline: true }) - step
  expect readme_gives(((added[1] - added[0]) / 128).round_up(10), "core")
  expect readme_gives(step, "step") and readme_gives(flush, "flush") and readme_gives(span, "span")
}

test "README.md gives the size of a script's step" {
  expect readme_gives(sim.bytes_allocated(() => { _ = List.filled(100, Step.hang) }) / 100, "step")
}
