// Checks that keeping many spaces doesn't slow a flush. test/flush_speed.sh times a real build too.
// A test's processor time is counted in calls and passes of loops, so it's the same on any machine.
import crosscall { Core, Layer, Mode, Space, Targets }
import random { Rng }
import tasks
import ./helpers { pages }

const core_count = 3

fn serve(edit layer: Layer, core: Core) {
  while layer.poll(core) is :flush(_) { layer.finish(core) }
}

// Each core has been through all of these spaces, in an order of its own.
fn layer_keeping(take spaces: List<Space>, edit rng: Rng) -> Layer {
  var layer = Layer.new(core_count, 1, spaces.size)
  for core in 0..core_count {
    rng.shuffle(edit spaces)
    for space in spaces {
      layer.switch(core, space)
      serve(edit layer, core)
    }
  }

  layer
}

// Each is of a space that's in use, one that's only kept, or one that no core has been in.
fn send_flushes(take layer: Layer, spaces: [Space], take rng: Rng) {
  for page in 0..u64(1000) {
    (sender, other) = (rng.below(core_count), rng.below(core_count))
    in_use = layer.space_of(other) else panic("every core has switched")
    space = [in_use, spaces[rng.below(spaces.size)], u32(rng.below(1 << 32))][rng.below(3)]
    targets = [Targets.users(space), :core(other), Targets.of([other]), :others, :all][rng.below(5)]
    layer.flush(sender, targets, pages(page, page + 1, space), Mode.all[rng.below(2)])
    for core in 0..core_count { serve(edit layer, core) }
    serve(edit layer, sender)
  }
}

test "flushes of pages fit the same time limit, however many spaces are kept" (seed: u32) {
  var rng = random.new(seed)
  (first, gap) = (rng.below(1 << 20), 1 << rng.below(20))
  spaces = List.filled_by(each(6, 2048), i => u32(first + i * gap))
  layer = layer_keeping(spaces, edit rng)
  limits = tasks.Limits { cpu: :total(2ms) }
  expect tasks.isolated(limits, f: () => send_flushes(layer, spaces, rng)) succeeds
}
