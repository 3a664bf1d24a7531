// Tries each of the layer's methods on a core in each state, and sees which of them panic.
import crosscall { Call, Core, Layer, Space, Targets }
import random
import sim
import tasks
import ./helpers { pages }

type Method = call | flush | switch | stop | release | try_sleep | take_interrupt | poll | finish

type Situation =
  | running
  | interrupt_raised  // The host hasn't collected it yet.
  | interrupt_sent
  | interrupt_taken
  | asleep
  | sent_unpolled
  | switched_unpolled
  | waiting
  | calling
  | flushing
  | finished_unpolled
  | gathering_stop
  | holding_stop
  | holding_stop_unpolled
  | still

const job = Call { function: 1 }

fn panics(layer: Layer, act: concurrent fn(edit Layer)) -> Bool {
  sim.allow_panics(1)
  tasks.isolated(() => {
    var scratch = copy layer
    act(edit scratch)
  }) catch _ {
    return true
  }

  false
}

fn invoke(edit layer: Layer, method: Method, core: Core) {
  match method {
    :call => layer.call(core, :others, job)
    :flush => layer.flush(core, :others, :everything)
    :switch => layer.switch(core, 1)
    :stop => layer.stop(core)
    :release => layer.release(core)
    :try_sleep => _ = layer.try_sleep(core)
    :take_interrupt => layer.take_interrupt(core)
    :poll => _ = layer.poll(core)
    :finish => layer.finish(core)
  }
}

// Returns a layer of two cores, with core 0 in this situation.
fn layer_with(situation: Situation) -> Layer {
  var layer = Layer.new(2, 1)
  match situation {
    :running => {}
    :interrupt_raised | :interrupt_sent | :interrupt_taken => {
      layer.call(1, :core(0), job)
      if situation is not :interrupt_raised { expect layer.next_interrupt() == 0 }
      if situation is :interrupt_taken { layer.take_interrupt(0) }
    }
    :asleep => expect layer.try_sleep(0)
    :sent_unpolled | :waiting => {
      layer.call(0, :core(1), job)
      if situation is :waiting { expect layer.poll(0) is :wait }
    }
    :switched_unpolled => layer.switch(0, 1)
    :calling | :finished_unpolled => {
      layer.call(1, :core(0), job)
      expect layer.poll(0) is :run(1, _)
      if situation is :finished_unpolled { layer.finish(0) }
    }
    :flushing => {
      layer.flush(1, :core(0), :everything)
      expect layer.poll(0) is :flush(_)
    }
    :gathering_stop => {
      layer.stop(0)
      expect layer.poll(0) is :wait
    }
    :holding_stop | :holding_stop_unpolled => {
      layer.stop(0)
      expect layer.poll(1) is :stand_still and layer.poll(0) is :proceed
      if situation is :holding_stop_unpolled { layer.flush(0, :others, :everything) }
    }
    :still => {
      layer.stop(1)
      expect layer.poll(0) is :stand_still and layer.poll(1) is :proceed
    }
  }

  layer
}

fn allowed_methods(situation: Situation) -> List<Method> {
  layer = layer_with(situation)
  Method.all.filter(method => not panics(layer, (edit scratch) => invoke(edit scratch, method, 0)))
}

test allowed_methods {
  :running               => [:call, :flush, :switch, :stop, :try_sleep, :poll]
  :interrupt_raised      => [:call, :flush, :switch, :stop, :try_sleep, :poll]
  :interrupt_sent        => [:call, :flush, :switch, :stop, :try_sleep, :take_interrupt, :poll]
  :interrupt_taken       => [:poll]
  :asleep                => [:poll]
  :sent_unpolled         => [:poll]
  :switched_unpolled     => [:poll]
  :waiting               => [:poll]
  :calling               => [:finish]
  :flushing              => [:finish]
  :finished_unpolled     => [:poll]
  :gathering_stop        => [:poll]
  :holding_stop          => [:flush, :switch, :release, :poll]
  :holding_stop_unpolled => [:poll]
  :still                 => [:poll]
}

test "a core that doesn't exist can't act, or be asked" {
  layer = Layer.new(2, 1)
  for method in Method.all {
    expect panics(layer, (edit scratch) => invoke(edit scratch, method, 2))
  }

  targets = each(Targets.core(2), Targets.of([1, 2]), Targets.of([64]))
  expect panics(layer, (edit scratch) => scratch.call(0, targets, job))
  expect panics(layer, (edit scratch) => scratch.flush(0, targets, :everything))
}

shared type Notebook { cores: List<Core> = [] }

fn Notebook.add(edit self, core: Core) { @cores.push(core) }
fn Notebook.all(self) -> List<Core> { @cores }

// What's noted here outlives a panic.
shared port Listed = Notebook { add, all }

// Whether a layer of two cores panics when it's asked for these targets, and which ones it lists.
fn listing(sender: Core, targets: Targets) -> (Bool, List<Core>) {
  with Listed = Notebook {} {
    did_panic = panics(Layer.new(2, 1), (edit scratch) => {
      scratch.each_target(sender, targets, core => Listed.add(core))
    })

    (did_panic, Listed.all())
  }
}

test listing {
  0, :core(2)           => (true, [])
  0, Targets.of([1, 9]) => (true, [])
  9, :others            => (true, [])
  9, :users(1)          => (true, [])
  0, :core(1)           => (false, [1])
}

// Each function that takes a core and isn't a `Method`, or that takes targets too.
type Use = is_running | space_of | owes_answer | call | flush | each_target | each | first_from

fn use_cores(edit layer: Layer, use: Use, core: Core, targets: Targets) {
  match use {
    :is_running => _ = layer.is_running(core)
    :space_of => _ = layer.space_of(core)
    :owes_answer => _ = layer.owes_answer(core)
    :call => layer.call(core, targets, job)
    :flush => layer.flush(core, targets, :space(1))
    :each_target => layer.each_target(core, targets, target => Listed.add(target))
    :each => targets.each(core, layer.core_count(), target => Listed.add(target))
    :first_from => {
      if targets.first_from(0, core, layer.core_count()) is some(target) { Listed.add(target) }
    }
  }
}

test "naming a missing core is just what panics, and then no core is listed" (seed: u32) {
  var rng = random.new(seed)
  core_count = [1, 2, 3, 63, 64, 65][rng.below(6)]
  near_the_end: List<Core> = [0, core_count - 1, core_count - 1, core_count, core_count + 64]
  (core, a, b) = (near_the_end[rng.below(5)], near_the_end[rng.below(5)], rng.below(core_count))
  targets = [Targets.core(a), Targets.of([a, b]), :others, :all, :users(1)][rng.below(5)]
  for use in Use.all {
    if use is :each | :first_from and targets is :users(_) { continue }  // Only a layer knows them.
    names_a = use is not :is_running | :space_of | :owes_answer and targets is :core(_) | :set(_)
    is_missing = core >= core_count or (names_a and a >= core_count)
    with Listed = Notebook {} {
      layer = Layer.new(core_count, 1)
      expect panics(layer, (edit scratch) => use_cores(edit scratch, use, core, targets))
        == is_missing
      expect Listed.all().all(listed => listed < core_count and not is_missing)
    }
  }
}

test "only a layer lists a space's users, wherever the search begins" {
  (layer, users) = (Layer.new(2, 1), Targets.users(1))
  expect panics(layer, (edit _scratch) => users.each(0, 2, _ => {}))
  from = each(0, 1, 2)
  expect panics(layer, (edit _scratch) => { _ = users.first_from(from, 0, 2) })
}

test "a flush to a space's users has to be of that space, even if it has none" {
  layer = Layer.new(2, 1)
  for space in [Space(1), 2] {
    for flush in [pages(0, 8, space), :space(space)] {
      expect panics(layer, (edit scratch) => scratch.flush(0, :users(1), flush)) == (space != 1)
    }
  }

  expect panics(layer, (edit scratch) => scratch.flush(0, :users(1), :everything))
}
