// Makes the random runs that timelines.tests checks.
import crosscall { Costs, Mode, Options, Report, Script, Space, Step, Targets }
import random { Rng }
import ./helpers { pages }

// Every script can work, sleep, call, flush and stop. This says what else it can do.
pub data Mix {
  // Most of the calls are deferrable, and there are more sleeps, so that many find a sleeper.
  has_deferrable_calls: Bool,
  // The cores move among three spaces, and about half of the requests go to a space's users.
  has_spaces: Bool,
  // How likely each core is to hang somewhere in its script.
  hang_chance: F64,
}

// Small numbers make for many ties, and for steps that take no time.
pub fn random_run(seed: u32, mix: Mix) -> (List<Script>, Options, Report) {
  var rng = random.new(seed)
  core_count = 1 + rng.below(6)
  scripts = List.filled_by(core_count, _ => random_script(edit rng, core_count, mix))
  costs = Costs {
    send: rng.below(3),
    delivery: rng.below(20),
    entry: rng.below(3),
    wake: rng.below(9),
    notice: rng.below(3),
    flush_pages: rng.below(3),
  }

  (queue_size, kept_spaces) = (1 + rng.below(3), 1 + rng.below(3))
  options = Options { costs, queue_size, kept_spaces, keeps_timeline: true }
  report = crosscall.run(scripts, options)
  (scripts, options, report)
}

fn random_script(edit rng: Rng, core_count: Int, mix: Mix) -> Script {
  var script = Script()
  for _ in 0..rng.below(12) {
    for step in random_steps(edit rng, core_count, mix) {
      if mix.has_spaces and rng.chance(0.4) {
        script.push(:switch([some(Space(0)), 1, 2, none][rng.below(4)]))
      }

      script.push(step)
    }
  }

  if rng.chance(mix.hang_chance) { script.insert(rng.below(script.size + 1), :hang) }
  script
}

fn random_steps(edit rng: Rng, core_count: Int, mix: Mix) -> List<Step> {
  targets = random_targets(edit rng, core_count, mix)
  mode = Mode.all[rng.below(2)]
  space = if targets is :users(own) { own } else { u32(rng.below(12)) }
  flush = Step.flush(targets, pages(0, 1, space), mode)
  match rng.below(9) {
    0 => [:work(rng.below(30))]
    1 => [:work_masked(rng.below(30))]
    2 => [:sleep(rng.below(90))]
    3 => [:stop, :work(rng.below(30)), flush, :release]
    4 | 5 => [flush]
    _ if mix.has_deferrable_calls and rng.chance(0.8) => {
      call = Step.deferrable_call(targets, rng.below(5), mode)
      if rng.chance(0.3) { [:sleep(rng.below(200)), call] } else { [call] }
    }
    else => [:call(targets, rng.below(5), mode)]
  }
}

fn random_targets(edit rng: Rng, core_count: Int, mix: Mix) -> Targets {
  if mix.has_spaces and rng.chance(0.5) { return :users(u32(rng.below(3))) }
  pair = Targets.of([rng.below(core_count), rng.below(core_count)])
  [pair, :core(rng.below(core_count)), :others, :all][rng.below(4)]
}
