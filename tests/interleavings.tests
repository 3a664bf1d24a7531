// Has the referee watch the layer in every order of a few requests, and on long random runs.
import crosscall { Core, Space, Targets }
import random
import ./referee { Move, Referee, Request }

// Tries every order of the cores' steps, as each core sends the requests in its plan.
fn explore(plans: [List<Request>], kept_spaces: Int = 1) {
  var todo: List<Referee> = [Referee.new(plans.size, 1, kept_spaces)], visited = Set<Referee>()
  while todo.pop() is some(referee) {
    var moves = referee.due_moves()
    for core, plan in plans {
      if not moves.has(:finish(core)) and not moves.has(:poll(core)) {
        moves.push(:poll_unprompted(core))
      }

      if plan.get(referee.sent_by(core)) is some(request) and referee.may_send(core, request) {
        moves.push(:send(core, request))
      }
    }

    for move in moves {
      var next = copy referee
      next.play(move)
      next.forget_history()
      if visited.add(next) { todo.push(next) }
    }
  }
}

fn requests_to(cores: [Core]) -> List<Request> {
  targets = Targets.of(cores)
  [
    :call(targets, :wait),
    :call(targets, :no_wait),
    :flush(targets, :wait),
    :flush(targets, :no_wait),
    :stop,
    :sleep,
  ]
}

fn deferrable_calls_to(cores: [Core]) -> List<Request> {
  targets = Targets.of(cores)
  [:deferrable_call(targets, :wait), :deferrable_call(targets, :no_wait)]
}

fn requests_about(space: Space) -> List<Request> {
  [
    :call(:users(space), :wait),
    :call(:users(space), :no_wait),
    :flush(:users(space), :wait),
    :flush(:users(space), :no_wait),
    :switch(space),
    :switch(none),
  ]
}

test "the rules hold in every interleaving of two cores with two requests each" {
  set_time_limit(120s)
  first = requests_to([1])
  second = requests_to([0, 1])
  for a in first {
    for b in first {
      for c in second {
        for d in second { explore([[a, b], [c, d]]) }
      }
    }
  }
}

test "the rules hold in every interleaving of three cores that all ask each other" {
  set_time_limit(120s)
  for a in 0..6 {
    for b in a..6 {
      for c in b..6 {
        explore([[requests_to([1, 2])[a]], [requests_to([0, 2])[b]], [requests_to([0, 1])[c]]])
      }
    }
  }
}

test "the rules hold in every interleaving of an unmap with a core that leaves and comes back" {
  set_time_limit(120s)
  others = requests_to([1]) + requests_about(1)
  for kept_spaces in [1, 2] {
    for away in [Request.switch(2), :switch(none), :sleep] {
      mover: List<Request> = [:switch(1), away, :switch(1)]
      for other in others {
        explore([[other, :flush(:users(1), :wait)], mover], kept_spaces)
        explore([[:flush(:users(1), :wait), other], mover], kept_spaces)
      }
    }
  }
}

test "the rules hold in every interleaving of an unmap, a move and a third core's request" {
  set_time_limit(120s)
  for third in requests_to([0, 1]) + requests_about(1) {
    explore([[:flush(:users(1), :wait)], [:switch(1), :switch(2), :switch(1)], [third]], 2)
  }
}

test "the rules hold in every interleaving of a deferrable call with a core that sleeps" {
  set_time_limit(120s)
  for deferrable in deferrable_calls_to([1]) {
    for other in requests_to([1]) + deferrable_calls_to([0, 1]) {
      for own in requests_to([0]) + deferrable_calls_to([0]) {
        explore([[deferrable, other], [:sleep, own]])
        explore([[other, deferrable], [own, :sleep]])
      }
    }
  }
}

// Each queue has one entry, so the second call to the sleeper waits for room.
test "the rules hold in every interleaving of two deferrable calls and a third core's request" {
  set_time_limit(120s)
  for second in deferrable_calls_to([1, 2]) {
    for third in requests_to([2]) + deferrable_calls_to([0, 2]) {
      explore([[:deferrable_call(Targets.of([2]), :wait), second], [third], [:sleep]])
    }
  }
}

test "the rules hold on long random runs" (seed: u32) {
  var rng = random.new(seed)
  core_count = 1 + rng.below(12)
  eagerness = rng.float()
  var referee = Referee.new(core_count, 1 + rng.below(3), 1 + rng.below(3))
  space_chance = each(0.0, 0.6)
  has_deferrable_calls = each(false, true)
  for _ in 0..2000 {
    due = referee.due_moves()
    core = rng.below(core_count)
    if rng.chance(eagerness) {
      var targets = List<Core>()
      for target in 0..core_count {
        if rng.chance(0.3) { targets.push(target) }
      }

      is_about_space = rng.chance(space_chance)
      requests = if is_about_space {
        requests_about(u32(rng.below(4)))
      } else if has_deferrable_calls {
        requests_to(targets) + deferrable_calls_to(targets)
      } else {
        requests_to(targets)
      }

      request = rng.choice(requests) else panic("there are requests")
      if referee.may_send(core, request) { referee.play(:send(core, request)) }
    } else if rng.chance(0.05) and not due.has(:finish(core)) {
      referee.play(:poll_unprompted(core))
    } else if rng.choice(due) is some(move) {
      referee.play(move)
    }
  }

  while rng.choice(referee.due_moves()) is some(move) { referee.play(move) }
}
