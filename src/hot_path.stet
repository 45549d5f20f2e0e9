// Follows the heaviest calls to a function that's worth fixing.
import ./own_time
import ./profile { FunctionId, Samples }
import ./tree { NodeId, Tree }

// Why a path ends where it does.
pub type Stop =
  | own_time               // The function spends as much itself as in any one call.
  | recursion(FunctionId)  // No call outweighs this function's own time, over its recursion.
  | spreads                // No call stands out from the others.
  | dwindles               // A call stands out, but it's small beside what the path has passed.
  | one_chain              // Inverted, the callers from here on are the same for every sample.

pub data HotPath { steps: List<NodeId>, stop: Stop } where steps.size > 0

pub fn HotPath.landing(self) -> NodeId { @steps[@steps.size - 1] }

pub fn find(shown: Tree, start: NodeId) -> HotPath {
  claim if shown.direction is :top_down { result == follow(shown, start) }

  // **It passes nothing costlier than where it lands,** going by the stacks themselves.
  claim if shown.direction is :top_down {
    every row in result.steps[..result.steps.size - 1] {
      own_time.in_branch(shown.stacks, shown.nodes[row].path)
        < tree.samples_in(shown.stacks, :top_down, shown.nodes[result.landing()].path)
    }
  }

  path = follow(shown, start)
  prove if shown.direction is :top_down {
    every row in path.steps {
      cost_of(shown, row) == own_time.in_branch(shown.stacks, shown.nodes[row].path)
    }
  } by {
    prove every row in path.steps {
      cost_of(shown, row) == own_time.in_branch(shown.stacks, shown.nodes[row].path)
    } by {
      own_time.agrees_with_stacks(shown, row)
    }
  }

  if shown.direction is :top_down or shown.has_children(path.landing()) { return path }

  // Callers that never spread out lead to main, which tells nobody anything. So this goes back to
  // the last one that was chosen over others.
  samples = shown.nodes[path.landing()].samples
  passed = path.steps.count(step => shown.nodes[step].samples > samples)
  HotPath { steps: copy path.steps[..=passed], stop: :one_chain }
}

fn follow(shown: Tree, start: NodeId) -> HotPath {
  require start < shown.nodes.size

  claim result.steps[0] == start and shown.is_heaviest_chain(result.steps)

  // It takes only a call that stands out from the others, and none is heavier.
  claim every i in 1..result.steps.size {
    is_clear_winner(shown, result.steps[i - 1], result.steps[i])
  }

  // It doesn't land on a trifle, or walk past a function that costs more by itself.
  claim is_worth_it(shown, start, result.steps[..result.steps.size - 1], result.landing())

  // It doesn't stop while it could go on.
  claim every call in 0..shown.nodes.size {
    not (is_clear_winner(shown, result.landing(), call)
      and is_worth_it(shown, start, result.steps, call))
  }

  claim terminates

  chain = shown.heaviest_chain(start)
  costs = match shown.direction {
    :top_down => own_time.along(shown, chain)
    :inverted => chain.map(row => shown.nodes[row].ending)
  }

  least = shown.nodes[start].samples.ceil_div(10)
  var costliest: Size = 0
  prove every i, row in chain { costs[i] == cost_of(shown, row) }
  for step in 0..chain.size - 1 {
    // The path's end outweighs the costliest row that it has passed.
    invariant costliest <= step and every passed in 0..step { costs[passed] <= costs[costliest] }
    invariant step == 0 or costs[costliest] < shown.nodes[chain[step]].samples
    invariant least <= shown.nodes[chain[step]].samples
    invariant every i in 1..=step { is_clear_winner(shown, chain[i - 1], chain[i]) }

    node = shown.nodes[chain[step]]
    calls = shown.children(chain[step])
    heaviest = shown.nodes[calls.start].samples
    runner_up = if calls.start + 1 < calls.end { shown.nodes[calls.start + 1].samples } else { 0 }
    if costs[step] > costs[costliest] { costliest = step }

    stop: Stop = if heaviest <= node.ending {
      recursion_of(shown, chain, costs, step) else :own_time
    } else if not stands_out(heaviest, runner_up, node.samples) {
      :spreads
    } else if heaviest < least {
      :dwindles
    } else if heaviest <= costs[costliest] {
      recursion_of(shown, chain, costs, costliest) else :dwindles
    } else {
      continue
    }

    steps = copy chain[..=step]
    prove node.ending <= cost_of(shown, steps[step])
    prove costs[costliest] == cost_of(shown, steps[costliest])
    prove every call in calls.start..calls.end { shown.nodes[call].samples <= heaviest }
    return HotPath { steps, stop }
  }

  HotPath { steps: chain, stop: :own_time }
}

// Blames this step's function, if some of its own time is below its first row on the chain.
fn recursion_of(shown: Tree, chain: [NodeId], costs: [Samples], step: Size) -> Stop? {
  function = shown.nodes[chain[step]].function
  first = chain[..step].find_where(row => shown.nodes[row].function == function) else step
  if costs[first] > shown.nodes[chain[first]].ending { :recursion(function) } else { none }
}

// This divides, since multiplying could overflow.
fn stands_out(heaviest: Samples, runner_up: Samples, caller: Samples) -> Bool {
  heaviest > caller / 2 or (heaviest >= caller.ceil_div(3) and heaviest / 2 >= runner_up)
}

// The call has more than half of its caller's time, or at least a third and twice any other call's.
spec fn is_clear_winner(shown: Tree, caller: NodeId, call: Int) -> Bool {
  calls = shown.children(caller)
  time = shown.nodes[call].samples
  calls.start <= call < calls.end
    and (every other in calls.start..calls.end { shown.nodes[other].samples <= time })
    and (2 * time > shown.nodes[caller].samples
      or (3 * time >= shown.nodes[caller].samples and every other in calls.start..calls.end {
        other == call or 2 * shown.nodes[other].samples <= time
      }))
}

spec fn is_worth_it(shown: Tree, start: NodeId, passed: [NodeId], landing: Int) -> Bool {
  10 * shown.nodes[landing].samples >= shown.nodes[start].samples
    and every step in passed { cost_of(shown, step) < shown.nodes[landing].samples }
}

// What a row's function costs by itself. Inverted, it's the row's samples that have no caller.
spec fn cost_of(shown: Tree, row: NodeId) -> Int {
  match shown.direction {
    :top_down => own_time.landed_in(shown, shown.nodes[row].function, row, row + 1)
    :inverted => shown.nodes[row].ending
  }
}
