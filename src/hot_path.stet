// Follows the heaviest calls to a function that's worth fixing.
import ./own_time
import ./profile { Samples }
import ./tree { NodeId, Tree }

// Why a path ends where it does.
pub type Stop =
  | own_time   // The function spends as much itself as in any one call.
  | spreads    // No call stands out from the others.
  | dwindles   // A call stands out, but it's small beside what the path has passed.
  | one_chain  // In an inverted tree, the callers from here on are the same for every sample.

pub data HotPath { steps: List<NodeId>, stop: Stop } where steps.size > 0

pub fn HotPath.landing(self) -> NodeId { @steps[@steps.size - 1] }

pub fn find(shown: Tree, start: NodeId) -> HotPath {
  claim if shown.direction is :top_down { result == follow(shown, start) }

  path = follow(shown, start)
  if shown.direction is :top_down or shown.has_children(path.landing()) { return path }

  // Callers that never spread out lead to main, which tells nobody anything. So this goes back to
  // the last one that was chosen over others.
  samples = shown.nodes[path.landing()].samples
  passed = path.steps.count(step => shown.nodes[step].samples > samples)
  HotPath { steps: copy path.steps[..=passed], stop: :one_chain }
}

fn follow(shown: Tree, start: NodeId) -> HotPath {
  require start < shown.nodes.size

  claim result.steps[0] == start

  // It takes only a call that stands out from the others, and none is heavier.
  claim every i in 1..result.steps.size {
    is_clear_winner(shown, result.steps[i - 1], result.steps[i])
  }

  // It doesn't land on a trifle, or walk past a function that costs more by itself.
  claim is_worth_it(shown, start, result.steps[..result.steps.size - 1], result.landing())

  // It doesn't stop while it could go on.
  claim every call in 0..shown.nodes.size {
    not (is_clear_winner(shown, result.landing(), call)
      and is_worth_it(shown, start, result.steps, call))
  }

  claim terminates

  var steps: List<NodeId> = [start], at = start
  var most_own: Samples = 0
  least = shown.nodes[start].samples.ceil_div(10)
  loop {
    invariant steps.size > 0 and steps[0] == start and steps[steps.size - 1] == at

    // The path's end outweighs `most_own`, which is the largest own time that it has passed.
    invariant steps.size == 1 or most_own < shown.nodes[at].samples
    invariant every i in 0..steps.size - 1 { shown.nodes[steps[i]].ending <= most_own }
    invariant most_own == 0 or any step in steps { shown.nodes[step].ending == most_own }

    node = shown.nodes[at]
    calls = shown.children(at)
    if calls.start == calls.end { return HotPath { steps, stop: :own_time } }

    heaviest = shown.nodes[calls.start].samples
    runner_up = if calls.start + 1 < calls.end { shown.nodes[calls.start + 1].samples } else { 0 }
    most_own = max(most_own, node.ending)
    if heaviest <= node.ending { return HotPath { steps, stop: :own_time } }
    if not stands_out(heaviest, runner_up, node.samples) {
      return HotPath { steps, stop: :spreads }
    }

    if heaviest < least or heaviest <= most_own { return HotPath { steps, stop: :dwindles } }

    prove is_clear_winner(shown, at, calls.start)
    at = calls.start
    steps.push(at)
  }
}

// This divides, since multiplying could overflow.
fn stands_out(heaviest: Samples, runner_up: Samples, caller: Samples) -> Bool {
  heaviest > caller / 2 or (heaviest >= caller.ceil_div(3) and heaviest / 2 >= runner_up)
}

// The call has more than half of its caller's time, or at least a third and twice any other call's.
spec fn is_clear_winner(shown: Tree, caller: NodeId, call: Int) -> Bool {
  calls = shown.children(caller)
  time = shown.nodes[call].samples
  calls.start <= call < calls.end
    and (every other in calls.start..calls.end { shown.nodes[other].samples <= time })
    and (2 * time > shown.nodes[caller].samples
      or (3 * time >= shown.nodes[caller].samples and every other in calls.start..calls.end {
        other == call or 2 * shown.nodes[other].samples <= time
      }))
}

spec fn is_worth_it(shown: Tree, start: NodeId, passed: [NodeId], landing: Int) -> Bool {
  10 * shown.nodes[landing].samples >= shown.nodes[start].samples
    and every step in passed { cost_of(shown, step) < shown.nodes[landing].samples }
}

// What a row's function costs by itself. Inverted, it's the row's samples that have no caller.
spec fn cost_of(shown: Tree, row: NodeId) -> Int {
  match shown.direction {
    :top_down => own_time.landed_in(shown, shown.nodes[row].function, row, row + 1)
    :inverted => shown.nodes[row].ending
  }
}
