// Follows the heaviest calls to a function that's worth fixing.
part proofs/hot_path

import ./own_time
import ./profile { FunctionId, Samples, Stack }
import ./tree { Direction, Node, NodeId, Span, Tree }

// Each of these shares is one in so many. The claims spell out their own numbers, so that a slip
// here can't change them too.

// A call that has twice any other's time stands out, if it has this share of its caller's.
const standing_out_share = 3

// The path keeps at least this share of the time that it started with.
const kept_share = 10

// From the top down, own code is blamed only if it has this share of its row.
const blamed_share = 3

// Inverted, a row has a usual chain of callers if at most this share differs, so 95% don't.
const stray_share = 20

// Why a path ends where it does.
pub type Stop =
  | own_time               // The function spends as much itself as in any one call.
  | recursion(FunctionId)  // This function's own time adds up over its recursion.
  | spreads                // No call stands out from the others.
  | tops_spread            // No top row does.
  | dwindles               // A call stands out, but it's small beside what the path has passed.
  | one_chain              // Inverted, the callers from here on are the same for every sample.
  | usual_chain            // They're the same for at least 95% of the samples, but not for all.

pub data HotPath { steps: List<NodeId>, stop: Stop } where steps.size > 0

pub fn HotPath.landing(self) -> NodeId { @steps[@steps.size - 1] }

// The hot path of a whole tree. An inverted tree's top rows are a ranking and not calls, so there
// the first is always followed.
pub fn from_top(shown: Tree) -> HotPath {
  spec whole = shown.stacks.sum(stack => stack.samples)

  // A top row has to stand out as a call does.
  claim if shown.direction is :inverted or stands_out_among(shown, shown.tops(), whole, 0) {
    result == find(shown, 0)
  } else {
    result.steps == [0] and result.stop is :tops_spread
  }

  // **It never leads me down to a trifle.** That's a tenth of a third of the view.
  claim if shown.direction is :top_down and result.steps.size > 1 {
    30 * shown.nodes[result.landing()].samples >= whole
  }

  if shown.direction is :top_down and not first_stands_out(shown, shown.tops(), shown.samples()) {
    return HotPath { steps: [0], stop: :tops_spread }
  }

  find(shown, 0)
}

pub fn find(shown: Tree, start: NodeId) -> HotPath {
  // **When a recursion stops it, I land on that function.**
  claim if result.stop is :recursion(function) {
    shown.nodes[result.landing()].function == function
  }

  // From the top down, it leaves out only the rows beyond that function's last.
  claim if shown.direction is :top_down {
    whole = follow(shown, start)
    if whole.stop is :recursion(function) {
      result.stop == whole.stop
        and every row in whole.steps[result.steps.size..] { shown.nodes[row].function != function }
    } else {
      result == whole
    }
  }

  // **It passes nothing costlier than where it lands,** going by the stacks themselves.
  claim if shown.direction is :top_down {
    every row in result.steps[..result.steps.size - 1] {
      own_time.in_branch(shown.stacks, shown.nodes[row].path)
        < tree.samples_in(shown.stacks, :top_down, shown.nodes[result.landing()].path)
    }
  }

  // It keeps at least a tenth of the time that it started with.
  claim 10 * shown.nodes[result.landing()].samples >= shown.nodes[start].samples

  // **Inverted, it never goes past a row where 95% of the samples have the same callers.**
  claim if shown.direction is :inverted {
    every row in result.steps[..result.steps.size - 1] { not has_usual_chain(shown, row) }
  }

  // It ends sooner only at such a row, and there that reason comes before any other.
  claim result.steps.is_prefix_of(follow(shown, start).steps)
  claim if shown.direction is :inverted {
    if has_usual_chain(shown, result.landing()) {
      result.stop == if has_one_chain(shown, result.landing()) { :one_chain } else { :usual_chain }
    } else {
      result == follow(shown, start)
    }
  }

  // **From the top down, it never blames own code that's under a third of the row.**
  claim if shown.direction is :top_down and result.stop is :own_time {
    landing = shown.nodes[result.landing()].path
    3 * tree.samples_ending_in(shown.stacks, :top_down, landing)
      >= tree.samples_in(shown.stacks, :top_down, landing)
  }

  // It never says that a function recurses when it doesn't.
  claim if result.stop is :recursion(function) {
    any stack in shown.stacks { is_twice_on(stack, function) }
  }

  path = follow(shown, start)
  proof is_called_again(shown, path.steps, path.stop)
  proof last_is_lightest(shown, path.steps)
  prove if shown.direction is :top_down {
    every row in path.steps {
      cost_of(shown, row) == own_time.in_branch(shown.stacks, shown.nodes[row].path)
    }
  } by {
    prove every row in path.steps {
      cost_of(shown, row) == own_time.in_branch(shown.stacks, shown.nodes[row].path)
    } by {
      own_time.agrees_with_stacks(shown, row)
    }
  }

  match shown.direction {
    :top_down => end_on_recursion(shown, path)
    :inverted => end_on_usual_chain(shown, path)
  }
}

// The path may have gone on through functions whose time is really the recursion's.
fn end_on_recursion(shown: Tree, path: HotPath) -> HotPath {
  :recursion(function) = path.stop else return path
  last = path.steps.find_last_where(row => shown.nodes[row].function == function)
    else panic("the function that's blamed is on the path")
  HotPath { steps: copy path.steps[..=last], stop: path.stop }
}

// Callers that hardly spread out lead to main, which tells nobody anything.
fn end_on_usual_chain(shown: Tree, path: HotPath) -> HotPath {
  proved require shown.is_heaviest_chain(path.steps)

  claim result.steps.is_prefix_of(path.steps)
  claim every row in result.steps[..result.steps.size - 1] { not has_usual_chain(shown, row) }
  claim if has_usual_chain(shown, result.landing()) {
    result.stop == if has_one_chain(shown, result.landing()) { :one_chain } else { :usual_chain }
  } else {
    result == path
  }

  chain = shown.heaviest_chain(path.steps[0])
  alike = most_alike(shown, chain)
  proof same_start_same_rows(shown, path.steps, chain)
  for step, row in path.steps {
    proof majority_decides(shown, row, alike[step])
    samples = shown.nodes[row].samples
    strays = samples - alike[step]
    if strays <= samples / stray_share {
      stop: Stop = if strays == 0 { :one_chain } else { :usual_chain }
      return HotPath { steps: copy path.steps[..=step], stop }
    }
  }

  path
}

// For each row of the chain, returns the most samples that end together there or further along it.
// A stack that has most of a row's samples can't end anywhere else.
fn most_alike(shown: Tree, chain: [NodeId]) -> List<Samples> {
  proved require shown.is_heaviest_chain(chain) and not shown.has_children(chain[chain.size - 1])

  claim result.size == chain.size
  claim every i, row in chain { counts_any_majority(shown, row, result[i]) }

  var alike: List<Samples> = List.filled(chain.size, 0), most: Samples = 0
  for step, row in reverse chain {
    invariant alike.size == chain.size and most == (alike.get(step) else 0)
    invariant every done in step..chain.size {
      counts_any_majority(shown, chain[done], alike[done])
    }

    proof majority_goes_first(shown, row, most)
    most = max(most, shown.nodes[row].ending)
    alike[step] = most
  }

  alike
}

// Goes down the heaviest calls for as long as each is worth taking.
fn follow(shown: Tree, start: NodeId) -> HotPath {
  require start < shown.nodes.size

  claim result.steps[0] == start and shown.is_heaviest_chain(result.steps)

  // It takes only a call that stands out from the others, and none is heavier.
  claim every i in 1..result.steps.size {
    is_clear_winner(shown, result.steps[i - 1], result.steps[i])
  }

  // It doesn't land on a trifle, or walk past a function that costs more by itself.
  claim is_worth_it(shown, start, result.steps[..result.steps.size - 1], result.landing())

  // It doesn't stop while it could go on.
  claim every call in 0..shown.nodes.size {
    not (is_clear_winner(shown, result.landing(), call)
      and is_worth_it(shown, start, result.steps, call))
  }

  // **The reason that it gives is true.**
  claim is_reason(shown, result.steps, result.stop)

  claim terminates

  chain = shown.heaviest_chain(start)
  costs = costs_along(shown, chain)

  // These are positions in the chain: its last row so far, and the costliest up to there.
  var last: Size = 0, costliest: Size = 0
  while is_worth_going_on(shown, start, chain[last], costs[costliest]) {
    invariant costliest <= last < chain.size
    invariant every step in 0..=last { costs[step] <= costs[costliest] }
    invariant every step in 0..last { costs[step] < shown.nodes[chain[last]].samples }
    invariant every step in 1..=last { is_clear_winner(shown, chain[step - 1], chain[step]) }
    decreases chain.size - last

    last += 1
    if costs[last] > costs[costliest] { costliest = last }
  }

  steps = copy chain[..=last]
  HotPath { steps, stop: reason_to_stop(shown, steps, costs[..=last], costliest) }
}

// What each row's function costs by itself.
fn costs_along(shown: Tree, chain: [NodeId]) -> List<Samples> {
  proved require shown.is_heaviest_chain(chain) and not shown.has_children(chain[chain.size - 1])

  claim are_costs_of(result, shown, chain)

  match shown.direction {
    :top_down => own_time.along(shown, chain)
    :inverted => chain.map(row => shown.nodes[row].ending)
  }
}

// **The rule for a step.** The row's heaviest call has to stand out, not be a trifle, and outweigh
// what any function on the way has cost by itself.
fn is_worth_going_on(shown: Tree, start: NodeId, row: NodeId, greatest_cost: Samples) -> Bool {
  calls = shown.children(row)
  shown.has_children(row)
    and first_stands_out(shown, calls, shown.nodes[row].samples)
    and not is_trifle(shown, start, calls.start)
    and shown.nodes[calls.start].samples > greatest_cost
}

// Whether the heaviest of these siblings stands out from the others, given the samples that they're
// part of. This divides, since multiplying could overflow.
fn first_stands_out(shown: Tree, siblings: Span, whole: Samples) -> Bool {
  heaviest = shown.nodes[siblings.start].samples
  runner_up = if siblings.start + 1 < siblings.end {
    shown.nodes[siblings.start + 1].samples
  } else {
    0
  }

  heaviest > whole / 2
    or (heaviest >= whole.ceil_div(standing_out_share) and heaviest / 2 >= runner_up)
}

fn is_trifle(shown: Tree, start: NodeId, row: NodeId) -> Bool {
  shown.nodes[row].samples < shown.nodes[start].samples.ceil_div(kept_share)
}

// **The reason for a stop** is the first of these that applies. `costliest` is one of the steps.
fn reason_to_stop(shown: Tree, steps: [NodeId], costs: [Samples], costliest: Size) -> Stop {
  proved require shown.is_heaviest_chain(steps) and are_costs_of(costs, shown, steps)
  proved require costliest < steps.size and every cost in costs { cost <= costs[costliest] }
  proved require not is_worth_going_on(shown, steps[0], steps[steps.size - 1], costs[costliest])

  claim is_reason(shown, steps, result)

  last = steps.size - 1
  (node, calls) = (shown.nodes[steps[last]], shown.children(steps[last]))
  if not shown.has_children(steps[last]) or shown.nodes[calls.start].samples <= node.ending {
    recursion_of(shown, steps, costs, last)
      else if may_blame_own_code(shown, node) { :own_time } else { :spreads }
  } else if not first_stands_out(shown, calls, node.samples) {
    :spreads
  } else if is_trifle(shown, steps[0], calls.start) {
    :dwindles
  } else {
    prove is_clear_winner(shown, steps[last], calls.start)
    prove every row in steps { cost_of(shown, row) <= cost_of(shown, steps[costliest]) }
    prove outweighs_calls(shown, cost_of(shown, steps[costliest]), steps[last])
    recursion_of(shown, steps, costs, costliest) else :dwindles
  }
}

fn may_blame_own_code(shown: Tree, node: Node) -> Bool {
  shown.direction is :inverted or node.ending >= node.samples.ceil_div(blamed_share)
}

// Blames this step's function, if some of its own time is below its first row on the path.
fn recursion_of(shown: Tree, steps: [NodeId], costs: [Samples], step: Size) -> Stop? {
  proved require step < steps.size
    and shown.is_heaviest_chain(steps)
    and are_costs_of(costs, shown, steps)

  spec blamed = shown.nodes[steps[step]].function
  claim if recurses(shown, steps, blamed) { result == :recursion(blamed) } else { result is none }

  function = shown.nodes[steps[step]].function
  first = steps[..step].find_where(row => shown.nodes[row].function == function) else step
  if costs[first] > shown.nodes[steps[first]].ending { :recursion(function) } else { none }
}

spec fn is_clear_winner(shown: Tree, caller: NodeId, call: Int) -> Bool {
  stands_out_among(shown, shown.children(caller), shown.nodes[caller].samples, call)
}

// The call has more than half of the whole, or at least a third and twice any other call's time.
spec fn stands_out_among(shown: Tree, calls: Span, whole: Int, call: Int) -> Bool {
  time = shown.nodes[call].samples
  calls.start <= call < calls.end
    and (every other in calls.start..calls.end { shown.nodes[other].samples <= time })
    and (2 * time > whole
      or (3 * time >= whole and every other in calls.start..calls.end {
        other == call or 2 * shown.nodes[other].samples <= time
      }))
}

spec fn is_worth_it(shown: Tree, start: NodeId, passed: [NodeId], landing: Int) -> Bool {
  10 * shown.nodes[landing].samples >= shown.nodes[start].samples
    and every step in passed { cost_of(shown, step) < shown.nodes[landing].samples }
}

// Of several reasons to stop, it gives the first of these: the last row's own time, the time
// spreading out, the tenth, and the costliest function passed. From the top down, own time that's
// under a third of the row counts as spreading out, unless its function recurses.
spec fn is_reason(shown: Tree, steps: [NodeId], stop: Stop) -> Bool {
  landing = steps[steps.size - 1]
  calls = shown.children(landing)
  if outweighs_calls(shown, shown.nodes[landing].ending, landing) {
    node = shown.nodes[landing]
    is_blamed = shown.direction is :inverted or 3 * node.ending >= node.samples
    blames(shown, steps, landing, stop, if is_blamed { :own_time } else { :spreads })
  } else if every call in calls.start..calls.end { not is_clear_winner(shown, landing, call) } {
    stop is :spreads
  } else if 10 * shown.nodes[calls.start].samples < shown.nodes[steps[0]].samples {
    stop is :dwindles
  } else {
    any costliest in steps {
      (every row in steps { cost_of(shown, row) <= cost_of(shown, costliest) })
        and outweighs_calls(shown, cost_of(shown, costliest), landing)
        and blames(shown, steps, costliest, stop, :dwindles)
    }
  }
}

// Whether none of the row's calls has more samples than this.
spec fn outweighs_calls(shown: Tree, cost: Int, row: NodeId) -> Bool {
  calls = shown.children(row)
  every call in calls.start..calls.end { shown.nodes[call].samples <= cost }
}

// The stop names this row's function if that recurses, and otherwise is the plain one.
spec fn blames(shown: Tree, steps: [NodeId], row: NodeId, stop: Stop, plain: Stop) -> Bool {
  function = shown.nodes[row].function
  if recurses(shown, steps, function) { stop == :recursion(function) } else { stop == plain }
}

// Whether some of the function's own time is below its first row on the path.
spec fn recurses(shown: Tree, steps: [NodeId], function: FunctionId) -> Bool {
  steps.find_where(row => shown.nodes[row].function == function) is some(first)
    and cost_of(shown, steps[first]) > shown.nodes[steps[first]].ending
}

// Whether at least 95% of the row's samples have the same stack.
spec fn has_usual_chain(shown: Tree, row: NodeId) -> Bool {
  path = shown.nodes[row].path
  any stack in shown.stacks {
    shown.direction.is_in(stack, path)
      and 100 * samples_like(shown, stack)
        >= 95 * tree.samples_in(shown.stacks, shown.direction, path)
  }
}

// Some stack of the row has just this many samples, and none with over half of the row has more.
spec fn counts_any_majority(shown: Tree, row: NodeId, alike: Int) -> Bool {
  node = shown.nodes[row]
  (any stack in shown.stacks {
    shown.direction.is_in(stack, node.path) and samples_like(shown, stack) == alike
  })
    and every stack in shown.stacks {
      if shown.direction.is_in(stack, node.path) and 2 * samples_like(shown, stack) > node.samples {
        samples_like(shown, stack) <= alike
      }
    }
}

// The samples of all the stacks that have just the same functions as this one.
spec fn samples_like(shown: Tree, stack: Stack) -> Int {
  tree.samples_ending_in(shown.stacks, shown.direction, shown.direction.in_order(stack))
}

// Whether all of the row's samples have the same stack.
spec fn has_one_chain(shown: Tree, row: NodeId) -> Bool {
  path = shown.nodes[row].path
  every one in shown.stacks {
    every other in shown.stacks {
      if shown.direction.is_in(one, path) and shown.direction.is_in(other, path) {
        shown.direction.in_order(one) == shown.direction.in_order(other)
      }
    }
  }
}

spec fn is_twice_on(stack: Stack, function: FunctionId) -> Bool {
  any later in 0..stack.frames.size {
    stack.frames[later] == function
      and any earlier in 0..later { stack.frames[earlier] == function }
  }
}

// What a row's function costs by itself. Inverted, it's the row's samples that have no caller.
spec fn cost_of(shown: Tree, row: NodeId) -> Int {
  match shown.direction {
    :top_down => own_time.landed_in(shown, shown.nodes[row].function, row, row + 1)
    :inverted => shown.nodes[row].ending
  }
}

spec fn are_costs_of(costs: [Samples], shown: Tree, rows: [NodeId]) -> Bool {
  costs.size == rows.size and every i, row in rows { costs[i] == cost_of(shown, row) }
}
