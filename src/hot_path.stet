// Follows the heaviest calls to a function that's worth fixing.
part proofs/hot_path

import ./own_time
import ./profile { FunctionId, Samples, Stack }
import ./tree { Direction, NodeId, Span, Tree }

// Why a path ends where it does.
pub type Stop =
  | own_time               // The function spends as much itself as in any one call.
  | recursion(FunctionId)  // This function's own time adds up over its recursion.
  | spreads                // No call stands out from the others.
  | tops_spread            // No top row does.
  | dwindles               // A call stands out, but it's small beside what the path has passed.
  | one_chain              // Inverted, the callers from here on are the same for every sample.
  | usual_chain            // They're the same for at least 95% of the samples, but not for all.

pub data HotPath { steps: List<NodeId>, stop: Stop } where steps.size > 0

pub fn HotPath.landing(self) -> NodeId { @steps[@steps.size - 1] }

// The hot path of a whole tree. An inverted tree's top rows are a ranking and not calls, so there
// the first is always followed.
pub fn from_top(shown: Tree) -> HotPath {
  spec whole = shown.stacks.sum(stack => stack.samples)

  // A top row has to stand out as a call does.
  claim if shown.direction is :inverted or stands_out_among(shown, shown.tops(), whole, 0) {
    result == find(shown, 0)
  } else {
    result.steps == [0] and result.stop is :tops_spread
  }

  // **It never leads me down to a trifle.** That's a tenth of a third of the view.
  claim if shown.direction is :top_down and result.steps.size > 1 {
    30 * shown.nodes[result.landing()].samples >= whole
  }

  runner_up = if shown.tops().end > 1 { shown.nodes[1].samples } else { 0 }
  if shown.direction is :top_down
      and not stands_out(shown.nodes[0].samples, runner_up, shown.samples()) {
    return HotPath { steps: [0], stop: :tops_spread }
  }

  find(shown, 0)
}

pub fn find(shown: Tree, start: NodeId) -> HotPath {
  // **When a recursion stops it, I land on that function.**
  claim if result.stop is :recursion(function) {
    shown.nodes[result.landing()].function == function
  }

  // From the top down, it leaves out only the rows beyond that function's last.
  claim if shown.direction is :top_down {
    whole = follow(shown, start)
    if whole.stop is :recursion(function) {
      result.stop == whole.stop
        and every row in whole.steps[result.steps.size..] { shown.nodes[row].function != function }
    } else {
      result == whole
    }
  }

  // **It passes nothing costlier than where it lands,** going by the stacks themselves.
  claim if shown.direction is :top_down {
    every row in result.steps[..result.steps.size - 1] {
      own_time.in_branch(shown.stacks, shown.nodes[row].path)
        < tree.samples_in(shown.stacks, :top_down, shown.nodes[result.landing()].path)
    }
  }

  // It keeps at least a tenth of the time that it started with.
  claim 10 * shown.nodes[result.landing()].samples >= shown.nodes[start].samples

  // **Inverted, it never goes past a row where 95% of the samples have the same callers.**
  claim if shown.direction is :inverted {
    every row in result.steps[..result.steps.size - 1] { not has_usual_chain(shown, row) }
  }

  // It ends sooner only at such a row, and there that reason comes before any other.
  claim result.steps.is_prefix_of(follow(shown, start).steps)
  claim if shown.direction is :inverted {
    if has_usual_chain(shown, result.landing()) {
      result.stop == if has_one_chain(shown, result.landing()) { :one_chain } else { :usual_chain }
    } else {
      result == follow(shown, start)
    }
  }

  // **From the top down, it never blames own code that's under a third of the row.**
  claim if shown.direction is :top_down and result.stop is :own_time {
    landing = shown.nodes[result.landing()].path
    3 * tree.samples_ending_in(shown.stacks, :top_down, landing)
      >= tree.samples_in(shown.stacks, :top_down, landing)
  }

  // It never says that a function recurses when it doesn't.
  claim if result.stop is :recursion(function) {
    any stack in shown.stacks { is_twice_on(stack, function) }
  }

  path = follow(shown, start)
  proof is_called_again(shown, path.steps, path.stop)
  proof last_is_lightest(shown, path.steps)
  prove if shown.direction is :top_down {
    every row in path.steps {
      cost_of(shown, row) == own_time.in_branch(shown.stacks, shown.nodes[row].path)
    }
  } by {
    prove every row in path.steps {
      cost_of(shown, row) == own_time.in_branch(shown.stacks, shown.nodes[row].path)
    } by {
      own_time.agrees_with_stacks(shown, row)
    }
  }

  match shown.direction {
    :top_down => end_on_recursion(shown, path)
    :inverted => end_on_usual_chain(shown, path)
  }
}

// The path may have gone on through functions whose time is really the recursion's.
fn end_on_recursion(shown: Tree, path: HotPath) -> HotPath {
  :recursion(function) = path.stop else return path
  last = path.steps.find_last_where(row => shown.nodes[row].function == function)
    else panic("the function that's blamed is on the path")
  HotPath { steps: copy path.steps[..=last], stop: path.stop }
}

// Callers that hardly spread out lead to main, which tells nobody anything.
fn end_on_usual_chain(shown: Tree, path: HotPath) -> HotPath {
  proved require shown.is_heaviest_chain(path.steps)

  claim result.steps.is_prefix_of(path.steps)
  claim every row in result.steps[..result.steps.size - 1] { not has_usual_chain(shown, row) }
  claim if has_usual_chain(shown, result.landing()) {
    result.stop == if has_one_chain(shown, result.landing()) { :one_chain } else { :usual_chain }
  } else {
    result == path
  }

  chain = shown.heaviest_chain(path.steps[0])
  alike = most_alike(shown, chain)
  proof same_start_same_rows(shown, path.steps, chain)
  for step, row in path.steps {
    proof majority_decides(shown, row, alike[step])
    samples = shown.nodes[row].samples
    strays = samples - alike[step]
    if strays <= samples / 20 {
      stop: Stop = if strays == 0 { :one_chain } else { :usual_chain }
      return HotPath { steps: copy path.steps[..=step], stop }
    }
  }

  path
}

// For each row of the chain, returns the most samples that end together there or further along it.
// A stack that has most of a row's samples can't end anywhere else.
fn most_alike(shown: Tree, chain: [NodeId]) -> List<Samples> {
  proved require shown.is_heaviest_chain(chain) and not shown.has_children(chain[chain.size - 1])

  claim result.size == chain.size
  claim every i, row in chain { counts_any_majority(shown, row, result[i]) }

  var alike: List<Samples> = List.filled(chain.size, 0), most: Samples = 0
  for step, row in reverse chain {
    invariant alike.size == chain.size and most == (alike.get(step) else 0)
    invariant every done in step..chain.size {
      counts_any_majority(shown, chain[done], alike[done])
    }

    proof majority_goes_first(shown, row, most)
    most = max(most, shown.nodes[row].ending)
    alike[step] = most
  }

  alike
}

fn follow(shown: Tree, start: NodeId) -> HotPath {
  require start < shown.nodes.size

  claim result.steps[0] == start and shown.is_heaviest_chain(result.steps)

  // It takes only a call that stands out from the others, and none is heavier.
  claim every i in 1..result.steps.size {
    is_clear_winner(shown, result.steps[i - 1], result.steps[i])
  }

  // It doesn't land on a trifle, or walk past a function that costs more by itself.
  claim is_worth_it(shown, start, result.steps[..result.steps.size - 1], result.landing())

  // It doesn't stop while it could go on.
  claim every call in 0..shown.nodes.size {
    not (is_clear_winner(shown, result.landing(), call)
      and is_worth_it(shown, start, result.steps, call))
  }

  // **The reason that it gives is true.**
  claim is_reason(shown, result.steps, result.stop)

  claim terminates

  chain = shown.heaviest_chain(start)
  costs = match shown.direction {
    :top_down => own_time.along(shown, chain)
    :inverted => chain.map(row => shown.nodes[row].ending)
  }

  least = shown.nodes[start].samples.ceil_div(10)
  var costliest: Size = 0
  prove every i, row in chain { costs[i] == cost_of(shown, row) }
  for step in 0..chain.size - 1 {
    // The path's end outweighs the costliest row that it has passed.
    invariant costliest <= step and every passed in 0..step { costs[passed] <= costs[costliest] }
    invariant step == 0 or costs[costliest] < shown.nodes[chain[step]].samples
    invariant least <= shown.nodes[chain[step]].samples
    invariant every i in 1..=step { is_clear_winner(shown, chain[i - 1], chain[i]) }

    node = shown.nodes[chain[step]]
    calls = shown.children(chain[step])
    heaviest = shown.nodes[calls.start].samples
    runner_up = if calls.start + 1 < calls.end { shown.nodes[calls.start + 1].samples } else { 0 }
    if costs[step] > costs[costliest] { costliest = step }

    stop: Stop = if heaviest <= node.ending {
      is_slight = shown.direction is :top_down and node.ending < node.samples.ceil_div(3)
      recursion_of(shown, chain, costs, step) else if is_slight { :spreads } else { :own_time }
    } else if not stands_out(heaviest, runner_up, node.samples) {
      :spreads
    } else if heaviest < least {
      :dwindles
    } else if heaviest <= costs[costliest] {
      recursion_of(shown, chain, costs, costliest) else :dwindles
    } else {
      continue
    }

    steps = copy chain[..=step]
    prove node.ending <= cost_of(shown, steps[step])
    prove costs[costliest] == cost_of(shown, steps[costliest])
    prove every call in calls.start..calls.end { shown.nodes[call].samples <= heaviest }
    prove (heaviest <= node.ending) == outweighs_calls(shown, node.ending, chain[step])
    prove stands_out(heaviest, runner_up, node.samples)
      == is_clear_winner(shown, chain[step], calls.start)
    prove if not stands_out(heaviest, runner_up, node.samples) {
      every call in calls.start..calls.end { not is_clear_winner(shown, chain[step], call) }
    }

    prove every row in steps { cost_of(shown, row) <= costs[costliest] }
    return HotPath { steps, stop }
  }

  // A function that recursed on the way here would have stopped the path before this row.
  prove every step in 0..chain.size - 1 {
    shown.direction is :inverted
      or shown.nodes[chain[step]].function != shown.nodes[chain[chain.size - 1]].function
  } by {
    if shown.direction is :top_down
        and shown.nodes[chain[step]].function == shown.nodes[chain[chain.size - 1]].function {
      first_row_costs_most(shown, chain, step, chain.size - 1)
    }
  }

  HotPath { steps: chain, stop: :own_time }
}

// Blames this step's function, if some of its own time is below its first row on the chain.
fn recursion_of(shown: Tree, chain: [NodeId], costs: [Samples], step: Size) -> Stop? {
  proved require step < chain.size == costs.size and shown.is_heaviest_chain(chain)
  proved require every i, row in chain { costs[i] == cost_of(shown, row) }

  spec blamed = shown.nodes[chain[step]].function
  claim every end in step + 1..=chain.size {
    if recurses(shown, chain[..end], blamed) {
      result == :recursion(blamed)
    } else {
      result is none
    }
  }

  function = shown.nodes[chain[step]].function
  first = chain[..step].find_where(row => shown.nodes[row].function == function) else step
  if costs[first] > shown.nodes[chain[first]].ending { :recursion(function) } else { none }
}

// This divides, since multiplying could overflow.
fn stands_out(heaviest: Samples, runner_up: Samples, caller: Samples) -> Bool {
  heaviest > caller / 2 or (heaviest >= caller.ceil_div(3) and heaviest / 2 >= runner_up)
}

spec fn is_clear_winner(shown: Tree, caller: NodeId, call: Int) -> Bool {
  stands_out_among(shown, shown.children(caller), shown.nodes[caller].samples, call)
}

// The call has more than half of the whole, or at least a third and twice any other call's time.
spec fn stands_out_among(shown: Tree, calls: Span, whole: Int, call: Int) -> Bool {
  time = shown.nodes[call].samples
  calls.start <= call < calls.end
    and (every other in calls.start..calls.end { shown.nodes[other].samples <= time })
    and (2 * time > whole
      or (3 * time >= whole and every other in calls.start..calls.end {
        other == call or 2 * shown.nodes[other].samples <= time
      }))
}

spec fn is_worth_it(shown: Tree, start: NodeId, passed: [NodeId], landing: Int) -> Bool {
  10 * shown.nodes[landing].samples >= shown.nodes[start].samples
    and every step in passed { cost_of(shown, step) < shown.nodes[landing].samples }
}

// Of several reasons to stop, it gives the first of these: the last row's own time, the time
// spreading out, the tenth, and the costliest function passed. From the top down, own time that's
// under a third of the row counts as spreading out, unless its function recurses.
spec fn is_reason(shown: Tree, steps: [NodeId], stop: Stop) -> Bool {
  landing = steps[steps.size - 1]
  calls = shown.children(landing)
  if outweighs_calls(shown, shown.nodes[landing].ending, landing) {
    node = shown.nodes[landing]
    is_blamed = shown.direction is :inverted or 3 * node.ending >= node.samples
    blames(shown, steps, landing, stop, if is_blamed { :own_time } else { :spreads })
  } else if every call in calls.start..calls.end { not is_clear_winner(shown, landing, call) } {
    stop is :spreads
  } else if 10 * shown.nodes[calls.start].samples < shown.nodes[steps[0]].samples {
    stop is :dwindles
  } else {
    any costliest in steps {
      (every row in steps { cost_of(shown, row) <= cost_of(shown, costliest) })
        and outweighs_calls(shown, cost_of(shown, costliest), landing)
        and blames(shown, steps, costliest, stop, :dwindles)
    }
  }
}

// Whether none of the row's calls has more samples than this.
spec fn outweighs_calls(shown: Tree, cost: Int, row: NodeId) -> Bool {
  calls = shown.children(row)
  every call in calls.start..calls.end { shown.nodes[call].samples <= cost }
}

// The stop names this row's function if that recurses, and otherwise is the plain one.
spec fn blames(shown: Tree, steps: [NodeId], row: NodeId, stop: Stop, plain: Stop) -> Bool {
  function = shown.nodes[row].function
  if recurses(shown, steps, function) { stop == :recursion(function) } else { stop == plain }
}

// Whether some of the function's own time is below its first row on the path.
spec fn recurses(shown: Tree, steps: [NodeId], function: FunctionId) -> Bool {
  steps.find_where(row => shown.nodes[row].function == function) is some(first)
    and cost_of(shown, steps[first]) > shown.nodes[steps[first]].ending
}

// Whether at least 95% of the row's samples have the same stack.
spec fn has_usual_chain(shown: Tree, row: NodeId) -> Bool {
  path = shown.nodes[row].path
  any stack in shown.stacks {
    shown.direction.is_in(stack, path)
      and 100 * samples_like(shown, stack)
        >= 95 * tree.samples_in(shown.stacks, shown.direction, path)
  }
}

// Some stack of the row has just this many samples, and none with over half of the row has more.
spec fn counts_any_majority(shown: Tree, row: NodeId, alike: Int) -> Bool {
  node = shown.nodes[row]
  (any stack in shown.stacks {
    shown.direction.is_in(stack, node.path) and samples_like(shown, stack) == alike
  })
    and every stack in shown.stacks {
      if shown.direction.is_in(stack, node.path) and 2 * samples_like(shown, stack) > node.samples {
        samples_like(shown, stack) <= alike
      }
    }
}

// The samples of all the stacks that have just the same functions as this one.
spec fn samples_like(shown: Tree, stack: Stack) -> Int {
  tree.samples_ending_in(shown.stacks, shown.direction, shown.direction.in_order(stack))
}

// Whether all of the row's samples have the same stack.
spec fn has_one_chain(shown: Tree, row: NodeId) -> Bool {
  path = shown.nodes[row].path
  every one in shown.stacks {
    every other in shown.stacks {
      if shown.direction.is_in(one, path) and shown.direction.is_in(other, path) {
        shown.direction.in_order(one) == shown.direction.in_order(other)
      }
    }
  }
}

spec fn is_twice_on(stack: Stack, function: FunctionId) -> Bool {
  any later in 0..stack.frames.size {
    stack.frames[later] == function
      and any earlier in 0..later { stack.frames[earlier] == function }
  }
}

// What a row's function costs by itself. Inverted, it's the row's samples that have no caller.
spec fn cost_of(shown: Tree, row: NodeId) -> Int {
  match shown.direction {
    :top_down => own_time.landed_in(shown, shown.nodes[row].function, row, row + 1)
    :inverted => shown.nodes[row].ending
  }
}
