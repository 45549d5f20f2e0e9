// Merges the recursion out of stacks, so that no function is on one twice.
part proofs/merge

import ./profile { FunctionId, Stack }
import ./route { Router }
import ./times
import ./tree { NodeId, Tree }

// What a merged tree was made from.
pub data Merged {
  stacks: List<Stack>,
  // For each row that calls were merged into, the most calls that one sample has in it.
  most_calls: Map<NodeId, Size>,
}

// A stack is read from its outermost caller. On reaching a function that's already in the merged
// stack, it goes back to that earlier call, and drops everything after it.
pub spec fn merged(frames: [FunctionId]) -> [FunctionId] {
  claim result.size <= frames.size and if result.size == frames.size { result == frames }
  claim result.first() == frames.first() and result.last() == frames.last()
  claim every j in 0..result.size {
    every i in 0..j { result[i] != result[j] }
  }

  function = frames.last() else return []
  before = merged(frames[..frames.size - 1])
  match before.find(function) {
    some(earlier) => before[..=earlier]
    none => before + [function]
  }
}

// For each function of the merged stack, where the call that it kept is in the real one.
pub spec fn kept_calls(frames: [FunctionId]) -> [Int] {
  claim result.size == merged(frames).size and every at in result { 0 <= at < frames.size }
  claim if frames.size > 0 { result[0] == 0 }

  function = frames.last() else return []
  before = kept_calls(frames[..frames.size - 1])
  match merged(frames[..frames.size - 1]).find(function) {
    some(earlier) => before[..=earlier]
    none => before + [frames.size - 1]
  }
}

// Each stack has been merged, and has kept its place and its samples.
pub spec fn are_merged(stacks: [Stack], real: [Stack]) -> Bool {
  stacks.size == real.size and every at, stack in stacks {
    stack.samples == real[at].samples and stack.frames.value == merged(real[at].frames.value)
  }
}

pub fn stacks(real: [Stack], function_count: Size) -> List<Stack> {
  claim are_merged(result, real)

  // Where each function was last put in `frames`. It may have been dropped since.
  var depths: List<Size> = List.filled(function_count, 0)
  var done = List<Stack>(), frames = List<FunctionId>()
  for stack in real {
    frames.clear()
    for position, function in stack.frames.value {
      invariant frames == merged(stack.frames.value[..position])
      invariant every depth, kept in frames { kept < depths.size and depths[kept] == depth }

      if frames.get(depths[function]) == function {
        frames.truncate(depths[function] + 1)
      } else {
        depths[function] = frames.size
        frames.push(function)
      }
    }

    // A stack with no recursion shares its frames.
    is_same = frames.size == stack.frames.size
    done.push(if is_same { stack } else { Stack { ..stack, frames: Frozen.of(copy frames) } })
  }

  done
}

// Returns where the call is that merging keeps under this caller. Any made before the caller's last
// call were dropped on going back to it.
pub fn call_kept_under(real: Stack, caller: FunctionId) -> Size {
  claim every depth in 1..merged(real.frames.value).size {
    if merged(real.frames.value)[depth - 1] == caller {
      result == kept_calls(real.frames.value)[depth]
    }
  }

  proof kept_calls_follow_callers(real.frames.value)
  last = real.frames.value.find_last_where(function => function == caller)
    else panic("the caller is on the stack")
  last + 1
}

// Works out `Merged.most_calls` for the tree of these merged stacks.
pub fn most_calls(shown: Tree, stacks: [Stack], real: [Stack]) -> Map<NodeId, Size> {
  router = Router.new(shown)
  var most = Map<NodeId, Size>()
  for at, stack in stacks {
    if stack.frames.size == real[at].frames.size { continue }

    var calls = count_calls(stack, real[at])
    if shown.direction is :inverted { calls.reverse() }
    router.follow(shown, stack, (row, depth) => {
      if calls[depth] > 1 and calls[depth] > (most.get(row) else 1) { most[row] = calls[depth] }
    })
  }

  most
}

// For each function of a merged stack, counts its real calls from the kept one on. Those all come
// after its caller's last call, so this works from the end.
fn count_calls(stack: Stack, real: Stack) -> List<Size> {
  var calls: List<Size> = List.filled(stack.frames.size, 0), depth = stack.frames.size - 1
  for function in reverse real.frames.value {
    if depth > 0 and function == stack.frames[depth - 1] { depth -= 1 }
    if function == stack.frames[depth] { calls[depth] += 1 }
  }

  calls
}
