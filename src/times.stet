// The time of each function, wherever it's called from.
import ./profile { Samples, Stack }

pub data Time {
  // The samples that landed in the function.
  own: Samples = 0,
  // The samples that landed in it or in anything that it called.
  total: Samples = 0,
}

// Returns a Time for each FunctionId below `function_count`.
pub fn measure(stacks: [Stack], function_count: Size) -> List<Time> {
  claim result.size == function_count

  // **No sample is counted twice.** A stack counts once, however often the function is on it.
  claim every function in 0..function_count { result[function].total == total_of(stacks, function) }
  claim every function in 0..function_count { result[function].own == own_of(stacks, function) }

  // However a function recurses, it never seems to take more time than there was.
  claim every time in result { time.own <= time.total <= stacks.sum(stack => stack.samples) }

  var times = List.filled(function_count, Time {})

  // For each function, how many stacks had been started when it was last counted.
  var counted_at = List.filled(function_count, 0)
  for at, stack in stacks {
    // The times so far are right for the stacks that are done.
    invariant every id in 0..function_count {
      times[id].total == total_of(stacks[..at], id)
        and times[id].own == own_of(stacks[..at], id)
        and times[id].own <= times[id].total <= stacks[..at].sum(done => done.samples)
        and counted_at[id] <= at
    }

    spec before = times
    for depth, function in stack.frames.value {
      invariant every id in 0..function_count {
        counted_at[id] <= at + 1
          and (counted_at[id] > at) == is_among(stack.frames.value[..depth], id)
          and times[id].total
            == before[id].total + if counted_at[id] > at { stack.samples } else { 0 }
          and times[id].own == before[id].own
      }

      if counted_at[function] <= at {
        counted_at[function] = at + 1
        times[function].total += stack.samples
      }
    }

    times[stack.frames[stack.frames.size - 1]].own += stack.samples
  }

  times
}

pub spec fn are_times_of(times: [Time], stacks: [Stack]) -> Bool {
  every function, time in times {
    time.total == total_of(stacks, function) and time.own == own_of(stacks, function)
  }
}

pub spec fn total_of(stacks: [Stack], function: Int) -> Int {
  stacks.sum(stack => if is_among(stack.frames.value, function) { stack.samples } else { 0 })
}

pub spec fn own_of(stacks: [Stack], function: Int) -> Int {
  stacks.sum(stack => if stack.frames[stack.frames.size - 1] == function {
    stack.samples
  } else {
    0
  })
}

spec fn is_among(frames: [profile.FunctionId], function: Int) -> Bool {
  any frame in frames { frame == function }
}
