// What merging keeps true, and the lemmas that show it.
part of merge

// **Merging loses no sample, and changes no function's own time.**
pub proof fn keeps_samples(stacks: [Stack], real: [Stack]) {
  require are_merged(stacks, real)

  claim stacks.sum(stack => stack.samples) == real.sum(stack => stack.samples)
  claim every function: Int {
    times.own_of(stacks, function) == times.own_of(real, function)
  }
}

// **No function is twice on a merged stack, and each call on it is on the real one.**
pub proof fn is_sound(frames: [FunctionId]) {
  spec kept = merged(frames)
  claim every j in 0..kept.size {
    every i in 0..j { kept[i] != kept[j] }
  }

  claim every i in 1..kept.size { has_call(frames, kept[i - 1], kept[i]) }
}

pub spec fn has_call(frames: [FunctionId], caller: FunctionId, callee: FunctionId) -> Bool {
  any at in 1..frames.size { frames[at - 1] == caller and frames[at] == callee }
}

// The call that's kept comes straight after its caller's last.
pub proof fn kept_calls_follow_callers(frames: [FunctionId]) {
  decreases frames.size

  spec kept = merged(frames)
  spec calls = kept_calls(frames)
  claim every depth in 0..kept.size { frames[calls[depth]] == kept[depth] }
  claim every depth in 1..kept.size {
    calls[depth] > 0
      and frames[calls[depth] - 1] == kept[depth - 1]
      and every later in calls[depth]..frames.size { frames[later] != kept[depth - 1] }
  }

  if frames.size > 0 { kept_calls_follow_callers(frames[..frames.size - 1]) }
}
