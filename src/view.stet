// A set of samples, with its tree and its functions' times.
import ./outline { Outline }
import ./profile { FunctionId, Samples, Stack }
import ./times { Time }
import ./tree { Direction, Tree }

pub type View {
  pub readonly samples: Samples,
  pub readonly times: Frozen<List<Time>>,
  pub outline: Outline,
}

// There has to be at least one stack.
pub fn View.new(take stacks: List<Stack>, function_count: Size, direction: Direction) -> View {
  View {
    samples: profile.count_samples(stacks),
    times: Frozen.of(times.measure(stacks, function_count)),
    outline: Outline.new(Tree.new(stacks, direction)),
  }
}

pub fn View.selected_function(self) -> FunctionId { @outline.selected_node().function }
