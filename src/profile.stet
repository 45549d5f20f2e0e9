// A profile in the folded format, where a line such as `main;parse;read 12` says that 12 samples
// landed in read, which parse called, which main called.

// A position in `Profile.names`.
pub type FunctionId = u32

pub type Samples = Int where it >= 0

// `frames` runs from the outermost caller to the function where the samples landed.
pub data Stack { frames: Frozen<List<FunctionId>>, samples: Samples }
  where frames.size > 0 and samples > 0

pub fn count_samples(stacks: [Stack]) -> Samples { stacks.sum(stack => stack.samples) }

pub type Profile {
  pub readonly names: List<Text> = [],
  pub readonly stacks: List<Stack> = [],
  pub readonly samples: Samples = 0,
  // The keys are bytes, so names that differ only where they aren't UTF-8 stay apart.
  ids: Map<List<u8>, FunctionId> = Map(),
}
  // The total is that of the stacks, so no sum of some of them can overflow.
  claim @samples == @stacks.sum(stack => stack.samples)

pub table Problem  | message: LogLine {
  no_count         | "expected function names and then a count, as in main;parse;read 12"
  bad_count        | "the count at the end isn't a whole number of 0 or more"
  too_many_samples | "the counts add up to more than 9,223,372,036,854,775,807"
}

pub data BadLine { number: Int, problem: Problem }

pub fn Profile.new() -> Profile { Profile {} }

pub fn parse(text: [u8]) -> Profile {
  var profile = Profile.new(), number = 0
  for line in text.split('\n') {
    number += 1
    profile.add_line(line) catch problem { fail BadLine { number, problem } }
  }

  profile
}

// A name may have spaces in it, so the count is whatever follows the last one.
pub fn Profile.add_line(edit self, line: [u8]) {
  content = line.trim_end()
  if content.is_empty() { return }

  gap = content.find_last_where(byte => byte is ' ' | '\t') else fail Problem.no_count
  digits = content[gap + 1..]
  if not digits.all(byte => byte.is_digit()) { fail Problem.bad_count }
  samples = digits.parse_digits(10) else fail Problem.too_many_samples
  total = @samples.checked_add(samples) else fail Problem.too_many_samples
  if samples == 0 { return }

  var frames = List<FunctionId>()
  for name in content[..gap].split(';') { frames.push(@id_of(name.trim())) }
  @stacks.push(Stack { frames: Frozen.of(frames), samples })
  @samples = total
}

fn Profile.id_of(edit self, name: [u8]) -> FunctionId {
  if @ids.get(name) is some(known) { return known }

  id = FunctionId(@names.size)
  @ids[copy name] = id
  @names.push(if name.is_empty() { "(unnamed)" } else { name.utf8_lossy() })
  id
}
