// A profile in the folded format, where a line such as `main;parse;read 12` says that 12 samples
// landed in read, which parse called, which main called.
import ./folded

// A position in `Profile.names`.
pub type FunctionId = u32

pub type Samples = Int where it >= 0

// `frames` runs from the outermost caller to the function where the samples landed.
pub data Stack { frames: Frozen<List<FunctionId>>, samples: Samples }
  where frames.size > 0 and samples > 0

pub fn count_samples(stacks: [Stack]) -> Samples { stacks.sum(stack => stack.samples) }

pub type Profile {
  pub readonly names: List<Text> = [],
  pub readonly stacks: List<Stack> = [],
  pub readonly samples: Samples = 0,
  // The keys are bytes, so names that differ only where they aren't UTF-8 stay apart.
  ids: Map<List<u8>, FunctionId> = Map(),
  // The bytes of each name, and the line that each stack was read from.
  spellings: ProofOnly<List<List<u8>>> = proof_only([]),
  pub readonly lines: ProofOnly<List<List<u8>>> = proof_only([]),
}
  // The total is that of the stacks, so no sum of some of them can overflow.
  claim @samples == @stacks.sum(stack => stack.samples)

  // Each spelling has one id, and each id has one spelling.
  claim @spellings.size == @names.size
  claim every id, spelling in @spellings {
    @ids.get(spelling) == id and folded.is_shown_as(spelling, @names[id])
  }

  claim every spelling, id in @ids { id < @spellings.size and @spellings[id] == spelling }

  // **Each stack has the count and the names of its line.**
  claim @lines.size == @stacks.size
  claim every i, stack in @stacks {
    stack.samples == folded.count_on(@lines[i])
      and are_spelled(stack.frames.value, @spellings, folded.names_on(@lines[i]))
  }

spec fn are_spelled(frames: [FunctionId], spellings: [List<u8>], names: [List<u8>]) -> Bool {
  frames.size == names.size
    and every depth, id in frames { id < spellings.size and spellings[id] == names[depth] }
}

pub table Problem  | message: LogLine {
  lone_return      | "it has a CR in the middle, but lines have to end in LF or CR LF"
  no_count         | "expected function names and then a count, as in main;parse;read 12"
  bad_count        | "the count at the end isn't a whole number of 0 or more"
  too_many_samples | "the counts add up to more than 9,223,372,036,854,775,807"
}

pub data BadLine { number: Int, problem: Problem }

pub fn Profile.new() -> Profile { Profile {} }

pub fn parse(text: [u8]) -> Profile {
  spec lines = folded.lines_in(text)

  // **A file is read whole or refused.** Each line that has samples becomes a stack, in order.
  claim succeeds == folded.can_be_read(lines)
  claim if succeeds {
    result.lines == lines.filter(line => folded.count_on(line) > 0)
  }

  claim if succeeds { result.samples == folded.samples_on(lines) }

  // A refusal names the first line that can't be read, and what's wrong with it.
  claim if fails bad {
    1 <= bad.number <= lines.size
      and folded.can_be_read(lines[..bad.number - 1])
      and not folded.can_be_read(lines[..bad.number])
      and bad.problem == problem_with(lines[bad.number - 1])
  }

  var profile = Profile.new(), number = 0
  for line in text.split('\n') {
    invariant 0 <= number <= lines.size and _rest.remaining() == lines[number..]
    invariant folded.can_be_read(lines[..number])
      and profile.samples == folded.samples_on(lines[..number])
    invariant profile.lines == lines[..number].filter(done => folded.count_on(done) > 0)

    number += 1
    profile.add_line(line) catch problem { fail BadLine { number, problem } }
  }

  profile
}

// What's wrong with a line that can't be read.
spec fn problem_with(line: [u8]) -> Problem {
  if folded.has_lone_return(line) { return :lone_return }
  if folded.lacks_count(line) { return :no_count }
  if folded.has_bad_count(line) { :bad_count } else { :too_many_samples }
}

// A name may have spaces in it, so the count is whatever follows the last one.
pub fn Profile.add_line(edit self, line: [u8]) {
  spec count = folded.count_on(line)
  claim succeeds == (folded.is_valid(line) and old @samples + count < 1 << 63)
  claim if fails problem { problem == problem_with(line) }
  claim if succeeds { @samples == old @samples + count }
  claim if succeeds {
    @lines == if count > 0 { old @lines + [line] } else { old @lines }
  }

  content = skip_marks(line).trim_end()
  if content.is_empty() { return }

  // These would be several lines, and all of their counts but the last would pass for names.
  if content.trim_start().has('\r') { fail Problem.lone_return }

  gap = content.find_last_where(byte => byte is ' ' | '\t') else fail Problem.no_count
  digits = content[gap + 1..]
  if not digits.all(byte => byte.is_digit()) { fail Problem.bad_count }
  samples = digits.parse_digits(10) else fail Problem.too_many_samples
  total = @samples.checked_add(samples) else fail Problem.too_many_samples
  if samples == 0 { return }

  var frames = List<FunctionId>()
  spec parts = content[..gap].parts(';')
  for name in content[..gap].split(';') {
    invariant frames.size <= parts.size and _rest.remaining() == parts[frames.size..]
    invariant are_spelled(frames, @spellings, folded.names_on(line)[..frames.size])
    invariant @samples == old @samples and @lines == old @lines

    frames.push(@id_of(name.trim()))
  }

  @stacks.push(Stack { frames: Frozen.of(frames), samples })
  @samples = total
  @lines = proof_only(@lines + [line])
}

// Some tools begin a file with a byte-order mark, and joining files leaves those on later lines.
// One can't be seen, so as part of a name it would split that function in two.
fn skip_marks(line: [u8]) -> [u8] {
  claim result == folded.after_marks(line)

  var rest = line
  while rest.strip_prefix("\u{feff}") is some(after) { rest = after }

  rest
}

fn Profile.id_of(edit self, name: [u8]) -> FunctionId {
  claim result < @spellings.size and @spellings[result] == name
  claim (old @spellings).is_prefix_of(@spellings)
  claim @samples == old @samples and @lines == old @lines

  if @ids.get(name) is some(known) { return known }

  id = FunctionId(@names.size)
  @ids[copy name] = id
  @names.push(if name.is_empty() { "(unnamed)" } else { name.utf8_lossy() })
  @spellings = proof_only(@spellings + [name])
  id
}
