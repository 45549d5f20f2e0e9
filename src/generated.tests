// Three ways for a test to draw a profile. Each gives the model's stacks.
import ./model { Sampled }

// With only four names, stacks often share a prefix and often recurse.
pub type Name = a | b | c | d
pub type Count = Int where 1 <= it <= 1000

// A line that has nothing to do with the others.
pub data Line { outermost: Name, rest: List<Name>, count: Count }

pub fn from_lines(lines: [Line]) -> List<Sampled> {
  numbered(lines.map(line => ([line.outermost] + line.rest, Int(line.count))))
}

// A line that calls one more function than the line before it, after returning from some. Lines
// that are drawn one by one seldom share a deep branch, and these do.
pub data Call { returns: Returns, name: Name, count: Count }
pub type Returns = Int where 0 <= it <= 2

pub fn from_calls(calls: [Call]) -> List<Sampled> {
  var lines = List<(List<Name>, Int)>(), stack = List<Name>()
  for call in calls {
    stack.truncate(max(stack.size - call.returns, 0))
    stack.push(call.name)
    lines.push((stack, call.count))
  }

  numbered(lines)
}

// A line that's long enough to recurse, with so few samples that rows often weigh the same.
pub data TyingLine { names: Names, count: OneOrTwo }
pub type Names = List<Name> where 1 <= it.size <= 8
pub type OneOrTwo = Int where 1 <= it <= 2
pub type TyingLines = List<TyingLine> where 1 <= it.size <= 8

pub fn from_tying_lines(lines: [TyingLine]) -> List<Sampled> {
  numbered(lines.map(line => (copy line.names[..], Int(line.count))))
}

fn numbered(lines: [(List<Name>, Int)]) -> List<Sampled> {
  List.filled_by(lines.size, line => {
    (names, count) = lines[line]
    Sampled { line, names: names.map(name => Text(name.name)), count }
  })
}
