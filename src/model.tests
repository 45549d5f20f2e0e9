// Generated profiles, and a plain model that answers questions about them from their lines alone.

// With only four names, stacks often share a prefix and often recurse.
pub type Name = a | b | c | d
pub type Count = Int where 1 <= it <= 1000
pub data Line { outermost: Name, rest: List<Name>, count: Count }

pub fn Line.names(self) -> List<Text> {
  var names: List<Text> = [@outermost.name]
  for name in @rest { names.push(name.name) }
  names
}

pub fn text_of(lines: [Line]) -> Text {
  lines.map(line => "{line.names().join(";")} {line.count}\n").join("")
}

// The samples of the lines whose names pass the test.
pub fn samples_where(lines: [Line], is_counted: fn([Text]) -> Bool) -> Int {
  var samples = 0
  for line in lines {
    if is_counted(line.names()) { samples += line.count }
  }

  samples
}
