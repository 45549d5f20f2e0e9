pub fn unpacked(lines: Lines) -> List<Line> { List.filled_by(lines.size(), at => lines.at(at)) }

test "lines come back as they were pushed" (pushed: List<Line>) {
  var lines = Lines.new()
  for line in pushed { lines.push(line) }
  expect unpacked(lines) == pushed
}
