import ./fixtures { names_of }
import ./generated { Line }
import ./model

// The merged stacks, as the lines of a profile.
fn merged_lines(text: Str) -> List<Text> {
  parsed = profile.parse(text)
  stacks(parsed.stacks, parsed.names.size).map(stack => {
    "{names_of(stack.frames.value, parsed.names).join(";")} {stack.samples}"
  })
}

test "a function that's reached again goes back to its earlier call" {
  expect merged_lines("main;f;f;x 1\nmain;f;g;f;x 2\nmain;f;g;f;g;x 3\nmain;f;g;f 4\ng;f 5")
    == ["main;f;x 1", "main;f;x 2", "main;f;g;x 3", "main;f 4", "g;f 5"]
}

test "a call that was dropped isn't gone back to" {
  expect merged_lines("a;b;c;a;d;e;c;b 1") == ["a;d;e;c;b 1"]
}

test "stacks are merged as the model merges them" (lines: List<Line>) {
  real = generated.from_lines(lines)
  expect merged_lines(model.text_of(real))
    == real.map(stack => "{stack.merged().names.join(";")} {stack.count}")
}

test "each kept call is found, and counted with those that were merged into it" (line: Line) {
  drawn = generated.from_lines([line])
  parsed = profile.parse(model.text_of(drawn))
  (real, stack) = (parsed.stacks[0], stacks(parsed.stacks, parsed.names.size)[0])
  calls = count_calls(stack, real)
  for depth, kept in drawn[0].kept() {
    expect calls[depth] == kept.calls
    if depth > 0 {
      expect call_kept_under(real, stack.frames[depth - 1]) == kept.at
    }
  }
}
