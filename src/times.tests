import ./generated { Line }
import ./model

fn times_of(text: Str) -> List<Time> {
  parsed = profile.parse(text)
  measure(parsed.stacks, parsed.names.size)
}

test "a function that calls itself counts each sample once" {
  expect times_of("fib;fib;fib 5\nfib;fib;add 2\nfib 1")
    == [Time { own: 6, total: 8 }, Time { own: 2, total: 2 }]
}

test "two functions that call each other count each sample once" {
  expect times_of("even;odd;even;odd 3\neven;odd;even 4")
    == [Time { own: 4, total: 7 }, Time { own: 3, total: 7 }]
}

test "recursion doesn't overflow the largest total" {
  expect times_of("f;f;f 9223372036854775807")[0].total == Int.max_value()
}

test "the times agree with the lines of the file" (lines: List<Line>) {
  stacks = generated.from_lines(lines)
  parsed = profile.parse(model.text_of(stacks))
  times = measure(parsed.stacks, parsed.names.size)
  expect times.sum(time => time.own) == parsed.samples
  for function, name in parsed.names {
    expect times[function].total == model.samples_of(stacks, stack => stack.names.has(name))
    expect times[function].own == model.samples_of(stacks, stack => stack.names.last() == name)
  }
}
