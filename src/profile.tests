import ./fixtures { names_of }
import ./generated { Line }
import ./model

fn lines_of(text: [u8]) -> List<(Text, Int)> {
  profile = parse(text)
  profile.stacks.map(stack => {
    (names_of(stack.frames.value, profile.names).join(">"), Int(stack.samples))
  })
}

test "each line is a chain of names and a count" {
  expect lines_of("main;parse 3\nmain 1\n") == [("main>parse", 3), ("main", 1)]
  expect parse("main;parse 3\nmain 1\n").names == ["main", "parse"]
  expect parse("a 3\na 4").samples == 7
}

test "a name may have spaces, digits and symbols in it" {
  expect lines_of("#<Job>;operator new(int, 2) 7 12") == [("#<Job>>operator new(int, 2) 7", 12)]
}

test "blank lines, CR LF, tabs and spaces around names don't matter" {
  expect lines_of("\r\n a ; b \t 5 \r\n\n") == [("a>b", 5)]
}

test "a byte-order mark isn't part of the first name" {
  expect parse("\u{feff}main 1\nmain 2").names == ["main"]
  expect lines_of("\u{feff}\r\nmain 2") == [("main", 2)]
}

test "the byte-order mark of a file that was joined on to another isn't part of a name" {
  expect parse("\u{feff}main 1\r\n\u{feff}main 2\r\n").names == ["main"]
  expect lines_of("\u{feff}\u{feff}main 1") == [("main", 1)]
}

// A profile as some tool might have saved it.
data Saved { lines: List<Line>, has_mark: Bool, ends_lines_in_cr_lf: Bool }

fn Saved.text(self) -> Text {
  text = model.text_of(generated.from_lines(@lines))
    .replace("\n", if @ends_lines_in_cr_lf { "\r\n" } else { "\n" })
  if @has_mark { "\u{feff}{text}" } else { text }
}

test "files that are joined read as one plain file of all their lines" (files: List<Saved>) {
  joined = files.map(file => file.text()).join("")
  plain = model.text_of(generated.from_lines(files.flat_map(file => file.lines)))
  expect lines_of(joined) == lines_of(plain)
}

test "samples with no name are kept" {
  expect lines_of("a;;b 1\n 2") == [("a>(unnamed)>b", 1), ("(unnamed)", 2)]
}

test "a count of 0 adds nothing" { expect parse("a;b 0").names.is_empty() }

test "names that aren't UTF-8 are read, and kept apart" {
  expect parse([0xfe, ';', 0xff, ' ', '1']).names.size == 2
}

test "a bad line is refused by its number" {
  expect parse("a 1\n\na;b") fails BadLine { number: 3, problem: :no_count }
  expect parse("a {each("-1", "+1", "1.5", "x", "1e3")}") fails BadLine { problem: :bad_count, .. }
}

test "lines that end in a lone CR are refused, and not read as one line" {
  expect parse("a 1\nmain;parse 30\rmain;render 2\r") fails BadLine {
    number: 2,
    problem: :lone_return,
  }

  expect lines_of("a 1\n\rb 2\r\r\n") == [("a", 1), ("b", 2)]
}

test "counts are refused only when they don't fit" {
  expect parse("a 9223372036854775806\nb 1").samples == Int.max_value()
  expect parse("a 9223372036854775807\nb 1") fails BadLine { number: 2, problem: :too_many_samples }
  expect parse("a 9223372036854775808") fails BadLine { number: 1, problem: :too_many_samples }
}

test "any bytes are read or refused" (text: List<u8>) {
  profile = parse(text) catch _ { return }
  expect profile.stacks.all(stack => stack.frames.value.all(id => id < profile.names.size))
}
