// These tests run the real main on a fake terminal. Time is simulated, so waiting takes no time.
import sockets { FakeSignals }
import system { FakeDisk, FakeEnv, FakeLog, FakeStdin, FakeStdout }
import unix { FakeTerminal }
import ./fixtures { file_of, small_chain }

fn disk_with_profile() -> FakeDisk {
  var disk = FakeDisk.new()
  disk.files["app.folded"] = copy "main;parse 3\n".bytes
  disk
}

with Env = FakeEnv { vars: Map(), arguments: ["app.folded"] },
  Fs, Disk = disk_with_profile(),
  Log = FakeLog.new(),
  Signals = FakeSignals.new(),
  Stdin = FakeStdin { input: [], stays_open: true },
  Stdout, Console = FakeStdout.new(),
  Terminal = FakeTerminal.new()

test "q quits, and the terminal is put back" {
  // If the q were lost, the program would rightly keep running.
  run_as_written()
  Stdin.after(2s, "q")
  expect main() == 0 and Terminal.mode is :normal
  expect Stdout.out.contains("parse")
}

test "quitting after a search on a screen of one line reports no bug" {
  run_as_written()
  Fs.files["app.folded"] = file_of(small_chain).into_bytes()
  Terminal.rows = 1
  Stdin.after(1s, "Gztpu/b")
  Stdin.after(2s, "\rq")
  expect main() == 0 and Log.lines.is_empty()
  expect Stdout.out.contains("Match 1 of 1") and not Stdout.out.contains("bug")
}

test "Ctrl-C isn't a success" {
  run_as_written()
  Stdin.after(1s, "\x03")
  expect main() == 130
}

test "the terminal is put back after SIGTERM" {
  run_as_written()  // If the signal were lost, the program would rightly keep running.
  Signals.after(1s, :term)
  _ = main()
  expect Terminal.mode is :normal and Signals.exit_signal == :term
}

test "the program says so if there's no terminal" {
  Terminal.attached = false
  expect main() == 1 and Log.lines.any(line => line.contains("can't use the terminal"))
}

test "whenever standard input isn't a terminal, the program says why that's needed and what to do" {
  Env.arguments = [each("app.folded", "--demo")]
  (Terminal.attached, Terminal.has_piped_output) = (each(true, false), each(true, false))
  Terminal.has_piped_input = true
  expect main() == 1 and Stdout.out.is_empty()
  expect Log.lines is [line]
    and line.contains("standard input")
    and line.contains("calltree <(COMMAND)")
}

test "a bad profile is reported before a piped input is" {
  Terminal.has_piped_input = true
  Fs.files["app.folded"] = []
  expect main() == 1 and Log.lines == ["calltree: app.folded has no samples"]
}

test "a piped output isn't blamed on standard input" {
  Terminal.has_piped_output = true
  expect main() == 1 and Log.lines is [line] and not line.contains("standard input")
}

test "a bad line is reported by its number" {
  Fs.files["app.folded"] = copy "main 1\nmain;parse many\n".bytes
  expect main() == 1
  expect Log.lines
    == ["calltree: app.folded, line 2: the count at the end isn't a whole number of 0 or more"]
}

test "a missing count, a lone CR and too many samples each have their own message" {
  (lines, message) = each(
    (
      "main 1,main;parse",
      "line 2: expected function names and then a count, as in main;parse;read 12",
    ),
    ("a 1\rb 2", "line 1: it has a CR in the middle, but lines have to end in LF or CR LF"),
    (
      "a 9223372036854775807,b 1",
      "line 2: the counts add up to more than 9,223,372,036,854,775,807",
    ),
  )

  Fs.files["app.folded"] = file_of(lines).into_bytes()
  expect main() == 1 and Log.lines == ["calltree: app.folded, {message}"]
}

test "a file with no samples is reported" {
  Fs.files["app.folded"] = copy each("", "\n", "main 0").bytes
  expect main() == 1 and Log.lines == ["calltree: app.folded has no samples"]
}

test "a missing file is reported" {
  Env.arguments = ["other.folded"]
  expect main() == 1 and Log.lines.any(line => line.contains("no such file"))
}

test "--demo needs no file" {
  run_as_written()
  Env.arguments = ["--demo"]
  Stdin.after(1s, "q")
  expect main() == 0 and Stdout.out.contains("render_page")
}

test "the program asks for a file or the demo, but not both" {
  Env.arguments = if each(true, false) { [] } else { ["--demo", "app.folded"] }
  expect main() == 2 and Log.lines.any(line => line.contains("either a FILE, or --demo"))
}
