// calltree FILE
// calltree --demo
//
// Browses the sampled call stacks in FILE as a tree.
import cli
import io
import screen_io { ScreenIo }
import terminal
import extra/term_ui as ui
import ./app { App }
import ./demo
import ./folded
import ./profile
import ./screen

// Browses a profile as a tree of calls.
data Options {
  file: cli.File?,  // sampled call stacks, with lines such as: main;parse;read 12
  demo: Bool,       // browse a made-up profile
} where demo == (file is none), "give either a FILE, or --demo for a made-up profile"

Options is cli.Cli { file as "FILE" }

// How long the program has to finish after a signal such as SIGTERM.
const time_to_stop = 5s

// Takes over the terminal, runs the view until it ends, and then puts the terminal back.
fn run_on_screen(edit app: App) -> ui.Ending {
  // With the mouse off, a function's name can be selected and copied as usual. With Alt off, a key
  // that comes right after Esc isn't lost.
  ui_options = ui.Options { uses_mouse: false, uses_alt: false }
  (ending, received) = terminal.full_screen(time_to_stop, display => with ScreenIo = display.io() {
    ui.run(edit app, ui_options, (edit draft, edit provider) => with ui.View = edit provider {
      screen.show(edit draft)
    })
  })

  // If a signal stopped the program, it exits by that signal once main has returned.
  if received is some(signal) { Signals.exit_with_signal(signal) }
  ending
}

type Failure { message: LogLine }

fn open(file: cli.File) -> App {
  // It shows all that the file holds, and only refuses one that's invalid or has no samples.
  claim if succeeds {
    any io.read(from, _) returned contents {
      from == file.path() and profile.parse(contents) returns whole and result.shows_all_of(whole)
    }
  }

  claim every io.read(_, _) returned contents {
    succeeds
      == (folded.can_be_read(folded.lines_in(contents))
        and folded.samples_on(folded.lines_in(contents)) > 0)
  }

  text = io.read(file.path()) catch e { fail Failure { message: "{e}" } }
  loaded = profile.parse(text) catch bad {
    fail Failure { message: "{file}, line {bad.number}: {bad.problem.message}" }
  }

  if loaded.stacks.is_empty() { fail Failure { message: "{file} has no samples" } }
  App.new(file.text(), loaded)
}

fn main() -> u8 {
  options = cli.read<Options>("calltree") catch e { return cli.report(e) }
  var app = match options.file {
    some(file) => open(file) catch e { return io.report(1, "calltree: {e.message}") }
    none => demo.open()
  }

  if not Terminal.is_terminal(:input) {
    reason: LogLine = "the keys are read from standard input, so it has to be a terminal"
    advice: LogLine = "To browse a command's output, use calltree <(COMMAND)"
    return io.report(1, "calltree: can't use the terminal: {reason}. {advice}")
  }

  ending = run_on_screen(edit app) catch e {
    return io.report(1, "calltree: can't use the terminal: {e}")
  }

  match ending {
    :quit => 0
    :interrupted => 130  // as a shell reports Ctrl-C
  }
}
