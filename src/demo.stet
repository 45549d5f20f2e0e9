// A made-up profile of a static site generator, which compiles its regular expressions again for
// every block of code that it highlights.
import ./app { App }
import ./profile

const text: [u8] = embed "demo.folded"

pub fn open() -> App {
  App.new("demo: a static site generator", profile.parse(text) catch _ {
    panic("the demo is valid")
  })
}

test "the demo opens on main, and its hot path lands on the culprit" {
  var app = open()
  expect app.selected_name() == "main"
  app.show_hot_path()
  expect app.selected_name() == "compile_regex"
}
