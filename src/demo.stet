// A made-up profile of a static site generator, which compiles its regular expressions again for
// every block of code that it highlights.
import ./app { App }
import ./profile

const text: [u8] = embed "demo.folded"

pub fn open() -> App {
  App.new("demo: a static site generator", profile.parse(text) catch _ {
    panic("the demo is valid")
  })
}

test "the demo opens on main" { expect open().selected_name() == "main" }
