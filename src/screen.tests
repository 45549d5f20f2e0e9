// What the screen shows and what the keys do, in general. Each feature has its tests in features/.
import ./demo
import ./features/messages { own_code }
import ./fixtures { branching, example, mutual }
import ./user { Typing, User, down, left, page_down, page_up, right }

// The layout changes at a few rows and columns, so most sizes are drawn from those.
type FewColumns = Int where 0 <= it <= 8
type FewRows = Int where 0 <= it <= 5
type ScreenSize = tiny(FewColumns, FewRows) | low(u8, FewRows) | other(u8, u8)

fn ScreenSize.pair(self) -> (Int, Int) {
  match self {
    :tiny(columns, rows) => (columns, rows)
    :low(columns, rows) => (columns, rows)
    :other(columns, rows) => (columns, rows / 8)
  }
}

type Happening = typed(Typing) | resized(ScreenSize)
type Happenings = List<Happening> where it.size <= 12

test "the screen shows the tree, the heaviest branches first" {
  var user = User(example, (70, 16))
  expect user.sees("jj").lines().first_items(15).join("\n") == """
     Top down · 100 samples · app.folded
      Total           Own         Function
      94.0% █████▋   0.0%         ▾ main
      75.0% ████▌   10.0% ▋       ├─▾ eval
      65.0% ███▉    20.0% █▎      │ └─▾ eval
      45.0% ██▊     45.0% ██▊     │   └─· alloc
      15.0% ▉        0.0%         ├─▾ load
      10.0% ▋       10.0% ▋       │ ├─· read
       5.0% ▎        5.0% ▎       │ └─· alloc
       4.0% ▎        0.0%         └─▸ log
       6.0% ▍        6.0% ▍       · alloc
    {"─".repeat(70)}
     eval ← eval ← main
     This row    total 65 (65.0%), own 20 (20.0%)
     Everywhere  total 75 (75.0%), own 30 (30.0%)
    """
}

test "a wide screen has counts too" {
  var user = User(example, (110, 20))
  expect user.sees("").contains("94  94.0%")
}

test "the rows have no figures below 32 columns, and no bars below 40" {
  var user = User(branching, (31, 24))
  narrow = user.sees("")
  expect narrow.lines()[1].trim() == "Function"
  expect narrow.lines()[2..9].all(row => not row.contains("%") and not row.contains("█"))

  for (columns, has_bars) in [(32, false), (39, false), (40, true)] {
    user.resize((columns, 24))
    rows = user.reads("").rows
    expect rows.size == 7 and rows[0].percents() == ("100.0%", "0.0%")
    for row in rows {
      expect row.total.percent.ends_with("%") and row.own.percent.ends_with("%")
      expect (row.total.eighths > 0) == has_bars
      expect (row.own.eighths > 0) == (has_bars and row.own.percent != "0.0%")
    }
  }
}

test "each part of the screen comes with a height of its own, and the selected row comes first" {
  height = each(1..=13)
  var user = User(branching, (80, height))
  text = user.sees("")
  expect user.is_on("") == "▾ main"
  for (words, least) in [("q quit", 2), ("Function", 4), ("Top down", 5), ("This row", 12)] {
    expect text.contains(words) == (height >= least)
  }
}

test "the indentation follows me down a deep stack" {
  names = List.filled_by(5000, depth => "f{depth}")
  var user = User("{names.join(";")} 1", (70, 21))
  expect user.is_on("/f4000\r") == "▾ f4000"
  expect user.sees("jjjjkkkk").lines().first_items(5).join("\n") == """
     Top down · 1 sample · app.folded
      Total           Own         Function, from depth 3996
     100.0% ██████   0.0%         ‹3995 ▾ f3995
     100.0% ██████   0.0%         ▾ f3996
     100.0% ██████   0.0%         └─▾ f3997
    """
  expect user.is_on("p") == "· f4999" and user.is_on("i") == "▾ f4999"
}

test "arrows and letters move and fold" {
  var user = User(example, (70, 20))
  expect user.is_on("") == "▾ main"
  expect user.is_on("{down}j{left}") == "▸ eval"
  expect user.is_on("{right}l") == "· alloc"
  expect user.is_on("Gk") == "▸ log"
  expect user.is_on(" j") == "· write"
  expect user.is_on("gc\rj") == "▸ eval"
  expect user.is_on("hejjj") == "· alloc"
}

test "Page Down and Page Up move by a screenful" {
  var user = User(List.filled_by(100, n => "f{n} 1\n").join(""), (70, 17))
  expect user.is_on("{page_down}{page_down}") == "· f20"
  expect user.is_on("{page_up}") == "· f10"
}

test "? lists the keys, and closing it changes nothing" {
  var user = User(example, (70, 20))
  before = user.sees("j")
  expect user.sees("?").contains("zoom into this branch")
  expect user.sees("").contains("w          show this function's whole name")
  expect user.sees("jz{each("\x1b", "?", "q")}") == before and not user.session.has_quit()
}

test "the help explains r, its mark and t, and all of it fits 80 by 24" {
  var user = User(mutual)
  text = user.sees("?")
  for words in [
    "╭",
    "move, or PgUp",
    "r          merge each recursion into one row; undo that",
    "↻3 means",
    "one row.",
    "t          trim the small rows away; bring them back",
    "Small rows have under 1% of the view's samples.",
    "Esc closes this.",
    "╰",
  ] {
    expect text.contains(words)
  }
}

test "a resize keeps the selected function on the screen" {
  var user = User(example, (70, 20))
  _ = user.press("Gk")
  user.resize((each(12, 32, 50, 200), each(1, 2, 4, 5, 12, 60)))
  expect user.is_on("") == "▸ log"
}

test "any keys at any size leave the selected function in sight" (
  choices: List<u8>,
  columns: u8,
  rows: u8,
) {
  var user = User(example, (70, 20))
  _ = user.press("")
  for choice in choices.first_items(30) {
    events = user.session.active_events().filter(event => event is not :key(:char('q'), _))
    user.session.send_event(events[choice % events.size])
    _ = user.press("")
  }

  if user.app.shows_help { _ = user.press("?") }
  if user.app.whole_name is not none { _ = user.press("w") }
  name = Text(user.app.selected_name())
  user.resize((Int(columns), Int(rows)))
  highlighted = user.is_on("")
  expect user.app.selected_name() == name
  if columns >= 16 and rows >= 2 { expect highlighted.contains(name) }
}

test "no key stops with a bug, on a screen of any size" (first: ScreenSize, then: Happenings) {
  set_time_limit(120s)
  lines = "main;big;f;f;x 999,{"界".repeat(50)};x 20,main;big;s 1,main;big;f;s 1,z;a;z;b;c 1"
  openings: List<List<Happening>> = [[], [:typed(:small_row)]]
  for opening in openings {
    var user = User(lines, first.pair())
    for happening in opening + then {
      match happening {
        :typed(typing) => user.session.send_keys(typing.keys, uses_alt: false)
        :resized(size) => user.resize(size.pair())
      }

      _ = user.press("")
    }
  }
}

test "the example in README.md" {
  lines = """
    main;load_config 5
    main;render;draw_text 12
    main;render;format_date 8
    main;render;format_date;load_timezone 60
    main;save;format_date;load_timezone 15
    """
  var user = User(lines)
  expect user.sees("p").lines()[1..11].join("\n") == """
      Total            Own          Function
     100.0% ███████   0.0%        » ▾ main
      80.0% █████▋    0.0%        » ├─▾ render
      68.0% ████▊     8.0% ▌      » │ ├─▾ format_date
      60.0% ████▎    60.0% ████▎  » │ │ └─· load_timezone
      12.0% ▉        12.0% ▉        │ └─· draw_text
      15.0% █         0.0%          ├─▾ save
      15.0% █         0.0%          │ └─▾ format_date
      15.0% █        15.0% █        │   └─· load_timezone
       5.0% ▍         5.0% ▍        └─· load_config
    """
  expect user.lands("") == ("main;render;format_date;load_timezone", own_code)
  expect user.sees("i").lines()[1..7].join("\n") == """
      Total            Own          Function, then its callers
      75.0% █████▎   75.0% █████▎   ▾ load_timezone
                     75.0% █████▎   └─▸ format_date
      12.0% ▉        12.0% ▉        ▸ draw_text
      83.0% █████▊    8.0% ▌        ▸ format_date
       5.0% ▍         5.0% ▍        ▸ load_config
    """
}

test "the tour of the demo in README.md" {
  var user = User.of(demo.open(), (80, 24))
  expect user.is_on("p") == "▾ compile_regex" and user.sees("").contains("the time spreads out")
  expect user.sees("z").contains("4,483 samples (37.3% of all)")
  expect user.sees("/malloc\r").contains("Match 1 of 5")
  expect user.is_on("i") == "▾ malloc" and user.sees("").contains("779 (17.4%) landed here")
  expect user.is_on("u") == "▾ malloc" and user.sees("").contains("983 (8.2%) landed here")
}
