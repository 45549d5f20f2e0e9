import ./fixtures { path_to, profile_of }
import ./generated { Call, Line, Name }
import ./model { Sampled, has_path, samples_of }
import ./tree { Direction }

// The hot path of a whole profile.
fn hot(lines: Str, direction: Direction = :top_down) -> (Text, Stop) {
  parsed = profile_of(lines)
  shown = Tree.new(parsed.stacks, direction)
  path = from_top(shown)
  (path.steps.map(step => parsed.names[shown.nodes[step].function]).join(";"), path.stop)
}

// The function whose recursion stopped the hot path, if one did.
fn blamed(lines: Str) -> Text? {
  :recursion(function) = hot(lines).1 else return none
  profile_of(lines).names[function]
}

test "the hot path goes through wrappers to the function that does the work" {
  expect hot("m;a;b;c 90,m;d 10") == ("m;a;b;c", :own_time)
  expect hot("m;a 60,m;a;b 40") == ("m;a", :own_time)
  expect hot("m 1") == ("m", :own_time)
}

test "the hot path stops where the time spreads out" {
  expect hot("m;a;x 40,m;a;y 35,m;a;z 25") == ("m;a", :spreads)
  expect hot("m;x 30,m;a 14,m;b 14,m;c 14,m;d 14,m;e 14") == ("m", :spreads)
}

test "a call stands out with most of the time, or a third and twice the next" {
  expect hot("m;x 51,m;y 49") == ("m;x", :own_time)
  expect hot("m;x 4,m;a 2,m;b 2,m;c 2,m;d 2") == ("m;x", :own_time)
  expect hot("m;x 4,m;a 3,m;b 2,m;c 2,m;d 1") == ("m", :spreads)
}

test "the hot path doesn't pick a side in a tie" {
  expect hot("m;x 50,m;y 50") == ("m", :spreads)
  expect hot("m 50,m;x 50") == ("m", :own_time)
}

test "own time under a third spreads out, but not if it's inverted or a recursion's" {
  expect hot("m 1,m;a 1,m;b 1,m;c 1") == ("m", :spreads)
  expect hot("m 1,a;m 1,b;m 1,c;m 1", :inverted) == ("m", :own_time)
  expect hot("m 1,m;a 1,m;b 1,m;m 1") == ("m", :recursion(0))

  third = 3074457345618258602
  expect hot("m {third},m;a {third},m;b {third}") == ("m", :own_time)
  expect hot("m {third},m;a {third},m;b {third},m;c 1") == ("m", :spreads)
}

test "a top row has to stand out as a call does, unless the tree is inverted" {
  expect hot("a;x 51,b 49") == ("a;x", :own_time)
  expect hot("a;x 50,b 50") == ("a", :tops_spread)
  expect hot("a;x 4,b 2,c 2,d 2,e 2") == ("a;x", :own_time)
  expect hot("a;x 4,b 2,c 2,d 2,e 2,f 1") == ("a", :tops_spread)
  expect hot("a;x 4,b;x 1,y 5", :inverted) == ("x;a", :one_chain)
}

test "the hot path doesn't follow a chain of calls down to a trifle" {
  expect hot("f 40,f;g 24,f;g;h 14,f;g;h;i 22") == ("f;g", :dwindles)
  expect hot("f 40,f;f 24,f;f;f 14,f;f;f;f 22") == ("f", :recursion(0))

  // Each level passes 1 sample to a side call, and the other 99% or so on down.
  long = List.filled_by(100, depth => "{"f;".repeat(depth + 1)}side 1").join(",")
  expect hot(long) == ("{"f;".repeat(90)}f", :dwindles)
}

test "the hot path doesn't walk past a function whose own time is spread over its recursion" {
  expect hot("m;walk 20,m;walk;walk 20,m;walk;walk;walk 25,m;walk;walk;walk;log 35").0
    == "m;walk;walk"
  expect hot("f 1,f;f 1,f;f;f 1").0 == "f"
  expect hot("f;f 8").0 == "f"
}

test "a recursion through another function stops the hot path" {
  lines = "m;eval 20,m;eval;apply 5,m;eval;apply;eval 20,m;eval;apply;eval;apply 5,"
    + "m;eval;apply;eval;apply;eval 20,m;eval;apply;eval;apply;eval;alloc 30"
  expect hot(lines).0 == "m;eval;apply;eval" and blamed(lines) == "eval"
}

test "a recursion beside the hot path stops it" {
  lines = "m;walk 11,m;walk;hash 45,m;walk;left;walk 22,m;walk;right;walk 22"
  expect hot(lines).0 == "m;walk" and blamed(lines) == "walk"
}

test "a call has to outweigh a recursion's own time, and not just equal it" {
  expect hot("m;walk 25,m;walk;walk 25,m;walk;walk;hash 50").0 == "m;walk;walk"
  expect hot("m;walk 25,m;walk;walk 25,m;walk;walk;hash 51") == ("m;walk;walk;hash", :own_time)
}

test "a function's time outside the branch doesn't stop the hot path" {
  expect hot("m;a;copy 5,m;a;copy;grow 35,m;a;x 20,m;b;copy 40") == ("m;a;copy;grow", :own_time)
}

test "the largest counts don't overflow the hot path's shares" {
  expect hot("m;x 4611686018427387904,m;y 4611686018427387903") == ("m;x", :own_time)
}

test "the hot path goes back to the recursion that stops it, from another function's row" {
  lines = "f 20,f;f 20,f;f;x 10,f;f;x;a 35,f;f;x;b 15"
  expect hot(lines).0 == "f;f" and blamed(lines) == "f"
}

test "the hot path names a recursion when one level would have been enough to stop it" {
  expect blamed("f 60,f;f 40") == "f"
  expect blamed("f 20,f;f 50,f;f;x 30") == "f"
}

test "a recursion doesn't take the place of another reason to stop" {
  expect hot("f 10,f;left;f 45,f;right;f 45") == ("f", :spreads)
  expect hot("f 20,f;f 20,f;f;x 35,f;f;x;y 25") == ("f;f;x", :own_time)
  expect hot("m 40,m;f 1,m;f;f 28,m;f;f;x 31") == ("m;f;f", :dwindles)
}

fn total_of(stacks: [Sampled], row: [Text]) -> Int {
  samples_of(stacks, stack => has_path(stack, row, false))
}

// The samples in the row's branch that landed in the row's function.
fn own_cost_of(stacks: [Sampled], row: [Text]) -> Int {
  samples_of(stacks, stack => has_path(stack, row, false) and stack.names.last() == row.last())
}

// Whether README.md's rules let a path that has come down these rows go on to this call.
fn may_step(stacks: [Sampled], passed: [List<Text>], call: Str) -> Bool {
  caller = passed[passed.size - 1]
  time = total_of(stacks, caller + [call])
  others = Name.all.filter(other => other.name != call)
  is_twice_any_other = others.all(other => time >= 2 * total_of(stacks, caller + [other.name]))
  (2 * time > total_of(stacks, caller)
      or (3 * time >= total_of(stacks, caller) and is_twice_any_other))
    and 10 * time >= total_of(stacks, passed[0])
    and passed.all(row => time > own_cost_of(stacks, row))
}

// These rows, and then each step that the rules allow.
fn as_far_as_allowed(stacks: [Sampled], passed: [List<Text>]) -> List<List<Text>> {
  var rows = copy passed
  while Name.all.first_where(call => may_step(stacks, rows, call.name)) is some(call) {
    rows.push(rows[rows.size - 1] + [call.name])
  }

  rows
}

test "a hot path from any row passes nothing costlier, and ends early only to land on a recursion" (
  calls: List<Call>,
) {
  set_time_limit(120s)
  stacks = generated.from_calls(calls)
  parsed = profile.parse(model.text_of(stacks))
  shown = Tree.new(parsed.stacks, :top_down)
  for start in 0..shown.nodes.size {
    path = find(shown, start)
    rows = path.steps.map(step => path_to(step, shown, parsed.names))
    landing = rows[rows.size - 1]
    for at in 1..rows.size {
      expect own_cost_of(stacks, rows[at - 1]) < total_of(stacks, landing)
      expect may_step(stacks, rows[..at], rows[at][rows[at].size - 1])
    }

    allowed = as_far_as_allowed(stacks, rows)
    :recursion(function) = path.stop else {
      expect rows == allowed
      continue
    }

    name = parsed.names[function]
    expect allowed.find_last_where(row => row.last() == name) == rows.size - 1

    // The function costs more than its first row shows, and holds back every further call.
    row = rows.first_where(row => row.last() == name) else panic("not passed")
    cost = own_cost_of(stacks, row)
    furthest = allowed[allowed.size - 1]
    expect cost > samples_of(stacks, stack => stack.names == row)
    expect Name.all.all(call => total_of(stacks, furthest + [call.name]) <= cost)
  }
}

test "the inverted hot path finds the caller to blame and doesn't run on to main" {
  expect hot("m;a;copy;x 5,m;b;copy;x 5", :inverted) == ("x;copy", :spreads)
  expect hot("m;w;a;x 8,m;b;x 2", :inverted) == ("x;a", :one_chain)
  expect hot("m;w;x 8", :inverted) == ("x", :one_chain)
}

test "inverted, having the same callers comes before any other reason, even if that's no callers" {
  expect hot("x 95,m;x 5", :inverted) == ("x", :usual_chain)
  expect hot("x 94,m;x 6", :inverted) == ("x", :own_time)
}

test "the inverted hot path's 95% is exact for the largest counts" {
  expect hot("m;x 8740000000000000000,x 460000000000000000", :inverted) == ("x", :usual_chain)
  expect hot("m;x 8740000000000000000,x 460000000000000001", :inverted) == ("x;m", :one_chain)
}

test "a recursion doesn't stop the inverted hot path" {
  expect hot("f;f;f 3,g;f;f 1,h;f 1", :inverted) == ("f;f;f", :one_chain)
}

test "the inverted hot path never ends on a caller that says nothing new" (
  first: Line,
  rest: List<Line>,
  choice: u8,
) {
  shown =
    Tree.new(profile.parse(model.text_of(generated.from_lines([first] + rest))).stacks, :inverted)
  start = choice % shown.nodes.size
  path = find(shown, start)
  expect follow(shown, start).steps.first_items(path.steps.size) == path.steps
  if path.stop is :one_chain and path.steps is [.., before, last] {
    expect shown.nodes[last].samples < shown.nodes[before].samples
  }
}

// How many of an inverted row's samples have its commonest chain of callers, and how many it has.
fn commonest_chain(stacks: [Sampled], row: [Text]) -> (Int, Int) {
  in_row = stacks.filter(stack => has_path(stack, row, true))
  chains = in_row.map(usual => samples_of(in_row, stack => stack.names == usual.names))
  (chains.max() else panic("a row has samples"), samples_of(in_row, _ => true))
}

// One line often has nearly all of a row's samples, and sometimes exactly 95%.
table Weight | count: generated.Count {
  stray      | 1
  under      | 18
  exact      | 19
  heavy      | 1000
}

type WeightedCalls = List<(generated.Returns, Name, Weight)> where it.size <= 12

test "the inverted hot path ends at the first row where 95% of the samples have the same callers" (
  drawn: WeightedCalls,
) {
  calls = drawn.map(((returns, name, weight)) => Call { returns, name, count: weight.count })

  // Read backward, these lines share their innermost calls, as stacks that were cut short do.
  stacks =
    generated.from_calls(calls).map(stack => Sampled { ..stack, names: stack.names.reversed() })
  parsed = profile.parse(model.text_of(stacks))
  shown = Tree.new(parsed.stacks, :inverted)
  for start in 0..shown.nodes.size {
    (path, whole) = (find(shown, start), follow(shown, start))
    shares =
      whole.steps.map(step => { commonest_chain(stacks, path_to(step, shown, parsed.names)) })

    if shares.find_where(((alike, samples)) => 100 * alike >= 95 * samples) is some(end) {
      expect path.steps == whole.steps[..=end]
      expect path.stop == if shares[end].0 == shares[end].1 { :one_chain } else { :usual_chain }
    } else {
      expect path == whole
    }
  }
}
