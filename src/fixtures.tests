// The profiles that several files test with, the short form in which tests write others, and the
// names of their functions and rows.
import ./profile { FunctionId, Profile }
import ./tree { NodeId, Tree }

pub const example = """
  main;load;read 10
  main;load;alloc 5
  main;eval 10
  main;eval;eval 20
  main;eval;eval;alloc 45
  main;log;write 4
  alloc 6
  """

pub const branching = "main;a;b;x 50,main;a;b;y 10,main;a;c 20,main;d 20"

// Two functions that call each other.
pub const mutual = "main;f;g;f;g;x 6,main;f;g;f 3,main;f;g 1"

// Merged, `apply` has no row.
pub const interpreter = "main;eval;apply;eval 99,main;eval;print 1"

// The keys `Gztpu` trim this, and end on the small row `c`.
pub const small_chain = "main;big 999,main;a;b;c 1"

// A comma ends a line too, so that a small profile fits on one line of a test.
pub fn file_of(lines: Str) -> Text { lines.replace(",", "\n") }

pub fn profile_of(lines: Str) -> Profile { profile.parse(file_of(lines)) }

pub fn function_named(name: Str, names: [Text]) -> FunctionId {
  FunctionId(names.find_where(known => known == name) else panic("there's no {name}"))
}

pub fn names_of(functions: [FunctionId], names: [Text]) -> List<Text> {
  functions.map(function => names[function])
}

// The names from a top row down to this one.
pub fn path_to(id: NodeId, shown: Tree, names: [Text]) -> List<Text> {
  names_of(shown.path(id), names)
}
