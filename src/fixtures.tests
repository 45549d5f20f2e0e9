// Makes profiles from the short form that tests write, and puts names to their functions and rows.
import ./profile { FunctionId, Profile }
import ./tree { NodeId, Tree }

// A comma ends a line too, so that a small profile fits on one line of a test.
pub fn file_of(lines: Str) -> Text { lines.replace(",", "\n") }

pub fn profile_of(lines: Str) -> Profile { profile.parse(file_of(lines)) }

pub fn function_named(name: Str, names: [Text]) -> FunctionId {
  FunctionId(names.find_where(known => known == name) else panic("there's no {name}"))
}

pub fn names_of(functions: [FunctionId], names: [Text]) -> List<Text> {
  functions.map(function => names[function])
}

// The names from a top row down to this one.
pub fn path_to(id: NodeId, shown: Tree, names: [Text]) -> List<Text> {
  names_of(shown.path(id), names)
}
