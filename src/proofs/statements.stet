// Which statements get one name, and which never do.
part of statements

// Different statements never get one name.
pub proof fn others_are_told_apart(all: [Release], a: Position, b: Position) {
  require is_position(all, a), is_position(all, b)
  claim if identify(all, a) returns first and identify(all, b) returns second and first == second {
    read_the_same(all, a, b) and if a.release == b.release { a == b }
  }

  if identify(all, a) returns first and identify(all, b) returns second and first == second {
    release = all[a.release]
    if a.release == b.release {
      picks_out_one(
        first.repeat,
        body_of(release, first.scope),
        index_of(release, first.scope, a),
        index_of(release, first.scope, b),
      )
    }
  }
}

// A statement keeps its name on any line of any file of its folder, whatever is edited around it,
// if no release has it twice in its function.
pub proof fn a_moved_statement_is_the_same(all: [Release], a: Position, b: Position) {
  require is_position(all, a), is_position(all, b), read_the_same(all, a, b), is_unrepeated(all, a)
  claim if identify(all, a) returns first and identify(all, b) returns second { first == second }
}

// Even a repeated statement keeps its name if all that has changed in its folder is which lines the
// code is on.
pub proof fn lines_are_ignored(all: [Release], a: Position, b: Position) {
  require is_position(all, a), is_position(all, b), b == Position { ..a, release: b.release }
  require have_same_functions(all[a.release], all[b.release], file_paths.parent(a.path))
  claim if identify(all, a) returns first and identify(all, b) returns second { first == second }

  if identify(all, a) returns first and identify(all, b) returns second {
    (one, other, scope) = (all[a.release], all[b.release], first.scope)
    prove scope == second.scope
    prove identical(files_in(one, scope.folder), files_in(other, scope.folder))
    prove index_of(one, scope, a) == index_of(other, scope, b)
    texts_agree(one, other, scope)
  }
}

proof fn texts_agree(one: Release, other: Release, scope: Scope) {
  require have_same_functions(one, other, scope.folder)
  require body_of(one, scope) returns _, body_of(other, scope) returns _
  claim body_of(one, scope) == body_of(other, scope)

  files = files_in(one, scope.folder)
  entries = entries_of(files, scope)
  prove identical(files, files_in(other, scope.folder))
  prove every file in files { one.paths_in(scope.folder).has(file.path) }
  prove every at, entry in entries { body_of(one, scope)[at] == body_of(other, scope)[at] } by {
    prove if entry is :statement(path, _, _) { one.paths_in(scope.folder).has(path) }
    prove text_of(one, entry) == text_of(other, entry)
  }
}

pub spec fn have_same_functions(one: Release, other: Release, folder: Str) -> Bool {
  one.paths_in(folder) == other.paths_in(folder) and every path in one.paths_in(folder) {
    one.indexed_file(path).functions == other.indexed_file(path).functions
  }
}

pub spec fn is_position(all: [Release], position: Position) -> Bool {
  all.get(position.release) is some(release)
    and release.file(position.path) is some(file)
    and file.functions.get(position.function) is some(function)
    and position.statement < function.statements.size
}

// Both are in one folder and in functions of one name, and their text differs only in its spaces.
pub spec fn read_the_same(all: [Release], a: Position, b: Position) -> Bool {
  (first, second) = (function_at(all, a), function_at(all, b))
  file_paths.parent(a.path) == file_paths.parent(b.path)
    and first.receiver == second.receiver
    and first.name == second.name
    and text_at(all, a) == text_at(all, b)
}

pub spec fn is_unrepeated(all: [Release], position: Position) -> Bool {
  every a: Position {
    every b: Position {
      if is_position(all, a) and is_position(all, b) and a.release == b.release {
        if read_the_same(all, position, a) and read_the_same(all, position, b) { a == b }
      }
    }
  }
}

spec fn function_at(all: [Release], position: Position) -> Function {
  all[position.release].indexed_file(position.path).functions[position.function]
}

spec fn text_at(all: [Release], position: Position) -> Text {
  function_at(all, position).statements[position.statement].replace(" ", "")
}

proof fn picks_out_one(repeat: Repeat?, body: [Text], a: Int, b: Int) {
  require 0 <= a < body.size, 0 <= b < body.size, body[a] == body[b]
  require picks_out(repeat, body, a), picks_out(repeat, body, b)
  claim a == b

  // The later one would have a higher number, since it counts itself as well as the earlier one.
  count_of_positive(body[min(a, b) + 1..max(a, b) + 1], body[a])
}

proof fn unrepeated_in_body(all: [Release], position: Position, release: Size, body: [Text]) {
  require is_position(all, position), is_unrepeated(all, position), release < all.size
  require body_of(all[release], scope_of(all, position)) returns _
  require body == body_of(all[release], scope_of(all, position))
  claim body.count_of(text_at(all, position)) <= 1

  scope = scope_of(all, position)
  text = text_at(all, position)
  files = files_in(all[release], scope.folder)
  entries = entries_of(files, scope)
  prove files.all_distinct(file => file.path)
  prove not text.has(' ')
  prove every j in 0..body.size {
    every i in 0..j { body[i] != text or body[j] != text }
  } by {
    if body[i] == text and body[j] == text {
      if entries[i] is :statement(path, function, statement)
          and entries[j] is :statement(other_path, other_function, other_statement) {
        a = Position { release, path, function, statement }
        b = Position {
          release,
          path: other_path,
          function: other_function,
          statement: other_statement,
        }

        prove is_position(all, a) and is_position(all, b)
        prove read_the_same(all, position, a) and read_the_same(all, position, b)
        prove a == b
      }
    }
  }
}
