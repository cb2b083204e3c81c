// Names a statement in a way that's the same in every release that has it, wherever it has moved to
// within its package.
import ./go_source { Function }
import ./releases { Release }

pub data StatementId {
  folder: Text,
  function: Text,  // such as "Cart.Total"
  text: Text,      // without its spaces, so that formatting doesn't matter
  repeat: Repeat?,
}

// Tells apart statements that read the same in one function, such as panic(err). Counting from the
// top would give them all new numbers when one is added. So they're counted from the nearest
// landmark above, which is a statement that every release has exactly once.
pub data Repeat { landmark: Text?, number: Int }

// `function` and `statement` are indexes in the file at `path`.
pub data Position { release: Size, path: Text, function: Size, statement: Size }

// Naming a statement means searching its package in every release, and a log has the same few
// statements over and over, so the names are kept. It's only for one list of releases.
pub type Names { known: Map<Position, StatementId> = Map() }

pub fn Names.new() -> Names { Names {} }

pub fn Names.of(edit self, all: [Release], position: Position) -> StatementId {
  @known.get_or_insert_by(position, () => identify(all, position))
}

fn identify(all: [Release], position: Position) -> StatementId {
  Position { path, function, statement, .. } = position
  release = all[position.release]
  declared = release.indexed_file(path).functions[function]
  folder = releases.parent(path)
  var at = statement
  each_namesake(release, folder, declared, (other_path, index, other) => {
    if (other_path, index) < (path, function) { at += other.statements.size }
  })

  body = body_of(release, folder, declared)
  repeat = repeat_of(all.map(other => body_of(other, folder, declared)), body, at)
  StatementId { folder, function: declared.full_name(), text: body[at], repeat }
}

// A package may have several functions of one name: its inits, or one for each platform. They're
// taken as one.
fn each_namesake(release: Release, folder: Str, like: Function, visit: fn(Str, Int, Function)) {
  for path in release.paths_in(folder).sorted() {
    for index, function in release.indexed_file(path).functions {
      if function.name == like.name and function.receiver == like.receiver {
        visit(path, index, function)
      }
    }
  }
}

fn body_of(release: Release, folder: Str, like: Function) -> List<Text> {
  var body = List<Text>()
  each_namesake(release, folder, like, (_, _, function) => {
    for text in function.statements { body.push(text.replace(" ", "")) }
  })

  body
}

// `bodies` has the function's statements in each release, and `body` is one of them.
fn repeat_of(bodies: [List<Text>], body: [Text], at: Size) -> Repeat? {
  text = body[at]
  tallies = bodies.filter(other => other.has(text)).map(other => count_each(other))
  if tallies.all(tally => tally.get(text) == 1) { return none }

  var number = 1
  for above in body[..at].reversed() {
    if tallies.all(tally => tally.get(above) == 1) { return Repeat { landmark: above, number } }
    if above == text { number += 1 }
  }

  Repeat { landmark: none, number }
}

fn count_each(body: [Text]) -> Map<Text, Int> {
  var counts = Map<Text, Int>()
  for text in body { counts.increment(text) }
  counts
}
