// Names a statement in a way that's the same in every release that has it, wherever it has moved to
// within its package.
import ./go_source { Function }
import ./releases { Release }

pub data StatementId {
  folder: Text,
  function: Text,  // such as "Cart.Total"
  text: Text,      // without its spaces, so that formatting doesn't matter
  repeat: Repeat?,
}

// Tells apart statements that read the same in one function, such as panic(err). Counting from the
// top would give them all new numbers when one is added. So they're counted from the nearest
// landmark above, which is a statement that occurs exactly once in each release that has this one.
pub data Repeat { landmark: Text?, number: Int }

// `function` and `statement` are indexes in the file at `path`.
pub data Position { release: Size, path: Text, function: Size, statement: Size }

// Naming a statement means searching its package in every release, and a log has the same few
// statements over and over, so the names are kept. It's only for one list of releases.
pub type Names { known: Map<Position, StatementId> = Map() }

pub fn Names.new() -> Names { Names {} }

pub fn Names.of(edit self, all: [Release], position: Position) -> StatementId {
  @known.get_or_insert_by(position, () => identify(all, position))
}

fn identify(all: [Release], position: Position) -> StatementId {
  Position { release, path, function, statement } = position
  declared = all[release].indexed_file(path).functions[function]
  folder = releases.parent(path)
  entries = entries_of(all[release], folder, declared)
  at = entries.find_where(entry => entry == :statement(path, function, statement))
    else panic("a release's files are listed under their folders")

  bodies = all.map(other => body_of(other, folder, declared))
  body = bodies[release]
  repeat = repeat_of(bodies, body, at)
  StatementId { folder, function: declared.full_name(), text: body[at], repeat }
}

// A package may have several functions of one name: its inits, or one for each platform. They're
// taken as one body. Each file's name comes before its part of that, so that it can be a landmark.
type Entry = file(path: Str) | statement(path: Str, function: Size, statement: Size)

fn entries_of(release: Release, folder: Str, like: Function) -> List<Entry> {
  from release, folder

  var entries = List<Entry>()
  for path in release.paths_in(folder).map(path => path[..]).sorted() {
    functions = release.indexed_file(path).functions
    if functions.any(function => is_namesake(function, like)) { entries.push(:file(path)) }
    for index, function in functions {
      if not is_namesake(function, like) { continue }
      for statement in 0..function.statements.size {
        entries.push(:statement(path, index, statement))
      }
    }
  }

  entries
}

fn is_namesake(function: Function, like: Function) -> Bool {
  function.name == like.name and function.receiver == like.receiver
}

fn body_of(release: Release, folder: Str, like: Function) -> List<Text> {
  entries_of(release, folder, like).map(entry => text_of(release, entry))
}

// A file's text has a space in it, so no statement reads the same.
fn text_of(release: Release, entry: Entry) -> Text {
  match entry {
    :file(path) => "file {path}"
    :statement(path, function, statement) =>
      release.indexed_file(path).functions[function].statements[statement].replace(" ", "")
  }
}

// `bodies` has the function's statements in each release, and `body` is one of them.
fn repeat_of(bodies: [List<Text>], body: [Text], at: Size) -> Repeat? {
  text = body[at]
  var others = bodies.filter(other => other.has(text) and other[..] != body)
  loop {
    landmarks = landmarks_of(body, others)
    if landmarks.has(text) { return none }

    // A release that lacks this repeat may lack the landmarks that are nearest to it, too. So that
    // release is left out, and the statement is named again.
    repeat = count_from_landmark(landmarks, body, at)
    if others.all(other => has_repeat(landmarks, other, text, repeat)) { return repeat }
    others.retain(other => has_repeat(landmarks, other, text, repeat))
  }
}

fn landmarks_of(body: [Text], others: [List<Text>]) -> Set<Text> {
  var landmarks = Set.of(body)
  keep_singles(edit landmarks, body)
  for other in others { keep_singles(edit landmarks, other) }
  landmarks
}

fn keep_singles(edit texts: Set<Text>, body: [Text]) {
  var counts = Map<Text, Int>()
  for text in body { counts.increment(text) }
  texts.retain(text => counts.get(text) == 1)
}

fn count_from_landmark(landmarks: Set<Text>, body: [Text], at: Size) -> Repeat {
  start = body[..at].find_last_where(above => landmarks.has(above))
  Repeat {
    landmark: start.map(index => body[index]),
    number: body[(start else 0)..=at].count(text => text == body[at]),
  }
}

fn has_repeat(landmarks: Set<Text>, body: [Text], text: Text, repeat: Repeat) -> Bool {
  start = body.find_where(above => above == repeat.landmark)
  below = if start is some(at) { body[at + 1..] } else { body }
  end = below.find_where(next => landmarks.has(next)) else below.size
  below[..end].count(other => other == text) >= repeat.number
}
