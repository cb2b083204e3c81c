// Names a statement in a way that's the same in every release that has it, wherever it has moved to
// within its package.
import ./file_paths
import ./go_source { Function }
import ./releases { Release }

part proofs/statements

pub data StatementId {
  scope: Scope,
  text: Text,  // without its spaces, so that formatting doesn't matter
  repeat: Repeat?,
}

// A package may have several functions of one name: its inits, or one for each platform. They're
// taken as one.
pub data Scope { folder: Text, receiver: Text, function: Text }

// Tells apart statements that read the same in one function, such as panic(err). Counting from the
// top would give them all new numbers when one is added. So they're counted from the nearest
// landmark above, which is a statement that occurs exactly once in each release that has this one.
pub data Repeat { landmark: Text?, number: Int }

// `function` and `statement` are indexes in the file at `path`.
pub data Position { release: Size, path: Text, function: Size, statement: Size }

// Naming a statement means searching its package in every release, and a log has the same few
// statements over and over, so the names are kept. It's only for one list of releases.
pub type Names { known: Map<Position, StatementId> = Map() }

pub fn Names.new() -> Names { Names {} }

pub fn Names.of(edit self, all: [Release], position: Position) -> StatementId {
  proved require is_for(self, all)
  claim is_for(self, all) and result == identify(all, position)

  @known.get_or_insert_by(position, () => identify(all, position))
}

pub spec fn is_for(names: Names, all: [Release]) -> Bool {
  every position, id in names.known { id == identify(all, position) }
}

pub fn identify(all: [Release], position: Position) -> StatementId {
  claim result.scope == scope_of(all, position) and result.text == text_at(all, position)
  claim if is_unrepeated(all, position) { result.repeat is none }
  claim if body_of(all[position.release], result.scope) returns body
      and index_of(all[position.release], result.scope, position) returns at {
    body[at] == result.text and picks_out(result.repeat, body, at)
  }

  scope = scope_of(all, position)
  at = index_of(all[position.release], scope, position)
  bodies = bodies_of(all, scope)
  body = bodies[position.release]
  prove body == body_of(all[position.release], scope)
  prove body[at] == text_at(all, position)
  prove if is_unrepeated(all, position) {
    every release in 0..all.size { bodies[release].count_of(body[at]) <= 1 }
  } by {
    prove every release in 0..all.size { bodies[release].count_of(body[at]) <= 1 } by {
      unrepeated_in_body(all, position, release, bodies[release])
    }
  }

  StatementId { scope, text: body[at], repeat: repeat_of(bodies, body, at) }
}

fn scope_of(all: [Release], position: Position) -> Scope {
  declared = all[position.release].indexed_file(position.path).functions[position.function]
  Scope {
    folder: file_paths.parent(position.path),
    receiver: declared.receiver,
    function: declared.name,
  }
}

// Returns where the statement is in its release's body.
fn index_of(release: Release, scope: Scope, position: Position) -> Size {
  Position { path, function, statement, .. } = position
  files = files_in(release, scope.folder)
  entries_of(files, scope).find(:statement(path, function, statement))
    else panic("a release's files are listed under their folders")
}

fn bodies_of(all: [Release], scope: Scope) -> List<List<Text>> {
  all.map(release => body_of(release, scope))
}

fn body_of(release: Release, scope: Scope) -> List<Text> {
  files = files_in(release, scope.folder)
  entries_of(files, scope).map(entry => text_of(release, entry))
}

// This is all that a name depends on. It has no line numbers.
data File { path: Str, functions: [Function] }

fn files_in(release: Release, folder: Str) -> List<File> {
  from release, folder

  release.paths_in(folder)
    .map(path => File { path, functions: release.indexed_file(path).functions })
    .sorted_by(file => file.path)
}

// In a body, each file's name comes before its statements, so that it can be a landmark.
type Entry = file(path: Str) | statement(path: Str, function: Size, statement: Size)

fn entries_of(files: [File], scope: Scope) -> List<Entry> {
  from files
  claim every entry in result { files.any(file => is_entry_of(entry, file, scope)) }
  claim if files.all_distinct(file => file.path) { result.all_distinct(entry => entry) }

  var entries = List<Entry>()
  for at, file in files {
    invariant every entry in entries { files[..at].any(done => is_entry_of(entry, done, scope)) }

    if file.functions.any(function => is_in(function, scope)) { entries += entries_in(file, scope) }
  }

  entries
}

fn entries_in(file: File, scope: Scope) -> List<Entry> {
  from file
  claim every entry in result { is_entry_of(entry, file, scope) }
  claim result.all_distinct(entry => entry)

  var entries: List<Entry> = [:file(file.path)]
  for index, function in file.functions {
    invariant every entry in entries {
      is_entry_of(entry, file, scope) and if entry is :statement(_, done, _) { done < index }
    }

    if not is_in(function, scope) { continue }
    entries += List.filled_by(function.statements.size, at => Entry.statement(file.path, index, at))
  }

  entries
}

spec fn is_entry_of(entry: Entry, file: File, scope: Scope) -> Bool {
  match entry {
    :file(path) => path == file.path
    :statement(path, function, statement) => path == file.path
      and file.functions.get(function) is some(declared)
      and is_in(declared, scope)
      and statement < declared.statements.size
  }
}

fn is_in(function: Function, scope: Scope) -> Bool {
  function.name == scope.function and function.receiver == scope.receiver
}

// A file's text has a space in it, so no statement reads the same.
fn text_of(release: Release, entry: Entry) -> Text {
  match entry {
    :file(path) => "file {path}"
    :statement(path, function, statement) =>
      release.indexed_file(path).functions[function].statements[statement].replace(" ", "")
  }
}

// `bodies` has the function's statements in each release, and `body` is one of them.
fn repeat_of(bodies: [List<Text>], body: [Text], at: Size) -> Repeat? {
  claim at < body.size and picks_out(result, body, at)
  claim if is_single(body, body[at]) and bodies.all(other => other.count_of(body[at]) <= 1) {
    result is none
  }

  text = body[at]
  var others = bodies.filter(other => other.has(text) and other[..] != body)
  loop {
    invariant every other in others { bodies.has(other) and other.has(text) }

    landmarks = landmarks_of(body, others)
    if landmarks.has(text) { return none }

    // A release that lacks this repeat may lack the landmarks that are nearest to it, too. So that
    // release is left out, and the statement is named again.
    repeat = count_from_landmark(landmarks, body, at)
    if others.all(other => has_repeat(landmarks, other, text, repeat)) { return repeat }
    others.retain(other => has_repeat(landmarks, other, text, repeat))
  }
}

// Someone who has the text and the repeat can find their way to this statement.
spec fn picks_out(repeat: Repeat?, body: [Text], at: Int) -> Bool {
  Repeat { landmark, number } = repeat else return is_single(body, body[at])
  start = body.find_where(text => text == landmark) else 0
  start <= at and number == body[start..=at].count_of(body[at])
}

spec fn is_single(body: [Text], text: Text) -> Bool { body.count_of(text) == 1 }

fn landmarks_of(body: [Text], others: [List<Text>]) -> Set<Text> {
  claim every text: Text {
    result.has(text) == (is_single(body, text) and others.all(other => is_single(other, text)))
  }

  var landmarks = Set.of(body)
  keep_singles(edit landmarks, body)
  for other in others { keep_singles(edit landmarks, other) }
  landmarks
}

fn keep_singles(edit texts: Set<Text>, body: [Text]) {
  claim every text: Text {
    texts.has(text) == ((old texts).has(text) and is_single(body, text))
  }

  var counts = Map<Text, Int>()
  for at, text in body {
    invariant every other: Text { (counts.get(other) else 0) == body[..at].count_of(other) }

    counts.increment(text)
  }

  texts.retain(text => counts.get(text) == 1)
}

fn count_from_landmark(landmarks: Set<Text>, body: [Text], at: Size) -> Repeat {
  require at < body.size
  claim if landmarks.all(text => is_single(body, text)) { picks_out(result, body, at) }

  start = body[..at].find_last_where(above => landmarks.has(above))
  prove if start is some(index) and is_single(body, body[index]) {
    body.find_where(text => text == body[index]) == index
  }

  Repeat {
    landmark: start.map(index => body[index]),
    number: body[(start else 0)..=at].count(text => text == body[at]),
  }
}

fn has_repeat(landmarks: Set<Text>, body: [Text], text: Text, repeat: Repeat) -> Bool {
  start = body.find_where(above => above == repeat.landmark)
  below = if start is some(at) { body[at + 1..] } else { body }
  end = below.find_where(next => landmarks.has(next)) else below.size
  below[..end].count(other => other == text) >= repeat.number
}
