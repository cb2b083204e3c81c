// Names a statement in a way that's the same in every release that has it, wherever it has moved to
// within its package.
import ./go_source { Function }
import ./releases { Release }

pub data StatementId {
  folder: Text,
  function: Text,  // such as "Cart.Total"
  text: Text,      // without its spaces, so that formatting doesn't matter
  repeat: Repeat?,
}

// Tells apart statements that read the same in one function, such as panic(err). Counting from the
// top would give them all new numbers when one is added. So they're counted from the nearest
// landmark above, which is a statement that occurs exactly once in each release that has this one.
pub data Repeat { landmark: Text?, number: Int }

// `function` and `statement` are indexes in the file at `path`.
pub data Position { release: Size, path: Text, function: Size, statement: Size }

// Naming a statement means searching its package in every release, and a log has the same few
// statements over and over, so the names are kept. It's only for one list of releases.
pub type Names { known: Map<Position, StatementId> = Map() }

pub fn Names.new() -> Names { Names {} }

pub fn Names.of(edit self, all: [Release], position: Position) -> StatementId {
  @known.get_or_insert_by(position, () => identify(all, position))
}

fn identify(all: [Release], position: Position) -> StatementId {
  Position { path, function, statement, .. } = position
  release = all[position.release]
  declared = release.indexed_file(path).functions[function]
  folder = releases.parent(path)
  var at = statement
  each_namesake(release, folder, declared, (other_path, index, other) => {
    if (other_path, index) < (path, function) { at += other.statements.size }
  })

  body = body_of(release, folder, declared)
  repeat = repeat_of(all.map(other => body_of(other, folder, declared)), body, at)
  StatementId { folder, function: declared.full_name(), text: body[at], repeat }
}

// A package may have several functions of one name: its inits, or one for each platform. They're
// taken as one.
fn each_namesake(release: Release, folder: Str, like: Function, visit: fn(Str, Int, Function)) {
  for path in release.paths_in(folder).sorted() {
    for index, function in release.indexed_file(path).functions {
      if function.name == like.name and function.receiver == like.receiver {
        visit(path, index, function)
      }
    }
  }
}

fn body_of(release: Release, folder: Str, like: Function) -> List<Text> {
  var body = List<Text>()
  each_namesake(release, folder, like, (_, _, function) => {
    for text in function.statements { body.push(text.replace(" ", "")) }
  })

  body
}

// `bodies` has the function's statements in each release, and `body` is one of them.
fn repeat_of(bodies: [List<Text>], body: [Text], at: Size) -> Repeat? {
  text = body[at]
  var others = bodies.filter(other => other.has(text) and other[..] != body)
  loop {
    landmarks = landmarks_of(body, others)
    if landmarks.has(text) { return none }

    // A release that lacks this repeat may lack the landmarks that are nearest to it, too. So that
    // release is left out, and the statement is named again.
    repeat = count_from_landmark(landmarks, body, at)
    if others.all(other => has_repeat(landmarks, other, text, repeat)) { return repeat }
    others.retain(other => has_repeat(landmarks, other, text, repeat))
  }
}

fn landmarks_of(body: [Text], others: [List<Text>]) -> Set<Text> {
  var landmarks = Set.of(body)
  keep_singles(edit landmarks, body)
  for other in others { keep_singles(edit landmarks, other) }
  landmarks
}

fn keep_singles(edit texts: Set<Text>, body: [Text]) {
  var counts = Map<Text, Int>()
  for text in body { counts.increment(text) }
  texts.retain(text => counts.get(text) == 1)
}

fn count_from_landmark(landmarks: Set<Text>, body: [Text], at: Size) -> Repeat {
  start = body[..at].find_last_where(above => landmarks.has(above))
  Repeat {
    landmark: start.map(index => body[index]),
    number: body[(start else 0)..=at].count(text => text == body[at]),
  }
}

fn has_repeat(landmarks: Set<Text>, body: [Text], text: Text, repeat: Repeat) -> Bool {
  start = body.find_where(above => above == repeat.landmark)
  below = if start is some(at) { body[at + 1..] } else { body }
  end = below.find_where(next => landmarks.has(next)) else below.size
  below[..end].count(other => other == text) >= repeat.number
}
