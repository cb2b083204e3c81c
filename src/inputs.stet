// Reads the releases and the traces from the disk.
import io
import sha256
import system
import ./go_mod { GoMod }
import ./go_source { GoSource, InvalidSource, SourceFile }
import ./releases { Release }
import ./traces { Trace }

pub type BadRelease = no_module(name: Text) | no_source(name: Text)

// Files by the hash of their source. Most are the same in every release, so they're parsed once.
pub type ParsedFiles = Map<[u8; 32], Frozen<SourceFile>>

// `default_module` is for a folder that has no go.mod.
pub fn read_release(
  folder: Path,
  name: Str,
  default_module: Str?,
  edit parsed: ParsedFiles,
) -> Release {
  entries = io.walk(folder, below => not releases.is_ignored_folder(below))
  go_mod = if entries.any(entry => entry.name == "go.mod") {
    go_mod.parse(io.read_text("{folder}/go.mod"))
  } else {
    default_module.map(module => GoMod { module })
  }

  var release = Release.new(name, go_mod else fail BadRelease.no_module(name))
  for entry in entries {
    if entry.name.strip_suffix("/go.mod") is some(other_module) {
      release.skip_folder(other_module)
    } else if is_skipped_folder(entry) {
      release.skip_folder(entry.name)
    }
  }

  sources = entries.filter(entry => {
    entry.stat.kind is :file | :link and release.has_place_for(entry.name)
  })

  if sources.is_empty() { fail BadRelease.no_source(name) }
  for entry in sources { add_source(edit release, entry, edit parsed) }
  release
}

// A link to a folder isn't followed.
fn is_skipped_folder(entry: io.WalkEntry) -> Bool {
  if entry.stat.kind is :link { return not releases.is_source_file(entry.name) }
  entry.stat.kind is :folder and releases.is_ignored_folder(entry.name)
}

// A file that the compiler never saw, such as a template, mustn't stop the run.
fn add_source(edit release: Release, entry: io.WalkEntry, edit parsed: ParsedFiles) {
  source = io.read(entry.path) catch e {
    if entry.stat.kind is not :link { fail e }
    return skip_source(edit release, entry.name, "the link can't be followed")
  }

  hash = sha256.sha256(source)
  if not parsed.has(hash) {
    file = GoSource.parse(source) catch InvalidSource(invalid) {
      return skip_source(edit release, entry.name, invalid.message)
    }

    parsed[hash] = Frozen.of(file)
  }

  release.add_file(entry.name, parsed[hash])
}

fn skip_source(edit release: Release, path: Str, reason: Str) {
  warn("{release.name}/{path} is skipped, so less can be ruled out: {reason}")
  release.add_unread_file(path)
}

// Passes each trace to `handle`, with the name of its log. `logs` is a file or a folder of them, or
// none for standard input.
pub fn each_trace<E>(logs: Path?, name: Str, handle: fn(Str, Trace) fails E) {
  if logs is some(folder) and io.stat(folder)?.kind == :folder {
    for entry in logs_in(folder) {
      read_log(io.reader(entry.path), "{name}/{entry.name}", handle)
    }
  } else {
    read_log(io.reader_or_stdin(logs), name, handle)
  }
}

// Loggers often keep a link to their newest log beside it. That's left out, or the log's traces
// would be counted twice.
fn logs_in(folder: Path) -> List<io.WalkEntry> {
  entries = io
    .walk(folder, below => not is_hidden(below))
    .filter(entry => entry.stat.kind is :file | :link and not is_hidden(entry.name))

  var listed = Set.of(entries.map(entry => identity(entry.stat))), logs = List<io.WalkEntry>()
  for entry in take entries {
    if entry.stat.kind is :link and io.stat(entry.path) is some(target) {
      if listed.has(identity(target)) { continue }
      listed.add(identity(target))
    }

    logs.push(entry)
  }

  logs
}

fn identity(stat: io.Stat) -> (Int, Int) { (stat.device, stat.inode) }

fn is_hidden(path: Str) -> Bool { releases.file_name(path).starts_with(".") }

fn read_log<E>(take input: io.Reader, name: Str, handle: fn(Str, Trace) fails E) {
  var reader = traces.Reader.new(), has_trace = false
  loop {
    start = input.position()
    line = input.read_until('\n') else break
    has_line_end = input.position() - start > line.size
    text = line.utf8_lossy()
    if reader.add_line(text.trim_prefix("\u{feff}"), has_line_end) is some(trace) {
      has_trace = true
      handle(name, trace)
    }
  }

  if reader.finish() is some(trace) { return handle(name, trace) }
  if not has_trace { warn("{name} has no trace") }
}

fn warn(message: Str) {
  Log.line("crash-release: warning: {system.unquoted_line(message)}")
}
