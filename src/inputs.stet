// Reads the releases and the traces from the disk.
import io
import sha256
import system
import ./file_paths
import ./go_mod { GoMod }
import ./go_source { GoSource, InvalidSource, SourceFile }
import ./lines { RawLine, LogPosition, Positions }
import ./logs { LogReader }
import ./releases { Release }
import ./sources
import ./traces { Trace }

pub type BadRelease = no_module(name: Text) | no_source(name: Text)

// Files by the hash of their source. Most are the same in every release, so they're parsed once.
pub type ParsedFiles = Map<[u8; 32], Frozen<SourceFile>>

// `default_module` is for a folder that has no go.mod.
pub fn read_release(
  folder: Path,
  name: Str,
  default_module: Str?,
  edit parsed: ParsedFiles,
) -> Release {
  claim if succeeds { result.name == name }

  entries = io.walk(folder, below => not releases.is_ignored_folder(below))
  go_mod = if entries.any(entry => entry.name == "go.mod") {
    go_mod.parse(io.read_text("{folder}/go.mod"))
  } else {
    default_module.map(module => GoMod { module })
  }

  var release = Release.new(name, go_mod else fail BadRelease.no_module(name))
  for entry in entries {
    if entry.name.strip_suffix("/go.mod") is some(other_module) {
      release.skip_folder(other_module)
    } else if is_skipped_folder(entry) {
      release.skip_folder(entry.name)
    }
  }

  sources = entries.filter(entry => {
    entry.stat.kind is :file | :link and release.has_place_for(entry.name)
  })

  if sources.is_empty() { fail BadRelease.no_source(name) }
  for entry in sources { add_source(edit release, entry, edit parsed) }
  release
}

// A link to a folder isn't followed.
fn is_skipped_folder(entry: io.WalkEntry) -> Bool {
  if entry.stat.kind is :link { return not releases.is_source_file(entry.name) }
  entry.stat.kind is :folder and releases.is_ignored_folder(entry.name)
}

// A file that the compiler never saw, such as a template, mustn't stop the run.
fn add_source(edit release: Release, entry: io.WalkEntry, edit parsed: ParsedFiles) {
  source = io.read(entry.path) catch e {
    if entry.stat.kind is not :link { fail e }
    return skip_source(edit release, entry.name, "the link can't be followed")
  }

  hash = sha256.sha256(source)
  if not parsed.has(hash) {
    file = GoSource.parse(source) catch InvalidSource(invalid) {
      return skip_source(edit release, entry.name, invalid.message)
    }

    parsed[hash] = Frozen.of(file)
  }

  release.add_file(entry.name, parsed[hash])
}

fn skip_source(edit release: Release, path: Str, reason: Str) {
  warn("{release.name}/{path} is skipped, so less can be ruled out: {reason}")
  release.add_unread_file(path)
}

// `path` is none for standard input.
pub data LogFile { name: Text, path: Path? }

// `path` is a log or a folder of them, or none for standard input.
pub fn find_logs(path: Path?, name: Str) -> List<LogFile> {
  if path is some(folder) and io.stat(folder)?.kind == :folder {
    logs_in(folder, name).map(entry => LogFile { name: "{name}/{entry.name}", path: entry.path })
  } else {
    [LogFile { name, path }]
  }
}

// Loggers often keep a link to their newest log, or to its folder, beside it. That's left out, or
// the log's traces would be counted twice.
fn logs_in(folder: Path, name: Str) -> List<io.WalkEntry> {
  entries =
    io.walk(folder, below => not is_dot_name(below)).filter(entry => not is_dot_name(entry.name))

  // These are read under their own names, so no symbolic link has to stand for them.
  var listed = Set.of(entries.map(entry => identity(entry.stat)))
  if io.stat(folder) is some(top) { listed.add(identity(top)) }

  var chosen = Set<(Int, Int)>(), logs = List<io.WalkEntry>()
  for entry in take entries {
    if entry.stat.kind is not :file | :link { continue }

    // A loop of links is invalid, and one that leads out of the folder is denied.
    followed = io.stat(entry.path) catch io.Error { reason: :invalid, .. } { none }
    if followed is none and entry.stat.kind is :link {
      warn("{name}/{entry.name} is a broken link, so it's skipped")
      continue
    }

    target = identity(followed else entry.stat)
    is_listed_elsewhere =
      entry.stat.kind is :link and target != identity(entry.stat) and listed.has(target)
    if is_listed_elsewhere or chosen.has(target) { continue }

    chosen.add(target)
    logs.push(entry)
  }

  logs
}

fn identity(stat: io.Stat) -> (Int, Int) { (stat.device, stat.inode) }

fn is_dot_name(path: Str) -> Bool { file_paths.file_name(path).starts_with(".") }

pub type OpenLog {
  name: Text,
  input: io.Reader,
  position: LogPosition,  // of the last line that was read
  pub readonly reader: LogReader,
  has_trace: Bool = false,
}

// `number` is its place among the logs.
pub fn open(log: LogFile, number: Size) -> OpenLog {
  claim if succeeds {
    not result.reader.is_read and result.reader.unreturned() == 0
  }

  OpenLog {
    name: log.name,
    input: io.reader_or_stdin(log.path),
    position: LogPosition { log: number, line: 0 },
    reader: LogReader.new(),
  }
}

// Returns none once there are no more.
pub fn OpenLog.next_trace(edit self) -> Trace? {
  // It returns each trace that's found, and it doesn't stop before the log does.
  claim if succeeds {
    sources.traces_found() + old @reader.unreturned()
      == Int(result is not none) + @reader.unreturned()
  }

  claim if succeeds and result is some(trace) { LogReader.next_trace returned some(trace) }
  claim if succeeds and result is none { @reader.is_finished() }
  claim if succeeds and @reader.is_read and not old @reader.is_read {
    last io.Reader.read_until returned none
  }

  // No line is passed over.
  claim if succeeds { @reader.line_count == old @reader.line_count + lines_read() }

  loop {
    invariant sources.traces_found() + old @reader.unreturned() == @reader.unreturned()
      and @reader.line_count == old @reader.line_count + lines_read()
    invariant if @reader.is_read and not old @reader.is_read {
      last io.Reader.read_until returned none
    }

    if @reader.next_trace() is some(trace) {
      @has_trace = true
      return trace
    }

    if @reader.is_read { break }
    @read_line()
  }

  if not @has_trace { warn("{@name} has no trace") }
  none
}

fn OpenLog.read_line(edit self) {
  proved require not @reader.is_read

  offset = @input.position()
  bytes = @input.read_until('\n') else return @reader.end()
  has_end = @input.position() - offset > bytes.size
  @position.line += 1
  @reader.add_line(RawLine { bytes, positions: Positions.new(@position), has_end })
}

spec fn lines_read() -> Int {
  io.Reader.read_until.calls.count(call => call.result is some(some(_)))
}

fn warn(message: Str) {
  Log.line("crash-release: warning: {system.unquoted_line(message)}")
}
