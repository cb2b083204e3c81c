// Puts together all that's known of one trace: where it crashed, and which releases fit it.
import ./frames { Mismatch }
import ./origins { Origin }
import ./releases { Release }
import ./statements { Names, Position, StatementId }
import ./traces { Frame, Trace }
import ./verdicts { Candidates }

// Where a trace crashed.
pub type Site =
  | statement(StatementId)
  | frame(function: Text, file_name: Text, line: Int)  // there's no source to go by

pub data Objection { release: Size, frame: Frame, why: Mismatch }

pub data Finding {
  log: Text,
  log_line: Int,
  message: Text,
  crash_frame: Frame,

  // Traces are the same crash when these are equal. There are several if the frame's line is a
  // different statement in each of the possible releases.
  sites: List<Site>,
  statement_texts: List<Text>,  // how each of those statements is written

  candidates: Candidates,
  objections: List<Objection>,  // one for each release that's ruled out
}

pub fn examine(all: [Release], log: Str, trace: Trace, edit names: Names) -> Finding {
  stack = trace.frames
  found = origins.find(all, stack)
  judged = verdicts.judge_all(all, stack, found)
  candidates = verdicts.candidates(judged)

  var objections = List<Objection>()
  for release, verdict in judged {
    if verdict is :ruled_out(at, why) {
      objections.push(Objection { release, frame: stack[at], why })
    }
  }

  crashed_at = crash_frame_index(stack[..trace.crashed_count], found)
  crash_frame = stack[crashed_at]
  var sites = List<Site>(), statement_texts = List<Text>()
  for index in candidates.releases {
    release = all[index]
    :fits(path, function, statement) = frames.check(release, stack, found, crashed_at) else {
      sites.push_unique(site_of_frame(crash_frame))
      continue
    }

    site = Site.statement(names.of(all, Position { release: index, path, function, statement }))
    if not sites.has(site) {
      sites.push(site)
      statement_texts.push(release.indexed_file(path).functions[function].statements[statement])
    }
  }

  if sites.is_empty() { sites.push(site_of_frame(crash_frame)) }
  sites.sort_by(site => "{site}")
  Finding {
    log,
    log_line: trace.log_line,
    message: trace.message,
    crash_frame,
    sites,
    statement_texts,
    candidates,
    objections,
  }
}

fn site_of_frame(frame: Frame) -> Site {
  :frame(frame.function, releases.file_name(frame.file), frame.line)
}

// Returns the app's innermost frame. What's above a panic was only called to handle it, so that
// comes second. Otherwise every crash would be the statement that logs it or panics again.
fn crash_frame_index(stack: [Frame], found: [Origin]) -> Size {
  require 1 <= stack.size <= found.size

  start = if stack.find_last_where(frame => frame.function == "panic") is some(at) {
    at + 1
  } else {
    0
  }

  for at in start..stack.size {
    if found[at] is not :outside { return at }
  }

  for at in 0..start {
    if found[at] is not :outside { return at }
  }

  for at in start..stack.size {
    if stack[at].symbol.package != "runtime" { return at }
  }

  0
}
