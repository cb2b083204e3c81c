// Puts together all that's known of one trace: where it crashed, and which releases fit it.
import ./file_paths
import ./frames { Mismatch }
import ./lines { LogPosition }
import ./origins { Origin, Reading }
import ./releases { Release }
import ./statements { Names, Position, Repeat, StatementId }
import ./traces { Frame, Trace }
import ./verdicts { Candidates, Verdict }

part proofs/findings

// Where a trace crashed.
pub type Site =
  | statement(StatementId)
  | frame(function: Text, file_name: Text, line: Int)  // there's no source to go by

// A place in the app where a trace may have crashed, if it's from this release.
pub data Suspect {
  release: Size,
  site: Site,
  function: Text,  // the package and the name of the declared function that it's in
}

// What the report says of a trace's sites.
pub data Wording {
  statements: List<Text> = [],  // as they're written, in the order of the releases that have them
  has_line_with_no_source: Bool = false,
}

pub data Objection { release: Size, frame: Frame, why: Mismatch }

pub data Finding {
  log: Text,
  start: LogPosition,
  message: Text,
  crash_frame: Frame,

  // Traces are the same crash when these are equal. There are several if the frame's line is a
  // different statement in each of the possible releases.
  sites: List<Site>,
  wording: Wording,

  // A group has to settle on one site for each release. These are all that the trace leaves open.
  suspects: List<Suspect>,

  candidates: Candidates,
  objections: List<Objection>,  // one for each release that's ruled out
}

pub fn examine(all: [Release], log: Str, trace: Trace, edit names: Names) -> Finding {
  proved require statements.is_for(names, all)
  claim statements.is_for(names, all)

  spec ways = origins.readings_of(all, trace.frames)

  // A release is listed exactly when no frame contradicts it.
  claim every index in 0..all.size {
    result.candidates.releases.has(index) == every at in 0..trace.frames.size {
      verdicts.check(all[index], trace.frames, ways, at) is not :contradicts(_)
    }
  }

  // No release is dropped in silence, and the frame that's named against one is the one at fault.
  claim every index in 0..all.size {
    result.candidates.releases.has(index)
      != result.objections.any(objection => objection.release == index)
  }

  claim every objection in result.objections {
    objection.release < all.size and any at in 0..trace.frames.size {
      trace.frames[at] == objection.frame
        and verdicts.check(all[objection.release], trace.frames, ways, at)
          == :contradicts(objection.why)
    }
  }

  // A trace is certain exactly when one release is left, and some frame was found in its source.
  spec possible = result.candidates.releases
  claim possible.strictly_sorted((a, b) => a < b) and possible.all(release => release < all.size)
  claim (result.candidates.certainty is :unmatched) == possible.is_empty()
  claim (result.candidates.certainty is :certain)
    == (possible is [only] and any at in 0..trace.frames.size {
      verdicts.check(all[only], trace.frames, ways, at) is :fits(..)
    })

  // Its sites are what its crash frame points to in the possible releases, each once and in order.
  spec crash_at = crash_frame_index(
    trace.frames[..trace.crashed_count],
    leading_reading(all, possible, trace.frames, ways),
  )
  claim result.crash_frame == trace.frames[crash_at]
  claim are_sites_of(result.sites, all, possible, trace.frames, ways, crash_at)

  // No statement that it may have crashed at is left out of its suspects.
  claim every release in possible {
    every found in ways { covers(result.suspects, all, release, trace, found) }
  }

  claim result.log == log and result.start == trace.start and result.message == trace.message

  stack = trace.frames
  readings = origins.readings_of(all, stack)
  judged = verdicts.judge_all(all, stack, readings)
  candidates = verdicts.candidates(judged)
  found = leading_reading(all, candidates.releases, stack, readings)
  crashed_at = crash_frame_index(stack[..trace.crashed_count], found)
  (sites, wording) = sites_in(all, candidates, stack, readings, crashed_at, edit names)
  Finding {
    log,
    start: trace.start,
    message: trace.message,
    crash_frame: stack[crashed_at],
    sites,
    wording,
    suspects: suspects_in(all, candidates.releases, trace, readings, edit names),
    candidates,
    objections: objections_in(judged, stack),
  }
}

// Returns the reading that says which frame crashed.
fn leading_reading(
  all: [Release],
  possible: [Size],
  stack: [Frame],
  readings: [Reading],
) -> [Origin] {
  from readings
  require verdicts.are_readings_of(readings, stack)
  claim result.size == stack.size

  first = possible.first() else return readings[0]
  verdicts.reading_for(all[first], stack, readings)
}

fn objections_in(judged: [Verdict], stack: [Frame]) -> List<Objection> {
  claim every index in 0..judged.size {
    (judged[index] is :ruled_out(..)) == result.any(objection => objection.release == index)
  }

  claim every objection in result {
    judged.get(objection.release) is some(:ruled_out(at, why))
      and stack.get(at) == objection.frame
      and why == objection.why
  }

  var objections = List<Objection>()
  for release, verdict in judged {
    if verdict is :ruled_out(at, why) {
      objections.push(Objection { release, frame: stack[at], why })
    }
  }

  objections
}

// A site that a frame points to in one release, and how that release writes its statement.
data Spot { site: Site, statement: Str? }

// Returns each spot that the frame at index `at` may be at in one release, the likeliest first.
fn spots_of(
  all: [Release],
  release: Size,
  stack: [Frame],
  found: [Origin],
  at: Size,
  edit names: Names,
) -> List<Spot> {
  from all
  proved require statements.is_for(names, all)
  proved require release < all.size and at < stack.size and found.size == stack.size
  claim statements.is_for(names, all) and not result.is_empty()
  claim match frames.check(all[release], stack, found, at) {
    :fits(path, function, likeliest) => result[0].site
        == :statement(statements.identify(all, Position {
          release,
          path,
          function,
          statement: likeliest,
        }))
      and every statement in frames.possible_statements(
        all[release],
        path,
        function,
        stack,
        found,
        at,
      ) {
        id = statements.identify(all, Position { release, path, function, statement })
        any spot in result { spot.site == :statement(id) }
      }
    else => result[0].site == frame_site(stack[at])
  }

  :fits(path, function, _) = frames.check(all[release], stack, found, at)
    else return [Spot { site: site_of_frame(stack[at]), statement: none }]

  written = all[release].indexed_file(path).functions[function].statements[..]
  var spots = List<Spot>()
  for statement in frames.possible_statements(all[release], path, function, stack, found, at) {
    id = names.of(all, Position { release, path, function, statement })
    spots.push(Spot { site: :statement(id), statement: written[statement] })
  }

  spots
}

// A group takes one frame of the trace's, and the likeliest spot for it in each possible release.
fn sites_in(
  all: [Release],
  candidates: Candidates,
  stack: [Frame],
  readings: [Reading],
  crashed_at: Size,
  edit names: Names,
) -> (List<Site>, Wording) {
  proved require statements.is_for(names, all)
  proved require every release in candidates.releases { release < all.size }
  proved require crashed_at < stack.size and verdicts.are_readings_of(readings, stack)
  claim statements.is_for(names, all)
  claim are_sites_of(result.0, all, candidates.releases, stack, readings, crashed_at)

  var sites = List<Site>(), wording = Wording {}
  for at, release in candidates.releases {
    invariant statements.is_for(names, all)
    invariant sites.all_distinct(site => site)
    invariant every site in sites {
      any done in 0..at {
        site == site_in(all, candidates.releases[done], stack, readings, crashed_at)
      }
    }

    invariant every done in 0..at {
      sites.has(site_in(all, candidates.releases[done], stack, readings, crashed_at))
    }

    found = verdicts.reading_for(all[release], stack, readings)
    spots = spots_of(all, release, stack, found, crashed_at, edit names)
    if not sites.has(spots[0].site) {
      sites.push(spots[0].site)
      if spots[0].statement is some(text) { wording.statements.push(text) }
    }
  }

  if sites.is_empty() { sites.push(site_of_frame(stack[crashed_at])) }
  sites.sort_by(site => sort_key(site))
  wording.has_line_with_no_source = sites.any(site => site is :frame(..))
  (sites, wording)
}

// "Only here" takes every spot, under each reading that fits. Those may differ on which frame
// crashed.
fn suspects_in(
  all: [Release],
  possible: [Size],
  trace: Trace,
  readings: [Reading],
  edit names: Names,
) -> List<Suspect> {
  proved require statements.is_for(names, all)
  proved require every release in possible { release < all.size }
  proved require verdicts.are_readings_of(readings, trace.frames)
  claim statements.is_for(names, all)
  claim every release in possible {
    every found in readings { covers(result, all, release, trace, found) }
  }

  var suspects = List<Suspect>()
  for release in possible {
    for found in readings {
      // If there's just one reading, it's the one that left the release possible.
      if readings.size == 1 or not verdicts.rules_out(all[release], trace.frames, found) {
        suspects += suspects_under(all, release, trace, found, edit names)
      }
    }
  }

  suspects
}

fn suspects_under(
  all: [Release],
  release: Size,
  trace: Trace,
  found: [Origin],
  edit names: Names,
) -> List<Suspect> {
  proved require statements.is_for(names, all)
  proved require release < all.size and found.size == trace.frames.size
  claim statements.is_for(names, all) and covers(result, all, release, trace, found)

  stack = trace.frames
  at = crash_frame_index(stack[..trace.crashed_count], found)
  if found[at] is :outside { return [] }

  function = "{stack[at].symbol.package}.{stack[at].symbol.function_name()}"
  spots_of(all, release, stack, found, at, edit names)
    .map(spot => Suspect { release, site: spot.site, function })
}

// If this reading fits the release, each statement that it leaves open there is a suspect.
spec fn covers(
  suspects: [Suspect],
  all: [Release],
  release: Size,
  trace: Trace,
  found: [Origin],
) -> Bool {
  stack = trace.frames
  at = crash_frame_index(stack[..trace.crashed_count], found)
  :fits(path, function, _) = frames.check(all[release], stack, found, at) else return true
  verdicts.rules_out(all[release], stack, found)
    or every statement in frames.possible_statements(
      all[release],
      path,
      function,
      stack,
      found,
      at,
    ) {
      id = statements.identify(all, Position { release, path, function, statement })
      any suspect in suspects {
        suspect.release == release and suspect.site == :statement(id)
      }
    }
}

// No two sites have one key, so the same sites always come in the same order.
fn sort_key(site: Site) -> (Int, Str, Str, Str, Str, Str, Int) {
  match site {
    :frame(function, file_name, line) => (0, function, file_name, "", "", "", line)
    :statement(StatementId { scope, text, repeat }) => {
      (kind, landmark, number): (Int, Str, Int) = match repeat {
        none => (1, "", 0)
        some(Repeat { landmark: none, number }) => (2, "", number)
        some(Repeat { landmark: some(above), number }) => (3, above, number)
      }

      (kind, scope.folder, scope.receiver, scope.function, text, landmark, number)
    }
  }
}

spec fn are_sites_of(
  sites: [Site],
  all: [Release],
  possible: [Size],
  stack: [Frame],
  readings: [Reading],
  at: Size,
) -> Bool {
  if possible.is_empty() { return sites == [frame_site(stack[at])] }

  is_in_order(sites)
    and (every site in sites {
      any release in possible { site == site_in(all, release, stack, readings, at) }
    })
    and every release in possible { sites.has(site_in(all, release, stack, readings, at)) }
}

spec fn is_in_order(sites: [Site]) -> Bool {
  sites.all_distinct(site => site) and sites.sorted((a, b) => sort_key(a) < sort_key(b))
}

// What the frame at index `at` points to in one release.
spec fn site_in(
  all: [Release],
  release: Size,
  stack: [Frame],
  readings: [Reading],
  at: Size,
) -> Site {
  match verdicts.check(all[release], stack, readings, at) {
    :fits(path, function, statement) =>
      :statement(statements.identify(all, Position { release, path, function, statement }))
    else => frame_site(stack[at])
  }
}

spec fn frame_site(frame: Frame) -> Site {
  :frame(frame.function, file_paths.file_name(frame.file), frame.line)
}

fn site_of_frame(frame: Frame) -> Site {
  :frame(frame.function, file_paths.file_name(frame.file), frame.line)
}

// Returns the app's innermost frame. What's above a panic was only called to handle it, so that
// comes second. Otherwise every crash would be the statement that logs it or panics again.
fn crash_frame_index(stack: [Frame], found: [Origin]) -> Size {
  require 1 <= stack.size <= found.size
  claim result < stack.size

  // If the app has a frame below every panic, it's the innermost of those.
  claim every at in 0..stack.size {
    if found[at] is not :outside and is_below_panics(stack, at) {
      result <= at and found[result] is not :outside and is_below_panics(stack, result)
    }
  }

  // It's never someone else's frame while the app has one.
  claim if found[result] is :outside { found[..stack.size].all(origin => origin is :outside) }

  start = if stack.find_last_where(frame => frame.function == "panic") is some(at) {
    at + 1
  } else {
    0
  }

  for at in start..stack.size {
    if found[at] is not :outside { return at }
  }

  for at in 0..start {
    if found[at] is not :outside { return at }
  }

  for at in start..stack.size {
    if stack[at].symbol.package != "runtime" { return at }
  }

  0
}

spec fn is_below_panics(stack: [Frame], at: Int) -> Bool {
  stack[at..].all(frame => frame.function != "panic")
}
