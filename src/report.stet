// Words the results.
import printf
import ./file_paths
import ./findings { Finding }
import ./frames { Mismatch }
import ./only_here
import ./releases { Release }
import ./tally { Crash, Row, Tally }
import ./totals { Total }
import ./traces { Frame }
import ./verdicts { Candidates, Certainty }

pub fn render(all: [Release], counted: Tally, is_by_release: Bool) -> Text {
  // The totals come first, and then each crash, once. No line is left out, and all that the option
  // changes is to put the table between them.
  spec inserted = if is_by_release { describe_table(all, ranked(counted)) } else { [] }
  spec wanted = [describe_totals(counted)] + inserted + describe_crashes(all, ranked(counted))
  claim result == wanted.map(line => printable(line)).join("")

  // The table's traces add up to the number in the first line.
  claim if is_by_release {
    table_rows(all.size, ranked(counted)).sum(row => row.value.traces) == counted.trace_count
  }

  crashes = ranked(counted)
  var lines: List<Text> = [describe_totals(counted)]
  if is_by_release { lines += describe_table(all, crashes) }
  lines += describe_crashes(all, crashes)
  lines.map(line => printable(line)).join("")
}

// Anyone who can crash the app can choose what's in a trace, so control characters are replaced.
fn printable(line: Str) -> Text {
  claim if line.bytes.all(byte => ' ' <= byte <= '~') { result == line + "\n" }

  "{printf.replace_control_chars(line)}\n"
}

fn describe_totals(counted: Tally) -> Text {
  // The numbers are the tally's.
  spec totals = counts_text(
    tally.total_with(counted, :certain),
    tally.total_with(counted, :ambiguous),
    tally.total_with(counted, :unmatched),
  )
  spec traces = with_noun(counted.trace_count, "trace", "traces")
  claim result
    == traces + " in " + with_noun(counted.crashes.size, "crash", "crashes") + " (" + totals + ")"

  counts = by_certainty(certainty => counted.count_of(certainty))
  prove counts == totals
  trace_count = counted.trace_count.with_noun("trace", "traces")
  "{trace_count} in {counted.crashes.size.with_noun("crash", "crashes")} ({counts})"
}

fn describe_table(all: [Release], crashes: [Crash]) -> List<Text> {
  // Each row is printed once, with its own total.
  claim result[..2] == ["", "By release:"]
  claim result[2..] == table_rows(all.size, crashes).flat_map(row => {
    [describe_total(all, row.key, row.value)] + describe_only_here(row.key, crashes)
  })

  var lines: List<Text> = ["", "By release:"]
  lines + table_rows(all.size, crashes).flat_map(row => {
    [describe_total(all, row.key, row.value)] + describe_only_here(row.key, crashes)
  })
}

fn table_rows(release_count: Size, crashes: [Crash]) -> List<MapEntry<Candidates, Total>> {
  claim is_permutation(result, totals.by_candidates(release_count, crashes).entry_list())
  claim result.sum(row => row.value.traces) == crashes.sum(crash => tally.traces_in(crash))

  totals.by_candidates(release_count, crashes)
    .entry_list()
    .sorted_by(row => (Int(row.key.certainty), row.key.releases[..]))
}

fn describe_total(all: [Release], candidates: Candidates, total: Total) -> Text {
  // Only traces that are certain are printed under a release's bare name.
  spec listed = names(all, candidates.releases)
  spec counts = with_noun(total.traces, "trace", "traces")
    + " in "
    + with_noun(total.crashes, "crash", "crashes")
  claim match candidates.certainty {
    :certain => result == "  {listed}: " + counts
    :ambiguous => result == "  ambiguous ({listed}): " + counts
    :unmatched => result == "  no release: " + counts
  }

  label: Text = match candidates.certainty {
    :certain => names(all, candidates.releases)
    :ambiguous => "ambiguous ({names(all, candidates.releases)})"
    :unmatched => "no release"
  }

  trace_count = total.traces.with_noun("trace", "traces")
  "  {label}: {trace_count} in {total.crashes.with_noun("crash", "crashes")}"
}

fn describe_only_here(candidates: Candidates, crashes: [Crash]) -> List<Text> {
  claim if candidates.certainty is not :certain { result.is_empty() }
  claim if candidates.certainty is :certain and candidates.releases is [release] {
    listed = only_here.crash_numbers(release, crashes).map(number => "Crash {number}")
    if listed.is_empty() {
      result.is_empty()
    } else {
      result == ["    only here: {listed.join(", ")}"]
    }
  }

  if candidates.certainty is not :certain { return [] }

  numbers = only_here.crash_numbers(candidates.releases[0], crashes)
  if numbers.is_empty() { return [] }
  ["    only here: {numbers.map(number => "Crash {number}").join(", ")}"]
}

fn describe_crashes(all: [Release], crashes: [Crash]) -> List<Text> {
  claim result
    == range_list(0, crashes.size).flat_map(at => describe_crash(all, at + 1, crashes[at]))

  var lines = List<Text>()
  for at, crash in crashes { lines += describe_crash(all, at + 1, crash) }
  lines
}

// The commonest crash comes first. A tie goes to the one whose first trace comes first.
fn ranked(counted: Tally) -> List<Crash> {
  claim is_permutation(result, counted.crashes.values())
  claim result.sorted((a, b) => tally.traces_in(a) > tally.traces_in(b))
  claim result.sorted((a, b) => {
    tally.traces_in(a) > tally.traces_in(b)
      or (tally.traces_in(a) == tally.traces_in(b)
        and a.first_trace().start < b.first_trace().start)
  })

  counted.crashes.values().sorted_by(crash => (-crash.count(), crash.first_trace().start))
}

fn by_certainty(count_of: fn(Certainty) -> Int) -> Text {
  Certainty.all.map(certainty => "{count_of(certainty).with_commas()} {certainty.name}").join(", ")
}

fn describe_crash(all: [Release], number: Int, crash: Crash) -> List<Text> {
  // It begins with the crash's own counts.
  spec traces = with_noun(tally.traces_in(crash), "trace", "traces")
  spec totals = counts_text(
    tally.traces_with(crash, :certain),
    tally.traces_with(crash, :ambiguous),
    tally.traces_with(crash, :unmatched),
  )
  claim result[1] == "Crash {number}: " + traces + " (" + totals + ")"

  // After its statement come its possible releases, and then each of its rows, once.
  claim result[2..]
    == describe_site(crash)
      + ["  possible releases: {names(all, possible_releases(crash))}"]
      + rows_of(crash).flat_map(row => describe_row(all, row.key, row.value))

  counts = by_certainty(certainty => crash.count_of(certainty))
  prove counts == totals  // Without this step, the proof takes a long search.
  var lines: List<Text> = [
    "",
    "Crash {number}: {crash.count().with_noun("trace", "traces")} ({counts})",
  ]
  lines += describe_site(crash)
  lines.push("  possible releases: {names(all, possible_releases(crash))}")
  lines + rows_of(crash).flat_map(row => describe_row(all, row.key, row.value))
}

fn describe_site(crash: Crash) -> List<Text> {
  first = crash.first_trace()
  var places = first.wording.statements.map(text => shortened(text))
  if first.wording.has_line_with_no_source { places.push("a line with no source to go by") }

  var lines: List<Text> = ["  in {first.crash_frame.function}"]
  for at, place in places { lines.push("  {if at == 0 { "at" } else { "or" }} {place}") }
  lines
}

fn possible_releases(crash: Crash) -> List<Size> {
  // A release is listed, once, exactly when it could have produced one of the crash's traces.
  claim result.all_distinct(release => release)
  claim every release: Size {
    result.has(release) == any candidates, _ in crash.rows { candidates.releases.has(release) }
  }

  Set.of(crash.rows.keys().flat_map(candidates => candidates.releases)).keys().sorted()
}

fn rows_of(crash: Crash) -> List<MapEntry<Candidates, Row>> {
  claim is_permutation(result, crash.rows.entry_list())

  crash.rows.entry_list().sorted_by(row => (Int(row.key.certainty), row.key.releases[..]))
}

fn describe_row(all: [Release], candidates: Candidates, row: Row) -> List<Text> {
  // It has its own count, certainty and releases, and then its examples.
  spec listed = names(all, candidates.releases)
  claim result[0] == "  {row.count.with_commas()} {word_for(candidates.certainty)}: {listed}"
  claim examples_of(row).flat_map(example => describe_trace(all, example)).is_prefix_of(result[1..])

  var lines: List<Text> = [
    "  {row.count.with_commas()} {candidates.certainty.name}: {names(all, candidates.releases)}",
  ]
  lines += examples_of(row).flat_map(example => describe_trace(all, example))
  unlisted = row.count - row.examples.size
  if unlisted > 0 { lines.push("    and {unlisted.with_commas()} more") }
  lines
}

fn examples_of(row: Row) -> List<Finding> {
  claim is_permutation(result, row.examples)
  claim result.sorted((a, b) => a.start < b.start)

  row.examples.sorted_by(example => example.start)
}

fn describe_trace(all: [Release], finding: Finding) -> List<Text> {
  // Each release that's ruled out is named, with the frame that contradicts it.
  claim result.size == finding.objections.size + 1
  claim every at, objection in finding.objections {
    Frame { function, file, line, .. } = objection.frame
    (release, file_name) = (all[objection.release].name, file_paths.file_name(file))
    result[at + 1]
      == "      not {release}: {function} at {file_name}:{line}: {reason(objection.why)}"
  }

  message = if finding.message.is_empty() { "" } else { ": {shortened(finding.message)}" }
  heading = "    {finding.log}:{finding.start.line}: {location(finding.crash_frame)}{message}"
  [heading] + finding.objections.map(objection => {
    frame = "{objection.frame.function} at {location(objection.frame)}"
    "      not {all[objection.release].name}: {frame}: {reason(objection.why)}"
  })
}

fn names(all: [Release], indexes: [Size]) -> Text {
  claim if not indexes.is_empty() { result == indexes.map(index => all[index].name).join(", ") }

  if indexes.is_empty() { "none" } else { indexes.map(index => "{all[index].name}").join(", ") }
}

fn location(frame: Frame) -> Text { "{file_paths.file_name(frame.file)}:{frame.line}" }

fn reason(why: Mismatch) -> Text {
  match why {
    :no_file => "the release has no such file"
    :no_code => "that line isn't code of any function"
    :other_function(name) => "that line is in {name}"
    :no_call(callee) => "that line can't call {callee}"
  }
}

const max_shown_bytes = 160

fn shortened(text: Str) -> Text {
  if text.size <= max_shown_bytes { text } else { "{text.first_bytes(max_shown_bytes)}..." }
}

// These are for claims, whose numbers have no limit.
spec fn with_noun(count: Int, one: Str, many: Str) -> [u8] {
  decimal_with_commas(count) + " " + if count == 1 { one } else { many }
}

spec fn counts_text(certain: Int, ambiguous: Int, unmatched: Int) -> [u8] {
  decimal_with_commas(certain)
    + " certain, "
    + decimal_with_commas(ambiguous)
    + " ambiguous, "
    + decimal_with_commas(unmatched)
    + " unmatched"
}

spec fn word_for(certainty: Certainty) -> Str {
  match certainty {
    :certain => "certain"
    :ambiguous => "ambiguous"
    :unmatched => "unmatched"
  }
}

// Nobody is told that a release brought a crash for which the report lists another.
pub proof fn only_here_has_no_other_release(release: Size, crashes: [Crash], other: Size) {
  claim every number in only_here.crash_numbers(release, crashes) {
    possible_releases(crashes[number - 1]).has(other) == (other == release)
  }
}
