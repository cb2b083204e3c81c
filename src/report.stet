// Words the results.
import printf
import ./findings { Finding }
import ./frames { Mismatch }
import ./releases { Release }
import ./tally { Crash, Tally }
import ./traces { Frame }
import ./verdicts { Candidates, Certainty }

// The commonest crash comes first. A tie keeps the order of the logs.
pub fn render(all: [Release], counted: Tally) -> Text {
  crashes = counted.crashes.values().sorted_by(crash => -crash.count())
  totals = by_certainty(certainty => crashes.sum(crash => crash.count_of(certainty)))
  trace_count = counted.trace_count.with_noun("trace", "traces")
  var lines: List<Text> = [
    "{trace_count} in {crashes.size.with_noun("crash", "crashes")} ({totals})",
  ]
  for at, crash in crashes { lines += describe_crash(all, at + 1, crash) }

  // Anyone who can crash the app can choose what's in a trace, so control characters are replaced.
  lines.map(line => "{printf.replace_control_chars(line)}\n").join("")
}

fn by_certainty(count_of: fn(Certainty) -> Int) -> Text {
  Certainty.all.map(certainty => "{count_of(certainty).with_commas()} {certainty.name}").join(", ")
}

fn describe_crash(all: [Release], number: Int, crash: Crash) -> List<Text> {
  counts = by_certainty(certainty => crash.count_of(certainty))
  first = crash.rows.values()[0].examples[0]
  var lines: List<Text> = [
    "",
    "Crash {number}: {crash.count().with_noun("trace", "traces")} ({counts})",
    "  in {first.crash_frame.function}",
  ]

  for at, text in first.statement_texts {
    lines.push("  {if at == 0 { "at" } else { "or" }} {shortened(text)}")
  }

  if first.statement_texts.size < first.sites.size {
    lines.push("  {if first.sites.size == 1 { "at" } else { "or" }} a line with no source to go by")
  }

  possible = crash.rows.keys().flat_map(candidates => candidates.releases)
  lines.push("  possible releases: {names(all, Set.of(possible).keys().sorted())}")

  rows = crash.rows.entry_list().sorted_by(row => (Int(row.key.certainty), row.key.releases[..]))
  for row in rows {
    lines.push(
      "  {row.value.count.with_commas()} {row.key.certainty.name}: {names(all, row.key.releases)}"
    )
    for example in row.value.examples { lines += describe_trace(all, example) }
    unlisted = row.value.count - row.value.examples.size
    if unlisted > 0 { lines.push("    and {unlisted.with_commas()} more") }
  }

  lines
}

fn describe_trace(all: [Release], finding: Finding) -> List<Text> {
  message = if finding.message.is_empty() { "" } else { ": {shortened(finding.message)}" }
  heading = "    {finding.log}:{finding.log_line}: {location(finding.crash_frame)}{message}"
  [heading] + finding.objections.map(objection => {
    frame = "{objection.frame.function} at {location(objection.frame)}"
    "      not {all[objection.release].name}: {frame}: {reason(objection.why)}"
  })
}

fn names(all: [Release], indexes: [Size]) -> Text {
  if indexes.is_empty() { "none" } else { indexes.map(index => "{all[index].name}").join(", ") }
}

fn location(frame: Frame) -> Text { "{releases.file_name(frame.file)}:{frame.line}" }

fn reason(why: Mismatch) -> Text {
  match why {
    :no_file => "the release has no such file"
    :no_code => "that line isn't code of any function"
    :other_function(name) => "that line is in {name}"
    :no_call(callee) => "that line can't call {callee}"
  }
}

const max_shown_bytes = 160

fn shortened(text: Str) -> Text {
  if text.size <= max_shown_bytes { text } else { "{text.first_bytes(max_shown_bytes)}..." }
}
