// Words the results.
import printf
import ./frames { Mismatch }
import ./releases { Release }
import ./traces { Trace }
import ./verdicts { Candidates, Verdict }

// Says which releases fit a trace, and what rules out each of the others.
pub fn describe_trace(all: [Release], log: Str, trace: Trace, judged: [Verdict]) -> Text {
  found = verdicts.candidates(judged)
  var lines: List<Text> = ["{log}:{trace.log_line}: {found.certainty}: {names(all, found)}"]
  for index, verdict in judged {
    if verdict is :ruled_out(at, why) {
      frame = trace.frames[at]
      lines.push(
        "  not {all[index].name}: {frame.function} at {frame.file}:{frame.line}: {reason(why)}"
      )
    }
  }

  printable(lines)
}

fn names(all: [Release], found: Candidates) -> Text {
  if found.releases.is_empty() { return "none of these releases" }
  found.releases.map(index => "{all[index].name}").join(", ")
}

fn reason(why: Mismatch) -> Text {
  match why {
    :no_file => "the release has no such file"
    :no_code => "that line isn't code of any function"
    :other_function(name) => "that line is in {name}"
    :no_call(callee) => "that line can't call {callee}"
  }
}

// Anyone who can crash the app can choose what's in a trace, so control characters are replaced.
fn printable(lines: [Text]) -> Text {
  lines.map(line => "{printf.replace_control_chars(line)}\n").join("")
}
