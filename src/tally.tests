import random
import ./fixtures { trace_of }
import ./lines { LogPosition }
import ./statements

type Line = Int where 1 <= it <= 3

fn finding_at(line: Int, certainty: Certainty, log_line: Int) -> Finding {
  var names = statements.Names.new()
  Finding {
    ..findings.examine([], "log", trace_of(["a.f /a.go:{line}"]), edit names),
    start: LogPosition { log: 0, line: log_line },
    candidates: Candidates { certainty, releases: [] },
  }
}

test "the counts and examples match a plain count, in whatever order traces end" (
  seen: List<(Line, Certainty)>,
  keeps_all: Bool,
  seed: u64,
) {
  var tally = Tally.new(keeps_all)
  var order = List.filled_by(seen.size, at => at)
  var rng = random.new(seed)
  rng.shuffle(edit order)
  for at in order { tally.add(finding_at(seen[at].0, seen[at].1, at)) }

  expect tally.crashes.size == Set.of(seen.map(trace => trace.0)).size
  for sites, crash in tally.crashes {
    [:frame(_, _, line)] = sites[..] else panic("there's no source")
    expect crash.count() == seen.count(trace => trace.0 == line)
    expect crash.first_trace().start.line == seen.find_where(trace => trace.0 == line)
    for candidates, row in crash.rows {
      is_own = List.filled_by(seen.size, at => seen[at] == (line, candidates.certainty))
      expect crash.count_of(candidates.certainty) == is_own.count(own => own)
      expect row.examples.map(example => example.start.line).min() == is_own.find(true)
      expect row.examples.size == if keeps_all { row.count } else { 1 }
    }
  }
}
