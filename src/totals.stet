// Adds up the crashes by release.
import ./tally { Crash }
import ./verdicts { Candidates }

pub data Total { traces: Int = 0, crashes: Int = 0 }

// Returns a total for each release, and for any other candidates that a trace has. So an ambiguous
// trace is counted once, and not for any one of the releases that fit it.
pub fn by_candidates(release_count: Size, crashes: [Crash]) -> Map<Candidates, Total> {
  var totals = Map<Candidates, Total>()
  for release in 0..release_count {
    totals[Candidates { certainty: :certain, releases: [release] }] = Total {}
  }

  for crash in crashes {
    for candidates, row in crash.rows {
      edit total = totals.get_or_insert(candidates, Total {})
      total.traces += row.count
      total.crashes += 1
    }
  }

  totals
}
