// Adds up the crashes by release.
import ./tally { Crash }
import ./verdicts { Candidates }

pub data Total { traces: Int = 0, crashes: Int = 0 }

// Returns a total for each release, and for any other candidates that a trace has. So an ambiguous
// trace is counted once, and not for any one of the releases that fit it.
pub fn by_candidates(release_count: Size, crashes: [Crash]) -> Map<Candidates, Total> {
  var totals = Map<Candidates, Total>()
  for release in 0..release_count { totals[certainly(release)] = Total {} }

  for crash in crashes {
    for candidates, row in crash.rows {
      edit total = totals.get_or_insert(candidates, Total {})
      total.traces += row.count
      total.crashes += 1
    }
  }

  totals
}

// Returns the numbers of the crashes that are known to have happened in this release, and can't
// have happened in another. The first crash is number 1.
pub fn only_in(release: Size, crashes: [Crash]) -> List<Int> {
  own = certainly(release)
  var numbers = List<Int>()
  for at, crash in crashes {
    if crash.rows.has(own) and not may_be_elsewhere(crash, release) { numbers.push(at + 1) }
  }

  numbers
}

fn may_be_elsewhere(crash: Crash, release: Size) -> Bool {
  crash.rows.any((candidates, _) => candidates.releases.any(other => other != release))
}

fn certainly(release: Size) -> Candidates {
  Candidates { certainty: :certain, releases: [release] }
}
