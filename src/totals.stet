// Adds up the crashes by release.
import ./tally { Crash }
import ./verdicts { Candidates, certainly }

pub data Total { traces: Int = 0, crashes: Int = 0 }

// Returns a total for each release, and for any other candidates that a trace has. So an ambiguous
// trace is counted once, and not for any one of the releases that fit it.
pub fn by_candidates(release_count: Size, crashes: [Crash]) -> Map<Candidates, Total> {
  // No trace is lost or counted twice.
  claim result.values().sum(total => total.traces) == crashes.sum(crash => tally.traces_in(crash))

  // Each total counts just the traces that have its candidates, and the crashes that they're in.
  claim every candidates: Candidates {
    (result.get(candidates)?.traces else 0) == crashes.sum(crash => traces_of(crash, candidates))
      and (result.get(candidates)?.crashes else 0)
        == crashes.count(crash => crash.rows.has(candidates))
  }

  // Every release has a total, and nothing else has an empty one.
  claim every release in 0..release_count { result.has(certainly(release)) }
  claim every candidates, total in result { candidates.certainty is :certain or total.traces > 0 }

  var totals = Map<Candidates, Total>()
  for release in 0..release_count {
    invariant every done in 0..release { totals.has(certainly(done)) }
    invariant every candidates, total in totals {
      candidates.certainty is :certain and total == Total {}
    }

    invariant totals.values().sum(total => total.traces) == 0

    totals[certainly(release)] = Total {}
  }

  for crash in crashes { add_crash(edit totals, crash) }

  totals
}

fn add_crash(edit totals: Map<Candidates, Total>, crash: Crash) {
  claim totals.values().sum(total => total.traces)
    == (old totals).values().sum(total => total.traces) + tally.traces_in(crash)
  claim every candidates: Candidates {
    (had, has) = ((old totals).get(candidates), totals.get(candidates))
    (has?.traces else 0) == (had?.traces else 0) + traces_of(crash, candidates)
      and (has?.crashes else 0) == (had?.crashes else 0) + Int(crash.rows.has(candidates))
      and (has is not none) == (had is not none or crash.rows.has(candidates))
  }

  for candidates, row in crash.rows {
    edit total = totals.get_or_insert(candidates, Total {})
    total.traces += row.count
    total.crashes += 1
  }
}

spec fn traces_of(crash: Crash, candidates: Candidates) -> Int {
  crash.rows.get(candidates)?.count else 0
}
