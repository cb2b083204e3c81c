// Adds up the crashes by release.
import ./findings { Site, Suspect }
import ./tally { Crash }
import ./verdicts { Candidates }

pub data Total { traces: Int = 0, crashes: Int = 0 }

// Returns a total for each release, and for any other candidates that a trace has. So an ambiguous
// trace is counted once, and not for any one of the releases that fit it.
pub fn by_candidates(release_count: Size, crashes: [Crash]) -> Map<Candidates, Total> {
  // No trace is lost or counted twice.
  claim result.values().sum(total => total.traces) == crashes.sum(crash => tally.traces_in(crash))

  // Each total counts just the traces that have its candidates, and the crashes that they're in.
  claim every candidates: Candidates {
    (result.get(candidates)?.traces else 0) == crashes.sum(crash => traces_of(crash, candidates))
      and (result.get(candidates)?.crashes else 0)
        == crashes.count(crash => crash.rows.has(candidates))
  }

  // Every release has a total, and nothing else has an empty one.
  claim every release in 0..release_count { result.has(certainly(release)) }
  claim every candidates, total in result { candidates.certainty is :certain or total.traces > 0 }

  var totals = Map<Candidates, Total>()
  for release in 0..release_count {
    invariant every done in 0..release { totals.has(certainly(done)) }
    invariant every candidates, total in totals {
      candidates.certainty is :certain and total == Total {}
    }

    invariant totals.values().sum(total => total.traces) == 0

    totals[certainly(release)] = Total {}
  }

  for crash in crashes { add_crash(edit totals, crash) }

  totals
}

fn add_crash(edit totals: Map<Candidates, Total>, crash: Crash) {
  claim totals.values().sum(total => total.traces)
    == (old totals).values().sum(total => total.traces) + tally.traces_in(crash)
  claim every candidates: Candidates {
    (had, has) = ((old totals).get(candidates), totals.get(candidates))
    (has?.traces else 0) == (had?.traces else 0) + traces_of(crash, candidates)
      and (has?.crashes else 0) == (had?.crashes else 0) + Int(crash.rows.has(candidates))
      and (has is not none) == (had is not none or crash.rows.has(candidates))
  }

  for candidates, row in crash.rows {
    edit total = totals.get_or_insert(candidates, Total {})
    total.traces += row.count
    total.crashes += 1
  }
}

// Returns the numbers of the crashes that are known to have happened in this release, and can't
// have happened in another. The first crash is number 1.
pub fn only_in(release: Size, crashes: [Crash]) -> List<Int> {
  claim result.strictly_sorted((a, b) => a < b)
  claim every number in result { 1 <= number <= crashes.size }
  claim every at, crash in crashes {
    has_no_other = every candidates, _ in crash.rows {
      candidates.releases.all(possible => possible == release)
    }

    result.has(at + 1)
      == (crash.rows.has(certainly(release))
        and has_no_other
        and every own in crash.suspects { not may_have_crashed_elsewhere(own, release, crashes) })
  }

  own = certainly(release)
  elsewhere = Elsewhere.new(release, crashes)
  var numbers = List<Int>()
  for at, crash in crashes {
    if not crash.rows.has(own) or may_be_elsewhere(crash, release) { continue }
    if not crash.suspects.any(suspect => elsewhere.may_have(suspect)) { numbers.push(at + 1) }
  }

  numbers
}

spec fn may_have_crashed_elsewhere(own: Suspect, release: Size, crashes: [Crash]) -> Bool {
  any crash in crashes {
    any other in crash.suspects { other.release != release and may_be_same(own, other) }
  }
}

// With no statement to go by, a site may be any of its function's.
spec fn may_be_same(a: Suspect, b: Suspect) -> Bool {
  a.site == b.site or (a.function == b.function and (a.site is :frame(..) or b.site is :frame(..)))
}

// Where any trace may have crashed in the other releases.
data Elsewhere {
  sites: Set<Site> = Set(),
  functions: Set<Text> = Set(),
  functions_with_no_statement: Set<Text> = Set(),
}

fn Elsewhere.new(release: Size, crashes: [Crash]) -> Elsewhere {
  claim every own: Suspect {
    result.may_have(own) == may_have_crashed_elsewhere(own, release, crashes)
  }

  var elsewhere = Elsewhere {}
  for crash in crashes { elsewhere.add_crash(crash, release) }

  elsewhere
}

fn Elsewhere.add_crash(edit self, crash: Crash, release: Size) {
  claim every own: Suspect {
    @may_have(own)
      == ((old self).may_have(own)
        or any other in crash.suspects { other.release != release and may_be_same(own, other) })
  }

  for suspect in crash.suspects {
    if suspect.release != release { @add(suspect) }
  }
}

fn Elsewhere.add(edit self, suspect: Suspect) {
  claim every own: Suspect {
    @may_have(own) == ((old self).may_have(own) or may_be_same(own, suspect))
  }

  @sites.add(suspect.site)
  @functions.add(suspect.function)
  if suspect.site is :frame(..) { @functions_with_no_statement.add(suspect.function) }
}

fn Elsewhere.may_have(self, suspect: Suspect) -> Bool {
  @sites.has(suspect.site)
    or @functions_with_no_statement.has(suspect.function)
    or (suspect.site is :frame(..) and @functions.has(suspect.function))
}

fn may_be_elsewhere(crash: Crash, release: Size) -> Bool {
  crash.rows.any((candidates, _) => candidates.releases.any(other => other != release))
}

fn certainly(release: Size) -> Candidates {
  claim result.certainty is :certain and result.releases == [release]

  Candidates { certainty: :certain, releases: [release] }
}

spec fn traces_of(crash: Crash, candidates: Candidates) -> Int {
  crash.rows.get(candidates)?.count else 0
}
