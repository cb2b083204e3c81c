// Decides which crashes the table of --by-release lists as "only here".
//
// Two things keep a crash off a release's list. One of its own traces may fit another release. Or a
// trace in any group may be that same statement crashing in another release.
import ./findings { Site, Suspect }
import ./tally { Crash }
import ./verdicts { certainly }

// Returns the numbers of the crashes that are known to have happened in this release, and can't
// have happened in another. The first crash is number 1.
pub fn crash_numbers(release: Size, crashes: [Crash]) -> List<Int> {
  claim result.strictly_sorted((a, b) => a < b)
  claim every number in result { 1 <= number <= crashes.size }
  claim every at, crash in crashes {
    has_no_other = every candidates, _ in crash.rows {
      candidates.releases.all(possible => possible == release)
    }

    result.has(at + 1)
      == (crash.rows.has(certainly(release))
        and has_no_other
        and every own in crash.suspects { not may_have_crashed_elsewhere(own, release, crashes) })
  }

  own = certainly(release)
  others = OtherSuspects.new(release, crashes)
  var numbers = List<Int>()
  for at, crash in crashes {
    if not crash.rows.has(own) or fits_another_release(crash, release) { continue }
    if not crash.suspects.any(suspect => others.has_match_for(suspect)) { numbers.push(at + 1) }
  }

  numbers
}

// Returns true if one of the crash's own traces may be from another release.
fn fits_another_release(crash: Crash, release: Size) -> Bool {
  crash.rows.any((candidates, _) => candidates.releases.any(other => other != release))
}

spec fn may_have_crashed_elsewhere(own: Suspect, release: Size, crashes: [Crash]) -> Bool {
  any crash in crashes {
    any other in crash.suspects { other.release != release and may_be_same(own, other) }
  }
}

// With no statement to go by, a site may be any of its function's.
spec fn may_be_same(a: Suspect, b: Suspect) -> Bool {
  a.site == b.site or (a.function == b.function and (a.site is :frame(..) or b.site is :frame(..)))
}

// Where any trace, in any group, may have crashed in the other releases.
data OtherSuspects {
  sites: Set<Site> = Set(),
  functions: Set<Text> = Set(),
  functions_with_no_statement: Set<Text> = Set(),
}

fn OtherSuspects.new(release: Size, crashes: [Crash]) -> OtherSuspects {
  claim every own: Suspect {
    result.has_match_for(own) == may_have_crashed_elsewhere(own, release, crashes)
  }

  var others = OtherSuspects {}
  for crash in crashes { others.add_crash(crash, release) }

  others
}

fn OtherSuspects.add_crash(edit self, crash: Crash, release: Size) {
  claim every own: Suspect {
    @has_match_for(own)
      == ((old self).has_match_for(own)
        or any other in crash.suspects { other.release != release and may_be_same(own, other) })
  }

  for suspect in crash.suspects {
    if suspect.release != release { @add(suspect) }
  }
}

fn OtherSuspects.add(edit self, suspect: Suspect) {
  claim every own: Suspect {
    @has_match_for(own) == ((old self).has_match_for(own) or may_be_same(own, suspect))
  }

  @sites.add(suspect.site)
  @functions.add(suspect.function)
  if suspect.site is :frame(..) { @functions_with_no_statement.add(suspect.function) }
}

fn OtherSuspects.has_match_for(self, suspect: Suspect) -> Bool {
  @sites.has(suspect.site)
    or @functions_with_no_statement.has(suspect.function)
    or (suspect.site is :frame(..) and @functions.has(suspect.function))
}
