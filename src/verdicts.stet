// Decides which releases could have produced a trace.
import ./frames { Mismatch }
import ./lookups
import ./origins { Origin, Reading }
import ./releases { Release }
import ./traces { Frame }

pub type Verdict =
  | fits       // at least one frame fits its source, and none contradicts it
  | unchecked  // its source has nothing to say about any of the frames
  | ruled_out(frame: Size, why: Mismatch)

// Returns the first reading that doesn't rule the release out, or else the likeliest for it.
pub fn reading_for(release: Release, stack: [Frame], readings: [Reading]) -> [Origin] {
  from readings
  require are_readings_of(readings, stack)
  claim result.size == stack.size and readings.any(reading => reading[..] == result)

  // A wrong guess at the build folder can't rule a release out.
  claim if readings.any(reading => is_clear(release, stack, reading)) {
    is_clear(release, stack, result)
  }

  if readings.size == 1 { return readings[0] }
  clear = readings.find_where(reading => not rules_out(release, stack, reading))
  readings[clear else lookups.likeliest_for(release, stack, readings)]
}

pub fn rules_out(release: Release, stack: [Frame], found: [Origin]) -> Bool {
  require found.size == stack.size

  judge(release, stack, found) is :ruled_out(..)
}

pub fn are_readings_of(readings: [Reading], stack: [Frame]) -> Bool {
  not readings.is_empty() and readings.all(reading => reading.size == stack.size)
}

spec fn is_clear(release: Release, stack: [Frame], found: [Origin]) -> Bool {
  every at in 0..stack.size {
    frames.check(release, stack, found, at) is not :contradicts(_)
  }
}

// How a frame fits a release, under the reading that the release is judged by.
pub spec fn check(release: Release, stack: [Frame], readings: [Reading], at: Size) -> frames.Fit {
  frames.check(release, stack, reading_for(release, stack, readings), at)
}

// Returns a verdict for each release.
pub fn judge_all(all: [Release], stack: [Frame], readings: [Reading]) -> List<Verdict> {
  require are_readings_of(readings, stack)
  claim result.size == all.size

  // A release is ruled out only with a named frame that contradicts its source.
  claim every index in 0..all.size {
    if result[index] is :ruled_out(at, why) {
      at < stack.size and check(all[index], stack, readings, at) == :contradicts(why)
    }
  }

  // Any frame that contradicts a release rules it out.
  claim every index in 0..all.size {
    if result[index] is not :ruled_out(..) {
      every at in 0..stack.size {
        check(all[index], stack, readings, at) is not :contradicts(_)
      }
    }
  }

  // A release that's left only counts as fitting if one of the frames was found in its source.
  claim every index in 0..all.size {
    if result[index] is not :ruled_out(..) {
      (result[index] is :fits)
        == any at in 0..stack.size { check(all[index], stack, readings, at) is :fits(..) }
    }
  }

  all.map(release => judge(release, stack, reading_for(release, stack, readings)))
}

fn judge(release: Release, stack: [Frame], found: [Origin]) -> Verdict {
  require found.size == stack.size
  claim match result {
    :ruled_out(at, why) =>
      at < stack.size and frames.check(release, stack, found, at) == :contradicts(why)
    else => every at in 0..stack.size {
      frames.check(release, stack, found, at) is not :contradicts(_)
    }
  }

  claim if result is not :ruled_out(..) {
    (result is :fits)
      == any at in 0..stack.size { frames.check(release, stack, found, at) is :fits(..) }
  }

  var has_fit = false
  for at in 0..stack.size {
    match frames.check(release, stack, found, at) {
      :contradicts(why) => return :ruled_out(at, why)
      :fits(..) => has_fit = true
      :unchecked => {}
    }
  }

  if has_fit { :fits } else { :unchecked }
}

pub type Certainty = certain | ambiguous | unmatched

// The releases that could have produced a trace, as indexes in the list of releases.
pub data Candidates { certainty: Certainty, releases: List<Size> }

// The candidates of a trace that's certain to be this release's.
pub fn certainly(release: Size) -> Candidates {
  claim result.certainty is :certain and result.releases == [release]

  Candidates { certainty: :certain, releases: [release] }
}

pub fn candidates(verdicts: [Verdict]) -> Candidates {
  // Every release that isn't ruled out is listed, and no other.
  claim every index in 0..verdicts.size {
    result.releases.has(index) == (verdicts[index] is not :ruled_out(..))
  }

  claim every index in result.releases { index < verdicts.size }
  claim result.releases.strictly_sorted((a, b) => a < b)
  claim (result.certainty is :unmatched) == result.releases.is_empty()
  claim (result.certainty is :certain) == (result.releases is [only] and verdicts[only] is :fits)

  // Nobody is told that a trace is certain while a second release could have produced it.
  claim if result.certainty is :certain {
    every first in 0..verdicts.size {
      every second in 0..first {
        verdicts[first] is :ruled_out(..) or verdicts[second] is :ruled_out(..)
      }
    }
  }

  var possible = List<Size>()
  for index, verdict in verdicts {
    if verdict is not :ruled_out(..) { possible.push(index) }
  }

  certainty: Certainty = match possible[..] {
    [] => :unmatched
    [only] if verdicts[only] is :fits => :certain
    else => :ambiguous
  }

  Candidates { certainty, releases: possible }
}
