// Groups traces into crashes, and counts them.
import ./findings { Finding, Site, Suspect }
import ./verdicts { Candidates, Certainty }

// The traces of one crash that the same releases fit. Traces are added as they end, so the examples
// aren't in order.
pub data Row { count: Int, examples: List<Finding> }

pub type Crash {
  pub readonly rows: Map<Candidates, Row> = Map(),
  pub readonly suspects: Set<Suspect> = Set(),  // of all its traces, and not just the examples
}
  // A row is never empty, and its examples are traces that it counts.
  claim every candidates, row in @rows {
    1 <= row.examples.size <= row.count
      and row.examples.all(example => example.candidates == candidates)
  }

pub fn Crash.count(self) -> Int {
  claim result == traces_in(self)

  @rows.values().sum(row => row.count)
}

pub fn Crash.count_of(self, certainty: Certainty) -> Int {
  claim result == traces_with(self, certainty)

  @rows.entry_list().sum(row => if row.key.certainty == certainty { row.value.count } else { 0 })
}

pub fn Crash.first_trace(self) -> Finding {
  claim every _, row in @rows { row.examples.all(example => result.start <= example.start) }

  examples = @rows.values().flat_map(row => row.examples)
  examples.min_by(example => example.start) else panic("a crash has a trace")
}

pub type Tally {
  pub readonly crashes: Map<List<Site>, Crash> = Map(),
  pub readonly trace_count: Int = 0,
  keeps_every_trace: Bool,  // otherwise a row's only example is its first trace
}
  // The crashes' counts add up to the number of traces.
  claim @trace_count == @crashes.values().sum(crash => traces_in(crash))

  // What's shown of a crash comes from its own traces.
  claim every sites, crash in @crashes {
    crash.rows.size > 0 and every _, row in crash.rows {
      row.examples.all(example => example.sites == sites)
        and row.examples.size == if @keeps_every_trace { row.count } else { 1 }
    }
  }

pub fn Tally.new(keeps_every_trace: Bool) -> Tally {
  claim result.trace_count == 0 and result.crashes.is_empty()

  Tally { keeps_every_trace }
}

pub fn Tally.count_of(self, certainty: Certainty) -> Int {
  claim result == total_with(self, certainty)

  var total = 0
  for _, crash in @crashes { total += crash.count_of(certainty) }
  total
}

pub fn Tally.add(edit self, finding: Finding) {
  claim @trace_count == old @trace_count + 1

  // The totals count a trace as certain only if its finding is.
  claim every certainty: Certainty {
    total_with(self, certainty)
      == total_with(old self, certainty) + Int(certainty == finding.candidates.certainty)
  }

  // A trace is counted once, under its own crash and its own releases, and no other count changes.
  claim every sites: List<Site> {
    every candidates: Candidates {
      is_own = sites == finding.sites and candidates == finding.candidates
      count_in(self, sites, candidates)
        == count_in(old self, sites, candidates) + if is_own { 1 } else { 0 }
    }
  }

  // Its crash keeps all its suspects, whether or not it's an example, and none is ever lost.
  claim every suspect in finding.suspects { @crashes[finding.sites].suspects.has(suspect) }
  claim every sites, had in old @crashes { @crashes[sites].suspects.has_all(had.suspects) }

  edit crash = @crashes.get_or_insert(finding.sites, Crash {})
  crash.add(finding, @keeps_every_trace)
  @trace_count += 1
}

fn Crash.add(edit self, finding: Finding, keeps_every_trace: Bool) {
  claim traces_in(self) == traces_in(old self) + 1
  claim every candidates: Candidates {
    (@rows.get(candidates)?.count else 0)
      == ((old @rows).get(candidates)?.count else 0) + Int(candidates == finding.candidates)
  }

  // A trace adds only to the count for its own certainty, so an ambiguous one is never certain.
  claim every certainty: Certainty {
    traces_with(self, certainty)
      == traces_with(old self, certainty)
        + if certainty == finding.candidates.certainty { 1 } else { 0 }
  }

  // A row's first trace is always among its examples, whenever it was added.
  claim @rows[finding.candidates].examples.any(example => example.start <= finding.start)
  claim every candidates, row in old @rows {
    every had in row.examples {
      @rows[candidates].examples.any(example => example.start <= had.start)
    }
  }

  claim every suspect: Suspect {
    @suspects.has(suspect) == ((old @suspects).has(suspect) or finding.suspects.has(suspect))
  }

  @suspects.extend(finding.suspects)
  edit row = @rows.get_or_insert(finding.candidates, Row { count: 0, examples: [] })
  row.count += 1
  if keeps_every_trace or row.examples.is_empty() {
    row.examples.push(finding)
  } else if finding.start < row.examples[0].start {
    row.examples[0] = finding
  }
}

spec fn count_in(tally: Tally, sites: List<Site>, candidates: Candidates) -> Int {
  crash = tally.crashes.get(sites) else return 0
  crash.rows.get(candidates)?.count else 0
}

pub spec fn total_with(tally: Tally, certainty: Certainty) -> Int {
  tally.crashes.values().sum(crash => traces_with(crash, certainty))
}

pub spec fn traces_in(crash: Crash) -> Int { crash.rows.values().sum(row => row.count) }

pub spec fn traces_with(crash: Crash, certainty: Certainty) -> Int {
  crash.rows.entry_list()
    .sum(row => if row.key.certainty == certainty { row.value.count } else { 0 })
}
