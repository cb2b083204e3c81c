// crash-release TRACES RELEASE...
import cli
import io
import system
import ./findings
import ./inputs { BadRelease }
import ./releases { Release }
import ./report
import ./sources
import ./statements
import ./tally { Tally }

// Works out which releases of a Go app could have produced each stack trace.
data Options {
  traces: cli.FileOrDash,  // a log, a folder of logs, or - for standard input
  folders: Folders,        // the source of each release
  module: Text?,           // the module path of any release that has no go.mod
  every_trace: Bool,       // list every trace, and not just the first of each kind
  by_release: Bool,        // add a table of each release's traces and crashes
}

type Folders = List<cli.File> where it.size > 0

Options is cli.Cli {
  traces as "TRACES", folders as "RELEASE", module as "--module PATH"
}

type GivenTwice { name: Text }

fn read_releases(options: Options) -> List<Release> {
  // Every folder that's given is a release, under its own name.
  claim if succeeds {
    result.map(release => release.name) == options.folders.map(folder => "{label(folder.text())}")
  }

  var all = List<Release>(), parsed: inputs.ParsedFiles = Map()
  for at, folder in options.folders {
    name = label(folder.text())
    all.push(inputs.read_release(folder.path(), name, options.module, edit parsed))

    // No trace of such a release could ever be certain.
    for earlier in options.folders[..at] {
      if io.is_same_file(earlier.path(), folder.path()) { fail GivenTwice { name } }
    }
  }

  all
}

fn label(argument: Str) -> Str { argument.trim_suffix("/") }

fn analyze(options: Options) -> Text {
  // The report is on all the releases, and on a tally of all the logs.
  claim if succeeds {
    last read_releases returned all
      and last inputs.find_logs returned logs
      and last count_traces(given, read) returned counted
      and identical(given, all)
      and identical(read, logs)
      and result == report.render(all, counted, options.by_release)
  }

  all = read_releases(options)
  logs = inputs.find_logs(options.traces.path(), label(options.traces.text()))
  report.render(all, count_traces(all, logs, options.every_trace), options.by_release)
}

fn count_traces(all: [Release], logs: [inputs.LogFile], keeps_every_trace: Bool) -> Tally {
  // The logs are opened in turn, and each is read to its end.
  claim before inputs.open(log, number) {
    number == inputs.open.calls.size and identical(logs.get(number), some(log))
  }

  claim if succeeds {
    inputs.open.calls.size == logs.size and logs_ended() == logs.size
  }

  // Each trace that's found is examined against all the releases, and added once to the result.
  claim before findings.examine(given, _, trace, _) {
    identical(given, all) and last inputs.OpenLog.next_trace returned some(trace)
  }

  claim before Tally.add(_, finding) {
    last findings.examine returned finding
      and Tally.add.calls.size + 1 == traces_returned()
      and findings.examine.calls.size == traces_returned()
  }

  claim if succeeds { result.trace_count == sources.traces_found() }

  var counted = Tally.new(keeps_every_trace), names = statements.Names.new()
  for at, log in logs {
    invariant statements.is_for(names, all) and counted.trace_count == sources.traces_found()
    invariant Tally.add.calls.size == counted.trace_count
      and findings.examine.calls.size == counted.trace_count
      and traces_returned() == counted.trace_count
    invariant inputs.open.calls.size == at and logs_ended() == at

    var input = inputs.open(log, at)
    loop {
      invariant statements.is_for(names, all)
        and counted.trace_count + input.reader.unreturned() == sources.traces_found()
      invariant Tally.add.calls.size == counted.trace_count
        and findings.examine.calls.size == counted.trace_count
        and traces_returned() == counted.trace_count
      invariant inputs.open.calls.size == at + 1 and logs_ended() == at

      trace = input.next_trace() else break
      counted.add(findings.examine(all, log.name, trace, edit names))
    }
  }

  counted
}

spec fn traces_returned() -> Int {
  inputs.OpenLog.next_trace.calls.count(call => call.result is some(some(_)))
}

spec fn logs_ended() -> Int {
  inputs.OpenLog.next_trace.calls.count(call => call.result is some(none))
}

fn main() -> u8 {
  // After an analysis, it only exits with 0 if it has printed the whole report, and nothing else.
  claim every analyze(_) returned report {
    if result == 0 { io.printed() == report.bytes }
  }

  claim if result == 0 { analyze returned _ or cli.read failed }

  options = cli.read<Options>("crash-release") catch e { return cli.report(e) }
  output = analyze(options) catch e {
    message: Text = match e {
      io.Error(reason) => "{reason}"
      BadRelease(:no_module(name)) =>
        "{name} has no go.mod that names its module. If it has none at all, use --module"
      BadRelease(:no_source(name)) => "{name} has no Go source"
      GivenTwice(twice) => "{twice.name} is given twice"
    }

    return io.report(2, "crash-release: {system.unquoted_line(message)}")
  }

  io.with_stdout(add => add(output)) catch e {
    return io.report(3, "crash-release: the output is incomplete: {e}")
  }

  0
}
