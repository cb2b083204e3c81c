// crash-release TRACES RELEASE...
import cli
import io
import system
import ./findings
import ./inputs { BadRelease }
import ./releases { Release }
import ./report
import ./statements
import ./tally { Tally }

// Works out which releases of a Go app could have produced each stack trace.
data Options {
  traces: cli.FileOrDash,  // a log, a folder of logs, or - for standard input
  folders: Folders,        // the source of each release
  module: Text?,           // the module path of any release that has no go.mod
  every_trace: Bool,       // list every trace, and not just the first of each kind
}

type Folders = List<cli.File> where it.size > 0

Options is cli.Cli {
  traces as "TRACES", folders as "RELEASE", module as "--module PATH"
}

type GivenTwice { name: Text }

fn read_releases(options: Options) -> List<Release> {
  var all = List<Release>(), parsed: inputs.ParsedFiles = Map()
  for at, folder in options.folders {
    name = label(folder.text())
    all.push(inputs.read_release(folder.path(), name, options.module, edit parsed))

    // No trace of such a release could ever be certain.
    for earlier in options.folders[..at] {
      if io.is_same_file(earlier.path(), folder.path()) { fail GivenTwice { name } }
    }
  }

  all
}

fn label(argument: Str) -> Str { argument.trim_suffix("/") }

fn analyze(options: Options) -> Text {
  all = read_releases(options)
  var counted = Tally.new(keeps_every_trace: options.every_trace), names = statements.Names.new()
  inputs.each_trace(options.traces.path(), label(options.traces.text()), (log, trace) => {
    invariant statements.is_for(names, all)

    counted.add(findings.examine(all, log, trace, edit names))
  })

  report.render(all, counted)
}

fn main() -> u8 {
  options = cli.read<Options>("crash-release") catch e { return cli.report(e) }
  output = analyze(options) catch e {
    message: Text = match e {
      io.Error(reason) => "{reason}"
      BadRelease(:no_module(name)) =>
        "{name} has no go.mod that names its module. If it has none at all, use --module"
      BadRelease(:no_source(name)) => "{name} has no Go source"
      GivenTwice(twice) => "{twice.name} is given twice"
    }

    return io.report(2, "crash-release: {system.unquoted_line(message)}")
  }

  io.with_stdout(add => add(output)) catch e {
    return io.report(3, "crash-release: the output is incomplete: {e}")
  }

  0
}
