// Compares the whole report with that of model.tests, on generated releases and logs.
import json
import random
import server/scenarios { run_command, write_file }
import ../fixtures { log_of }
import ./model
import ./scenes { File, with_files }

fn files_of(apps: [model.App]) -> List<File> {
  var files = List<File>()
  for at, app in apps {
    files += app.files().map(file => ("v{at}/{file}", app.source(file)))
  }

  files
}

type Edits = List<model.Edit> where it.size <= 3
type Version = Int where 0 <= it <= 2

// A trace that's `damaged` has its outermost frame a line too low, so it may fit no release.
data Run { release: Version, function: model.Name, step: u8, is_damaged: Bool, printer: Printer }
type Runs = List<Run> where it.size <= 10

// A logger puts the whole stack on one line.
table Printer | prefix: Str {
  bare        | ""
  service     | "web | "
  journal     | "Jan  8 10:00:01 host shop[12]: "
  logger      | "[pod/web/app] "
}

// A line of a log, with the frames of the trace that begins on it.
data Printed { text: Text, frames: List<model.Frame>? }

fn Printer.print(self, frames: [model.Frame]) -> List<Printed> {
  lines = frames.map(frame => frame.text())
  stack = log_of(lines)
  if self is :logger {
    return [Printed { text: "{@prefix}stack={json.quote(stack)}", frames: frames.list() }]
  }

  var printed = stack.lines().map(line => Printed { text: "{@prefix}{line}", frames: none })
  printed[1].frames = frames.list()
  printed
}

test "the whole report matches a plain model" (
  history: [Edits; 2],
  logs: [Runs; 2],
  lists_every_trace: Bool,
  seed: u64,
) with scenarios {
  var apps: List<model.App> = [model.App.first()]
  for edits in history {
    var app = copy apps[apps.size - 1]
    for change in edits { app.apply(change) }
    apps.push(app)
  }

  with_files(files_of(apps), () => {
    var traces = List<model.Trace>()
    for at, runs in logs {
      var printed = List.filled(Printer.all.size, Deque<Printed>()), turns = List<Int>()
      for run in runs {
        var frames = apps[run.release].crash(run.function, run.step)
        if run.is_damaged { frames[frames.size - 1].line += 1 }
        for line in run.printer.print(frames) {
          printed[Int(run.printer)].push_back(line)
          turns.push(Int(run.printer))
        }
      }

      var log = "", rng = random.new(seed)
      rng.shuffle(edit turns)
      for index, turn in turns {
        line = printed[turn].remove(0)
        log += "{line.text}\n"
        if line.frames is some(frames) {
          traces.push(model.Trace { place: "logs/{at}:{index + 1}", frames })
        }
      }

      write_file("logs/{at}", log)
    }

    command = "{if lists_every_trace { "--every-trace " } else { "" }}logs v0 v1 v2"
    for has_table in [false, true] {
      result = run_command("{if has_table { "--by-release " } else { "" }}{command}")
      expect result.exit_code == 0
      expect result.stdout == model.report(apps, traces, lists_every_trace, has_table)
    }
  })
}

// No function has more than five steps.
fn every_crash(app: model.App) -> List<List<model.Frame>> {
  model.Name.all.flat_map(name => List.filled_by(5, step => app.crash(name, u8(step))))
}

test "only here is as in the model when two releases crash at all their statements" (edits: Edits)
    with scenarios {
  var later = model.App.first()
  for change in edits { later.apply(change) }
  apps: List<model.App> = [model.App.first(), later]

  with_files(files_of(apps), () => {
    var log = "", traces = List<model.Trace>()
    for app in apps {
      for frames in every_crash(app) {
        traces.push(model.Trace { place: "-:{log.count("\n") + 2}", frames })
        lines = frames.map(frame => frame.text())
        log += log_of(lines)
      }
    }

    expect run_command("--by-release - v0 v1", input: log).stdout
      == model.report(apps, traces, lists_every_trace: false, has_table: true)
  })
}
