// A plain model of the whole command, for tiny apps. It knows what's on each line because it wrote
// the source, and it shares no code with the program.

pub type Name = pay | tax | ship
pub type Step = call(Name) | divide | index

// No function has the same step twice.
data Function { name: Name, file: Text, steps: List<Step>, blank_lines: Size = 0 }
pub type App { functions: List<Function> }

pub type Edit = shift(Name) | move(Name) | reorder | insert(Name, Step) | replace_first(Name, Step)

pub fn App.first() -> App {
  App {
    functions: [
      Function { name: :pay, file: "a.go", steps: [:call(:tax), :call(:ship), :index] },
      Function { name: :tax, file: "a.go", steps: [:divide, :index] },
      Function { name: :ship, file: "a.go", steps: [:index, :call(:tax)] },
    ],
  }
}

pub fn App.apply(edit self, change: Edit) {
  if change is :reorder { @functions.reverse() }
  for edit function in @functions {
    match change {
      :shift(name) if name == function.name => function.blank_lines += 1
      :move(name) if name == function.name => function.file = "b.go"
      :insert(name, step) if name == function.name and not function.steps.has(step) =>
        function.steps.insert(0, step)
      :replace_first(name, step) if name == function.name and not function.steps.has(step) =>
        function.steps[0] = step
      else => {}
    }
  }
}

// `statement` is how the report shows the statement that the line belongs to.
data Line { text: Text, owner: Name? = none, statement: Text = "" }

fn App.lines(self, file: Str) -> List<Line> {
  var lines: List<Line> = [Line { text: "package shop" }]
  for function in @functions.filter(function => function.file == file) {
    (owner, signature) = (function.name, "func {function.name.name}()")
    lines += List.filled(function.blank_lines, Line { text: "" })
    lines.push(Line { text: "{signature} \{", owner, statement: signature })
    lines += function.steps.map(step => Line { text: code(step), owner, statement: code(step) })
    lines.push(Line { text: "}", owner, statement: signature })
  }

  lines
}

fn code(step: Step) -> Text {
  match step {
    :call(name) => "{name.name}()"
    :divide => "total /= count"
    :index => "prices[0]++"
  }
}

pub fn App.files(self) -> List<Text> { Set.of(@functions.map(function => function.file)).keys() }

pub fn App.source(self, file: Str) -> Text { @lines(file).map(line => line.text).join("\n") }

pub data Frame { function: Name, file: Text, line: Int }

pub fn Frame.text(self) -> Text { "a.io/shop.{@function.name} /b/{@file}:{@line}" }

// Returns the frames of a crash at one of the function's steps, below a caller if it has one.
pub fn App.crash(self, name: Name, step: u8) -> List<Frame> {
  function = @functions.first_where(function => function.name == name) else panic("it's there")
  var frames: List<Frame> = [@frame(function, function.steps[Int(step) % function.steps.size])]
  if @functions.first_where(caller => caller.steps.has(:call(name))) is some(caller) {
    frames.push(@frame(caller, :call(name)))
  }

  frames
}

fn App.frame(self, function: Function, step: Step) -> Frame {
  at = @lines(function.file)
      .find_where(line => line.owner == function.name and line.text == code(step))
    else panic("each step has a line")

  Frame { function: function.name, file: function.file, line: at + 1 }
}

// Returns the first frame that the app can't have printed, and why.
fn App.objection(self, frames: [Frame]) -> Text? {
  for at, frame in frames {
    named = "a.io/shop.{frame.function.name} at {frame.file}:{frame.line}"
    if not @files().has(frame.file) { return "{named}: the release has no such file" }

    line = @lines(frame.file).get(frame.line - 1) else Line { text: "" }
    owner = line.owner else return "{named}: that line isn't code of any function"
    if owner != frame.function { return "{named}: that line is in {owner.name}" }
    if at > 0 and line.text != code(:call(frames[at - 1].function)) {
      return "{named}: that line can't call a.io/shop.{frames[at - 1].function.name}"
    }
  }

  none
}

// `place` is where the trace is in the logs, as in "logs/a:7".
pub data Trace { place: Text, frames: List<Frame> }

fn fitting(apps: [App], trace: Trace) -> List<Int> {
  List.filled_by(apps.size, at => at).filter(at => apps[at].objection(trace.frames) is none)
}

fn App.statement(self, frame: Frame) -> Text { @lines(frame.file)[frame.line - 1].statement }

fn statements(apps: [App], trace: Trace) -> List<Text> {
  Set.of(fitting(apps, trace).map(at => apps[at].statement(trace.frames[0]))).keys()
}

// Returns the releases in which any of the traces could be this function's statement crashing.
fn could_have_crashed(apps: [App], traces: [Trace], function: Name, statement: Str) -> Set<Int> {
  Set.of(traces.flat_map(trace => {
    top = trace.frames[0]
    fitting(apps, trace)
      .filter(at => top.function == function and apps[at].statement(top) == statement)
  }))
}

fn crash_key(apps: [App], trace: Trace) -> Text {
  (top, found) = (trace.frames[0], statements(apps, trace))
  "{top.function} {if found.is_empty() { "{top.file}:{top.line}" } else { "{found.sorted()}" }}"
}

const certainties: List<Text> = ["certain", "ambiguous", "unmatched"]

fn certainty(releases: [Int]) -> Int {
  if releases.is_empty() { 2 } else if releases.size == 1 { 0 } else { 1 }
}

fn totals(apps: [App], traces: [Trace]) -> Text {
  List
    .filled_by(3, kind => {
      "{traces.count(trace => certainty(fitting(apps, trace)) == kind)} {certainties[kind]}"
    })
    .join(", ")
}

fn names(releases: [Int]) -> Text {
  if releases.is_empty() { "none" } else { releases.map(at => "v{at}").join(", ") }
}

// The releases are named v0, v1 and so on. The traces are in the order that they begin.
pub fn report(apps: [App], traces: [Trace], lists_every_trace: Bool, has_table: Bool) -> Text {
  crashes = traces.group_by(trace => crash_key(apps, trace)).values().sorted_by(own => -own.size)
  var text = "{traces.size.with_noun("trace")} in {crashes.size.with_noun("crash", "crashes")}"
  text += " ({totals(apps, traces)})\n"
  if has_table { text += release_table(apps, traces, crashes) }
  for at, own in crashes {
    text += "\nCrash {at + 1}: {own.size.with_noun("trace")} ({totals(apps, own)})\n"
    text += "  in a.io/shop.{own[0].frames[0].function.name}\n"
    found = statements(apps, own[0])
    text += "  at {found.join("\n  or ")}"
    text += if found.is_empty() { "a line with no source to go by\n" } else { "\n" }

    rows = own.group_by(trace => fitting(apps, trace))
    possible =
      List.filled_by(apps.size, app => app).filter(app => rows.any((key, _) => key.has(app)))
    text += "  possible releases: {names(possible)}\n"
    for releases in rows.keys().sorted().sorted_by(key => certainty(key)) {
      row = rows[releases]
      text += "  {row.size} {certainties[certainty(releases)]}: {names(releases)}\n"
      shown = if lists_every_trace { row.size } else { 1 }
      for trace in row[..shown] { text += describe(apps, trace) }
      if shown < row.size { text += "    and {row.size - shown} more\n" }
    }
  }

  text
}

fn release_table(apps: [App], traces: [Trace], crashes: [List<Trace>]) -> Text {
  var text = "\nBy release:\n"
  for app in 0..apps.size {
    text += "  v{app}: {amount(apps, traces.filter(trace => fitting(apps, trace) == [app]))}\n"
    var own = List<Text>()
    for at, crash in crashes {
      certain = crash.first_where(trace => fitting(apps, trace) == [app]) else continue
      top = certain.frames[0]
      if could_have_crashed(apps, traces, top.function, apps[app].statement(top)).keys() == [app] {
        own.push("Crash {at + 1}")
      }
    }

    if not own.is_empty() { text += "    only here: {own.join(", ")}\n" }
  }

  rows = traces.group_by(trace => fitting(apps, trace))
  for releases in rows.keys().sorted().filter(key => key.size > 1) {
    text += "  ambiguous ({names(releases)}): {amount(apps, rows[releases])}\n"
  }

  unmatched = traces.filter(trace => fitting(apps, trace).is_empty())
  if not unmatched.is_empty() { text += "  no release: {amount(apps, unmatched)}\n" }
  text
}

fn amount(apps: [App], traces: [Trace]) -> Text {
  crash_count = Set.of(traces.map(trace => crash_key(apps, trace))).size
  "{traces.size.with_noun("trace")} in {crash_count.with_noun("crash", "crashes")}"
}

fn describe(apps: [App], trace: Trace) -> Text {
  var text = "    {trace.place}: {trace.frames[0].file}:{trace.frames[0].line}\n"
  for at, app in apps {
    if app.objection(trace.frames) is some(why) { text += "      not v{at}: {why}\n" }
  }

  text
}
