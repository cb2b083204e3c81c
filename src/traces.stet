// Finds Go's tracebacks and race reports in a log, a line at a time.
import ./lines { LogPosition }
import ./races
import ./releases
import ./symbols { Symbol }

pub data Frame {
  function: Text,  // as it was printed
  symbol: Symbol,
  file: Text,
  line: Int,

  // True if this frame called or started the one before it. It's false at the top of a goroutine,
  // and after a gap, where frames may be missing.
  calls_previous: Bool,

  // True if it has no offset, and so may have been inlined into the frame after it.
  is_inlined: Bool,

  // True if a signal may have stopped it at any instruction, and not at a call or a fault. A race's
  // frame that has lost its offset, and perhaps some of its line number, is trusted as little.
  is_interrupted: Bool,
}

// Everything that one process printed as it crashed, or one report of a race.
pub data Trace {
  start: LogPosition,  // where its first frame begins
  own_line: Int,       // which of its reader's lines that is
  message: Text,       // such as "panic: oops", or empty

  // The goroutine that crashed comes first, and each goroutine has its innermost frame first.
  frames: List<Frame>,
  crashed_count: Size,  // how many of the frames are from the goroutine that crashed
} where 1 <= crashed_count <= frames.size

// What the reader is in the middle of.
type Place =
  | outside
  | heading(is_crash: Bool, is_interrupted: Bool)  // just after "goroutine 7 [running]:"
  | goroutine
  | bare_frames                                // frames that have no such heading
  | race_stack(indent: Int, has_frames: Bool)  // below a heading in a race's report
  | skipped                                    // a stack that says nothing about the app

type FunctionLine { name: Text, is_creator: Bool, arguments: Arguments }

// What follows a function's name. Go prints `values` as in (0x1, {0x0?, _}) or (...).
type Arguments = empty | values | other_text

pub type Reader {
  place: Place = :outside,
  pub readonly line_number: Int = 0,
  last_start: LogPosition = LogPosition { log: 0, line: 0 },  // of the line before this one
  message: Text = "",  // for the next trace
  function: FunctionLine? = none,  // the line before this one, if it could begin a frame
  pub readonly trace: Trace? = none,
  can_continue: Bool = false,  // only blank lines have come since the trace's last goroutine
  is_after_blank: Bool = false,
  has_gap: Bool = false,  // something has come since the last frame
  offsets: Offsets = :none_seen,
  relay: Relay = :unseen,
  is_race_counted: Bool = false,  // a race's report has begun a trace, and hasn't been closed
}
  // The open trace began on an earlier line, so one that begins now is another trace.
  claim if @trace is some(open) { open.own_line < @line_number }

// Whether the trace's frames end in an offset, as in "cart.go:42 +0x1d".
type Offsets = none_seen | on_last_frame | missing_from_last_frame

// Under GOTRACEBACK=crash, a fatal signal is relayed to each of the other threads, which prints a
// divider and then a SIGQUIT with its own stack. This is how much of that has just been read.
type Relay = unseen | blank_line | dashes | divider | signal

pub fn Reader.new() -> Reader { Reader {} }

// Returns a trace once this line shows that it has ended. `has_line_end` is false if the log stops
// in the middle of the line. Lines have to come by way of quotes.next_line.
pub fn Reader.add_line(edit self, raw_line: Str, start: LogPosition, has_line_end: Bool) -> Trace? {
  claim @line_number == old @line_number + 1

  // The open trace is either returned or still open, and never both.
  claim if result is some(ended) {
    old @trace is some(open)
      and is_part_of(ended, with_gaps(open))
      and (@trace is none or @trace?.own_line == old @line_number)
  }

  claim if result is none and old @trace is some(open) {
    @trace is some(grown) and is_part_of(open, grown)
  }

  @line_number += 1
  function_start = replace(edit @last_start, start)
  line = raw_line.trim()
  @is_after_blank = line.is_empty()
  if @function.take() is some(printed) {
    if parse_location(line) is some(location) and (location.has_offset or has_line_end) {
      var function = printed
      if @place is :race_stack(indent, _) {
        function.name = races.traceback_name(function.name)
        if not races.is_location_indent(indent_of(raw_line), indent) { @place = :outside }
      }

      if @is_frame(function, location) and symbols.parse(function.name) is some(symbol) {
        return @add_frame(function, function_start, symbol, location)
      }
    }

    @skip_other_text()
  }

  is_relayed = @relay is :signal
  @relay = @relay_after(line)
  if is_crash_message(line) and @relay is not :signal {
    @place = :outside
    @message = line
    return @end_trace()
  }

  if line.is_empty() {
    @place = :outside
  } else if is_register(line) {
    @place = :outside
    @skip_other_text()
  } else if is_irrelevant_stack(line) {
    @place = :skipped
  } else if races.begins_or_ends_report(line) {
    @is_race_counted = false
    if @place is :race_stack(..) | :skipped { @place = :outside }
    @skip_other_text()
  } else if races.is_heading(line) {
    // If a crash was printed in the middle of the report, the rest isn't another trace.
    is_interrupted = @is_race_counted and @trace?.message != races.warning
    @place = if is_interrupted { :skipped } else { :race_stack(indent_of(raw_line), false) }
  } else if parse_heading(line) is some(Heading { state, has_prefix }) {
    @add_heading(state, has_prefix, is_relayed)
  } else {
    @function = parse_function(line)
    if @function is none { @skip_other_text() }
  }

  none
}

// A log's ordinary lines may end in a parenthesis, and then in a port or a time.
fn Reader.is_frame(self, function: FunctionLine, at: Location) -> Bool {
  is_plain_name = function.name.bytes.all(byte => byte >= 0x80 or name_bytes.has(byte))
  has_go_arguments = function.arguments is not :other_text

  // Only Go prints such a line, and the names of its own wrappers may have spaces.
  if at.has_hex or at.file == "<autogenerated>" { return is_plain_name or has_go_arguments }

  // A //line directive may name any file, and yaccpar:7 looks just like db:5432.
  is_plain_name
    and has_go_arguments
    and (at.file.ends_with(".go")
      or at.file.ends_with(".s")
      or @place is not :outside
      or (function.arguments is :values and not releases.file_name(at.file).has(' ')))
}

const name_bytes =
  ascii_set_where(c => c is 'a'..='z' | 'A'..='Z' | '0'..='9' or "_./-~+%(*)[]".has(c))

fn Reader.add_heading(edit self, state: State, has_prefix: Bool, is_relayed: Bool) {
  is_running = state is :running
  is_interrupted = state is :stopped or (is_running and (is_relayed or is_signal(@message)))
  is_crash = not is_relayed and (is_running or has_prefix or not @can_continue)
  @place = :heading(is_crash, is_interrupted)
}

// A line with a prefix that the lines below it lack, which may be the first line of their stack.
pub type FirstLine = heading(State) | message(is_panic: Bool) | other_text

pub fn as_first_line(raw_line: Str) -> FirstLine {
  if is_crash_message(raw_line.trim_end()) { return :message(raw_line.starts_with("panic")) }
  if parse_heading(raw_line.trim()) is some(heading) {
    :heading(heading.state)
  } else {
    :other_text
  }
}

pub fn may_follow_first_line(raw_line: Str, first: FirstLine) -> Bool {
  line = raw_line.trim()
  if first is :heading(_) { return parse_function(line) is not none }

  if may_be_innermost(line) { return true }

  // A panic's own goroutine is running, which begins a trace anyway.
  first is :message(false) and (line.is_empty() or parse_heading(line) is not none)
}

// With no heading, a creator or a frame of the runtime's is taken to go on from the frames above.
fn may_be_innermost(line: Str) -> Bool {
  parse_function(line) is some(function)
    and not function.is_creator
    and not function.name.starts_with("runtime.")
}

// Call it just before `next_line` is added. The first line may be another source's, so all that it
// does is to part one stack from the next.
pub fn Reader.add_first_line(edit self, first: FirstLine, next_line: Str) {
  claim @line_number == old @line_number and @trace == old @trace and @message == old @message

  match first {
    :heading(state) => @add_heading(state, has_prefix: true, is_relayed: false)
    :message(_) => @end_stack()
    :other_text => if @is_out_of_place(next_line.trim()) { @end_stack() }
  }
}

// Returns true if Go wouldn't go on with the open trace by printing this line.
fn Reader.is_out_of_place(self, line: Str) -> Bool {
  if parse_heading(line) is not none { return not @is_after_blank }

  @trace?.frames.last() is some(last)
    and last.function is "main.main" | "runtime.goexit"
    and may_be_innermost(line)
}

// Returns the trace that's still open. Call it at the end of the log.
pub fn Reader.finish(edit self) -> Trace? {
  claim @trace is none and (result is none) == (old @trace is none)
  claim if result is some(ended) {
    old @trace is some(open) and is_part_of(ended, with_gaps(open))
  }

  @end_trace()
}

// They're one trace, though `part` may lack its last frames.
spec fn is_part_of(part: Trace, whole: Trace) -> Bool {
  part.own_line == whole.own_line
    and part.start == whole.start
    and part.message == whole.message
    and part.frames.is_prefix_of(whole.frames)
}

fn Reader.end_trace(edit self) -> Trace? {
  @can_continue = false
  trace = with_gaps(try @trace.take())
  if replace(edit @offsets, :none_seen) != :missing_from_last_frame { return trace }

  // A whole trace ends in an offset. This one was cut short, perhaps within a line number.
  size = trace.frames.size - 1
  Trace { ..trace, frames: trace.frames[..size], crashed_count: min(trace.crashed_count, size) }
}

fn with_gaps(take trace: Trace) -> Trace {
  if trace.message == races.warning { races.mark_gaps(edit trace.frames) }
  trace
}

fn Reader.relay_after(self, line: Str) -> Relay {
  if not (@trace is some(open) and is_signal(open.message)) { return :unseen }

  is_skipped_stack = is_irrelevant_stack(line) or (@place is :skipped and line.ends_with(")"))
  match (@relay, line) {
    (:blank_line, "-----") => :dashes
    (:dashes, "") => :divider
    (:divider, "SIGQUIT: quit") => :signal
    (:signal, "" | "signal arrived during cgo execution") => :signal
    (:signal, _) if line.starts_with("PC=") or is_skipped_stack => :signal
    (_, "") => :blank_line
    else => :unseen
  }
}

fn Reader.skip_other_text(edit self) {
  @has_gap = true
  @end_stack()
}

// A goroutine that isn't whole goes on.
fn Reader.end_stack(edit self) {
  is_whole = @place is :goroutine and @trace?.frames.last() is some(last) and is_outermost(last)
  if is_whole or @place is :bare_frames { @place = :outside }
  if @place is :outside { @can_continue = false }
}

// The main goroutine has no "created by" line to show where it ends.
fn is_outermost(frame: Frame) -> Bool {
  frame.function is "main.main" | "runtime.goexit" or frame.symbol.names is ["init"]
}

fn Reader.add_frame(
  edit self,
  function: FunctionLine,
  start: LogPosition,
  take symbol: Symbol,
  at: Location,
) -> Trace? {
  if @place is :skipped {
    if function.is_creator { @place = :outside }
    return none
  }

  is_race = @place is :race_stack(..)
  is_in_stack = @place is :goroutine | :bare_frames | :race_stack(_, true)
  calls_previous = is_in_stack and not @has_gap
  is_interrupted = @place is :heading(_, true)
    or (calls_previous and @trace?.frames.last()?.function == "runtime.asyncPreempt")
    or (is_race and not at.has_offset)

  frame = Frame {
    function: function.name,
    symbol,
    file: at.file,
    line: at.line,
    calls_previous,
    is_inlined: not at.has_offset,
    is_interrupted,
  }

  var ended: Trace? = none
  is_more_evidence = @place is :heading(false, _) or (is_race and @is_race_counted)
  if (is_in_stack or is_more_evidence) and edit @trace is some(trace) {
    has_crashed = is_in_stack and trace.crashed_count == trace.frames.size
    trace.frames.push(frame)
    if has_crashed { trace.crashed_count += 1 }
  } else {
    ended = @end_trace()
    if is_race { (@message, @is_race_counted) = (races.warning, true) }
    message = replace(edit @message, "")
    @trace = Trace { start, own_line: @line_number - 1, message, frames: [frame], crashed_count: 1 }
  }

  @can_continue = not is_race
  @has_gap = false
  if at.has_offset {
    @offsets = :on_last_frame
  } else if @offsets is :on_last_frame {
    @offsets = :missing_from_last_frame
  }

  @place = if function.is_creator {
    :outside
  } else if @place is :race_stack(indent, _) {
    :race_stack(indent, true)
  } else if @place is :heading(..) | :goroutine {
    :goroutine
  } else {
    :bare_frames
  }

  ended
}

pub fn indent_of(line: Str) -> Size { line.size - line.trim_start().size }

// Returns true for the lines that Go may begin this crash's own stack with.
pub fn may_follow_message(line: Str, message: Str) -> Bool {
  if line.starts_with("[signal ") or line == "runtime stack:" { return true }

  Heading { state, has_prefix } = parse_heading(line) else return false
  not has_prefix and (state is :running or not message.starts_with("panic"))
}

pub fn is_crash_message(line: Str) -> Bool {
  (label, some(_)) = line.cut_text(": ") else return false
  label == "panic" or label == "fatal error" or fatal_signals.has(label)
}

// Go prints a trace for no others, so a line such as "SIGHUP: reloading" is the app's own.
const fatal_signals: List<Text> = [
  "SIGABRT", "SIGBUS", "SIGEMT", "SIGFPE", "SIGILL", "SIGQUIT", "SIGSEGV", "SIGSTKFLT", "SIGSYS",
  "SIGTRAP",
]

fn is_signal(message: Str) -> Bool { message.starts_with("SIG") }

// A signal's last stack is followed by lines such as "rax    0x0".
fn is_register(line: Str) -> Bool {
  line.cut(' ').1 is some(value)
    and value.trim_start().strip_prefix("0x") is some(digits)
    and digits.bytes.all(byte => byte.to_digit(16) is not none)
}

// These are the runtime's own stack, a goroutine whose frames weren't printed, and an ancestor.
fn is_irrelevant_stack(line: Str) -> Bool {
  line == "runtime stack:"
    or line.starts_with("goroutine 0 ")
    or line.starts_with("goroutine running on other thread")
    or line.starts_with("[originating from goroutine ")
}

// A logger that's given a whole stack puts its own text, such as the time, before the heading.
type Heading { state: State, has_prefix: Bool }

// A goroutine is `stopped` if it could run, but had to give way.
pub type State = running | stopped | waiting

// Reads a line such as "goroutine 7 [chan receive]:".
fn parse_heading(line: Str) -> Heading? {
  (prefix, rest) = (try line.strip_suffix("]:")).cut_text("goroutine ")
  words = try (try rest).cut('[').1
  state: State = if words.starts_with("running") {
    :running
  } else if words.starts_with("runnable") or words.starts_with("preempted") {
    :stopped
  } else {
    :waiting
  }

  Heading { state, has_prefix: not prefix.is_empty() }
}

// Reads a line such as "cart.(*Cart).Total(0x1, ...)" or "created by cart.Start in goroutine 1".
fn parse_function(line: Str) -> FunctionLine? {
  if line.strip_prefix("created by ") is some(rest) {
    (creator, after) = rest.cut(' ')
    is_bare = after is none or rest.contains(" in goroutine ")
    return FunctionLine {
      name: creator,
      is_creator: true,
      arguments: if is_bare { :empty } else { :other_text },
    }
  }

  (name, some(inside)) = (try line.strip_suffix(")")).cut_last('(') else return none
  FunctionLine { name, is_creator: false, arguments: parse_arguments(inside) }
}

fn parse_arguments(text: Str) -> Arguments {
  if text.is_empty() { return :empty }

  are_values = text.split(',').all(part => {
    value = part.trim_chars(around_value)
    value is "" | "_" | "..." or value.starts_with("0x")
  })

  if are_values { :values } else { :other_text }
}

const around_value = ascii_set(" \{}")

// `has_hex` is true if the offset is whole enough to be told from a time zone's.
type Location { file: Str, line: Int, has_offset: Bool, has_hex: Bool }

// This is asked of lines that may not follow a function, so a time such as 12:00 mustn't pass.
pub fn is_location(raw_line: Str) -> Bool {
  parse_location(raw_line.trim()) is some(at) and (at.has_offset or at.file.ends_with(".go"))
}

// Reads a line such as "/build/cart/cart.go:42 +0x1d".
fn parse_location(line: Str) -> Location? {
  (file, some(rest)) = line.cut_last(':') else return none
  (digits, offset) = rest.cut(' ')
  if offset is some(text) and not text.starts_with("+") and not text.starts_with("fp=") {
    return none
  }

  Location {
    file,
    line: try Int.of(try digits.parse_digits(10)),
    has_offset: offset is not none,
    has_hex: rest.contains("0x"),
  }
}
