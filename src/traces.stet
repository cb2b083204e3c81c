// Finds Go's tracebacks and race reports in a log, a line at a time.
import ./bare_lines { BareLine, FirstLine }
import ./line_kinds { FunctionLine, Heading, Location }
import ./lines { LogPosition }
import ./races
import ./relays { Relay }
import ./symbols { Symbol }

pub data Frame {
  function: Text,  // as it was printed
  symbol: Symbol,
  file: Text,
  line: Int,

  // True if this frame called or started the one before it. It's false at the top of a goroutine,
  // and after a gap, where frames may be missing.
  calls_previous: Bool,

  // True if it has no offset, and so may have been inlined into the frame after it.
  is_inlined: Bool,

  doubt: Doubt?,
} where symbol.is_generic == function.contains("[...]")

// Why a frame's line number can't be held against a release.
pub type Doubt =
  | stopped_by_signal  // it may be at any instruction, and not at a call or a fault
  | cut_short          // it's a race's and has lost its offset, and so perhaps some digits too

// Everything that one process printed as it crashed, or one report of a race.
pub data Trace {
  start: LogPosition,  // where its first frame begins
  own_line: Int,       // which of its reader's lines that is
  message: Text,       // such as "panic: oops", or empty
  is_race: Bool,

  // The goroutine that crashed comes first, and each goroutine has its innermost frame first.
  frames: List<Frame>,
  crashed_count: Size,  // how many of the frames are from the goroutine that crashed
} where 1 <= crashed_count <= frames.size

// What the reader is in the middle of.
type Place =
  | outside
  | heading(is_crash: Bool, is_stopped: Bool)  // just after "goroutine 7 [running]:"
  | goroutine
  | bare_frames                                // frames that have no such heading
  | race_stack(indent: Int, has_frames: Bool)  // below a heading in a race's report
  | skipped                                    // a stack that says nothing about the app

pub type Reader {
  place: Place = :outside,
  pub readonly line_number: Int = 0,
  message: Text = "",  // for the next trace
  half_frame: HalfFrame? = none,
  pub readonly trace: Trace? = none,
  can_continue: Bool = false,  // only blank lines have come since the trace's last goroutine
  is_after_blank: Bool = false,
  has_gap: Bool = false,  // something has come since the last frame
  offsets: Offsets = :none_seen,
  relay: Relay = :unseen,
  is_race_counted: Bool = false,  // a race's report has begun a trace, and hasn't been closed
}
  // The open trace began on an earlier line, so one that begins now is another trace.
  claim if @trace is some(open) { open.own_line < @line_number }

// The line before this one, if it could begin a frame.
data HalfFrame { function: FunctionLine, start: LogPosition }

// Both of a frame's lines.
data WholeFrame { function: FunctionLine, start: LogPosition, symbol: Symbol, at: Location }

// Whether the trace's frames end in an offset, as in "cart.go:42 +0x1d".
type Offsets = none_seen | on_last_frame | missing_from_last_frame

pub fn Reader.new() -> Reader { Reader {} }

// Returns a trace once this line shows that it has ended. Lines have to come by way of
// quotes.next_line.
pub fn Reader.add_line(edit self, line: BareLine) -> Trace? {
  claim @line_number == old @line_number + 1

  // The open trace is either returned or still open, and never both.
  claim if result is some(ended) {
    old @trace is some(open)
      and is_part_of(ended, with_gaps(open))
      and (@trace is none or @trace?.own_line == old @line_number)
  }

  claim if result is none and old @trace is some(open) {
    @trace is some(grown) and is_part_of(open, grown)
  }

  if line.first_line is some(first) { @add_first_line(first, line.text.trim()) }

  @line_number += 1
  @is_after_blank = line.text.is_blank()
  if @half_frame.take() is some(half) {
    if @complete_frame(half, line) is some(whole) { return @add_frame(whole) }
    @skip_other_text()
  }

  is_relayed = @relay is :signal
  @relay = @relay_after(line)
  match line.kind() {
    :message if @relay is :signal => @skip_other_text()
    :message => {
      @place = :outside
      @message = line.text.trim()
      return @end_trace()
    }
    :blank => @place = :outside
    :register => {
      @place = :outside
      @skip_other_text()
    }
    :irrelevant_stack => @place = :skipped
    :race_boundary => @add_race_boundary()
    :race_heading => @add_race_heading(line.indent)
    :heading(heading) => @add_heading(heading, is_relayed)
    :function(function) => @half_frame = HalfFrame { function, start: line.start() }
    :other_text => @skip_other_text()
  }

  none
}

// Returns none if the line isn't that frame's location. One that isn't indented as a race's are
// ends the race's stack.
fn Reader.complete_frame(edit self, take half: HalfFrame, line: BareLine) -> WholeFrame? {
  from line

  at = try line.location()
  var function = half.function
  if @place is :race_stack(indent, _) {
    function.name = races.traceback_name(function.name)
    if not races.is_location_indent(line.indent, indent) { @place = :outside }
  }

  if not line_kinds.is_frame(function, at, is_expected: @place is not :outside) { return none }

  symbol = try symbols.parse(function.name)
  WholeFrame { function, start: half.start, symbol, at }
}

fn Reader.add_race_boundary(edit self) {
  @is_race_counted = false
  if @place is :race_stack(..) | :skipped { @place = :outside }
  @skip_other_text()
}

fn Reader.add_race_heading(edit self, indent: Int) {
  // If a crash was printed in the middle of the report, the rest isn't another trace.
  has_crash_broken_in = @is_race_counted and @trace?.is_race != true
  @place = if has_crash_broken_in { :skipped } else { :race_stack(indent, false) }
}

fn Reader.add_heading(edit self, heading: Heading, is_relayed: Bool) {
  Heading { state, has_prefix } = heading
  is_running = state is :running
  is_stopped = state is :stopped or (is_running and (is_relayed or line_kinds.is_signal(@message)))
  is_crash = not is_relayed and (is_running or has_prefix or not @can_continue)
  @place = :heading(is_crash, is_stopped)
}

// The first line is another source's, so all that it does is to part one stack from the next.
fn Reader.add_first_line(edit self, first: FirstLine, next_line: Str) {
  claim @line_number == old @line_number and @trace == old @trace and @message == old @message

  match first {
    :heading(state) => @add_heading(Heading { state, has_prefix: true }, is_relayed: false)
    :message(_) => @end_stack()
    :other_text => if @is_out_of_place(next_line) { @end_stack() }
  }
}

// Returns true if Go wouldn't go on with the open trace by printing this line.
fn Reader.is_out_of_place(self, line: Str) -> Bool {
  if line_kinds.parse_heading(line) is not none { return not @is_after_blank }

  @trace?.frames.last() is some(last)
    and last.function is "main.main" | "runtime.goexit"
    and line_kinds.may_be_innermost(line)
}

// Returns the trace that's still open. Call it at the end of the log.
pub fn Reader.finish(edit self) -> Trace? {
  claim @trace is none and (result is none) == (old @trace is none)
  claim if result is some(ended) {
    old @trace is some(open) and is_part_of(ended, with_gaps(open))
  }

  @end_trace()
}

// They're one trace, though `part` may lack its last frames.
spec fn is_part_of(part: Trace, whole: Trace) -> Bool {
  part.own_line == whole.own_line
    and part.start == whole.start
    and part.message == whole.message
    and part.is_race == whole.is_race
    and part.frames.is_prefix_of(whole.frames)
}

fn Reader.end_trace(edit self) -> Trace? {
  @can_continue = false
  trace = with_gaps(try @trace.take())
  if replace(edit @offsets, :none_seen) != :missing_from_last_frame { return trace }

  // A whole trace ends in an offset. This one was cut short, perhaps within a line number.
  size = trace.frames.size - 1
  Trace { ..trace, frames: trace.frames[..size], crashed_count: min(trace.crashed_count, size) }
}

fn with_gaps(take trace: Trace) -> Trace {
  if trace.is_race { races.mark_gaps(edit trace.frames) }
  trace
}

fn Reader.relay_after(self, line: BareLine) -> Relay {
  is_fatal_signal = @trace is some(open) and line_kinds.is_signal(open.message)
  if not is_fatal_signal or line.role is not :as_written { return :unseen }

  @relay.after(line.text.trim(), is_skipping: @place is :skipped)
}

fn Reader.skip_other_text(edit self) {
  @has_gap = true
  @end_stack()
}

// A goroutine that isn't whole goes on.
fn Reader.end_stack(edit self) {
  is_whole = @place is :goroutine and @trace?.frames.last() is some(last) and is_outermost(last)
  if is_whole or @place is :bare_frames { @place = :outside }
  if @place is :outside { @can_continue = false }
}

// The main goroutine has no "created by" line to show where it ends.
fn is_outermost(frame: Frame) -> Bool {
  frame.function is "main.main" | "runtime.goexit" or frame.symbol.names is ["init"]
}

fn Reader.add_frame(edit self, take whole: WholeFrame) -> Trace? {
  WholeFrame { function, start, symbol, at } = take whole
  if @place is :skipped {
    if function.is_creator { @place = :outside }
    return none
  }

  is_race = @place is :race_stack(..)
  is_in_stack = @place is :goroutine | :bare_frames | :race_stack(_, true)
  calls_previous = is_in_stack and not @has_gap
  frame = Frame {
    function: function.name,
    symbol,
    file: at.file,
    line: at.line,
    calls_previous,
    is_inlined: not at.has_offset,
    doubt: @doubt_about(at, calls_previous),
  }

  var ended: Trace? = none
  is_more_evidence = @place is :heading(false, _) or (is_race and @is_race_counted)
  if (is_in_stack or is_more_evidence) and edit @trace is some(trace) {
    has_crashed = is_in_stack and trace.crashed_count == trace.frames.size
    trace.frames.push(frame)
    if has_crashed { trace.crashed_count += 1 }
  } else {
    ended = @end_trace()
    if is_race { (@message, @is_race_counted) = (races.warning, true) }
    @trace = Trace {
      start,
      own_line: @line_number - 1,
      message: replace(edit @message, ""),
      is_race,
      frames: [frame],
      crashed_count: 1,
    }
  }

  @can_continue = not is_race
  @has_gap = false
  @offsets = @offsets.after_frame(at.has_offset)
  @place = if function.is_creator { :outside } else { @place.after_frame() }
  ended
}

fn Reader.doubt_about(self, at: Location, calls_previous: Bool) -> Doubt? {
  was_preempted = calls_previous and @trace?.frames.last()?.function == "runtime.asyncPreempt"
  if @place is :heading(_, true) or was_preempted { return :stopped_by_signal }
  if @place is :race_stack(..) and not at.has_offset { :cut_short } else { none }
}

fn Offsets.after_frame(self, has_offset: Bool) -> Offsets {
  if has_offset {
    :on_last_frame
  } else if self is :none_seen {
    :none_seen
  } else {
    :missing_from_last_frame
  }
}

fn Place.after_frame(self) -> Place {
  match self {
    :race_stack(indent, _) => :race_stack(indent, true)
    :heading(..) | :goroutine => :goroutine
    :outside | :bare_frames => :bare_frames
    :skipped => :skipped
  }
}
