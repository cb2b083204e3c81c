// Says what one line of a traceback is, going by its text alone. Lines come here without their
// indent, unless they're called raw.
import ./file_paths
import ./races

pub type Kind =
  | blank
  | message                 // a panic, a fatal error or a fatal signal
  | heading(Heading)        // "goroutine 7 [running]:"
  | function(FunctionLine)  // a frame's first line, if a location follows it
  | irrelevant_stack        // the heading of a stack that says nothing about the app
  | register
  | race_boundary  // where a race's report begins or ends
  | race_heading
  | other_text

// A location is other text here. It only counts after a function, which `is_frame` decides.
pub fn kind_of(line: Str) -> Kind {
  if is_crash_message(line) { return :message }
  if line.is_empty() { return :blank }
  if is_register(line) { return :register }
  if is_irrelevant_stack(line) { return :irrelevant_stack }
  if races.begins_or_ends_report(line) { return :race_boundary }
  if races.is_heading(line) { return :race_heading }
  if parse_heading(line) is some(heading) { return :heading(heading) }
  :function(parse_function(line) else return :other_text)
}

pub fn indent_of(raw_line: Str) -> Size { raw_line.size - raw_line.trim_start().size }

// Returns true for the lines that Go may begin this crash's own stack with.
pub fn may_follow_message(line: Str, message: Str) -> Bool {
  if line.starts_with("[signal ") or line == "runtime stack:" { return true }

  Heading { state, has_prefix } = parse_heading(line) else return false
  not has_prefix and (state is :running or not message.starts_with("panic"))
}

pub fn is_crash_message(line: Str) -> Bool {
  (label, some(_)) = line.cut_text(": ") else return false
  label == "panic" or label == "fatal error" or fatal_signals.has(label)
}

// Go prints a trace for no others, so a line such as "SIGHUP: reloading" is the app's own.
const fatal_signals: List<Text> = [
  "SIGABRT", "SIGBUS", "SIGEMT", "SIGFPE", "SIGILL", "SIGQUIT", "SIGSEGV", "SIGSTKFLT", "SIGSYS",
  "SIGTRAP",
]

pub fn is_signal(message: Str) -> Bool { message.starts_with("SIG") }

// A signal's last stack is followed by lines such as "rax    0x0".
fn is_register(line: Str) -> Bool {
  line.cut(' ').1 is some(value)
    and value.trim_start().strip_prefix("0x") is some(digits)
    and digits.bytes.all(byte => byte.to_digit(16) is not none)
}

// These are the runtime's own stack, a goroutine whose frames weren't printed, and an ancestor.
pub fn is_irrelevant_stack(line: Str) -> Bool {
  line == "runtime stack:"
    or line.starts_with("goroutine 0 ")
    or line.starts_with("goroutine running on other thread")
    or line.starts_with("[originating from goroutine ")
}

// A logger that's given a whole stack puts its own text, such as the time, before the heading.
pub data Heading { state: State, has_prefix: Bool }

// A goroutine is `stopped` if it could run, but had to give way.
pub type State = running | stopped | waiting

// Reads a line such as "goroutine 7 [chan receive]:".
pub fn parse_heading(line: Str) -> Heading? {
  (prefix, rest) = (try line.strip_suffix("]:")).cut_text("goroutine ")
  words = try (try rest).cut('[').1
  state: State = if words.starts_with("running") {
    :running
  } else if words.starts_with("runnable") or words.starts_with("preempted") {
    :stopped
  } else {
    :waiting
  }

  Heading { state, has_prefix: not prefix.is_empty() }
}

pub data FunctionLine { name: Text, is_creator: Bool, arguments: Arguments }

// What follows a function's name. Go prints `values` as in (0x1, {0x0?, _}) or (...).
pub type Arguments = empty | values | other_text

// Reads a line such as "cart.(*Cart).Total(0x1, ...)" or "created by cart.Start in goroutine 1".
pub fn parse_function(line: Str) -> FunctionLine? {
  if line.strip_prefix("created by ") is some(rest) {
    (creator, after) = rest.cut(' ')
    is_bare = after is none or rest.contains(" in goroutine ")
    return FunctionLine {
      name: creator,
      is_creator: true,
      arguments: if is_bare { :empty } else { :other_text },
    }
  }

  (name, some(inside)) = (try line.strip_suffix(")")).cut_last('(') else return none
  FunctionLine { name, is_creator: false, arguments: parse_arguments(inside) }
}

// With no heading, a creator or a frame of the runtime's is taken to go on from the frames above.
pub fn may_be_innermost(line: Str) -> Bool {
  parse_function(line) is some(function)
    and not function.is_creator
    and not function.name.starts_with("runtime.")
}

fn parse_arguments(text: Str) -> Arguments {
  if text.is_empty() { return :empty }

  are_values = text.split(',').all(part => {
    value = part.trim_chars(around_value)
    value is "" | "_" | "..." or value.starts_with("0x")
  })

  if are_values { :values } else { :other_text }
}

const around_value = ascii_set(" \{}")

// `has_hex` is true if the offset is whole enough to be told from a time zone's.
pub data Location { file: Str, line: Int, has_offset: Bool, has_hex: Bool }

// This is asked of lines that may not follow a function, so a time such as 12:00 mustn't pass.
pub fn is_location(raw_line: Str) -> Bool {
  parse_location(raw_line.trim()) is some(at) and (at.has_offset or at.file.ends_with(".go"))
}

// Reads a line such as "/build/cart/cart.go:42 +0x1d".
pub fn parse_location(line: Str) -> Location? {
  (file, some(rest)) = line.cut_last(':') else return none
  (digits, offset) = rest.cut(' ')
  if offset is some(text) and not text.starts_with("+") and not text.starts_with("fp=") {
    return none
  }

  Location {
    file,
    line: try Int.of(try digits.parse_digits(10)),
    has_offset: offset is not none,
    has_hex: rest.contains("0x"),
  }
}

// A log's ordinary lines may end in a parenthesis, and then in a port or a time. A frame
// `is_expected` below a heading or another frame.
pub fn is_frame(function: FunctionLine, at: Location, is_expected: Bool) -> Bool {
  is_plain_name = function.name.bytes.all(byte => byte >= 0x80 or name_bytes.has(byte))
  has_go_arguments = function.arguments is not :other_text

  // Only Go prints such a line, and the names of its own wrappers may have spaces.
  if at.has_hex or at.file == "<autogenerated>" { return is_plain_name or has_go_arguments }

  // A //line directive may name any file, and yaccpar:7 looks just like db:5432.
  is_plain_name
    and has_go_arguments
    and (at.file.ends_with(".go")
      or at.file.ends_with(".s")
      or is_expected
      or (function.arguments is :values and not file_paths.file_name(at.file).has(' ')))
}

const name_bytes =
  ascii_set_where(c => c is 'a'..='z' | 'A'..='Z' | '0'..='9' or "_./-~+%(*)[]".has(c))
