// Follows a fatal signal from thread to thread.
//
// Under GOTRACEBACK=crash, the signal is relayed to each of the other threads, which prints a
// divider and then a SIGQUIT with its own stack. That looks like another crash, but is part of the
// same one.
import ./line_kinds

// How much of that has just been read. It stays at `signal` until the thread's own goroutine.
pub type Relay = unseen | blank_line | dashes | divider | signal

// `is_skipping` is true within a stack that says nothing about the app.
pub fn Relay.after(self, line: Str, is_skipping: Bool) -> Relay {
  is_skipped = line_kinds.is_irrelevant_stack(line) or (is_skipping and line.ends_with(")"))
  match (self, line) {
    (:blank_line, "-----") => :dashes
    (:dashes, "") => :divider
    (:divider, "SIGQUIT: quit") => :signal
    (:signal, "" | "signal arrived during cgo execution") => :signal
    (:signal, _) if line.starts_with("PC=") or is_skipped => :signal
    (_, "") => :blank_line
    else => :unseen
  }
}
