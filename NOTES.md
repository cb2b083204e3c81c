# Notes

## Rules that must always hold
Each holds within the limits that README.md gives.
1. The release that really crashed is never ruled out.
2. A release is ruled out only with a named frame that contradicts its source. Every other release is
   listed, and none is preferred to another.
3. A trace that several releases fit is never counted as certain.
4. Each crash or race is one trace, even if it's indented or quotes another stack. Each trace is
   counted once, in exactly one group.
5. Crashes at the same statement are one group though its line has moved, and crashes at different
   statements are not, also inside closures. That's for a trace whose line is one Go statement in all
   its possible releases.
6. However a log wraps or mixes its lines, if it does, the crashes, counts and releases are those of
   the bare text that each source printed. So no trace has frames or a message from two sources.
7. `--by-release` adds only its table and the blank line before it, and the table's traces add up to
   the number in the report's first line.
8. A crash is never "only here" if some trace could be that same statement crashing in another
   release.

## Other rules
Logs and their sources
- A folder of logs is read at every depth, apart from names that begin with a dot. A link to a log
  or a folder that's read under another name is passed over. A log with no trace gets a warning.
- A loop of links counts as a broken link. A broken link that's the argument itself is refused.
- A prefix isn't indented. A TIME may have no zone, or one such as +01:00, +0100 or +01.
- A one-word name, or a host, has letters, digits and any of `-_./@`. A host may be an IPv6 address.
- If any of a line's prefixes is the journal's, each `#011` in the indent of what's left is a tab.
- Pieces are joined before any prefix inside them is taken off. A line whose last piece never comes
  is a log that stops in mid-line.
- A heading or a message is the first line of a stack below it that lacks its prefix, if its own
  source goes on to another, or ends, with no frame or blank line. That stack begins a trace, unless
  the line is a panic and the stack is a goroutine that isn't running.
- So is any other line, if what's below it can't go on from the stack above: a heading with no blank
  line before it, or a frame after main.main or runtime.goexit that isn't the runtime's.

Strings
- A string may have prefixes and strings of its own. It has no line end at its closing quote. Its
  escapes are JSON's and Go's, and any other is left as it's written.
- A field has text if it's a string that isn't blank, or a bare word after `key=`. Blank lines at its
  start are passed over. JSON that follows `key=` isn't at the top level.

Traces, in the lines of one source without their prefixes
- A trace begins after a panic, a fatal error or a fatal signal, at a running goroutine, or at
  frames that have no heading. Other goroutines that follow it, with only blank lines between, are
  more evidence for the same trace. A heading with text before it on its line always begins a trace.
- Two lines are a frame if the second has Go's "+0x" offset or is in `<autogenerated>`, and the first
  has a name or arguments as Go prints them. Otherwise it takes both, and to begin a trace with no
  heading, a .go or .s file too. Any file whose name has no space will do if there are arguments.
- A trace's message is the last panic, fatal error or fatal signal since the trace before it.
- Indented lines under a message are part of it, strings and all, only if the next text that's
  indented less is its own stack, or Go's "[signal" line. Its own stack begins with "runtime stack:"
  or a heading with no text before it, and for a panic, it's a running goroutine.
- Under GOTRACEBACK=crash, each thread's SIGQUIT that follows a fatal signal is part of its trace.
  Go marks one by five dashes between blank lines, so dumps that are pasted together can't use that.
- A race's message is "WARNING: DATA RACE". Its first stack is the one that crashed, and the others
  are more evidence. One that's cut short takes in nothing that follows. If a crash interrupts it,
  its later stacks are dropped.
- A race's stacks may have gaps, so the call of a function in assembly isn't checked there, and nor
  is that of a function which is in the stack twice. Type arguments are shown as `[...]`.
- Other text among a goroutine's frames is passed over, until main.main, an init or its creator. So
  frames with no heading that follow a goroutine which was cut short need a blank line before them.
- A last frame with no "+0x" offset is dropped if an earlier frame had one, or if the log stops on
  that line, since its line number may have been cut short. Any other frame of a race's that has no
  offset rules nothing out.

Releases
- A release is one module, and the same folder can't be given twice.
- Nothing is ruled out by a frame in a test, in a dependency, in a nested module, behind a link to a
  folder, or in a folder named vendor, testdata, `.*` or `_*`. Nor is anything ruled out by a frame
  that a signal stopped, a function with a //go:linkname or no body, or a package that has a //line
  directive which names a Go file.
- A path begins with a domain name if its first folder has a dot, before any @version and not at its
  start. It begins with a module only if a slash or an @ follows, so a.io/shop2 isn't a.io/shop.
- A path that begins with the module's path, with or without an @version, shows the folder that the
  app was built in, and no other is tried for that trace. Otherwise that folder is worked out from
  the trace's frames. So /b/cmd/till/main.go alone may be any release's cmd/till/main.go,
  till/main.go or main.go.
- A trace's files such as ./main.go are all in one folder, which may be any that has one of them in
  package main, or unparsed. If a release is ruled out under each, the reason comes from the first
  that has the files. If the app's own paths begin with ./ too, the folder is the top one.
- A function in the module's top package is checked only if its file is in that folder.
- A line on which generic code names a value may be printed under any function's name, and a closure
  in a range loop under any closure's, since Go does that when it inlines them.
- A Go file that can't be parsed gets a warning, and rules nothing out. Since it might declare
  anything, that release's calls are checked less strictly.
- Build tags are ignored, and so are types: `x.Total()` could call any method named Total. So
  could `log.Total()`, unless the import that ends in /log is known to be named log.

Groups
- Frames that the compiler writes, such as those in `<autogenerated>`, are passed over in finding
  where a trace crashed. The callers and the message don't affect the group. Go reports a stack
  overflow at the function's signature, which counts as a statement.
- A closure or a function of package main that's in assembly, a grammar or a template is the app's
  only if a release has a //line directive that names the file, or a declaration for the assembly.
  Otherwise it may be a library's or a host's.
- Statements that read the same in one function are told apart by counting from the nearest
  statement above that each release has just once. A release that has too few of them there is left
  out of that choice.
- Functions of one name in one folder, such as inits or one for each platform, are taken as one
  function. Their repeats are also told apart by their file's name, while that stays the same.
- Traces are in the order of the logs, and then of where their first frames begin, even within a line.
- Statements and messages are shown up to 160 bytes, with control characters replaced.

The table of `--by-release`
- Ambiguous traces have a line for each set of possible releases, even a set of one. Those come after
  the releases, in the order of a crash's rows.
- A crash is counted on each line that has one of its traces, so the crashes needn't add up.
- For rule 8, a trace could be any statement that it leaves open, and not just the one that it's
  grouped under: one in each folder that fits, and each on its line if a range loop puts a closure's
  name in doubt. That goes for the crash's own traces too. A frame of the app's with no statement to
  go by could be any statement in its package's functions of that name. Unmatched traces make no
  difference.
