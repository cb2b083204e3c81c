# Notes

## Open questions
- Rule 12 says "never", so a trace with no statement to go by, as in a grammar, is taken to be any
  statement of its function. An old crash in a generated parser then keeps a new one in that parser
  out of "only here". Going by lines would list it, but would also blame a release for an old crash
  whose line had moved. Is this the right way round?

## Rules that must always hold
1. The release that really crashed is never ruled out, within the limits that README.md gives. The
   chief of those is that the host's source isn't given, so three things are assumed:
   - Another module's variable or field holds one of the app's named functions only if the app's own
     source uses that name as a value somewhere.
   - A module whose path lies below the app's is required in its go.mod, or is inside its folder.
   - A frame of package main that's in a file of the app's name is the app's, unless the trace
     shows otherwise, as by a path that begins with a domain name and with no release's module.
2. A release is ruled out only with a named frame that contradicts its source.
3. Every release that no frame contradicts is listed. None is preferred to another.
4. Each crash or race is one trace, whether it's indented or quotes another stack, within the limits
   that README.md gives. Each trace is counted once, in exactly one group.
5. A trace that several releases fit is never counted as certain.
6. Crashes at the same statement are one group though its line has moved, and crashes at different
   statements are not, also inside closures. That's for a trace whose line is one Go statement in all
   its possible releases, within the limits that README.md gives. It's a guess for a statement that's
   repeated in its function, if what's around it was replaced or reordered. A crash with no statement
   to go by splits when its line moves.
7. However a log wraps or mixes its lines, in the forms that README.md lists, the crashes, counts and
   releases are those of the bare text that each source printed, within the limits that it gives.
8. No trace has frames or a message from two sources.
9. A log with none of those forms is read as one source's bare text.
10. The traces in the table of `--by-release` add up to the number in the report's first line.
11. Apart from that table and the blank line before it, the report is the same without the option.
12. A crash is never "only here" if some trace could be that same statement crashing in another
    release.

## Other rules
Sources
- A prefix isn't indented. A TIME may have no zone, or one such as +01:00, +0100 or +01.
- A one-word name, or a host, has letters, digits and any of `-_./@`. A host may be an IPv6 address.
- If any of a line's prefixes is the journal's, each `#011` in the indent of what's left is a tab.
- Pieces are joined before any prefix inside them is taken off. A line whose last piece never comes
  is a log that stops in mid-line.
- A heading or a message is the first line of a stack below it that lacks its prefix, if its own
  source goes on to another, or ends, with no frame or blank line. That stack begins a trace, unless
  the line is a panic and the stack is a goroutine that isn't running.
- So is any other line, if what's below it can't go on from the stack above: a heading with no blank
  line before it, or a frame after main.main or runtime.goexit that isn't the runtime's.

Strings
- A string is a log in every way, so it may have prefixes and strings of its own. It has no line end
  at its closing quote. Its escapes are JSON's and Go's, and any other is left as it's written.
- A crash's own message includes the lines that are indented under it.
- A field has text if it's a string that isn't blank, or a bare word after `key=`. Blank lines at its
  start are passed over. JSON that follows `key=` isn't at the top level.

Traces
- Traces are the tracebacks and race reports of Go 1.21 or later. Lines may be indented. The rules
  below are for the lines of one source, without their prefixes.
- A trace begins after a panic, a fatal error or a fatal signal, at a running goroutine, or at
  frames that have no heading. Other goroutines that follow it, with only blank lines between, are
  more evidence for the same trace. A heading with text before it on its line always begins a trace.
- Two lines are a frame if the second has Go's "+0x" offset or is in `<autogenerated>`, and the first
  has a name or arguments as Go prints them. Otherwise it takes both, and to begin a trace with no
  heading, a .go or .s file too. Any file whose name has no space will do if there are arguments.
- A trace's message is the last panic, fatal error or fatal signal since the trace before it.
- Indented lines under a message are part of it only if the next text that's indented less is its own
  stack, or Go's "[signal" line. Otherwise they're read like any others. Its own stack begins with
  "runtime stack:" or a heading with no text before it, and for a panic, it's a running goroutine.
- Under GOTRACEBACK=crash, each thread's SIGQUIT that follows a fatal signal is part of its trace.
  Go marks one by five dashes between blank lines, so dumps that are pasted together can't use that.
- A race detector's report is one trace, whose message is "WARNING: DATA RACE". Its first stack is
  the one that crashed, and the others are more evidence. One that's cut short counts once it has a
  frame, and takes in nothing that follows. If a crash interrupts it, its later stacks are dropped.
- A race's stacks may have gaps, so the call of a function in assembly isn't checked there, and nor
  is that of a function which is in the stack twice. Type arguments are shown as `[...]`.
- Other text among a goroutine's frames is passed over, until main.main, an init or its creator. So
  frames with no heading that follow a goroutine which was cut short need a blank line before them.
- A last frame with no "+0x" offset is dropped if an earlier frame had one, or if the log stops on
  that line, since its line number may have been cut short. Any other frame of a race's that has no
  offset rules nothing out.
- A folder of logs is read at every depth, apart from names that begin with a dot. A link to a log
  or a folder that's read under another name is passed over. A log with no trace gets a warning.
- A loop of links counts as a broken link. A broken link that's the argument itself is refused.

Releases
- A release is one module. Nothing is ruled out by a frame in a test, in assembly, in a dependency, in
  a nested module, behind a link to a folder, or in a folder named vendor, testdata, `.*` or `_*`.
- Nor is anything ruled out by a frame that a signal stopped, a function with a //go:linkname or no
  body, or a package that has a //line directive which names a Go file.
- A path begins with a domain name if its first folder has a dot, before any @version and not at its
  start. It begins with a module only if a slash or an @ follows, so a.io/shop2 isn't a.io/shop.
- A path that begins with the module's path, with or without an @version, shows the folder that the
  app was built in, and no other is tried for that trace. A closure or a function of package main
  in a file that no release has is still left unchecked.
- A trace's files such as ./main.go are all in one folder, which may be any that has one of them in
  package main, or unparsed. A release is ruled out only if it's contradicted under each, and the reason
  comes from the first that has the files. If the app's own paths begin with ./ too, that's the top.
- Otherwise the folder that it was built in is worked out from the trace's frames. If it could be
  several, a release is ruled out only if it's contradicted under each. So /b/cmd/till/main.go alone
  may be any release's cmd/till/main.go, till/main.go or main.go.
- A function in the module's top package is checked only if its file is in that folder.
- A line on which generic code names a value may be printed under any function's name, and a closure
  in a range loop under any closure's, since Go does that when it inlines them.
- A Go file that can't be parsed gets a warning, and rules nothing out. Since it might declare
  anything, that release's calls are checked less strictly.
- Build tags are ignored, and so are types: `x.Total()` could call any method named Total. So
  could `log.Total()`, unless the import that ends in /log is known to be named log.
- The same folder can't be given twice.

Groups
- The crash is at the app's innermost frame, passing over those that were handling a panic. The
  callers and the message don't affect the group. Go reports a stack overflow at the function's
  signature, which counts as a statement.
- A frame of one of the app's functions is the app's even in assembly, or in a file that a //line
  directive names. It's no evidence for or against a release. Frames that the compiler writes, such
  as those in `<autogenerated>`, are passed over.
- For a closure or a function of package main, that takes a release with a //line directive that
  names the file, or with a declaration for the assembly. Otherwise it may be a library's or a host's.
- A statement is known by its folder, its function and its text, without spaces or comments. So one
  that's edited, or whose function is renamed, is another crash.
- Statements that read the same in one function are told apart by counting from the nearest
  statement above that each release has just once. A release that has too few of them there has no
  say in that.
- Functions of one name in one folder, such as inits or one for each platform, are taken as one
  function. Their repeats are also told apart by their file's name, while that stays the same.
- "Ambiguous" is about the release. A trace whose line is a different statement in each possible
  release goes in a group of its own, which lists those statements, and isn't added to any of theirs.
- A trace with no statement to go by is grouped by its frame's function, file name and line.
- Traces are in the order of the logs, and then of where their first frames begin, even within a line.
- The commonest crash comes first, and a tie goes to the one with the first trace. Statements and
  messages are shown up to 160 bytes, with control characters replaced.

The table of `--by-release`
- A release's line counts only the traces that are certain. Ambiguous ones have a line for each set of
  possible releases, even a set of one. Those come after the releases, in the order of a crash's rows.
- A crash is counted on each line that has one of its traces, so the crashes needn't add up.
- A crash is "only here" if it has a trace that's certain for that release, and none that fits
  another, unless rule 12 leaves it out. Unmatched traces make no difference.
- For rule 12, a trace could be any statement that it leaves open, and not just the one that it's
  grouped under: one in each folder that fits, and each on its line if a range loop puts a closure's
  name in doubt. That goes for the crash's own traces too. A frame of the app's with no statement to
  go by could be any statement in its package's functions of that name.
