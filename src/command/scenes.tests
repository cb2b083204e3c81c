// The tests in this folder run the real main, with the real Go parser, on a simulated machine. This
// file has what they share: a way to set up that machine, and two small apps to put on it.
import server/scenarios { CommandResult, run_command, write_file }
import ../fixtures { log_of }
import ../main

// A path, such as "v1/main.go" or "a.log", and the file's text.
pub type File = (Text, Text)

// Each top folder that has a Go file is a release, and is given a go.mod.
pub fn with_files(files: [File], scene: fn(), module: Str = "a.io/shop") {
  scenarios.run(main.main, autostart: false, () => {
    for (path, text) in files {
      write_file(path, text)
      if path.ends_with(".go") {
        write_file("{path.cut('/').0}/go.mod", "module {module}\n\ngo 1.23\n")
      }
    }

    scene()
  })
}

// The command has to succeed with no warning. `report` lacks its last line end.
pub fn expect_report(command: Str, files: [File], report: Str, module: Str = "a.io/shop") {
  with_files(files, module: module, () => {
    expect run_command(command) == CommandResult { stdout: "{report}\n" }
  })
}

// Call it within a scene. The rest of the report has to be as it is without --by-release, and the
// table the same with --every-trace.
pub fn expect_table(arguments: Str, input: Str, rows: Str) {
  for command in ["{arguments}", "--every-trace {arguments}"] {
    plain = run_command(command, input: input)
    (first_line, some(rest)) = plain.stdout.cut('\n') else panic("there's no report")
    expect run_command("--by-release {command}", input: input)
      == CommandResult { stdout: "{first_line}\n\nBy release:\n{rows}\n{rest}" }
  }
}

pub fn panic_of(message: Str, frames: [Str]) -> Text { "panic: {message}\n\n{log_of(frames)}" }

pub const out_of_range = "runtime error: index out of range [0] with length 0"
const divide_by_zero = "runtime error: integer divide by zero"

pub const pay = "func Pay(prices []int) int \{\n\treturn prices[0]\n}\n"

// Three releases of a library. Pay crashes on line 3 in v1 and v2, and on line 6 in v3.
pub fn shop() -> List<File> {
  [
    ("v1/pay.go", "package shop\n{pay}"),
    ("v2/pay.go", "package shop\n{pay}"),
    ("v3/pay.go", "package shop\n\n\n// Pay pays.\n{pay}"),
  ]
}

// Three releases of a program. main.share crashes on line 9 of v1, 11 of v2 and 19 of v3, and
// main.first on lines 13, 15 and 23.
pub fn bill() -> List<File> {
  source = "package main\n\nfunc main() \{\n\tshare(nil)\n\tfirst(nil)\n}\n\n"
    + "func share(p []int) int \{\n\treturn 100 / len(p)\n}\n\n"
    + "func first(p []int) int \{\n\treturn p[0]\n}\n"

  later = source.replace("func share", "// share is each one's part\n// of the bill.\nfunc share")
  latest = later.replace("// share", "{"\n".repeat(8)}// share")
  [("v1/main.go", source), ("v2/main.go", later), ("v3/main.go", latest)]
}

// The functions that crash in those two apps.
pub table Bug | message: Str   | frame: Str                   | caller: Str {
  pay         | "oops"         | "a.io/shop.Pay /b/pay.go"    | ""
  share       | divide_by_zero | "main.share /b/shop/main.go" | "main.main /b/shop/main.go:4"
  first       | out_of_range   | "main.first /b/shop/main.go" | "main.main /b/shop/main.go:5"
}

// Returns what Go prints when the function crashes on this line.
pub fn crash_at(bug: Bug, line: Int) -> Text {
  var frames: List<Text> = ["{bug.frame}:{line}"]
  if not bug.caller.is_empty() { frames.push(bug.caller) }
  panic_of(bug.message, frames)
}
