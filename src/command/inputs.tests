// Which logs and which of a release's files are read, and what's refused or warned of.
import server/scenarios { CommandResult, main_host, run_command, write_file }
import ../fixtures { log_of }
import ./scenes { File, crash_at, panic_of, pay, shop, with_files }

fn refusal(message: Str) -> CommandResult {
  CommandResult { exit_code: 2, stderr: "crash-release: {message}\n" }
}

test "a log or a release that can't be used is refused" with scenarios {
  with_files(shop(), () => {
    write_file("empty/go.mod", "module a.io/shop\n")
    expect run_command("- empty") == refusal("empty has no Go source")
    expect run_command("- v1 ./v1") == refusal("./v1 is given twice")
    expect run_command("- v9") == refusal("\"v9\": no such file or folder")
    expect run_command("log v1") == refusal("\"log\": no such file or folder")
    expect run_command("-").exit_code == 2
  })
}

test "a release or a folder of logs that can't all be listed stops the run, with no report"
    with scenarios {
  with_files(shop(), () => {
    for name in ["a", "b"] { write_file("logs/{name}", crash_at(:pay, 3)) }
    (folder, file) = each(("v2", "pay.go"), ("logs", "b"))
    main_host().edit_disk((edit disk) => disk.denied = ["{folder}/{file}"])
    expect run_command("logs v1 v2") == refusal("\"{folder}\": access is denied")
  })
}

test "a folder of logs is read at every depth, apart from names that begin with a dot"
    with scenarios {
  with_files(shop(), () => {
    write_file("logs/a/1.txt", "\u{feff}{crash_at(:pay, 3)}")
    write_file("logs/2.txt", concat([[0xff], " nothing here\n"]))
    write_file("logs/.hidden", crash_at(:pay, 3))
    write_file("logs/.old/3.txt", crash_at(:pay, 3))
    result = run_command("logs v1")
    expect result.stdout.starts_with("1 trace in 1 crash ")
    expect result.stdout.ends_with("  1 certain: v1\n    logs/a/1.txt:4: pay.go:3: panic: oops\n")
    expect result.stderr == "crash-release: warning: logs/2.txt has no trace\n"
  })
}

test "a log has a trace if any of its sources has" with scenarios {
  with_files(shop(), () => {
    input = "db | ready\nweb | a.io/shop.Pay()\nweb | \t/b/pay.go:3 +0x1d\nbye\n"
    expect run_command("- v1", input: input).stderr == ""
    expect run_command("- v1", input: input.replace("web | \t", "db | \t")).stderr
      == "crash-release: warning: - has no trace\n"
  })
}

test "a release with no go.mod needs --module" with scenarios {
  with_files(shop(), () => {
    write_file("bare/pay.go", "package shop\n{pay}")
    expect run_command("- bare")
      == refusal("bare has no go.mod that names its module. If it has none at all, use --module")

    expect run_command("--module a.io/shop - bare", input: crash_at(:pay, 3)).stdout
      .contains("certain: bare")
  })
}

test "a file that isn't Go rules nothing out" with scenarios {
  with_files(shop(), () => {
    write_file("v2/pay.go", "package shop\n\{\{.Body}}")
    result = run_command("- v1 v2", input: crash_at(:pay, 3))
    expect result.stdout.contains("ambiguous: v1, v2")
    expect result.stdout.contains("  at return prices[0]\n  or a line with no source to go by\n")
    expect result.stderr.starts_with("crash-release: warning: v2/pay.go is skipped")
  })
}

test "other modules, vendored code and tests aren't read" with scenarios {
  with_files(shop(), () => {
    for path in ["tools/a.go", "vendor/a.go", "_old/a.go", "a_test.go"] {
      write_file("v1/{path}", "?")
    }

    write_file("v1/tools/go.mod", "module a.io/shop/tools")
    input = log_of(["a.io/shop/tools.Run /b/tools/a.go:9", "a.io/shop/_old.Run /b/_old/a.go:9"])
    result = run_command("- v1", input: input)
    expect result.stdout.contains("ambiguous: v1") and result.stderr == ""
  })
}

test "a release whose file can't be parsed stays possible, with no source to go by" with scenarios {
  files: List<File> = [
    ("v1/main.go", "package main\n\nfunc main() \{\n\tpanic(\"till\")\n}\n"),
    ("v2/main.go", "package main\n\n\{\{.Body}}\n"),
    ("a.log", panic_of("till", ["main.main a.io/shop/main.go:4"])),
  ]

  report = """
    1 trace in 1 crash (0 certain, 1 ambiguous, 0 unmatched)

    Crash 1: 1 trace (0 certain, 1 ambiguous, 0 unmatched)
      in main.main
      at panic("till")
      or a line with no source to go by
      possible releases: v1, v2
      1 ambiguous: v1, v2
        a.log:4: main.go:4: panic: till
    """

  with_files(files, () => {
    result = run_command("a.log v1 v2")
    expect result.exit_code == 0 and result.stdout == "{report}\n"
    expect result.stderr.starts_with("crash-release: warning: v2/main.go is skipped")
  })
}
