// Shows the first prefix's kind and name, and then what's left.
fn outline(line: Str) -> Text {
  prefix = parse(line) else return "none"
  "{prefix.kind.name} {prefix.name.utf8_lossy()}:{prefix.rest.utf8_lossy()}"
}

test outline {
  "2027-01-08T10:00:01Z \ta"                        => "time :\ta"
  "2027-01-08T10:00:01Z stderr F  a"                => "stream stderr: a"
  "2027-01-08T10:00:01Z stdout F a"                 => "stream stdout:a"
  "Jan  8 10:00:01 host app[12]: a[1]: b"           => "journal host app[12]::a[1]: b"
  "Dec 08 10:00:01 fe80::1 (sd-pam)[1]: a"          => "journal fe80::1 (sd-pam)[1]::a"
  "2027-01-08T10:00:01Z a.io mail/in[12]: a"        => "journal a.io mail/in[12]::a"
  "01-08 10:00:01.123  12  34 E Go  : panic: a"     => "phone 12 Go:panic: a"
  "01-08 10:00:01.123 12345 12346 I My App:ui: \ta" => "phone 12345 My App:ui:\ta"
  "[pod/web-1/app] [pod/b] a"                       => "pod web-1/app:[pod/b] a"
  "web-1   |   a | b"                               => "service web-1:  a | b"
  "shop_web.1.x@node | a"                           => "service shop_web.1.x@node:a"
}

const examples: List<Text> = [
  "2027-01-08T10:00:01Z ",
  "2027-01-08T10:00:01Z stderr F ",
  "2027-01-08T10:00:01Z stdout P ",
  "Jan  8 10:00:01 host app[12]: ",
  "01-08 10:00:01.123  12  34 E Go  : ",
  "[pod/web-1/app] ",
  "web-1  | ",
]

test "an empty line may lack its prefix's last space" {
  prefix = each(examples)
  expect outline(prefix.trim_end()) == outline(prefix) and outline(prefix).ends_with(":")
}

test "a prefix that's indented isn't one" {
  expect outline("{each(" ", "\t")}{each(examples)}a") == "none"
}

test "a time may have any fraction or zone" {
  time = "2027-01-08T10:00:01{each("", ".1", ",123", ".123456789")}"
  expect outline("{time}{each("", "Z", "+01:00", "-0330", "+01")} a") == "time :a"
}

test "text that only looks like a prefix is left whole" {
  text = each(
    "panic: | a",
    "panic: items[3]: a",
    `msg="a | b"`,
    `msg="bad items[3]: a"`,
    `{"msg":"bad items[3]: a"}`,
    "two words | a",
    "a| b",
    "a || b",
    "[INFO] a",
    "[pod/a]b",
    "stderr Fault",
    "host app[]: a",
    "host app[1]:a",
    "Jan  8 10:00:01 a",
    "01-08 10:00:01.123 12 E Go: a",
    "2027-01-08T10:00:01Z: a",
    "2027/01/08 10:00:01 a",
  )

  expect outline(text) == "none"
  expect outline("2027-01-08T10:00:01Z {text}") == "time :{text}"
}

test "a prefix that's cut off anywhere leaves nothing that wasn't in the line" {
  line = "{each(examples)}a"
  cut = line[..each(0..line.size)]
  expect cut.bytes.ends_with(parse(cut)?.rest else "")
}

test "only the tabs in an indent are restored" {
  (indent, text) = split_journal_indent("#011  #011a#011")
  expect indent == "\t  \t".bytes and text == "a#011".bytes
}
