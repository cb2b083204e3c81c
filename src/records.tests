import ./lines { LogPosition, Positions }

fn strings_in(line: Str) -> Text {
  parse(line).strings.map(span => line[span.from..span.to]).join("|")
}

test strings_in {
  `{"a":["b",{"c":""}],"d":1}` => "a|b|c||d"
  `a="b \"c\" \\" d="e"`       => `b \"c\" \\|e`
  `a="b" c="cut\`              => `b|cut\`
  `a="`                        => ""
  `5" disk a="b c" d="e"`      => " disk a=|b c|e"
  `a="b=" c="d:"`              => "b=|d:"
}

// Shows the stream, and each line with a $ for its end.
fn envelope_in(text: Str) -> Text {
  line = RawLine {
    bytes: text.bytes,
    positions: Positions.new(LogPosition { log: 0, line: 1 }),
    has_end: true,
  }

  envelope = open_envelope(line, 0) else return "none"
  shown = envelope.lines.map(own => "{own.bytes.utf8_lossy()}{if own.has_end { "$" } else { "" }}")
  "{envelope.stream.utf8_lossy()}: {shown.join("")}"
}

test envelope_in {
  `{"log":"\ta\n","stream":"stderr","time":"t"}`          => "stderr: \ta$"
  `{ "time": 1, "stream" : "stdout", "log": "a\n\nb" } `  => "stdout: a$$b"
  `{"log":"","stream":"stderr","time":"t"}`               => "stderr: "
  `{"log":"a\n","stream":"stderr"}`                       => "none"
  `{"log":"a\n","stream":"stderr","msg":"t"}`             => "none"
  `{"log":"a\n","stream":"stderr","time":"t","attrs":{}}` => "none"
  `{"log":{"a":"b"},"stream":"stderr","time":"t"}`        => "none"
  `{"a":{"log":"a\n","stream":"stderr","time":"t"}}`      => "none"
  `{"log":"a\n","stream":"stderr","time":"t"} and more`   => "none"
  `{"log":"a\n","stream":"stderr","time":"t}`             => "none"
}

fn message_in(line: Str) -> Text { parse(line).message() }

test message_in {
  `{"msg":"a","err":"b","error":"c","panic":"d"}` => "d"
  `{"msg":"a","err":"b","error":"c","panic":""}`  => "c"
  `{"msg":"a","err":"b","error":null,"panic":" \n"}` => "b"
  `{"error":{"msg":"a"},"errors":[{"err":"b"}],"panic":true,"msg":"c"}` => "c"
  `{"a":"err","b":["err","c"],"d":"err=e"}`       => ""
  `12:00:01 ERROR a {"error" : "\n\u003cb\u003e\r\nc"}` => "<b>"
  `msg=a err=<nil> error= b=c`                    => "<nil>"
  `msg="a b\nc" my_err=d e.err=f url=/?err=g h="err=i"` => "a b"
  `a={"err":"b"} error={"c":1} d={e err=f} msg=g` => "g"
  `a=b{c msg={d}`                                 => "\{d}"
  `msg="cut sh`                                   => "cut sh"
  `{"msg":`                                       => ""
}
