import ./fixtures { read_traces }
import ./printouts { frame, running }

test as_panic {
  "2027/01/08 10:00:01 http: panic serving 10.0.0.7:50858: a: b" => "panic: a: b"
  "http2: panic serving [::1]:443: a"                            => "panic: a"
  "  http: panic serving @: a"                                   => "  panic: a"
  "http: panic serving : a"                                      => "panic: a"
  `a="b" http: panic serving c:1: "d" e`                         => `panic: "d" e`
  `a="http: panic serving b:1: c" http: panic serving d:1: e`    => "panic: e"
  `msg="http: panic serving a:1: b"`                             => none
  `msg="http: panic serving a:1: b`                              => none
  "grpc: panic serving a:1: b"                                   => none
  "http: panic serving the cart: a"                              => none
  "http: panic serving a:1"                                      => none
}

test "what a server's line about a panic quotes doesn't count, as in any other message" {
  quote = each(`"a.h()\n\t/a.go:3 +0x1\n"`, "a\n{running}{frame("a.h", 3)}".replace("\n", "\n\t"))
  log = "panic: {quote}\n{running}{frame("a.f", 1)}"
  expect read_traces(log).size == 1
  expect read_traces(log.replace("panic:", "12:00:01 http: panic serving a:1:")) == read_traces(log)
}
