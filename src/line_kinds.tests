test kind_of {
  ""                                  => :blank
  "panic: goroutine 1 [running]:"     => :message
  "SIGHUP: reloading"                 => :other_text
  "goroutine 7 [runnable]:"           => :heading(Heading { state: :stopped, has_prefix: false })
  "12:00 goroutine 7 [select]:"       => :heading(Heading { state: :waiting, has_prefix: true })
  "goroutine 0 [idle]:"               => :irrelevant_stack
  "rax    0x1f"                       => :register
  "WARNING: DATA RACE"                => :race_boundary
  "Goroutine 7 (running) created at:" => :race_heading
  "a.f(0x1)"                          => :function(FunctionLine { name: "a.f", is_creator: false, arguments: :values })
  "/src/a.go:7 +0x1d"                 => :other_text
}
