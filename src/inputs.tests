import system { FakeDisk }

with Fs, Disk, FileInfo, FileControl = FakeDisk.new()

test "a source file that's listed but can't be read is a failure, and isn't skipped" {
  Fs.files["v1/pay.go"] = copy "package shop".bytes
  entry = io.walk("v1", _ => true)[0]
  Fs.denied = ["v1/pay.go"]

  var release = Release.new("v1", GoMod { module: "a.io/shop" }), parsed: ParsedFiles = Map()
  expect add_source(edit release, entry, edit parsed) fails io.Error { reason: :denied, .. }
}
