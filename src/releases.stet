// The index of one release's source. A path is relative to the release's folder, as in
// "cart/cart.go", and the folder itself is "".
import ./file_paths { file_name, parent }
import ./go_mod { GoMod }
import ./go_source { SourceFile }
import ./symbols { Symbol }

pub type Release {
  pub readonly name: Text,
  pub readonly module: Text,
  required: Set<Text>,
  files: Map<Text, Frozen<SourceFile>> = Map(),
  paths_by_folder: Map<Text, List<Text>> = Map(),
  main_folders_by_file_name: Map<Text, List<Text>> = Map(),

  skipped: Set<Text> = Set(),     // files and folders that weren't indexed
  renumbered: Set<Text> = Set(),  // folders in which //line directives move code about
  has_unread_file: Bool = false,

  // The package and the names of each function that the linker may join to other code.
  linked: Set<(Text, List<Text>)> = Set(),

  // The files that //line directives name, in any package and in package main.
  line_targets: Set<Text> = Set(),
  main_line_targets: Set<Text> = Set(),

  // These are the files' lists of the same names, put together.
  variables: Set<Text> = Set(),
  mentions: Set<Text> = Set(),
  aliases: Set<Text> = Set(),
}
  // Whatever one of its files declares or mentions is known to the whole release.
  claim every _, file in @files {
    file.variables.all(name => @variables.has(name))
      and file.linked.all(name => @variables.has(name) and @mentions.has(name))
      and file.mentions.all(name => @mentions.has(name))
      and file.aliases.all(name => @aliases.has(name))
  }

  // Each file is listed once, under its own folder.
  claim every path, _ in @files {
    @paths_by_folder.get(parent(path)) is some(paths) and paths.has(path)
  }
  claim every folder, paths in @paths_by_folder {
    paths.all_distinct(path => path)
      and paths.all(path => @files.has(path) and parent(path) == folder)
  }

pub fn Release.new(name: Str, go_mod: GoMod) -> Release {
  Release { name, module: go_mod.module, required: Set.of(go_mod.required) }
}

pub fn Release.add_file(edit self, path: Str, take file: Frozen<SourceFile>) {
  claim @file(path) == (old file).value
  claim every other: Text { other == path or @file(other) == (old self).file(other) }

  targets = file.link_targets.filter_map(target => symbols.parse(target))
  @linked.extend(targets.map(target => (target.package, target.names)))
  @linked.extend(file.linked.map(name => (@import_path(parent(path)), [name])))
  if file.package_name == "main" { @linked.extend(file.linked.map(name => ("main", [name]))) }

  // A call of one of these may reach any other.
  joined = file.linked + targets.map(target => "{target.function_name()}")
  @variables.extend(file.variables + joined)
  @mentions.extend(file.mentions + joined)
  @aliases.extend(file.aliases)
  @line_targets.extend(file.line_targets)
  if file.package_name == "main" { @main_line_targets.extend(file.line_targets) }
  if file.package_name == "main" { note_main_file(edit @main_folders_by_file_name, path) }
  if file.renumbers_lines { @renumbered.add(parent(path)) }
  if not @files.has(path) { @paths_by_folder.get_or_insert(parent(path), []).push(path) }
  @files[path] = file
}

// Records a file of the release's whose source couldn't be had. It might declare anything.
pub fn Release.add_unread_file(edit self, path: Str) {
  claim not @can_check(path)
  claim every name: Text { @may_be_variable(name) and @may_mention(name) }

  @skipped.add(path)
  @has_unread_file = true
  note_main_file(edit @main_folders_by_file_name, path)
}

fn note_main_file(edit folders: Map<Text, List<Text>>, path: Str) {
  folders.get_or_insert(file_name(path), []).push(parent(path))
}

// Records a folder whose code is treated as someone else's.
pub fn Release.skip_folder(edit self, path: Str) { @skipped.add(path) }

pub fn Release.may_be_variable(self, name: Str) -> Bool { @has_unread_file or @variables.has(name) }
pub fn Release.may_mention(self, name: Str) -> Bool { @has_unread_file or @mentions.has(name) }
pub fn Release.is_alias(self, name: Str) -> Bool { @aliases.has(name) }

// A closure counts as the function that it's written in.
pub fn Release.is_linked(self, symbol: Symbol) -> Bool {
  if @linked.is_empty() { return false }

  names: List<Text> = if symbol.kind is :declared { symbol.names } else { [symbol.function_name()] }
  @linked.has((symbol.package, names))
}

// Returns true if a //line directive of the release's may have put the function in this file. A
// closure may go by any package that it was inlined into.
pub fn Release.is_line_target(self, file: Str, symbol: Symbol) -> Bool {
  is_in_main = symbol.package == "main" and symbol.kind is :declared
  if is_in_main {
    @main_line_targets.has(file_name(file))
  } else {
    @line_targets.has(file_name(file))
  }
}

// Where a release gets a package from.
pub type Supplier =
  | own(folder: Str)  // it's in that folder, if the release has it at all
  | other             // a module that it requires, or a folder that was skipped
  | unknown           // the standard library, or a module that it doesn't use

// As in Go, the module with the longest path wins.
pub fn Release.supplier(self, package: Str) -> Supplier {
  claim if result is :own(folder) {
    package == if folder.is_empty() { @module } else { @module + "/" + folder }
  }

  claim if result is :unknown and not @module.is_empty() and not package.ends_with("/") {
    not is_within(package.bytes, @module.bytes)
  }

  // A package of the module's is only passed over for a longer module path or a skipped folder.
  claim if result is :other and is_within(package.bytes, @module.bytes) and not @module.is_empty() {
    (any other in @required {
      other.size > @module.size and is_within(package.bytes, other.bytes)
    }) or any folder in @skipped { is_within(package.bytes[@module.size + 1..], folder.bytes) }
  }

  if package.ends_with("/") { return :unknown }

  var prefix = package
  while not prefix.is_empty() {
    invariant is_within(package.bytes, prefix.bytes) or prefix.is_empty()
    invariant if is_within(package.bytes, @module.bytes) { @module.size <= prefix.size }

    if prefix == @module {
      folder = package[prefix.size..].trim_prefix("/")
      return if @is_skipped(folder) { :other } else { :own(folder) }
    }

    if @required.has(prefix) { return :other }
    prefix = parent(prefix)
  }

  :unknown
}

pub spec fn is_within(path: [u8], folder: [u8]) -> Bool {
  folder.is_prefix_of(path) and (path.size == folder.size or path[folder.size] == '/')
}

pub fn Release.owns(self, package: Str) -> Bool { @supplier(package) is :own(_) }

pub fn Release.file(self, path: Str) -> read SourceFile? { (try @files.get(path)).value }

// Returns a file that's known to be there.
pub fn Release.indexed_file(self, path: Str) -> read SourceFile {
  @file(path) else panic("a path that came from a release is in it")
}

pub fn Release.paths_in(self, folder: Str) -> [Text] {
  claim result.all_distinct(path => path)
  claim every path: Text {
    result.has(path) == (@file(path) is not none and parent(path) == folder)
  }

  if @paths_by_folder.get(folder) is some(paths) { paths[..] } else { [] }
}

// Returns the folders in which a file of this name is in package main, or may be.
pub fn Release.main_folders_with(self, name: Str) -> [Text] {
  if @main_folders_by_file_name.get(name) is some(folders) { folders[..] } else { [] }
}

// Returns true if a trace may print this package for one of its files. Package main goes by its
// import path if it's built as a plugin.
pub fn Release.is_package_of(self, path: Str, package: Str) -> Bool {
  package == @import_path(parent(path))
    or (package == "main" and @file(path)?.package_name == "main")
}

fn Release.import_path(self, folder: Str) -> Text {
  if folder.is_empty() { @module } else { "{@module}/{folder}" }
}

// Returns true if a file at this path would be part of the release's own code.
pub fn Release.has_place_for(self, path: Str) -> Bool {
  is_source_file(path) and @owns(@import_path(parent(path)))
}

// Returns false if the index can't say what's on the lines of this file, or whether it exists.
pub fn Release.can_check(self, path: Str) -> Bool {
  @has_place_for(path) and not @skipped.has(path) and not @renumbered.has(parent(path))
}

// Returns true if the file or the folder, or one above it, wasn't indexed.
pub fn Release.is_skipped(self, path: Str) -> Bool {
  claim result
    == any above in @skipped { not above.is_empty() and is_within(path.bytes, above.bytes) }

  var prefix = path
  while not prefix.is_empty() {
    invariant is_within(path.bytes, prefix.bytes) or prefix.is_empty()
    invariant every above in @skipped {
      if not above.is_empty() and is_within(path.bytes, above.bytes) { above.size <= prefix.size }
    }

    if @skipped.has(prefix) { return true }
    prefix = parent(prefix)
  }

  false
}

// Returns true for the Go files that go into a program. cgo's own files begin with an underscore.
pub fn is_source_file(path: Str) -> Bool {
  name = file_name(path)
  name.ends_with(".go") and not name.ends_with("_test.go") and not is_ignored_by_go(name)
}

// Returns true for the folders that Go leaves out of "./...".
pub fn is_ignored_folder(path: Str) -> Bool {
  name = file_name(path)
  name == "vendor" or name == "testdata" or is_ignored_by_go(name)
}

fn is_ignored_by_go(name: Str) -> Bool { name.starts_with(".") or name.starts_with("_") }
