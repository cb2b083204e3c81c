// Works out which frames are the app's, and where in it each one is from.
//
// A frame whose name doesn't give its folder is found by its file's path. That depends on how the
// app was built, so there's a reading of a trace for each build that it could be from.
import ./builds { Build }
import ./file_paths
import ./owners
import ./releases { Release }
import ./traces { Frame }

pub type Origin =
  | outside     // the runtime, a dependency, a host, or code that the compiler wrote
  | unindexed   // the app's, but in assembly or a file that a //line directive names
  | package     // the folder of the function's package
  | path(Text)  // this path in each release

// The origin of each of a trace's frames, if the app was built in one particular way.
pub type Reading = List<Origin>

// The likeliest comes first.
pub fn readings_of(all: [Release], frames: [Frame]) -> List<Reading> {
  claim not result.is_empty() and result.all(reading => reading.size == frames.size)
  claim every reading in result {
    every at, frame in frames { is_plausible(all, frame, reading[at]) }
  }

  builds.possible_builds(all, frames)
    .map(build => frames.map(frame => origin_of(all, frame, build)))
}

fn origin_of(all: [Release], frame: Frame, build: Build) -> Origin {
  claim is_plausible(all, frame, result)

  if not owners.may_be_apps(all, frame) { return :outside }
  if origin_in_source(all, frame, build) is some(origin) { return origin }
  if is_unindexed(all, frame) { :unindexed } else { :outside }
}

fn origin_in_source(all: [Release], frame: Frame, build: Build) -> Origin? {
  if not releases.is_source_file(frame.file) { return none }
  if not owners.is_named_by_package(frame) { return :path(try build.path_of(all, frame)) }
  if is_astray(all, frame, build) { none } else { :package }
}

// An inlined wrapper can give a function a line of another package's file. In most packages, the
// file's folder shows that. The top one's folder has no name of its own, so it takes the root.
fn is_astray(all: [Release], frame: Frame, build: Build) -> Bool {
  package = frame.symbol.package
  build.root != frame.file.trim_suffix(file_paths.file_name(frame.file))
    and all.all(release => release.module == package or not release.owns(package))
}

fn is_unindexed(all: [Release], frame: Frame) -> Bool {
  symbol = frame.symbol
  frame.file != "<autogenerated>" and all.any(release => {
    // A host has a package main too, so there it takes a declaration with no body.
    if symbol.package == "main" {
      return release.is_line_target(frame.file, symbol)
        or (frame.file.ends_with(".s") and release.is_linked(symbol))
    }

    is_other_language = symbol.kind is :declared and not frame.file.ends_with(".go")
    (is_other_language or release.is_line_target(frame.file, symbol))
      and release.owns(symbol.package)
  })
}

// A path is always an ending of the one that the frame printed, or for a ./main.go, has its name.
// A declared function in a package below the app's top folder is never passed over as someone
// else's, and nor is one in any of its packages but main whose file isn't Go, unless the compiler
// wrote it.
spec fn is_plausible(all: [Release], frame: Frame, origin: Origin) -> Bool {
  package = frame.symbol.package
  is_apps_function = frame.symbol.kind is :declared
    and package != "main"
    and all.any(release => release.owns(package))

  is_declared_in_app = is_apps_function and releases.is_source_file(frame.file)
  is_other_language = not frame.file.ends_with(".go") and frame.file != "<autogenerated>"

  match origin {
    :path(path) => not is_declared_in_app
      and (frame.file.ends_with(path)
        or (builds.is_built_from_files(frame)
          and path.ends_with("/" + file_paths.file_name(frame.file))))
    :package => is_declared_in_app
    :unindexed => frame.file != "<autogenerated>"
      and (package == "main" or all.any(release => release.owns(package)))
    :outside => not (is_apps_function and is_other_language)
      and (not is_declared_in_app
        or all.all(release => release.module == package or not release.owns(package)))
  }
}
