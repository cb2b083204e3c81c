// Finds the file that a frame names in one release, once its origin is known.
import ./builds
import ./file_paths
import ./origins { Origin, Reading }
import ./releases { Release }
import ./traces { Frame }

// What one release has for a frame's file.
pub type Lookup = unchecked | missing | found(path: Text)

pub fn look_up(release: Release, frame: Frame, origin: Origin) -> Lookup {
  claim if result is :found(path) {
    names_file(release, frame, origin, path) and release.file(path) is not none
  }

  // A file is only said to be missing if the release has none of that name, read or unread.
  claim if result is :missing {
    every path: Text {
      if names_file(release, frame, origin, path) {
        release.can_check(path) and release.file(path) is none
      }
    }
  }

  // A file that the frame names, and that the index can speak for, is looked up.
  claim every path: Text {
    if names_file(release, frame, origin, path) and is_checkable(release, frame, origin, path) {
      if release.file(path) is none { result is :missing } else { result == :found(path) }
    }
  }

  path: Text = match origin {
    :outside | :unindexed => return :unchecked
    :path(known) => known
    :package => match release.supplier(frame.symbol.package) {
      :own(folder) => {
        own = file_paths.joined(folder, file_paths.file_name(frame.file))

        // Generated code may not be in a folder of its package's name.
        if not file_paths.has_ending(frame.file, own) and not is_other_version(release, folder) {
          return :unchecked
        }

        own
      }
      :other => return :unchecked
      :unknown => return :missing  // Another release has this package, under another module path.
    }
  }

  if not release.can_check(path) { return :unchecked }
  if release.file(path) is none { :missing } else { :found(path) }
}

// The module a.io/shop/v2 looks like a folder of a.io/shop, but its files needn't be in one.
fn is_other_version(release: Release, folder: Str) -> Bool {
  folder.cut('/').0.strip_prefix("v")?.parse_digits(10) is not none
    and release.paths_in(folder).is_empty()
}

// A package's path is its module's and then its folder's.
pub spec fn names_file(release: Release, frame: Frame, origin: Origin, path: Str) -> Bool {
  match origin {
    :outside | :unindexed => false
    :path(known) => path == known
    :package => not release.module.is_empty()
      and not frame.symbol.package.ends_with("/")
      and release.module + "/" + path
        == frame.symbol.package + "/" + file_paths.file_name(frame.file)
  }
}

spec fn is_checkable(release: Release, frame: Frame, origin: Origin, path: Str) -> Bool {
  release.can_check(path)
    and if origin is :package {
      release.owns(frame.symbol.package) and frame.file.ends_with("/" + path)
    } else {
      true
    }
}

// Returns the first reading that puts the program in a folder where this release has it. A release
// mustn't be said to have no ./main.go, just because another keeps one elsewhere.
pub fn likeliest_for(release: Release, frames: [Frame], readings: [Reading]) -> Size {
  require not readings.is_empty()
  claim result < readings.size

  readings.find_where(reading => not lacks_program(release, frames, reading)) else 0
}

fn lacks_program(release: Release, frames: [Frame], found: [Origin]) -> Bool {
  for at, frame in frames {
    if builds.is_built_from_files(frame) and look_up(release, frame, found[at]) is :missing {
      return true
    }
  }

  false
}
