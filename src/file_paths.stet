// Takes apart paths that are only text, such as a frame's, or that of a file in a release.

pub fn parent(path: Str) -> Str {
  if path.find_last('/') is some(slash) { path[..slash] } else { "" }
}

pub fn file_name(path: Str) -> Str {
  claim not result.has('/')
  claim path == result or path == parent(path) + "/" + result

  path.cut_last('/').1 else path
}

// The top folder is "".
pub fn joined(folder: Str, name: Str) -> Text {
  if folder.is_empty() { name } else { "{folder}/{name}" }
}

// Returns true if `path` is the last part of `file`, and doesn't begin in the middle of a name.
pub fn has_ending(file: Str, path: Str) -> Bool {
  file.strip_suffix(path) is some(above) and (above.is_empty() or above.ends_with("/"))
}
