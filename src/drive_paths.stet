// Paths on the drive. They're given from its top, which is "", and have no slash at either end.

// Returns the folder that a path is in, and its last name.
pub fn split_path(path: Str) -> (Str, Str) {
  (before, after) = path.cut_last('/')
  if after is some(name) { (before, name) } else { ("", path) }
}

pub fn join_path(folder: Str, name: Str) -> Text {
  if folder.is_empty() { name } else { "{folder}/{name}" }
}

pub fn is_below(path: Str, folder: Str) -> Bool {
  path.strip_prefix(folder) is some(rest) and rest.starts_with("/")
}

pub fn is_at_or_below(path: Str, folder: Str) -> Bool { path == folder or is_below(path, folder) }

// Returns a folder and those that it's in, outermost first. The drive's top isn't one of them.
pub fn folders_down_to(innermost: Str) -> List<Str> {
  var folders = List<Str>(), folder = innermost
  while not folder.is_empty() {
    folders.push(folder)
    folder = split_path(folder).0
  }

  folders.reversed()
}

// Returns the folders that a path is in, outermost first.
pub fn folders_above(path: Str) -> List<Str> { folders_down_to(split_path(path).0) }

// The most names that a folder's path may have. Reading a runaway tree would stall the run.
const max_depth = 100

pub fn is_too_deep(folder: Str) -> Bool { folder.count("/") >= max_depth }
