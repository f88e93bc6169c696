// Decides which files belong together.
import system { FileKind }
import unicode
import ./drive_paths { split_path }

// Files that were saved this close together count as one sitting's work.
const sitting_gap = 1h

// Words that tell the versions of one document apart.
const version_words: List<Text> = [
  "v", "ver", "version", "rev", "copy", "of", "draft", "final", "old", "new", "backup", "returned",
]

// A folder is useless with some of its files missing if it holds one of these names, or if its own
// ends in one of these extensions, in any case. A checkout's .git may be a file or a link too.
pub const repository_marks: List<Text> = [".git", ".hg", ".svn"]

// README.md lists these.
const package_extensions: List<Text> = [
  ".aplibrary", ".app", ".band", ".bundle", ".fcpbundle", ".framework", ".git", ".graffle",
  ".imovielibrary", ".key", ".logicx", ".lrdata", ".musiclibrary", ".numbers", ".pages",
  ".photoslibrary", ".rtfd", ".scriv", ".sparsebundle", ".vmwarevm", ".xcodeproj",
]

// `path` is relative to the drive.
pub data Candidate { path: Str, modified: Moment }

// Whether what follows a dot is an extension, as in .odt or .7z, and not more of the name, as in
// "15.01.2024 minutes" or "1. Intro".
fn is_extension(part: Str) -> Bool {
  for c in part.chars {
    if not c.is_digit() { return unicode.is_letter(c) }
  }

  false
}

// Returns what a file's name has in common with its other versions and formats.
fn name_stem(name: Str) -> Text {
  key = unicode.name_key(name)
  var letters = ""
  for at, part in key.trim_chars(".").split('.').list() {
    if at > 0 and is_extension(part) { break }
    for c in part.chars {
      letters.push_char(if unicode.is_letter(c) { c } else { ' ' })
    }
  }

  letters.words().filter(word => not version_words.any(known => known == word)).join(" ")
}

fn is_mark(name: Str) -> Bool { repository_marks.any(known => known == name) }

// Adds the folder that each mark in the path is in.
fn add_checkouts(edit found: Set<Text>, whole_path: Str) {
  var path = whole_path
  while not path.is_empty() {
    (parent, name) = split_path(path)
    if is_mark(name) { found.add(parent) }
    path = parent
  }
}

// Returns the folders that are checkouts or bare repositories. An empty .git doesn't count, since
// a checkout that has been removed leaves one behind.
pub fn repositories(entries: [(Text, FileKind)]) -> Set<Text> {
  var found = Set<Text>(), with_head = Set<Text>(), with_objects = Set<Text>()
  for (path, kind) in entries {
    (folder, name) = split_path(path)
    if kind is :file or (kind is :link and is_mark(name)) { add_checkouts(edit found, path) }
    if kind is :file and name == "HEAD" { with_head.add(folder) }
    if kind is :folder and name == "objects" { with_objects.add(folder) }
  }

  found.union(with_head.intersection(with_objects))
}

// Returns the ending that makes a folder a package, as its name spells it.
pub fn package_ending(folder: Str) -> Str? {
  from folder

  known = try package_extensions.first_where(extension => {
    folder.last_bytes(extension.size).equals_no_case_ascii(extension)
  })

  folder.last_bytes(known.size)
}

// Returns the outermost folder above a file that has to be kept whole, if there is one.
pub fn enclosing_project(path: Str, repository_roots: Set<Text>) -> Str? {
  var (folder, _) = split_path(path)
  var outermost: Str? = none
  while not folder.is_empty() {
    if package_ending(folder) is not none or repository_roots.has(folder) { outermost = folder }
    folder = split_path(folder).0
  }

  outermost
}

// Returns these folders, with the whole project in place of any that's part of one.
// `repository_roots` are those that are known without looking inside them.
pub fn widen_to_projects(folders: [Text], repository_roots: Set<Text>) -> List<Text> {
  var roots = copy repository_roots
  for folder in folders { add_checkouts(edit roots, folder) }
  folders.map(folder => Text(enclosing_project(folder, roots) else folder))
}

// Disjoint sets of positions. Each set is led by its lowest position.
type Links { parents: List<Int> }

fn Links.leader(edit self, position: Int) -> Int {
  var at = position
  while @parents[at] != at {
    @parents[at] = @parents[@parents[at]]
    at = @parents[at]
  }

  at
}

fn Links.join(edit self, first: Int, second: Int) {
  (a, b) = (@leader(first), @leader(second))
  @parents[max(a, b)] = min(a, b)
}

// Splits files into groups, each a list of positions in `files`. Two files are related if they're
// in one project, or if they're in one folder and have the same stem or come from the same sitting.
// A group has all the files that a chain of such relations reaches.
pub fn group(files: [Candidate], repository_roots: Set<Text>) -> List<List<Int>> {
  var links = Links { parents: List.filled_by(files.size, at => at) }
  var first_in_project = Map<Text, Int>(), first_with_stem = Map<(Text, Text), Int>()
  var by_folder = Map<Text, List<Int>>()

  for at, file in files {
    if enclosing_project(file.path, repository_roots) is some(project) {
      links.join(at, first_in_project.get_or_insert(project, at))
    } else {
      (folder, name) = split_path(file.path)
      links.join(at, first_with_stem.get_or_insert((folder, name_stem(name)), at))
      by_folder.get_or_insert(folder, []).push(at)
    }
  }

  for _, positions in by_folder {
    by_time = positions.sorted_by(at => files[at].modified)
    for i in 1..by_time.size {
      (earlier, later) = (by_time[i - 1], by_time[i])
      if files[later].modified - files[earlier].modified <= sitting_gap {
        links.join(earlier, later)
      }
    }
  }

  var groups = Map<Int, List<Int>>()
  for at in 0..files.size { groups.get_or_insert(links.leader(at), []).push(at) }
  groups.values()
}
