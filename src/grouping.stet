// Decides which files belong together.
import unicode
import ./drive_paths { split_path }
import ./projects { Projects }

// Files that were saved this close together count as one sitting's work.
const sitting_gap = 1h

// Words that tell the versions of one document apart.
const version_words: List<Text> = [
  "v", "ver", "version", "rev", "copy", "of", "draft", "final", "old", "new", "backup", "returned",
]

// `path` is relative to the drive.
pub data Candidate { path: Str, modified: Moment }

// Whether what follows a dot is an extension, as in .odt or .7z, and not more of the name, as in
// "15.01.2024 minutes" or "1. Intro".
fn is_extension(part: Str) -> Bool {
  for c in part.chars {
    if not c.is_digit() { return unicode.is_letter(c) }
  }

  false
}

// Returns what a file's name has in common with its other versions and formats.
fn name_stem(name: Str) -> Text {
  key = unicode.name_key(name)
  var letters = ""
  for at, part in key.trim_chars(".").split('.').list() {
    if at > 0 and is_extension(part) { break }
    for c in part.chars {
      letters.push_char(if unicode.is_letter(c) { c } else { ' ' })
    }
  }

  letters.words().filter(word => not version_words.any(known => known == word)).join(" ")
}

// Disjoint sets of positions. Each set is led by its lowest position.
type Links { parents: List<Int> }

fn Links.leader(edit self, position: Int) -> Int {
  var at = position
  while @parents[at] != at {
    @parents[at] = @parents[@parents[at]]
    at = @parents[at]
  }

  at
}

fn Links.join(edit self, first: Int, second: Int) {
  (a, b) = (@leader(first), @leader(second))
  @parents[max(a, b)] = min(a, b)
}

// Splits files into groups, each a list of positions in `files`. Two files are related if they're
// in one project, or if they're in one folder and have the same stem or come from the same sitting.
// A group has all the files that a chain of such relations reaches.
pub fn group(files: [Candidate], projects: Projects) -> List<List<Int>> {
  var links = Links { parents: List.filled_by(files.size, at => at) }
  var first_in_project = Map<Text, Int>(), first_with_stem = Map<(Text, Text), Int>()
  var by_folder = Map<Text, List<Int>>()

  for at, file in files {
    if projects.enclosing(file.path) is some(project) {
      links.join(at, first_in_project.get_or_insert(project, at))
    } else {
      (folder, name) = split_path(file.path)
      links.join(at, first_with_stem.get_or_insert((folder, name_stem(name)), at))
      by_folder.get_or_insert(folder, []).push(at)
    }
  }

  for _, positions in by_folder {
    by_time = positions.sorted_by(at => files[at].modified)
    for i in 1..by_time.size {
      (earlier, later) = (by_time[i - 1], by_time[i])
      if files[later].modified - files[earlier].modified <= sitting_gap {
        links.join(earlier, later)
      }
    }
  }

  var groups = Map<Int, List<Int>>()
  for at in 0..files.size { groups.get_or_insert(links.leader(at), []).push(at) }
  groups.values()
}
