import system { FileKind }
import ./projects { package_extensions }

fn projects_of(files: [Str]) -> Projects {
  Projects.find(files.map(path => (Text(path), FileKind.file)))
}

// Groups files that are given as a path and the minute when it was saved.
fn grouped(files: [(Str, Int)]) -> List<Text> {
  candidates =
    files.map(((path, minute)) => { Candidate { path, modified: Moment.epoch() + 1m * minute } })
  found = projects_of(files.map(file => file.0))
  group(candidates, found).map(positions => positions.map(at => files[at].0).join(" + "))
}

test "versions and formats of a name share a stem" {
  name = each("Pitch.key", "pitch_v2.pdf", "Copy of pitch (3).tar.gz", "PITCH-final", ".pitch.swp")
  expect name_stem(name) == "pitch"
}

test "names with no words of their own share a stem" {
  expect name_stem("2024.pdf") == ""
  expect name_stem("Draft 2.txt") == ""
  expect name_stem("...") == ""
}

expect name_stem("Cafe\u{301} menu.odt") == name_stem("CAFÉ_MENU.pdf")

test "a name relates files only within a folder" {
  expect grouped([("a/plan.odt", 0), ("a/plan v2.pdf", 9000), ("b/plan.odt", 0), ("a/tax", 500)])
    == ["a/plan.odt + a/plan v2.pdf", "b/plan.odt", "a/tax"]
}

test "a sitting lasts until there's a gap of over an hour" {
  expect grouped([("c", 120), ("a", 0), ("b", 60), ("d", 181)]) == ["c + a + b", "d"]
}

test "a repository or a package is kept whole" {
  expect grouped([
    ("w/site/.git/HEAD", 0),
    ("w/site/css/a", 900),
    ("w/site/x.app/b", 0),
    ("w/c", 0),
  ]) == ["w/site/.git/HEAD + w/site/css/a + w/site/x.app/b", "w/c"]
  expect grouped([("song.band/a", 0), ("song.band/media/b", 900)])
    == ["song.band/a + song.band/media/b"]
}

type Small = Int where 0 <= it <= 3
data Sample { folder: Small, stem: Small, version: Small, time: Small }

test "groups are what chains of related files reach" (samples: List<Sample>) {
  minutes = [0, 60, 120, 181]
  paths = samples.map(s => "f{s.folder}/{["ant", "bee", "cat", "dog"][s.stem]} v{s.version}.txt")
  candidates = List.filled_by(samples.size, at => {
    Candidate { path: paths[at], modified: Moment.epoch() + 1m * minutes[samples[at].time] }
  })

  groups = group(candidates, Projects.find([]))
  expect groups.flat_map(positions => positions).sorted() == List.filled_by(samples.size, at => at)

  for positions in groups {
    var reached: List<Int> = [positions[0]], next = 0
    while next < reached.size {
      a = samples[reached[next]]
      for at, b in samples {
        is_close = (minutes[a.time] - minutes[b.time]).abs() <= 60
        if a.folder == b.folder and (a.stem == b.stem or is_close) { reached.push_unique(at) }
      }

      next += 1
    }

    expect reached.sorted() == positions
  }
}

// A project's folder, and a file that its tool keeps there.
table Layout | folder: Str | own_file: Str {
  clone      | "site"      | ".git/HEAD"
  worktree   | "site"      | ".git"
  bare       | "site.git"  | "HEAD"
  mercurial  | "site"      | ".hg/store/data"
  subversion | "site"      | ".svn/wc.db"
  package    | "site.app"  | "Contents/Info.plist"
}

test "any project is one group, with nothing from outside it" (
  layout: Layout,
  depth: Small,
  samples: List<Sample>,
) {
  above = "up/".repeat(depth)
  root = "{above}{layout.folder}"
  var inside = samples.map(s => "{root}/{"in/".repeat(s.folder)}{"x".repeat(s.stem + 1)}")
  inside.push("{root}/{layout.own_file}")
  outside: List<Text> = ["{above}x", "{root}s/x"]

  paths = inside + outside
  var expected: List<Text> = [inside.join(" + ")]
  expected += outside
  expect grouped(List.filled_by(paths.size, at => (paths[at][..], at * 100))) == expected
}

test "every ending counts in any mix of upper and lower case" (is_upper: [Bool; 16]) {
  for extension in package_extensions {
    var root = "up/Talk"
    for at, byte in extension.bytes {
      root.push(if is_upper[at] { byte.upper_ascii() } else { byte })
    }

    expect grouped([("{root}/Data/a", 0), ("{root}/Index", 900), ("{root}s/b", 0)])
      == ["{root}/Data/a + {root}/Index", "{root}s/b"]
    expect Projects.find([]).widen(["{root}/Data"]) == [root]
  }
}

table Title | first: Str | second: Str {
  words     | "board"    | "minutes"
  year      | "2024"     | ""
  generic   | "Draft"    | ""
}

table Mark | text: Str {
  copy_of  | "Copy of"
  final    | "FINAL"
  count    | "(2)"
  release  | "v1.2"
  ordinal  | "1. "
  date     | "2024-01-15"
  dotted   | "15.01.2024"
}

table Format | extension: Str {
  bare       | ""
  document   | ".odt"
  archive    | ".tar.gz"
  digit      | ".7z"
  backup     | ".odt.bak"
}

data Version { before: Mark?, between: Mark?, after: Mark?, format: Format, has_spaces: Bool }

fn Version.name(self, first: Str, second: Str) -> Text {
  parts = [@before?.text else "", first, @between?.text else "", second, @after?.text else ""]
  parts.filter(part => not part.is_empty()).join(if @has_spaces { " " } else { "_" })
    + @format.extension
}

test "any two versions of a name are together, and apart from another name" (
  title: Title,
  one: Version,
  other: Version,
) {
  (a, b) = (one.name(title.first, title.second), other.name(title.first, title.second))
  unrelated = one.name("party", "photos")
  expect grouped([(a[..], 0), (b[..], 100), (unrelated[..], 200)]) == ["{a} + {b}", unrelated]
}
