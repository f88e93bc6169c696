// Decides which folders are projects: checkouts, bare repositories and packages. A project is
// useless with some of its files missing, so it's kept whole.
import system { FileKind }
import ./drive_paths { split_path }

// A folder is a package if its name has one of these endings, in any case. README.md lists them.
pub const package_extensions: List<Text> = [
  ".aplibrary", ".app", ".band", ".bundle", ".fcpbundle", ".framework", ".git", ".graffle",
  ".imovielibrary", ".key", ".logicx", ".lrdata", ".musiclibrary", ".numbers", ".pages",
  ".photoslibrary", ".rtfd", ".scriv", ".sparsebundle", ".vmwarevm", ".xcodeproj",
]

// Returns the ending that makes a folder a package, as its name spells it.
pub fn package_ending(folder: Str) -> Str? {
  from folder

  known = try package_extensions.first_where(extension => {
    folder.last_bytes(extension.size).equals_no_case_ascii(extension)
  })

  folder.last_bytes(known.size)
}

// What a repository has directly inside it.
pub table Mark | entry: Str | is_of_checkout: Bool {
  git          | ".git"     | true
  mercurial    | ".hg"      | true
  subversion   | ".svn"     | true
  head         | "HEAD"     | false
  objects      | "objects"  | false
}

fn mark_named(name: Str) -> Mark? { Mark.all.first_where(mark => mark.entry == name) }

pub fn Mark.can_be(self, kind: FileKind) -> Bool {
  match self {
    :git | :mercurial | :subversion => kind is :file | :folder | :link
    :head => kind is :file
    :objects => kind is :folder
  }
}

// Whether a folder that has these marks is a checkout or a bare repository.
pub fn is_repository<E>(has: fn(Mark) -> Bool fails E) -> Bool {
  Mark.all.any(mark => mark.is_of_checkout and has(mark)) or (has(:head) and has(:objects))
}

// The projects on a drive. A package is told by its name, so it needn't be among `known`.
pub type Projects { known: Set<Text> = Set() }

// Adds a folder that's known to be a project, whatever it has in it now.
pub fn Projects.add(edit self, root: Str) { @known.add(root) }

// Adds each checkout whose mark is one of the names in the path.
fn Projects.add_checkouts_along(edit self, whole_path: Str) {
  var path = whole_path
  while not path.is_empty() {
    (parent, name) = split_path(path)
    if mark_named(name)?.is_of_checkout == true { @add(parent) }
    path = parent
  }
}

// Finds the projects among a scan's entries.
pub fn Projects.find(entries: [(Text, FileKind)]) -> Projects {
  var projects = Projects {}, marks_in = Map<Text, Set<Mark>>()
  for (path, kind) in entries {
    (folder, name) = split_path(path)
    if kind is :file { projects.add_checkouts_along(folder) }
    mark = mark_named(name) else continue

    // A .git folder only counts by what's in it, since a checkout that has been removed leaves an
    // empty one behind.
    if not mark.can_be(kind) or (mark.is_of_checkout and kind is :folder) { continue }
    if kind is :link { projects.add_checkouts_along(folder) }
    marks_in.get_or_insert(folder, Set()).add(mark)
  }

  for folder, marks in marks_in {
    if is_repository(mark => marks.has(mark)) { projects.add(folder) }
  }

  projects
}

// Returns the outermost project above a path, if there is one.
pub fn Projects.enclosing(self, path: Str) -> Str? {
  from path

  var (folder, _) = split_path(path)
  var outermost: Str? = none
  while not folder.is_empty() {
    if package_ending(folder) is not none or @known.has(folder) { outermost = folder }
    folder = split_path(folder).0
  }

  outermost
}

// Returns these folders, with the whole project in place of any that's part of one. They may not
// have been looked into, so a mark in their own paths is enough.
pub fn Projects.widen(self, folders: [Text]) -> List<Text> {
  var projects = copy self
  for folder in folders { projects.add_checkouts_along(folder) }
  folders.map(folder => Text(projects.enclosing(folder) else folder))
}
