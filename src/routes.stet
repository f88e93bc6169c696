// Decides where held files go back to, since something else may have taken their folder's place.
import file_details
import io
import json { Json }
import unix { Process }
import ./drive
import ./folders { HeldFolders, Views, folders_above, is_displaced }
import ./grouping { enclosing_project, join_path, split_path }
import ./names { spare_folder_name }

// `to` has as many names as the folder's own path.
pub data Route { to: Text, is_project: Bool = false }
pub Route is Json

// By a bundle's number and a folder of its files. They're saved before anything is moved, so that a
// run that's cut short can be finished in the same place.
pub type Routes = Map<(Int, Text), Route>

// Held files that go to one place: all those of a project, or else those of a bundle that are
// directly in one folder.
pub data Convoy {
  folder: Text,
  route: Route,
  files: Map<Text, Int> = Map(),  // each one's own path, and its bundle's number
  views: Views = Map(),           // the folders above them, outermost first
}

// Returns where one of its files or folders goes.
pub fn Convoy.place_of(self, path: Str) -> Text {
  if path.strip_prefix(@folder) is some(rest) { return "{@route.to}{rest}" }
  @route.to.split('/').list()[..=path.count("/")].join("/")
}

// The convoy's own folder and those above it, outermost first.
fn Convoy.way(self) -> List<Text> {
  if @folder.is_empty() { [] } else { folders_above("{@folder}/").map(folder => Text(folder)) }
}

// Returns each folder that gets another name, and where it goes.
pub fn Convoy.detours(self) -> List<(Text, Text)> {
  @way().filter_map(folder => {
    place = @place_of(folder)
    if split_path(place).1 == split_path(folder).1 { none } else { (folder, place) }
  })
}

fn Convoy.add(edit self, number: Int, path: Str, held: HeldFolders) {
  @files[path] = number
  for folder in folders_above(path) {
    @views.get_or_insert(folder, []).push_unique(held.get(number)?.get(folder))
  }
}

// Returns the folder of a file's convoy, and its route so far. A project that's on its way is still
// one, even if what marked it has left holding.
fn start_of(number: Int, path: Str, routes: Routes, projects: Set<Text>) -> (Text, Route) {
  for folder in folders_above(path) {
    if routes.get((number, folder)) is some(route) and route.is_project { return (folder, route) }
  }

  if enclosing_project(path, projects) is some(root) {
    return (root, Route { to: root, is_project: true })
  }

  (folder, _) = split_path(path)
  (folder, routes.get((number, folder)) else Route { to: folder })
}

// `returning` has the bundle's number and the path of each file. `projects` are the folders that
// are known to be ones, whatever their names.
pub fn gather(
  returning: [(Int, Text)],
  held: HeldFolders,
  routes: Routes,
  projects: Set<Text>,
) -> List<Convoy> {
  var parts = Map<(Int, Text, Route), List<Text>>()
  for (number, path) in returning {
    (folder, route) = start_of(number, path, routes, projects)
    parts.get_or_insert((number, folder, route), []).push(path)
  }

  // An earlier version may have split a project among bundles. But two that have the same file hold
  // different projects.
  var by_start = Map<(Text, Route), List<Convoy>>()
  for (number, folder, route), paths in parts {
    edit convoys = by_start.get_or_insert((folder, route), [])
    shared = convoys.find_where(convoy => {
      route.is_project and not paths.any(path => convoy.files.has(path))
    })

    if shared is none { convoys.push(Convoy { folder, route }) }
    at = shared else convoys.size - 1
    for path in paths { convoys[at].add(number, path, held) }
  }

  // Those that are on their way get the first choice of places.
  by_start.values().flat_map(convoys => convoys).sorted_by(convoy => {
    not convoy.files.any((_, number) => routes.has((number, convoy.folder)))
  })
}

fn Convoy.is_displaced_at(self, top: io.Folder, folder: Str) -> Bool {
  seen = file_details.metadata_in(top, @place_of(folder)) else return false
  is_displaced(seen, @views.get(folder) else panic("it's above a file"), Process.user())
}

// Returns the part of a project that can go to its place now, or none if nothing can. That's all of
// it, less any file that a run which was cut short left both there and in holding.
pub fn Convoy.clear_part(self, top: io.Folder) -> Convoy? {
  for folder, _ in @views {
    if @is_displaced_at(top, folder) { return none }
  }

  var clear = copy self
  for path, number in @files {
    found = top.stat(@place_of(path)) else continue
    if drive.stat_held(top, number, path)?.is_same_file(found) != true { return none }
    _ = clear.files.swap_remove(path)
  }

  if clear.files.is_empty() { none } else { clear }
}

// The places that a run's convoys are bound for, which may not be on the drive yet.
pub type Bookings {
  folder_at: Map<Text, Text> = Map(),  // the folder that each stands for
  projects: Set<Text> = Set(),         // those that a project has, or has found taken
}

// `routes` counts too, since some of those convoys have arrived.
pub fn Bookings.new(convoys: [Convoy], routes: Routes) -> Bookings {
  var bookings = Bookings {}
  for (_, folder), route in routes { bookings.add(Convoy { folder, route }) }
  for convoy in convoys { bookings.add(convoy) }
  bookings
}

fn Bookings.add(edit self, convoy: Convoy) {
  for folder in convoy.way() { @folder_at[convoy.place_of(folder)] = folder }
}

// Books a place for a folder, unless something else has it. So its convoys all share the first,
// though a project only goes to one that's yet to be made.
fn Bookings.book(edit self, top: io.Folder, place: Str, folder: Str, is_project: Bool) -> Bool {
  booked = @folder_at.get(place)
  if booked is some(other) and other != folder { return false }
  if (booked is none or is_project) and top.exists(place) { return false }
  @folder_at[place] = folder
  true
}

// Sends the convoy around whatever is in its way.
pub fn Convoy.find_route(edit self, top: io.Folder, edit bookings: Bookings) {
  for folder in @way() {
    is_project = @route.is_project and folder == @folder
    var attempt = 0
    while @is_displaced_at(top, folder)
        or (is_project and (bookings.projects.has(@route.to) or @clear_part(top) is none)) {
      place = @place_of(folder)
      if is_project { bookings.projects.add(place) }
      loop {
        attempt += 1
        spare = join_path(split_path(place).0, spare_folder_name(split_path(folder).1, attempt))
        if not bookings.book(top, spare, folder, is_project) { continue }
        @route.to = "{spare}{@route.to[place.size..]}"
        break
      }
    }
  }

  if @route.is_project { bookings.projects.add(@route.to) }
}

pub fn record(convoys: [Convoy]) -> Routes {
  var routes = Routes()
  for convoy in convoys {
    if convoy.route == Route { to: convoy.folder } { continue }
    for _, number in convoy.files { routes[(number, convoy.folder)] = convoy.route }
  }

  routes
}
