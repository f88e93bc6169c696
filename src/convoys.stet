// Held files that go back to one place, and how they get around what has taken it.
import file_details
import io
import unix { Process }
import ./bundles { File }
import ./drive
import ./drive_paths {
  folders_above, folders_down_to, is_at_or_below, is_below, join_path, split_path,
}
import ./folders { Views, is_displaced }
import ./ledger { Ledger }
import ./names { spare_folder_name }
import ./origins { Origin }
import ./projects { Projects, is_repository }
import ./routes { Bookings, Route, Routes }

// Held files that go to one place: all those of a project, or else those of a bundle that are
// directly in one folder.
pub data Convoy {
  folder: Text,
  route: Route,
  files: Map<Text, Int> = Map(),  // each one's own path, and its bundle's number
  was_held_whole: Bool = false,   // it's a project that's known to have entered holding as one
  views: Views = Map(),           // the folders above them, and a project's empty ones
}

// Returns where one of its files or folders goes.
pub fn Convoy.place_of(self, path: Str) -> Text { @route.place_of(@folder, path) }

// Returns each folder that gets another name, and where it goes.
pub fn Convoy.detours(self) -> List<(Text, Text)> {
  folders_down_to(@folder).filter_map(folder => {
    place = @place_of(folder)
    if split_path(place).1 == split_path(folder).1 { none } else { (folder, place) }
  })
}

// Adds some of a bundle's files. Each folder comes after those above it.
fn Convoy.add(edit self, number: Int, paths: [Text], origin: Origin) {
  for path in paths { @files[path] = number }

  var innermost = paths.map(path => Text(split_path(path).0))
  if origin.project is some(root) {
    if root == @folder { @was_held_whole = true }
    innermost += origin.folders.keys().filter(folder => is_below(folder, root))
  }

  for last in innermost {
    for folder in folders_down_to(last) {
      @views.get_or_insert(folder, []).push_unique(origin.folders.get(folder))
    }
  }
}

// Returns the folder of a file's convoy, and its route so far. A project that's on its way is still
// one, even if what marked it has left holding.
fn start_of(number: Int, path: Str, routes: Routes, projects: Projects) -> (Text, Route) {
  for folder in folders_above(path) {
    if routes.get((number, folder)) is some(route) and route.is_project { return (folder, route) }
  }

  if projects.enclosing(path) is some(root) { return (root, Route { to: root, is_project: true }) }

  (folder, _) = split_path(path)
  (folder, routes.get((number, folder)) else Route { to: folder })
}

// `returning` has the bundle's number and the path of each file.
pub fn gather(returning: [(Int, Text)], ledger: Ledger, projects: Projects) -> List<Convoy> {
  var parts = Map<(Int, Text, Route), List<Text>>()
  for (number, path) in returning {
    (folder, route) = start_of(number, path, ledger.routes, projects)
    parts.get_or_insert((number, folder, route), []).push(path)
  }

  // An earlier version may have split a project among bundles. But two that have the same file hold
  // different projects.
  var by_start = Map<(Text, Route), List<Convoy>>()
  for (number, folder, route), paths in parts {
    edit convoys = by_start.get_or_insert((folder, route), [])
    shared = convoys.find_where(convoy => {
      route.is_project and not paths.any(path => convoy.files.has(path))
    })

    if shared is none { convoys.push(Convoy { folder, route }) }
    convoys[shared else convoys.size - 1].add(number, paths, ledger.origin_of(number))
  }

  // Those that are on their way get the first choice of places.
  by_start.values().flat_map(convoys => convoys).sorted_by(convoy => {
    not convoy.files.any((_, number) => ledger.routes.has((number, convoy.folder)))
  })
}

fn Convoy.is_displaced_at(self, top: io.Folder, folder: Str) -> Bool {
  seen = file_details.metadata_in(top, @place_of(folder)) else return false
  is_displaced(seen, @views.get(folder) else panic("it's above a file"), Process.user())
}

pub fn Convoy.is_at_its_place(self, top: io.Folder, file: File) -> Bool {
  drive.has_stamp(top, @place_of(file.path), file.stamp) catch io.Error { reason: :link, .. } {
    false
  }
}

fn Convoy.has(self, name: Str) -> Bool {
  @files.has("{@folder}/{name}") or @views.has("{@folder}/{name}")
}

// Whether a project's place has become a repository of another kind.
fn Convoy.has_rival(self, top: io.Folder) -> Bool {
  // If an earlier version split the project, what marks it there may be its own. But not if this
  // part is a repository itself, whose `objects` may have stayed behind because it was empty.
  if not (@was_held_whole or is_repository(mark => mark is :objects or @has(mark.entry))) {
    return false
  }

  is_repository(mark => {
    if @has(mark.entry) { return false }
    found = top.stat("{@route.to}/{mark.entry}") else return false

    // A link is never held, so it may be this project's own.
    found.kind is not :link and mark.can_be(found.kind)
  })
}

// Whether part of a project is at its place already, or was and has been replaced.
type Progress = not_begun | begun | replaced

fn Convoy.progress(self, top: io.Folder) -> Progress {
  anchor = @route.anchor else return :not_begun
  if @files.has(anchor.path) { return :not_begun }
  if @is_at_its_place(top, anchor) { return :begun }
  if top.exists(@route.to) { :replaced } else { :not_begun }
}

// Returns the part of a project that can go to its place now, or none if nothing can. That's all of
// it, less any file that a run which was cut short left both there and in holding. But if it has
// begun to arrive, it's each file whose name is free.
pub fn Convoy.clear_part(self, top: io.Folder) -> Convoy? {
  var blocked = List<Text>()
  for folder, _ in @views {
    if is_below(@folder, folder) or blocked.any(outer => is_below(folder, outer)) { continue }
    if @is_displaced_at(top, folder) { blocked.push(folder) }
  }

  var is_taken = not blocked.is_empty()
  files = @files.filter((path, number) => {
    if blocked.any(outer => is_below(path, outer)) { return false }
    found = top.stat(@place_of(path)) else return true
    if drive.stat_held(top, number, path)?.is_same_file(found) != true { is_taken = true }
    false
  })

  if files.is_empty() { return none }
  progress = @progress(top)
  if progress is :replaced or (progress is :not_begun and (is_taken or @has_rival(top))) {
    return none
  }

  views = @views.filter((folder, _) => not blocked.any(outer => is_at_or_below(folder, outer)))
  Convoy { ..self, files, views }
}

// If a project's move to holding was cut short, it has begun at its own place. `last_files` has the
// file that each bundle on notice would have moved last.
pub fn Convoy.anchor_to_the_rest(edit self, top: io.Folder, last_files: Map<Int, File>) {
  if not @route.is_project or @route.to != @folder { return }
  for number in Set.of(@files.values()) {
    file = last_files.get(number) else continue
    if not @files.has(file.path) and @is_at_its_place(top, file) { @route.anchor = file }
  }
}

fn Convoy.anchor_to_first_file(edit self, top: io.Folder, clear: Convoy) {
  if @progress(top) is :begun { return }
  for path, number in clear.files {
    stat = drive.stat_held(top, number, path) else fail top.error(path, :changed)
    @route.anchor = File { path, stamp: drive.stamp_of(stat) }
    return
  }
}

// Returns another place for one of the convoy's folders, beside the one that it's bound for.
pub fn Convoy.spare_place(self, folder: Str, attempt: Int) -> Text {
  join_path(split_path(@place_of(folder)).0, spare_folder_name(split_path(folder).1, attempt))
}

// Sends what's at and below one of the convoy's folders to another place. An anchor says nothing
// about that one.
pub fn Convoy.divert(edit self, folder: Str, spare: Str) {
  @route = Route { ..@route, to: "{spare}{@route.to[@place_of(folder).size..]}", anchor: none }
}

// If something has taken a folder's place, sends it to the first spare one that it can use.
pub fn Convoy.go_around(edit self, top: io.Folder, folder: Str, edit bookings: Bookings) {
  if not @is_displaced_at(top, folder) { return }
  var attempt = 0
  loop {
    attempt += 1
    spare = @spare_place(folder, attempt)
    if not bookings.book(top, spare, folder) { continue }
    @divert(folder, spare)
    if not @is_displaced_at(top, folder) { return }
  }
}

// Returns false if the project can't have the place that it's bound for.
fn Convoy.take_place(edit self, top: io.Folder, edit bookings: Bookings) -> Bool {
  if not bookings.book_for_project(@route.to) { return false }
  clear = @clear_part(top) else return false
  @anchor_to_first_file(top, clear)
  true
}

// Sends the convoy around whatever is in its way.
pub fn Convoy.find_route(edit self, top: io.Folder, edit bookings: Bookings) {
  root = copy @folder
  if not @route.is_project {
    for folder in folders_down_to(root) { @go_around(top, folder, edit bookings) }
    return
  }

  for folder in folders_above(root) { @go_around(top, folder, edit bookings) }
  if not @is_displaced_at(top, root) and @take_place(top, edit bookings) { return }

  // Unlike loose files, it only goes to a spare place that's yet to be made.
  var attempt = 0
  loop {
    attempt += 1
    spare = @spare_place(root, attempt)
    if top.exists(spare) or not bookings.book(top, spare, root) { continue }
    @divert(root, spare)
    if @take_place(top, edit bookings) { return }
  }
}

pub fn record(convoys: [Convoy]) -> Routes {
  var routes = Routes()
  for convoy in convoys {
    if convoy.route == Route { to: convoy.folder } { continue }
    for _, number in convoy.files { routes[(number, convoy.folder)] = convoy.route }
  }

  routes
}
