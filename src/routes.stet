// Decides where held files go back to, since something else may have taken their folder's place.
import file_details
import io
import json { Json }
import unix { Process }
import ./folders { HeldFolders, Views, folders_above, is_displaced }
import ./grouping { join_path, split_path }
import ./names { spare_folder_name }

// `to` has as many names as the folder's own path.
pub data Route { to: Text }
pub Route is Json

// By a bundle's number and a folder of its files. They're saved before anything is moved, so that a
// run that's cut short can be finished in the same place.
pub type Routes = Map<(Int, Text), Route>

// Held files that go to one place: those of a bundle that are directly in one folder.
pub data Convoy {
  folder: Text,
  route: Route,
  files: Map<Text, Int> = Map(),  // each one's own path, and its bundle's number
  views: Views = Map(),           // the folders above them, outermost first
}

// Returns where one of its files or folders goes.
pub fn Convoy.place_of(self, path: Str) -> Text {
  if path.strip_prefix(@folder) is some(rest) { return "{@route.to}{rest}" }
  @route.to.split('/').list()[..=path.count("/")].join("/")
}

// The convoy's own folder and those above it, outermost first.
fn Convoy.way(self) -> List<Text> {
  if @folder.is_empty() { [] } else { folders_above("{@folder}/").map(folder => Text(folder)) }
}

// Returns each folder that gets another name, and where it goes.
pub fn Convoy.detours(self) -> List<(Text, Text)> {
  @way().filter_map(folder => {
    place = @place_of(folder)
    if split_path(place).1 == split_path(folder).1 { none } else { (folder, place) }
  })
}

fn Convoy.add(edit self, number: Int, path: Str, held: HeldFolders) {
  @files[path] = number
  for folder in folders_above(path) {
    @views.get_or_insert(folder, []).push_unique(held.get(number)?.get(folder))
  }
}

// `returning` has the bundle's number and the path of each file.
pub fn gather(returning: [(Int, Text)], held: HeldFolders, routes: Routes) -> List<Convoy> {
  var convoys = Map<(Int, Text), Convoy>()
  for (number, path) in returning {
    folder = Text(split_path(path).0)
    route = routes.get((number, folder)) else Route { to: folder }
    convoys.get_or_insert((number, folder), Convoy { folder, route }).add(number, path, held)
  }

  convoys.values()
}

fn Convoy.is_displaced_at(self, top: io.Folder, folder: Str) -> Bool {
  seen = file_details.metadata_in(top, @place_of(folder)) else return false
  is_displaced(seen, @views.get(folder) else panic("it's above a file"), Process.user())
}

// The places that a run's convoys are bound for, which may not be on the drive yet, and the folder
// that each stands for.
pub type Bookings { folder_at: Map<Text, Text> = Map() }

// `routes` counts too, since some of those convoys have arrived.
pub fn Bookings.new(convoys: [Convoy], routes: Routes) -> Bookings {
  var bookings = Bookings {}
  for (_, folder), route in routes { bookings.add(Convoy { folder, route }) }
  for convoy in convoys { bookings.add(convoy) }
  bookings
}

fn Bookings.add(edit self, convoy: Convoy) {
  for folder in convoy.way() { @folder_at[convoy.place_of(folder)] = folder }
}

// Books a place for a folder, unless something else has it. So its convoys all share the first.
fn Bookings.book(edit self, top: io.Folder, place: Str, folder: Str) -> Bool {
  if @folder_at.get(place) is some(booked) { return booked == folder }
  if top.exists(place) { return false }
  @folder_at[place] = folder
  true
}

// Sends the convoy around whatever is in its way.
pub fn Convoy.find_route(edit self, top: io.Folder, edit bookings: Bookings) {
  for folder in @way() {
    var attempt = 0
    while @is_displaced_at(top, folder) {
      attempt += 1
      place = @place_of(folder)
      spare = join_path(split_path(place).0, spare_folder_name(split_path(folder).1, attempt))
      if bookings.book(top, spare, folder) {
        @route = Route { to: "{spare}{@route.to[place.size..]}" }
      }
    }
  }
}

pub fn record(convoys: [Convoy]) -> Routes {
  var routes = Routes()
  for convoy in convoys {
    if convoy.route.to == convoy.folder { continue }
    for _, number in convoy.files { routes[(number, convoy.folder)] = convoy.route }
  }

  routes
}
