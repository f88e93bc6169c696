// Held files that go back to one place, and how they get around what has taken it. homecoming.stet
// says how this fits into a return.
import file_details
import io
import unix { Process }
import ./drive_paths { folders_down_to, is_below, join_path, split_path }
import ./folders { Views, is_displaced }
import ./names { spare_folder_name }
import ./origins { Origin }
import ./routes { Bookings, Route }

pub data Convoy {
  folder: Text,  // the one that they were held from
  route: Route,
  files: Map<Text, Int>,  // each one's own path, and its bundle's number
  views: Views,           // the folders above them and a project's empty ones, outermost first
}

// Returns the convoy of some of a bundle's files.
pub fn Convoy.new(folder: Str, route: Route, number: Int, paths: [Text], origin: Origin) -> Convoy {
  var innermost = paths.map(path => Text(split_path(path).0))
  if origin.project is some(root) {
    innermost += origin.folders.keys().filter(known => is_below(known, root))
  }

  var views = Views()
  for last in innermost {
    for passed in folders_down_to(last) {
      if not views.has(passed) { views[passed] = [origin.folders.get(passed)] }
    }
  }

  Convoy { folder, route, files: Map.of(paths, path => (path, number)), views }
}

// Returns where one of its files or folders goes.
pub fn Convoy.place_of(self, path: Str) -> Text { @route.place_of(@folder, path) }

// Returns each folder that gets another name, and where it goes.
pub fn Convoy.detours(self) -> List<(Text, Text)> {
  folders_down_to(@folder).filter_map(folder => {
    place = @place_of(folder)
    if split_path(place).1 == split_path(folder).1 { none } else { (folder, place) }
  })
}

pub fn Convoy.is_displaced_at(self, top: io.Folder, folder: Str) -> Bool {
  seen = file_details.metadata_in(top, @place_of(folder)) else return false
  is_displaced(seen, @views.get(folder) else panic("it's above a file"), Process.user())
}

// Returns another place for one of the convoy's folders, beside the one that it's bound for.
pub fn Convoy.spare_place(self, folder: Str, attempt: Int) -> Text {
  join_path(split_path(@place_of(folder)).0, spare_folder_name(split_path(folder).1, attempt))
}

// Sends what's at and below one of the convoy's folders to another place. An anchor says nothing
// about that one.
pub fn Convoy.divert(edit self, folder: Str, spare: Str) {
  @route = Route { ..@route, to: "{spare}{@route.to[@place_of(folder).size..]}", anchor: none }
}

// If something has taken a folder's place, sends it to the first spare one that it can use.
pub fn Convoy.go_around(edit self, top: io.Folder, folder: Str, edit bookings: Bookings) {
  if not @is_displaced_at(top, folder) { return }
  var attempt = 0
  loop {
    attempt += 1
    spare = @spare_place(folder, attempt)
    if not bookings.book(top, spare, folder) { continue }
    @divert(folder, spare)
    if not @is_displaced_at(top, folder) { return }
  }
}

pub fn Convoy.find_route(edit self, top: io.Folder, edit bookings: Bookings) {
  innermost = copy @folder
  for folder in folders_down_to(innermost) { @go_around(top, folder, edit bookings) }
}
