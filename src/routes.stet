// Where returning folders are bound for. homecoming.stet says how this fits into a return.
import io
import json { Json }
import ./bundles { File }
import ./drive_paths { folders_down_to }

pub data Route {
  to: Text,                  // it has as many names as the folder's own path
  is_project: Bool = false,  // so that a later run still takes it for one

  // The project's file that's at its place before any other. It shows whether what's there now is
  // the rest of this project, or another.
  anchor: File? = none,
}

pub Route is Json

// By a bundle's number and a folder of its files. They're saved before anything is moved, so that a
// run that's cut short can be finished in the same place.
pub type Routes = Map<(Int, Text), Route>

// Returns where `path` goes when `folder` takes this route. It may be in that folder, or above it.
pub fn Route.place_of(self, folder: Str, path: Str) -> Text {
  if path.strip_prefix(folder) is some(rest) { return "{@to}{rest}" }
  @to.split('/').list()[..=path.count("/")].join("/")
}

// The places that a run has promised, which may not be on the drive yet.
pub type Bookings {
  folder_at: Map<Text, Text> = Map(),  // the held folder that each place stands for
  projects: Set<Text> = Set(),         // the places that a project has, or has found taken
}

// It starts with the saved routes, since some of their files may have arrived.
pub fn Bookings.new(saved: Routes) -> Bookings {
  var bookings = Bookings {}
  for (_, folder), route in saved { bookings.add_route(folder, route) }
  bookings
}

pub fn Bookings.add_route(edit self, folder: Str, route: Route) {
  for passed in folders_down_to(folder) { @folder_at[route.place_of(folder, passed)] = passed }
}

// Books a place for a folder, unless something else has it. A folder may book the same place again,
// so that all of its bundles share it.
pub fn Bookings.book(edit self, top: io.Folder, place: Str, folder: Str) -> Bool {
  if @folder_at.get(place) is some(booked) { return booked == folder }
  if top.exists(place) { return false }
  @folder_at[place] = folder
  true
}

// Returns false if another project has asked for the place, since two never share one.
pub fn Bookings.book_for_project(edit self, place: Str) -> Bool { @projects.add(place) }
