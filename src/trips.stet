// Sorts the files that leave holding into projects and loose files, and finds each a route.
import io
import ./bundles { File }
import ./convoys { Convoy }
import ./drive_paths { folders_above, split_path }
import ./ledger { Ledger }
import ./project_convoys { ProjectConvoy }
import ./projects { Projects }
import ./routes { Bookings, Route, Routes }

pub type Trip =
  | loose(Convoy)           // the files of one bundle that are directly in one folder
  | project(ProjectConvoy)  // all the held files of a project

pub fn Trip.convoy(self) -> read Convoy {
  match self {
    :loose(convoy) => convoy
    :project(project) => project.convoy
  }
}

// Returns the folder of a file's convoy, and its route so far. A project that's on its way is still
// one, even if what marked it has left holding.
fn start_of(number: Int, path: Str, routes: Routes, projects: Projects) -> (Text, Route) {
  for folder in folders_above(path) {
    if routes.get((number, folder)) is some(route) and route.is_project { return (folder, route) }
  }

  if projects.enclosing(path) is some(root) { return (root, Route { to: root, is_project: true }) }
  (folder, _) = split_path(path)
  (folder, routes.get((number, folder)) else Route { to: folder })
}

// Adds one bundle's part of a project to the rest of it, if that's among `trips`.
fn add_part(edit trips: List<Trip>, take part: ProjectConvoy) {
  for edit trip in trips {
    if edit trip is :project(project) and project.can_join(part) {
      project.join(part)
      return
    }
  }

  trips.push(:project(part))
}

// `returning` has the bundle's number and the path of each file.
pub fn gather(returning: [(Int, Text)], ledger: Ledger, projects: Projects) -> List<Trip> {
  var parts = Map<(Int, Text, Route), List<Text>>()
  for (number, path) in returning {
    (folder, route) = start_of(number, path, ledger.routes, projects)
    parts.get_or_insert((number, folder, route), []).push(path)
  }

  var by_start = Map<(Text, Route), List<Trip>>()
  for (number, folder, route), paths in parts {
    origin = ledger.origin_of(number)
    convoy = Convoy(folder, route, number, paths, origin)
    edit trips = by_start.get_or_insert((folder, route), [])
    if route.is_project {
      add_part(edit trips, ProjectConvoy { convoy, was_held_whole: origin.project == folder })
    } else {
      trips.push(:loose(convoy))
    }
  }

  // Those that are on their way get the first choice of places.
  by_start.values().flat_map(trips => trips).sorted_by(trip => {
    convoy = trip.convoy()
    not convoy.files.any((_, number) => ledger.routes.has((number, convoy.folder)))
  })
}

// Sends it around whatever is in its way.
pub fn Trip.find_route(
  edit self,
  top: io.Folder,
  last_files: Map<Int, File>,
  edit bookings: Bookings,
) {
  match edit self {
    :loose(convoy) => convoy.find_route(top, edit bookings)
    :project(project) => project.find_route(top, last_files, edit bookings)
  }
}

// Returns the routes that have to be saved, which leaves out loose files that go straight back.
pub fn routes_of(trips: [Trip]) -> Routes {
  var routes = Routes()
  for trip in trips {
    convoy = trip.convoy()
    if convoy.route == Route { to: convoy.folder } { continue }
    for _, number in convoy.files { routes[(number, convoy.folder)] = convoy.route }
  }

  routes
}
