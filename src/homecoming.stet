// Empties holding of all that the ledger doesn't hold there: bundles that return to use, strays,
// and the moved part of a bundle that couldn't be held. Members go on using the drive meanwhile,
// and a run may be cut short at any point, so a return has three steps.
//
// 1. `plan` sorts the files into convoys, each of which goes to one place. A trip is a convoy of
//    loose files or of a project (trips.stet). Each gets a route, which leads to its own folder
//    unless that's taken, and else to a spare one such as "ann (returned)".
//    - A convoy's views are its folders as its bundles knew them (origins.stet). They show whether
//      a folder has changed hands (convoys.stet), and how to make it again (folders.stet).
//    - Bookings keep two folders, or two projects, from choosing one place (routes.stet).
//    - A project's place is also taken if any of its names is, or by a rival, which is a repository
//      of another kind. Its anchor is one of its files that's there before the others, and so tells
//      its own beginning from another project (project_convoys.stet).
// 2. The caller saves the routes, so that a later run finishes the job in the same places.
// 3. `carry_out` moves the files, and checks each one's way again as it does. A file whose route is
//    no longer clear is overtaken, and stays in holding for the next plan.
import file_details
import io
import ./convoys { Convoy }
import ./drive
import ./drive_paths { split_path }
import ./folders { Remaker }
import ./ledger { Ledger }
import ./project_convoys { ProjectConvoy }
import ./report { warn }
import ./review { Plan }
import ./routes { Bookings, Routes }
import ./trips { Trip, gather, routes_of }

// Why files stay in holding, in words for the front desk.
pub data Setbacks {
  failures: Set<Text> = Set(),
  overtaken: Set<Text> = Set(),  // these files only need another route
}

pub fn Setbacks.all(self) -> Set<Text> { @failures.union(@overtaken) }

pub type Homecoming {
  trips: List<Trip> = [],
  pub readonly routes: Routes,
  failures: Set<Text>,  // for the files that no route could be planned for
}

fn stays(path: Str, cause: io.Error) -> Text {
  "couldn't put back {path}, which stays in holding: {cause}"
}

fn files_to_return(ledger: Ledger, top: io.Folder) -> List<(Int, Text)> {
  var staying = Set<(Int, Text)>()
  for bundle in ledger.bundles {
    if bundle.held_on is none { continue }
    for file in bundle.files { staying.add((bundle.number, file.path)) }
  }

  drive.held_files(top).filter(place => not staying.has(place))
}

// A failure here is only reported, so that it can't keep the ledger from being saved.
pub fn plan(ledger: Ledger, top: io.Folder, reviewed: Plan) -> Homecoming {
  returning = files_to_return(ledger, top) catch e {
    return Homecoming { routes: ledger.routes, failures: Set.of(["couldn't look in holding: {e}"]) }
  }

  last_files = Map.of_pairs(reviewed.steps.filter_map(step => {
    if step.bundle.held_on is not none { return none }
    (step.bundle.number, copy try step.bundle.files.last())
  }))

  var trips = gather(returning, ledger, reviewed.projects), bookings = Bookings(ledger.routes)
  for trip in trips {
    bookings.add_route(trip.convoy().folder, trip.convoy().route)
  }

  var ready = List<Trip>(), failures = Set<Text>()
  for edit trip in trips {
    trip.find_route(top, last_files, edit bookings) catch e {
      for path, _ in trip.convoy().files { failures.add(stays(path, e)) }
      continue
    }

    ready.push(trip)
  }

  Homecoming { trips: ready, routes: routes_of(trips), failures }
}

fn warn_of_access(path: Str) {
  warn("{path} had to be made again, and may not be as it was, so check who may use it")
}

fn make_way(top: io.Folder, number: Int, innermost: Str, edit remaker: Remaker) {
  missing = folders.missing_down_to(top, innermost)
  if not missing.is_empty() { remaker.check_way(top, innermost) }
  for folder in missing {
    if not remaker.remake(top, number, folder) { warn_of_access(folder) }
    if file_details.metadata_in(top, folder) is some(seen) { remaker.check(top, folder, seen) }
  }

  drive.make_and_sync_folder(top, innermost)
}

// Moves a held file to `target`, whose folder has been made. `last_look` may fail to stop that.
fn put_back(
  top: io.Folder,
  number: Int,
  path: Str,
  target: Str,
  remaker: Remaker,
  last_look: fn() fails io.Error,
) {
  // The way to the file's place has been checked, and so has the open folder that it enters.
  claim before drive.put_back(_, _, _, _, into) {
    last drive.open_folder(_, own_folder) returned _
      and after drive.open_folder returned _ { Remaker.check_way(_, _, own_folder) returned _ }
      and if into is some(entered) {
        any file_details.metadata_of<io.Folder>(looked_at) returned seen {
          identical(looked_at, entered) and Remaker.check(_, _, _, seen) returned _
        }
      }
  }

  // It's opened before the checks, so that nobody can swap it for their own after them.
  (folder, _) = split_path(target)
  parent = drive.open_folder(top, folder)
  if parent is some(opened) { remaker.check(top, folder, file_details.metadata_of(opened)) }
  remaker.check_way(top, folder)
  last_look()
  drive.put_back(top, number, path, target, parent)
}

fn put_back_loose_file(
  top: io.Folder,
  convoy: Convoy,
  number: Int,
  path: Str,
  edit remaker: Remaker,
) {
  place = convoy.place_of(path)
  make_way(top, number, split_path(place).0, edit remaker)
  target = drive.free_path(top, place)
  put_back(top, number, path, target, remaker, () => {})
  if target != place { warn("{place} is taken, so the held file is now {target}") }
}

// It stops at the first failure, since the rest may then have to go elsewhere.
fn put_back_project(top: io.Folder, project: ProjectConvoy, edit remaker: Remaker) {
  root = project.convoy.route.to
  remaker.check_way(top, split_path(root).0)
  clear = project.clear_part(top) else fail top.error(root, :changed)

  // The folders come first, since they're forgotten once the last file has left holding.
  any_number = clear.files.values()[0]
  for folder, _ in clear.views {
    place = clear.place_of(folder)
    if not top.exists(place) { make_way(top, any_number, place, edit remaker) }
  }

  // Another project may take the place at any moment. The first look at the anchor is so that no
  // folder is made in that one, and the second, once the file's folder is open, so that no file
  // enters it.
  for path, number in clear.files {
    place = clear.place_of(path)
    project.check_anchor(top, path)
    make_way(top, number, split_path(place).0, edit remaker)
    put_back(top, number, path, place, remaker, () => project.check_anchor(top, path))
  }

  if clear.files.size < project.convoy.files.size { fail top.error(root, :exists) }
}

fn Setbacks.note(edit self, path: Str, failure: io.Error) {
  is_overtaken = failure.reason is :changed | :exists | :link | :not_folder
  edit noted = if is_overtaken { @overtaken } else { @failures }
  noted.add(stays(path, failure))
}

// Its routes have to be saved first.
pub fn Homecoming.carry_out(self, top: io.Folder) -> Setbacks {
  for (folder, place) in Set.of(@trips.flat_map(trip => trip.convoy().detours())) {
    warn("{folder} is taken, so the held files go to {place}")
  }

  var remaker = Remaker(@trips.flat_map(trip => {
    convoy = trip.convoy()
    convoy.views.map((folder, views) => (convoy.place_of(folder), views))
  }))

  var setbacks = Setbacks { failures: @failures }
  for trip in @trips {
    match trip {
      :loose(convoy) => for path, number in convoy.files {
        put_back_loose_file(top, convoy, number, path, edit remaker) catch e {
          setbacks.note(path, e)
        }
      }
      :project(project) => put_back_project(top, project, edit remaker) catch e {
        setbacks.note(project.convoy.folder, e)
      }
    }
  }

  for path in remaker.finish(top) { warn_of_access(path) }
  setbacks
}
