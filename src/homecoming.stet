// Empties holding of all that the ledger doesn't keep there: bundles that return to use, strays,
// and the moved part of a bundle that couldn't be held.
import file_details
import io
import ./convoys { Convoy, gather, record }
import ./drive
import ./drive_paths { split_path }
import ./folders { Remaker }
import ./ledger { Ledger }
import ./report { warn }
import ./review { Plan }
import ./routes { Bookings, Routes }

pub data Homecoming {
  convoys: List<Convoy> = [],
  routes: Routes,                // for the ledger
  problems: Set<Text> = Set(),   // what couldn't be done
  overtaken: Set<Text> = Set(),  // the same, for files that only need another route
}

fn stays(path: Str, cause: io.Error) -> Text {
  "couldn't put back {path}, which stays in holding: {cause}"
}

fn unkept_files(ledger: Ledger, top: io.Folder) -> List<(Int, Text)> {
  var kept = Set<(Int, Text)>()
  for bundle in ledger.bundles {
    if bundle.held_on is none { continue }
    for file in bundle.files { kept.add((bundle.number, file.path)) }
  }

  drive.held_files(top).filter(place => not kept.has(place))
}

// A failure here is only reported, so that it can't keep the ledger from being saved.
pub fn plan(ledger: Ledger, top: io.Folder, reviewed: Plan) -> Homecoming {
  returning = unkept_files(ledger, top) catch e {
    return Homecoming { routes: ledger.routes, problems: Set.of(["couldn't look in holding: {e}"]) }
  }

  last_files = Map.of_pairs(reviewed.steps.filter_map(step => {
    if step.bundle.held_on is not none { return none }
    (step.bundle.number, copy try step.bundle.files.last())
  }))

  var convoys = gather(returning, ledger, reviewed.projects)
  var bookings = Bookings(ledger.routes)
  for convoy in convoys { bookings.add_route(convoy.folder, convoy.route) }

  var ready = List<Convoy>(), problems = Set<Text>()
  for edit convoy in convoys {
    {
      convoy.anchor_to_the_rest(top, last_files)
      convoy.find_route(top, edit bookings)
      ready.push(convoy)
    } catch e {
      for path, _ in convoy.files { problems.add(stays(path, e)) }
    }
  }

  Homecoming { convoys: ready, routes: record(convoys), problems }
}

fn warn_of_access(path: Str) {
  warn("{path} had to be made again, and may not be as it was, so check who may use it")
}

fn make_way(top: io.Folder, number: Int, innermost: Str, edit remaker: Remaker) {
  missing = folders.missing_down_to(top, innermost)
  if not missing.is_empty() { remaker.check_way(top, innermost) }
  for folder in missing {
    if not remaker.remake(top, number, folder) { warn_of_access(folder) }
    if file_details.metadata_in(top, folder) is some(seen) { remaker.check(top, folder, seen) }
  }

  drive.make_and_sync_folder(top, innermost)
}

// Fails if a project's first file is no longer where it was put.
fn check_anchor(top: io.Folder, convoy: Convoy, next: Str) {
  anchor = convoy.route.anchor else return
  if anchor.path != next and not convoy.is_at_its_place(top, anchor) {
    fail top.error(convoy.route.to, :changed)
  }
}

fn put_back(top: io.Folder, convoy: Convoy, number: Int, path: Str, edit remaker: Remaker) {
  // The way to the file's place has been checked, and so has the open folder that it enters.
  claim before drive.put_back(_, _, _, _, into) {
    last drive.open_folder(_, own_folder) returned _
      and after drive.open_folder returned _ { Remaker.check_way(_, _, own_folder) returned _ }
      and if into is some(entered) {
        any file_details.metadata_of<io.Folder>(looked_at) returned seen {
          identical(looked_at, entered) and Remaker.check(_, _, _, seen) returned _
        }
      }
  }

  place = convoy.place_of(path)
  (folder, _) = split_path(place)
  check_anchor(top, convoy, path)
  make_way(top, number, folder, edit remaker)
  target = if convoy.route.is_project { place } else { drive.free_path(top, place) }

  // It's opened before the last look, so that nobody can swap it for their own after that.
  parent = drive.open_folder(top, folder)
  if parent is some(opened) { remaker.check(top, folder, file_details.metadata_of(opened)) }

  remaker.check_way(top, folder)
  check_anchor(top, convoy, path)
  drive.put_back(top, number, path, target, parent)
  if target != place { warn("{place} is taken, so the held file is now {target}") }
}

fn Homecoming.note_failure(edit self, path: Str, failure: io.Error) {
  is_overtaken = failure.reason is :changed | :exists | :link | :not_folder
  edit noted = if is_overtaken { @overtaken } else { @problems }
  noted.add(stays(path, failure))
}

// It stops at the first failure, since the rest may then have to go elsewhere.
fn put_back_project(top: io.Folder, convoy: Convoy, edit remaker: Remaker) {
  remaker.check_way(top, split_path(convoy.route.to).0)
  clear = convoy.clear_part(top) else fail top.error(convoy.route.to, :changed)

  // The folders come first, since they're forgotten once the last file has left holding.
  any_number = clear.files.values()[0]
  for folder, _ in clear.views {
    place = clear.place_of(folder)
    if not top.exists(place) { make_way(top, any_number, place, edit remaker) }
  }

  for path, number in clear.files { put_back(top, clear, number, path, edit remaker) }
  if clear.files.size < convoy.files.size { fail top.error(convoy.route.to, :exists) }
}

// Its routes have to be saved first.
pub fn Homecoming.carry_out(edit self, top: io.Folder) {
  convoys = replace(edit @convoys, [])
  for (folder, place) in Set.of(convoys.flat_map(convoy => convoy.detours())) {
    warn("{folder} is taken, so the held files go to {place}")
  }

  var remaker = Remaker(convoys.flat_map(convoy => {
    convoy.views.map((folder, views) => (convoy.place_of(folder), views))
  }))

  for convoy in convoys {
    if convoy.route.is_project {
      put_back_project(top, convoy, edit remaker) catch e { @note_failure(convoy.folder, e) }
      continue
    }

    for path, number in convoy.files {
      put_back(top, convoy, number, path, edit remaker) catch e { @note_failure(path, e) }
    }
  }

  for path in remaker.finish(top) { warn_of_access(path) }
}
