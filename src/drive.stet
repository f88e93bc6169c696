// The shared drive. Members fill it, so it's only reached through a Folder, which follows no link.
import io
import ./bundles { File, Stamp }
import ./review { Sighting }

// The file a/b of bundle 7 is held at "Lost property/B7/a/b". So its place says where it belongs,
// even if the ledger is lost.
pub const holding_folder = "Lost property"

pub data Scan { sightings: List<Sighting>, unreadable_folders: List<Text> }

fn stamp_of(stat: io.Stat) -> Stamp { Stamp { size: stat.size, modified: stat.modified } }

// A file server keeps its snapshots, trash and settings at the top of the drive.
fn is_servers_own(path: Str) -> Bool { path.starts_with(".") or path == "lost+found" }

// Returns the number of the bundle whose folder has this name.
fn bundle_number(name: Str) -> Int? {
  number = try (try name.strip_prefix("B")).to_int()
  if name == "B{number}" { number } else { none }
}

// Returns none for a file that the command leaves alone.
fn sighting(path: Str, stamp: Stamp) -> Sighting? {
  if is_servers_own(path) { return none }
  below = path.strip_prefix("{holding_folder}/") else return Sighting { file: File { path, stamp } }
  (name, rest) = below.cut('/')
  Sighting { file: File { path: try rest, stamp }, held_in: try bundle_number(name) }
}

// Finds the regular files, on the drive and in holding.
pub fn scan(drive: io.Folder) -> Scan {
  var unreadable_folders = List<Text>()
  entries = drive.walk(
    enter: folder => not is_servers_own(folder),
    on_failure: (folder, failure) => {
      // One member's private folder shouldn't stop the whole run.
      if failure.reason is not :denied or folder.cut('/').0 == holding_folder { fail failure }
      unreadable_folders.push(folder)
    },
  )

  sightings = entries.filter_map(entry => {
    if entry.stat.kind is :file { sighting(entry.name, stamp_of(entry.stat)) } else { none }
  })

  Scan { sightings, unreadable_folders }
}
