// The shared drive. Members fill it, so it's only reached through a Folder, which follows no link.
import file_details
import io
import time { Date }
import unicode
import unix { Process }
import ./absences { Absences }
import ./bundles { Bundle, File, Stamp, is_due }
import ./drive_paths { is_below, is_too_deep, join_path, split_path }
import ./names { spare_file_name }
import ./projects { Projects }
import ./surveys { Sighting }

// The file a/b of bundle 7 is held at "Lost property/B7/a/b". So its place says where it belongs,
// even if the ledger is lost.
pub const holding_folder = "Lost property"

pub data Scan {
  sightings: List<Sighting>,
  projects: Projects,           // by what's on the drive and in holding together
  unread_folders: List<Text>,   // those that can't be read, or are too deep
  skipped_folders: List<Text>,  // for each of those, itself or the project that it's part of
}

pub fn stamp_of(stat: io.Stat) -> Stamp { Stamp { size: stat.size, modified: stat.modified } }

// A file server keeps its snapshots, trash and settings at the top of the drive.
fn is_servers_own(path: Str) -> Bool { path.starts_with(".") or path.cut('/').0 == "lost+found" }

// Returns the number of the bundle whose folder has this name.
fn bundle_number(name: Str) -> Int? {
  number = try (try name.strip_prefix("B")).to_int()
  if name == "B{number}" { number } else { none }
}

// Returns none for a file that the command leaves alone.
fn sighting(path: Str, stamp: Stamp) -> Sighting? {
  if is_servers_own(path) { return none }
  below = path.strip_prefix("{holding_folder}/") else return Sighting { file: File { path, stamp } }
  (name, some(home)) = below.cut('/') else return none

  // Nothing is ever taken from these places, so somebody else has put this file in holding.
  if is_servers_own(home) or is_below(home, holding_folder) { return none }
  Sighting { file: File { path: home, stamp }, held_in: try bundle_number(name) }
}

pub fn is_in_holding(folder: Str) -> Bool { folder.cut('/').0 == holding_folder }

fn is_past_depth_limit(folder: Str) -> Bool { is_too_deep(folder) and not is_in_holding(folder) }

// Finds the regular files, on the drive and in holding.
pub fn scan(drive: io.Folder) -> Scan {
  var unread_folders = List<Text>()
  entries = drive.walk(
    enter: folder => not is_servers_own(folder) and not is_past_depth_limit(folder),
    on_failure: (folder, failure) => {
      // One member's private folder shouldn't stop the whole run.
      if failure.reason is not :denied or is_in_holding(folder) { fail failure }
      unread_folders.push(folder)
    },
  )

  for entry in entries {
    if entry.stat.kind is :folder and is_past_depth_limit(entry.name) {
      unread_folders.push(entry.name)
    }
  }

  var sightings = entries.filter_map(entry => {
    if entry.stat.kind is :file { sighting(entry.name, stamp_of(entry.stat)) } else { none }
  })

  projects = Projects.find(entries.filter_map(entry => {
    ((try sighting(entry.name, stamp_of(entry.stat))).file.path, entry.stat.kind)
  }))

  skipped_folders = projects.widen(unread_folders)
  sightings.retain(seen => {
    seen.held_in is not none or not skipped_folders.any(folder => is_below(seen.file.path, folder))
  })

  Scan { sightings, projects, unread_folders, skipped_folders }
}

// Whether there's a file or a folder at a path that's in NFC, however the disk spells its accents.
pub fn has_file_or_folder(drive: io.Folder, path: Str) -> Bool {
  var places: List<Text> = [""]
  for wanted in path.split('/') {
    places = places.filter(place => drive.stat(place)?.kind == :folder).flat_map(folder => {
      names = drive.list_names(folder).filter(name => unicode.nfc(name) == wanted)
      names.map(name => join_path(folder, name))
    })
  }

  places.any(place => drive.stat(place)?.kind is some(:file | :folder))
}

fn bundle_folder(number: Int) -> Text { "{holding_folder}/B{number}" }

fn held_path(number: Int, path: Str) -> Text { "{bundle_folder(number)}/{path}" }

// A folder's owner can read what's in it and plant files there, whatever its mode.
fn may_own_holding(drive: io.Folder, user: Int) -> Bool {
  claim if succeeds and result {
    Process.user returned user or any file_details.metadata_of<io.Folder>(top) returned seen {
      identical(top, drive) and seen.user == user
    }
  }

  user == Process.user() or user == file_details.metadata_of(drive).user
}

// Returns the holding folder if it's somebody else's, and otherwise the bundles' folders that are.
pub fn foreign_holding_folders(drive: io.Folder) -> List<Text> {
  holding = file_details.metadata_in(drive, holding_folder) else return []
  if not may_own_holding(drive, holding.user) { return [holding_folder] }
  if holding.kind is not :folder { return [] }

  drive.list_names(holding_folder).filter_map(name => {
    folder = bundle_folder(try bundle_number(name))
    seen = try file_details.metadata_in(drive, folder)
    if seen.kind is :folder and not may_own_holding(drive, seen.user) { folder } else { none }
  })
}

fn open_trusted(drive: io.Folder, parent: io.Folder, name: Str) -> io.Folder {
  claim if succeeds {
    any file_details.metadata_of<io.Folder>(opened) returned seen {
      identical(opened, result) and may_own_holding(drive, seen.user) returned true
    }
  }

  folder = parent.subfolder(name)
  if not may_own_holding(drive, file_details.metadata_of(folder).user) {
    fail parent.error(name, :denied)
  }

  folder
}

// Files only enter and leave holding through this, and not by their paths, since a member may swap
// in a folder of their own at any point of a run.
pub fn open_bundle_folder(drive: io.Folder, number: Int) -> io.Folder {
  claim if succeeds {
    any open_trusted(_, _, name) returned holding {
      name == holding_folder and any open_trusted(_, parent, label) returned opened {
        identical(parent, holding) and label == "B{number}" and identical(opened, result)
      }
    }
  }

  open_trusted(drive, open_trusted(drive, drive, holding_folder), "B{number}")
}

pub spec fn is_folder_of(number: Int, folder: io.Folder) -> Bool {
  any open_bundle_folder(_, asked) returned held { asked == number and identical(held, folder) }
}

// It's private, since a file in it is no longer behind its own folders' permissions. The holding
// folder isn't enough for that, since the drive's owner may have made it.
fn make_bundle_folder(drive: io.Folder, number: Int) -> io.Folder {
  drive.make_folders(holding_folder, mode: 0o700)
  was_there = drive.exists(bundle_folder(number))
  open_trusted(drive, drive, holding_folder).make_folders("B{number}", mode: 0o700)
  held = open_bundle_folder(drive, number)
  if was_there { file_details.set_metadata(held, mode: 0o700) }
  held
}

// Moves a bundle's files to holding, apart from any that have gone since the scan.
// `is_held_unchanged` then says whether they all arrived.
pub fn hold_bundle(drive: io.Folder, bundle: Bundle) {
  claim before io.Folder.rename_new(_, _, _, _, into) {
    into is some(target) and is_folder_of(bundle.number, target)
  }

  held = make_bundle_folder(drive, bundle.number)

  var made = Set<Text>()
  for file in bundle.files {
    if not drive.exists(file.path) { continue }
    (folder, _) = split_path(file.path)
    if not folder.is_empty() and made.add(folder) { held.make_folders(folder) }
    drive.rename_new(file.path, file.path, into: held)
  }
}

pub fn stat_held(drive: io.Folder, number: Int, path: Str) -> io.Stat? {
  drive.stat(held_path(number, path))
}

// Whether any of a bundle's files is in holding, as one may be on notice after a killed run.
pub fn is_partly_held(drive: io.Folder, bundle: Bundle) -> Bool {
  [holding_folder, bundle_folder(bundle.number)].all(folder => drive.stat(folder)?.kind == :folder)
    and bundle.files.any(file => drive.exists(held_path(bundle.number, file.path)))
}

pub fn has_stamp(drive: io.Folder, path: Str, stamp: Stamp) -> Bool {
  claim if succeeds {
    last io.Folder.stat(_, looked_at) returned found
      and looked_at == path
      and result
        == (found is some(seen)
          and seen.kind is :file
          and seen.size == stamp.size
          and seen.modified == stamp.modified)
  }

  stat = drive.stat(path) else return false
  stat.kind is :file and stamp_of(stat) == stamp
}

// Whether all of a bundle's files are in holding right now, as they were when it was opened.
pub fn is_held_unchanged(drive: io.Folder, bundle: Bundle) -> Bool {
  claim if succeeds and result {
    every file in bundle.files {
      has_stamp(_, held_path(bundle.number, file.path), file.stamp) returned true
    }
  }

  bundle.files.all(file => has_stamp(drive, held_path(bundle.number, file.path), file.stamp))
}

// Takes a fresh look at a bundle's files, in holding or else in their own places.
pub fn rescan_bundle(drive: io.Folder, bundle: Bundle) -> List<File> {
  bundle.files.filter_map(file => {
    stat = drive.stat(held_path(bundle.number, file.path)) else drive.stat(file.path)
    File { path: file.path, stamp: stamp_of(try stat) }
  })
}

pub fn remove_bundle(
  drive: io.Folder,
  bundle: Bundle,
  absences: ProofOnly<Absences>,
  today: ProofOnly<Date>,
) {
  // Every caller has to show that both periods have passed.
  proved require bundle.held_on is not none and is_due(bundle, absences, today)

  // It removes only the bundle's own files, from holding, and each was just seen unchanged.
  claim never uses files except [files.read, io.Folder.remove]
  claim before io.Folder.remove(folder, removed) {
    is_folder_of(bundle.number, folder) and any file in bundle.files {
      removed == file.path and last has_stamp(folder, removed, file.stamp) returned true
    }
  }

  held = open_bundle_folder(drive, bundle.number)
  for file in bundle.files {
    // A large bundle takes a while, so each file gets a last look of its own.
    if not has_stamp(held, file.path, file.stamp) { fail held.error(file.path, :changed) }
    held.remove(file.path)
  }
}

// Returns `path`, or one beside it if that has been taken.
pub fn free_path(drive: io.Folder, path: Str) -> Text {
  (folder, name) = split_path(path)
  var target = Text(path), attempt = 0
  while drive.exists(target) {
    attempt += 1
    target = join_path(folder, spare_file_name(name, attempt))
  }

  target
}

// A killed run may have made the folder without syncing it. If it has gone just now, nothing is
// known of it, so it's made private.
pub fn make_and_sync_folder(drive: io.Folder, folder: Str) {
  if not folder.is_empty() { drive.make_folders(folder, mode: 0o700) }
}

// Returns none for the top of the drive, and for a folder that can't be read, which may still take
// a file.
pub fn open_folder(drive: io.Folder, folder: Str) -> io.Folder? {
  if folder.is_empty() { return none }
  drive.subfolder(folder) catch io.Error { reason: :denied, .. } { return none }
}

// Moves a file from holding to `target`, through its folder if that's open as `parent`.
pub fn put_back(drive: io.Folder, number: Int, path: Str, target: Str, parent: io.Folder?) {
  claim before io.Folder.rename_new(source) { is_folder_of(number, source) }

  held = open_bundle_folder(drive, number)
  if parent is some(opened) {
    held.rename_new(path, split_path(target).1, into: opened)
  } else {
    held.rename_new(path, target, into: drive)
  }
}

fn holding_entries(drive: io.Folder) -> List<io.Entry> {
  if drive.stat(holding_folder)?.kind != :folder { return [] }
  drive.walk(holding_folder, enter: below => bundle_number(below.cut('/').0) is not none)
}

// Returns the bundle's number and the path on the drive of each file that's in holding.
pub fn held_files(drive: io.Folder) -> List<(Int, Text)> {
  holding_entries(drive).filter_map(entry => {
    if entry.stat.kind is not :file { return none }
    seen = try sighting("{holding_folder}/{entry.name}", stamp_of(entry.stat))
    (try seen.held_in, seen.file.path)
  })
}

// Removes the folders that bundles have left empty in holding.
pub fn tidy_holding(drive: io.Folder) {
  for _, entry in reverse holding_entries(drive) {
    if entry.stat.kind is :folder and bundle_number(entry.name.cut('/').0) is not none {
      _ = drive.remove_folder_if_empty("{holding_folder}/{entry.name}")
    }
  }
}
