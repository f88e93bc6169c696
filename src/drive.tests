import file_details
import system { FakeDisk }
import unix { FakeProcess }
import ./samples

with Fs, Disk, FileInfo, FileControl = FakeDisk.new(), Process = FakeProcess.new()

// Returns the drive, and a bundle of all that's on it.
fn drive_with(paths: [Str]) -> (io.Folder, Bundle) {
  drive = io.Folder.open_or_create("d")
  for path in paths { Fs.files["d/{path}"] = copy path.bytes }
  files = scan(drive).sightings.map(seen => seen.file)
  (drive, Bundle { ..samples.new_bundle(7, [(:front_desk, "")]), files })
}

test "a held file's place says where it belongs" {
  (drive, bundle) = drive_with(["a", "x/y/b"])
  hold_bundle(drive, bundle)
  expect Fs.files.keys().sorted() == ["d/Lost property/B7/a", "d/Lost property/B7/x/y/b"]
  expect held_files(drive) == [(7, "a"), (7, "x/y/b")]
  expect scan(drive).sightings == bundle.files.map(file => Sighting { file, held_in: 7 })
  expect file_details.metadata("d/Lost property", false)?.mode == 0o700
}

test "an edit or a missing file in holding is noticed" {
  (drive, bundle) = drive_with(["a", "b"])
  hold_bundle(drive, bundle)
  expect is_held_unchanged(drive, bundle)

  if each(true, false) {
    drive.save("Lost property/B7/b", "new")
  } else {
    put_back(drive, 7, "b", "b", parent: none)
  }

  expect not is_held_unchanged(drive, bundle)
}

// A file goes back through its open folder, or by its path if that can't be read.
fn each_parent(drive: io.Folder, folder: Str) -> io.Folder? {
  if each(true, false) { open_folder(drive, folder) } else { none }
}

test "a file goes back even if its folder has gone at the last moment" {
  (drive, bundle) = drive_with(["x/y/b"])
  hold_bundle(drive, bundle)
  drive.remove_tree("x")
  make_and_sync_folder(drive, "x/y")
  put_back(drive, 7, "x/y/b", "x/y/b", each_parent(drive, "x/y"))
  expect drive.read_text("x/y/b") == "x/y/b"
}

test "a file that goes back overwrites nothing" {
  (drive, bundle) = drive_with(["x/a.txt"])
  hold_bundle(drive, bundle)
  drive.save("x/a.txt", "newer")
  drive.save("x/a (returned).txt", "earlier")

  parent = each_parent(drive, "x")
  expect put_back(drive, 7, "x/a.txt", "x/a.txt", parent) fails io.Error { reason: :exists, .. }
  expect free_path(drive, "x/a.txt") == "x/a (returned 2).txt"
  put_back(drive, 7, "x/a.txt", "x/a (returned 2).txt", parent)
  expect drive.list_names("x").map(name => drive.read_text("x/{name}"))
    == ["x/a.txt", "earlier", "newer"]
}

test "a file doesn't go back through a link" {
  (drive, bundle) = drive_with(["x/a"])
  hold_bundle(drive, bundle)
  drive.remove("x")
  io.make_folders("elsewhere")
  file_details.make_symlink("../elsewhere", "d/x")
  expect make_and_sync_folder(drive, "x") fails io.Error { reason: :link, .. }
  expect open_folder(drive, "x") fails io.Error { reason: :link, .. }
  expect put_back(drive, 7, "x/a", "x/a", parent: none) fails io.Error { reason: :link, .. }
  expect held_files(drive) == [(7, "x/a")]
}

fn remove_as_due(drive: io.Folder, bundle: Bundle) {
  var due = Bundle { ..bundle, held_on: samples.day(15) }
  due.shares[0].delivery = bundles.Delivery { notice: 1, day: samples.day(0) }
  remove_bundle(drive, due, proof_only(Absences {}), proof_only(samples.day(46)))
}

test "a removal stops at a file that has been edited" {
  (drive, bundle) = drive_with(["a", "b", "c"])
  hold_bundle(drive, bundle)
  drive.save("Lost property/B7/b", "new")
  expect remove_as_due(drive, bundle) fails io.Error { reason: :changed, .. }
  expect held_files(drive) == [(7, "b"), (7, "c")]
}

test "removal takes only the bundle's own files and folders" {
  (drive, bundle) = drive_with(["x/y/a"])
  hold_bundle(drive, bundle)
  drive.save("Lost property/B7/stray", "")
  drive.make_folders("Lost property/shelf")

  remove_as_due(drive, bundle)
  tidy_holding(drive)
  expect drive.walk(enter: _ => true).map(entry => entry.name) == [
    "Lost property",
    "Lost property/B7",
    "Lost property/B7/stray",
    "Lost property/shelf",
    "x",
    "x/y",
  ]
}

test "a held file is private, even if somebody else made the holding folder" {
  (drive, bundle) = drive_with(["team/secret"])
  drive.make_folders(holding_folder, mode: 0o755)
  hold_bundle(drive, bundle)
  expect file_details.metadata("d/Lost property/B7", false)?.mode == 0o700
}

test "whatever folders were there, a held file is behind a private one" {
  (drive, bundle) = drive_with(["team/secret"])
  folders = [holding_folder, "Lost property/B7", "Lost property/B7/team"]
  for folder in folders[..each(0..=3)] {
    drive.make_folders(folder, mode: each(0o700, 0o750, 0o755))
  }

  hold_bundle(drive, bundle)
  expect is_held_unchanged(drive, bundle)
  expect folders.any(folder => file_details.metadata_in(drive, folder)?.mode == 0o700)
}

table Name | text: Str {
  plain    | "a"
  hidden   | ".a"
  salvage  | "lost+found"
  holding  | "Lost property"
  label    | "B1"
}

test "a file only goes back to a place that it could have been taken from" (
  folders: [Name?; 3],
  name: Name,
) {
  path = folders.filter_map(folder => "{(try folder).text}/").join("") + name.text
  (drive, _) = drive_with(["kept"])
  Fs.files["d/{path}"] = []
  can_be_taken = scan(drive).sightings.any(seen => seen.held_in is none and seen.file.path == path)

  drive.remove(path)
  Fs.files["d/Lost property/B7/{path}"] = []
  expect held_files(drive).has((7, path)) == can_be_taken
}
