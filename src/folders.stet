// Checks the folders that held files return into, and makes those that have gone again.
import file_details
import io
import unix { Metadata, Process }
import ./drive
import ./drive_paths { folders_down_to, split_path }
import ./permissions { Access, Mode, mode_in_place_of, private_mode }

// Some folders, each as every bundle with a returning file below it knew it.
pub type Views = Map<Text, List<Access?>>

pub fn access_of(folder: io.Folder) -> Access {
  seen = file_details.metadata_of(folder)
  attributes = file_details.attributes(folder) catch io.Error { reason: :unsupported, .. } { [] }
  has_acl = attributes.any(name => name == "system.posix_acl_access".bytes)
  Access { user: seen.user, group: seen.group, mode: seen.mode, has_acl }
}

// Whether what has a folder's name now is no place for the files that were held from it.
pub fn is_displaced(seen: Metadata, views: [Access?], runner: Int) -> Bool {
  seen.kind is not :folder
    or (seen.user != runner and views.any(view => view is some(known) and known.user != seen.user))
}

// No held file has this path, since hidden names at the top of the drive are left alone.
const draft_name = ".draft"

fn new_draft(held: io.Folder) -> io.Folder {
  if held.exists(draft_name) and not held.remove_folder_if_empty(draft_name) {
    fail held.error(draft_name, :exists)
  }

  held.make_folders(draft_name, mode: private_mode)
  held.subfolder(draft_name)
}

// Gives a draft the owner and the group that all of `earlier` had, as far as this user may.
fn hand_over(draft: io.Folder, earlier: [Access]) {
  first = earlier.first() else return
  if earlier.all(known => known.group == first.group) {
    file_details.set_metadata(draft, group: first.group) catch _ {}
  }

  if earlier.all(known => known.user == first.user) {
    file_details.set_metadata(draft, user: first.user) catch _ {}
  }
}

// A folder that the runner couldn't fill with the mode that it's to have.
type Unfinished { path: Text, made: Metadata, mode: Mode }

// Makes the missing folders of some returning files. Its paths are those that they return to.
pub type Remaker {
  earlier: Views,
  runner: Int,
  made_as: Map<Text, Int> = Map(),  // the owners that it left, as a disk may map the runner's id
  unfinished: List<Unfinished> = [],
}

pub fn Remaker.new(folders: [(Text, List<Access?>)]) -> Remaker {
  var earlier = Views()
  for (folder, views) in folders {
    for view in views { earlier.get_or_insert(folder, []).push_unique(view) }
  }

  Remaker { earlier, runner: Process.user() }
}

// It's a real folder, and belongs to the runner or to the one who's known to have owned the old
// one.
pub spec fn Remaker.is_safe(self, folder: Str, seen: Metadata) -> Bool {
  seen.kind is :folder and @earlier.get(folder) is some(views) and every view in views {
    view is none or view?.user == seen.user or seen.user == (@made_as.get(folder) else @runner)
  }
}

// Fails with :changed if something has taken the folder's place since its route was chosen.
pub fn Remaker.check(self, top: io.Folder, folder: Str, seen: Metadata) {
  claim succeeds == @is_safe(folder, seen)

  views = @earlier.get(folder) else panic("it's above a returning file")
  if is_displaced(seen, views, @made_as.get(folder) else @runner) {
    fail top.error(folder, :changed)
  }
}

// Checks a folder and each that's above it, as far as they exist.
pub fn Remaker.check_way(self, top: io.Folder, innermost: Str) {
  claim if succeeds {
    every file_details.metadata_in(_, looked_at) returned found {
      if found is some(seen) { @is_safe(looked_at, seen) }
    }
  }

  for folder in folders_down_to(innermost) {
    seen = file_details.metadata_in(top, folder) else return
    @check(top, folder, seen)
  }
}

// Returns the folders that have to be made for this one to exist, outermost first.
pub fn missing_down_to(top: io.Folder, innermost: Str) -> List<Str> {
  from innermost

  folders = folders_down_to(innermost)
  var present = folders.size
  while present > 0 and not top.exists(folders[present - 1]) { present -= 1 }
  copy folders[present..]
}

// Makes a folder for a file of the bundle `number`. Returns false if it may not be as it was.
//
// It's made in holding and then moved, so no member can swap it for another, and a run that's cut
// short can't leave it on the drive with the wrong owner.
pub fn Remaker.remake(edit self, top: io.Folder, number: Int, path: Str) -> Bool {
  claim before io.Folder.rename_new(source, moved) {
    drive.is_folder_of(number, source) and moved == draft_name
  }

  views = @earlier.get(path) else panic("it's above a returning file")
  earlier = if views.has(none) { [] } else { views.filter_map(view => view) }

  held = drive.open_bundle_folder(top, number)
  draft = new_draft(held)
  runner = access_of(draft).user
  hand_over(draft, earlier)

  // What couldn't be set shows when it's read back, as does what the disk ignored.
  made = access_of(draft)
  mode = mode_in_place_of(earlier, made)
  working_mode = if made.user == runner { mode | private_mode } else { mode }
  file_details.set_metadata(draft, mode: working_mode) catch _ {}
  seen = file_details.metadata_of(draft)
  is_as_it_was = seen.mode == working_mode
    and earlier is [known]
    and (known.user, known.group, known.mode) == (made.user, made.group, mode)

  draft.sync()
  drive.make_and_sync_folder(top, split_path(path).0)
  held.rename_new(draft_name, path, into: top) catch io.Error { reason: :exists, .. } {
    return true  // Somebody has just made it, so it's judged like any other that's there.
  }

  @made_as[path] = made.user
  if working_mode != mode { @unfinished.push(Unfinished { path, made: seen, mode }) }
  is_as_it_was
}

// Returns false if somebody has swapped the folder for another.
fn Unfinished.finish(self, top: io.Folder) -> Bool {
  folder = top.subfolder(@path)
  seen = file_details.metadata_of(folder)
  if not seen.is_same_file(@made) or seen.user != @made.user { return false }
  file_details.set_metadata(folder, mode: @mode)
  true
}

// Once the files are back, sets the modes that would have kept them out, innermost first. Returns
// the folders that it couldn't set.
pub fn Remaker.finish(self, top: io.Folder) -> List<Text> {
  @unfinished.reversed().filter_map(folder => {
    is_finished = folder.finish(top) catch _ { false }
    if is_finished { none } else { folder.path }
  })
}
