// A returning project, which has to arrive whole and never mixed into another. homecoming.stet says
// how this fits into a return.
import io
import ./bundles { File }
import ./convoys { Convoy }
import ./drive
import ./drive_paths { folders_above, is_at_or_below, is_below }
import ./projects { is_repository }
import ./routes { Bookings }

pub data ProjectConvoy {
  convoy: Convoy,
  was_held_whole: Bool,  // it's known to have entered holding as one bundle
}

// An earlier version may have split a project among bundles. But two that have the same file hold
// different projects.
pub fn ProjectConvoy.can_join(self, other: ProjectConvoy) -> Bool {
  not other.convoy.files.any((path, _) => @convoy.files.has(path))
}

pub fn ProjectConvoy.join(edit self, other: ProjectConvoy) {
  if other.was_held_whole { @was_held_whole = true }
  for path, number in other.convoy.files { @convoy.files[path] = number }
  for folder, views in other.convoy.views {
    for view in views { @convoy.views.get_or_insert(folder, []).push_unique(view) }
  }
}

// Whether it brings a file or a folder of this name, directly inside the project.
fn ProjectConvoy.brings(self, name: Str) -> Bool {
  path = "{@convoy.folder}/{name}"
  @convoy.files.has(path) or @convoy.views.has(path)
}

// Whether its place has become a repository of another kind.
fn ProjectConvoy.has_rival(self, top: io.Folder) -> Bool {
  // If an earlier version split the project, what marks it there may be its own. But not if this
  // part is a repository itself, whose `objects` may have stayed behind because it was empty.
  if not (@was_held_whole or is_repository(mark => mark is :objects or @brings(mark.entry))) {
    return false
  }

  is_repository(mark => {
    if @brings(mark.entry) { return false }
    found = top.stat("{@convoy.route.to}/{mark.entry}") else return false

    // A link is never held, so it may be this project's own.
    found.kind is not :link and mark.can_be(found.kind)
  })
}

fn ProjectConvoy.is_in_place(self, top: io.Folder, file: File) -> Bool {
  place = @convoy.place_of(file.path)
  drive.has_stamp(top, place, file.stamp) catch io.Error { reason: :link, .. } { false }
}

// Whether part of a project is at its place already, or was and has been replaced.
type Progress = not_begun | begun | replaced

fn ProjectConvoy.progress(self, top: io.Folder) -> Progress {
  anchor = @convoy.route.anchor else return :not_begun
  if @convoy.files.has(anchor.path) { return :not_begun }
  if @is_in_place(top, anchor) { return :begun }
  if top.exists(@convoy.route.to) { :replaced } else { :not_begun }
}

// Fails unless the anchor is where it was put, or is itself the next file to move.
pub fn ProjectConvoy.check_anchor(self, top: io.Folder, next: Str) {
  anchor = @convoy.route.anchor else return
  if anchor.path != next and not @is_in_place(top, anchor) {
    fail top.error(@convoy.route.to, :changed)
  }
}

// Returns the part of the project that can go to its place now, or none if nothing can. That's all
// of it, less any file that a run which was cut short left both there and in holding. But if it has
// begun to arrive, it's each file whose name is free.
pub fn ProjectConvoy.clear_part(self, top: io.Folder) -> Convoy? {
  var blocked = List<Text>()
  for folder, _ in @convoy.views {
    if is_below(@convoy.folder, folder) or blocked.any(outer => is_below(folder, outer)) {
      continue
    }

    if @convoy.is_displaced_at(top, folder) { blocked.push(folder) }
  }

  var is_taken = not blocked.is_empty()
  files = @convoy.files.filter((path, number) => {
    if blocked.any(outer => is_below(path, outer)) { return false }
    found = top.stat(@convoy.place_of(path)) else return true
    if drive.stat_held(top, number, path)?.is_same_file(found) != true { is_taken = true }
    false
  })

  if files.is_empty() { return none }
  progress = @progress(top)
  if progress is :replaced or (progress is :not_begun and (is_taken or @has_rival(top))) {
    return none
  }

  views =
    @convoy.views.filter((folder, _) => not blocked.any(outer => is_at_or_below(folder, outer)))
  Convoy { ..@convoy, files, views }
}

// If its move to holding was cut short, it has begun at its own place.
fn ProjectConvoy.anchor_to_the_rest(edit self, top: io.Folder, last_files: Map<Int, File>) {
  if @convoy.route.to != @convoy.folder { return }
  for number in Set.of(@convoy.files.values()) {
    file = last_files.get(number) else continue
    if not @convoy.files.has(file.path) and @is_in_place(top, file) { @convoy.route.anchor = file }
  }
}

// Returns false if the project can't have the place that it's bound for. If it can, and hasn't
// begun there, the first file that will move becomes its anchor.
fn ProjectConvoy.take_place(edit self, top: io.Folder, edit bookings: Bookings) -> Bool {
  if not bookings.book_for_project(@convoy.route.to) { return false }
  clear = @clear_part(top) else return false
  if @progress(top) is :begun { return true }

  (path, number) = (clear.files.keys()[0], clear.files.values()[0])
  stat = drive.stat_held(top, number, path) else fail top.error(path, :changed)
  @convoy.route.anchor = File { path, stamp: drive.stamp_of(stat) }
  true
}

// Finds a place that all of it can go to. `last_files` has the file that each bundle on notice
// would have moved last.
pub fn ProjectConvoy.find_route(
  edit self,
  top: io.Folder,
  last_files: Map<Int, File>,
  edit bookings: Bookings,
) {
  @anchor_to_the_rest(top, last_files)
  root = copy @convoy.folder
  for folder in folders_above(root) { @convoy.go_around(top, folder, edit bookings) }
  if not @convoy.is_displaced_at(top, root) and @take_place(top, edit bookings) { return }

  // Unlike loose files, it only goes to a spare place that's yet to be made.
  var attempt = 0
  loop {
    attempt += 1
    spare = @convoy.spare_place(root, attempt)
    if top.exists(spare) or not bookings.book(top, spare, root) { continue }
    @convoy.divert(root, spare)
    if @take_place(top, edit bookings) { return }
  }
}
