// Remembers where a bundle came from as it enters holding, so that its folders can be recognized or
// made again when it returns.
import io
import ./bundles { Bundle }
import ./drive
import ./drive_paths { folders_above, is_too_deep }
import ./folders { access_of }
import ./ledger { Ledger }
import ./permissions { Access }
import ./review { Plan }

pub data Origin {
  folders: Map<Text, Access>,  // those above its files, and all the others of a project
  project: Text?,              // what marked it as one may not be a file, and so may not be held
}

// Each bundle's `Origin.folders`, by its number.
pub type HeldFolders = Map<Int, Map<Text, Access>>

// Returns whether each folder that it looked for is there. What's known of one that has gone is
// kept, since a killed run may have emptied it.
fn note_folders_above(
  edit known: Map<Text, Access>,
  top: io.Folder,
  bundle: Bundle,
) -> Map<Text, Bool> {
  var is_there = Map<Text, Bool>()
  for file in bundle.files {
    for folder in folders_above(file.path) {
      if not is_there.has(folder) {
        is_there[folder] = top.stat(folder)?.kind == :folder
        if is_there.get(folder) == true { known[folder] = access_of(top.subfolder(folder)) }
      }

      if is_there.get(folder) == false { break }
    }
  }

  is_there
}

fn Origin.note_folders(edit self, top: io.Folder, bundle: Bundle, project: Str?) {
  is_there = note_folders_above(edit @folders, top, bundle)
  root = project else return
  if is_there.get(root) != true { return }
  for entry in top.walk(root, enter: below => not is_too_deep("{root}/{below}")) {
    folder = "{root}/{entry.name}"
    if entry.stat.kind is :folder and not is_there.has(folder) {
      @folders[folder] = access_of(top.subfolder(folder))
    }
  }
}

// Records the origins of the bundles that are about to enter holding. A bundle's is forgotten once
// it's closed and has nothing left there.
pub fn update(edit ledger: Ledger, top: io.Folder, plan: Plan) {
  ledger.retain_origins(
    Set.of(
      plan.steps.map(step => step.bundle.number) + plan.strays.filter_map(seen => seen.held_in)
    )
  )

  for step in plan.steps {
    if step.verdict is not :hold { continue }
    var origin = ledger.origin_of(step.bundle.number)
    project = plan.projects.enclosing(step.bundle.files[0].path)
    if project is some(root) { origin.project = root }

    // While a killed run's moves stand, somebody else's folder may have taken an emptied one's
    // name.
    if not drive.is_partly_held(top, step.bundle) { origin.note_folders(top, step.bundle, project) }
    ledger.set_origin(step.bundle.number, origin)
  }
}

// Looks again at the folders above a bundle's files just before they're moved, since those may have
// changed in a long run.
pub fn refresh(edit held: HeldFolders, top: io.Folder, bundle: Bundle) {
  if drive.is_partly_held(top, bundle) { return }
  _ = note_folders_above(edit held.get_or_insert(bundle.number, Map()), top, bundle)
}
