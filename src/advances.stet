// Moves the bundles that are due into holding, and removes those whose time there is over.
import io
import time { Date }
import ./absences { Absences }
import ./drive
import ./ledger { Moves }
import ./origins { HeldFolders }
import ./report { warn }
import ./review { Plan, Step, is_timely }

// Holds or removes a bundle. Returns false, having removed nothing, if somebody has touched it
// since the scan.
fn advance(
  folder: io.Folder,
  step: Step,
  edit held_folders: HeldFolders,
  absences: ProofOnly<Absences>,
  day: ProofOnly<Date>,
) -> Bool {
  proved require is_timely(step, absences, day)

  if step.verdict is :hold {
    origins.refresh(edit held_folders, folder, step.bundle)
    drive.hold_bundle(folder, step.bundle)
  }

  if not drive.is_held_unchanged(folder, step.bundle) { return false }
  if step.verdict is :remove { drive.remove_bundle(folder, step.bundle, absences, day) }
  true
}

// Holds and removes what's due. Returns what came of that, and what couldn't be done.
pub fn advance_due_bundles(
  folder: io.Folder,
  plan: Plan,
  edit held_folders: HeldFolders,
  absences: ProofOnly<Absences>,
  day: ProofOnly<Date>,
) -> (Moves, Set<Text>) {
  proved require every step in plan.steps { is_timely(step, absences, day) }

  // A bundle counts as held only if all of it was seen in holding. If it wasn't, it returns to use.
  claim every number in result.0.held {
    any drive.is_held_unchanged(_, bundle) returned is_held { is_held and bundle.number == number }
  }

  claim every drive.is_held_unchanged(_, bundle) returned is_held {
    is_held
      or (result.0.closed.has(bundle.number)
        and every file in bundle.files { result.0.returning.has(file) })
  }

  var moves = Moves {}, problems = Set<Text>()
  for step in plan.steps {
    if step.verdict is not (:hold | :remove) { continue }
    bundle = step.bundle
    has_advanced = advance(folder, step, edit held_folders, absences, day) catch e {
      problems.add(
        "couldn't {if step.verdict is :hold { "hold" } else { "remove" }} {bundle.label()}: {e}"
      )
      continue
    }

    if not has_advanced {
      warn("{bundle.label()} was edited just now, so it returns to use")
      edited = drive.rescan_bundle(folder, bundle) catch e {
        problems.add("couldn't see how {bundle.label()} was edited: {e}")
        []
      }

      moves.returning.append(bundle.files + edited)
    }

    if has_advanced and step.verdict is :hold {
      moves.held.add(bundle.number)
    } else {
      moves.closed.add(bundle.number)
    }
  }

  (moves, problems)
}
