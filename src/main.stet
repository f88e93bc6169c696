// Reads the command line, runs the command and reports its failure.
import cli
import file_details
import io
import printf
import time { Date }
import ./bundles { are_divided, continues, is_divided, is_due }
import ./changes {
  adds_only_delivery, has_same_owners, has_true_dates, is_possible_day, retains_claims,
  retains_days_away, retains_keeps,
}
import ./desk
import ./drive
import ./folders
import ./homecoming
import ./keeps { are_uncovered }
import ./office { Refusal }
import ./review
import ./runs

// Only `remove_bundle` removes a file from the drive, and nothing overwrites one there.
claim never uses files except [
  files.read,
  io.lock,
  io.Folder.open_to_edit,
  io.Folder.make_folders,
  file_details.set_metadata,
  io.Folder.rename_new,
  io.Folder.remove_folder_if_empty,
  io.Folder.sync,
  drive.remove_bundle,
  office.save,
]

// Only these move anything, and each checks who owns the holding folders that it uses.
claim never uses io.Folder.rename_new except [
  drive.hold_bundle,
  drive.put_back,
  folders.Remaker.remake,
]

// Only this returns a file, and it checks who owns the folders that the file enters.
claim never uses drive.put_back except [homecoming.put_back]

// A bundle is removed only if its files were all found unchanged in holding just before.
claim before drive.remove_bundle(_, removed) {
  last drive.is_held_unchanged(_, removed) returned true
}

// It's one of the ledger's bundles, with a share for each uploader. It's due by the ledger's own
// dates and absences, on the day that the clock gave.
claim before drive.remove_bundle(_, removed) {
  last office.load_ledger returned loaded
    and last office.load_uploads returned uploads
    and last office.today returned today
    and (any bundle in loaded.bundles { continues(bundle, removed) })
    and is_divided(removed.files, removed.shares, uploads)
    and removed.held_on is not none
    and is_due(removed, loaded.absences, today)
}

// No file that a keep covers enters holding or is removed.
claim before drive.hold_bundle(_, held) {
  last office.load_ledger returned loaded
    and last office.load_uploads returned uploads
    and are_uncovered(held.files, loaded.keeps, uploads)
}

claim before drive.remove_bundle(_, removed) {
  last office.load_ledger returned loaded
    and last office.load_uploads returned uploads
    and are_uncovered(removed.files, loaded.keeps, uploads)
}

// Only keeping or releasing something changes a keep that's in force.
claim before office.save(_, saved, day) {
  desk.record_keep called
    or desk.record_release called
    or (last office.load_ledger returned loaded and retains_keeps(loaded.keeps, saved.keeps, day))
}

// Waiting for the lock can take until another day, so the clock is only read after that.
claim before office.today() { io.lock returned _ }

// No command forgets a day away, or backdates anything but a delivery that's given a possible day.
claim before office.save(_, _, day) { last office.today returned today and day >= today }

claim before office.save(_, saved, day) {
  last office.load_ledger returned loaded
    and (has_true_dates(loaded, saved, day)
      or any desk.check_delivery_day(_, notice, given, _) returned _ {
        adds_only_delivery(loaded, saved, notice, given)
          and is_possible_day(loaded, notice, given, day)
      })
}

// Only saving the ledger changes the days on which its notices were written.
claim before office.save(_, saved, _) {
  office.save returned _
    or (last office.load_ledger returned loaded
      and saved.notice_written_on == loaded.notice_written_on)
}

claim before office.save(_, saved, _) {
  every office.save(_, earlier, _) returned _ {
    saved.notice_written_on == earlier.notice_written_on
  }
}

claim before office.save(_, saved, day) {
  last office.load_ledger returned loaded
    and retains_days_away(loaded.absences, saved.absences, day)
}

// A claim, or a keep's mark on a bundle, stays until a review has dealt with it.
claim before office.save(_, saved, _) {
  review.review called
    or (last office.load_ledger returned loaded and retains_claims(loaded.bundles, saved.bundles))
}

// Who has which files only ever changes to follow the upload list.
claim before office.save(_, saved, _) {
  (last office.load_uploads returned uploads and are_divided(saved.bundles, uploads))
    or (last office.load_ledger returned loaded and has_same_owners(loaded.bundles, saved.bundles))
}

// Takes abandoned files on a shared drive through notice, holding and removal.
data Options {
  office: cli.File?,  // the folder with uploads.csv, the ledger and the outbox (default: office)
  command: Command,
}

type Command =
  | preview(drive: cli.File, Preview)  // show what apply would do, and change nothing
  | apply(drive: cli.File)  // show what's due, do it, and write the notices
  | delivered(notice: Text, Delivered)  // record that a notice (N3) arrived, today or --on DATE
  | bounced(notice: Text)  // record that a notice didn't arrive after all
  | claim_bundle(bundle: Text)  // keep a bundle, named as B7 or by the path of any of its files
  | keep(drive: cli.File, path: Text, Keep)  // keep a file, or all that's below a folder
  | keep_member(member: Text, Keep)  // keep the files that the upload list gives a member
  | release(path: Text)  // end the keep on a file or a folder
  | release_member(member: Text)  // end the keep on a member's files
  | away(member: Text, from: Date, until: Date)  // stop a member's clocks for these days
  | back(member: Text)  // withdraw a member's absences after today

data Preview {
  on: Date?,  // look ahead to this day
}

data Delivered {
  on: Date?,  // the day that the notice reached its reader (default: today)
}

data Keep {
  until: Date?,  // the keep's last day (default: for good)
}

Options is cli.Cli { office as "--office FOLDER", command as "COMMAND" }
Command is cli.Cli { claim_bundle as "claim" }
Preview is cli.Cli { on as "--on DATE" }
Delivered is cli.Cli { on as "--on DATE" }
Keep is cli.Cli { until as "--until DATE" }

fn reply(line: Str) { io.write_stdout("{printf.replace_control_chars(line)}\n") }

fn run(options: Options) {
  office_path: Path = if options.office is some(folder) { folder.path() } else { "office" }
  match options.command {
    :preview(folder, preview) => runs.preview(folder.path(), office_path, preview.on)
    :apply(folder) => runs.apply(folder.path(), office_path)
    :delivered(notice, delivered) => reply(desk.delivered(office_path, notice, delivered.on))
    :bounced(notice) => reply(desk.bounced(office_path, notice))
    :claim_bundle(name) => reply(desk.claim_bundle(office_path, name))
    :keep(folder, path, keep) => reply(desk.keep(office_path, folder.path(), path, keep.until))
    :keep_member(member, keep) => reply(desk.keep_member(office_path, member, keep.until))
    :release(path) => reply(desk.release(office_path, path))
    :release_member(member) => reply(desk.release_member(office_path, member))
    :away(member, from, until) => reply(desk.away(office_path, member, from, until))
    :back(member) => reply(desk.back(office_path, member))
  }
}

fn main() -> u8 {
  options = cli.read<Options>("lost-property") catch e { return cli.report(e) }
  run(options) catch e {
    message = match e {
      Refusal(refusal) => refusal.message
      io.Error(failure) => failure.unquoted()
    }

    io.print_error("lost-property: {printf.replace_control_chars(message)}")
    return 1
  }

  0
}
