# lost-property

Clears abandoned files from a coworking space's shared drive. It groups related files into bundles,
writes one notice to each likely owner, and takes the bundles that nobody wants through notice,
holding and removal. Run it as often or as seldom as you like.

## Try it

Build it with `stet build`, which writes tmp/main. Then, from this folder:

    lost_property=$PWD/tmp/main
    cd "$(mktemp -d)"
    mkdir -p drive/talks office
    touch -t 202401151200 drive/talks/pitch.odp "drive/talks/pitch v2.pdf"
    printf 'path,member,date\ntalks/pitch.odp,Ann,2024-01-15\n' > office/uploads.csv

    $lost_property preview drive                  # what's due, with nothing changed
    $lost_property apply drive                    # does it, and writes the notices
    cat office/outbox/N2-for-ann.txt              # send these however you like
    $lost_property delivered N1
    $lost_property delivered N2
    $lost_property preview drive --on 2099-01-01  # by then, B1 would enter holding
    $lost_property claim B1
    $lost_property apply drive                    # B1 returns to use

| Command | What it does |
|-|-|
| `preview DRIVE [--on DATE]` | Lists the bundles that return to use, go on notice, enter holding, are removed or wait, and the keeps |
| `apply DRIVE` | Prints the same list, and carries it out |
| `delivered NOTICE [--on DATE]` | Starts the clock, from today or that day, for what a notice such as N2 listed |
| `bounced NOTICE` | Takes that back, and writes a new notice |
| `claim BUNDLE` | Returns a bundle to use, named as B1 or by the path of any of its files |
| `keep DRIVE PATH [--until DATE]` | Keeps a file, or all that's below a folder, for good or through that day |
| `keep-member MEMBER [--until DATE]` | Does the same for the files that the upload list gives a member |
| `release PATH`, `release-member MEMBER` | Ends that keep |
| `away MEMBER FROM UNTIL` | Stops a member's clocks on those days, both included |
| `back MEMBER` | Withdraws all of a member's absences after today |

It exits with 0 on success, 1 if something was refused or couldn't be done, and 2 for a wrong
command line. After a failure or a crash, just run it again.

## The office

The office is the folder ./office, or the one that `--office` names. It can't be on the drive.

- **uploads.csv** is yours. It has the columns `path` (from the top of the drive), `member` and
  `date` (as in 2027-01-08), with a row for each upload. If you correct it, run `apply` before you
  send what's in the outbox.
- **policy.json** is yours, and optional. The default is
  `{"idle_days": 90, "notice_days": 14, "holding_days": 30}`.
- **outbox/** has the notices that are still to be delivered: at most one for each member, and one
  for the front desk, about the files that aren't in the upload list.
- **ledger.json** is the program's memory. An earlier version's still opens. **If it's lost, so are
  the keeps,** and they have to be made again.

## A bundle's life

1. **Grouping.** Files in one folder belong together if their names differ only in extension,
   numbers or words like "copy" and "final", or if they were saved within an hour of each other. A
   project, which is a checkout, a bare repository or a package, is kept whole.
2. **Notice.** Once all of its files have been idle for the idle period, its uploaders get notices.
3. **Holding.** Once each of them has had the notice period, it moves to `Lost property` on the
   drive, into a folder that's made private to the user who runs the command.
4. **Removal.** Once each has had the holding period too, it's removed for good.

A period counts whole days in UTC, after the notice was delivered or the files were moved, and
leaves out the days when that member was away. A claim or an edit returns the whole bundle to use at
the next `apply`, and its idle period starts again.

Once a file returns to use, for any reason, every file with the same size and modification time
counts as having returned on that day, whatever its name or folder. So it can be renamed, moved or
copied with its time, and that neither cuts its idle period short nor starts it again. A file at the
path that returned is spared too, whatever its size and time. These returns have no effect on
a bundle that's already on notice or in holding.

Owners don't follow a move, since the upload list goes by path. When a moved file goes on notice,
the front desk gets the notice, unless the list has the new path.

## Projects

These folders are projects, and everything below one is a single bundle:

- **A checkout** has `.git`, `.hg` or `.svn` directly inside. That may be a link, which isn't
  followed.
- **A bare repository** has a file `HEAD` and a folder `objects` directly inside, whatever its name.
- **A package** has a name with one of these endings, in any mix of upper and lower case:
  .aplibrary, .app, .band, .bundle, .fcpbundle, .framework, .git, .graffle, .imovielibrary, .key,
  .logicx, .lrdata, .musiclibrary, .numbers, .pages, .photoslibrary, .rtfd, .scriv, .sparsebundle,
  .vmwarevm or .xcodeproj.

**Other kinds need a keep,** or their older files can be removed while they're in use. If an earlier
version split a project into bundles, they return to use at the next `apply`.

## Typing in a delivery later

If a notice was handed over on 2026-12-01 and you type it in a week later, give the day:

    $ lost-property delivered N2 --on 2026-12-01
    N2 was delivered on 2026-12-01, which starts the clock for 2 bundles.

The clock runs from that day for each bundle that was waiting for the notice, on notice or in
holding. With the usual periods, and nobody else to wait for, one on notice is due to enter holding
on 2026-12-16, or at the next `apply` if that has passed. It still gets its whole holding period,
from the day that it's moved.

- A delivery that's already recorded keeps its day. If that's wrong, `bounced` takes it back, and
  writes a new notice.
- A day after today is refused. Days are in UTC.
- So is a day before the notice was written, if a bundle is waiting for it, since its reader would
  lose time that they never had.
- Earlier versions didn't record when a notice was written. One of theirs counts as written on the
  day that they last saved the ledger, so if it arrived before then, give that day.

## Keeps

A claim lasts one idle period and covers one bundle. For an archive, or for files that are read but
never edited, use a keep.

- **What it covers.** A path is given from the top of the drive, as in the upload list. It covers
  that file, or everything below that folder, including later arrivals. A member's keep covers what
  the upload list gives them at each run. A held file counts by its own path, and not by the one in
  `Lost property`. A keep doesn't follow a move.
- **How long.** It's in force at once, through its last day or until it's released. Absences don't
  extend it. Keeping the same path or member again replaces the last day, and keeps that overlap
  each stand alone.
- **What it does.** No covered file goes on notice, and nor does any that's grouped with one. A
  bundle on notice or in holding that has a covered file returns to use at the next `apply`, even if
  the keep has ended or been released by then. Its reason is `kept`, unless it's also `claimed`.
- **Afterward,** the files are judged by their last edit, upload or return, so they may go on notice
  at once.

`preview` and `apply` list the keeps that are in force, with how many files each covers. They warn
of one that "covers no file", as after a folder is renamed, which doesn't affect the exit code.

You can't keep a path that's neither on the drive nor held, the drive's top, a path through `..`,
anything in `Lost property`, or a member whom the upload list doesn't have. A last day can't be
before today, and only what has a keep of its own in force can be released.

## What may surprise you

- Deleting or renaming a held file's emptied folder isn't an edit, and a new version in the renamed
  folder doesn't keep the file. Claim it instead.
- A version that's saved after `apply` has scanned the drive is too late.
- Contents aren't read, so an edit that keeps both a file's size and its time goes unseen.
- If a returning file's name is taken, it comes back as `name (returned).ext`, or else as
  `name (returned 2).ext` and so on. That's the front desk's until the upload list has it. The mark
  goes at the end unless the last dot comes after the first character, and is followed by a letter
  somewhere and by no space. A name is only shortened to fit 255 bytes.
- When an edited file returns, its old size and time and its new ones both count as returned.
- If a removal was cut short, an unrelated copy with a removed file's size and time can keep the
  rest of the bundle.
- Members' names are compared without regard to case, so Weiß and Weiss are one member.
- A clock that runs ahead is believed, so periods end early by it.

## Folders that are skipped

A folder that can't be read is skipped with a warning, and so is one that's "too deep": one whose
path from the top of the drive has more than 100 names. If it's part of a checkout or a package, all
of that is skipped. A bundle that belongs there returns to use. The warning doesn't affect the exit
code.

The depth limit doesn't apply inside holding. So a file at the limit can be held, removed or
returned, and a deeper one that's already there comes back.

## Folders that have gone

A folder that has to be made again for a returning file, at any level, gets the owner, group and
mode that it had when the bundle entered holding. One that exists is used as it is, unless it has
[changed hands](#folders-whose-place-is-taken). A project gets its empty folders back in the same
way, unless an earlier version held it.

Only root can give a folder to somebody else. If those three can't all be set, the file still
returns, and the folder is as open as it can be without letting in anybody whom the old one kept
out, apart from whoever runs the command. If they aren't known, because an earlier version held the
file or the ledger was lost, the folder is private to whoever runs the command. In both cases
`apply` names the folder and says to "check who may use" it, and the exit code isn't affected.

Access control lists aren't restored. A folder that had a POSIX list comes back open to its owner
alone, and one that inherits a list may come back with a narrower mode, with the same warning. Other
kinds of list aren't seen, so on a drive that relies on them, check such folders yourself.

## Folders whose place is taken

Held files never return into something else that has their folder's name. They come back in a new
folder beside it, such as `ann (returned)`, or `ann (returned 2)` if that's taken too. A package
keeps its ending, as in `Talk (returned).key`. This goes for a folder at any level, if:

- a file or a link has its name;
- its old owner is known, and it now belongs to neither them nor whoever runs the command; or
- it's a project, and any of its held files' names is taken. All its held files then go together.

The new folder gets the old one's owner, group and mode as above, and bundles that return in one run
share it. `apply` lists the old paths and names the new folder in a warning, which doesn't affect
the exit code. Neither the upload list nor a keep on a path follows the files there.

## Who may own holding

`preview` and `apply` refuse to run if `Lost property`, or a bundle's folder in it such as B7,
belongs to neither the user who runs the command nor the owner of the drive's top folder. They name
the folder, exit with 1 and change nothing. The other commands still work. To get going again:

1. Look through the folder, and move out whatever its owner planted there, since `apply` would put
   that on the drive. The files that are really held are in ledger.json, under their bundles.
   Assume that the folder's owner has read them.
2. If nothing is left in it, delete it. Otherwise, as root, give it to the user who runs the command
   and make it private, as in `chown desk FOLDER` and `chmod 700 FOLDER`. Don't use `-R`, or the
   held files would lose their owners.
3. Run `preview`, and check what it lists under "Return to use".

This is no protection on a drive that reports no true owners, such as an exFAT disk or a network
share that shows every file as one user's.

## What's proved, and what's tested

The proofs hold for whatever the ledger holds. Some are about the *plan*, the list of what's to be
done that `preview` and `apply` print. A bundle's *owners* are the members who uploaded its files,
and the front desk if a file has no uploader.

All of the rules below share these gaps, which are only tested:
- Reading the command line, the upload list, the policy and the drive, and turning the ledger into
  text and back. The proofs believe what was read, and the clock.
- Matching paths: finding one in the upload list, comparing spellings, and telling whether one is
  below a folder or too deep.
- Finding which files belong together.
- That no command takes "today" to be later than the clock says. For a removal, this is proved.
- That `apply` saves its plan and carries all of it out, and that `preview` shows the same plan.
- The replies, lists and warnings, and that a command accepts and refuses just what it should.

**Removal.** Proved:
- A bundle is removed only if it's in holding, and neither claimed nor kept.
- Each owner must have had both full periods since their notice was delivered, and the full holding
  period since the bundle was moved. Their days away don't count, and none may be away that day.
- The owners are those in the upload list at that run. Somebody whose rows have gone isn't waited
  for.
- A bundle that's neither claimed, kept nor found edited is judged ready for its next stage as soon
  as it's due, and no sooner.

**Dates and deliveries.** Proved:
- A delivery, a bounce, a claim or an absence is only confirmed once it's saved.
- `delivered` starts each clock that was waiting for that notice, from the day that's given or else
  today. It changes no clock that's already running.
- A given day is never after today. A past day starts no clock before the bundle went on notice, or
  before the day that the ledger has for the notice's writing, and there always is such a day. A
  notice keeps it while a bundle waits for it.
- Nothing else is backdated, neither a delivery nor a move to holding. A bundle counts as held only
  once all of it has been seen in holding, and the clock is read after that.
- A delivery counts only for an owner who was waiting for that notice, and only for the files that
  were theirs then. A file is never added to a notice that already has its number.
- After a bounce, no clock runs from that notice.
- A day away that has already come is never withdrawn.

Only tested: that no other command records a delivery, that only `back` withdraws days away that are
still to come, that no two owners get the same notice number, and that an older notice's day is the
ledger's last save from before it was loaded.

**Claims and edits.** Proved:
- No command but `apply` drops a claim.
- The plan returns a bundle to use if it's claimed, or if any of its files is out of its place, has
  another size or time, has a fresh upload, or belongs in a skipped folder. The exception is a file
  that's missing after its bundle's removal has begun.
- The plan forgets a returning bundle's clocks. One that goes on notice starts with none running,
  and with that day's periods.

Only tested: noticing a related file that has appeared, or a rescued one under a new path, and
leaving an untouched bundle alone.

**Keeps.** Proved:
- No bundle with a covered file is sent to holding or removed, and no plan puts a covered file on
  notice while its keep is in force.
- A keep is only confirmed once it's saved, with the last day that was given.
- If a keep covers one of a bundle's files when it's made, the next plan returns that bundle, even
  if the keep has ended or been released by then. So those files start again from a new notice. The
  same goes for what a member's keep covers when it's released.
- A keep that's in force only changes when that same path or member is kept again or released.

Only tested: sparing the files that are grouped with a covered one, and that a release is saved.

**The idle period.** Proved:
- No plan puts a file on notice if it was saved, uploaded or returned within the idle period.
- A return is remembered for that whole period, by the file's path, and by its size and time both as
  it went on notice and as it returned. So is that of a file in holding that's in no bundle.
- Only another return extends that period. Once it's over for all of a group's files, and none is in
  a bundle or under a keep, the plan puts them on notice.
- If a bundle is found edited just as it enters holding, or just before its removal begins, that's
  remembered as a return too, with its old sizes and times.

Only tested: remembering that bundle's new sizes and times, and that the other commands leave the
record of returns alone.

**Notices.** Proved:
- `apply` gives a member only the files that the upload list has under their name, and the front
  desk only those under nobody's. So does `bounced`, if it can read the list. Who has which files
  never changes in any other way.
- The filenames that are gathered for a notice are all its reader's own, and include all that they
  have yet to be told about.
- Each file that's written to the outbox has a notice's text under that same notice's name.

Only tested: making that text and name from what was gathered, and that the outbox ends up with just
the notices that are due.

**The drive.** Checked by the compiler: a preview writes nothing, a move never overwrites a file,
and the drive's files are only deleted by a removal that meets the rules above.

Checked on every removal: the bundle's files are all in holding, with the sizes and times that they
had when it went on notice. Each is looked at again just before it goes. If it has changed, the
removal stops there, and the files before it are gone.

Proved: a removal deletes only the bundle's own files. Files enter and leave holding only through
folders that were found to belong to the drive's owner or whoever runs the command.

Only tested: that a move takes just the bundle's own files and puts each in the right place, that
holding is private, and that a run which is cut short loses nothing.

**Folders that are made again.** Proved: the mode that's chosen for one gives nobody but a new owner
a right that the folder denied them when the bundle entered holding. It's the old mode if the owner
and the group are the old ones, there's no access control list, and the returning bundles agree on
the folder. It's private if the old folder isn't known.

Only tested: remembering the old folder, that the mode is as open as it can be, setting it and the
owner and group, and that a run which is cut short lets nobody in.

**Folders whose place is taken.** Checked before each file returns: each folder that's looked at on
its way is a real one. If its old owner is known, it's theirs or the runner's, or this run has just
made it. The file moves through the very folder that was checked, unless that can't be read.

Only tested: that every folder on the way is looked at, matching it with the old one, the choice of
new names, and all that's said of projects: telling which folders are ones, and that each comes back
whole, with its empty folders, and unmixed. Another that's put in its place in the instant before
its first file moves, and lacks that file's name, isn't noticed.

**The tests** compare generated histories with a day-by-day model, which checks the drive, the days
left and each notice. The histories have claims, keeps, releases, edits, moves, deletions, new
files, files taken out of holding, absences, changes to the upload list and the policy, and late
deliveries, with or without a day, and bounces. In the model a bundle is a folder's files, so
grouping has tests of its own. Other tests move and copy files that have returned, hide edits in
folders that can't be read, restore older ledgers, run two commands at once, change files, folders
and the clock during a run, and try kills, power cuts and a failing disk. Running as anybody but
root is tested on a simulated disk.
